// Finds the destinations that fit what has been typed. It walks the destinations, and not their
// names, so one that fits in several ways is still met once.
import ./atlas { Atlas, Street, Town }
import ./label { Label }

pub type Field = town | street | number

// The letters that have been typed in each field.
pub data Query { town: List<Char> = [], street: List<Char> = [], number: List<Char> = [] }

pub data Destination { town: Frozen<Town>, street: Frozen<Street>, house: Frozen<Label> }

pub fn Query.typed(self, field: Field) -> [Char] {
  match field {
    :town => @town
    :street => @street
    :number => @number
  }
}

pub fn Query.extended(self, field: Field, letters: [Char]) -> Query {
  match field {
    :town => Query { ..self, town: @town + letters }
    :street => Query { ..self, street: @street + letters }
    :number => Query { ..self, number: @number + letters }
  }
}

pub fn count(atlas: Atlas, query: Query) -> Int {
  atlas.towns.sum(town => count_in_town(town.value, query))
}

fn count_in_town(town: Town, query: Query) -> Int {
  if not town.label.fits(query.town) { return 0 }
  if not query.number.is_empty() { town.prefetch_houses() }
  town.streets.sum(street => count_in_street(street.value, query))
}

fn count_in_street(street: Street, query: Query) -> Int {
  if not street.label.fits(query.street) { return 0 }
  if query.number.is_empty() { return street.houses.size }
  street.houses.count(house => house.fits(query.number))
}

// Returns up to `rows` of the destinations that fit, after skipping the first `top` of them.
pub fn window(atlas: Atlas, query: Query, top: Int, rows: Size) -> List<Destination> {
  var found = List<Destination>(), passed = 0
  for town in atlas.towns {
    if found.size == rows { break }
    if not town.label.fits(query.town) { continue }
    if not query.number.is_empty() { town.prefetch_houses() }
    for street in town.streets {
      if found.size == rows { break }
      in_street = count_in_street(street.value, query)
      if in_street > 0 and passed + in_street > top {
        houses = street.houses.filter(house => house.fits(query.number))
        for house in houses[max(top - passed, 0)..].first_items(rows - found.size) {
          found.push(Destination { town, street, house })
        }
      }

      passed += in_street
    }
  }

  found
}
