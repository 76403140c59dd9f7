// The three lists that the window can show: the towns, the streets or the houses that remain.
part proofs/listing

import ./atlas { Atlas, Street, Town }
import ./search { Counts, Destination, Field, matches, Query }

pub type Kind = towns | streets | houses

// What one row of a list stands for.
pub type Item = town(Frozen<Town>) | street(Frozen<Town>, Frozen<Street>) | house(Destination)

// `count` is how many of the item's destinations remain.
pub data Listed { item: Item, count: Size }

// Returns the number of rows in the whole list.
pub fn Kind.size(self, counts: Counts) -> Size {
  match self {
    :towns => counts.towns
    :streets => counts.streets
    :houses => counts.houses
  }
}

// Returns the field in which this item's own name is typed.
pub fn Item.field(self) -> Field {
  match self {
    :town(_) => :town
    :street(_, _) => :street
    :house(_) => :number
  }
}

// Returns as many as it has of the town's id, the street's id and the house's main name.
pub fn Item.id(self) -> List<Text> {
  match self {
    :town(town) => [town.id]
    :street(town, street) => [town.id, street.id]
    :house(Destination { town, street, house }) => [town.id, street.id, house.names[0]]
  }
}

// ## What a list should have

pub spec fn items(atlas: Atlas, query: Query, kind: Kind) -> [Item] {
  match kind {
    :towns => search.towns_left(atlas, query).map(town => Item.town(town))
    :streets => atlas.towns.flat_map(town => street_items(town, query))
    :houses => matches(atlas, query).map(destination => Item.house(destination))
  }
}

spec fn street_items(town: Frozen<Town>, query: Query) -> [Item] {
  search.streets_left(town, query).map(street => Item.street(town, street))
}

// The destinations that this item's row counts.
pub spec fn Item.destinations(self, query: Query) -> [Destination] {
  match self {
    :town(town) => search.matches_in_town(town, query)
    :street(town, street) => search.matches_in_street(town, street, query)
    :house(destination) => [destination]
  }
}

// Each remaining destination is counted in exactly one row, and no row is empty.
pub proof fn each_is_counted_in_one_row(atlas: Atlas, query: Query, kind: Kind) {
  spec counted = items(atlas, query, kind).flat_map(item => item.destinations(query))
  claim identical(counted, matches(atlas, query))
  claim counted.all_distinct(destination => destination.id())
  claim every item in items(atlas, query, kind) { item.destinations(query).size > 0 }

  search.each_is_listed_once(atlas, query)
  match kind {
    :towns => towns_cover_the_matches(atlas.towns, query)
    :streets => streets_cover_the_matches(atlas.towns, query)
    :houses => houses_cover_the_matches(matches(atlas, query), query)
  }
}

pub spec fn Item.fits(self, query: Query) -> Bool {
  match self {
    :town(town) => town.label.begins_with(query.town)
    :street(town, street) =>
      town.label.begins_with(query.town) and street.label.begins_with(query.street)
    :house(destination) => destination.fits(query)
  }
}

// True if there's a row for each of these items, in order and with the right count.
pub spec fn are_rows_for(found: [Listed], list: [Item], query: Query) -> Bool {
  identical(found.map(row => row.item), list)
    and every row in found { row.count == row.item.destinations(query).size }
}

// The part of a list that a window shows.
pub spec fn part_of<T: Exact>(list: [T], top: Int, rows: Int) -> [T] {
  start = min(max(top, 0), list.size)
  list[start..min(start + max(rows, 0), list.size)]
}

// ## Listing

// Returns up to `rows` rows of the list, after skipping the first `top` of them.
pub fn window(atlas: Atlas, query: Query, kind: Kind, top: Size, rows: Size) -> List<Listed> {
  claim are_rows_for(result, part_of(items(atlas, query, kind), top, rows), query)
  claim every row in result { row.item.fits(query) }

  proof items_fit(atlas, query, kind)
  match kind {
    :towns => town_window(atlas, query, top, rows)
    :streets => street_window(atlas, query, top, rows)
    :houses => house_window(atlas, query, top, rows)
  }
}

fn town_window(atlas: Atlas, query: Query, top: Size, rows: Size) -> List<Listed> {
  claim are_rows_for(result, part_of(items(atlas, query, :towns), top, rows), query)

  var found = List<Listed>(), passed = 0
  for t, town in atlas.towns {
    invariant is_window(
      found.map(row => row.item),
      passed,
      atlas.towns[..t]
        .filter(each => search.matches_in_town(each, query).size > 0)
        .map(each => Item.town(each)),
      top,
      rows,
    )

    if found.size == rows { continue }
    count = search.count_in_town(town, query).houses
    if count == 0 { continue }
    if passed >= top { found.push(Listed { item: :town(town), count }) }
    passed += 1
  }

  found
}

fn street_window(atlas: Atlas, query: Query, top: Size, rows: Size) -> List<Listed> {
  claim are_rows_for(result, part_of(items(atlas, query, :streets), top, rows), query)

  var found = List<Listed>(), passed = 0
  for t, town in atlas.towns {
    spec before = atlas.towns[..t].flat_map(each => street_items(each, query))
    if found.size == rows or not query.fits_town(town.value) { continue }
    if not query.number.is_empty() { town.prefetch_houses() }
    for s, street in town.streets {
      invariant every row in found { row.count == row.item.destinations(query).size }
      invariant is_window(
        found.map(row => row.item),
        passed,
        before
          + town.streets[..s]
            .filter(each => search.matches_in_street(town, each, query).size > 0)
            .map(each => Item.street(town, each)),
        top,
        rows,
      )

      if found.size == rows { continue }
      count = search.count_in_street(street.value, query)
      if count == 0 { continue }
      if passed >= top { found.push(Listed { item: :street(town, street), count }) }
      passed += 1
    }
  }

  found
}

fn house_window(atlas: Atlas, query: Query, top: Size, rows: Size) -> List<Listed> {
  claim are_rows_for(result, part_of(items(atlas, query, :houses), top, rows), query)

  var found = List<Destination>(), passed = 0
  for t, town in atlas.towns {
    invariant is_window(
      found,
      passed,
      atlas.towns[..t].flat_map(each => search.matches_in_town(each, query)),
      top,
      rows,
    )

    spec before = atlas.towns[..t].flat_map(each => search.matches_in_town(each, query))
    if found.size == rows or not query.fits_town(town.value) { continue }
    if not query.number.is_empty() { town.prefetch_houses() }
    for s, street in town.streets {
      invariant is_window(
        found,
        passed,
        before + town.streets[..s].flat_map(each => search.matches_in_street(town, each, query)),
        top,
        rows,
      )

      if found.size == rows { continue }
      in_street = search.count_in_street(street.value, query)
      if in_street > 0 and passed + in_street > top {
        found.extend(
          destinations_in(town, street, query)[max(top - passed, 0)..]
            .first_items(rows - found.size)
        )
      }

      passed += in_street
    }
  }

  found.map(destination => Listed { item: :house(destination), count: 1 })
}

fn destinations_in(town: Frozen<Town>, street: Frozen<Street>, query: Query) -> List<Destination> {
  claim if query.admits(:street, street.id) and street.label.begins_with(query.street) {
    identical(result, search.matches_in_street(town, street, query))
  }

  street.houses
    .filter(house => query.fits_house(house.value))
    .map(house => Destination { town, street, house })
}

// ## Picking

// True if `after` has this item picked and its names typed out, and the other fields as before.
pub spec fn Item.is_picked(self, before: Query, after: Query) -> Bool {
  match self {
    :town(town) => after.picked == [town.id]
      and town.label.is_typed_out_as(after.town, before.town)
      and after.street == before.street
      and after.number == before.number
    :street(town, street) => after.picked == [town.id, street.id]
      and town.label.is_typed_out_as(after.town, before.town)
      and street.label.is_typed_out_as(after.street, before.street)
      and after.number == before.number
    :house(Destination { town, street, house }) => after.picked
        == [town.id, street.id, house.names[0]]
      and town.label.is_typed_out_as(after.town, before.town)
      and street.label.is_typed_out_as(after.street, before.street)
      and house.is_typed_out_as(after.number, before.number)
  }
}

// Picking a row leaves just the destinations that it counted.
pub proof fn pick_leaves_what_was_counted(
  atlas: Atlas,
  before: Query,
  kind: Kind,
  item: Item,
  after: Query,
) {
  require items(atlas, before, kind).has(item)
  require item.is_picked(before, after), before.picked.size < after.picked.size
  claim identical(matches(atlas, after), item.destinations(before))

  item_is_on_the_map(atlas, before, kind, item)
  match item {
    :town(town) => {
      only_town_is_left(atlas, after, town)
      town_keeps_its_matches(town, before, after)
    }
    :street(town, street) => {
      // Ids are distinct, so the pick rules out every other town.
      only_town_is_left(atlas, after, town)

      // The same goes for the town's other streets.
      only_street_is_left(town, after, street)
      street_keeps_its_matches(town, street, before, after)
    }
    :house(destination) => {
      // A house is reached in the same way, one level further down.
      only_town_is_left(atlas, after, destination.town)
      only_street_is_left(destination.town, after, destination.street)
      only_house_is_left(destination, after)
    }
  }
}

// Returns the query with this item picked, and each of the item's fields typed to its end.
pub fn Item.picked(self, query: Query) -> Query {
  proved require @fits(query)
  claim @is_picked(query, result)

  match self {
    :town(town) => Query { ..query, town: town.label.spelling_for(query.town), picked: @id() }
    :street(town, street) => Query {
      ..query,
      town: town.label.spelling_for(query.town),
      street: street.label.spelling_for(query.street),
      picked: @id(),
    }
    :house(Destination { town, street, house }) => Query {
      town: town.label.spelling_for(query.town),
      street: street.label.spelling_for(query.street),
      number: house.spelling_for(query.number),
      picked: @id(),
    }
  }
}
