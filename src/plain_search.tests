// A slow, plain search to compare the real one with, and small maps whose names overlap a lot.
import ./atlas { Atlas }
import ./label { Label, Names }
import ./letters { fold_name }
import ./listing { Item, Kind, Listed }
import ./sample_maps { atlas_of, street, town }
import ./search { Destination, Field, Query }
import ./spellings
import ./update { Change }

pub type Place = Int where 0 <= it < 14

const place_names = [
  "A", "Ab", "Ab|Abb", "Äb", "B|A", "St A", "A St|B", "Bab-a", "Apl|Aplatz", "Pl A|Platz A", "Aʿb",
  "ʿ", "Apl", "Aplatz",
]

pub type House = Int where 0 <= it < 7
const house_names = ["1", "12", "12a", "2|1", "21|A", "121|122", "12²|12-2"]

pub data SmallStreet { name: Place, houses: Set<House> }
pub data SmallTown { name: Place, streets: List<SmallStreet> } where streets.size <= 4
pub type SmallMap = List<SmallTown> where it.size <= 4

// Every letter that those names can be spelled with, and one that they can't.
pub const alphabet = " $12abceiklnprstxzʿ"

pub fn small_atlas(towns: SmallMap) -> Atlas {
  var changes = List<Change>()
  for t, place in towns {
    changes.push(town("{t}", place_names[place.name]))
    for s, road in place.streets {
      houses = road.houses.map(house => house_names[house])
      changes.push(street("{t}", "{s}", place_names[road.name], houses))
    }
  }

  atlas_of(changes)
}

pub fn remaining(atlas: Atlas, query: Query) -> List<Destination> {
  var found = List<Destination>()
  for place in atlas.towns {
    for road in place.streets {
      for house in road.houses {
        if begins(place.label.value, query.town)
            and begins(road.label, query.street)
            and begins(house.value, query.number)
            and [place.id, road.id, house.names[0]].first_items(query.picked.size) == query.picked {
          found.push(Destination { town: place, street: road, house })
        }
      }
    }
  }

  found
}

// Counts each destination that remains in the row of its town, its street or its house.
pub fn whole_list(atlas: Atlas, query: Query, kind: Kind) -> List<Listed> {
  var rows = List<Listed>()
  for destination in remaining(atlas, query) {
    item: Item = match kind {
      :towns => :town(destination.town)
      :streets => :street(destination.town, destination.street)
      :houses => :house(destination)
    }

    if rows.find_where(row => row.item == item) is some(at) {
      rows[at].count += 1
    } else {
      rows.push(Listed { item, count: 1 })
    }
  }

  rows
}

fn begins(label: Label, typed: [Char]) -> Bool {
  label.spellings.any(spelling => spelling.letters.first_items(typed.size) == typed)
}

pub fn with_letters(query: Query, field: Field, letters: [Char]) -> Query {
  var longer = copy query
  match field {
    :town => longer.town.extend(letters)
    :street => longer.street.extend(letters)
    :number => longer.number.extend(letters)
  }

  longer
}

pub fn with_pick(query: Query, item: Item) -> Query {
  match item {
    :town(place) => Query {
      ..query,
      town: typed_out(place.label.names, query.town, spellings.of_place),
      picked: [place.id],
    }
    :street(place, road) => Query {
      ..with_pick(query, :town(place)),
      street: typed_out(road.label.names, query.street, spellings.of_place),
      picked: [place.id, road.id],
    }
    :house(Destination { town: place, street: road, house }) => Query {
      ..with_pick(query, :street(place, road)),
      number: typed_out(house.names, query.number, spellings.of_house),
      picked: [place.id, road.id, house.names[0]],
    }
  }
}

// This spells each name afresh, so it doesn't rely on what a label keeps.
fn typed_out(names: Names, typed: [Char], spellings_of: fn(Str) -> List<Text>) -> List<Char> {
  for name in names {
    fitting = spellings_of(name)
      .map(text => "{text}$".char_list())
      .filter(whole => whole.starts_with(typed))
    plain = "{fold_name(name)}$".char_list()
    if fitting.has(plain) { return plain }
    if fitting.size > 0 { return fitting.sorted()[0] }
  }

  panic("a listed item has a name that fits")
}

pub fn useful_letters(atlas: Atlas, query: Query, field: Field) -> List<Char> {
  alphabet.char_list()
    .filter(letter => remaining(atlas, with_letters(query, field, [letter])).size > 0)
}

// The rest of the name, if one row has every spelling that fits and typing it loses nothing.
// Otherwise it's the letters that there's no choice about.
pub fn completion(atlas: Atlas, query: Query, field: Field) -> List<Char> {
  if rest_of_name(atlas, query, field) is some(rest)
      and remaining(atlas, with_letters(query, field, rest)) == remaining(atlas, query) {
    return rest
  }

  var forced = List<Char>()
  while useful_letters(atlas, with_letters(query, field, forced), field) is [only] {
    forced.push(only)
  }

  forced
}

fn rest_of_name(atlas: Atlas, query: Query, field: Field) -> List<Char>? {
  typed = query.typed(field)
  rows = whole_list(atlas, query, Kind.all[Int(field)])
  all = rows.flat_map(row => own_spellings(row.item)).filter(whole => whole.starts_with(typed))
  first = try rows.first_where(row => all.all(whole => own_spellings(row.item).has(whole)))
  copy with_pick(query, first.item).typed(field)[typed.size..]
}

fn own_spellings(item: Item) -> List<List<Char>> {
  label = match item {
    :town(place) => place.label.value
    :street(_, road) => road.label
    :house(destination) => destination.house.value
  }

  label.spellings.map(spelling => copy spelling.letters[..])
}

// Picks one destination's town, street or house, if `pick` says to. It then types a useful letter
// for each turn of the knob, so that the query still finds something.
pub fn query_after(atlas: Atlas, pick: (Field, u8)?, turns: [(Field, u8)]) -> Query {
  var query = Query {}
  all = remaining(atlas, query)
  if pick is some((field, turn)) and all.size > 0 {
    chosen = all[turn % all.size]
    id: List<Text> = [chosen.town.id, chosen.street.id, chosen.house.names[0]]
    query.picked = copy id[..Int(field) + 1]
  }

  for (field, turn) in turns {
    letters = useful_letters(atlas, query, field)
    if letters.size > 0 {
      query = with_letters(query, field, [letters[turn % letters.size]])
    }
  }

  query
}
