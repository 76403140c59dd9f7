// Helpers that make small maps for the tests. Alternate names are separated by `|`.
import ./atlas { Atlas, Id }
import ./label { Name, Names }
import ./update { Change, Labeler, StreetData, TownData }

pub fn names_in(text: Str) -> Names { Names(text.split('|').map(name => Name(name))) }

pub fn town(id: Str, names: Str) -> Change {
  :put_town(TownData { id: Id(id), names: names_in(names) })
}

pub fn street(town: Str, id: Str, names: Str, houses: [Str]) -> Change {
  :put_street(StreetData {
    town: Id(town),
    id: Id(id),
    names: names_in(names),
    houses: houses.map(house => names_in(house)),
  })
}

pub fn changed(atlas: Atlas, changes: [Change]) -> Atlas {
  var labeler = Labeler.new()
  atlas.edited(changes.map(change => labeler.edit_for(change, atlas.pool)), atlas.version + 1)
}

pub fn atlas_of(changes: [Change]) -> Atlas { changed(Atlas.empty(), changes) }

// Returns the main names of every destination, in order.
pub fn addresses(atlas: Atlas) -> List<Text> {
  var found = List<Text>()
  for place in atlas.towns {
    for road in place.streets {
      for house in road.houses {
        found.push("{place.label.names[0]}, {road.label.names[0]} {house.names[0]}")
      }
    }
  }

  found
}
