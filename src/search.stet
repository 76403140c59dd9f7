// Finds the destinations that fit what has been typed. It walks the destinations, and not their
// names, so one that fits in several ways is still met once.
part proofs/search

import ./atlas { Atlas, Street, Town }
import ./label { Label }

// These are in the order of the parts of a row's id.
pub type Field = town | street | number

// The letters that have been typed in each field, and the id of the row that's picked. That has a
// part for each picked field: the town's id, then the street's, and then the house's main name.
pub data Query {
  town: List<Char> = [],
  street: List<Char> = [],
  number: List<Char> = [],
  picked: List<Text> = [],
}

pub data Destination { town: Frozen<Town>, street: Frozen<Street>, house: Frozen<Label> }

// How many destinations remain, which is `houses`, and how many towns and streets they're in.
pub data Counts { towns: Size = 0, streets: Size = 0, houses: Size = 0 }

pub fn Query.typed(self, field: Field) -> [Char] {
  match field {
    :town => @town
    :street => @street
    :number => @number
  }
}

pub fn Query.extended(self, field: Field, letters: [Char]) -> Query {
  claim result.extends(self, field, letters)

  match field {
    :town => Query { ..self, town: @town + letters }
    :street => Query { ..self, street: @street + letters }
    :number => Query { ..self, number: @number + letters }
  }
}

// True if this is `shorter` with the letters added to that field, and to no other.
pub spec fn Query.extends(self, shorter: Query, field: Field, letters: [Char]) -> Bool {
  @town == shorter.town + (if field is :town { letters } else { [] })
    and @street == shorter.street + (if field is :street { letters } else { [] })
    and @number == shorter.number + (if field is :number { letters } else { [] })
    and @picked == shorter.picked
}

// Picking a street picks its town too, and picking a house picks all three.
pub inline fn Query.has_pick(self, field: Field) -> Bool { @picked.size > Int(field) }

inline fn Query.picked_id(self, field: Field) -> Str { @picked[Int(field)] }

pub fn Query.fits_town(self, town: Town) -> Bool {
  claim result == (@admits(:town, town.id) and town.label.begins_with(@town))

  (not @has_pick(:town) or @picked_id(:town) == town.id) and town.label.fits(@town)
}

pub inline fn Query.fits_street(self, street: Street) -> Bool {
  claim result == (@admits(:street, street.id) and street.label.begins_with(@street))

  (not @has_pick(:street) or @picked_id(:street) == street.id) and street.label.fits(@street)
}

pub inline fn Query.fits_house(self, house: Label) -> Bool {
  claim result == (@admits(:number, house.names[0]) and house.begins_with(@number))

  @admits_house(house) and house.fits(@number)
}

pub fn Query.admits_house(self, house: Label) -> Bool {
  not @has_pick(:number) or @picked_id(:number) == house.names[0]
}

// ## What a search should find

// True unless something with another id is picked in that field.
pub spec fn Query.admits(self, field: Field, id: Str) -> Bool {
  @picked.size <= Int(field) or @picked[Int(field)] == id
}

pub spec fn Destination.fits(self, query: Query) -> Bool {
  @town.label.begins_with(query.town)
    and @street.label.begins_with(query.street)
    and @house.begins_with(query.number)
    and query.admits(:town, @town.id)
    and query.admits(:street, @street.id)
    and query.admits(:number, @house.names[0])
}

pub spec fn Destination.is_on(self, atlas: Atlas) -> Bool {
  atlas.towns.has(@town) and @town.streets.has(@street) and @street.houses.has(@house)
}

// The list has every destination on the map that fits, and nothing else.
pub proof fn matches_are_those_that_fit(atlas: Atlas, query: Query, destination: Destination) {
  claim matches(atlas, query).has(destination)
    == (destination.is_on(atlas) and destination.fits(query))

  prove every town in atlas.towns {
    matches_in_town(town, query).has(destination)
      == (destination.is_in(town) and destination.fits(query))
  } by {
    town_matches_fit(town, query, destination)
  }
}

// What a display knows a destination by.
pub spec fn Destination.id(self) -> (Text, Text, Text) { (@town.id, @street.id, @house.names[0]) }

// No destination is in the list twice, whatever updates made the map.
pub proof fn each_is_listed_once(atlas: Atlas, query: Query) {
  claim matches(atlas, query).all_distinct(destination => destination.id())

  towns_are_listed_once(atlas.towns, query)
}

// Every destination that fits the query, once each and in the atlas's order.
pub spec fn matches(atlas: Atlas, query: Query) -> [Destination] {
  atlas.towns.flat_map(town => matches_in_town(town, query))
}

pub spec fn matches_in_town(town: Frozen<Town>, query: Query) -> [Destination] {
  if not (query.admits(:town, town.id) and town.label.begins_with(query.town)) { return [] }
  town.streets.flat_map(street => matches_in_street(town, street, query))
}

pub spec fn matches_in_street(
  town: Frozen<Town>,
  street: Frozen<Street>,
  query: Query,
) -> [Destination] {
  if not (query.admits(:street, street.id) and street.label.begins_with(query.street)) { return [] }
  street.houses
    .filter(house => query.admits(:number, house.names[0]) and house.begins_with(query.number))
    .map(house => Destination { town, street, house })
}

// The towns that have a destination that fits.
pub spec fn towns_left(atlas: Atlas, query: Query) -> [Frozen<Town>] {
  atlas.towns.filter(town => matches_in_town(town, query).size > 0)
}

pub spec fn streets_left(town: Frozen<Town>, query: Query) -> [Frozen<Street>] {
  if not (query.admits(:town, town.id) and town.label.begins_with(query.town)) { return [] }
  town.streets.filter(street => matches_in_street(town, street, query).size > 0)
}

pub spec fn Counts.are_right(self, atlas: Atlas, query: Query) -> Bool {
  @towns == towns_left(atlas, query).size
    and @streets == atlas.towns.sum(town => streets_left(town, query).size)
    and @houses == matches(atlas, query).size
}

// ## Searching

// One walk counts all three, since a walk over every house is most of what a slow key costs.
pub fn count(atlas: Atlas, query: Query) -> Counts {
  claim result.are_right(atlas, query)

  var counts = Counts {}
  for town in atlas.towns {
    in_town = count_in_town(town, query)
    counts.towns += in_town.towns
    counts.streets += in_town.streets
    counts.houses += in_town.houses
  }

  counts
}

pub fn count_in_town(town: Frozen<Town>, query: Query) -> Counts {
  claim result.houses == matches_in_town(town, query).size
  claim result.streets == streets_left(town, query).size
  claim result.towns == min(result.houses, 1)

  if not query.fits_town(town.value) { return Counts {} }
  if not query.number.is_empty() { town.prefetch_houses() }
  var streets = 0, houses = 0
  for street in town.streets {
    in_street = count_in_street(street.value, query)
    if in_street > 0 { streets += 1 }
    houses += in_street
  }

  Counts { towns: min(houses, 1), streets, houses }
}

pub inline fn count_in_street(street: Street, query: Query) -> Int {
  claim result
    == if query.admits(:street, street.id) and street.label.begins_with(query.street) {
      street.houses.count(
        house => query.admits(:number, house.names[0]) and house.begins_with(query.number)
      )
    } else {
      0
    }

  takes_any_house = query.number.is_empty() and not query.has_pick(:number)

  // This test is the same for every street, which makes OPEN and scrolling a short loop.
  if query.street.is_empty() and takes_any_house and not query.has_pick(:street) {
    return street.houses.size
  }

  if not query.fits_street(street) { return 0 }
  if takes_any_house { return street.houses.size }
  street.houses.count(house => query.fits_house(house.value))
}
