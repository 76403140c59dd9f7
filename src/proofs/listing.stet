// How each list stands to the list of matches.
part of listing

spec fn is_window<T: Exact>(found: [T], passed: Int, list: [T], top: Int, rows: Int) -> Bool {
  identical(found, part_of(list, top, rows)) and (found.size == rows or passed == list.size)
}

pub proof fn size_is_right(atlas: Atlas, query: Query, kind: Kind, counts: Counts) {
  require counts.are_right(atlas, query)
  claim kind.size(counts) == items(atlas, query, kind).size

  if kind is :streets {
    search.streets_add_up(atlas.towns, query, town => street_items(town, query))
  }
}

proof fn items_fit(atlas: Atlas, query: Query, kind: Kind) {
  claim every item in items(atlas, query, kind) { item.fits(query) }

  match kind {
    :towns => {}
    :streets => {
      prove every town in atlas.towns {
        every item in street_items(town, query) { item.fits(query) }
      }
    }
    :houses => {
      prove every destination in matches(atlas, query) { destination.fits(query) } by {
        search.matches_are_those_that_fit(atlas, query, destination)
      }
    }
  }
}

// ## Why each destination is counted once

proof fn towns_cover_the_matches(towns: [Frozen<Town>], query: Query) {
  claim identical(
    towns
      .filter(town => search.matches_in_town(town, query).size > 0)
      .map(town => Item.town(town))
      .flat_map(item => item.destinations(query)),
    towns.flat_map(town => search.matches_in_town(town, query)),
  )

  if towns.size > 0 { towns_cover_the_matches(towns[..towns.size - 1], query) }
}

proof fn streets_cover_the_matches(towns: [Frozen<Town>], query: Query) {
  claim identical(
    towns.flat_map(town => street_items(town, query)).flat_map(item => item.destinations(query)),
    towns.flat_map(town => search.matches_in_town(town, query)),
  )

  if towns.last() is some(last) {
    streets_cover_the_matches(towns[..towns.size - 1], query)
    streets_cover_their_town(last, last.streets, query)
  }
}

proof fn streets_cover_their_town(town: Frozen<Town>, streets: [Frozen<Street>], query: Query) {
  claim identical(
    streets
      .filter(street => search.matches_in_street(town, street, query).size > 0)
      .map(street => Item.street(town, street))
      .flat_map(item => item.destinations(query)),
    streets.flat_map(street => search.matches_in_street(town, street, query)),
  )

  if streets.size > 0 {
    streets_cover_their_town(town, streets[..streets.size - 1], query)
  }
}

proof fn houses_cover_the_matches(list: [Destination], query: Query) {
  claim identical(
    list.map(each => Item.house(each)).flat_map(item => item.destinations(query)),
    list,
  )

  if list.size > 0 { houses_cover_the_matches(list[..list.size - 1], query) }
}

// ## Why a pick leaves what its row counted

pub proof fn item_is_on_the_map(atlas: Atlas, query: Query, kind: Kind, item: Item) {
  require items(atlas, query, kind).has(item)
  claim item.fits(query)
  claim match item {
    :town(town) => kind is :towns and atlas.towns.has(town) and query.admits(:town, town.id)
    :street(town, street) => kind is :streets
      and atlas.towns.has(town)
      and town.streets.has(street)
      and query.admits(:town, town.id)
      and query.admits(:street, street.id)
    :house(destination) => kind is :houses and destination.is_on(atlas) and destination.fits(query)
  }

  items_fit(atlas, query, kind)
  if item is :house(destination) { search.matches_are_those_that_fit(atlas, query, destination) }
}

proof fn only_one_has_any<T: Exact>(list: [T], at: Int, matches_in: fn(T) -> List<Destination>) {
  require 0 <= at < list.size
  require every other in 0..list.size { other == at or matches_in(list[other]).size == 0 }
  claim identical(list.flat_map(matches_in), matches_in(list[at]))

  if at < list.size - 1 { only_one_has_any(list[..list.size - 1], at, matches_in) }
}

proof fn only_town_is_left(atlas: Atlas, query: Query, town: Frozen<Town>) {
  require atlas.towns.has(town), query.picked.size >= 1, query.picked[0] == town.id
  claim identical(matches(atlas, query), search.matches_in_town(town, query))

  if atlas.towns.find(town) is some(at) {
    only_one_has_any(atlas.towns, at, each => search.matches_in_town(each, query))
  }
}

proof fn only_street_is_left(town: Frozen<Town>, query: Query, street: Frozen<Street>) {
  require town.streets.has(street), query.picked.size >= 2, query.picked[1] == street.id
  require query.admits(:town, town.id), town.label.begins_with(query.town)
  claim identical(
    search.matches_in_town(town, query),
    search.matches_in_street(town, street, query),
  )

  if town.streets.find(street) is some(at) {
    only_one_has_any(town.streets, at, each => search.matches_in_street(town, each, query))
  }
}

proof fn only_house_is_left(destination: Destination, query: Query) {
  require destination.street.houses.has(destination.house)
  require destination.fits(query), query.picked.size == 3
  claim identical(search.matches_in_street(destination.town, destination.street, query), [
    destination,
  ])

  left = destination.street.houses.filter(
    house => query.admits(:number, house.names[0]) and house.begins_with(query.number)
  )
  prove left.all_distinct(house => house.names[0])
  prove left.has(destination.house)
  prove left.size == 1
}

proof fn town_keeps_its_matches(town: Frozen<Town>, before: Query, after: Query) {
  require Item.town(town).is_picked(before, after), before.picked.is_empty()
  claim identical(search.matches_in_town(town, after), search.matches_in_town(town, before))

  prove every street in town.streets {
    identical(
      search.matches_in_street(town, street, after),
      search.matches_in_street(town, street, before),
    )
  } by {
    street_keeps_its_matches(town, street, before, after)
  }
}

proof fn street_keeps_its_matches(
  town: Frozen<Town>,
  street: Frozen<Street>,
  before: Query,
  after: Query,
) {
  require before.picked.size < 3, after.picked.size < 3, after.number == before.number
  require before.admits(:street, street.id), after.admits(:street, street.id)
  require street.label.begins_with(after.street) == street.label.begins_with(before.street)
  claim identical(
    search.matches_in_street(town, street, after),
    search.matches_in_street(town, street, before),
  )

  filter_same(
    street.houses,
    house => after.admits(:number, house.names[0]) and house.begins_with(after.number),
    house => before.admits(:number, house.names[0]) and house.begins_with(before.number),
  )
}
