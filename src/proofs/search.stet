// What's in the list of matches, a street and a town at a time.
part of search

spec fn Destination.is_in(self, town: Frozen<Town>) -> Bool {
  @town == town and town.streets.has(@street) and @street.houses.has(@house)
}

spec fn Destination.fits_in_street(
  self,
  town: Frozen<Town>,
  street: Frozen<Street>,
  query: Query,
) -> Bool {
  @town == town
    and @street == street
    and street.houses.has(@house)
    and street.label.begins_with(query.street)
    and @house.begins_with(query.number)
    and query.admits(:street, street.id)
    and query.admits(:number, @house.names[0])
}

proof fn town_matches_fit(town: Frozen<Town>, query: Query, destination: Destination) {
  claim matches_in_town(town, query).has(destination)
    == (destination.is_in(town) and destination.fits(query))

  prove every street in town.streets {
    matches_in_street(town, street, query).has(destination)
      == destination.fits_in_street(town, street, query)
  }
}

spec fn has_no_repeat(list: [Destination]) -> Bool {
  list.all_distinct(destination => destination.id())
}

proof fn joined_has_no_repeat(first: [Destination], second: [Destination]) {
  require has_no_repeat(first), has_no_repeat(second)
  require every a in first {
    every b in second { a.id() != b.id() }
  }

  claim has_no_repeat(first + second)
}

proof fn houses_are_listed_once(town: Frozen<Town>, street: Frozen<Street>, query: Query) {
  claim has_no_repeat(matches_in_street(town, street, query))
}

proof fn streets_are_listed_once(town: Frozen<Town>, streets: [Frozen<Street>], query: Query) {
  require streets.all_distinct(street => street.id)
  claim has_no_repeat(streets.flat_map(street => matches_in_street(town, street, query)))

  if streets.last() is some(last) {
    earlier = streets[..streets.size - 1]
    listed = earlier.flat_map(street => matches_in_street(town, street, query))
    streets_are_listed_once(town, earlier, query)
    houses_are_listed_once(town, last, query)
    prove every destination in listed { destination.street.id != last.id }
  }
}

proof fn towns_are_listed_once(towns: [Frozen<Town>], query: Query) {
  require towns.all_distinct(town => town.id)
  claim has_no_repeat(towns.flat_map(town => matches_in_town(town, query)))

  if towns.last() is some(last) {
    earlier = towns[..towns.size - 1]
    listed = earlier.flat_map(town => matches_in_town(town, query))
    towns_are_listed_once(earlier, query)
    streets_are_listed_once(last, last.streets, query)
    prove every destination in listed { destination.town.id != last.id }
    prove every destination in matches_in_town(last, query) { destination.town.id == last.id }
    joined_has_no_repeat(listed, matches_in_town(last, query))
  }
}

// The count of streets is the size of any list that has a row for each street that remains.
pub proof fn streets_add_up<T: Exact>(
  towns: [Frozen<Town>],
  query: Query,
  rows_in: fn(Frozen<Town>) -> List<T>,
) {
  require every town in towns { rows_in(town).size == streets_left(town, query).size }
  claim towns.sum(town => streets_left(town, query).size) == towns.flat_map(rows_in).size

  if towns.size > 0 { streets_add_up(towns[..towns.size - 1], query, rows_in) }
}
