// What's in the list of matches, a street and a town at a time.
part of search

spec fn Destination.is_in(self, town: Frozen<Town>) -> Bool {
  @town == town and town.streets.has(@street) and @street.houses.has(@house)
}

spec fn Destination.fits_in_street(
  self,
  town: Frozen<Town>,
  street: Frozen<Street>,
  query: Query,
) -> Bool {
  @town == town
    and @street == street
    and street.houses.has(@house)
    and street.label.begins_with(query.street)
    and @house.begins_with(query.number)
}

proof fn street_matches_fit(
  town: Frozen<Town>,
  street: Frozen<Street>,
  query: Query,
  destination: Destination,
) {
  claim matches_in_street(town, street, query).has(destination)
    == destination.fits_in_street(town, street, query)
}

proof fn town_matches_fit(town: Frozen<Town>, query: Query, destination: Destination) {
  claim matches_in_town(town, query).has(destination)
    == (destination.is_in(town) and destination.fits(query))

  prove every street in town.streets {
    matches_in_street(town, street, query).has(destination)
      == destination.fits_in_street(town, street, query)
  } by {
    street_matches_fit(town, street, query, destination)
  }
}
