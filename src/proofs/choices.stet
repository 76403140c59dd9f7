// Why the choices are right. Some letters *lead on* in a town or a street if it has a destination
// that would still fit after they were typed. It's *kept* if all those that fit now would.
part of choices

// True if every ending that has been seen begins with these letters.
spec fn Endings.allows(self, letters: [Char]) -> Bool {
  if @common is some(common) { letters.is_prefix_of(common) } else { true }
}

spec fn street_reaches(street: Street, name: [Char], number: [Char]) -> Bool {
  street.label.begins_with(name) and any house in street.houses { house.begins_with(number) }
}

spec fn town_reaches(town: Town, name: [Char], street: [Char], number: [Char]) -> Bool {
  town.label.begins_with(name)
    and any each in town.streets { street_reaches(each.value, street, number) }
}

spec fn street_leads_on(street: Street, query: Query, field: Field, letters: [Char]) -> Bool {
  if field is :street {
    street_reaches(street, query.street + letters, query.number)
  } else {
    street_reaches(street, query.street, query.number + letters)
  }
}

spec fn town_leads_on(town: Town, query: Query, field: Field, letters: [Char]) -> Bool {
  if field is :town {
    return town_reaches(town, query.town + letters, query.street, query.number)
  }

  town.label.begins_with(query.town)
    and any street in town.streets { street_leads_on(street.value, query, field, letters) }
}

spec fn label_is_kept(label: Label, typed: [Char], letters: [Char]) -> Bool {
  not label.begins_with(typed) or label.begins_with(typed + letters)
}

spec fn street_is_kept(street: Street, query: Query, field: Field, letters: [Char]) -> Bool {
  if not street_reaches(street, query.street, query.number) { return true }
  if field is :street { return street.label.begins_with(query.street + letters) }
  every house in street.houses { label_is_kept(house.value, query.number, letters) }
}

spec fn town_is_kept(town: Town, query: Query, field: Field, letters: [Char]) -> Bool {
  if not town_reaches(town, query.town, query.street, query.number) { return true }
  if field is :town { return town.label.begins_with(query.town + letters) }
  every street in town.streets { street_is_kept(street.value, query, field, letters) }
}

// Typing more never makes a label fit.
proof fn fits_less(label: Label, typed: [Char], letters: [Char]) {
  about label_is_kept(label, typed, letters)
  claim if label.begins_with(typed + letters) { label.begins_with(typed) }
}

proof fn street_has_matches(town: Frozen<Town>, street: Frozen<Street>, query: Query) {
  claim (search.matches_in_street(town, street, query).size > 0)
    == street_reaches(street.value, query.street, query.number)
}

proof fn finds_when_leading_on(
  atlas: Atlas,
  query: Query,
  field: Field,
  letters: [Char],
  longer: Query,
) {
  require longer.extends(query, field, letters)
  claim (matches(atlas, longer).size > 0)
    == any town in atlas.towns { town_leads_on(town.value, query, field, letters) }

  prove every town in atlas.towns {
    (search.matches_in_town(town, longer).size > 0)
      == town_leads_on(town.value, query, field, letters)
  }
}

proof fn street_is_same(
  town: Frozen<Town>,
  street: Frozen<Street>,
  query: Query,
  field: Field,
  letters: [Char],
  longer: Query,
) {
  require longer.extends(query, field, letters),
    field is :town or street_is_kept(street.value, query, field, letters)
  claim identical(
    search.matches_in_street(town, street, longer),
    search.matches_in_street(town, street, query),
  )

  street_has_matches(town, street, query)
  street_has_matches(town, street, longer)
  if street_reaches(street.value, query.street, query.number) {
    prove every house in street.houses {
      house.begins_with(longer.number) == house.begins_with(query.number)
    }

    prove identical(
      street.houses.filter(house => house.begins_with(longer.number)),
      street.houses.filter(house => house.begins_with(query.number)),
    )
  }
}

proof fn town_is_same(
  town: Frozen<Town>,
  query: Query,
  field: Field,
  letters: [Char],
  longer: Query,
) {
  require longer.extends(query, field, letters), town_is_kept(town.value, query, field, letters)
  claim identical(search.matches_in_town(town, longer), search.matches_in_town(town, query))

  if town_reaches(town.value, query.town, query.street, query.number) {
    prove every street in town.streets {
      identical(
        search.matches_in_street(town, street, longer),
        search.matches_in_street(town, street, query),
      )
    } by {
      street_is_same(town, street, query, field, letters, longer)
    }
  }
}

proof fn same_when_kept(atlas: Atlas, query: Query, field: Field, letters: [Char], longer: Query) {
  require longer.extends(query, field, letters),
    every town in atlas.towns { town_is_kept(town.value, query, field, letters) }
  claim identical(matches(atlas, longer), matches(atlas, query))

  prove every town in atlas.towns {
    identical(search.matches_in_town(town, longer), search.matches_in_town(town, query))
  } by {
    town_is_same(town, query, field, letters, longer)
  }
}
