// Why the choices are right. Some letters *lead on* in a town or a street if it has a destination
// that would still fit after they were typed. It's *kept* if all those that fit now would, by
// every spelling that fits now.
part of choices

// True if every ending that has been seen begins with these letters.
spec fn Endings.allows(self, letters: [Char]) -> Bool {
  if @common is some(common) { letters.is_prefix_of(common) } else { true }
}

// In these two, `name` and `number` stand in for what the query has typed.
spec fn street_reaches(street: Street, query: Query, name: [Char], number: [Char]) -> Bool {
  query.admits(:street, street.id)
    and street.label.begins_with(name)
    and any house in street.houses {
      query.admits(:number, house.names[0]) and house.begins_with(number)
    }
}

spec fn town_reaches(town: Town, query: Query, name: [Char]) -> Bool {
  query.admits(:town, town.id) and town.label.begins_with(name) and any each in town.streets {
    street_reaches(each.value, query, query.street, query.number)
  }
}

spec fn street_leads_on(street: Street, query: Query, field: Field, letters: [Char]) -> Bool {
  if field is :street {
    street_reaches(street, query, query.street + letters, query.number)
  } else {
    street_reaches(street, query, query.street, query.number + letters)
  }
}

spec fn town_leads_on(town: Town, query: Query, field: Field, letters: [Char]) -> Bool {
  if field is :town { return town_reaches(town, query, query.town + letters) }
  query.admits(:town, town.id)
    and town.label.begins_with(query.town)
    and any street in town.streets { street_leads_on(street.value, query, field, letters) }
}

spec fn label_is_kept(label: Label, typed: [Char], letters: [Char]) -> Bool {
  every spelling in label.spellings {
    if typed.is_prefix_of(spelling.letters) { (typed + letters).is_prefix_of(spelling.letters) }
  }
}

spec fn street_is_kept(street: Street, query: Query, field: Field, letters: [Char]) -> Bool {
  if not street_reaches(street, query, query.street, query.number) { return true }
  if field is :street { return label_is_kept(street.label, query.street, letters) }
  every house in street.houses {
    if query.admits(:number, house.names[0]) { label_is_kept(house.value, query.number, letters) }
  }
}

spec fn town_is_kept(town: Town, query: Query, field: Field, letters: [Char]) -> Bool {
  if not town_reaches(town, query, query.town) { return true }
  if field is :town { return label_is_kept(town.label.value, query.town, letters) }
  every street in town.streets { street_is_kept(street.value, query, field, letters) }
}

spec fn is_kept(atlas: Atlas, query: Query, field: Field, letters: [Char]) -> Bool {
  every town in atlas.towns { town_is_kept(town.value, query, field, letters) }
}

spec fn labels_in_street(street: Street, query: Query, field: Field) -> [Label] {
  if field is :street {
    return if street_reaches(street, query, query.street, query.number) {
      [street.label]
    } else {
      []
    }
  }

  if not (query.admits(:street, street.id) and street.label.begins_with(query.street)) { return [] }
  street.houses
    .filter(house => query.admits(:number, house.names[0]) and house.begins_with(query.number))
    .map(house => house.value)
}

spec fn labels_in_town(town: Town, query: Query, field: Field) -> [Label] {
  if field is :town {
    return if town_reaches(town, query, query.town) { [town.label.value] } else { [] }
  }

  if not (query.admits(:town, town.id) and town.label.begins_with(query.town)) { return [] }
  town.streets.flat_map(street => labels_in_street(street.value, query, field))
}

spec fn all_fit(labels: [Label], typed: [Char]) -> Bool {
  every label in labels { label.begins_with(typed) }
}

// Typing more never makes a label fit.
proof fn fits_less(label: Label, typed: [Char], letters: [Char]) {
  about label_is_kept(label, typed, letters)
  claim if label.begins_with(typed + letters) { label.begins_with(typed) }
}

pub proof fn finds_when_leading_on(
  atlas: Atlas,
  query: Query,
  field: Field,
  letters: [Char],
  longer: Query,
) {
  require longer.extends(query, field, letters)
  claim (matches(atlas, longer).size > 0) == leads_on(atlas, query, field, letters)

  prove every town in atlas.towns {
    (search.matches_in_town(town, longer).size > 0)
      == town_leads_on(town.value, query, field, letters)
  }
}

proof fn street_is_same(
  town: Frozen<Town>,
  street: Frozen<Street>,
  query: Query,
  field: Field,
  letters: [Char],
  longer: Query,
) {
  require longer.extends(query, field, letters),
    field is :town
      or all_fit(labels_in_street(street.value, query, field), query.typed(field) + letters)
  claim identical(
    search.matches_in_street(town, street, longer),
    search.matches_in_street(town, street, query),
  )

  if street_reaches(street.value, query, query.street, query.number) {
    // Without this lemma, the proof takes a long search.
    filter_same(
      street.houses,
      house => longer.admits(:number, house.names[0]) and house.begins_with(longer.number),
      house => query.admits(:number, house.names[0]) and house.begins_with(query.number),
    )
  }
}

proof fn town_is_same(
  town: Frozen<Town>,
  query: Query,
  field: Field,
  letters: [Char],
  longer: Query,
) {
  require longer.extends(query, field, letters),
    all_fit(labels_in_town(town.value, query, field), query.typed(field) + letters)
  claim identical(search.matches_in_town(town, longer), search.matches_in_town(town, query))

  if town_reaches(town.value, query, query.town) {
    prove every street in town.streets {
      identical(
        search.matches_in_street(town, street, longer),
        search.matches_in_street(town, street, query),
      )
    } by {
      street_is_same(town, street, query, field, letters, longer)
    }
  } else {
    prove not town_reaches(town.value, longer, longer.town)
    prove search.matches_in_town(town, query).size == 0
    prove search.matches_in_town(town, longer).size == 0
  }
}

proof fn labels_fit_when_kept(atlas: Atlas, query: Query, field: Field, letters: [Char]) {
  require is_kept(atlas, query, field, letters)
  claim all_fit(labels_left(atlas, query, field), query.typed(field) + letters)

  prove every town in atlas.towns {
    all_fit(labels_in_town(town.value, query, field), query.typed(field) + letters)
  } by {
    if field is not :town and town_reaches(town.value, query, query.town) {
      prove every street in town.streets {
        all_fit(labels_in_street(street.value, query, field), query.typed(field) + letters)
      }
    }
  }
}

proof fn same_when_labels_fit(
  atlas: Atlas,
  query: Query,
  field: Field,
  letters: [Char],
  longer: Query,
) {
  require longer.extends(query, field, letters),
    all_fit(labels_left(atlas, query, field), query.typed(field) + letters)
  claim identical(matches(atlas, longer), matches(atlas, query))

  prove every town in atlas.towns {
    identical(search.matches_in_town(town, longer), search.matches_in_town(town, query))
  } by {
    town_is_same(town, query, field, letters, longer)
  }
}

// ## Why the labels are those of the list's rows

proof fn label_has_a_destination(atlas: Atlas, query: Query, field: Field) {
  require labels_left(atlas, query, field).size > 0
  claim leads_on(atlas, query, field, [])
}

pub proof fn labels_are_counted(atlas: Atlas, query: Query, field: Field, counts: search.Counts) {
  require counts.are_right(atlas, query)
  claim labels_left(atlas, query, field).size == match field {
    :town => counts.towns
    :street => counts.streets
    :number => counts.houses
  }

  has_a_label_for_each_row(atlas, query, field)
  search.streets_add_up(atlas.towns, query, town => search.streets_left(town, query))
}

pub proof fn has_a_label_for_each_row(atlas: Atlas, query: Query, field: Field) {
  claim identical(labels_left(atlas, query, field), match field {
    :town => search.towns_left(atlas, query).map(town => town.label.value)
    :street =>
      atlas.towns.flat_map(town => search.streets_left(town, query)).map(street => street.label)
    :number => matches(atlas, query).map(destination => destination.house.value)
  })

  towns_have_a_label_for_each_row(atlas.towns, query)
}

proof fn towns_have_a_label_for_each_row(towns: [Frozen<Town>], query: Query) {
  claim identical(
    towns.flat_map(town => labels_in_town(town.value, query, :town)),
    towns
      .filter(town => search.matches_in_town(town, query).size > 0)
      .map(town => town.label.value),
  )
  claim identical(
    towns.flat_map(town => labels_in_town(town.value, query, :street)),
    towns.flat_map(town => search.streets_left(town, query)).map(street => street.label),
  )
  claim identical(
    towns.flat_map(town => labels_in_town(town.value, query, :number)),
    towns
      .flat_map(town => search.matches_in_town(town, query))
      .map(destination => destination.house.value),
  )

  if towns.last() is some(last) {
    towns_have_a_label_for_each_row(towns[..towns.size - 1], query)
    streets_have_a_label_for_each_row(last, last.streets, query)
    prove town_reaches(last.value, query, query.town)
      == (search.matches_in_town(last, query).size > 0)
  }
}

proof fn streets_have_a_label_for_each_row(
  town: Frozen<Town>,
  streets: [Frozen<Street>],
  query: Query,
) {
  claim identical(
    streets.flat_map(street => labels_in_street(street.value, query, :street)),
    streets
      .filter(street => search.matches_in_street(town, street, query).size > 0)
      .map(street => street.label),
  )
  claim identical(
    streets.flat_map(street => labels_in_street(street.value, query, :number)),
    streets
      .flat_map(street => search.matches_in_street(town, street, query))
      .map(destination => destination.house.value),
  )

  if streets.last() is some(last) {
    streets_have_a_label_for_each_row(town, streets[..streets.size - 1], query)
    prove street_reaches(last.value, query, query.street, query.number)
      == (search.matches_in_street(town, last, query).size > 0)
  }
}

// ## Why the completion is all that's forced

// True if `whole` is a spelling of the field, for a destination that fits in the other two.
spec fn is_whole(atlas: Atlas, query: Query, field: Field, whole: [Char]) -> Bool {
  any town in atlas.towns { town_has_whole(town.value, query, field, whole) }
}

spec fn town_has_whole(town: Town, query: Query, field: Field, whole: [Char]) -> Bool {
  (if field is :town { town.label.is_spelled(whole) } else { town.label.begins_with(query.town) })
    and query.admits(:town, town.id)
    and any street in town.streets {
      (if field is :street {
        street.label.is_spelled(whole)
      } else {
        street.label.begins_with(query.street)
      })
        and query.admits(:street, street.id)
        and any house in street.houses {
          (if field is :number { house.is_spelled(whole) } else { house.begins_with(query.number) })
            and query.admits(:number, house.names[0])
        }
    }
}

proof fn begins_a_whole(label: Label, typed: [Char]) {
  claim label.begins_with(typed)
    == any whole: Letters { label.is_spelled(whole) and typed.is_prefix_of(whole) }
}

proof fn town_leads_to_a_whole(town: Town, query: Query, field: Field, letters: [Char]) {
  claim town_leads_on(town, query, field, letters) == any whole: Letters {
    town_has_whole(town, query, field, whole) and (query.typed(field) + letters).is_prefix_of(whole)
  }

  typed = query.typed(field) + letters
  if field is :town {
    // In each case, the whole is a spelling of the label that's being typed.
    begins_a_whole(town.label.value, typed)
  } else if town.streets.first_where(each => street_leads_on(each.value, query, field, letters))
      is some(street) {
    if field is :street {
      begins_a_whole(street.label, typed)
    } else if street.houses.first_where(
      each => query.admits(:number, each.names[0]) and each.begins_with(typed)
    ) is some(house) {
      begins_a_whole(house.value, typed)
    }
  }
}

proof fn leads_to_a_whole(atlas: Atlas, query: Query, field: Field, letters: [Char]) {
  claim leads_on(atlas, query, field, letters) == any whole: Letters {
    is_whole(atlas, query, field, whole) and (query.typed(field) + letters).is_prefix_of(whole)
  }

  if atlas.towns.first_where(each => town_leads_on(each.value, query, field, letters))
      is some(town) {
    town_leads_to_a_whole(town.value, query, field, letters)
  }
}

proof fn keeps_each_whole(atlas: Atlas, query: Query, field: Field, letters: [Char]) {
  claim is_kept(atlas, query, field, letters) == every whole: Letters {
    if is_whole(atlas, query, field, whole) and query.typed(field).is_prefix_of(whole) {
      (query.typed(field) + letters).is_prefix_of(whole)
    }
  }
}

proof fn forced_when_kept(atlas: Atlas, query: Query, field: Field, letters: [Char]) {
  claim is_forced(atlas, query, field, letters)
    == (leads_on(atlas, query, field, []) and is_kept(atlas, query, field, letters))

  typed = query.typed(field)
  leads_to_a_whole(atlas, query, field, [])
  leads_to_a_whole(atlas, query, field, letters)
  keeps_each_whole(atlas, query, field, letters)
  if is_kept(atlas, query, field, letters) {
    prove every other: List<Char> {
      if leads_on(atlas, query, field, other) {
        letters.is_prefix_of(other) or other.is_prefix_of(letters)
      }
    } by {
      leads_to_a_whole(atlas, query, field, other)
    }
  } else if is_forced(atlas, query, field, letters) {
    prove every whole: Letters {
      if is_whole(atlas, query, field, whole) and typed.is_prefix_of(whole) {
        (typed + letters).is_prefix_of(whole)
      }
    } by {
      leads_to_a_whole(atlas, query, field, whole[typed.size..])
      prove leads_on(atlas, query, field, whole[typed.size..])
      prove letters.is_prefix_of(whole[typed.size..]) or whole[typed.size..].is_prefix_of(letters)

      // No spelling begins another, which is what the end mark is for.
      prove every other: Letters {
        if whole.is_prefix_of(other) { whole == other }
      }
    }
  }
}

proof fn only_letter_is_forced(atlas: Atlas, query: Query, field: Field, choices: Choices) {
  require every letter: Char {
    choices.next.has(letter) == leads_on(atlas, query, field, [letter])
  }

  require choices.next.all_distinct(letter => letter)
  require choices.completion_is_all_that_is_forced(atlas, query, field)
  claim choices.completion.is_empty() == (choices.next.size != 1)

  if choices.next is [only] {
    prove every other: List<Char> {
      if other.size > 0 and leads_on(atlas, query, field, other) { other[0] == only }
    } by {
      leads_to_a_whole(atlas, query, field, other)
      leads_to_a_whole(atlas, query, field, [other[0]])
      prove choices.next.has(other[0])
    }
  } else if choices.completion.first() is some(first) {
    prove choices.next.has(first)
    prove every letter in choices.next {
      leads_on(atlas, query, field, [letter]) and letter == first
    }
  }
}
