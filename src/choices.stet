// Works out what can be typed next in one field, given what's in all three and what's picked.
part proofs/choices

import ./atlas { Atlas, Street, Town }
import ./label { Label, Letters }
import ./namesakes { Namesakes, whole_name_of }
import ./search { Field, matches, Query }

// `next` has the letters that can come next, and `completion` has those that have to. If only a
// name's spelling is left to choose, it has the rest of that name.
pub data Choices { next: List<Char>, completion: List<Char> }

pub spec fn Choices.are_right(self, atlas: Atlas, query: Query, field: Field) -> Bool {
  @offers_exactly_useful_letters(atlas, query, field)
    and @completion_loses_nothing(atlas, query, field)
    and @completion_is_right(atlas, query, field)
    and (@completion.is_empty() or matches(atlas, query).size > 0)
    and @next.is_sorted()
    and @next.all_distinct(letter => letter)
}

// The completion is the rest of the name if only its spelling is left to choose, as it always is
// with one town, street or house left. Otherwise it's the letters that are forced.
pub spec fn Choices.completion_is_right(self, atlas: Atlas, query: Query, field: Field) -> Bool {
  opaque
  labels = labels_left(atlas, query, field)
  match whole_name_of(labels, query.typed(field)) {
    some(whole) => query.typed(field) + @completion == whole
    none => labels.size != 1
      and @completion_is_all_that_is_forced(atlas, query, field)
      and @completion.is_empty() == (@next.size != 1)
  }
}

// The labels of the towns, the streets or the houses that remain, in the list's order.
pub spec fn labels_left(atlas: Atlas, query: Query, field: Field) -> [Label] {
  atlas.towns.flat_map(town => labels_in_town(town.value, query, field))
}

// A letter is offered if typing it would leave a destination, and only then.
pub spec fn Choices.offers_exactly_useful_letters(
  self,
  atlas: Atlas,
  query: Query,
  field: Field,
) -> Bool {
  every letter: Char {
    every longer: Query {
      if longer.extends(query, field, [letter]) {
        @next.has(letter) == (matches(atlas, longer).size > 0)
      }
    }
  }
}

// Typing the completion leaves the same list.
pub spec fn Choices.completion_loses_nothing(
  self,
  atlas: Atlas,
  query: Query,
  field: Field,
) -> Bool {
  every longer: Query {
    if longer.extends(query, field, @completion) {
      identical(matches(atlas, longer), matches(atlas, query))
    }
  }
}

// The completion is forced, and nothing longer is.
pub spec fn Choices.completion_is_all_that_is_forced(
  self,
  atlas: Atlas,
  query: Query,
  field: Field,
) -> Bool {
  every letters: List<Char> {
    letters.is_prefix_of(@completion)
      == (letters.is_empty() or is_forced(atlas, query, field, letters))
  }
}

// True if these letters lead to a destination, and nothing that turns off from them does.
pub spec fn is_forced(atlas: Atlas, query: Query, field: Field, letters: [Char]) -> Bool {
  leads_on(atlas, query, field, letters) and every other: List<Char> {
    if leads_on(atlas, query, field, other) {
      letters.is_prefix_of(other) or other.is_prefix_of(letters)
    }
  }
}

// True if a destination would be left after these letters were typed.
pub spec fn leads_on(atlas: Atlas, query: Query, field: Field, letters: [Char]) -> Bool {
  any town in atlas.towns { town_leads_on(town.value, query, field, letters) }
}

pub fn find(atlas: Atlas, query: Query, field: Field) -> Choices {
  claim result.are_right(atlas, query, field)

  typed = query.typed(field)
  var endings = Endings { namesakes: Namesakes(typed) }
  for at, town in atlas.towns {
    invariant every letter: Char {
      endings.firsts.has(letter)
        == any each in atlas.towns[..at] { town_leads_on(each.value, query, field, [letter]) }
    }

    invariant every letters: List<Char> {
      endings.allows(letters)
        == every each in atlas.towns[..at] { town_is_kept(each.value, query, field, letters) }
    }

    invariant (endings.common is not none)
      == any each in atlas.towns[..at] { town_leads_on(each.value, query, field, []) }

    invariant endings.namesakes.typed == typed
    invariant identical(
      endings.namesakes.seen,
      atlas.towns[..at].flat_map(each => labels_in_town(each.value, query, field)),
    )

    endings.add_town(town.value, query, field)
  }

  spec seen = endings
  whole_name = endings.namesakes.whole_name()
  prove identical(seen.namesakes.seen, labels_left(atlas, query, field))
  prove whole_name == whole_name_of(labels_left(atlas, query, field), typed)
  completion = match whole_name {
    some(whole) => copy whole[typed.size..]
    none => endings.common else []
  }

  choices = Choices { next: endings.firsts.keys().sorted(), completion }
  prove every letter: Char { choices.next.has(letter) == seen.firsts.has(letter) }
  prove every letter: Char {
    every longer: Query {
      if longer.extends(query, field, [letter]) {
        choices.next.has(letter) == (matches(atlas, longer).size > 0)
      }
    }
  } by {
    finds_when_leading_on(atlas, query, field, [letter], longer)
  }

  prove every longer: Query {
    if longer.extends(query, field, choices.completion) {
      identical(matches(atlas, longer), matches(atlas, query))
    }
  } by {
    if whole_name is none {
      labels_fit_when_kept(atlas, query, field, choices.completion)
    }

    same_when_labels_fit(atlas, query, field, choices.completion, longer)
  }

  prove every letters: List<Char> {
    letters.is_prefix_of(seen.common else [])
      == (letters.is_empty() or is_forced(atlas, query, field, letters))
  } by {
    forced_when_kept(atlas, query, field, letters)
    prove seen.allows(letters) == is_kept(atlas, query, field, letters)
  }

  proof finds_when_leading_on(atlas, query, field, [], query)
  prove if whole_name is not none { matches(atlas, query).size > 0 } by {
    prove labels_left(atlas, query, field).size > 0
    label_has_a_destination(atlas, query, field)
  }

  prove choices.next.all_distinct(letter => letter)
  prove if whole_name is none { choices.completion.is_empty() == (choices.next.size != 1) } by {
    only_letter_is_forced(atlas, query, field, choices)
  }

  choices
}

// A summary of how the spellings that have been seen go on after what was typed: their first
// letters, and the start that they all have in common, which is none until one has been seen.
// `namesakes` is given each label that has one of those spellings.
type Endings { firsts: Set<Char> = Set(), common: List<Char>? = none, namesakes: Namesakes }

fn Endings.add_town(edit self, town: Town, query: Query, field: Field) {
  from town
  proved require @namesakes.typed == query.typed(field)
  claim @namesakes.has_added(old @namesakes, labels_in_town(town, query, field))
  claim every letter: Char {
    @firsts.has(letter)
      == ((old @firsts).has(letter) or town_leads_on(town, query, field, [letter]))
  }

  claim every letters: List<Char> {
    @allows(letters) == ((old self).allows(letters) and town_is_kept(town, query, field, letters))
  }

  claim (@common is not none)
    == ((old @common) is not none or town_leads_on(town, query, field, []))

  if not query.fits_town(town) { return }
  if field is not :town {
    if field is :number or not query.number.is_empty() { town.prefetch_houses() }
    for street in town.streets { @add_street(street.value, query, field) }
  } else if town.streets.any(street => has_destination(street.value, query)) {
    @add_label(town.label.value, query.town)
  }
}

fn Endings.add_street(edit self, street: Street, query: Query, field: Field) {
  from street
  require field is not :town
  proved require @namesakes.typed == query.typed(field)
  claim @namesakes.has_added(old @namesakes, labels_in_street(street, query, field))
  claim every letter: Char {
    @firsts.has(letter)
      == ((old @firsts).has(letter) or street_leads_on(street, query, field, [letter]))
  }

  claim every letters: List<Char> {
    @allows(letters)
      == ((old self).allows(letters) and street_is_kept(street, query, field, letters))
  }

  claim (@common is not none)
    == ((old @common) is not none or street_leads_on(street, query, field, []))

  if field is :street {
    if has_destination(street, query) { @add_label(street.label, query.street) }
  } else if query.fits_street(street) {
    for house in street.houses {
      if query.admits_house(house.value) { @add_label(house.value, query.number) }
    }
  }
}

fn has_destination(street: Street, query: Query) -> Bool {
  claim result == street_reaches(street, query, query.street, query.number)

  query.fits_street(street) and street.houses.any(house => query.fits_house(house.value))
}

inline fn Endings.add_label(edit self, label: Label, typed: [Char]) {
  from label
  proved require @namesakes.typed == typed
  claim @namesakes.has_added(old @namesakes, if label.begins_with(typed) { [label] } else { [] })
  claim every letter: Char {
    @firsts.has(letter) == ((old @firsts).has(letter) or label.begins_with(typed + [letter]))
  }

  claim every letters: List<Char> {
    @allows(letters) == ((old self).allows(letters) and label_is_kept(label, typed, letters))
  }

  claim (@common is not none) == ((old @common) is not none or label.begins_with(typed))

  var fits = false
  for spelling in label.spellings {
    if not spelling.letters.starts_with(typed) { continue }
    @add(spelling.letters[typed.size..])
    fits = true
  }

  if fits { @namesakes.add(label) }
}

fn Endings.add(edit self, ending: [Char]) {
  claim every letter: Char {
    @firsts.has(letter) == ((old @firsts).has(letter) or ending.first() == letter)
  }

  claim every letters: List<Char> {
    @allows(letters) == ((old self).allows(letters) and letters.is_prefix_of(ending))
  }

  claim @common is not none

  if ending.first() is some(letter) { @firsts.add(letter) }
  if edit @common is some(common) {
    common.truncate(common_prefix_size(common, ending))
  } else {
    @common = copy ending
  }
}

fn common_prefix_size(a: [Char], b: [Char]) -> Size {
  claim result <= a.size and a[..result].is_prefix_of(b)
  claim result == a.size or result == b.size or a[result] != b[result]

  var size = 0
  while size < a.size and size < b.size and a[size] == b[size] { size += 1 }
  size
}
