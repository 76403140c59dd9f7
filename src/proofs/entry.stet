// Rules about runs of keys, as a driver meets them. The server doesn't call these: they're here to
// be proved.
part of entry

// If a character, a completion or a pick is accepted, then however the driver scrolls or changes
// fields or lists afterward, one backspace brings back the whole entry, which is all that a screen
// is made from.
pub fn backspace_undoes_a_step(before: Entry, step: Key, glances: [Key]) -> ProofOnly<Bool> {
  require step is :type_character(_) | :complete | :pick(_)
  require every key in glances { key is :focus(_) | :list(_) | :scroll_by(_) | :scroll_to(_) }
  claim succeeds and result

  var entry = copy before
  entry.press(step) catch _ { return proof_only(identical(entry, before)) }
  for key in glances { entry.press(key) }

  entry.press(:back)
  proof_only(identical(entry, before))
}

// Any destination on the map can be typed to its end, by any of its spellings and with the fields
// in any order. Each letter is offered and accepted, and the destination is still in the list.
pub fn destination_can_be_typed(
  atlas: Frozen<Atlas>,
  rows: Rows,
  destination: Destination,
  address: Query,
  fields: [Field],
) -> ProofOnly<Bool> {
  proved require destination.is_on(atlas) and destination.fits(address)
  claim succeeds and result

  var entry = Entry(atlas, rows)
  for field in fields {
    entry.press(:focus(field))
    finish_field(edit entry, destination, address)
  }

  proof remains_on_the_way(atlas.value, entry.view.query, destination, address)
  proof_only(
    matches(atlas.value, entry.view.query).has(destination)
      and every field in fields { entry.view.query.typed(field) == address.typed(field) }
  )
}

// Types the rest of the field with the knob, which can only choose a letter that's offered.
fn finish_field(edit entry: Entry, destination: Destination, address: Query) {
  proved require destination.is_on(entry.atlas.value) and destination.fits(address)
  proved require is_on_the_way(entry.view.query, address)
  claim succeeds and identical(entry.atlas, old entry.atlas)
  claim is_on_the_way(old entry.view.query, entry.view.query)
    and is_on_the_way(entry.view.query, address)
  claim entry.view.query.typed(old entry.view.field) == address.typed(old entry.view.field)

  field = entry.view.field
  for at in entry.view.query.typed(field).size..address.typed(field).size {
    invariant entry.view.query.typed(field).size == at
    invariant identical(entry.atlas, old entry.atlas) and entry.view.field == field
    invariant is_on_the_way(old entry.view.query, entry.view.query)
      and is_on_the_way(entry.view.query, address)

    letter = address.typed(field)[at]
    longer = entry.view.query.extended(field, [letter])
    proof remains_on_the_way(entry.atlas.value, longer, destination, address)
    if not entry.view.choices.next.has(letter) { fail Refusal.not_offered }
    entry.press(:type_character(letter))
  }
}

spec fn is_on_the_way(query: Query, address: Query) -> Bool {
  query.town.is_prefix_of(address.town)
    and query.street.is_prefix_of(address.street)
    and query.number.is_prefix_of(address.number)
    and query.picked.is_empty()
}

proof fn remains_on_the_way(atlas: Atlas, query: Query, destination: Destination, address: Query) {
  require destination.is_on(atlas), destination.fits(address), is_on_the_way(query, address)
  claim matches(atlas, query).has(destination)

  search.matches_are_those_that_fit(atlas, query, destination)
}

// With one town, street or house left in the current field, one completion ends its name. There's
// nothing to complete just if it has already ended.
pub fn completion_ends_the_only_name(before: Entry) -> ProofOnly<Bool> {
  proved require match before.view.field {
    :town => before.view.counts.towns == 1
    :street => before.view.counts.streets == 1
    :number => before.view.counts.houses == 1
  }

  claim succeeds and result

  View { query, field, counts, .. } = before.view
  proof choices.labels_are_counted(before.atlas.value, query, field, counts)
  spec had_ended = query.typed(field).last() == letters.end_mark
  var entry = copy before
  entry.press(:complete) catch _ { return proof_only(had_ended) }
  proof_only(not had_ended and entry.view.query.typed(field).last() == letters.end_mark)
}

// Each letter of a completion is offered in its turn, and typing them gives the same view of the
// same map, which is all that a screen is made from.
pub fn completion_can_be_typed(before: Entry) -> ProofOnly<Bool> {
  proved require before.view.choices.completion.size > 0
  claim succeeds and result

  View { query, field, .. } = before.view
  completion = before.view.choices.completion
  var completed = copy before, entry = copy before
  press_to_type(edit completed, :complete)
  for at, letter in completion {
    invariant identical(entry.atlas, before.atlas) and entry.rows == before.rows
    invariant entry.view.field == field and entry.view.list == before.view.list
    invariant entry.view.query.extends(query, field, completion[..at])
    invariant at == 0 or entry.view.top == 0
    invariant at == 0
      or identical(entry.view.choices, choices.find(before.atlas.value, entry.view.query, field))

    longer = entry.view.query.extended(field, [letter])
    proof part_of_the_letters_leads_on(before.atlas.value, longer, completed.view.query)
    if not entry.view.choices.next.has(letter) { fail Refusal.not_offered }
    press_to_type(edit entry, :type_character(letter))
  }

  proof_only(
    identical(entry.view, completed.view)
      and identical(entry.atlas, completed.atlas)
      and entry.rows == completed.rows
  )
}

// The choices don't depend on whether the letters were typed or completed.
fn press_to_type(edit entry: Entry, key: Key) {
  require key is :type_character(_) | :complete
  claim if succeeds {
    identical(
      entry.view.choices,
      choices.find(entry.atlas.value, entry.view.query, entry.view.field),
    )
  }

  entry.press(key)
}

proof fn part_of_the_letters_leads_on(atlas: Atlas, shorter: Query, longer: Query) {
  require matches(atlas, longer).size > 0, shorter.picked == longer.picked
  require shorter.town.is_prefix_of(longer.town), shorter.street.is_prefix_of(longer.street)
  require shorter.number.is_prefix_of(longer.number)
  claim matches(atlas, shorter).size > 0

  destination = matches(atlas, longer)[0]
  search.matches_are_those_that_fit(atlas, longer, destination)
  search.matches_are_those_that_fit(atlas, shorter, destination)
}

// The server calls `pressed`, and the rules for keys are on `press`, so the two have to agree.
pub fn pressed_is_press(before: Entry, key: Key) -> ProofOnly<Bool> {
  claim succeeds and result

  var entry = copy before
  entry.press(key) catch refusal {
    _ = before.pressed(key) catch other { return proof_only(other == refusal) }
    return proof_only(false)
  }

  after = before.pressed(key)
  proof_only(identical(after, entry))
}
