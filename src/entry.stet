// One address that's being entered, on the version of the map that it began with.
part proofs/entry

import ./atlas { Atlas }
import ./choices { Choices }
import ./keyboard
import ./letters
import ./listing { Listed }
import ./search { Counts, Destination, Field, matches, Query }

pub type Rows = Int where 1 <= it <= 100

pub type Key =
  | type_character(Char)
  | complete
  | pick(Int)
  | back
  | focus(Field)
  | list(listing.Kind)
  | scroll_by(Int)
  | scroll_to(Int)

// Why a key did nothing.
pub type Refusal =
  | not_offered
  | nothing_to_complete
  | nothing_to_undo
  | no_such_row
  | already_picked

// All that a backspace restores. `top` is the position in the list of the window's first row.
pub data View {
  query: Query,
  field: Field,
  counts: Counts,
  choices: Choices,
  list: listing.Kind,
  top: Size,
}

// Returns the number of rows in the whole list.
pub fn View.size(self) -> Size { @list.size(@counts) }

spec fn View.is_right(self, atlas: Atlas, rows: Int) -> Bool {
  @counts.are_right(atlas, @query)
    and @choices.are_right(atlas, @query, @field)
    and @top <= max(@size() - rows, 0)
}

// True if this is `before` with its window at `top`, or at the end of the list that's nearest.
spec fn View.is_scrolled(self, before: View, top: Int, rows: Int) -> Bool {
  identical(self, View { ..before, top: @top }) and @top == max(min(top, @size() - rows), 0)
}

// `earlier` has a view for each time that letters were typed and for up to three picks, so the
// map's names limit its size.
pub type Entry {
  pub readonly atlas: Frozen<Atlas>,
  pub readonly rows: Rows,
  pub readonly view: View,
  earlier: List<View>,
}
  // Whatever keys are pressed, the count and the choices are right for what has been typed.
  claim @view.is_right(@atlas.value, @rows)
  claim every view in @earlier { view.is_right(@atlas.value, @rows) }

  // An entry stays on its version of the map.
  claim every method { identical(@atlas, old @atlas) and @rows == old @rows }

// An entry begins in the town field, at the top of the houses, with nothing typed or to undo.
pub spec fn Entry.is_new(self, atlas: Frozen<Atlas>, rows: Int) -> Bool {
  identical(@atlas, atlas)
    and @rows == rows
    and @earlier.is_empty()
    and @view.query == Query {}
    and @view.field is :town
    and @view.list is :houses
    and @view.top == 0
}

pub fn Entry.new(atlas: Frozen<Atlas>, rows: Rows) -> Entry {
  claim result.is_new(atlas, rows)

  query = Query {}
  counts = search.count(atlas.value, query)
  view = View {
    query,
    field: :town,
    counts,
    choices: choices.find(atlas.value, query, :town),
    list: :houses,
    top: 0,
  }

  Entry { atlas, rows, view, earlier: [] }
}

pub fn Entry.window(self) -> List<Listed> {
  claim listing.are_rows_for(result, listing.part_of(@items(), @view.top, @rows), @view.query)
  claim every row in result { row.item.fits(@view.query) }

  listing.window(@atlas.value, @view.query, @view.list, @view.top, @rows)
}

// The whole list that the window shows a part of.
pub spec fn Entry.items(self) -> [listing.Item] {
  listing.items(@atlas.value, @view.query, @view.list)
}

pub fn Entry.press(edit self, key: Key) {
  claim if fails { identical(self, old self) }

  // An offered character is always accepted, and typing never leads to an empty list.
  claim if key is :type_character(character) and (old @view.choices.next).has(character) {
    succeeds and @view.query.extends(old @view.query, old @view.field, [character])
  }

  claim if succeeds and key is :type_character(_) | :complete { @view.counts.houses > 0 }

  // Any other character is typed as it folds, and is refused only if that would leave nothing, or
  // if it may be the last of a town's or a street's name that remains.
  claim if key is :type_character(character) and not (old @view.choices.next).has(character) {
    if character == letters.end_mark {
      fails :not_offered
    } else if character is '.' | '!' | ')'
        and old @view.field is :town | :street
        and (old @view.choices.next).has(letters.end_mark) {
      fails :not_offered
    } else if keyboard.fold(character, (old @view.query).typed(old @view.field)) returns folded {
      if folded.size > 0
          and choices.leads_on(@atlas.value, old @view.query, old @view.field, folded) {
        succeeds and @view.query.extends(old @view.query, old @view.field, folded)
      } else {
        fails :not_offered
      }
    }
  }

  // A completion is accepted whenever there is one, and it's what gets typed.
  claim if key is :complete {
    if (old @view.choices.completion).is_empty() {
      fails :nothing_to_complete
    } else {
      succeeds
        and @view.query.extends(old @view.query, old @view.field, old @view.choices.completion)
    }
  }

  // Taking a completion loses no destination.
  claim if key is :complete {
    identical(matches(@atlas.value, @view.query), matches(@atlas.value, old @view.query))
  }

  // Any row of the list can be picked, unless it already is, and that leaves what the row counted.
  claim if key is :pick(position) {
    match (old self).items().get(position) {
      none => fails :no_such_row
      some(item) if item.id().is_prefix_of(old @view.query.picked) => fails :already_picked
      some(item) => succeeds
        and item.is_picked(old @view.query, @view.query)
        and identical(matches(@atlas.value, @view.query), item.destinations(old @view.query))
    }
  }

  // A step remembers the view, only a backspace forgets it, and that brings it back exactly.
  claim if key is :back {
    if old @earlier.size > 0 { succeeds } else { fails :nothing_to_undo }
  }

  claim if succeeds {
    match key {
      :type_character(_) | :complete | :pick(_) => identical(@earlier, old @earlier + [old @view])
      :back => identical(@earlier + [@view], old @earlier)
      :focus(_) | :list(_) | :scroll_by(_) | :scroll_to(_) =>
        identical(@earlier, old @earlier) and @view.query == old @view.query
    }
  }

  // Where each key leaves the field, the kind of list and the window.
  claim match key {
    :type_character(_) | :complete =>
      fails or (@view.field == old @view.field and @view.list == old @view.list and @view.top == 0)
    :pick(_) if old @view.list is :towns =>
      fails or (@view.field is :street and @view.list is :streets and @view.top == 0)
    :pick(_) => fails or (@view.field is :number and @view.list is :houses and @view.top == 0)
    :back => true
    :focus(field) => succeeds
      and @view.field == field
      and @view.list == old @view.list
      and @view.top == old @view.top
    :list(list) => succeeds and identical(@view, View { ..old @view, list, top: 0 })
    :scroll_by(rows) => succeeds and @view.is_scrolled(old @view, old @view.top + rows, @rows)
    :scroll_to(position) => succeeds and @view.is_scrolled(old @view, position, @rows)
  }

  match key {
    :type_character(character) => @type_character(character)
    :complete => {
      if @view.choices.completion.is_empty() { fail Refusal.nothing_to_complete }
      @type_letters(copy @view.choices.completion)
    }
    :pick(position) => @pick(position)
    :back => @view = @earlier.pop() else fail Refusal.nothing_to_undo
    :focus(field) => {
      @view = View { ..@view, field, choices: choices.find(@atlas.value, @view.query, field) }
    }
    :list(list) => @view = View { ..@view, list, top: 0 }
    :scroll_by(rows) => @view.top += rows.clamp(-@view.top, @last_top() - @view.top)
    :scroll_to(position) => @view.top = position.clamp(0, @last_top())
  }
}

// Returns the entry as it would be after this key.
pub fn Entry.pressed(self, key: Key) -> Entry {
  claim if succeeds { identical(result.atlas, @atlas) }

  var next = copy self
  next.press(key)
  next
}

// The list stops scrolling once its last row is in the window.
fn Entry.last_top(self) -> Int { max(@view.size() - @rows, 0) }

fn Entry.type_character(edit self, character: Char) {
  typed = @view.query.typed(@view.field)
  added = keyboard.letters_for(character, @view.field, typed, offered: @view.choices.next)
    else fail Refusal.not_offered
  @type_letters(added)
}

fn Entry.type_letters(edit self, typed: [Char]) {
  field = @view.field
  query = @view.query.extended(field, typed)
  counts = search.count(@atlas.value, query)
  proof choices.finds_when_leading_on(@atlas.value, @view.query, field, typed, query)
  if counts.houses == 0 { fail Refusal.not_offered }

  @earlier.push(@view)
  @view = View { ..@view, query, counts, choices: choices.find(@atlas.value, query, field), top: 0 }
}

fn Entry.pick(edit self, position: Int) {
  proof listing.size_is_right(@atlas.value, @view.query, @view.list, @view.counts)
  if position < 0 or position >= @view.size() { fail Refusal.no_such_row }
  rows = listing.window(@atlas.value, @view.query, @view.list, position, 1)
  item = rows[0].item
  proof listing.item_is_on_the_map(@atlas.value, @view.query, @view.list, item)
  if @view.query.has_pick(item.field()) { fail Refusal.already_picked }
  query = item.picked(@view.query)
  proof listing.pick_leaves_what_was_counted(@atlas.value, @view.query, @view.list, item, query)

  (field, list) = after_picking(item.field())
  counts = search.count(@atlas.value, query)
  @earlier.push(@view)
  @view = View {
    query,
    field,
    counts,
    choices: choices.find(@atlas.value, query, field),
    list,
    top: 0,
  }
}

// Where a pick leaves the driver: the field to type in next, and the list that's shown.
table after_picking(picked: Field) -> (Field, listing.Kind) {
  :town              => (:street, :streets)
  :street or :number => (:number, :houses)
}
