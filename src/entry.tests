import ./plain_search {
  completion, remaining, small_atlas, SmallMap, useful_letters, whole_list, with_letters, with_pick,
}
import ./sample_maps { atlas_of, street, town }

fn new_entry() -> Entry {
  atlas = atlas_of([
    town("1", "Gießen"),
    street("1", "1", "Ost-Allee", ["1", "2", "3", "4", "5"]),
    town("2", "Görlitz"),
    street("2", "1", "Obermarkt", ["1", "2"]),
  ])
  Entry(Frozen.of(atlas), 3)
}

fn Entry.type_text(edit self, text: Str) {
  for character in text.chars { @press(:type_character(character)) }
}

test "a character can be typed as it's written, and one backspace undoes it" {
  var entry = new_entry()
  entry.type_text("GIÉß")
  expect entry.view.query.town == "giess".char_list()
  entry.press(:back)
  expect entry.view.query.town == "gie".char_list()

  entry.press(:focus(:street))
  entry.type_text("Ost-A")
  expect entry.view.query.street == "ost a".char_list()
}

test "a fraction can be typed after a space" {
  var entry = Entry(Frozen.of(atlas_of([town("1", "Waco"), street("1", "1", "Elm", ["12 ½"])])), 1)
  entry.press(:focus(:number))
  entry.type_text("12 ½$")
}

// Few characters fold to more than one letter, and random names seldom have them, so this tries
// all.
test "a character that stands for several can be typed wherever a name has it" {
  var refused = List<Text>()
  for code in 0..0x2_0000 {
    character = Char.of(u32(code)) else continue
    if letters.fold("{character}", after: ' ').char_count() < 2 { continue }
    for before in ["", "a", "a "] {
      // Punctuation may be refused where it would make a second space.
      if before != "a" and letters.fold_name("{character}").is_empty() { continue }
      name = "{before}{character}z"
      var entry = Entry(Frozen.of(atlas_of([town("1", name), street("1", "1", "Row", ["1"])])), 1)
      entry.type_text("{name}$") catch _ { refused.push(name) }
    }
  }

  expect refused == []
}

table Word | written: Str {
  halle    | "Halle"
  saint    | "St"
  street   | "Hauptstr"
  south    | "Süd"
}

table Mark | written: Char {
  stop     | '.'
  shout    | '!'
  bracket  | ')'
}

data MarkedWord { word: Word, marks: List<Mark> } where marks.size <= 3
type MarkedName = List<MarkedWord> where 1 <= it.size <= 4

// Each name on the map is the start of the next, and the driver carries on after a refused key.
test "typing a name as it's written never rules it out, whatever marks close its words" (
  longest: MarkedName,
) {
  field = each(Field.town, Field.street)
  words = longest.map(part => part.word.written + part.marks.map(mark => "{mark.written}").join(""))
  names = List.filled_by(words.size, last => words[..last + 1].join(" "))
  places =
    names.flat_map(name => [town("{name.size}", name), street("{name.size}", "1", name, ["1"])])
  for name in names {
    var entry = Entry(Frozen.of(atlas_of(places)), 9)
    entry.press(:focus(field))
    for character in name.chars {
      entry.press(:type_character(character)) catch :not_offered {}
    }

    expect entry.window().any(row => row.item.id()[0] == "{name.size}")
    entry.type_text("$")
    expect entry.window().map(row => row.item.id()[0]) == ["{name.size}"]
  }
}

test "where a name may end or go on, all other punctuation is a space" {
  atlas = atlas_of([town("1", "A|A B"), street("1", "1", "A|A B", ["A|A B"])])
  for (field, refused) in [(Field.town, "!)."), (Field.street, "!)."), (Field.number, "")] {
    before = Entry(Frozen.of(atlas), 1).pressed(:focus(field)).pressed(:type_character('a'))
    for mark in " !\"#%&()*+,-./:;<=>?@[]_…。．！）".chars {
      if refused.char_list().has(mark) {
        expect before.pressed(:type_character(mark)) fails :not_offered
      } else {
        expect before.pressed(:type_character(mark)).view.query.typed(field) == ['a', ' ']
      }
    }
  }
}

test "a key that can't be used changes nothing" {
  var entry = new_entry()
  entry.type_text("g")
  entry.press(:scroll_by(2))
  before = copy entry
  expect entry.press(:type_character(each('x', 'ß', '\'', ' ', '$'))) fails :not_offered
  expect entry.press(:complete) fails :nothing_to_complete
  expect entry == before

  entry.press(:back)
  expect entry.press(:back) fails :nothing_to_undo
}

test "the end mark isn't taken for a space" {
  var entry = new_entry()
  entry.press(:focus(:street))
  entry.type_text("ost")
  expect entry.press(:type_character('$')) fails :not_offered
}

test "scrolling stops at both ends of the list" {
  var entry = new_entry()
  for (key, top) in [
    (Key.scroll_by(3), 3),
    (Key.scroll_by(Int.max_value()), 4),
    (Key.scroll_by(-1), 3),
    (Key.scroll_by(Int.min_value()), 0),
    (Key.scroll_to(2), 2),
    (Key.scroll_to(99), 4),
  ] {
    entry.press(key)
    expect entry.view.top == top
  }
}

test "on an empty map nothing is offered" {
  var entry = Entry(Frozen.of(Atlas.empty()), 3)
  entry.press(:scroll_by(1))
  expect entry.view.counts.houses == 0 and entry.view.top == 0
  expect entry.view.choices.next.is_empty() and entry.window().is_empty()
}

test "a pick that types nothing still tells two houses apart, and is a step" {
  atlas = atlas_of([town("1", "A"), street("1", "1", "B", ["1", "2|1"])])
  var entry = Entry(Frozen.of(atlas), 3)
  for (field, text) in [(Field.town, "a$"), (Field.street, "b$"), (Field.number, "1$")] {
    entry.press(:focus(field))
    entry.type_text(text)
  }

  before = copy entry
  entry.press(:pick(1))
  expect entry.view.query == Query { ..before.view.query, picked: ["1", "1", "2"] }
  expect before.view.counts.houses == 2 and entry.view.counts.houses == 1
  entry.press(:back)
  expect entry == before
}

type Move =
  | turn_and_press(u8)
  | complete
  | pick(u8)
  | back
  | focus(Field)
  | list(listing.Kind)
  | scroll(i8)

data Position {
  query: Query = Query {},
  field: Field = :town,
  list: listing.Kind = :houses,
  top: Int = 0,
}

test "any run of keys shows what a plain model does" (towns: SmallMap, moves: List<Move>) {
  atlas = small_atlas(towns)
  var entry = Entry(Frozen.of(atlas), 2), now = Position {}, past = List<Position>()
  for move in moves {
    match move {
      :turn_and_press(turn) => {
        useful = useful_letters(atlas, now.query, now.field)
        if useful.is_empty() { continue }
        letter = useful[turn % useful.size]
        entry.press(:type_character(letter))
        past.push(now)
        now = Position { ..now, query: with_letters(now.query, now.field, [letter]), top: 0 }
      }
      :complete => {
        rest = completion(atlas, now.query, now.field)
        if rest.is_empty() {
          expect entry.press(:complete) fails :nothing_to_complete
          continue
        }

        entry.press(:complete)
        past.push(now)
        now = Position { ..now, query: with_letters(now.query, now.field, rest), top: 0 }
      }
      :pick(turn) => {
        rows = whole_list(atlas, now.query, now.list)
        expect entry.press(:pick(rows.size)) fails :no_such_row
        if rows.is_empty() { continue }
        position = turn % rows.size
        query = with_pick(now.query, rows[position].item)
        if now.query.picked.starts_with(query.picked) {
          expect entry.press(:pick(position)) fails :already_picked
          continue
        }

        entry.press(:pick(position))
        expect entry.view.counts.houses == rows[position].count
        past.push(now)
        now = if now.list is :towns {
          Position { query, field: :street, list: :streets }
        } else {
          Position { query, field: :number, list: :houses }
        }
      }
      :back => {
        now = past.pop() else continue
        entry.press(:back)
      }
      :focus(field) => {
        entry.press(:focus(field))
        now.field = field
      }
      :list(list) => {
        entry.press(:list(list))
        now = Position { ..now, list, top: 0 }
      }
      :scroll(rows) => {
        entry.press(:scroll_by(rows))
        now.top = max(min(now.top + rows, whole_list(atlas, now.query, now.list).size - 2), 0)
      }
    }

    View { query, field, list, top, .. } = entry.view
    rows = whole_list(atlas, now.query, now.list)
    expect Position { query, field, list, top } == now
    expect entry.view.counts.houses == remaining(atlas, now.query).size
    expect entry.view.size() == rows.size
    expect entry.view.choices.next == useful_letters(atlas, now.query, now.field)
    expect entry.window() == rows[now.top..].first_items(2)
  }
}
