// What a display is sent after each key.
import json { Json }
import ./entry { Entry, View }
import ./search { Destination, Field, matches, Query }

pub data Screen is Json {
  version: Int,
  field: Field,
  typed: Typed,
  next: Text,
  completion: Text,
  count: Int,
  top: Int,
  rows: List<Row>,
}

pub data Typed { town: Text, street: Text, number: Text }

// The names are those that fit what was typed. `id` doesn't depend on that: it has the town's id,
// the street's id and the house's main name.
pub data Row { town: Text, street: Text, number: Text, id: (Text, Text, Text) }

// True if these bytes are one line of JSON, which any reader takes for a screen that shows the
// entry.
pub spec fn is_line_for(line: [u8], entry: Entry) -> Bool {
  opaque
  line.last() == '\n' and any screen: Screen {
    json.spells(line[..line.size - 1], screen) and screen.shows(entry)
  }
}

pub spec fn Screen.shows(self, entry: Entry) -> Bool {
  View { query, field, choices, top, .. } = entry.view
  list = matches(entry.atlas.value, query)
  @version == entry.atlas.version
    and @field == field
    and has_letters(@typed.town, query.town)
    and has_letters(@typed.street, query.street)
    and has_letters(@typed.number, query.number)
    and has_letters(@next, choices.next)
    and has_letters(@completion, choices.completion)
    and @count == list.size
    and @top == top
    and @rows.size == min(entry.rows, list.size)
    and every at, row in @rows {
      list.get(top + at) is some(destination) and row.shows(destination, query)
    }
}

pub spec fn Row.shows(self, destination: Destination, query: Query) -> Bool {
  @id == destination.id()
    and destination.town.label.is_shown_as(@town, query.town)
    and destination.street.label.is_shown_as(@street, query.street)
    and destination.house.is_shown_as(@number, query.number)
}

spec fn has_letters(text: Str, letters: [Char]) -> Bool { text.chars.remaining() == letters }

pub fn line_for(entry: Entry) -> Text {
  claim is_line_for(result, entry)

  "{json.encode(of(entry))}\n"
}

fn of(entry: Entry) -> Screen {
  claim result.shows(entry)

  view = entry.view
  Screen {
    version: entry.atlas.version,
    field: view.field,
    typed: Typed {
      town: text_of(view.query.town),
      street: text_of(view.query.street),
      number: text_of(view.query.number),
    },
    next: text_of(view.choices.next),
    completion: text_of(view.choices.completion),
    count: view.counts.houses,
    top: view.top,
    rows: entry.window().map(destination => row_for(destination, view.query)),
  }
}

fn row_for(destination: Destination, query: Query) -> Row {
  proved require destination.fits(query)
  claim result.shows(destination, query)
  claim never panics

  Destination { town, street, house } = destination
  Row {
    town: town.label.name_for(query.town),
    street: street.label.name_for(query.street),
    number: house.name_for(query.number),
    id: (town.id, street.id, house.names[0]),
  }
}

fn text_of(letters: [Char]) -> Text {
  claim has_letters(result, letters)

  var text = ""
  for letter in letters { text.push_char(letter) }
  text
}
