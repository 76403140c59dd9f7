// What a display is sent after each key.
import json { Json }
import ./entry { Entry }
import ./search { Destination, Field, Query }

pub data Screen is Json {
  version: Int,
  field: Field,
  typed: Typed,
  next: Text,
  completion: Text,
  count: Int,
  top: Int,
  rows: List<Row>,
}

pub data Typed { town: Text, street: Text, number: Text }

// The names are those that fit what was typed. `id` doesn't depend on that: it has the town's id,
// the street's id and the house's main name.
pub data Row { town: Text, street: Text, number: Text, id: (Text, Text, Text) }

pub fn of(entry: Entry) -> Screen {
  view = entry.view
  Screen {
    version: entry.atlas.version,
    field: view.field,
    typed: Typed {
      town: text_of(view.query.town),
      street: text_of(view.query.street),
      number: text_of(view.query.number),
    },
    next: text_of(view.choices.next),
    completion: text_of(view.choices.completion),
    count: view.count,
    top: view.top,
    rows: entry.window().map(destination => row_for(destination, view.query)),
  }
}

fn row_for(destination: Destination, query: Query) -> Row {
  proved require destination.fits(query)
  claim never panics

  Destination { town, street, house } = destination
  Row {
    town: town.label.name_for(query.town),
    street: street.label.name_for(query.street),
    number: house.name_for(query.number),
    id: (town.id, street.id, house.names[0]),
  }
}

fn text_of(letters: [Char]) -> Text {
  var text = ""
  for letter in letters { text.push_char(letter) }
  text
}
