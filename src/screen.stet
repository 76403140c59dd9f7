// What a display is sent after each key.
import json { Json }
import ./entry { Entry, View }
import ./label { Label }
import ./listing { Item, Listed }
import ./search { Destination, Field, matches, Query }

pub data Screen is Json {
  version: Int,
  field: Field,
  typed: Typed,
  picked: List<Text>,
  next: Text,
  completion: Text,
  count: Int,
  list: listing.Kind,
  size: Int,
  top: Int,
  rows: List<Row>,
}

pub data Typed { town: Text, street: Text, number: Text }

// The names are those that fit what was typed. `id` doesn't depend on that: it has the town's id,
// the street's id and the house's main name. A town's or a street's row has only the first one or
// two of each, and it has a `count`, which a house's row lacks.
pub data Row {
  town: Text,
  street: Text? = none,
  number: Text? = none,
  id: List<Text>,
  count: Int? = none,
}

// True if these bytes are one line of JSON, which any reader takes for a screen that shows the
// entry.
pub spec fn is_line_for(line: [u8], entry: Entry) -> Bool {
  opaque
  line.last() == '\n' and any screen: Screen {
    json.spells(line[..line.size - 1], screen) and screen.shows(entry)
  }
}

pub spec fn Screen.shows(self, entry: Entry) -> Bool {
  View { query, field, choices, list, top, .. } = entry.view
  items = entry.items()
  @version == entry.atlas.version
    and @field == field
    and has_letters(@typed.town, query.town)
    and has_letters(@typed.street, query.street)
    and has_letters(@typed.number, query.number)
    and @picked == query.picked
    and has_letters(@next, choices.next)
    and has_letters(@completion, choices.completion)
    and @count == matches(entry.atlas.value, query).size
    and @list == list
    and @size == items.size
    and @top == top
    and @rows.size == min(entry.rows, items.size)
    and every at, row in @rows { items.get(top + at) is some(item) and row.shows(item, query) }
}

pub spec fn Row.shows(self, item: Item, query: Query) -> Bool {
  match item {
    :town(town) => @id == [town.id]
      and town.label.is_shown_as(@town, query.town)
      and @street is none
      and @number is none
      and @counts(item, query)
    :street(town, street) => @id == [town.id, street.id]
      and town.label.is_shown_as(@town, query.town)
      and is_shown(street.label, @street, query.street)
      and @number is none
      and @counts(item, query)
    :house(Destination { town, street, house }) => @id == [town.id, street.id, house.names[0]]
      and town.label.is_shown_as(@town, query.town)
      and is_shown(street.label, @street, query.street)
      and is_shown(house.value, @number, query.number)
      and @count is none
  }
}

spec fn Row.counts(self, item: Item, query: Query) -> Bool {
  @count is some(count) and count == item.destinations(query).size
}

spec fn is_shown(label: Label, shown: Text?, typed: [Char]) -> Bool {
  shown is some(name) and label.is_shown_as(name, typed)
}

spec fn has_letters(text: Str, letters: [Char]) -> Bool { text.chars.remaining() == letters }

pub fn line_for(entry: Entry) -> Text {
  claim is_line_for(result, entry)

  "{json.encode(of(entry))}\n"
}

fn of(entry: Entry) -> Screen {
  claim result.shows(entry)

  view = entry.view
  proof listing.size_is_right(entry.atlas.value, view.query, view.list, view.counts)
  Screen {
    version: entry.atlas.version,
    field: view.field,
    typed: Typed {
      town: text_of(view.query.town),
      street: text_of(view.query.street),
      number: text_of(view.query.number),
    },
    picked: view.query.picked,
    next: text_of(view.choices.next),
    completion: text_of(view.choices.completion),
    count: view.counts.houses,
    list: view.list,
    size: view.size(),
    top: view.top,
    rows: entry.window().map(listed => row_for(listed, view.query)),
  }
}

fn row_for(listed: Listed, query: Query) -> Row {
  proved require listed.item.fits(query) and listed.count == listed.item.destinations(query).size
  claim result.shows(listed.item, query)
  claim never panics

  Listed { item, count } = listed
  match item {
    :town(town) => Row { town: town.label.name_for(query.town), id: item.id(), count }
    :street(town, street) => Row {
      town: town.label.name_for(query.town),
      street: street.label.name_for(query.street),
      id: item.id(),
      count,
    }
    :house(Destination { town, street, house }) => Row {
      town: town.label.name_for(query.town),
      street: street.label.name_for(query.street),
      number: house.name_for(query.number),
      id: item.id(),
    }
  }
}

fn text_of(letters: [Char]) -> Text {
  claim has_letters(result, letters)

  var text = ""
  for letter in letters { text.push_char(letter) }
  text
}
