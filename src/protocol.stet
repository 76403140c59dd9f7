// Parses a line into a request. README.md lists the commands.
import json
import ./atlas { Id }
import ./entry { Key, Rows }
import ./listing
import ./rejection { Rejection }
import ./search { Field }
import ./update { Change, StreetData, TownData }

pub type Request = lookup(Lookup) | begin_update(token: Text)

pub type Lookup = status | open(Rows) | press(Key)

// What a client may send once it has begun an update.
pub type UpdateRequest = add(Change) | commit

pub fn parse(line: [u8]) -> Request {
  match split_command(line) {
    ("UPDATE", some(token)) => :begin_update(token)
    ("STATUS", none) => :lookup(:status)
    ("OPEN", some(rows)) =>
      :lookup(:open(Rows.of(parse_int(rows)) else fail Rejection.bad_argument))
    ("UPDATE" | "STATUS" | "OPEN", _) => fail Rejection.bad_argument
    (command, argument) => :lookup(:press(parse_key(command, argument)))
  }
}

fn parse_key(command: Str, argument: Str?) -> Key {
  match (command, argument) {
    ("TYPE", some(text)) => {
      [character] = text.char_list() else fail Rejection.bad_argument
      :type_character(character)
    }
    ("COMPLETE", none) => :complete
    ("BACK", none) => :back
    ("FIELD", some(name)) => :focus(Field.from_name(name) else fail Rejection.bad_argument)
    ("LIST", some(name)) => :list(listing.Kind.from_name(name) else fail Rejection.bad_argument)
    ("PICK", some(position)) => :pick(parse_int(position))
    ("SCROLL", some(rows)) => :scroll_by(parse_int(rows))
    ("GOTO", some(position)) => :scroll_to(parse_int(position))
    ("TYPE" | "COMPLETE" | "BACK" | "FIELD" | "LIST" | "PICK" | "SCROLL" | "GOTO", _) =>
      fail Rejection.bad_argument
    else => fail Rejection.unknown_command
  }
}

pub fn parse_in_update(line: [u8]) -> UpdateRequest {
  match split_command(line) {
    ("TOWN", some(text)) => :add(:put_town(parse_json<TownData>(text)))
    ("STREET", some(text)) => :add(:put_street(parse_json<StreetData>(text)))
    ("DROP_TOWN", some(id)) => :add(:drop_town(parse_id(id)))
    ("DROP_STREET", some(ids)) => {
      (town, street) = ids.cut(' ')
      :add(:drop_street(parse_id(town), parse_id(street else fail Rejection.bad_argument)))
    }
    ("COMMIT", none) => :commit
    ("TOWN" | "STREET" | "DROP_TOWN" | "DROP_STREET" | "COMMIT", _) => fail Rejection.bad_argument
    else => fail Rejection.unknown_command
  }
}

// Returns the command, and all that follows the first space.
fn split_command(line: [u8]) -> (Str, Str?) {
  text = line.utf8() else fail Rejection.unknown_command
  text.cut(' ')
}

fn parse_json<T: json.Json + Owned>(text: Str) -> T {
  json.decode_strict<T>(text) catch _ { fail Rejection.bad_argument }
}

fn parse_id(text: Str) -> Id { Id.of(text) else fail Rejection.bad_argument }

fn parse_int(text: Str) -> Int { text.to_int() else fail Rejection.bad_argument }
