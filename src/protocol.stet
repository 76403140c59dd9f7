// Parses a line into a request. README.md lists the commands.
import json
import ./atlas { Id }
import ./rejection { Rejection }
import ./update { Change, StreetData, TownData }

pub type Request = status | begin_update(token: Text)

// What a client may send once it has begun an update.
pub type UpdateRequest = add(Change) | commit

pub fn parse(line: [u8]) -> Request {
  match split_command(line) {
    ("STATUS", none) => :status
    ("UPDATE", some(token)) => :begin_update(token)
    ("STATUS" | "UPDATE", _) => fail Rejection.bad_argument
    else => fail Rejection.unknown_command
  }
}

pub fn parse_in_update(line: [u8]) -> UpdateRequest {
  match split_command(line) {
    ("TOWN", some(text)) => :add(:put_town(parse_json<TownData>(text)))
    ("STREET", some(text)) => :add(:put_street(parse_json<StreetData>(text)))
    ("DROP_TOWN", some(id)) => :add(:drop_town(parse_id(id)))
    ("DROP_STREET", some(ids)) => {
      (town, street) = ids.cut(' ')
      :add(:drop_street(parse_id(town), parse_id(street else fail Rejection.bad_argument)))
    }
    ("COMMIT", none) => :commit
    ("TOWN" | "STREET" | "DROP_TOWN" | "DROP_STREET" | "COMMIT", _) => fail Rejection.bad_argument
    else => fail Rejection.unknown_command
  }
}

// Returns the command, and all that follows the first space.
fn split_command(line: [u8]) -> (Str, Str?) {
  text = line.utf8() else fail Rejection.unknown_command
  text.cut(' ')
}

fn parse_json<T: json.Json + Owned>(text: Str) -> T {
  json.decode_strict<T>(text) catch _ { fail Rejection.bad_argument }
}

fn parse_id(text: Str) -> Id { Id.of(text) else fail Rejection.bad_argument }
