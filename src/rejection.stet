import json { Json }

// Why a request was rejected. The client gets the case's name.
pub type Rejection =
  | unknown_command  // There's no such command, or it isn't allowed at this point.
  | bad_argument  // What follows the command is missing, malformed or out of range.
  | line_too_long  // The line is over its limit.
  | busy  // The server has no room for this client or this request just now.
  | no_entry  // A key came before OPEN.
  | bad_token  // The token isn't one that may update the map.
  | unspellable_name  // A name has no letter or digit.
  | duplicate_house  // A street lists two houses with the same main name.
  | no_such_town  // A street's town isn't on the map at that point of the update.
  | update_too_large  // The update has to be split into several.
  | not_saved  // The update wasn't saved, as when the disk or the memory is full.
  | maybe_saved  // The disk failed in a way that leaves it unknown whether the update was saved.

data Reply is Json { error: Text }

// Returns the line that tells the client of an error.
pub fn reply(error: Str) -> Text { "{json.encode(Reply { error })}\n" }
