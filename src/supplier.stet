// Talks to a client that supplies a map update. This is the only code that changes the map.
import error
import json { Json }
import server/auth_throttle
import server/config
import server/listener
import ./protocol
import ./rejection { Rejection }
import ./state
import ./update { Update }

const max_line_size = 1 << 20
const max_update_size = 16 << 20  // in bytes, counting all of its lines

// A commit needs working memory, even if it only drops things, so the map may not grow into this.
const room_to_commit = 32 << 20

data Staged is Json { staged: Size }
data Committed is Json { version: Int }

// Reads an update up to its COMMIT, and commits it. After a failure the caller has to close the
// connection, since the rest of the update may already be on its way.
pub fn receive_update(edit connection: listener.Connection, token: Str, tokens: config.Tokens) {
  // All that was read up to the COMMIT is committed together, and nothing else is.
  claim state.commit.calls.size <= 1
  claim before state.commit(update) {
    last read_changes returned staged and identical(staged, update)
  }

  claim if succeeds { state.commit returned _ }

  supplier = match auth_throttle.verify_token_text(connection.socket, token, tokens) {
    :valid(name) => name
    :invalid => fail Rejection.bad_token
    :try_later => fail Rejection.busy
  }

  update = read_changes(edit connection)
  version = state.commit(update) catch error.Error(failure) {
    Log.line("can't save a map update: {failure}")
    fail rejection_for(failure)
  }

  Log.line("{supplier} committed version {version} of the map")
  connection.send("{json.encode(Committed { version })}\n")
}

fn read_changes(edit connection: listener.Connection) -> Update {
  // No line is skipped: one that's at fault ends the whole update.
  claim if succeeds {
    protocol.parse_in_update never failed and Update.add never failed
  }

  claim if succeeds {
    result.changes.size == protocol.parse_in_update.calls.size - 1
      and listener.Connection.read_line.calls.size == protocol.parse_in_update.calls.size
  }

  // Each change that's staged is the one that was parsed from the whole of the latest line.
  claim before protocol.parse_in_update(parsed) {
    last listener.Connection.read_line returned received and received == parsed
  }

  claim before Update.add(_, staged, _) {
    last protocol.parse_in_update returned :add(parsed) and identical(parsed, staged)
  }

  var update = Update(state.latest_atlas().version), size = 0
  loop {
    connection.send("{json.encode(Staged { staged: update.changes.size })}\n")
    connection.mark_idle()
    line = connection.read_line(max_line_size)
    :add(change) = protocol.parse_in_update(line) else return update
    size += line.size
    if size > max_update_size { fail Rejection.update_too_large }

    // Displays need memory too. An update that only drops things may go on, since it frees some.
    adds_data = change is :put_town(_) | :put_street(_)
    if adds_data and not config.has_memory_for_growth(room_to_commit) { fail Rejection.not_saved }
    update.add(change, state.latest_atlas().pool)
  }
}

fn rejection_for(failure: error.Error) -> Rejection {
  // A supplier is only told that nothing was saved if that's certain.
  claim (result is :maybe_saved) == not failure.had_no_effect()

  if not failure.had_no_effect() { return :maybe_saved }
  if failure.status == 413 { :update_too_large } else { :not_saved }
}
