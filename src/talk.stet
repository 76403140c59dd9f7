// Handles one connection: it reads each line, and sends one line of JSON in reply.
import cores
import json { Json }
import net
import server/config
import server/listener
import ./atlas { Atlas }
import ./entry { Entry, Key, Refusal, Rows }
import ./protocol
import ./rejection { Rejection }
import ./screen
import ./state
import ./supplier

const max_line_size = 256

pub const options: listener.Options = listener.Options {
  idle_timeout: 1h,  // A driver may leave an entry half typed for a long while.
  request_read_timeout: 30s,
  shutdown_timeout: 4s,
  files_per_connection: 0,
  memory_per_connection: 128 << 10,
}

data Status is Json { version: Int, towns: Size }

pub fn handle_connection(edit connection: listener.Connection, tokens: config.Tokens) {
  // Each answer is sent as it is.
  claim after answer(_, _) returned reply { listener.Connection.send(bytes: reply) called }

  var entry: Entry? = none
  loop {
    connection.mark_idle()  // A shutdown doesn't wait for a connection that is between requests.
    line = connection.read_line(max_line_size)
    request = protocol.parse(line) catch reason {
      connection.send(rejection.reply(reason.name))

      // The client may be speaking another protocol, so its later lines mustn't run as commands.
      if reason is :unknown_command { return }
      continue
    }

    match request {
      :lookup(lookup) => connection.send(reply_to(lookup, edit entry))
      :begin_update(token) => supplier.receive_update(
        edit connection,
        token,
        tokens,
      ) catch Rejection(reason) {
        return connection.send(rejection.reply(reason.name))
      }
    }
  }
}

fn reply_to(lookup: protocol.Lookup, edit entry: Entry?) -> Text {
  answer(lookup, edit entry) catch e {
    rejection.reply(match e {
      Rejection(reason) => reason.name
      Refusal(reason) => reason.name
    })
  }
}

fn answer(lookup: protocol.Lookup, edit entry: Entry?) -> Text {
  claim if fails or lookup is :status { identical(entry, old entry) }

  // OPEN begins an entry on the latest map.
  claim if succeeds and lookup is :open(rows) {
    entry is some(now)
      and any state.latest_atlas() returned atlas { identical(now, Entry(atlas, rows)) }
  }

  // A key acts on the connection's entry alone, so no update can disturb that.
  claim if succeeds and lookup is :press(key) {
    old entry is some(before)
      and entry is some(now)
      and identical(now, before.pressed(key))
      and identical(now.atlas, before.atlas)
  }

  // A key that the entry accepts is only turned away if the server is busy.
  claim if lookup is :press(key) and old entry is some(before) and before.pressed(key) returns _ {
    succeeds or fails :busy
  }

  // The reply shows the entry that the next key will act on.
  claim if succeeds and lookup is not :status {
    entry is some(now) and screen.is_line_for(result, now)
  }

  Showing { entry: next, line } = match lookup {
    :status => {
      atlas = state.latest_atlas()
      return "{json.encode(Status { version: atlas.version, towns: atlas.towns.size })}\n"
    }
    :open(rows) => open_aside(state.latest_atlas(), rows)
    :press(key) => {
      some(current) = entry else fail Rejection.no_entry
      press_aside(current, key)
    }
  }

  entry = next
  line
}

// These two search on a helper thread, so that a search of the whole map doesn't hold up other
// displays.
fn open_aside(atlas: Frozen<Atlas>, rows: Rows) -> Showing {
  claim fails :busy or (succeeds and identical(result.entry, Entry(atlas, rows)))

  cores.compute(() => Showing(Entry(atlas, rows))) else fail Rejection.busy
}

fn press_aside(entry: Entry, key: Key) -> Showing {
  claim if succeeds { identical(result.entry.atlas, entry.atlas) }
  claim if succeeds { identical(result.entry, entry.pressed(key)) }
  claim if entry.pressed(key) returns _ { succeeds or fails :busy }

  cores.compute(() => Showing(entry.pressed(key))) else fail Rejection.busy
}

// An entry, and the line that shows it to its display.
type Showing { entry: Entry, line: Text }
  claim screen.is_line_for(@line, @entry)

fn Showing.new(take entry: Entry) -> Showing {
  claim identical(result.entry, entry)

  line = screen.line_for(entry)
  Showing { entry, line }
}

pub fn send_goodbye(socket: net.Conn, reason: listener.EndReason) {
  match reason {
    :full => _ = Net.write(socket, rejection.reply(Rejection.busy.name))
    :too_long => _ = Net.write(socket, rejection.reply(Rejection.line_too_long.name))
    :draining | :idle | :stopped(_) | :closed | :aborted => {}
  }
}
