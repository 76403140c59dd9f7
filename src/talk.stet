// Handles one connection: it reads each line, and sends one line of JSON in reply.
import cores
import json { Json }
import net
import server/config
import server/listener
import ./entry { Entry, Refusal }
import ./protocol
import ./rejection { Rejection }
import ./screen
import ./state
import ./supplier

const max_line_size = 256

pub const options: listener.Options = listener.Options {
  idle_timeout: 1h,  // A driver may leave an entry half typed for a long while.
  request_read_timeout: 30s,
  shutdown_timeout: 4s,
  files_per_connection: 0,
  memory_per_connection: 128 << 10,
}

data Status is Json { version: Int, towns: Size }

pub fn handle_connection(edit connection: listener.Connection, tokens: config.Tokens) {
  var entry: Entry? = none
  loop {
    connection.mark_idle()  // A shutdown doesn't wait for a connection that is between requests.
    line = connection.read_line(max_line_size)
    request = protocol.parse(line) catch reason {
      connection.send(rejection.reply(reason.name))

      // The client may be speaking another protocol, so its later lines mustn't run as commands.
      if reason is :unknown_command { return }
      continue
    }

    match request {
      :lookup(lookup) => connection.send(reply_to(lookup, edit entry))
      :begin_update(token) => supplier.receive_update(
        edit connection,
        token,
        tokens,
      ) catch Rejection(reason) {
        return connection.send(rejection.reply(reason.name))
      }
    }
  }
}

fn reply_to(lookup: protocol.Lookup, edit entry: Entry?) -> Text {
  answer(lookup, edit entry) catch e {
    rejection.reply(match e {
      Rejection(reason) => reason.name
      Refusal(reason) => reason.name
    })
  }
}

fn answer(lookup: protocol.Lookup, edit entry: Entry?) -> Text {
  (next, reply) = match lookup {
    :status => {
      atlas = state.latest_atlas()
      return "{json.encode(Status { version: atlas.version, towns: atlas.towns.size })}\n"
    }
    :open(rows) => {
      atlas = state.latest_atlas()
      search_aside(() => Entry(atlas, rows))
    }
    :press(key) => {
      some(current) = entry else fail Rejection.no_entry
      search_aside(() => {
        var pressed = copy current
        pressed.press(key)
        pressed
      })
    }
  }

  entry = next
  reply
}

// Makes an entry and its screen on a helper thread, so that a search of the whole map doesn't hold
// up other displays.
fn search_aside<E: Copy>(make_entry: pure fn() -> Entry fails E) -> (Entry, Text) {
  cores.compute(() => {
    entry = make_entry()
    reply = screen.line_for(entry)
    (entry, reply)
  }) else fail Rejection.busy
}

pub fn send_goodbye(socket: net.Conn, reason: listener.EndReason) {
  match reason {
    :full => _ = Net.write(socket, rejection.reply(Rejection.busy.name))
    :too_long => _ = Net.write(socket, rejection.reply(Rejection.line_too_long.name))
    :draining | :idle | :stopped(_) | :closed | :aborted => {}
  }
}
