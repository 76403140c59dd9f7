// Handles one connection: it reads each line, and sends one line of JSON in reply.
import json { Json }
import net
import server/listener
import ./state { database }

const max_line_size = 256

pub const options: listener.Options = listener.Options {
  idle_timeout: 1h,  // A driver may leave an entry half typed for a long while.
  request_read_timeout: 30s,
  shutdown_timeout: 4s,
  files_per_connection: 0,
}

data Status is Json { version: Int, towns: Size }

pub fn handle_connection(edit connection: listener.Connection) {
  loop {
    connection.mark_idle()  // A shutdown doesn't wait for a connection that is between requests.
    line = connection.read_line(max_line_size)

    // The client may be speaking another protocol, so its later lines mustn't run as commands.
    if line != "STATUS" { return connection.send(error_line("unknown_command")) }
    atlas = database.state().atlas()
    connection.send("{json.encode(Status { version: atlas.version, towns: atlas.towns.size })}\n")
  }
}

fn error_line(code: Str) -> Text { "{json.object().put("error", code).finish()}\n" }

pub fn send_goodbye(socket: net.Conn, reason: listener.EndReason) {
  match reason {
    :full => _ = Net.write(socket, error_line("busy"))
    :too_long => _ = Net.write(socket, error_line("line_too_long"))
    :draining | :idle | :stopped(_) | :closed | :aborted => {}
  }
}
