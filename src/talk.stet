// Handles one connection: it reads each line, and sends one line of JSON in reply.
import json { Json }
import net
import server/config
import server/listener
import ./protocol
import ./rejection { Rejection }
import ./state
import ./supplier

const max_line_size = 256

pub const options: listener.Options = listener.Options {
  idle_timeout: 1h,  // A driver may leave an entry half typed for a long while.
  request_read_timeout: 30s,
  shutdown_timeout: 4s,
  files_per_connection: 0,
}

data Status is Json { version: Int, towns: Size }

pub fn handle_connection(edit connection: listener.Connection, tokens: config.Tokens) {
  // A client that sent a bad line may be speaking another protocol, or be partway through an
  // update, so its later lines mustn't run as commands.
  serve_requests(edit connection, tokens) catch Rejection(reason) {
    connection.send(reason.reply())
  }
}

fn serve_requests(edit connection: listener.Connection, tokens: config.Tokens) {
  loop {
    connection.mark_idle()  // A shutdown doesn't wait for a connection that is between requests.
    match protocol.parse(connection.read_line(max_line_size)) {
      :status => {
        atlas = state.latest_atlas()
        connection.send(
          "{json.encode(Status { version: atlas.version, towns: atlas.towns.size })}\n"
        )
      }
      :begin_update(token) => supplier.receive_update(edit connection, token, tokens)
    }
  }
}

pub fn send_goodbye(socket: net.Conn, reason: listener.EndReason) {
  match reason {
    :full => _ = Net.write(socket, Rejection.busy.reply())
    :too_long => _ = Net.write(socket, Rejection.line_too_long.reply())
    :draining | :idle | :stopped(_) | :closed | :aborted => {}
  }
}
