// How the server treats a connection, whatever is on the map.
import server/scenarios { checkpoint, send_sigterm, write_bytes }
import ./helpers { send, with_server }

with scenarios

test "a new server has an empty map" {
  with_server(() => {
    expect send("display", "STATUS") == `{"version":0,"towns":0}`
  })
}

test "a line that isn't a command closes the connection, and the lines after it aren't run" {
  with_server(() => {
    reply = write_bytes("stranger", "HELLO\nSTATUS\n", 1s)
    expect reply.bytes() == `{"error":"unknown_command"}` + "\n"
    expect reply.is_closed()
  })
}

test "a line that's too long is refused" {
  with_server(() => {
    expect send("display", "x".repeat(257)) == `{"error":"line_too_long"}`
  })
}

test "a shutdown doesn't wait for an idle client" {
  with_server(() => {
    _ = send("display", "STATUS")
    since = checkpoint()
    send_sigterm()
    expect since.exit_codes() == [0]
    elapsed_ms = checkpoint().at - since.at
    expect elapsed_ms < 1000
  })
}
