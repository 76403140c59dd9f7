// These tests run the real main on a simulated network, disk and clock.
import tasks
import server/scenarios {
  checkpoint, close, power_loss, send_sigterm, set_disk_fault, start, write_bytes,
  write_bytes_until,
}

with scenarios

const token = "0123456789abcdef0123"

fn with_server(scenario: fn()) {
  scenarios.run(main, settings: ["--listen", "127.0.0.1:8090", "MAP_TOKENS=maps:{token}"], scenario)
}

// Sends a line on the named connection, which stays open. Returns the reply, which is empty if
// there wasn't one.
fn send(connection: Str, line: Str) -> Text {
  reply = write_bytes_until(connection, "{line}\n", 10s, so_far => so_far.bytes().ends_with("\n"))
  reply.bytes().utf8_lossy().trim_end()
}

// Sends a whole update without waiting for the replies, and returns the last of them.
fn update(connection: Str, lines: [Str]) -> Text {
  reply = write_bytes_until(
    connection,
    "UPDATE {token}\n{lines.join("\n")}\nCOMMIT\n",
    10s,
    so_far => so_far.bytes().contains("version"),
  )
  reply.bytes().utf8_lossy().lines().last() else ""
}

const bath = `TOWN {"id":"bath","names":["Bath"]}`
const york = `TOWN {"id":"york","names":["York","Jórvík"]}`
const circus = `STREET {"town":"bath","id":"1","names":["Circus"],"houses":[["1"],["2"],["12"]]}`

test "a new server has an empty map" {
  with_server(() => {
    expect send("display", "STATUS") == `{"version":0,"towns":0}`
  })
}

test "a line that isn't a command closes the connection, and the lines after it aren't run" {
  with_server(() => {
    reply = write_bytes("stranger", "HELLO\nSTATUS\n", 1s)
    expect reply.bytes() == `{"error":"unknown_command"}` + "\n"
    expect reply.is_closed()
  })
}

test "a line that's too long is refused" {
  with_server(() => {
    expect send("display", "x".repeat(257)) == `{"error":"line_too_long"}`
  })
}

test "a shutdown doesn't wait for an idle client" {
  with_server(() => {
    _ = send("display", "STATUS")
    since = checkpoint()
    send_sigterm()
    expect since.exit_codes() == [0]
    elapsed_ms = checkpoint().at - since.at
    expect elapsed_ms < 1000
  })
}

// ## Map updates

test "an update shows only once it's committed, and survives a power failure" {
  with_server(() => {
    expect send("supplier", "UPDATE {token}") == `{"staged":0}`
    expect send("supplier", bath) == `{"staged":1}`
    expect send("display", "STATUS") == `{"version":0,"towns":0}`
    expect send("supplier", "COMMIT") == `{"version":1}`

    power_loss()
    start([])
    expect send("later", "STATUS") == `{"version":1,"towns":1}`
    expect update("later", [york]) == `{"version":2}`
    expect send("later", "STATUS") == `{"version":2,"towns":2}`
  })
}

test "an update needs a token, and so does the next one on that connection" {
  with_server(() => {
    reply = write_bytes("stranger", "UPDATE guess\n{bath}\nCOMMIT\n", 1s)
    expect reply.bytes() == `{"error":"bad_token"}` + "\n" and reply.is_closed()
    expect update("supplier", [york]) == `{"version":1}`
    expect send("supplier", bath) == `{"error":"unknown_command"}`
    expect send("display", "STATUS") == `{"version":1,"towns":1}`
  })
}

test "with no tokens set, nobody may update the map" {
  scenarios.run(main, settings: ["--listen", "127.0.0.1:8090"], () => {
    expect send("stranger", "UPDATE ") == `{"error":"bad_token"}`
    expect update("supplier", [york]) == `{"error":"bad_token"}`
  })
}

test "an update that has a bad line, or is abandoned, changes nothing" {
  with_server(() => {
    expect update("a", [york, "TOWN oops", bath]) == `{"error":"bad_argument"}`
    expect update("b", [york, circus]) == `{"error":"no_such_town"}`
    for line in ["UPDATE {token}", york] { _ = send("c", line) }
    close("c")
    expect send("display", "STATUS") == `{"version":0,"towns":0}`
  })
}

test "on a full disk an update is refused, and the server still starts" {
  with_server(() => {
    expect update("a", [bath]) == `{"version":1}`
    set_disk_fault(:full)
    expect update("b", [york]) == `{"error":"not_saved"}`
    expect send("display", "STATUS") == `{"version":1,"towns":1}`

    power_loss()
    start([])
    expect send("later", "STATUS") == `{"version":1,"towns":1}`
  })
}

test "when two suppliers commit at once, neither update is lost" {
  with_server(() => {
    replies = simulate(only: [], () => tasks.map_index(2, i => update("s{i}", [[bath, york][i]])))
    expect replies.sorted() == [`{"version":1}`, `{"version":2}`]
    expect send("display", "STATUS") == `{"version":2,"towns":2}`
  })
}

// This runs many times, with a crash, a power loss or a bad disk at each write and sync in turn.
test "whatever fails, an update happens whole or not at all, and a confirmed one is kept" {
  with_server(() => {
    reply = simulate(() => update("supplier", [bath, york, circus]))
    match send("display", "STATUS") {
      `{"version":1,"towns":2}` => expect reply != `{"error":"not_saved"}`
      status => expect status == `{"version":0,"towns":0}` and reply != `{"version":1}`
    }
  })
}
