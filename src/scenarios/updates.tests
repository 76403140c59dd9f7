// Updating the map: tokens, limits, races, crashes and disk faults.
import json
import tasks
import server/scenarios { close, power_loss, set_disk_fault, start, write_bytes }
import ../main
import ../screen { Screen }
import ./helpers {
  bath, bath_and_york, circus, press, read_screen, send, shambles, street_line, token, update,
  with_map, with_server, york,
}

with scenarios

test "an update shows only once it's committed, and survives a power failure" {
  with_server(() => {
    expect send("supplier", "UPDATE {token}") == `{"staged":0}`
    expect send("supplier", bath) == `{"staged":1}`
    expect send("display", "STATUS") == `{"version":0,"towns":0}`
    expect send("supplier", "COMMIT") == `{"version":1}`

    power_loss()
    start([])
    expect send("later", "STATUS") == `{"version":1,"towns":1}`
    expect update("later", [york]) == `{"version":2}`
    expect send("later", "STATUS") == `{"version":2,"towns":2}`
  })
}

test "an update needs a token, and so does the next one on that connection" {
  with_server(() => {
    reply = write_bytes("stranger", "UPDATE guess\n{bath}\nCOMMIT\n", 1s)
    expect reply.bytes() == `{"error":"bad_token"}` + "\n" and reply.is_closed()
    expect update("supplier", [york]) == `{"version":1}`
    expect send("supplier", bath) == `{"error":"unknown_command"}`
    expect send("display", "STATUS") == `{"version":1,"towns":1}`
  })
}

test "with no tokens set, nobody may update the map" {
  scenarios.run(main.main, settings: ["--listen", "127.0.0.1:8090"], () => {
    expect send("stranger", "UPDATE ") == `{"error":"bad_token"}`
    expect update("supplier", [york]) == `{"error":"bad_token"}`
  })
}

test "a token can have 249 bytes, and a longer one doesn't fit on a line" {
  (longest, too_long) = ("a".repeat(249), "b".repeat(250))
  tokens = "MAP_TOKENS=first:{longest},second:{too_long}"
  scenarios.run(main.main, settings: ["--listen", "127.0.0.1:8090", tokens], () => {
    expect send("first", "UPDATE {longest}") == `{"staged":0}`
    expect send("second", "UPDATE {too_long}") == `{"error":"line_too_long"}`
  })
}

// This takes an id and names that are over their limits, which a TownData can't hold.
fn unchecked_town_line(id: Str, names: List<Text>) -> Text {
  "TOWN {json.object().put("id", id).put("names", names).finish()}"
}

test "a town can have an id of 64 characters and 64 names of 200 bytes, and no more" {
  (id, name) = ("x".repeat(64), "é".repeat(100))
  over_a_limit = each(
    unchecked_town_line(id + "x", [name]),
    unchecked_town_line("y", [name + "e"]),
    unchecked_town_line("y", List.filled(65, name)),
  )
  with_map([unchecked_town_line(id, List.filled(64, name))], () => {
    expect update("supplier", [over_a_limit]) == `{"error":"bad_argument"}`
    expect send("display", "STATUS") == `{"version":1,"towns":1}`
  })
}

test "an update that drops its street's town can't be repeated, and an empty one gets a version" {
  lines: List<Text> = [street_line("a", 1, "Row"), "DROP_TOWN a"]
  with_map([`TOWN {"id":"a","names":["a"]}`], () => {
    expect update("first", lines) == `{"version":2}`
    expect update("again", lines) == `{"error":"no_such_town"}`
    expect send("display", "STATUS") == `{"version":2,"towns":0}`
    expect update("empty", []) == `{"version":3}`
  })
}

test "an update that has a bad line, or is abandoned, changes nothing" {
  with_server(() => {
    expect update("a", [york, "TOWN oops", bath]) == `{"error":"bad_argument"}`
    expect update("b", [york, circus]) == `{"error":"no_such_town"}`
    for line in ["UPDATE {token}", york] { _ = send("c", line) }
    close("c")
    expect send("display", "STATUS") == `{"version":0,"towns":0}`
  })
}

test "an update that has a name or a house that's refused changes nothing" {
  (line, error) = each(
    (bath.replace("Bath", "?"), "unspellable_name"),
    (shambles.replace("35", "1"), "duplicate_house"),
  )
  with_server(() => {
    expect update("supplier", [york, line, shambles]) == `{"error":"` + error + `"}`
    expect send("display", "STATUS") == `{"version":0,"towns":0}`
  })
}

test "after a sync fails, a supplier is told that its update may have been saved" {
  with_map(bath_and_york, () => {
    set_disk_fault(:error)
    expect update("supplier", ["DROP_TOWN bath"]) == `{"error":"maybe_saved"}`
  })
}

test "on a full disk an update is refused, and the server still starts" {
  with_server(() => {
    expect update("a", [bath]) == `{"version":1}`
    set_disk_fault(:full)
    expect update("b", [york]) == `{"error":"not_saved"}`
    expect send("display", "STATUS") == `{"version":1,"towns":1}`

    power_loss()
    start([])
    expect send("later", "STATUS") == `{"version":1,"towns":1}`
  })
}

test "when two suppliers commit at once, neither update is lost" {
  with_server(() => {
    replies = simulate(only: [], () => tasks.map_index(2, i => update("s{i}", [[bath, york][i]])))
    expect replies.sorted() == [`{"version":1}`, `{"version":2}`]
    expect send("display", "STATUS") == `{"version":2,"towns":2}`
  })
}

// This runs many times, with a crash, a power loss or a bad disk at each write and sync in turn.
test "whatever fails, an update happens whole or not at all, and a confirmed one is kept" {
  with_server(() => {
    reply = simulate(() => update("supplier", [bath, york, circus]))
    match send("display", "STATUS") {
      `{"version":1,"towns":2}` => expect reply != `{"error":"not_saved"}`
      status => expect status == `{"version":0,"towns":0}` and reply != `{"version":1}`
    }
  })
}

// By now the atlas from startup has been let go, so only the store has one.
fn check_later_update(replay: Str = "") {
  updated: List<List<Text>> = [["york", "1", "1"], ["york", "1", "36"]]
  with_map(bath_and_york, () => {
    before = press(["OPEN 9"])
    reply = simulate(replay: replay, () => update("supplier", [
      "DROP_TOWN bath",
      shambles.replace("35", "36"),
    ]))
    still_open = send("display", read_screen)  // It's empty if the server went down.
    if not still_open.is_empty() { expect json.decode<Screen>(still_open) == before }

    now = press(["OPEN 9"], on: "later")
    if now.version == 1 {
      expect now == before and reply != `{"version":2}`
    } else {
      expect now.version == 2 and reply != `{"error":"not_saved"}`
      expect now.rows.map(row => row.id) == updated
    }

    // What a display has been shown is on disk, though a commit with no reply may have followed it.
    power_loss()
    start([])
    last = press(["OPEN 9"], on: "last")
    if now.version == 1 and last.version == 2 and not reply.contains("error") {
      expect last.rows.map(row => row.id) == updated
    } else {
      expect last == now
    }
  })
}

test "whatever fails in a later update, the map is whole, and an open entry is left alone" {
  check_later_update()
}

test "a commit stays whole if its supplier is cut off while the disk is slow" {
  check_later_update(
    "random_fault(step, 1), random_fault(step, 2), random_fault(step, 4), order(3309907648), "
      + "dice(290606)"
  )
}

test "when a town is dropped as a street is added to it, the server can still restart" {
  with_map(bath_and_york, () => {
    crescent = `STREET {"town":"bath","id":"2","names":["Crescent"],"houses":[["1"]]}`
    replies = simulate(
      only: [],
      () => tasks.all(
        () => update("dropper", ["DROP_TOWN bath"]),
        () => update("adder", [crescent]),
      ),
    )
    expect replies is (`{"version":3}`, `{"version":2}`)
      | (`{"version":2}`, `{"error":"no_such_town"}`)

    before = press(["OPEN 9"])
    expect before.rows.map(row => row.town) == ["York", "York"]
    power_loss()
    start([])
    expect press(["OPEN 9"], on: "later") == before
  })
}
