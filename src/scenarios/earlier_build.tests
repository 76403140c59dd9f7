// Loading a map that an earlier build saved.
import server/scenarios
import ./helpers { look_up, streets_named, update, with_server_on }

with scenarios

// An earlier build saved these files. Don't make them again, or they'd no longer be old.
const earlier_map = embed "../../test/earlier_map/"

test "a map that an earlier build saved loads, can be typed, and can be sent again" {
  norths = "N N N N N N N N N N Marienpl."
  squares = "Apl" + " Apl".repeat(49)
  with_server_on(earlier_map, () => {
    shown = look_up(:street, "")
    expect shown.version == 1 and shown.count == 3 and shown.next == "anʿ"
    expect look_up(:street, "n").completion == " n n n n n n n n n marienpl$"
    expect look_up(:street, "ʿ").completion == "$"
    for name in [norths[..], squares[..], "ʿ"] {
      rows = look_up(:street, "{name.trim_suffix(".")}$").rows
      expect rows.map(row => row.street) == [name]
    }

    expect update("supplier", streets_named([norths, squares, "ʿ"])) == `{"version":2}`
  })
}
