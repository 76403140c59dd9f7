// The order of the lists.
import server/scenarios
import ./helpers {
  look_up, press, street_line, streets_named, towns_named, update, with_map, with_server,
}

with scenarios

test "towns, streets and houses are listed by the value of their Han numerals" {
  ginza = "一二三四五六七八".chars.map(numeral => "銀座{numeral}丁目")
  names = ginza.map(name => name[..]).reversed()
  with_server(() => {
    expect update("supplier", towns_named(names)) == `{"version":1}`
    expect press(["OPEN 8", "LIST towns"]).rows.map(row => row.town) == ginza
    expect update("supplier", streets_named(names)) == `{"version":2}`
    expect press(["OPEN 8", "LIST streets"]).rows.filter_map(row => row.street) == ginza
    expect update("supplier", [street_line("bath", 9, "Row", names)]) == `{"version":3}`
    expect press(["OPEN 8"]).rows.filter_map(row => row.number) == ginza
  })
}

test "Han numerals are listed among digits, and are still typed as they're written" {
  names = ["北二十一条", "北十条", "北二二条", "北三条", "北9条", "北二条", "北十一条"]
  with_map(streets_named(names), () => {
    expect look_up(:street, "").rows.filter_map(row => row.street)
      == ["北二条", "北三条", "北9条", "北十条", "北十一条", "北二十一条", "北二二条"]
    shown = look_up(:street, "北二")
    expect shown.next == "二十条" and shown.count == 3
  })
}
