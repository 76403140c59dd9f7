import ./sample_maps { atlas_of, street, town }

test "each field of a row shows the name that fits it, and the id stays the same" {
  atlas = atlas_of([
    town("bz", "Bolzano|Bozen"),
    street("bz", "7", "Via dei Portici|Laubengasse", ["30|Rathaus"]),
  ])
  var entry = Entry(Frozen.of(atlas), 1)
  for (field, typed, shown) in [
    (Field.town, "bo", "Bolzano, Via dei Portici 30"),
    (Field.street, "l", "Bolzano, Laubengasse 30"),
    (Field.number, "r", "Bolzano, Laubengasse Rathaus"),
    (Field.town, "z", "Bozen, Laubengasse Rathaus"),
  ] {
    entry.press(:focus(field))
    for character in typed.chars { entry.press(:type_character(character)) }

    rows = of(entry).rows
    expect rows.map(row => "{row.town}, {row.street else "?"} {row.number else "?"}") == [shown]
    expect rows[0].id == ["bz", "7", "30"]
  }
}
