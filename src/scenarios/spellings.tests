// How names are spelled, and what each typed character stands for.
import server/scenarios
import ./helpers {
  bath, current_screen, houses_named, look_up, press, send, street_line, streets_named, towns_named,
  update, with_map,
}

with scenarios

test "Marienpl. is found as Marienplatz, and Karlsplatz still completes in one go" {
  with_map(streets_named(["Marienpl.", "Karlsplatz"]), () => {
    short = look_up(:street, "marienpl")
    expect short.next == "$a" and short.count == 1
    long = look_up(:street, "marienplatz$")
    expect long.count == 1 and long.rows[0].street == "Marienpl."
    expect look_up(:street, "k").completion == "arlsplatz$"
  })
}

test "Pl. and Platz stand for each other at the start of a name" {
  with_map(streets_named(["Pl. der Einheit", "Platz der Republik"]), () => {
    for typed in ["platz der ", "pl der "] {
      shown = look_up(:street, typed)
      expect shown.next == "er" and shown.count == 2
    }
  })
}

test "the marks of a transliteration aren't typed" {
  with_map(towns_named(["Taʿizz", "Ṣanʿāʾ", "Permʹ"]), () => {
    shown = look_up(:town, "ta")
    expect shown.completion == "izz$" and shown.rows[0].town == "Taʿizz"
    expect send("display", "TYPE ʿ") == `{"error":"not_offered"}`
    expect look_up(:town, "s").completion == "ana$"
    expect look_up(:town, "perm").next == "$"
  })
}

test "Arabic and Hebrew vowel marks aren't typed, and Hindi's are" {
  with_map(towns_named(["مَكَّة", "إربد", "חֵיפָה", "दिल्ली"]), () => {
    expect look_up(:town, "\u{645}").next == "\u{643}"
    for alef in ["\u{627}", "\u{625}"] {
      shown = look_up(:town, alef)
      expect shown.typed.town == "\u{627}" and shown.next == "\u{631}"
    }

    expect look_up(:town, "\u{5d7}").next == "\u{5d9}"
    expect look_up(:town, "\u{926}").next == "\u{93f}"
  })
}

test "house 12² is listed after 12, and isn't taken for 122" {
  with_map(houses_named(["122", "13", "12¹⁰", "12²", "12"]), () => {
    listed = look_up(:number, "").rows.map(each => each.number)
    expect listed == ["12", "12²", "12¹⁰", "13", "122"]
    expect look_up(:number, "122$").count == 1

    twelve = look_up(:number, "12")
    expect twelve.next == " $2" and twelve.count == 4
    raised = press(["TYPE ²"])
    expect raised.typed.number == "12 2" and raised.count == 1
    expect press(["BACK"]) == twelve
  })
}

test "typing a street's full stop doesn't rule that street out" {
  with_map(streets_named(["Hauptstr.", "Hauptstr. Nord"]), () => {
    before = look_up(:street, "Hauptstr")
    expect before.typed.street == "hauptstr" and before.next == " $a" and before.count == 2
    expect send("display", "TYPE .") == `{"error":"not_offered"}`
    expect current_screen() == before

    expect press(["TYPE $"]).rows.map(row => row.street) == ["Hauptstr."]
    for gap in [" ", "-"] {
      shown = press(["BACK", "TYPE {gap}"])
      expect shown.rows.map(row => row.street) == ["Hauptstr. Nord"] and shown.completion == "nord$"
    }
  })
}

test "a town's closing bracket is refused, and a full stop where no name ends is a space" {
  with_map(towns_named(["St. Albans", "Halle (Saale)", "Halle (Saale) Süd"]), () => {
    shown = look_up(:town, "St.")
    expect shown.typed.town == "st " and shown.completion == "albans$"

    _ = look_up(:town, "halle saale")
    expect send("display", "TYPE )") == `{"error":"not_offered"}`
    expect current_screen().count == 2
  })
}

test "a full stop in a house number is a space, even where a number ends" {
  with_map(houses_named(["12", "12.1", "121"]), () => {
    shown = look_up(:number, "12.")
    expect shown.typed.number == "12 " and shown.count == 1 and shown.completion == "1$"
  })
}

test "a geresh or gershayim is left out of a name, as an apostrophe is" {
  with_map(streets_named(["ז׳בוטינסקי", "ז'בוטינסקי", "רמב\u{05f4}ם"]), () => {
    shown = look_up(:street, "\u{5d6}")
    expect shown.next == "\u{5d1}" and shown.count == 2
    expect send("display", "TYPE \u{5f3}") == `{"error":"not_offered"}`
    expect look_up(:street, "\u{5e8}\u{5de}\u{5d1}").next == "\u{5dd}"
  })
}

test "a middle dot is left out after an l, and is a space elsewhere" {
  with_map(streets_named(["Paral·lel", "Para\u{140}lel", "Nord·Est"]), () => {
    shown = look_up(:street, "paral")
    expect shown.next == "l" and shown.completion == "lel$" and shown.count == 2
    expect send("display", "TYPE ·") == `{"error":"not_offered"}`
    expect look_up(:street, "nord").completion == " est$"
  })
}

test "an Ethiopic digit tells two streets apart, and can be a house's whole name" {
  with_map([bath, street_line("bath", 1, "፮ ኪሎ"), street_line("bath", 2, "፬ ኪሎ")], () => {
    both = look_up(:street, "")
    expect both.next == "፬፮" and both.rows.map(row => row.id[1]) == ["2", "1"]
    expect send("display", "TYPE 4") == `{"error":"not_offered"}`
    four = press(["TYPE ፬"])
    expect four.count == 1 and four.completion == " ኪሎ$"

    expect update("supplier", [street_line("bath", 3, "Row", ["፩", "❶"])]) == `{"version":2}`
    house = look_up(:number, "፩")
    expect house.count == 1 and house.completion == "$"
  })
}

test "a name with too many spellings commits, and is spelled as it's written" {
  (words, next) = each((10, " o"), (11, " "))
  with_map(streets_named(["N ".repeat(words) + "Gardens"]), () => {
    expect look_up(:street, "n").next == next
  })
}

test "a name's umlauts are all dropped or all written out, and its oe isn't taken for one" {
  with_map(streets_named(["Mühlhäuser Weg", "Koelner Weg"]), () => {
    dropped = look_up(:street, "muhlha")
    expect dropped.next == "u" and dropped.completion == "user weg$"
    expect send("display", "TYPE e") == `{"error":"not_offered"}`

    written_out = look_up(:street, "muehlha")
    expect written_out.next == "e" and written_out.completion == "euser weg$"

    _ = look_up(:street, "Kö")
    expect send("display", "TYPE l") == `{"error":"not_offered"}`
  })
}

test "Cyrillic ї counts as accented, and can be typed as it's written" {
  with_map(towns_named(["Миколаїв"]), () => {
    expect look_up(:town, "м").completion == "икола\u{456}в$"
    shown = look_up(:town, "Миколаїв$")
    expect shown.typed.town == "микола\u{456}в$"
    expect shown.rows.map(row => row.town) == ["Миколаїв"]
  })
}

test "a lowered or circled digit joins the number before it, and a raised one doesn't" {
  with_map(houses_named(["122", "12₂", "12②", "12²"]), () => {
    twelve = look_up(:number, "12")
    expect twelve.next == " 2" and twelve.count == 4
    joined = look_up(:number, "122$")
    expect joined.count == 3 and joined.rows.map(row => row.number) == ["122", "12₂", "12②"]
  })
}

test "an ano teleia is a middle dot, and an Arabic mark's isolated form is a space" {
  with_map(streets_named(["Paral\u{387}lel", "Nord\u{fe76}Est"]), () => {
    expect look_up(:street, "paral").completion == "lel$"
    expect look_up(:street, "nord").completion == " est$"
  })
}
