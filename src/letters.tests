test "case and accents are dropped" {
  expect fold_name("München") == "munchen"
  expect fold_name("Mu\u{308}nchen") == "munchen"
  expect fold_name("Łódź") == "lodz"
  expect fold_name("İSTANBUL Işık") == "istanbul isik"
  expect fold_name("Straße Ærø Þórshöfn") == "strasse aero thorshofn"
  expect fold_name("Œuilly Ħamrun Ŧ") == "oeuilly hamrun t"
  expect fold_name("Hà Nội Đống Đa") == "ha noi dong da"
}

test "other scripts keep their letters" {
  expect fold_name("Αθήνα ΟΔΟΣ οδός") == "αθηνα οδοσ οδοσ"
  expect fold_name("Москва") == "москва"
  expect fold_name("서울 ながさき 東京") == "서울 ながさき 東京"
  expect fold_name("दिल्ली") == "दिल्ली"
}

test "punctuation separates words, except for an apostrophe" {
  expect fold_name("  Saint-Étienne (Loire) ") == "saint etienne loire"
  expect fold_name("St. Mary's l’Église d´Or") == "st marys leglise dor"
  expect fold_name("Hawaiʻi Oʼa‘h`u Haupt\u{ad}weg") == "hawaii oahu hauptweg"
  expect fold_name("12⅓") == "12 1 3"
  expect fold_name("12/3") == "12 3"
  expect fold_name("12½") == "12 1 2"
  expect fold_name("- $ -") == ""
  expect fold("-") == " "
}

test "a name never folds to the end mark, and folding it again changes nothing" (name: Text) {
  folded = fold_name(name)
  expect not folded.char_list().has(end_mark)
  expect fold_name(folded) == folded
}

// Random names seldom have these, and each decomposes to the end mark.
test "no form of the dollar sign folds to the end mark" {
  expect fold_name("a{each('$', '﹩', '＄')}b") == "a b"
}
