test "a typed raised digit is a space and its digit, except where a name can't have a space" {
  for value, digit in "⁰¹²³⁴⁵⁶⁷⁸⁹".char_list() {
    for (typed, gap) in [("12", " "), ("a", " "), ("12 1", " "), ("12 ", ""), ("", "")] {
      expect fold(digit, typed.char_list()) == "{gap}{value}".char_list()
    }
  }
}
