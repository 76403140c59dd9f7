// The order of names in a list. It goes by their plain spelling, with numbers compared by value.
import unicode
import ./letters

// A number's length is always written with this many digits, so that lengths compare as text. It's
// enough only while `label.max_name_size` keeps a name from having 1,000 digits.
const length_width = 3

const han_numerals = ['一', '二', '三', '四', '五', '六', '七', '八', '九', '十']  // 1 to 10

// Writes each number in ASCII with no leading zeros, after its length, so that house 9 comes before
// house 10.
pub fn sort_key(name: Str) -> Text {
  var key = ""
  plain = letters.fold_name(name).char_list()
  for run in plain.chunks_by(letter => (unicode.is_digit(letter), han_numerals.has(letter))) {
    if digits_of(run) is some(digits) {
      significant = digits[(digits.find_where(digit => digit > 0) else digits.size)..]
      key.add(significant.size.zero_pad(length_width))
      for digit in significant { key.add_int(digit) }
    } else {
      for letter in run { key.push_char(letter) }
    }
  }

  key.shrink_to_fit()
  key
}

// Returns the decimal digits of a run that's a number. Han numerals are one only if they write 1 to
// 99 in the usual way.
fn digits_of(run: [Char]) -> List<Int>? {
  if unicode.is_digit(run[0]) { return run.filter_map(digit => unicode.digit_value(digit)) }
  match run.filter_map(letter => (try han_numerals.find(letter)) + 1) {
    [10] => [1, 0]
    [units] => [units]
    [10, units] if units < 10 => [1, units]
    [tens, 10] if 1 < tens < 10 => [tens, 0]
    [tens, 10, units] if 1 < tens < 10 and units < 10 => [tens, units]
    else => none
  }
}
