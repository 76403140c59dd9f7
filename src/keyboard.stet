// What a typed character becomes. A keyboard may send one that the knob doesn't have, such as Ü for
// u, or ß for ss.
import ./letters { end_mark }
import ./search { Field }

// Returns the letters to add to those that were typed in the field, or none if the character is
// refused. The caller still has to see whether they leave a destination.
pub fn letters_for(character: Char, field: Field, typed: [Char], offered: [Char]) -> List<Char>? {
  if offered.has(character) { return [character] }
  if character == end_mark { return none }  // It would fold to a space.
  if may_close_a_name(character, field, offered) { return none }

  folded = fold(character, typed)
  if folded.is_empty() { none } else { folded }
}

// As a space, the full stop of Hauptstr. would leave only the longer names. House 12.1 needs it.
fn may_close_a_name(character: Char, field: Field, offered: [Char]) -> Bool {
  character is '.' | '!' | ')' and field is not :number and offered.has(end_mark)
}

// Folds the character as a name's is, so a space can only follow a word.
pub fn fold(character: Char, typed: [Char]) -> List<Char> {
  var added = List<Char>(), previous = typed.last() else ' '
  for letter in letters.fold("{character}", after: previous).chars {
    if letter != ' ' or previous != ' ' { added.push(letter) }
    previous = letter
  }

  added
}
