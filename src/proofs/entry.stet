// The rule for backspace, as a driver meets it. Nothing calls this: it's here to be proved.
part of entry

// If a character is accepted, then however the driver scrolls or changes fields afterward, one
// backspace brings back the whole entry, which is all that a screen is made from.
pub fn backspace_undoes_typing(before: Entry, character: Char, glances: [Key]) -> ProofOnly<Bool> {
  require every key in glances { key is :focus(_) | :scroll_by(_) | :scroll_to(_) }
  claim succeeds and result

  var entry = copy before
  entry.press(:type_character(character)) catch _ { return proof_only(identical(entry, before)) }
  for key in glances { entry.press(key) }

  entry.press(:back)
  proof_only(identical(entry, before))
}
