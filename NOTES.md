# Notes

## Rules that must always hold
1. Every character that I'm offered leads to at least one real destination.
2. No character that leads to a destination is withheld from me.
3. A destination is counted and listed once, however many of its names and spellings fit what I typed.
4. If I type a character and undo it, I get back exactly the list and the position that I had.
5. Taking a forced completion never loses a destination.
6. A map update never changes an entry that I've begun.
7. A map update happens whole or not at all, and one that was confirmed survives a crash.
8. I can type any destination on the map to its end, and the screen shows what my entry holds.
9. Every saved street has its town, so the server restarts on the map that it was serving.
10. A map that an earlier build saved still loads, with its version and all its destinations, and I can type each one to its end.
11. Only a client that has a token can update the map. Any client that can connect may look up addresses.
12. Every remaining destination is counted in exactly one row of each list, and picking a row leaves just the destinations that it counted.
13. If I pick a row and undo it, I get back exactly the screen that I had.
14. After a pick, I'm offered just the characters that lead to a destination within it.
15. When just one town, street or house is left in the field that I'm typing in, one completion ends its name, unless it's already ended.
16. Whatever a completion types, I could have typed with offered characters, and got the same screen.
17. A map gives the same screens however its updates were divided, apart from its version.
18. Names that have left the map don't pile up in memory.

## Other rules
- A destination is one house of one street of one town. A street that has no houses is never offered, so a map that wants it offered gives it a house such as "Centre".
- A forced completion isn't typed for the driver. The screen reports it, and the display takes it with one command, which one backspace undoes.
- A completion ends a name when only its spelling is left to choose, as README.md describes, but rule 5 comes first. If that spelling would lose a destination, the completion is just the characters that have to come next. No other spelling or later row is tried.
- The program is sized for a few million destinations, all in memory.
- Each list is in order of the main names of town, street and house, with decimal numbers compared by value, whatever their script or leading zeros. It keeps that order when a row shows an alternate name.
- Chinese and Japanese numerals are compared by value only where a whole run of 一 to 十 writes 1 to 99 in the usual way. Other runs, and other numerals that aren't decimal digits, Roman ones included, are ordered as letters.
- The order goes by a name's plain spelling, so ③ and ㊂, which are spelled 3 and 三, are both ordered as 3.
- Typing moves the window to the top of the list. Changing the field doesn't move it.
- A change of field or of list isn't a step that backspace undoes. Backspace returns to the field, the list and the pick that there were just before the step.
- A pick lasts until it's undone or the next `OPEN`. So to get from one town to its namesake, the driver goes back first.
- A position that doesn't fit in a signed 64-bit number is malformed, so `PICK` gives it `bad_argument`, as `GOTO` does.
- A typed character that the knob lacks is folded as names are, so Ü types u, ß types ss in one step, and a hyphen types a space.
- Apostrophes are left out of names, and any other run of punctuation is one space. So a typed apostrophe, or a second space, is refused. So is a character that ends in punctuation, such as ⑴, at the end of a name. README.md has the exceptions for a middle dot, and for a typed `.`, `!` or `)`. Their other forms, such as the full-width ）, type a space.
- Greek's ano teleia (U+0387) is the same character as the middle dot to Unicode, so it's also left out after an l.
- An Arabic mark's isolated form, such as U+FE76, stands on a space, so it separates words as ¨ does.
- Something that's left out of a name, such as a soft hyphen, doesn't end a run of raised digits. A run has no space after it, and lowered or circled digits have none before them, so 12₂ is spelled 122.
- The same abbreviations apply to every town and street, whatever its language, so St Albans is also found as Sankt Albans. Houses aren't abbreviated.
- Two houses of a street can't have the same main name, apart from case. Only main names are compared, so `["1","Rose Cottage"]` and `["Rose Cottage","1"]` are two houses. Towns and streets are told apart by id alone, so two may have the same name.
- Dropping a town or a street that isn't on the map does nothing, and isn't an error.
- Updates from several suppliers apply in the order in which they commit, and the later one wins.
- When memory is short, an update that adds or replaces anything gets `not_saved`, and one that only drops things is let through. One that runs out of memory anyway gets `not_saved`, or has its connection reset.
- However its updates were divided, a server with no entry open holds at most twice the memory that it would after a restart, plus 30 MB, and its keys typically take at most twice as long. README.md lists the runs of updates that go over.
- A restart of the same build needs about the memory that the map was served in. If the limit is lowered until the map takes over three quarters of it, even an update that only drops things is refused.
- A saved map needn't fit the same memory in a later build. No spelling is withheld to save room, and whoever runs the server raises the limit.
- An entry lasts as long as its connection, which is closed after an hour of silence, an unknown command or a line that's too long.
