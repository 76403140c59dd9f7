# Notes

## Open questions
SPEC.md leaves these open. Each says what the program does for now.
- **What is a destination?** One house of one street of one town. A street that has no houses is never offered, so a map that wants it offered gives it a house such as "Centre".
- **Is a forced completion typed for the driver?** No. The screen reports it, and the display takes it with one command, which one backspace undoes.
- **How large is a map?** The program is sized for a few million destinations, all in memory.
- **Who may update the map?** Only a client that has a token. Any client that can connect may look up addresses.
- **How long may an entry keep an old map?** For as long as its display sends something every hour. That map stays in memory, so one client with no token can leave too little room to load a new one. A limit on an entry's age would stop that, but would cut entries off.
- **Should there be more spellings?** The knob reaches every name, but Marienpl. isn't found as Marienplatz, Pl. der Einheit as Platz der Einheit, or Koeln as Köln. Arabic and Hebrew vowel marks, and the ʿ of Taʿizz, have to be typed if the map has them. House 12² is typed and sorted as 122.
- **May a new build refuse a saved name?** It does, and won't start, if a new abbreviation takes a name over 1,024 spellings. Only a name with many words that can be abbreviated comes near that. Applying the limit to updates alone would let it start, with no bound on a saved name's memory.
- **Are two houses one destination if they share a name?** Only main names are compared, so `["1","Rose Cottage"]` and `["Rose Cottage","1"]` are counted as two. Refusing that would also refuse two houses that share a building's name.
- **Must a town of any size be dropped in one update?** One of 300,000 streets with the longest ids can be, but one of 600,000 gets `update_too_large`, and its streets have to be dropped first. Lifting the store's limit on one change would allow it, at a cost in memory.

## Rules that must always hold
1. Every character that I'm offered leads to at least one real destination.
2. No character that leads to a destination is withheld from me.
3. A destination is counted and listed once, however many of its names fit what I typed.
4. If I type a character and undo it, I get back exactly the list and the position that I had.
5. Taking a forced completion never loses a destination.
6. A map update never changes an entry that I've begun.
7. A map update happens whole or not at all, and one that was confirmed survives a crash.
8. I can type any destination on the map to its end, and the screen shows what my entry holds.
9. Every saved street has its town, so the server restarts on the map that it was serving.

## Other rules
- The list is in order of the main names of town, street and house, with numbers compared by value, whatever their script or leading zeros. It keeps that order when a row shows an alternate name.
- Typing moves the window to the top of the list. Changing the field doesn't move it.
- A change of field isn't a step that backspace undoes. Backspace returns to the field in which the character was typed.
- A typed character that the knob lacks is folded as names are, so Ü types u, ß types ss in one step, and a hyphen types a space.
- Apostrophes are left out of names, and any other run of punctuation is one space. So a typed apostrophe, or a second space, is refused. So is a character that ends in punctuation, such as ⑴, at the end of a name.
- The same abbreviations apply to every town and street, whatever its language, so St Albans is also found as Sankt Albans. Houses aren't abbreviated.
- Two houses of a street can't have the same main name, apart from case. Towns and streets are told apart by id alone, so two may have the same name.
- Dropping a town or a street that isn't on the map does nothing, and isn't an error.
- Updates from several suppliers apply in the order in which they commit, and the later one wins.
- When memory is short, an update that adds or replaces anything gets `not_saved`, and one that only drops things is let through. One that runs out of memory anyway has its connection reset.
- A restart needs about the memory that the map was served in. If the limit is lowered until the map takes over three quarters of it, even an update that only drops things is refused.
- An entry lasts as long as its connection, which is closed after an hour of silence, an unknown command or a line that's too long.
