# Notes

## Rules that must always hold
1. I'm offered exactly the characters that lead to a real destination, within whatever I've picked.
2. Each remaining destination is counted once, in exactly one row of each list, however many of its names and spellings fit. Picking a row leaves just the destinations that it counted.
3. If I type a character or pick a row, and undo it, I get back exactly the screen that I had, with its list and position.
4. A completion never loses a destination. I could have typed it with offered characters, and got the same screen.
5. When just one town, street or house is left in the field that I'm typing in, one completion ends its name, unless it's already ended.
6. I can type any destination on the map to its end, and the screen shows what my entry holds.
7. A map update never changes an entry that I've begun.
8. A map update happens whole or not at all, and one that was confirmed survives a crash.
9. Every saved street has its town, and a map that this build or an earlier one saved loads with its version and all its destinations.
10. Only a client that has a token can update the map. Any client that can connect may look up addresses.
11. A map gives the same screens however its updates were divided, apart from its version.
12. Names that have left the map don't pile up in memory.

## Other rules
### Entering an address
- A street that has no houses is never offered, so a map that wants it offered gives it a house such as "Centre".
- A pick lasts until it's undone or the next `OPEN`. So to get from one town to its namesake, the driver goes back first.
- A position that doesn't fit in a signed 64-bit number gets `bad_argument`.
- A connection is closed after an hour of silence, an unknown command or a line that's too long.

### Spelling and order
- A character that ends in punctuation, such as ⑴, is refused when it's typed at the end of a name.
- The other forms of `.`, `!` and `)`, such as the full-width ）, type a space even where a name may end.
- Greek's ano teleia (U+0387) counts as a middle dot.
- An Arabic mark's isolated form, such as U+FE76, separates words as ¨ does.
- Something that's left out of a name, such as a soft hyphen, doesn't end a run of raised digits. A run has no space after it, and lowered or circled digits have none before them, so 12₂ is spelled 122.
- The same abbreviations apply to every town and street, whatever its language, so St Albans is also found as Sankt Albans.
- Each list is in order of town, then street, then house. Leading zeros don't count.
- ③ and ㊂ are spelled 3 and 三, so both are ordered as 3.

### Updating the map
- Two houses of a street can't have the same main name, apart from case, though they may share other names. Towns and streets are told apart by id alone.
- Dropping a town or a street that isn't on the map does nothing, and isn't an error.
- Updates from several suppliers apply in the order in which they commit, and the later one wins.
- When memory is short, an update that adds or replaces anything gets `not_saved`, and one that only drops things is let through. One that runs out of memory anyway gets `not_saved`, or has its connection reset.
- A restart of the same build needs about the memory that the map was served in. If the limit is lowered until the map takes over three quarters of it, even an update that only drops things is refused.
