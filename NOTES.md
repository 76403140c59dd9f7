# Notes

## Open questions
SPEC.md leaves these open. Each says what the program does for now.
- **What is a destination?** One house of one street of one town. A street that has no houses is never offered, so a map that wants it offered gives it a house such as "Centre".
- **Is a forced completion typed for the driver?** No. The screen reports it, and the display takes it with one command, which one backspace undoes.
- **How large is a map?** The program is sized for a few million destinations, all in memory.
- **Who may update the map?** Only a client that has a token. Any client that can connect may look up addresses.

## Rules that must always hold
1. Every character that I'm offered leads to at least one real destination.
2. No character that leads to a destination is withheld from me.
3. A destination is counted and listed once, however many of its names fit what I typed.
4. If I type a character and undo it, I get back exactly the list and the position that I had.
5. Taking a forced completion never loses a destination.
6. A map update never changes an entry that I've begun.
7. A map update happens whole or not at all, and one that was confirmed survives a crash.
