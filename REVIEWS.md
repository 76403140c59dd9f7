# Reviews

## 2027-01-08, at 36be810
**No bug found.** Everything below was tried on the built server, over TCP.

### What was tried
- 575,000 random keys on 23,000 versions of a small map, with updates and kills between them. The maps had namesakes, alternate names, abbreviations and ties. Every reply matched a separate model of README.md's rules.
- About 60 odd names, in many scripts and with marks, fractions, control characters and `$`. Positions at the ends of 64 bits, lines and names at their limits, and malformed JSON.
- Wrong tokens, an HTTP request, a reply sent back as a request, and a repeated update.
- 25 kills and shutdowns while three suppliers committed and three displays opened entries. All 6,112 confirmed updates were kept, and none was seen in part.
- Failing writes, and saved data that was cut short, missing, linked, replaced while in use, or opened by a second server. The earlier build's map loaded.
- Updates of 16 MiB in eight shapes, each with a restart. Five million destinations under limits from 300 MB to 1,200 MB, with nine displays typing while six suppliers ran out of memory. No entry was lost or changed.

### For the owner to decide
"The large map" is test/country.py's, of five million destinations. The likeliest to hurt come first.

1. **README.md's "about 700 MB" is too little as a limit.** With `STET_MEMORY=700M` or `800M`, an empty server resets the connection on the large map's first 16 MiB update, with no error word, and saves nothing. At `1000M` the map loads but can't be sent again, and at `1200M` it can. In updates of 5,000 lines it loads at `300M`. NOTES.md allows the reset, but nothing tells a supplier that smaller updates would work.
2. **README.md's time and memory don't hold for a map that's sent one street to an update.** After the large map's 200,000 such updates, `FIELD number`, `TYPE 1` and `TYPE $` took about 420, 630 and 880 ms, and the server held 1.1 GB. After a restart they took 55 to 70 ms, in 200 MB. One update for each town gave 100 to 130 ms, in 210 MB.
3. **A name with two umlauts needs both dropped or both written out.** Mühlhäuser Straße is found by "muhlhau" and "muehlhae", but "Muehlhäu" and "mühlhae" get `not_offered` at their last letter. README.md says "with an umlaut dropped or written out", and doesn't say that they can't be mixed.
4. **Typing a name's full stop can rule that name out.** With Hauptstr. and Hauptstr. Nord, typing "Hauptstr." leaves only the second, and the completion is "nord$". "St. Albans", typed as written, gets `not_offered` at its space. Both follow from NOTES.md's rule on punctuation, and the knob alone can't cause them.
5. **Keys that build one character from several are refused.** Half-width ｶ, which ﾞ would follow, doesn't begin ガッコウ, and ㅅ doesn't begin 서울. The knob offers the whole characters.
6. **One idle display can block map updates,** as README.md warns. At `400M`, sending the large map again in updates of 2,000 lines got `not_saved` three fifths of the way through while one entry was open. It went through once that connection closed.
7. **A large removal can be reset when memory is short,** as NOTES.md allows. With the large map at `300M`, dropping all 5,000 towns at once was, and changed nothing. Dropping just the largest worked.
8. **A journal that's cut short after a crash loses confirmed updates.** With version 3 confirmed, a kill, and state.1 cut to half its content, the server started at version 1, with only a line in its log. After a clean stop, the same cut gets exit code 4.
9. **NOTES.md's open question still stands.** With Marienpl. and Marienplatz left, "m" completes to "marienpl" and then offers `$` and a, where TICKET.md would end the name. No destination is lost.
10. **A shared alternate name costs more than README.md says.** With one on every house of the large map, `FIELD number` took 400 to 600 ms and `TYPE 1` about 300 ms, where README.md gives about 200 ms.
