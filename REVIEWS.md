# Reviews

## 2027-01-08, at 36be810
**No bug found.** Everything below was tried on the built server, over TCP.

### What was tried
- 575,000 random keys on 23,000 versions of a small map, with updates and kills between them. The maps had namesakes, alternate names, abbreviations and ties. Every reply matched a separate model of README.md's rules.
- About 60 odd names, in many scripts and with marks, fractions, control characters and `$`. Positions at the ends of 64 bits, lines and names at their limits, and malformed JSON.
- Wrong tokens, an HTTP request, a reply sent back as a request, and a repeated update.
- 25 kills and shutdowns while three suppliers committed and three displays opened entries. All 6,112 confirmed updates were kept, and none was seen in part.
- Failing writes, and saved data that was cut short, missing, linked, replaced while in use, or opened by a second server. The earlier build's map loaded.
- Updates of 16 MiB in eight shapes, each with a restart. Five million destinations under limits from 300 MB to 1,200 MB, with nine displays typing while six suppliers ran out of memory. No entry was lost or changed.

### For the owner to decide
"The large map" is test/country.py's, of five million destinations. The likeliest to hurt come first.

1. **README.md's "about 700 MB" is too little as a limit.** With `STET_MEMORY=700M` or `800M`, an empty server resets the connection on the large map's first 16 MiB update, with no error word, and saves nothing. At `1000M` the map loads but can't be sent again, and at `1200M` it can. In updates of 5,000 lines it loads at `300M`. NOTES.md allows the reset, but nothing tells a supplier that smaller updates would work.
2. **README.md's time and memory don't hold for a map that's sent one street to an update.** After the large map's 200,000 such updates, `FIELD number`, `TYPE 1` and `TYPE $` took about 420, 630 and 880 ms, and the server held 1.1 GB. After a restart they took 55 to 70 ms, in 200 MB. One update for each town gave 100 to 130 ms, in 210 MB.
3. **A name with two umlauts needs both dropped or both written out.** Mühlhäuser Straße is found by "muhlhau" and "muehlhae", but "Muehlhäu" and "mühlhae" get `not_offered` at their last letter. README.md says "with an umlaut dropped or written out", and doesn't say that they can't be mixed.
4. **Typing a name's full stop can rule that name out.** With Hauptstr. and Hauptstr. Nord, typing "Hauptstr." leaves only the second, and the completion is "nord$". "St. Albans", typed as written, gets `not_offered` at its space. Both follow from NOTES.md's rule on punctuation, and the knob alone can't cause them.
5. **Keys that build one character from several are refused.** Half-width ｶ, which ﾞ would follow, doesn't begin ガッコウ, and ㅅ doesn't begin 서울. The knob offers the whole characters.
6. **One idle display can block map updates,** as README.md warns. At `400M`, sending the large map again in updates of 2,000 lines got `not_saved` three fifths of the way through while one entry was open. It went through once that connection closed.
7. **A large removal can be reset when memory is short,** as NOTES.md allows. With the large map at `300M`, dropping all 5,000 towns at once was, and changed nothing. Dropping just the largest worked.
8. **A journal that's cut short after a crash loses confirmed updates.** With version 3 confirmed, a kill, and state.1 cut to half its content, the server started at version 1, with only a line in its log. After a clean stop, the same cut gets exit code 4.
9. **NOTES.md's open question still stands.** With Marienpl. and Marienplatz left, "m" completes to "marienpl" and then offers `$` and a, where TICKET.md would end the name. No destination is lost.
10. **A shared alternate name costs more than README.md says.** With one on every house of the large map, `FIELD number` took 400 to 600 ms and `TYPE 1` about 300 ms, where README.md gives about 200 ms.

## 2027-01-08, at 48aeef4
**Two small bugs found,** both in numbers that aren't written with decimal digits. Everything below was seen on the built server, over TCP.

### Bugs
1. **Chinese, Japanese and Roman numerals aren't listed by value.**
   - Input: a town with the streets 銀座一丁目 to 銀座八丁目 (Ginza 1 to 8, as they're officially written), each with a house. Then `OPEN 20`, `LIST streets`.
   - Right answer: 一, 二, 三, 四, 五, 六, 七, 八. NOTES.md has "numbers compared by value, whatever their script", and 銀座１丁目 to 銀座８丁目 are listed that way.
   - What it did: it listed 一, 七, 三, 二, 五, 八, 六, 四, which is 1, 7, 3, 2, 5, 8, 6, 4. Likewise 中山三路 (3) comes before 中山二路 (2), and Calle Ⅸ (U+2168) before Calle Ⅴ (U+2164).
2. **Ethiopic digits are left out of names, so they can't be typed.**
   - Input: a town whose street 1 is ፮ ኪሎ (6 Kilo) and street 2 is ፬ ኪሎ (4 Kilo), each with a house. Then `OPEN 20`, `FIELD street`, `TYPE ፬` (U+136C). In another update, a street with the house ፩ (1).
   - Right answer: the first character tells the two streets apart, 4 is listed before 6, and the house is accepted. README.md says that a name is found by its start, and these digits are neither punctuation nor among the marks that it leaves out. `unspellable_name` is for a name with "no letter or digit".
   - What it did: `TYPE ፬` and `TYPE 4` both got `not_offered`. Only ኪ was offered, and the completion "ኪሎ$" left both streets, with 6 before 4. Only a pick can separate them. The house got `unspellable_name`, which ended its whole update.

### What else was tried
None of this showed a fault.
- 53,763 characters, each inside a name and typed in both cases. That's all of Unicode 14, apart from line ends, `$`, private use and most Han characters. Each name could be typed to its end. Also about 30 real names, typed as they're written or commonly shortened.
- Ten handovers to a new process with `STET_TAKE_OVER`, each with twelve updates in flight. The new process served every confirmed one.
- A disk that kept failing and recovering while four suppliers sent about 10,500 updates, a third of them faulty. Just the 6,455 confirmed ones were on the map, both before and after a kill.
- An update cut off at each of its bytes, and 300 clients that sent keys and an update with CRLF and then closed their sending side.
- 1,199 displays, each on its own version and with 110 characters typed. None was disturbed. Forty displays sending the slowest key didn't hold up another's.
- 950 updates that each replace 2,000 of the large map's streets. Memory stayed at about 210 MB.
- Dropping towns of 300,000 and 600,000 streets, which went as README.md says.

### For the owner to decide
The first review's ten points still stand, as no code has changed. These are new, and the likeliest to hurt come first. For comparing times, the large map's slowest keys took 150 to 170 ms after a restart in this review, and 55 to 70 ms in the first.

1. **Every update takes time in proportion to the map's towns.** One takes 2 ms with ten towns, and 46 ms with 35,000, even if it's empty. So 35,000 small towns, about as many as France has, took 18 minutes at one update each, and 2 s in a single update. README.md doesn't warn of it, and the first review found that smaller updates need less memory.
2. **README.md's time and memory for five million destinations depend on the test's map,** whose houses are all numbered 1 to 49. Both of these also have five million, and were measured after a restart:
   - With streets such as "N St Berg Ave W" and numbers up to 30,000, the first keys in the number field took 1 to 1.3 s. The server held 1.7 GB, and took 17 s to start.
   - With 900,000 different numbers such as "1204-37", those keys took 1.7 s, and starting took 16 s.
3. **Ordinary updates slow the keys until a restart.** After the 950 updates above, which left the same map, `FIELD number` and `TYPE 1` took 870 to 1,020 ms, about six times as long as after a restart.
4. **Idle displays can lock out suppliers.** At `STET_MEMORY=300M` there's room for 1,200 connections. One local client with no token can take them all, and a supplier then gets `busy`.
5. **The Hebrew geresh is a space, though the apostrophe that's often written for it is left out.** ז׳בוטינסקי and ז'בוטינסקי are the same name (Jabotinsky), but "זב" finds only the second, and "ז׳" only the first. Catalan's Paral·lel is split likewise, so "parallel" doesn't find it. Both follow from NOTES.md's rule on punctuation.
6. **Some scripts don't keep their marks, though README.md says that others do.** Cyrillic й and ї count as accented, so Миколаїв completes as "миколаів$". Thai ำ is offered in two parts, the first a bare mark. Typing them as they're written works.
7. **A token of 250 bytes or more can never be used.** The server starts with it, but `UPDATE` then gets `line_too_long`.
