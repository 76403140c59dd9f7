# Dashboard Destination Speller
This is an address lookup server for a car's display. Entering an address with a dashboard knob is bearable only when useless letters disappear. So after each key, the server says which characters can come next, how the name can be completed, and which destinations remain. A destination is one house of one street of one town.

The driver enters the town, the street and the house number in any order, one character at a time, or picks them from a list. A supplier sends the map, and can update it while people type. The server is sized for a few million destinations, which it keeps in memory and saves on disk.

## Trying it
Build the server and start it:

    stet build
    MAP_TOKENS=maps:a-long-random-token tmp/main --listen 127.0.0.1:9000 --data data

In another bash, load a small map and type "Mue":

    exec 3<>/dev/tcp/127.0.0.1/9000
    ask() { echo "$1" >&3; read -r reply <&3; echo "$reply"; }
    ask 'UPDATE a-long-random-token'
    ask 'TOWN {"id":"m","names":["München","Munich"]}'
    ask 'STREET {"town":"m","id":"1","names":["Marienplatz"],"houses":[["1"],["8","Rathaus"]]}'
    ask COMMIT
    ask 'OPEN 1'; ask 'TYPE M'; ask 'TYPE u'; ask 'TYPE e'

The last reply is this screen, on one line:

    {"version":1,"field":"town","typed":{"town":"mue","street":"","number":""},"picked":[],
     "next":"n","completion":"nchen$","count":2,"list":"houses","size":2,"top":0,
     "rows":[{"town":"München","street":"Marienplatz","number":"1","id":["m","1","1"]}]}

Now enter the rest by picking the town, its street and the second house:

    ask 'LIST towns'; ask 'PICK 0'; ask 'PICK 0'; ask 'PICK 1'

That leaves one address:

    {"version":1,"field":"number","typed":{"town":"muenchen$","street":"marienplatz$","number":"8$"},
     "picked":["m","1","8"],"next":"","completion":"","count":1,"list":"houses","size":1,"top":0,
     "rows":[{"town":"München","street":"Marienplatz","number":"8","id":["m","1","8"]}]}

## The protocol
Displays and suppliers connect over TCP. A request is one line of UTF-8, and its reply is one line of JSON. An error is `{"error":"word"}`, and src/rejection.stet explains the words that aren't below.

### Entering an address
| Request | What it does |
|-|-|
| `OPEN rows` | Begins a new entry on the latest map, in the town field, with a window of 1 to 100 rows |
| `FIELD town`, `FIELD street`, `FIELD number` | Chooses the field to type in, and leaves the window where it is |
| `TYPE c` | Types one character, which may be a space, and moves the window to the top. The error is `not_offered` if no destination would be left, or if a rule under [Spelling](#spelling) refuses it |
| `COMPLETE` | Types the screen's completion, which is never typed unasked. The error is `nothing_to_complete` |
| `BACK` | Undoes the latest `TYPE`, `COMPLETE` or `PICK`, restoring the field, the kind of list, the position and what was picked. The error is `nothing_to_undo` |
| `LIST towns`, `LIST streets`, `LIST houses` | Chooses what the window lists, and moves it to the top. An entry begins with houses |
| `PICK n` | Picks the row at position n of the whole list, whether or not it's in the window. The errors are `no_such_row` and `already_picked` |
| `SCROLL n`, `GOTO n` | Moves the window by n rows, or to position n. It stops at the ends of the list |
| `STATUS` | Replies with the latest map's `version` and its number of `towns` |

All but `STATUS` reply with a screen. A request that's refused changes nothing.
- `next` has the characters that can come next in `field`, and `completion` has those that have to, or the rest of a name when only its spelling is left to choose.
- `count` is the number of destinations that remain.
- `list` says what's listed, `size` is the number of rows in that whole list, and `rows` shows them from position `top`, counting from 0.
- A row has the names that fit what was typed. Its `id` is the town's id, the street's id and the house's main name.
- Each town or street in which a destination remains has one row in its list, even if it has a namesake. The row has the `count` of those destinations, as in `{"town":"München","id":["m"],"count":2}` and `{"town":"München","street":"Marienplatz","id":["m","1"],"count":2}`.
- `picked` is the `id` of the row that's picked, or `[]`.

### Completions
Only the spelling is left to choose when one remaining town has all the remaining towns' spellings that begin with what was typed, counting alternate names. The same goes for streets in the street field, and houses in the number field.
- The completion is then what picking the first such row would add to the field, `$` included. With only München left, "mu" offers e and n, and completes with "nchen$". The driver may still type any spelling.
- If that would lose a destination, no other spelling or row is tried, and the completion is just the characters that have to come next. So with Marienpl. and Marienplatz left, it stops at "marienpl".
- `COMPLETE` isn't a pick. It leaves `picked`, the other fields, the current field and the kind of list alone.

### Picks
After a pick, only that row's destinations remain, and none of a namesake's. A later pick can narrow it.
- Picking a street also picks its town, and picking a house picks all three. What was typed in the other fields still applies.
- Each picked field is typed to its end, with a spelling of the name that the row showed. That's the plain one, with umlauts dropped and no word abbreviated or written out, if it begins with what was typed. Otherwise it's the first in code point order that does.
- Picking a town moves to the street field and the top of the list of streets. Any other pick moves to the number field and the top of the list of houses.

### Updating the map
`UPDATE token` begins an update, and these lines follow. Each is answered by `{"staged":n}`, so keep reading while you send.

| Request | What it does |
|-|-|
| `TOWN {"id":…,"names":[…]}` | Adds a town, or renames it. In each list of names, the main one is first |
| `STREET {"town":…,"id":…,"names":[…],"houses":[[…],…]}` | Adds a street, or replaces it and all its houses. A house is a list of names |
| `DROP_TOWN town`, `DROP_STREET town street` | Removes one by its id, with all that's in it |
| `COMMIT` | Makes the changes in order, and replies `{"version":n}` once they're on disk |

An error discards the update and closes the connection, and closing it yourself abandons the update. After `maybe_saved`, or no reply, it may have been committed, and you can send it again. If it was, and it puts a street in a town that it later drops, the repeat gets `no_such_town` and changes nothing.

### Sizes
A line may have 256 bytes, or 1 MiB in an update. An id is 1 to 64 printable ASCII characters with no space. A town, a street or a house may have 64 names of 200 bytes.

An update may have 16 MiB, so send a large map in several. A town that's too large to drop in one update gets `update_too_large`, so drop its streets first. With the longest ids, 300,000 streets can go at once, and 600,000 can't.

## Spelling
A name is found by the start of any of its spellings, and rows show it as it's written. Spellings are made of the knob's characters. Those are lower-case letters without accents, digits, the space, and `$`, which means "that's the whole name". So `1` finds houses 1 and 12, and `1$` finds only house 1.

A typed character that the knob lacks is spelled as it would be in a name. So Ü types u, ß types ss in one step, and a hyphen types a space.

### Umlauts and abbreviations
- A name's umlauts are all dropped or all written out. So Mühlhäuser is found as Muhlhauser or Muehlhaeuser, but not as Muehlhauser.
- A map's Koeln isn't found as Köln, since oe isn't always an umlaut: Soest has none. The supplier can give an alternate name.
- A town or a street is found with or without abbreviations, as in Abbey Rd, Saint Albans and Hauptstr.
- The words Platz and Pl. stand for each other anywhere in such a name. Marienpl. is also found as Marienplatz, but not the other way around, so that Karlsplatz completes in one go.
- A name that would have more than 1,024 spellings is spelled as a house's is, with no word abbreviated or written out. The other names of its town or street keep all of theirs.

### Accents and other marks
- Accents are left out, in Greek as in Latin letters. Cyrillic й and ї count as accented too, so they're spelled и and і.
- The marks that nobody types are left out. They are ʿ, ʾ, ʹ and ʺ; Arabic U+0640, U+064B to U+065F and U+0670, even as part of a letter, so that إ is ا; and the nonspacing Hebrew marks from U+0591 to U+05C7.
- A name that would be left with nothing to type keeps those marks. Typing one alone gets `not_offered`, unless it's offered.
- Other marks, such as those of Hindi and Japanese, are kept. Thai ำ is offered as two characters.
- Part of a character, such as ㅅ for 서, is refused.

### Punctuation
- Apostrophes are left out of names, and are refused when typed. Geresh (U+05F3) and gershayim (U+05F4) count as apostrophes. So does a middle dot when the knob's character before it is l, as in Paral·lel, ŀ and Ŀ.
- Any run of other punctuation, including any other middle dot, is one space. So a second space is refused.
- In the town and street fields, a typed `.`, `!` or `)` gets `not_offered` whenever `$` is offered, so "Hauptstr." keeps both Hauptstr. and Hauptstr. Nord. A space or a hyphen goes on to the longer name, even one that's written with none, such as Hauptstr.Nord.
- No other punctuation has that exception, so the `]` of "Halle [Saale]" rules that town out if there's a Halle [Saale] Süd.

### Numbers
- A character that Unicode classes as a number and that has no plainer form, such as ፬ or ❶, is part of its word. It's offered and typed as itself, so 4 doesn't find ፬.
- A run of raised digits has a space before it, as a fraction has. So 12² is spelled `12 2`, and 12¹⁰ is spelled `12 10`.
- A typed raised digit types a space and its digit in one step, leaving out the space at the start of a field or after another. So the later digits of a run have to be typed as plain ones: 12¹⁰ is `1`, `2`, `¹`, `0`.

## Order
Lists go by the plain spelling of main names, and decimal numbers are compared by value, in any script. So is a whole run of 一二三四五六七八九十, if it writes a number from 1 to 99 in the usual way (三, 十, 十一, 二十, 二十一, but not 一十 or 二二). It isn't joined to digits beside it. Other runs, and all other numerals that aren't decimal digits, are ordered as letters, so Calle Ⅸ comes before Calle Ⅴ.

## Running the server
### Access
`MAP_TOKENS` has the comma-separated `name:token` pairs that may update the map. Without it, nobody may. A token over 249 bytes can't be used, since its `UPDATE` gets `line_too_long`.

Lookups need no token, and nothing is encrypted, so listen only on a network that you trust. Displays can get in a supplier's way:
- Idle displays can take every connection, and a supplier then gets `busy`.
- An entry has no maximum age, and keeps its map in memory until the next `OPEN` or the end of its connection. So one display can leave too little room to load a new map.

### Saved data
The map is saved in the folder that `--data` names. Saved data that's cut short after a crash can load as an earlier version, so check the version that `STATUS` gives.

### Memory
`STET_MEMORY` sets the server's limit on memory. What a map needs depends on its names, and on the size of its updates.

The test's map, from test/country.py, has five million destinations, with few abbreviations and house numbers from 1 to 49. The server holds it in about 200 MB, but a large update needs much more. At `STET_MEMORY=700M`, the map's first 16 MiB update had its connection reset, while at `1200M` such updates loaded the map and sent it again. Updates of 5,000 lines loaded it at `300M`, so send smaller ones when memory is short.

Other maps of that size need more. One with streets such as "N St Berg Ave W" and numbers up to 30,000 took 1.3 GB.

Houses with the same names share them, so the server counts the houses that have each. That's only costly when there are millions of different names. Five million take 1.6 GB, of which the counts are 0.2, and dropping nine tenths of them takes 35 s. A drop also needs room to recount: with `STET_MEMORY=2000M` full of such houses, a twentieth of them could go in one update, and a fifth got `not_saved`.

Spellings are made at startup, so a build that finds more of them needs more memory for the same map. None is withheld to save room, so raise the limit.

### Speed
On the test's map, a typical key takes a few milliseconds, and the server starts in 2 to 5 s. The slowest keys take 100 to 150 ms, when a house number comes before any town, whichever list is shown. A pick can take about as long.

Those times hold only for a map like the test's. These maps also had five million destinations:
- With streets such as "N St Berg Ave W" and numbers up to 30,000, a number's first key took 360 ms, and starting took 11 s.
- With 900,000 different numbers, that key took 730 ms.
- With an alternate name that every house shared, keys in the number field took up to 430 ms.

An update's time grows with the map's towns, however little it changes. One took 1 ms with ten towns, and 10 ms with 35,000.

### After many updates
However the updates were divided, a server with no entry open holds at most twice the memory that it would after a restart, plus 30 MB, and its keys typically take at most twice as long. A large update's working memory takes a few seconds to be given back. A name is freed once it has left the map and every open entry.

These runs had five million destinations, unless they say otherwise. Each figure is followed by the one after a restart.

| Run | Memory | First key of a number | First key of a street |
|-|-|-|-|
| One street to an update | 167 MB, 178 | 179 ms, 146 | 80 ms, 56 |
| 950 updates that each send 2,000 random streets again | 192 MB, 175 | 223 ms, 169 | 94 ms, 77 |
| A million houses with names of their own, one town to an update | 324 MB, 322 | 104 ms, 89 | 26 ms, 20 |

Two kinds of run can go over those bounds, whatever the size of their updates. A street stays where it was first put in memory, since packing the streets together again would take a second copy of the map.
- **Dropping most of the map, from all over it.** With nine streets in ten dropped, the server held 136 MB, against 37 after a restart. With seven in ten it held 152 against 69, which is within the bound. Later updates reuse the gaps, and sending the remaining streets again brought the 136 MB down to 55.
- **Sending each town's streets scattered among other towns'** can slow the keys that come before any town. With 200,000 numbered streets dealt to 500 towns in turn, `FIELD street` took 66 ms against 23, and a street's first key 96 against 38. With a million houses that had names of their own, on streets dealt to 100 towns, `FIELD number` took 105 ms against 44. With each town's streets sent together, it took 41 against 40.

## What's proved
`stet prove` proves the rules in the next four lists. What's under [Only tested](#only-tested) is tried on examples by `stet test --scripts`.

A destination *remains* if its town, street and house each have a spelling that begins with what was typed, and it's within any row that's picked.

The rules below share two gaps:
- They go by the spellings that the server gives each place. It's only tested that those are the right ones for its accents, abbreviations and alternate names.
- They're about calls that finish, so they don't rule out a panic, or running out of memory.

**Entering an address,** on any map and after any run of keys:
- A character is offered exactly when adding it to the field would leave a destination, and the entry always accepts one that's offered.
- Any other character, such as Ü, is typed as the knob's characters for it. It's refused just when it has none, when they would leave no destination, or when it's a `.`, `!` or `)` in the town or street field while `$` is offered.
- In a new entry, every destination can be typed to its end with offered characters alone, by any of its spellings, and with the fields in any order.
- The list of houses has every destination that remains and no other, and no id is in it twice.
- Each remaining destination is counted in exactly one row of each list, in the same order, and no row is empty.
- `PICK` accepts just the positions that the list has, unless that row is already picked. It leaves just the destinations that the row counted, and the offered characters go by those.
- A pick finishes each picked field with a spelling of the name that the row showed, and leaves the other fields alone. Picking a town moves to the street field and the top of the streets, and any other pick to the number field and the top of the houses.
- When only a name's spelling is left to choose, the completion ends the name shown in the first row that has every spelling, unless the spelling that it would type loses a destination.
- In every other case, there's a completion exactly when one character is offered, and it has all the characters that have to come next.
- `COMPLETE` types the completion, which leaves the same destinations in the same order. Each of its characters would have been offered in turn, and typing them gives the same screen.
- With just one town, street or house left in the current field, one completion ends its name, unless it's already ended.
- Typing moves the window to the top. `FIELD` chooses the field and keeps the position. Both keep the kind of list and the pick. `LIST` chooses the list and moves to its top. `SCROLL` and `GOTO` go where they're asked, or to the nearest end of the list, and change nothing else.
- After a character, a completion or a pick, and any scrolling or change of field or list, one backspace restores the entry exactly.
- No key changes which map an entry is on, and a key that's refused changes nothing. A key that the entry would accept can still get `busy`.

**The screen:**
- The reply to `OPEN` or to an accepted key is one line of JSON with that entry's version, field, typed letters, pick, next letters, completion, count, kind of list, size, position and rows.
- Each row has its town's, street's or house's id, and for each of its fields, a name that has a spelling which begins with what was typed. A town's or a street's row has the number of its destinations that remain.

**The map:**
- When the spellings of a place's names are gathered, none is lost or added, and each is kept with a name that it spells.
- No town's id is on the map twice, no street's id is in a town twice, and no house's main name is in a street twice.
- The towns, each town's streets and each street's houses are kept sorted. How two names compare is only tested.
- After an update, each town and street is as the latest line about it says, with the houses that were sent, and the rest are as they were. A faulty line is never skipped: it ends the whole update.
- The map only changes by an update whose token was accepted, and each update is one commit.

**The saved map,** taking the store library's word for what its tables do:
- Every change leaves each street with its town, and gives a changed map the next version.
- A map that this build saved is never refused at its startup, and loads as just the towns, streets and houses that were saved.
- A town or a street is never refused for its spellings if each of its names has something to type. So a new abbreviation can't cause a saved name to be refused.
- If the map that's searched agrees with the saved one before an update, it does afterward.

### Checked as it runs
- A spelling ends in one `$` and has no other. Its type checks that as each one is made, and the proofs rely on it. That no name trips the check is only tested.
- The rules about a street's town and the next version are also checked at every commit.

### Only tested
- Which spellings a place gets and where it sorts, which names have nothing to type and are refused, the limit of 1,024 spellings, and which of the knob's characters a typed one stands for.
- Which of the shown name's spellings a pick or a completion types, when several begin with what was typed, and that the two choose the same one.
- That a map from an earlier build loads. test/earlier_map has one.
- Parsing requests, the words of errors, the replies to `STATUS` and to an update's lines, and whether a token is the right one.
- That a connection hands each request to its entry, and keeps that entry until the next, so that updates leave it alone.
- That `OPEN` and an update are handed the latest map, including the one that was loaded at startup.
- That a commit happens whole or not at all, and survives a crash once it's confirmed. The tests simulate crashes, power cuts, disk faults and races.
- That a map is the same, down to the order of namesakes, however its updates were divided, and that it keeps just the house names that are in use.
- Time and memory. test/country.py runs the built server on five million destinations, at the limits on an update, and out of memory. test/restart_when_full.py restarts it when it's full, and test/update_time.py times mixtures of lines on a large town. test/small_updates.py and test/update_runs.py compare its memory after many updates with that after a restart. slow/upkeep.py also compares its keys' times, and is run by hand.

## How it's built
- **letters**, **spellings** and **label** turn names into what can be typed, and **order** sorts them. The abbreviations are a table in spellings.stet. **keyboard** says what a typed character becomes.
- **atlas** is one unchanging version of the map, and **pool** has the labels that its houses share. The top of pool.stet says how they come to be shared.
- **search** and **choices** look through the atlas, **namesakes** finds a name to complete, **listing** makes the window's rows, and **entry** keeps a driver's place.
- **update** turns a supplier's changes into edits, and **state** saves them.
- **talk** and **supplier** handle a connection, with **protocol** for requests and **screen** for replies.

Each module's tests are beside it. Those in src/scenarios/ run the whole server on a simulated network, disk and clock. The scripts in test/ and slow/ run the built server, through test/harness.py.
