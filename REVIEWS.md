# Reviews

## 2027-01-06, of d19ac74
Two bugs, both seen in the built server.

### Bug 1: a confidential location is published if it's repeated with other punctuation
Input:

    {"title": "Ring", "location": "Store B-12", "previous_location": "Store B12"}

**Right answer:** the server doesn't start. README.md says so of a previous location that's the same as a confidential one, "whatever its case, accents and punctuation", and NOTES.md says that the file's checks ignore punctuation. So an owner has been told that this is caught.

**What it did:** it started with no warning, and `@attr 1=5001 b12` gave `Title: Ring`, `Previously: Store B12`, which is where the ring is kept. These are served too:

| Confidential location | What's published |
|-|-|
| `Keeper's Safe` | Another line's previous location `Keepers Safe` |
| `H.S.V. 3` | Another line's previous location `HSV 3` |
| `Keeper's Safe` | Its own title `Ring (Keepers Safe)` |
| `Store B-12` | Another line's public location `Store B12` |

Another line's previous location `store b 12` is rightly refused.

### Bug 2: `17-18th century` begins in the year AD 17
Input:

    {"title": "Bowl", "date": "17-18th century"}
    {"title": "Coin", "date": "AD 79"}

**Right answer:** the bowl's span is 1600 to 1799, since "the first part may leave out the second's `century`". Or else it has no span and start-up lists line 1, since a date is never guessed at (rule 11). The table of forms can be read as allowing a year joined to a century, but this is a common way to write two centuries, and nobody means AD 17 by it.

**What it did:** it gave the bowl the years 17 to 1799. Start-up says nothing and the record shows no years, so the owner can't notice.

| Search | Right answer | What it found |
|-|-|-|
| `@attr 1=30 @attr 4=4 "1st century"` | The coin | The bowl and the coin |
| `@attr 1=30 @attr 2=104 1600-1799` | The bowl, if it has a span | Nothing |
| `@attr 1=30 @attr 2=104 "17-18th century"` | The bowl, or diagnostic 126 | The bowl and the coin |

Likewise `18-19th century` is 18 to 1899, and `c. 12-13th century` is 7 to 1304.

### For the owner to decide
Each of these was seen. They keep to README.md and NOTES.md, but could hurt a user.
- **A previous location can lead to a store.** A ring that's kept in `Vault 3, shelf 12` shows `Previously: Vault 3, shelf 11`. With a ring in `Vault 3`, a bowl shows `Previously: Vault 3 (until 2024)`. A register's last moves will often be like these. This is NOTES.md's second open question.
- **So can a title.** `Pin (Vault 4)` is served for a pin in `Vault 4, shelf 12`, and so is `Box (the ring is in Vault 3)` while the ring is there.
- **Some other dates get a span that's centuries too wide, with no warning.** `480-70 BC`, which usually means 480 to 470 BC, ends in 70 BC, and `c. 530-20 BC` ends in 15 BC. `12-1985`, for December 1985, is AD 12 to 1985. Should these have no span, so that start-up lists them?
- **`1890s-1900s` ends in 1999, and `2000s` in 2099,** though both probably mean a decade.
- **A search of any field may take each word from a different field.** `"gallery 5"` finds a bowl that's in `Gallery 2` and was in `Room 5`.
- **Half-width and full-width katakana are different words,** though `１８３１` and `1831` are the same. `ガラス` doesn't find `ｶﾞﾗｽ`, and an object that's kept in `ｿｳｺ3` shows `Previously: ソウコ3`.

### What else was tried, and worked
- **Files:** an empty one, a byte order mark, CRLF, repeated keys and lines, wrong types, bad UTF-8, and one that's cut short, reached by a link or emptied while in use.
- **Words:** 34 pairs of spellings in a dozen scripts, and the punctuation, symbols, marks and alphabets' letters from U+00A0 to U+1FFFF, each inside a word. The only oddities were rare letters, such as the ligature `ﬆ`, which `st` doesn't find.
- **Sizes:** 200 sessions with drawn sizes each paged through 401 records of up to 1.1 MB. No response was too large, no record was missed or repeated, and diagnostics 16 and 17 told the truth.
- **Requests:** 8,000 damaged ones, 20,000 sent without waiting, terms of nearly 64 KiB, 100 and 101 operators, a 257th set, another session's set, a stall and a shutdown.
- **500,000 records:** one session held 256 full sets and fetched every record. While one address ran the heaviest query in all 177 sessions that it could get, another's searches took under 10 ms.

Nobody else's Z39.50 client was tried.

## 2027-01-06, of 820492c
One new bug, a small one, seen in the built server. The code hasn't changed since the review above, so its two bugs are still there.

### Bug 3: a kana loses its voicing mark if a space comes between them
Input:

    {"title": "カ \u3099ラス"}
    {"title": "カラス"}

The first title is `ガラス` (glass) with a space between `カ` and its mark. That's what Unicode's NFKC makes of the older spelling `カ゛ラス`. The second is "crow".

**Right answer:** `ガラス` finds the glass, and `カラス` only the crow. NOTES.md says that "a space between a letter and its mark doesn't count", and that this mark is part of the spelling and isn't an accent.

**What it did:** `ガラス` found nothing, and `カラス` found both. Likewise `ハ \u309aン` is found by `ハン` and not by `パン`. The same space is handled rightly in Thai, and in the half-width `ｶ ﾞﾗｽ`.

The start-up check misses it too, though it catches the Thai form. This line is accepted, and its record shows where the ring is kept:

    {"title": "Ring", "location": "ガレージ3", "previous_location": "カ \u3099レージ3"}

### For the owner to decide
Each of these was seen. They keep to README.md and NOTES.md, but could hurt a user.
- **An object's own confidential location is shown if it's slightly reworded.** One that's kept in `Vault 3, shelf 12` shows `Previously: Shelf 12, Vault 3`. One in `Vault 3` shows `Previously: Vault 03` or `Previously: Vault3`.
- **`C19`, a common British way to write the 19th century, is read as circa AD 19.** Its span is 14 to 24, and start-up says nothing. So `19th century` misses a chair with that date, and `1st century` finds it. `C18-19` is 13 to 24. Should these have no span?
- **`abbas` and `'Abbas` don't find `Shah ʿAbbas`,** though they find `Shah ‘Abbas` and `Shah ʻAbbas`. Neither `Qur'an` nor `quran` finds `Qurʾan`. Unicode has U+02BE and U+02BF as letters, but they're usual in transliterated Arabic, and few researchers can type them.
- **A Kangxi radical isn't the character that it looks like.** Text copied from a PDF can have U+2F47 for `日`. Then `日本` doesn't find `⽇本`, and the term `⽇本` is searched as just `本`, so it finds `絵本`.
- **A title's leading space or punctuation decides its order.** `"Zoo"` in quotes and `Zebra` after a space both come before `apple`, and `ʿAlam` comes after `Zebra`.
- **A search goes on after its client hangs up.** With 500,000 Chinese records, one address sent 119 searches of about 5.5 s each, closing each connection at once. All four cores were busy for three minutes. Others were still served, but a search of 0.13 s took up to 5 s. Each heavy search had the truncated word `景德镇窑` 256 times, which was in five fields of every record.

### What else was tried, and worked
- **Timeouts, by the real clock:** a set was still there after 885 s of silence, and a silent session was closed at 900 s. A request sent a byte at a time over 25 s was answered, and a slower one was cut off at 30 s. A slow reader got all of 8 MB over 12 minutes.
- **Callers at once:** 16 sessions ran 4,800 drawn queries of words, periods and saved sets, all using the same set names. Every count and record agreed with a separate model, and none showed a confidential location.
- **Requests:** the edges of the set bounds, counts of 0 and 2^63 - 1, 100 nested operators with indefinite lengths, a segmented term, terms of 32,000 marks, 60 responses of 1 MiB asked for at once, and a client that closes its sending side early.
- **Words and dates:** about 17,000 letters in upper case, lower case and decomposed, 67 pairs of spellings, and 60 dates. The only other oddities were rare ones, such as ligatures and Greek's iota subscript in capitals.
- **Starting:** a restart on the same port, a port in use, a named pipe, a folder, odd JSON, and 2,000,000 Chinese records, where a search that took 22 s was still answered.

Nobody else's Z39.50 client was tried.
