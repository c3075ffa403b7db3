# Reviews

## 2027-01-06, of d19ac74
Two bugs, both seen in the built server.

### Bug 1: a confidential location is published if it's repeated with other punctuation
Input:

    {"title": "Ring", "location": "Store B-12", "previous_location": "Store B12"}

**Right answer:** the server doesn't start. README.md says so of a previous location that's the same as a confidential one, "whatever its case, accents and punctuation", and NOTES.md says that the file's checks ignore punctuation. So an owner has been told that this is caught.

**What it did:** it started with no warning, and `@attr 1=5001 b12` gave `Title: Ring`, `Previously: Store B12`, which is where the ring is kept. These are served too:

| Confidential location | What's published |
|-|-|
| `Keeper's Safe` | Another line's previous location `Keepers Safe` |
| `H.S.V. 3` | Another line's previous location `HSV 3` |
| `Keeper's Safe` | Its own title `Ring (Keepers Safe)` |
| `Store B-12` | Another line's public location `Store B12` |

Another line's previous location `store b 12` is rightly refused.

### Bug 2: `17-18th century` begins in the year AD 17
Input:

    {"title": "Bowl", "date": "17-18th century"}
    {"title": "Coin", "date": "AD 79"}

**Right answer:** the bowl's span is 1600 to 1799, since "the first part may leave out the second's `century`". Or else it has no span and start-up lists line 1, since a date is never guessed at (rule 11). The table of forms can be read as allowing a year joined to a century, but this is a common way to write two centuries, and nobody means AD 17 by it.

**What it did:** it gave the bowl the years 17 to 1799. Start-up says nothing and the record shows no years, so the owner can't notice.

| Search | Right answer | What it found |
|-|-|-|
| `@attr 1=30 @attr 4=4 "1st century"` | The coin | The bowl and the coin |
| `@attr 1=30 @attr 2=104 1600-1799` | The bowl, if it has a span | Nothing |
| `@attr 1=30 @attr 2=104 "17-18th century"` | The bowl, or diagnostic 126 | The bowl and the coin |

Likewise `18-19th century` is 18 to 1899, and `c. 12-13th century` is 7 to 1304.

### For the owner to decide
Each of these was seen. They keep to README.md and NOTES.md, but could hurt a user.
- **A previous location can lead to a store.** A ring that's kept in `Vault 3, shelf 12` shows `Previously: Vault 3, shelf 11`. With a ring in `Vault 3`, a bowl shows `Previously: Vault 3 (until 2024)`. A register's last moves will often be like these. This is NOTES.md's second open question.
- **So can a title.** `Pin (Vault 4)` is served for a pin in `Vault 4, shelf 12`, and so is `Box (the ring is in Vault 3)` while the ring is there.
- **Some other dates get a span that's centuries too wide, with no warning.** `480-70 BC`, which usually means 480 to 470 BC, ends in 70 BC, and `c. 530-20 BC` ends in 15 BC. `12-1985`, for December 1985, is AD 12 to 1985. Should these have no span, so that start-up lists them?
- **`1890s-1900s` ends in 1999, and `2000s` in 2099,** though both probably mean a decade.
- **A search of any field may take each word from a different field.** `"gallery 5"` finds a bowl that's in `Gallery 2` and was in `Room 5`.
- **Half-width and full-width katakana are different words,** though `１８３１` and `1831` are the same. `ガラス` doesn't find `ｶﾞﾗｽ`, and an object that's kept in `ｿｳｺ3` shows `Previously: ソウコ3`.

### What else was tried, and worked
- **Files:** an empty one, a byte order mark, CRLF, repeated keys and lines, wrong types, bad UTF-8, and one that's cut short, reached by a link or emptied while in use.
- **Words:** 34 pairs of spellings in a dozen scripts, and the punctuation, symbols, marks and alphabets' letters from U+00A0 to U+1FFFF, each inside a word. The only oddities were rare letters, such as the ligature `ﬆ`, which `st` doesn't find.
- **Sizes:** 200 sessions with drawn sizes each paged through 401 records of up to 1.1 MB. No response was too large, no record was missed or repeated, and diagnostics 16 and 17 told the truth.
- **Requests:** 8,000 damaged ones, 20,000 sent without waiting, terms of nearly 64 KiB, 100 and 101 operators, a 257th set, another session's set, a stall and a shutdown.
- **500,000 records:** one session held 256 full sets and fetched every record. While one address ran the heaviest query in all 177 sessions that it could get, another's searches took under 10 ms.

Nobody else's Z39.50 client was tried.
