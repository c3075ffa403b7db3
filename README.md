# Collection catalogue search target

This server lets researchers search a museum's object records over Z39.50, the protocol that library catalogues use. A client searches by words or by period, combines searches with AND, OR and AND-NOT, saves the matches under a name, and fetches them as plain text. Confidential storage locations are dropped as the catalogue is read, so they can't be shown or searched.

## Running it
Build the server, and start it on the sample catalogue of six objects:

    stet build
    tmp/main --listen 127.0.0.1:2100 --catalogue examples/objects.jsonl

It's ready when it prints:

    loaded 6 records
    listening on 127.0.0.1:2100

In another terminal, use the example client to find the objects with "bowl" in their titles, and then those of them that are silver. Operators come first in its queries, `@attr 1=4` chooses the title, and `@set 1` is what the first query found.

    python3 examples/client.py 127.0.0.1:2100 '@attr 1=4 bowl' '@and @set 1 silver'

It prints:

    set 1: 3 found

    Title: Blue and white bowl
    Maker: Jingdezhen kilns
    Date: c. 1720
    Materials: porcelain, cobalt
    Location: Gallery 2

    Title: Offering bowl
    Materials: gold

    Title: Sugar bowl
    Maker: Hester Bateman
    Date: 1784
    Materials: silver

    set 2: 1 found

    Title: Sugar bowl
    Maker: Hester Bateman
    Date: 1784
    Materials: silver

Two of those bowls are kept in vaults. Their records show no location, and a search for `vault` finds nothing.

In another client, choose the database `Default` and the record syntax SUTRS. There's no sign-in and no TLS. The file is read once, so restart the server after changing it. SIGTERM stops it.

These figures were measured on a machine with 4 cores, for the catalogues of 500,000 records that two of the tests write. Longer records take more.

| Catalogue | Start-up | Memory at the peak of start-up | Memory after it | A word that's in every record | The heaviest query tried |
|-|-|-|-|-|-|
| English (test/load.py) | 2.3 s | 380 MB | 275 MB | 2 ms | 0.6 s |
| Chinese and Japanese, about 30 letters a record (test/unspaced.py) | 9 s | 880 MB | 790 MB | 10 ms | 2.5 s |

## The catalogue file
The file is UTF-8, with a JSON object on each line:

    {"title": "Teapot", "maker": "Hester Bateman", "date": "1790", "materials": "silver, pearwood", "location": "Gallery 5", "location_is_public": true}

Only `title` is required. **A location is confidential unless `location_is_public` is `true`.** The server won't start, and says which line is at fault, if:
- a line has any other field, a blank title, or a control character or a line break, U+2028 and U+2029 included, in what would be published
- a line has only one of `earliest_year` and `latest_year`, has them out of order, or has one that isn't a year
- a record repeats its own confidential location in another field, or in its years
- the same location is public in one record and confidential in another
- a record's public previous location is another's confidential location

Those checks recognize a location whatever its case and accents, and with punctuation or spaces added or left out, so "Store B12" is "Store B-12". Between two digits they still separate two numbers, so "Case 1-12" isn't "Case 11-2". In a script that has case, a mention has to begin and end at the edges of words, so "Store" isn't in "Restored", nor "Vault 3" in "Vault 31".

The server can't recognize a location that's worded differently, given only in part, or mentioned in another object's fields. It serves the title "Ring (Vault 3)" for a ring in "Vault 3, shelf 12". So keep locations out of the public fields.

A record is sent as a line for each field that it has, such as `Title: Teapot`. Results are in order of title.

## Where an object used to be
A line may give the place where the object was before its last move, whether or not it has a location now:

    {"title": "Bowl", "location": "Gallery 2", "location_is_public": true, "previous_location": "Gallery 5", "previous_location_is_public": true}

It has to be text, and an empty one is the same as none. If it's marked public, the record ends with the line `Previously: Gallery 5`. Use 5001 searches it, as in `@attr 1=5001 "gallery 5"`, and so does a search of any field. Use 5000 searches only where an object is now.

**A previous location is public only if `previous_location_is_public` is `true`,** whatever `location_is_public` is. Any other is ignored: it isn't shown, searched or compared at start-up, so a register's export loads as it is.

Don't mark a store as public. The server won't start if a public previous location is the same as any line's confidential location, whatever its case, accents, punctuation and spaces, or if it contains its own line's. But it can't recognize a store that's now empty, another shelf of the same store, or a place within another object's location: "Vault 3, shelf 11" is shown if it's marked public, though other objects are in "Vault 3, shelf 12" or "Vault 3".

## Searching by period
This finds the bowls that may have been made between 1700 and 1750, and then everything that's certainly of the 18th century:

    python3 examples/client.py 127.0.0.1:2100 '@and @attr 1=4 bowl @attr 1=30 @attr 4=4 1700-1750' '@attr 1=30 @attr 2=104 "18th century"'

A search by period of 500,000 records takes about 4 ms, and a query with 101 periods 0.3 s (test/periods.py).

An object may have a *span* of years, between 9,999,999 BC and AD 9999, with no year 0. The file can give it in whole numbers, negative for BC:

    {"title": "Coin", "date": "reign of Augustus", "earliest_year": -27, "latest_year": 14}

The record then has the line `Years: 27 BC to 14` after its date, which isn't searched as words. Otherwise the span is read from the date, if all of it has one of these forms. Case, extra spaces and an abbreviation's full stops don't matter.

| Date | Span |
|-|-|
| `1720`, `1720年`, `1720-03-05`, `AD 79`, `79 AD`, `79 CE`, `500 BC`, `500 BCE` | That year |
| `1720s` | 1720 to 1729 |
| `1700s`, `18th century` | 1700 to 1799 |
| `1st century`; `5th century BC` | 1 to 99; 499 BC to 400 BC |
| `early`, `mid` or `late 18th century`, with a space or hyphen | 1700 to 1732, 1733 to 1766, or 1767 to 1799. `Early 5th century BC` is 499 BC to 467 BC. |
| Two of those, joined by a hyphen, an en dash or `to` | From the first's beginning to the second's end |
| `c.`, `ca.` or `circa` before all of it | Five more years on each side |

In a range, the first part may leave out the second's `century` or era, as in `5th-4th century BC`. If the range ends in a century, a first part that's only a number of one or two digits is a century too, so `17-18th century` is 1600 to 1799. After a bare four-digit year, two digits replace its last two, as in `1715-25`.

**The forms have limits.** `1905-12` is 1905 to 1912 and never December 1905, and `1900s` is a century and never a decade. A lone `79` is AD 79 and never 1979. `480-70 BC` ends in 70 BC and never 470 BC, since it has the form of `332-30 BC`. These have no span:
- a date that names no era and gives a year or a decade in one or two digits, such as `C19`, `12-1985`, `25-220` or `60s`, except a lone number such as `79` and a shortened end such as `1715-25`
- a range that runs backwards, such as `1798-02`, or that could end in either of two years, such as `1750-25 BC`
- a date that reaches outside the years above, such as `c. 9999`, or a day that doesn't exist
- any other wording, such as `1720?`, `before 1720`, `early 1700s`, `480s BC`, `10,000 BC`, `18th-century`, `17th-18th centuries` or `昭和30年`

The server still starts, and gives the first 20 of their lines on standard error, so that their years can be added:

    2 objects have a date but no span, on lines 8, 13

With use 30 or 31, these relations read the term as a period, in the same forms. A numeric term is a year, negative for BC. None of them finds an object that has no span.

| Relation | Finds an object if |
|-|-|
| 1, less than | any of its years is before the period's first |
| 2, less or equal | any is the period's last or earlier |
| 3, equal, which is the default, with structure 4 (year) | any is in the period |
| 4, greater or equal | any is the period's first or later |
| 5, greater than | any is after the period's last |
| 104, within | all are in the period |
| 103, always matches | it has a span, whatever the term |

Equal with any other structure, or none, searches the date's words. A period counts as one word toward a query's limit. A term that isn't a period gets diagnostic 126, and right truncation 123. On other fields, relations besides equal get 117.

## The supported subset
The server speaks versions 2 and 3 of Z39.50, in BER with definite or indefinite lengths.

| Service | What's supported |
|-|-|
| Init | The options search, present and namedResultSets. Sizes over 1 MiB are lowered to that, and a size under 256 bytes is rejected. |
| Search | Query types 1 and 101, with AND, OR, AND-NOT and result sets as operands. Terms may be general (UTF-8), characterString or numeric. The replace indicator and the small, medium and large set bounds are honored. |
| Present | One range, in SUTRS. The element sets F and B both give the whole record. |
| Close | The client may send it at any time. The server sends it at a shutdown, a timeout or a protocol error. |

Any other service, such as Scan, Sort or Delete, is a protocol error, which ends the session. A query or a record format that isn't supported gets a Bib-1 diagnostic, and the session goes on.

A term matches a record that has all of its words in the chosen field, in any order, whatever their case and accents. A word is a run of letters and numerals.

A search looks inside Chinese, Japanese, Korean, Thai, Lao, Khmer and Burmese text, whose letters are called *unspaced* here. There a word may begin and end on either side of any letter, which includes its marks, and the field's spaces don't count beside such a letter. So `北斎` and `葛飾北斎` each find both "葛飾北斎" and "葛飾 北斎", and `1831` finds "1831年". The characters have to stand together and in order, in one field, and punctuation still separates them: `瓷釉` doesn't find "瓷、釉". Numbers and other scripts are matched by whole words, so `12号` doesn't find "第112号". With right truncation, the last word may end anywhere.

Half-width katakana are the same letters as full-width ones, so `ガラス` finds "ｶﾞﾗｽ", and a kana keeps its voicing mark, U+3099 or U+309A, across a space. Hiragana and katakana are different. The signs ʿ (U+02BF) and ʾ (U+02BE) separate words as an apostrophe does, so `abbas` finds "Shah ʿAbbas", and `Qur'an` finds "Qurʾan" though `quran` doesn't. All of that holds for terms, for every field and for the start-up checks, and a record keeps the file's spelling.

| Bib-1 attribute | Values |
|-|-|
| 1, use | 4 title; 1 or 1003 maker; 30 or 31 date; 1031 materials; 5000 public location; 5001 previous location; 1016, 1017 or 1035 any field, which is the default |
| 2, relation | 3 equal; for a date, also 1, 2, 4, 5, 103 and 104, as above |
| 3, position | 3 any |
| 4, structure | 2 word, 4 year, 6 word list, and 1 phrase for a single word or a period |
| 5, truncation | 100 none, which is the default; 1 right, which applies to the last word |
| 6, completeness | 1 incomplete subfield |

**Sizes** count every byte of a response. One that stops early has the status partial-2, and its next position says where to resume, which is 0 at the end of the set. A record that's over the preferred size is replaced by diagnostic 16, and can be fetched by a Present of just that record. One that's over the exceptional size too gets diagnostic 17.

| Limit | Beyond it |
|-|-|
| 256 result sets in a session | Diagnostic 112, though a set can still be replaced |
| 128 bytes in a set's name | Diagnostic 128 |
| 100 operators and 256 words in a query | Diagnostics 6 and 5 |
| 64 KiB in a request, and 64 bytes in its reference id | Close, for a protocol error |
| 15 minutes between requests, and 30 seconds to send one | Close, for lack of activity |
| As many sessions as fit in half of the memory, at 8 MiB plus 89 bytes a record for each, and in three quarters of the limit on open files | Close, for lack of resources |
| Half of those sessions for one address, once three quarters of them are taken | Close, for lack of resources |

## What's proved, and what's only tested
The proofs trust Stet's libraries, and say nothing of timing. What they say of the catalogue holds for any file that the server accepts. They begin at a request that has been decoded, and end at the values that a response is written from and its size in bytes.

So it's only tested that the server accepts a good file and passes it to each connection, that it reads requests and writes the bytes of responses correctly, and that the limits on a request, the timeouts and shutdown work.

### Are confidential locations kept from the public?
**It's proved** that each record in the file gives exactly one object, which has its line's location or previous location if that's marked public, and otherwise doesn't. So two files that differ only in their unmarked locations give the same objects and line numbers, which are all that records, spans and the start-up message are made from. No other code reads a file, and the order of the file's lines doesn't show in the order of the records.

No proof keeps a confidential location out of the other fields, such as a title. The server checks for that as it starts, and just one of those checks is proved: it refuses a public previous location that's the same as any line's confidential location, once both are reduced to their letters and numbers.

**Only tests** cover that reduction and the other checks, with drawn punctuation in many scripts and with every short case against a plain model. It's also only tested that a missing mark counts as not public, that an unmarked previous location never gets a file refused, and that the log shows no location.

### Does a search find the right objects?
**It's proved** that:
- A term finds exactly the objects that have its words in its fields, the previous location included. A word of unspaced text is found exactly where its parts stand side by side and in order in one field, once both have been split.
- Each relation finds exactly the records whose years fit the period, as the table above words it, and none that has no span. Each record has its own object's span, and every span is within the whole range of years, which is how always matches is searched.
- An object has exactly the `earliest_year` and `latest_year` that its line gives. No span runs backwards, begins or ends in a year 0, or is outside the limits.
- A search saves exactly what AND, OR and AND-NOT make of its terms, its periods and the saved sets, and the hit count is the size of that set.
- A search fails only if its database, its set's name or its query is refused, a set that it uses is missing, there's no room for another set, or it's interrupted.

**Only tests** cover:
- reading a query, including the fields, the relation and the period that it asks for
- picking out a field's text and splitting it into words and letters. That decides which spellings are alike, such as katakana at either width, what's an unspaced letter, which marks go with it, and where spaces and punctuation separate
- that every whole word of a field is found, and that English, Hebrew, Arabic and Hindi aren't searched inside their words
- reading a span from a date, that a date which can't be read in full has none and is listed at start-up, and that a line's years outrank its date

### Does a client get every record, within the sizes that it agreed to?
**It's proved** that:
- The agreed sizes are never larger than the client proposed, and they're the ones that the Init response is made from. No message is over the exceptional size, and only the answer to a Present of one record may be over the preferred size.
- A range that starts inside the named set gets that set's records from the position asked for, in order, unless its count is negative or its format isn't supported. The response stops early only when the next wouldn't fit, never before the first, and says to resume at the next.
- A record is replaced by a diagnostic only if it wouldn't fit in that response by itself. It's 16 if a Present of just that record, with the same reference id, would send it, and otherwise 17.

**Only tests** cover the layout of a record's text, and how many records a Search asks for by its set bounds.

### Can one client disturb another?
**It's proved** that a session starts with no result sets and never has more than 256. A request changes only the set that a Search names, and overwrites it only if the client allowed that. The compiler checks that answering a request uses no shared state.

It's also proved that no index, range or conversion in src/ can panic. Some things are still checked at run time: five assumptions that are written as `panic`, two counters, the depth of recursion, and each session's limits on memory and processor time. Any of those ends just that connection, or stops the server from starting.

**Only tests** show that each connection has a session of its own, and that a client is served while others send garbage, stall, stop reading, run heavy queries or take all the sessions they can.

## Working on it
These commands check the proofs, and run all of the tests:

    stet prove --thorough
    stet test --thorough --scripts

A module's tests are beside it, and those in src/scenarios/ run the whole server on a simulated network. Generated sessions are compared with a plain model, and with the same catalogue after its confidential objects have moved. Searches of unspaced text are compared with a model that reads a character at a time. The tests' client has its own BER code, but the server hasn't been tried with anyone else's Z39.50 client.

| In src/ | Job |
|-|-|
| main, talk | Options, and each connection's loop |
| inventory, object | The file, and what of it is public |
| place | Recognizing a confidential location, however it's written |
| catalogue, word_index, words | The records, and finding a term |
| span, dates | Spans of years and how they compare, and reading one from a date |
| run_index | Finding a word of several unspaced letters. Its lemmas are in src/proofs/ |
| record_set | A set of records, its size and its pages. Its lemmas are in src/proofs/ |
| ber, request, response, diagnostic | The wire format |
| rpn, attributes | Reading a query, and what its Bib-1 attributes mean |
| agreement, session, query | Init, result sets and Boolean queries |
| retrieval, batch | Choosing the records that fit in a response |

The scripts in test/ run the built server, which harness.py starts and stops for them.

| In test/ | What it tries |
|-|-|
| load.py | 500,000 records, the largest requests and 100 clients |
| unspaced.py | 500,000 records in Chinese and Japanese |
| periods.py | 500,000 records dated in every form |
| crowding.py | Taking every session from one address |
| example_client.py | The example client, and the searches shown above |
