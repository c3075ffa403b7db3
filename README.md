# Collection catalogue search target

A Z39.50 server for searching a museum's object records. A client agrees on message sizes, searches with AND, OR and AND-NOT, keeps named result sets, and fetches plain-text records in batches. Confidential storage locations are dropped as the file is read, so they can't be shown or searched.

## Running it

    stet build
    tmp/main --listen 127.0.0.1:2100 --catalogue examples/objects.jsonl

Then, in another terminal, find the bowls, and those of them that aren't gold:

    python3 examples/client.py 127.0.0.1:2100 '@attr 1=4 bowl' '@not @set 1 gold'

In another client, choose the database `Default` and the record syntax SUTRS. There's no sign-in and no TLS. The file is read once, so restart the server after changing it. SIGTERM stops it.

## The catalogue file
It's UTF-8, with a JSON object on each line:

    {"title": "Teapot", "maker": "Hester Bateman", "date": "1790", "materials": "silver, pearwood", "location": "Gallery 5", "location_is_public": true}

Only `title` is required. **A location is confidential unless `location_is_public` is `true`.** The server won't start, and says which line is at fault, if:
- a line has any other field, a blank title, or a control character in what would be published
- a record repeats its own confidential location in another field
- the same location is public in one record and confidential in another

It can't recognize a location that's worded differently, or mentioned in another object's title, so keep locations out of the public fields.

A record is sent as a line for each field that it has, such as `Title: Teapot`. Results are in order of title.

## The supported subset
Versions 2 and 3, in BER with definite or indefinite lengths.

| Service | What's supported |
|-|-|
| Init | The options search, present and namedResultSets. Sizes over 1 MiB are lowered to that, and a size under 256 bytes is rejected. |
| Search | Query types 1 and 101, with AND, OR, AND-NOT and result sets as operands. Terms may be general (UTF-8), characterString or numeric. The replace indicator and the small, medium and large set bounds are honored. |
| Present | One range, in SUTRS. The element sets F and B both give the whole record. |
| Close | The client may send it at any time. The server sends it at a shutdown, a timeout or a protocol error. |

Any other service, such as Scan, Sort or Delete, is a protocol error, which ends the session. A query or a record format that isn't supported gets a Bib-1 diagnostic, and the session goes on.

A term matches a record that has all of its words in the chosen field, in any order, whatever their case and accents. A word is a run of letters and digits.

| Bib-1 attribute | Values |
|-|-|
| 1, use | 4 title; 1 or 1003 maker; 30 or 31 date; 1031 materials; 5000 public location; 1016, 1017 or 1035 any field, which is the default |
| 2, relation | 3 equal |
| 3, position | 3 any |
| 4, structure | 2 word, 4 year, 6 word list, and 1 phrase for a single word |
| 5, truncation | 100 none, which is the default; 1 right, which applies to the last word |
| 6, completeness | 1 incomplete subfield |

**Sizes** count every byte of a response. One that stops early has the status partial-2, and its next position says where to resume, which is 0 at the end of the set. A record that's over the preferred size is replaced by diagnostic 16, and can be fetched by a Present of just that record. One that's over the exceptional size too gets diagnostic 17.

| Limit | Beyond it |
|-|-|
| 256 result sets in a session | Diagnostic 112, though a set can still be replaced |
| 128 bytes in a set's name | Diagnostic 128 |
| 100 operators and 256 words in a query | Diagnostics 6 and 5 |
| 64 KiB in a request, and 64 bytes in its reference id | Close, for a protocol error |
| 15 minutes between requests, and 30 seconds to send one | Close, for lack of activity |
| As many sessions as fit in half of the memory, at 8 MiB plus 89 bytes a record for each | Close, for lack of resources |
| Half of those sessions for one address, once three quarters of them are taken | Close, for lack of resources |

## What's proved, and what's only tested
Proved:
- The objects that are taken from the file's entries are the same wherever the confidential ones are kept, and no other code reads a file. Parsing the entries, the checks above and the order of results are only tested.
- The agreed sizes are never larger than the client proposed. No response to a Search or a Present is over the preferred size, except that a Present of one record may reach the exceptional size.
- Of the records chosen for a response, it takes the first ones in order, stops only when the next wouldn't fit, always takes at least one, and says to resume at the next. A record is replaced by a diagnostic only if it wouldn't fit by itself. Choosing those records from the result set, and which diagnostic is given, are only tested.
- A search that succeeds saves exactly what AND, OR and AND-NOT make of its terms' matches and the saved sets. Finding a term's matches, and counting the hits, are only tested.
- A session starts with no result sets and never has more than 256. A request changes only the set that a Search names, and overwrites it only if the client allowed that.

Only tested: reading requests, the bytes of responses apart from their sizes, timeouts, shutdown, and that sessions don't see each other's sets. Generated sessions are compared with a plain model, and with the same catalogue after its confidential objects have moved. test/run.py runs the built server with 500,000 records and 100 clients. It hasn't been tried with anyone else's Z39.50 client.

## The source
| In src/ | Job |
|-|-|
| main, talk | Options, and each connection's loop |
| inventory, object | The file, and what of it is public |
| catalogue, word_index, words | The records, and finding a term |
| record_set | A set of records, its size and its pages. Its lemmas are in proofs/ |
| ber, request, rpn, response, diagnostic | The wire format |
| agreement, session, query | Init, result sets and Boolean queries |
| retrieval, batch | Choosing the records that fit in a response |
