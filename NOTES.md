# Notes

## Rules that must always hold
1. Nobody can learn a location, present or previous, that isn't marked public. It influences no record,
   span, hit count or order of results, not even by one character. Nor does it change what the server
   says as it starts, unless the file is refused for giving a confidential location away.
2. No change to the punctuation or spaces of a confidential location, except between two digits, gets
   it past a start-up check.
3. No response is larger than the size that the client agreed to.
4. A client gets as many whole records as fit. If it resumes where it's told, it misses none and gets
   none twice.
5. A record that's too big to send gets a diagnostic in its place, and never blocks those after it.
6. A search finds exactly the objects that its query describes, or else says why it can't. That holds
   for the words of every field, `Previously` included, and for periods, which never find an object
   that has no span.
7. A search finds a word in Chinese, Japanese, Korean or Thai text wherever its characters stand
   together in order, and nowhere else. That loses no match of a whole word. Where neither the term nor
   the record has an unspaced letter, only whole words match, or their beginnings if it's truncated.
8. A search finds the same objects whether its katakana, or theirs, are half-width or full-width.
9. A date that can't be read in full is never guessed at.
10. A session's result sets are its alone, and a search changes only the one that it names.
11. Nothing that one client sends stops the server from serving the others.

## Other rules
These are the ones that neither SPEC.md nor README.md gives.

### The catalogue file
- An object with a confidential location looks like one with no location.
- A partial mention of a confidential location is served, and so is a mention in another object's
  fields, so README.md has to warn of both.
- A file can't overrule the check for a confidential location. An innocent match keeps the server from
  starting until it's reworded, as with a silver ring in a store called "Silver", or the year 1615 in
  the `Years` line of an object in a box called "1615".
- A confidential location in a script that has no case, such as Chinese or Arabic, is recognized even
  in the middle of a word. Punctuation or a space inside a letter, as before its mark, is ignored too.
- In a location, a digit is a decimal one of any script, so "Room I-II" is "Room III".
- A year can't be `null`, or be written as `14.0`.

### Words
- The unspaced letters include Bopomofo, `ー`, `々` and `〇`. The digits of Thai, Lao, Khmer and Burmese
  aren't letters, so a number in them is matched whole.
- The spaces that don't count beside an unspaced letter are Unicode's and the zero-width space. A joiner
  such as U+200D or U+2060 separates. A space between such a letter and its mark doesn't count, but a
  word may end there, unless it's a kana's voicing mark.
- A mark that's part of the spelling isn't an accent, so `й` doesn't find `и`, nor `ガ` `カ`, and the
  vowel signs of Hindi or Thai have to match.
- A voicing mark is only an accent if Unicode has no letter for it and its kana, so `セ` finds `セ゚` and
  `ｾﾟ`. The spacing signs U+309B and U+309C are punctuation, so `ガラス` doesn't find `カ゛ラス`.
- `Ⅷ` is the same word as `VIII`. A numeral such as `½` or `²` is a word by itself, so `1/2` doesn't
  find `½`.
- In a search of words, a term with no letters or numerals gets diagnostic 125, whatever else is wrong
  with its attributes.

### Dates and periods
- A lone number is digits alone. `79年` has no span, since a short year with `年` is often a reign's.
- A number can't begin with 0 unless it has four digits, so `AD 05` has no span. One that has four
  needs no era, so `c. 0079` is 74 to 84.
- An era in either part of a range lets both have short years, so `30 BC-14` ends in AD 14.
- The first part of a range doesn't lend its era to the second, so `480 BC-450` ends in AD 450.
- Where a range's last two digits could be a year or a shortened one, and only one reading runs
  forwards, that one is taken, as in `3000-30 BC` or `1715-25 AD`.
- Any fourth year has a 29 February, since a date may be Julian.
- A range of two days has no span if it runs backwards, even within one year.
- Any of Unicode's spaces is a space, and U+2010 and U+2011 are hyphens. No space is needed beside a
  number, as in `c1720` or `500BC`.
- A date that's only spaces counts as no date. If every date has a span, start-up doesn't mention them.
- A period search's attributes are checked before its term, so a truncated `Edo` gets 123. A term that
  isn't UTF-8 gets 126, and one of an unsupported type 229, but always matches takes both.
- Only a numeric term can be negative. The text `-475` isn't a period.

### Records
- Titles are ordered as the file spells them, but for case and accents, so `ｶﾞﾗｽ` comes after `パン`,
  and `ʿAlam` after `Zebra`.
- A span of one year is shown as `Years: 1720 to 1720`.
- A Present that runs past the end of a set gets the records up to the end. One that starts outside
  the set, or has a negative count, gets diagnostic 13.
- The standard counts only the records toward a size, and this server counts the reference id and all
  the rest. So a record within a few dozen bytes of a limit gets a diagnostic that it might not elsewhere.
- Diagnostics 16 and 17 go by a Present with the same reference id. So with a shorter id, a record
  that got 17 by a few bytes may still fit.

### Sessions and result sets
- A preferred size that's over the exceptional size is lowered to it.
- A rejected Init gives the least sizes that are accepted, and the connection is then closed.
- Authentication and other optional fields that the server doesn't use are ignored.
- A request before Init, a second Init, or a service that the client didn't propose is a protocol
  error. Version 2 has no Close, but its clients are sent one too before they're disconnected.
- A bit string that's split into segments, or an integer of over 8 bytes, is a protocol error that
  ends the session, though BER allows both.
- One address is one client, even if it's a proxy.
- A version 3 client that didn't propose named result sets may only use the name `default`. A
  version 2 client may use any. Sets' names are case-sensitive, and the database's name isn't.
- A search that fails drops any old set of its name, as the standard says, unless it was the name
  that was refused or the replace indicator was off. A query may use the set that it replaces.
- A Search whose records are asked for in an unsupported form still succeeds and saves its set.
