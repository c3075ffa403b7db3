# Notes

## Open questions
- Is `79年` a lone number, as `79` is? It's taken not to be, so it has no span and start-up lists it,
  since a short year with `年` is often a reign's, as in `昭和30年`.
- Is rule 14 only about what `previous_location` changes? It's taken to be, so the rules for short
  years, kana and apostrophes apply to a file that has no such field too.

## Rules that must always hold
1. Nobody can learn a confidential location: not from a record, a hit count or the order of results.
   It influences no match, not even by one character.
2. No response is larger than the size that I agreed to.
3. I get as many whole records as fit, and if I resume where I'm told, I miss none and get none twice.
4. A record that's too big to send gets a diagnostic in its place, and never blocks those after it.
5. A search finds exactly the objects that my query describes, or else says why it can't.
6. My result sets are mine alone, and a search changes only the one that it names.
7. Nothing that one client sends stops the server from serving the others.
8. A search finds a word in Chinese, Japanese, Korean or Thai text wherever its characters stand
   together in order, and nowhere else.
9. Looking inside such text loses no match of a whole word. A term with no unspaced letter matches
   only whole words, or their beginnings if it's truncated, in a record that has none.
10. A search by period finds exactly the objects whose years fit it, and never one with no span.
11. A date that can't be read in full is never guessed at.
12. A confidential location influences no span, and nothing that the server says as it starts, unless
    the file is refused for giving that location away.
13. A search with use 5001 finds exactly the objects whose `Previously` line has the term's words.
14. A file with no `previous_location` gives the same records and matches as it did before that field.
15. A previous location that isn't marked public changes nothing that I can see: no record, hit count
    or order.
16. No change to the punctuation or spaces of a confidential location, except between two digits, gets
    it past a start-up check.
17. A search finds the same objects whether its katakana, or theirs, are half-width or full-width.

## Other rules
- Every byte of a response counts toward a size, the reference id too. The standard counts only the
  records, so one within a few dozen bytes of a limit gets a diagnostic that it might not elsewhere.
- A location is confidential unless it's marked public, and its object looks like one with no
  location. So it still shows a previous location that's marked public.
- A partial mention of a confidential location is served, such as the title "Ring (Vault 3)" on a
  ring in "Vault 3, shelf 12". So is a mention in another object's fields. README.md has to warn of
  both.
- A file can't overrule the check for a confidential location. An innocent match, such as a silver
  ring in a store called "Silver", keeps the server from starting until it's reworded.
- An unsupported service, Delete included, ends the session, and its result sets are lost.
- One address is one client, even if it's a proxy.
- A letter is *unspaced* if it's Chinese, Japanese (with `ー`, `々` and `〇`), Korean, Thai, Lao, Khmer
  or Burmese. A letter and its marks count as one. A word of a field may begin and end on either
  side of one, and spaces beside one don't count, though punctuation still separates.
- The spaces that don't count are Unicode's and the zero-width space. A joiner such as U+200D or
  U+2060 separates. A space between a letter and its mark doesn't count, but a word may end there,
  unless it's a kana's voicing mark.
- Bopomofo is unspaced. The digits of Thai, Lao, Khmer and Burmese aren't letters, so a number in them
  is matched whole.
- A voicing mark is only an accent if Unicode has no letter for it and its kana, so `セ` finds `セ゚` and
  `ｾﾟ`. The spacing signs U+309B and U+309C are punctuation, so `ガラス` doesn't find `カ゛ラス`.
- Titles are ordered as the file spells them, but for case and accents, so `ｶﾞﾗｽ` comes after `パン`,
  and `ʿAlam` after `Zebra`.
- A search that fails drops any old set of its name, as the standard says, unless it was the name
  that was refused or the replace indicator was off. A query may use the set that it replaces.
- A Present that runs past the end of a set gets the records up to the end. One that starts outside
  the set, or has a negative count, gets diagnostic 13.
- Diagnostics 16 and 17 go by a Present with the same reference id. So with a shorter id, a record
  that got 17 by a few bytes may still fit.
- A preferred size that's over the exceptional size is lowered to it.
- A rejected Init gives the least sizes that are accepted, and the connection is then closed.
- A version 3 client that didn't propose named result sets may only use the name `default`. A
  version 2 client may use any. Sets' names are case-sensitive, and the database's name isn't.
- A request before Init, a second Init, or a service that the client didn't propose is a protocol
  error. Version 2 has no Close, but its clients are sent one too before they're disconnected.
- A Search whose records are asked for in an unsupported form still succeeds and saves its set.
- A search with no relation is an equal one, so with use 30 or 31 and structure 4 it's by period.
- A period search's attributes are checked before its term, so a truncated `Edo` gets 123. A term that
  isn't UTF-8 gets 126, and one of an unsupported type 229, but always matches takes both.
- Only a numeric term can be negative. The text `-475` isn't a period.
- A year in the file can't be `null`, or be written as `14.0`.
- A record is refused if its `Years` line repeats its confidential location, as with the year 1615 and
  a box called "1615".
- `1750-25 BC` could end in 1725 BC or 25 BC, so it has no span. Where only one reading runs forwards,
  as in `3000-30 BC` or `1715-25 AD`, that one is taken.
- A span of one year is shown as `Years: 1720 to 1720`.
- A date that's only spaces counts as no date. If every date has a span, start-up doesn't mention them.
- In a date, any of Unicode's spaces is a space, and U+2010 and U+2011 are hyphens. No space is needed
  beside a number, as in `c1720` or `500BC`.
- A number can't begin with 0 unless it has four digits, so `AD 05` has no span. One that has four
  needs no era, so `c. 0079` is 74 to 84.
- An era in either part of a range lets both have short years, so `30 BC-14` ends in AD 14.
- A day has to exist, but any fourth year has a 29 February, since a date may be Julian. A range of two
  days can run backwards within one year.
- The first part of a range doesn't lend its era to the second, so `480 BC-450` ends in AD 450.
- When the file is checked for a confidential location, one in a script that has no case, such as
  Chinese or Arabic, counts even in the middle of a word. Punctuation or a space
  inside a letter, as before its mark, is ignored too. A digit is a decimal one of any script, so
  "Room I-II" is "Room III".
- A mark that's part of the spelling isn't an accent, so `й` doesn't find `и`, nor `ガ` `カ`, and the
  vowel signs of Hindi or Thai have to match.
- `Ⅷ` is the same word as `VIII`. A numeral such as `½` or `²` is a word by itself, so `1/2` doesn't
  find `½`.
- In a search of words, a term with no letters or numerals gets diagnostic 125, whatever else is wrong
  with its attributes.
- A bit string that's split into segments, or an integer of over 8 bytes, is a protocol error that
  ends the session, though BER allows both.
- Authentication and other optional fields that the server doesn't use are ignored.
