# Notes

## Open questions about the spec
- **What counts toward a negotiated size?** The standard counts only the records, and not the bytes
  around them. The spec says that *responses* respect the sizes, so here every byte of a response
  counts. That's safe for a client that reads it either way, but a record within a few dozen bytes
  of a limit gets a diagnostic, where another server might send it.
- **Which locations are confidential?** The spec doesn't say. Here every location is, unless its
  record says that it's public.
- **May a client learn that an object has a confidential location?** Here it may not, since that
  would mark out what's worth stealing. Such an object looks like one with no location.
- **What if a public field mentions a confidential location?** The file is refused if a record names
  its own in full, or if another record publishes the same location. Anything less is served: the
  title "Ring (Vault 3)" on a ring in "Vault 3, shelf 12", or when "Vault 3" is confidential, another
  object's title "Key to Vault 3" or public location "Vault 3, shelf 2". A stricter check would let a
  location such as "Store" rule out ordinary titles.
- **Should a file be able to overrule that check?** Here it can't, so an innocent match keeps the
  server from starting until it's reworded: a silver ring in a store called "Silver", or a public
  "Floor 1" beside a confidential "Floor -1".
- **Should a search look inside Chinese, Japanese or Thai text?** Here a word runs to the next space
  or punctuation, so `北斎` finds nothing in "葛飾北斎", with no diagnostic. Looking inside would need
  an index of characters and their positions.
- **Should unsupported services end the session?** Here they do, and its result sets are lost. That
  includes Delete, so a session with 256 sets can only reuse their names.
- **Who counts as one client, when the server is nearly full?** Here it's an address, even on a
  private network, so that one machine can't take every session. Researchers who all come through
  one proxy can then use only three quarters of the sessions.

## Rules that must always hold
1. Nobody can learn a confidential location: not from a record, a hit count or the order of results.
2. No response is larger than the size that I agreed to.
3. I get as many whole records as fit, and if I resume where I'm told, I miss none and get none twice.
4. A record that's too big to send gets a diagnostic in its place, and never blocks those after it.
5. A search finds exactly the objects that my query describes, or else says why it can't.
6. My result sets are mine alone, and a search changes only the one that it names.
7. Nothing that one client sends stops the server from serving the others.

## Other rules
- A search that fails drops any old set of its name, as the standard says, unless it was the name
  that was refused or the replace indicator was off. A query may use the set that it replaces.
- A Present that runs past the end of a set gets the records up to the end. One that starts outside
  the set, or has a negative count, gets diagnostic 13.
- Diagnostics 16 and 17 go by a Present with the same reference id. So with a shorter id, a record
  that got 17 by a few bytes may still fit.
- A preferred size that's over the exceptional size is lowered to it.
- A rejected Init gives the least sizes that are accepted, and the connection is then closed.
- A version 3 client that didn't propose named result sets may only use the name `default`. A
  version 2 client may use any. Sets' names are case-sensitive, and the database's name isn't.
- A request before Init, a second Init, or a service that the client didn't propose is a protocol
  error. Version 2 has no Close, but its clients are sent one too before they're disconnected.
- A Search whose records are asked for in an unsupported form still succeeds and saves its set.
- A date is text, so `1720` finds "c. 1720", but no search compares dates or looks inside a range.
- When the file is checked for a confidential location, case, accents and punctuation are ignored.
  In a script that has case, the location has to be whole words, so "Store" isn't in "Restored". In
  any other, such as Chinese or Arabic, it counts even in the middle of a word.
- A mark that's part of the spelling isn't an accent, so `й` doesn't find `и`, nor `ガ` `カ`, and the
  vowel signs of Hindi or Thai have to match.
- `Ⅷ` is the same word as `VIII`. A numeral such as `½` or `²` is a word by itself, so `1/2` doesn't
  find `½`.
- A term with no letters or numerals gets diagnostic 125.
- A bit string that's split into segments, or an integer of over 8 bytes, is a protocol error, though
  BER allows both.
- Authentication and other optional fields that the server doesn't use are ignored.
