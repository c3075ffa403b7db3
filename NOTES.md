# Notes

## Open questions about the spec
- **What counts toward a negotiated size?** The standard counts only the records, and not the bytes
  around them. The spec says that *responses* respect the sizes, so here every byte of a response
  counts. That's safe for a client that reads it either way, but a record within a few dozen bytes
  of a limit gets a diagnostic, where another server might send it.
- **Which locations are confidential?** The spec doesn't say. Here every location is, unless its
  record says that it's public.
- **May a client learn that an object has a confidential location?** Here it may not, since that
  would mark out what's worth stealing. Such an object looks like one with no location.

## Rules that must always hold
1. Nobody can learn a confidential location: not from a record, a hit count or the order of results.
2. No response is larger than the size that I agreed to.
3. I get as many whole records as fit, and if I resume where I'm told, I miss none and get none twice.
4. A record that's too big to send gets a diagnostic in its place, and never blocks those after it.
5. A search finds exactly the objects that my query describes, or else says why it can't.
6. My result sets are mine alone, and a search changes only the one that it names.
7. Nothing that one client sends stops the server from serving the others.
