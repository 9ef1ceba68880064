# Notes

## Open questions about the spec
- **What about a key that isn't strictly a query parameter?** A capture shows its address as it was
  given, so `#access_token=…` or `?year=115;api_key=…` would publish a key too. Rule 8 rules that
  out, so one of the five names is also refused after any `#`, `;`, `?` or `&`, if it has a value.
  A plain `#authorization` is accepted. The alternative is to accept these, and publish them.

## Rules that must always hold
1. What I uploaded is never lost or altered, and nobody can upload in my name.
2. The order in which captures were uploaded never changes the history.
3. A date between two differing captures is uncertain, and I'm offered both. I'm offered whatever
   was captured on the date that I ask about, and never told that an address held something on a
   date when a capture of that date says otherwise.
4. Outside conflicts, content that changes and later returns forms separate periods, and an unbroken
   run of identical captures forms one.
5. However often one volunteer captures the same thing, they're one witness.
6. Only a moderator can discount a capture or restore it, in their own name, and a discounted
   capture supports no answer.
7. If my capture clashes with one of the same second or later, mine is shown in a conflict. Every
   conflict has two captures that clash, whatever order they were uploaded in.
8. A key that I send under the name `api_key`, `api-key`, `apikey`, `access_token` or
   `authorization` is never saved or shown.

## Other rules
- An address is normalized by lowering its scheme and host, dropping a default port, a fragment,
  `.` and `..` segments and the parameters `utm_*`, `fbclid` and `gclid`, spelling its escapes one
  way, and sorting its parameters by name. http and https, `www.`, a trailing slash and the path's
  case still make different addresses.
- An address is refused if it has a login, is over 2,048 bytes as given or once normalized, or has
  a host that isn't ASCII. Such a host can be sent in its `xn--` form.
- A capture or an absence gets 400 `has_key` if its address has a query parameter with one of rule
  8's names, in any case, however it's escaped, and with or without a value. The message names the
  parameter, and never its value. Captures that were saved with a key stay readable.
- A time needs an offset, is kept to the second, and may be up to 5 minutes ahead of the server's.
- A date is Taiwan's (UTC+8) whole day. If its captures agree and are in no conflict, it's confirmed,
  even when the next day's differ and the change may have come that evening.
- Two captures that count *clash* if their contents differ, and they're of the same second, or by
  different volunteers and at most 300 seconds apart. An absence is a content too.
- A conflict begins at the earliest capture that clashes, and takes in every capture from that
  second to 300 seconds later, both included. The captures after those are judged as though there
  were no earlier ones, so conflicts don't chain. A conflict runs from its first capture to its
  last, and has a version for each content. Neighbors over just the same contents are one period.
- A date or time is `conflicting` if it has captures and they all lie in one conflict period, or if
  it's after a final conflict. One inside a conflict period that has no capture of its own is
  `uncertain`, and that period is offered.
- Discounting takes a capture out of every history, but the capture and its file stay public.
- `/addresses` normalizes its `prefix` as an address, so it has to have the whole host.
- A route that takes an address refuses a query parameter that it doesn't know.
- Anyone may join, at 600 accounts an hour from one IP address, and nobody can be banned.
- An account can't be renamed or deleted, since its name stays on its captures.
- A file has moved if its address was next captured without it, and another address was captured
  with it before it came back. That sighting has to be later than the file's last one at the old
  address, or, if another file replaced it, no earlier than the replacement's first. An empty file
  never moves. Its new addresses are listed by when it was first seen at each, and then by address.
- Where a list inside a period is cut to 20, it keeps the best witnessed versions (and then goes by
  digest), the first witnesses by name, and the 10 sightings on each side of the date's start, or
  more on one side if the other has fewer.
- Names that differ only in case are one name. A name may look like an email address, but it's public
  like any other, and nothing shows that the address is its member's.
- A file may have 1 GiB. A volunteer may keep 100,000 captures and 20 GiB of files, and neither is
  ever reset. A file counts only against whoever uploaded it first. An upload past the 20 GiB gets
  403 `over_quota`.
- A read of `/history` or `/dataset` is costly if the address has over 5,000 captures, or its files
  have that many anywhere. Two of those run at once, and the others wait. One gets 503 `busy` if it
  has waited 20 s, or if 100 are already under way.
- A read of a history may use 2 GiB, which is enough for an address with a million captures. Past
  that it may get 507.
