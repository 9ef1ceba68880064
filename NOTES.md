# Notes

## Open questions about the spec
- **How close in time do two differing captures have to be to conflict?** The same second. Any
  further apart, they're a change, and the time between them is uncertain.
- **Whose day is "a date"?** Taiwan's (UTC+8), and the whole of it. If the captures of that day
  differ, the day is uncertain and all of them are offered. If they agree, it's confirmed, even when
  the next day's differ and the change may have come that evening.
- **Does discounting take a file down?** No. It takes the capture out of every history, but the
  capture and its bytes stay public. Anyone may join and upload, so an owner who has to remove
  unlawful files needs a takedown, which the spec doesn't describe.
- **Who may join?** Anyone, at 600 accounts an hour from one IP address, and nobody can be banned.
  So one person can be many witnesses, or take a name that looks like another's, such as "ann" with
  a Cyrillic "а". Each account can fill 0.5 GB of memory and 20 GiB of disk for good, and a full
  server takes no more uploads. Moderators discount one capture at a time. The alternative is to
  join by invitation, with a way to ban a volunteer and discount all of their captures.
- **What about an API key in an address?** It's published with the rest, for good, and volunteers
  who use different keys get separate histories. The alternative is to drop or refuse parameters
  such as `api_key`, which takes a list of the agencies' names for them.
- **Are 100,000 captures enough for a volunteer?** That's the limit, and it's never reset. A bot
  that fetches 12 datasets every hour reaches it in under a year. The alternative is a higher limit
  for volunteers whom the admin trusts.

## Rules that must always hold
1. What I uploaded is never lost or altered, and nobody can upload in my name.
2. The order in which captures were uploaded never changes the history.
3. A date between two differing captures is uncertain, and I'm offered both. I'm never told that
   an address held something on a date when a capture of that date says otherwise.
4. Content that changes and later returns forms separate periods, and an unbroken run of identical
   captures forms one.
5. However often one volunteer captures the same thing, they're one witness.
6. Only a moderator can discount a capture or restore it, in their own name, and a discounted
   capture supports no answer.

## Other rules
- An address is normalized by lowering its scheme and host, dropping a default port, a fragment,
  `.` and `..` segments and the parameters `utm_*`, `fbclid` and `gclid`, spelling its escapes one
  way, and sorting its parameters by name. http and https, `www.`, a trailing slash and the path's
  case still make different addresses.
- An address is refused if it has a login, is over 2,048 bytes as given or once normalized, or has
  a host that isn't ASCII. Such a host can be sent in its `xn--` form.
- A time needs an offset, is kept to the second, and may be up to 5 minutes ahead of the server's.
- A date in a gap between two conflicts is uncertain, even if both are over the same files. They're
  then one period, and that's what is offered.
- `/addresses` normalizes its `prefix` as an address, so it has to have the whole host.
- A route that takes an address refuses a query parameter that it doesn't know.
- An account can't be renamed or deleted, since its name stays on its captures.
- A file has moved if its address was next captured without it, and another address was captured
  with it before it came back. That sighting has to be later than the file's last one at the old
  address, or, if another file replaced it, no earlier than the replacement's first. An empty file
  never moves. Its new addresses are listed by when it was first seen at each, and then by address.
- Where a list inside a period is cut to 20, it keeps the best witnessed versions (and then goes by
  digest), the first witnesses by name, and the 10 sightings on each side of the date's start, or
  more on one side if the other has fewer.
- Names that differ only in case are one name. A name may look like an email address, but it's public
  like any other, and nothing shows that the address is its member's.
- A file may have 1 GiB. A volunteer may keep 100,000 captures and 20 GiB of files. A file counts
  only against whoever uploaded it first. An upload past the 20 GiB gets 403 `over_quota`.
- A read of `/history` or `/dataset` is costly if the address has over 5,000 captures, or its files
  have that many anywhere. Two of those run at once, and the others wait. One gets 503 `busy` if it
  has waited 20 s, or if 100 are already under way.
- A read of a history may use 2 GiB, which is enough for an address with a million captures. Past
  that it may get 507.
