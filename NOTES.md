# Notes

## Open questions about the spec
None.

## Rules that must always hold
1. What I uploaded is never lost or altered, and nobody can upload in my name.
2. The order in which captures were uploaded never changes the history.
3. A date between two differing captures is uncertain, and I'm offered both. I'm offered whatever
   was captured on the date that I ask about, and never told that an address held something on a
   date when a capture of that date says otherwise.
4. Outside conflicts, content that changes and later returns forms separate periods, and an unbroken
   run of identical captures forms one.
5. However often one volunteer captures the same thing, and under whatever names, they're one
   witness.
6. Only a moderator can discount a capture or restore it, in their own name, and a discounted
   capture supports no answer.
7. If my capture clashes with one of the same second or later, mine is shown in a conflict. Every
   conflict has two captures that clash, whatever order they were uploaded in.
8. A key that I send under the name `api_key`, `api-key`, `apikey`, `access_token` or
   `authorization` is never saved or shown.
9. The list of changes agrees with the histories. Every change that passes my filters is listed
   once, or with `latest` each address's latest, and nothing else is.
10. A change that may have happened in my window is never left out for its dates, and is never
    called certain if it may have happened outside it.
11. Only I can change my name.
12. Once I've changed my name, no reply calls me by the old one.
13. When the shelf accepts my upload, it has my bytes whole, and no upload ever spoils a sound file.
    Only a repeat under an idempotency key may be answered without mending a damaged copy.
14. `/history`, `/dataset` and `/changes` show the same moves, whatever the order of uploads.

## Other rules
- An address is normalized by lowering its scheme and host, dropping a default port, a fragment that
  doesn't begin with `/` or `!`, `.` and `..` segments and the parameters `utm_*`, `fbclid` and
  `gclid`, spelling its escapes one way, and sorting its parameters by name. In a fragment that's
  kept, only the escapes change. http and https, `www.`, a trailing slash and the path's case still
  make different addresses.
- An address is refused if it has a login, is over 2,048 bytes as given or once normalized, or has
  a host that isn't ASCII. Such a host can be sent in its `xn--` form.
- A capture or an absence gets 400 `has_key` if its address has a query parameter with one of rule
  8's names, in any case, however it's escaped, and with or without a value. So does one that has
  such a name and a value after any `#`, `;`, `?` or `&`. The message names the parameter, and never
  its value. Captures that were saved with a key stay readable.
- A time needs an offset, is kept to the second, and may be up to 5 minutes ahead of the server's.
  A `fetched_at` before 1990-01-01T00:00:00Z gets 400 `bad_request`. Earlier ones that are already
  saved still count, and readers may ask about any date.
- A date is Taiwan's (UTC+8) whole day. If its captures agree and are in no conflict, it's confirmed,
  even when the next day's differ and the change may have come that evening.
- Two captures that count *clash* if their contents differ, and they're of the same second, or by
  different volunteers and at most 300 seconds apart. An absence is a content too.
- A conflict begins at the earliest capture that clashes, and takes in every capture from that
  second to 300 seconds later, both included. The captures after those are judged as though there
  were no earlier ones, so conflicts don't chain. A conflict runs from its first capture to its
  last, and has a version for each content. Neighbors over just the same contents are one period.
- A date or time is `conflicting` if it has captures and they all lie in one conflict period, or if
  it's after a final conflict. One inside a conflict period that has no capture of its own is
  `uncertain`, and that period is offered.
- Discounting takes a capture out of every history, but the capture and its file stay public.
- `/addresses` and `/changes` normalize `prefix` as an address, so it has to have the whole host.
- A route that takes an address or a prefix refuses a query parameter that it doesn't know.
- A change is the beginning of a period. It's in a window if its `first_seen` is at or after the
  start, and its `began_after` is before the end. It's `certain` if `began_after` is at or after the
  start, and `first_seen` at or before the end. An address's first period is in a window, and
  certain, just if its `first_seen` is in it.
- A page of changes goes on from the time and address of the last one listed, even if that change
  has gone since. So a change that keeps its place is listed exactly once. `latest` and
  `change_count` take in every page.
- `/changes` refuses a parameter that's empty, even `from` or `prefix`, which other lists ignore.
- Anyone may join, at 600 accounts an hour from one IP address, and nobody can be banned.
  A change of name counts as one of those 600.
- An account can't be deleted.
- A name that's given up is free at once. Whoever takes it gets none of the earlier holder's
  captures, rulings or role, and the earlier holder can't change back meanwhile.
- A report that's sent again after a change of name is the same capture, and stays discounted if it
  was. The same report from the next holder of the name is another capture.
- A change of name doesn't rewrite what people typed, such as a ruling's reason. A request that was
  already under way may still be answered with the old name.
- A write that's repeated under its `idempotency-key` shows today's names. If it's an upload whose
  capture names someone who has changed theirs, it gets 200 and the capture as it is now, in place
  of the first reply. A `/rename` that's repeated under a key of 16 bytes or more gets 409
  `already_done` while that name stands, and is otherwise done again.
- A version has moves only if there's a next period, and that lacks its file. They're the other
  addresses that were captured with the file during its *time away*, which goes by its own captures,
  even inside a conflict. Take its last capture in the period, and the next later second at which
  that address was captured. If that second has only absences, the time away starts just after the
  file's last capture, and otherwise at that second. It ends just before the file's next capture
  there, if any. An empty file never moves. Its new addresses are listed by when it was first seen
  at each, and then by address.
- Where a list inside a period is cut to 20, it keeps the best witnessed versions (and then goes by
  digest), the first witnesses by name, and the 10 sightings on each side of the date's start, or
  more on one side if the other has fewer.
- Names that differ only in case are one name. A name may look like an email address, but it's public
  like any other, and nothing shows that the address is its member's.
- A file may have 1 GiB. A volunteer may keep 100,000 captures and 20 GiB of files, and neither is
  ever reset. A file counts only against whoever uploaded it first, even if another mends it. An
  upload past the 20 GiB gets 403 `over_quota`.
- Each upload of a file changes its `etag`, so a download that's resumed after one starts again.
- A read of `/history` or `/dataset` is costly if the address has over 5,000 captures, or its files
  have that many anywhere. Two of those run at once, and the others wait. One gets 503 `busy` if it
  has waited 20 s, or if 100 are already under way.
- Every read of `/changes` waits in a line of its own, with the same limits, and one runs at a time.
  A read of `/addresses` joins that line if its prefix has a query, and the addresses that are the
  same up to the query have over 500 captures.
- A read of a history may use 2 GiB, which is enough for an address with a million captures. Past
  that it may get 507. A read of `/changes` has the same limit.
