# Notes

## Open questions about the spec
None.

## Rules that must always hold
1. What I uploaded is never lost or altered. When the shelf accepts my upload, it has my bytes whole,
   and no upload ever spoils a sound file. Only a repeat under an idempotency key may be answered
   without mending a damaged copy.
2. Nobody else can upload in my name, or change it.
3. A date between two differing captures is uncertain, and I'm offered both. I'm offered whatever
   was captured on the date that I ask about, and never told that an address held something on a
   date when a capture of that date says otherwise. But a period that's offered lists only 20 of its
   versions, and just counts the rest.
4. Outside conflicts, content that changes and later returns forms separate periods, and an unbroken
   run of identical captures forms one.
5. However often one volunteer captures the same thing, and under whatever names, they're one
   witness.
6. Only a moderator can discount a capture or restore it, in their own name, and a discounted
   capture supports no answer.
7. If my capture clashes with one of the same second or later, mine is in a conflict, and every
   conflict has two captures that clash. But its period lists only 20 versions, which may leave out
   mine.
8. A key that I send under the name `api_key`, `api-key`, `apikey`, `access_token` or
   `authorization` is never saved or shown.
9. `/history`, `/dataset` and `/changes` agree on periods and moves. Every change that passes my
   filters is listed once, or with `latest` each address's latest, and nothing else is.
10. A change that may have happened in my window is never left out for its dates, and is never
    called certain if it may have happened outside it.
11. The order in which captures were uploaded never changes a history, its conflicts or its moves.
12. Once I've changed my name, no reply calls me by the old one.
13. No route can take a volunteer past a quota, or save a new file that doesn't count against them.

## Other rules
Addresses and times:
- An address is normalized by lowering its scheme and host, dropping a default port, `.` and `..`
  segments and the parameters `utm_*`, `fbclid` and `gclid`, spelling its escapes one way, and
  sorting its parameters by name. http and https, `www.`, a trailing slash and the path's case still
  make different addresses.
- An address is refused if it has a login, is over 2,048 bytes as given or once normalized, or has
  a host that isn't ASCII. Such a host can be sent in its `xn--` form.
- A key's name is found in any case, however it's escaped. It's refused in the query with or without
  a value, and with a value after any `#`, `;`, `?` or `&`. The message names the parameter, and
  never its value. Captures that an earlier build saved with a key can be read.
- A route that takes an address or a prefix refuses a query parameter that it doesn't know.
- An empty `from` or `prefix` is ignored, except by `/changes`.
- A time needs an offset, and is kept to the second. A `fetched_at` may be up to 5 minutes ahead of
  the server's clock. Readers may ask about any date, and captures that an earlier build saved with
  a time before 1990 count.
- If a day's captures agree and are in no conflict, it's confirmed, even when the next day's differ
  and the change may have come that evening.

What readers are shown:
- A version has moves only if there's a next period, and that lacks its file. They're the other
  addresses that were captured with the file during its *time away*, which goes by its own captures,
  even inside a conflict. Take its last capture in the period, and the next later second at which
  that address was captured. If that second has only absences, the time away starts just after the
  file's last capture, and otherwise at that second. It ends just before the file's next capture
  there, if any. An empty file never moves. Its new addresses are listed by when it was first seen
  at each, and then by address.
- Where a list inside a period is cut to 20, it keeps the best witnessed versions (and then goes by
  digest), the first witnesses by name, and the 10 sightings on each side of the date's start, or
  more on one side if the other has fewer.
- A change is in a window if its `first_seen` is at or after the start, and its `began_after` is
  before the end. It's `certain` if `began_after` is at or after the start, and `first_seen` at or
  before the end.
- A page of changes goes on from the time and address of the last one listed, even if that change
  has gone since. So a change that keeps its place is listed exactly once. `latest` takes in every
  page.
- A discounted capture's file stays public.
- Each upload of a file changes its `etag`, so a download that's resumed after one starts again.

Members:
- One IP address may make 600 accounts an hour, and a change of name counts as one. Nobody can be
  banned, and an account can't be deleted.
- Names that differ only in case are one name. A name may look like an email address, but it's public
  like any other, and nothing shows that the address is its member's.
- A report that's sent again after a change of name is the same capture, and stays discounted if it
  was. The same report from the next holder of the name is another capture.
- A change of name doesn't rewrite what people typed, such as a ruling's reason. A request that was
  already under way may still be answered with the old name.
- A write that's repeated under its `idempotency-key` shows today's names. If it's an upload whose
  capture names someone who has changed theirs, it gets 200 and the capture as it is now, in place
  of the first reply. A `/rename` that's repeated under a key of 16 bytes or more gets 409
  `already_done` while that name stands, and is otherwise done again.

Limits:
- A file may have 1 GiB. A volunteer's quotas are 100,000 captures and 20 GiB of files, and neither is
  ever reset. A file counts only against whoever uploaded it first, even if another mends it. An
  upload past the first quota gets 409, and past the second 403 `over_quota`.
- A read of `/history` or `/dataset` is costly if the address has over 5,000 captures, or its files
  have that many anywhere. Two of those run at once, and the others wait. One gets 503 `busy` if it
  has waited 20 s, or if 100 are already under way.
- Every read of `/changes` waits in a second line, with the same limits, and one runs at a time.
  A read of `/addresses` joins that line if its prefix has a query, and the addresses that are the
  same up to the query have over 500 captures.
- Each of those reads may use 2 GiB, which is enough for an address with a million captures. Past
  that it may get 507.
