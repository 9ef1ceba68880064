# Reviews

## 2027-01-07, at 8c468f0
Two bugs, both seen on the built server. *a* is `https://data.gov.tw/a.csv`, *b* is another address,
and times are Taiwan's, in March 2026.

### Bugs, worst first
**1. A good upload is acknowledged and thrown away, if the shelf's earlier copy is damaged.**
- Input: ann uploads a file (`roads,120\n`, 1,000 times) for *a* on the 1st. Stop the server, cut
  that file in data/blobs/ to 100 bytes, and start it again. Its download now gets 503, as it
  should. bo then uploads the same file, whole, for *a* on the 2nd.
- Right answer: bo's file can be downloaded, or else his upload fails, so that he keeps his copy.
  NOTES.md's rule 1 says that what I uploaded is never lost, and README.md that an acknowledged
  upload outlasts a failing disk. bo's bytes came after the damage, and may be the last good copy.
- What it did: bo got 201, and `/dataset` for the 2nd is `confirmed`. The download still gets 503,
  even after a restart, and his bytes are nowhere in data/. ann's sending hers again gets 200, and
  mends nothing. It's the same if one byte of the stored file is changed, or the file is removed.

**2. A move is missed if the new address was captured during a conflict at the old one.**
- Input: on the 1st, ann gets file A at *a* at 10:00:00. bo gets A at *b* at 10:03:00, and finds
  nothing at *a* at 10:04:00. On the 2nd, ann finds nothing at *a* either.
- Right answer: in *a*'s history, A has `moved_to` *b*. By NOTES.md, the sighting at *b* has only to
  be "later than the file's last one at the old address", which was at 10:00:00.
- What it did: the periods are `conflicted` and `vanished`, and A's `moved_to_count` is 0, in
  `/history` and in `/changes`. The move is shown if bo leaves out his absence, or fetches *b* at
  10:04:01. The other end is alike: if A is gone from *a*, is at *b* at 10:02, and is back at 10:04
  in a conflict that began at 10:00, there's no move, though *b* had it "before it came back".
- README.md does say that no move is from before the period's end. If the owner wants that for
  conflicts too, then it's the rule in NOTES.md that is wrong.

### For the owner to decide
I saw each of these happen. None is counted as a bug, and all but the last two follow from README.md
or NOTES.md.
- A guess at a member's first name can be confirmed from a capture's id. That's so even if they
  joined as `wang@g0v.tw` and renamed *before* their first upload, so that no capture ever showed it.
- A late retry of a `/rename` undoes a later one. Take `wang` under an idempotency key, take `mei`,
  and send the first request again: the captures show `wang` once more.
- A name that's given up is free at once. After the admin renamed, a stranger joined as `admin`. They
  got no role, but the admin can't change back. Look-alikes such as `ａｄｍｉｎ` are accepted too.
- An old name stays public for good if a moderator typed it in a reason.
- One stranger's capture within five minutes of an address's last leaves all later dates with no
  `file`. After a discount they can do it again a second later, and their file stays public.
- With A at 10:00:00, B at 10:05:00 and A at 10:05:01, by three volunteers, later dates get A as
  `last_seen`. That reply has no sign of the clash one second earlier.
- A key is published if it's in `?token=X`, `?x-api-key=X`, `?api_key[]=X`, or an escaped inner
  address (`?u=http%3A%2F%2Fb%2F%3Fapi_key%3DX`).
- A change that's uploaded today but was captured in March isn't in this week's `/changes`.
- Reusing an upload's idempotency key with other bytes gets 409 `key_reused`. Once the member has
  renamed, it gets 201, and saves a second capture of that same second.
- A volunteer with 100,000 captures, all of different files, gets 507 `too_many_files` for the next,
  which looks like the server's fault. An absence gets 409 "You have too many captures."

### Tried, with nothing else found
- 25 drawn shelves, begun on the build before `/rename`, with uploads, rulings, names that change
  hands and a kill. Histories, dates, moves, captures and filtered changes, in pages of 1 to 100,
  matched a model of my own. That took a move's window from the periods, as the server does.
- 33 odd names, 6,000 drawn addresses, paging at the longest addresses, the years 0 and 9999, a leap
  second, and malformed `from`s.
- Strangers and lower roles, repeats under keys (up to a reply of 1 MiB), racing renames and
  uploads, a rename during an upload, and reads on 12 connections right after each of 100 renames.
- Uploads that were cut short, slow, gzipped, multipart, empty, of 1 GiB and of one byte more. A kill
  after 4,382 acknowledged uploads lost none, and a second server on the same data was refused.
- 100,000 captures at one address: a rename took 15 ms, and no read took over 0.3 s.

I didn't fill the quota of 20 GiB, or try crowds of readers.
