# Reviews

## 2027-01-07, at 8c468f0
Two bugs, both seen on the built server. *a* is `https://data.gov.tw/a.csv`, *b* is another address,
and times are Taiwan's, in March 2026.

### Bugs, worst first
**1. A good upload is acknowledged and thrown away, if the shelf's earlier copy is damaged.**
- Input: ann uploads a file (`roads,120\n`, 1,000 times) for *a* on the 1st. Stop the server, cut
  that file in data/blobs/ to 100 bytes, and start it again. Its download now gets 503, as it
  should. bo then uploads the same file, whole, for *a* on the 2nd.
- Right answer: bo's file can be downloaded, or else his upload fails, so that he keeps his copy.
  NOTES.md's rule 1 says that what I uploaded is never lost, and README.md that an acknowledged
  upload outlasts a failing disk. bo's bytes came after the damage, and may be the last good copy.
- What it did: bo got 201, and `/dataset` for the 2nd is `confirmed`. The download still gets 503,
  even after a restart, and his bytes are nowhere in data/. ann's sending hers again gets 200, and
  mends nothing. It's the same if one byte of the stored file is changed, or the file is removed.

**2. A move is missed if the new address was captured during a conflict at the old one.**
- Input: on the 1st, ann gets file A at *a* at 10:00:00. bo gets A at *b* at 10:03:00, and finds
  nothing at *a* at 10:04:00. On the 2nd, ann finds nothing at *a* either.
- Right answer: in *a*'s history, A has `moved_to` *b*. By NOTES.md, the sighting at *b* has only to
  be "later than the file's last one at the old address", which was at 10:00:00.
- What it did: the periods are `conflicted` and `vanished`, and A's `moved_to_count` is 0, in
  `/history` and in `/changes`. The move is shown if bo leaves out his absence, or fetches *b* at
  10:04:01. The other end is alike: if A is gone from *a*, is at *b* at 10:02, and is back at 10:04
  in a conflict that began at 10:00, there's no move, though *b* had it "before it came back".
- README.md does say that no move is from before the period's end. If the owner wants that for
  conflicts too, then it's the rule in NOTES.md that is wrong.

### For the owner to decide
I saw each of these happen. None is counted as a bug, and all but the last two follow from README.md
or NOTES.md.
- A guess at a member's first name can be confirmed from a capture's id. That's so even if they
  joined as `wang@g0v.tw` and renamed *before* their first upload, so that no capture ever showed it.
- A late retry of a `/rename` undoes a later one. Take `wang` under an idempotency key, take `mei`,
  and send the first request again: the captures show `wang` once more.
- A name that's given up is free at once. After the admin renamed, a stranger joined as `admin`. They
  got no role, but the admin can't change back. Look-alikes such as `ａｄｍｉｎ` are accepted too.
- An old name stays public for good if a moderator typed it in a reason.
- One stranger's capture within five minutes of an address's last leaves all later dates with no
  `file`. After a discount they can do it again a second later, and their file stays public.
- With A at 10:00:00, B at 10:05:00 and A at 10:05:01, by three volunteers, later dates get A as
  `last_seen`. That reply has no sign of the clash one second earlier.
- A key is published if it's in `?token=X`, `?x-api-key=X`, `?api_key[]=X`, or an escaped inner
  address (`?u=http%3A%2F%2Fb%2F%3Fapi_key%3DX`).
- A change that's uploaded today but was captured in March isn't in this week's `/changes`.
- Reusing an upload's idempotency key with other bytes gets 409 `key_reused`. Once the member has
  renamed, it gets 201, and saves a second capture of that same second.
- A volunteer with 100,000 captures, all of different files, gets 507 `too_many_files` for the next,
  which looks like the server's fault. An absence gets 409 "You have too many captures."

### Tried, with nothing else found
- 25 drawn shelves, begun on the build before `/rename`, with uploads, rulings, names that change
  hands and a kill. Histories, dates, moves, captures and filtered changes, in pages of 1 to 100,
  matched a model of my own. That took a move's window from the periods, as the server does.
- 33 odd names, 6,000 drawn addresses, paging at the longest addresses, the years 0 and 9999, a leap
  second, and malformed `from`s.
- Strangers and lower roles, repeats under keys (up to a reply of 1 MiB), racing renames and
  uploads, a rename during an upload, and reads on 12 connections right after each of 100 renames.
- Uploads that were cut short, slow, gzipped, multipart, empty, of 1 GiB and of one byte more. A kill
  after 4,382 acknowledged uploads lost none, and a second server on the same data was refused.
- 100,000 captures at one address: a rename took 15 ms, and no read took over 0.3 s.

I didn't fill the quota of 20 GiB, or try crowds of readers.

## 2027-01-07, again, at 5d01978
No new bug in the server. This review looked where the one above didn't. The code hasn't changed, so
both of its bugs are still open. On the second, note that the ticket on conflicts (62c5f2e) said
"moves follow from the periods as today", which sides with the server against NOTES.md.

### A fault in the tests' data
Serve a copy of src/old_shelf/, and bo's file `B` gets 503, where `A` gets 200. The server is right:
as committed, blobs/7a5d9197… holds a hex dump of the other blob. No test downloads that file.

### For the owner to decide
I saw each of these on the built server. None is counted as a bug, since an owner could want it.
- A stranger can push my file out of the answer. ann got a file at 10:00:00, and one other account
  sent 20 with lower digests for that second. `/dataset` has a `version_count` of 21, but nothing of
  hers, and no `next`. That's NOTES.md's cut to 20, though its rules 3 and 7 name no exception.
- Datasets that differ only after `#` are one address. With A at `https://t.tw/#/d?id=1` on the 1st
  and B at `…#/d?id=2` on the 9th, the first is `confirmed` to have held B on the 9th.
- Spellings that clients often swap are two addresses: `?$top=30` and `?%24top=30`, `a(1).csv` and
  `a%281%29.csv`, or `?q=a+b` and `?q=a%20b`. With A under one and a later B under the other, the
  first still gets A as `last_seen`.
- A `prefix` that reaches into the query can miss the address that it was cut from. For a change at
  `…/api?year=115&format=csv`, the prefix `…/api?year=115` gives empty `/changes` and `/addresses`.
- Anyone can say where a file moved. One capture of a replaced file at `https://evil.example/a.csv`
  put that address in `moved_to`, which shows no witnesses.
- A secret is published if it's in `;jsessionid=X`, `?api_key%3DX`, or `? api_key=X` with a space.
- A moderator can restore their own capture after the admin has discounted it.
- A token that's idle during 20 more logins gets 401, and the log says that each ends after 30 days.
  README.md gives neither limit, and an unattended uploader would meet them.
- `/healthz` says `ok` while uploads get 507 or 503, and when data/blobs/ has gone missing. In that
  last case the server starts with no warning, and every earlier file gets 503.
- `/captures?since=` leaves out a capture that was sent with that very time, if it has a fraction
  such as `10:00:00.700`. So does `/history?from=`. `/changes?since=` takes the whole second.

### Tried, with nothing else found
- The quota of 20 GiB: four uploads racing for its last 2 GiB, and then duplicates, absences, a
  rename and a kill. All of the files then downloaded at once, with the right hashes.
- On 250,000 captures at 50,000 addresses: crowds of 600 on `/changes` and `/history`, 1,800 readers
  who hung up, and 900 stalled downloads and uploads. The crowds got only 200 or 503 `busy`. Beside
  them or the stalled ones, an upload and a short read took 25 ms at most.
- A million captures at one address, in 100,000 conflicts: no read took over 6 s by itself.
- A journal that was cut short, altered or removed. The server refuses to start, or logs what it
  dropped or that it has no data, and deletes no file. Writes that failed lost nothing acknowledged.
- Data behind links, and replaced while in use. Writes then get 503, except that one absence sent
  just after data/ was swapped for a copy got 201, and wasn't in the copy.
- Ranges, HEAD, two stored files swapped, and damage deep in a large one. No wrong file came whole.
- 53 odd addresses, one list's `next` used on another, pages of captures during uploads, six
  moderators racing on one capture, the three saved shelves, and README.md's commands.
