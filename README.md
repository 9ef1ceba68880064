# Public Dataset Capture Shelf

An HTTP service that keeps volunteers' copies of government datasets, and works out when each
address changed, vanished or gave conflicting contents. Anyone may read it, and anyone may join to
upload. NOTES.md has the open questions, the limits and the finer rules.

## Running it

    stet build
    ADMIN_NAME=admin ADMIN_PASSWORD='choose a long phrase' tmp/main

It listens on 127.0.0.1:8080, and keeps its data in data/. HOST, PORT and DATA change those, and
HOSTS lists the names that it answers to. In another terminal, with curl 7.87 or later:

    shelf=127.0.0.1:8080
    token=$(curl -s $shelf/join -d 'name=ann&password=a+long+password' | sed 's/.*"token":"\([^"]*\)".*/\1/')
    ann="Authorization: Bearer $token"
    address='address=https://data.gov.tw/預算.csv?year=115'

    # Two different copies, and then nothing. Send a real file with --data-binary @FILE.
    curl $shelf/captures -H "$ann" --url-query "$address" --url-query fetched_at=2026-03-01T10:00:00+08:00 --data-binary 'roads,120'
    curl $shelf/captures -H "$ann" --url-query "$address" --url-query fetched_at=2026-03-09T10:00:00+08:00 --data-binary 'roads,95'
    curl $shelf/absences -H "$ann" --url-query "$address" --url-query fetched_at=2026-04-01T10:00:00+08:00 -X POST

    curl $shelf/history --url-query "$address"
    curl $shelf/dataset --url-query "$address" --url-query as_of=2026-03-01  # confirmed
    curl $shelf/dataset --url-query "$address" --url-query as_of=2026-03-05  # uncertain, with both
    curl $shelf/changes                                                      # vanished, and changed

## Routes

| Route | Who | What it does |
|-|-|-|
| `POST /join`, `/login` | anyone | Takes `name` and `password`, and returns a bearer `token`. `POST /logout` ends it |
| `POST /rename` | member | Takes a new `name` and their `password`, as `/join` does, and returns the `name` |
| `POST /captures?address&fetched_at` | member | Saves the body as what was fetched. 201, or 200 if they've already reported just that |
| `POST /absences?address&fetched_at` | member | The same with no body, to report that nothing was there |
| `GET /dataset?address&as_of` | anyone | What the address held on a day in Taiwan, or at a time with an offset |
| `GET /history?address` | anyone | Its periods, from first to last |
| `GET /changes` | anyone | What changed across the whole shelf, latest first. Its filters are below |
| `GET /addresses?prefix` | anyone | The addresses that have captures. `prefix` is optional |
| `GET /files/:sha256` | anyone | The file's bytes |
| `GET /captures/:id` | anyone | One capture, with any rulings on it |
| `GET /captures?address&since` | anyone | An address's captures, discounted or not. `since` is optional |
| `GET /files/:sha256/captures`, `/volunteers/:name/captures` | anyone | The same, for a file or a volunteer |
| `POST /captures/:id/discount`, `/captures/:id/restore` | moderator | Takes `{"reason": "…"}`, which is published |
| `PUT`, `DELETE /moderators/:name` | admin | Appoints or dismisses a moderator |

Percent-encode every value in a query. A list comes in pages of `limit` (50, and at most 100), and
its `next` is the `from` of the following page. An error is `{"error": code, "message": text}`.
A `fetched_at` needs the Western year, and is refused if it's before 1990-01-01T00:00:00Z.

**Addresses are public for good, so take your keys out of them.** An upload gets 400 `has_key` if its
address has a parameter named `api_key`, `api-key`, `apikey`, `access_token` or `authorization`. A
key under any other name, such as `key` or `token`, or in the path, is accepted and published.

A fragment that begins with `/` or `!`, as in `https://t.tw/#/d?id=1`, is part of the address, and
counts toward its 2,048 bytes. Its escapes are spelled one way, and nothing else in it changes.
**Any other fragment is dropped,** so datasets at `#id=1` and `#id=2` still share one history. A
capture that an earlier build saved without its fragment stays at that shorter address. Sending it
again adds a capture at the full one.

A `prefix` is normalized as an address is, and keeps the addresses that begin with it. But one that
then has a query keeps an address if the two are the same up to the query, and each of its parameters
is the beginning of one of the address's, in any order. So `https://p.tw/api?year=11` finds
`https://p.tw/api?format=csv&year=115`. If it also has a fragment, the address's must begin with that.

**If a download gets 503 because the shelf's copy is damaged, upload the file again.** An upload
that gets 200 or 201 has replaced the stored copy, whatever state that was in. But a repeat under an
`idempotency-key` may mend nothing, so send a new key or none.

`/dataset` offers the `periods` that apply, with a `status`:

| Status | Meaning | `file` |
|-|-|-|
| `confirmed` | The captures on that date agree, or it has none and those on both sides do | The file, or null if nothing was there |
| `last_seen` | The date is after the last capture, so it may have changed since | The same |
| `uncertain` | The date is between differing captures, is inside a conflict and has no captures, or the content changed that day | null |
| `conflicting` | The date's captures are all in one period of conflict, or it's after a final one | null |
| `no_record` | Nothing was captured until later | null |

A period begins with an `event`, which happened between `began_after` and `first_seen`. It's
`first_captured`, `not_found` (at the first capture), `changed`, `vanished`, `appeared`, `returned`,
`conflicted` or `settled` (on one of a conflict's files). The period has one of `versions`, or
several in a conflict. Each has its `file` (null for nothing), its `witnesses`, its `sightings`
(those around the date, or else the earliest) and the addresses that it `moved_to`. These lists stop
at 20, and come with their full counts. The routes that list captures have the rest.

Two captures *clash* if their contents differ, and they're of the same second, or by different
volunteers and at most 300 seconds apart. A conflict begins at the earliest capture that clashes,
and takes in every capture of the next 300 seconds. The rule then starts afresh, so conflicts don't
chain. Neighboring conflicts over just the same contents are one period.

**A real change between two volunteers' fetches can't be told from a conflict.** If an agency
replaces a file in the five minutes between them, that's shown as a conflict, and later dates are
`conflicting` until someone captures the address again after it.

## Changing your name

    curl $shelf/rename -H "$ann" -d 'name=mei&password=a+long+password'

The new name then stands wherever the old one did, even on earlier captures and rulings, and you log
in with it. Your tokens, role, quota and captures' ids stay as they were. A wrong password gets 403
`bad_password`, and the name may get 400 `bad_name` or 409 `taken`.

**Copies that readers already made keep the old name,** and it stays in the server's data. Anyone may
take a name as soon as you've given it up, but gets nothing of yours with it.

**The name that you join with can be confirmed by a guess, even if you change it before your first
upload.** It's never shown again, but the id of each of your captures is a hash that takes it in. So
don't join with a name that you'd need to keep secret.

## What changed
A *change* is the beginning of a period. `/changes` lists them with the latest `first_seen` first,
and then by address. Each has its `address`, its `period` and the `previous` one or null, which are
as in `/history` less the lists `witnesses` and `sightings`. `change_count` is how many of that
address's changes pass the filters, on any page. The filters are optional, and none may be empty.

| Filter | Keeps |
|-|-|
| `since`, `until` | Changes that *may* have happened in that window. Each is a date or a time, as for `as_of`. A change is `certain` if it can't have happened outside the window. An address's first period counts as happening at its `first_seen` |
| `event` | Those events, separated by commas. The default is all but `first_captured` and `not_found` |
| `prefix` | The same addresses as in `/addresses`. Moves to other addresses are still shown |
| `min_witnesses` | New periods with at least that many different volunteers, over all of their versions |
| `latest=true` | Only each address's latest change that passes the rest, so live feeds don't bury the others |

This weekly check prints every page of the last seven days' changes, one for each address:

    shelf=127.0.0.1:8080
    since=$(date -u -d '7 days ago' +%F 2>/dev/null || date -u -v-7d +%F)
    from=
    while page=$(curl -fsS --retry 5 "$shelf/changes?since=$since&latest=true$from"); do
      printf '%s\n' "$page"
      next=$(printf '%s\n' "$page" | sed -n 's/.*"next":"\([^"]*\)"}$/\1/p')
      [ -n "$next" ] || break
      from="&from=$next"
    done

**An old capture that's uploaded late appears at its own date,** and not at its upload's. So a check
of the last week misses a change that was captured a month ago and uploaded yesterday. A discount or
a restore can alter the past too. Look further back now and then.

## What's proved
A capture *counts* if it isn't discounted. Captures and rulings are saved under a member's *handle*,
which stays the same when their name changes. The shelf records what name to show for each handle.

What's saved, by any route:
- No capture or ruling is altered or removed, and a capture's file has a record. That record is never
  removed, and is only replaced by that of a copy with the same SHA-256. The file's bytes on the disk
  are outside this proof.
- A capture is saved under the account that sent it, and bears that member's handle and name. Its id
  is the one that's worked out for that report.
- Only a moderator adds a ruling, and it bears their handle and name.
- Once recorded, a handle stays with its member. Only their own request sets the name that's shown
  for it, and only to their account's name.
- No capture is added if the check for keys finds one in its address as given. That the check finds
  every spelling is only tested.
- No capture is added with a time before 1990.

What an upload does, once its address, time and bytes have been read:
- Its capture has just that address, time and content, and counts. If a capture has that id already,
  that one is left as it was. No other capture changes.
- Its copy is recorded as the shelf's own, and no other file's record changes. If the shelf had that
  file already, the upload adds nothing to the bytes that count against anyone.

What recording a new name does (that `/rename` records it is only tested):
- The member's handle gets the new name, even if an earlier build saved their captures and rulings.
  No other handle's name changes, and nor does any capture or file.

Histories:
- A history is built from all of the address's captures that count, and no others.
- Neither upload order nor a discounted capture changes any part of a reply from `/history` or
  `/dataset`.
- Periods don't overlap, neighbors differ, and each capture is in a period that has its content.
  Outside conflicts, content that changes and returns forms separate periods.
- Conflicts begin and end just as described above, and none is split between periods. A period has
  several contents just if it's made of conflicts, and then every conflict in it has all of them.
- A capture that clashes with one of the same second or later is shown in a conflict. Every conflict
  has two captures that clash.
- A period has one version for each of its contents, with the best witnessed first, and then by
  digest. A version has all of the period's sightings of that content and no others, and each handle
  among them counts as one witness.
- Each `volunteer`, `moderator` and listed witness is shown by the name that's now recorded for them.
  Witnesses are listed by name, and any who are left out come after those shown. That the list
  repeats no name, and so has all of the first 20, is only tested.
- A version's moves are the other addresses where its file has a capture that counts, during its time
  away. They're listed once each, earliest first, up to 20. The time away starts and ends just as
  NOTES.md says, by the file's own captures, even inside a conflict.

Dates:
- A date in the gap between two differing captures is `uncertain`, and both are offered. Whatever was
  captured on the date itself is offered.
- A date inside a period with one content is `confirmed`. No capture on a confirmed date, or in its
  period, says otherwise.
- A date is `last_seen` just if it's after every capture, and the last of them is in no conflict.
- A date is `conflicting` if it's after a final conflict, or if it has captures and they all lie in
  one period of conflict. Two captures that clash are then always offered.
- A date in a gap between captures is never `conflicting`. If the gap is inside a period of conflict,
  the date is `uncertain`, and that period is offered.
- `/dataset`'s `file` is null unless the status is `confirmed` or `last_seen`, and then it's the
  offered period's only content. That was captured there by the end of the date, and every capture
  of that date that counts agrees with it.

The list of changes:
- A page has only changes that are in the histories, pass the filters and come after `from`. They're
  in order, and none is there twice. With `latest`, it has only each address's latest that passes.
- No such change is skipped: it's on the page or comes after `next`, which is null just if there are
  no more. `change_count` is how many of the address's changes pass, on any page.
- A change that may have happened in the window passes `since` and `until`, and one that's `certain`
  can't have happened outside it. A first period is taken to have begun at its first capture.

### Where the proofs stop
- They cover the calls that return, and trust the library's store, sign-in and hashing of files.
- They follow `status` and `file` into `/dataset`'s reply. For periods, versions, witnesses, names
  and moves they end at the lists that are worked out, and copying those into the reply is only
  tested.
- For `/changes` they begin once the filters and `from` have been read, and end at the page's choice
  of periods, its counts and the rule for `certain`. It finds moves in a quicker way of its own
  (src/trails.stet), and that those are the history's is only tested.
- A member's name is their own because the library refuses one that's in use, and asks for their
  password to change it, which are tested. package.stet lets only src/accounts.stet rename an
  account, and no code remove one. One person with two accounts is two witnesses.
- It isn't proved that different reports get different ids. An id is 128 bits of a SHA-256 of the
  address, time, content and handle. Moves are counted by their addresses' SHA-256s, which are taken
  to differ too.

## What's checked at run time
Every write is checked against the points under "What's saved", and against four that aren't
proved:
- A volunteer's captures are within the limit.
- A file counts against the same member for good.
- A member has only one handle, so they're one witness under all of their names.
- A new handle isn't another member's name, so nobody takes over what an earlier build saved for them.

## What's only tested
- Normalizing addresses, reading dates and times, and naming events.
- Which addresses a `prefix` keeps. The proofs of `/changes` take that as given.
- Finding a key in an address, and keeping its value out of the reply, the log and the disk.
- That an absence is refused just if its body has bytes, however they're framed.
- That a shelf from an earlier build opens, and that its captures with keys can still be read.
- That `/rename` records the name along with the account's, even under races and faults, and that a
  name's next holder gets nothing of the last one's.
- That one second's sightings are listed by name, and that a write that's repeated under an
  `idempotency-key` shows no old name.
- That the search for clashes stays quick when very many captures fall within five minutes.
- That the last ruling on a capture stands.
- That the routes pass on what was sent, and turn the answers into JSON, pages and lists of 20.
  src/model.tests compares the server's replies with a plain model's, after generated uploads,
  rulings, changes of name and power failures.
- That a page's `next` is read back as the same place, and that readers who turn pages during
  uploads and discounts get each change that keeps its place once.
- The limits on a file's size and a volunteer's captures, and who may appoint moderators.
- The quota of bytes, at 10 bytes. `slow/quota.py tmp/main` fills the real one, and is run by hand,
  since it writes 20 GiB.
- That an acknowledged upload outlasts a crash, a power failure or a failing disk.
- That an accepted upload has mended a damaged copy, even under races and faults, and that a
  duplicate spoils no download and takes no lasting space.
- The memory that a read takes, on a few thousand captures, and that a crowd on a long history
  doesn't hold up a short one. `slow/crowds.py tmp/main` tries 400,000 captures, 100,000 moves and
  700 readers, and is run by hand.
- That a crowd asking for changes doesn't hold up uploads or histories. `slow/changes.py tmp/main`
  tries that, and times pages, on five shelves of 5,000 addresses and 300,000 captures. It's run by
  hand.

A history is worked out on each request. That takes about 0.2 s for an address with 100,000
captures, and 0.7 s with 300,000. A page of 100 conflicts with 20 versions each takes up to ten
times as long. Costly reads take turns, so under a crowd one may wait, or get 503 and have to be
sent again.

A change of name rewrites no capture, so it takes about as long as a login.

Each page of `/changes` works out the history of every address that has its `prefix`. With 300,000
captures that takes 0.4 to 1 s, and the time grows with the shelf.

A `prefix` with a query goes through every address that's the same up to the query. For 100,000 of
those that takes about 0.3 s, or 5 s if they and the prefix each have hundreds of parameters.
