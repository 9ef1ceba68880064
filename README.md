# Public Dataset Capture Shelf

Government agencies in Taiwan sometimes replace a dataset without notice. This HTTP service keeps
the copies that volunteers fetched, which are called *captures*, and works out when each address
changed, vanished or gave conflicting contents. You ask what an address held on a date, and get the
file along with who saw it. Anyone may read the shelf, and anyone may join to upload. A moderator can
discount an unreliable capture, which then stays public but no longer *counts* toward any answer.

## Save a dataset, and get it back
Build the server and start it:

    stet build
    ADMIN_NAME=admin ADMIN_PASSWORD='choose a long phrase' tmp/main

In another terminal, with curl 7.87 or later, join and report what you found on three days:

    shelf=127.0.0.1:8080
    token=$(curl -s $shelf/join -d 'name=ann&password=a+long+password' | sed 's/.*"token":"\([^"]*\)".*/\1/')
    ann="Authorization: Bearer $token"
    address='address=https://data.gov.tw/預算.csv?year=115'

    curl $shelf/captures -H "$ann" --url-query "$address" --url-query fetched_at=2026-03-01T10:00:00+08:00 --data-binary 'roads,120'
    curl $shelf/captures -H "$ann" --url-query "$address" --url-query fetched_at=2026-03-09T10:00:00+08:00 --data-binary 'roads,95'
    curl $shelf/absences -H "$ann" --url-query "$address" --url-query fetched_at=2026-04-01T10:00:00+08:00 -X POST

Those are two different copies, and then a report that nothing was there. To send a real file, write
`--data-binary @FILE`. Now ask what the address held on 1 March:

    curl $shelf/dataset --url-query "$address" --url-query as_of=2026-03-01

The answer comes on one line. Here it's spread out, with `…` for what's left out:

```json
{
  "address": "https://data.gov.tw/%E9%A0%90%E7%AE%97.csv?year=115",
  "status": "confirmed",
  "file": {"sha256": "864ab0ca…", "size": 9, "download": "/files/864ab0ca…"},
  "period_count": 1,
  "periods": [{
    "event": "first_captured",
    "began_after": null,
    "first_seen": "2026-03-01T02:00:00Z",
    "last_seen": "2026-03-01T02:00:00Z",
    "version_count": 1,
    "versions": [{"file": {…}, "witness_count": 1, "witnesses": ["ann"], …}]
  }],
  "next": null
}
```

Follow its `download` to get the file. This prints `roads,120`:

    download=$(curl -s $shelf/dataset --url-query "$address" --url-query as_of=2026-03-01 | grep -o '/files/[0-9a-f]*' | head -n 1)
    curl $shelf$download

The next three commands show that 5 March is `uncertain` and offers both copies, that the history has
three periods, and that the dataset changed and then vanished:

    curl $shelf/dataset --url-query "$address" --url-query as_of=2026-03-05
    curl $shelf/history --url-query "$address"
    curl $shelf/changes

## What an answer means
An address's history is a series of *periods*. In each one, the captures either all agree or are in
conflict. A date means that whole day in Taiwan (UTC+8).

`/dataset` offers the `periods` that apply, with a `status`:

| Status | Meaning | `file` |
|-|-|-|
| `confirmed` | The captures on that date agree, or it has none and those on both sides do | The file, or null if nothing was there |
| `last_seen` | The date is after the last capture, so it may have changed since | The same |
| `uncertain` | The date is between differing captures, is inside a conflict and has no captures, or the content changed that day | null |
| `conflicting` | The date's captures are all in one period of conflict, or it's after a final one | null |
| `no_record` | Nothing was captured until later | null |

A period begins with an `event`, which happened between `began_after` and `first_seen`. It's
`first_captured`, `not_found` (at the first capture), `changed`, `vanished`, `appeared`, `returned`,
`conflicted` or `settled` (on one of a conflict's files). The period has one of `versions`, or
several in a conflict. Each has its `file` (null for nothing), its `witnesses`, its `sightings`
(those around the date, or else the earliest) and the addresses that it `moved_to`. These lists stop
at 20, and come with their full counts. The routes that list captures have the rest.

Two captures that count *clash* if their contents differ, and they're of the same second, or by
different volunteers and at most 300 seconds apart. Finding nothing is a content too. A conflict
begins at the earliest capture that clashes, and takes in every capture from that second to 300
seconds later, both included. The rule then starts afresh, so conflicts don't chain. Neighboring
conflicts over just the same contents are one period.

**A real change between two volunteers' fetches can't be told from a conflict.** If an agency
replaces a file in the five minutes between them, that's shown as a conflict, and later dates are
`conflicting` until someone captures the address again after it.

## Routes

| Route | Who | What it does |
|-|-|-|
| `POST /join`, `/login` | anyone | Takes `name` and `password`, and returns a bearer `token`. `POST /logout` ends it |
| `POST /rename` | member | Takes a new `name` and their `password`, as `/join` does, and returns the `name` |
| `POST /captures?address&fetched_at` | member | Saves the body as what was fetched. 201, or 200 if they've already reported just that |
| `POST /absences?address&fetched_at` | member | The same with no body, to report that nothing was there |
| `GET /dataset?address&as_of` | anyone | What the address held on a day in Taiwan, or at a time with an offset |
| `GET /history?address` | anyone | Its periods, from first to last |
| `GET /changes` | anyone | What changed across the whole shelf, latest first. Its filters are below |
| `GET /addresses?prefix` | anyone | The addresses that have captures. `prefix` is optional |
| `GET /files/:sha256` | anyone | The file's bytes |
| `GET /captures/:id` | anyone | One capture, with any rulings on it |
| `GET /captures?address&since` | anyone | An address's captures, discounted or not. `since` is optional |
| `GET /files/:sha256/captures`, `/volunteers/:name/captures` | anyone | The same, for a file or a volunteer |
| `POST /captures/:id/discount`, `/captures/:id/restore` | moderator | Takes `{"reason": "…"}`, which is published |
| `PUT`, `DELETE /moderators/:name` | admin | Appoints or dismisses a moderator |
| `GET /healthz` | anyone | Says that the server is up |

Percent-encode every value in a query. A list comes in pages of `limit` (50, and at most 100), and
its `next` is the `from` of the following page. An error is `{"error": code, "message": text}`.
NOTES.md has the limits and the finer rules.

## Uploading
A `fetched_at` needs the Western year, and gets 400 if it's before 1990-01-01T00:00:00Z.

**Addresses are public for good, so take your keys out of them.** An upload gets 400 `has_key` if its
address has a parameter named `api_key`, `api-key`, `apikey`, `access_token` or `authorization`. A
key under any other name, such as `key` or `token`, or in the path, is accepted and published.

A fragment that begins with `/` or `!`, as in `https://t.tw/#/d?id=1`, is part of the address, and
counts toward its 2,048 bytes. Its escapes are spelled one way, and nothing else in it changes.
**Any other fragment is dropped,** so datasets at `#id=1` and `#id=2` still share one history. A
capture that an earlier build saved without its fragment stays at that shorter address. Sending it
again adds a capture at the full one.

**A token ends 30 days after its login, or sooner if it's idle during 20 more logins** to the same
account. So an uploader that runs unattended should log in again when it gets 401.

**If a download gets 503 because the shelf's copy is damaged, upload the file again.** An upload
that gets 200 or 201 has replaced the stored copy, whatever state that was in. But a repeat under an
`idempotency-key` may mend nothing, so send a new key or none.

## Changing your name

    curl $shelf/rename -H "$ann" -d 'name=mei&password=a+long+password'

The new name then stands wherever the old one did, even on earlier captures and rulings, and you log
in with it. Your tokens, role, quota and captures' ids stay as they were. A wrong password gets 403
`bad_password`, and the name may get 400 `bad_name` or 409 `taken`.

**Copies that readers already made keep the old name,** and it stays in the server's data. Anyone may
take a name as soon as you've given it up, but gets nothing of yours with it.

**The name that you join with can be confirmed by a guess, even if you change it before your first
upload.** It's never shown again, but the id of each of your captures is a hash that takes it in. So
don't join with a name that you'd need to keep secret.

## What changed
A *change* is the beginning of a period. `/changes` lists them with the latest `first_seen` first,
and then by address. Each has its `address`, its `period` and the `previous` one or null, which are
as in `/history` less the lists `witnesses` and `sightings`. `change_count` is how many of that
address's changes pass the filters, on any page. The filters are optional, and none may be empty.

| Filter | Keeps |
|-|-|
| `since`, `until` | Changes that *may* have happened in that window. Each is a date or a time, as for `as_of`. A change is `certain` if it can't have happened outside the window. An address's first period counts as happening at its `first_seen` |
| `event` | Those events, separated by commas. The default is all but `first_captured` and `not_found` |
| `prefix` | The same addresses as in `/addresses`. Moves to other addresses are still shown |
| `min_witnesses` | New periods with at least that many different volunteers, over all of their versions |
| `latest=true` | Only each address's latest change that passes the rest, so live feeds don't bury the others |

A `prefix` is normalized as an address is, so it needs the whole host, and keeps the addresses that
begin with it. But one that then has a query keeps an address if the two are the same up to the
query, and each of its parameters is the beginning of one of the address's, in any order. So
`https://p.tw/api?year=11` finds `https://p.tw/api?format=csv&year=115`. If it also has a fragment,
the address's must begin with that.

This weekly check prints every page of the last seven days' changes, one for each address:

    shelf=127.0.0.1:8080
    since=$(date -u -d '7 days ago' +%F 2>/dev/null || date -u -v-7d +%F)
    from=
    while page=$(curl -fsS --retry 5 "$shelf/changes?since=$since&latest=true$from"); do
      printf '%s\n' "$page"
      next=$(printf '%s\n' "$page" | sed -n 's/.*"next":"\([^"]*\)"}$/\1/p')
      [ -n "$next" ] || break
      from="&from=$next"
    done

**An old capture that's uploaded late appears at its own date,** and not at its upload's. So a check
of the last week misses a change that was captured a month ago and uploaded yesterday. A discount or
a restore can alter the past too. Look further back now and then.

## Running a shelf
The server listens on 127.0.0.1:8080, and keeps its data in data/. HOST, PORT and DATA change those,
and HOSTS lists the names that it answers to.

**`/healthz` doesn't check the files.** It answers 200 even if stored copies are damaged or missing,
and `/dataset` still offers them. Only a download finds that out.

**Unfinished uploads take disk space that no quota counts.** Each may have 1 GiB, and one member may
have many under way, so leave room. An upload that would nearly fill the disk gets 507.

A history is worked out on each request, which takes about 0.2 s for an address with 100,000
captures. A page of 100 conflicts with 20 versions each can take over ten times as long. Each page of
`/changes` works out the history of every address that has its `prefix`. With 300,000 captures that
takes 0.4 to 1.2 s, and the time grows with the shelf. A `prefix` with a query goes through every
address that's the same up to the query. For 100,000 of those that takes about 0.3 s, or 5 s if they
and the prefix each have hundreds of parameters. Costly reads take turns, so under a crowd one may
wait, or get 503 and have to be sent again.

## What's proved, and what's only tested
`stet prove` checks the proofs. They cover the calls that return, and trust the library's store,
sign-in and hashing. They show these things:
- **No route can alter the record.** No capture or ruling is changed or removed, and a file's record
  is only ever replaced by that of a copy with the same SHA-256. A capture bears its sender's name, a
  ruling bears that of the moderator who made it, and only you can change the name that yours bear.
- **An upload is saved as it was read,** unless a capture has its id already. No route can add a
  capture from before 1990, or one in which the check for keys finds a key, or a new file that doesn't
  count in full against its sender. A duplicate adds to nobody's bytes.
- **A history comes from all of the address's captures that count.** Neither upload order nor a
  discounted capture changes any part of a reply from `/history` or `/dataset`.
- **Periods and conflicts are as described above.** Outside conflicts, content that changes and
  returns forms separate periods. A volunteer's repeated captures make one witness. A history's moves
  are those that NOTES.md describes, though their count takes it that addresses' SHA-256s differ.
- **A date between two differing captures is `uncertain`,** and the periods of both are offered, as is
  that of every capture of the date itself. `/dataset` gives a `file` only if it was captured there by
  the end of the date, and no capture of that date that counts disagrees.
- **A page of changes skips and repeats nothing.** It's in order, and has only changes that pass the
  filters. One that may have happened in the window passes its dates, and one that's `certain` can't
  have happened outside it.

Some rules aren't proved, but are checked on every write. A volunteer's captures and new files fit
their quotas, and a file counts against the same member for good. A member is one volunteer under all
of their names, and can't take over what an earlier build saved for another. But **one person with two
accounts is two witnesses.**

The rest is only tested, by `stet test --scripts`:
- Normalizing addresses, finding keys and keeping them out of the log, matching a `prefix`, reading
  dates and filters, naming events, and that different reports get different ids.
- Signing in, appointing moderators, that the last ruling stands, that `/rename` records the name, and
  that a repeated write shows no old one.
- Turning answers into JSON, pages and lists of 20, reading `next` back, and that `/changes` finds
  the same moves as a history. src/model.tests compares the server's replies with a plain model's.
- The bytes on the disk. An acknowledged upload outlasts a crash, a power failure or a failing disk,
  and has mended a damaged copy, even under races. Shelves that earlier builds saved still open.
- The largest file, the time and memory that reads take, and that a crowd doesn't hold up uploads or
  short reads. The scripts in slow/ try the largest shelves and the real quota of 20 GiB. They're run
  by hand, as in `slow/changes.py tmp/main`.
