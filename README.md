# Public Dataset Capture Shelf

An HTTP service that keeps volunteers' copies of government datasets, and works out when each
address changed, vanished or gave conflicting contents. Anyone may read it, and anyone may join to
upload. NOTES.md has the open questions, the limits and the finer rules.

## Running it

    stet build
    ADMIN_NAME=admin ADMIN_PASSWORD='choose a long phrase' tmp/main

It listens on 127.0.0.1:8080, and keeps its data in data/. HOST, PORT and DATA change those, and
HOSTS lists the names that it answers to. In another terminal, with curl 7.87 or later:

    shelf=127.0.0.1:8080
    token=$(curl -s $shelf/join -d 'name=ann&password=a+long+password' | sed 's/.*"token":"\([^"]*\)".*/\1/')
    ann="Authorization: Bearer $token"
    address='address=https://data.gov.tw/預算.csv?year=115'

    # Two different copies, and then nothing. Send a real file with --data-binary @FILE.
    curl $shelf/captures -H "$ann" --url-query "$address" --url-query fetched_at=2026-03-01T10:00:00+08:00 --data-binary 'roads,120'
    curl $shelf/captures -H "$ann" --url-query "$address" --url-query fetched_at=2026-03-09T10:00:00+08:00 --data-binary 'roads,95'
    curl $shelf/absences -H "$ann" --url-query "$address" --url-query fetched_at=2026-04-01T10:00:00+08:00 -X POST

    curl $shelf/history --url-query "$address"
    curl $shelf/dataset --url-query "$address" --url-query as_of=2026-03-01  # confirmed
    curl $shelf/dataset --url-query "$address" --url-query as_of=2026-03-05  # uncertain, with both

## Routes

| Route | Who | What it does |
|-|-|-|
| `POST /join`, `/login` | anyone | Takes `name` and `password`, and returns a bearer `token`. `POST /logout` ends it |
| `POST /captures?address&fetched_at` | member | Saves the body as what was fetched. 201, or 200 if they've already reported just that |
| `POST /absences?address&fetched_at` | member | The same with no body, to report that nothing was there |
| `GET /dataset?address&as_of` | anyone | What the address held on a day in Taiwan, or at a time with an offset |
| `GET /history?address` | anyone | Its periods, from first to last |
| `GET /addresses?prefix` | anyone | The addresses that have captures. `prefix` is optional |
| `GET /files/:sha256` | anyone | The file's bytes |
| `GET /captures/:id` | anyone | One capture, with any rulings on it |
| `GET /captures?address&since` | anyone | An address's captures, discounted or not. `since` is optional |
| `GET /files/:sha256/captures`, `/volunteers/:name/captures` | anyone | The same, for a file or a volunteer |
| `POST /captures/:id/discount`, `/captures/:id/restore` | moderator | Takes `{"reason": "…"}`, which is published |
| `PUT`, `DELETE /moderators/:name` | admin | Appoints or dismisses a moderator |

Percent-encode every value in a query. A list comes in pages of `limit` (50, and at most 100), and
its `next` is the `from` of the following page. An error is `{"error": code, "message": text}`.

`/dataset` offers the `periods` that apply, with a `status`:

| Status | Meaning | `file` |
|-|-|-|
| `confirmed` | The captures on that date agree, or it has none and those on both sides do | The file, or null if nothing was there |
| `last_seen` | The date is after the last capture, so it may have changed since | The same |
| `uncertain` | The date is between differing captures, or the content changed that day | null |
| `conflicting` | Captures of the same second disagree | null |
| `no_record` | Nothing was captured until later | null |

A period begins with an `event`, which happened between `began_after` and `first_seen`. It's
`first_captured`, `not_found` (at the first capture), `changed`, `vanished`, `appeared`, `returned`,
`conflicted` or `settled` (on one of a conflict's files). The period has one of `versions`, or
several in a conflict. Each has its `file` (null for nothing), its `witnesses`, its `sightings`
(those around the date, or else the earliest) and the addresses that it `moved_to`. These lists stop
at 20, and come with their full counts. The routes that list captures have the rest.

## What's proved
- No route alters or removes a capture, a ruling or a file's record. Each capture is saved under
  the account that sent it, its file is on the shelf, and only a moderator adds a ruling.
- The captures that are looked up for an address are all of its own that aren't discounted, and no
  others.
- Those captures give the same periods in any order.
- Periods don't overlap, neighbors differ, and each capture is in a period that has its content.
  Content that changes and returns forms separate periods.
- A date between two differing captures is uncertain, and both are offered. Whatever was captured
  on the date itself is offered. A date inside a period with one content is confirmed, and no
  capture on a confirmed date or in its period says otherwise.
- Each sighting that supports a version is of that content and in that period, and each volunteer
  who made one is a witness exactly once.

The proofs trust the library's store and sign-in. The first line is also checked on every change.

## What's only tested
- Normalizing addresses, reading dates and times, naming events and spotting moves.
- That a capture is saved with the address, time, bytes and name that it was sent with, and only once.
- That a version leaves out none of its sightings, and the `last_seen` and `conflicting` statuses.
- That the routes join the proved steps correctly, and turn their answers into JSON and pages.
- The limits on a file's size and a volunteer's captures, and who may appoint moderators. The
  20 GiB quota is the library's, and isn't tested here.
- That an acknowledged upload outlasts a crash, a power failure or a failing disk.

A history is worked out on each request. That takes about 0.2 s for an address with 100,000
captures, and 0.8 s with 300,000.
