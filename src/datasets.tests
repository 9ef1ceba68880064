import tasks
import server/scenarios { Reply, anonymous }
import ./scenes {
  budget, column, dataset, digest_of, history, january, log_in, march, report_absence, rule_on,
  sign_up, upload, with_server,
}

with scenarios

test "a history says when an address changed, vanished, returned and conflicted" {
  with_server(() => {
    (ann, bo) = (sign_up("ann"), sign_up("bo"))
    _ = upload(ann, budget, january(9), "old")
    _ = upload(bo, budget, january(11), "new")
    _ = upload(ann, budget, january(11), "old")
    _ = report_absence(bo, budget, january(7))
    _ = upload(ann, budget, january(5), "new")
    _ = upload(ann, budget, january(1), "old")
    _ = upload(bo, budget + "?fbclid=1", january(2), "old")
    _ = upload(ann, budget, january(3), "old")
    _ = upload(ann, budget + "2", january(2), "another dataset")

    shown = history(budget)
    expect column(shown, "periods", "event")
      == "first_captured changed vanished returned conflicted"
    expect shown.text_at("periods.0.first_seen") == january(1)
    expect shown.text_at("periods.0.last_seen") == january(3)
    expect shown.text_at("periods.0.versions.0.file.sha256") == digest_of("old")
    expect shown.int_at("periods.0.versions.0.file.size") == 3
    expect shown.int_at("periods.0.versions.0.sighting_count") == 3
    expect shown.int_at("periods.0.versions.0.witness_count") == 2
    expect shown.json_at("periods.0.versions.0.witnesses") == `["ann","bo"]`
    expect shown.text_at("periods.1.began_after") == january(3)
    expect shown.json_at("periods.2.versions.0.file") == "null"
    expect shown.int_at("periods.4.version_count") == 2
  })
}

test "an address that nobody captured has an empty history" {
  with_server(() => {
    expect history(budget).body
      == `{"address":"https://data.gov.tw/budget.csv","period_count":0,"periods":[],"next":null}`
    expect history("budget.csv").status() == 400
    expect history(budget, "&year=115").status() == 400
  })
}

test "a long history comes in pages" {
  with_server(() => {
    ann = sign_up("ann")
    for day in 1..=3 { _ = upload(ann, budget, january(day), "day {day}") }

    first = history(budget, "&limit=2")
    expect first.int_at("period_count") == 3
    expect column(first, "periods", "first_seen") == "{january(1)} {january(2)}"
    second = history(budget, "&limit=2&from={first.text_at("next")}")
    expect column(second, "periods", "began_after") == january(2)
      and second.json_at("next") == "null"
  })
}

test "volunteers who upload at the same time get the history that they would one by one" {
  uploads = [(0, 1, "a"), (1, 2, "a"), (0, 2, "b"), (1, 3, "a")]
  var expected = ""
  with_server(() => {
    people = [sign_up("ann"), sign_up("bo")]
    for (who, day, body) in uploads { _ = upload(people[who], budget, january(day), body) }
    expected = history(budget).body
  })

  with_server(() => {
    people = [sign_up("ann"), sign_up("bo")]
    _ = simulate(
      only: [],
      () => tasks.map(
        uploads.reversed(),
        ((who, day, body)) => upload(people[who], budget, january(day), body),
      ),
    )
    expect history(budget).body == expected
  })
}

test "a reader gets the file of a date, with its sightings" {
  with_server(() => {
    first = upload(sign_up("ann"), budget, january(2), "old")
    second = upload(sign_up("bo"), budget, january(4), "old")

    answer = dataset(budget, "2027-01-03")
    expect answer.text_at("status") == "confirmed"
    expect anonymous().get(answer.text_at("file.download")).body == "old"
    expect column(answer, "periods.0.versions.0.sightings", "volunteer") == "ann bo"
    expect column(answer, "periods.0.versions.0.sightings", "capture")
      == "{first.text_at("id")} {second.text_at("id")}"

    later = dataset(budget, "2099-01-01")
    expect later.text_at("status") == "last_seen"
      and later.text_at("file.sha256") == digest_of("old")
    earlier = dataset(budget, "2027-01-01")
    expect earlier.text_at("status") == "no_record" and earlier.json_at("file") == "null"
    expect dataset(budget, "yesterday").text_at("field") == "as_of"
  })
}

test "a date between differing captures is uncertain, and offers both" {
  with_server(() => {
    ann = sign_up("ann")
    for (day, body) in [(1, "first"), (2, "old"), (4, "new")] {
      _ = upload(ann, budget, january(day), body)
    }

    _ = report_absence(ann, budget, january(6))

    answer = dataset(budget, "2027-01-03")
    expect answer.text_at("status") == "uncertain" and answer.json_at("file") == "null"
    expect column(answer, "periods", "versions.0.file.sha256")
      == "{digest_of("old")} {digest_of("new")}"
    expect column(dataset(budget, "2027-01-05"), "periods", "event") == "changed vanished"

    gone = dataset(budget, "2027-01-06")
    expect gone.text_at("status") == "confirmed" and gone.json_at("file") == "null"
  })
}

test "a date is a whole day in Taiwan" {
  with_server(() => {
    ann = sign_up("ann")
    _ = upload(ann, budget, "2027-01-01T23:59:59+08:00", "a")
    _ = upload(ann, budget, "2027-01-02T00:00:00+08:00", "b")
    _ = upload(ann, budget, "2027-01-02T23:59:59+08:00", "c")
    expect dataset(budget, "2027-01-01").text_at("file.sha256") == digest_of("a")

    changed = dataset(budget, "2027-01-02")
    expect changed.text_at("status") == "uncertain" and changed.int_at("period_count") == 2
    expect dataset(budget, "2027-01-02T00:00:00+08:00").text_at("file.sha256") == digest_of("b")
  })
}

test "a conflict offers each side, and picks neither" {
  with_server(() => {
    for (name, body) in [("ann", "a"), ("bo", "b"), ("cy", "b")] {
      _ = upload(sign_up(name), budget, january(1), body)
    }

    answer = dataset(budget, "2027-01-01")
    expect answer.text_at("status") == "conflicting" and answer.json_at("file") == "null"
    expect column(answer, "periods.0.versions", "witnesses.0") == "bo ann"
  })
}

test "a date between two conflicts is uncertain, even if they're between the same files" {
  with_server(() => {
    (ann, bo) = (sign_up("ann"), sign_up("bo"))
    for day in [1, 3] {
      _ = upload(ann, budget, january(day), "a")
      _ = upload(bo, budget, january(day), "b")
    }

    answer = dataset(budget, "2027-01-02")
    expect answer.text_at("status") == "uncertain" and answer.json_at("file") == "null"
    expect column(answer, "periods.0.versions", "witnesses.0") == "bo ann"
    for day in [1, 3] {
      expect dataset(budget, "2027-01-0{day}").text_at("status") == "conflicting"
    }
  })
}

test "of many sightings, those on both sides of the date are listed" {
  with_server(() => {
    ann = sign_up("ann")
    for day in 1..=31 { _ = upload(ann, budget, january(day), "a") }

    answer = dataset(budget, "2027-01-15")
    expect answer.int_at("periods.0.versions.0.sighting_count") == 31
    expect answer.int_at("periods.0.versions.0.witness_count") == 1
    expect column(answer, "periods.0.versions.0.sightings", "fetched_at")
      == List.filled_by(20, i => january(5 + i)).join(" ")
  })
}

test "an uncertain answer comes in pages that stay within the date" {
  with_server(() => {
    ann = sign_up("ann")
    for day in [1, 3] { _ = upload(ann, budget, january(day), "other days") }
    for hour in 3..=5 {
      _ = upload(ann, budget, "2027-01-02T0{hour}:00:00Z", "hour {hour}")
    }

    path = "/dataset?address={budget.percent_encode()}&as_of=2027-01-02&limit=2"
    first = anonymous().get("{path}&from={january(1)}")
    expect column(first, "periods", "first_seen") == "2027-01-02T03:00:00Z 2027-01-02T04:00:00Z"

    second = anonymous().get("{path}&from={first.text_at("next")}")
    expect column(second, "periods", "first_seen") == "2027-01-02T05:00:00Z"
    expect second.json_at("next") == "null" and second.int_at("period_count") == 3
    expect second.text_at("status") == "uncertain" and second.json_at("file") == "null"
    expect anonymous().get("{path}&from={january(3)}").int_at("periods.size") == 0
  })
}

fn clock_in_taiwan(timestamp: Str) -> Text {
  at = time.parse(timestamp) else panic("it's a time")
  Text("{at + 8h}"[11..19])
}

// Each period's event, and when its first and last captures were made.
fn outline(reply: Reply) -> Text {
  List
    .filled_by(reply.int_at("periods.size"), i => {
      first = clock_in_taiwan(reply.text_at("periods.{i}.first_seen"))
      last = clock_in_taiwan(reply.text_at("periods.{i}.last_seen"))
      "{reply.text_at("periods.{i}.event")} {first}-{last}"
    })
    .join(", ")
}

test "volunteers who get different files 20 seconds apart each day make one conflict" {
  with_server(() => {
    (ann, bo) = (sign_up("ann"), sign_up("bo"))
    for day in 1..=10 {
      _ = upload(ann, budget, march(day, "10:00:00"), "A")
      _ = upload(bo, budget, march(day, "10:00:20"), "B")
    }

    shown = history(budget)
    expect column(shown, "periods", "event") == "conflicted"
    expect shown.text_at("periods.0.first_seen") == "2026-03-01T02:00:00Z"
    expect shown.text_at("periods.0.last_seen") == "2026-03-10T02:00:20Z"
    expect column(shown, "periods.0.versions", "file.sha256") == "{digest_of("A")} {digest_of("B")}"
    expect column(shown, "periods.0.versions", "witness_count") == "1 1"
    expect column(shown, "periods.0.versions", "sighting_count") == "10 10"

    for (as_of, status) in [
      (Text("2026-03-05"), "conflicting"),
      (Text("2026-03-20"), "conflicting"),
      (march(5, "10:00:10"), "uncertain"),
      (march(5, "15:00:00"), "uncertain"),
    ] {
      answer = dataset(budget, as_of)
      expect answer.text_at("status") == status and answer.json_at("file") == "null"
      expect answer.json_at("periods") == shown.json_at("periods")
    }
  })
}

test "a different file is a conflict if another volunteer gets it within five minutes" {
  (name, clock, expected) = each(
    ("bo", "10:05:00", "conflicted"),
    ("bo", "10:05:01", "first_captured changed"),
    ("ann", "10:00:20", "first_captured changed"),
  )

  with_server(() => {
    (ann, bo) = (sign_up("ann"), sign_up("bo"))
    _ = upload(ann, budget, march(1, "10:00:00"), "A")
    _ = upload(if name == "ann" { ann } else { bo }, budget, march(1, clock), "B")
    expect column(history(budget), "periods", "event") == expected
  })
}

test "conflicts don't chain, and are found among the captures that count" {
  with_server(() => {
    by_ann = upload(sign_up("ann"), budget, march(1, "10:00:00"), "A")
    by_bo = upload(sign_up("bo"), budget, march(1, "10:03:20"), "B")
    _ = upload(sign_up("cy"), budget, march(1, "10:06:40"), "A")
    shown = history(budget)
    expect outline(shown) == "conflicted 10:00:00-10:03:20, settled 10:06:40-10:06:40"
    expect shown.text_at("periods.1.versions.0.file.sha256") == digest_of("A")
    day = dataset(budget, "2026-03-01")
    expect day.text_at("status") == "uncertain" and outline(day) == outline(shown)

    admin = log_in("admin")
    _ = rule_on(admin, by_ann, "discount")
    expect outline(history(budget)) == "conflicted 10:03:20-10:06:40"

    _ = rule_on(admin, by_ann, "restore")
    _ = rule_on(admin, by_bo, "discount")
    agreed = history(budget)
    expect outline(agreed) == "first_captured 10:00:00-10:06:40"
    expect agreed.text_at("periods.0.versions.0.file.sha256") == digest_of("A")
    expect agreed.int_at("periods.0.versions.0.witness_count") == 2
  })
}

test "a conflict takes its captures out of the runs on both sides" {
  with_server(() => {
    (ann, bo) = (sign_up("ann"), sign_up("bo"))
    for clock in ["10:00:00", "10:04:50"] { _ = upload(ann, budget, march(1, clock), "A") }
    for clock in ["10:05:10", "10:09:00", "10:10:00"] {
      _ = upload(bo, budget, march(1, clock), "B")
    }

    shown = history(budget)
    expect outline(shown)
      == "first_captured 10:00:00-10:00:00, conflicted 10:04:50-10:09:00, settled 10:10:00-10:10:00"
    expect column(shown, "periods.1.versions", "file.sha256") == "{digest_of("A")} {digest_of("B")}"
    expect column(shown, "periods.1.versions", "sighting_count") == "1 2"
    expect shown.text_at("periods.2.versions.0.file.sha256") == digest_of("B")
  })
}

test "a conflict across midnight is one on both days" {
  with_server(() => {
    ann = sign_up("ann")
    _ = upload(ann, budget, march(1, "23:59:50"), "A")
    _ = report_absence(sign_up("bo"), budget, march(2, "00:00:10"))
    _ = report_absence(ann, budget, march(4, "10:00:00"))

    shown = history(budget)
    expect outline(shown) == "conflicted 23:59:50-00:00:10, vanished 10:00:00-10:00:00"
    expect shown.json_at("periods.0.versions.0.file") == "null"
    expect shown.text_at("periods.0.versions.1.file.sha256") == digest_of("A")
    for day in [1, 2] {
      expect dataset(budget, "2026-03-0{day}").text_at("status") == "conflicting"
    }

    gap = dataset(budget, "2026-03-03")
    expect gap.text_at("status") == "uncertain" and outline(gap) == outline(shown)
  })
}

test "datasets that differ only in a fragment's route have histories of their own" {
  (first, second) = ("https://t.tw/#/d?id=1", "https://t.tw/#/d?id=2")
  with_server(() => {
    ann = sign_up("ann")
    _ = upload(ann, first, march(1), "A")
    _ = upload(ann, second, march(9), "B")
    for (url, status, file) in [(first, "last_seen", "A"), (second, "confirmed", "B")] {
      reply = dataset(url, "2026-03-09")
      expect reply.text_at("status") == status and reply.text_at("file.sha256") == digest_of(file)
    }

    expect column(anonymous().get("/addresses"), "addresses", "address") == "{first} {second}"
    expect upload(ann, "https://t.tw/#!/%7ed", march(1), "A").text_at("address")
      == "https://t.tw/#!/~d"
    expect upload(ann, "{budget}#top", march(1), "A").text_at("address") == budget
    refused = upload(ann, "https://t.tw/#/d?api_key=X", march(1), "A")
    expect refused.status() == 400 and refused.text_at("error") == "has_key"
  })
}
