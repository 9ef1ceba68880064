import server/scenarios { TestClient, anonymous }
import ./scenes {
  budget, column, dataset, digest_of, history, january, log_in, march, report_absence, rule_on,
  sign_up, upload, with_server,
}

with scenarios

const archive = "https://archive.gov.tw/115/budget.csv"

// Each letter is what was found on one day, from January 1. `-` is nothing, and `.` is no capture.
fn capture_days(volunteer: TestClient, address: Str, days: Str) {
  for index, letter in days.bytes {
    match letter {
      '.' => {}
      '-' => _ = report_absence(volunteer, address, january(index + 1))
      else => _ = upload(volunteer, address, january(index + 1), [letter])
    }
  }
}

fn first_moves(address: Str, field: Str) -> Text {
  column(history(address), "periods.0.versions.0.moved_to", field)
}

test "a file has moved if it's seen elsewhere while its address has lost it" {
  // The days at the old address and at the new one, and the day that shows a move.
  cases: List<(Text, Text, Int?)> = [
    ("a-..", "..aa", 3),
    ("a.-.", ".a..", 2),  // The new address was found before the old one was missed.
    ("ab..", "..a.", 3),
    ("a.b.", "..a.", 3),
    ("a-.a", "..a.", 3),
    ("a.a.", ".a.a", none),  // It's a copy, since the old address still has it.
    ("a...", ".a..", none),
    (".a-.", "a...", none),  // It was only ever seen there earlier.
    ("a-..", "a...", none),
    ("a.b.", ".a.b", none),  // It's a mirror, which is fetched a day later.
    ("a-a.", "...a", none),  // It was back by then.
    ("a-..", "..b.", none),
    ("-a..", "..-.", none),  // An absence doesn't move.
  ]

  for (here, there, day) in cases {
    with_server(() => {
      ann = sign_up("ann")
      capture_days(ann, archive, there)
      capture_days(ann, budget, here)
      expect first_moves(budget, "seen_at") == (day.map(january) else "")
      expect first_moves(budget, "address") == if day is none { "" } else { archive }
    })
  }
}

test "a discounted capture shows no move" {
  with_server(() => {
    ann = sign_up("ann")
    capture_days(ann, budget, "a-")
    elsewhere = upload(ann, archive, january(3), "a")
    expect dataset(budget, "2027-01-01").text_at("periods.0.versions.0.moved_to.0.address")
      == archive

    _ = rule_on(log_in("admin"), elsewhere, "discount")
    expect first_moves(budget, "address") == ""
    expect column(anonymous().get("/files/{digest_of("a")}/captures"), "captures", "address")
      == "{budget} {archive}"
  })
}

test "an empty file doesn't move" {
  with_server(() => {
    ann = sign_up("ann")
    _ = upload(ann, budget, january(1), "")
    _ = report_absence(ann, budget, january(2))
    _ = upload(ann, archive, january(3), "")
    expect first_moves(budget, "address") == ""
  })
}

test "addresses that had the file in the same second are in order, whoever uploaded it and when" {
  places: List<Text> = ["https://a.tw/", "https://b.tw/", "https://c.tw/"]
  order = each([0, 1, 2], [0, 2, 1], [1, 0, 2], [1, 2, 0], [2, 0, 1], [2, 1, 0])
  with_server(() => {
    people = [sign_up("ann"), sign_up("bo"), sign_up("cy")]
    capture_days(people[0], budget, "a-")
    for turn, place in order { capture_days(people[turn], places[place], "..a") }
    expect first_moves(budget, "address") == places.join(" ")
  })
}

test "a file counts as replaced if any capture of the next second has another" {
  // The day at the new address, and whether that shows a move.
  (day, is_move) = each((2, false), (3, true))
  with_server(() => {
    ann = sign_up("ann")
    capture_days(ann, budget, "a.-")
    capture_days(ann, budget, "..b")
    _ = upload(ann, archive, january(day), "a")
    expect first_moves(budget, "address") == if is_move { archive } else { "" }
  })
}

test "a file's time away starts and ends to the second" {
  // The file is last seen at :10, is gone or replaced at :20, and is back at :30.
  (is_replaced, second, is_move) = each(
    (false, 10, false),
    (false, 11, true),
    (false, 29, true),
    (false, 30, false),
    (true, 19, false),
    (true, 20, true),
  )

  minute = "2027-01-01T00:00"
  with_server(() => {
    ann = sign_up("ann")
    for seen in [10, 30] { _ = upload(ann, budget, "{minute}:{seen}Z", "a") }
    _ = if is_replaced {
      upload(ann, budget, "{minute}:20Z", "b")
    } else {
      report_absence(ann, budget, "{minute}:20Z")
    }

    _ = upload(ann, archive, "{minute}:{second}Z", "a")
    expect first_moves(budget, "address") == if is_move { archive } else { "" }
  })
}

// Returns when "A" was seen at the archive, if it moved there from the budget's first period, which
// is on 1 March. All three routes have to show the same.
fn move_of_a() -> Text {
  reply = history(budget)
  place = if reply.json_at("periods.0.versions.0.file").contains(digest_of("A")) { 0 } else { 1 }
  path = "versions.{place}.moved_to"
  shown = reply.json_at("periods.0.{path}")
  expect dataset(budget, "2026-03-01").json_at("periods.0.{path}") == shown
  changes =
    anonymous().get("/changes?prefix={budget}&event=first_captured,conflicted&until=2026-03-01")
  expect changes.json_at("changes.0.period.{path}") == shown
  expect shown == "[]" or column(reply, "periods.0.{path}", "address") == archive
  column(reply, "periods.0.{path}", "seen_at")
}

test "a file's time away may start inside a conflict" {
  (at_archive, is_replaced, is_gone_next_day, expected) = each(
    ("10:03:00", false, true, "2026-03-01T02:03:00Z"),
    ("10:00:00", false, true, ""),
    ("10:03:00", false, false, ""),
    ("10:03:00", true, true, ""),
    ("10:04:00", true, true, "2026-03-01T02:04:00Z"),
  )

  with_server(() => {
    (ann, bo) = (sign_up("ann"), sign_up("bo"))
    _ = upload(ann, budget, march(1), "A")
    _ = upload(bo, archive, march(1, at_archive), "A")
    _ = if is_replaced {
      upload(bo, budget, march(1, "10:04:00"), "B")
    } else {
      report_absence(bo, budget, march(1, "10:04:00"))
    }

    if is_gone_next_day {
      _ = report_absence(ann, budget, march(2))
      expect column(history(budget), "periods", "event") == "conflicted vanished"
    }

    expect move_of_a() == expected
  })
}

test "a file's time away may end inside a conflict" {
  (at_archive, expected) = each(("10:02:00", "2026-03-03T02:02:00Z"), ("10:04:00", ""))
  with_server(() => {
    (ann, bo) = (sign_up("ann"), sign_up("bo"))
    _ = upload(ann, budget, march(1), "A")
    _ = report_absence(ann, budget, march(2))
    _ = report_absence(bo, budget, march(3))
    _ = upload(bo, archive, march(3, at_archive), "A")
    _ = upload(ann, budget, march(3, "10:04:00"), "A")
    expect column(history(budget), "periods", "event") == "first_captured vanished conflicted"
    expect move_of_a() == expected
  })
}
