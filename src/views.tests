// Takes each list inside a period up to its limit of 20, and past it.
import random
import server/scenarios
import ./scenes {
  budget, column, dataset, digest_of, history, january, report_absence, sign_up, upload,
  with_server,
}

with scenarios

// Returns `count` names such as "v07", in order.
fn numbered(prefix: Str, count: Int) -> List<Text> {
  List.filled_by(count, i => "{prefix}{i.zero_pad(2)}")
}

test "the first 20 witnesses by name are listed, and all are counted" {
  names = numbered("v", each(20, 21))
  with_server(() => {
    for name in reverse names { _ = report_absence(sign_up(name), budget, january(1)) }

    for reply in [history(budget), dataset(budget, "2027-01-01")] {
      expect reply.int_at("periods.0.versions.0.witness_count") == names.size
      expect reply.json_at("periods.0.versions.0.witnesses") == json.encode(numbered("v", 20))
      expect reply.int_at("periods.0.versions.0.sighting_count") == names.size
      expect column(reply, "periods.0.versions.0.sightings", "volunteer") == names[..20].join(" ")
    }
  })
}

test "the 20 best witnessed versions are listed, and all are counted" {
  bodies = numbered("file ", each(20, 21)).sorted_by(body => digest_of(body))
  with_server(() => {
    ann = sign_up("ann")
    for body in reverse bodies { _ = upload(ann, budget, january(1), body) }

    // By its digest alone, this one would come last.
    best = bodies[bodies.size - 1]
    _ = upload(sign_up("bo"), budget, january(1), best)

    expected = "{digest_of(best)} " + bodies[..19].map(body => digest_of(body)).join(" ")
    for reply in [history(budget), dataset(budget, "2027-01-01")] {
      expect reply.int_at("periods.0.version_count") == bodies.size
      expect column(reply, "periods.0.versions", "file.sha256") == expected
    }
  })
}

test "20 sightings are listed wherever the date falls, or all if there are fewer" {
  // How many days were captured, the date, and the first and last days that are listed.
  (days, date, first, last) = each(
    (15, "2027-02-01", 1, 15),
    (20, "2027-01-18", 1, 20),
    (21, "2027-02-01", 2, 21),
    (31, "2027-01-02", 1, 20),
    (31, "2027-01-29", 12, 31),
  )

  with_server(() => {
    ann = sign_up("ann")
    for day in 1..=days { _ = report_absence(ann, budget, january(day)) }

    expect column(dataset(budget, date), "periods.0.versions.0.sightings", "fetched_at")
      == List.filled_by(last - first + 1, i => january(first + i)).join(" ")
    expect column(history(budget), "periods.0.versions.0.sightings", "fetched_at")
      == List.filled_by(min(days, 20), i => january(1 + i)).join(" ")
  })
}

test "the first 20 addresses that a file moved to are listed, and all are counted" {
  places = numbered("https://archive.gov.tw/", each(20, 21)).reversed()
  with_server(() => {
    ann = sign_up("ann")
    _ = upload(ann, budget, january(1), "a")
    _ = report_absence(ann, budget, january(2))
    for i, place in reverse places { _ = upload(ann, place, january(3 + i), "a") }
    _ = upload(ann, places[0], january(30), "a")

    for reply in [history(budget), dataset(budget, "2027-01-01")] {
      expect reply.int_at("periods.0.versions.0.moved_to_count") == places.size
      expect column(reply, "periods.0.versions.0.moved_to", "address") == places[..20].join(" ")
      expect reply.text_at("periods.0.versions.0.moved_to.0.seen_at") == january(3)
    }
  })
}

// Each second has up to 30 sightings, whose names are in the opposite order to their handles.
test "the sightings that are listed are the nearest by time and then by name" (seed: u64) {
  var rng = random.new(seed), state = State {}, sightings = List<Sighting>()
  handles = numbered("h", 30)
  for index, handle in handles {
    _ = state.sign(handle, handle)
    _ = state.sign(handle, "n{99 - index}")
  }

  for second in 0..1 + rng.below(5) {
    for handle in handles.first_items(1 + rng.below(30)) {
      sightings.push(Sighting { at: Moment.from_seconds(second), content: sighting.absent, handle })
    }
  }

  near = Moment.from_seconds(rng.below(7) - 1)
  all = sightings.map(s => (s.at, state.name_of(s.handle))).sorted()
  skipped = (all.count(((at, _)) => at < near) - 10).clamp(0, max(all.size - 20, 0))
  listed = sighting_views(state, address.parse(budget) else panic("it's valid"), sightings, near)
  expect listed.map(s => (s.fetched_at.moment(), copy s.volunteer))
    == all[skipped..].first_items(20)
}
