import tasks
import ./rounds { looks_of, rounds_of }
import ./samples { Found, Sample, seen, sightings_of, Volunteer }

fn starts_of(sightings: [Sighting]) -> List<Int> {
  starts_in(sightings.sorted()).map(start => start.seconds())
}

test "two volunteers clash within 300 seconds, and one only within a second" {
  other: Found = each(:b, :nothing)
  expect starts_of([seen(0, :a), seen(300, other, :bo)]) == [0]
  expect starts_of([seen(0, :a), seen(301, other, :bo)]) == []
  expect starts_of([seen(0, :a), seen(0, other)]) == [0]
  expect starts_of([seen(0, :a), seen(1, other)]) == []
  expect starts_of([seen(0, :a), seen(0, :a, :bo)]) == []
}

test "conflicts don't chain" {
  expect starts_of([seen(0, :a), seen(200, :b, :bo), seen(300, :c), seen(301, :a, :cy)]) == [0]
  expect starts_of([seen(0, :a), seen(200, :b, :bo), seen(301, :c), seen(302, :a, :cy)]) == [0, 301]
}

test "a conflict begins at the earliest capture that clashes, even if another's clash ends first" {
  expect starts_of([seen(0, :a), seen(10, :b), seen(20, :a, :bo), seen(30, :b, :bo)]) == [0]
  expect starts_of([seen(0, :a), seen(10, :b), seen(20, :a, :bo), seen(301, :b, :bo)]) == [10]
}

fn check_against_model(samples: [Sample]) {
  expect starts_of(sightings_of(samples))
    == rounds_of(looks_of(samples)).filter(round => round.found.size > 1).map(round => round.first)
}

test "conflicts begin where a plain model's do" (samples: List<Sample>) {
  check_against_model(samples)
}

// Generated lists mostly clash at once, so the search seldom gets far.
test "they do for whatever two volunteers found at five times" {
  var samples = List<Sample>()
  for tick in [0, 1, 3, 5, 7] {
    samples.push(Sample { tick, found: each(:a, :b), volunteer: each(:ann, :bo) })
  }

  check_against_model(samples)
}

test "captures aren't compared with everything in their five minutes" {
  // Five minutes of ann's, which end in a change or are all changes, and then a crowd in one
  // second.
  changes = each(0, 1, 299)
  var sightings =
    List.filled_by(300, i => seen(i, if i >= 300 - changes and i % 2 == 1 { :b } else { :a }))
  sightings.append(List.filled_by(200_000, i => Sighting { ..seen(300, :a), handle: "{i}" }))
  sightings.sort()

  starts = tasks.isolated(limits: tasks.Limits { cpu: :total(200ms) }, () => starts_in(sightings))
  expect starts.size == min(changes, 1)
}
