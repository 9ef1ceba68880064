import ./rounds { looks_of, rounds_of }
import ./samples { Found, Sample, Volunteer, second_of, seen, sightings_of, Tick }

fn span_of(text: Str) -> Text? { parse_span(text).map(span => "{span.first} {span.last}") }

expect span_of("2027-01-02") == "2027-01-01T16:00:00.000Z 2027-01-02T15:59:59.000Z"
expect span_of("2027-01-02T10:00:00.9+08:00") == "2027-01-02T02:00:00.000Z 2027-01-02T02:00:00.000Z"
expect span_of(each("", "2027-02-30", "116/01/02", "2027-01-02T10:00:00")) is none
expect parse_span(each("0000-01-01", "9999-12-31")) is not none

// Returns the status, and every content that's offered.
fn ask(sightings: [Sighting], first: Int, last: Int) -> (Status, List<Found>) {
  periods = timeline.periods_of(sightings)
  span = Span { first: Moment.from_seconds(first), last: Moment.from_seconds(last) }
  answer = answer_for(periods, sightings, span)
  offered = periods[answer.start..answer.end]
  (
    answer.status,
    Found.all.filter(found => offered.any(period => period.contents.has(found.content()))),
  )
}

test "each part of a history gets its own answer" {
  sightings = [seen(1, :a), seen(3, :a), seen(5, :b), seen(7, :b), seen(7, :c), seen(308, :nothing)]
  expect ask(sightings, 0, 0) == (:no_record, [])
  expect ask(sightings, 0, 1) == (:confirmed, [:a])
  expect ask(sightings, 2, 2) == (:confirmed, [:a])
  expect ask(sightings, 4, 4) == (:uncertain, [:a, :b])
  expect ask(sightings, 3, 5) == (:uncertain, [:a, :b])
  expect ask(sightings, 7, 7) == (:conflicting, [:b, :c])
  expect ask(sightings, 309, 309) == (:last_seen, [:nothing])
  expect ask([], 0, 9) == (:no_record, [])
}

test "a conflict that's the last word stays a conflict" {
  expect ask([seen(1, :a), seen(1, :b, :bo), seen(1, :b, :cy)], 9, 9) == (:conflicting, [:a, :b])
}

// This works from the rounds of the nearest captures alone, and knows nothing of periods.
fn model(samples: [Sample], first: Int, last: Int) -> (Status, List<Found>) {
  seconds: List<Int> = samples.map(sample => second_of(sample.tick))
  within = seconds.filter(second => first <= second <= last)
  (before, after) =
    (seconds.filter(second => second < first).max(), seconds.filter(second => second > last).min())

  var relevant = copy within, agreed: Status = :confirmed
  if within.is_empty() {
    relevant.push(before else return (:no_record, []))
    if after is some(second) { relevant.push(second) } else { agreed = :last_seen }
  }

  finds = rounds_of(looks_of(samples))
    .filter(round => relevant.any(second => round.first <= second <= round.last))
    .map(round => round.found)
  offered = Found.all.filter(found => finds.any(find => find.has(found)))
  is_between = within.is_empty() and after is not none
  if finds.any(find => find != offered) or (is_between and offered.size > 1) {
    return (:uncertain, offered)
  }

  (if offered.size > 1 { :conflicting } else { agreed }, offered)
}

test "answers match a plain model" (samples: List<Sample>, one: Tick, other: Tick) {
  (first, last) = (second_of(min(one, other)), second_of(max(one, other)))
  expect ask(sightings_of(samples), first, last) == model(samples, first, last)
}

// Generated lists hardly ever have two conflicts in a row.
test "they match it for whatever was found in each of three seconds" {
  finds: List<List<Found>> = [[], [:nothing], [:a], [:b], [:nothing, :a], [:a, :b]]
  var samples = List<Sample>()
  for tick in [1, 3, each(5, 6)] {
    volunteer: Volunteer = each(:ann, :bo)
    for found in finds[each(0..finds.size)] { samples.push(Sample { tick, found, volunteer }) }
  }

  for first in 0..=7 {
    for last in first..=7 {
      (from, to) = (second_of(first), second_of(last))
      expect ask(sightings_of(samples), from, to) == model(samples, from, to)
    }
  }
}
