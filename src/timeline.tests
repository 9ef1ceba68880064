import ./rounds { looks_of }
import ./samples { Found, Sample, seen, sightings_of }

fn period(first: Int, last: Int, found: [Found]) -> Period {
  Period {
    first_seen: Moment.from_seconds(first),
    last_seen: Moment.from_seconds(last),
    contents: found.map(one => one.content()),
  }
}

test "identical captures form one period, whoever made them" {
  expect periods_of([]) == []
  expect periods_of([seen(5, :a), seen(1, :a, :bo), seen(3, :a)]) == [period(1, 5, [:a])]
}

test "content that changes or vanishes and then returns forms separate periods" {
  between: Found = each(:b, :nothing)
  expect periods_of([seen(1, :a), seen(3, :a), seen(2, between)])
    == [period(1, 1, [:a]), period(2, 2, [between]), period(3, 3, [:a])]
}

test "captures of the same second that disagree form a period of their own" {
  expect periods_of([seen(0, :a), seen(301, :a), seen(301, :nothing, :bo), seen(602, :a)])
    == [period(0, 0, [:a]), period(301, 301, [:nothing, :a]), period(602, 602, [:a])]
}

test "a conflict takes in every capture of its 300 seconds, whoever made it" {
  sightings = [
    seen(0, :a),
    seen(1, :a),
    seen(1, :b),
    seen(150, :a, :cy),
    seen(301, :c),
    seen(302, :c),
  ]
  expect periods_of(sightings)
    == [period(0, 0, [:a]), period(1, 301, [:a, :b, :c]), period(302, 302, [:c])]
}

test "neighboring conflicts are one period only if they're over just the same contents" {
  first = [seen(0, :a), seen(20, :b, :bo)]
  expect periods_of(first + [seen(900, :b), seen(920, :a, :bo)]) == [period(0, 920, [:a, :b])]
  expect periods_of(first + [seen(900, :b), seen(920, :a, :bo), seen(930, :c)])
    == [period(0, 20, [:a, :b]), period(900, 930, [:a, :b, :c])]
}

test "the periods are the longest runs of rounds that found the same" (samples: List<Sample>) {
  expected = rounds.rounds_of(looks_of(samples))
    .chunks_by(round => copy round.found)
    .map(run => period(run[0].first, run[run.size - 1].last, run[0].found))

  expect periods_of(sightings_of(samples)) == expected
}
