import ./samples { Found, Sample, second_of, seen, sightings_of }

fn period(first: Int, last: Int, found: [Found]) -> Period {
  Period {
    first_seen: Moment.from_seconds(first),
    last_seen: Moment.from_seconds(last),
    contents: found.map(one => one.content()),
  }
}

test "identical captures form one period, whoever made them" {
  expect periods_of([]) == []
  expect periods_of([seen(5, :a), seen(1, :a, :bo), seen(3, :a)]) == [period(1, 5, [:a])]
}

test "content that changes or vanishes and then returns forms separate periods" {
  between: Found = each(:b, :nothing)
  expect periods_of([seen(1, :a), seen(3, :a), seen(2, between)])
    == [period(1, 1, [:a]), period(2, 2, [between]), period(3, 3, [:a])]
}

test "captures of the same second that disagree form a period of their own" {
  expect periods_of([seen(1, :a), seen(2, :a), seen(2, :nothing, :bo), seen(3, :a)])
    == [period(1, 1, [:a]), period(2, 2, [:nothing, :a]), period(3, 3, [:a])]
}

// What was found in one second, in the order of `Found`, which is also that of the contents.
fn found_in(samples: [Sample], second: Int) -> List<Found> {
  Found.all.filter(
    found => samples.any(sample => second_of(sample.tick) == second and sample.found == found)
  )
}

test "the periods are the longest ranges whose captured seconds all agree" (samples: List<Sample>) {
  captured = samples.map(sample => second_of(sample.tick)).sorted()
  expected = captured
    .chunks_by(second => found_in(samples, second))
    .map(run => period(run[0], run[run.size - 1], found_in(samples, run[0])))

  expect periods_of(sightings_of(samples)) == expected
}
