import ./samples { Sample, seen, sightings_of }
import ./sighting { Sighting }

fn names_of(sightings: [Sighting]) -> Text {
  periods = timeline.periods_of(sightings)
  List.filled_by(periods.size, index => event_at(periods, index).name).join(" ")
}

expect names_of([seen(1, :a), seen(2, :b), seen(3, :a)]) == "first_captured changed returned"

expect names_of([seen(1, :a), seen(2, :nothing), seen(3, :a)]) == "first_captured vanished returned"

expect names_of([seen(1, :nothing), seen(2, :a)]) == "not_found appeared"
expect names_of([seen(1, :a), seen(1, :b), seen(302, :b)]) == "conflicted settled"
expect names_of([seen(1, :a), seen(1, :nothing), seen(302, :nothing)]) == "conflicted vanished"
expect names_of([seen(1, :a), seen(1, :nothing), seen(302, :b)]) == "conflicted changed"

test "one pass names each event as a search does" (samples: List<Sample>) {
  periods = timeline.periods_of(sightings_of(samples))
  expect events_of(periods) == List.filled_by(periods.size, index => event_at(periods, index))
}
