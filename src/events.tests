import ./samples { seen }
import ./sighting { Sighting }

fn events_of(sightings: [Sighting]) -> Text {
  periods = timeline.periods_of(sightings)
  List.filled_by(periods.size, index => event_at(periods, index).name).join(" ")
}

expect events_of([seen(1, :a), seen(2, :b), seen(3, :a)]) == "first_captured changed returned"

expect events_of([seen(1, :a), seen(2, :nothing), seen(3, :a)])
  == "first_captured vanished returned"

expect events_of([seen(1, :nothing), seen(2, :a)]) == "not_found appeared"
expect events_of([seen(1, :a), seen(1, :b), seen(302, :b)]) == "conflicted settled"
expect events_of([seen(1, :a), seen(1, :nothing), seen(302, :nothing)]) == "conflicted vanished"
expect events_of([seen(1, :a), seen(1, :nothing), seen(302, :b)]) == "conflicted changed"
