// Chooses among an address's changes. A change is the beginning of one of its periods.
import ./events { Event }
import ./evidence
import ./sighting { Sighting }
import ./timeline { Period }

// The seconds that a reader asks about, including both ends. It's open on a side that's none.
pub data Window { start: Moment? = none, end: Moment? = none }

fn Window.has(self, at: Moment) -> Bool {
  not (@start is some(start) and at < start) and not (@end is some(end) and end < at)
}

// Whether the period at `index` may have begun in the window.
fn Window.may_hold(self, periods: [Period], index: Size) -> Bool {
  first_seen = periods[index].first_seen
  previous = periods[..index].last() else return @has(first_seen)
  not (@start is some(start) and first_seen < start)
    and not (@end is some(end) and end <= previous.last_seen)
}

// Whether it's certain to have.
pub fn Window.must_hold(self, periods: [Period], index: Size) -> Bool {
  @has(periods[index].first_seen) and (index == 0 or @has(periods[index - 1].last_seen))
}

pub type Quorum = Int where 1 <= it, "must be a whole number, 1 or more"

// `prefix` is normalized as an address is, or is empty. `latest` keeps only each address's latest
// change among those that pass the rest.
pub data Filter {
  prefix: Text = "",
  window: Window = Window {},
  events: List<Event> = usual_events,
  min_witnesses: Quorum = 1,
  latest: Bool = false,
}

// The others only say that someone looked at the address for the first time.
pub const usual_events: List<Event> =
  Event.all.filter(event => event is not :first_captured | :not_found)

// Returns the index of each period whose beginning passes the filter, from first to last.
pub fn passing(
  filter: Filter,
  periods: [Period],
  events: [Event],
  sightings: [Sighting],
) -> List<Size> {
  var indexes = List<Size>()
  for index, period in periods {
    if filter.events.has(events[index])
        and filter.window.may_hold(periods, index)
        and has_quorum(period, sightings, filter.min_witnesses) {
      indexes.push(index)
    }
  }

  indexes
}

// Every period has one witness, so the usual request doesn't have to count them.
fn has_quorum(period: Period, sightings: [Sighting], quorum: Quorum) -> Bool {
  quorum == 1 or evidence.witnesses_of(evidence.sightings_in(period, sightings)).size >= quorum
}
