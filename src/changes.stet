// Chooses among an address's changes. A change is the beginning of one of its periods.
import ./events { Event }
import ./evidence
import ./prefixes { Prefix }
import ./sighting { Sighting }
import ./timeline { Period }

// The seconds that a reader asks about, including both ends. It's open on a side that's none.
pub data Window { start: Moment? = none, end: Moment? = none }

fn Window.has(self, at: Moment) -> Bool {
  not (@start is some(start) and at < start) and not (@end is some(end) and end < at)
}

// A period began after the last one's last capture, and by its own first. An address's first period
// began at its first capture.
spec fn could_begin(periods: [Period], index: Int, at: Moment) -> Bool {
  0 <= index < periods.size
    and at <= periods[index].first_seen
    and if index == 0 { at == periods[0].first_seen } else { periods[index - 1].last_seen < at }
}

spec fn is_within(at: Moment, window: Window) -> Bool {
  (window.start else at) <= at <= (window.end else at)
}

spec fn is_in_window(periods: [Period], index: Int, window: Window) -> Bool {
  0 <= index < periods.size
    and if index == 0 {
      is_within(periods[0].first_seen, window)
    } else {
      (if window.start is some(start) { start <= periods[index].first_seen } else { true })
        and if window.end is some(end) { periods[index - 1].last_seen < end } else { true }
    }
}

pub spec fn is_certain(periods: [Period], index: Int, window: Window) -> Bool {
  0 <= index < periods.size
    and if index == 0 {
      is_within(periods[0].first_seen, window)
    } else {
      (if window.start is some(start) { start <= periods[index - 1].last_seen } else { true })
        and if window.end is some(end) { periods[index].first_seen <= end } else { true }
    }
}

// The harm: missing a change that may have happened in the window, or being told that one certainly
// did when it may not have.
pub proof fn window_misleads_nobody(periods: [Period], index: Size, window: Window, at: Moment) {
  require could_begin(periods, index, at)

  claim if is_within(at, window) { is_in_window(periods, index, window) }
  claim if is_certain(periods, index, window) { is_within(at, window) }
}

// Whether the period at `index` may have begun in the window.
fn Window.may_hold(self, periods: [Period], index: Size) -> Bool {
  claim result == is_in_window(periods, index, self)

  first_seen = periods[index].first_seen
  previous = periods[..index].last() else return @has(first_seen)
  not (@start is some(start) and first_seen < start)
    and not (@end is some(end) and end <= previous.last_seen)
}

// Whether it's certain to have.
pub fn Window.must_hold(self, periods: [Period], index: Size) -> Bool {
  claim if timeline.is_in_order(periods) { result == is_certain(periods, index, self) }

  @has(periods[index].first_seen) and (index == 0 or @has(periods[index - 1].last_seen))
}

pub type Quorum = Int where 1 <= it, "must be a whole number, 1 or more"

// `latest` keeps only each address's latest change among those that pass the rest.
pub data Filter {
  prefix: Prefix = prefixes.everything,
  window: Window = Window {},
  events: List<Event> = usual_events,
  min_witnesses: Quorum = 1,
  latest: Bool = false,
}

// The others only say that someone looked at the address for the first time.
pub const usual_events: List<Event> =
  Event.all.filter(event => event is not :first_captured | :not_found)

// The change has one of the events, may have happened in the window, and has enough witnesses.
pub spec fn passes(filter: Filter, periods: [Period], sightings: [Sighting], index: Int) -> Bool {
  is_in_window(periods, index, filter.window)
    and filter.events.has(events.event_at(periods, index))
    and witness_count(periods[index], sightings) >= filter.min_witnesses
}

pub spec fn count_of(filter: Filter, periods: [Period], sightings: [Sighting]) -> Int {
  range_list(0, periods.size).count(index => passes(filter, periods, sightings, index))
}

spec fn witness_count(period: Period, sightings: [Sighting]) -> Int {
  evidence.witnesses_of(sightings.filter(s => period.first_seen <= s.at <= period.last_seen)).size
}

// Returns the index of each period whose beginning passes the filter, from first to last.
pub fn passing(
  filter: Filter,
  periods: [Period],
  named: [Event],
  sightings: [Sighting],
) -> List<Size> {
  proved require sightings.is_sorted(), periods == timeline.periods_of(sightings)
  proved require named == events.events_of(periods)
  claim every i: Size { result.has(i) == passes(filter, periods, sightings, i) }
  claim result.size == count_of(filter, periods, sightings)
  claim every j in 0..result.size {
    every i in 0..j { result[i] < result[j] }
  }

  var indexes = List<Size>()
  for index, period in periods {
    if filter.events.has(named[index])
        and filter.window.may_hold(periods, index)
        and has_quorum(period, sightings, filter.min_witnesses) {
      indexes.push(index)
    }
  }

  indexes
}

// Every period has one witness, so the usual request doesn't have to count them.
fn has_quorum(period: Period, sightings: [Sighting], quorum: Quorum) -> Bool {
  proved require sightings.is_sorted()
  proved require any s in sightings { period.first_seen <= s.at <= period.last_seen }
  claim result == (witness_count(period, sightings) >= quorum)

  quorum == 1 or evidence.witnesses_of(evidence.sightings_in(period, sightings)).size >= quorum
}
