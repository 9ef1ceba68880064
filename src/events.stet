// What happened to an address at the start of each period.
import ./timeline { Period }
import ./sighting { Content }

// - `first_captured`: there's no earlier period, and this one has a file.
// - `not_found`: there's no earlier period, and nothing was there.
// - `settled`: after a conflict, the captures agree on one of its files.
// - `returned`: it has a file that an earlier period had.
// - `appeared`: it has a new file, where there was nothing.
pub type Event =
  | first_captured
  | not_found
  | changed
  | vanished
  | appeared
  | returned
  | conflicted
  | settled

pub fn event_at(periods: [Period], index: Size) -> Event {
  event_given(periods, index, content => periods[..index].any(it => it.contents.has(content)))
}

// Returns every period's event in one pass. A live feed has too many for each to search the rest.
pub fn events_of(periods: [Period]) -> List<Event> {
  claim result.size == periods.size
  claim every i in 0..periods.size { result[i] == event_at(periods, i) }

  var events = List<Event>(), earlier = Set<Content>()
  for index, period in periods {
    invariant every content: Content {
      earlier.has(content) == periods[..index].any(it => it.contents.has(content))
    }

    events.push(event_given(periods, index, content => earlier.has(content)))
    earlier.extend(period.contents)
  }

  events
}

inline fn event_given(periods: [Period], index: Size, was_earlier: fn(Content) -> Bool) -> Event {
  [content] = periods[index].contents else return :conflicted
  previous = periods[..index].last()
    else return if content == sighting.absent { :not_found } else { :first_captured }

  if content == sighting.absent { return :vanished }
  if previous.contents.has(content) { return :settled }
  if was_earlier(content) { return :returned }
  if previous.contents == [sighting.absent] { :appeared } else { :changed }
}
