// Chooses among an address's changes. A change is the beginning of one of its periods.
import ./events { Event }

pub data Filter { events: List<Event> = usual_events }

// The others only say that someone looked at the address for the first time.
pub const usual_events: List<Event> =
  Event.all.filter(event => event is not :first_captured | :not_found)

// Returns the index of each period whose beginning passes the filter, from first to last.
pub fn passing(filter: Filter, events: [Event]) -> List<Size> {
  var indexes = List<Size>()
  for index, event in events {
    if filter.events.has(event) { indexes.push(index) }
  }

  indexes
}
