// Goes through the whole shelf for a page of changes.
import ./changes { Filter }
import ./events { Event }
import ./state { State }
import ./views { History }

// An address that has changes. `events` has one for each period, and `change_count` is how many of
// those pass the filter.
pub data Source { history: History, events: List<Event>, change_count: Int }

// The beginning of the source's period at `index`. An address's changes share its history, which is
// freed if none of them is on the page.
pub data Change { source: Frozen<Source>, index: Size, first_seen: Moment }

// The latest comes first, and ties go by address.
fn Change.order(self) -> (Duration, Str) {
  (Moment.epoch() - @first_seen, @source.history.address.url)
}

// Returns the first `limit` of the changes that pass the filter, in order.
pub fn first_changes(state: State, filter: Filter, limit: Size) -> List<Change> {
  var listed = List<Change>(), last = ""
  while state.address_after(filter.prefix, last) is some(address) {
    history = views.history_of(state, address)
    period_events = events.events_of(history.periods)
    indexes = changes.passing(filter, history.periods, period_events, history.sightings)
    source = Frozen.of(Source { history, events: period_events, change_count: indexes.size })
    for index in if filter.latest { indexes.last_items(1) } else { indexes[..] } {
      change = Change { source, index, first_seen: source.history.periods[index].first_seen }
      keep_if_early(edit listed, change, limit)
    }

    last = address.url
  }

  listed
}

fn keep_if_early(edit listed: List<Change>, take change: Change, limit: Size) {
  listed.insert(listed.partition_point(other => other.order() < change.order()), change)
  listed.truncate(limit)
}
