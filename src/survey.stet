// Goes through the whole shelf for a page of changes.
import ./address { Address }
import ./changes { Filter }
import ./events { Event }
import ./inputs { PageSize }
import ./position { order_of, Position }
import ./state { State }
import ./views { History }

// An address that has changes. `events` has one for each period, and `change_count` is how many of
// those pass the filter.
pub type Source {
  pub readonly history: History,
  pub readonly events: List<Event>,
  pub readonly change_count: Int,
}
  claim @history.sightings.is_sorted()

// The beginning of the source's period at `index`. An address's changes share its history, which is
// freed if none of them is on the page.
pub data Change { source: Frozen<Source>, index: Size, first_seen: Moment }

fn Change.order(self) -> (Duration, Str) { order_of(@first_seen, @source.history.address) }

// `next` is the position of the last change, if there are more after it.
pub data Page { changes: List<Change>, next: Position? }

// Returns up to `limit` of the changes that pass the filter and come after `from`, in order.
pub fn page_of(state: State, filter: Filter, from: Position?, limit: PageSize) -> Page {
  var listed = first_changes(state, filter, from, limit + 1)
  if listed.size <= limit { return Page { changes: listed, next: none } }

  listed.truncate(limit)
  last = listed[limit - 1]
  next = Position { first_seen: last.first_seen, address: last.source.history.address }
  Page { changes: listed, next }
}

fn first_changes(state: State, filter: Filter, from: Position?, limit: Size) -> List<Change> {
  var listed = List<Change>(), last = ""
  while state.address_after(filter.prefix, last) is some(address) {
    history = views.history_of(state, address)
    period_events = events.events_of(history.periods)
    indexes = changes.passing(filter, history.periods, period_events, history.sightings)
    source = Frozen.of(Source { history, events: period_events, change_count: indexes.size })
    for index in if filter.latest { indexes.last_items(1) } else { indexes[..] } {
      first_seen = source.history.periods[index].first_seen
      if is_after(from, first_seen, address) {
        keep_if_early(edit listed, Change { source, index, first_seen }, limit)
      }
    }

    last = address.url
  }

  listed
}

fn is_after(from: Position?, first_seen: Moment, address: Address) -> Bool {
  last = from else return true
  order_of(last.first_seen, last.address) < order_of(first_seen, address)
}

fn keep_if_early(edit listed: List<Change>, take change: Change, limit: Size) {
  listed.insert(listed.partition_point(other => other.order() < change.order()), change)
  listed.truncate(limit)
}
