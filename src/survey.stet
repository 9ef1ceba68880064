// Goes through the whole shelf for a page of changes.
import ./address { Address }
import ./address_walk { is_passed }
import ./changes { Filter }
import ./events { Event }
import ./inputs { PageSize }
import ./position { order_of, Position }
import ./state { State }
import ./timeline
import ./views { History }

// What one address's changes come from. `events` has one for each period, and `change_count` is how
// many of those pass the filter.
pub data Source { history: History, events: List<Event>, change_count: Int }

// The beginning of the source's period at `index`. An address's changes share its history, which is
// freed if none of them is on the page.
pub data Change { source: Frozen<Source>, index: Size, first_seen: Moment }

fn Change.order(self) -> (Duration, Str) { order_of(@first_seen, @source.history.address) }

// `next` is the position of the last change, if there are more after it.
pub data Page { changes: List<Change>, next: Position? }

// Returns up to `limit` of the changes that pass the filter and come after `from`, in order.
pub fn page_of(state: State, filter: Filter, from: Position?, limit: PageSize) -> Page {
  claim result.changes.size <= limit, is_in_order(result.changes)
  claim every change in result.changes {
    change.source.history == views.history_of(state, change.source.history.address)
      and belongs(change, filter, from)
  }

  claim every address: Address {
    if views.history_of(state, address) returns history {
      every index: Size {
        if is_due(history, index, filter, from) {
          is_listed(history, index, result.changes)
            or (result.next is some(next) and precedes(next, position_in(history, index)))
        }
      }
    }
  }

  claim if result.next is some(next) {
    result.changes.size == limit
      and next == result.changes[limit - 1].position()
      and any later: Change {
        later.source.history == views.history_of(state, later.source.history.address)
          and belongs(later, filter, next)
      }
  }

  var listed = first_changes(state, filter, from, limit + 1)
  if listed.size <= limit { return Page { changes: listed, next: none } }

  last = listed[limit - 1]
  next = Position { first_seen: last.first_seen, address: last.source.history.address }
  prove belongs(listed[limit], filter, next)
  listed.truncate(limit)
  Page { changes: listed, next }
}

spec fn precedes(one: Position, other: Position) -> Bool {
  one.first_seen > other.first_seen
    or (one.first_seen == other.first_seen and one.address.url < other.address.url)
}

spec fn Change.position(self) -> Position {
  Position { first_seen: @first_seen, address: @source.history.address }
}

spec fn position_in(history: History, index: Size) -> Position {
  first_seen = history.periods.get(index)?.first_seen else Moment.epoch()
  Position { first_seen, address: history.address }
}

// No change is there twice, either.
spec fn is_in_order(listed: [Change]) -> Bool {
  every j in 0..listed.size {
    every i in 0..j { precedes(listed[i].position(), listed[j].position()) }
  }
}

// The reader asked for the change that begins the period at `index`, and no earlier page had it.
spec fn is_due(history: History, index: Size, filter: Filter, from: Position?) -> Bool {
  filter.prefix.keeps(history.address)
    and changes.passes(filter, history.periods, history.sightings, index)
    and (not filter.latest or every later: Size {
      later <= index or not changes.passes(filter, history.periods, history.sightings, later)
    })
    and if from is some(last) { precedes(last, position_in(history, index)) } else { true }
}

spec fn belongs(change: Change, filter: Filter, from: Position?) -> Bool {
  is_due(change.source.history, change.index, filter, from)
    and change.position() == position_in(change.source.history, change.index)
    and change.source.change_count
      == changes.count_of(filter, change.source.history.periods, change.source.history.sightings)
}

spec fn is_listed(history: History, index: Size, listed: [Change]) -> Bool {
  any change in listed { change.source.history == history and change.index == index }
}

// The list has the change, or is full of ones that come before it.
spec fn is_accounted_for(position: Position, listed: [Change], limit: Size) -> Bool {
  (any change in listed { change.position() == position })
    or (listed.size == limit and every change in listed { precedes(change.position(), position) })
}

spec fn is_covered(
  history: History,
  filter: Filter,
  from: Position?,
  listed: [Change],
  limit: Size,
) -> Bool {
  every index: Size {
    if is_due(history, index, filter, from) {
      is_accounted_for(position_in(history, index), listed, limit)
    }
  }
}

fn first_changes(state: State, filter: Filter, from: Position?, limit: Size) -> List<Change> {
  claim result.size <= limit, is_in_order(result)
  claim every change in result {
    change.source.history == views.history_of(state, change.source.history.address)
      and belongs(change, filter, from)
  }

  claim every address: Address {
    if views.history_of(state, address) returns history {
      is_covered(history, filter, from, result, limit)
    }
  }

  var listed = List<Change>(), last: Text? = none
  while address_walk.next_kept(state, filter.prefix, last) is some(address) {
    invariant every change in listed {
      change.source.history == views.history_of(state, change.source.history.address)
        and belongs(change, filter, from)
        and is_passed(change.source.history.address, last)
    }

    invariant every done: Address {
      if views.history_of(state, done) returns history {
        not is_passed(done, last) or is_covered(history, filter, from, listed, limit)
      }
    }

    add_changes(edit listed, views.history_of(state, address), filter, from, limit)
    last = address.url
  }

  listed
}

fn add_changes(
  edit listed: List<Change>,
  take history: History,
  filter: Filter,
  from: Position?,
  limit: Size,
) {
  proved require history.sightings.is_sorted(),
    history.periods == timeline.periods_of(history.sightings)
  proved require filter.prefix.keeps(history.address)
  proved require listed.size <= limit, is_in_order(listed)
  proved require every change in listed { change.source.history.address != history.address }
  claim listed.size <= limit, is_in_order(listed)
  claim every change in listed {
    (old listed).has(change)
      or (change.source.history == old history and belongs(change, filter, from))
  }

  claim every position: Position {
    if is_accounted_for(position, old listed, limit) { is_accounted_for(position, listed, limit) }
  }

  claim is_covered(old history, filter, from, listed, limit)

  period_events = events.events_of(history.periods)
  passing = changes.passing(filter, history.periods, period_events, history.sightings)
  source = Frozen.of(Source { history, events: period_events, change_count: passing.size })
  indexes = if filter.latest { passing.last_items(1) } else { passing[..] }
  for done, index in indexes {
    invariant every change in listed {
      (old listed).has(change)
        or (change.source.history == source.history
          and belongs(change, filter, from)
          and indexes[..done].has(change.index))
    }

    invariant every i in indexes[..done] {
      if is_due(source.history, i, filter, from) {
        is_accounted_for(position_in(source.history, i), listed, limit)
      }
    }

    change = Change { source, index, first_seen: source.history.periods[index].first_seen }
    if from is some(last) and change.order() <= order_of(last.first_seen, last.address) { continue }
    keep_if_early(edit listed, change, limit)
  }
}

fn keep_if_early(edit listed: List<Change>, take change: Change, limit: Size) {
  proved require listed.size <= limit, is_in_order(listed)
  proved require every other in listed { other.position() != change.position() }
  claim listed.size <= limit, is_in_order(listed)
  claim every kept in listed { kept == old change or (old listed).has(kept) }
  claim every position: Position {
    if position == (old change).position() or is_accounted_for(position, old listed, limit) {
      is_accounted_for(position, listed, limit)
    }
  }

  listed.insert(listed.partition_point(other => other.order() < change.order()), change)
  listed.truncate(limit)
}
