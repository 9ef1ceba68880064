// Spots a file that left one address and turned up at another.
import server/store
import ./address { Address }
import ./sighting { Content, Sighting }
import ./state { Capture, State }
import ./timeline { Period }

// An address that a file moved to, and when it was first seen there since.
pub data Move { seen_at: Moment, address: Address }

fn Move.order(self) -> (Moment, Str) { (@seen_at, @address.url) }

// When a sighting at another address shows a move. It doesn't include `until`.
data Window { from: Moment, until: Moment? }

fn Window.has(self, at: Moment) -> Bool {
  @from <= at and if @until is some(until) { at < until } else { true }
}

fn Window.shows(self, capture: Capture, content: Content) -> Bool {
  not capture.is_discounted() and capture.sighting.content == content and @has(capture.sighting.at)
}

// Returns none unless the address lost `content` when the period at `index` ended.
fn time_away(periods: [Period], index: Size, content: Content) -> Window? {
  claim (result is none) == (index + 1 == periods.size or periods[index + 1].contents.has(content))
  claim if result is some(window) {
    every i in index + 1..periods.size {
      if periods[i].contents.has(content) and timeline.is_in_order(periods) {
        window.until is some(until) and until <= periods[i].first_seen
      }
    }
  }

  later = periods[index + 1..]
  next = try later.first()
  if next.contents.has(content) { return none }

  // A file that was replaced has to outlast its replacement's arrival. Otherwise two addresses that
  // are updated together would seem to trade every version, if one is always fetched first.
  from = if next.contents == [sighting.absent] {
    periods[index].last_seen + 1s
  } else {
    next.first_seen
  }

  Window { from, until: later.first_where(period => period.contents.has(content))?.first_seen }
}

// Returns the other addresses that had `content` after the period at `index` and before it came
// back. The earliest comes first, and those of one second are in order of their addresses.
pub fn destinations(state: State, periods: [Period], index: Size, content: Content) -> List<Move> {
  claim if can_move(state, content) and time_away(periods, index, content) is some(window) {
    are_first_seen(result, state, content, window)
  } else {
    result.is_empty()
  }

  digest = content.digest() else return []

  // Any two empty files are the same, which says nothing about where either came from.
  if state.file(digest).blob.size == 0 { return [] }

  window = time_away(periods, index, content) else return []
  in_order(first_sightings(state, content, window))
}

// Two shelves that agree show the same moves, in the same order.
pub proof fn moves_agree(a: State, b: State, periods: [Period], index: Size, content: Content) {
  require a.agrees_with(b)
  require destinations(a, periods, index, content) returns _
  require destinations(b, periods, index, content) returns _

  claim destinations(a, periods, index, content) == destinations(b, periods, index, content)

  spec in_a = destinations(a, periods, index, content)
  spec in_b = destinations(b, periods, index, content)
  prove every address: Address {
    every at: Moment { had(a, address, content, at) == had(b, address, content, at) }
  }

  same_members_sorted(in_a, in_b, (x, y) => x.order() < y.order())
}

// The harm: being sent to look for a file at the address that lost it, or at one that only had it
// before it was lost.
pub proof fn a_move_leads_away(
  state: State,
  address: Address,
  sightings: [Sighting],
  index: Size,
  content: Content,
) {
  spec periods = timeline.periods_of(sightings)

  require every s: Sighting { sightings.has(s) == state.counts(address, s) }
  require index < periods.size

  claim every move in destinations(state, periods, index, content) {
    move.address != address and periods[index].last_seen < move.seen_at
  } by {
    prove every s: Sighting {
      if state.counts(address, s) and s.content == content { s.at != move.seen_at }
    }
  }
}

spec fn can_move(state: State, content: Content) -> Bool {
  content.digest() is some(digest) and state.files.row(digest) is some(file) and file.blob.size > 0
}

// The moves are in order, and are each address's first counted sighting within the window.
spec fn are_first_seen(moves: [Move], state: State, content: Content, window: Window) -> Bool {
  is_ascending(moves) and every move: Move {
    moves.has(move) == is_first_seen(move, state, content, window)
  }
}

spec fn is_ascending(moves: [Move]) -> Bool {
  every j in 0..moves.size {
    every i in 0..j { moves[i].order() < moves[j].order() }
  }
}

spec fn is_first_seen(move: Move, state: State, content: Content, window: Window) -> Bool {
  window.has(move.seen_at)
    and had(state, move.address, content, move.seen_at)
    and every at: Moment {
      if window.has(at) and had(state, move.address, content, at) { move.seen_at <= at }
    }
}

// A capture that isn't discounted says that the address had that content then.
spec fn had(state: State, address: Address, content: Content, at: Moment) -> Bool {
  opaque
  any s: Sighting {
    state.counts(address, s) and s.content == content and s.at == at
  }
}

fn in_order(found: Map<Address, Moment>) -> List<Move> {
  claim is_ascending(result)
  claim every move: Move {
    result.has(move) == (found.get(move.address) == move.seen_at)
  }

  found.entry_list()
    .map(entry => Move { seen_at: entry.value, address: entry.key })
    .sorted_by(move => move.order())
}

// Returns when each address was first seen with that file during the window.
fn first_sightings(state: State, content: Content, window: Window) -> Map<Address, Moment> {
  claim every address, at in result { window.has(at) and had(state, address, content, at) }
  claim every address: Address {
    every at: Moment {
      if window.has(at) and had(state, address, content, at) {
        result.get(address) is some(first) and first <= at
      }
    }
  }

  digest = content.digest() else panic("only a file moves")
  var found = Map<Address, Moment>()
  for row in captures_in(state, digest, window) {
    invariant every id: Text {
      if state.captures.row(id) is some(counted) and window.shows(counted, content) {
        _rest.rows_left().has(id)
          or found.get(counted.address) is some(at) and at <= counted.sighting.at
      }
    }

    capture = row.value()
    if window.shows(capture, content) {
      prove state.counts(capture.address, capture.sighting)
      edit first = found.get_or_insert(capture.address, capture.sighting.at)
      first = min(first, capture.sighting.at)
    }
  }

  found
}

type ByFile = store.Iter<Text, Capture, store.InMemory, store.ByIndex<(Text, Moment)>>

// Walks just the file's captures from that window, since a file may have very many others.
fn captures_in(state: State, digest: Str, window: Window) -> ByFile {
  claim every id: Text {
    if state.captures.row(id) is some(capture)
        and capture.sighting.content.digest() == digest
        and window.has(capture.sighting.at) {
      result.rows_left().has(id)
    }
  }

  by_file = state.captures.all_by(it => it.file)
  until = window.until else return by_file.under(digest).from((digest, window.from))

  earlier = by_file.before((digest, until))
  prove every id: Text {
    if state.captures.row(id) is some(c)
        and c.sighting.content.digest() == digest
        and c.sighting.at < until {
      earlier.rows_left().has(id)
    }
  }

  earlier.from((digest, window.from))
}
