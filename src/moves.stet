// Spots a file that left one address and turned up at another.
import sha256
import server/store
import ./address { Address }
import ./sighting { Content, Sighting }
import ./state { Capture, State }
import ./timeline { Period, was_seen }

// An address that a file moved to, and when it was first seen there since.
pub data Move { seen_at: Moment, address: Address }

pub fn Move.order(self) -> (Moment, Str) { (@seen_at, @address.url) }

// The earliest of a file's moves, and a fingerprint of each address that it moved to. Anyone can
// upload it at very many long addresses, so a read has no room to hold them all.
pub data Moves { earliest: List<Move> = [], fingerprints: Set<Fingerprint> = Set() }

pub type Fingerprint = [u8; 32]

fn fingerprint(address: Address) -> Fingerprint { sha256.sha256(address.url) }

// When a sighting at another address shows a move. It doesn't include `until`.
pub data Window { from: Moment, until: Moment? }

pub fn Window.has(self, at: Moment) -> Bool {
  @from <= at and if @until is some(until) { at < until } else { true }
}

fn Window.shows(self, capture: Capture, content: Content) -> Bool {
  not capture.is_discounted() and capture.sighting.content == content and @has(capture.sighting.at)
}

// Returns none unless the address lost `content` when the period at `index` ended. `sorted` has the
// sightings that the periods come from.
fn time_away(periods: [Period], sorted: [Sighting], index: Size, content: Content) -> Window? {
  claim (result is none) == (index + 1 == periods.size or periods[index + 1].contents.has(content))

  if not is_lost(periods, index, content) { return none }
  last = last_seen_by(sorted, content, periods[index].last_seen)
  Window { from: gone_from(sorted, last), until: back_at(periods, sorted, index, content) }
}

// Whether there's a period after the one at `index`, and it lacks `content`.
pub fn is_lost(periods: [Period], index: Size, content: Content) -> Bool {
  periods[index + 1..].first() is some(next) and not next.contents.has(content)
}

// Returns when `content` was next seen after the period at `index`. Going by the periods skips the
// sightings in between.
fn back_at(periods: [Period], sorted: [Sighting], index: Size, content: Content) -> Moment? {
  claim if sorted.is_sorted()
      and timeline.is_in_order(periods)
      and timeline.covers_all(periods, sorted) {
    (if result is some(at) {
      periods[index].last_seen < at and was_seen(sorted, at, content)
    } else {
      true
    })
      and every s in sorted {
        if s.content == content and periods[index].last_seen < s.at {
          result is some(at) and at <= s.at
        }
      }
  }

  back = try periods[index + 1..].first_where(period => period.contents.has(content))
  first_seen_from(sorted, content, back.first_seen)
}

fn last_seen_by(sorted: [Sighting], content: Content, end: Moment) -> Moment {
  claim if sorted.is_sorted() {
    result <= end and was_seen(sorted, result, content) and every s in sorted {
      if s.content == content and s.at <= end { s.at <= result }
    }
  }

  earlier = sorted[..count_up_to(sorted, end)]
  earlier.last_where(s => s.content == content)?.at else panic("a period's content was seen in it")
}

fn first_seen_from(sorted: [Sighting], content: Content, start: Moment) -> Moment {
  claim if sorted.is_sorted() {
    start <= result and was_seen(sorted, result, content) and every s in sorted {
      if s.content == content and start <= s.at { result <= s.at }
    }
  }

  later = sorted[sorted.partition_point(s => s.at < start)..]
  later.first_where(s => s.content == content)?.at else panic("a period's content was seen in it")
}

// Returns when a file that was last seen at `last` counts as gone, by the next second's sightings.
pub fn gone_from(sorted: [Sighting], last: Moment) -> Moment {
  claim if sorted.is_sorted() {
    last < result and every next in sorted {
      if is_next_after(sorted, last, next) {
        result == if has_file_at(sorted, next.at) { next.at } else { last + 1s }
      }
    }
  }

  start = count_up_to(sorted, last)
  missed_at = sorted[start].at
  is_replaced = sorted[start..count_up_to(sorted, missed_at)].any(s => s.content != sighting.absent)
  prove if sorted.is_sorted() { is_next_after(sorted, last, sorted[start]) }
  prove if sorted.is_sorted() { is_replaced == has_file_at(sorted, missed_at) }

  // A file that was replaced has to outlast its replacement's arrival. Otherwise two addresses that
  // are updated together would seem to trade every version, if one is always fetched first.
  if is_replaced { missed_at } else { last + 1s }
}

spec fn is_next_after(sightings: [Sighting], at: Moment, next: Sighting) -> Bool {
  at < next.at and every s in sightings { s.at <= at or next.at <= s.at }
}

spec fn has_file_at(sightings: [Sighting], at: Moment) -> Bool {
  any s in sightings { s.at == at and s.content != sighting.absent }
}

// Counts the sightings of that second and earlier.
fn count_up_to(sorted: [Sighting], at: Moment) -> Size { sorted.partition_point(s => s.at <= at) }

// A file's time away goes by its own captures, even inside a conflict. `last` is its last in the
// period, and `next` is of the next later second at which the address was captured.
pub proof fn time_away_is_exact(
  sorted: [Sighting],
  index: Size,
  last: Sighting,
  next: Sighting,
  at: Moment,
) {
  spec periods = timeline.periods_of(sorted)

  require sorted.is_sorted(), sorted.has(last), sorted.has(next)
  require index < periods.size, timeline.shows(periods[index], last)
  require every s in sorted {
    if s.content == last.content and timeline.shows(periods[index], s) { s.at <= last.at }
  }

  require is_next_after(sorted, last.at, next)

  spec has_left = if has_file_at(sorted, next.at) { next.at <= at } else { last.at + 1s <= at }
  spec is_back = any s in sorted { s.content == last.content and last.at < s.at <= at }
  claim if time_away(periods, sorted, index, last.content) is some(window) {
    window.has(at) == (has_left and not is_back)
  }
}

// Returns false for an absence, and for an empty file. Any two of those are the same, which says
// nothing about where either came from.
pub fn is_movable(state: State, content: Content) -> Bool {
  content.digest() is some(digest) and state.file(digest).blob.size > 0
}

// Finds the other addresses that had `content` during its time away from the period at `index`,
// and lists up to `limit`. The earliest comes first, and those of one second go by their addresses.
pub fn destinations(
  state: State,
  periods: [Period],
  sorted: [Sighting],
  index: Size,
  content: Content,
  limit: Size,
) -> Moves {
  claim if can_move(state, content) and time_away(periods, sorted, index, content) is some(window) {
    are_earliest(result.earliest, state, content, window, limit)
      and are_fingerprints(result.fingerprints, state, content, window)
  } else {
    result.earliest.is_empty() and result.fingerprints.is_empty()
  }

  if not is_movable(state, content) { return Moves {} }
  window = time_away(periods, sorted, index, content) else return Moves {}
  moves_during(state, content, window, limit)
}

// Two shelves that agree show the same moves, in the same order, and count as many.
pub proof fn moves_agree(
  a: State,
  b: State,
  periods: [Period],
  sorted: [Sighting],
  index: Size,
  content: Content,
  limit: Size,
) {
  require a.agrees_with(b)
  require destinations(a, periods, sorted, index, content, limit) returns _
  require destinations(b, periods, sorted, index, content, limit) returns _

  spec in_a = destinations(a, periods, sorted, index, content, limit)
  spec in_b = destinations(b, periods, sorted, index, content, limit)
  claim in_a.earliest == in_b.earliest, in_a.fingerprints.size == in_b.fingerprints.size

  prove every address: Address {
    every at: Moment { had(a, address, content, at) == had(b, address, content, at) }
  }

  prove in_a.fingerprints == in_b.fingerprints
  if can_move(a, content) and time_away(periods, sorted, index, content) is some(window) {
    earliest_is_listed(in_a.earliest, in_b.earliest, a, content, window, limit)
    earliest_is_listed(in_b.earliest, in_a.earliest, a, content, window, limit)
  }

  same_members_sorted(in_a.earliest, in_b.earliest, (x, y) => x.order() < y.order())
}

// If `others` left out one of `moves`, it would be full of earlier ones, which `moves` has too.
proof fn earliest_is_listed(
  moves: [Move],
  others: [Move],
  state: State,
  content: Content,
  window: Window,
  limit: Size,
) {
  require are_earliest(moves, state, content, window, limit)
  require are_earliest(others, state, content, window, limit)

  claim every move in moves { others.has(move) } by {
    if not others.has(move) { pigeonhole(others, other => other, moves) }
  }
}

// The harm: being sent to look for a file at the address that lost it, or at one that only had it
// before it was lost.
pub proof fn a_move_leads_away(
  state: State,
  address: Address,
  sorted: [Sighting],
  index: Size,
  content: Content,
  limit: Size,
) {
  spec periods = timeline.periods_of(sorted)

  require every s: Sighting { sorted.has(s) == state.counts(address, s) }
  require sorted.is_sorted(), index < periods.size
  require destinations(state, periods, sorted, index, content, limit) returns _

  claim every move in destinations(state, periods, sorted, index, content, limit).earliest {
    move.address != address and every s in sorted {
      if s.content == content and s.at <= periods[index].last_seen { s.at < move.seen_at }
    }
  } by {
    prove every s: Sighting {
      if state.counts(address, s) and s.content == content { s.at != move.seen_at }
    }
  }
}

spec fn can_move(state: State, content: Content) -> Bool {
  content.digest() is some(digest) and state.files.row(digest) is some(file) and file.blob.size > 0
}

// The moves are in order, and each is its address's first counted sighting within the window. One
// is left out only if there are `limit` earlier ones.
spec fn are_earliest(
  moves: [Move],
  state: State,
  content: Content,
  window: Window,
  limit: Size,
) -> Bool {
  is_ascending(moves)
    and moves.size <= limit
    and (every move in moves { is_first_seen(move, state, content, window) })
    and every move: Move {
      if is_first_seen(move, state, content, window) {
        moves.has(move) or is_too_late(move, moves, limit)
      }
    }
}

spec fn is_too_late(move: Move, listed: [Move], limit: Size) -> Bool {
  listed.size == limit and every other in listed { other.order() < move.order() }
}

// The fingerprints are those of the addresses that had the content within the window.
spec fn are_fingerprints(
  fingerprints: Set<Fingerprint>,
  state: State,
  content: Content,
  window: Window,
) -> Bool {
  (every found in fingerprints {
    any move: Move {
      was_there(move, state, content, window) and fingerprint(move.address) == found
    }
  })
    and every move: Move {
      if was_there(move, state, content, window) { fingerprints.has(fingerprint(move.address)) }
    }
}

spec fn is_ascending(moves: [Move]) -> Bool {
  every j in 0..moves.size {
    every i in 0..j { moves[i].order() < moves[j].order() }
  }
}

spec fn is_first_seen(move: Move, state: State, content: Content, window: Window) -> Bool {
  was_there(move, state, content, window) and every at: Moment {
    if window.has(at) and had(state, move.address, content, at) { move.seen_at <= at }
  }
}

spec fn was_there(move: Move, state: State, content: Content, window: Window) -> Bool {
  window.has(move.seen_at) and had(state, move.address, content, move.seen_at)
}

// A capture that isn't discounted says that the address had that content then.
spec fn had(state: State, address: Address, content: Content, at: Moment) -> Bool {
  opaque
  any s: Sighting {
    state.counts(address, s) and s.content == content and s.at == at
  }
}

fn moves_during(state: State, content: Content, window: Window, limit: Size) -> Moves {
  claim are_earliest(result.earliest, state, content, window, limit)
  claim are_fingerprints(result.fingerprints, state, content, window)

  digest = content.digest() else panic("only a file moves")
  var earliest = List<Move>(), fingerprints = Set<Fingerprint>()
  for row in captures_in(state, digest, window) {
    invariant is_shortlist(earliest, limit)
    invariant every move in earliest { was_there(move, state, content, window) }
    invariant every found in fingerprints {
      any move: Move {
        was_there(move, state, content, window) and fingerprint(move.address) == found
      }
    }

    invariant every id: Text {
      if state.captures.row(id) is some(counted) and window.shows(counted, content) {
        _rest.rows_left().has(id)
          or (fingerprints.has(fingerprint(counted.address))
            and is_accounted_for(
              Move { seen_at: counted.sighting.at, address: counted.address },
              earliest,
              limit,
            ))
      }
    }

    capture = row.value()
    if window.shows(capture, content) {
      prove state.counts(capture.address, capture.sighting)
      move = Move { seen_at: capture.sighting.at, address: capture.address }
      prove was_there(move, state, content, window)
      fingerprints.add(fingerprint(move.address))
      keep_if_early(edit earliest, move, limit)
    }
  }

  prove every move: Move {
    if was_there(move, state, content, window) {
      fingerprints.has(fingerprint(move.address)) and is_accounted_for(move, earliest, limit)
    }
  }

  Moves { earliest, fingerprints }
}

// Adds `move`, unless its address is listed as early already, and keeps the first `limit`.
fn keep_if_early(edit moves: List<Move>, move: Move, limit: Size) {
  proved require is_shortlist(moves, limit)
  claim is_shortlist(moves, limit)
  claim every kept in moves { kept == move or (old moves).has(kept) }
  claim every other: Move {
    if other == move or is_accounted_for(other, old moves, limit) {
      is_accounted_for(other, moves, limit)
    }
  }

  if moves.find_where(listed => listed.address == move.address) is some(index) {
    if moves[index].seen_at <= move.seen_at { return }
    _ = moves.remove(index)
  }

  moves.insert(moves.partition_point(listed => listed.order() < move.order()), move)
  moves.truncate(limit)
}

spec fn is_shortlist(moves: [Move], limit: Size) -> Bool {
  moves.size <= limit and is_ascending(moves) and every j in 0..moves.size {
    every i in 0..j { moves[i].address != moves[j].address }
  }
}

spec fn is_accounted_for(move: Move, listed: [Move], limit: Size) -> Bool {
  is_too_late(move, listed, limit) or any other in listed {
    other.address == move.address and other.seen_at <= move.seen_at
  }
}

type ByFile = store.Iter<Text, Capture, store.InMemory, store.ByIndex<(Text, Moment)>>

// Walks just the file's captures from that window, since a file may have very many others.
fn captures_in(state: State, digest: Str, window: Window) -> ByFile {
  claim every id: Text {
    if state.captures.row(id) is some(capture)
        and capture.sighting.content.digest() == digest
        and window.has(capture.sighting.at) {
      result.rows_left().has(id)
    }
  }

  by_file = state.captures.all_by(it => it.file)
  until = window.until else return by_file.under(digest).from((digest, window.from))

  earlier = by_file.before((digest, until))
  prove every id: Text {
    if state.captures.row(id) is some(c)
        and c.sighting.content.digest() == digest
        and c.sighting.at < until {
      earlier.rows_left().has(id)
    }
  }

  earlier.from((digest, window.from))
}
