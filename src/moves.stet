// Searches the store for the addresses that a file turned up at, during its time away from another.
import sha256
import server/store
import ./address { Address }
import ./sighting { Content, Sighting }
import ./state { Capture, State }
import ./time_away { TimeAway }
import ./timeline { Period }

// An address that a file moved to, and when it was first seen there since.
pub data Move { seen_at: Moment, address: Address }

pub fn Move.order(self) -> (Moment, Str) { (@seen_at, @address.url) }

// The earliest of a file's moves, and how many addresses it moved to.
pub data Moves { earliest: List<Move> = [], count: Size = 0 }

// Addresses are counted by these. Anyone can upload a file at very many long addresses, so a read
// has no room to hold them all.
type Fingerprint = [u8; 32]

fn fingerprint(address: Address) -> Fingerprint { sha256.sha256(address.url) }

fn shows_move(capture: Capture, content: Content, away: TimeAway) -> Bool {
  not capture.is_discounted()
    and capture.sighting.content == content
    and away.has(capture.sighting.at)
}

// Returns false for an absence, and for an empty file. Any two of those are the same, which says
// nothing about where either came from.
pub fn is_movable(state: State, content: Content) -> Bool {
  content.digest() is some(digest) and state.file(digest).blob.size > 0
}

// Finds the other addresses that had `content` during its time away from the period at `index`,
// and lists up to `limit`. The earliest comes first, and those of one second go by their addresses.
pub fn destinations(
  state: State,
  periods: [Period],
  sorted: [Sighting],
  index: Size,
  content: Content,
  limit: Size,
) -> Moves {
  claim if can_move(state, content)
      and time_away.of(periods, sorted, index, content) is some(away) {
    are_earliest(result.earliest, state, content, away, limit)
      and is_count(result.count, state, content, away)
  } else {
    result.earliest.is_empty() and result.count == 0
  }

  if not is_movable(state, content) { return Moves {} }
  away = time_away.of(periods, sorted, index, content) else return Moves {}
  moves_during(state, content, away, limit)
}

// Two shelves that agree show the same moves, in the same order, and count as many.
pub proof fn moves_agree(
  a: State,
  b: State,
  periods: [Period],
  sorted: [Sighting],
  index: Size,
  content: Content,
  limit: Size,
) {
  require a.agrees_with(b)
  require destinations(a, periods, sorted, index, content, limit) returns _
  require destinations(b, periods, sorted, index, content, limit) returns _

  spec in_a = destinations(a, periods, sorted, index, content, limit)
  spec in_b = destinations(b, periods, sorted, index, content, limit)
  claim in_a.earliest == in_b.earliest, in_a.count == in_b.count

  prove every address: Address {
    every at: Moment { had(a, address, content, at) == had(b, address, content, at) }
  }

  if can_move(a, content) and time_away.of(periods, sorted, index, content) is some(away) {
    earliest_is_listed(in_a.earliest, in_b.earliest, a, content, away, limit)
    earliest_is_listed(in_b.earliest, in_a.earliest, a, content, away, limit)
  }

  same_members_sorted(in_a.earliest, in_b.earliest, (x, y) => x.order() < y.order())
}

// If `others` left out one of `moves`, it would be full of earlier ones, which `moves` has too.
proof fn earliest_is_listed(
  moves: [Move],
  others: [Move],
  state: State,
  content: Content,
  away: TimeAway,
  limit: Size,
) {
  require are_earliest(moves, state, content, away, limit)
  require are_earliest(others, state, content, away, limit)

  claim every move in moves { others.has(move) } by {
    if not others.has(move) { pigeonhole(others, other => other, moves) }
  }
}

// The harm: being sent to look for a file at the address that lost it, or at one that only had it
// before it was lost.
pub proof fn a_move_leads_away(
  state: State,
  address: Address,
  sorted: [Sighting],
  index: Size,
  content: Content,
  limit: Size,
) {
  spec periods = timeline.periods_of(sorted)

  require every s: Sighting { sorted.has(s) == state.counts(address, s) }
  require sorted.is_sorted(), index < periods.size
  require destinations(state, periods, sorted, index, content, limit) returns _

  claim every move in destinations(state, periods, sorted, index, content, limit).earliest {
    move.address != address and every s in sorted {
      if s.content == content and s.at <= periods[index].last_seen { s.at < move.seen_at }
    }
  } by {
    prove every s: Sighting {
      if state.counts(address, s) and s.content == content { s.at != move.seen_at }
    }
  }
}

spec fn can_move(state: State, content: Content) -> Bool {
  content.digest() is some(digest) and state.files.row(digest) is some(file) and file.blob.size > 0
}

// The moves are in order, and each is its address's first counted sighting during the time away.
// One is left out only if there are `limit` earlier ones.
spec fn are_earliest(
  moves: [Move],
  state: State,
  content: Content,
  away: TimeAway,
  limit: Size,
) -> Bool {
  is_ascending(moves)
    and moves.size <= limit
    and (every move in moves { is_first_seen(move, state, content, away) })
    and every move: Move {
      if is_first_seen(move, state, content, away) {
        moves.has(move) or is_too_late(move, moves, limit)
      }
    }
}

spec fn is_too_late(move: Move, listed: [Move], limit: Size) -> Bool {
  listed.size == limit and every other in listed { other.order() < move.order() }
}

spec fn is_count(count: Size, state: State, content: Content, away: TimeAway) -> Bool {
  any fingerprints: Set<Fingerprint> {
    are_fingerprints(fingerprints, state, content, away) and count == fingerprints.size
  }
}

// The fingerprints are those of the addresses that had the content during the time away.
spec fn are_fingerprints(
  fingerprints: Set<Fingerprint>,
  state: State,
  content: Content,
  away: TimeAway,
) -> Bool {
  (every found in fingerprints {
    any move: Move {
      was_there(move, state, content, away) and fingerprint(move.address) == found
    }
  })
    and every move: Move {
      if was_there(move, state, content, away) { fingerprints.has(fingerprint(move.address)) }
    }
}

spec fn is_ascending(moves: [Move]) -> Bool {
  every j in 0..moves.size {
    every i in 0..j { moves[i].order() < moves[j].order() }
  }
}

spec fn is_first_seen(move: Move, state: State, content: Content, away: TimeAway) -> Bool {
  was_there(move, state, content, away) and every at: Moment {
    if away.has(at) and had(state, move.address, content, at) { move.seen_at <= at }
  }
}

spec fn was_there(move: Move, state: State, content: Content, away: TimeAway) -> Bool {
  away.has(move.seen_at) and had(state, move.address, content, move.seen_at)
}

// A capture that isn't discounted says that the address had that content then.
spec fn had(state: State, address: Address, content: Content, at: Moment) -> Bool {
  opaque
  any s: Sighting {
    state.counts(address, s) and s.content == content and s.at == at
  }
}

fn moves_during(state: State, content: Content, away: TimeAway, limit: Size) -> Moves {
  claim are_earliest(result.earliest, state, content, away, limit)
  claim is_count(result.count, state, content, away)

  digest = content.digest() else panic("only a file moves")
  var earliest = List<Move>(), fingerprints = Set<Fingerprint>()
  for row in captures_in(state, digest, away) {
    invariant is_shortlist(earliest, limit)
    invariant every move in earliest { was_there(move, state, content, away) }
    invariant every found in fingerprints {
      any move: Move {
        was_there(move, state, content, away) and fingerprint(move.address) == found
      }
    }

    invariant every id: Text {
      if state.captures.row(id) is some(counted) and shows_move(counted, content, away) {
        _rest.rows_left().has(id)
          or (fingerprints.has(fingerprint(counted.address))
            and is_accounted_for(
              Move { seen_at: counted.sighting.at, address: counted.address },
              earliest,
              limit,
            ))
      }
    }

    capture = row.value()
    if shows_move(capture, content, away) {
      prove state.counts(capture.address, capture.sighting)
      move = Move { seen_at: capture.sighting.at, address: capture.address }
      prove was_there(move, state, content, away)
      fingerprints.add(fingerprint(move.address))
      keep_if_early(edit earliest, move, limit)
    }
  }

  prove every move: Move {
    if was_there(move, state, content, away) {
      fingerprints.has(fingerprint(move.address)) and is_accounted_for(move, earliest, limit)
    }
  }

  Moves { earliest, count: fingerprints.size }
}

// Adds `move`, unless its address is listed as early already, and keeps the first `limit`.
fn keep_if_early(edit moves: List<Move>, move: Move, limit: Size) {
  proved require is_shortlist(moves, limit)
  claim is_shortlist(moves, limit)
  claim every kept in moves { kept == move or (old moves).has(kept) }
  claim every other: Move {
    if other == move or is_accounted_for(other, old moves, limit) {
      is_accounted_for(other, moves, limit)
    }
  }

  if moves.find_where(listed => listed.address == move.address) is some(index) {
    if moves[index].seen_at <= move.seen_at { return }
    _ = moves.remove(index)
  }

  moves.insert(moves.partition_point(listed => listed.order() < move.order()), move)
  moves.truncate(limit)
}

spec fn is_shortlist(moves: [Move], limit: Size) -> Bool {
  moves.size <= limit and is_ascending(moves) and every j in 0..moves.size {
    every i in 0..j { moves[i].address != moves[j].address }
  }
}

spec fn is_accounted_for(move: Move, listed: [Move], limit: Size) -> Bool {
  is_too_late(move, listed, limit) or any other in listed {
    other.address == move.address and other.seen_at <= move.seen_at
  }
}

type ByFile = store.Iter<Text, Capture, store.InMemory, store.ByIndex<(Text, Moment)>>

// Walks just the file's captures from its time away, since a file may have very many others.
fn captures_in(state: State, digest: Str, away: TimeAway) -> ByFile {
  claim every id: Text {
    if state.captures.row(id) is some(capture)
        and capture.sighting.content.digest() == digest
        and away.has(capture.sighting.at) {
      result.rows_left().has(id)
    }
  }

  by_file = state.captures.all_by(it => it.file)
  back_at = away.back_at else return by_file.under(digest).from((digest, away.from))

  earlier = by_file.before((digest, back_at))
  prove every id: Text {
    if state.captures.row(id) is some(c)
        and c.sighting.content.digest() == digest
        and c.sighting.at < back_at {
      earlier.rows_left().has(id)
    }
  }

  earlier.from((digest, away.from))
}
