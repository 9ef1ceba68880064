// Finds the same moves as moves.stet, for a page of many addresses' periods. Those may all have
// lost one file, such as an agency's error page, and it would be too slow for each to go through
// its captures again.
import ./address { Address }
import ./moves { Move, Moves }
import ./sighting { Content }
import ./state { State }
import ./time_away { Gap, TimeAway }
import ./views { History }

// When one file was captured at each address that has had it, from first to last.
type Trail { times: Map<Address, List<Moment>> }

// The trails that one read has needed so far.
pub type Trails { by_content: Map<Content, Trail> }

pub fn Trails.new() -> Trails { Trails { by_content: Map() } }

// The history's period at `index` has `content`.
pub fn Trails.destinations(
  edit self,
  state: State,
  history: History,
  index: Size,
  content: Content,
  limit: Size,
) -> Moves {
  if not moves.is_movable(state, content) { return Moves {} }
  History { address, sightings, periods } = history
  away = time_away.with_search(periods, sightings, index, content, end => {
    @by_content.get_or_insert_by(content, () => trail_of(state, content)).gap_at(address, end)
  }) else return Moves {}

  trail = @by_content.get(content) else panic("the search has added it")
  trail.moves_during(away, limit)
}

fn trail_of(state: State, content: Content) -> Trail {
  digest = content.digest() else panic("only a file moves")
  var times = Map<Address, List<Moment>>()
  for row in state.captures.all_by(it => it.file).under(digest) {
    capture = row.value()
    if not capture.is_discounted() {
      times.get_or_insert(capture.address, []).push(capture.sighting.at)
    }
  }

  Trail { times }
}

fn Trail.gap_at(self, address: Address, end: Moment) -> Gap {
  times = @times.get(address) else panic("the address had the file")
  later = times.partition_point(at => at <= end)
  Gap { last: times[later - 1], next: times.get(later) }
}

fn Trail.moves_during(self, away: TimeAway, limit: Size) -> Moves {
  var earliest = List<Move>(), count = 0
  for address, times in @times {
    seen_at = times.get(times.partition_point(at => at < away.from)) else continue
    if not away.has(seen_at) { continue }

    count += 1
    place = earliest.partition_point(move => move.order() < (seen_at, address.url[..]))
    if place < limit {
      earliest.insert(place, Move { seen_at, address })
      earliest.truncate(limit)
    }
  }

  Moves { earliest, count }
}
