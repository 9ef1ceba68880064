// Finds the same moves as moves.stet, for a page of many addresses' periods. Those may all have
// lost one file, such as an agency's error page, and it would be too slow for each to go through
// its captures again.
import ./address { Address }
import ./moves { Move, Window }
import ./sighting { Content }
import ./state { State }
import ./timeline { Period }

// When one file was captured at each address that has had it, from first to last.
type Trail { times: Map<Address, List<Moment>> }

// The trails that one read has needed so far.
pub type Trails { by_content: Map<Content, Trail> }

pub fn Trails.new() -> Trails { Trails { by_content: Map() } }

// The earliest of a file's moves, and how many addresses it moved to.
pub data Destinations { earliest: List<Move> = [], count: Size = 0 }

// `periods` are those of `address`, and the one at `index` has `content`.
pub fn Trails.destinations(
  edit self,
  state: State,
  address: Address,
  periods: [Period],
  index: Size,
  content: Content,
  limit: Size,
) -> Destinations {
  if not moves.is_movable(state, content) { return Destinations {} }
  from = moves.lost_at(periods, index, content) else return Destinations {}
  edit trail = @by_content.get_or_insert_by(content, () => trail_of(state, content))
  trail.moves_during(Window { from, until: trail.back_at(address, periods, index) }, limit)
}

fn trail_of(state: State, content: Content) -> Trail {
  digest = content.digest() else panic("only a file moves")
  var times = Map<Address, List<Moment>>()
  for row in state.captures.all_by(it => it.file).under(digest) {
    capture = row.value()
    if not capture.is_discounted() {
      times.get_or_insert(capture.address, []).push(capture.sighting.at)
    }
  }

  Trail { times }
}

// Returns when the next period with the file began, if there's one after the period at `index`.
fn Trail.back_at(self, address: Address, periods: [Period], index: Size) -> Moment? {
  times = try @times.get(address)
  seen_again = try times.get(times.partition_point(at => at <= periods[index].last_seen))
  periods[periods.partition_point(period => period.last_seen < seen_again)].first_seen
}

fn Trail.moves_during(self, window: Window, limit: Size) -> Destinations {
  var earliest = List<Move>(), count = 0
  for address, times in @times {
    seen_at = times.get(times.partition_point(at => at < window.from)) else continue
    if not window.has(seen_at) { continue }

    count += 1
    place = earliest.partition_point(move => move.order() < (seen_at, address.url[..]))
    if place < limit {
      earliest.insert(place, Move { seen_at, address })
      earliest.truncate(limit)
    }
  }

  Destinations { earliest, count }
}
