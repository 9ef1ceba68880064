// Finds where the captures of an address contradict each other.
import ./sighting { Sighting }

// How far apart two volunteers' captures can be and still clash, and how long a conflict can last.
const window = 300s

pub spec fn clash(one: Sighting, other: Sighting) -> Bool {
  one.content != other.content
    and (one.at == other.at
      or (one.handle != other.handle and one.at - other.at <= 300s and other.at - one.at <= 300s))
}

// The sighting clashes with one of the same second or later.
pub spec fn clashes_ahead(sightings: [Sighting], s: Sighting) -> Bool {
  any other in sightings { s.at <= other.at and clash(s, other) }
}

// The conflict that begins at `start` takes in whatever is captured at `at`.
pub spec fn takes_in(start: Moment, at: Moment) -> Bool { start <= at and at - start <= 300s }

pub spec fn is_in_one(starts: [Moment], at: Moment) -> Bool {
  any start in starts { takes_in(start, at) }
}

// The two times are the same second, or are in the same conflict.
pub spec fn are_together(starts: [Moment], one: Moment, other: Moment) -> Bool {
  one == other or any start in starts { takes_in(start, one) and takes_in(start, other) }
}

// Each conflict begins with a clash, after the one before it is over, and no clash is passed over.
// Only one list of times is like that.
pub spec fn are_starts(starts: [Moment], sightings: [Sighting]) -> Bool {
  are_apart(starts)
    and (every start in starts {
      any s in sightings { s.at == start and clashes_ahead(sightings, s) }
    })
    and every s in sightings {
      if clashes_ahead(sightings, s) { is_in_one(starts, s.at) }
    }
}

pub spec fn are_apart(starts: [Moment]) -> Bool {
  every j in 0..starts.size {
    every i in 0..j { starts[j] - starts[i] > 300s }
  }
}

// Returns the time at which each conflict begins, from first to last.
pub fn starts_in(sorted: [Sighting]) -> List<Moment> {
  proved require sorted.is_sorted()
  claim are_starts(result, sorted)

  var starts = List<Moment>(), lookahead = Lookahead {}
  for index, s in sorted {
    invariant are_apart(starts)
    invariant every start in starts {
      any first in sorted[..index] { first.at == start and clashes_ahead(sorted, first) }
    }

    invariant every i in 0..index {
      if clashes_with_later(sorted, i) { is_in_one(starts, sorted[i].at) }
    }

    invariant lookahead.holds_from(sorted, index)

    if starts.last() is some(start) and s.at - start <= window { continue }
    if lookahead.finds_clash(sorted, index) { starts.push(s.at) }
  }

  prove every i in 0..sorted.size {
    if clashes_ahead(sorted, sorted[i]) { is_in_one(starts, sorted[i].at) }
  }

  starts
}

spec fn clashes_with_later(sorted: [Sighting], index: Int) -> Bool {
  0 <= index < sorted.size and any j in index + 1..sorted.size { clash(sorted[index], sorted[j]) }
}

// Returns the last time that's taken in by the same conflict as `at`, or else `at` itself.
pub fn reach_of(starts: [Moment], at: Moment) -> Moment {
  proved require are_apart(starts)
  claim at <= result
  claim every later: Moment {
    if at <= later { (later <= result) == are_together(starts, at, later) }
  }

  begun = starts.partition_point(start => start <= at)
  if starts.get(begun - 1) is some(start) { max(start + window, at) } else { at }
}

// Any number of captures may fall within five minutes, so it would be too slow to compare each with
// all of those. These positions let one sighting's search carry on from the last one's. From that
// sighting up to each position, all have its content, its volunteer, or at least one of the two.
type Lookahead { same_content: Size = 0, same_volunteer: Size = 0, same_either: Size = 0 }

spec fn Lookahead.holds_from(self, sorted: [Sighting], index: Int) -> Bool {
  0 <= index
    and max(@same_content, @same_volunteer) <= @same_either <= sorted.size
    and (every j in index..@same_content { sorted[j].content == sorted[index].content })
    and (every j in index..@same_volunteer { sorted[j].handle == sorted[index].handle })
    and if index < min(@same_content, @same_volunteer) {
      (@same_content == sorted.size or sorted[@same_content].content != sorted[index].content)
        and every j in index..@same_either {
          sorted[j].content == sorted[index].content or sorted[j].handle == sorted[index].handle
        }
    } else {
      true
    }
}

// Returns whether the sighting at `index` clashes with one that comes after it.
fn Lookahead.finds_clash(edit self, sorted: [Sighting], index: Size) -> Bool {
  proved require sorted.is_sorted(), index < sorted.size, @holds_from(sorted, index)
  claim result == clashes_with_later(sorted, index)
  claim @holds_from(sorted, index + 1)

  s = sorted[index]
  if index >= min(@same_content, @same_volunteer) {
    @same_content = skip_while(sorted, max(@same_content, index), it => it.content == s.content)
    @same_volunteer = skip_while(sorted, max(@same_volunteer, index), it => it.handle == s.handle)
    @same_either = max(@same_content, @same_volunteer)
  }

  @same_either = skip_while(sorted, @same_either, it => {
    it.at - s.at <= window and (it.content == s.content or it.handle == s.handle)
  })

  (sorted.get(@same_content) is some(differing) and differing.at == s.at)
    or (sorted.get(@same_either) is some(rival) and rival.at - s.at <= window)
}

inline fn skip_while(sightings: [Sighting], from: Size, is_skipped: fn(Sighting) -> Bool) -> Size {
  var index = from
  while index < sightings.size and is_skipped(sightings[index]) {
    invariant from <= index and (index == from or index <= sightings.size)
    invariant every i in from..index { is_skipped(sightings[i]) }

    index += 1
  }

  index
}
