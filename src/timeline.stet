// Works out an address's history from its sightings.
import ./sighting { Content, Sighting }

// A stretch of time in which every capture found the same. `contents` is sorted, and has more than
// one entry if captures of the same second disagreed.
pub data Period { first_seen: Moment, last_seen: Moment, contents: List<Content> }

// Returns the periods from first to last. The sightings may be in any order.
pub fn periods_of(sightings: [Sighting]) -> List<Period> {
  claim is_in_order(result)
  claim covers_all(result, sightings)
  claim is_supported(result, sightings)
  claim is_uniform(result, sightings)
  claim neighbors_differ(result)

  seconds = seconds_of(sightings.sorted())
  periods = merge_runs(seconds)
  proof merging_is_uniform(periods, seconds, sightings)
  periods
}

pub proof fn upload_order_is_ignored(a: [Sighting], b: [Sighting]) {
  require is_permutation(a, b)

  claim periods_of(a) == periods_of(b)

  prove identical(a.sorted(), b.sorted())
}

// No period reaches across a sighting of something else, even if the old content comes back.
pub proof fn returning_content_is_separate(sightings: [Sighting], one: Sighting, other: Sighting) {
  require sightings.has(one), sightings.has(other)
  require not was_seen(sightings, one.at, other.content)

  claim every p in periods_of(sightings) {
    not (p.first_seen <= one.at <= p.last_seen and p.first_seen <= other.at <= p.last_seen)
  }
}

// No two periods overlap.
pub spec fn is_in_order(periods: [Period]) -> Bool {
  (every p in periods { p.first_seen <= p.last_seen }) and every j in 0..periods.size {
    every i in 0..j { periods[i].last_seen < periods[j].first_seen }
  }
}

// Each sighting falls in a period that has its content.
pub spec fn covers_all(periods: [Period], sightings: [Sighting]) -> Bool {
  every s in sightings {
    any p in periods {
      p.first_seen <= s.at <= p.last_seen and p.contents.has(s.content)
    }
  }
}

// Whatever a period has was seen at both of its ends.
pub spec fn is_supported(periods: [Period], sightings: [Sighting]) -> Bool {
  every p in periods {
    p.contents.size > 0 and every c in p.contents {
      was_seen(sightings, p.first_seen, c) and was_seen(sightings, p.last_seen, c)
    }
  }
}

// It was also seen in each second between them that has a sighting.
pub spec fn is_uniform(periods: [Period], sightings: [Sighting]) -> Bool {
  every p in periods {
    every s in sightings {
      if p.first_seen <= s.at <= p.last_seen {
        every c in p.contents { was_seen(sightings, s.at, c) }
      }
    }
  }
}

pub spec fn was_seen(sightings: [Sighting], at: Moment, content: Content) -> Bool {
  any s in sightings { s.at == at and s.content == content }
}

// A run of identical captures isn't split. Contents are sorted and have no repeats, so two lists
// of them differ only if their members do.
pub spec fn neighbors_differ(periods: [Period]) -> Bool {
  has_sorted_contents(periods)
    and every i in 1..periods.size { periods[i - 1].contents != periods[i].contents }
}

spec fn has_sorted_contents(periods: [Period]) -> Bool {
  every p in periods {
    every i in 1..p.contents.size { p.contents[i - 1] < p.contents[i] }
  }
}

// Returns a period for each second in which anything was captured.
fn seconds_of(sorted: [Sighting]) -> List<Period> {
  proved require sorted.is_sorted()
  claim is_in_order(result), has_sorted_contents(result)
  claim covers_all(result, sorted), is_supported(result, sorted)
  claim every p in result { p.first_seen == p.last_seen }

  var seconds = List<Period>()
  for done, s in sorted {
    invariant every p in seconds { p.first_seen == p.last_seen }
    invariant if seconds.last() is some(p) {
      p.last_seen == sorted[done - 1].at and p.contents.last() == sorted[done - 1].content
    }

    if edit seconds.last() is some(last) and last.first_seen == s.at {
      if last.contents.last() != s.content { last.contents.push(s.content) }
    } else {
      seconds.push(Period { first_seen: s.at, last_seen: s.at, contents: [s.content] })
    }
  }

  seconds
}

fn merge_runs(seconds: [Period]) -> List<Period> {
  proved require is_in_order(seconds), has_sorted_contents(seconds)
  claim is_in_order(result), neighbors_differ(result)
  claim every second in seconds { is_within_one(second, result) }
  claim every p in result { has_ends_in(p, seconds) }

  var periods = List<Period>()
  for done, second in seconds {
    invariant if periods.last() is some(p) { p.last_seen == seconds[done - 1].last_seen }

    if edit periods.last() is some(last) and last.contents == second.contents {
      last.last_seen = second.last_seen
    } else {
      periods.push(second)
    }
  }

  periods
}

spec fn is_within_one(part: Period, periods: [Period]) -> Bool {
  any p in periods {
    p.first_seen <= part.first_seen
      and part.last_seen <= p.last_seen
      and p.contents == part.contents
  }
}

spec fn has_ends_in(whole: Period, parts: [Period]) -> Bool {
  (any p in parts {
    p.first_seen == whole.first_seen and p.contents == whole.contents
  })
    and any p in parts {
      p.last_seen == whole.last_seen and p.contents == whole.contents
    }
}

proof fn merging_is_uniform(periods: [Period], seconds: [Period], sightings: [Sighting]) {
  require is_in_order(periods), covers_all(seconds, sightings), is_supported(seconds, sightings)
  require every second in seconds {
    second.first_seen == second.last_seen and is_within_one(second, periods)
  }

  claim is_uniform(periods, sightings)
}
