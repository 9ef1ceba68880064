// Works out an address's history from its sightings.
import ./conflicts { are_together, is_in_one }
import ./sighting { Content, Sighting }

// A stretch of time in which every capture found the same, or else a run of conflicts over the same
// contents. `contents` is sorted, and has more than one entry only in that case.
pub data Period { first_seen: Moment, last_seen: Moment, contents: List<Content> }

// Returns the periods from first to last. The sightings may be in any order.
pub fn periods_of(sightings: [Sighting]) -> List<Period> {
  spec starts = conflict_starts(sightings)
  claim is_in_order(result)
  claim covers_all(result, sightings)
  claim is_supported(result, sightings)
  claim is_uniform(result, sightings, starts)
  claim shows_conflicts(result, sightings, starts)
  claim neighbors_differ(result)

  sorted = sightings.sorted()
  rounds = rounds_of(sorted, conflicts.starts_in(sorted))
  periods = merge_runs(rounds)
  prove every round in rounds { is_round(round, sightings, starts) }
  proof merging_is_supported(periods, rounds, sightings, starts)
  proof merging_keeps_rounds(periods, rounds, sightings, starts)
  periods
}

// When each of the address's conflicts begins, for claims to refer to.
pub fn conflict_starts(sightings: [Sighting]) -> List<Moment> {
  claim conflicts.are_starts(result, sightings)

  conflicts.starts_in(sightings.sorted())
}

// No period reaches across a sighting of something else, even if the old content comes back, unless
// that's in a conflict with the old content.
pub proof fn returning_content_is_separate(sightings: [Sighting], one: Sighting, other: Sighting) {
  require sightings.has(one), sightings.has(other)
  require not was_seen_around(sightings, conflict_starts(sightings), one.at, other.content)

  claim every p in periods_of(sightings) {
    not (p.first_seen <= one.at <= p.last_seen and p.first_seen <= other.at <= p.last_seen)
  }
}

// A sighting that clashes with one of the same second or later is shown in a conflict.
pub proof fn clash_is_shown(sightings: [Sighting], mine: Sighting, other: Sighting) {
  require sightings.has(mine), sightings.has(other)
  require mine.at <= other.at, conflicts.clash(mine, other)

  claim any p in periods_of(sightings) { shows(p, mine) and p.contents.size > 1 }
}

// A period with several contents has two sightings that clash.
pub proof fn conflict_has_a_clash(sightings: [Sighting], period: Period) {
  require periods_of(sightings).has(period), period.contents.size > 1

  claim any one in sightings {
    shows(period, one)
      and any other in sightings { shows(period, other) and conflicts.clash(one, other) }
  }
}

pub spec fn shows(period: Period, s: Sighting) -> Bool {
  period.first_seen <= s.at <= period.last_seen and period.contents.has(s.content)
}

// No two periods overlap.
pub spec fn is_in_order(periods: [Period]) -> Bool {
  (every p in periods { p.first_seen <= p.last_seen }) and every j in 0..periods.size {
    every i in 0..j { periods[i].last_seen < periods[j].first_seen }
  }
}

// Each sighting falls in a period that has its content.
pub spec fn covers_all(periods: [Period], sightings: [Sighting]) -> Bool {
  every s in sightings {
    any p in periods {
      p.first_seen <= s.at <= p.last_seen and p.contents.has(s.content)
    }
  }
}

// A period begins and ends with a sighting of something that it has.
pub spec fn is_supported(periods: [Period], sightings: [Sighting]) -> Bool {
  every p in periods {
    (any c in p.contents { was_seen(sightings, p.first_seen, c) })
      and any c in p.contents { was_seen(sightings, p.last_seen, c) }
  }
}

// Whatever a period has was seen in each of its conflicts, or in each second that has a sighting.
pub spec fn is_uniform(periods: [Period], sightings: [Sighting], starts: [Moment]) -> Bool {
  every p in periods {
    every s in sightings {
      if p.first_seen <= s.at <= p.last_seen {
        every c in p.contents { was_seen_around(sightings, starts, s.at, c) }
      }
    }
  }
}

// A period has several contents just if its sightings are in conflicts, and no conflict is split.
pub spec fn shows_conflicts(periods: [Period], sightings: [Sighting], starts: [Moment]) -> Bool {
  every p in periods {
    every s in sightings {
      if p.first_seen <= s.at <= p.last_seen {
        (p.contents.size > 1) == is_in_one(starts, s.at) and every other in sightings {
          if are_together(starts, s.at, other.at) { p.first_seen <= other.at <= p.last_seen }
        }
      }
    }
  }
}

// It was seen in that second, or in the conflict that takes it in.
pub spec fn was_seen_around(
  sightings: [Sighting],
  starts: [Moment],
  at: Moment,
  content: Content,
) -> Bool {
  any s in sightings { are_together(starts, at, s.at) and s.content == content }
}

pub spec fn was_seen(sightings: [Sighting], at: Moment, content: Content) -> Bool {
  any s in sightings { s.at == at and s.content == content }
}

// A run of identical captures isn't split. Contents are sorted and have no repeats, so two lists
// of them differ only if their members do.
pub spec fn neighbors_differ(periods: [Period]) -> Bool {
  has_sorted_contents(periods)
    and every i in 1..periods.size { periods[i - 1].contents != periods[i].contents }
}

spec fn has_sorted_contents(periods: [Period]) -> Bool {
  every p in periods {
    every i in 1..p.contents.size { p.contents[i - 1] < p.contents[i] }
  }
}

// Returns a period for each round, which is a conflict, or else a second in which anything was
// captured.
fn rounds_of(sorted: [Sighting], starts: [Moment]) -> List<Period> {
  proved require sorted.is_sorted(), conflicts.are_apart(starts)
  claim is_in_order(result), has_sorted_contents(result), covers_all(result, sorted)
  claim every round in result { is_round(round, sorted, starts) }

  var rounds = List<Period>(), done = 0
  while done < sorted.size {
    invariant is_in_order(rounds), has_sorted_contents(rounds), covers_all(rounds, sorted[..done])
    invariant every round in rounds { done > 0 and round.last_seen <= sorted[done - 1].at }

    end = round_end(sorted, starts, done)
    period = period_over(sorted[done..end])
    proof slice_is_round(sorted, starts, done, end, period)
    rounds.push(period)
    done = end
  }

  rounds
}

// Returns the index after the last sighting that's together with the one at `first`.
fn round_end(sorted: [Sighting], starts: [Moment], first: Size) -> Size {
  proved require sorted.is_sorted(), conflicts.are_apart(starts), first < sorted.size
  claim first < result <= sorted.size, is_boundary(sorted, starts, result)
  claim every i in first..sorted.size {
    (i < result) == are_together(starts, sorted[first].at, sorted[i].at)
  }

  reach = conflicts.reach_of(starts, sorted[first].at)
  sorted.partition_point(s => s.at <= reach)
}

// No round reaches from before `index` to it.
spec fn is_boundary(sorted: [Sighting], starts: [Moment], index: Int) -> Bool {
  index <= 0
    or index >= sorted.size
    or not are_together(starts, sorted[index - 1].at, sorted[index].at)
}

fn period_over(sorted: [Sighting]) -> Period {
  proved require sorted.size > 0
  claim result.first_seen == sorted[0].at, result.last_seen == sorted[sorted.size - 1].at
  claim every s in sorted { result.contents.has(s.content) }
  claim every c in result.contents {
    any s in sorted { s.content == c }
  }

  claim every i in 1..result.contents.size { result.contents[i - 1] < result.contents[i] }

  var contents = sorted.map(s => s.content)
  contents.sort()
  contents.dedup()
  Period { first_seen: sorted[0].at, last_seen: sorted[sorted.size - 1].at, contents }
}

// The period has the sightings that are together with its first, and their contents, and no more.
spec fn is_round(round: Period, sightings: [Sighting], starts: [Moment]) -> Bool {
  (any s in sightings { s.at == round.first_seen })
    and (any s in sightings { s.at == round.last_seen })
    and (every s in sightings {
      (round.first_seen <= s.at <= round.last_seen) == are_together(starts, round.first_seen, s.at)
    })
    and every c in round.contents {
      any s in sightings { s.content == c and shows(round, s) }
    }
}

fn merge_runs(rounds: [Period]) -> List<Period> {
  proved require is_in_order(rounds), has_sorted_contents(rounds)
  claim is_in_order(result), neighbors_differ(result)
  claim every round in rounds { is_within_one(round, result) }
  claim every p in result { has_ends_in(p, rounds) }

  var periods = List<Period>()
  for done, round in rounds {
    invariant if periods.last() is some(p) { p.last_seen == rounds[done - 1].last_seen }

    if edit periods.last() is some(last) and last.contents == round.contents {
      last.last_seen = round.last_seen
    } else {
      periods.push(round)
    }
  }

  periods
}

spec fn is_within_one(part: Period, periods: [Period]) -> Bool {
  any p in periods {
    p.first_seen <= part.first_seen
      and part.last_seen <= p.last_seen
      and p.contents == part.contents
  }
}

spec fn has_ends_in(whole: Period, parts: [Period]) -> Bool {
  (any p in parts {
    p.first_seen == whole.first_seen and p.contents == whole.contents
  })
    and any p in parts {
      p.last_seen == whole.last_seen and p.contents == whole.contents
    }
}

proof fn slice_is_round(
  sorted: [Sighting],
  starts: [Moment],
  first: Size,
  end: Size,
  period: Period,
) {
  require sorted.is_sorted(), first < end <= sorted.size, is_boundary(sorted, starts, first)
  require every i in first..sorted.size {
    (i < end) == are_together(starts, sorted[first].at, sorted[i].at)
  }

  require period.first_seen == sorted[first].at, period.last_seen == sorted[end - 1].at
  require every c in period.contents {
    any s in sorted[first..end] { s.content == c }
  }

  claim is_round(period, sorted, starts)

  prove every i in 0..first {
    sorted[i].at < period.first_seen and not are_together(starts, period.first_seen, sorted[i].at)
  }

  prove every i in 0..sorted.size {
    (period.first_seen <= sorted[i].at <= period.last_seen)
      == are_together(starts, period.first_seen, sorted[i].at)
  }
}

proof fn merging_is_supported(
  periods: [Period],
  rounds: [Period],
  sightings: [Sighting],
  starts: [Moment],
) {
  require is_in_order(rounds), covers_all(rounds, sightings)
  require every round in rounds { is_round(round, sightings, starts) }
  require every p in periods { has_ends_in(p, rounds) }

  claim is_supported(periods, sightings)

  prove is_supported(rounds, sightings)
}

proof fn merging_keeps_rounds(
  periods: [Period],
  rounds: [Period],
  sightings: [Sighting],
  starts: [Moment],
) {
  require conflicts.are_starts(starts, sightings)
  require is_in_order(periods),
    is_in_order(rounds),
    has_sorted_contents(rounds),
    covers_all(rounds, sightings)
  require every round in rounds {
    is_round(round, sightings, starts) and is_within_one(round, periods)
  }

  claim is_uniform(periods, sightings, starts), shows_conflicts(periods, sightings, starts)

  prove every p in periods {
    every s in sightings {
      if p.first_seen <= s.at <= p.last_seen {
        (every c in p.contents { was_seen_around(sightings, starts, s.at, c) })
          and (p.contents.size > 1) == is_in_one(starts, s.at)
          and every other in sightings {
            if are_together(starts, s.at, other.at) { p.first_seen <= other.at <= p.last_seen }
          }
      }
    }
  } by {
    if rounds.first_where(round => shows(round, s)) is some(round) {
      round_is_whole(round, sightings, starts, s)
    }
  }
}

proof fn round_is_whole(round: Period, sightings: [Sighting], starts: [Moment], s: Sighting) {
  require conflicts.are_starts(starts, sightings), is_round(round, sightings, starts)
  require every i in 1..round.contents.size { round.contents[i - 1] < round.contents[i] }
  require every other in sightings {
    if round.first_seen <= other.at <= round.last_seen { round.contents.has(other.content) }
  }

  require sightings.has(s), shows(round, s)

  claim every other in sightings {
    are_together(starts, s.at, other.at) == (round.first_seen <= other.at <= round.last_seen)
  }

  claim every c in round.contents { was_seen_around(sightings, starts, s.at, c) }
  claim (round.contents.size > 1) == is_in_one(starts, s.at)
}
