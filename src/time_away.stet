// When a file was away from an address that had it. A capture of it elsewhere then shows a move.
import ./sighting { Content, Sighting }
import ./timeline { Period, was_seen }

// `from` is the first second that the file is away, and `back_at` the first that it no longer is.
pub data TimeAway { from: Moment, back_at: Moment? }

pub fn TimeAway.has(self, at: Moment) -> Bool {
  @from <= at and if @back_at is some(back_at) { at < back_at } else { true }
}

// When the address last had a file by the end of a period, and when it next did, if ever.
pub data Gap { last: Moment, next: Moment? }

// Returns none unless the address lost `content` when the period at `index` ended. `sorted` has the
// sightings that the periods come from.
pub fn of(periods: [Period], sorted: [Sighting], index: Size, content: Content) -> TimeAway? {
  claim (result is none) == (index + 1 == periods.size or periods[index + 1].contents.has(content))

  with_search(periods, sorted, index, content, end => Gap {
    last: last_seen_by(sorted, content, end),
    next: next_seen(periods, sorted, index, content),
  })
}

// The same, for a caller that can find the gap more quickly. `gap_at` is given the period's end.
pub inline fn with_search(
  periods: [Period],
  sorted: [Sighting],
  index: Size,
  content: Content,
  gap_at: fn(Moment) -> Gap,
) -> TimeAway? {
  following = try periods[index + 1..].first()
  if following.contents.has(content) { return none }

  gap = gap_at(periods[index].last_seen)
  TimeAway { from: gone_from(sorted, gap.last), back_at: gap.next }
}

// Returns when `content` was next seen after the period at `index`. Going by the periods skips the
// sightings in between.
fn next_seen(periods: [Period], sorted: [Sighting], index: Size, content: Content) -> Moment? {
  claim if sorted.is_sorted()
      and timeline.is_in_order(periods)
      and timeline.covers_all(periods, sorted) {
    (if result is some(at) {
      periods[index].last_seen < at and was_seen(sorted, at, content)
    } else {
      true
    })
      and every s in sorted {
        if s.content == content and periods[index].last_seen < s.at {
          result is some(at) and at <= s.at
        }
      }
  }

  back = try periods[index + 1..].first_where(period => period.contents.has(content))
  first_seen_from(sorted, content, back.first_seen)
}

fn last_seen_by(sorted: [Sighting], content: Content, end: Moment) -> Moment {
  claim if sorted.is_sorted() {
    result <= end and was_seen(sorted, result, content) and every s in sorted {
      if s.content == content and s.at <= end { s.at <= result }
    }
  }

  earlier = sorted[..count_up_to(sorted, end)]
  earlier.last_where(s => s.content == content)?.at else panic("a period's content was seen in it")
}

fn first_seen_from(sorted: [Sighting], content: Content, start: Moment) -> Moment {
  claim if sorted.is_sorted() {
    start <= result and was_seen(sorted, result, content) and every s in sorted {
      if s.content == content and start <= s.at { result <= s.at }
    }
  }

  later = sorted[sorted.partition_point(s => s.at < start)..]
  later.first_where(s => s.content == content)?.at else panic("a period's content was seen in it")
}

// Returns when a file that was last seen at `last` counts as gone, by the next second's sightings.
fn gone_from(sorted: [Sighting], last: Moment) -> Moment {
  claim if sorted.is_sorted() {
    last < result and every next in sorted {
      if is_next_after(sorted, last, next) {
        result == if has_file_at(sorted, next.at) { next.at } else { last + 1s }
      }
    }
  }

  start = count_up_to(sorted, last)
  missed_at = sorted[start].at
  is_replaced = sorted[start..count_up_to(sorted, missed_at)].any(s => s.content != sighting.absent)
  prove if sorted.is_sorted() { is_next_after(sorted, last, sorted[start]) }
  prove if sorted.is_sorted() { is_replaced == has_file_at(sorted, missed_at) }

  // A file that was replaced has to outlast its replacement's arrival. Otherwise two addresses that
  // are updated together would seem to trade every version, if one is always fetched first.
  if is_replaced { missed_at } else { last + 1s }
}

spec fn is_next_after(sightings: [Sighting], at: Moment, next: Sighting) -> Bool {
  at < next.at and every s in sightings { s.at <= at or next.at <= s.at }
}

spec fn has_file_at(sightings: [Sighting], at: Moment) -> Bool {
  any s in sightings { s.at == at and s.content != sighting.absent }
}

// Counts the sightings of that second and earlier.
fn count_up_to(sorted: [Sighting], at: Moment) -> Size { sorted.partition_point(s => s.at <= at) }

// A file's time away goes by its own captures, even inside a conflict. `last` is its last in the
// period, and `next` is of the next later second at which the address was captured.
pub proof fn time_away_is_exact(
  sorted: [Sighting],
  index: Size,
  last: Sighting,
  next: Sighting,
  at: Moment,
) {
  spec periods = timeline.periods_of(sorted)

  require sorted.is_sorted(), sorted.has(last), sorted.has(next)
  require index < periods.size, timeline.shows(periods[index], last)
  require every s in sorted {
    if s.content == last.content and timeline.shows(periods[index], s) { s.at <= last.at }
  }

  require is_next_after(sorted, last.at, next)

  spec has_left = if has_file_at(sorted, next.at) { next.at <= at } else { last.at + 1s <= at }
  spec is_back = any s in sorted { s.content == last.content and last.at < s.at <= at }
  claim if of(periods, sorted, index, last.content) is some(away) {
    away.has(at) == (has_left and not is_back)
  }
}
