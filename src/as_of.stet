// What an address held on a date.
import time { Date }
import ./conflicts
import ./sighting { Sighting }
import ./timeline { Period }

// Taiwan has no daylight saving time.
const taiwan_offset = 8h

// The seconds that a reader asks about, including both ends.
pub data Span { first: Moment, last: Moment } where first <= last

// Reads a date, which means the whole of that day in Taiwan, or a time with an offset.
pub fn parse_span(text: Str) -> Span? {
  if Date.parse(text) is some(date) {
    midnight = date.start_of_day() - taiwan_offset
    return Span { first: midnight, last: midnight + (24h - 1s) }
  }

  at = (try time.parse(text)).round_down(1s)
  Span { first: at, last: at }
}

// - `no_record`: nothing was captured until later.
// - `confirmed`: the captures during the span, or on both sides of it, agree.
// - `last_seen`: the span is after the last capture, so the content may have changed since.
// - `conflicting`: the span has captures, all in one period of conflict, or is after a final one.
// - `uncertain`: the span is between differing captures, is inside a period of conflict and has no
// captures, or takes in more than one period.
pub type Status = no_record | confirmed | last_seen | conflicting | uncertain

// The periods from `start` to before `end` are the ones to offer.
pub data Answer { status: Status, start: Size, end: Size }

// `periods` are those of `sightings`.
pub fn answer_for(periods: [Period], sightings: [Sighting], span: Span) -> Answer {
  proved require timeline.is_in_order(periods)
  claim result.start <= result.end <= periods.size
  claim (result.status is :no_record) == every p in periods { span.last < p.first_seen }
  claim every i in 1..periods.size {
    if periods[i - 1].last_seen < span.first and span.last < periods[i].first_seen {
      result.status is :uncertain and result.start == i - 1 and result.end == i + 1
    }
  }

  claim every i, p in periods {
    if p.first_seen <= span.first and span.last <= p.last_seen and p.contents.size == 1 {
      result.status is :confirmed and result.start == i
    }
  }

  claim every i, p in periods {
    if p.first_seen <= span.first and span.last <= p.last_seen and p.contents.size > 1 {
      result.start == i
        and result.end == i + 1
        and if any s in sightings { span.first <= s.at <= span.last } {
          result.status is :conflicting
        } else {
          result.status is :uncertain
        }
    }
  }

  claim match result.status {
    :no_record => result.end == result.start
    :uncertain => result.end > result.start + 1
      or (result.end == result.start + 1 and periods[result.start].contents.size > 1)
    :conflicting => result.end == result.start + 1 and periods[result.start].contents.size > 1
    :confirmed | :last_seen =>
      result.end == result.start + 1 and periods[result.start].contents.size <= 1
  }

  // These are the periods that overlap the span.
  start = periods.partition_point(period => period.last_seen < span.first)
  end = periods.partition_point(period => period.first_seen <= span.last)

  if end == 0 { return Answer { status: :no_record, start: 0, end: 0 } }
  if start == periods.size { return one_period(periods, start - 1, :last_seen) }
  if start == end {
    return Answer { status: :uncertain, start: start - 1, end: end + 1 }
  }

  if end - start > 1 { return Answer { status: :uncertain, start, end } }

  // Captures that conflict before the span and after it don't say what the span had.
  if periods[start].contents.size > 1 and not sightings.any(s => span.first <= s.at <= span.last) {
    return Answer { status: :uncertain, start, end }
  }

  one_period(periods, start, :confirmed)
}

fn one_period(periods: [Period], index: Size, if_agreed: Status) -> Answer {
  status = if periods[index].contents.size > 1 { :conflicting } else { if_agreed }
  Answer { status, start: index, end: index + 1 }
}

spec fn offers(periods: [Period], answer: Answer, s: Sighting) -> Bool {
  any i in answer.start..answer.end {
    i < periods.size
      and periods[i].first_seen <= s.at <= periods[i].last_seen
      and periods[i].contents.has(s.content)
  }
}

// A date between two differing captures is uncertain, and both are offered.
pub proof fn gap_is_uncertain(
  sightings: [Sighting],
  span: Span,
  earlier: Sighting,
  later: Sighting,
) {
  require sightings.has(earlier), sightings.has(later)
  require earlier.at < span.first, span.last < later.at
  require every s in sightings { s.at <= earlier.at or later.at <= s.at }
  require earlier.content != later.content

  spec periods = timeline.periods_of(sightings)
  spec answer = answer_for(periods, sightings, span)
  claim answer.status is :uncertain
  claim offers(periods, answer, earlier), offers(periods, answer, later)

  spec i = periods.find_where(
    p => p.first_seen <= earlier.at <= p.last_seen and p.contents.has(earlier.content)
  ) else 0
  spec j = periods.find_where(
    p => p.first_seen <= later.at <= p.last_seen and p.contents.has(later.content)
  ) else 0

  // No period can begin between the two captures.
  prove every p in periods { p.first_seen <= earlier.at or later.at <= p.first_seen }

  // So the date falls inside one conflict, or in the gap between two neighbors.
  if i != j {
    prove j == i + 1
    prove periods[i].last_seen == earlier.at and periods[j].first_seen == later.at
  }
}

// Whatever was captured on the date itself is offered.
pub proof fn nothing_is_hidden(sightings: [Sighting], span: Span, s: Sighting) {
  require sightings.has(s), span.first <= s.at <= span.last

  spec periods = timeline.periods_of(sightings)
  claim offers(periods, answer_for(periods, sightings, span), s)
}

// A confirmed answer has one content. It was seen by the end of the date and again from its start
// on, and nothing else was seen between those two sightings or on the date.
pub proof fn confirmed_is_undisputed(sightings: [Sighting], span: Span) {
  spec periods = timeline.periods_of(sightings)
  spec answer = answer_for(periods, sightings, span)
  claim if answer.status is :confirmed {
    answer.end == answer.start + 1
      and answer.end <= periods.size
      and is_undisputed(periods[answer.start], sightings, span)
  }
}

spec fn is_undisputed(period: Period, sightings: [Sighting], span: Span) -> Bool {
  period.contents.size == 1
    and period.first_seen <= span.last
    and timeline.was_seen(sightings, period.first_seen, period.contents[0])
    and span.first <= period.last_seen
    and timeline.was_seen(sightings, period.last_seen, period.contents[0])
    and every s in sightings {
      if period.first_seen <= s.at <= period.last_seen or span.first <= s.at <= span.last {
        s.content == period.contents[0]
      }
    }
}

// After the last capture, what it found is offered as last seen, unless it's in a conflict.
pub proof fn last_capture_is_offered(sightings: [Sighting], span: Span, last: Sighting) {
  require sightings.has(last), last.at < span.first
  require every s in sightings { s.at <= last.at }

  spec periods = timeline.periods_of(sightings)
  spec answer = answer_for(periods, sightings, span)
  claim offers(periods, answer, last)
  claim if conflicts.is_in_one(timeline.conflict_starts(sightings), last.at) {
    answer.status is :conflicting
  } else {
    answer.status is :last_seen
  }

  prove every p in periods { p.last_seen <= last.at }

  // So the last period ends with that capture.
  spec p = periods[periods.size - 1]
  prove p.last_seen == last.at and p.contents.has(last.content)
}

// `last_seen` is only said of a date that's after every capture, and of what the last ones found.
pub proof fn last_seen_is_latest(sightings: [Sighting], span: Span) {
  spec periods = timeline.periods_of(sightings)
  spec answer = answer_for(periods, sightings, span)
  claim if answer.status is :last_seen { is_latest(periods[answer.start], sightings, span) }
}

spec fn is_latest(period: Period, sightings: [Sighting], span: Span) -> Bool {
  period.contents.size == 1
    and period.last_seen < span.first
    and timeline.was_seen(sightings, period.last_seen, period.contents[0])
    and every s in sightings {
      s.at <= period.last_seen and (s.at < period.first_seen or s.content == period.contents[0])
    }
}

// `conflicting` is only said if two captures clash, and both are offered.
pub proof fn conflict_is_real(sightings: [Sighting], span: Span) {
  spec periods = timeline.periods_of(sightings)
  spec answer = answer_for(periods, sightings, span)
  claim if answer.status is :conflicting {
    any one in sightings {
      offers(periods, answer, one) and any other in sightings {
        conflicts.clash(one, other) and offers(periods, answer, other)
      }
    }
  }

  if answer.status is :conflicting {
    timeline.conflict_has_a_clash(sightings, periods[answer.start])
  }
}

// `conflicting` is only said of a date that has captures of its own, or is after them all.
pub proof fn conflict_is_not_guessed(sightings: [Sighting], span: Span) {
  claim if answer_for(timeline.periods_of(sightings), sightings, span).status is :conflicting {
    (any s in sightings { span.first <= s.at <= span.last })
      or every s in sightings { s.at < span.first }
  }
}

// If a date has captures, and they all lie in one period of conflict, that's what is reported.
pub proof fn conflict_period_is_reported(
  sightings: [Sighting],
  span: Span,
  index: Size,
  one: Sighting,
) {
  spec periods = timeline.periods_of(sightings)

  require index < periods.size, periods[index].contents.size > 1
  require sightings.has(one), span.first <= one.at <= span.last
  require every s in sightings {
    if span.first <= s.at <= span.last {
      periods[index].first_seen <= s.at <= periods[index].last_seen
    }
  }

  claim answer_for(periods, sightings, span)
    == Answer { status: :conflicting, start: index, end: index + 1 }

  prove every i, p in periods {
    if span.first <= p.last_seen and p.first_seen <= span.last { i == index }
  }
}
