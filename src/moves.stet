// Spots a file that left one address and turned up at another.
import ./sighting { Content }
import ./state { State }
import ./timeline { Period }

// When a sighting at another address shows a move. It doesn't include `until`.
data Window { from: Moment, until: Moment? }

// Returns none unless the address lost `content` when the period at `index` ended.
fn time_away(periods: [Period], index: Size, content: Content) -> Window? {
  later = periods[index + 1..]
  next = try later.first()
  if next.contents.has(content) { return none }

  // A file that was replaced has to outlast its replacement's arrival. Otherwise two addresses that
  // are updated together would seem to trade every version, if one is always fetched first.
  from = if next.contents == [sighting.absent] {
    periods[index].last_seen + 1s
  } else {
    next.first_seen
  }

  Window { from, until: later.first_where(period => period.contents.has(content))?.first_seen }
}

// Returns the other addresses that had `content` after the period at `index` and before it came
// back, each with the first time that it was seen there since. The earliest comes first.
pub fn destinations(
  state: State,
  periods: [Period],
  index: Size,
  content: Content,
) -> Map<Text, Moment> {
  var found = Map<Text, Moment>()
  digest = content.digest() else return found

  // Any two empty files are the same, which says nothing about where either came from.
  if state.file(digest).blob.size == 0 { return found }

  window = time_away(periods, index, content) else return found
  for row in state.captures.all_by(it => it.file).under(digest).from((digest, window.from)) {
    capture = row.value()
    if window.until is some(until) and capture.sighting.at >= until { break }
    if not capture.is_discounted() and not found.has(capture.address.url) {
      found[capture.address.url] = capture.sighting.at
    }
  }

  found
}
