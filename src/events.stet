// What happened to an address at the start of each period.
import ./timeline { Period }
import ./sighting

// - `first_captured`: there's no earlier period, and this one has a file.
// - `not_found`: there's no earlier period, and nothing was there.
// - `settled`: after a conflict, the captures agree on one of its files.
// - `returned`: it has a file that an earlier period had.
// - `appeared`: it has a new file, where there was nothing.
pub type Event =
  | first_captured
  | not_found
  | changed
  | vanished
  | appeared
  | returned
  | conflicted
  | settled

pub fn event_at(periods: [Period], index: Size) -> Event {
  [content] = periods[index].contents else return :conflicted
  earlier = periods[..index]
  previous = earlier.last()
    else return if content == sighting.absent { :not_found } else { :first_captured }

  if content == sighting.absent { return :vanished }
  if previous.contents.has(content) { return :settled }
  if earlier.any(period => period.contents.has(content)) { return :returned }
  if previous.contents == [sighting.absent] { :appeared } else { :changed }
}
