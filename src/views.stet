// Periods as readers are sent them.
import json { Json }
import time { Timestamp }
import ./address { Address }
import ./events { Event }
import ./evidence { Version }
import ./moves { Move, Moves }
import ./sighting { Content, Sighting }
import ./state { capture_id, State }
import ./timeline { Period }

// Volunteers decide how long the lists inside a period get, so each is cut short, and is sent with
// its full count.
pub const max_listed = 20

// All that's known of an address. The sightings have no repeats.
pub type History {
  pub readonly address: Address,
  pub readonly sightings: List<Sighting>,
  pub readonly periods: List<Period>,
}
  claim @sightings.is_sorted()

pub fn history_of(state: State, address: Address) -> History {
  claim result.address == address, result.periods == timeline.periods_of(result.sightings)
  claim if result.periods.size > 0 {
    any id: Text {
      state.captures.row(id) is some(capture) and capture.address == address
    }
  }

  claim every s: Sighting { result.sightings.has(s) == state.counts(address, s) }

  var sightings = state.sightings_at(address)
  sightings.sort()
  sightings.dedup()
  periods = timeline.periods_of(sightings)
  History { address, sightings, periods }
}

// The event happened later than `began_after`, and no later than `first_seen`.
pub data PeriodView {
  event: Event,
  began_after: Timestamp?,
  first_seen: Timestamp,
  last_seen: Timestamp,
  version_count: Int,
  versions: List<VersionView>,
}

pub PeriodView is Json { writes_null = true }

// A list of changes leaves out `witnesses` and `sightings`, by making them none.
pub data VersionView {
  file: FileView?,  // This is none if nothing was there.
  witness_count: Int,
  witnesses: List<Text>?? = none,
  sighting_count: Int,
  sightings: List<SightingView>?? = none,
  moved_to_count: Int,
  moved_to: List<MoveView>,
}

pub VersionView is Json { writes_null = true }

data SightingView is Json { capture: Text, fetched_at: Timestamp, volunteer: Text }

data MoveView is Json { address: Text, seen_at: Timestamp }

fn move_view(move: Move) -> MoveView {
  MoveView { address: move.address.url, seen_at: Timestamp.of(move.seen_at) }
}

pub data FileView { sha256: Text, size: Int, download: Text }
pub FileView is Json

pub fn file_view(state: State, content: Content) -> FileView? {
  claim is_file_of(result, content)

  sha256 = try content.digest()
  FileView { sha256, size: state.file(sha256).blob.size, download: "/files/{sha256}" }
}

// The view names that content's file and links to it, or is none if nothing was there.
pub spec fn is_file_of(view: FileView?, content: Content) -> Bool {
  file = view else return content == sighting.absent
  content.digest() == file.sha256 and file.download == "/files/{file.sha256}"
}

// `next` is the `from` that asks for the following page.
pub data PeriodPage { periods: List<PeriodView>, next: Timestamp? }

// Returns up to `limit` of the periods from `start` to before `end`, leaving out any that ended
// before `from`. The sightings that are listed are those nearest to `near`, or else the earliest.
pub fn page_of(
  state: State,
  history: History,
  start: Size,
  end: Size,
  from: Timestamp?,
  limit: Size,
  near: Moment? = none,
) -> PeriodPage {
  first = first_to_list(history, start, end, from)
  count = min(limit, end - first)
  PeriodPage {
    periods: List.filled_by(count, i => full_period(state, history, first + i, near)),
    next: if first + count < end {
      Timestamp.of(history.periods[first + count].first_seen)
    } else {
      none
    },
  }
}

fn first_to_list(history: History, start: Size, end: Size, from: Timestamp?) -> Size {
  claim if timeline.is_in_order(history.periods) and end <= history.periods.size {
    every i in start..end {
      (i < result) == (from is some(time) and history.periods[i].last_seen < time.moment())
    }
  }

  earliest = from else return start
  start
    + history.periods[start..end].partition_point(period => period.last_seen < earliest.moment())
}

// Shows the history's period at `index`, which began with `event`.
pub inline fn period_view(
  history: History,
  index: Size,
  event: Event,
  show: fn(Version) -> VersionView,
) -> PeriodView {
  period = history.periods[index]
  versions = versions_of(history, period)
  PeriodView {
    event,
    began_after: history.periods.get(index - 1).map(previous => Timestamp.of(previous.last_seen)),
    first_seen: Timestamp.of(period.first_seen),
    last_seen: Timestamp.of(period.last_seen),
    version_count: versions.size,
    versions: versions.first_items(max_listed).map(show),
  }
}

fn versions_of(history: History, period: Period) -> List<Version> {
  evidence.versions_in(period, evidence.sightings_in(period, history.sightings))
}

// Shows a version without its lists of witnesses and sightings.
pub fn brief_version(state: State, version: Version, moved: Moves) -> VersionView {
  VersionView {
    file: file_view(state, version.content),
    witness_count: version.witness_handles.size,
    sighting_count: version.sightings.size,
    moved_to_count: moved.count,
    moved_to: moved.earliest.map(move_view),
  }
}

fn full_period(state: State, history: History, index: Size, near: Moment?) -> PeriodView {
  listed_near = near else history.periods[index].first_seen
  period_view(history, index, events.event_at(history.periods, index), version => {
    full_version(state, history, index, version, listed_near)
  })
}

fn full_version(
  state: State,
  history: History,
  index: Size,
  version: Version,
  near: Moment,
) -> VersionView {
  moved = moves.destinations(
    state, history.periods, history.sightings, index, version.content, max_listed,
  )
  VersionView {
    ..brief_version(state, version, moved),
    witnesses: some(first_by_name(state, version.witness_handles)),
    sightings: some(sighting_views(state, history.address, version.sightings, near)),
  }
}

// Returns the names to list, for the witnesses who have those handles.
fn first_by_name(state: State, handles: [Text]) -> List<Text> {
  claim result.size == min(handles.size, 20), result.is_sorted()
  claim every name in result {
    any handle in handles { state.name_of(handle) == name }
  }

  claim every handle in handles {
    result.has(state.name_of(handle)) or every name in result { name < state.name_of(handle) }
  }

  var names = handles.map(handle => state.name_of(handle))
  names.sort()
  names.truncate(max_listed)
  names
}

// A sighting, and what its volunteer is called now.
data Named { sighting: Sighting, name: Text }

fn sighting_views(
  state: State,
  address: Address,
  sightings: [Sighting],
  near: Moment,
) -> List<SightingView> {
  claim every listed in result {
    any s in sightings {
      listed.capture == capture_id(address, s) and listed.volunteer == state.name_of(s.handle)
    }
  }

  named = in_listed_seconds(sightings, near)
    .map(s => Named { sighting: s, name: state.name_of(s.handle) })
  nearest_by_name(address, named, near)
}

// The sightings of one second are listed by name, but come sorted by handle. That only matters in
// the seconds that make the list, so the other names needn't be looked up.
fn in_listed_seconds(sightings: [Sighting], near: Moment) -> List<Sighting> {
  by_handle = nearest(sightings, s => s.at < near)
  (first, last) = (by_handle[0].at, by_handle[by_handle.size - 1].at)
  sightings.filter(s => first <= s.at <= last)
}

fn nearest_by_name(address: Address, named: [Named], near: Moment) -> List<SightingView> {
  by_name = named.sorted_by(it => (it.sighting.at, it.name[..]))
  nearest(by_name, it => it.sighting.at < near).map(it => SightingView {
    capture: capture_id(address, it.sighting),
    fetched_at: Timestamp.of(it.sighting.at),
    volunteer: it.name,
  })
}

// Returns the sightings to list: half on each side of where the early ones end, or more on one side
// if the other has few.
fn nearest<T: Equal>(sightings: [T], is_early: fn(T) -> Bool) -> [T] {
  claim result.size == min(sightings.size, 20)
  claim every s in result { sightings.has(s) }

  split = sightings.partition_point(is_early)
  start = max(min(split - max_listed / 2, sightings.size - max_listed), 0)
  sightings[start..].first_items(max_listed)
}

// Two shelves that agree give the same history, and the same page of it, down to each list.
pub proof fn histories_agree(a: State, b: State, address: Address) {
  require a.agrees_with(b)

  claim history_of(a, address) == history_of(b, address)

  same_members_sorted(
    history_of(a, address).sightings,
    history_of(b, address).sightings,
    (x, y) => x < y,
  )
}

pub proof fn pages_agree(
  a: State,
  b: State,
  history: History,
  start: Size,
  end: Size,
  from: Timestamp?,
  limit: Size,
  near: Moment?,
) {
  require a.agrees_with(b), a.has_same_names(b)
  require page_of(a, history, start, end, from, limit, near) returns _
  require page_of(b, history, start, end, from, limit, near) returns _

  spec in_a = page_of(a, history, start, end, from, limit, near)
  spec in_b = page_of(b, history, start, end, from, limit, near)
  claim in_a == in_b

  prove every i in 0..in_a.periods.size { in_a.periods[i] == in_b.periods[i] } by {
    periods_agree(a, b, history, first_to_list(history, start, end, from) + i, near)
  }
}

proof fn periods_agree(a: State, b: State, history: History, index: Size, near: Moment?) {
  require a.agrees_with(b), a.has_same_names(b), index < history.periods.size
  require full_period(a, history, index, near) returns _
  require full_period(b, history, index, near) returns _

  spec in_a = full_period(a, history, index, near)
  spec in_b = full_period(b, history, index, near)
  claim in_a == in_b

  spec period = history.periods[index]
  spec versions = versions_of(history, period)
  prove every i in 0..in_a.versions.size { in_a.versions[i] == in_b.versions[i] } by {
    versions_agree(a, b, history, index, versions[i], near else period.first_seen)
  }
}

proof fn versions_agree(
  a: State,
  b: State,
  history: History,
  index: Size,
  version: Version,
  near: Moment,
) {
  require a.agrees_with(b), a.has_same_names(b)
  require full_version(a, history, index, version, near) returns _
  require full_version(b, history, index, version, near) returns _

  claim full_version(a, history, index, version, near)
    == full_version(b, history, index, version, near)

  moves.moves_agree(a, b, history.periods, history.sightings, index, version.content, max_listed)
  witnesses_agree(a, b, version.witness_handles)
  sightings_agree(a, b, history.address, version.sightings, near)
}

proof fn witnesses_agree(a: State, b: State, handles: [Text]) {
  require a.has_same_names(b)

  claim first_by_name(a, handles) == first_by_name(b, handles)

  prove handles.map(handle => a.name_of(handle)) == handles.map(handle => b.name_of(handle))
}

proof fn sightings_agree(
  a: State,
  b: State,
  address: Address,
  sightings: [Sighting],
  near: Moment,
) {
  require a.has_same_names(b)
  require sighting_views(a, address, sightings, near) returns _
  require sighting_views(b, address, sightings, near) returns _

  claim sighting_views(a, address, sightings, near) == sighting_views(b, address, sightings, near)
}
