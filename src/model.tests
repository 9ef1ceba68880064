// Runs generated uploads, rulings and restarts on the real server, and compares its replies with a
// plain model that's written from SPEC.md and NOTES.md and calls none of the server's code.
import json { Json }
import random
import server/scenarios { anonymous, power_loss, start, TestClient }
import ./samples { Found, Volunteer }
import ./scenes {
  dataset, digest_of, history, january, log_in, report_absence, sign_up, upload, with_server,
}

type Place = here | there | elsewhere
type Day = Int where 1 <= it <= 6

data Report { place: Place, day: Day, found: Found, volunteer: Volunteer }

// `rule` discounts one of the captures so far, or restores it if it's discounted.
type Step = report(Report) | rule(u8) | restart
type Steps = List<Step> where it.size <= 24

fn Place.url(self) -> Text { "https://{@name}.gov.tw/" }

fn Found.sha256(self) -> Text? {
  if self is :nothing { none } else { digest_of(@name) }
}

// The parts of a reply that are compared.
data ShownFile { sha256: Text }
data ShownSighting { fetched_at: Text, volunteer: Text }
data ShownMove { address: Text, seen_at: Text }

data ShownVersion {
  file: ShownFile?,
  witnesses: List<Text>,
  sightings: List<ShownSighting>,
  moved_to: List<ShownMove>,
}

data ShownPeriod {
  event: Text,
  began_after: Text?,
  first_seen: Text,
  last_seen: Text,
  versions: List<ShownVersion>,
}

data ShownHistory is Json { periods: List<ShownPeriod> }
data ShownDataset is Json { status: Text, file: ShownFile?, periods: List<ShownPeriod> }

fn Found.shown(self) -> ShownFile? { ShownFile { sha256: try @sha256() } }

const all_days: List<Int> = [1, 2, 3, 4, 5, 6]

// The reports that count, as they bear on one address.
data Model { reports: List<Report>, place: Place }

fn Model.found_on(self, day: Int) -> List<Found> {
  Found.all.filter(
    found => @reports.any(r => r.place == @place and r.day == day and r.found == found)
  )
}

fn Model.days(self) -> List<Int> { all_days.filter(day => not @found_on(day).is_empty()) }

fn Model.day_before(self, day: Int) -> Int? { @days().filter(other => other < day).max() }

fn Model.day_after(self, day: Int) -> Int? { @days().filter(other => other > day).min() }

fn Model.periods(self) -> List<ShownPeriod> {
  @days().chunks_by(day => @found_on(day)).map(run => {
    (first, last) = (run[0], run[run.size - 1])
    ShownPeriod {
      event: @event_on(first),
      began_after: @day_before(first).map(day => january(day)),
      first_seen: january(first),
      last_seen: january(last),
      versions: @found_on(first)
        .map(found => @version(found, first, last))
        .sorted_by(version => (-version.witnesses.size, version.file?.sha256 else "")),
    }
  })
}

fn Model.event_on(self, day: Int) -> Text {
  [found] = @found_on(day) else return "conflicted"
  previous = @day_before(day)
    else return if found is :nothing { "not_found" } else { "first_captured" }
  if found is :nothing { return "vanished" }
  if @found_on(previous).has(found) { return "settled" }
  if all_days.any(other => other < day and @found_on(other).has(found)) { return "returned" }
  if @found_on(previous) == [:nothing] { "appeared" } else { "changed" }
}

fn Model.version(self, found: Found, first: Int, last: Int) -> ShownVersion {
  reports = @reports.filter(r => r.place == @place and r.found == found and first <= r.day <= last)
  ShownVersion {
    file: found.shown(),
    witnesses: Volunteer.all
      .filter(who => reports.any(r => r.volunteer == who))
      .map(who => Text(who.name)),
    sightings: reports
      .sorted_by(r => (r.day, r.volunteer.name))
      .map(r => ShownSighting { fetched_at: january(r.day), volunteer: r.volunteer.name }),
    moved_to: @moves(found, last),
  }
}

// Where the file went after `last`, which is the end of one of its periods.
fn Model.moves(self, found: Found, last: Int) -> List<ShownMove> {
  next = @day_after(last) else return []
  if found is :nothing { return [] }

  var moves = List<ShownMove>()
  for day in all_days.filter(day => day > last) {
    if @found_on(max(day, next)).has(found) { break }
    if day < next and @found_on(next) != [:nothing] { continue }

    for place in Place.all.sorted_by(place => place.url()) {
      is_there = @reports.any(r => r.place == place and r.day == day and r.found == found)
      if is_there and not moves.any(move => move.address == place.url()) {
        moves.push(ShownMove { address: place.url(), seen_at: january(day) })
      }
    }
  }

  moves
}

fn Model.dataset(self, day: Int) -> ShownDataset {
  var (earlier, later, status) = (day, day, "confirmed")
  if @found_on(day).is_empty() {
    earlier = @day_before(day)
      else return ShownDataset { status: "no_record", file: none, periods: [] }
    later = @day_after(day) else earlier
    if later == earlier { status = "last_seen" }
  }

  periods =
    @periods().filter(p => january(earlier) <= p.last_seen and p.first_seen <= january(later))
  if earlier < later
      and @found_on(earlier).any(one => @found_on(later).any(other => other != one)) {
    return ShownDataset { status: "uncertain", file: none, periods }
  }

  [found] = @found_on(earlier)
    else return ShownDataset { status: "conflicting", file: none, periods }
  ShownDataset { status, file: found.shown(), periods }
}

data Shelved { report: Report, id: Text, counts: Bool = true }

fn send(volunteer: TestClient, report: Report) -> scenarios.Reply {
  (url, at) = (report.place.url(), january(report.day))
  if report.found is :nothing {
    report_absence(volunteer, url, at)
  } else {
    upload(volunteer, url, at, report.found.name)
  }
}

fn check_against_model(steps: [Step]) {
  with_server(() => {
    (admin, people) = (log_in("admin"), Volunteer.all.map(who => sign_up(who.name)))
    var shelf = List<Shelved>()
    for step in steps {
      match step {
        :report(report) => {
          reply = send(people[Int(report.volunteer)], report)
          is_new = not shelf.any(entry => entry.report == report)
          expect reply.status() == if is_new { 201 } else { 200 }
          if is_new { shelf.push(Shelved { report, id: reply.text_at("id") }) }
        }
        :rule(choice) => if not shelf.is_empty() {
          edit entry = shelf[Int(choice) % shelf.size]
          action = if entry.counts { "discount" } else { "restore" }
          expect admin.post("/captures/{entry.id}/{action}", `{"reason":"why"}`).status() == 200
          entry.counts = not entry.counts
        }
        :restart => {
          power_loss()
          start([])
        }
      }
    }

    for place in Place.all {
      model = Model {
        reports: shelf.filter(entry => entry.counts).map(entry => entry.report),
        place,
      }

      expect json.decode<ShownHistory>(history(place.url()).body).periods == model.periods()
      for day in 1..=7 {
        expect json.decode<ShownDataset>(dataset(place.url(), "2027-01-0{day}").body)
          == model.dataset(day)
      }
    }
  })
}

test "the server's replies match a plain model" (steps: Steps) with scenarios {
  set_time_limit(120s)
  check_against_model(steps)
}

// Generated lists are mostly short, and it takes a crowded shelf to get conflicts, ties and moves.
test "they match on a crowded shelf too" (seed: u64) with scenarios {
  set_time_limit(120s)
  var rng = random.new(seed)
  check_against_model(List.filled_by(30, turn => if turn % 6 == 5 {
    :rule(u8(rng.below(256)))
  } else {
    :report(Report {
      place: Place.all[rng.below(3)],
      day: 1 + rng.below(6),
      found: Found.all[rng.below(4)],
      volunteer: Volunteer.all[rng.below(3)],
    })
  }))
}
