// Runs generated uploads, rulings, changes of name and restarts on the real server, and compares
// its replies with a plain model that's written from SPEC.md, README.md and NOTES.md, and calls
// none of the server's code.
import json { Json }
import random
import time { Timestamp }
import server/scenarios { anonymous, power_loss, start, TestClient }
import ./rounds { Look, Round, rounds_of }
import ./samples { Found, Volunteer }
import ./scenes {
  dataset, digest_of, history, log_in, rename, report_absence, sign_up, upload, with_server,
}

type Place = here | there | elsewhere
type Day = Int where 1 <= it <= 6

// Times of day in Taiwan. Some are 300 seconds apart or just over, on one day or across midnight.
table TimeOfDay | second: Int {
  midnight      | 0
  a_second_on   | 1
  minutes_on    | 200
  five_on       | 301
  five_to       | 86_101
  a_second_to   | 86_399
}

data Report { place: Place, day: Day, time: TimeOfDay, found: Found, volunteer: Volunteer }

// The model counts seconds from the start of 2027 in Taiwan.
fn Report.second(self) -> Int { (@day - 1) * 86_400 + @time.second }

fn time_of(second: Int) -> Text {
  "{Timestamp.of(Moment.from_seconds(1_798_732_800 + second))}"
}

// `rule` discounts one of the captures so far, or restores it if it's discounted.
type Step = report(Report) | rule(u8) | rename(Volunteer, u8) | restart
type Steps = List<Step> where it.size <= 24

fn Place.url(self) -> Text { "https://{@name}.gov.tw/" }

fn Found.sha256(self) -> Text? {
  if self is :nothing { none } else { digest_of(@name) }
}

// The parts of a reply that are compared.
data ShownFile { sha256: Text }
data ShownSighting { fetched_at: Text, volunteer: Text }
data ShownMove { address: Text, seen_at: Text }

data ShownVersion {
  file: ShownFile?,
  witnesses: List<Text>,
  sightings: List<ShownSighting>,
  moved_to: List<ShownMove>,
}

data ShownPeriod {
  event: Text,
  began_after: Text?,
  first_seen: Text,
  last_seen: Text,
  versions: List<ShownVersion>,
}

data ShownHistory is Json { periods: List<ShownPeriod> }
data ShownDataset is Json { status: Text, file: ShownFile?, periods: List<ShownPeriod> }

fn Found.shown(self) -> ShownFile? { ShownFile { sha256: try @sha256() } }

// What each volunteer who has joined is called now.
type Names = Map<Volunteer, Text>

const name_choices: List<Text> = ["mei", "al", "zed", "Mei", "小明"]

fn is_taken(names: Names, name: Str, asker: Volunteer) -> Bool {
  names.any((who, theirs) => who != asker and theirs.lower_ascii() == name.lower_ascii())
}

fn Model.name_of(self, who: Volunteer) -> Text { @names.get(who) else panic("they've joined") }

// The reports that count, as they bear on one address. `runs` are its periods.
data Model { reports: List<Report>, names: Names, place: Place, runs: List<Round> }

fn Model.new(reports: [Report], names: Names, place: Place) -> Model {
  looks = reports
    .filter(r => r.place == place)
    .map(r => Look { second: r.second(), found: r.found, volunteer: r.volunteer })
  runs = rounds_of(looks)
    .chunks_by(round => copy round.found)
    .map(run => Round { ..run[0], last: run[run.size - 1].last })
  Model { reports, names, place, runs }
}

// Lists the sightings around the second `near`, or else the earliest.
fn Model.period(self, index: Int, near: Int? = none) -> ShownPeriod {
  run = @runs[index]
  ShownPeriod {
    event: @event(index),
    began_after: @runs.get(index - 1).map(previous => time_of(previous.last)),
    first_seen: time_of(run.first),
    last_seen: time_of(run.last),
    versions: run.found
      .map(found => @version(index, found, near else run.first))
      .sorted_by(version => (-version.witnesses.size, version.file?.sha256 else "")),
  }
}

fn Model.event(self, index: Int) -> Text {
  [found] = @runs[index].found else return "conflicted"
  previous = @runs.get(index - 1)
    else return if found is :nothing { "not_found" } else { "first_captured" }
  if found is :nothing { return "vanished" }
  if previous.found.has(found) { return "settled" }
  if @runs[..index].any(run => run.found.has(found)) { return "returned" }
  if previous.found == [:nothing] { "appeared" } else { "changed" }
}

fn Model.version(self, index: Int, found: Found, near: Int) -> ShownVersion {
  run = @runs[index]
  reports = @reports
    .filter(r => r.place == @place and r.found == found and run.first <= r.second() <= run.last)
    .sorted_by(r => (r.second(), @name_of(r.volunteer)))
  skipped = (reports.count(r => r.second() < near) - 10).clamp(0, max(reports.size - 20, 0))
  ShownVersion {
    file: found.shown(),
    witnesses: Volunteer.all
      .filter(who => reports.any(r => r.volunteer == who))
      .map(who => @name_of(who))
      .sorted(),
    sightings: reports[skipped..].first_items(20).map(r => ShownSighting {
      fetched_at: time_of(r.second()),
      volunteer: @name_of(r.volunteer),
    }),
    moved_to: @moves(index, found),
  }
}

// Where the file went after one of its periods.
fn Model.moves(self, index: Int, found: Found) -> List<ShownMove> {
  next = @runs.get(index + 1) else return []
  if found is :nothing or next.found.has(found) { return [] }

  here = @reports.filter(r => r.place == @place)
  own_seconds = here.filter(r => r.found == found).map(r => r.second())
  last = own_seconds.filter(second => second <= @runs[index].last).max() else panic("it was seen")
  missed = here.map(r => r.second()).filter(second => second > last).min()
    else panic("there's a next period")
  is_replaced = here.any(r => r.second() == missed and r.found is not :nothing)

  var moves = List<ShownMove>()
  for r in @reports.sorted_by(r => (r.second(), r.place.url())) {
    if r.found != found or r.second() <= last { continue }
    if is_replaced and r.second() < missed { continue }
    if own_seconds.any(second => last < second <= r.second()) { break }
    if not moves.any(move => move.address == r.place.url()) {
      moves.push(ShownMove { address: r.place.url(), seen_at: time_of(r.second()) })
    }
  }

  moves
}

// The answer for the seconds from `first` to `last`.
fn Model.dataset(self, first: Int, last: Int) -> ShownDataset {
  seconds = @reports.filter(r => r.place == @place).map(r => r.second())
  var relevant = seconds.filter(second => first <= second <= last), status = "confirmed"
  if relevant.is_empty() {
    relevant.push(seconds.filter(second => second < first).max()
      else return ShownDataset { status: "no_record", file: none, periods: [] })
    if seconds.filter(second => second > last).min() is some(later) {
      relevant.push(later)
    } else {
      status = "last_seen"
    }
  }

  offered = List
    .filled_by(@runs.size, index => index)
    .filter(index => relevant.any(second => @runs[index].first <= second <= @runs[index].last))
  periods = offered.map(index => @period(index, near: first))
  [only] = offered else return ShownDataset { status: "uncertain", file: none, periods }
  if @runs[only].found is [found] { return ShownDataset { status, file: found.shown(), periods } }

  is_between = relevant.any(second => second > last)
  ShownDataset { status: if is_between { "uncertain" } else { "conflicting" }, file: none, periods }
}

// A request for changes. The window's ends are in the model's seconds.
data Question {
  since: Int?,
  until: Int?,
  events: List<Text>?,
  place: Place?,
  min_witnesses: Int,
  latest: Bool,
  limit: Int,
}

const event_names: List<Text> = [
  "first_captured", "not_found", "changed", "vanished", "appeared", "returned", "conflicted",
  "settled",
]

// The window's ends are at a report's time, or a second to either side.
fn Question.draw(edit rng: random.Rng) -> Question {
  ends = List
    .filled_by(2, _ => {
      rng.below(6) * 86_400 + TimeOfDay.all[rng.below(TimeOfDay.all.size)].second + rng.below(3) - 1
    })
    .sorted()
  events = event_names.filter(_ => rng.below(3) > 0)
  Question {
    since: if rng.below(2) == 0 { ends[0] } else { none },
    until: if rng.below(2) == 0 { ends[1] } else { none },
    events: if rng.below(2) == 0 and not events.is_empty() { events } else { none },
    place: Place.all.get(rng.below(12)),
    min_witnesses: [1, 1, 1, 2, 2, 3][rng.below(6)],
    latest: rng.below(3) == 0,
    limit: 1 + rng.below(8),
  }
}

fn Question.path(self) -> Text {
  var path = "/changes?min_witnesses={@min_witnesses}&latest={@latest}&limit={@limit}"
  if @since is some(second) { path.add("&since={time_of(second)}") }
  if @until is some(second) { path.add("&until={time_of(second)}") }
  if @events is some(names) { path.add("&event={names.join(",")}") }
  if @place is some(place) { path.add("&prefix={place.url()}") }
  path
}

data BriefVersion {
  file: ShownFile?,
  witness_count: Int,
  moved_to_count: Int,
  moved_to: List<ShownMove>,
}

data BriefPeriod {
  event: Text,
  began_after: Text?,
  first_seen: Text,
  last_seen: Text,
  versions: List<BriefVersion>,
}

data ShownChange {
  address: Text,
  period: BriefPeriod,
  previous: BriefPeriod?,
  certain: Bool,
  change_count: Int,
}

data ShownChanges is Json { changes: List<ShownChange>, next: Text? }

fn Model.brief(self, index: Int) -> BriefPeriod {
  ShownPeriod { event, began_after, first_seen, last_seen, versions } = @period(index)
  brief = versions.map(version => BriefVersion {
    file: version.file,
    witness_count: version.witnesses.size,
    moved_to_count: version.moved_to.size,
    moved_to: version.moved_to,
  })

  BriefPeriod { event, began_after, first_seen, last_seen, versions: brief }
}

// Returns the address's changes that are listed, each with the second that it was first seen.
fn Model.changes(self, question: Question) -> List<(Int, ShownChange)> {
  if question.place is some(only) and only != @place { return [] }

  (start, end) = (question.since else Int.min_value(), question.until else Int.max_value())
  var passed = List<(Int, Bool)>()
  for index, run in @runs {
    // The change came at one of the seconds from this one to the run's first.
    earliest = if index == 0 { run.first } else { @runs[index - 1].last + 1 }
    witnesses = Volunteer.all.count(who => {
      @reports.any(
        r => r.place == @place and r.volunteer == who and run.first <= r.second() <= run.last
      )
    })

    if max(earliest, start) <= min(run.first, end)
        and (question.events else copy event_names[2..]).has(@event(index))
        and witnesses >= question.min_witnesses {
      passed.push((index, index == 0 or (start < earliest and run.first <= end)))
    }
  }

  passed.last_items(if question.latest { 1 } else { passed.size }).map(((index, certain)) => {
    previous = if index == 0 { none } else { some(@brief(index - 1)) }
    change = ShownChange {
      address: @place.url(),
      period: @brief(index),
      previous,
      certain,
      change_count: passed.size,
    }

    (@runs[index].first, change)
  })
}

fn check_changes(reports: [Report], names: Names, question: Question) {
  expected = Place.all
    .flat_map(place => Model(reports, names, place).changes(question))
    .sorted_by(((second, change)) => (-second, copy change.address))
    .map(((_, change)) => change)

  var done = 0, from = ""
  loop {
    page = json.decode<ShownChanges>(anonymous().get("{question.path()}{from}").body)
    expect page.changes == expected[done..].first_items(question.limit)
    done += page.changes.size
    expect (page.next is none) == (done == expected.size)
    from = "&from={page.next else break}"
  }
}

data Shelved { report: Report, id: Text, counts: Bool = true }

fn send(volunteer: TestClient, report: Report) -> scenarios.Reply {
  (url, at) = (report.place.url(), time_of(report.second()))
  if report.found is :nothing {
    report_absence(volunteer, url, at)
  } else {
    upload(volunteer, url, at, report.found.name)
  }
}

data People { clients: Map<Volunteer, TestClient> = Map(), names: Names = Map() }

// A volunteer joins when they're first needed, so they often get a name that another has given up.
fn People.client(edit self, who: Volunteer) -> TestClient {
  if @clients.get(who) is some(client) { return client }
  name =
    name_choices.first_where(choice => not is_taken(@names, choice, who)) else panic("one is free")
  client = sign_up(name)
  @names[who] = name
  @clients[who] = client
  client
}

fn check_against_model(steps: [Step], seed: u64) {
  with_server(() => {
    admin = log_in("admin")
    var shelf = List<Shelved>(), people = People {}
    for step in steps {
      match step {
        :report(report) => {
          reply = send(people.client(report.volunteer), report)
          is_new = not shelf.any(entry => entry.report == report)
          expect reply.status() == if is_new { 201 } else { 200 }
          expect people.names.get(report.volunteer) == reply.text_at("volunteer")
          if is_new { shelf.push(Shelved { report, id: reply.text_at("id") }) }
        }
        :rule(choice) => if not shelf.is_empty() {
          edit entry = shelf[Int(choice) % shelf.size]
          action = if entry.counts { "discount" } else { "restore" }
          expect admin.post("/captures/{entry.id}/{action}", `{"reason":"why"}`).status() == 200
          entry.counts = not entry.counts
        }
        :rename(who, choice) => {
          name = name_choices[Int(choice) % name_choices.size]
          status = rename(people.client(who), name).status()
          expect status == if is_taken(people.names, name, who) { 409 } else { 200 }
          if status == 200 { people.names[who] = name }
        }
        :restart => {
          power_loss()
          start([])
        }
      }
    }

    reports = shelf.filter(entry => entry.counts).map(entry => entry.report)
    var rng = random.new(seed)
    for _ in 0..8 {
      check_changes(reports, people.names, Question.draw(edit rng))
    }

    for place in Place.all {
      model = Model(reports, people.names, place)
      expect json.decode<ShownHistory>(history(place.url()).body).periods
        == List.filled_by(model.runs.size, index => model.period(index))
      for day in 1..=7 {
        midnight = (day - 1) * 86_400
        expect json.decode<ShownDataset>(dataset(place.url(), "2027-01-0{day}").body)
          == model.dataset(midnight, midnight + 86_399)
      }

      for second in [86_399, 86_500, 86_600] {
        expect json.decode<ShownDataset>(dataset(place.url(), time_of(second)).body)
          == model.dataset(second, second)
      }
    }
  })
}

test "the server's replies match a plain model" (steps: Steps, seed: u64) with scenarios {
  set_time_limit(120s)
  check_against_model(steps, seed)
}

// Generated lists are mostly short, and it takes a crowded shelf to get conflicts, ties and moves.
test "they match on a crowded shelf too" (seed: u64) with scenarios {
  set_time_limit(120s)
  var rng = random.new(seed)
  (days, times) = (2 + rng.below(5), 1 + rng.below(TimeOfDay.all.size))
  var steps: List<Step> = List.filled_by(30, turn => if turn % 6 == 5 {
    :rule(u8(rng.below(256)))
  } else {
    :report(Report {
      place: Place.all[rng.below(3)],
      day: 1 + rng.below(days),
      time: TimeOfDay.all[rng.below(times)],
      found: Found.all[rng.below(4)],
      volunteer: Volunteer.all[rng.below(3)],
    })
  })

  for _ in 0..6 {
    steps.insert(rng.below(steps.size), :rename(Volunteer.all[rng.below(3)], u8(rng.below(256))))
  }

  check_against_model(steps, seed)
}
