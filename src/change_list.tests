import tasks
import server/scenarios { anonymous, Reply, TestClient }
import ./scenes {
  column, digest_of, history, log_in, march, report_absence, rule_on, sign_up, upload,
  with_saved_shelf, with_server,
}
import ./shelves

with scenarios

const a = "https://data.gov.tw/a.csv"
const b = "https://data.gov.tw/b.csv"
const c = "https://data.gov.tw/c.csv"
const m = "https://moi.gov.tw/m.csv"

fn fill_shelf(ann: TestClient, bo: TestClient) {
  for (address, day, file) in [(a, 1, "A"), (a, 9, "B"), (a, 20, "A"), (b, 4, "C"), (m, 9, "D")] {
    _ = upload(ann, address, march(day), file)
  }

  for day in [6, 7] { _ = report_absence(ann, b, march(day)) }
  _ = upload(bo, a, march(10), "B")
  _ = upload(bo, c, march(8), "C")
  _ = upload(bo, m, march(9, "10:00:20"), "E")
}

fn with_shelf(scene: fn(TestClient, TestClient)) {
  with_server(() => {
    (ann, bo) = (sign_up("ann"), sign_up("bo"))
    fill_shelf(ann, bo)
    scene(ann, bo)
  })
}

fn ask(query: Str = "") -> Reply { anonymous().get("/changes?{query}") }

// Names each change by its address's file and its event, as in "a returned, m conflicted".
fn listed(reply: Reply) -> Text {
  var names = List<Text>()
  for index in 0..reply.int_at("changes.size") {
    address = reply.text_at("changes.{index}.address")
    file = (address.cut_last('/').1 else panic("it has a path")).trim_suffix(".csv")
    names.push("{file} {reply.text_at("changes.{index}.period.event")}")
  }

  names.join(", ")
}

test "every change is listed, with the latest first and ties by address" {
  with_shelf((_, _) => {
    reply = ask()
    expect listed(reply) == "a returned, a changed, m conflicted, b vanished"
    expect column(reply, "changes", "change_count") == "2 2 1 1"
    expect column(reply, "changes", "certain") == "true true true true"
    expect reply.text_at("changes.1.previous.versions.0.file.sha256") == digest_of("A")
    expect reply.text_at("changes.1.period.versions.0.file.sha256") == digest_of("B")
    expect reply.int_at("changes.1.period.versions.0.witness_count") == 2
    expect reply.json_at("changes.2.previous") == "null" and reply.json_at("next") == "null"
    expect reply.text_at("changes.3.previous.versions.0.moved_to.0.address") == c
  })
}

test "captures that an earlier build saved give the same reply" {
  var expected = ""
  with_shelf((_, _) => { expected = ask().body })
  with_saved_shelf(shelves.before_changes, () => { expect ask().body == expected })
}

// Returns an address's period as `/history` has it, less the two lists that a change leaves out.
fn without_lists(address: Str, index: Int) -> Text {
  var text = history(address).json_at("periods.{index}")
  for name in ["witnesses", "sightings"] {
    while text.cut_text("\"{name}\":[") is (before, some(rest)) {
      text = "{before}{rest.cut_text("],").1 else panic("another field follows")}"
    }
  }

  text
}

test "a change's periods are as the history shows them, less the witnesses and sightings" {
  with_shelf((_, _) => {
    reply = ask()
    for place, (address, index) in [(a, 2), (a, 1), (m, 0), (b, 1)] {
      expect reply.json_at("changes.{place}.period") == without_lists(address, index)
      if index > 0 {
        expect reply.json_at("changes.{place}.previous") == without_lists(address, index - 1)
      }
    }
  })
}

test "a window lists what may have happened in it, and says what's certain to have" {
  cases: List<(Text, Text, Text)> = [
    ("since=2026-03-03&until=2026-03-07", "a changed, b vanished", "false true"),
    ("since=2026-03-10&until=2026-03-10", "a returned", "false"),
    ("since=2026-03-21", "", ""),
    ("until=2026-03-01T10:00:00%2B08:00", "", ""),
    ("until=2026-03-01T10:00:01%2B08:00", "a changed", "false"),
    ("since=2026-03-20T02:00:00Z", "a returned", "false"),
    ("since=2026-03-20T02:00:01Z", "", ""),
    ("since=2026-03-04T02:00:00Z&until=2026-03-06T02:00:00Z&prefix={b}", "b vanished", "true"),
    ("since=2026-03-04T02:00:01Z&until=2026-03-06T02:00:00Z&prefix={b}", "b vanished", "false"),
    ("since=2026-03-04T02:00:00Z&until=2026-03-06T01:59:59Z&prefix={b}", "b vanished", "false"),
    ("since=2026-03-09T02:00:00Z&until=2026-03-09T02:00:00Z&prefix={m}", "m conflicted", "true"),
    ("until=2026-03-09T01:59:59Z&prefix={m}", "", ""),
    ("since=2026-03-09T02:00:01Z&prefix={m}", "", ""),
    ("since=0001-01-01&until=9999-12-31&prefix={m}", "m conflicted", "true"),
  ]

  with_shelf((_, _) => {
    for (query, expected, certain) in cases {
      reply = ask(query)
      expect (listed(reply), column(reply, "changes", "certain")) == (expected, certain)
    }
  })
}

test "events and a prefix choose among changes, and hide no move" {
  with_shelf((_, _) => {
    expect listed(ask("event=vanished,first_captured"))
      == "c first_captured, b vanished, b first_captured, a first_captured"
    expect listed(ask("event=vanished,vanished")) == "b vanished"
    expect listed(ask("prefix=HTTPS://MOI.gov.tw/")) == "m conflicted"

    reply = ask("prefix=https://data.gov.tw/b")
    expect listed(reply) == "b vanished"
    expect reply.text_at("changes.0.previous.versions.0.moved_to.0.address") == c
  })
}

test "the latest change is chosen among those with enough witnesses" {
  with_shelf((_, _) => {
    expect listed(ask("min_witnesses=2")) == "a changed, m conflicted"
    expect ask("latest=false").body == ask().body

    latest = ask("latest=true")
    expect listed(latest) == "a returned, m conflicted, b vanished"
    expect column(latest, "changes", "change_count") == "2 1 1"

    both = ask("latest=true&min_witnesses=2")
    expect listed(both) == "a changed, m conflicted"
    expect column(both, "changes", "change_count") == "1 1"
  })
}

test "witnesses are counted once each, in every version, even past the 20 shown" {
  with_server(() => {
    people = List.filled_by(21, i => sign_up("v{i}"))
    for i, volunteer in people { _ = upload(volunteer, a, march(1), "{i}") }
    _ = upload(people[0], a, march(1), "1")

    expect ask("min_witnesses=21").int_at("changes.0.period.versions.size") == 20
    expect ask("min_witnesses=21").json_at("changes.0.period") == without_lists(a, 0)
    expect listed(ask("min_witnesses=22")) == ""
  })
}

test "a discount, a restore and an upload each show in the next reply" {
  with_shelf((ann, _) => {
    (admin, at_first, capture) = (log_in("admin"), ask().body, upload(ann, a, march(9), "B"))
    _ = rule_on(admin, capture, "discount")
    expect ask("event=changed").text_at("changes.0.period.first_seen") == "2026-03-10T02:00:00Z"
    expect listed(ask("min_witnesses=2")) == "m conflicted"

    _ = rule_on(admin, capture, "restore")
    expect ask().body == at_first

    _ = report_absence(sign_up("cy"), b, march(5))
    reply = ask("min_witnesses=2")
    expect listed(reply) == "a changed, m conflicted, b vanished"
    expect reply.text_at("changes.2.period.first_seen") == "2026-03-05T02:00:00Z"
  })
}

test "a value that's malformed or empty is refused, and its parameter is named" {
  with_server(() => {
    for query in [
      "since=yesterday", "until=2026-02-30", "until=2026-03-07&since=2026-03-08", "event=deleted",
      "event=changed,", "event=Changed", "prefix=data.gov.tw", "min_witnesses=0",
      "min_witnesses=-1", "min_witnesses=1.5", "latest=maybe", "latest=1", "limit=0", "limit=101",
      "since=", "until=", "event=", "prefix=", "min_witnesses=", "latest=", "limit=", "latest",
      "event=changed&event=vanished", "from=junk", "from=",
    ] {
      (reply, name) = (ask(query), query.cut('=').0)
      expect reply.status() == 400 and reply.text_at("field") == name
      expect reply.text_at("message").contains(name)
    }

    unknown = ask("address=x")
    expect unknown.status() == 400 and unknown.body == history(a, "&other=x").body
  })
}

test "an empty list has no next page" {
  with_server(() => { expect ask().body == `{"changes":[],"next":null}` })
}

fn turn_page(query: Str, page: Reply) -> Reply { ask("{query}&from={page.text_at("next")}") }

test "changes of one second come in pages, which an upload doesn't shift" {
  places = List.filled_by(120, i => "https://data.gov.tw/more/{i.zero_pad(3)}.csv")
  with_shelf((ann, bo) => {
    for place in reverse places {
      _ = upload(ann, place, march(22), "A")
      _ = upload(ann, place, march(23), "B")
    }

    query = "since=2026-03-21"
    first = ask(query)
    expect column(first, "changes", "address") == places[..50].join(" ")
    for last_count in [1, 2] {
      second = turn_page(query, first)
      third = turn_page(query, second)
      expect column(second, "changes", "address") == places[50..100].join(" ")
      expect column(third, "changes", "address") == places[100..].join(" ")
      expect third.text_at("changes.19.period.first_seen") == "2026-03-23T02:00:00Z"
      expect third.int_at("changes.19.change_count") == last_count
      expect third.json_at("next") == "null"

      _ = upload(bo, places[119], march(24), "E")
    }
  })
}

test "a full page is the last if nothing follows, and `latest` takes in the earlier pages" {
  with_shelf((_, _) => {
    expect ask("limit=4").json_at("next") == "null"

    second = turn_page("latest=true&limit=2", ask("latest=true&limit=1"))
    expect listed(second) == "m conflicted, b vanished" and second.json_at("next") == "null"
  })
}

test "the next page follows on though the last change of this one has gone" {
  with_shelf((ann, _) => {
    first = ask("limit=1")
    _ = rule_on(log_in("admin"), upload(ann, a, march(20), "A"), "discount")
    expect listed(turn_page("", first)) == "a changed, m conflicted, b vanished"
  })
}

// Turns every page, one change at a time.
fn read_slowly() -> List<Text> {
  var page = ask("limit=1"), names: List<Text> = [listed(page)]
  while page.json_at("next") != "null" {
    page = turn_page("limit=1", page)
    names.push(listed(page))
  }

  names
}

test "readers get each change that keeps its place once, while others come and go" {
  with_shelf((ann, bo) => {
    (admin, last_of_a) = (log_in("admin"), upload(ann, a, march(20), "A"))
    (readings, _, _) = simulate(
      only: [],
      () => tasks.all(
        () => tasks.map([1, 2, 3], _ => read_slowly()),
        () => rule_on(admin, last_of_a, "discount"),
        () => tasks.map([7, 21], day => upload(bo, c, march(day), "{day}")),
      ),
    )

    for names in readings {
      expect names.filter(name => name != "a returned" and name != "c changed")
        == ["a changed", "m conflicted", "b vanished"]
    }
  })
}
