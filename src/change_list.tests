import server/scenarios { anonymous, Reply, TestClient }
import ./scenes { column, digest_of, history, report_absence, sign_up, upload, with_server }

with scenarios

const a = "https://data.gov.tw/a.csv"
const b = "https://data.gov.tw/b.csv"
const c = "https://data.gov.tw/c.csv"
const m = "https://moi.gov.tw/m.csv"

fn march(day: Int, time: Str = "10:00:00") -> Text { "2026-03-{day.zero_pad(2)}T{time}+08:00" }

fn fill_shelf(ann: TestClient, bo: TestClient) {
  for (address, day, file) in [(a, 1, "A"), (a, 9, "B"), (a, 20, "A"), (b, 4, "C"), (m, 9, "D")] {
    _ = upload(ann, address, march(day), file)
  }

  for day in [6, 7] { _ = report_absence(ann, b, march(day)) }
  _ = upload(bo, a, march(10), "B")
  _ = upload(bo, c, march(8), "C")
  _ = upload(bo, m, march(9, "10:00:20"), "E")
}

fn with_shelf(scene: fn(TestClient, TestClient)) {
  with_server(() => {
    (ann, bo) = (sign_up("ann"), sign_up("bo"))
    fill_shelf(ann, bo)
    scene(ann, bo)
  })
}

fn ask(query: Str = "") -> Reply { anonymous().get("/changes?{query}") }

// Names each change by its address's file and its event, as in "a returned, m conflicted".
fn listed(reply: Reply) -> Text {
  var names = List<Text>()
  for index in 0..reply.int_at("changes.size") {
    address = reply.text_at("changes.{index}.address")
    file = (address.cut_last('/').1 else panic("it has a path")).trim_suffix(".csv")
    names.push("{file} {reply.text_at("changes.{index}.period.event")}")
  }

  names.join(", ")
}

test "every change is listed, with the latest first and ties by address" {
  with_shelf((_, _) => {
    reply = ask()
    expect listed(reply) == "a returned, a changed, m conflicted, b vanished"
    expect column(reply, "changes", "change_count") == "2 2 1 1"
    expect reply.text_at("changes.1.previous.versions.0.file.sha256") == digest_of("A")
    expect reply.text_at("changes.1.period.versions.0.file.sha256") == digest_of("B")
    expect reply.int_at("changes.1.period.versions.0.witness_count") == 2
    expect reply.json_at("changes.2.previous") == "null"
    expect reply.text_at("changes.3.previous.versions.0.moved_to.0.address") == c
  })
}

// Returns an address's period as `/history` has it, less the two lists that a change leaves out.
fn without_lists(address: Str, index: Int) -> Text {
  var text = history(address).json_at("periods.{index}")
  for name in ["witnesses", "sightings"] {
    while text.cut_text("\"{name}\":[") is (before, some(rest)) {
      text = "{before}{rest.cut_text("],").1 else panic("another field follows")}"
    }
  }

  text
}

test "a change's periods are as the history shows them, less the witnesses and sightings" {
  with_shelf((_, _) => {
    reply = ask()
    for place, (address, index) in [(a, 2), (a, 1), (m, 0), (b, 1)] {
      expect reply.json_at("changes.{place}.period") == without_lists(address, index)
      if index > 0 {
        expect reply.json_at("changes.{place}.previous") == without_lists(address, index - 1)
      }
    }
  })
}
