// The steps that scenes share. A scene runs the real server on a simulated network, disk and clock,
// which starts on 2027-03-01 just after 09:00 UTC.
import codec
import json
import sha256
import server/scenarios { Reply, TestClient, anonymous, as_user }
import ./main as server
import ./sighting { Digest }

pub const budget = "https://data.gov.tw/budget.csv"

pub fn with_server(scene: fn()) { with_saved_shelf([], scene) }

// `saved` has the files of a data folder, as in shelves.tests.
pub fn with_saved_shelf(saved: [(Str, [u8])], scene: fn()) { with_main(server.main, saved, scene) }

// The same, for a server that's started in another way.
pub fn with_main(main: concurrent fn() -> u8, saved: [(Str, [u8])], scene: fn()) {
  paths = saved.map(((name, _)) => "data/{name}")
  scenarios.run(
    main,
    settings: ["ADMIN_NAME=admin", "ADMIN_PASSWORD=admin long phrase"],
    files: List.filled_by(saved.size, i => (paths[i][..], saved[i].1)),
    scene,
  )
}

pub fn sign_up(name: Str) -> TestClient {
  as_user(name)
    .with_login(anonymous().post("/join", "name={name}&password={name}+long+phrase", :form))
}

pub fn log_in(name: Str) -> TestClient {
  as_user(name)
    .with_login(anonymous().post("/login", "name={name}&password={name}+long+phrase", :form))
}

// `member` has to come from `sign_up` or `log_in`, which say what their password is.
pub fn rename(member: TestClient, name: Str) -> Reply {
  member.post("/rename", "name={name.percent_encode()}&password={member.name}+long+phrase", :form)
}

// A time in Taiwan, on a day of March 2026.
pub fn march(day: Int, time: Str = "10:00:00") -> Text { "2026-03-{day.zero_pad(2)}T{time}+08:00" }

// 10:00 in Taiwan, on a day of January 2027.
pub fn january(day: Int) -> Text { "2027-01-{day.zero_pad(2)}T02:00:00Z" }

pub fn fetch_query(address: Str, at: Str) -> Text {
  "address={address.percent_encode()}&fetched_at={at.percent_encode()}"
}

pub fn report_absence(volunteer: TestClient, address: Str, at: Str) -> Reply {
  volunteer.post("/absences?{fetch_query(address, at)}", "")
}

pub fn upload(volunteer: TestClient, address: Str, at: Str, bytes: [u8]) -> Reply {
  volunteer.call_with_bytes("POST", "/captures?{fetch_query(address, at)}", bytes)
}

pub fn digest_of(bytes: [u8]) -> Digest {
  Digest.of(codec.hex(sha256.sha256(bytes))) else panic("it's in hex")
}

pub fn get_file(bytes: Str) -> Reply { anonymous().get("/files/{digest_of(bytes)}") }

// Returns where the shelf keeps its copy of the file.
pub fn path_of(bytes: Str) -> Text {
  row = scenarios.stored_rows("files").first_where(it => it.key == digest_of(bytes))
    else panic("it was uploaded")
  "data/blobs/{json.parse(row.value).at("blob").at("blob$").text()}"
}

// `more` is added to the query.
pub fn history(address: Str, more: Str = "") -> Reply {
  anonymous().get("/history?address={address.percent_encode()}{more}")
}

// Returns one field of each item in one of the reply's lists, with spaces between them.
pub fn column(reply: Reply, list: Str, field: Str) -> Text {
  var cells = List<Text>()
  for index in 0..reply.int_at("{list}.size") {
    cells.push(reply.text_at("{list}.{index}.{field}"))
  }

  cells.join(" ")
}

pub fn dataset(address: Str, as_of: Str) -> Reply {
  anonymous().get("/dataset?address={address.percent_encode()}&as_of={as_of.percent_encode()}")
}

// `action` is "discount" or "restore".
pub fn rule_on(moderator: TestClient, capture: Reply, action: Str) -> Reply {
  moderator.post("/captures/{capture.text_at("id")}/{action}", `{"reason":"a proxy's error page"}`)
}
