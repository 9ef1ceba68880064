import tasks
import server/scenarios { Reply, TestClient, anonymous, count_files_containing, kill, start, wait }
import ./scenes {
  budget, digest_of, get_file, january, march, report_absence, sign_up, upload, with_server,
}

with scenarios

test "an absence is saved once, and survives a crash" {
  with_server(() => {
    ann = sign_up("ann")
    first = report_absence(ann, budget, january(1))
    expect first.status() == 201 and first.text_at("volunteer") == "ann"

    kill()
    start([])
    again = report_absence(ann, budget, "2027-01-01T10:00:00.750+08:00")
    expect again.status() == 200 and again.body == first.body
    expect report_absence(sign_up("bo"), budget, january(1)).status() == 201
  })
}

test "a report needs a member, and a time that has come" {
  with_server(() => {
    ann = sign_up("ann")
    expect report_absence(anonymous(), budget, january(1)).status() == 401
    expect report_absence(ann, budget, "2027-03-01T09:04:00Z").status() == 201
    for at in [
      "2027-03-01T09:06:00Z", "9999-12-31T23:59:59Z", "2027-01-01T10:00:00", "2027-01-01", "",
    ] {
      refused = report_absence(ann, budget, at)
      expect refused.status() == 400 and refused.text_at("field") == "fetched_at"
    }
  })
}

test "when the same report is sent twice at once, one of them saves it" {
  with_server(() => {
    ann = sign_up("ann")
    statuses = simulate(
      only: [],
      () => tasks.map_index(2, _ => report_absence(ann, budget, january(1)).status()),
    )
    expect statuses.sorted() == [200, 201]
  })
}

test "a report is filed under its normalized address" {
  with_server(() => {
    ann = sign_up("ann")
    expect report_absence(ann, "HTTPS://data.gov.tw:443/budget.csv#2027", january(1))
        .text_at("address")
      == budget
    expect report_absence(ann, budget, january(1)).status() == 200
    expect report_absence(ann, "budget.csv", january(1)).text_at("field") == "address"
  })
}

test "an address that wasn't escaped is refused, and not filed under its first half" {
  with_server(() => {
    refused =
      sign_up("ann").post("/absences?fetched_at={january(1)}&address={budget}?year=115&page=2", "")
    expect refused.status() == 400 and refused.text_at("error") == "unknown_parameter"
  })
}

test "bytes that several volunteers upload are stored once" {
  with_server(() => {
    for name in ["ann", "bo", "cy"] {
      expect upload(sign_up(name), budget, january(1), "roads,120").status() == 201
    }

    expect upload(anonymous(), budget, january(1), "roads,120").status() == 401
    wait(1m)
    expect count_files_containing("roads,120") == 1
  })
}

// This runs many times, each with a crash, a power loss or a disk fault at a different point.
test "whatever fails, an acknowledged upload is kept, and a retry doesn't save it twice" {
  set_time_limit(120s)
  with_server(() => {
    ann = sign_up("ann")
    bodies = ["a", "a", "b"]
    replies =
      simulate(() => tasks.map_index(3, i => upload(ann, budget, january(i + 1), bodies[i])))
    for i, reply in replies {
      if reply.end is :status(201) {
        expect anonymous().get("/files/{digest_of(bodies[i])}").body == bodies[i]
        expect upload(ann, budget, january(i + 1), bodies[i]).status() == 200
      }
    }

    for i, body in bodies {
      expect upload(ann, budget, january(i + 1), body).status() is 200 | 201
      expect anonymous().get("/files/{digest_of(body)}").body == body
    }

    expect scenarios.stored_rows("captures").size == 3
  })
}

test "a file that's sent as an absence is refused" {
  with_server(() => {
    path = "/absences?{scenes.fetch_query(budget, january(1))}"
    expect sign_up("ann").call_with_bytes("POST", path, "roads,120").text_at("error") == "has_body"
  })
}

// Sends a POST as raw text. `rest` is the headers that frame its body, a blank line, and the body.
fn post_framed(volunteer: TestClient, path: Str, rest: Str) -> Reply {
  headers = volunteer.headers.map(((name, value)) => "{name}: {value}\r\n").join("")
  request = "POST {path} HTTP/1.1\r\nhost: 127.0.0.1\r\n{headers}{rest}"
  [reply] = scenarios.write("raw", request, 5s) else panic("a request gets one reply")
  scenarios.close("raw")
  reply
}

fn chunked(chunks: [Text]) -> Text {
  body = chunks.map(chunk => "{chunk.size.hex(1)}\r\n{chunk}\r\n").join("")
  "transfer-encoding: chunked\r\n\r\n{body}0\r\n\r\n"
}

test "an absence may have a chunked body, but only an empty one" {
  with_server(() => {
    ann = sign_up("ann")
    path = "/absences?{scenes.fetch_query(budget, january(1))}"
    refused = post_framed(ann, path, chunked(["x"]))
    expect refused.status() == 400 and refused.text_at("error") == "has_body"
    expect scenarios.stored_rows("captures").is_empty()

    expect post_framed(ann, path, chunked([])).status() == 201
    expect post_framed(ann, path, "\r\n").status() == 200
  })
}

test "a report is judged by the bytes of its body, however they're framed" {
  chunks: List<Text> = each([], ["0"], ["\r\n"], ["roads", ",120"])
  route = each("/absences", "/captures")
  bytes = chunks.join("")
  var framings: List<Text> = [
    "content-length: {bytes.size}\r\n\r\n{bytes}",
    chunked(chunks),
    chunked(chunks).trim_suffix("\r\n") + "x-trailer: 1\r\n\r\n",
    "content-type: application/json\r\n" + chunked(chunks),
    "content-type: application/x-www-form-urlencoded\r\n" + chunked(chunks),
  ]

  if bytes.is_empty() { framings.push("\r\n") }

  with_server(() => {
    ann = sign_up("ann")
    for i, framing in framings {
      reply = post_framed(ann, "{route}?{scenes.fetch_query(budget, january(i + 1))}", framing)
      if route == "/captures" {
        expect reply.status() == 201 and reply.text_at("file.sha256") == digest_of(bytes)
      } else if bytes.is_empty() {
        expect reply.status() == 201 and reply.json_at("file") == "null"
      } else {
        expect reply.status() == 400 and reply.text_at("error") == "has_body"
        expect scenarios.stored_rows("captures").is_empty()
      }
    }
  })
}

test "a report that would publish a key is refused, and nothing of it is kept" {
  (rest, name) = each(
    ("?format=csv&api_key=SECRET", "api_key"),
    ("?Authorization=SECRET", "authorization"),
    ("?API%5FKEY=SECRET", "api_key"),
    ("?apikey", "apikey"),
    ("#access_token=SECRET", "access_token"),
  )

  address = "https://data.gov.tw/aqi{rest}"
  with_server(() => {
    ann = sign_up("ann")
    _ = report_absence(ann, budget, january(1))
    listed = anonymous().get("/addresses").body
    for refused in [
      upload(ann, address, january(1), "pm2.5,12"),
      report_absence(ann, address, january(1)),
    ] {
      expect refused.status() == 400 and refused.text_at("error") == "has_key"
      expect refused.text_at("message").contains(name) and not refused.contains("SECRET")
      expect refused.text_at("message").ends_with("Send the address without it.")
    }

    // Nor is it repeated when the report is refused for another reason.
    expect not report_absence(ann, address, "yesterday").contains("SECRET")
    expect not report_absence(ann, address.replace("https", "ftp"), january(1)).contains("SECRET")

    wait(1m)
    expect anonymous().get("/files/{digest_of("pm2.5,12")}").status() == 404
    expect anonymous().get("/addresses").body == listed
    expect scenarios.count_writes_containing(each("SECRET", "pm2.5,12")) == 0
    expect not scenarios.server_log(0).any(line => line.contains("SECRET"))
  })
}

test "an address may have a parameter with any other name" {
  address = "https://data.gov.tw/aqi?{each("key=5", "q=api_key")}"
  with_server(() => expect upload(sign_up("ann"), address, january(1), "pm2.5,12").status() == 201)
}

test "a time before 1990, such as one with a Minguo year, is refused" {
  with_server(() => {
    ann = sign_up("ann")
    for at in [
      "0115-03-09T10:00:00+08:00", "1970-01-01T00:00:00Z", "1990-01-01T07:59:59+08:00",
      "1989-12-31T23:59:59.999999999Z",
    ] {
      for refused in [upload(ann, budget, at, "A"), report_absence(ann, budget, at)] {
        expect refused.status() == 400 and refused.text_at("error") == "bad_request"
        expect refused.text_at("field") == "fetched_at"
        message = refused.text_at("message")
        expect message.contains("1990-01-01T00:00:00Z") and message.contains("Western year")
      }
    }

    expect scenarios.stored_rows("captures").is_empty()
      and scenarios.stored_rows("files").is_empty()
    expect upload(ann, budget, "1990-01-01T08:00:00+08:00", "A").status() == 201
    expect scenes.dataset(budget, "0115-03-09").text_at("status") == "no_record"
  })
}

test "other bytes under a used idempotency key are refused, and aren't kept" {
  with_server(() => {
    ann = sign_up("ann").with_header("idempotency-key", "k")
    first = upload(ann, budget, march(1), "roads,120")
    refused = upload(ann, budget, march(1), "roads,95")
    expect refused.status() == 409 and refused.text_at("error") == "key_reused"
    expect get_file("roads,95").status() == 404
    expect anonymous().get("/captures?address={budget}").json_at("captures") == "[{first.body}]"
  })
}
