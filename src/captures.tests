import server/scenarios { anonymous, wait }
import ./scenes {
  budget, column, digest_of, january, march, report_absence, sign_up, upload, with_server,
}

with scenarios

test "a capture keeps its address as it was given, and when it was uploaded" {
  with_server(() => {
    given = "https://DATA.gov.tw/budget.csv?utm_source=line"
    receipt = upload(sign_up("ann"), given, january(1), "a")
    shown = anonymous().get("/captures/{receipt.text_at("id")}")
    expect shown.body == receipt.body
    expect shown.text_at("address") == budget and shown.text_at("address_as_given") == given
    expect shown.text_at("uploaded_at").starts_with("2027-03-01T09:")
    expect anonymous().get("/captures/unknown").status() == 404
  })
}

test "an address's captures are listed by when they were fetched" {
  with_server(() => {
    ann = sign_up("ann")
    for day in [3, 1, 4, 2] { _ = report_absence(ann, budget, january(day)) }
    _ = report_absence(ann, budget + "2", january(3))

    path = "/captures?address={budget.percent_encode()}&since={january(2)}&limit=2"
    first = anonymous().get(path)
    expect column(first, "captures", "fetched_at") == "{january(2)} {january(3)}"
    second = anonymous().get("{path}&from={first.text_at("next")}")
    expect column(second, "captures", "fetched_at") == january(4)
      and second.json_at("next") == "null"
  })
}

test "a volunteer's captures are listed from the latest upload back" {
  with_server(() => {
    ann = sign_up("ann")
    for day in [3, 1, 2] {
      _ = report_absence(ann, budget, january(day))
      wait(1s)
    }

    _ = report_absence(sign_up("bo"), budget, january(4))
    expect column(anonymous().get("/volunteers/ann/captures"), "captures", "fetched_at")
      == "{january(2)} {january(1)} {january(3)}"
    expect anonymous().get("/volunteers/cy/captures").status() == 404
  })
}

const a = "https://data.gov.tw/a.csv"
const b = "https://data.gov.tw/b.csv"

fn with_one_file_at_two_addresses(scene: fn()) {
  with_server(() => {
    ann = sign_up("ann")
    for (address, day) in [(a, 3), (b, 2), (a, 1)] {
      _ = upload(ann, address, march(day), "roads,120")
    }

    scene()
  })
}

test "a file's captures are listed by when they were fetched, at any address" {
  with_one_file_at_two_addresses(() => {
    path = "/files/{digest_of("roads,120")}/captures?limit=2"
    first = anonymous().get(path)
    expect column(first, "captures", "address") == "{a} {b}"
    expect column(first, "captures", "fetched_at") == "2026-03-01T02:00:00Z 2026-03-02T02:00:00Z"
    second = anonymous().get("{path}&from={first.text_at("next")}")
    expect column(second, "captures", "address") == a and second.json_at("next") == "null"
    expect column(second, "captures", "fetched_at") == "2026-03-03T02:00:00Z"
    expect anonymous().get("/files/{digest_of("roads,95")}/captures?limit=2").status() == 404
  })
}

test "an empty prefix or from is ignored, and an unknown parameter is refused" {
  with_one_file_at_two_addresses(() => {
    expect anonymous().get("/addresses?prefix=&from=").body == anonymous().get("/addresses").body
    for path in [
      "/addresses?prefix={a}",
      "/captures?address={a}",
      "/dataset?address={a}&as_of=2026-03-01",
    ] {
      expect anonymous().get(path).status() == 200
      refused = anonymous().get("{path}&year=115")
      expect refused.status() == 400 and refused.text_at("error") == "unknown_parameter"
    }
  })
}
