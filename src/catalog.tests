import server/scenarios { anonymous }
import ./scenes { column, january, report_absence, sign_up, with_server }

with scenarios

test "each address is listed once, by prefix and in pages" {
  with_server(() => {
    expect anonymous().get("/addresses").body == `{"addresses":[],"next":null}`

    ann = sign_up("ann")
    for index, place in ["b.tw/1", "a.tw/10", "a.tw/1", "a.tw/2", "a.tw/1", "a.tw.example/1"] {
      _ = report_absence(ann, "https://{place}", january(index + 1))
    }

    expect anonymous().get("/addresses").int_at("addresses.size") == 5
    path = "/addresses?prefix=https://A.tw&limit=2"
    first = anonymous().get(path)
    expect column(first, "addresses", "address") == "https://a.tw/1 https://a.tw/10"
    expect first.int_at("addresses.0.capture_count") == 2

    second = anonymous().get("{path}&from={first.text_at("next").percent_encode()}")
    expect column(second, "addresses", "address") == "https://a.tw/2"
    expect second.json_at("next") == "null"
    expect anonymous().get("/addresses?prefix=a.tw").text_at("field") == "prefix"
  })
}
