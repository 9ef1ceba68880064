import server/scenarios { anonymous }
import ./scenes { column, january, march, report_absence, sign_up, upload, with_server }

with scenarios

test "each address is listed once, by prefix and in pages" {
  with_server(() => {
    expect anonymous().get("/addresses").body == `{"addresses":[],"next":null}`

    ann = sign_up("ann")
    for index, place in ["b.tw/1", "a.tw/10", "a.tw/1", "a.tw/2", "a.tw/1", "a.tw.example/1"] {
      _ = report_absence(ann, "https://{place}", january(index + 1))
    }

    expect anonymous().get("/addresses").int_at("addresses.size") == 5
    path = "/addresses?prefix=https://A.tw&limit=2"
    first = anonymous().get(path)
    expect column(first, "addresses", "address") == "https://a.tw/1 https://a.tw/10"
    expect first.int_at("addresses.0.capture_count") == 2

    second = anonymous().get("{path}&from={first.text_at("next").percent_encode()}")
    expect column(second, "addresses", "address") == "https://a.tw/2"
    expect second.json_at("next") == "null"
    expect anonymous().get("/addresses?prefix=a.tw").text_at("field") == "prefix"
  })
}

test "a prefix's parameters may be cut short, and be in any order" {
  filed = "https://p.tw/api?format=csv&year=115"
  with_server(() => {
    ann = sign_up("ann")
    _ = upload(ann, "https://p.tw/api?year=115&format=csv", march(1), "A")
    _ = upload(ann, "https://p.tw/api?year=115&format=csv", march(2), "B")
    for list in ["addresses", "changes"] {
      for rest in ["api?year=115", "api?year=11", "api?year=115&form", "api?format=csv"] {
        expect found_in(list, "https://p.tw/{rest}") == [filed]
      }

      for rest in ["api?year=114", "api?year=115&format=json", "ap?year=115"] {
        expect found_in(list, "https://p.tw/{rest}").is_empty()
      }
    }
  })
}

// Returns the addresses on every page of `list`, which is "addresses" or "changes".
fn found_in(list: Str, prefix: Str, limit: Int = 50) -> List<Text> {
  var found = List<Text>(), from = ""
  loop {
    page = anonymous().get("/{list}?prefix={prefix.percent_encode()}&limit={limit}{from}")
    size = page.int_at("{list}.size")
    expect size > 0 or from.is_empty()
    for index in 0..size { found.push(page.text_at("{list}.{index}.address")) }
    if page.json_at("next") == "null" { return found }
    expect size == limit
    from = "&from={page.text_at("next").percent_encode()}"
  }
}
