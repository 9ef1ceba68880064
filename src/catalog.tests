import random
import server/scenarios { anonymous }
import ./scenes { column, january, march, report_absence, sign_up, upload, with_server }

with scenarios

test "each address is listed once, by prefix and in pages" {
  with_server(() => {
    expect anonymous().get("/addresses").body == `{"addresses":[],"next":null}`

    ann = sign_up("ann")
    for index, place in ["b.tw/1", "a.tw/10", "a.tw/1", "a.tw/2", "a.tw/1", "a.tw.example/1"] {
      _ = report_absence(ann, "https://{place}", january(index + 1))
    }

    expect anonymous().get("/addresses").int_at("addresses.size") == 5
    path = "/addresses?prefix=https://A.tw&limit=2"
    first = anonymous().get(path)
    expect column(first, "addresses", "address") == "https://a.tw/1 https://a.tw/10"
    expect first.int_at("addresses.0.capture_count") == 2

    second = anonymous().get("{path}&from={first.text_at("next").percent_encode()}")
    expect column(second, "addresses", "address") == "https://a.tw/2"
    expect second.json_at("next") == "null"
    expect anonymous().get("/addresses?prefix=a.tw").text_at("field") == "prefix"
  })
}

test "a prefix's parameters may be cut short, and be in any order" {
  filed = "https://p.tw/api?format=csv&year=115"
  with_server(() => {
    ann = sign_up("ann")
    _ = upload(ann, "https://p.tw/api?year=115&format=csv", march(1), "A")
    _ = upload(ann, "https://p.tw/api?year=115&format=csv", march(2), "B")
    for list in ["addresses", "changes"] {
      for rest in ["api?year=115", "api?year=11", "api?year=115&form", "api?format=csv"] {
        expect found_in(list, "https://p.tw/{rest}") == [filed]
      }

      for rest in ["api?year=114", "api?year=115&format=json", "ap?year=115"] {
        expect found_in(list, "https://p.tw/{rest}").is_empty()
      }
    }
  })
}

// Returns the addresses on every page of `list`, which is "addresses" or "changes".
fn found_in(list: Str, prefix: Str, limit: Int = 50) -> List<Text> {
  var found = List<Text>(), from = ""
  loop {
    page = anonymous().get("/{list}?prefix={prefix.percent_encode()}&limit={limit}{from}")
    size = page.int_at("{list}.size")
    expect size > 0 or from.is_empty()
    for index in 0..size { found.push(page.text_at("{list}.{index}.address")) }
    if page.json_at("next") == "null" { return found }
    expect size == limit
    from = "&from={page.text_at("next").percent_encode()}"
  }
}

// An address or a prefix, in parts that need no normalizing, except for the parameters' order.
data Parts { page: Text, parameters: List<Text>, fragment: Text }

const pages: List<Text> = ["https://p.tw/ap", "https://p.tw/api", "https://p.tw/api/a&b=1"]
const parameters: List<Text> = ["a", "a=1", "a=12", "ab=1", "b=1", "ba=1", "b=a=1", "c=?b"]
const fragments: List<Text> = ["", "", "#/", "#/d", "#!d", "#/d?a=1&b=1"]

fn Parts.draw(edit rng: random.Rng) -> Parts {
  Parts {
    page: pages[[0, 1, 1, 1, 2][rng.below(5)]],
    parameters: List.filled_by(rng.below(4), _ => parameters[rng.below(parameters.size)]),
    fragment: fragments[rng.below(fragments.size)],
  }
}

// Returns a prefix that's made by reordering, dropping and cutting short some of the parts.
fn Parts.shortened(self, edit rng: random.Rng) -> Parts {
  var kept = @parameters.map(whole => Text(whole[..1 + rng.below(whole.size)]))
  rng.shuffle(edit kept)
  kept.truncate(rng.below(4))
  Parts { page: @page, parameters: kept, fragment: @fragment.first_bytes(2 * rng.below(4)) }
}

fn Parts.url(self) -> Text {
  "{@page}{if @parameters.is_empty() { "" } else { "?" }}{@parameters.join("&")}{@fragment}"
}

// This is written from README.md. `filed` is the address that the server made of `address`.
fn Parts.should_keep(self, address: Parts, filed: Str) -> Bool {
  if @parameters.is_empty() { return filed.starts_with(@url()) }
  @page == address.page
    and @parameters.all(ours => address.parameters.any(theirs => theirs.starts_with(ours)))
    and address.fragment.starts_with(@fragment)
}

test "both lists have just the addresses that a prefix keeps, in order and in pages" (seed: u64) {
  set_time_limit(120s)
  with_server(() => {
    ann = sign_up("ann")
    var rng = random.new(seed), shelf = Map<Text, Parts>(), prefixes = List<Parts>()
    for _ in 0..8 {
      address = Parts.draw(edit rng)
      _ = upload(ann, address.url(), march(1), "A")
      shelf[report_absence(ann, address.url(), march(2)).text_at("address")] = address
      prefixes.extend([address.shortened(edit rng), Parts.draw(edit rng)])
    }

    for prefix in prefixes {
      expected =
        shelf.filter((filed, address) => prefix.should_keep(address, filed)).keys().sorted()
      for list in ["addresses", "changes"] {
        expect found_in(list, prefix.url(), 1 + rng.below(3)) == expected
      }
    }
  })
}
