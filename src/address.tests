fn normal(given: Str) -> Text? { parse(given)?.url }

test "spellings of one address are filed together" {
  expect normal(
    each(
      "https://data.gov.tw/a/b.csv",
      " HTTPS://Data.GOV.tw.:443/a/b.csv ",
      "https://data.gov.tw/a/./x/../b.csv?",
      "https://data.gov.tw/x/%2e%2E/%61/b%2Ecsv#top",
      "https://data.gov.tw/a/b.csv?fbclid=1&utm_source=line&&gclid=2",
    )
  ) == "https://data.gov.tw/a/b.csv"
  expect normal("http://data.gov.tw:80") == "http://data.gov.tw/"
}

test "Chinese is the same whether or not it's escaped, and Big5 escapes are kept" {
  expect normal(
    each("https://a.tw/預算 1?市=北", "https://a.tw/%e9%a0%90%e7%ae%97%201?%E5%B8%82=北")
  ) == "https://a.tw/%E9%A0%90%E7%AE%97%201?%E5%B8%82=%E5%8C%97"
  expect normal("https://a.tw/%b9w%ba%e2") == "https://a.tw/%B9w%BA%E2"
}

test "parameters are sorted by name, and a repeated one keeps its order" {
  expect normal("https://a.tw/?year=2&id=9&year=1&all") == "https://a.tw/?all&id=9&year=2&year=1"
  expect normal("https://a.tw/?ids[]=1&rate=5%") == "https://a.tw/?ids%5B%5D=1&rate=5%25"
}

test "addresses that a server may tell apart stay apart" {
  addresses: List<Text> = [
    "https://a.tw/a/b",
    "http://a.tw/a/b",
    "https://www.a.tw/a/b",
    "https://a.tw:80/a/b",
    "https://a.tw/A/b",
    "https://a.tw/a/b/",
    "https://a.tw/a//b",
    "https://a.tw/a%2Fb",
    "https://a.tw/a/b?x=1&y=2",
    "https://a.tw/a/b?x=1%26y=2",
  ]

  for given in addresses { expect normal(given) == given }
}

test "anything but a public web address is refused" {
  expect normal(
    each(
      "",
      "data.gov.tw/a",
      "//data.gov.tw/a",
      "ftp://data.gov.tw/a",
      "javascript:alert(1)",
      "https:///a",
      "https://ann:secret@data.gov.tw/",
      "https://政府.tw/",
      "https://a.tw/a\nb",
    )
  ) is none
}

test "an address has at most 2,048 bytes" {
  expect normal("https://a.tw/" + "a".repeat(2_035)) is not none
  expect normal("https://a.tw/" + "a".repeat(2_036)) is none
  expect normal("https://a.tw/#" + "a".repeat(2_035)) is none

  // Each takes 9 bytes once it's escaped.
  expect normal("https://a.tw/" + "北".repeat(227)) is none
  expect normal("https://a.tw/#/" + "北".repeat(226)) is none
}

const pieces: List<Text> = [
  "/", ".", "..", "%2e", "%", "%2", "%65", "%2f", "%5f", "?", "&", "=", "#", "a", "b", "utm", "北",
  " ", "[", "+", "\\", "|", "#/", "#!",
]

test "a normalized address normalizes to itself" (choices: List<u8>) {
  given = "https://a.tw/" + choices.map(choice => pieces[choice % pieces.size]).join("")
  if normal(given) is some(once) { expect normal(once) == once }
}

// Each piece of a fragment, as it's given and as it's filed. A path or a query would lose or
// reorder many of these.
const fragment_pieces: List<(Text, Text)> = [
  ("/", "/"),
  ("!", "!"),
  ("/../", "/../"),
  ("/%2e/", "/./"),
  ("?z=1", "?z=1"),
  ("&y", "&y"),
  ("&", "&"),
  ("&utm_id=1", "&utm_id=1"),
  ("X", "X"),
  ("%58", "X"),
  ("%7e", "~"),
  ("%2f", "%2F"),
  ("%21", "%21"),
  ("%z", "%25z"),
  ("北", "%E5%8C%97"),
  ("%b9w", "%B9w"),
  ("[]", "%5B%5D"),
  (" x", "%20x"),
  ("+", "+"),
  ("#", "%23"),
]

test "a fragment that begins with / or ! is kept whole, and any other is dropped" (
  choices: List<u8>,
) {
  parts = choices.first_items(100).map(choice => fragment_pieces[choice % fragment_pieces.size])
  (given, filed) = (parts.map(part => part.0).join(""), parts.map(part => part.1).join(""))
  for page in ["https://a.tw/", "https://a.tw/p?x=1"] {
    for start in ["/", "!"] {
      expect normal("{page}#{start}{given}") == "{page}#{start}{filed}"
    }

    for start in ["x", "?", "#", "%2F", "%21"] { expect normal("{page}#{start}{given}") == page }
  }
}

test "a key's parameter is found in any case, however it's escaped, with or without a value" {
  name: Str = each("api_key", "api-key", "apikey", "access_token", "authorization")
  escaped = name.upper_ascii().bytes.map(byte => "%{byte.hex(2)}").join("")
  for spelling in [Text(name), name.upper_ascii(), escaped, escaped.upper_ascii()] {
    for before in ["?", "?a=1&", "/?%FF=%&&"] {
      for after in ["", " ", "=", "=K", "=%", "&b=2", "#top"] {
        expect key_name_in("https://a.tw{before}{spelling}{after}") == name
      }
    }
  }
}

test "a key is found outside the query's own parameters too, if it has a value" {
  before =
    each("#", "#/view?", "??#/..&", "?a=1#b=2&", "?a=1;", "?a=1&amp;", "?a=1?", "data&", "data;")
  expect key_name_in("https://a.tw/{before}Access%5Ftoken=K") == "access_token"
  expect key_name_in("https://a.tw/{before}access_token") is none
}

test "other parameters aren't keys" {
  rest = each(
    "?key=5",
    "?q=api_key",
    "?q=api_key=5",
    "?q=1%26api_key%3D5",
    "?my_api_key=5&api_keys=5&api+key=5&api%255Fkey=5",
    "api_key=5/authorization",
  )

  expect key_name_in("https://a.tw/{rest}") is none
}

const key_pieces: List<Text> = [
  "?", "&", "=", "#", ";", " ", "%", "%26", "/..", "apikey", "API%5fKEY", "%61pi-key", "utm_",
]

test "normalizing never brings out a key that wasn't found" (choices: List<u8>) {
  given = "https://a.tw/?" + choices.map(choice => key_pieces[choice % key_pieces.size]).join("")
  if key_name_in(given) is none and normal(given) is some(filed) {
    (page, fragment) = filed.cut('#')
    names = url.parse_query(page.cut('?').1 else "").map(pair => pair.name.lower_ascii())
    expect not names.any(name => name is "apikey" | "api_key" | "api-key")

    // A second `#` ends a value, though it's filed as an escape.
    if fragment is some(kept) { expect key_name_in("#" + kept.replace("%23", "#")) is none }
  }
}
