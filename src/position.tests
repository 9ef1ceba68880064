test "a position is read back from its token" {
  url: Text =
    each("https://a.tw", "https://[::1]:8/預算.csv?a=%&b=+", "https://a.tw/" + "a".repeat(2_035))
  position = Position {
    first_seen: Moment.from_seconds(each(-62_167_248_000, -1, 0, 1_800_000_000)),
    address: addresses.parse(url) else panic("it's valid"),
  }

  expect parse(position.token()) == position
  expect position.token().percent_encode() == position.token()
}

test "nothing else is taken for a token" {
  url = codec.base64_url("https://a.tw/")
  expect parse("5.{url}") is not none
  for token in ["", "junk", "5", "5.", ".{url}", "05.{url}", "5.{url}.", "5.junk", "5._w"] {
    expect parse(token) is none
  }

  expect parse("{Int.max_value()}.{url}") is none
  expect parse("5.{codec.base64_url("HTTPS://a.tw")}") is none
}
