// Source addresses, in the one spelling under which their captures are filed.
import url
import server/store

const max_bytes = 2_048

// Only `parse` makes one, so two Addresses are the same place just if they're equal.
pub type Address { pub readonly url: Text }
pub Address is store.Row

// Returns none unless `given` is an http or https URL with an ASCII host and no login.
pub fn parse(given: Str) -> Address? {
  if given.size > max_bytes { return none }
  repaired = try url.repair(given)
  parts = try url.parse(repaired)

  // Everything on the shelf is public, so a password in an address would be published.
  if parts.userinfo is not none { return none }

  scheme = try parts.normalized_scheme()
  default_port = match scheme {
    "http" => 80
    "https" => 443
    else => return none
  }

  var text = "{scheme}://{try parts.normalized_host()}"
  if parts.port is some(port) and port != default_port { text.add(":{port}") }

  path = url.remove_dot_segments(normalize_escapes(parts.path))
  text.add(if path.is_empty() { "/" } else { path })

  query = normalize_query(parts.query else "")
  if not query.is_empty() { text.add("?{query}") }

  // A site that's a single page names its datasets this way. Other fragments mark a place in a
  // page.
  if parts.fragment is some(fragment) and fragment.bytes is ['/' | '!', ..] {
    text.add("#{normalize_escapes(fragment)}")
  }

  if text.size > max_bytes { none } else { Address { url: text } }
}

const key_names: [Literal] = ["api_key", "api-key", "apikey", "access_token", "authorization"]

const separators = ascii_set("?&;#")

// Returns the name of a key that would be published with the address. A capture shows its address
// as it was given, so that's also a name with a value outside the query, as in `#access_token=…`.
pub fn key_name_in(given: Str) -> Literal? {
  query = given.trim().cut('#').0.cut('?').1 else ""
  with_values = given.split_in(separators)
    .filter(pair => pair.cut('=').1 is some(value) and not value.is_empty())
  for pair in query.split('&').list() + with_values {
    name = pair.cut('=').0.percent_decode() else continue
    for key_name in key_names {
      if name.equals_no_case_ascii(key_name) { return key_name }
    }
  }

  none
}

// The sort is stable, because the order of a repeated parameter's values can matter to a server.
fn normalize_query(query: Str) -> Text {
  normalize_escapes(query)
    .split('&')
    .filter(pair => not pair.is_empty() and not is_tracking(pair.cut('=').0))
    .sorted_by(pair => pair.cut('=').0)
    .join("&")
}

// Links that are shared on social networks pick up these parameters.
fn is_tracking(name: Str) -> Bool { name.starts_with("utm_") or name is "fbclid" | "gclid" }

// Decodes the escapes of letters, digits and `-._~`, and writes all others in upper case. Those
// aren't decoded, since %2F isn't a slash, and older agencies' sites escape Big5 and not UTF-8.
// `text` is part of a repaired URL, so it's ASCII.
fn normalize_escapes(text: Str) -> Text {
  var out = "", at = 0
  while at < text.size {
    if escaped_byte(text, at) is some(byte) {
      out.add([byte].percent_encode())
      at += 3
    } else {
      // A stray % is escaped, or it could form a new escape with what's decoded after it.
      out.add(
        if text[at] is '%' | '[' | ']' { [text[at]].percent_encode() } else { text[at..at + 1] }
      )
      at += 1
    }
  }

  out
}

fn escaped_byte(text: Str, at: Size) -> u8? {
  ['%', high, low, ..] = text.bytes[at..] else return none
  u8((try high.to_digit(16)) * 16 + (try low.to_digit(16)))
}
