// Which addresses a reader's `prefix` keeps.
import ./address { Address }

// Every address that's kept begins with `start`. If the prefix has a query, that ends at its `?`,
// since a normalized address's parameters aren't in the order that the reader knows.
pub type Prefix { pub readonly start: Text, parameters: List<Text> = [], fragment: Text = "" }

pub const everything = Prefix { start: "" }

pub fn Prefix.new(given: Address) -> Prefix {
  Parts { page, query, fragment } = parts_of(given)
  if query.is_empty() { return Prefix { start: given.url } }
  Prefix { start: "{page}?", parameters: query.split('&').map(it => Text(it)), fragment }
}

pub fn Prefix.has_query(self) -> Bool { not @parameters.is_empty() }

pub fn Prefix.keeps(self, address: Address) -> Bool {
  if not address.url.starts_with(@start) { return false }
  if not @has_query() { return true }

  Parts { query, fragment, .. } = parts_of(address)
  sorted = query.split('&').list().sorted()
  fragment.starts_with(@fragment) and @parameters.all(start => any_starts_with(sorted, start))
}

// An address and a prefix may each have hundreds of parameters, which are too many to pair off.
fn any_starts_with(sorted: [Str], start: Str) -> Bool {
  sorted.get(sorted.partition_point(it => it < start)) is some(next) and next.starts_with(start)
}

// `page` is all that's before the query. A part that's missing is empty.
type Parts { page: Str, query: Str, fragment: Str }

// The fragment is cut off first, since it may have a `?` of its own.
fn parts_of(address: Address) -> Parts {
  (rest, fragment) = address.url.cut('#')
  (page, query) = rest.cut('?')
  Parts { page, query: query else "", fragment: fragment else "" }
}
