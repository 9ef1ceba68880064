// Goes through the shelf's addresses in order.
import ./address { Address }
import ./prefixes { Prefix }
import ./state { State }

// Returns the first address after `last` that the prefix keeps, and that has any captures.
pub fn next_kept(state: State, prefix: Prefix, last: Str?) -> Address? {
  claim if result is some(next) { prefix.keeps(next) and not is_passed(next, last) }
  claim every id: Text {
    if state.captures.row(id) is some(c)
        and prefix.keeps(c.address)
        and not is_passed(c.address, last) {
      result is some(next) and next.url <= c.address.url
    }
  }

  var found = try address_after(state, prefix.start, last)
  while not prefix.keeps(found) { found = try address_after(state, prefix.start, found.url) }
  found
}

// Returns the first address after `last` that begins with `prefix` and has any captures. This skips
// all of the captures of `last` in one step, however many there are.
fn address_after(state: State, prefix: Str, last: Str?) -> Address? {
  claim if result is some(next) { next.url.starts_with(prefix) and not is_passed(next, last) }
  claim every id: Text {
    if state.captures.row(id) is some(c)
        and c.address.url.starts_with(prefix)
        and not is_passed(c.address, last) {
      result is some(next) and next.url <= c.address.url
    }
  }

  // A proof doesn't know which rows `with_prefix` keeps.
  var rows = state.captures.all_by(it => it.address).from(prefix)
  if last is some(url) { rows = rows.after(url) }
  first = rows.limit(1).values().first()?.address
  prove every id: Text {
    if state.captures.row(id) is some(c)
        and c.address.url.starts_with(prefix)
        and not is_passed(c.address, last) {
      first is some(next) and next.url <= c.address.url and next.url.starts_with(prefix)
    }
  } by {
    if state.captures.row(id) is some(c) {
      prefix_is_a_range(prefix, c.address.url, c.address.url)
      if first is some(next) { prefix_is_a_range(prefix, next.url, c.address.url) }
    }
  }

  next = try first
  if next.url.starts_with(prefix) { next } else { none }
}

pub spec fn is_passed(address: Address, last: Str?) -> Bool {
  last is some(url) and address.url <= url
}

proof fn prefix_is_a_range(prefix: Str, between: Str, url: Str) {
  claim if url.starts_with(prefix) { prefix <= url }
  claim if url.starts_with(prefix) and prefix <= between <= url { between.starts_with(prefix) }
}
