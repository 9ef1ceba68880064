// A place in the list of changes. It's the same place whatever is uploaded or discounted, even if
// the change that was there has gone.
import codec
import ./address as addresses { Address }

pub data Position { first_seen: Moment, address: Address }

// The latest comes first, and ties go by address.
pub fn order_of(first_seen: Moment, address: Address) -> (Duration, Str) {
  (Moment.epoch() - first_seen, address.url)
}

// This is a page's `next`. It needs no escaping in a query.
pub fn Position.token(self) -> Text { "{@first_seen.seconds()}.{codec.base64_url(@address.url)}" }

// Returns none unless `token` is just what some position gives.
pub fn parse(token: Str) -> Position? {
  (seconds, encoded) = token.cut('.')
  url = try codec.from_base64_exact(try encoded, codec.base64_url_safe)
  position = Position {
    first_seen: try Moment.checked_from_seconds(try seconds.to_int()),
    address: try addresses.parse(try url.utf8()),
  }

  if position.token() == token { position } else { none }
}
