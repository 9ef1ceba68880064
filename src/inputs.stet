// Reads the inputs that several routes share.
import error
import url
import server/http { Request }
import ./address { Address }
import ./as_of { Span }
import ./prefixes { Prefix }

pub type PageSize = Int where 1 <= it <= 100

pub fn address_in(given: Str, field: Str = "address") -> Address {
  error.check_field(
    field,
    address.parse(given),
    "must be an http or https URL of up to 2,048 bytes, with an ASCII host and no login",
  )
}

pub fn prefix_in(given: Str?) -> Prefix {
  Prefix(address_in(given else return prefixes.everything, "prefix"))
}

pub fn span_in(given: Str, field: Str) -> Span {
  error.check_field(
    field,
    as_of.parse_span(given),
    "must be a date such as 2027-01-31, or a time such as 2027-01-31T02:00:00Z",
  )
}

// If an address isn't escaped, its own `&` ends it early, and the request would be about some other
// dataset. The rest of it then shows up as parameters that the route doesn't have.
pub fn refuse_other_parameters(request: Request, known: [Str]) {
  for parameter in url.parse_query(request.target().cut('?').1 else "") {
    if not known.has(parameter.name) {
      fail error.bad_request(
        "The query has an unknown parameter. An address has to be percent-encoded.",
        code: "unknown_parameter",
      )
    }
  }
}
