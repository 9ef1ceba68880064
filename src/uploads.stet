// The routes by which volunteers say what they found at an address.
import error
import time { Timestamp }
import server/http { Request, Response, SignedIn }
import server/saved_state { Tx }
import server/verbs { Verbs }
import ./address as addresses { Address }
import ./captures
import ./copies
import ./inputs
import ./sighting { Content, Digest, Sighting }
import ./state { Capture, capture_id, earliest_fetch, State }
import ./writes

const max_file_bytes = 1 << 30

// How far ahead of ours a volunteer's clock may be.
const max_clock_lead = 5m

pub fn add_routes(edit router: http.Router<Text>) {
  router.write("POST /absences", save_absence)
  router.with(http.Options { max_body: max_file_bytes, stream_body: true }, group => {
    group.write_stream("POST /captures", save_file)
  })
}

data FetchQuery is http.Query { address: Text, fetched_at: Timestamp }

// Where and when a volunteer looked.
type Fetch { address: Address, address_as_given: Text, at: Moment }
  claim addresses.key_name_in(@address_as_given) is none, @at >= earliest_fetch

fn Fetch.report(self) -> writes.Report { writes.Report { address: @address, at: @at } }

fn read_fetch(request: Request, query: FetchQuery) -> Fetch {
  inputs.refuse_other_parameters(request, ["address", "fetched_at"])
  address = inputs.address_in(query.address)
  if addresses.key_name_in(query.address) is some(name) {
    fail error.bad_request(
      "The parameter {name} would be published. Send the address without it.",
      code: "has_key",
    )
  }

  at = query.fetched_at.moment().round_down(1s)
  if at > Clock.now() + max_clock_lead {
    fail error.with_field(error.bad_request("fetched_at is in the future"), "fetched_at")
  }

  if at < earliest_fetch {
    fail error.with_field(
      error.bad_request(
        "must be 1990-01-01T00:00:00Z or later. Use the Western year, such as 2026 for Minguo 115."
      ),
      "fetched_at",
    )
  }

  Fetch { address, address_as_given: query.address, at }
}

fn save_absence(
  caller: SignedIn<Text>,
  request: Request,
  query: FetchQuery,
  body: http.Body,
) -> Response {
  fetch = read_fetch(request, query)

  // A file that's sent here by mistake mustn't go on record as having vanished. The headers don't
  // say whether there is one, since a chunked body may turn out to be empty.
  if not body.bytes.is_empty() {
    fail error.bad_request("An absence has no body. Send a file to /captures.", code: "has_body")
  }

  writes.save(request, caller, :own_capture(fetch.report()), (state, tx) => {
    shelve(edit state, tx, fetch, sighting.absent)
  })
}

fn save_file(caller: SignedIn<Text>, edit out: http.Stream, request: Request, query: FetchQuery) {
  fetch = read_fetch(request, query)
  report = fetch.report()
  writes.save_with_file(request, caller, report, max_file_bytes, edit out, (state, tx, file) => {
    copies.keep(edit state, tx, file)
    digest = Digest.of(file.sha256) else panic("a stored file's hash is in hex")
    shelve(edit state, tx, fetch, Content.file(digest))
  })
}

// Saves a capture, and answers 201. One that's already on the shelf is left alone, and gets 200.
fn shelve(edit state: State, tx: Tx, fetch: Fetch, content: Content) -> Response {
  claim if tx.members.get(tx.user_id) is some(caller) {
    any handle: Text {
      state.is_handle_of(handle, tx.user_id)
        and state.name_of(handle) == caller.name
        and is_shelved(old state, state, fetch, Sighting { at: fetch.at, content, handle })
    }
  }

  member = tx.members.get(tx.user_id) else panic("a signed-in caller is a member")
  seen = Sighting { at: fetch.at, content, handle: state.sign(tx.user_id, member.name) }
  id = capture_id(fetch.address, seen)
  if state.captures.get(id) is some(earlier) {
    return http.json_of(200, captures.view(state, id, earlier))
  }

  capture = Capture {
    address: fetch.address,
    address_as_given: fetch.address_as_given,
    sighting: seen,
    uploader_id: tx.user_id,
    uploaded_at: tx.now,
  }

  state.captures.insert(id, capture)
  http.json_of(201, captures.view(state, id, capture))
}

// The report is on the shelf as it was sent, and counts unless it was there already. No other
// capture has changed.
spec fn is_shelved(before: State, after: State, fetch: Fetch, seen: Sighting) -> Bool {
  id = capture_id(fetch.address, seen)
  saved = after.captures.row(id) else return false
  if any other: Text {
    other != id and after.captures.row(other) != before.captures.row(other)
  } {
    return false
  }

  if before.captures.row(id) is some(earlier) { return saved == earlier }
  saved.address == fetch.address
    and saved.address_as_given == fetch.address_as_given
    and saved.sighting == seen
    and not saved.is_discounted()
}
