// The routes by which volunteers say what they found at an address.
import error
import json { Json }
import time { Timestamp }
import server/http { Request, Response, SignedIn }
import server/saved_state { Tx }
import server/verbs { Verbs }
import ./address { Address }
import ./inputs
import ./sighting { Content, Sighting }
import ./state { Capture, database, State }

// How far ahead of ours a volunteer's clock may be.
const max_clock_lead = 5m

pub fn add_routes(edit router: http.Router<Text>) { router.write("POST /absences", save_absence) }

data FetchQuery is http.Query { address: Text, fetched_at: Timestamp }

// Where and when a volunteer looked.
data Fetch { address: Address, at: Moment }

fn read_fetch(request: Request, query: FetchQuery) -> Fetch {
  inputs.refuse_other_parameters(request, ["address", "fetched_at"])
  address = inputs.address_in(query.address)
  at = query.fetched_at.moment().round_down(1s)
  if at > Clock.now() + max_clock_lead {
    fail error.with_field(error.bad_request("fetched_at is in the future"), "fetched_at")
  }

  Fetch { address, at }
}

data Receipt is Json { id: Text, address: Text, fetched_at: Timestamp, volunteer: Text }

fn save_absence(caller: SignedIn<Text>, request: Request, query: FetchQuery) -> Response {
  fetch = read_fetch(request, query)
  database.write(request, caller, (state, tx) => shelve(edit state, tx, fetch, :absent))
}

// Saves a capture, and answers 201. One that's already on the shelf is left alone, and gets 200.
fn shelve(edit state: State, tx: Tx, fetch: Fetch, content: Content) -> Response {
  member = tx.members.get(tx.user_id) else panic("a signed-in caller is a member")
  capture = Capture {
    address: fetch.address,
    sighting: Sighting { at: fetch.at, content, volunteer: member.name },
    uploader_id: tx.user_id,
    uploaded_at: tx.now,
  }

  id = capture.id()
  receipt = Receipt {
    id,
    address: fetch.address.url,
    fetched_at: Timestamp.of(fetch.at),
    volunteer: member.name,
  }

  if state.captures.has(id) { return http.json_of(200, receipt) }

  state.captures.insert(id, capture)
  http.json_of(201, receipt)
}
