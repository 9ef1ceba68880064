// The routes that show captures one by one, including those that are discounted.
import error
import json { Json }
import time { Timestamp }
import server/http { Anyone, Request }
import server/verbs { Verbs }
import ./inputs { PageSize }
import ./sighting { Digest }
import ./state { Capture, database, State }
import ./views { FileView }

pub fn add_routes(edit router: http.Router<Text>) {
  router.read("GET /captures/:id", show)
  router.read("GET /captures", list_by_address)
  router.read("GET /files/:sha256/captures", list_by_file)
  router.read("GET /volunteers/:name/captures", list_by_volunteer)
}

pub data CaptureView {
  id: Text,
  address: Text,
  address_as_given: Text,
  fetched_at: Timestamp,
  file: FileView?,
  volunteer: Text,
  uploaded_at: Timestamp,
  discounted: Bool,
  rulings: List<RulingView>,
}

pub CaptureView is Json { writes_null = true }

data RulingView is Json { discounted: Bool, reason: Text, moderator: Text, at: Timestamp }

pub fn view(state: State, id: Str, capture: Capture) -> CaptureView {
  claim result.volunteer == state.name_of(capture.sighting.handle)
  claim result.rulings.size == capture.rulings.size and every i in 0..capture.rulings.size {
    result.rulings[i].moderator == state.name_of(capture.rulings[i].handle)
  }

  CaptureView {
    id,
    address: capture.address.url,
    address_as_given: capture.address_as_given,
    fetched_at: Timestamp.of(capture.sighting.at),
    file: views.file_view(state, capture.sighting.content),
    volunteer: state.name_of(capture.sighting.handle),
    uploaded_at: Timestamp.of(capture.uploaded_at),
    discounted: capture.is_discounted(),
    rulings: capture.rulings.map(ruling => RulingView {
      discounted: ruling.discounts,
      reason: ruling.reason,
      moderator: state.name_of(ruling.handle),
      at: Timestamp.of(ruling.at),
    }),
  }
}

fn show(_: Anyone, request: Request, id: Str) -> CaptureView {
  database.read(request, state => view(state, id, error.found(state.captures.get(id))))
}

data CapturePage { captures: List<CaptureView>, next: Text? }
CapturePage is Json { writes_null = true }

data AddressQuery is http.Query {
  address: Text,
  since: Timestamp?,
  from: Text = "",
  limit: PageSize = 50,
}

// These are in the order that they were fetched.
fn list_by_address(_: Anyone, request: Request, query: AddressQuery) -> CapturePage {
  inputs.refuse_other_parameters(request, ["address", "since", "from", "limit"])
  address = inputs.address_in(query.address)
  database.read(request, state => {
    var rows = state.captures.all_by(it => it.address).under(address.url)
    if query.since is some(since) { rows = rows.from((address.url, since.moment())) }
    page = rows.page(query.from, query.limit, (id, capture) => view(state, id, capture))
    CapturePage { captures: page.items, next: page.next }
  })
}

data PageQuery is http.Query { from: Text = "", limit: PageSize = 50 }

// These show every address that has had the file, in the order that they were fetched.
fn list_by_file(_: Anyone, request: Request, sha256: Digest, query: PageQuery) -> CapturePage {
  database.read(request, state => {
    if not state.files.has(sha256) { fail error.not_found() }
    rows = state.captures.all_by(it => it.file).under(sha256)
    page = rows.page(query.from, query.limit, (id, capture) => view(state, id, capture))
    CapturePage { captures: page.items, next: page.next }
  })
}

// The latest upload comes first.
fn list_by_volunteer(_: Anyone, request: Request, name: Str, query: PageQuery) -> CapturePage {
  member = error.found(database.members().any_by_name(name))
  database.read(request, state => {
    rows = state.captures.all_by(it => it.uploader).under(member.id).reversed()
    page = rows.page(query.from, query.limit, (id, capture) => view(state, id, capture))
    CapturePage { captures: page.items, next: page.next }
  })
}
