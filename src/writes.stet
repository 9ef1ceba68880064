// How a route saves a change. package.stet lets no other module call `database.write` or
// `attachments.receive`.
//
// A write that's repeated under its idempotency key gets the first reply again, but someone in that
// may have changed their name since. So each write says what its reply shows, and this module sees
// that a repeat has today's names.
import json
import server/attachments { File }
import server/http { Request, Response, SignedIn }
import server/rules
import server/saved_state { Edit, EditWith }
import ./address { Address }
import ./captures
import ./state { database, State }

// - `no_names`: the reply names nobody, so a repeat gets it as it was.
// - `own_capture`: it's the caller's capture of that report, and the write is safe to run again.
// - `ruled_capture`: it's the capture with that id, and the write mustn't run again.
//
// A reply that names members in any other way needs a case of its own.
pub type Shows = no_names | own_capture(Report) | ruled_capture(Text)

pub data Report { address: Address, at: Moment }

pub inline fn save(
  request: Request,
  caller: SignedIn<Text>,
  shows: Shows,
  change: Edit<State, Response>,
) -> Response {
  match shows {
    :no_names => database.write(request, caller, change)
    :own_capture(report) =>
      database.write(request, rerun_if_renamed(request, caller, report), change)
    :ruled_capture(id) => reshow_if_repeat(request, id, database.write(request, caller, change))
  }
}

// The same for an upload of up to `max_bytes`, whose reply is the caller's capture of `report`.
pub inline fn save_with_file(
  request: Request,
  caller: SignedIn<Text>,
  report: Report,
  max_bytes: Size,
  edit out: http.Stream,
  change: EditWith<State, File, Response>,
) {
  by = rerun_if_renamed(request, caller, report)
  folder = database.upload_folder()
  attachments.receive(
    request,
    by,
    folder,
    max_bytes,
    edit out,
    database,
    (_, tx) => tx.user_id,
    change,
  )
}

// Has the write ignore its key, if the capture names anyone who has changed their name. The library
// sends an upload's reply itself, so there's no chance to mend that afterward.
fn rerun_if_renamed(request: Request, caller: SignedIn<Text>, report: Report) -> rules.Actor<Text> {
  by = rules.caller(caller)
  if request.header("idempotency-key") is none { return by }

  may_be_stale = database.read(request, state => {
    // An earlier build may have saved the capture, and those dropped every fragment.
    for url in [report.address.url[..], report.address.url.cut('#').0] {
      for row in state.captures.all_by(it => it.address).under((url, report.at)) {
        capture = row.value()
        if capture.uploader_id == caller.id and state.has_renamed_member(capture) { return true }
      }
    }

    false
  })

  if may_be_stale { by.ignore_idempotency_key() } else { by }
}

// Shows a repeat the capture afresh, with just the rulings that it had at first. Only the first
// reply records how many those were.
fn reshow_if_repeat(request: Request, id: Str, take response: Response) -> Response {
  if not response.is_repeat { return response }

  first = json.parse(response.bytes() else panic("a ruling's reply has a body"))
  ruling_count = first.at("rulings").items().count()
  view = database.read(request, state => {
    var capture = state.captures.get(id) else panic("a capture is never removed")
    capture.rulings.truncate(ruling_count)
    captures.view(state, id, capture)
  })

  http.json_of(200, view).as_repeat()
}
