// How much one volunteer may keep on the shelf. A file counts against whoever uploaded it first.
import error
import settings
import system
import server/attachments { File }
import server/rules
import server/saved_state { Tx }
import ./state { Charge, database, State }

// The server is given these as it starts, so that a test can give it smaller ones.
pub data Quotas { max_captures: Size = 100_000, max_bytes: Size = 20 << 30 }

// The library's own quota is off, since it would count a file against whoever sent its latest copy.
pub const file_options = attachments.Options { max_bytes_per_owner: system.no_limit }

// Counts a file that's new to the shelf against its sender, or fails with 403 if it doesn't fit.
pub fn charge(edit state: State, tx: Tx, file: File) {
  state.charges.insert(file.sha256, Charge { member_id: tx.user_id, bytes: file.blob.size })
  if not files_fit(state, tx.user_id) { fail error.forbidden(code: "over_quota") }
}

fn files_fit(state: State, member_id: Str) -> Bool {
  state.charges.sum_by(it => it.member, member_id) <= settings.Given<Quotas>.get().max_bytes
}

fn captures_fit(state: State, member_id: Str) -> Bool {
  state.captures.all_by(it => it.uploader).under(member_id).count()
    <= settings.Given<Quotas>.get().max_captures
}

// `State.rules` calls this and `guard_rules`, so they cover even a route that doesn't call
// `charge`.
pub fn are_charged(before: State, after: State, tx: Tx) -> Bool {
  after.files.all_changes(before.files, (digest, was, now) => match (was, now) {
    (none, some(file)) => after.charges.get(digest)
      == Charge { member_id: tx.user_id, bytes: file.blob.size }
    else => true
  })
}

pub fn guard_rules(before: State, after: State, edit tx: Tx) {
  State { captures, files, charges, .. } = after

  tx.guard_rule(
    "a file counts against the same member for good",
    charges.all_old_rows(before.charges, _ => false),
  )

  // This goes by new files and not new charges, since an earlier build's are charged even if they
  // don't fit.
  tx.guard_rule(
    "a new file fits its volunteer's quota",
    files.all_changes(before.files, (_, was, _) => was is not none or files_fit(after, tx.user_id)),
  )

  // No route tests this rule, so a request may break it. It gets 409 with the message.
  tx.guard_rule(
    "a volunteer's captures fit their quota",
    captures.all_new_values(before.captures, row => row.uploader_id, id => captures_fit(after, id)),
    message: "You have too many captures.",
  )
}

// Earlier builds saved no charges. This has to add them before any upload is taken.
pub fn charge_earlier_files() {
  digests = uncharged(database.state().value)
  for batch in digests.chunks(1_000) {
    database.change(rules.no_caller(), (state, _) => {
      for digest in batch { state.charges.insert(digest, first_charge(state, digest)) }
    })
  }
}

fn uncharged(state: State) -> List<Text> {
  state.files.all().keys().filter(digest => not state.charges.has(digest))
}

fn first_charge(state: State, digest: Str) -> Charge {
  captures = state.captures.all_by(it => it.file).under(digest).values()
  first =
    captures.min_by(capture => capture.uploaded_at) else panic("a file is saved with a capture")
  Charge { member_id: first.uploader_id, bytes: state.file(digest).blob.size }
}
