// Keeps the latest copy of each file, and counts the file against whoever uploaded it first.
import error
import settings
import server/attachments { File }
import server/rules
import server/saved_state { Tx }
import ./state { Charge, database, State }

// How much one volunteer's charges may add up to. `main` gives this.
pub data Quota { max_bytes: Size }

// Makes an upload's copy the shelf's own. The library has just written and hashed it, while an
// earlier copy may have been damaged. That one is only deleted once this change is saved.
pub fn keep(edit state: State, tx: Tx, file: File) {
  claim if succeeds { state.files.row(file.sha256) == file }
  claim state.files.differs_only_at(old state.files, file.sha256)
  claim if (old state).files.row(file.sha256) is not none {
    succeeds and identical(state.charges, old state.charges)
  }

  if not state.files.has(file.sha256) {
    used = state.charges.sum_by(it => it.member, tx.user_id)
    if used + file.blob.size > settings.Given<Quota>.get().max_bytes {
      fail error.forbidden(code: "over_quota")
    }

    state.charges.insert(file.sha256, Charge { member_id: tx.user_id, bytes: file.blob.size })
  }

  state.files.put(file.sha256, file)
}

// Earlier builds saved no charges. This has to add them before any upload is taken.
pub fn charge_earlier_files() {
  digests = uncharged(database.state().value)
  for batch in digests.chunks(1_000) {
    database.change(rules.no_caller(), (state, _) => {
      for digest in batch { state.charges.insert(digest, first_charge(state, digest)) }
    })
  }
}

fn uncharged(state: State) -> List<Text> {
  state.files.all().keys().filter(digest => not state.charges.has(digest))
}

fn first_charge(state: State, digest: Str) -> Charge {
  captures = state.captures.all_by(it => it.file).under(digest).values()
  first =
    captures.min_by(capture => capture.uploaded_at) else panic("a file is saved with a capture")
  Charge { member_id: first.uploader_id, bytes: state.file(digest).blob.size }
}
