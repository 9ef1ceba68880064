// Keeps the latest copy of each file.
import server/attachments { File }
import server/saved_state { Tx }
import ./quotas
import ./state { State }

// Makes an upload's copy the shelf's own. The library has just written and hashed it, while an
// earlier copy may have been damaged. That one is only deleted once this change is saved.
pub fn keep(edit state: State, tx: Tx, file: File) {
  claim if succeeds { state.files.row(file.sha256) == file }
  claim state.files.differs_only_at(old state.files, file.sha256)
  claim if (old state).files.row(file.sha256) is not none {
    succeeds and identical(state.charges, old state.charges)
  }

  if not state.files.has(file.sha256) { quotas.charge(edit state, tx, file) }
  state.files.put(file.sha256, file)
}
