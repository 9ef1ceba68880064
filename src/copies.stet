// Keeps one sound copy of each file.
//
// Only an upload's change learns which file was sent, and a change can't read the disk. So if the
// shelf has that file already, the change keeps the new copy as a *spare*. Before the upload is
// answered its spare is *settled*: it's dropped, or takes the place of a copy that's damaged.
import error
import settings
import tasks
import server/attachments { File }
import server/blobs
import server/rules
import server/saved_state { Tx }
import ./state { database, max_captures_per_volunteer, Spare, State }

// How much one volunteer's files may add up to. `main` gives this.
pub data Quota { max_bytes: Size }

// The library counts spares too, so its limits leave room for them, and `keep` enforces the quota.
pub fn Quota.with_room_for_spares(self) -> attachments.Options {
  attachments.Options {
    max_bytes_per_owner: 2 * @max_bytes,
    max_files_per_owner: 2 * max_captures_per_volunteer,
  }
}

// Puts an upload's file on the shelf, or else keeps it as the spare `id`.
pub fn keep(edit state: State, tx: Tx, id: Str, file: File) {
  claim if succeeds {
    state.files.row(file.sha256) == file or state.spares.row(id)?.file == file
  }

  claim every digest: Text {
    if (old state).files.row(digest) is some(stored) { state.files.row(digest) == stored }
  }

  if state.files.has(file.sha256) {
    return state.spares.insert(id, Spare { file, uploader_id: tx.user_id })
  }

  own_spares = state.spares.all().values().filter(spare => spare.uploader_id == tx.user_id)
  used = tx.files.bytes_used_by(tx.user_id) - own_spares.sum(spare => spare.file.blob.size)
  if used + file.blob.size > settings.Given<Quota>.get().max_bytes {
    fail error.forbidden(code: "over_quota")
  }

  state.files.insert(file.sha256, file)
}

// Settles the spare `id`, if there is one. If this fails, the spare is kept.
pub fn settle(id: Str) {
  spare = database.state().spares.get(id)?.file else return
  stored = database.state().file(spare.sha256)
  is_damaged = not is_whole(stored)
  can_mend = is_damaged and is_whole(spare)
  database.change(rules.no_caller(), (state, _) => {
    // Meanwhile, this spare may have been settled, or another have mended the file.
    if not state.spares.has(id) { return }
    if is_damaged and state.file(spare.sha256) == stored {
      // The disk may only be failing for now, and the stored copy be the sound one.
      if not can_mend { fail error.unavailable("neither copy of a file can be read") }
      state.files.put(spare.sha256, spare)
    }

    state.spares.remove(id)
  })
}

// Reads all of the copy, with the checks that a download makes. Whatever keeps it from being read,
// such as a bad sector, would stop a download too.
fn is_whole(file: File) -> Bool {
  blobs.read(database.upload_folder(), file.blob, 0, file.blob.size, _ => {}) catch e {
    if tasks.is_canceled() { fail e }
    return false
  }

  true
}

// Settles the spares that a crash or a failure left behind, at the start and then each minute.
pub fn settle_leftovers() {
  loop {
    ids = database.state().spares.all().keys()
    for id in ids {
      settle(id) catch e { Log.line("a spare copy couldn't be settled: {e}") }
    }

    if tasks.sleep(1m) is not :woke { return }
  }
}
