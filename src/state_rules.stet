// The rules that every change has to pass, whichever route made it. If one is broken, nothing is
// saved. state.tests breaks each of them on purpose.
part of state

pub State is saved_state.Stored {
  keeps_members = true
  keeps_files = true

  fn rules(before: State, after: State, edit tx: Tx) {
    // A new table won't compile until it's listed here.
    State { captures: _, files: _, bylines: _, charges: _ } = after

    capture_rules(before, after, edit tx)
    name_rules(before, after, edit tx)
    file_rules(before, after, edit tx)
    quotas.store_rules(before, after, edit tx)
  }
}

inline fn capture_rules(before: State, after: State, edit tx: Tx) {
  captures = after.captures

  is_unaltered = tx.keeps_rule(
    "a capture and its rulings are never altered or removed",
    captures.all_changes(before.captures, (_, was, now) => match (was, now) {
      (none, _) => true
      (some(_), none) => false
      (some(earlier), some(later)) => only_adds_rulings(earlier, later)
    }),
  )
  proved require is_unaltered

  is_own = tx.keeps_rule(
    "a capture belongs to the member who uploaded it",
    captures.all_new_values(before.captures, row => row.uploader_id, id => id == tx.user_id),
  )
  proved require is_own

  // Under a second id, a report that was discounted would count again.
  is_filed = tx.keeps_rule(
    "a report is only ever saved under one id",
    captures.all_changes(before.captures, (id, was, now) => match (was, now) {
      (none, some(capture)) => id == capture_id(capture.address, capture.sighting)
      else => true
    }),
  )
  proved require is_filed

  // An older capture may have a key, and can still be ruled on.
  is_keyless = tx.keeps_rule(
    "a new capture's address has no key",
    captures.all_new_values(
      before.captures,
      row => row.address_as_given,
      given => address.key_name_in(given) is none,
    ),
  )
  proved require is_keyless

  // An older capture may be from before then, and still counts.
  is_recent = tx.keeps_rule(
    "a new capture is from 1990 or later",
    captures.all_new_values(before.captures, row => row.sighting.at, at => at >= earliest_fetch),
  )
  proved require is_recent

  by_moderator = tx.keeps_rule(
    "only a moderator rules on a capture",
    captures.all_new_values(
      before.captures,
      row => row.rulings.size,
      count => count == 0 or tx.role >= roles.moderator,
    ),
  )
  proved require by_moderator
}

// Returns true if `now` is `was` with nothing changed but rulings added to the end.
fn only_adds_rulings(was: Capture, now: Capture) -> Bool {
  Capture { ..now, rulings: was.rulings } == was
    and now.rulings.first_items(was.rulings.size) == was.rulings
}

inline fn name_rules(before: State, after: State, edit tx: Tx) {
  State { captures, bylines, .. } = after
  own_name = tx.members.get(tx.user_id)?.name

  // Witnesses are told apart by handle, and the index lets a member have only one.
  handles_stay = tx.keeps_rule(
    "a handle stays with its member for good",
    bylines.all_changes(before.bylines, (_, was, now) => {
      was is none or now?.member_id == was?.member_id
    }),
  )
  proved require handles_stay

  named_by_self = tx.keeps_rule(
    "only its member sets a byline, to their own name",
    bylines.all_changes(before.bylines, (_, _, now) => is_of(now, tx.user_id, own_name)),
  )
  proved require named_by_self

  // A member with no byline may have captures under their name, from an earlier build. This rule
  // rests on the library's keeping names apart, so it isn't one to prove.
  tx.guard_rule(
    "a new handle isn't another member's name",
    bylines.all_changes(before.bylines, (handle, was, _) => {
      was is not none or (tx.members.any_by_name(handle)?.id else tx.user_id) == tx.user_id
    }),
  )

  in_own_name = tx.keeps_rule(
    "a capture bears its uploader's name",
    captures.all_new_values(
      before.captures,
      row => row.sighting.handle,
      handle => is_of(bylines.get(handle), tx.user_id, own_name),
    ),
  )
  proved require in_own_name

  is_signed = tx.keeps_rule(
    "a ruling bears its moderator's name",
    captures.all_changes(before.captures, (_, was, now) => {
      capture = now else return true
      earlier = min(was?.rulings.size else 0, capture.rulings.size)
      capture.rulings[earlier..].all(
        ruling => is_of(bylines.get(ruling.handle), tx.user_id, own_name)
      )
    }),
  )
  proved require is_signed
}

fn is_of(byline: Byline?, member_id: Str, name: Str?) -> Bool {
  byline is some(found) and found.member_id == member_id and name == found.name
}

inline fn file_rules(before: State, after: State, edit tx: Tx) {
  State { captures, files, .. } = after

  // A file's copy may be replaced, since that's how a damaged one is mended.
  files_stay = tx.keeps_rule(
    "a file stays under its own digest for good",
    files.all_changes(before.files, (digest, _, now) => now?.sha256 == digest),
  )
  proved require files_stay

  has_file = tx.keeps_rule(
    "a capture's file is on the shelf",
    captures.all_new_values(
      before.captures,
      row => row.sighting.content,
      content => if content.digest() is some(digest) { files.has(digest) } else { true },
    ),
  )
  proved require has_file
}
