// The rules that every change has to pass, whichever route made it. If one is broken, nothing is
// saved. state.tests breaks them on purpose.
part of state

pub State is saved_state.Stored {
  keeps_members = true
  keeps_files = true

  // The routes are only held to a `proved require` that's here, and not to one in a helper.
  fn rules(before: State, after: State, edit tx: Tx) {
    // A new table won't compile until it's listed here.
    State { captures: _, files: _, bylines: _, charges: _ } = after

    // Captures and rulings
    unaltered = tx.keeps_rule(
      "a capture and its rulings are never altered or removed",
      captures_stay(before, after),
    )
    proved require unaltered
    own = tx.keeps_rule(
      "a capture belongs to the member who uploaded it",
      are_own(before, after, tx),
    )
    proved require own
    filed = tx.keeps_rule("a report is only ever saved under one id", have_their_ids(before, after))
    proved require filed
    keyless = tx.keeps_rule("a new capture's address has no key", have_no_keys(before, after))
    proved require keyless
    recent = tx.keeps_rule("a new capture is from 1990 or later", are_recent(before, after))
    proved require recent
    ruled = tx.keeps_rule("only a moderator rules on a capture", may_rule(before, after, tx))
    proved require ruled

    // Names
    held = tx.keeps_rule("a handle stays with its member for good", handles_stay(before, after))
    proved require held
    named = tx.keeps_rule(
      "only its member sets a byline, to their own name",
      bylines_are_own(before, after, tx),
    )
    proved require named
    signed = tx.keeps_rule("a capture bears its uploader's name", are_signed(before, after, tx))
    proved require signed
    rulings_signed =
      tx.keeps_rule("a ruling bears its moderator's name", rulings_are_signed(before, after, tx))
    proved require rulings_signed
    tx.guard_rule("a new handle isn't another member's name", takes_no_name(before, after, tx))

    // Files
    stored = tx.keeps_rule("a file stays under its own digest for good", files_stay(before, after))
    proved require stored
    shelved = tx.keeps_rule("a capture's file is on the shelf", have_their_files(before, after))
    proved require shelved

    // Quotas
    charged = tx.keeps_rule(
      "a new file counts in full against its sender",
      quotas.are_charged(before, after, tx),
    )
    proved require charged
    quotas.guard_rules(before, after, edit tx)
  }
}

// Captures and rulings

fn captures_stay(before: State, after: State) -> Bool {
  after.captures.all_changes(before.captures, (_, was, now) => match (was, now) {
    (none, _) => true
    (some(_), none) => false
    (some(earlier), some(later)) => only_adds_rulings(earlier, later)
  })
}

// Returns true if `now` is `was` with nothing changed but rulings added to the end.
fn only_adds_rulings(was: Capture, now: Capture) -> Bool {
  Capture { ..now, rulings: was.rulings } == was
    and now.rulings.first_items(was.rulings.size) == was.rulings
}

fn are_own(before: State, after: State, tx: Tx) -> Bool {
  after.captures.all_new_values(before.captures, row => row.uploader_id, id => id == tx.user_id)
}

// Under a second id, a report that was discounted would count again.
fn have_their_ids(before: State, after: State) -> Bool {
  after.captures.all_changes(before.captures, (id, was, now) => match (was, now) {
    (none, some(capture)) => id == capture_id(capture.address, capture.sighting)
    else => true
  })
}

// An older capture may have a key, and can still be ruled on.
fn have_no_keys(before: State, after: State) -> Bool {
  after.captures.all_new_values(
    before.captures,
    row => row.address_as_given,
    given => address.key_name_in(given) is none,
  )
}

// An older capture may be from before then, and still counts.
fn are_recent(before: State, after: State) -> Bool {
  after.captures.all_new_values(before.captures, row => row.sighting.at, at => at >= earliest_fetch)
}

fn may_rule(before: State, after: State, tx: Tx) -> Bool {
  after.captures.all_new_values(
    before.captures,
    row => row.rulings.size,
    count => count == 0 or tx.role >= roles.moderator,
  )
}

// Names

// Witnesses are told apart by handle, and the index lets a member have only one.
fn handles_stay(before: State, after: State) -> Bool {
  after.bylines.all_changes(before.bylines, (_, was, now) => {
    was is none or now?.member_id == was?.member_id
  })
}

fn bylines_are_own(before: State, after: State, tx: Tx) -> Bool {
  after.bylines.all_changes(before.bylines, (_, _, now) => is_callers(now, tx))
}

fn are_signed(before: State, after: State, tx: Tx) -> Bool {
  after.captures.all_new_values(
    before.captures,
    row => row.sighting.handle,
    handle => is_callers(after.bylines.get(handle), tx),
  )
}

fn rulings_are_signed(before: State, after: State, tx: Tx) -> Bool {
  after.captures.all_changes(before.captures, (_, was, now) => {
    capture = now else return true
    earlier = min(was?.rulings.size else 0, capture.rulings.size)
    capture.rulings[earlier..].all(ruling => is_callers(after.bylines.get(ruling.handle), tx))
  })
}

// Whether the byline is that of the member who's making the change, and has their account's name.
fn is_callers(byline: Byline?, tx: Tx) -> Bool {
  byline is some(found)
    and found.member_id == tx.user_id
    and tx.members.get(tx.user_id)?.name == found.name
}

// A member with no byline may have captures under their name, from an earlier build. This rule
// rests on the library's keeping names apart, so it isn't one to prove.
fn takes_no_name(before: State, after: State, tx: Tx) -> Bool {
  after.bylines.all_changes(before.bylines, (handle, was, _) => {
    was is not none or (tx.members.any_by_name(handle)?.id else tx.user_id) == tx.user_id
  })
}

// Files

// A file's copy may be replaced, since that's how a damaged one is mended.
fn files_stay(before: State, after: State) -> Bool {
  after.files.all_changes(before.files, (digest, _, now) => now?.sha256 == digest)
}

fn have_their_files(before: State, after: State) -> Bool {
  after.captures.all_new_values(
    before.captures,
    row => row.sighting.content,
    content => if content.digest() is some(digest) { after.files.has(digest) } else { true },
  )
}
