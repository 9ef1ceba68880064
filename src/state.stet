// The stored data, and the rules that it follows. All of it is public, except for the handles that
// handles.stet explains.
part handles

import codec
import json
import sha256
import server/attachments
import server/saved_state { Tx }
import server/store
import ./address { Address }
import ./roles
import ./sighting { Sighting }

const max_captures_per_volunteer = 100_000

// This is 1990-01-01T00:00:00Z. An earlier time is a mistake, such as a Minguo year or a clock that
// was never set, and would put its capture at the wrong end of a history.
pub const earliest_fetch = Moment.from_seconds(631_152_000)

pub type Reason = Text
  where 1 <= it.size <= 2_000 and not it.is_blank(), "must have 1 to 2,000 bytes"

// Whose a handle is, and what name to show for it.
pub data Byline { member_id: Text, name: Text, was_renamed: Bool = false }

pub data BylineIndexes { member: store.Index<Text> }

pub BylineIndexes is store.Indexes<Text, Byline> {
  fn add_keys(edit self, _handle: Text, byline: Byline) { @member.add_unique(byline.member_id) }
}

// A moderator's decision to discount a capture or to restore it. `moderator` is their handle.
pub data Ruling { discounts: Bool, reason: Reason, moderator: Text, at: Moment }

// `rulings` are in the order that they were made, and the last one stands.
pub data Capture {
  address: Address,
  address_as_given: Text,
  sighting: Sighting,
  uploader_id: Text,
  uploaded_at: Moment,
  rulings: List<Ruling> = [],
}

pub fn Capture.is_discounted(self) -> Bool { @rulings.last() is some(ruling) and ruling.discounts }

// The id comes from what the capture says, so the same report is only ever stored once.
pub fn capture_id(address: Address, seen: Sighting) -> Text {
  Sighting { at, content, volunteer } = seen
  parts: List<Text> = [address.url, "{at.seconds()}", content.digest() else "", volunteer]
  codec.hex(sha256.sha256(json.encode(parts))[..16])
}

pub data CaptureIndexes {
  address: store.Index<(Text, Moment)>,
  file: store.Index<(Text, Moment)>,
  uploader: store.Index<(Text, Moment)>,
}

pub CaptureIndexes is store.Indexes<Text, Capture> {
  fn add_keys(edit self, _id: Text, capture: Capture) {
    @address.add((capture.address.url, capture.sighting.at))
    @uploader.add((capture.uploader_id, capture.uploaded_at))
    if capture.sighting.content.digest() is some(digest) {
      @file.add((digest, capture.sighting.at))
    }
  }
}

// Whose quota a file counts against.
pub data Charge { member_id: Text, bytes: Size }

pub data ChargeIndexes { member: store.Index<Text> }

pub ChargeIndexes is store.Indexes<Text, Charge> {
  fn add_keys(edit self, _digest: Text, charge: Charge) {
    @member.add_amount(charge.member_id, charge.bytes)
  }
}

pub type State {
  pub captures: store.Table<Text, Capture, store.InMemory, CaptureIndexes> = store.Table(),
  // Each file is kept once, under its SHA-256, however many captures have it.
  pub files: store.Table<Text, attachments.File> = store.Table(),
  // These are kept under their handles.
  pub bylines: store.Table<Text, Byline, store.InMemory, BylineIndexes> = store.Table(),
  // Each file has one, under its SHA-256.
  pub charges: store.Table<Text, Charge, store.InMemory, ChargeIndexes> = store.Table(),
}

pub State is store.Tables

pub const database = saved_state.Database<State>.new()

// `digest` has to come from a capture.
pub fn State.file(self, digest: Str) -> attachments.File {
  @files.get(digest) else panic("a capture's file is on the shelf")
}

// Whether a capture that isn't discounted says that this was seen at the address.
pub spec fn State.counts(self, address: Address, seen: Sighting) -> Bool {
  any id: Text {
    @captures.row(id) is some(capture)
      and capture.address == address
      and capture.sighting == seen
      and not capture.is_discounted()
  }
}

// The same reports count on both shelves. They may have been uploaded in any order and at any time,
// and either shelf may have discounted captures as well. One SHA-256 is of one size of file.
pub spec fn State.agrees_with(self, other: State) -> Bool {
  (every address: Address {
    every s: Sighting { @counts(address, s) == other.counts(address, s) }
  })
    and every digest: Text {
      if @files.row(digest) is some(ours) and other.files.row(digest) is some(theirs) {
        ours.blob.size == theirs.blob.size
      }
    }
}

pub spec fn State.has_same_names(self, other: State) -> Bool {
  every handle: Text { @name_of(handle) == other.name_of(handle) }
}

// Every answer about an address starts from these, which leave out the discounted captures.
pub fn State.sightings_at(self, address: Address) -> List<Sighting> {
  claim every s in result { @counts(address, s) }
  claim every s: Sighting {
    if @counts(address, s) { result.has(s) }
  }

  var found = List<Sighting>()
  for row in @captures.all_by(it => it.address).under(address.url) {
    invariant every id: Text {
      if @captures.row(id) is some(counted)
          and counted.address == address
          and not counted.is_discounted() {
        _rest.rows_left().has(id) or found.has(counted.sighting)
      }
    }

    capture = row.value()
    if not capture.is_discounted() { found.push(capture.sighting) }
  }

  found
}

// Returns true if `now` is `was` with nothing changed but rulings added to the end.
fn only_adds_rulings(was: Capture, now: Capture) -> Bool {
  Capture { ..now, rulings: was.rulings } == was
    and now.rulings.first_items(was.rulings.size) == was.rulings
}

fn is_of(byline: Byline?, member_id: Str, name: Str?) -> Bool {
  byline is some(found) and found.member_id == member_id and name == found.name
}

pub State is saved_state.Stored {
  keeps_members = true
  keeps_files = true

  // This runs after every change, whichever route made it. If a rule is broken, nothing is saved.
  fn rules(before: State, after: State, edit tx: Tx) {
    // A new table won't compile until it's listed here.
    State { captures, files, bylines, charges } = after

    is_unaltered = captures.all_changes(before.captures, (_, was, now) => match (was, now) {
      (none, _) => true
      (some(_), none) => false
      (some(earlier), some(later)) => only_adds_rulings(earlier, later)
    })

    kept_unaltered =
      tx.keeps_rule("a capture and its rulings are never altered or removed", is_unaltered)
    proved require kept_unaltered

    is_own =
      captures.all_new_values(before.captures, row => row.uploader_id, id => id == tx.user_id)
    kept_own = tx.keeps_rule("a capture belongs to the member who uploaded it", is_own)
    proved require kept_own

    // Witnesses are told apart by handle, and the index lets a member have only one.
    own_name = tx.members.get(tx.user_id)?.name
    handles_stay = bylines.all_changes(before.bylines, (_, was, now) => {
      was is none or now?.member_id == was?.member_id
    })

    kept_handles = tx.keeps_rule("a handle stays with its member for good", handles_stay)
    proved require kept_handles

    named_by_self =
      bylines.all_changes(before.bylines, (_, _, now) => is_of(now, tx.user_id, own_name))
    kept_named = tx.keeps_rule("only its member sets a byline, to their own name", named_by_self)
    proved require kept_named

    // A member with no byline may have captures under their name, from an earlier build. This rule
    // rests on the library's keeping names apart, so it isn't one to prove.
    takes_no_name = bylines.all_changes(before.bylines, (handle, was, _) => {
      was is not none or (tx.members.any_by_name(handle)?.id else tx.user_id) == tx.user_id
    })

    tx.guard_rule("a new handle isn't another member's name", takes_no_name)

    in_own_name = captures.all_new_values(
      before.captures,
      row => row.sighting.volunteer,
      handle => is_of(bylines.get(handle), tx.user_id, own_name),
    )
    kept_own_name = tx.keeps_rule("a capture bears its uploader's name", in_own_name)
    proved require kept_own_name

    // Under a second id, a report that was discounted would count again.
    is_filed = captures.all_changes(before.captures, (id, was, now) => match (was, now) {
      (none, some(capture)) => id == capture_id(capture.address, capture.sighting)
      else => true
    })

    kept_filed = tx.keeps_rule("a report is only ever saved under one id", is_filed)
    proved require kept_filed

    // An older capture may have a key, and can still be ruled on.
    is_keyless = captures.all_new_values(
      before.captures,
      row => row.address_as_given,
      given => address.key_name_in(given) is none,
    )
    kept_keyless = tx.keeps_rule("a new capture's address has no key", is_keyless)
    proved require kept_keyless

    // An older capture may be from before then, and still counts.
    is_recent =
      captures.all_new_values(before.captures, row => row.sighting.at, at => at >= earliest_fetch)
    kept_recent = tx.keeps_rule("a new capture is from 1990 or later", is_recent)
    proved require kept_recent

    by_moderator = captures.all_new_values(
      before.captures,
      row => row.rulings.size,
      count => count == 0 or tx.role >= roles.moderator,
    )
    kept_by_moderator = tx.keeps_rule("only a moderator rules on a capture", by_moderator)
    proved require kept_by_moderator

    is_signed = captures.all_changes(before.captures, (_, was, now) => {
      capture = now else return true
      earlier = min(was?.rulings.size else 0, capture.rulings.size)
      capture.rulings[earlier..].all(
        ruling => is_of(bylines.get(ruling.moderator), tx.user_id, own_name)
      )
    })

    kept_signed = tx.keeps_rule("a ruling bears its moderator's name", is_signed)
    proved require kept_signed

    // A file's copy may be replaced, since that's how a damaged one is mended.
    files_stay = files.all_changes(before.files, (digest, _, now) => now?.sha256 == digest)
    kept_files = tx.keeps_rule("a file stays under its own digest for good", files_stay)
    proved require kept_files

    charges_stay = charges.all_old_rows(before.charges, _ => false)
    tx.guard_rule("a file counts against the same member for good", charges_stay)

    has_file = captures.all_new_values(
      before.captures,
      row => row.sighting.content,
      content => if content.digest() is some(digest) { files.has(digest) } else { true },
    )
    kept_has_file = tx.keeps_rule("a capture's file is on the shelf", has_file)
    proved require kept_has_file

    // A request may break this rule, so it isn't one to prove. It gets 409 with the message.
    within_quota = captures.all_new_values(
      before.captures,
      row => row.uploader_id,
      id => captures.all_by(it => it.uploader).under(id).count() <= max_captures_per_volunteer,
    )
    tx.guard_rule(
      "a volunteer's captures fit their quota",
      within_quota,
      message: "You have too many captures.",
    )
  }
}
