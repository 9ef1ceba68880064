// The stored data, and the rules that it follows. All of it is public, except for handles.
import codec
import json
import sha256
import server/attachments
import server/saved_state { Tx }
import server/store
import ./address { Address }
import ./prefixes { Prefix }
import ./roles
import ./sighting { Sighting }

const max_captures_per_volunteer = 100_000

// This is 1990-01-01T00:00:00Z. An earlier time is a mistake, such as a Minguo year or a clock that
// was never set, and would put its capture at the wrong end of a history.
pub const earliest_fetch = Moment.from_seconds(631_152_000)

pub type Reason = Text
  where 1 <= it.size <= 2_000 and not it.is_blank(), "must have 1 to 2,000 bytes"

// Captures and rulings are saved under their member's *handle*, which never changes. A byline says
// whose a handle is, and what name to show for it. A handle is usually the name that its member
// first had, so a reply has to show `State.name_of` it, and never the handle itself.
pub data Byline { member_id: Text, name: Text, was_renamed: Bool = false }

pub data BylineIndexes { member: store.Index<Text> }

pub BylineIndexes is store.Indexes<Text, Byline> {
  fn add_keys(edit self, _handle: Text, byline: Byline) { @member.add_unique(byline.member_id) }
}

// A moderator's decision to discount a capture or to restore it. `moderator` is their handle.
pub data Ruling { discounts: Bool, reason: Reason, moderator: Text, at: Moment }

// `rulings` are in the order that they were made, and the last one stands.
pub data Capture {
  address: Address,
  address_as_given: Text,
  sighting: Sighting,
  uploader_id: Text,
  uploaded_at: Moment,
  rulings: List<Ruling> = [],
}

pub fn Capture.is_discounted(self) -> Bool { @rulings.last() is some(ruling) and ruling.discounts }

// The id comes from what the capture says, so the same report is only ever stored once.
pub fn capture_id(address: Address, seen: Sighting) -> Text {
  Sighting { at, content, volunteer } = seen
  parts: List<Text> = [address.url, "{at.seconds()}", content.digest() else "", volunteer]
  codec.hex(sha256.sha256(json.encode(parts))[..16])
}

pub data CaptureIndexes {
  address: store.Index<(Text, Moment)>,
  file: store.Index<(Text, Moment)>,
  uploader: store.Index<(Text, Moment)>,
}

pub CaptureIndexes is store.Indexes<Text, Capture> {
  fn add_keys(edit self, _id: Text, capture: Capture) {
    @address.add((capture.address.url, capture.sighting.at))
    @uploader.add((capture.uploader_id, capture.uploaded_at))
    if capture.sighting.content.digest() is some(digest) {
      @file.add((digest, capture.sighting.at))
    }
  }
}

// Whose quota a file counts against.
pub data Charge { member_id: Text, bytes: Size }

pub data ChargeIndexes { member: store.Index<Text> }

pub ChargeIndexes is store.Indexes<Text, Charge> {
  fn add_keys(edit self, _digest: Text, charge: Charge) {
    @member.add_amount(charge.member_id, charge.bytes)
  }
}

pub type State {
  pub captures: store.Table<Text, Capture, store.InMemory, CaptureIndexes> = store.Table(),
  // Each file is kept once, under its SHA-256, however many captures have it.
  pub files: store.Table<Text, attachments.File> = store.Table(),
  // These are kept under their handles.
  pub bylines: store.Table<Text, Byline, store.InMemory, BylineIndexes> = store.Table(),
  // Each file has one, under its SHA-256.
  pub charges: store.Table<Text, Charge, store.InMemory, ChargeIndexes> = store.Table(),
}

pub State is store.Tables

pub const database = saved_state.Database<State>.new()

// `digest` has to come from a capture.
pub fn State.file(self, digest: Str) -> attachments.File {
  @files.get(digest) else panic("a capture's file is on the shelf")
}

// Earlier builds saved no bylines, so a handle that has none is still its member's name.
pub fn State.name_of(self, handle: Str) -> Text { @bylines.get(handle)?.name else handle }

// Returns whether the capture's uploader, or anyone who has ruled on it, has ever changed their
// name.
pub fn State.has_renamed_member(self, capture: Capture) -> Bool {
  @was_renamed(capture.sighting.volunteer)
    or capture.rulings.any(ruling => @was_renamed(ruling.moderator))
}

fn State.was_renamed(self, handle: Str) -> Bool { @bylines.get(handle)?.was_renamed else false }

pub spec fn State.is_handle_of(self, handle: Str, member_id: Str) -> Bool {
  @bylines.row(handle) is some(byline) and byline.member_id == member_id
}

// Returns the member's handle, and sees that it's shown as `name`.
pub fn State.sign(edit self, member_id: Str, name: Str) -> Text {
  claim @is_handle_of(result, member_id), @name_of(result) == name
  claim every handle: Text {
    if (old self).is_handle_of(handle, member_id) { handle == result }
  }

  claim (old self).is_handle_of(result, member_id) or (old @bylines).row(result) is none
  claim @bylines.differs_only_at(old @bylines, result)

  byline = Byline { member_id, name }
  if @bylines.find(it => it.member, member_id) is some((handle, earlier)) {
    if earlier.name != name { @bylines.put(handle, Byline { ..byline, was_renamed: true }) }
    return handle
  }

  // The name may be the handle of someone who had it before. No name has a slash without an @.
  handle: Text = if @bylines.has(name) { "/{member_id}" } else { name }
  @bylines.insert(handle, byline)
  handle
}

pub fn State.rename(edit self, member_id: Str, old_name: Str, name: Str) {
  claim every handle: Text {
    if (old self).is_handle_of(handle, member_id) { @name_of(handle) == name }
  }

  // The harm: the old name stays on what an earlier build saved, or someone else's name changes.
  claim if (old @bylines).row(old_name) is none
      and every handle: Text { not (old self).is_handle_of(handle, member_id) } {
    @name_of(old_name) == name
  }

  claim every handle: Text {
    @is_handle_of(handle, member_id) or @name_of(handle) == (old self).name_of(handle)
  }

  claim identical(@captures, old @captures), identical(@files, old @files)

  // A member with no byline yet may still have captures and rulings under the old name.
  _ = @sign(member_id, old_name)
  _ = @sign(member_id, name)
}

// Whether a capture that isn't discounted says that this was seen at the address.
pub spec fn State.counts(self, address: Address, seen: Sighting) -> Bool {
  any id: Text {
    @captures.row(id) is some(capture)
      and capture.address == address
      and capture.sighting == seen
      and not capture.is_discounted()
  }
}

// The same reports count on both shelves. They may have been uploaded in any order and at any time,
// and either shelf may have discounted captures as well. One SHA-256 is of one size of file.
pub spec fn State.agrees_with(self, other: State) -> Bool {
  (every address: Address {
    every s: Sighting { @counts(address, s) == other.counts(address, s) }
  })
    and every digest: Text {
      if @files.row(digest) is some(ours) and other.files.row(digest) is some(theirs) {
        ours.blob.size == theirs.blob.size
      }
    }
}

pub spec fn State.has_same_names(self, other: State) -> Bool {
  every handle: Text { @name_of(handle) == other.name_of(handle) }
}

// Every answer about an address starts from these, which leave out the discounted captures.
pub fn State.sightings_at(self, address: Address) -> List<Sighting> {
  claim every s in result { @counts(address, s) }
  claim every s: Sighting {
    if @counts(address, s) { result.has(s) }
  }

  var found = List<Sighting>()
  for row in @captures.all_by(it => it.address).under(address.url) {
    invariant every id: Text {
      if @captures.row(id) is some(counted)
          and counted.address == address
          and not counted.is_discounted() {
        _rest.rows_left().has(id) or found.has(counted.sighting)
      }
    }

    capture = row.value()
    if not capture.is_discounted() { found.push(capture.sighting) }
  }

  found
}

// Returns the first address after `last` that the prefix keeps, and that has any captures.
pub fn State.next_kept(self, prefix: Prefix, last: Str?) -> Address? {
  claim if result is some(next) { prefix.keeps(next) and not is_passed(next, last) }
  claim every id: Text {
    if @captures.row(id) is some(c) and prefix.keeps(c.address) and not is_passed(c.address, last) {
      result is some(next) and next.url <= c.address.url
    }
  }

  var found = try @address_after(prefix.start, last)
  while not prefix.keeps(found) { found = try @address_after(prefix.start, found.url) }
  found
}

// Returns the first address after `last` that begins with `prefix` and has any captures. This skips
// all of the captures of `last` in one step, however many there are.
fn State.address_after(self, prefix: Str, last: Str?) -> Address? {
  claim if result is some(next) { next.url.starts_with(prefix) and not is_passed(next, last) }
  claim every id: Text {
    if @captures.row(id) is some(c)
        and c.address.url.starts_with(prefix)
        and not is_passed(c.address, last) {
      result is some(next) and next.url <= c.address.url
    }
  }

  // A proof doesn't know which rows `with_prefix` keeps.
  var rows = @captures.all_by(it => it.address).from(prefix)
  if last is some(url) { rows = rows.after(url) }
  first = rows.limit(1).values().first()?.address
  prove every id: Text {
    if @captures.row(id) is some(c)
        and c.address.url.starts_with(prefix)
        and not is_passed(c.address, last) {
      first is some(next) and next.url <= c.address.url and next.url.starts_with(prefix)
    }
  } by {
    if @captures.row(id) is some(c) {
      prefix_is_a_range(prefix, c.address.url, c.address.url)
      if first is some(next) { prefix_is_a_range(prefix, next.url, c.address.url) }
    }
  }

  next = try first
  if next.url.starts_with(prefix) { next } else { none }
}

pub spec fn is_passed(address: Address, last: Str?) -> Bool {
  last is some(url) and address.url <= url
}

proof fn prefix_is_a_range(prefix: Str, between: Str, url: Str) {
  claim if url.starts_with(prefix) { prefix <= url }
  claim if url.starts_with(prefix) and prefix <= between <= url { between.starts_with(prefix) }
}

// Returns true if `now` is `was` with nothing changed but rulings added to the end.
fn only_adds_rulings(was: Capture, now: Capture) -> Bool {
  Capture { ..now, rulings: was.rulings } == was
    and now.rulings.first_items(was.rulings.size) == was.rulings
}

fn is_of(byline: Byline?, member_id: Str, name: Str?) -> Bool {
  byline is some(found) and found.member_id == member_id and name == found.name
}

pub State is saved_state.Stored {
  keeps_members = true
  keeps_files = true

  // This runs after every change, whichever route made it. If a rule is broken, nothing is saved.
  fn rules(before: State, after: State, edit tx: Tx) {
    // A new table won't compile until it's listed here.
    State { captures, files, bylines, charges } = after

    is_unaltered = captures.all_changes(before.captures, (_, was, now) => match (was, now) {
      (none, _) => true
      (some(_), none) => false
      (some(earlier), some(later)) => only_adds_rulings(earlier, later)
    })

    kept_unaltered =
      tx.keeps_rule("a capture and its rulings are never altered or removed", is_unaltered)
    proved require kept_unaltered

    is_own =
      captures.all_new_values(before.captures, row => row.uploader_id, id => id == tx.user_id)
    kept_own = tx.keeps_rule("a capture belongs to the member who uploaded it", is_own)
    proved require kept_own

    // Witnesses are told apart by handle, and the index lets a member have only one.
    own_name = tx.members.get(tx.user_id)?.name
    handles_stay = bylines.all_changes(before.bylines, (_, was, now) => {
      was is none or now?.member_id == was?.member_id
    })

    kept_handles = tx.keeps_rule("a handle stays with its member for good", handles_stay)
    proved require kept_handles

    named_by_self =
      bylines.all_changes(before.bylines, (_, _, now) => is_of(now, tx.user_id, own_name))
    kept_named = tx.keeps_rule("only its member sets a byline, to their own name", named_by_self)
    proved require kept_named

    // A member with no byline may have captures under their name, from an earlier build. This rule
    // rests on the library's keeping names apart, so it isn't one to prove.
    takes_no_name = bylines.all_changes(before.bylines, (handle, was, _) => {
      was is not none or (tx.members.any_by_name(handle)?.id else tx.user_id) == tx.user_id
    })

    tx.guard_rule("a new handle isn't another member's name", takes_no_name)

    in_own_name = captures.all_new_values(
      before.captures,
      row => row.sighting.volunteer,
      handle => is_of(bylines.get(handle), tx.user_id, own_name),
    )
    kept_own_name = tx.keeps_rule("a capture bears its uploader's name", in_own_name)
    proved require kept_own_name

    // Under a second id, a report that was discounted would count again.
    is_filed = captures.all_changes(before.captures, (id, was, now) => match (was, now) {
      (none, some(capture)) => id == capture_id(capture.address, capture.sighting)
      else => true
    })

    kept_filed = tx.keeps_rule("a report is only ever saved under one id", is_filed)
    proved require kept_filed

    // An older capture may have a key, and can still be ruled on.
    is_keyless = captures.all_new_values(
      before.captures,
      row => row.address_as_given,
      given => address.key_name_in(given) is none,
    )
    kept_keyless = tx.keeps_rule("a new capture's address has no key", is_keyless)
    proved require kept_keyless

    // An older capture may be from before then, and still counts.
    is_recent =
      captures.all_new_values(before.captures, row => row.sighting.at, at => at >= earliest_fetch)
    kept_recent = tx.keeps_rule("a new capture is from 1990 or later", is_recent)
    proved require kept_recent

    by_moderator = captures.all_new_values(
      before.captures,
      row => row.rulings.size,
      count => count == 0 or tx.role >= roles.moderator,
    )
    kept_by_moderator = tx.keeps_rule("only a moderator rules on a capture", by_moderator)
    proved require kept_by_moderator

    is_signed = captures.all_changes(before.captures, (_, was, now) => {
      capture = now else return true
      earlier = min(was?.rulings.size else 0, capture.rulings.size)
      capture.rulings[earlier..].all(
        ruling => is_of(bylines.get(ruling.moderator), tx.user_id, own_name)
      )
    })

    kept_signed = tx.keeps_rule("a ruling bears its moderator's name", is_signed)
    proved require kept_signed

    // A file's copy may be replaced, since that's how a damaged one is mended.
    files_stay = files.all_changes(before.files, (digest, _, now) => now?.sha256 == digest)
    kept_files = tx.keeps_rule("a file stays under its own digest for good", files_stay)
    proved require kept_files

    charges_stay = charges.all_old_rows(before.charges, _ => false)
    tx.guard_rule("a file counts against the same member for good", charges_stay)

    has_file = captures.all_new_values(
      before.captures,
      row => row.sighting.content,
      content => if content.digest() is some(digest) { files.has(digest) } else { true },
    )
    kept_has_file = tx.keeps_rule("a capture's file is on the shelf", has_file)
    proved require kept_has_file

    // A request may break this rule, so it isn't one to prove. It gets 409 with the message.
    within_quota = captures.all_new_values(
      before.captures,
      row => row.uploader_id,
      id => captures.all_by(it => it.uploader).under(id).count() <= max_captures_per_volunteer,
    )
    tx.guard_rule(
      "a volunteer's captures fit their quota",
      within_quota,
      message: "You have too many captures.",
    )
  }
}
