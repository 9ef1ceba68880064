// The stored data. All of it is public, except for the handles that handles.stet explains.
// state_rules.stet says how it may change.
part handles, state_rules

import codec
import json
import sha256
import server/attachments
import server/saved_state { Tx }
import server/store
import ./address { Address }
import ./quotas
import ./roles
import ./sighting { Sighting }

// This is 1990-01-01T00:00:00Z. An earlier time is a mistake, such as a Minguo year or a clock that
// was never set, and would put its capture at the wrong end of a history.
pub const earliest_fetch = Moment.from_seconds(631_152_000)

pub type Reason = Text
  where 1 <= it.size <= 2_000 and not it.is_blank(), "must have 1 to 2,000 bytes"

// Whose a handle is, and what name to show for it.
pub data Byline { member_id: Text, name: Text, was_renamed: Bool = false }

pub data BylineIndexes { member: store.Index<Text> }

pub BylineIndexes is store.Indexes<Text, Byline> {
  fn add_keys(edit self, _handle: Text, byline: Byline) { @member.add_unique(byline.member_id) }
}

// A moderator's decision to discount a capture or to restore it. Their `handle` must never be
// shown.
pub data Ruling { discounts: Bool, reason: Reason, handle: Text, at: Moment }
pub Ruling is store.Row { handle as "moderator" }

// `rulings` are in the order that they were made, and the last one stands.
pub data Capture {
  address: Address,
  address_as_given: Text,
  sighting: Sighting,
  uploader_id: Text,
  uploaded_at: Moment,
  rulings: List<Ruling> = [],
}

pub fn Capture.is_discounted(self) -> Bool { @rulings.last() is some(ruling) and ruling.discounts }

// The id comes from what the capture says, so the same report is only ever stored once.
pub fn capture_id(address: Address, seen: Sighting) -> Text {
  Sighting { at, content, handle } = seen
  parts: List<Text> = [address.url, "{at.seconds()}", content.digest() else "", handle]
  codec.hex(sha256.sha256(json.encode(parts))[..16])
}

pub data CaptureIndexes {
  address: store.Index<(Text, Moment)>,
  file: store.Index<(Text, Moment)>,
  uploader: store.Index<(Text, Moment)>,
}

pub CaptureIndexes is store.Indexes<Text, Capture> {
  fn add_keys(edit self, _id: Text, capture: Capture) {
    @address.add((capture.address.url, capture.sighting.at))
    @uploader.add((capture.uploader_id, capture.uploaded_at))
    if capture.sighting.content.digest() is some(digest) {
      @file.add((digest, capture.sighting.at))
    }
  }
}

// Whose quota a file counts against.
pub data Charge { member_id: Text, bytes: Size }

pub data ChargeIndexes { member: store.Index<Text> }

pub ChargeIndexes is store.Indexes<Text, Charge> {
  fn add_keys(edit self, _digest: Text, charge: Charge) {
    @member.add_amount(charge.member_id, charge.bytes)
  }
}

pub type State {
  pub captures: store.Table<Text, Capture, store.InMemory, CaptureIndexes> = store.Table(),
  // Each file is kept once, under its SHA-256, however many captures have it.
  pub files: store.Table<Text, attachments.File> = store.Table(),
  // These are kept under their handles.
  pub bylines: store.Table<Text, Byline, store.InMemory, BylineIndexes> = store.Table(),
  // Each file has one, under its SHA-256.
  pub charges: store.Table<Text, Charge, store.InMemory, ChargeIndexes> = store.Table(),
}

pub State is store.Tables

pub const database = saved_state.Database<State>.new()

// `digest` has to come from a capture.
pub fn State.file(self, digest: Str) -> attachments.File {
  @files.get(digest) else panic("a capture's file is on the shelf")
}

// Whether a capture that isn't discounted says that this was seen at the address.
pub spec fn State.counts(self, address: Address, seen: Sighting) -> Bool {
  any id: Text {
    @captures.row(id) is some(capture)
      and capture.address == address
      and capture.sighting == seen
      and not capture.is_discounted()
  }
}

// The same reports count on both shelves. They may have been uploaded in any order and at any time,
// and either shelf may have discounted captures as well. One SHA-256 is of one size of file.
pub spec fn State.agrees_with(self, other: State) -> Bool {
  (every address: Address {
    every s: Sighting { @counts(address, s) == other.counts(address, s) }
  })
    and every digest: Text {
      if @files.row(digest) is some(ours) and other.files.row(digest) is some(theirs) {
        ours.blob.size == theirs.blob.size
      }
    }
}

pub spec fn State.has_same_names(self, other: State) -> Bool {
  every handle: Text { @name_of(handle) == other.name_of(handle) }
}

// Every answer about an address starts from these, which leave out the discounted captures.
pub fn State.sightings_at(self, address: Address) -> List<Sighting> {
  claim every s in result { @counts(address, s) }
  claim every s: Sighting {
    if @counts(address, s) { result.has(s) }
  }

  var found = List<Sighting>()
  for row in @captures.all_by(it => it.address).under(address.url) {
    invariant every id: Text {
      if @captures.row(id) is some(counted)
          and counted.address == address
          and not counted.is_discounted() {
        _rest.rows_left().has(id) or found.has(counted.sighting)
      }
    }

    capture = row.value()
    if not capture.is_discounted() { found.push(capture.sighting) }
  }

  found
}
