// These tests break each rule in `State.rules` on purpose. The routes never do, so nothing else
// would notice if a rule were weakened or removed.
import ./scenes { digest_of }
import ./sighting { Content }

fn address_of(url: Str) -> Address { address.parse(url) else panic("it's valid") }

fn absence_by(volunteer: Str) -> Capture {
  Capture {
    address: address_of("https://data.gov.tw/"),
    address_as_given: "https://data.gov.tw",
    sighting: Sighting { at: Moment.epoch(), content: sighting.absent, volunteer },
    uploader_id: volunteer,
    uploaded_at: Moment.epoch(),
  }
}

fn discounted(take capture: Capture) -> Capture {
  Capture {
    ..capture,
    rulings: [
      Ruling { discounts: true, reason: "a proxy's page", moderator: "mei", at: Moment.epoch() },
    ],
  }
}

// Returns whether the rules let `user_id` make this edit, starting from a State in which Ann has
// the captures "first" and "discounted", and the file "a" is stored.
fn is_allowed(user_id: Str, make_edit: fn(edit State), role: Int = roles.volunteer) -> Bool {
  var before = State {}
  before.captures.insert("first", absence_by("ann"))
  before.captures.insert("discounted", discounted(absence_by("ann")))
  before.files.insert(digest_of("a"), attachments.fake_file("a"))
  var after = copy before, tx = saved_state.fake_tx(user_id, Moment.epoch(), role)
  make_edit(edit after)
  saved_state.run_rules(before, after, edit tx)
  tx.broken_rule is none
}

test "a capture is never altered or removed, even by its uploader" {
  expect not is_allowed("ann", state => state.captures.remove("first"))
  moved = Capture { ..absence_by("ann"), address: address_of("https://example.tw/") }
  expect not is_allowed("ann", state => state.captures.put("first", moved))
}

test "a capture belongs to the member who uploaded it" {
  expect is_allowed("bo", state => state.captures.insert("second", absence_by("bo")))
  expect not is_allowed("bo", state => state.captures.insert("second", absence_by("ann")))
}

test "a file stays under its own digest for good" {
  file = attachments.fake_file("b")
  expect is_allowed("bo", state => state.files.insert(digest_of("b"), file))
  expect not is_allowed("bo", state => state.files.insert(digest_of("c"), file))
  expect not is_allowed("bo", state => state.files.put(digest_of("a"), file))
  expect not is_allowed("bo", state => state.files.remove(digest_of("a")))
}

test "a capture's file is on the shelf" {
  var capture = absence_by("bo")
  capture.sighting.content = Content.file(digest_of("a"))
  expect is_allowed("bo", state => state.captures.insert("second", capture))
  capture.sighting.content = Content.file(digest_of("b"))
  expect not is_allowed("bo", state => state.captures.insert("second", capture))
}

test "only a moderator rules on a capture" {
  ruled = discounted(absence_by("ann"))
  expect is_allowed("mei", state => state.captures.put("first", ruled), roles.moderator)
  expect not is_allowed("ann", state => state.captures.put("first", ruled))
  expect not is_allowed("ann", state => state.captures.insert("second", ruled))
}

test "even a moderator can't alter a capture, or a ruling that was made" {
  var edited = discounted(absence_by("ann"))
  edited.sighting.volunteer = "bo"
  expect not is_allowed("mei", state => state.captures.put("first", edited), roles.admin)

  edited = discounted(absence_by("ann"))
  edited.rulings[0].discounts = false
  expect not is_allowed("mei", state => state.captures.put("discounted", edited), roles.admin)
  expect not is_allowed(
    "mei",
    state => state.captures.put("discounted", absence_by("ann")),
    roles.admin,
  )
}
