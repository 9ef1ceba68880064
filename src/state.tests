// These tests break each rule in `State.rules` on purpose. The routes never do, so nothing else
// would notice if a rule were weakened or removed.
import ./scenes { digest_of }
import ./sighting { Content }

fn address_of(url: Str) -> Address { address.parse(url) else panic("it's valid") }

fn absence_by(volunteer: Str) -> Capture {
  Capture {
    address: address_of("https://data.gov.tw/"),
    address_as_given: "https://data.gov.tw",
    sighting: Sighting { at: Moment.epoch(), content: sighting.absent, volunteer },
    uploader_id: volunteer,
    uploaded_at: Moment.epoch(),
  }
}

// Returns whether the rules let `user_id` make this edit, starting from a State in which Ann has
// one capture, whose id is "first", and the file "a" is stored.
fn is_allowed(user_id: Str, make_edit: fn(edit State)) -> Bool {
  var before = State {}
  before.captures.insert("first", absence_by("ann"))
  before.files.insert(digest_of("a"), attachments.fake_file("a"))
  var after = copy before, tx = saved_state.fake_tx(user_id, Moment.epoch())
  make_edit(edit after)
  saved_state.run_rules(before, after, edit tx)
  tx.broken_rule is none
}

test "a capture is never altered or removed, even by its uploader" {
  expect not is_allowed("ann", state => state.captures.remove("first"))
  moved = Capture { ..absence_by("ann"), address: address_of("https://example.tw/") }
  expect not is_allowed("ann", state => state.captures.put("first", moved))
}

test "a capture belongs to the member who uploaded it" {
  expect is_allowed("bo", state => state.captures.insert("second", absence_by("bo")))
  expect not is_allowed("bo", state => state.captures.insert("second", absence_by("ann")))
}

test "a file stays under its own digest for good" {
  file = attachments.fake_file("b")
  expect is_allowed("bo", state => state.files.insert(digest_of("b"), file))
  expect not is_allowed("bo", state => state.files.insert(digest_of("c"), file))
  expect not is_allowed("bo", state => state.files.put(digest_of("a"), file))
  expect not is_allowed("bo", state => state.files.remove(digest_of("a")))
}

test "a capture's file is on the shelf" {
  var capture = absence_by("bo")
  capture.sighting.content = Content.file(digest_of("a"))
  expect is_allowed("bo", state => state.captures.insert("second", capture))
  capture.sighting.content = Content.file(digest_of("b"))
  expect not is_allowed("bo", state => state.captures.insert("second", capture))
}
