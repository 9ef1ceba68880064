// These tests break each rule in `State.rules` on purpose. The routes never do, so nothing else
// would notice if a rule were weakened or removed.
import settings
import server/members { Member }
import ./samples { Found, seen, Volunteer }
import ./scenes { digest_of }
import ./sighting { Content }

with settings.Given = settings.give(quotas.Quotas { max_bytes: 10 })

fn address_of(url: Str) -> Address { address.parse(url) else panic("it's valid") }

fn absence_by(volunteer: Member) -> Capture {
  Capture {
    address: address_of("https://data.gov.tw/"),
    address_as_given: "https://data.gov.tw",
    sighting: Sighting { at: earliest_fetch, content: sighting.absent, handle: volunteer.name },
    uploader_id: volunteer.id,
    uploaded_at: Moment.epoch(),
  }
}

fn discounted(take capture: Capture, moderator: Str = "mei") -> Capture {
  capture.rulings.push(Ruling {
    discounts: true,
    reason: "a proxy's page",
    handle: moderator,
    at: Moment.epoch(),
  })

  capture
}

data People { ann: Member, bo: Member, cy: Member, mei: Member }

fn add_member(edit tx: Tx, name: Str) -> Member {
  members.add_account(edit tx, name, members.no_password(), database).to_member()
}

// Returns whether the rules let the member called `name` make this edit, starting from a State in
// which Ann has the captures "first" and "discounted", and the file "a" is stored. Each member's
// handle is their name, but Cy has no byline yet.
fn is_allowed(name: Str, make_edit: fn(edit State, People), role: Int = roles.volunteer) -> Bool {
  var tx = saved_state.fake_tx("", Moment.epoch(), role)
  people = People {
    ann: add_member(edit tx, "ann"),
    bo: add_member(edit tx, "bo"),
    cy: add_member(edit tx, "cy"),
    mei: add_member(edit tx, "mei"),
  }

  saved_state.act_as(edit tx, tx.members.by_name(name)?.id else "")

  var before = State {}
  for member in [people.ann, people.bo, people.mei] { _ = before.sign(member.id, member.name) }
  before.captures.insert("first", absence_by(people.ann))
  before.captures.insert("discounted", discounted(absence_by(people.ann)))
  before.files.insert(digest_of("a"), attachments.fake_file("a"))
  before.charges.insert(digest_of("a"), Charge { member_id: people.ann.id, bytes: 1 })
  var after = copy before
  make_edit(edit after, people)
  saved_state.run_rules(before, after, edit tx)
  tx.broken_rule is none
}

fn may_add(name: Str, capture: fn(People) -> Capture) -> Bool {
  is_allowed(name, (state, people) => {
    row = capture(people)
    state.captures.insert(capture_id(row.address, row.sighting), row)
  })
}

// `change` is made to Ann's capture `id`.
fn may_edit(name: Str, role: Int, id: Str, change: fn(Capture) -> Capture) -> Bool {
  is_allowed(name, (state, _) => _ = state.captures.update(id, row => row = change(row)), role)
}

test "a capture is never altered or removed, even by its uploader" {
  expect not is_allowed("ann", (state, _) => state.captures.remove("first"))
  address = address_of("https://example.tw/")
  expect not may_edit("ann", roles.volunteer, "first", row => Capture { ..row, address })
}

test "a capture belongs to the member who uploaded it" {
  expect may_add("bo", people => absence_by(people.bo))
  expect not may_add("bo", people => absence_by(people.ann))
  expect not may_add("bo", people => absence_by(Member { ..people.bo, id: people.ann.id }))
}

test "a capture bears its uploader's name" {
  expect not may_add("bo", people => absence_by(Member {
    ..people.bo,
    name: each("ann", "Bo", ""),
  }))

  // A job or a public route has no member, so it has no name to upload in.
  expect not may_add("nobody", people => absence_by(Member { ..people.bo, id: "", name: "" }))
}

fn byline_of(member: Member) -> Byline { Byline { member_id: member.id, name: member.name } }

test "a handle stays with its member for good" {
  expect not is_allowed("ann", (state, _) => state.bylines.remove("ann"))
  expect not is_allowed("cy", (state, people) => state.bylines.put("ann", byline_of(people.cy)))
}

test "only its member sets a byline, to their own name" {
  expect is_allowed("cy", (state, people) => _ = state.sign(people.cy.id, "cy"))
  expect not is_allowed("ann", (state, people) => _ = state.sign(people.ann.id, "bo"))
  expect not is_allowed("bo", (state, people) => _ = state.sign(people.cy.id, "cy"), roles.admin)
  expect not is_allowed("bo", (state, people) => _ = state.sign(people.ann.id, "bo"), roles.admin)
}

test "a new handle isn't another member's name" {
  expect is_allowed("cy", (state, people) => state.bylines.insert("di", byline_of(people.cy)))
  expect not is_allowed("cy", (state, people) => state.bylines.insert("BO", byline_of(people.cy)))
}

test "a member keeps their handle, and the next holder of their name gets another" {
  var state = State {}
  expect state.name_of("ann") == "ann"
  expect state.sign("first", "ann") == "ann" and state.sign("first", "mei") == "ann"
  handle = state.sign("second", "ann")
  expect handle != "ann" and state.sign("second", "ann") == handle
  expect state.name_of("ann") == "mei" and state.name_of(handle) == "ann"
}

test "a report is only ever saved under one id" {
  expect not is_allowed(
    "ann",
    (state, people) => state.captures.insert("again", absence_by(people.ann)),
  )
}

test "a new capture's address has no key" {
  address_as_given = "https://data.gov.tw/#api_key=K"
  expect not may_add("bo", people => Capture { ..absence_by(people.bo), address_as_given })
}

test "a new capture is from 1990 or later" {
  expect not may_add("bo", people => {
    var capture = absence_by(people.bo)
    capture.sighting.at = earliest_fetch - 1s
    capture
  })
}

// The proofs don't look inside the hash. If it left out a part, an upload would be dropped as a
// repeat of another.
test "reports that differ in any part have different ids" {
  var ids = Set<Text>()
  for url in ["https://a.tw/", "https://a.tw/1", "http://a.tw/"] {
    for second in [-1, 0, 1, 11] {
      for found in Found.all {
        for volunteer in Volunteer.all {
          expect ids.add(capture_id(address_of(url), seen(second, found, volunteer)))
        }
      }
    }
  }
}

// Saved captures keep their ids, so a new way to make them would let each report be saved again.
expect capture_id(address_of("https://a.tw/"), seen(1, :nothing))
  == "d2fe21bc2cc27553b3407d701f2947fb"

// Saves a file and a charge for it, without any of a route's checks.
fn add_file(edit state: State, digest: Str, bytes: Str, payer: Member, charged: Size) {
  state.files.insert(digest, attachments.fake_file(bytes))
  state.charges.insert(digest, Charge { member_id: payer.id, bytes: charged })
}

test "a file stays under its own digest for good" {
  expect is_allowed(
    "bo",
    (state, people) => add_file(edit state, digest_of("b"), "b", people.bo, 1),
  )
  expect not is_allowed(
    "bo",
    (state, people) => add_file(edit state, digest_of("c"), "b", people.bo, 1),
  )

  file = attachments.fake_file("b")
  expect not is_allowed("bo", (state, _) => state.files.put(digest_of("a"), file))
  expect not is_allowed("bo", (state, _) => state.files.remove(digest_of("a")))
}

test "a new file counts in full against its sender" {
  digest = digest_of("bb")
  expect is_allowed("bo", (state, people) => add_file(edit state, digest, "bb", people.bo, 2))
  expect not is_allowed("bo", (state, _) => state.files.insert(digest, attachments.fake_file("bb")))
  expect not is_allowed("bo", (state, people) => add_file(edit state, digest, "bb", people.bo, 1))
  expect not is_allowed("bo", (state, people) => add_file(edit state, digest, "bb", people.ann, 2))
}

test "a new file fits its volunteer's quota" {
  // Ann has used one byte of her ten.
  (size, fits) = each((9, true), (10, false))
  bytes = "b".repeat(size)
  expect is_allowed("ann", (state, people) => {
    add_file(edit state, digest_of(bytes), bytes, people.ann, size)
  }) == fits
}

test "a file counts against the same member for good" {
  expect not is_allowed("ann", (state, _) => state.charges.remove(digest_of("a")))
  expect not is_allowed("bo", (state, people) => {
    state.charges.put(digest_of("a"), Charge { member_id: people.bo.id, bytes: 1 })
  })
}

fn capture_of(bytes: Str, volunteer: Member) -> Capture {
  var capture = absence_by(volunteer)
  capture.sighting.content = Content.file(digest_of(bytes))
  capture
}

test "a capture's file is on the shelf" {
  expect may_add("bo", people => capture_of("a", people.bo))
  expect not may_add("bo", people => capture_of("b", people.bo))
}

test "only a moderator rules on a capture" {
  expect may_edit("mei", roles.moderator, "first", row => discounted(row))
  expect not may_edit("ann", roles.volunteer, "first", row => discounted(row, "ann"))
  expect not may_add("ann", people => discounted(absence_by(people.ann), "ann"))
}

test "a ruling bears its moderator's name" {
  expect may_edit("bo", roles.moderator, "discounted", row => discounted(row, "bo"))
  expect not may_edit("bo", roles.admin, "first", row => discounted(row, "mei"))
  expect not may_edit("bo", roles.admin, "first", row => discounted(discounted(row, "mei"), "bo"))
}

test "even a moderator can't alter a capture, or a ruling that was made" {
  expect not may_edit("mei", roles.admin, "first", row => {
    discounted(Capture { ..row, sighting: Sighting { ..row.sighting, handle: "mei" } })
  })

  expect not may_edit("mei", roles.admin, "discounted", row => {
    Capture { ..row, rulings: [Ruling { ..row.rulings[0], discounts: false }] }
  })

  expect not may_edit("mei", roles.admin, "discounted", row => Capture { ..row, rulings: [] })
}
