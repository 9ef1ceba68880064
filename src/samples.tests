// Sightings for tests. There are few times, contents and volunteers, so generated ones often tie.
import server/attachments
import ./address
import ./scenes { digest_of }
import ./sighting { Content, Digest, Sighting }
import ./state { Capture, capture_id, State }

pub type Found = nothing | a | b | c
pub type Volunteer = ann | bo | cy
pub type Tick = Int where 0 <= it <= 9
pub data Sample { tick: Tick, found: Found, volunteer: Volunteer = :ann }

// Many of these are 300 seconds apart, or a second more or less.
pub fn second_of(tick: Tick) -> Int { [0, 1, 2, 150, 300, 301, 302, 450, 601, 602][tick] }

pub fn Found.content(self) -> Content {
  if self is :nothing { return sighting.absent }
  Content.file(Digest.of(@name.repeat(64)) else panic("a, b and c are hex digits"))
}

pub fn seen(second: Int, found: Found, volunteer: Volunteer = :ann) -> Sighting {
  Sighting { at: Moment.from_seconds(second), content: found.content(), handle: volunteer.name }
}

pub fn sightings_of(samples: [Sample]) -> List<Sighting> {
  samples.map(sample => seen(second_of(sample.tick), sample.found, sample.volunteer))
}

// Puts a capture straight on a shelf, which is much quicker than an upload in a scene.
pub fn add_capture(edit shelf: State, url: Str, second: Int, bytes: Str?, handle: Str = "ann") {
  var content = sighting.absent
  if bytes is some(file) {
    digest = digest_of(file)
    if not shelf.files.has(digest) { shelf.files.insert(digest, attachments.fake_file(file)) }
    content = Content.file(digest)
  }

  capture = Capture {
    address: address.parse(url) else panic("it's valid"),
    address_as_given: url,
    sighting: Sighting { at: Moment.from_seconds(second), content, handle },
    uploader_id: handle,
    uploaded_at: Moment.epoch(),
  }

  shelf.captures.insert(capture_id(capture.address, capture.sighting), capture)
}
