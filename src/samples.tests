// Sightings for tests. There are few times, contents and volunteers, so generated ones often tie.
import ./sighting { Content, Digest, Sighting }

pub type Found = nothing | a | b | c
pub type Volunteer = ann | bo | cy
pub type Second = Int where 0 <= it <= 9
pub data Sample { second: Second, found: Found, volunteer: Volunteer = :ann }

pub fn Found.content(self) -> Content {
  if self is :nothing { return sighting.absent }
  Content.file(Digest.of(@name.repeat(64)) else panic("a, b and c are hex digits"))
}

pub fn seen(second: Int, found: Found, volunteer: Volunteer = :ann) -> Sighting {
  Sighting { at: Moment.from_seconds(second), content: found.content(), volunteer: volunteer.name }
}

pub fn sightings_of(samples: [Sample]) -> List<Sighting> {
  samples.map(sample => seen(sample.second, sample.found, sample.volunteer))
}
