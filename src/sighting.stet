// What one volunteer saw at an address.

// A file's SHA-256, in lower-case hex.
pub type Digest = Text where it.size == 64 and it.bytes.all(c => c is '0'..='9' | 'a'..='f')

// What an address held: nothing, or the file that has this digest.
pub type Content = absent | file(Digest)

// `at` is when it was fetched, and `volunteer` is the name of the member who fetched it. Nothing
// here says when it was uploaded, so nothing that's worked out from sightings can depend on that.
pub data Sighting { at: Moment, content: Content, volunteer: Text }

pub fn Content.digest(self) -> Digest? {
  match self {
    :absent => none
    :file(digest) => digest
  }
}
