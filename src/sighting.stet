// What one volunteer saw at an address.
import server/store

// A file's SHA-256, in lower-case hex.
pub type Digest = Text where it.size == 64 and it.bytes.all(c => c is '0'..='9' | 'a'..='f')

// What an address held: nothing, or a file. It isn't a variant, because it has to be sorted.
pub type Content { digest_or_empty: Text }
Content is Ordered
pub Content is store.Row

pub const absent = Content { digest_or_empty: "" }

pub fn Content.file(digest: Digest) -> Content { Content { digest_or_empty: digest } }

// Returns none if the address held nothing.
pub fn Content.digest(self) -> Str? {
  if @digest_or_empty.is_empty() { none } else { @digest_or_empty }
}

// `at` is when it was fetched, and `handle` is that of the volunteer who fetched it, which must
// never be shown (see handles.stet). Nothing here says when it was uploaded, or what they're called
// now, so nothing that's worked out from sightings can depend on those.
pub data Sighting { at: Moment, content: Content, handle: Text }
pub Sighting is store.Row { handle as "volunteer" }
Sighting is Ordered
