// Has costly reads wait their turn, so that the others don't queue behind them.
import error
import server/http { Request }
import server/slots
import ./address { Address }
import ./prefixes { Prefix }
import ./state { database, State }

// A read holds about 1 KB for each capture of its address, and only a few long ones run at once.
pub const max_read_memory = 2 << 30

// A read that ends just as it reaches `cpu` may get 500, so that's set beyond the 30 s that any
// request may take. It's the lines below that keep long reads from crowding out the rest.
pub const long_reads = http.Options { cpu: 60s, memory: max_read_memory }

// It takes a few milliseconds to go through this many captures.
const max_cheap_captures = 5_000

// An address with hundreds of parameters takes far longer to compare with a prefix.
const max_cheap_to_search = 500

const max_wait = 20s

// `histories` is for reads about one address, and `searches` for those that go through many, as
// `/changes` and `/addresses` may. Each has turns of its own, so a crowd in one doesn't shut out
// the other. Together they leave one of four cores for uploads and short reads.
table Line  | max_running: Int {
  histories | 2
  searches  | 1
}

// A read that waits still holds one of the server's places for requests.
const line_limit = slots.Limit { name: "costly reads", max_per_key: 100 }

// Reads the State for an answer from `address`'s history. Fails with 503 if it can't get a turn.
pub fn read_history<T: Copy + Owned>(
  request: Request,
  address: Address,
  answer: pure fn(State) -> T,
) -> T {
  if not database.read(request, state => is_costly(state, address)) {
    return database.read(request, answer)
  }

  read_in_turn(request, :histories, answer)
}

// The same for a list of changes, which may go through every capture on the shelf.
pub fn read_changes<T: Copy + Owned>(request: Request, answer: pure fn(State) -> T) -> T {
  read_in_turn(request, :searches, answer)
}

// The same for a page of addresses. A prefix with a query may pass over very many to fill it, as a
// list of changes does, and then it waits with those.
pub fn read_addresses<T: Copy + Owned>(
  request: Request,
  prefix: Prefix,
  answer: pure fn(State) -> T,
) -> T {
  if prefix.has_query() and database.read(request, state => has_many_under(state, prefix.start)) {
    return read_in_turn(request, :searches, answer)
  }

  database.read(request, answer)
}

fn has_many_under(state: State, start: Str) -> Bool {
  state.captures.all_by(it => it.address).with_prefix(start).count() > max_cheap_to_search
}

fn read_in_turn<T: Copy + Owned>(request: Request, line: Line, answer: pure fn(State) -> T) -> T {
  slots.try_run(line_limit, line.name, () => {
    slots.run_when_free(
      line.name,
      () => line.max_running,
      max_wait,
      () => database.read(request, answer),
    ) else fail busy()
  }) else fail busy()
}

fn busy() -> error.Error {
  error.unavailable("too many long histories are being read", code: "busy")
}

// A read goes through the address's captures, and looks for moves among those of its files.
fn is_costly(state: State, address: Address, max_cheap: Size = max_cheap_captures) -> Bool {
  if state.captures.all_by(it => it.address).under(address.url).count() > max_cheap { return true }

  var digests = Set<Text>(), of_its_files = 0
  for row in state.captures.all_by(it => it.address).under(address.url) {
    if row.value().sighting.content.digest() is some(digest) and digests.add(digest) {
      of_its_files += state.captures.all_by(it => it.file).under(digest).count()
    }
  }

  of_its_files > max_cheap
}
