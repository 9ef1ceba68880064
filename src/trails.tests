import random
import ./address as addresses
import ./samples { add_capture, second_of }
import ./views

test "a trail gives the moves that a history shows" (seed: u64) {
  var rng = random.new(seed), shelf = State {}, trails = Trails.new()
  urls = List.filled_by(6, i => "https://a.tw/{i}")
  files: List<Text?> = [none, "", "a", "a", "b"]
  for i in 0..rng.below(50) {
    second = second_of(rng.below(10)) + 1_000 * rng.below(3)
    add_capture(
      edit shelf,
      urls[rng.below(urls.size)],
      second,
      files[rng.below(files.size)],
      "v{i}",
    )
  }

  for url in urls {
    address = addresses.parse(url) else panic("it's valid")
    history = views.history_of(shelf, address)
    for index, period in history.periods {
      for content in period.contents {
        limit = rng.below(5)
        shown = moves.destinations(shelf, history.periods, history.sightings, index, content, limit)
        expect trails.destinations(shelf, history, index, content, limit) == shown
      }
    }
  }
}
