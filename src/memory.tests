// A read that runs out of memory gets 507, and so does every later one, since captures are never
// removed. These tests take a few thousand captures at most, and scale the read's limit to match.
import json
import tasks
import ./address
import ./samples { add_capture }
import ./scenes { budget }
import ./state { State }
import ./turns
import ./views { PeriodPage }

// Returns the first page of the budget's history, or fails the test if that takes too much memory.
fn read_within(memory: Int, shelf: State) -> PeriodPage {
  tasks.isolated(limits: tasks.Limits { memory }, () => {
    history = views.history_of(shelf, address.parse(budget) else panic("it's valid"))
    views.page_of(shelf, history, 0, history.periods.size, none, 50)
  })
}

// These differ only in their last bytes.
fn longest_address(number: Int) -> Text { "https://a.tw/" + "{number}".pad_start(2_035, 'a') }

test "a history can be read after its old file turns up at very many long addresses" {
  var shelf = State {}
  add_capture(edit shelf, budget, 0, "old")
  add_capture(edit shelf, budget, 1, "new")
  for i in 0..1_000 {
    add_capture(edit shelf, longest_address(i), 2 + i, "old", "eve")
  }

  expect json.encode(read_within((256 << 20) / 100, shelf).periods)
    .contains(`"moved_to_count":1000`)
}

// The first 20 moves are in the reply, and take 40 KB for each period.
test "a capture at another address costs a read under 200 bytes, however they're spread" {
  (addresses, seconds, absences) = (each(1, 30, 3_000), each(1, 3_000), each(1, 3))
  var shelf = State {}
  for turn in 0..absences {
    add_capture(edit shelf, budget, turn * 10_000, "old")
    add_capture(edit shelf, budget, turn * 10_000 + 1, "new")
  }

  for i in 0..3_000 {
    second = i % absences * 10_000 + 2 + i % seconds
    add_capture(edit shelf, longest_address(i % addresses), second, "old", "eve{i}")
  }

  expect read_within(3_000 * 200 + absences * 100_000, shelf).periods.size == 2 * absences
}

test "a read has room for a million captures of its address, however they fall into periods" {
  (files, seconds) = (each(1, 2, 1_000), each(1, 30, 1_000))
  var shelf = State {}
  for i in 0..1_000 {
    longest_name = "{i}".pad_end(64, 'a')
    add_capture(edit shelf, budget, i % seconds, "{i % files}", longest_name)
  }

  expect not read_within(turns.max_read_memory / 1_000, shelf).periods.is_empty()
}
