// test/largest.py and slow/crowds.py have crowds wait their turns on the built server.
import ./samples { add_capture }
import ./scenes { budget }

test "a read is costly if it may go through many captures, at its address or of its files" {
  // Each letter is a capture of that file, and `-` is an absence. More than three are many.
  (here, elsewhere, expected) = each(
    ("", "aaaa", false),
    ("aab", "cccc", false),
    ("---", "----", false),
    ("----", "", true),
    ("a", "aa", false),
    ("a", "aaa", true),
    ("ab", "ab", true),
  )

  var shelf = State {}
  for (url, letters) in [(budget, here), ("https://archive.gov.tw/", elsewhere)] {
    for at in 0..letters.size {
      add_capture(edit shelf, url, at, if letters[at] == '-' { none } else { letters[at..at + 1] })
    }
  }

  expect is_costly(shelf, address.parse(budget) else panic("it's valid"), max_cheap: 3) == expected
}
