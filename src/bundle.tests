import ./book { Book }
import ./samples { north_entry }

fn make(entry: Entry) -> Magazine {
  var book = Book(entry)
  while not book.is_gathered() { _ = book.pass_feeder(none) }
  :stitched(magazine) = book.finish() else panic("a book with no faults was ejected")
  magazine
}

test "a bundle closes with its last magazine, in whichever order they come" {
  entries: List<Entry> = [north_entry("ann", 0), north_entry("bob", 1)]
  var bundle = Bundle("leeds", entries)
  first = each(0, 1)
  expect not bundle.is_closed()
  bundle.stack(make(entries[first]))
  expect not bundle.is_closed()
  bundle.stack(make(entries[1 - first]))
  expect bundle.is_closed()
}
