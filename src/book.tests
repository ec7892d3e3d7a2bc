import ./samples { north_entry }

fn gather(faults: [Fault?]) -> Book {
  var book = Book(north_entry("ann"))
  for fault in faults { _ = book.pass_feeder(fault) }
  book
}

test "a book gets its edition's sections, whatever the other feeders do" {
  book = gather([none, none, each(Fault.all), none])
  expect book.layers == [400, 200, 0, 200]
  expect book.finish() is :stitched(_)
}

test "after a detected miss, later feeders add nothing" {
  book = gather([none, :miss, none, :double])
  expect book.layers == [400, 0, 0, 0]
  expect book.finish() is :ejected(:incomplete)
}

test "a detected miss ejects a book even if its thickness is right" {
  book = gather([:double, :miss, none, none])
  expect book.thickness() == 800
  expect book.finish() is :ejected(:incomplete)
}

test "the gauge finds a silent miss" {
  book = gather([none, :silent_miss, none, none])
  expect book.layers == [400, 0, 0, 200]
  expect book.finish() is :ejected(:thin)
}

test "the gauge finds a double" {
  book = gather([none, :double, none, none])
  expect book.layers == [400, 400, 0, 200]
  expect book.finish() is :ejected(:thick)
}

test "a double and a silent miss don't cancel out" {
  expect gather([none, :double, none, :silent_miss]).layers == [400, 400, 0, 200]
  expect gather([none, :silent_miss, none, :double]).layers == [400, 0, 0, 200]
}

test "only a perfect book passes" (faults: [Fault?; 4]) {
  book = gather(faults)
  expect (book.finish() is :stitched(_)) == (book.layers == [400, 200, 0, 200])
}
