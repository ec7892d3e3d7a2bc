// What a step is proved to do to the books, and the bound on steps that shows that a job ends.
// None of this runs.
part of line

spec fn Line.book_at_start(self) -> Book? {
  if @chain.last() is some(book) and book.next_feeder() == 1 { book } else { none }
}

spec fn Line.book_at_gauge(self) -> Book? {
  if @chain.first() is some(book) and book.next_feeder() == @feeders.size { book } else { none }
}

spec fn Line.books_before_gauge(self) -> [Book] {
  if @book_at_gauge() is none { @chain } else { @chain[1..] }
}

spec fn Line.is_about_to_eject(self) -> Bool {
  @book_at_gauge() is some(book) and not book.is_perfect()
}

// An ejected book is remade at once, for the same entry. Otherwise the first in the queue starts.
spec fn Line.next_to_start(self) -> Entry? {
  if @is_about_to_eject() { @chain[0].entry } else { @waiting.first() }
}

// The chain has these books, each one feeder further on, and then just the one that has started.
spec fn Line.has_advanced(self, books: [Book], starter: Entry?) -> Bool {
  @chain.size == books.size + Int(starter is not none)
    and @book_at_start()?.entry == starter
    and every at, book in books { @chain[at].has_moved_on_from(book) }
}

// A perfect book at the gauge is stacked in its own slot, and no other slot changes.
spec fn Line.has_stacked_only_gauged_book(self, earlier: Line) -> Bool {
  @bundles.size == earlier.bundles.size and every number, bundle in earlier.bundles {
    every slot, magazine in bundle.slots {
      (@bundles[number].slots.get(slot) != some(magazine))
        == (earlier.book_at_gauge() is some(book)
          and book.is_perfect()
          and is_at(book.entry, number, slot))
    }
  }
}

// Each book is further on than all those that come after it in the list.
spec fn is_leader_first(chain: [Book]) -> Bool {
  every ahead in 0..chain.size {
    every behind in ahead + 1..chain.size {
      chain[ahead].next_feeder() > chain[behind].next_feeder()
    }
  }
}

// Each waiting entry takes one trip along the chain, and each pending fault can add one more.
spec fn Line.most_steps_left(self) -> Int {
  opaque
  steps_left(@chain, @faults.count + @waiting.size, @feeders.size + 1)
}

// Each book has the rest of its own trip to go, and a spoiled one's remake has a whole trip.
spec fn steps_left(chain: [Book], later_trips: Int, trip: Int) -> Int {
  later_trips * trip
    + chain.sum(book => trip - book.next_feeder() + if book.is_spoiled() { trip } else { 0 })
}
