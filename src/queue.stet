// The queue of waiting entries is always sorted by place, which the search in `find_turn` depends
// on. Only a remake could upset that, by going to the front. So the Line claims both that the queue
// is sorted and that every book on the chain has an earlier place than those in it.
part of line

// Returns where an entry is in the queue. This is a binary search, since a whole mailing may be
// switched while it waits.
fn find_turn(waiting: Deque<Entry>, place: Place) -> Size {
  proved require is_sorted_by_place(waiting.into_list())

  waiting.size.partition_point(turn => waiting[turn].place.is_before(place))
}

spec fn is_sorted_by_place(entries: [Entry]) -> Bool {
  opaque
  every ahead in 0..entries.size {
    every behind in ahead + 1..entries.size {
      entries[ahead].place.is_before(entries[behind].place)
    }
  }
}

// Once the gauge has been cleared partway through a step, the first in the queue may be a remake.
spec fn is_ahead_of_queue(chain: [Book], waiting: [Entry]) -> Bool {
  opaque
  every book in chain {
    every turn, entry in waiting {
      book.entry.place.is_before(entry.place) or (turn == 0 and not chain[0].is_gathered())
    }
  }
}

spec fn is_before_all(started: Entry, waiting: [Entry]) -> Bool {
  opaque
  every entry in waiting { started.place.is_before(entry.place) }
}

// These three show that each part of a step keeps the queue sorted, and behind the chain.
proof fn remake_keeps_queue_sorted(chain: [Book], waiting: [Entry]) {
  require chain.size > 0 and chain[0].is_gathered()
  require chain.size == 1 or not chain[1].is_gathered()
  require is_sorted_by_place(waiting), is_ahead_of_queue(chain, waiting)
  claim is_sorted_by_place([chain[0].entry] + waiting)
  claim is_ahead_of_queue(chain[1..], [chain[0].entry] + waiting)
}

proof fn start_keeps_queue_sorted(chain: [Book], waiting: [Entry], rest: [Entry]) {
  require rest == waiting[min(1, waiting.size)..]
  require is_sorted_by_place(waiting), is_ahead_of_queue(chain, waiting)
  claim is_sorted_by_place(rest)
  claim every book in chain { is_before_all(book.entry, rest) }
  claim waiting.is_empty() or is_before_all(waiting[0], rest)
}

proof fn feeding_keeps_chain_ahead(unfed: [Book], fed: [Book], waiting: [Entry]) {
  require every book in unfed { is_before_all(book.entry, waiting) }
  require fed.size == unfed.size and every at, book in fed { book.entry == unfed[at].entry }
  claim is_ahead_of_queue(fed, waiting)
}
