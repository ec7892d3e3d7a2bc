// The faults that a caller has asked for, and that haven't happened yet.
import ./book { Book, Fault, Place }
import ./recipe { Edition }
import ./refusal { check_quota }

// One feeder's turn at one entry's copy.
pub data Feed { place: Place, feeder: Size }

pub type PendingFaults { queues: Map<Feed, Deque<Fault>> = Map(), pub readonly count: Int = 0 }
  claim @count == @queues.values().sum(queue => queue.size)
  claim every _, queue in @queues { not queue.is_empty() }

pub fn PendingFaults.new() -> PendingFaults { PendingFaults {} }

pub fn PendingFaults.add(edit self, feed: Feed, fault: Fault) {
  check_quota(:fault, @count + 1)
  @queues.get_or_insert(feed, Deque()).push_back(fault)
  @count += 1
}

// Takes a book past its next feeder, and returns the fault that happened there, if any.
pub fn PendingFaults.feed(edit self, edit book: Book) -> Fault? {
  proved require not book.is_gathered()
  proved require @fit(book.entry.place, book.entry.edition)

  // A book is only spoiled by a fault that was asked for, which is then used up.
  claim @count == old @count - if result is none { 0 } else { 1 }
  claim book.is_spoiled() == ((old book).is_spoiled() or result is not none)
  claim if result is some(happened) {
    asked = Feed { place: book.entry.place, feeder: (old book).next_feeder() }
    (old @queues).get(asked) is some(queue) and queue.first() == happened
  }

  // A sensor detects a miss, and nothing else.
  claim book.has_detected_miss() == ((old book).has_detected_miss() or result == :miss)

  // The feeder drops what was foreseen, and no other feeder's faults change.
  claim book.sections_from((old book).next_feeder()) == (old self).next_drop(old book)
  claim every other: Feed {
    other.feeder == (old book).next_feeder() or @next(other) == (old self).next(other)
  }

  // No fault is added.
  claim every other: Feed { @next(other) is none or (old self).next(other) is not none }

  // With no fault pending, the book needs just that much less.
  claim if old @count == 0 {
    @count == 0 and every feeder: Int {
      (old book).sections_needed(feeder) - book.sections_needed(feeder)
        == if book.next_feeder() == feeder + 1 { book.sections_from(feeder) } else { 0 }
    }
  }

  feed = Feed { place: book.entry.place, feeder: book.next_feeder() }
  fault = @next(feed)
  if not book.pass_feeder(fault) { return none }
  @remove_next(feed)
  fault
}

// How many sections `feed` would add to the book.
pub fn PendingFaults.next_drop(self, book: Book) -> Int {
  claim if @count == 0 { result == book.next_drop(none) }

  book.next_drop(@next(Feed { place: book.entry.place, feeder: book.next_feeder() }))
}

// Returns whether a fault is waiting for the book at a feeder that it has yet to pass.
pub fn PendingFaults.will_spoil(self, book: Book) -> Bool {
  any feeder in book.next_feeder()..book.entry.edition.sections.size {
    @queues.has(Feed { place: book.entry.place, feeder })
  }
}

// Returns the first feeder at which an entry has a fault pending, of those that an edition leaves
// out.
pub fn PendingFaults.first_outside(self, place: Place, edition: Edition) -> Size? {
  claim (result is none) == @fit(place, edition)

  for feeder in 0..edition.sections.size {
    if not edition.draws_on(feeder) and @queues.has(Feed { place, feeder }) { return feeder }
  }

  none
}

// The edition uses every feeder at which the entry has a fault pending.
pub spec fn PendingFaults.fit(self, place: Place, edition: Edition) -> Bool {
  every feeder in 0..edition.sections.size {
    edition.draws_on(feeder) or @next(Feed { place, feeder }) is none
  }
}

pub fn PendingFaults.next(self, feed: Feed) -> Fault? { (try @queues.get(feed)).first() }

fn PendingFaults.remove_next(edit self, feed: Feed) {
  proved require @queues.has(feed)

  @queues[feed].pop_front()
  if @queues[feed].is_empty() { @queues.swap_remove(feed) }
  @count -= 1
}
