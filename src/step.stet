// One step of the chain, and what its events are proved to mean.
part of line

// Moves the chain on by one feeder, and returns what happened.
pub fn Line.step(edit self) -> List<Event> {
  // A book that has passed the last feeder is reported once, as stitched or ejected.
  claim result.count(event => is_verdict(event))
    == if (old self).book_at_gauge() is none { 0 } else { 1 }
  claim every event in result {
    if is_verdict(event) { (old self).is_true_verdict(event) }
  }

  // The book that's reported as stitched is stacked in its own slot, and no other slot changes.
  claim @bundles.size == (old @bundles).size
  claim every number, bundle in old @bundles {
    every slot, magazine in bundle.slots {
      (@bundles[number].slots[slot] != magazine) == (old self).is_about_to_fill(number, slot)
    }
  }

  // A bundle is reported as closed exactly once, in the step that completes it.
  claim every number, bundle in @bundles {
    result.count(event => closes(event, bundle.name))
      == if bundle.is_closed() and not (old @bundles)[number].is_closed() { 1 } else { 0 }
  }

  // The report has the magazines that are in that bundle.
  claim every event in result {
    if event is :closed(delivery) {
      any bundle in @bundles { bundle.is_closed() and delivery.is_of(bundle) }
    }
  }

  // Every other book moves on by one feeder, which adds nothing to it after a detected miss.
  claim every at, book in (old self).books_before_gauge() {
    @chain.get(at) is some(now) and now.has_moved_on_from(book)
  }

  // An ejected book is remade at once, for the same entry. Otherwise the next entry starts.
  claim @book_at_start()?.entry == (old self).next_to_start()

  // A book that starts is reported once, and as restarted just if it's a remake.
  claim result.count(event => is_start(event)) == if @book_at_start() is none { 0 } else { 1 }
  claim every event in result {
    if is_start(event) { (old self).is_true_start(event) }
  }

  // A miss is reported just when a sensor detects it, and names a feeder that added nothing.
  claim every event in result {
    if event is :missed(_, _, _) {
      any book in @chain {
        has_just_missed(book, old @chain) and reports_miss(event, book, @feeders, @bundles)
      }
    }
  }

  claim every book in @chain {
    if has_just_missed(book, old @chain) {
      any event in result { reports_miss(event, book, @feeders, @bundles) }
    }
  }

  @steps += 1
  var events = @finish_leading_book()
  is_remake = events.first() is :ejected(_, _, _, _)
  @move_chain(is_remake, edit events)
  events
}

spec fn Line.book_at_gauge(self) -> Book? {
  if @chain.first() is some(book) and book.layers.size == @feeders.size { book } else { none }
}

spec fn Line.books_before_gauge(self) -> [Book] {
  if @book_at_gauge() is none { @chain } else { @chain[1..] }
}

spec fn Line.book_at_start(self) -> Book? {
  if @chain.last() is some(book) and book.layers.size == 1 { book } else { none }
}

spec fn Line.is_about_to_eject(self) -> Bool {
  @book_at_gauge() is some(book) and not book.is_perfect()
}

spec fn Line.next_to_start(self) -> Entry? {
  if @is_about_to_eject() { @chain[0].entry } else { @waiting.first() }
}

spec fn is_start(event: Event) -> Bool { event is :started(_, _) | :restarted(_, _) }

spec fn Line.is_true_start(self, event: Event) -> Bool {
  next = @next_to_start() else return false
  match event {
    :started(entry, bundle) => @is_named(next, entry, bundle) and not @is_about_to_eject()
    :restarted(entry, bundle) => @is_named(next, entry, bundle) and @is_about_to_eject()
    else => false
  }
}

spec fn is_verdict(event: Event) -> Bool { event is :stitched(_, _, _) | :ejected(_, _, _, _) }

spec fn closes(event: Event, bundle: Str) -> Bool {
  event is :closed(delivery) and delivery.name == bundle
}

// The book has a detected miss, which it didn't have at the feeder before.
spec fn has_just_missed(book: Book, earlier: [Book]) -> Bool {
  book.has_detected_miss
    and not earlier.any(was => was.layers.size == book.layers.size - 1 and was.has_detected_miss)
}

spec fn reports_miss(event: Event, book: Book, feeders: [Feeder], bundles: [Bundle]) -> Bool {
  event is :missed(entry, bundle, feeder)
    and entry == book.entry.name
    and bundles.get(book.entry.place.bundle)?.name == bundle
    and feeders.get(book.layers.size - 1)?.name == feeder
    and book.layers.last() == 0
}

// The names are those of the entry and its bundle.
spec fn Line.is_named(self, entry: Entry, name: Str, bundle: Str) -> Bool {
  name == entry.name and @bundles.get(entry.place.bundle)?.name == bundle
}

// The event gives the name, the bundle and the thickness of the book at the gauge, and its true
// fate.
spec fn Line.is_true_verdict(self, event: Event) -> Bool {
  book = @book_at_gauge() else return false
  tolerance = book.entry.edition.tolerance
  match event {
    :stitched(entry, bundle, thickness) => {
      @is_named(book.entry, entry, bundle)
        and thickness == book.layers.sum()
        and tolerance.low <= thickness <= tolerance.high
        and book.is_perfect()
    }
    :ejected(entry, bundle, thickness, defect) => {
      @is_named(book.entry, entry, bundle)
        and thickness == book.layers.sum()
        and book.has_defect(defect)
        and not book.is_perfect()
    }
    else => false
  }
}

// The book at the gauge is a perfect one, for that slot of that bundle.
spec fn Line.is_about_to_fill(self, bundle: Int, slot: Int) -> Bool {
  @book_at_gauge() is some(book) and book.is_perfect() and is_at(book.entry, bundle, slot)
}

// Takes the leading book off the chain and gauges it, if it has passed the last feeder.
fn Line.finish_leading_book(edit self) -> List<Event> {
  claim @chain == (old self).books_before_gauge()
    and every book in @chain { not book.is_gathered() }
  claim @waiting.first() == (old self).next_to_start()
  claim every event in result { not is_start(event) }

  if @chain.is_empty() or not @chain[0].is_gathered() { return [] }
  book = @chain.remove(0)
  entry = book.entry
  edit bundle = @bundles[entry.place.bundle]
  match book.finish() {
    :ejected(defect) => {
      // At most one book leaves in a step, and one can start, so a remake never has to wait.
      @waiting.push_front(entry)
      [:ejected(entry.name, bundle.name, book.thickness(), defect)]
    }
    :stitched(magazine) => {
      var events: List<Event> = [:stitched(entry.name, bundle.name, book.thickness())]
      bundle.stack(magazine)
      if bundle.delivery() is some(delivery) { events.push(:closed(delivery)) }
      events
    }
  }
}

// Starts the first entry that's waiting, and takes every book past its next feeder.
fn Line.move_chain(edit self, is_remake: Bool, edit events: List<Event>) {
  proved require every book in @chain { not book.is_gathered() }
  claim identical(@bundles, old @bundles)
  claim @book_at_start()?.entry == (old @waiting).first()
  claim events.count(event => is_start(event))
    == (old events).count(event => is_start(event)) + if @book_at_start() is none { 0 } else { 1 }
  claim (old events).is_prefix_of(events)
  claim every at in (old events).size..events.size {
    events[at] is :started(_, _) | :restarted(_, _) | :missed(_, _, _)
  }

  if @waiting.pop_front() is some(entry) {
    bundle = @bundles[entry.place.bundle].name
    events.push(
      if is_remake { :restarted(entry.name, bundle) } else { :started(entry.name, bundle) }
    )
    @chain.push(Book(entry))
  }

  feed_books(edit @chain, edit @faults, @feeders, @bundles, edit events)
}

// This can't be given the Line, whose claims don't hold while a new book has yet to reach a feeder.
fn feed_books(
  edit chain: List<Book>,
  edit faults: PendingFaults,
  feeders: [Feeder],
  bundles: [Bundle],
  edit events: List<Event>,
) {
  proved require every book in chain { not book.is_gathered() }
  claim (old events).is_prefix_of(events)
  claim every at in (old events).size..events.size {
    any position, book in chain {
      book.has_detected_miss
        and not (old chain)[position].has_detected_miss
        and reports_miss(events[at], book, feeders, bundles)
    }
  }

  claim every at, book in chain {
    if book.has_detected_miss and not (old chain)[at].has_detected_miss {
      any event in events { reports_miss(event, book, feeders, bundles) }
    }
  }

  claim chain.size == (old chain).size
  claim every at, book in chain { book.has_moved_on_from((old chain)[at]) }
  claim every number: Int {
    every slot: Int {
      chain.count(book => is_at(book.entry, number, slot))
        == (old chain).count(book => is_at(book.entry, number, slot))
    }
  }

  for edit book in chain {
    feeder = book.next_feeder()
    if faults.feed(edit book) == :miss {
      bundle = bundles[book.entry.place.bundle]
      events.push(:missed(book.entry.name, bundle.name, feeders[feeder].name))
    }
  }
}
