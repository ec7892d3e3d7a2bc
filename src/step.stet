// One step of the chain, and what its events are proved to mean.
part of line

// Moves the chain on by one feeder, and returns what happened.
pub fn Line.step(edit self) -> List<Event> {
  proved require not @is_idle()
  proved require @can_supply_step()
  claim (old self).is_gauging_reported(result)
  claim @has_stacked_only_gauged_book(old self)
  claim @are_closures_reported(result, old @bundles)
  claim @has_advanced((old self).books_before_gauge(), (old self).next_to_start())
  claim is_start_reported(
    result,
    (old self).next_to_start(),
    (old self).is_about_to_eject(),
    @bundles,
  )
  claim @are_misses_reported(result, (old self).books_before_gauge())

  // Each section that's dropped is counted once, wherever its book goes.
  claim @has_tallied_only_gauged_book(old self)
  claim every feeder in 0..@feeders.size {
    @counted(feeder) == (old self).counted(feeder) + just_dropped(@chain, feeder)
  }

  // Each feeder drops what its hopper was checked for, and that comes out of the hopper.
  claim every feeder, hopper in old @hoppers {
    just_dropped(@chain, feeder) == (old self).next_draw(feeder)
      and @hoppers[feeder].has_given(just_dropped(@chain, feeder), hopper)
  }

  // With no fault pending, `needed` is just what will be dropped.
  claim if old @faults.count == 0 { @has_dropped_as_needed(old self) }
  claim if (old self).is_stocked() { @is_stocked() }

  // Each step brings the job's end closer, so a caller can't cause more of them than its job needs.
  claim 0 <= @most_steps_left() < (old self).most_steps_left()

  @steps += 1
  var events = @finish_leading_book()
  is_remake = events.first() is :ejected(_, _, _, _)
  @move_chain(is_remake, edit events)
  warnings = draw_from_hoppers(edit @hoppers, @chain, @feeders)
  prove @are_closures_reported(events, old @bundles)
  prove warnings.count(event => is_verdict(event)) == 0
  prove warnings.count(event => is_start(event)) == 0

  events + warnings
}

// Nothing happens in the steps of an idle line, so they only have to be counted.
pub fn Line.skip_steps(edit self, count: Size) {
  proved require @is_idle()

  @steps += count
}

// A book that has passed the last feeder is reported once, as stitched or ejected. No other is.
spec fn Line.is_gauging_reported(self, events: [Event]) -> Bool {
  events.count(event => is_verdict(event)) == Int(@book_at_gauge() is not none)
    and every event in events {
      if is_verdict(event) {
        @book_at_gauge() is some(book) and is_true_verdict(event, book, @bundles)
      }
    }
}

spec fn is_verdict(event: Event) -> Bool { event is :stitched(_, _, _) | :ejected(_, _, _, _) }

spec fn is_true_verdict(event: Event, book: Book, bundles: [Bundle]) -> Bool {
  tolerance = book.edition.tolerance
  match event {
    :stitched(entry, bundle, thickness) => {
      are_names_of(book.entry, entry, bundle, bundles)
        and thickness == book.layers.sum()
        and tolerance.low <= thickness <= tolerance.high
        and book.is_perfect()
    }
    :ejected(entry, bundle, thickness, defect) => {
      are_names_of(book.entry, entry, bundle, bundles)
        and thickness == book.layers.sum()
        and book.has_defect(defect)
        and not book.is_perfect()
        and book.layers != book.entry.edition.sections
    }
    else => false
  }
}

// A perfect book at the gauge is stacked in its own slot, and no other slot changes.
spec fn Line.has_stacked_only_gauged_book(self, earlier: Line) -> Bool {
  @bundles.size == earlier.bundles.size and every number, bundle in earlier.bundles {
    every slot, magazine in bundle.slots {
      (@bundles[number].slots.get(slot) != some(magazine))
        == (earlier.book_at_gauge() is some(book)
          and book.is_perfect()
          and is_at(book.entry, number, slot))
    }
  }
}

// A bundle is reported as closed exactly once, in the step that completes it, with its magazines.
spec fn Line.are_closures_reported(self, events: [Event], earlier: [Bundle]) -> Bool {
  (every number, bundle in @bundles {
    events.count(event => event is :closed(delivery) and delivery.name == bundle.name)
      == Int(bundle.is_closed() and earlier.get(number)?.is_closed() == false)
  })
    and every event in events {
      if event is :closed(delivery) {
        any bundle in @bundles { delivery.is_of(bundle) }
      }
    }
}

// The chain has these books, each one feeder further on, and then just the one that has started.
spec fn Line.has_advanced(self, books: [Book], starter: Entry?) -> Bool {
  @chain.size == books.size + Int(starter is not none)
    and @book_at_start()?.entry == starter
    and every at, book in books { @chain[at].has_moved_on_from(book) }
}

// An ejected book is remade at once, for the same entry. Otherwise the first in the queue starts.
spec fn Line.next_to_start(self) -> Entry? {
  if @is_about_to_eject() { @chain[0].entry } else { @waiting.first() }
}

// An entry that starts is reported once, as restarted if it's a remake and otherwise as started.
spec fn is_start_reported(
  events: [Event],
  starter: Entry?,
  is_remake: Bool,
  bundles: [Bundle],
) -> Bool {
  events.count(event => is_start(event)) == Int(starter is not none) and every event in events {
    if event is :started(entry, bundle) | :restarted(entry, bundle) {
      starter is some(next)
        and are_names_of(next, entry, bundle, bundles)
        and is_remake == (event is :restarted(_, _))
    }
  }
}

spec fn is_start(event: Event) -> Bool { event is :started(_, _) | :restarted(_, _) }

// A miss is reported just when a sensor detects it.
spec fn Line.are_misses_reported(self, events: [Event], earlier: [Book]) -> Bool {
  (every at, book in @chain {
    if has_just_missed(book, earlier.get(at)) {
      any event in events { reports_miss(event, book, @feeders, @bundles) }
    }
  })
    and every event in events {
      if event is :missed(_, _, _) {
        any at, book in @chain {
          has_just_missed(book, earlier.get(at)) and reports_miss(event, book, @feeders, @bundles)
        }
      }
    }
}

spec fn has_just_missed(book: Book, earlier: Book?) -> Bool {
  book.has_detected_miss and earlier?.has_detected_miss != true
}

// The event names the book and the feeder that it has just passed, which added nothing.
spec fn reports_miss(event: Event, book: Book, feeders: [Feeder], bundles: [Bundle]) -> Bool {
  event is :missed(entry, bundle, feeder)
    and are_names_of(book.entry, entry, bundle, bundles)
    and feeders.get(book.layers.size - 1)?.name == feeder
    and book.layers.last() == 0
}

// Each waiting entry takes one trip along the chain, and each pending fault can add one more.
spec fn Line.most_steps_left(self) -> Int {
  opaque
  steps_left(@chain, @faults.count + @waiting.size, @feeders.size + 1)
}

// Each book has the rest of its own trip to go, and a spoiled one's remake has a whole trip.
spec fn steps_left(chain: [Book], later_trips: Int, trip: Int) -> Int {
  later_trips * trip
    + chain.sum(book => trip - book.layers.size + if book.is_spoiled() { trip } else { 0 })
}

spec fn is_in_order(chain: [Book]) -> Bool {
  every ahead in 0..chain.size {
    every behind in ahead + 1..chain.size { chain[ahead].layers.size > chain[behind].layers.size }
  }
}

spec fn are_names_of(entry: Entry, name: Str, bundle: Str, bundles: [Bundle]) -> Bool {
  name == entry.name and bundles.get(entry.place.bundle)?.name == bundle
}

spec fn Line.book_at_start(self) -> Book? {
  if @chain.last() is some(book) and book.layers.size == 1 { book } else { none }
}

spec fn Line.book_at_gauge(self) -> Book? {
  if @chain.first() is some(book) and book.layers.size == @feeders.size { book } else { none }
}

spec fn Line.books_before_gauge(self) -> [Book] {
  if @book_at_gauge() is none { @chain } else { @chain[1..] }
}

spec fn Line.is_about_to_eject(self) -> Bool {
  @book_at_gauge() is some(book) and not book.is_perfect()
}

// Takes the leading book off the chain and gauges it, if it has passed the last feeder.
fn Line.finish_leading_book(edit self) -> List<Event> {
  claim (old self).is_gauging_reported(result)
  claim @has_stacked_only_gauged_book(old self)
  claim @are_closures_reported(result, old @bundles)
  claim every event in result { is_verdict(event) or event is :closed(_) }
  claim (result.first() is :ejected(_, _, _, _)) == (old self).is_about_to_eject()
  claim @chain == (old self).books_before_gauge() and @book_at_gauge() is none
  claim @waiting.first() == (old self).next_to_start()
  claim @most_steps_left()
    == (old self).most_steps_left() - Int((old self).book_at_gauge() is not none)
  claim @has_tallied_only_gauged_book(old self)
  claim every feeder in 0..@feeders.size { @counted(feeder) == (old self).counted(feeder) }
  claim every feeder in 0..@feeders.size { @needed(feeder) == (old self).needed(feeder) }
  claim every feeder in 0..@feeders.size { @next_draw(feeder) == (old self).next_draw(feeder) }

  if @chain.is_empty() or not @chain[0].is_gathered() { return [] }
  book = @chain.remove(0)
  entry = book.entry
  edit bundle = @bundles[entry.place.bundle]
  match book.finish() {
    :ejected(defect) => {
      // At most one book leaves in a step, and one can start, so a remake never has to wait.
      proof remake_keeps_order((old @chain), (old @waiting).into_list())
      @waiting.push_front(entry)
      prove @waiting.into_list() == [entry] + (old @waiting).into_list()
      add_wasted(edit @tallies, book)
      [:ejected(entry.name, bundle.name, book.thickness(), defect)]
    }
    :stitched(magazine) => {
      var events: List<Event> = [:stitched(entry.name, bundle.name, book.thickness())]
      bundle.stack(magazine)
      add_stitched(edit @tallies, book)
      if bundle.delivery() is some(delivery) { events.push(:closed(delivery)) }
      events
    }
  }
}

// Starts the first entry that's waiting, and takes every book past its next feeder.
fn Line.move_chain(edit self, is_remake: Bool, edit events: List<Event>) {
  proved require @book_at_gauge() is none
  proved require every event in events { is_verdict(event) or event is :closed(_) }
  claim identical(@bundles, old @bundles)
  claim (old events).is_prefix_of(events)
  claim every at in (old events).size..events.size {
    is_start(events[at]) or events[at] is :missed(_, _, _)
  }

  claim @has_advanced(old @chain, (old @waiting).first())
  claim is_start_reported(events, (old @waiting).first(), is_remake, @bundles)
  claim @are_misses_reported(events, old @chain)
  claim 0 <= @most_steps_left() <= (old self).most_steps_left() - @chain.size
  claim every feeder in 0..@feeders.size {
    @counted(feeder) == (old self).counted(feeder) + just_dropped(@chain, feeder)
  }

  claim every feeder in 0..@feeders.size {
    just_dropped(@chain, feeder) == (old self).next_draw(feeder)
  }

  claim if old @faults.count == 0 { @has_dropped_as_needed(old self) }

  if @waiting.pop_front() is some(entry) {
    bundle = @bundles[entry.place.bundle].name
    events.push(
      if is_remake { :restarted(entry.name, bundle) } else { :started(entry.name, bundle) }
    )
    @chain.push(Book(entry))
  }

  spec unfed = @chain
  prove @waiting.into_list() == (old @waiting).into_list()[min(1, (old @waiting).size)..]
  proof start_keeps_order(old @chain, (old @waiting).into_list(), @waiting.into_list())
  prove every book in unfed { is_before_all(book.entry, @waiting.into_list()) }
  feed_books(edit @chain, edit @faults, @feeders, @bundles, edit events)
  proof feeding_keeps_order(unfed, @chain, @waiting.into_list())
}

spec fn is_before_all(started: Entry, waiting: [Entry]) -> Bool {
  opaque
  every entry in waiting { started.place.is_before(entry.place) }
}

// These three show that each part of a step keeps the queue in order, and behind the chain.
proof fn remake_keeps_order(chain: [Book], waiting: [Entry]) {
  require chain.size > 0 and chain[0].is_gathered()
  require chain.size == 1 or not chain[1].is_gathered()
  require is_sorted_by_place(waiting), is_ahead_of_queue(chain, waiting)
  claim is_sorted_by_place([chain[0].entry] + waiting)
  claim is_ahead_of_queue(chain[1..], [chain[0].entry] + waiting)
}

proof fn start_keeps_order(chain: [Book], waiting: [Entry], rest: [Entry]) {
  require rest == waiting[min(1, waiting.size)..]
  require is_sorted_by_place(waiting), is_ahead_of_queue(chain, waiting)
  claim is_sorted_by_place(rest)
  claim every book in chain { is_before_all(book.entry, rest) }
  claim waiting.is_empty() or is_before_all(waiting[0], rest)
}

proof fn feeding_keeps_order(unfed: [Book], fed: [Book], waiting: [Entry]) {
  require every book in unfed { is_before_all(book.entry, waiting) }
  require fed.size == unfed.size and every at, book in fed { book.entry == unfed[at].entry }
  claim is_ahead_of_queue(fed, waiting)
}

// This can't be given the Line, whose claims don't hold while a new book has yet to reach a feeder.
fn feed_books(
  edit chain: List<Book>,
  edit faults: PendingFaults,
  feeders: [Feeder],
  bundles: [Bundle],
  edit events: List<Event>,
) {
  proved require every book in chain { not book.is_gathered() }
  proved require is_in_order(chain)
  proved require every book in chain { faults.fit(book.entry.place, book.entry.edition) }
  claim every feed: Feed {
    faults.next(feed) is none or (old faults).next(feed) is not none
  }

  claim (old events).is_prefix_of(events)
  claim every at in (old events).size..events.size {
    any position, book in chain {
      has_just_missed(book, (old chain)[position])
        and reports_miss(events[at], book, feeders, bundles)
    }
  }

  claim every at, book in chain {
    if has_just_missed(book, (old chain)[at]) {
      any event in events { reports_miss(event, book, feeders, bundles) }
    }
  }

  claim chain.size == (old chain).size
  claim steps_left(chain, faults.count, feeders.size + 1)
    <= steps_left(old chain, old faults.count, feeders.size + 1) - chain.size
  claim every at, book in chain { book.has_moved_on_from((old chain)[at]) }
  claim every number: Int {
    every slot: Int {
      chain.count(book => is_at(book.entry, number, slot))
        == (old chain).count(book => is_at(book.entry, number, slot))
    }
  }

  claim every feeder: Int {
    chain.count(book => book.entry.edition.draws_on(feeder))
      == (old chain).count(book => book.entry.edition.draws_on(feeder))
  }

  claim every feeder: Int {
    chain.sum(book => book.sections_from(feeder))
      == (old chain).sum(book => book.sections_from(feeder)) + just_dropped(chain, feeder)
  }

  claim every feeder: Int {
    just_dropped(chain, feeder) == about_to_drop(old chain, old faults, feeder)
  }

  claim if old faults.count == 0 {
    faults.count == 0 and every feeder: Int {
      chain.sum(book => book.sections_needed(feeder))
        == (old chain).sum(book => book.sections_needed(feeder)) - just_dropped(chain, feeder)
    }
  }

  for done, edit book in chain {
    // The prover finds this one too, but only after a long search.
    invariant every number: Int {
      chain[..done].sum(fed => fed.sections_from(number)) - just_dropped(chain[..done], number)
        == (old chain)[..done].sum(unfed => unfed.sections_from(number))
    }

    invariant every at in 0..done { chain[at].has_moved_on_from((old chain)[at]) }
    invariant steps_left(chain[..done], faults.count, feeders.size + 1)
      <= steps_left((old chain)[..done], old faults.count, feeders.size + 1) - done

    invariant if old faults.count == 0 {
      faults.count == 0 and every number: Int {
        chain[..done].sum(fed => fed.sections_needed(number)) + just_dropped(chain[..done], number)
          == (old chain)[..done].sum(unfed => unfed.sections_needed(number))
      }
    }

    invariant every at in 0..done {
      chain[at].sections_from((old chain)[at].layers.size)
        == (old faults).next_drop((old chain)[at])
    }

    invariant every feed: Feed {
      faults.next(feed) is none or (old faults).next(feed) is not none
    }

    invariant every feed: Feed {
      faults.next(feed) == (old faults).next(feed)
        or (done > 0 and feed.feeder >= (old chain)[done - 1].layers.size)
    }

    invariant every number: Int {
      just_dropped(chain[..done], number) == about_to_drop((old chain)[..done], old faults, number)
    }

    feeder = book.next_feeder()
    if faults.feed(edit book) == :miss {
      bundle = bundles[book.entry.place.bundle]
      events.push(:missed(book.entry.name, bundle.name, feeders[feeder].name))
    }
  }
}
