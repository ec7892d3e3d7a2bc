// The part of a step in which the feeders drop their sections.
part of line

// Takes every book past its next feeder. This can't be given the Line, whose claims don't hold
// while a new book has yet to reach a feeder, so it has to claim all that the Line's rules need.
fn feed_books(
  edit chain: List<Book>,
  edit faults: PendingFaults,
  feeders: [Feeder],
  bundles: [Bundle],
  edit events: List<Event>,
) {
  proved require every book in chain { not book.is_gathered() }
  proved require is_leader_first(chain)
  proved require every book in chain { faults.fit(book.entry.place, book.entry.edition) }

  // Each book moves on by one feeder, which adds nothing after a detected miss.
  claim chain.size == (old chain).size
  claim every at, book in chain { book.has_moved_on_from((old chain)[at]) }

  // No copy is forgotten or made twice, and the tallies of what was ordered stay true.
  claim every number: Int {
    every slot: Int {
      chain.count(book => is_at(book.entry, number, slot))
        == (old chain).count(book => is_at(book.entry, number, slot))
    }
  }

  claim every feeder: Int {
    chain.count(book => book.entry.edition.draws_on(feeder))
      == (old chain).count(book => book.entry.edition.draws_on(feeder))
  }

  // Each event that's added is for a miss that was just detected, and each such miss has one.
  claim (old events).is_prefix_of(events)
  claim every at in (old events).size..events.size {
    any position, book in chain {
      has_just_missed(book, (old chain)[position])
        and reports_miss(events[at], book, feeders, bundles)
    }
  }

  claim every at, book in chain {
    if has_just_missed(book, (old chain)[at]) {
      any event in events { reports_miss(event, book, feeders, bundles) }
    }
  }

  // So no start is reported twice. This follows from those, but `move_chain`'s proof misses it.
  claim events.count(event => is_start(event)) == (old events).count(event => is_start(event))

  // The job's end comes closer, and no fault is added.
  claim steps_left(chain, faults.count, feeders.size + 1)
    <= steps_left(old chain, old faults.count, feeders.size + 1) - chain.size
  claim adds_no_fault(faults, old faults)

  // The rules for hoppers.
  claim are_drops_counted(chain, old chain)
  claim are_drops_foreseen(chain, old chain, old faults)
  claim if old faults.count == 0 { faults.count == 0 and are_drops_needed(chain, old chain) }

  for done, edit book in chain {
    // These are the claims above, for the books that have been fed so far.
    invariant every at in 0..done { chain[at].has_moved_on_from((old chain)[at]) }
    invariant steps_left(chain[..done], faults.count, feeders.size + 1)
      <= steps_left((old chain)[..done], old faults.count, feeders.size + 1) - done
    invariant adds_no_fault(faults, old faults)
    invariant are_drops_counted(chain[..done], (old chain)[..done])
    invariant are_drops_foreseen(chain[..done], (old chain)[..done], old faults)
    invariant if old faults.count == 0 {
      faults.count == 0 and are_drops_needed(chain[..done], (old chain)[..done])
    }

    // Each drop could be foreseen because no book uses up a fault at a feeder behind its own.
    invariant every feed: Feed {
      faults.next(feed) == (old faults).next(feed)
        or (done > 0 and feed.feeder >= (old chain)[done - 1].next_feeder())
    }

    invariant every at in 0..done {
      chain[at].sections_from((old chain)[at].next_feeder())
        == (old faults).next_drop((old chain)[at])
    }

    feeder = book.next_feeder()
    if faults.feed(edit book) == :miss {
      bundle = bundles[book.entry.place.bundle]
      events.push(:missed(book.entry.name, bundle.name, feeders[feeder].name))
    }
  }
}

// A fault is only pending where one was before, and so still at a feeder that its edition uses.
spec fn adds_no_fault(faults: PendingFaults, earlier: PendingFaults) -> Bool {
  every feed: Feed { faults.next(feed) is none or earlier.next(feed) is not none }
}

// Every section that was dropped is now counted on the chain, once.
spec fn are_drops_counted(fed: [Book], unfed: [Book]) -> Bool {
  every feeder: Int {
    fed.sum(book => book.sections_from(feeder))
      == unfed.sum(book => book.sections_from(feeder)) + just_dropped(fed, feeder)
  }
}

// Each feeder dropped just what its hopper was checked for.
spec fn are_drops_foreseen(fed: [Book], unfed: [Book], faults: PendingFaults) -> Bool {
  every feeder: Int {
    just_dropped(fed, feeder) == about_to_drop(unfed, faults, feeder)
  }
}

// The books need less from each feeder, by just what it dropped.
spec fn are_drops_needed(fed: [Book], unfed: [Book]) -> Bool {
  every feeder: Int {
    fed.sum(book => book.sections_needed(feeder))
      == unfed.sum(book => book.sections_needed(feeder)) - just_dropped(fed, feeder)
  }
}
