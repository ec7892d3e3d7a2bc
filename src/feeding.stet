// The part of a step in which the feeders drop their sections.
part of line

// This can't be given the Line, whose claims don't hold while a new book has yet to reach a feeder.
fn feed_books(
  edit chain: List<Book>,
  edit faults: PendingFaults,
  feeders: [Feeder],
  bundles: [Bundle],
  edit events: List<Event>,
) {
  proved require every book in chain { not book.is_gathered() }
  proved require is_in_order(chain)
  proved require every book in chain { faults.fit(book.entry.place, book.entry.edition) }
  claim every feed: Feed {
    faults.next(feed) is none or (old faults).next(feed) is not none
  }

  claim (old events).is_prefix_of(events)
  claim every at in (old events).size..events.size {
    any position, book in chain {
      has_just_missed(book, (old chain)[position])
        and reports_miss(events[at], book, feeders, bundles)
    }
  }

  claim every at, book in chain {
    if has_just_missed(book, (old chain)[at]) {
      any event in events { reports_miss(event, book, feeders, bundles) }
    }
  }

  claim chain.size == (old chain).size
  claim steps_left(chain, faults.count, feeders.size + 1)
    <= steps_left(old chain, old faults.count, feeders.size + 1) - chain.size
  claim every at, book in chain { book.has_moved_on_from((old chain)[at]) }
  claim every number: Int {
    every slot: Int {
      chain.count(book => is_at(book.entry, number, slot))
        == (old chain).count(book => is_at(book.entry, number, slot))
    }
  }

  claim every feeder: Int {
    chain.count(book => book.entry.edition.draws_on(feeder))
      == (old chain).count(book => book.entry.edition.draws_on(feeder))
  }

  claim every feeder: Int {
    chain.sum(book => book.sections_from(feeder))
      == (old chain).sum(book => book.sections_from(feeder)) + just_dropped(chain, feeder)
  }

  claim every feeder: Int {
    just_dropped(chain, feeder) == about_to_drop(old chain, old faults, feeder)
  }

  claim if old faults.count == 0 {
    faults.count == 0 and every feeder: Int {
      chain.sum(book => book.sections_needed(feeder))
        == (old chain).sum(book => book.sections_needed(feeder)) - just_dropped(chain, feeder)
    }
  }

  for done, edit book in chain {
    // The prover finds this one too, but only after a long search.
    invariant every number: Int {
      chain[..done].sum(fed => fed.sections_from(number)) - just_dropped(chain[..done], number)
        == (old chain)[..done].sum(unfed => unfed.sections_from(number))
    }

    invariant every at in 0..done { chain[at].has_moved_on_from((old chain)[at]) }
    invariant steps_left(chain[..done], faults.count, feeders.size + 1)
      <= steps_left((old chain)[..done], old faults.count, feeders.size + 1) - done

    invariant if old faults.count == 0 {
      faults.count == 0 and every number: Int {
        chain[..done].sum(fed => fed.sections_needed(number)) + just_dropped(chain[..done], number)
          == (old chain)[..done].sum(unfed => unfed.sections_needed(number))
      }
    }

    invariant every at in 0..done {
      chain[at].sections_from((old chain)[at].layers.size)
        == (old faults).next_drop((old chain)[at])
    }

    invariant every feed: Feed {
      faults.next(feed) is none or (old faults).next(feed) is not none
    }

    invariant every feed: Feed {
      faults.next(feed) == (old faults).next(feed)
        or (done > 0 and feed.feeder >= (old chain)[done - 1].layers.size)
    }

    invariant every number: Int {
      just_dropped(chain[..done], number) == about_to_drop((old chain)[..done], old faults, number)
    }

    feeder = book.next_feeder()
    if faults.feed(edit book) == :miss {
      bundle = bundles[book.entry.place.bundle]
      events.push(:missed(book.entry.name, bundle.name, feeders[feeder].name))
    }
  }
}
