// Switching an entry to another edition.
part of line

pub fn Line.switch(edit self, entry_name: Str, edition_name: Str) {
  claim succeeds
    == ((old @places).get(entry_name) is some(asked)
      and (old @editions).get(edition_name) is some(wanted)
      and (old self).is_in_time(asked, wanted)
      and (old @faults).fit(asked, wanted))
  claim if fails { identical(self, old self) }
  claim if succeeds { @has_switched_only(@places[entry_name], old self) }

  // The entry is now ordered in that edition, unless its magazine already has just those sections.
  claim if succeeds {
    at = @places[entry_name]
    match @bundles[at.bundle].slots[at.slot] {
      none => @bundles[at.bundle].entries[at.slot].edition == @editions[edition_name]
      some(magazine) => magazine.entry.edition.sections == @editions[edition_name].sections
    }
  }

  place = @places.get(entry_name) else fail Refusal.unknown(:entry, entry_name)
  edition = @editions.get(edition_name) else fail Refusal.unknown(:edition, edition_name)
  if not @can_switch(place, edition) { fail Refusal.too_late(entry_name) }
  if @faults.first_outside(place, edition) is some(feeder) {
    fail Refusal.not_in_edition(@feeders[feeder].name)
  }

  // A copy that has been stitched already has just the new edition's sections.
  if @bundles[place.bundle].slots[place.slot] is none { @change_edition(place, edition) }
}

// The bundle is open, and a good copy has just the edition's sections as far as it has come. A
// spoiled one isn't on its way to having them all.
spec fn Line.is_in_time(self, place: Place, edition: Edition) -> Bool {
  @bundles.get(place.bundle) is some(bundle)
    and not bundle.is_closed()
    and (if bundle.slots.get(place.slot) is some(some(magazine)) {
      magazine.entry.edition.sections == edition.sections
    } else {
      true
    })
    and every book in @chain {
      if book.entry.place == place {
        book.gauged_by.sections.size == edition.sections.size and book.can_switch(edition)
      }
    }
}

// No other entry's edition has changed, and nor has any turn, copy, magazine, fault or hopper.
spec fn Line.has_switched_only(self, place: Place, earlier: Line) -> Bool {
  identical(self, Line {
    ..earlier,
    tallies: @tallies,
    bundles: @bundles,
    waiting: @waiting,
    chain: @chain,
  })
    and @bundles.size == earlier.bundles.size
    and (every number, bundle in earlier.bundles {
      @bundles[number].slots == bundle.slots and every slot, entry in bundle.entries {
        entry.place == place or @bundles[number].entries.get(slot) == entry
      }
    })
    and @waiting.size == earlier.waiting.size
    and (every turn, entry in earlier.waiting { @waiting[turn].is_for_same_reader(entry) })
    and @chain.size == earlier.chain.size
    and every at, book in earlier.chain {
      @chain[at].entry.is_for_same_reader(book.entry)
        and @chain[at].has_same_pages(book)
        and (book.entry.place == place or @chain[at] == book)
    }
}

// It's too late if a copy would have to be delivered in the wrong edition, or a good one ejected.
fn Line.can_switch(self, place: Place, edition: Edition) -> Bool {
  proved require edition.sections.size == @feeders.size
  claim result == @is_in_time(place, edition)

  bundle = @bundles[place.bundle]
  if bundle.slots[place.slot] is some(magazine) {
    return not bundle.is_closed() and magazine.entry.edition.sections == edition.sections
  }

  @chain.all(book => book.entry.place != place or book.can_switch(edition))
}

// Changes an entry on its bundle's list, and also on the chain or in the queue.
fn Line.change_edition(edit self, place: Place, edition: Frozen<Edition>) {
  proved require @bundles.get(place.bundle) is some(bundle)
    and bundle.slots.get(place.slot) is some(none)
  proved require edition.is_for(@feeders) and @is_in_time(place, edition)
  proved require @faults.fit(place, edition)
  claim @bundles[place.bundle].entries[place.slot].edition == edition
  claim @has_switched_only(place, old self)

  // The entry has at most one book on the chain.
  prove every ahead in 0..@chain.size {
    every behind in ahead + 1..@chain.size {
      @chain[ahead].entry.place != place or @chain[behind].entry.place != place
    }
  }

  switch_edition(
    edit @tallies,
    from: @bundles[place.bundle].entries[place.slot].edition,
    to: edition,
  )
  @bundles[place.bundle].switch(place.slot, edition)
  if edit @chain.first_where(book => book.entry.place == place) is some(book) {
    prove @waiting.count(entry => is_at(entry, place.bundle, place.slot)) == 0
    book.switch(edition)
  } else {
    turn = find_turn(@waiting, place)
    prove @waiting.count(entry => is_at(entry, place.bundle, place.slot)) == 1
    @waiting[turn].edition = edition
    prove @waiting.into_list() == (old @waiting).into_list().with_item_at(turn, @waiting[turn])
    prove (old @waiting)[turn] == (old @bundles)[place.bundle].entries[place.slot]
  }
}
