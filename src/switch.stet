// Switching an entry to another edition.
part of line

pub fn Line.switch(edit self, entry_name: Str, edition_name: Str) {
  place = @places.get(entry_name) else fail Refusal.unknown(:entry, entry_name)
  edition = @editions.get(edition_name) else fail Refusal.unknown(:edition, edition_name)
  if not @can_switch(place, edition) { fail Refusal.too_late(entry_name) }
  if @faults.first_outside(place, edition) is some(feeder) {
    fail Refusal.not_in_edition(@feeders[feeder].name)
  }

  // A copy that has been stitched already has just the new edition's sections.
  if @bundles[place.bundle].slots[place.slot] is none { @reorder(place, edition) }
}

// It's too late if a copy would have to be delivered in the wrong edition, or a good one ejected.
fn Line.can_switch(self, place: Place, edition: Edition) -> Bool {
  bundle = @bundles[place.bundle]
  if bundle.slots[place.slot] is some(magazine) {
    return not bundle.is_closed() and magazine.entry.edition.sections == edition.sections
  }

  @chain.all(book => book.entry.place != place or book.can_switch(edition))
}

// Changes an entry on its bundle's list, and also on the chain or in the queue.
fn Line.reorder(edit self, place: Place, edition: Frozen<Edition>) {
  switch_order(edit @tallies, from: @bundles[place.bundle].entries[place.slot].edition, to: edition)
  @bundles[place.bundle].switch(place.slot, edition)
  if edit @chain.first_where(book => book.entry.place == place) is some(book) {
    book.switch(edition)
  } else {
    // This is a binary search, since a whole mailing may be switched while it waits.
    turn = @waiting.size.partition_point(at => @waiting[at].place.is_before(place))
    @waiting[turn].edition = edition
  }
}
