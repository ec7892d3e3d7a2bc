// Switching an entry to another edition.
part of line

pub fn Line.switch(edit self, entry_name: Str, edition_name: Str) {
  place = @places.get(entry_name) else fail Refusal.unknown(:entry, entry_name)
  edition = @editions.get(edition_name) else fail Refusal.unknown(:edition, edition_name)
  turn = @find_waiting(place) else fail Refusal.too_late(entry_name)
  if @faults.first_outside(place, edition) is some(feeder) {
    fail Refusal.not_in_edition(@feeders[feeder].name)
  }

  switch_order(edit @tallies, from: @waiting[turn].edition, to: edition)
  @bundles[place.bundle].switch(place.slot, edition)
  @waiting[turn].edition = edition
}

// This is a binary search, since a whole mailing may be switched while it waits.
fn Line.find_waiting(self, place: Place) -> Size? {
  turn = @waiting.size.partition_point(at => @waiting[at].place.is_before(place))
  if @waiting.get(turn)?.place == place { turn } else { none }
}
