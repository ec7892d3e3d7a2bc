// One step of the chain: a book leaves at the gauge, a book starts, and every book is fed. The
// terms in its claims are defined in events.stet, progress.stet, queue.stet and supply.stet.
part of line

// Moves the chain on by one feeder, and returns what happened.
pub fn Line.step(edit self) -> List<Event> {
  proved require not @is_idle()
  proved require @can_supply_step()

  // Every book moves on by one feeder, and only the one at the gauge leaves the chain.
  claim @has_advanced((old self).books_before_gauge(), (old self).next_to_start())
  claim @has_stacked_only_gauged_book(old self)

  // The events say just what happened.
  claim (old self).is_gauging_reported(result)
  claim @are_closures_reported(result, old @bundles)
  claim is_start_reported(
    result,
    (old self).next_to_start(),
    (old self).is_about_to_eject(),
    @bundles,
  )
  claim @are_misses_reported(result, (old self).books_before_gauge())

  // Each section that's dropped is counted once, wherever its book goes.
  claim @has_tallied_only_gauged_book(old self)
  claim every feeder in 0..@feeders.size {
    @counted(feeder) == (old self).counted(feeder) + just_dropped(@chain, feeder)
  }

  // Each feeder drops what its hopper was checked for, and that comes out of the hopper.
  claim every feeder, hopper in old @hoppers {
    just_dropped(@chain, feeder) == (old self).next_draw(feeder)
      and @hoppers[feeder].has_given(just_dropped(@chain, feeder), hopper)
  }

  // With no fault pending, `needed` is just what will be dropped.
  claim if old @faults.count == 0 { @has_dropped_as_needed(old self) }
  claim if (old self).is_stocked() { @is_stocked() }

  // Each step brings the job's end closer, so a caller can't cause more of them than its job needs.
  claim 0 <= @most_steps_left() < (old self).most_steps_left()

  @steps += 1
  var events = List<Event>()
  has_ejected = @finish_leading_book(edit events)
  @move_chain(is_remake: has_ejected, edit events)
  warnings = draw_from_hoppers(edit @hoppers, @chain, @feeders)
  prove @are_closures_reported(events, old @bundles)
  prove warnings.count(event => is_verdict(event)) == 0
  prove warnings.count(event => is_start(event)) == 0

  events + warnings
}

// Nothing happens in the steps of an idle line, so they only have to be counted.
pub fn Line.skip_steps(edit self, count: Size) {
  proved require @is_idle()

  @steps += count
}

// Takes the leading book off the chain and gauges it, if it has passed the last feeder. Returns
// whether it was ejected, in which case its entry is now first in the queue.
fn Line.finish_leading_book(edit self, edit events: List<Event>) -> Bool {
  proved require events.is_empty()
  claim result == (old self).is_about_to_eject()

  // The book is reported, and so is any bundle that it completes.
  claim (old self).is_gauging_reported(events)
  claim @are_closures_reported(events, old @bundles)
  claim every event in events { is_verdict(event) or event is :closed(_) }

  // It goes to its bundle or back to the queue, and no other book moves.
  claim @has_stacked_only_gauged_book(old self)
  claim @chain == (old self).books_before_gauge() and @book_at_gauge() is none
  claim @waiting.first() == (old self).next_to_start()
  claim @most_steps_left()
    == (old self).most_steps_left() - Int((old self).book_at_gauge() is not none)

  // Its sections are now stitched or wasted, and nothing changes for the hoppers.
  claim @has_tallied_only_gauged_book(old self)
  claim every feeder in 0..@feeders.size { @counted(feeder) == (old self).counted(feeder) }
  claim every feeder in 0..@feeders.size { @needed(feeder) == (old self).needed(feeder) }
  claim every feeder in 0..@feeders.size { @next_draw(feeder) == (old self).next_draw(feeder) }

  if @chain.is_empty() or not @chain[0].is_gathered() { return false }
  book = @chain.remove(0)
  entry = book.entry
  edit bundle = @bundles[entry.place.bundle]
  outcome = book.finish()
  add_finished(edit @tallies, book, outcome)
  match take outcome {
    :ejected(defect) => {
      // At most one book leaves in a step, and one can start, so a remake never has to wait. It
      // still goes through the queue, since the Line claims that every entry is somewhere between
      // calls.
      proof remake_keeps_queue_sorted((old @chain), (old @waiting).into_list())
      @waiting.push_front(entry)
      prove @waiting.into_list() == [entry] + (old @waiting).into_list()
      events.push(:ejected(entry.name, bundle.name, book.thickness(), defect))
      true
    }
    :stitched(magazine) => {
      events.push(:stitched(entry.name, bundle.name, book.thickness()))
      bundle.stack(magazine)
      if bundle.delivery() is some(delivery) { events.push(:closed(delivery)) }
      false
    }
  }
}

// Starts the first entry that's waiting, and takes every book past its next feeder.
fn Line.move_chain(edit self, is_remake: Bool, edit events: List<Event>) {
  proved require @book_at_gauge() is none
  proved require every event in events { is_verdict(event) or event is :closed(_) }

  // Every book moves on, which brings the job's end closer.
  claim @has_advanced(old @chain, (old @waiting).first())
  claim identical(@bundles, old @bundles)
  claim 0 <= @most_steps_left() <= (old self).most_steps_left() - @chain.size

  // The start and the misses are reported, and nothing else is.
  claim (old events).is_prefix_of(events)
  claim every at in (old events).size..events.size {
    is_start(events[at]) or events[at] is :missed(_, _, _)
  }

  claim is_start_reported(events, (old @waiting).first(), is_remake, @bundles)
  claim @are_misses_reported(events, old @chain)

  // Each feeder drops what its hopper was checked for, and that's counted.
  claim every feeder in 0..@feeders.size {
    @counted(feeder) == (old self).counted(feeder) + just_dropped(@chain, feeder)
  }

  claim every feeder in 0..@feeders.size {
    just_dropped(@chain, feeder) == (old self).next_draw(feeder)
  }

  claim if old @faults.count == 0 { @has_dropped_as_needed(old self) }

  if @waiting.pop_front() is some(entry) {
    bundle = @bundles[entry.place.bundle].name
    events.push(
      if is_remake { :restarted(entry.name, bundle) } else { :started(entry.name, bundle) }
    )
    @chain.push(Book(entry))
  }

  // The lines around the call are only for the proof that the queue stays sorted.
  spec unfed = @chain
  proof start_keeps_queue_sorted(old @chain, (old @waiting).into_list(), @waiting.into_list())
  prove every book in unfed { is_before_all(book.entry, @waiting.into_list()) }
  feed_books(edit @chain, edit @faults, @feeders, @bundles, edit events)
  proof feeding_keeps_chain_ahead(unfed, @chain, @waiting.into_list())
}
