// The line's hoppers: loading them, counting their sections, and what a step takes from them.
part of line

// Where one feeder's sections are, and how many more the job needs if no more faults happen.
pub data SectionCounts { left: Size?, chain: Int, stitched: Int, wasted: Int, needed: Int }

pub fn Line.load(edit self, feeder_name: Str, count: Size) {
  claim if fails { identical(self, old self) }
  claim identical(self, Line { ..old self, hoppers: @hoppers })

  @hoppers[find_feeder(@feeders, feeder_name)].load(count)
}

pub fn Line.warn_at(edit self, feeder_name: Str, level: Size) {
  claim if fails { identical(self, old self) }
  claim identical(self, Line { ..old self, hoppers: @hoppers })

  @hoppers[find_feeder(@feeders, feeder_name)].warn_at(level)
}

pub fn Line.section_counts(self, feeder_name: Str) -> SectionCounts {
  claim succeeds == @feeders.any(known => known.name == feeder_name)
  claim if @feeders.find_where(known => known.name == feeder_name) is some(at) {
    succeeds
      and result.left == @hoppers[at].left
      and result.stitched == @tallies[at].stitched
      and result.wasted == @tallies[at].wasted
      and result.chain + result.stitched + result.wasted == @counted(at)
      and result.needed == @needed(at)
  }

  feeder = find_feeder(@feeders, feeder_name)
  SectionCounts {
    left: @hoppers[feeder].left,
    chain: @chain.sum(book => book.sections_from(feeder)),
    stitched: @tallies[feeder].stitched,
    wasted: @tallies[feeder].wasted,
    needed: @count_waiting_for(feeder) + @chain.sum(book => book.sections_needed(feeder)),
  }
}

// How many entries in the queue will need a section from a feeder. Going through the queue would be
// too slow, but each section that was ordered is stitched, on the chain or still waiting.
fn Line.count_waiting_for(self, feeder: Size) -> Int {
  proved require feeder < @feeders.size
  claim result == @waiting.count(entry => entry.edition.draws_on(feeder))

  tally = @tallies[feeder]
  tally.ordered - tally.stitched - @chain.count(book => book.entry.edition.draws_on(feeder))
}

// Returns the feeders whose hoppers can't supply the next step, which then mustn't be taken.
pub fn Line.short_feeders(self) -> List<Text> {
  claim result.is_empty() == @can_supply_step()
  claim if @is_stocked() { result.is_empty() } by { stocked_line_can_step(self) }

  var names = List<Text>()
  if @starting_book() is some(book) and @is_short_for(book) { names.push(@feeders[0].name) }
  spec can_start = names.is_empty()
  for at, book in reverse @chain {
    invariant names.is_empty()
      == (can_start
        and every seen in @chain[at..] { seen.is_gathered() or not @is_short_for(seen) })

    if not book.is_gathered() and @is_short_for(book) {
      names.push(@feeders[book.next_feeder()].name)
    }
  }

  prove every at, book in @chain {
    about_to_drop(@chain, @faults, book.next_feeder()) == @faults.next_drop(book)
  } by {
    drops_for_one_book(@chain, @faults, at)
  }

  prove every feeder in 0..@feeders.size {
    about_to_drop(@chain, @faults, feeder) == 0 or @chain.any(book => book.next_feeder() == feeder)
  }

  names
}

// The empty book that the next step would put on the chain.
fn Line.starting_book(self) -> Book? {
  claim result == @next_to_start().map(entry => Book(entry))

  if @chain.first() is some(book) and book.is_gathered() and book.finish() is :ejected(_) {
    return Book(book.entry)
  }

  Book(try @waiting.first())
}

fn Line.is_short_for(self, book: Book) -> Bool {
  @hoppers[book.next_feeder()].left is some(left) and left < @faults.next_drop(book)
}

// Takes what each book has just been given out of its feeder's hopper, and returns the warnings.
fn draw_from_hoppers(edit hoppers: [Hopper], chain: [Book], feeders: [Feeder]) -> List<Event> {
  proved require every book in chain { 1 <= book.next_feeder() <= hoppers.size }
  proved require every feeder, hopper in hoppers { hopper.holds(just_dropped(chain, feeder)) }
  claim every feeder, earlier in old hoppers {
    hoppers[feeder].has_given(just_dropped(chain, feeder), earlier)
  }

  claim every event in result { event is :low(_, _) }

  var warnings = List<Event>()
  for at, book in reverse chain {
    invariant every number, earlier in old hoppers {
      hoppers[number].has_given(just_dropped(chain[at..], number), earlier)
    }

    feeder = book.next_feeder() - 1
    if hoppers[feeder].draw(book.sections_from(feeder)) is some(left) {
      warnings.push(:low(feeders[feeder].name, left))
    }
  }

  warnings
}

// The rest of this file is for claims and their proofs.

// How many more sections a feeder has to drop, if no more faults happen.
spec fn Line.needed(self, feeder: Int) -> Int {
  @waiting.count(entry => entry.edition.draws_on(feeder))
    + @chain.sum(book => book.sections_needed(feeder))
}

// No fault is pending, and every hopper holds at least what's needed.
pub spec fn Line.is_stocked(self) -> Bool {
  @faults.count == 0 and every feeder, hopper in @hoppers { hopper.holds(@needed(feeder)) }
}

// The sections of a book at the gauge are counted as stitched if it's perfect, and else as wasted.
spec fn Line.has_tallied_only_gauged_book(self, earlier: Line) -> Bool {
  @tallies.size == earlier.tallies.size and every feeder, tally in earlier.tallies {
    sections = if earlier.book_at_gauge() is some(book) { book.sections_from(feeder) } else { 0 }
    wasted = if earlier.is_about_to_eject() { sections } else { 0 }
    @tallies[feeder].wasted == tally.wasted + wasted
      and @tallies[feeder].stitched == tally.stitched + sections - wasted
  }
}

spec fn Line.has_dropped_as_needed(self, earlier: Line) -> Bool {
  @faults.count == 0 and every feeder in 0..@feeders.size {
    @needed(feeder) == earlier.needed(feeder) - just_dropped(@chain, feeder)
  }
}

pub spec fn Line.can_supply_step(self) -> Bool {
  every feeder, hopper in @hoppers { hopper.holds(@next_draw(feeder)) }
}

// How many sections the next step would take from a feeder's hopper.
spec fn Line.next_draw(self, feeder: Int) -> Int {
  about_to_drop(@chain, @faults, feeder)
    + if feeder == 0 and @next_to_start() is some(entry) {
      @faults.next_drop(Book(entry))
    } else {
      0
    }
}

// How many sections a feeder would add to the book that comes to it next, if there is one.
spec fn about_to_drop(chain: [Book], faults: PendingFaults, feeder: Int) -> Int {
  chain.sum(book => if book.next_feeder() == feeder { faults.next_drop(book) } else { 0 })
}

// How many of a feeder's sections are on the chain, stitched or wasted.
spec fn Line.counted(self, feeder: Int) -> Int {
  tally = @tallies.get(feeder) else return 0
  @chain.sum(book => book.sections_from(feeder)) + tally.stitched + tally.wasted
}

// How many sections a feeder added to the book that has just passed it, if there is one.
spec fn just_dropped(chain: [Book], feeder: Int) -> Int {
  chain.sum(book => if book.next_feeder() == feeder + 1 { book.sections_from(feeder) } else { 0 })
}

proof fn drops_for_one_book(chain: [Book], faults: PendingFaults, at: Int) {
  require is_leader_first(chain), 0 <= at < chain.size
  claim about_to_drop(chain, faults, chain[at].next_feeder()) == faults.next_drop(chain[at])
}

proof fn stocked_line_can_step(line: Line) {
  require line.is_stocked()
  claim line.can_supply_step()

  prove every feeder in 0..line.feeders.size { line.next_draw(feeder) <= line.needed(feeder) } by {
    draws_no_more_than_needed(line, feeder)
  }
}

proof fn draws_no_more_than_needed(line: Line, feeder: Int) {
  require line.faults.count == 0, 0 <= feeder < line.feeders.size
  claim line.next_draw(feeder) <= line.needed(feeder)

  prove if line.is_about_to_eject() {
    line.chain[0].sections_needed(feeder) <= line.chain.sum(book => book.sections_needed(feeder))
  }
}
