// The machine, with the job that it's working on.
import ./book { Book, Defect, Entry, Fault, Place }
import ./bundle { Bundle, Delivery }
import ./faults { Feed, PendingFaults }
import ./recipe { Edition, Feeder, Recipe, find_feeder }
import ./refusal { Refusal, check_distinct, check_quota }

// An entry on a bundle's list, as a caller describes it.
pub data Order { name: Text, edition: Text }

pub type Event =
  | started(entry: Text, bundle: Text)
  | missed(entry: Text, bundle: Text, feeder: Text)
  | ejected(entry: Text, bundle: Text, thickness: Int, defect: Defect)
  | restarted(entry: Text, bundle: Text)
  | stitched(entry: Text, bundle: Text, thickness: Int)
  | closed(Delivery)

pub type Line {
  pub readonly feeders: List<Feeder> = [],  // in the order that the chain passes them
  editions: Map<Text, Frozen<Edition>> = Map(),
  bundles: List<Bundle> = [],
  bundle_numbers: Map<Text, Size> = Map(),
  places: Map<Text, Place> = Map(),     // by the entry's name
  waiting: Deque<Entry> = Deque(),      // the entries that haven't been started yet
  pub readonly chain: List<Book> = [],  // The book that's nearest to the gauge is first.
  faults: PendingFaults = PendingFaults(),
  pub readonly steps: Int = 0,
}

// A line that has no feeders yet, and so can make nothing.
pub fn Line.empty() -> Line { Line {} }

pub fn Line.new(take feeders: List<Feeder>) -> Line {
  check_quota(:feeder, feeders.size)
  check_distinct(:feeder, feeders.map(feeder => feeder.name))
  Line { feeders }
}

// An edition can't be redefined, so a copy's recipe and range never change while it's being made.
pub fn Line.add_edition(edit self, recipe: Recipe) {
  claim if fails { identical(self, old self) }

  if @editions.has(recipe.name) { fail Refusal.duplicate(:edition, recipe.name) }
  check_quota(:edition, @editions.size + 1)
  @editions[recipe.name] = Frozen.of(Edition(recipe, @feeders))
}

pub fn Line.add_bundle(edit self, name: Str, orders: [Order]) {
  require not orders.is_empty()
  claim if fails { identical(self, old self) }

  if @bundle_numbers.has(name) { fail Refusal.duplicate(:bundle, name) }
  check_quota(:bundle, @bundles.size + 1)
  check_quota(:entry, @places.size + orders.size)
  entries = @new_entries(orders)

  for entry in entries {
    @places[entry.name] = entry.place
    @waiting.push_back(entry)
  }

  @bundle_numbers[name] = @bundles.size
  @bundles.push(Bundle(name, entries))
}

// Returns the list for the next bundle.
fn Line.new_entries(self, orders: [Order]) -> List<Entry> {
  check_distinct(:entry, orders.map(order => order.name))
  var entries = List<Entry>()
  for slot, order in orders {
    if @places.has(order.name) { fail Refusal.duplicate(:entry, order.name) }
    edition = @editions.get(order.edition) else fail Refusal.unknown(:edition, order.edition)
    entries.push(Entry { name: order.name, place: Place { bundle: @bundles.size, slot }, edition })
  }

  entries
}

// Arranges a fault for the next time that a feeder adds to an entry's copy. It's refused if that
// time might never come, so that a caller's test can't pass without its fault.
pub fn Line.add_fault(edit self, fault: Fault, entry_name: Str, feeder_name: Str) {
  claim if fails { identical(self, old self) }

  place = @places.get(entry_name) else fail Refusal.unknown(:entry, entry_name)
  feeder = find_feeder(@feeders, feeder_name)
  edition = @bundles[place.bundle].entries[place.slot].edition
  if edition.sections[feeder] == 0 { fail Refusal.not_in_edition(feeder_name) }

  feed = Feed { place, feeder }
  if not @is_still_to_come(feed) { fail Refusal.too_late(entry_name) }
  @faults.add(feed, fault)
}

fn Line.is_still_to_come(self, feed: Feed) -> Bool {
  match @chain.first_where(book => book.entry.place == feed.place) {
    some(book) => book.next_feeder() <= feed.feeder or book.is_spoiled()
    none => @bundles[feed.place.bundle].slots[feed.place.slot] is none
  }
}

pub fn Line.bundle(self, name: Str) -> read Bundle {
  @bundles[@bundle_numbers.get(name) else fail Refusal.unknown(:bundle, name)]
}

pub fn Line.is_idle(self) -> Bool { @waiting.is_empty() and @chain.is_empty() }

// Moves the chain on by one feeder, and returns what happened.
pub fn Line.step(edit self) -> List<Event> {
  var events = List<Event>()
  @steps += 1

  // At most one book leaves in a step, and one can start, so a remake never has to wait.
  if @finish_leading_book(edit events) is some(ejected) {
    events.push(:restarted(ejected.name, @bundle_name(ejected)))
    @chain.push(Book(ejected))
  } else if @waiting.pop_front() is some(entry) {
    events.push(:started(entry.name, @bundle_name(entry)))
    @chain.push(Book(entry))
  }

  @feed_books(edit events)
  events
}

// Takes a book off the chain if it has reached the gauge. Returns its entry if it needs a remake.
fn Line.finish_leading_book(edit self, edit events: List<Event>) -> Entry? {
  if not (try @chain.first()).is_gathered() { return none }

  book = @chain.remove(0)
  entry = book.entry
  match book.finish() {
    :ejected(defect) => {
      events.push(:ejected(entry.name, @bundle_name(entry), book.thickness(), defect))
      entry
    }
    :stitched(magazine) => {
      events.push(:stitched(entry.name, @bundle_name(entry), book.thickness()))
      edit bundle = @bundles[entry.place.bundle]
      bundle.stack(magazine)
      if bundle.delivery() is some(delivery) { events.push(:closed(delivery)) }
      none
    }
  }
}

fn Line.feed_books(edit self, edit events: List<Event>) {
  for edit book in @chain {
    feeder = book.next_feeder()
    if @faults.feed(edit book) == :miss {
      bundle = @bundles[book.entry.place.bundle]
      events.push(:missed(book.entry.name, bundle.name, @feeders[feeder].name))
    }
  }
}

fn Line.bundle_name(self, entry: Entry) -> Text { @bundles[entry.place.bundle].name }
