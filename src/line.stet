// The machine, with the job that it's working on.
part events, feeding, progress, queue, step, supply, switch

import ./book { Book, Defect, Entry, Fault, Place }
import ./bundle { Bundle, Delivery }
import ./faults { Feed, PendingFaults }
import ./hopper { Hopper }
import ./recipe { Edition, Feeder, Recipe, find_feeder }
import ./refusal { Kind, Refusal, check_distinct, check_quota }
import ./tally { Tally, add_finished, add_orders, switch_edition }

// An entry on a bundle's list, as a caller describes it.
pub data Order { name: Text, edition: Text }

pub type Line {
  pub readonly feeders: List<Feeder> = [],  // in the order that the chain passes them
  hoppers: List<Hopper> = [],               // one for each feeder
  tallies: List<Tally> = [],                // one for each feeder
  editions: Map<Text, Frozen<Edition>> = Map(),
  bundles: List<Bundle> = [],
  bundle_numbers: Map<Text, Size> = Map(),
  places: Map<Text, Place> = Map(),     // by the entry's name
  waiting: Deque<Entry> = Deque(),      // the entries that are still to be started
  pub readonly chain: List<Book> = [],  // The book that's nearest to the gauge is first.
  faults: PendingFaults = PendingFaults(),
  pub readonly steps: Int = 0,
}
  // No copy is forgotten or made twice: each entry is waiting, on the chain or in its bundle.
  claim every number, bundle in @bundles {
    every slot, magazine in bundle.slots {
      @waiting.count(entry => is_at(entry, number, slot))
          + @chain.count(book => is_at(book.entry, number, slot))
        == if magazine is none { 1 } else { 0 }
    }
  }
  // Nothing is made that wasn't ordered.
  claim every entry in @waiting { is_listed(entry, @bundles) }
  claim every book in @chain { is_listed(book.entry, @bundles) }
  // The queue is sorted by place, and is behind the chain. queue.stet says what depends on this.
  claim is_sorted_by_place(@waiting.into_list())
  claim is_ahead_of_queue(@chain, @waiting.into_list())
  // Each book is at a feeder of its own, and the one that's furthest on is first.
  claim every book in @chain { 1 <= book.next_feeder() <= @feeders.size }
  claim is_leader_first(@chain)
  // Every edition is for this row of feeders.
  claim every _, edition in @editions { edition.is_for(@feeders) }
  claim every bundle in @bundles {
    every entry in bundle.entries { entry.edition.is_for(@feeders) }
  }
  claim every book in @chain { book.gauged_by.is_for(@feeders) }
  // A fault is only ever pending at a feeder that its entry's edition uses.
  claim every feed: Feed { @faults.next(feed) is none or is_in_edition(feed, @bundles) }
  // A name leads to the bundle or the entry that has it, so no two of them share one.
  claim every name, number in @bundle_numbers { @bundles.get(number)?.name == name }
  claim every number, bundle in @bundles { @bundle_numbers.get(bundle.name) == number }
  claim every name, place in @places {
    @bundles.get(place.bundle) is some(bundle) and bundle.entries.get(place.slot)?.name == name
  }
  claim every number, bundle in @bundles {
    every slot, entry in bundle.entries {
      is_at(entry, number, slot) and @places.get(entry.name) == entry.place
    }
  }
  claim @hoppers.size == @feeders.size and @tallies.size == @feeders.size
  // Each section that was ordered has been stitched, or its entry is waiting or on the chain.
  claim every feeder, tally in @tallies {
    tally.ordered
      == tally.stitched
        + @waiting.count(entry => entry.edition.draws_on(feeder))
        + @chain.count(book => book.entry.edition.draws_on(feeder))
  }
  // The feeders never change, and nor does an edition once it has been added.
  claim every method {
    @feeders == old @feeders
      and every name, edition in old @editions { @editions.get(name) == edition }
  }
  // A bundle is never dropped, and never loses anything.
  claim every method {
    every number, bundle in old @bundles { @bundles.get(number) is some(now) and now.keeps(bundle) }
  }
  // Only a switch changes an entry's edition.
  claim every method except [switch, change_edition] {
    every number, bundle in old @bundles { @bundles.get(number)?.entries == bundle.entries }
  }
  // A closed bundle stays closed, with the same magazines.
  claim every method {
    every number, bundle in old @bundles {
      if bundle.is_closed() { @bundles.get(number) == bundle }
    }
  }
  // Only a step stacks a magazine or moves a book, so nothing happens without its event. What a
  // switch leaves alone is in its own claims.
  claim every pub method except [step, switch] {
    (old @bundles).is_prefix_of(@bundles) and @chain == old @chain
  }
  // Only a step counts a section, and only a step or a load changes what a hopper holds.
  claim every pub method except [step] {
    every feeder, tally in old @tallies {
      @tallies[feeder].stitched == tally.stitched and @tallies[feeder].wasted == tally.wasted
    }
  }
  claim every pub method except [step, load] {
    every feeder, hopper in old @hoppers { @hoppers[feeder].left == hopper.left }
  }

spec fn is_at(entry: Entry, bundle: Int, slot: Int) -> Bool {
  entry.place.bundle == bundle and entry.place.slot == slot
}

spec fn is_listed(entry: Entry, bundles: [Bundle]) -> Bool {
  bundles.get(entry.place.bundle) is some(bundle) and bundle.entries.get(entry.place.slot) == entry
}

// The edition that's ordered for the feed's entry uses its feeder.
spec fn is_in_edition(feed: Feed, bundles: [Bundle]) -> Bool {
  bundles.get(feed.place.bundle) is some(bundle)
    and bundle.entries.get(feed.place.slot) is some(entry)
    and entry.edition.draws_on(feed.feeder)
}

// A line that has no feeders yet, and so can make nothing.
pub fn Line.empty() -> Line { Line {} }

pub fn Line.new(take feeders: List<Feeder>) -> Line {
  check_quota(:feeder, feeders.size)
  check_distinct(:feeder, feeders.map(feeder => feeder.name))
  size = feeders.size
  Line { feeders, hoppers: List.filled(size, Hopper()), tallies: List.filled(size, Tally {}) }
}

// A job begins with its feeders, and is still there after every bundle has closed.
pub fn Line.has_job(self) -> Bool { not @feeders.is_empty() }

// An edition can't be redefined, so a copy's recipe and range never change while it's being made.
pub fn Line.add_edition(edit self, recipe: Recipe) {
  claim succeeds
    == (not (old @editions).has(recipe.name)
      and (old @editions).size < Kind.edition.quota
      and recipe.is_workable(@feeders))
  claim if fails { identical(self, old self) }

  // The edition that's kept under the recipe's name is the one that the recipe describes.
  claim if succeeds {
    @editions.get(recipe.name) is some(added) and recipe.describes(added, @feeders)
  }

  // Nothing else changes.
  claim every name, _ in @editions { name == recipe.name or (old @editions).has(name) }
  claim identical(self, Line { ..old self, editions: @editions })

  if @editions.has(recipe.name) { fail Refusal.duplicate(:edition, recipe.name) }
  check_quota(:edition, @editions.size + 1)
  @editions[recipe.name] = Frozen.of(Edition(recipe, @feeders))
}

pub fn Line.add_bundle(edit self, name: Str, orders: [Order]) {
  require not orders.is_empty()
  claim succeeds == ((old self).has_room_for(name, orders) and (old self).can_make(orders))
  claim if fails { identical(self, old self) }

  // The job has one more bundle, which is the one that was ordered and is still open.
  claim if succeeds {
    @bundles.last() is some(added)
      and @bundles == old @bundles + [added]
      and added.name == name
      and is_list_for(added.entries, orders, @editions)
      and not added.is_closed()
  }

  if @bundle_numbers.has(name) { fail Refusal.duplicate(:bundle, name) }
  check_quota(:bundle, @bundles.size + 1)
  check_quota(:entry, @places.size + orders.size)
  entries = @new_entries(orders)

  for at, entry in entries {
    invariant @waiting.into_list() == (old @waiting).into_list() + entries[..at]

    @places[entry.name] = entry.place
    @waiting.push_back(entry)
  }

  add_orders(edit @tallies, entries)
  @bundle_numbers[name] = @bundles.size
  @bundles.push(Bundle(name, entries))
}

// Returns the list for the next bundle.
fn Line.new_entries(self, orders: [Order]) -> List<Entry> {
  claim succeeds == @can_make(orders)
  claim if succeeds {
    is_list_for(result, orders, @editions) and fills(result, @bundles.size)
  }

  check_distinct(:entry, orders.map(order => order.name))
  var entries = List<Entry>()
  for slot, order in orders {
    if @places.has(order.name) { fail Refusal.duplicate(:entry, order.name) }
    edition = @editions.get(order.edition) else fail Refusal.unknown(:edition, order.edition)
    entries.push(Entry { name: order.name, place: Place { bundle: @bundles.size, slot }, edition })
  }

  entries
}

// The bundle's name is free, and the job would stay within its quotas.
spec fn Line.has_room_for(self, name: Str, orders: [Order]) -> Bool {
  not @bundle_numbers.has(name)
    and @bundles.size < Kind.bundle.quota
    and @places.size + orders.size <= Kind.entry.quota
}

// Each order has a new name, and is for a known edition.
spec fn Line.can_make(self, orders: [Order]) -> Bool {
  orders.all_distinct(order => order.name)
    and every order in orders { not @places.has(order.name) and @editions.has(order.edition) }
}

// Each entry has the name and the edition that were ordered.
spec fn is_list_for(
  entries: [Entry],
  orders: [Order],
  editions: Map<Text, Frozen<Edition>>,
) -> Bool {
  entries.size == orders.size and every at, entry in entries {
    entry.name == orders[at].name and editions.get(orders[at].edition) == entry.edition
  }
}

// The entries take one slot each in that bundle, from the first on.
spec fn fills(entries: [Entry], bundle: Int) -> Bool {
  (every slot, entry in entries { is_at(entry, bundle, slot) }) and every number: Int {
    every slot: Int {
      entries.count(entry => is_at(entry, number, slot))
        == if number == bundle and 0 <= slot < entries.size { 1 } else { 0 }
    }
  }
}

// Arranges a fault for the next time that a feeder adds to an entry's copy. It's refused if that
// time might never come, so that a caller's test can't pass without its fault.
pub fn Line.add_fault(edit self, fault: Fault, entry_name: Str, feeder_name: Str) {
  claim if fails { identical(self, old self) }

  place = @places.get(entry_name) else fail Refusal.unknown(:entry, entry_name)
  feeder = find_feeder(@feeders, feeder_name)
  edition = @bundles[place.bundle].entries[place.slot].edition
  if not edition.draws_on(feeder) { fail Refusal.not_in_edition(feeder_name) }

  feed = Feed { place, feeder }
  if not @is_still_to_come(feed) { fail Refusal.too_late(entry_name) }
  @faults.add(feed, fault)
}

fn Line.is_still_to_come(self, feed: Feed) -> Bool {
  match @chain.first_where(book => book.entry.place == feed.place) {
    some(book) => book.next_feeder() <= feed.feeder or book.is_spoiled() or @faults.will_spoil(book)
    none => @bundles[feed.place.bundle].slots[feed.place.slot] is none
  }
}

pub fn Line.bundle(self, name: Str) -> read Bundle {
  claim succeeds == @bundles.any(bundle => bundle.name == name)
  claim if succeeds { result.name == name and @bundles.has(result) }

  @bundles[@bundle_numbers.get(name) else fail Refusal.unknown(:bundle, name)]
}

pub fn Line.is_idle(self) -> Bool {
  // The line is done when every entry of every bundle has its magazine, and not before.
  claim result == every bundle in @bundles {
    every slot in bundle.slots { slot is not none }
  }

  @waiting.is_empty() and @chain.is_empty()
}
