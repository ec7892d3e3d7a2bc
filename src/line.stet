// The machine, with the job that it's working on.
import ./book { Entry, Place }
import ./bundle { Bundle }
import ./recipe { Edition, Feeder, Recipe }
import ./refusal { Refusal, check_distinct, check_quota }

// An entry on a bundle's list, as a caller describes it.
pub data Order { name: Text, edition: Text }

pub type Line {
  pub readonly feeders: List<Feeder> = [],  // in the order that the chain passes them
  editions: Map<Text, Frozen<Edition>> = Map(),
  bundles: List<Bundle> = [],
  bundle_numbers: Map<Text, Size> = Map(),
  places: Map<Text, Place> = Map(),  // by the entry's name
  waiting: Deque<Entry> = Deque(),   // the entries that haven't been started yet
}

// A line that has no feeders yet, and so can make nothing.
pub fn Line.empty() -> Line { Line {} }

pub fn Line.new(take feeders: List<Feeder>) -> Line {
  check_quota(:feeder, feeders.size)
  check_distinct(:feeder, feeders.map(feeder => feeder.name))
  Line { feeders }
}

// An edition can't be redefined, so a copy's recipe and range never change while it's being made.
pub fn Line.add_edition(edit self, recipe: Recipe) {
  claim if fails { identical(self, old self) }

  if @editions.has(recipe.name) { fail Refusal.duplicate(:edition, recipe.name) }
  check_quota(:edition, @editions.size + 1)
  @editions[recipe.name] = Frozen.of(Edition(recipe, @feeders))
}

pub fn Line.add_bundle(edit self, name: Str, orders: [Order]) {
  require not orders.is_empty()
  claim if fails { identical(self, old self) }

  if @bundle_numbers.has(name) { fail Refusal.duplicate(:bundle, name) }
  check_quota(:bundle, @bundles.size + 1)
  check_quota(:entry, @places.size + orders.size)
  entries = @new_entries(orders)

  for entry in entries {
    @places[entry.name] = entry.place
    @waiting.push_back(entry)
  }

  @bundle_numbers[name] = @bundles.size
  @bundles.push(Bundle(name, entries))
}

// Returns the list for the next bundle.
fn Line.new_entries(self, orders: [Order]) -> List<Entry> {
  check_distinct(:entry, orders.map(order => order.name))
  var entries = List<Entry>()
  for slot, order in orders {
    if @places.has(order.name) { fail Refusal.duplicate(:entry, order.name) }
    edition = @editions.get(order.edition) else fail Refusal.unknown(:edition, order.edition)
    entries.push(Entry { name: order.name, place: Place { bundle: @bundles.size, slot }, edition })
  }

  entries
}
