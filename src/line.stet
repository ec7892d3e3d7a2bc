// The machine, with the job that it's working on.
import ./recipe { Edition, Feeder, Recipe }
import ./refusal { Refusal, check_distinct, check_quota }

pub type Line {
  pub readonly feeders: List<Feeder> = [],  // in the order that the chain passes them
  editions: Map<Text, Frozen<Edition>> = Map(),
}

// A line that has no feeders yet, and so can make nothing.
pub fn Line.empty() -> Line { Line {} }

pub fn Line.new(take feeders: List<Feeder>) -> Line {
  check_quota(:feeder, feeders.size)
  check_distinct(:feeder, feeders.map(feeder => feeder.name))
  Line { feeders }
}

// An edition can't be redefined, so a copy's recipe and range never change while it's being made.
pub fn Line.add_edition(edit self, recipe: Recipe) {
  claim if fails { identical(self, old self) }

  if @editions.has(recipe.name) { fail Refusal.duplicate(:edition, recipe.name) }
  check_quota(:edition, @editions.size + 1)
  @editions[recipe.name] = Frozen.of(Edition(recipe, @feeders))
}
