// What magazines are made from.
import ./refusal { Refusal, check_distinct }

// Every thickness is in micrometers. No section or magazine is a meter thick.
pub const max_thickness = 1_000_000
pub type Thickness = Int where 1 <= it <= max_thickness

// A feeder drops one kind of folded section.
pub data Feeder { name: Text, thickness: Thickness }

// Both ends are included.
pub data Tolerance { low: Thickness, high: Thickness }

// An edition as a caller describes it.
pub data Recipe { name: Text, tolerance: Tolerance, feeders: List<Text> }

// A recipe that has been checked against a row of feeders.
pub type Edition {
  pub readonly sections: List<Int>,  // the thickness that each feeder adds, or 0 if it's left out
  pub readonly tolerance: Tolerance,
}
  // A perfect copy passes the gauge. Otherwise it would be remade forever.
  claim @tolerance.low <= @sections.sum() <= @tolerance.high
  // A copy that lacks a section, or has one twice, doesn't pass.
  claim every section in @sections {
    section == 0
      or (@sections.sum() - section < @tolerance.low
        and @sections.sum() + section > @tolerance.high)
  }

// Each feeder either adds its own section or is left out.
pub spec fn Edition.is_for(self, feeders: [Feeder]) -> Bool {
  @sections.size == feeders.size
    and every at, section in @sections { section == 0 or section == feeders[at].thickness }
}

// They could be for the same row: a feeder that both draw on adds the same section to each.
pub spec fn Edition.agrees_with(self, other: Edition) -> Bool {
  @sections.size == other.sections.size and every at, section in @sections {
    section == 0 or other.sections[at] == 0 or section == other.sections[at]
  }
}

// The edition has the recipe's range, and a section from just the feeders that the recipe names.
pub spec fn Recipe.describes(self, edition: Edition, feeders: [Feeder]) -> Bool {
  edition.tolerance == @tolerance
    and edition.sections.size == feeders.size
    and every at, feeder in feeders { edition.sections[at] == @section_from(feeder) }
}

// The recipe names real feeders, once each, and its range passes a perfect copy but no copy with
// one section too few or too many.
pub spec fn Recipe.is_workable(self, feeders: [Feeder]) -> Bool {
  perfect = feeders.map(feeder => @section_from(feeder)).sum()
  @feeders.all_distinct(name => name)
    and (every name in @feeders { feeders.any(feeder => feeder.name == name) })
    and @tolerance.low <= perfect <= @tolerance.high
    and every feeder in feeders {
      if @feeders.has(feeder.name) {
        perfect - feeder.thickness < @tolerance.low and perfect + feeder.thickness > @tolerance.high
      }
    }
}

spec fn Recipe.section_from(self, feeder: Feeder) -> Int {
  if @feeders.has(feeder.name) { feeder.thickness } else { 0 }
}

pub fn Edition.new(recipe: Recipe, feeders: [Feeder]) -> Edition fails Refusal {
  claim succeeds == recipe.is_workable(feeders)
  claim if succeeds { recipe.describes(result, feeders) }

  check_distinct(:feeder, recipe.feeders)
  for name in recipe.feeders { _ = find_feeder(feeders, name) }

  sections: List<Int> =
    feeders.map(feeder => if recipe.feeders.has(feeder.name) { Int(feeder.thickness) } else { 0 })
  nominal = sections.sum()
  Tolerance { low, high } = recipe.tolerance
  if not low <= nominal <= high { fail Refusal.range_excludes(nominal) }

  slack = max(nominal - low, high - nominal)
  if sections.find_where(section => section != 0 and section <= slack) is some(at) {
    fail Refusal.range_too_wide(feeders[at].name)
  }

  Edition { sections, tolerance: recipe.tolerance }
}

pub fn Edition.draws_on(self, feeder: Int) -> Bool {
  claim never panics

  @sections.get(feeder) is some(section) and section != 0
}

// Returns a feeder's position in the row.
pub fn find_feeder(feeders: [Feeder], name: Str) -> Size {
  feeders.find_where(feeder => feeder.name == name) else fail Refusal.unknown(:feeder, name)
}
