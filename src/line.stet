// The machine, with the job that it's working on.
import ./recipe { Feeder }
import ./refusal { check_distinct, check_quota }

pub type Line {
  pub readonly feeders: List<Feeder> = [],  // in the order that the chain passes them
}

// A line that has no feeders yet, and so can make nothing.
pub fn Line.empty() -> Line { Line {} }

pub fn Line.new(take feeders: List<Feeder>) -> Line {
  check_quota(:feeder, feeders.size)
  check_distinct(:feeder, feeders.map(feeder => feeder.name))
  Line { feeders }
}
