// The pile of sections that one feeder draws from.
import ./refusal { check_quota }

pub type Hopper {
  pub readonly left: Size? = none,  // A hopper is unlimited until its first load.
  pub readonly warning_level: Size? = none,
}

pub fn Hopper.new() -> Hopper { Hopper {} }

pub fn Hopper.load(edit self, count: Size) {
  total = (@left else 0) + count
  check_quota(:section, total)
  @left = total
}

pub fn Hopper.warn_at(edit self, level: Size) { @warning_level = level }

// Takes sections out. If that brings the hopper down to its warning level, it returns what's left.
pub fn Hopper.draw(edit self, count: Int) -> Size? {
  held = try @left
  @left = held - count
  if @warning_level is some(level) and held - count <= level < held { @left } else { none }
}
