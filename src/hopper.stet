// The pile of sections that one feeder draws from.
import ./refusal { check_quota }

pub type Hopper {
  pub readonly left: Size? = none,  // A hopper is unlimited until its first load.
  pub readonly warning_level: Size? = none,
}
  claim if @left is some(held) { held <= 1_000_000 }

pub fn Hopper.new() -> Hopper { Hopper {} }

pub spec fn Hopper.holds(self, count: Int) -> Bool {
  if @left is some(held) { count <= held } else { true }
}

// It holds that many fewer than it did, or is still unlimited.
pub spec fn Hopper.has_given(self, count: Int, earlier: Hopper) -> Bool {
  @warning_level == earlier.warning_level and match earlier.left {
    some(held) => @left is some(rest) and rest == held - count
    none => @left is none
  }
}

pub fn Hopper.load(edit self, count: Size) {
  claim succeeds == ((old @left else 0) + count <= 1_000_000)
  claim if succeeds { @left == (old @left else 0) + count } else { self == old self }

  total = (@left else 0) + count
  check_quota(:section, total)
  @left = total
}

pub fn Hopper.warn_at(edit self, level: Size) { @warning_level = level }

// Takes sections out. If that brings the hopper down to its warning level, it returns what's left.
pub fn Hopper.draw(edit self, count: Int) -> Size? {
  proved require 0 <= count and @holds(count)
  claim @has_given(count, old self)

  held = try @left
  @left = held - count
  if @warning_level is some(level) and held - count <= level < held { @left } else { none }
}
