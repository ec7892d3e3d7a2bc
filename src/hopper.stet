// The pile of sections that one feeder draws from.
import ./refusal { check_quota }

pub type Hopper {
  pub readonly left: Size? = none,  // A hopper is unlimited until its first load.
}

pub fn Hopper.new() -> Hopper { Hopper {} }

pub fn Hopper.load(edit self, count: Size) {
  total = (@left else 0) + count
  check_quota(:section, total)
  @left = total
}

pub fn Hopper.draw(edit self, count: Int) {
  if @left is some(held) { @left = held - count }
}
