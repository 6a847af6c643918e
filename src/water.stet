// The water. Depths are counted in steps of ten meters, from the surface down.

const meters_per_step = 10
pub const min_depth = 20
pub const max_depth = 120

pub type Depth = Int where min_depth <= it <= max_depth

const swarm_top = 50
const swarm_range = 30
const ticks_per_swarm_step = 40
const richest = 12

pub fn meters(steps: Int) -> Text { "{steps * meters_per_step} m" }

// The prey lives in one layer, which slowly sinks and rises again. Returns its middle.
pub fn swarm_depth(tick: Int) -> Depth {
  phase = tick.floor_div(ticks_per_swarm_step).floor_mod(2 * swarm_range)
  swarm_top + min(phase, 2 * swarm_range - phase)
}

// How much prey there is, from 0 outside the swarm to 12 in its middle.
pub fn richness(depth: Depth, tick: Int) -> Size {
  max(richest - (depth - swarm_depth(tick)).abs(), 0)
}

test "the swarm moves a step at a time, and comes back each day" {
  for tick in 0..2400 {
    expect (swarm_depth(tick + 1) - swarm_depth(tick)).abs() <= 1
  }

  expect [0, 1200, 2400].map(tick => swarm_depth(tick)) == [50, 80, 50]
  expect [38, 39, 50, 52].map(depth => richness(depth, 0)) == [0, 1, 12, 10]
}
