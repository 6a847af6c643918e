// A predator picks one body, circles it for a while, and then bites through the stem behind it.
import random
import ./body { Body, BodyId }
import ./water { Depth }

pub const reach = 3  // It's sensed, and can be stung, this many bodies to either side.
pub const escape_steps = 3
pub const circling_ticks = 20
pub const stings_to_repel = 24  // That's more than one stinger has time for.

const mean_ticks_between = 120
const smallest_prey = 10  // It ignores a piece with fewer bodies than this.

pub data Predator { target: BodyId, depth: Depth, bites_in: Int = circling_ticks, stings: Size = 0 }

pub type Move = circles | gives_up | bites

pub fn perhaps_appear(stem: [Body], depth: Depth, edit rng: random.Rng) -> Predator? {
  if stem.size < smallest_prey or rng.below(mean_ticks_between) != 0 { return none }
  Predator { target: stem[rng.below(stem.size - 1)].id, depth }
}

pub fn Predator.close_in(edit self, colony_depth: Depth) -> Move {
  if (colony_depth - @depth).abs() >= escape_steps or @stings >= stings_to_repel {
    return :gives_up
  }

  @bites_in -= 1
  if @bites_in > 0 { :circles } else { :bites }
}
