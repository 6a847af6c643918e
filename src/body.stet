// One body of the colony.

pub const max_food = 1000
pub const max_prey = 9

pub type Food = Int where 0 <= it <= max_food
pub type Prey = Int where 0 <= it <= max_prey
pub type BodyId = distinct Int
pub type Kind = swimmer | stinger | digester | bud

// The words that a nerve can carry. Each means whatever the reflexes that hear it make of it.
pub type Signal = alarm | rise | sink | spread | furl | hungry | grow | hello

pub data Body {
  id: BodyId,
  kind: Kind,
  food: Food = 0,               // nourishment, which any body can use
  prey: Prey = 0,               // animals that are caught, but not yet digested
  headward: List<Signal> = [],  // the signals that are passing through toward the head
  tailward: List<Signal> = [],
}
