// One body of the colony, and what it can do by itself.

pub const max_food = 1000
pub const max_prey = 9
pub const food_per_prey = 100
pub const full_growth = 10       // how many ticks of budding make a new body
pub const starvation_ticks = 30  // how long a body lasts with no nourishment
pub const max_held_ticks = 300   // how long a bud can be held back, between two births

const upkeep = 2
const knots_in_a_tangle = 8

pub type Food = Int where 0 <= it <= max_food
pub type Prey = Int where 0 <= it <= max_prey
pub type HeldTicks = Int where 0 <= it <= max_held_ticks
pub type BodyId = distinct Int
pub type Kind = swimmer | stinger | digester | bud

// The words that a nerve can carry. Each means whatever the reflexes that hear it make of it.
pub type Signal = alarm | rise | sink | spread | furl | hungry | grow | hello

pub type Heading = up | down
pub type Side = head | tail
pub type Tentacle = furled | spread | tangled(knots: Size)

// What a bud did in a tick. Any other kind of body is always idle. A bud is held back if it could
// have budded, and would have by instinct, but its player had it rest.
pub type Budding = idle | budded | held_back

pub type Action =
  | rest
  | swim(Heading)
  | spread
  | furl
  | sting
  | digest
  | feed(Side)
  | bud(Kind?)  // With none, the bud follows `growth_pattern`.

// What an action does beyond the body that performs it.
pub type Effect = nothing | stroke(Heading) | sting | birth(Kind)

// All that a body's work depends on beyond the body itself.
pub data Circumstances {
  has_room: Bool,  // whether the sea has room for another body
  is_predator_near: Bool,
  is_head: Bool,
  is_tail: Bool,
}

// What can keep a body from its own work.
pub type Hindrance = too_weak | tangled | no_prey | too_full | no_room | no_neighbor | no_predator

// Each new body goes right behind its bud, so from the head this reads in reverse: a digester, the
// stingers that feed it, and a swimmer.
const growth_pattern: [Kind; 5] = [:swimmer, :stinger, :stinger, :stinger, :digester]

pub data Body {
  id: BodyId,
  kind: Kind,
  food: Food = 0,               // nourishment, which any body can use
  prey: Prey = 0,               // animals that are caught, but not yet digested
  headward: List<Signal> = [],  // the signals that are passing through toward the head
  tailward: List<Signal> = [],
  tentacle: Tentacle = :furled,  // Only a stinger's is ever out.
  growth: Size = 0,              // how far along a bud's next body is
  births: Size = 0,
  catches: Size = 0,
  starved: Size = 0,          // for how many ticks it has had no nourishment
  budding: Budding = :idle,   // in the last tick
  held_ticks: HeldTicks = 0,  // for how many ticks it has been held back since its last birth
  offer: Side? = none,        // the side that it offered food to in the last tick
}

// Returns the only kind of body that can perform this action, or none if any can.
pub table specialist(action: Action) -> Kind? {
  :rest                      => none
  :swim(_)                   => :swimmer
  :spread or :furl or :sting => :stinger
  :digest or :feed(_)        => :digester
  :bud(_)                    => :bud
}

pub table cost(action: Action) -> Food {
  :rest or :spread or :furl or :digest or :feed(_) => 0
  :swim(_) => 8
  :sting   => 20
  :bud(_)  => 30
}

// The place that's next to `at` on this side, whether or not the stem goes that far.
pub fn Side.of(self, at: Int) -> Int {
  if self is :head { at - 1 } else { at + 1 }
}

pub fn Kind.can(self, action: Action) -> Bool { (specialist(action) else self) == self }

pub fn Body.is_hungry(self) -> Bool { @food < max_food / 5 }

pub fn Body.is_fed(self) -> Bool { @food >= max_food / 2 }

pub fn Body.is_tangled(self) -> Bool { @tentacle is :tangled(_) }

pub fn Body.is_growing(self) -> Bool { @budding is :budded }

// Whether the last tick has cost this bud's player their place.
pub fn Body.breaks_free(self) -> Bool { @budding is :held_back and @held_ticks == max_held_ticks }

pub fn Body.is_withered(self) -> Bool { @starved >= starvation_ticks }

pub fn Body.hears(self, signal: Signal) -> Bool { @headward.has(signal) or @tailward.has(signal) }

pub fn Body.hindrance(self, action: Action, circumstances: Circumstances) -> Hindrance? {
  match action {
    :spread | :sting if @is_tangled() => :tangled
    :digest if @prey == 0 => :no_prey
    :digest if @food + food_per_prey > max_food => :too_full
    :feed(:head) if circumstances.is_head => :no_neighbor
    :feed(:tail) if circumstances.is_tail => :no_neighbor
    :feed(_) if @food <= upkeep => :too_weak
    :bud(_) if not circumstances.has_room => :no_room
    _ if @food < cost(action) => :too_weak
    :sting if not circumstances.is_predator_near => :no_predator
    else => none
  }
}

// Does nothing if this is the wrong kind of body, or something hinders it.
pub fn Body.perform(edit self, action: Action, circumstances: Circumstances) -> Effect {
  claim @id == old @id and @kind == old @kind
  claim @headward == old @headward and @tailward == old @tailward

  // A body performs only its own specialty.
  claim if @kind is not :swimmer { result is not :stroke(_) }
  claim if @kind is not :stinger { result is not :sting and @tentacle == old @tentacle }
  claim if @kind is not :digester { @food <= old @food and @prey == old @prey and @offer is none }
  claim if @kind is not :bud { result is not :birth(_) and @growth == old @growth }

  // Nourishment only ever comes from prey.
  claim @food + @prey * food_per_prey <= old @food + old @prey * food_per_prey

  // It pays only for work that gets done.
  claim @food >= old @food or result is not :nothing or @growth > old @growth

  @offer = none
  if not @kind.can(action) or @hindrance(action, circumstances) is not none { return :nothing }

  @food -= cost(action)
  match action {
    :rest => {}
    :swim(heading) => return :stroke(heading)
    :spread => @tentacle = :spread
    :furl => @furl()
    :sting => return :sting
    :digest => {
      @prey -= 1
      @food += food_per_prey
    }
    :feed(side) => @offer = side  // The food crosses in the stem's step.
    :bud(kind) => return @bud(kind)
  }

  :nothing
}

fn Body.furl(edit self) {
  @tentacle = match @tentacle {
    :tangled(knots) if knots > 1 => :tangled(knots - 1)
    :tangled(_) | :spread | :furled => :furled
  }
}

fn Body.bud(edit self, chosen: Kind?) -> Effect {
  @growth += 1
  if @growth < full_growth { return :nothing }
  kind = chosen else growth_pattern[@births % growth_pattern.size]
  @growth = 0
  @held_ticks = 0
  @births += 1
  :birth(kind)
}

pub fn Body.count_tick(edit self, budding: Budding) {
  @budding = budding
  if budding is :held_back and @held_ticks < max_held_ticks { @held_ticks += 1 }
}

// Starts a signal in both directions. Any body can, as it works.
pub fn Body.send(edit self, signal: Signal) {
  @headward.push_unique(signal)
  @tailward.push_unique(signal)
}

// Prey has touched this body, and is caught if there's a tentacle out.
pub fn Body.touch_prey(edit self) {
  claim if old @tentacle is not :spread { @prey == old @prey }

  if @tentacle is :spread and @prey < max_prey {
    @prey += 1
    @catches += 1
  }
}

// The colony has moved, which tangles a tentacle that's out.
pub fn Body.drag(edit self) {
  if @tentacle is :spread { @tentacle = :tangled(knots_in_a_tangle) }
}

// Spends what it takes to live for a tick.
pub fn Body.live(edit self) {
  if @food >= upkeep {
    @food -= upkeep
    @starved = 0
  } else {
    @starved += 1
  }
}
