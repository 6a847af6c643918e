// What a piece's turn may do, for claims to use. None of this runs.
import ./body { Action, Body, BodyId, Effect, Kind, Side, Signal }
import ./helm { Decision }
import ./piece { Helms, Piece }
import ./stem

// The stages that a stem goes through in one turn.
pub spec data Turn {
  worked: List<Body>,   // the old bodies, once each has done its own work
  grown: List<Body>,    // those, with any newborns among them
  origins: List<Int>,   // for each of the grown, its old place, or a newborn's bud's
  stepped: List<Body>,  // the grown, after the stem's step
}

// In a turn, each body works by itself, buds give birth, and the stem takes exactly one step.
pub spec fn is_turn(was: Piece, tick: Int, helms: Helms, turn: Turn) -> Bool {
  turn.worked.size == was.bodies.size
    and (every i in 0..was.bodies.size {
      is_own_work(was.bodies[i], started(was, i, tick, helms), turn.worked[i])
        and is_fair_count(was.bodies[i], is_overruled(was, i, tick, helms), turn.worked[i])
        and is_own_offer(was, i, chosen(was, i, tick, helms).action, turn.worked[i].offer)
    })
    and is_growth(turn.worked, turn.origins, turn.grown)
    and stem.is_one_step(turn.grown, turn.stepped)
}

// A piece gains momentum only by a stroke from each swimmer, moves only by momentum, and its
// predator gets at most one sting from each stinger.
pub spec fn is_by_specialists(was: Piece, now: Piece) -> Bool {
  most_momentum = was.momentum.abs() + 3 * count_of(was, :swimmer)
  now.momentum.abs() <= most_momentum
    and (now.depth - was.depth).abs() <= min(most_momentum, 1)
    and (now.predator?.stings else 0) <= (was.predator?.stings else 0) + count_of(was, :stinger)
}

spec fn count_of(piece: Piece, kind: Kind) -> Int { piece.bodies.count(body => body.kind == kind) }

// A stinger pays for more than living only if it senses the predator, and the predator is stung
// exactly once for each that does.
pub spec fn pays_only_for_hits(was: Piece, worked: [Body], now: Piece) -> Bool {
  worked.size == was.bodies.size
    and (every i, body in was.bodies {
      if has_paid_to_sting(body, worked[i]) { was.predator_near(i) is not none }
    })
    and (now.predator?.stings else 0)
      == (was.predator?.stings else 0) + stings_paid_for(was.bodies, worked)
}

spec fn has_paid_to_sting(was: Body, now: Body) -> Bool {
  was.kind is :stinger and now.food < was.food - 2
}

spec fn stings_paid_for(was: [Body], now: [Body]) -> Int {
  range_list(0, min(was.size, now.size)).count(i => has_paid_to_sting(was[i], now[i]))
}

// The bodies that a turn ends with. Only those that have starved for thirty ticks are gone.
pub spec fn Turn.survivors(self) -> [Body] { @stepped.filter(body => body.starved < 30) }

// What a body means to do, going only by its own helm and what it held and sensed before. This
// finds the helm for itself, so that a slip in piece.decide can't change both.
pub fn chosen(was: Piece, at: Size, tick: Int, helms: Helms) -> Decision {
  body = was.bodies[at]
  own = helms.get(body.id) else helm.instincts(body.kind)
  own.decide(body, was.senses(at, tick), tick)
}

pub fn started(was: Piece, at: Size, tick: Int, helms: Helms) -> Signal? {
  chosen(was, at, tick, helms).signal
}

// All that may come of one body's work, before the piece fishes or swims: `effect` is what it did
// beyond itself, and `now` is what it has become.
pub spec fn is_fair_work(
  piece: Piece,
  at: Size,
  tick: Int,
  helms: Helms,
  effect: Effect,
  now: Body,
) -> Bool {
  was = piece.bodies[at]
  action = chosen(piece, at, tick, helms).action
  is_own_work(was, started(piece, at, tick, helms), now)
    and now.catches == was.catches
    and is_own_effect(now.kind, effect)
    and is_effect_of(action, effect)
    and is_own_offer(piece, at, action, now.offer)
    and keeps_growth(was, effect is :birth(_), now)
    and is_fair_sting(was, piece.senses(at, tick).is_predator_near, effect, now)
    and is_fair_count(was, is_overruled(piece, at, tick, helms), now)
}

// Whether a body would bud by instinct, but its own helm has it do otherwise.
pub spec fn is_overruled(was: Piece, at: Size, tick: Int, helms: Helms) -> Bool {
  helm.instincts(:bud).decide(was.bodies[at], was.senses(at, tick), tick).action is :bud(_)
    and chosen(was, at, tick, helms).action is not :bud(_)
}

// A bud has budded just if it has grown or given birth. It's held back only if it had the food and
// was overruled. It counts just those ticks, up to 300, and only a birth clears the count.
pub spec fn is_fair_count(was: Body, was_overruled: Bool, now: Body) -> Bool {
  gave_birth = now.births > was.births
  is_held = now.budding is :held_back
  (now.budding is :budded) == (gave_birth or now.growth > was.growth)
    and (if is_held { was.kind is :bud and was.food >= 30 and was_overruled })
    and now.held_ticks == if gave_birth { 0 } else { min(was.held_ticks + one_if(is_held), 300) }
}

pub spec fn is_unheld_by_instinct(body: Body, helms: Helms) -> Bool {
  if helms.get(body.id) == helm.instincts(body.kind) { body.budding is not :held_back }
}

pub proof fn instincts_hold_nothing_back(was: Piece, tick: Int, helms: Helms, turn: Turn) {
  require is_turn(was, tick, helms, turn)
  claim every body in turn.survivors() { is_unheld_by_instinct(body, helms) }

  prove every body in turn.worked { is_unheld_by_instinct(body, helms) }
  prove every body in turn.stepped { is_unheld_by_instinct(body, helms) }
}

// The senses are no way around the stem: they tell a body nothing of what any other holds.
pub proof fn senses_carry_nothing(piece: Piece, bodies: List<Body>, at: Size, tick: Int) {
  require bodies.size == piece.bodies.size and at < bodies.size
  require every i, body in piece.bodies { bodies[i].id == body.id and bodies[i].kind == body.kind }
  claim piece.senses(at, tick) == Piece { ..piece, bodies }.senses(at, tick)
}

// As a body works, it gets nothing from any other body, and does only what its kind can.
pub spec fn is_own_work(was: Body, sent: Signal?, now: Body) -> Bool {
  caught = now.catches - was.catches
  digested = was.prey + caught - now.prey
  spent = was.food + 100 * digested - now.food
  now.id == was.id
    and now.kind == was.kind
    and now.headward == with_signal(was.headward, sent)
    and now.tailward == with_signal(was.tailward, sent)
    and 0 <= spent <= 32
    and (now.starved == 0 or (now.starved == was.starved + 1 and now.food < 2))
    and (digested == 0 or (digested == 1 and was.kind is :digester and was.prey > 0))
    and (caught == 0 or (caught == 1 and has_tentacle(was)))
    and (now.tentacle is :furled or has_tentacle(was))
    and (was.kind is :bud or (now.growth == was.growth and now.births == was.births))
}

// A body offers food just if it's a digester that means to, has more than it needs to live, and has
// a neighbor on that side.
pub spec fn is_own_offer(piece: Piece, at: Size, action: Action, offer: Side?) -> Bool {
  was = piece.bodies[at]
  if was.kind is :digester
      and was.food > 2
      and action is :feed(side)
      and (if side is :head { at > 0 } else { at < piece.bodies.size - 1 }) {
    offer == side
  } else {
    offer is none
  }
}

pub spec fn is_own_effect(kind: Kind, effect: Effect) -> Bool {
  match effect {
    :nothing => true
    :stroke(_) => kind is :swimmer
    :sting => kind is :stinger
    :birth(_) => kind is :bud
  }
}

pub spec fn is_effect_of(action: Action, effect: Effect) -> Bool {
  match effect {
    :nothing => true
    :stroke(heading) => action == :swim(heading)
    :sting => action is :sting
    :birth(kind) => action is :bud(wanted) and (wanted is none or wanted == kind)
  }
}

pub proof fn only_specialists_count(stem: [Body], effects: [Effect]) {
  require effects.size == stem.size
  require every i, effect in effects { is_own_effect(stem[i].kind, effect) }
  claim effects.count(effect => effect is :stroke(_)) <= stem.count(body => body.kind == :swimmer)
  claim effects.count(effect => effect is :sting) <= stem.count(body => body.kind == :stinger)

  if stem.size > 0 {
    only_specialists_count(stem[..stem.size - 1], effects[..stem.size - 1])
  }
}

pub spec fn is_fair_sting(was: Body, is_predator_near: Bool, effect: Effect, now: Body) -> Bool {
  has_paid_to_sting(was, now) == (effect is :sting) and (is_predator_near or effect is not :sting)
}

pub proof fn stings_are_paid_for(was: [Body], effects: [Effect], now: [Body]) {
  require effects.size == was.size and now.size == was.size
  require every i, effect in effects { has_paid_to_sting(was[i], now[i]) == (effect is :sting) }
  claim effects.count(effect => effect is :sting) == stings_paid_for(was, now)
}

// In a sound sea, this is true only of a stinger.
spec fn has_tentacle(body: Body) -> Bool { body.kind is :stinger or body.tentacle is not :furled }

pub spec fn with_signal(signals: [Signal], sent: Signal?) -> [Signal] {
  if sent is some(signal) and not signals.has(signal) { signals + [signal] } else { signals }
}

// Every body is kept, unchanged and in order. Right behind a bud there may be one new, empty body.
pub spec fn is_growth(was: [Body], origins: [Int], now: [Body]) -> Bool {
  origins.size == now.size
    and (if now.size == 0 {
      was.size == 0
    } else {
      origins[0] == 0 and origins[now.size - 1] == was.size - 1
    })
    and (every j in 0..now.size { 0 <= origins[j] < was.size })
    and every j in 0..now.size {
      if is_newborn(origins, j) {
        was[origins[j]].kind is :bud
          and not is_newborn(origins, j - 1)
          and now[j] == Body { id: now[j].id, kind: now[j].kind }
      } else {
        now[j] == was[origins[j]] and (j == 0 or origins[j] == origins[j - 1] + 1)
      }
    }
}

pub spec fn is_newborn(origins: [Int], at: Int) -> Bool {
  0 < at < origins.size and origins[at] == origins[at - 1]
}

// A bud starts afresh and counts a birth just when there's a newborn behind it.
pub spec fn loses_no_growth(was: [Body], turn: Turn) -> Bool {
  every j, at in turn.origins {
    is_newborn(turn.origins, j)
      or keeps_growth(was[at], is_newborn(turn.origins, j + 1), turn.worked[at])
  }
}

pub spec fn keeps_growth(was: Body, gave_birth: Bool, now: Body) -> Bool {
  if gave_birth {
    now.births == was.births + 1 and now.growth == 0
  } else {
    now.births == was.births and now.growth >= was.growth
  }
}

// The harm that a turn must never do, told in the places that the bodies had before it, so that a
// birth or a death can't hide a jump. A newborn is between its bud and the body that was behind it.
pub proof fn nothing_skips_a_body(was: Piece, tick: Int, helms: Helms, turn: Turn, j: Size) {
  require is_turn(was, tick, helms, turn) and j < turn.stepped.size

  spec now = turn.stepped[j]
  spec at = turn.origins[j]
  spec ahead = if is_newborn(turn.origins, j) { at } else { at - 1 }
  claim is_newborn(turn.origins, j) or now.id == was.bodies[at].id

  // A body hears only what its old neighbors were passing its way, or started themselves.
  claim every signal in now.tailward {
    ahead >= 0
      and (was.bodies[ahead].tailward.has(signal) or started(was, ahead, tick, helms) == signal)
  }

  claim every signal in now.headward {
    at + 1 < was.bodies.size
      and (was.bodies[at + 1].headward.has(signal) or started(was, at + 1, tick, helms) == signal)
  }

  // It holds no more than it and they had, or could digest or catch.
  claim now.food
    <= most_food(was.bodies, at - 1) + most_food(was.bodies, at) + most_food(was.bodies, at + 1)

  claim now.prey <= most_prey(was.bodies, at) + most_prey(was.bodies, at + 1)
}

// The harm: no body loses more food to the stem than seeps out of it, unless it's a digester whose
// own helm has it feed. And where no digester's does, food only seeps.
pub proof fn only_digesters_feed(was: Piece, tick: Int, helms: Helms, turn: Turn, j: Size) {
  require is_turn(was, tick, helms, turn) and j < turn.stepped.size

  spec seeped = stem.food_after_seep(turn.grown, j)
  claim if turn.stepped[j].food < seeped {
    not is_newborn(turn.origins, j) and means_to_feed(was, turn.origins[j], tick, helms)
  }

  claim if every at in 0..was.bodies.size { not means_to_feed(was, at, tick, helms) } {
    turn.stepped[j].food == seeped
  }
}

spec fn means_to_feed(was: Piece, at: Size, tick: Int, helms: Helms) -> Bool {
  was.bodies[at].kind is :digester and chosen(was, at, tick, helms).action is :feed(_)
}

spec fn most_food(stem: [Body], at: Int) -> Int {
  body = stem.get(at) else return 0
  body.food + if body.kind is :digester and body.prey > 0 { 100 } else { 0 }
}

spec fn most_prey(stem: [Body], at: Int) -> Int {
  body = stem.get(at) else return 0
  body.prey + if has_tentacle(body) { 1 } else { 0 }
}

pub spec fn copies_of(id: BodyId, stem: [Body]) -> Int { stem.count(body => body.id == id) }

pub spec fn one_if(condition: Bool) -> Int {
  if condition { 1 } else { 0 }
}

// No id is copied, and those from `first` up to `next` are given to one body each at most.
pub spec fn adds_only(was: [Body], first: Int, next: Int, now: [Body]) -> Bool {
  first <= next and every id: BodyId {
    copies_of(id, now) <= copies_of(id, was) + one_if(first <= Int(id) < next)
  }
}

pub proof fn same_ids(was: [Body], now: [Body]) {
  require was.size == now.size and every i, body in was { now[i].id == body.id }
  claim every id: BodyId { copies_of(id, now) == copies_of(id, was) }

  if was.size > 0 { same_ids(was[..was.size - 1], now[..was.size - 1]) }
}

// Returns the place that a body has once the newborns are in.
pub spec fn new_place(origins: [Int], at: Int) -> Int {
  origins.find_where(origin => origin >= at) else origins.size
}

pub proof fn growth_keeps(was: [Body], origins: [Int], now: [Body], at: Size) {
  require is_growth(was, origins, now) and at < was.size
  claim new_place(origins, at) < now.size and now[new_place(origins, at)] == was[at]
}
