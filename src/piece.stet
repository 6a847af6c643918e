// One unbroken length of stem, and a tick of its life. A piece is given no other piece, so nothing
// can pass between two of them.
import random
import ./body { Action, Body, BodyId, Budding, Circumstances, Effect, Kind }
import ./helm { Decision, Helm, Senses }
import ./predator { Predator }
import ./stem
import ./turn { Turn }
import ./water { Depth }

const stroke_force = 3
const spread_drag = 1  // This and the next are in bodies' weights.
const tangled_drag = 2
const wake_ticks = 4     // For this long after a step, the piece is still felt to be moving.
const curtain_reach = 2  // Tentacles that are at most this far apart help each other.
const scent_margin = 4   // A stinger is content within this many steps of the swarm's middle.

pub type PieceId = distinct Int

// The helms of the bodies that have players.
pub type Helms = Map<BodyId, Helm>

// Gives out the ids of new bodies, while the sea has room for them.
pub data Nursery { next_id: Int, room: Int }

pub fn Nursery.hatch(edit self, kind: Kind) -> Body {
  @room -= 1
  @next_id += 1
  Body { id: BodyId(@next_id - 1), kind }
}

pub data Piece {
  id: PieceId,
  bodies: List<Body>,  // from head to tail
  depth: Depth,
  momentum: Int = 0,  // downward, if it's positive
  wake: Size = 0,
  predator: Predator? = none,
  broke_at: Int? = none,    // the tick of its last break
  abandoned_for: Size = 0,  // in ticks
}

// Gives the piece its turn. The result is only for proofs.
pub fn Piece.advance(
  edit self,
  tick: Int,
  helms: Helms,
  edit nursery: Nursery,
  edit rng: random.Rng,
) -> ProofOnly<Turn> {
  // Only pass_along moves anything between bodies, so a tick mustn't call it twice.
  claim stem.pass_along.calls.size <= 1

  claim turn.is_turn(old self, tick, helms, result) and @bodies == result.survivors()
  claim turn.is_by_specialists(old self, self)
  claim turn.loses_no_growth(old @bodies, result)
  claim turn.pays_only_for_hits(old self, result.worked, self)
  claim @predator?.target == (old @predator)?.target
    and @predator?.bites_in == (old @predator)?.bites_in
  claim turn.adds_only(old @bodies, old nursery.next_id, nursery.next_id, @bodies)

  effects = @work(tick, helms, nursery.room)
  proof turn.only_specialists_count(old @bodies, effects)
  @fish(tick, edit rng)
  @swim(effects)
  @sting(effects)
  spec worked = @bodies
  proof turn.stings_are_paid_for(old @bodies, effects, worked)
  origins = @grow(effects, edit nursery)
  spec grown = @bodies
  @bodies = stem.pass_along(@bodies)
  spec stepped = @bodies
  proof turn.same_ids(old @bodies, worked)
  proof turn.same_ids(grown, stepped)

  // The stem closes up last, or something could cross a withered body's place in one step.
  @bodies.retain(body => not body.is_withered())
  proof_only(Turn { worked, grown, origins, stepped })
}

pub fn Piece.senses(self, at: Size, tick: Int) -> Senses {
  claim result.is_predator_near == (@predator_near(at) is not none)
  claim @bodies[at].kind is :stinger or not (result.is_prey_above or result.is_prey_below)

  // Only a stinger can scent the swarm, so the swimmers have to be told where it is.
  can_scent = @bodies[at].kind is :stinger
  below = water.swarm_depth(tick) - @depth
  Senses {
    is_moving: @wake > 0,
    is_predator_near: @predator_near(at) is not none,
    is_prey_above: can_scent and below < -scent_margin,
    is_prey_below: can_scent and below > scent_margin,
  }
}

// `senses` are those of the body at this place.
pub fn Piece.circumstances(self, at: Size, senses: Senses, has_room: Bool) -> Circumstances {
  Circumstances {
    has_room,
    is_predator_near: senses.is_predator_near,
    is_head: at == 0,
    is_tail: at + 1 == @bodies.size,
  }
}

// Each body acts on what it holds itself. Returns an effect for each. Once `room` births are due,
// the other buds rest.
fn Piece.work(edit self, tick: Int, helms: Helms, room: Int) -> List<Effect> {
  claim result.size == @bodies.size and @bodies.size == old @bodies.size
  claim every i in 0..@bodies.size {
    turn.is_fair_work(old self, i, tick, helms, result[i], @bodies[i])
  }

  var effects = List<Effect>(), births = 0
  for at in 0..@bodies.size {
    invariant effects.size == at and @bodies.size == old @bodies.size
    invariant every i in at..@bodies.size { @bodies[i] == (old @bodies)[i] }
    invariant every i in 0..at {
      turn.is_fair_work(old self, i, tick, helms, effects[i], @bodies[i])
    }

    senses = @senses(at, tick)
    circumstances = @circumstances(at, senses, has_room: births < room)
    edit body = @bodies[at]
    decision = decide(body, senses, tick, helms)
    body.count_tick(budding_of(body, senses, tick, decision.action, circumstances))
    effect = body.perform(decision.action, circumstances)
    if decision.signal is some(signal) { body.send(signal) }
    body.live()
    if effect is :birth(_) { births += 1 }
    effects.push(effect)
  }

  effects
}

// A body is steered by its player's helm, or if it has no player, by instinct.
fn decide(body: Body, senses: Senses, tick: Int, helms: Helms) -> Decision {
  match helms.get(body.id) {
    some(crewed) => crewed.decide(body, senses, tick)
    none => helm.instincts(body.kind).decide(body, senses, tick)
  }
}

// ## Fishing

// How many tentacles are spread at this place and close beside it.
pub fn Piece.curtain(self, at: Size) -> Size {
  @around(at, curtain_reach).count(body => body.tentacle is :spread)
}

pub fn Piece.around(self, at: Size, reach: Size) -> [Body] {
  @bodies[max(at - reach, 0)..min(at + reach + 1, @bodies.size)]
}

fn Piece.fish(edit self, tick: Int, edit rng: random.Rng) {
  claim @bodies.size == old @bodies.size
  claim every i, was in old @bodies {
    @bodies[i] == was
      or (was.tentacle is :spread
        and was.prey < 9
        and @bodies[i] == Body { ..was, prey: was.prey + 1, catches: @bodies[i].catches }
        and @bodies[i].catches == was.catches + 1)
  }

  richness = water.richness(@depth, tick)
  for at in 0..@bodies.size {
    if rng.below(100) < richness * @curtain(at) { @bodies[at].touch_prey() }
  }
}

// ## Swimming

// The momentum that it takes to move the piece one step.
pub fn Piece.weight(self) -> Int {
  @bodies.sum(body => match body.tentacle {
    :furled => 1
    :spread => 1 + spread_drag
    :tangled(_) => 1 + tangled_drag
  })
}

// Strokes add up from tick to tick, and those in opposite directions cancel out.
fn Piece.swim(edit self, effects: [Effect]) {
  spec most_momentum = (old @momentum).abs() + 3 * effects.count(effect => effect is :stroke(_))
  claim @momentum.abs() <= most_momentum and (@depth - old @depth).abs() <= min(most_momentum, 1)
  claim @bodies.size == old @bodies.size
  claim every i, was in old @bodies {
    @bodies[i] == was
      or (was.tentacle is :spread and @bodies[i] == Body { ..was, tentacle: @bodies[i].tentacle })
  }

  strokes = effects.count(effect => effect is :stroke(:down))
    - effects.count(effect => effect is :stroke(:up))
  @momentum = if strokes == 0 { @momentum * 3 / 4 } else { @momentum + strokes * stroke_force }
  if @wake > 0 { @wake -= 1 }
  if @momentum.abs() < @weight() { return }

  next_depth = Depth.of(@depth + @momentum.sign())
  @momentum = 0
  @depth = next_depth else return
  @wake = wake_ticks
  for edit body in @bodies { body.drag() }
}

// ## Growing

// What a tick counts as, for a body that's about to perform this action.
fn budding_of(
  body: Body,
  senses: Senses,
  tick: Int,
  action: Action,
  circumstances: Circumstances,
) -> Budding {
  if body.kind is not :bud or body.hindrance(:bud(none), circumstances) is not none { return :idle }
  if action is :bud(_) { return :budded }
  by_instinct = helm.instincts(:bud).decide(body, senses, tick)
  if by_instinct.action is :bud(_) { :held_back } else { :idle }
}

// A new body starts empty, and is fed by its neighbors like any other.
fn Piece.grow(edit self, effects: [Effect], edit nursery: Nursery) -> ProofOnly<List<Int>> {
  proved require effects.size == @bodies.size
  proved require every i, effect in effects { turn.is_own_effect(@bodies[i].kind, effect) }
  claim turn.is_growth(old @bodies, result, @bodies)
  claim every j, origin in result {
    turn.is_newborn(result, j) or turn.is_newborn(result, j + 1) == (effects[origin] is :birth(_))
  }

  claim turn.adds_only(old @bodies, old nursery.next_id, nursery.next_id, @bodies)

  spec var origins = range_list(0, effects.size)
  for at, effect in reverse effects {
    invariant turn.is_growth(old @bodies, origins, @bodies) and at <= origins.size
    invariant every j in 0..min(at + 1, effects.size) { j < origins.size and origins[j] == j }
    invariant every j in at..origins.size {
      turn.is_newborn(origins, j)
        or turn.is_newborn(origins, j + 1) == (effects[origins[j]] is :birth(_))
    }

    if effect is :birth(kind) {
      @bodies.insert(at + 1, nursery.hatch(kind))
      spec origins = origins[..at + 1] + [at] + origins[at + 1..]
    }
  }

  proof_only(origins)
}

// ## Predators

// Returns the predator, if it's close enough to this body to be sensed and stung.
pub fn Piece.predator_near(self, at: Size) -> Predator? {
  claim (result is not none)
    == (@predator is some(hunter)
      and any i, body in @bodies { body.id == hunter.target and (i - at).abs() <= 3 })

  hunter = try @predator
  if @around(at, predator.reach).any(body => body.id == hunter.target) { hunter } else { none }
}

// Every sting hits, since only a stinger that senses the predator can give one.
fn Piece.sting(edit self, effects: [Effect]) {
  proved require @predator is not none or every effect in effects { effect is not :sting }
  claim (@predator?.stings else 0)
    == ((old @predator)?.stings else 0) + effects.count(effect => effect is :sting)

  if edit @predator is some(hunter) { hunter.stings += effects.count(effect => effect is :sting) }
}

// Gives the predator its turn, or perhaps brings one. If it bites through the stem, this keeps the
// head's end, and returns the rest as a piece with the spare id.
pub fn Piece.face_predator(
  edit self,
  tick: Int,
  spare_id: PieceId,
  edit rng: random.Rng,
) -> Piece? {
  // Each body ends up in exactly one of the pieces, in the same order and with all that it held.
  claim match result {
    some(rest) => @bodies + rest.bodies == old @bodies and @bodies.size > 0 and rest.bodies.size > 0
    none => @bodies == old @bodies
  }

  var hunter = @predator.take() else {
    @predator = predator.perhaps_appear(@bodies, @depth, edit rng)
    return none
  }

  match hunter.close_in(@depth) {
    :circles => @predator = hunter
    :gives_up => {}
    :bites => {
      // Its target may have withered, or all that was behind it.
      at = try @bodies.find_where(body => body.id == hunter.target)
      if at + 1 == @bodies.size { return none }
      @broke_at = tick
      return Piece {
        id: spare_id,
        bodies: @bodies.split_off(at + 1),
        depth: @depth,
        broke_at: tick,
      }
    }
  }

  none
}
