import ./body { Food, Signal }
import ./fixtures { all_resting, always_doing, piece_of, run, starve, unhindered }
import ./helm { Reflex }

test "whatever one body holds, it reaches no further than a step a tick" {
  (source, ticks) = (each(0..9), each(1..5))
  var plain = piece_of("WDSSDSSDW")
  var changed = copy plain
  changed.bodies[source] = Body {
    ..plain.bodies[source],
    food: 900,
    prey: 7,
    headward: [:hello],
    tailward: [:hello],
  }

  run(edit plain, ticks)
  run(edit changed, ticks)
  expect plain != changed
  for at in 0..9 {
    if (at - source).abs() > ticks { expect plain.bodies[at] == changed.bodies[at] }
  }
}

test "a body that answers a signal at once doesn't speed it up" {
  ticks = each(1..8)
  var piece = piece_of("WWWWWWWW")
  relay = Helm { reflexes: [Reflex { cue: :heard(:hello), response: :send(:hello) }] }
  var helms: Helms = Map.of(piece.bodies, body => (body.id, relay))
  helms[BodyId(0)] = Helm { reflexes: [Reflex { cue: :always, response: :send(:hello) }] }
  run(edit piece, ticks, helms)
  expect piece.bodies.find_last_where(body => body.hears(:hello)) == ticks
}

fn depth_after_strokes(headings: [body.Heading]) -> Depth {
  var piece = piece_of("WWDDDDDD")
  var helms = all_resting(piece)
  for at, heading in headings { helms[BodyId(at)] = always_doing(:swim(heading)) }

  run(edit piece, 6, helms)
  piece.depth
}

test "swimmers are faster together, and get nowhere against each other" {
  expect depth_after_strokes([:down]) == 52
  expect depth_after_strokes([:up, :up]) == 47
  expect depth_after_strokes([:up, :down]) == 50
}

test "a piece stays within the sea" {
  (heading, limit) = each((body.Heading.up, 21), (body.Heading.down, 119))
  var piece = Piece { ..piece_of("W"), depth: limit }
  run(edit piece, 5, Map.of_pairs([(BodyId(0), always_doing(:swim(heading)))]))
  expect piece.depth == if heading is :up { 20 } else { 120 }
}

test "swimming tangles the tentacles that are out" {
  var piece = piece_of("WSS")
  var helms = all_resting(piece)
  helms[BodyId(0)] = always_doing(:swim(:up))
  helms[BodyId(1)] = always_doing(:spread)
  run(edit piece, 2, helms)
  expect piece.bodies.map(body => body.is_tangled()) == [false, true, false]
}

fn catch_of(letters: Str, depth: Depth) -> Int {
  var piece = Piece { ..piece_of(letters), depth }, rng = random.new(1), total = 0
  for edit body in piece.bodies { _ = body.perform(:spread, unhindered) }

  for _ in 0..1000 {
    piece.fish(0, edit rng)
    for edit body in piece.bodies { total += replace(edit body.prey, 0) }
  }

  total
}

test "a curtain catches more than scattered tentacles, and nothing outside the swarm" {
  expect catch_of("SSSWWWW", 50) > 2 * catch_of("SWWSWWS", 50)
  expect catch_of("SWWSWWS", 50) > 0
  expect catch_of("SSSWWWW", 62) == 0
}

test "stingers guide the swimmers to the swarm" {
  var piece = Piece { ..piece_of("WWDSSS"), depth: each(40, 60) }
  run(edit piece, 39)
  expect water.richness(piece.depth, 39) > 0
}

test "a new body goes right behind its bud, if the sea has room" {
  room = each(0, 1, 2)
  var piece = piece_of("BBW")
  var helms = all_resting(piece)
  for at in 0..2 { helms[BodyId(at)] = always_doing(:bud(:digester)) }

  run(edit piece, 10, helms, room)
  expect piece.bodies.map(body => Int(body.id)) == match room {
    0 => [0, 1, 2]
    1 => [0, 1000, 1, 2]
    else => [0, 1001, 1, 1000, 2]
  }
}

test "when two buds are due and there's room for one, the other keeps its growth" {
  var piece = piece_of("BBW")
  var helms = all_resting(piece)
  for at in 0..2 { helms[BodyId(at)] = always_doing(:bud(:digester)) }

  run(edit piece, 10, helms, room: 1)
  buds = piece.bodies.filter(body => body.kind is :bud)
  expect buds.map(bud => (bud.births, bud.growth)).sorted() == [(0, 9), (1, 0)]
}

// Returns a lone bud's count after one tick.
fn held_after(own: Helm, food: Food, heard: List<Signal>, room: Int = 1) -> Int {
  var piece = piece_of("B")
  piece.bodies[0] = Body { ..piece.bodies[0], food, headward: heard }
  run(edit piece, 1, Map.of_pairs([(BodyId(0), own)]), room)
  piece.bodies[0].held_ticks
}

test "a resting bud is held back only if it could bud, and would by instinct" {
  var ordered = helm.instincts(:bud)
  ordered.order(:bud, :perform(:rest), 0, 1)
  own = each(Helm { reflexes: [] }, always_doing(:rest), ordered)
  expect held_after(own, 400, []) == 0
  expect held_after(own, 800, [:hungry]) == 0
  expect held_after(own, 800, [], room: 0) == 0
  expect held_after(own, 400, [:grow]) == 1
  expect held_after(own, 20, [:grow]) == 0
  expect held_after(own, 800, [:hungry, :grow]) == 1
  expect (held_after(own, 499, []), held_after(own, 500, [])) == (0, 1)
  expect (held_after(own, 29, [:grow]), held_after(own, 30, [:grow])) == (0, 1)
}

test "a bud isn't held back by its instincts, or by budding another kind" (
  food: Food,
  heard: List<Signal>,
) {
  expect held_after(each(helm.instincts(:bud), always_doing(:bud(:bud))), food, heard) == 0
}

test "a bud counts up to 300, in a row or not, and only a birth clears the count" {
  var piece = piece_of("B")
  piece.bodies[0].held_ticks = 290
  for (action, ticks, count) in [
    (Action.rest, 4, 294),
    (Action.bud(none), 8, 294),
    (Action.rest, 9, 300),
    (Action.bud(none), 1, 300),
    (Action.bud(none), 1, 0),
  ] {
    piece.bodies[0].food = 1000
    run(edit piece, ticks, Map.of_pairs([(BodyId(0), always_doing(action))]))
    expect piece.bodies[0].held_ticks == count
  }
}

test "a new body is fed in the tick that it's born" {
  var piece = piece_of("BD")
  piece.bodies[0].growth = 9
  run(edit piece, 1, Map.of_pairs([(BodyId(0), always_doing(:bud(:digester)))]))
  expect piece.bodies.size == 3 and not piece.bodies[1].is_hungry()
}

test "the stem closes up where a body withers" {
  var piece = piece_of("WDW")
  starve(edit piece.bodies[1])
  run(edit piece, 1)
  expect piece.bodies.map(body => Int(body.id)) == [0, 2]
}

fn hunted(letters: Str, target: Int) -> Piece {
  Piece { ..piece_of(letters), predator: Predator { target: BodyId(target), depth: 50 } }
}

// Runs until the predator is gone, and returns what it bit off.
fn finish_hunt(edit piece: Piece, helms: Helms) -> Piece? {
  var nursery = Nursery { next_id: 1000, room: 0 }, rng = random.new(1)
  for tick in 0..20 {
    _ = piece.advance(tick, helms, edit nursery, edit rng)
    rest = piece.face_predator(tick, PieceId(2), edit rng)
    if piece.predator is none { return rest }
  }

  panic("the predator is still there")
}

test "only the bodies near a predator sense it" {
  piece = hunted("WWWWWWWWWW", 5)
  for at in 0..10 {
    expect piece.senses(at, 0).is_predator_near == (2 <= at <= 8)
  }
}

test "an alarm saves a colony if it reaches the swimmers in time" {
  (target, survives) = each((8, true), (27, false))
  var piece = hunted("WWWWWW" + "D".repeat(24), target)
  rest = finish_hunt(edit piece, Map())
  expect (rest is none) == survives
  expect piece.bodies.size == if survives { 30 } else { 28 }
}

test "it takes two stingers, close to a predator, to drive it off" {
  (stingers, survives) = each(([0, 0], false), ([0, 6], true), ([0, 7], false))
  var piece = hunted("SSSSSSSS", 3)
  var helms = all_resting(piece)
  for at in stingers { helms[BodyId(at)] = always_doing(:sting) }

  expect (finish_hunt(edit piece, helms) is none) == survives
}

test "a predator can't bite off nothing" {
  var piece = hunted("DDD", each(2, 99))
  expect finish_hunt(edit piece, Map()) is none
  expect piece.bodies.size == 3
}

// Every body is given the same reflexes, without the check that a player's go through.
test "whatever its bodies are told, a piece can't do the work of a kind that it lacks" (
  reflexes: List<Reflex>,
) {
  (lacking, letters, work) = each(
    (Kind.swimmer, "SSDBSS", Action.swim(:down)),
    (Kind.stinger, "WWDBWW", Action.spread),
    (Kind.stinger, "WWDBWW", Action.sting),
    (Kind.digester, "WSSBSW", Action.digest),
    (Kind.bud, "WSSDSW", Action.bud(none)),
  )
  var piece = hunted(letters, 2)
  told = Helm { reflexes: reflexes + always_doing(work).reflexes }
  helms = Map.of(piece.bodies, body => (body.id, told))
  for edit body in piece.bodies { body.prey = 3 }

  for _ in 0..12 {
    before = copy piece
    run(edit piece, 1, helms)
    match lacking {
      :swimmer => expect piece.depth == 50 and piece.momentum == 0
      :stinger => {
        expect piece.predator?.stings == 0 and piece.bodies.all(body => body.catches == 0)
      }
      :digester => {
        expect piece.bodies.sum(body => body.food) < before.bodies.sum(body => body.food)
      }
      :bud => expect piece.bodies.size == letters.size
    }

    // A bud may just have made one.
    if lacking is not :bud and piece.bodies.any(body => body.kind == lacking) { return }
  }
}
