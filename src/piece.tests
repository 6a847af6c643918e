import ./fixtures { all_resting, always_doing, piece_of, run }
import ./helm { Reflex }

test "whatever one body holds, it reaches no further than a step a tick" {
  (source, ticks) = (each(0..9), each(1..5))
  var plain = piece_of("WDSSDSSDW")
  var changed = copy plain
  changed.bodies[source] = Body {
    ..plain.bodies[source],
    food: 900,
    prey: 7,
    headward: [:hello],
    tailward: [:hello],
  }

  run(edit plain, ticks)
  run(edit changed, ticks)
  expect plain != changed
  for at in 0..9 {
    if (at - source).abs() > ticks { expect plain.bodies[at] == changed.bodies[at] }
  }
}

test "a body that answers a signal at once doesn't speed it up" {
  ticks = each(1..8)
  var piece = piece_of("WWWWWWWW")
  relay = Helm { reflexes: [Reflex { cue: :heard(:hello), response: :send(:hello) }] }
  var helms: Helms = Map.of(piece.bodies, body => (body.id, relay))
  helms[BodyId(0)] = Helm { reflexes: [Reflex { cue: :always, response: :send(:hello) }] }
  run(edit piece, ticks, helms)
  expect piece.bodies.find_last_where(body => body.hears(:hello)) == ticks
}

fn depth_after_strokes(headings: [body.Heading]) -> Depth {
  var piece = piece_of("WWDDDDDD")
  var helms = all_resting(piece)
  for at, heading in headings { helms[BodyId(at)] = always_doing(:swim(heading)) }

  run(edit piece, 6, helms)
  piece.depth
}

test "swimmers are faster together, and get nowhere against each other" {
  expect depth_after_strokes([:down]) == 53
  expect depth_after_strokes([:up, :up]) == 44
  expect depth_after_strokes([:up, :down]) == 50
}

test "a piece stays within the sea" {
  (heading, limit) = each((body.Heading.up, 21), (body.Heading.down, 119))
  var piece = Piece { ..piece_of("W"), depth: limit }
  run(edit piece, 5, Map.of_pairs([(BodyId(0), always_doing(:swim(heading)))]))
  expect piece.depth == if heading is :up { 20 } else { 120 }
}

test "swimming tangles the tentacles that are out" {
  var piece = piece_of("WSS")
  var helms = all_resting(piece)
  helms[BodyId(0)] = always_doing(:swim(:up))
  helms[BodyId(1)] = always_doing(:spread)
  run(edit piece, 1, helms)
  expect piece.bodies.map(body => body.is_tangled()) == [false, true, false]
}

fn catch_of(letters: Str, depth: Depth) -> Int {
  var piece = Piece { ..piece_of(letters), depth }, rng = random.new(1), total = 0
  for edit body in piece.bodies { _ = body.perform(:spread) }

  for _ in 0..1000 {
    piece.fish(0, edit rng)
    for edit body in piece.bodies { total += replace(edit body.prey, 0) }
  }

  total
}

test "a curtain catches more than scattered tentacles, and nothing outside the swarm" {
  expect catch_of("SSSWWWW", 50) > 2 * catch_of("SWWSWWS", 50)
  expect catch_of("SWWSWWS", 50) > 0
  expect catch_of("SSSWWWW", 55) == 0
}

test "stingers guide the swimmers to the swarm" {
  var piece = Piece { ..piece_of("WWDSSS"), depth: each(40, 60) }
  run(edit piece, 39)
  expect water.richness(piece.depth, 39) > 0
}

test "a new body goes right behind its bud, if the sea has room" {
  room = each(0, 1, 2)
  var piece = piece_of("BBW")
  var helms = all_resting(piece)
  for at in 0..2 { helms[BodyId(at)] = always_doing(:bud(:digester)) }

  run(edit piece, 10, helms, room)
  expect piece.bodies.map(body => Int(body.id)) == match room {
    0 => [0, 1, 2]
    1 => [0, 1, 1000, 2]
    else => [0, 1001, 1, 1000, 2]
  }
}

test "the stem closes up where a body withers" {
  var piece = piece_of("WDW")
  piece.bodies[1] = Body { ..piece.bodies[1], food: 0, starved: 29 }
  run(edit piece, 1)
  expect piece.bodies.map(body => Int(body.id)) == [0, 2]
}
