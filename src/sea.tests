import ./fixtures { all_resting, always_doing, piece_of }
import ./helm { Helm, Reflex }
import ./predator { Predator }

fn sea_of(pieces: List<Piece>) -> Sea { Sea { pieces, next_body_id: 5000, next_piece_id: 10 } }

fn Sea.run(edit self, ticks: Int, helms: Helms = Map()) {
  var rng = random.new(1)
  for _ in 0..ticks { @advance(helms, edit rng) }
}

// The stem is about to be bitten between its bodies 3 and 4.
fn about_to_break() -> Sea {
  sea_of([
    Piece {
      ..piece_of("WDBSWDBS"),
      predator: Predator { target: BodyId(3), depth: 50, bites_in: 1 },
    },
  ])
}

test "nothing passes across a break, in either direction" {
  (busy, quiet) = each((0, 1), (1, 0))
  var plain = about_to_break()
  resting = all_resting(plain.pieces[0])
  plain.run(1, resting)
  expect plain.pieces.map(piece => piece.bodies.map(body => Int(body.id)))
    == [[0, 1, 2, 3], [4, 5, 6, 7]]

  var changed = copy plain, shouting = copy resting
  for edit body in changed.pieces[busy].bodies {
    body = Body { ..body, food: 1000, prey: 9, headward: [:alarm], tailward: [:alarm] }
    shouting[body.id] = Helm { reflexes: [Reflex { cue: :always, response: :send(:hello) }] }
  }

  for _ in 0..10 {
    plain.run(1, resting)
    changed.run(1, shouting)
    expect plain.pieces[quiet] == changed.pieces[quiet]
  }
}

test "a stray piece drifts off, unless somebody lives in it" {
  is_crewed = each(false, true)
  var sea = about_to_break(), helms: Helms = Map()
  for edit body in sea.pieces[0].bodies {
    body.food = 1000
    if body.id == BodyId(6) { body.kind = :swimmer }
  }

  if is_crewed { helms[BodyId(7)] = always_doing(:rest) }
  sea.run(drift_ticks - 1, helms)
  expect sea.find(BodyId(7)) is not none
  sea.run(1, helms)
  expect (sea.find(BodyId(7)) is not none) == is_crewed
}

test "the main stem doesn't drift off, even with nobody in it" {
  var sea = sea_of([Piece { ..piece_of("WDBS"), abandoned_for: drift_ticks - 1 }])
  sea.run(1)
  expect sea.piece(PieceId(1))?.abandoned_for == 0
}

test "a larva hatches when nothing can grow, and is the main stem even beside a longer one" {
  var sea = sea_of([piece_of("WDS".repeat(10))])
  sea.run(2)
  expect sea.pieces.map(piece => piece.bodies.size) == [30, 13]
  expect sea.main_stem()?.id == PieceId(10)
}

test "a piece that can't grow, and leaves no room for a larva, drifts off like any other" {
  var sea = sea_of([Piece { ..piece_of("WDS".repeat(330)), abandoned_for: drift_ticks - 2 }])
  sea.run(2)
  expect sea.pieces.map(piece => piece.bodies.size) == [13]
}

test "the sea never holds more than its limit" {
  var sea = sea_of([piece_of("WDS" + "B".repeat(max_bodies - 8))])
  sea.run(10, Map.of(sea.pieces[0].bodies, body => (body.id, always_doing(:bud(none)))))
  expect sea.population() == max_bodies and sea.has_each_body_once()
}

test "left to its instincts, the colony grows, breaks and lives on, and no body is mislaid" {
  var sea = Sea.new(), rng = random.new(each(0..3)), breaks = 0
  for _ in 0..2000 {
    before = copy sea
    sea.advance(Map(), edit rng)
    expect sea.has_each_body_once() and sea.pieces.any(can_grow)
    if sea.pieces.any(piece => piece.broke_at == before.tick) { breaks += 1 }

    remaining = Set.of(sea.pieces.flat_map(piece => piece.bodies.map(body => body.id)))
    for piece in before.pieces {
      if piece.abandoned_for == drift_ticks - 1 { continue }
      for body in piece.bodies { expect remaining.has(body.id) or body.starved == 29 }
    }
  }

  expect sea.record >= 35 and breaks > 0
}
