// Helpers for the tests of several modules.
import random
import ./body { Action, Body, BodyId, Budding, Circumstances, Kind, Signal }
import ./helm { Helm, Reflex }
import ./piece { Helms, Nursery, Piece, PieceId }
import ./predator { Predator }
import ./sea { Place, Sea }

// Makes a piece in the middle of the swarm. Each letter is a body, whose id is its position: W for
// a swimmer, S for a stinger, D for a digester and B for a bud.
pub fn piece_of(letters: Str) -> Piece {
  bodies =
    List.filled_by(letters.size, i => Body { id: BodyId(i), kind: kind_of(letters[i]), food: 400 })
  Piece { id: PieceId(1), bodies, depth: 50 }
}

table kind_of(letter: u8) -> Kind {
  'W'  => :swimmer
  'S'  => :stinger
  'D'  => :digester
  else => :bud
}

pub fn place_of(id: BodyId, sea: Sea) -> Place { sea.find(id) else panic("the body is in the sea") }

// In these, nothing beyond a body keeps it from any action.
pub const unhindered = Circumstances {
  has_room: true,
  is_predator_near: true,
  is_head: false,
  is_tail: false,
}

// Has a body wither in the next tick.
pub fn starve(edit body: Body) { (body.food, body.starved) = (0, 29) }

pub fn always_doing(action: Action) -> Helm {
  Helm { reflexes: [Reflex { cue: :always, response: :perform(action) }] }
}

// Helms under which no body does anything.
pub fn all_resting(piece: Piece) -> Helms {
  Map.of(piece.bodies, body => (body.id, always_doing(:rest)))
}

// Advances a piece from tick 0, with the same luck every time.
pub fn run(edit piece: Piece, ticks: Int, helms: Helms = Map(), room: Int = 100) {
  var nursery = Nursery { next_id: 1000, room }, rng = random.new(1)
  for tick in 0..ticks { _ = piece.advance(tick, helms, edit nursery, edit rng) }
}

pub fn one_of<T: Copy + Owned>(choices: [T], edit rng: random.Rng) -> T {
  choices[rng.below(choices.size)]
}

pub fn some_signals(edit rng: random.Rng) -> List<Signal> {
  List.filled_by(rng.below(3), i => Signal.all[4 * i + rng.below(4)])
}

// Perhaps a predator, which is about to bite or nearly driven off as often as not.
pub fn some_predator(stem: [Body], depth: Int, edit rng: random.Rng) -> Predator? {
  if rng.below(4) == 0 { return none }
  Predator {
    target: one_of(stem, edit rng).id,
    depth,
    bites_in: one_of([1, 1, 2, 20], edit rng),
    stings: one_of([0, 0, 23], edit rng),
  }
}

// A sea in which much is about to happen: births, deaths, bites, and pieces drifting off.
pub fn eventful_sea(edit rng: random.Rng) -> Sea {
  var sea = Sea { tick: rng.below(2400) }
  for _ in 0..=rng.below(3) {
    bodies = List.filled_by(1 + rng.below(14), i => some_body(sea.next_body_id + i, edit rng))
    depth = 45 + rng.below(40)
    sea.pieces.push(Piece {
      id: PieceId(sea.next_piece_id),
      bodies,
      depth,
      predator: some_predator(bodies, depth, edit rng),
      abandoned_for: one_of([0, 0, 148, 149], edit rng),
    })

    sea.next_body_id += bodies.size
    sea.next_piece_id += 1
  }

  sea
}

fn some_body(id: Int, edit rng: random.Rng) -> Body {
  kind = one_of(Kind.all, edit rng)
  food = one_of([0, 0, 31, 400, 600, 1000], edit rng)
  Body {
    id: BodyId(id),
    kind,
    food,
    prey: one_of([0, 0, 1, 5, 9], edit rng),
    headward: some_signals(edit rng),
    tailward: some_signals(edit rng),
    tentacle: if kind is :stinger {
      one_of([:furled, :spread, :tangled(2)], edit rng)
    } else {
      :furled
    },
    growth: if kind is :bud { 7 + rng.below(3) } else { 0 },
    budding: if kind is :bud { one_of(Budding.all, edit rng) } else { :idle },
    held_ticks: if kind is :bud { one_of([0, 239, 298, 299, 300], edit rng) } else { 0 },
    starved: if food == 0 { 28 + rng.below(2) } else { 0 },
  }
}
