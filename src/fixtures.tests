// Helpers for the tests of several modules.
import random
import ./body { Action, Body, BodyId, Kind }
import ./helm { Helm, Reflex }
import ./piece { Helms, Nursery, Piece, PieceId }

// Makes a piece in the middle of the swarm. Each letter is a body, whose id is its position: W for
// a swimmer, S for a stinger, D for a digester and B for a bud.
pub fn piece_of(letters: Str) -> Piece {
  bodies =
    List.filled_by(letters.size, i => Body { id: BodyId(i), kind: kind_of(letters[i]), food: 400 })
  Piece { id: PieceId(1), bodies, depth: 50 }
}

table kind_of(letter: u8) -> Kind {
  'W'  => :swimmer
  'S'  => :stinger
  'D'  => :digester
  else => :bud
}

pub fn always_doing(action: Action) -> Helm {
  Helm { reflexes: [Reflex { cue: :always, response: :perform(action) }] }
}

// Helms under which no body does anything.
pub fn all_resting(piece: Piece) -> Helms {
  Map.of(piece.bodies, body => (body.id, always_doing(:rest)))
}

// Advances a piece from tick 0, with the same luck every time.
pub fn run(edit piece: Piece, ticks: Int, helms: Helms = Map(), room: Int = 100) {
  var nursery = Nursery { next_id: 1000, room }, rng = random.new(1)
  for tick in 0..ticks { _ = piece.advance(tick, helms, edit nursery, edit rng) }
}
