// All the pieces of the colony, and the passing of time.
import random
import ./body { Body, BodyId, Kind }
import ./piece { Helms, Nursery, Piece, PieceId }
import ./tick { Fate }
import ./turn { one_if }
import ./water

pub const max_bodies = 1000
pub const drift_ticks = 150

const larva_food = 800

const larva: [Kind; 13] = [
  :swimmer,
  :swimmer,
  :digester,
  :bud,
  :digester,
  :stinger,
  :stinger,
  :stinger,
  :swimmer,
  :digester,
  :stinger,
  :stinger,
  :stinger,
]

pub data Sea {
  tick: Int = 0,  // the tick that will run next
  pieces: List<Piece> = [],
  next_body_id: Int = 1,
  next_piece_id: Int = 1,
  record: Size = 0,  // the most bodies that one piece has ever had
}

// Where a body is. `at` counts from the head.
pub data Place { piece: read Piece, at: Size }

pub fn Place.body(self) -> read Body { @piece.bodies[@at] }

pub fn Sea.new() -> Sea {
  claim tick.is_sound(result)

  var sea = Sea {}
  sea.hatch_if_barren()
  sea.record = larva.size
  sea
}

pub fn Sea.find(self, id: BodyId) -> Place? {
  for piece in @pieces {
    if piece.bodies.find_where(body => body.id == id) is some(at) { return Place { piece, at } }
  }

  none
}

pub fn Sea.piece(self, id: PieceId) -> read Piece? { @pieces.first_where(piece => piece.id == id) }

pub fn Sea.population(self) -> Int { @pieces.sum(piece => piece.bodies.size) }

pub fn Sea.has_room(self) -> Bool { @nursery().room > 0 }

pub fn Sea.body_ids(self) -> List<BodyId> {
  claim every piece in @pieces {
    every body in piece.bodies { result.has(body.id) }
  }

  @pieces.flat_map(piece => piece.bodies.map(body => body.id))
}

pub fn Sea.freed_buds(self) -> List<BodyId> {
  claim every id in result {
    any piece in @pieces {
      any body in piece.bodies { body.id == id and body.breaks_free() }
    }
  }

  @pieces.flat_map(piece => piece.bodies.filter(body => body.breaks_free()).map(bud => bud.id))
}

pub fn Sea.has_each_body_once(self) -> Bool {
  ids = @body_ids()
  Set.of(ids).size == ids.size
}

pub fn Sea.has_each_number_once(self) -> Bool {
  Set.of(@pieces.map(piece => piece.id)).size == @pieces.size
}

// Returns false if a tick has left a body in no piece, though it could neither wither nor drift
// off.
pub fn Sea.mislays_nobody(self, before: Sea, has_player: fn(BodyId) -> Bool) -> Bool {
  remaining = Set.of(@body_ids())
  before.pieces.all(piece => piece.bodies.all(was => {
    remaining.has(was.id)
      or was.starved >= body.starvation_ticks - 1
      or (piece.abandoned_for >= drift_ticks - 1 and not has_player(was.id))
  }))
}

// The main stem is the longest piece that can still grow, or the oldest if there's a tie.
pub fn Sea.main_stem(self) -> read Piece? {
  claim (result is not none) == @pieces.any(piece => tick.has_every_kind(piece))
  claim if result is some(main) {
    @pieces.has(main) and tick.has_every_kind(main) and every piece in @pieces {
      if tick.has_every_kind(piece) { piece.bodies.size <= main.bodies.size }
    }
  }

  @pieces[try @find_main_stem()]
}

fn Sea.find_main_stem(self) -> Size? {
  at = try @pieces.find_max_by(piece => (can_grow(piece), piece.bodies.size, -Int(piece.id)))
  if can_grow(@pieces[at]) { at } else { none }
}

// To go on growing takes a body of every kind.
fn can_grow(piece: Piece) -> Bool {
  claim result == tick.has_every_kind(piece)

  Kind.all.all(kind => piece.bodies.any(body => body.kind == kind))
}

pub fn Sea.advance(edit self, helms: Helms, edit rng: random.Rng) {
  claim any fates: List<Fate> { tick.is_tick(old self, helms, fates, self) }
  claim if tick.is_sound(old self) { tick.is_sound(self) }

  fates = @take_turns(helms, edit rng)
  @tick += 1
  @lose_strays(helms)
  @hatch_if_barren()
  for piece in @pieces { @record = max(@record, piece.bodies.size) }

  proof tick.tentacles_stay_proper(old self, helms, fates, self)
}

// What's broken off joins the sea last, so that it doesn't get a second turn.
fn Sea.take_turns(edit self, helms: Helms, edit rng: random.Rng) -> ProofOnly<List<Fate>> {
  claim if tick.has_unique_ids(old self) { tick.has_unique_ids(self) }
  claim result.size == old @pieces.size and @next_body_id >= old @next_body_id
  claim every i, fate in result { tick.is_fate((old @pieces)[i], @tick, helms, fate) }
  claim every piece in @pieces {
    any fate in result { piece == fate.head or fate.tail == piece }
  }

  claim every fate in result {
    @pieces.has(fate.head) and (if fate.tail is some(tail) { @pieces.has(tail) })
  }

  var nursery = @nursery(), broken_off = List<Piece>()
  spec var fates: List<Fate> = []
  for at, edit piece in @pieces {
    invariant @next_piece_id >= old @next_piece_id
    invariant every id: BodyId {
      tick.places_of(id, @pieces) + tick.places_of(id, broken_off)
        <= tick.places_of(id, old @pieces) + one_if(old @next_body_id <= Int(id) < nursery.next_id)
    }

    invariant every id: PieceId {
      tick.pieces_with(id, @pieces) + tick.pieces_with(id, broken_off)
        <= tick.pieces_with(id, old @pieces)
          + one_if(old @next_piece_id <= Int(id) < @next_piece_id)
    }

    invariant fates.size == at and nursery.next_id >= old @next_body_id
    invariant every i, fate in fates {
      tick.is_fate((old @pieces)[i], @tick, helms, fate) and @pieces[i] == fate.head
    }

    invariant every tail in broken_off {
      any fate in fates { fate.tail == tail }
    }

    invariant every fate in fates {
      if fate.tail is some(tail) { broken_off.has(tail) }
    }

    turn = piece.advance(@tick, helms, edit nursery, edit rng)
    tail = piece.face_predator(@tick, PieceId(@next_piece_id), edit rng)
    spec fates = fates + [Fate { turn, head: piece, tail }]
    if tail is some(rest) {
      broken_off.push(rest)
      @next_piece_id += 1
    }
  }

  @pieces.append(broken_off)
  @next_body_id = nursery.next_id
  proof_only(fates)
}

fn Sea.nursery(self) -> Nursery {
  Nursery { next_id: @next_body_id, room: max_bodies - @population() }
}

// Pieces that nobody lives in drift off, or they'd take the room that the main stem grows into.
fn Sea.lose_strays(edit self, helms: Helms) {
  claim if tick.has_unique_ids(old self) { tick.has_unique_ids(self) }
  claim every piece in @pieces {
    any was in old @pieces { tick.is_same(piece, was) }
  }

  claim every was in old @pieces { tick.is_among(@pieces, was) or tick.may_go(was, helms) }

  // A piece that can't grow and has no player drifts a tick further, and none drifts faster.
  claim every piece in @pieces {
    piece.abandoned_for < 150 and any was in old @pieces {
      tick.is_same(piece, was) and tick.drifts_fairly(was, helms, piece.abandoned_for)
    }
  }

  main_at = @find_main_stem()
  for at, edit piece in @pieces {
    invariant every i in 0..at {
      tick.is_same(@pieces[i], (old @pieces)[i])
        and (@pieces[i].abandoned_for < drift_ticks or tick.may_go((old @pieces)[i], helms))
        and tick.drifts_fairly((old @pieces)[i], helms, @pieces[i].abandoned_for)
    }

    invariant every id: BodyId {
      tick.places_of(id, @pieces) == tick.places_of(id, old @pieces)
    }

    invariant every id: PieceId {
      tick.pieces_with(id, @pieces) == tick.pieces_with(id, old @pieces)
    }

    is_wanted = at == main_at or piece.bodies.any(body => helms.has(body.id))
    piece.abandoned_for = if is_wanted { 0 } else { piece.abandoned_for + 1 }
  }

  @pieces.retain(piece => not piece.bodies.is_empty() and piece.abandoned_for < drift_ticks)
}

// If nothing in the sea can grow any more, the game starts again from a larva.
fn Sea.hatch_if_barren(edit self) {
  claim if tick.has_unique_ids(old self) { tick.has_unique_ids(self) }
  claim (old @pieces).is_prefix_of(@pieces)
  claim every piece in @pieces[old @pieces.size..] { tick.is_larva(piece, old self) }

  var nursery = @nursery()
  if @pieces.any(can_grow) or nursery.room < larva.size { return }

  var bodies = List<Body>()
  for kind in larva {
    invariant turn.adds_only([], @next_body_id, nursery.next_id, bodies)

    bodies.push(Body { ..nursery.hatch(kind), food: larva_food })
  }

  @pieces.push(Piece { id: PieceId(@next_piece_id), bodies, depth: water.swarm_depth(@tick) })
  @next_piece_id += 1
  @next_body_id = nursery.next_id
}
