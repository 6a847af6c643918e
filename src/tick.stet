// What a tick of the whole sea may do, for claims to use. None of this runs.
import ./body { Body, BodyId, Kind }
import ./helm
import ./piece { Helms, Piece, PieceId }
import ./sea { Sea }
import ./turn { one_if, Turn }

// What became of one piece: its turn, and then its two ends if it was bitten, or else just `head`.
pub spec data Fate { turn: Turn, head: Piece, tail: Piece? }

// Each piece has one turn, by itself. All that's in the sea afterward comes from one such turn or
// is a new larva, and all that comes from a turn is still there, unless it has drifted off.
pub spec fn is_tick(was: Sea, helms: Helms, fates: [Fate], now: Sea) -> Bool {
  now.tick == was.tick + 1
    and fates.size == was.pieces.size
    and (every i, fate in fates { is_fate(was.pieces[i], was.tick, helms, fate) })
    and (every piece in now.pieces { is_larva(piece, was) or is_left_by(fates, piece) })
    and every fate in fates {
      (is_among(now.pieces, fate.head) or may_go(fate.head, helms))
        and (if fate.tail is some(tail) { is_among(now.pieces, tail) })
    }
}

// The bite comes after the stem's step, so in the tick of a break too, the two ends hold just what
// their bodies held on the whole stem. A stem breaks only behind the body that a predator circled.
pub spec fn is_fate(was: Piece, tick: Int, helms: Helms, fate: Fate) -> Bool {
  turn.is_turn(was, tick, helms, fate.turn)
    and turn.is_by_specialists(was, fate.head)
    and fate.head.id == was.id
    and fate.head.abandoned_for == was.abandoned_for
    and match fate.tail {
      none => fate.head.bodies == fate.turn.survivors()
      some(tail) => fate.head.bodies + tail.bodies == fate.turn.survivors()
        and tail.bodies.size > 0
        and was.predator is some(hunter)
        and hunter.bites_in <= 1
        and fate.head.bodies.last()?.id == hunter.target
        and tail
          == Piece { id: tail.id, bodies: tail.bodies, depth: fate.head.depth, broke_at: tick }
    }
}

pub spec fn is_left_by(fates: [Fate], piece: Piece) -> Bool {
  any fate in fates {
    is_same(piece, fate.head) or (fate.tail is some(tail) and is_same(piece, tail))
  }
}

pub spec fn is_among(pieces: [Piece], piece: Piece) -> Bool {
  any other in pieces { is_same(other, piece) }
}

pub spec fn is_same(one: Piece, other: Piece) -> Bool {
  one == Piece { ..other, abandoned_for: one.abandoned_for }
}

// A piece may go if all of it has withered, or on its 150th tick with no player.
pub spec fn may_go(piece: Piece, helms: Helms) -> Bool {
  piece.bodies.size == 0
    or (piece.abandoned_for >= 149 and every body in piece.bodies { not helms.has(body.id) })
}

pub spec fn drifts_fairly(was: Piece, helms: Helms, abandoned_for: Int) -> Bool {
  if was.bodies.any(body => helms.has(body.id)) { return abandoned_for == 0 }
  abandoned_for == was.abandoned_for + 1 or (abandoned_for == 0 and has_every_kind(was))
}

pub spec fn has_every_kind(piece: Piece) -> Bool {
  every kind: Kind {
    any body in piece.bodies { body.kind == kind }
  }
}

// A larva's bodies are all new, and carry nothing from the old sea.
pub spec fn is_larva(piece: Piece, was: Sea) -> Bool {
  piece.bodies.size == 13 and every body in piece.bodies {
    Int(body.id) >= was.next_body_id and body == Body { id: body.id, kind: body.kind, food: 800 }
  }
}

// The harm: a tick never loses a body, unless it was on its last tick of starving, or had no player
// and was in a piece on its last tick of drifting.
pub proof fn no_body_is_mislaid(
  was: Sea,
  helms: Helms,
  fates: [Fate],
  now: Sea,
  i: Size,
  at: Size,
) {
  require is_tick(was, helms, fates, now) and i < was.pieces.size and at < was.pieces[i].bodies.size

  spec body = was.pieces[i].bodies[at]
  claim now.pieces.any(
    piece => piece.bodies.any(each => each.id == body.id and each.kind == body.kind)
  )
    or body.starved >= 29
    or (was.pieces[i].abandoned_for >= 149 and not helms.has(body.id))

  spec fate = fates[i]
  turn.growth_keeps(fate.turn.worked, fate.turn.origins, fate.turn.grown, at)
  spec stepped = fate.turn.stepped[turn.new_place(fate.turn.origins, at)]
  prove stepped.id == body.id and stepped.kind == body.kind
  if body.starved < 29 { prove fate.turn.survivors().has(stepped) }
}

// The harm: a bud never breaks free of a player who keeps to its instincts, whatever its count.
pub proof fn instincts_cost_no_bud(
  was: Sea,
  helms: Helms,
  fates: [Fate],
  now: Sea,
  i: Size,
  at: Size,
) {
  require is_tick(was, helms, fates, now) and i < now.pieces.size and at < now.pieces[i].bodies.size

  spec body = now.pieces[i].bodies[at]
  claim if helms.get(body.id) == helm.instincts(body.kind) { not body.breaks_free() }

  prove every k, fate in fates {
    every each in fate.turn.survivors() { turn.is_unheld_by_instinct(each, helms) }
  } by {
    turn.instincts_hold_nothing_back(was.pieces[k], was.tick, helms, fate.turn)
  }
}

// ## A sound sea

// This is true of a new sea, and every tick keeps it true.
pub spec fn is_sound(sea: Sea) -> Bool {
  has_unique_ids(sea) and every piece in sea.pieces { has_proper_tentacles(piece.bodies) }
}

// No body is in two places, no two pieces have one number, and the ids that are still to be given
// out aren't in use.
pub spec fn has_unique_ids(sea: Sea) -> Bool {
  (every id: BodyId {
    places_of(id, sea.pieces) <= one_if(Int(id) < sea.next_body_id)
  })
    and every id: PieceId {
      pieces_with(id, sea.pieces) <= one_if(Int(id) < sea.next_piece_id)
    }
}

pub spec fn places_of(id: BodyId, pieces: [Piece]) -> Int {
  pieces.sum(piece => turn.copies_of(id, piece.bodies))
}

pub spec fn pieces_with(id: PieceId, pieces: [Piece]) -> Int {
  pieces.count(piece => piece.id == id)
}

// Only stingers have tentacles out.
spec fn has_proper_tentacles(stem: [Body]) -> Bool {
  every body in stem { body.kind is :stinger or body.tentacle is :furled }
}

pub proof fn tentacles_stay_proper(was: Sea, helms: Helms, fates: [Fate], now: Sea) {
  require is_tick(was, helms, fates, now)
  claim if is_sound(was) {
    every piece in now.pieces { has_proper_tentacles(piece.bodies) }
  }

  if is_sound(was) {
    prove every i, fate in fates {
      has_proper_tentacles(fate.head.bodies) and has_proper_tentacles(fate.tail?.bodies else [])
    } by {
      // It holds at each stage of the turn.
      prove has_proper_tentacles(fate.turn.worked)
      prove has_proper_tentacles(fate.turn.grown)
      prove has_proper_tentacles(fate.turn.stepped)
      prove has_proper_tentacles(fate.turn.survivors())
    }
  }
}
