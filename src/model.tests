// Plays random games on both the crew and a slow, plain version of its rules.
import random
import ./body { Body, BodyId, Kind }
import ./commands
import ./crew { Crew }
import ./fixtures { one_of, piece_of, some_predator, some_signals }
import ./helm { Helm, Reflex }
import ./piece { Piece, PieceId }
import ./protocol { Command }
import ./sea { Sea }

// `diary` has each entry's tick, and words that must be in it.
data Member {
  name: Text,
  body: BodyId? = none,
  kind: Kind? = none,
  lists: Map<Kind, List<Reflex>> = Map(),
  follows: Bool = false,
  ticks_off_stem: Int = 0,
  lost_at: Int = -20,
  last_seen: Int = 0,
  diary: List<(Int, Text)> = [],
}

fn Member.list(self, kind: Kind) -> List<Reflex> {
  @lists.get(kind) else helm.instincts(kind).reflexes
}

fn Member.get(edit self, sea: Sea, id: BodyId, how: Str) {
  place = sea.find(id) else panic("it's in the sea")
  (@body, @kind, @ticks_off_stem) = (id, place.body().kind, 0)
  words =
    "{how} the {place.body().kind.name} at place {place.at + 1} of piece {Int(place.piece.id)}."
  @diary.push((sea.tick, words))
}

fn Member.lose(edit self, tick: Int, why: Str) {
  (@body, @lost_at) = (none, tick)
  @diary.push((tick, why))
}

fn open_body(members: [Member], sea: Sea, kind: Kind?) -> BodyId? {
  main = try sea.main_stem()
  free = main.bodies.filter(body => members.all(member => member.body != body.id))
  if free.size == 1 { none } else { free.first_where(body => kind == body.kind)?.id }
}

fn end_tick(edit members: List<Member>, sea: Sea, broken: [PieceId]) {
  for edit member in members {
    is_away = sea.tick - member.last_seen > 302_400
    if is_away { member.follows = false }
    place = sea.find(member.body else continue)
    if place is none {
      member.lose(sea.tick, "withered")
    } else if place?.body().breaks_free() == true {
      member.follows = false
      member.lose(sea.tick, "held back")
    } else if is_away {
      member.lose(sea.tick, "away for a week")
    }

    is_off = member.follows and place?.piece.id != sea.main_stem()?.id
    member.ticks_off_stem = if is_off { member.ticks_off_stem + 1 } else { 0 }
  }

  for i in 0..members.size {
    place = sea.find(members[i].body else continue) else panic("it lives")
    if members[i].ticks_off_stem >= 100 and open_body(members, sea, members[i].kind) is not none {
      members[i].lose(sea.tick, "stranded")
    } else if broken.has(place.piece.id) {
      members[i].diary.push(
        (sea.tick, "piece {Int(place.piece.id)}, with {place.piece.bodies.size} bod")
      )
    }
  }

  members.sort_by(member => (member.lost_at, member.name[..]))
  for i in 0..members.size {
    if members[i].follows and members[i].body is none and sea.tick >= members[i].lost_at + 20 {
      members[i].get(sea, open_body(members, sea, members[i].kind) else continue, "placed in")
    }
  }
}

// Gives a random command, which has to be refused just when the model refuses it.
fn play(edit members: List<Member>, edit crew: Crew, sea: Sea, edit rng: random.Rng) {
  piece = one_of(sea.pieces, edit rng)
  at = rng.below(piece.bodies.size)
  is_free = members.all(member => member.body != piece.bodies[at].id)
  reflex = Reflex { cue: :fed, response: :send(one_of([:hello, :grow], edit rng)) }
  inhabit = Command.inhabit(:place(at + 1), piece.id)
  command = one_of(
    [
      inhabit,
      inhabit,
      inhabit,
      :follow(true),
      :follow(true),
      :follow(true),
      :follow(false),
      :leave,
      :learn(reflex),
      :forget_all,
      :reset,
    ],
    edit rng,
  )

  edit member = members[rng.below(members.size)]
  is_allowed = match command {
    :inhabit(_, _) => is_free and member.body is none and sea.tick >= member.lost_at + 20
    :follow(_) => true
    else => member.body is not none
  }

  var draft = copy crew
  reply = commands.run(edit draft, sea, member.name, command) catch _ { "" }
  expect reply.is_empty() != is_allowed
  if not is_allowed { return }
  expect draft.carries_reflexes(crew) and draft.changes_only_own(crew, member.name)
  crew = draft
  member.last_seen = sea.tick
  match (command, member.kind) {
    (:inhabit(_, _), _) => member.get(sea, piece.bodies[at].id, "took")
    (:follow(true), _) => member.follows = true
    (:follow(false), _) => (member.follows, member.ticks_off_stem) = (false, 0)
    (:leave, _) => {
      member.follows = false
      member.lose(sea.tick, "left")
    }
    (:learn(_), some(kind)) =>
      member.lists[kind] = [reflex] + member.list(kind).filter(known => known != reflex)
    (:forget_all, some(kind)) => member.lists[kind] = []
    (:reset, some(kind)) => _ = member.lists.swap_remove(kind)
    else => panic("it wasn't drawn")
  }

  // Now and then their week is nearly over.
  if rng.below(8) == 0 {
    member.last_seen -= 302_400 - rng.below(150)
    crew.mark_seen(member.name, member.last_seen)
  }
}

// Has the sea move on a tick, and returns the pieces that broke in it.
fn stir(edit sea: Sea, edit rng: random.Rng) -> List<PieceId> {
  for edit piece in sea.pieces {
    piece.predator = some_predator(piece.bodies, piece.depth, edit rng)
    for edit body in piece.bodies {
      (body.headward, body.held_ticks) = (some_signals(edit rng), 300)
      body.budding = if body.kind is :bud and rng.below(200) == 0 { :held_back } else { :idle }
    }
  }

  tick = sea.tick
  sea.tick += 1
  edit piece = sea.pieces[rng.below(sea.pieces.size)]
  at = rng.below(piece.bodies.size)
  match rng.below(150) {
    0..=5 => {
      piece.bodies.insert(at, Body {
        id: BodyId(sea.next_body_id),
        kind: one_of(Kind.all, edit rng),
      })

      sea.next_body_id += 1
    }
    6..=8 if at > 0 => _ = piece.bodies.remove(at)
    9 if at > 0 => {
      piece.broke_at = tick
      bodies = piece.bodies.split_off(at)
      ids: List<PieceId> = [piece.id, PieceId(100 + tick)]
      sea.pieces.push(Piece { id: ids[1], bodies, depth: 50, broke_at: tick })
      return ids
    }
    else => {}
  }

  []
}

fn expect_agreement(member: Member, crew: Crew) {
  expect crew.body_of(member.name) == member.body
    and crew.is_following(member.name) == member.follows
  if crew.berth_of(member.name) is some((_, berth)) {
    expect berth.helm == Helm { reflexes: member.list(berth.kind) }
  }
}

test "the crew agrees with a plain version of its rules" (seed: u64) {
  var rng = random.new(seed), crew = Crew.new()
  var members = ["a", "a1", "a10", "a2", "b", "c", "d"].map(name => Member { name })
  var sea = Sea { pieces: [piece_of("WDBSSWDSSD")], next_body_id: 10 }
  bodies = sea.pieces[0].bodies.split_off(5 + rng.below(3))
  sea.pieces.push(Piece { id: PieceId(2), bodies, depth: 50 })

  // In about half of the games, there are hardly enough bodies to go round.
  for i in 0..one_of([0, 5], edit rng) { members.push(Member { name: "e{i}" }) }

  for _ in 0..one_of([20, 150], edit rng) { play(edit members, edit crew, sea, edit rng) }

  for _ in 0..300 {
    if rng.below(6) == 0 { play(edit members, edit crew, sea, edit rng) }
    broken = stir(edit sea, edit rng)
    before = copy crew
    crew.end_tick(sea)
    end_tick(edit members, sea, broken)
    for member in members { expect_agreement(member, crew) }

    // A rule that refused a fair tick could stop the game for good.
    expect crew.ends_only_with_cause(before, sea) and crew.places_only_followers(before)
    expect crew.makes_movers_wait(before, sea.tick) and crew.carries_reflexes(before)
  }

  for member in members.filter(each => not each.diary.is_empty()) {
    shown = crew.diaries.show(member.name)
    expect shown.lines().size == min(member.diary.size, 20)
    for i, (tick, words) in member.diary.last_items(20) {
      expect shown.lines()[i].starts_with("Tick {tick}: ") and shown.lines()[i].contains(words)
    }
  }
}
