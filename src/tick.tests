// These run whole ticks, and use none of the spec functions that the proofs do.
import random
import ./body { Action, Kind, Side }
import ./fixtures { all_resting, always_doing, eventful_sea, one_of, piece_of, starve }
import ./helm { Helm, Reflex }
import ./predator { Predator }

table jobs(kind: Kind) -> List<Action> {
  :swimmer  => [:swim(:up), :swim(:down), :rest]
  :stinger  => [:spread, :furl, :sting]
  :digester => [:digest, :digest, :rest, :feed(:head), :feed(:tail)]
  :bud      => [:bud(none), :bud(:bud)]
}

// Each body keeps to one job, since a change of job can be felt far away through the water. It
// also answers a signal at once, to carry it as fast as it can go.
fn busy_helms(sea: Sea, edit rng: random.Rng) -> Helms {
  var helms: Helms = Map()
  for body in sea.pieces.flat_map(piece => piece.bodies) {
    var helm = always_doing(one_of(jobs(body.kind), edit rng))
    helm.reflexes.push(Reflex { cue: :heard(:hello), response: :send(:hello) })
    helms[body.id] = helm
  }

  helms
}

fn after_tick(take sea: Sea, helms: Helms, luck: u64) -> Sea {
  var rng = random.new(luck)
  sea.advance(helms, edit rng)
  sea
}

// Changes what a body holds, but not whether it has the strength for its job.
fn mark(edit body: Body) {
  body.headward = if body.headward.has(:hello) { [] } else { [:hello] }
  body.tailward = if body.tailward.has(:hello) { [] } else { [:hello] }
  if body.food >= 100 {
    body.food = if body.food < 550 { 1000 } else { 100 }
    body.prey = if body.prey < 5 { 9 } else { 0 }
  }
}

// The bodies that are one step from this one in the next tick: its neighbors, and any that's born
// on either side of it.
fn within_a_step(was: Sea, source: BodyId) -> List<BodyId> {
  place = was.find(source) else panic("the source is in the sea")
  var near = place.piece.around(place.at, 1).map(body => body.id)
  ahead = place.piece.bodies.get(place.at - 1)?.id
  mothers = was.pieces.flat_map(piece => {
    piece.bodies.reversed().filter(body => body.growth == 9 and body.food >= 30)
  })

  for i, mother in mothers {
    if mother.id == source or mother.id == ahead { near.push(BodyId(was.next_body_id + i)) }
  }

  near
}

fn with_emptied(take sea: Sea, ids: [BodyId]) -> Sea {
  for edit piece in sea.pieces {
    for edit body in piece.bodies {
      if ids.has(body.id) { body = Body { id: body.id, kind: body.kind } }
    }
  }

  sea
}

// Another piece is never within a step, so this covers breaks too, from the tick of the bite on.
test "what a body holds reaches only its neighbors, through births, deaths and breaks" (seed: u64) {
  var rng = random.new(seed), sea = eventful_sea(edit rng)
  for _ in 0..3 {
    (helms, luck) = (busy_helms(sea, edit rng), u64(rng.below(1 << 30)))
    plain = after_tick(sea, helms, luck)
    for i, piece in sea.pieces {
      for at, source in piece.bodies {
        var marked = copy sea
        mark(edit marked.pieces[i].bodies[at])
        near = within_a_step(sea, source.id)
        expect with_emptied(after_tick(marked, helms, luck), near) == with_emptied(plain, near)
      }
    }

    sea = plain
  }
}

test "those seas do have ticks in which a birth, a death and a break come together" {
  var rng = random.new(1), crowded_ticks = 0
  for _ in 0..100 {
    was = eventful_sea(edit rng)
    now = after_tick(was, busy_helms(was, edit rng), 1)
    bodies = now.pieces.flat_map(piece => piece.bodies)
    has_death = was.pieces.any(piece => {
      piece.abandoned_for == 0 and piece.bodies.any(body => now.find(body.id) is none)
    })

    has_break = now.pieces.any(piece => piece.broke_at == was.tick)
    if bodies.any(body => body.births > 0) and has_death and has_break { crowded_ticks += 1 }
  }

  expect crowded_ticks >= 10
}

test "a signal doesn't jump the place of a body that withers" {
  var sea = Sea { pieces: [piece_of("WDBSWDBS")], next_body_id: 8, next_piece_id: 2 }
  sea.pieces[0].bodies[3].tailward = [:hello]
  sea.pieces[0].bodies[5].headward = [:hello]
  starve(edit sea.pieces[0].bodies[4])
  now = after_tick(sea, all_resting(sea.pieces[0]), 1)
  expect now.pieces[0].bodies.size == 7 and not now.pieces[0].bodies.any(body => body.hears(:hello))
}

test "a signal that is at a link as it's bitten gets across, and the next one doesn't" {
  behind = each(0..13)
  hunter = Predator { target: BodyId(behind), depth: 50, bites_in: 1 }
  var sea = Sea {
    pieces: [Piece { ..piece_of("WDBSWDBSWDBSWD"), predator: hunter }],
    next_body_id: 14,
    next_piece_id: 2,
  }

  helms = all_resting(sea.pieces[0])
  sea.pieces[0].bodies[behind].tailward = [:hello]
  sea.pieces[0].bodies[behind + 1].headward = [:hello]
  for tick in 0..2 {
    sea = after_tick(sea, helms, 1)
    [head, tail] = sea.pieces else panic("the stem is in two")
    expect head.bodies.size == behind + 1
    expect head.bodies[behind].headward.has(:hello) == (tick == 0)
    expect tail.bodies[0].tailward.has(:hello) == (tick == 0)
    sea.pieces[0].bodies[behind].tailward = [:hello]
    sea.pieces[1].bodies[0].headward = [:hello]
  }
}

// The rest of the sea is busy too, so the neighbor may be fed from both sides, or feeding.
test "feeding moves up to 10% to a neighbor, and changes nothing else in a tick" (seed: u64) {
  var rng = random.new(seed), sea = eventful_sea(edit rng)
  for edit piece in sea.pieces {
    piece.predator = none
    piece.abandoned_for = 0
    for edit body in piece.bodies {
      body.starved = 0
      if rng.below(2) == 0 { body.food = rng.below(1001) }
    }
  }

  busy = busy_helms(sea, edit rng)
  for giver in sea.pieces.flat_map(piece => piece.bodies) {
    var helms = copy busy
    side = one_of(Side.all, edit rng)
    helms[giver.id] = always_doing(:rest)
    rested = after_tick(sea, helms, 1)
    helms[giver.id] = always_doing(:feed(side))
    var fed = after_tick(sea, helms, 1)

    // Once the gift is handed back, the two seas are the same.
    for i, edit piece in fed.pieces {
      at = piece.bodies.find_where(body => body.id == giver.id) else continue
      to = if side is :head { at - 1 } else { at + 1 }
      piece.bodies[at].offer = none
      if giver.kind is not :digester or piece.bodies.get(to) is none { continue }
      given = rested.pieces[i].bodies[at].food - piece.bodies[at].food
      expect 0 <= given <= min(100, giver.food)
      expect (given > 0) == (giver.food > 2)
      piece.bodies[at].food += given
      piece.bodies[to].food -= given
    }

    expect fed == rested
  }
}

test "a gift doesn't jump over a body that's born in its way" {
  var sea = Sea { pieces: [piece_of("BD")], next_body_id: 2, next_piece_id: 2 }
  sea.pieces[0].bodies[0].growth = 9
  (action, foods) = each((Action.rest, [246, 254, 266]), (Action.feed(:head), [246, 354, 166]))
  helms = Map.of_pairs([(BodyId(0), always_doing(:bud(none))), (BodyId(1), always_doing(action))])
  expect after_tick(sea, helms, 1).pieces[0].bodies.map(body => body.food) == foods
}

test "a gift that is at a link as it's bitten gets across, and the next one doesn't" {
  hunter = Predator { target: BodyId(0), depth: 50, bites_in: 1 }
  piece = Piece { ..piece_of("DW"), predator: hunter }
  var sea = Sea { pieces: [piece], next_body_id: 2, next_piece_id: 2 }, helms = all_resting(piece)
  helms[BodyId(0)] = always_doing(:feed(:tail))
  for foods in [[298, 498], [296, 496]] {
    sea = after_tick(sea, helms, 1)
    expect [0, 1].map(id => sea.find(BodyId(id))?.body().food else 0) == foods
    expect sea.find(BodyId(0))?.piece.bodies.size == 1
  }
}

// Sums up what each body holds after every tick.
fn life_story(take sea: Sea, helms: Helms, ticks: Int, edit rng: random.Rng) -> Int {
  var story = 0
  for _ in 0..ticks {
    sea.advance(helms, edit rng)
    for piece in sea.pieces {
      for body in piece.bodies {
        for number in [piece.depth, Int(body.id), body.food, body.prey, body.growth, body.starved] {
          story = (story * 1009 + number) % 1_000_000_007
        }
      }
    }
  }

  story
}

// The numbers were recorded before a digester could feed.
test "a colony in which nobody feeds lives just as it always has" {
  var rng = random.new(1), stories = List<Int>()
  stories.push(life_story(Sea.new(), Map(), 2400, edit rng))
  for _ in 0..3 {
    sea = eventful_sea(edit rng)
    helms = Map.of(sea.pieces[0].bodies, body => (body.id, Helm { reflexes: [] }))
    stories.push(life_story(sea, helms, 200, edit rng))
  }

  expect stories == [729_114_471, 602_907_540, 205_906_334, 738_187_164]
}
