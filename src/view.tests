import random
import ./body { Action, Kind, Signal, Side }
import ./piece { PieceId }
import ./protocol { Command }
import ./fixtures { eventful_sea, one_of, piece_of, place_of, some_predator, some_signals }

const views: List<View> = [
  :sea,
  :look,
  :reflexes,
  :diary,
  :following,
  :chart(none),
  :chart(some(PieceId(1))),
  :chart(some(PieceId(2))),
  :chart(some(PieceId(3))),
]

fn or_refusal(make: fn() -> Text fails Refusal) -> Text {
  make() catch reason { reason.words() }
}

// Ann and Bo each have a body, unless they both wanted the same one.
fn some_crew(sea: Sea, edit rng: random.Rng) -> Crew {
  var crew = Crew.new()
  for name in ["ann", "bo"] {
    body = one_of(sea.pieces.flat_map(piece => piece.bodies), edit rng)
    if crew.player_in(body.id) is none { crew.inhabit(name, place_of(body.id, sea), sea.tick) }
  }

  crew
}

fn is_within_three(piece: Piece, own: BodyId?) -> Bool {
  at = piece.bodies.find_where(body => own == body.id) else return false
  target = piece.bodies.find_where(body => piece.predator?.target == body.id) else return false
  (at - target).abs() <= 3
}

// Draws anew every signal that isn't in this body, and every predator that it can't sense.
fn with_other_warnings(take sea: Sea, own: BodyId?, edit rng: random.Rng) -> Sea {
  for edit piece in sea.pieces {
    if not is_within_three(piece, own) {
      piece.predator = some_predator(piece.bodies, piece.depth, edit rng)
      if is_within_three(piece, own) { piece.predator = none }
    }

    for edit body in piece.bodies {
      if own != body.id {
        (body.headward, body.tailward) = (some_signals(edit rng), some_signals(edit rng))
      }
    }
  }

  sea
}

test "no news and no view gives away a signal or a predator that hasn't reached a player" (
  seed: u64,
) {
  var rng = random.new(seed), sea = eventful_sea(edit rng)
  var crew = some_crew(sea, edit rng), reporter = Reporter.new(), other_reporter = Reporter.new()
  for _ in 0..6 {
    own = crew.body_of("ann")
    other = with_other_warnings(sea, own, edit rng)
    expect reporter.catch_up(sea, crew, "ann") == other_reporter.catch_up(other, crew, "ann")

    // The views keep these secrets even without `known_to`, which takes nothing away from them.
    for view in views {
      for viewer in [some("ann"), none] {
        shown = or_refusal(() => show(sea, crew, viewer, view))
        expect or_refusal(() => show(other, crew, viewer, view)) == shown
        known = known_to(if viewer is none { none } else { own }, sea)
        expect or_refusal(() => show(known, crew, viewer, view)) == shown
      }
    }

    sea.advance(crew.helms(), edit rng)
    var other_crew = copy crew
    other_crew.end_tick(with_other_warnings(sea, none, edit rng))
    crew.end_tick(sea)
    expect crew.diaries.show("ann") == other_crew.diaries.show("ann")
  }
}

test "a player is shown and told every signal and predator that has reached them" (seed: u64) {
  var rng = random.new(seed), reporter = Reporter.new()
  sea = eventful_sea(edit rng)
  crew = some_crew(sea, edit rng)
  own = crew.body_of("ann")
  place = sea.find(own else panic("Ann chose first")) else panic("her body is in the sea")
  for told in [
    show(known_to(own, sea), crew, "ann", :look),
    reporter.catch_up(sea, crew, "ann").join("\n"),
  ] {
    expect told.contains("PREDATOR") == is_within_three(place.piece, own)
    for signal in Signal.all {
      expect told.contains("\"{signal.name}\" from the head") == place.body().tailward.has(signal)
      expect told.contains("\"{signal.name}\" from the tail") == place.body().headward.has(signal)
    }
  }
}

test "no reply to a command gives away a warning that hasn't reached its player" (
  seed: u64,
  generated: Command,
) {
  var rng = random.new(seed)
  sea = eventful_sea(edit rng)
  var crew = some_crew(sea, edit rng)
  if each(false, true) { crew.leave("ann", sea.tick - rng.below(40)) }
  other = with_other_warnings(sea, crew.body_of("ann"), edit rng)
  for command in [generated, :inhabit(:place(1 + rng.below(8)), none)] {
    var one_crew = copy crew, other_crew = copy crew
    expect or_refusal(() => commands.run(edit one_crew, sea, "ann", command))
      == or_refusal(() => commands.run(edit other_crew, other, "ann", command))
    expect one_crew.berth_of("ann") == other_crew.berth_of("ann")
  }
}

test "a swimmer that's too weak to swim isn't told that it will" {
  var sea = Sea { pieces: [piece_of("WDBS")] }, crew = Crew.new()
  sea.pieces[0].bodies[0].food = 7
  crew.inhabit("ann", place_of(BodyId(0), sea), 0)
  _ = commands.run(edit crew, sea, "ann", :order(:perform(:swim(:up)), 1))
  expect show(sea, crew, "ann", :look).lines().last()
    == "You would swim up, but you are too weak. Next you will rest. Ordered: swim up for 1 tick."
}

// Returns what Ann sees once she has given an order, and the sea a tick later.
fn follow_order(take sea: Sea, take crew: Crew, action: Action) -> (Text, Sea) {
  _ = commands.run(edit crew, sea, "ann", :order(:perform(action), 1))
  seen = show(sea, crew, "ann", :look)
  var rng = random.new(1)
  sea.advance(crew.helms(), edit rng)
  (seen, sea)
}

const work: List<Action> = [:swim(:up), :spread, :furl, :sting, :digest, :bud(none)]

test "look says that a body will work just when the next tick shows that it did" (seed: u64) {
  var rng = random.new(seed), sea = eventful_sea(edit rng), crew = Crew.new()
  if rng.below(8) == 0 {
    var crowd = Piece { ..piece_of("W".repeat(1000 - sea.population())), id: PieceId(0) }
    for at, edit body in crowd.bodies { body.id = BodyId(-at) }

    sea.pieces.push(crowd)
  }

  sea.pieces[0].bodies[0].starved = 0  // Its work would wither with it.
  own = sea.pieces[0].bodies[0]
  crew.inhabit("ann", place_of(own.id, sea), sea.tick)
  (_, rested) = follow_order(sea, copy crew, :rest)
  for action in work.filter(each => own.kind.can(each)) {
    (seen, worked) = follow_order(sea, copy crew, action)
    is_so_already = (action, own.tentacle) is (:spread, :spread) | (:furl, :furled)
    expect seen.contains("Next you will {phrases.of_response(:perform(action))}")
      == (worked != rested or is_so_already)
  }
}

test "look says that a digester will feed just when the next tick shows that it did" (seed: u64) {
  var rng = random.new(seed), crew = Crew.new()
  var piece = piece_of(each("D", "DB", "SD", "WDD", "DWD"))
  for edit body in piece.bodies { body.food = one_of([0, 1, 2, 3, 500, 997, 1000], edit rng) }

  own = piece.bodies.first_where(body => body.kind is :digester) else panic("each piece has one")
  sea = Sea { pieces: [piece], next_body_id: 5, next_piece_id: 2 }
  crew.inhabit("ann", place_of(own.id, sea), 0)
  (_, rested) = follow_order(sea, copy crew, :rest)
  for side in Side.all {
    (seen, fed) = follow_order(sea, copy crew, :feed(side))
    expect seen.contains("Next you will feed {side.name}")
      == (fed.find(own.id)?.body().food != rested.find(own.id)?.body().food)
  }
}

// Returns the chart's last line, whether it has a + under place 4, and what Ann's look says of her
// body after its food.
fn growth_shown(sea: Sea, crew: Crew) -> (Text, Bool, Text) {
  charted = show(sea, crew, "ann", :chart(none))
  seen = show(sea, crew, "ann", :look)
  own = seen.lines().first_where(line => line.starts_with(">")) else panic("she sees herself")
  (
    charted.lines().last() else "",
    charted.contains("\n               +"),
    (own.cut('%').1 else "").trim_prefix(", ").trim_suffix("  (ann)"),
  )
}

test "a bud is shown as growing just when it budded in the last tick" {
  var sea = Sea.new(), crew = Crew.new(), rng = random.new(1)
  for command in [Command.inhabit(:place(4), none), :forget_all] {
    _ = commands.run(edit crew, sea, "ann", command)
  }

  for (ticks, at_once, later) in [
    (4, "growing (4 of 10)", "paused (4 of 10)"),
    (6, "growing (0 of 10)", ""),
  ] {
    _ = commands.run(edit crew, sea, "ann", :order(:perform(:bud(none)), ticks))
    for _ in 0..ticks { sea.advance(crew.helms(), edit rng) }

    expect growth_shown(sea, crew) == ("Growing: 4", true, at_once)
    sea.advance(crew.helms(), edit rng)
    expect growth_shown(sea, crew) == ("Growing: nowhere", false, later)
  }
}

test "a bud that's told to bud, but lacks the food or the room, is paused" {
  (food, size) = each((29, 4), (800, 1000))
  var sea = Sea { pieces: [piece_of("WSDB" + "W".repeat(size - 4))] }, crew = Crew.new()
  sea.pieces[0].bodies[3] = Body { ..sea.pieces[0].bodies[3], food, growth: 4, budding: :budded }
  crew.inhabit("ann", place_of(BodyId(3), sea), 0)
  (_, later) = follow_order(sea, copy crew, :bud(none))
  expect growth_shown(later, crew) == ("Growing: nowhere", false, "paused (4 of 10)")
}

test "a bud's count is shown to its own player alone, while it's above 0" {
  var sea = Sea { pieces: [piece_of("WDBS")] }, crew = Crew.new()
  crew.inhabit("ann", place_of(BodyId(2), sea), 0)
  crew.inhabit("bo", place_of(BodyId(1), sea), 0)
  expect not show(sea, crew, "ann", :look).contains("held back")
  seen_by_bo = show(sea, crew, "bo", :look)
  sea.pieces[0].bodies[2].held_ticks = 1
  expect show(sea, crew, "ann", :look)
    .lines()
    .has("This bud has been held back for 1 of 300 ticks.")
  expect show(sea, crew, "bo", :look) == seen_by_bo
}

type Happening = inhabits(Kind) | leaves | follows(Bool) | withers | stays_away | waits

fn pass_ticks(edit sea: Sea, edit crew: Crew, ticks: Int) {
  sea.tick += ticks
  crew.end_tick(sea)
}

test "with bodies to spare, a follower gets one unless they were told that they can't" (
  past: List<Happening>,
) {
  var sea = Sea { pieces: [piece_of("WDBS".repeat(past.size + 1))] }, crew = Crew.new()
  for happening in past {
    own = crew.body_of("ann")
    match happening {
      :inhabits(kind) =>
        _ = or_refusal(() => commands.run(edit crew, sea, "ann", :inhabit(:kind(kind), none)))
      :leaves => _ = or_refusal(() => commands.run(edit crew, sea, "ann", :leave))
      :follows(is_wanted) => _ = commands.run(edit crew, sea, "ann", :follow(is_wanted))
      :withers => sea.pieces[0].bodies.retain(body => own != body.id)
      :stays_away => sea.tick += 302_400
      :waits => sea.tick += 20
    }

    pass_ticks(edit sea, edit crew, 1)
  }

  reply = commands.run(edit crew, sea, "ann", :follow(true))
  expect show(sea, crew, "ann", :following) == reply
  pass_ticks(edit sea, edit crew, 20)
  expect reply == match crew.body_of("ann") {
    some(_) => "Following is on."
    none => "Following is on, but it can't place you until you inhabit a body once."
  }
}
