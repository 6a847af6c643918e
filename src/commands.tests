import random
import ./body { Body, BodyId, Food, Kind }
import ./fixtures { eventful_sea, one_of, piece_of }
import ./game { command_in, Game }

fn two_pieces() -> Game {
  var stray = Piece { ..piece_of("SD"), id: PieceId(2) }
  for at, edit body in stray.bodies { body.id = BodyId(10 + at) }

  Game { sea: Sea { tick: 100, pieces: [piece_of("WDBSS"), stray] } }
}

fn refusal_of(attempt: fn() -> Text fails Refusal) -> Refusal? {
  _ = attempt() catch reason { return reason }
  none
}

test "a kind means a free body of that kind, on the main stem unless a piece is named" {
  var game = two_pieces()
  expect game.say("ann", "inhabit stinger") == "You are the stinger at place 4 of piece 1."
  expect game.say("bo", "inhabit stinger") == "You are the stinger at place 5 of piece 1."
  expect game.say("cy", "inhabit stinger") fails :none_free
  expect game.say("cy", "inhabit stinger 2") == "You are the stinger at place 1 of piece 2."
  expect game.say("dee", "inhabit 2 2") == "You are the digester at place 2 of piece 2."
  expect choose_piece(game.crew, game.sea, "dee", none).id == PieceId(2)
  expect game.say("eve", "inhabit digester") == "You are the digester at place 2 of piece 1."
}

// The only bodies of this kind are these, each given by its place, food and ticks of starving.
fn sea_with(kind: Kind, bodies: [(Int, Food, Size)]) -> Sea {
  var piece = piece_of("D".repeat(14) + if kind is :swimmer { "BS" } else { "BW" })
  for (place, food, starved) in bodies {
    piece.bodies[place - 1] = Body { ..piece.bodies[place - 1], kind, food, starved }
  }

  Sea { tick: 100, pieces: [piece] }
}

test "a kind means the first that isn't hungry, or else the least starved, or else the best fed" {
  (kind, sea, places) = each(
    (
      Kind.swimmer,
      sea_with(:swimmer, [(1, 0, 1), (2, 199, 0), (9, 200, 0), (14, 800, 0)]),
      [9, 14, 2, 1],
    ),
    (
      Kind.stinger,
      sea_with(:stinger, [(6, 1, 29), (7, 0, 3), (8, 0, 3), (11, 1, 3)]),
      [11, 7, 8, 6],
    ),
  )
  var game = Game { sea }
  for place in places {
    expect game.say("p{place}", "inhabit {kind.name}")
      == "You are the {kind.name} at place {place} of piece 1."
  }

  expect game.say("late", "inhabit {kind.name}") fails :none_free
}

test "a starving body still goes to a player who names its place, or to a follower" {
  sea = sea_with(:swimmer, [(1, 0, 1), (2, 199, 0), (9, 200, 0), (14, 800, 0)])
  var game = Game { sea }
  if each(true, false) {
    game.play("ann", ["inhabit 1"])
  } else {
    game.play("ann", ["inhabit swimmer", "leave", "follow on"])
    game.run_crew_to(120)
  }

  expect game.crew.body_of("ann") == BodyId(0)
}

test "with no main stem, a newcomer is given the longest piece" {
  var game = two_pieces()
  game.sea.pieces[0].bodies.truncate(1)
  expect choose_piece(game.crew, game.sea, none, none).id == PieceId(2)
}

// This test and the next three call `run` itself where they expect a refusal, to see that it does
// no harm even before its draft is discarded.
test "a body is taken until its player leaves it" {
  var game = two_pieces()
  game.play("ann", ["inhabit 1"])
  expect run(edit game.crew, game.sea, "bo", command_in("inhabit 1")) fails :body_taken
  expect game.crew.body_of("bo") is none
  game.play("ann", ["leave"])
  expect game.say("bo", "inhabit 1") == "You are the swimmer at place 1 of piece 1."
  expect game.say("cy", "leave") fails :no_body
}

// A free body, Ann's, Bo's, some that aren't there, and words that name none.
const choices: List<Text> = [
  "2", "1", "3", "bud", "99", "1 3", "", "fin", "1 x", "99999999999999999999",
]

test "a player who has a body is told to leave it, whichever they ask for" {
  var game = two_pieces()
  game.play("ann", ["inhabit 1", "always swim up", "rest 5"])
  game.play("bo", ["inhabit 3"])
  before = game.crew.berth_of("ann")
  expect run(edit game.crew, game.sea, "ann", command_in("inhabit {each(choices)}")) fails :has_body
  expect game.crew.berth_of("ann") == before
}

test "a player who has left waits 20 ticks for any body, however often they ask" {
  var game = two_pieces()
  game.play("ann", ["inhabit 1"])
  game.play("bo", ["inhabit 3"])
  expect game.say("ann", "leave").ends_with("You can inhabit one again in 20 ticks.")
  for tick in 100..120 {
    game.sea.tick = tick
    expect run(edit game.crew, game.sea, "ann", :leave) fails :no_body
    for choice in choices {
      expect refusal_of(() => run(edit game.crew, game.sea, "ann", command_in("inhabit {choice}")))
        == :must_wait(120 - tick)
    }
  }

  game.sea.tick = 120
  expect game.say("ann", "inhabit {each(1, 2)}").starts_with("You are the")
  game.sea.tick = 125
  game.play("ann", ["leave"])
  game.sea.tick = 126
  expect game.say("ann", "inhabit 1") fails :must_wait(19)
}

test "a place or a piece that isn't there is refused" {
  var game = two_pieces()
  for place in ["0", "6", "-9223372036854775808", "fin", ""] {
    expect run(edit game.crew, game.sea, "ann", command_in("inhabit {place}")) fails :no_such_place
  }

  expect game.say("ann", "inhabit 1 {each("3", "x")}") fails :no_such_piece
}

fn Game.helm_of(self, player: Str) -> helm.Helm? { (try @crew.berth_of(player)).1.helm }

test "an order runs from the next tick, for ten unless it says how many" {
  var game = two_pieces()
  expect game.say("ann", "bud") fails :no_body
  game.play("ann", ["inhabit bud"])
  expect game.say("ann", "bud digester") == "You will bud digester for 10 ticks."
  expect game.say("ann", "signal hello 1") == "You will signal hello for 1 tick."
  expect game.helm_of("ann")?.orders.map(order => order.until) == [110, 101]
  game.play("ann", ["stop"])
  expect game.helm_of("ann") == helm.instincts(:bud)
}

test "a bad order or reflex is refused for the right reason" {
  (line, reason) = each(
    ("swim up", Refusal.not_your_specialty),
    ("when predator sting", :not_your_specialty),
    ("swim", :bad_action),
    ("bud fin", :bad_action),
    ("when fed", :bad_action),
    ("signal", :bad_signal),
    ("when heard boo rest", :bad_signal),
    ("when bored rest", :bad_cue),
    ("bud 0", :bad_ticks),
    ("bud 61", :bad_ticks),
    ("when fed bud 5", :timed_reflex),
    ("forget 5", :no_such_reflex),
    ("forget", :no_such_reflex),
    ("news", :bad_news),
    ("follow maybe", :bad_follow),
    ("follow on now", :bad_follow),
    ("7", :unknown_command),
  )
  var game = two_pieces()
  game.play("ann", ["inhabit bud"])
  expect refusal_of(() => game.say("ann", line)) == reason
}

test "reflexes can be learned, forgotten and put back" {
  var game = two_pieces()
  game.play("ann", [
    "inhabit digester",
    "forget all",
    "always digest",
    "when fed signal grow",
    "forget 2",
  ])
  expect game.helm_of("ann")?.reflexes.map(phrases.of_reflex) == ["when fed signal grow"]
  game.play("ann", ["instincts"])
  expect game.helm_of("ann") == helm.instincts(:digester)
}

test "a player has a list of reflexes for each kind, and commands change only their present one" {
  var game = two_pieces()
  game.play("ann", ["inhabit stinger", "forget all", "always sting", "leave"])
  game.sea.tick = 120
  game.play("ann", ["inhabit swimmer"])
  expect game.helm_of("ann") == helm.instincts(:swimmer)
  game.play("ann", [each("instincts", "always rest"), "forget all", "leave"])

  game.sea.tick = 140
  game.play("ann", ["inhabit stinger 2"])
  expect game.helm_of("ann")?.reflexes.map(phrases.of_reflex) == ["always sting"]
  game.play("ann", ["instincts", "leave"])

  // An empty list is a list too.
  (kind, reflexes) = each(("swimmer", 0), ("stinger", 9))
  game.sea.tick = 160
  game.play("ann", ["inhabit {kind}"])
  expect game.helm_of("ann")?.reflexes.size == reflexes
}

test "following is off at first, needs no body, lasts through inhabit, and ends with leave" {
  var game = two_pieces()
  expect not game.crew.is_following("ann")
  for line in ["follow on", "inhabit 1"] {
    expect game.say("ann", "follow off") == "Following is off."
      and not game.crew.is_following("ann")
    expect game.say("ann", "follow on")
        == "Following is on, but it can't place you until you inhabit a body once."
      and game.crew.is_following("ann")
    game.play("ann", [line])
    expect game.crew.is_following("ann") and not game.crew.is_following("bo")
  }

  if each(false, true) {
    game.play("ann", ["follow off"])
    expect not game.crew.is_following("ann")
    game.play("ann", ["follow on"])
  }

  expect game.say("ann", "leave")
    .starts_with("You leave your body to its instincts, and stop following.")
  expect not game.crew.is_following("ann")
}

test "any command that keeps a body starts its player's week afresh" {
  var game = two_pieces()
  game.play("ann", ["inhabit 1"])
  game.sea.tick = 200
  line = each(
    "rest",
    "stop",
    "always rest",
    "forget 1",
    "forget all",
    "instincts",
    "follow on",
    "follow off",
  )
  game.play("ann", [line])
  expect game.crew.berth_of("ann")?.1.last_seen == 200
}

test "nothing that one player does touches another's body" (steps: List<Command>) {
  var game = two_pieces()
  game.play("ann", ["inhabit stinger", "when predator sting", "furl 3"])
  game.play("bo", ["inhabit stinger"])
  before = game.crew.berth_of("ann")
  for step in steps {
    _ = run(edit game.crew, game.sea, "bo", step) catch _ { "" }
    expect game.crew.berth_of("ann") == before
  }

  expect game.crew.player_in(BodyId(3)) == "ann"
}

type Member = ann | bo | cy | dee

test "in any crew, a command changes only its own player's berth" (
  seed: u64,
  steps: List<(Member, Command)>,
) {
  var rng = random.new(seed), sea = eventful_sea(edit rng), crew = Crew.new()
  for (member, command) in steps {
    // A generated place is seldom on the stem, so these are what make players move and collide.
    move = Command.inhabit(:place(1 + rng.below(4)), one_of(sea.pieces, edit rng).id)
    for step in [Command.leave, move, command][rng.below(3)..] {
      sea.tick += one_of([1, 20], edit rng)
      before = copy crew
      _ = run(edit crew, sea, member.name, step) catch _ { "" }
      for other in Member.all {
        if other != member {
          expect crew.berth_of(other.name) == before.berth_of(other.name)
        }
      }
    }
  }
}
