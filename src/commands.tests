import random
import ./body { Body, BodyId, Food, Kind }
import ./fixtures { eventful_sea, one_of, piece_of }

fn two_pieces() -> Sea {
  var stray = Piece { ..piece_of("SD"), id: PieceId(2) }
  for at, edit body in stray.bodies { body.id = BodyId(10 + at) }

  Sea { tick: 100, pieces: [piece_of("WDBSS"), stray] }
}

// Returns the reply to a line, or the name of its refusal.
fn Crew.say(edit self, player: Str, line: Str, tick: Int = 100) -> Text {
  {
    :command(command) = protocol.parse(line) else panic("not a command: {line}")
    run(edit self, Sea { ..two_pieces(), tick }, player, command)
  } catch reason {
    "{reason}".trim_prefix(":")
  }
}

test "a kind means the first free body of that kind on the main stem" {
  var crew = Crew.new()
  expect crew.say("ann", "inhabit stinger") == "You are the stinger at place 4 of piece 1."
  expect crew.say("bo", "inhabit stinger") == "You are the stinger at place 5 of piece 1."
  expect crew.say("cy", "inhabit stinger") == "none_free"
  expect crew.say("cy", "inhabit stinger 2") == "You are the stinger at place 1 of piece 2."
  expect crew.say("dee", "inhabit 2 2") == "You are the digester at place 2 of piece 2."
  expect choose_piece(crew, two_pieces(), "dee", none).id == PieceId(2)
  expect crew.say("eve", "inhabit digester") == "You are the digester at place 2 of piece 1."
}

// The only bodies of this kind are these, each given by its place, food and ticks of starving.
fn sea_with(kind: Kind, bodies: [(Int, Food, Size)]) -> Sea {
  var piece = piece_of("D".repeat(14) + if kind is :swimmer { "BS" } else { "BW" })
  for (place, food, starved) in bodies {
    piece.bodies[place - 1] = Body { ..piece.bodies[place - 1], kind, food, starved }
  }

  Sea { tick: 100, pieces: [piece] }
}

test "a kind means the first that isn't hungry, or else the least starved, or else the best fed" {
  (kind, sea, places) = each(
    (
      Kind.swimmer,
      sea_with(:swimmer, [(1, 0, 1), (2, 199, 0), (9, 200, 0), (14, 800, 0)]),
      [9, 14, 2, 1],
    ),
    (
      Kind.stinger,
      sea_with(:stinger, [(6, 1, 29), (7, 0, 3), (8, 0, 3), (11, 1, 3)]),
      [11, 7, 8, 6],
    ),
  )
  var crew = Crew.new()
  for place in places {
    expect run(edit crew, sea, "p{place}", :inhabit(:kind(kind), none))
      == "You are the {kind.name} at place {place} of piece 1."
  }

  expect run(edit crew, sea, "late", :inhabit(:kind(kind), none)) fails :none_free
}

test "a starving body still goes to a player who names its place, or to a follower" {
  sea = sea_with(:swimmer, [(1, 0, 1), (2, 199, 0), (9, 200, 0), (14, 800, 0)])
  var crew = Crew.new()
  if each(true, false) {
    _ = run(edit crew, sea, "ann", :inhabit(:place(1), none))
  } else {
    for line in ["inhabit swimmer", "leave", "follow on"] { _ = crew.say("ann", line, 0) }

    crew.end_tick(sea)
  }

  expect crew.body_of("ann") == BodyId(0)
}

test "with no main stem, a newcomer is given the longest piece" {
  var sea = two_pieces()
  sea.pieces[0].bodies.truncate(1)
  expect choose_piece(Crew.new(), sea, none, none).id == PieceId(2)
}

test "a body is taken until its player leaves it" {
  var crew = Crew.new()
  _ = crew.say("ann", "inhabit 1")
  expect crew.say("bo", "inhabit 1") == "body_taken"
  expect crew.body_of("bo") is none
  _ = crew.say("ann", "leave")
  expect crew.say("bo", "inhabit 1") == "You are the swimmer at place 1 of piece 1."
  expect crew.say("cy", "leave") == "no_body"
}

// A free body, Ann's, Bo's, some that aren't there, and words that name none.
const choices: List<Text> = [
  "2", "1", "3", "bud", "99", "1 3", "", "fin", "1 x", "99999999999999999999",
]

test "a player who has a body is told to leave it, whichever they ask for" {
  var crew = Crew.new()
  for line in ["inhabit 1", "always swim up", "rest 5"] { _ = crew.say("ann", line) }

  _ = crew.say("bo", "inhabit 3")
  before = crew.berth_of("ann")
  expect crew.say("ann", "inhabit {each(choices)}") == "has_body"
  expect crew.berth_of("ann") == before
}

test "a player who has left waits 20 ticks for any body, however often they ask" {
  var crew = Crew.new()
  _ = crew.say("ann", "inhabit 1")
  _ = crew.say("bo", "inhabit 3")
  expect crew.say("ann", "leave").ends_with("You can inhabit one again in 20 ticks.")
  for tick in 100..120 {
    expect crew.say("ann", "leave", tick) == "no_body"
    for choice in choices {
      expect crew.say("ann", "inhabit {choice}", tick) == "must_wait({120 - tick})"
    }
  }

  expect crew.say("ann", "inhabit {each(1, 2)}", 120).starts_with("You are the")
  _ = crew.say("ann", "leave", 125)
  expect crew.say("ann", "inhabit 1", 126) == "must_wait(19)"
}

test "a place or a piece that isn't there is refused" {
  var crew = Crew.new()
  for place in ["0", "6", "-9223372036854775808", "fin", ""] {
    expect crew.say("ann", "inhabit {place}") == "no_such_place"
  }

  expect crew.say("ann", "inhabit 1 {each("3", "x")}") == "no_such_piece"
}

fn Crew.helm_of(self, player: Str) -> helm.Helm? { (try @berth_of(player)).1.helm }

test "an order runs from the next tick, for ten unless it says how many" {
  var crew = Crew.new()
  expect crew.say("ann", "bud") == "no_body"
  _ = crew.say("ann", "inhabit bud")
  expect crew.say("ann", "bud digester") == "You will bud digester for 10 ticks."
  expect crew.say("ann", "signal hello 1") == "You will signal hello for 1 tick."
  expect crew.helm_of("ann")?.orders.map(order => order.until) == [110, 101]
  _ = crew.say("ann", "stop")
  expect crew.helm_of("ann") == helm.instincts(:bud)
}

test "a bad order or reflex is refused for the right reason" {
  (line, reason) = each(
    ("swim up", "not_your_specialty"),
    ("when predator sting", "not_your_specialty"),
    ("swim", "bad_action"),
    ("bud fin", "bad_action"),
    ("when fed", "bad_action"),
    ("signal", "bad_signal"),
    ("when heard boo rest", "bad_signal"),
    ("when bored rest", "bad_cue"),
    ("bud 0", "bad_ticks"),
    ("bud 61", "bad_ticks"),
    ("when fed bud 5", "timed_reflex"),
    ("forget 5", "no_such_reflex"),
    ("forget", "no_such_reflex"),
    ("news", "bad_news"),
    ("follow maybe", "bad_follow"),
    ("follow on now", "bad_follow"),
    ("7", "unknown_command"),
  )
  var crew = Crew.new()
  _ = crew.say("ann", "inhabit bud")
  expect crew.say("ann", line) == reason
}

test "reflexes can be learned, forgotten and put back" {
  var crew = Crew.new()
  for line in [
    "inhabit digester",
    "forget all",
    "always digest",
    "when fed signal grow",
    "forget 2",
  ] {
    _ = crew.say("ann", line)
  }

  expect crew.helm_of("ann")?.reflexes.map(phrases.of_reflex) == ["when fed signal grow"]
  _ = crew.say("ann", "instincts")
  expect crew.helm_of("ann") == helm.instincts(:digester)
}

test "a player has a list of reflexes for each kind, and commands change only their present one" {
  var crew = Crew.new()
  for line in ["inhabit stinger", "forget all", "always sting", "leave"] {
    _ = crew.say("ann", line)
  }

  _ = crew.say("ann", "inhabit swimmer", 120)
  expect crew.helm_of("ann") == helm.instincts(:swimmer)
  for line in [each("instincts", "always rest"), "forget all", "leave"] {
    _ = crew.say("ann", line, 120)
  }

  _ = crew.say("ann", "inhabit stinger 2", 140)
  expect crew.helm_of("ann")?.reflexes.map(phrases.of_reflex) == ["always sting"]
  for line in ["instincts", "leave"] { _ = crew.say("ann", line, 140) }

  // An empty list is a list too.
  (kind, reflexes) = each(("swimmer", 0), ("stinger", 9))
  _ = crew.say("ann", "inhabit {kind}", 160)
  expect crew.helm_of("ann")?.reflexes.size == reflexes
}

test "following is off at first, needs no body, lasts through inhabit, and ends with leave" {
  var crew = Crew.new()
  expect not crew.is_following("ann")
  for line in ["follow on", "inhabit 1"] {
    expect crew.say("ann", "follow off") == "Following is off." and not crew.is_following("ann")
    expect crew.say("ann", "follow on")
        == "Following is on, but it can't place you until you inhabit a body once."
      and crew.is_following("ann")
    _ = crew.say("ann", line)
    expect crew.is_following("ann") and not crew.is_following("bo")
  }

  if each(false, true) {
    _ = crew.say("ann", "follow off")
    expect not crew.is_following("ann")
    _ = crew.say("ann", "follow on")
  }

  expect crew.say("ann", "leave")
    .starts_with("You leave your body to its instincts, and stop following.")
  expect not crew.is_following("ann")
}

test "after eleven bodies, a diary begins with the second" {
  var crew = Crew.new()
  for turn in 0..11 {
    for line in ["inhabit {1 + turn % 5}", "leave"] { _ = crew.say("ann", line, 20 * turn) }
  }

  shown = crew.diaries.show("ann")
  expect shown.lines().size == 20
  expect shown.starts_with("Tick 20: You took the digester at place 2 of piece 1.\n")
  expect shown.ends_with("\nTick 200: You left your swimmer.")
}

test "any command that keeps a body starts its player's week afresh" {
  var crew = Crew.new()
  crew.inhabit("ann", BodyId(0), :swimmer, 0)
  line = each(
    "rest",
    "stop",
    "always rest",
    "forget 1",
    "forget all",
    "instincts",
    "follow on",
    "follow off",
  )
  _ = crew.say("ann", line)
  expect crew.berth_of("ann")?.1.last_seen == 100
}

test "nothing that one player does touches another's body" (steps: List<Command>) {
  var crew = Crew.new()
  for line in ["inhabit stinger", "when predator sting", "furl 3"] { _ = crew.say("ann", line) }

  _ = crew.say("bo", "inhabit stinger")
  before = crew.berth_of("ann")
  for step in steps {
    _ = run(edit crew, two_pieces(), "bo", step) catch _ { "" }
    expect crew.berth_of("ann") == before
  }

  expect crew.player_in(BodyId(3)) == "ann"
}

type Member = ann | bo | cy | dee

test "in any crew, a command changes only its own player's berth" (
  seed: u64,
  steps: List<(Member, Command)>,
) {
  var rng = random.new(seed), sea = eventful_sea(edit rng), crew = Crew.new()
  for (member, command) in steps {
    // A generated place is seldom on the stem, so these are what make players move and collide.
    move = Command.inhabit(:place(1 + rng.below(4)), one_of(sea.pieces, edit rng).id)
    for step in [Command.leave, move, command][rng.below(3)..] {
      sea.tick += one_of([1, 20], edit rng)
      before = copy crew
      _ = run(edit crew, sea, member.name, step) catch _ { "" }
      for other in Member.all {
        if other != member {
          expect crew.berth_of(other.name) == before.berth_of(other.name)
        }
      }
    }
  }
}
