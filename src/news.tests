// buds.tests and following.tests have the news of their own subjects.
import random
import ./fixtures { one_of, piece_of, starve }
import ./game { Game }
import ./predator { Predator }

const no_body_line = "You have no body. Try: chart, inhabit swimmer|stinger|digester|bud"

// Ann is a stinger in the middle of a stem where nobody does anything. The reporter is her
// connection's, and is up to date.
fn quiet_game() -> (Game, Reporter) {
  var game = Game.of("WDBSSSDW"), reporter = Reporter.new()
  for place in 1..=8 {
    player: Text = if place == 5 { "ann" } else { "p{place}" }
    game.play(player, ["inhabit {place}", "forget all"])
  }

  expect game.news("ann", edit reporter) == [advice(:stinger)]
  (game, reporter)
}

fn Game.news_after_tick(edit self, edit reporter: Reporter) -> List<Text> {
  @run(1)
  @news("ann", edit reporter)
}

test "a condition is reported as it begins and ends, and not in between" {
  var (game, reporter) = quiet_game()
  game.sea.pieces[0].bodies[4].tentacle = :tangled(3)
  expect game.news("ann", edit reporter) == ["The water drags your tentacle into a tangle."]
  expect game.news_after_tick(edit reporter) == []
  game.sea.pieces[0].bodies[4].tentacle = :furled
  expect game.news("ann", edit reporter) == ["Your tentacle comes free."]
}

test "a player hears a signal only when it reaches their body" {
  var (game, reporter) = quiet_game()
  game.sea.pieces[0].bodies[1].send(:hello)
  expect game.news_after_tick(edit reporter) == []
  expect game.news_after_tick(edit reporter) == []
  expect game.news_after_tick(edit reporter) == ["You hear \"hello\" from the head side."]
  expect game.news_after_tick(edit reporter) == []
}

test "a player on either side is told of a break" {
  (target, piece, size) = each((3, 2, 4), (4, 1, 5))
  var (game, reporter) = quiet_game()
  game.sea.pieces[0].predator = Predator { target: BodyId(target), depth: 50, bites_in: 2 }
  expect game.news_after_tick(edit reporter)[0].starts_with("A PREDATOR is circling")
  expect game.news_after_tick(edit reporter) == [
    "THE STEM HAS BROKEN. You are in piece {piece}, with {size} bodies.",
    "The predator fades into the dark.",
  ]
}

test "a player who arrives with no body, or loses it, is told once how to get one" {
  var (game, reporter) = quiet_game()
  game.play("ann", ["leave"])
  if each(false, true) { reporter = Reporter.new() }
  expect game.news("ann", edit reporter) == [no_body_line]
  expect game.news_after_tick(edit reporter) == []
}

// ## Withering

// Runs a tick in which the stinger that Ann began with withers.
fn Game.wither(edit self) {
  starve(edit @sea.pieces[0].bodies[4])
  @run(1)
}

test "a player is told that their body withered, but not if they only left it" {
  (has_left, has_withered) = each((true, false), (true, true), (false, true))
  var (game, reporter) = quiet_game()
  if has_left { game.play("ann", ["leave"]) }
  if has_withered { game.wither() }
  expect game.news("ann", edit reporter).any(line => line.contains("withered")) == not has_left
  expect game.news("ann", edit reporter) == []
}

test "a player whose body withered is told what's left of their wait" {
  (ticks, wait) = each((0, " in 20 ticks"), (19, " in 1 tick"), (20, ""))
  var (game, reporter) = quiet_game()
  game.wither()
  game.sea.tick += ticks
  expect game.news("ann", edit reporter)
    == ["Your body has starved and withered away. You can inhabit another{wait}."]
}

fn Game.news_on(self, player: Str, edit connections: List<Reporter>) -> List<List<Text>> {
  var heard = List<List<Text>>()
  for edit reporter in connections { heard.push(@news(player, edit reporter)) }

  heard
}

test "a withering is told on each connection of the player who had the body, and on no other" {
  line = "Your body has starved and withered away. You can inhabit another in 20 ticks."
  var game = Game {}
  game.play("ann", ["inhabit 1"])
  game.sea.tick = 400
  starve(edit game.sea.pieces[0].bodies[0])

  var anns = List.filled(2, Reporter.new()), bos = List.filled(2, Reporter.new())
  _ = game.news_on("ann", edit anns)
  _ = game.news_on("bo", edit bos)
  game.play("ann", ["leave"])
  expect game.news("ann", edit anns[0]) == [no_body_line]
  game.play("bo", ["inhabit 1"])
  _ = game.news("bo", edit bos[0])

  game.run(1)
  expect game.news_on("ann", edit anns) == [[], [no_body_line]]
  expect game.news_on("bo", edit bos) == [[line], [line]]
  expect game.diary("ann").last() == "Tick 400: You left your swimmer."

  game.run(4)
  bos.push(Reporter.new())
  expect game.news_on("ann", edit anns) == [[], []]
  expect game.news_on("bo", edit bos) == [[], [], [no_body_line]]
}

// `diary` is its player's, as it was when this connection last had news.
data Connection { player: Text, reporter: Reporter = Reporter.new(), diary: Text? = none }

fn Connection.expect_news_of_diary(edit self, sea: Sea, crew: Crew) {
  diary = crew.diaries.show(@player)
  before = replace(edit @diary, diary) else diary
  witherings = diary.lines().count(line => line.contains("withered") and not before.contains(line))
  heard = @reporter.catch_up(sea, crew, @player)
  expect heard.count(line => line.contains("withered")) == witherings
}

// Two players keep changing between a few bodies, which keep withering. A connection may miss any
// number of their commands and of the ticks.
test "a connection is told once of each withering that goes into its diary, and of no other" (
  seed: u64,
) {
  var rng = random.new(seed), crew = Crew.new(), sea = Sea { pieces: [piece_of("WDBS")] }
  var connections = ["ann", "ann", "bo", "bo"].map(player => Connection { player })
  for step in 0..120 {
    player = one_of(connections, edit rng).player
    at = rng.below(2)
    match rng.below(8) {
      0..=2 => crew.inhabit(player, Place { piece: sea.pieces[0], at }, sea.tick) catch _ {}
      3 => crew.leave(player, sea.tick) catch _ {}
      4 => crew.follow(player, sea.tick)
      else => {
        if rng.below(2) == 0 { sea.pieces[0].bodies[at].id = BodyId(100 + step) }
        sea.tick += one_of([1, 1, 20, 20, 20, 302_401], edit rng)
        crew.end_tick(sea)
      }
    }

    for i, edit connection in connections {
      if rng.below(50) == 0 { connection = Connection { player: connection.player } }
      if rng.below(if i % 2 == 0 { 2 } else { 15 }) == 0 {
        connection.expect_news_of_diary(sea, crew)
      }
    }
  }
}
