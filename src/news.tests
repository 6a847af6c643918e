import random
import ./fixtures { all_resting, one_of, piece_of }
import ./predator { Predator }

// Ann is a stinger in the middle of a stem where nobody does anything.
type Scene { sea: Sea, crew: Crew, reporter: Reporter }

fn Scene.new() -> Scene {
  var scene = Scene {
    sea: Sea { pieces: [piece_of("WDBSSSDW")], next_piece_id: 2, next_body_id: 8 },
    crew: Crew.new(),
    reporter: Reporter.new(),
  }

  scene.crew.inhabit("ann", BodyId(4), :stinger, 0)
  expect scene.news() == [advice(:stinger)]
  scene
}

fn Scene.news(edit self) -> List<Text> { @reporter.catch_up(@sea, @crew, "ann") }

fn Scene.tick(edit self) -> List<Text> {
  var rng = random.new(1)
  @sea.advance(all_resting(@sea.pieces[0]), edit rng)
  @news()
}

test "a condition is reported as it begins and ends, and not in between" {
  var scene = Scene.new()
  scene.sea.pieces[0].bodies[4].tentacle = :tangled(3)
  expect scene.news() == ["The water drags your tentacle into a tangle."]
  expect scene.tick() == []
  scene.sea.pieces[0].bodies[4].tentacle = :furled
  expect scene.news() == ["Your tentacle comes free."]
}

test "a player hears a signal only when it reaches their body" {
  var scene = Scene.new()
  scene.sea.pieces[0].bodies[1].send(:hello)
  expect scene.tick() == []
  expect scene.tick() == []
  expect scene.tick() == ["You hear \"hello\" from the head side."]
  expect scene.tick() == []
}

test "a player on either side is told of a break" {
  (target, piece, size) = each((3, 2, 4), (4, 1, 5))
  var scene = Scene.new()
  scene.sea.pieces[0].predator = Predator { target: BodyId(target), depth: 50, bites_in: 2 }
  expect scene.tick()[0].starts_with("A PREDATOR is circling")
  expect scene.tick() == [
    "THE STEM HAS BROKEN. You are in piece {piece}, with {size} bodies.",
    "The predator fades into the dark.",
  ]
}

test "a player who arrives with no body, or loses it, is told once how to get one" {
  var scene = Scene.new()
  scene.crew.leave("ann", 0)
  if each(false, true) { scene.reporter = Reporter.new() }
  expect scene.news() == ["You have no body. Try: chart, inhabit swimmer|stinger|digester|bud"]
  expect scene.tick() == []
}

// Runs a tick in which nothing happens but that the stinger withers.
fn Scene.wither(edit self) {
  _ = @sea.pieces[0].bodies.remove(4)
  @sea.tick += 1
  @crew.end_tick(@sea)
}

test "a player is told that their body withered, but not if they only left it" {
  (has_left, has_withered) = each((true, false), (true, true), (false, true))
  var scene = Scene.new()
  if has_left { scene.crew.leave("ann", 0) }
  if has_withered { scene.wither() }
  expect scene.news().any(line => line.contains("withered")) == not has_left
  expect scene.news() == []
}

test "a player whose body withered is told what's left of their wait" {
  (ticks, wait) = each((0, " in 20 ticks"), (19, " in 1 tick"), (20, ""))
  var scene = Scene.new()
  scene.wither()
  scene.sea.tick += ticks
  expect scene.news() == ["Your body has starved and withered away. You can inhabit another{wait}."]
}

// `diary` is its player's, as it was when this connection last had news.
data Connection { player: Text, reporter: Reporter = Reporter.new(), diary: Text? = none }

fn Connection.expect_news_of_diary(edit self, sea: Sea, crew: Crew) {
  diary = crew.diaries.show(@player)
  before = replace(edit @diary, diary) else diary
  witherings = diary.lines().count(line => line.contains("withered") and not before.contains(line))
  heard = @reporter.catch_up(sea, crew, @player)
  expect heard.count(line => line.contains("withered")) == witherings
}

// Two players keep changing between a few bodies, which keep withering. A connection may miss any
// number of their commands and of the ticks.
test "a connection is told once of each withering that goes into its diary, and of no other" (
  seed: u64,
) {
  var rng = random.new(seed), crew = Crew.new(), sea = Sea { pieces: [piece_of("WDBS")] }
  var connections = ["ann", "ann", "bo", "bo"].map(player => Connection { player })
  for step in 0..120 {
    player = one_of(connections, edit rng).player
    at = rng.below(2)
    body = sea.pieces[0].bodies[at]
    match rng.below(8) {
      0..=2 => crew.inhabit(player, body.id, body.kind, sea.tick) catch _ {}
      3 => crew.leave(player, sea.tick) catch _ {}
      4 => crew.follow(player, sea.tick)
      else => {
        if rng.below(2) == 0 { sea.pieces[0].bodies[at].id = BodyId(100 + step) }
        sea.tick += one_of([1, 1, 20, 20, 20, 302_401], edit rng)
        crew.end_tick(sea)
      }
    }

    for i, edit connection in connections {
      if rng.below(50) == 0 { connection = Connection { player: connection.player } }
      if rng.below(if i % 2 == 0 { 2 } else { 15 }) == 0 {
        connection.expect_news_of_diary(sea, crew)
      }
    }
  }
}
