// These run the crew's part of each tick on a sea that changes only as a test says, unless they
// call `run`.
import ./body { Body }
import ./fixtures { starve }
import ./game { Game }
import ./news { Reporter }
import ./piece { Piece, PieceId }

// Piece 1 is the main stem, and a player who doesn't follow has each body that isn't in `free`.
fn crewed(letters: Str, free: [Int]) -> Game {
  var game = Game.of(letters)
  for place in 1..=letters.size {
    if not free.has(place) { game.play("p{place}", ["inhabit {place}"]) }
  }

  game
}

// The new body is first shown at the next tick.
fn Game.bear(edit self, kind: Kind, place: Size) {
  @sea.pieces[0].bodies.insert(place - 1, Body { id: BodyId(@sea.next_body_id), kind })
  @sea.next_body_id += 1
}

// Returns the piece and the place of this player's body.
fn Game.spot(self, player: Str) -> (Int, Int)? {
  place = try @sea.find(try @crew.body_of(player))
  (Int(place.piece.id), place.at + 1)
}

test "those who have been longest without a body go first, and the last free one is left" {
  has_free_swimmer = each(true, false)
  var game = crewed("WDBSSSSSSSSSBDDD", [1, 13, 14, 15, 16])
  for (name, place) in [("di", 13), ("cy", 14), ("bo", 15), ("ann", 16)] {
    game.play(name, ["inhabit {place}", "follow on"])
  }

  if not has_free_swimmer { game.play("p1", ["inhabit 1"]) }
  for (name, tick) in [("di", 40), ("cy", 50), ("bo", 55), ("ann", 55)] {
    game.run_crew_to(tick - 1)
    game.remove_body(name)
  }

  game.run_crew_to(99)
  for place in [5, 12] { game.bear(:digester, place) }

  game.run_crew_to(100)
  expect game.spot("cy") == (1, 5) and game.spot("bo") is none and game.spot("di") is none
  expect game.diary("cy").last()
    == "Tick 100: You were placed in the digester at place 5 of piece 1."
  if not has_free_swimmer {
    expect game.spot("ann") is none
    game.play("eve", ["inhabit 12"])
  }

  expect game.spot(if has_free_swimmer { "ann" } else { "eve" }) == (1, 12)
}

test "followers of different kinds stand in one line for the last body but one" {
  (first, second) = each(("ann", "bo"), ("bo", "ann"))
  gap = each(0, 1)
  var game = crewed("WDBS", [1, 4])
  game.play("ann", ["inhabit stinger"])
  game.play("bo", ["inhabit swimmer"])
  game.play(first, ["leave"])
  game.run_crew_to(gap)
  game.play(second, ["leave"])
  game.run_crew_to(30)
  for name in [second, first] { game.play(name, ["follow on"]) }

  game.run_crew_to(31)
  expect ["ann", "bo"].filter(name => game.spot(name) is not none)
    == [if gap == 0 { "ann" } else { first }]
}

test "a player is placed only while they follow, in the kind that they last had" {
  var game = crewed("WDBSWDBS", [1, 2, 3, 4, 5, 6, 7, 8])
  game.play("ann", ["inhabit 8", "follow on"])
  game.play("bo", ["inhabit bud", "follow on"])
  game.play("cy", ["follow on"])
  game.run_crew_to(50)
  game.play("ann", ["leave"])
  game.sea.pieces[0].bodies[2] = Body {
    id: BodyId(2),
    kind: :bud,
    budding: :held_back,
    held_ticks: 300,
  }

  game.run_crew_to(80)
  expect not game.crew.is_following("ann") and game.spot("ann") is none
  game.play("ann", ["follow on"])
  game.run_crew_to(81)
  expect game.spot("ann") == (1, 4)

  game.run_crew_to(400)
  expect not game.crew.is_following("bo") and game.spot("bo") is none
  expect game.crew.is_following("cy") and game.spot("cy") is none
}

test "a player who had no body in a game saved before diaries is told that they can't be placed" {
  var game = crewed("WDBS", [1, 2, 3, 4])
  saved = DepartureV1 { tick: 0, held_bud_back: each(false, true) }
  game.crew.departures.put("di", Departure.upgrade(saved))
  expect game.say("di", "follow on")
    == "Following is on, but it can't place you until you inhabit a body once."
  game.run_crew_to(50)
  expect game.crew.is_following("di") and game.spot("di") is none
}

test "turning following on doesn't cut a wait short" {
  var game = crewed("WDBS", [1, 4])
  game.play("ann", ["inhabit 4", "leave", "follow on"])
  game.run_crew_to(19)
  expect game.spot("ann") is none
  game.run_crew_to(20)
  expect game.spot("ann") == (1, 4)
}

test "being placed doesn't stretch a week" {
  has_open_body = each(true, false)
  var game = crewed("WDBSSS", if has_open_body { [1, 5, 6] } else { [1, 6] })
  game.play("ann", ["inhabit 6", "when predator sting", "follow on"])
  game.sea.tick = 299_999
  game.remove_body("ann")
  game.run_crew_to(300_019)
  expect game.spot("ann") is none
  game.run_crew_to(300_020)
  expect (game.spot("ann") == (1, 5)) == has_open_body
  game.run_crew_to(302_400)
  expect (game.spot("ann") == (1, 5)) == has_open_body and game.crew.is_following("ann")

  // Everyone else's week ends in this tick too, so every body is free.
  game.run_crew_to(302_401)
  expect game.spot("ann") is none and not game.crew.is_following("ann")
  expect (game.diary("ann").last()
      == "Tick 302401: You lost your stinger, since you were away for a week.")
    == has_open_body
  game.run_crew_to(302_500)
  expect game.spot("ann") is none
  game.play("ann", ["inhabit stinger"])
  expect game.crew.berth_of("ann")?.1.helm.reflexes[0]
    == Reflex { cue: :predator, response: :perform(:sting) }
}

test "a follower with no body follows for a week after they were last seen" {
  var game = Game {}
  game.play("ann", ["follow on"])
  game.sea.tick = 500
  if each(true, false) { game.play("ann", ["follow on"]) } else { game.crew.mark_seen("ann", 500) }

  // A command that's refused doesn't count.
  game.sea.tick = 500 + 302_400 - 1
  expect game.say("ann", "leave") fails :no_body
  game.run(1)
  expect game.show("ann", :following)
    == "Following is on, but it can't place you until you inhabit a body once."
  game.run(1)
  expect game.show("ann", :following) == "Following is off."
  expect game.diary("ann") == ["Your diary is empty."]
}

test "a follower whose body withers just as their week ends stops following" {
  var game = Game {}
  game.sea.tick = 1
  game.play("ann", ["inhabit 1", "follow on"])
  game.sea.tick = 302_401
  starve(edit game.sea.pieces[0].bodies[0])
  game.run(1)
  expect game.crew.body_of("ann") is none and not game.crew.is_following("ann")
}

test "a body that a tick frees can be given to a follower in that tick" {
  var game = crewed("WDBSB", [1, 3, 5])
  game.play("ann", ["inhabit 5", "follow on"])
  game.play("bo", ["inhabit 3", "forget all"])
  game.remove_body("ann")
  game.run_crew_to(30)
  if each(true, false) {
    game.crew.mark_seen("bo", 30 - 302_400)
  } else {
    game.sea.pieces[0].bodies[2] = Body {
      id: BodyId(2),
      kind: :bud,
      budding: :held_back,
      held_ticks: 300,
    }
  }

  game.run_crew_to(31)
  expect game.spot("ann") == (1, 3) and game.crew.wait_left("bo", 31) == 20
  expect game.crew.berth_of("ann")?.1.helm == helm.instincts(:bud)
}

test "nobody is placed while there's no main stem" {
  var game = crewed("WDSS", [1, 2, 3, 4])
  game.play("ann", ["inhabit 4", "leave", "follow on"])
  game.run_crew_to(50)
  expect game.spot("ann") is none
  game.bear(:bud, 1)
  game.run_crew_to(51)
  expect game.spot("ann") == (1, 4)
}

// The last five bodies become piece 2.
fn Game.bite(edit self) {
  edit main = @sea.pieces[0]
  main.broke_at = @sea.tick
  bodies = main.bodies.split_off(main.bodies.size - 5)
  @sea.pieces.push(Piece { id: PieceId(2), bodies, depth: 50, broke_at: @sea.tick })
}

// Ann follows and Bo doesn't. A break that's first shown at tick 200 leaves them both on piece 2.
fn broken_off(free: [Int]) -> Game {
  var game = crewed("WWDBDSSSWDSSS", free + [11, 12])
  game.play("ann", ["inhabit 11", "when predator sting", "follow on"])
  game.play("bo", ["inhabit 12"])
  game.run_crew_to(199)
  game.bite()
  game.run_crew_to(200)
  game
}

// Runs up to the tick at which Ann should first have no body.
fn Game.expect_release(edit self, tick: Int) {
  @run_crew_to(tick - 1)
  expect @spot("ann") == (2, 3)
  @run_crew_to(tick)
  expect @spot("ann") is none and @crew.is_following("ann")
}

const the_break = "Tick 200: The stem broke, and you are in piece 2, with 5 bodies."

test "a follower gives up their body after 100 ticks off the main stem, and is placed 20 later" {
  var game = broken_off([6, 7])
  reflexes = game.crew.berth_of("ann")?.1.helm
  game.run_crew_to(250)
  if each(false, true) { game.play("ann", ["follow on"]) }
  game.expect_release(299)
  game.run_crew_to(318)
  expect game.say("ann", "inhabit 6") fails :must_wait(1)
  game.run_crew_to(319)
  expect game.spot("ann") == (1, 6) and game.crew.is_following("ann")
  expect game.crew.berth_of("ann")?.1.helm == reflexes
  expect game.diary("ann")[1..] == [
    the_break,
    "Tick 299: You gave up your stinger, since it was stranded off the main stem.",
    "Tick 319: You were placed in the stinger at place 6 of piece 1.",
  ]
  expect game.spot("bo") == (2, 4) and game.diary("bo")[1..] == [the_break]
}

test "turning following off and on starts the 100 ticks again" {
  var game = broken_off([6, 7])
  game.run_crew_to(250)
  game.play("ann", ["follow off", "follow on"])
  game.expect_release(350)
}

test "so does a tick that ends with the body on the main stem" {
  var game = broken_off([6, 7])
  game.run_crew_to(249)
  game.sea.pieces[0].bodies[3].kind = :swimmer
  game.sea.pieces[1].bodies[4].kind = :bud
  game.run_crew_to(250)
  game.sea.pieces[0].bodies[3].kind = :bud
  game.expect_release(350)
}

test "ticks with no main stem count, but nothing is open in them" {
  (back_at, released_at) = each((280, 299), (330, 330))
  var game = broken_off([6, 7])
  game.sea.pieces[0].bodies[3].kind = :swimmer
  game.run_crew_to(back_at - 1)
  game.sea.pieces[0].bodies[3].kind = :bud
  game.expect_release(released_at)
}

test "a stranded follower waits for an open body, and giving theirs up doesn't reserve it" {
  var game = broken_off([1, 2])
  game.run_crew_to(399)
  game.bear(:stinger, 5)
  game.expect_release(400)
  game.run_crew_to(410)
  is_taken = each(false, true)
  if is_taken { game.play("eve", ["inhabit stinger"]) }
  game.run_crew_to(420)
  expect game.spot("ann") == if is_taken { none } else { (1, 5) }
  expect game.crew.is_following("ann")
}

test "a stranded follower keeps their body rather than go for the main stem's only free one" {
  var game = broken_off([6])
  game.run_crew_to(400)
  game.play("p1", ["leave"])
  game.expect_release(401)
}

test "one open body has every follower who's stranded give theirs up" {
  var game = broken_off([1, 6])
  game.play("bo", ["follow on"])
  game.play("ann", ["follow off", "follow on"])
  game.expect_release(300)
  game.run_crew_to(320)
  expect game.spot("ann") == (1, 6) and game.spot("bo") is none
}

test "a break is in the diary of neither a follower who gives up in its tick, nor one who's placed" {
  var game = broken_off([6, 7])
  for (tick, at) in [(299, 1), (319, 0)] {
    game.run_crew_to(tick - 1)
    game.sea.pieces[at].broke_at = tick - 1
  }

  game.run_crew_to(320)
  expect game.diary("ann").filter(line => line.contains("broke")) == [the_break]
}

const gave_up =
  "You gave up your body, since you were following and it was stranded off the main stem."

const placed = "You were placed in this body, since you were following the main stem. "
  + "You are the stinger at place 6 of piece 1."

// Returns what Ann hears of following, if she listens at just these ticks.
fn heard_at(ticks: [Int]) -> List<Text> {
  var game = broken_off([6, 7]), reporter = Reporter.new(), heard = List<Text>()
  for tick in ticks {
    game.run_crew_to(tick)
    for line in game.news("ann", edit reporter) {
      if line.contains("follow") { heard.push("{tick}: {line}") }
    }
  }

  heard
}

test "a follower is told once that they gave a body up or were placed, and why" {
  expect heard_at(List.filled_by(130, i => 200 + i))
    == ["299: {gave_up} You can inhabit another in 20 ticks.", "319: {placed}"]
}

test "a follower who connects later, or falls behind, is told too" {
  expect heard_at([310, 311]) == ["310: {gave_up} You can inhabit another in 9 ticks."]
  expect heard_at([330, 331]) == ["330: {placed}"]
  expect heard_at([298, 330, 331]) == ["330: {gave_up}", "330: {placed}"]
}
