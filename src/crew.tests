// How a berth ends, and what outlasts it.
import ./fixtures { starve }
import ./game { Game }

test "a player keeps their body for a week of ticks after they were last seen" {
  var game = Game {}
  game.play("ann", ["inhabit 1"])
  game.crew.mark_seen("ann", 500)
  game.sea.tick = 500 + 302_400 - 1
  game.run(1)
  expect game.crew.body_of("ann") == BodyId(1)
  game.run(1)
  expect game.crew.body_of("ann") is none
}

test "a player whose body withers has none" {
  var game = Game {}
  game.play("ann", ["inhabit 1"])
  game.run(1)
  starve(edit game.sea.pieces[0].bodies[0])
  game.run(1)
  expect game.crew.body_of("ann") is none
}

test "a player whose body withers, or whose week is up, waits from the first tick without it" {
  var game = Game {}
  game.play("bo", ["inhabit 1"])
  game.sea.tick = 49
  if each(true, false) {
    starve(edit game.sea.pieces[0].bodies[0])
  } else {
    game.crew.mark_seen("bo", 49 - 302_400)
  }

  game.run(1)
  expect game.sea.tick == 50 and game.crew.body_of("bo") is none
  game.run(19)
  expect game.say("bo", "inhabit bud") fails :must_wait(1)
  game.run(1)
  expect game.say("bo", "inhabit bud").starts_with("You are the bud")
}

test "a player's reflexes outlive a body that withers, and a week's absence" {
  var game = Game {}
  game.play("ann", ["inhabit 1", "forget all", "always signal hello"])
  if each(true, false) {
    starve(edit game.sea.pieces[0].bodies[0])
  } else {
    game.sea.tick = 302_400
  }

  game.run(21)
  game.play("ann", ["inhabit swimmer"])
  expect game.show("ann", :reflexes).lines()[1..] == ["  1. always signal hello"]
}

test "a wait that was saved before there were diaries keeps its tick and its reason, and has no kind" {
  (held_bud_back, cause): (Bool, Cause?) = each((true, some(:held_back)), (false, none))
  expect Departure.upgrade(DepartureV1 { tick: 7, held_bud_back })
    == Departure { tick: 7, kind: none, cause }
}
