import ./body { BodyId }
import ./buds { with_idle_bud }
import ./fixtures { starve }
import ./game { Game }
import ./predator { Predator }

test "a diary keeps its own player's last 20 entries, oldest first" {
  var diaries = Diaries.new()
  for tick in 1..=25 { diaries.add("ann", tick, :lost(:bud, :left)) }

  expect diaries.show("ann")
    == List.filled_by(20, i => "Tick {6 + i}: You left your bud.").join("\n")
  expect diaries.show("an") == "Your diary is empty."
}

test "after eleven bodies, a diary begins with the second" {
  var game = Game.of("WDBSS")
  for turn in 0..11 {
    game.sea.tick = 20 * turn
    game.play("ann", ["inhabit {1 + turn % 5}", "leave"])
  }

  shown = game.crew.diaries.show("ann")
  expect shown.lines().size == 20
  expect shown.starts_with("Tick 20: You took the digester at place 2 of piece 1.\n")
  expect shown.ends_with("\nTick 200: You left your swimmer.")
}

test "a diary says why a body was lost, and of those causes only withering leaves following on" {
  (cause, entry) = each(
    (Cause.left, "Tick 299: You left your bud."),
    (:withered, "Tick 300: You lost your bud, since it starved and withered away."),
    (:held_back, "Tick 300: You lost your bud, since it was held back for 300 ticks."),
    (:away, "Tick 300: You lost your bud, since you were away for a week."),
  )
  var game = with_idle_bud()
  game.play("ann", ["follow on"])
  game.run_fed(299)
  if cause is :left { game.play("ann", ["leave"]) }
  if cause is :away {
    game.play("ann", ["instincts"])
    game.crew.mark_seen("ann", 299 - 302_400)
  }

  if cause is :withered { starve(edit game.sea.pieces[0].bodies[3]) }
  game.run(2)
  expect game.diary("ann") == ["Tick 0: You took the bud at place 4 of piece 1.", entry]
  expect game.crew.is_following("ann") == (cause is :withered)
}

test "a break is in the diary of each player who's still on either end, and no other" {
  var game = Game {}
  for (name, place) in [("ann", 1), ("bo", 12), ("cy", 13), ("di", 2)] {
    game.play(name, ["inhabit {place}"])
  }

  game.play("di", ["leave"])
  edit piece = game.sea.pieces[0]
  piece.predator = Predator { target: BodyId(8), depth: piece.depth, bites_in: 1 }
  starve(edit piece.bodies[12])
  game.run(3)
  expect game.diary("ann")[1..]
    == ["Tick 1: The stem broke, and you are in piece 1, with 8 bodies."]
  expect game.diary("bo")[1..] == ["Tick 1: The stem broke, and you are in piece 2, with 4 bodies."]
  expect game.diary("cy")[1..]
    == ["Tick 1: You lost your stinger, since it starved and withered away."]
  expect game.diary("di")[1..] == ["Tick 0: You left your swimmer."]
}

test "a predator that gives up, and the alarm that it sets off, add nothing to a diary" {
  var game = Game {}
  game.play("ann", ["inhabit 6"])
  before = game.diary("ann")
  game.sea.pieces[0].predator = Predator { target: BodyId(6), depth: 50 }
  game.run(3)
  expect game.show("ann", :look).contains("PREDATOR") and game.diary("ann") == before
  game.run(20)
  expect game.sea.pieces.size == 1 and game.sea.pieces[0].predator is none
  expect game.diary("ann") == before
}
