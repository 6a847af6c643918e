// A digester that feeds a neighbor, as its player sees it. tick.tests has the step's own rules.
import ./body { Food, Prey }
import ./game { Game }

// A lone piece with this much food, in which Ann has the digester.
fn with_digester(letters: Str, foods: [Food], prey: Prey = 0) -> Game {
  var game = Game.of(letters)
  for at, food in foods { game.sea.pieces[0].bodies[at].food = food }

  at = letters.find('D') else panic("there's a digester")
  game.sea.pieces[0].bodies[at].prey = prey
  game.play("ann", ["inhabit {at + 1} 1"])
  game
}

test "a digester feeds its neighbor for as long as it's ordered to" {
  var game = with_digester("WDW", [600, 600, 600])
  expect game.say("ann", "feed tail 2") == "You will feed tail for 2 ticks."
  expect game.intent("ann") == "Next you will feed tail. Ordered: feed tail for 2 ticks."
  expect game.food_after_tick() == [598, 498, 698]
  expect game.food_after_tick() == [563, 495, 730]
  expect game.food_after_tick() == [539, 593, 650]
}

test "a digester doesn't digest in a tick of feeding" {
  var game = with_digester("WDW", [300, 900, 600], prey: 2)
  game.play("ann", ["feed head 1"])
  expect game.food_after_tick() == [598, 498, 698] and game.sea.pieces[0].bodies[1].prey == 2
  expect game.food_after_tick() == [596, 629, 663] and game.sea.pieces[0].bodies[1].prey == 1
}

test "a digester feeds by reflex while the cue holds" {
  var game = with_digester("WDW", [500, 500, 500])
  game.play("ann", ["when fed feed tail"])
  expect game.food_after_tick() == [498, 398, 598]
  expect game.food_after_tick() == [463, 495, 530]
}

test "a bud that's fed by its neighbor buds by instinct" {
  var game = with_digester("DB", [450, 450])
  game.play("bo", ["inhabit bud 1"])
  game.play("ann", ["feed tail 1"])
  expect game.intent("bo") == "Next you will rest."
  expect game.food_after_tick() == [348, 548]
  expect game.intent("bo") == "Next you will bud."
}

test "a digester with nobody on that side rests" {
  (letters, side) = each(("DW", "head"), ("WD", "tail"))
  var game = with_digester(letters, [600, 600], prey: 1)
  expect game.say("ann", "feed {side} 1") == "You will feed {side} for 1 tick."
  expect game.intent("ann")
    .starts_with("You would feed {side}, but nobody is there. Next you will rest.")
  expect game.food_after_tick() == [598, 598]
  expect game.sea.pieces[0].bodies.sum(body => body.prey) == 1
}

test "a digester that has nothing left after living is too weak to feed" {
  var game = with_digester("DW", [each(0, 1, 2), 0])
  game.play("ann", ["feed tail 1"])
  expect game.intent("ann").starts_with("You would feed tail, but you are too weak.")
  expect game.food_after_tick()[1] == 0
}

test "having nobody on that side is given before being too weak to feed" {
  var game = with_digester("DW", [0, 0])
  game.play("ann", ["feed head 1"])
  expect game.intent("ann").starts_with("You would feed head, but nobody is there.")
}
