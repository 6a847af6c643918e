// When a stinger can sting, what it pays, and what its player is told.
import ./body { BodyId, Food, Tentacle }
import ./game { Game }
import ./predator { Predator }

// Ann's stinger is a piece by itself.
fn with_stinger(food: Food, tentacle: Tentacle) -> Game {
  var game = Game.of("S")
  edit own = game.sea.pieces[0].bodies[0]
  (own.food, own.tentacle) = (food, tentacle)
  game.play("ann", ["inhabit 1 1"])
  game
}

const no_predator = "You would sting, but no predator is near. Next you will rest."

test "a stinger that senses no predator rests, and pays only for living" {
  (line, is_order) = each(("sting 3", true), ("always sting", false))
  var game = with_stinger(500, :furled)
  game.play("ann", [line])
  for (left, food) in [("3 ticks", 498), ("2 ticks", 496), ("1 tick", 494)] {
    order: Text = if is_order { " Ordered: sting for {left}." } else { "" }
    expect (game.intent("ann"), game.food_after_tick()) == (no_predator + order, [food])
  }
}

test "being tangled or too weak to sting is given before there being no predator" {
  (food, tentacle, excuse) = each((500, Tentacle.tangled(8), "tangled"), (10, :furled, "too weak"))
  var game = with_stinger(food, tentacle)
  game.play("ann", ["sting 3"])
  expect game.intent("ann").starts_with("You would sting, but you are {excuse}.")
}

test "of two stingers side by side, only the one that senses the predator stings and pays" {
  var game = Game.of("DDDDDDSSDDDDD")
  for edit body in game.sea.pieces[0].bodies { body.food = 500 }

  for (name, place) in [("ann", 7), ("bo", 8)] { game.play(name, ["inhabit {place} 1", "sting 1"]) }

  unhunted = game.show("bo", :look)
  game.sea.pieces[0].predator = Predator { target: BodyId(3), depth: 50, bites_in: 10 }
  expect game.intent("ann").starts_with("Next you will sting")
  expect game.show("bo", :look) == unhunted
  expect game.food_after_tick()[5..9] == [492, 490, 492, 498]
  expect game.sea.pieces[0].predator?.stings == 1
}
