// Holding a bud back: when it costs a player their place, and what they're told. piece.tests has
// which ticks count.
import random
import ./body { Body }
import ./fixtures { eventful_sea, place_of }
import ./game { Game }
import ./news { Reporter }

// Ann's bud has no reflexes, and hears nothing. The stem is too short for a predator.
pub fn with_idle_bud() -> Game {
  var game = Game.of("WDDBDS")
  game.play("ann", ["inhabit bud", "forget all"])
  game
}

fn Game.bud(self) -> Body { @sea.pieces[0].bodies[3] }

test "a player loses a bud in the 300th tick of holding it back, and it buds in the next" {
  var game = with_idle_bud()
  game.run_fed(299)
  expect game.show("ann", :look).contains("held back for 299 of 300 ticks.")
  game.run_fed(1)
  expect game.crew.body_of("ann") is none and not game.bud().is_growing()
  expect game.say("ann", "inhabit bud") fails :must_wait(20)
  game.run_fed(1)
  expect game.bud().is_growing() and game.bud().growth == 1
}

test "a birth lets a player keep their bud, and nine ticks of budding don't" {
  ticks = each(9, 10)
  var game = with_idle_bud()
  game.run_fed(299)
  game.play("ann", ["bud {ticks}"])
  game.run_fed(ticks)
  expect game.crew.body_of("ann") is not none
  expect game.bud().held_ticks == if ticks == 10 { 0 } else { 299 }
  game.run_fed(1)
  expect (game.crew.body_of("ann") is not none) == (ticks == 10)
}

test "a player who takes a bud at 300 loses it only by holding it back again" {
  (line, keeps_it) = each(("instincts", true), ("bud stinger", true), ("rest 1", false))
  var game = with_idle_bud()
  game.run_fed(300)
  game.play("bo", ["inhabit bud"])

  // By instinct it rests while it isn't fed, so the count stays at 300.
  for edit body in game.sea.pieces[0].bodies { (body.food, body.prey) = (300, 0) }

  game.run(1)
  expect game.bud().held_ticks == 300 and not game.bud().is_growing()

  game.play("bo", [line])
  game.run_fed(1)
  expect (game.crew.body_of("bo") is not none) == keeps_it
}

test "a player who keeps to their instincts has their body for as long as it lives" (seed: u64) {
  var rng = random.new(seed), game = Game { sea: eventful_sea(edit rng) }
  buds = game.sea.pieces.flat_map(piece => piece.bodies.filter(body => body.kind is :bud))
  for bud in buds {
    game.crew.inhabit("p{Int(bud.id)}", place_of(bud.id, game.sea), game.sea.tick)
  }

  game.run(5)
  for bud in buds {
    expect (game.crew.player_in(bud.id) is none) == (game.sea.find(bud.id) is none)
  }
}

// ## News

// Runs some ticks, and returns what Ann hears of holding back, each with its tick.
fn Game.listen(edit self, edit reporter: Reporter, ticks: Int) -> List<Text> {
  var heard = List<Text>()
  for _ in 0..ticks {
    @run_fed(1)
    for line in @news("ann", edit reporter) {
      if line.contains("held back") { heard.push("{@sea.tick}: {line}") }
    }
  }

  heard
}

fn warning(count: Int) -> Text {
  "This bud has been held back for {count} of 300 ticks. Let it give birth, or you may lose it."
}

const loss = "You have lost your bud, since it was held back for 300 ticks. You can inhabit another"

test "a player is warned once at 240, and told once why they lost their bud" {
  var game = with_idle_bud(), reporter = Reporter.new()
  expect game.listen(edit reporter, 330) == ["240: {warning(240)}", "300: {loss} in 20 ticks."]
}

test "a player who was away is warned, or told why, when they come back" {
  var game = with_idle_bud(), first = Reporter.new(), second = Reporter.new()
  game.run_fed(270)
  expect game.listen(edit first, 5) == ["271: {warning(271)}"]
  game.run_fed(50)
  expect game.listen(edit second, 5) == ["326: {loss}."]

  // A connection that has missed all of her next body doesn't blame the bud for its end.
  game.play("ann", ["inhabit 1", "leave"])
  expect game.listen(edit first, 5) == []
}

test "after a birth, a player is warned afresh" {
  var game = with_idle_bud(), reporter = Reporter.new()
  expect game.listen(edit reporter, 240) == ["240: {warning(240)}"]
  game.play("ann", ["bud 10"])
  expect game.listen(edit reporter, 260) == ["490: {warning(240)}"]
}
