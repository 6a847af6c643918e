// A game without a server, for the tests of several modules. A test may edit its sea at any time.
import ./commands
import ./crew { Crew }
import ./fixtures { piece_of }
import ./news { Reporter }
import ./protocol { Command, View }
import ./sea { Sea }
import ./state
import ./view

pub data Game { sea: Sea = Sea.new(), crew: Crew = Crew.new() }

// The sea has one piece, with a body for each letter, as in `piece_of`.
pub fn Game.of(letters: Str) -> Game {
  Game { sea: Sea { pieces: [piece_of(letters)], next_body_id: letters.size, next_piece_id: 2 } }
}

// ## Commands

pub fn command_in(line: Str) -> Command {
  :command(command) = protocol.parse(line) else panic("not a command: {line}")
  command
}

// Returns the reply to a line. As in the server, a refusal changes nothing.
pub fn Game.say(edit self, player: Str, line: Str) -> Text {
  var draft = copy @crew
  reply = commands.run(edit draft, @sea, player, command_in(line))
  @crew = draft
  reply
}

pub fn Game.play(edit self, player: Str, lines: [Str]) {
  for line in lines { _ = @say(player, line) }
}

// ## Time

// Runs whole ticks as the server does, with the same luck in each. The store has to allow them.
pub fn Game.run(edit self, ticks: Int) {
  for _ in 0..ticks { self = state.after_tick(self) }
}

// The same, but each body of the first piece begins every tick well fed.
pub fn Game.run_fed(edit self, ticks: Int) {
  for _ in 0..ticks {
    for edit body in @sea.pieces[0].bodies { body.food = 800 }

    @run(1)
  }
}

// Runs just the crew's part of each tick up to this one, so the sea changes only as a test says.
pub fn Game.run_crew_to(edit self, tick: Int) {
  while @sea.tick < tick {
    @sea.tick += 1
    before = copy @crew
    @crew.end_tick(@sea)
    expect @crew.ends_only_with_cause(before, @sea) and @crew.places_only_followers(before)
    expect @crew.makes_movers_wait(before, @sea.tick)
  }
}

// Takes this player's body out of the sea, as withering does. The crew finds out at the next tick.
pub fn Game.remove_body(edit self, player: Str) {
  id = @crew.body_of(player)
  for edit piece in @sea.pieces { piece.bodies.retain(body => body.id != id) }
}

// ## What a player is shown

pub fn Game.show(self, player: Str, asked: View) -> Text {
  view.reply(state.of_game(self), player, asked)
}

pub fn Game.diary(self, player: Str) -> List<Text> {
  @show(player, :diary).lines().map(line => copy line)
}

// The last line of `look`, which says what the player's body will do.
pub fn Game.intent(self, player: Str) -> Text {
  @show(player, :look).lines().last() else panic("a look has lines")
}

pub fn Game.news(self, player: Str, edit reporter: Reporter) -> List<Text> {
  view.news(state.of_game(self), player, edit reporter)
}

// Runs a tick, and returns the food of each body in the first piece.
pub fn Game.food_after_tick(edit self) -> List<Int> {
  @run(1)
  @sea.pieces[0].bodies.map(body => Int(body.food))
}
