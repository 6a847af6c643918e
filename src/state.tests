// The store's rules, and what a restart keeps.
import system { FakeDisk }
import ./body { BodyId }
import ./commands
import ./fixtures { eventful_sea, place_of }
import ./game { Game }
import ./piece { Piece, PieceId }
import ./predator { Predator }
import ./protocol { Command }

// ## Between a State and a Game
// These are here since game.tests can't reach a State's sea.

pub fn of_game(game: Game) -> State {
  var state = State { crew: copy game.crew }
  state.seas.put(sea_key, Frozen.of(game.sea))
  state
}

fn State.game(self) -> Game { Game { sea: @sea(), crew: copy @crew } }

// The sea is written only if it changes, since the rules take that for a tick.
fn State.edit_game(edit self, make_edit: fn(edit Game) fails Refusal) {
  var game = @game()
  sea = copy game.sea
  make_edit(edit game)
  if game.sea != sea { @seas.put(sea_key, Frozen.of(game.sea)) }
  @crew = take game.crew
}

pub fn after_tick(game: Game) -> Game {
  before = of_game(game)
  var after = copy before
  after.advance(1)
  expect first_broken_rule(before, after) is none
  after.game()
}

// ## Trying a change
// Each of these returns the name of the first rule that's broken.

fn first_broken_rule(before: State, after: State) -> Text? {
  var tx = saved_state.fake_tx("", Moment.epoch())
  tx.skip_proof()
  saved_state.run_rules(before, after, edit tx)
  (try tx.broken_rule).text()
}

fn broken_in_state(before: State, make_edit: fn(edit State) fails Refusal) -> Text? {
  var after = copy before
  make_edit(edit after)
  first_broken_rule(before, after)
}

fn broken_in(before: Game, make_edit: fn(edit Game) fails Refusal) -> Text? {
  broken_in_state(of_game(before), state => state.edit_game(make_edit))
}

// The change is a tick that goes on to do damage.
fn broken_by_tick(before: State, damage: fn(edit Game) fails Refusal) -> Text? {
  broken_in_state(before, state => {
    state.advance(1)
    state.edit_game(damage)
  })
}

fn broken_by_bo(change: CrewChange) -> Text? {
  var game = with_ann(), tx = saved_state.fake_tx("", Moment.epoch())
  game.play("bo", ["inhabit 2"])
  var state = of_game(game)
  tx.skip_proof()
  _ = state.change_for("bo", edit tx, change)
  (try tx.broken_rule).text()
}

// Ann lives in the larva's first body, and one tick has passed.
fn with_ann() -> Game {
  var game = Game {}
  game.play("ann", ["inhabit 1"])
  game.run(1)
  game
}

// ## The sea

test "a change can't edit the sea between ticks, run two at once, or start it afresh" {
  rule = "the sea changes by one tick at a time"
  expect broken_in(with_ann(), next => { next.sea.pieces[0].depth = 99 }) == rule
  expect broken_in(with_ann(), next => next.run(2)) == rule
  expect broken_in_state(of_game(with_ann()), next => { _ = next.seas.remove(sea_key) }) == rule
}

test "a tick can't leave a body in two pieces or in none, or two pieces with one number" {
  before = each(State {}, of_game(with_ann()))
  expect broken_by_tick(before, _ => {}) is none
  expect broken_by_tick(before, next => next.sea.pieces.push(copy next.sea.pieces[0]))
    == "no body is in two places"
  expect broken_by_tick(before, next => next.sea.pieces[0].bodies.truncate(12))
    == "no body is mislaid"
  expect broken_by_tick(before, next => next.sea.pieces.clear()) == "no body is mislaid"
  expect broken_by_tick(before, next => {
    bodies = next.sea.pieces[0].bodies.split_off(6)
    next.sea.pieces.push(Piece { ..next.sea.pieces[0], bodies })
  }) == "no two pieces have one number"
}

test "a body may go only on its last tick of starving, or with no player, of drifting" {
  (starved, abandoned_for, at, may_go) =
    each((28, 148, 1, false), (29, 0, 0, true), (0, 149, 1, true), (0, 149, 0, false))
  var game = with_ann()
  game.sea.pieces[0].abandoned_for = abandoned_for
  game.sea.pieces[0].bodies[at].starved = starved
  broken = broken_by_tick(of_game(game), next => { _ = next.sea.pieces[0].bodies.remove(at) })
  expect (broken is none) == may_go
}

// ## What a tick may do to the crew

const only_with_cause = "a tick leaves a berth alone, or ends it with cause"

test "a tick can't steer a player, or turn out one whose body lives" {
  line = each("forget all", "leave")
  expect broken_by_tick(of_game(with_ann()), next => next.play("ann", [line])) == only_with_cause
}

test "a tick can't give a follower a body that another still has a right to" {
  var game = with_ann()
  game.play("bo", ["follow on"])
  expect broken_by_tick(of_game(game), next => {
    next.play("ann", ["leave"])
    next.play("bo", ["inhabit 1"])
  }) == only_with_cause
}

test "a tick can't turn following on or off, or take a follower's body before they're stranded" {
  var game = with_ann()
  bodies = game.sea.pieces[0].bodies.split_off(1)
  game.sea.pieces.push(Piece { ..game.sea.pieces[0], id: PieceId(2), bodies })
  game.sea.next_piece_id = 3

  line = each("follow on", "follow off", "leave")
  if line != "follow on" { game.play("ann", ["follow on"]) }
  game.run(98)
  last_seen = game.crew.berth_of("ann")?.1.last_seen else panic("Ann's body lives")
  expect broken_by_tick(of_game(game), next => {
    next.play("ann", [line])
    next.crew.mark_seen("ann", last_seen)
  }) == only_with_cause
}

test "a tick can't place a player who doesn't follow, make one follow, or stretch a week" {
  var game = with_ann()
  game.play("bo", ["follow on"])
  (player, line) =
    each(("cy", "inhabit 2"), ("cy", "follow on"), ("bo", "inhabit 2"), ("bo", "follow on"))
  expect broken_by_tick(of_game(game), next => next.play(player, [line]))
    == "a tick places only followers"
}

// A rule that refused a fair tick could stop the game for good.
test "the rules allow every fair tick" (seed: u64) {
  var rng = random.new(seed), crew = Crew.new()
  sea = eventful_sea(edit rng)
  for body in sea.pieces.flat_map(piece => piece.bodies) {
    player = "p{Int(body.id)}"
    if rng.below(8) == 0 {
      crew.inhabit(player, place_of(body.id, sea), sea.tick - 302_390 - rng.below(11))
      if rng.below(2) == 0 { crew.follow(player, sea.tick) }
    } else if rng.below(4) == 0 {
      crew.inhabit(player, place_of(body.id, sea), 0)
      crew.leave(player, sea.tick - 15 - rng.below(10))
      crew.follow(player, sea.tick - 302_390 - rng.below(11))
    }
  }

  var state = of_game(Game { sea, crew })
  for luck in 0..5 {
    expect broken_in_state(state, next => next.advance(u64(luck))) is none
    state.advance(u64(luck))
  }
}

// ## Changing bodies

test "a change can't put one player in another's place" {
  expect broken_in(with_ann(), next => {
    next.play("ann", ["leave"])
    next.play("bo", ["inhabit 1"])
  }) == "nobody takes another's body"
}

test "a change can't start a wait in the past, or end one early" {
  rule = "20 ticks pass between a player's bodies"
  var game = with_ann()
  expect broken_in(game, next => next.crew.leave("ann", 0)) == rule
  expect broken_in(game, next => next.crew.leave("ann", 1)) is none
  game.crew.leave("ann", 1)
  game.run(19)
  expect broken_in(game, next => next.crew.inhabit("ann", place_of(BodyId(2), next.sea), 21))
    == rule
  game.run(1)
  expect broken_in(game, next => next.crew.inhabit("ann", place_of(BodyId(2), next.sea), 21))
    is none
}

test "a change can't alter reflexes as a body is left or taken, or start one with an order" {
  rule = "reflexes outlive a body unchanged"
  var game = with_ann()
  game.play("ann", ["always rest"])
  expect broken_in(game, next => next.play("ann", ["leave"])) is none
  slip = each("forget all", "instincts")
  expect broken_in(game, next => next.play("ann", [slip, "leave"])) == rule
  for extra in ["forget all", "rest"] {
    expect broken_in(game, next => next.play("bo", ["inhabit 2", extra])) == rule
  }
}

// ## What a player may change

const only_own = "a player changes only what's their own"

test "a player's change can't steer another, turn them out or keep them alive" {
  (target, rule): (Str, Text?) = each(("bo", none), ("ann", some(only_own)))
  command = each(Command.forget_all, :order(:perform(:rest), 5), :leave, :follow(true))
  expect broken_by_bo((crew, sea, _) => commands.run(edit crew, sea, target, command)) == rule
  expect broken_by_bo((crew, _, _) => {
    crew.mark_seen(target, 77)
    ""
  }) == rule
}

test "a player's change can't put another in a body" {
  expect broken_by_bo(
    (crew, sea, _) => commands.run(edit crew, sea, "cy", :inhabit(:place(5), none))
  ) == only_own
}

test "a player's change can't make another wait" {
  expect broken_by_bo((crew, sea, _) => {
    crew.inhabit("cy", place_of(BodyId(3), sea), sea.tick)
    commands.run(edit crew, sea, "cy", :leave)
  }) == only_own
}

test "a player's change can't write in another's diary" {
  expect broken_by_bo((crew, _, _) => {
    crew.diaries.add("ann", 1, :lost(:swimmer, :left))
    ""
  }) == only_own
}

test "a player's change can't have another follow" {
  expect broken_by_bo((crew, sea, _) => commands.run(edit crew, sea, "cy", :follow(true)))
    == only_own
}

// ## Keys

test "a name can't be given another key, or be freed for someone else" {
  rule = "a name keeps its key"
  var before = State {}
  before.join("ann", "first")
  expect broken_in_state(before, next => next.join("bo", "second")) is none
  expect broken_in_state(before, next => { _ = next.players.remove("ann") }) == rule
  expect broken_in_state(before, next => next.players.put("ann", Player { key_hash: [0; 32] }))
    == rule
}

// ## Restarts

// Opens the saved game, runs it up to a tick, and closes it. No body goes hungry or is fed enough
// to bud, and a predator bites behind place 8 in the tick that ends at 200.
fn reopen_and_run_to(last: Int) -> Game {
  with saved_state.Store = database.open_in("data") {
    for tick in database.state().sea().tick + 1..=last {
      database.change(rules.no_caller(), (state, tx) => {
        tx.skip_proof()
        state.advance(1)
        state.edit_game(
          game => for edit piece in game.sea.pieces {
            bite = Predator { target: BodyId(8), depth: piece.depth, bites_in: 1 }
            piece.predator = if tick == 199 { bite } else { none }
            for edit body in piece.bodies { (body.food, body.prey) = (300, 0) }
          }
        )
      })

      if tick == 1 {
        for (player, command) in opening_moves {
          _ = save_for(player, (crew, sea, name) => commands.run(edit crew, sea, name, command))
        }
      }
    }

    game = database.state().game()
    database.close()
    game
  }
}

const opening_moves: List<(Name, Command)> = [
  ("ann", :inhabit(:place(11), none)),
  ("ann", :forget_all),
  ("ann", :follow(true)),
  ("bo", :inhabit(:place(12), none)),
]

test "restarts change nothing for a follower who's stranded by a bite and then placed"
    with Fs, Disk, FileInfo, FileControl = FakeDisk.new() {
  _ = reopen_and_run_to(250)
  expect reopen_and_run_to(298).crew.body_of("ann") == BodyId(11)
  expect reopen_and_run_to(310).crew.body_of("ann") is none
  expect reopen_and_run_to(318).crew.check_may_inhabit("ann", 318) fails :must_wait(1)
  game = reopen_and_run_to(319)
  expect game.crew.body_of("ann") == BodyId(6) and game.crew.is_following("ann")
  expect game.show("ann", :reflexes) == "You have no reflexes."
  the_break = "Tick 200: The stem broke, and you are in piece 2, with 5 bodies."
  expect game.diary("ann")[1..] == [
    the_break,
    "Tick 299: You gave up your stinger, since it was stranded off the main stem.",
    "Tick 319: You were placed in the stinger at place 6 of piece 1.",
  ]
  expect game.crew.body_of("bo") == BodyId(12) and game.diary("bo")[1..] == [the_break]
}
