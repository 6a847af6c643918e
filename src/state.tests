import system { FakeDisk }
import ./body { BodyId }
import ./commands
import ./fixtures { eventful_sea, piece_of }
import ./game { Game }
import ./piece { Piece, PieceId }
import ./predator { Predator }
import ./protocol { Command }

// ## For game.tests, which can't reach the State's sea

pub fn of_game(game: Game) -> State {
  var state = State { crew: copy game.crew }
  state.seas.put(sea_key, Frozen.of(game.sea))
  state
}

fn State.game(self) -> Game { Game { sea: @sea(), crew: copy @crew } }

pub fn after_tick(game: Game) -> Game {
  before = of_game(game)
  var after = copy before
  after.advance(1)
  expect first_broken_rule(before, after) is none
  after.game()
}

fn first_broken_rule(before: State, after: State) -> Text? {
  var tx = saved_state.fake_tx("", Moment.epoch())
  tx.skip_proof()
  saved_state.run_rules(before, after, edit tx)
  (try tx.broken_rule).text()
}

// ## The store's rules

// Ann lives in the larva's first body.
fn with_ann() -> State {
  var state = State {}
  state.crew.inhabit("ann", BodyId(1), :swimmer, 0)
  state.advance(1)
  state
}

fn State.edit_sea(edit self, make_edit: fn(edit Sea)) {
  var sea = @sea()
  sea.edit_value(make_edit)
  @seas.put(sea_key, sea)
}

// Returns the name of the first rule that a change breaks.
fn broken_rule(before: State, make_edit: fn(edit State) fails Refusal) -> Text? {
  var after = copy before
  make_edit(edit after)
  first_broken_rule(before, after)
}

// The same, for a tick that goes on to damage the sea.
fn broken_by_tick(before: State, damage: fn(edit Sea)) -> Text? {
  broken_rule(before, state => {
    state.advance(1)
    state.edit_sea(damage)
  })
}

test "a tick can't give a follower a body that another still has a right to" {
  var state = with_ann()
  _ = state.say("bo", "follow on")
  expect broken_rule(state, next => {
    next.advance(1)
    next.crew.leave("ann", 2)
    next.crew.inhabit("bo", BodyId(1), :swimmer, 2)
  }) == "a tick ends only lapsed berths"
}

test "a tick can't turn following on or off, or take a follower's body before they're stranded" {
  var state = with_ann()
  state.edit_sea(sea => {
    bodies = sea.pieces[0].bodies.split_off(1)
    sea.pieces.push(Piece { ..sea.pieces[0], id: PieceId(2), bodies })
  })

  command = each(Command.follow(true), :follow(false), :leave)
  if command != :follow(true) { _ = state.say("ann", "follow on") }
  state.run(98)
  last_seen = state.crew.berth_of("ann")?.1.last_seen else panic("Ann's body lives")
  expect broken_rule(state, next => {
    next.advance(1)
    sea = next.sea()
    _ = commands.run(edit next.crew, sea, "ann", command)
    next.crew.mark_seen("ann", last_seen)
  }) == "a tick ends only lapsed berths"
}

test "a tick can't place a player who doesn't follow, make one follow, or stretch a week" {
  var state = with_ann()
  _ = state.say("bo", "follow on")
  (player, line) =
    each(("cy", "inhabit 2"), ("cy", "follow on"), ("bo", "inhabit 2"), ("bo", "follow on"))
  expect broken_rule(state, next => {
    next.advance(1)
    _ = next.say(player, line)
  }) == "a tick places only followers"
}

test "a change can't put one player in another's place" {
  expect broken_rule(with_ann(), state => {
    state.crew.leave("ann", 1)
    state.crew.inhabit("bo", BodyId(1), :swimmer, 0)
  }) == "nobody takes another's body"
}

fn broken_by_bo(change: CrewChange) -> Text? {
  var state = with_ann(), tx = saved_state.fake_tx("", Moment.epoch())
  state.crew.inhabit("bo", BodyId(2), :swimmer, 0)
  tx.skip_proof()
  _ = state.change_for("bo", edit tx, change)
  (try tx.broken_rule).text()
}

test "a player's change can't steer another, turn them out or keep them alive" {
  (target, rule): (Str, Text?) =
    each(("bo", none), ("ann", some("a player changes only their own berth")))
  command = each(Command.forget_all, :order(:perform(:rest), 5), :leave, :follow(true))
  expect broken_by_bo((crew, sea, _) => commands.run(edit crew, sea, target, command)) == rule
  expect broken_by_bo((crew, _, _) => {
    crew.mark_seen(target, 77)
    ""
  }) == rule
}

test "a player's change can't put another in a body" {
  expect broken_by_bo(
    (crew, sea, _) => commands.run(edit crew, sea, "cy", :inhabit(:place(5), none))
  ) == "a player changes only their own berth"
}

test "a player's change can't make another wait" {
  expect broken_by_bo((crew, sea, _) => {
    crew.inhabit("cy", BodyId(3), :digester, sea.tick)
    commands.run(edit crew, sea, "cy", :leave)
  }) == "a player changes only their own berth"
}

test "a change can't start a wait in the past, or end one early" {
  rule = "20 ticks pass between a player's bodies"
  var state = with_ann()
  expect broken_rule(state, next => next.crew.leave("ann", 0)) == rule
  expect broken_rule(state, next => next.crew.leave("ann", 1)) is none
  state.crew.leave("ann", 1)
  state.run(19)
  expect broken_rule(state, next => next.crew.inhabit("ann", BodyId(2), :swimmer, 21)) == rule
  state.run(1)
  expect broken_rule(state, next => next.crew.inhabit("ann", BodyId(2), :swimmer, 21)) is none
}

test "a tick can't steer a player, or turn out one whose body lives" {
  command = each(Command.forget_all, :leave)
  expect broken_rule(with_ann(), state => {
    state.advance(1)
    sea = state.sea()
    _ = commands.run(edit state.crew, sea, "ann", command)
  }) == "a tick ends only lapsed berths"
}

test "a change can't alter reflexes as a body is left or taken, or start one with an order" {
  rule = "reflexes outlive a body unchanged"
  var state = with_ann()
  _ = state.say("ann", "always rest")
  expect broken_rule(state, next => { _ = next.say("ann", "leave") }) is none
  slip = each("forget all", "instincts")
  expect broken_rule(state, next => for line in [slip, "leave"] { _ = next.say("ann", line) })
    == rule
  for extra in ["forget all", "rest"] {
    expect broken_rule(state, next => for line in ["inhabit 2", extra] { _ = next.say("bo", line) })
      == rule
  }
}

test "a name can't be given another key, or be freed for someone else" {
  var before = State {}
  before.join("ann", "first")
  expect broken_rule(before, state => state.join("bo", "second")) is none
  expect broken_rule(before, state => { _ = state.players.remove("ann") }) == "a name keeps its key"
  expect broken_rule(before, state => state.players.put("ann", Player { key_hash: [0; 32] }))
    == "a name keeps its key"
}

test "a tick can't leave a body in two pieces or in none, or two pieces with one number" {
  before = each(State {}, with_ann())
  expect broken_by_tick(before, _ => {}) is none
  expect broken_by_tick(before, sea => sea.pieces.push(copy sea.pieces[0]))
    == "no body is in two places"
  expect broken_by_tick(before, sea => sea.pieces[0].bodies.truncate(12)) == "no body is mislaid"
  expect broken_by_tick(before, sea => sea.pieces.clear()) == "no body is mislaid"
  expect broken_by_tick(before, sea => {
    bodies = sea.pieces[0].bodies.split_off(6)
    sea.pieces.push(Piece { ..sea.pieces[0], bodies })
  }) == "no two pieces have one number"
}

test "a body may go only on its last tick of starving, or with no player, of drifting" {
  (starved, abandoned_for, at, may_go) =
    each((28, 148, 1, false), (29, 0, 0, true), (0, 149, 1, true), (0, 149, 0, false))
  var before = with_ann()
  before.edit_sea(sea => {
    sea.pieces[0].abandoned_for = abandoned_for
    sea.pieces[0].bodies[at].starved = starved
  })

  expect (broken_by_tick(before, sea => { _ = sea.pieces[0].bodies.remove(at) }) is none) == may_go
}

// A rule that refused a fair tick could stop the game for good.
test "the rules allow every fair tick" (seed: u64) {
  var state = State {}, rng = random.new(seed)
  sea = eventful_sea(edit rng)
  for body in sea.pieces.flat_map(piece => piece.bodies) {
    if rng.below(8) == 0 {
      state.crew.inhabit("p{Int(body.id)}", body.id, body.kind, sea.tick - 302_390 - rng.below(11))
      if rng.below(2) == 0 { state.crew.follow("p{Int(body.id)}", sea.tick) }
    } else if rng.below(4) == 0 {
      state.crew.inhabit("p{Int(body.id)}", body.id, body.kind, 0)
      state.crew.leave("p{Int(body.id)}", sea.tick - 15 - rng.below(10))
      state.crew.follow("p{Int(body.id)}", sea.tick - 302_390 - rng.below(11))
    }
  }

  state.seas.put(sea_key, Frozen.of(sea))
  for luck in 0..5 {
    expect broken_rule(state, next => next.advance(u64(luck))) is none
    state.advance(u64(luck))
  }
}

test "a change can't edit the sea between ticks, run two at once, or start it afresh" {
  rule = "the sea changes by one tick at a time"
  expect broken_rule(with_ann(), state => state.edit_sea(sea => { sea.pieces[0].depth = 99 }))
    == rule
  expect broken_rule(with_ann(), state => for _ in 0..2 { state.advance(1) }) == rule
  expect broken_rule(with_ann(), state => { _ = state.seas.remove(sea_key) }) == rule
}

// Returns the reply to a line. As in the server, a refusal discards the draft.
fn State.say(edit self, player: Str, line: Str) -> Text {
  :command(command) = protocol.parse(line) else panic("not a command: {line}")
  var draft = copy @crew
  reply = commands.run(edit draft, @sea(), player, command)
  @crew = draft
  reply
}

fn State.run(edit self, ticks: Int) {
  for _ in 0..ticks { @advance(1) }
}

test "a player's change can't write in another's diary" {
  expect broken_by_bo((crew, _, _) => {
    crew.diaries.add("ann", 1, :lost(:swimmer, :left))
    ""
  }) == "a player changes only their own berth"
}

test "a player's change can't have another follow" {
  expect broken_by_bo((crew, sea, _) => commands.run(edit crew, sea, "cy", :follow(true)))
    == "a player changes only their own berth"
}

// Opens the saved game, runs it up to a tick, and closes it. No body goes hungry or is fed enough
// to bud, and a predator bites behind place 8 in the tick that ends at 200.
fn reopen_and_run_to(last: Int) -> State {
  with saved_state.Store = database.open_in("data") {
    for tick in database.state().sea().tick + 1..=last {
      database.change(rules.no_caller(), (state, tx) => {
        tx.skip_proof()
        state.advance(1)
        state.edit_sea(
          sea => for edit piece in sea.pieces {
            bite = Predator { target: BodyId(8), depth: piece.depth, bites_in: 1 }
            piece.predator = if tick == 199 { bite } else { none }
            for edit body in piece.bodies { (body.food, body.prey) = (300, 0) }
          }
        )
      })

      if tick == 1 {
        for (player, command) in opening_moves {
          _ = save_for(player, (crew, sea, name) => commands.run(edit crew, sea, name, command))
        }
      }
    }

    state = copy database.state().value
    database.close()
    state
  }
}

const opening_moves: List<(Name, Command)> = [
  ("ann", :inhabit(:place(11), none)),
  ("ann", :forget_all),
  ("ann", :follow(true)),
  ("bo", :inhabit(:place(12), none)),
]

test "restarts change nothing for a follower who's stranded by a bite and then placed"
    with Fs, Disk, FileInfo, FileControl = FakeDisk.new() {
  _ = reopen_and_run_to(250)
  expect reopen_and_run_to(298).crew.body_of("ann") == BodyId(11)
  expect reopen_and_run_to(310).crew.body_of("ann") is none
  expect reopen_and_run_to(318).crew.check_may_inhabit("ann", 318) fails :must_wait(1)
  state = reopen_and_run_to(319)
  expect state.crew.body_of("ann") == BodyId(6) and state.crew.is_following("ann")
  expect view.reply(state, "ann", :reflexes) == "You have no reflexes."
  the_break = "Tick 200: The stem broke, and you are in piece 2, with 5 bodies."
  expect state.game().diary("ann")[1..] == [
    the_break,
    "Tick 299: You gave up your stinger, since it was stranded off the main stem.",
    "Tick 319: You were placed in the stinger at place 6 of piece 1.",
  ]
  expect state.crew.body_of("bo") == BodyId(12) and state.game().diary("bo")[1..] == [the_break]
}
