// These tests run the real main on a simulated network, disk and clock.
import codec
import sha256
import tasks
import server/scenarios {
  checkpoint, close, move_clock, power_loss, send_sigterm, set_disk_fault, start, wait, write_bytes,
  write_bytes_until,
}
import ./body
import ./helm
import ./phrases

with scenarios

fn with_server(scenario: fn()) {
  scenarios.run(main, settings: ["--listen", "127.0.0.1:8090"], scenario)
}

// Sends a line on the named connection, which stays open, and returns what arrives.
fn send(connection: Str, line: Str) -> Text {
  write_bytes(connection, "{line}\n", 1s).bytes().utf8_lossy().trim_end()
}

// Joins on a connection that has the player's name, and returns the line that signs them in again.
fn join(name: Str) -> Text { login_line(send(name, "join {name}")) }

fn login_line(reply: Str) -> Text {
  line = reply.cut_text("come back with: ").1 else panic("no key in: {reply}")
  line.cut('\n').0
}

test "a player comes back with their key, even after a power failure" {
  with_server(() => {
    login = join("ann")
    expect send("ann", "join bo") == "no: You're signed in already."
    power_loss()
    start([])
    expect send("again", login).contains("ok: Welcome back, ann.")
  })
}

// Returns all that Ann is told, as the server stops during her slow save.
fn join_during_restart(sync_time: Duration) -> Text {
  set_disk_fault(:slow(sync_time))
  var reply = send("ann", "join ann")
  send_sigterm()
  reply.add("\n{receive("ann")}")
  set_disk_fault(:ok)
  start([])
  reply
}

test "a player whose name was saved, but not confirmed, can come back" {
  with_server(() => {
    reply = join_during_restart(3700ms)
    expect reply.contains("error: The server couldn't confirm that.")
    expect send("other", "join ann").contains("no: That name is taken.")
    expect send("again", login_line(reply)).contains("ok: Welcome back, ann.")
  })
}

fn expect_key_or_free_name(reply: Str) {
  is_answered = ["ok:", "no:", "error:"].any(mark => reply.contains("\n{mark}"))
  if is_answered and not send("other", "join ann").contains("ok: Welcome, ann.") {
    expect send("again", login_line(reply)).contains("ok: Welcome back, ann.")
  }
}

test "however late it's saved, a join that's answered gives the key or leaves the name free" {
  with_server(() => expect_key_or_free_name(join_during_restart(250ms * each(1..=24))))
}

test "whatever fails, a join that's answered gives the key or leaves the name free" {
  with_server(() => expect_key_or_free_name(simulate(() => send("ann", "join ann"))))
}

test "a wrong key or a stranger's nonsense closes the connection" {
  with_server(() => {
    bo_key = join("bo").cut_last(' ').1 else ""
    _ = join("ann")
    for line in ["login ann {bo_key}", "login nobody {bo_key}", "EHLO there"] {
      reply = write_bytes(line, "{line}\njoin eve\n", 1s)
      expect reply.is_closed() and not reply.bytes().contains("ok:")
      expect reply.bytes().ends_with("\nbye: Connect again to have another try.\n")
    }

    expect send("ann", "swom") == "no: That isn't a command. Try: help"
    expect send("ann", "quit") == "ok: Goodbye."
  })
}

test "a key that's nearly right is refused in the same words as any other, or an unknown name" {
  with_server(() => {
    key = join("ann").cut_last(' ').1 else ""
    refusal = send("unknown", "login nobody {key}")
    expect refusal.contains("no: That name and key don't match.")
    hash = codec.hex(sha256.sha256(key))
    for guess in ["x", key[..31], key[1..], "{key}0", "{key[..31]}x", "x{key[1..]}", hash] {
      expect send(guess, "login ann {guess}") == refusal
    }
  })
}

test "no part of a key or of its hash is sent to anyone again" {
  with_server(() => {
    login = join("ann")
    key = login.cut_last(' ').1 else ""
    _ = join("bo")
    var heard = send("again", login) + send("ann", "inhabit 5") + send("bo", "inhabit 6")
    for line in ["join ann", "inhabit 5", "sea", "chart", "look", "reflexes", "login ann x"] {
      for connection in ["ann", "bo", "stranger"] { heard.add(send(connection, line)) }

      wait(2s)
    }

    expect heard.contains("(ann)") and key.size == 32
    for secret in [copy key, codec.hex(sha256.sha256(key))] {
      for at in 0..=secret.size - 6 { expect not heard.contains(secret[at..at + 6]) }
    }
  })
}

test "a newcomer who fumbles signing in is told how, and can try again" {
  with_server(() => {
    for line in ["join", "join Mary Ann"] { expect send("mary", line).contains("no: A name is") }

    expect send("mary", "login mary").starts_with("no: To come back,")
    expect send("mary", "join mary").starts_with("ok: Welcome, mary.")
  })
}

test "a name can't pass for another, or hold anything that a terminal would obey" {
  with_server(() => {
    _ = join("ann")
    expect send("other", "JOIN  Ann\r").contains("no: That name is taken.")
    for name in ["7up", "a\u{1b}b", "änn", "a".repeat(17)] {
      expect send("other", "join {name}").starts_with("no: A name is")
    }
  })
}

test "when several players want one name at once, only one gets it" {
  with_server(() => {
    replies = simulate(only: [], () => tasks.map_index(3, i => send("client-{i}", "join ann")))
    expect replies.count(reply => reply.contains("ok: Welcome, ann.")) == 1
  })
}

test "a line that's too long ends the connection, and says why" {
  with_server(() => {
    expect send("a", "x".repeat(300)).ends_with("bye: That line was too long.")
  })
}

test "a shutdown doesn't wait for an idle player" {
  with_server(() => {
    _ = join("ann")
    since = checkpoint()
    send_sigterm()
    expect since.exit_codes() == [0]
    elapsed_ms = checkpoint().at - since.at
    expect elapsed_ms < 1000
  })
}

// Asks on a new connection.
fn current_tick(connection: Str) -> Int {
  reply = send(connection, "sea")
  after = reply.cut_text("Tick ").1 else panic("no tick in: {reply}")
  after.cut('.').0.to_int() else panic("no tick in: {reply}")
}

test "time passes with nobody there, and goes on from where it was after a power failure" {
  with_server(() => {
    wait(61s)
    expect current_tick("before") == 30
    shown = send("before", "chart")
    expect shown.starts_with("Piece 1: 15 bodies at 500 m.")
    expect send("before", "chart 2") == "no: There's no such piece. See: sea"
    power_loss()
    start([])
    expect current_tick("after") == 30
    expect send("after", "chart") == shown
  })
}

test "time stands still while the disk is full" {
  with_server(() => {
    wait(5s)
    set_disk_fault(:full)
    wait(20s)
    expect current_tick("a") == 2
    set_disk_fault(:ok)
    wait(20s)
    expect current_tick("a") > 2
  })
}

test "when several players want one body at once, only one gets it" {
  with_server(() => {
    names = ["ann", "bo", "cy"]
    for name in names { _ = join(name) }

    replies = simulate(only: [], () => tasks.map(names, name => send(name, "inhabit bud")))
    expect replies.count(reply => reply.starts_with("ok: You are the bud at place 4")) == 1
    expect replies.count(reply => reply.starts_with("no: No body of that kind is free.")) == 2
    expect send("stranger", "leave").contains("no: Sign in first")
    expect send("stranger", "inhabit fin").starts_with("no: Name a place")
  })
}

test "players who give commands at once each get just their own" {
  with_server(() => {
    crew = [("ann", "rise"), ("bo", "sink"), ("cy", "grow")]
    for i, (name, _) in crew {
      _ = join(name)
      _ = send(name, "news off\ninhabit {6 + i}")
    }

    _ = simulate(only: [], () => tasks.map(crew, ((name, signal)) => {
      send(name, "forget all\ninhabit 6\nwhen tangled signal {signal}")
    }))

    for (name, signal) in crew {
      expect send(name, "reflexes").lines()[1..] == ["  1. when tangled signal {signal}"]
    }

    expect send("reader", "chart").contains("Crew: ann at 6, bo at 7, cy at 8\n")
  })
}

test "a player can't become another, even with their key" {
  with_server(() => {
    login = join("ann")
    _ = send("ann", "inhabit 1")
    _ = join("bo")
    expect send("bo", login) == "no: You're signed in already."
    expect send("bo", "leave").starts_with("no: You have no body.")
  })
}

// This runs many times, with a crash, a power loss or a disk fault at each step in turn.
test "whatever fails, a player who leaves has their body or a wait, and a confirmed leave is kept" {
  with_server(() => {
    login = join("ann")
    expect send("ann", "inhabit 1").starts_with("ok:")
    reply = simulate(() => send("ann", "leave"))

    shown = send("reader", "chart")
    _ = send("again", "news off\n{login}")
    if shown.contains("Crew: nobody\n") {
      expect send("again", "inhabit 2").starts_with("no: You must wait")
        or current_tick("clock") >= 20
    } else {
      expect shown.contains("Crew: ann at 1\n") and not reply.starts_with("ok:")
    }
  })
}

test "whatever fails, a confirmed inhabit is kept" {
  with_server(() => {
    _ = join("ann")
    reply = simulate(() => send("ann", "inhabit 2"))

    shown = send("reader", "chart")
    expect shown.contains("Crew: ann at 2\n")
      or (shown.contains("Crew: nobody\n") and not reply.starts_with("ok:"))
  })
}

test "a reflex acts for a player who's away, even after a power failure" {
  with_server(() => {
    login = join("ann")
    for line in ["inhabit bud", "always bud bud"] { expect send("ann", line).starts_with("ok:") }

    power_loss()
    start([])
    wait(21s)
    expect send("reader", "chart").contains("W-W-D-B-B-D-S")
    _ = send("again", login)
    expect send("again", "reflexes").contains("  1. always bud bud\n")
  })
}

test "a player needs a body to look from" {
  with_server(() => {
    _ = join("ann")
    expect send("ann", "look").starts_with("no: You have no body.")
    _ = send("ann", "inhabit digester")
    expect send("ann", "look").starts_with("You are the digester at place 3 of 13, in piece 1.")
  })
}

// Returns what has arrived on a connection.
fn receive(connection: Str) -> Text { write_bytes(connection, "", 10ms).bytes().utf8_lossy() }

test "a signal reaches another player after a tick for each body between them" {
  with_server(() => {
    for (name, place) in [("ann", 5), ("bo", 10), ("cy", 11)] {
      _ = join(name)
      _ = send(name, "inhabit {place}")
    }

    expect send("cy", "news off") == "ok: News is off."
    expect send("ann", "signal hello 1").starts_with("ok:") and current_tick("clock") == 0
    for tick in 1..=7 {
      while current_tick("clock") < tick { wait(500ms) }

      expect receive("bo").contains("~ You hear \"hello\" from the head side.\n") == (tick == 5)
      expect receive("cy") == ""
    }
  })
}

test "a signal on its way is seen by the body that it's in, and by nobody else" {
  with_server(() => {
    for (name, place) in [("ann", 5), ("bo", 7), ("cy", 8)] {
      _ = join(name)
      _ = send(name, "news off\ninhabit {place}")
    }

    expect send("ann", "signal hello 1").starts_with("ok:") and current_tick("clock") == 0
    while current_tick("clock") < 2 { wait(200ms) }

    expect send("bo", "look").contains("You hear \"hello\" from the head side.")
    expect not send("cy", "look\nchart\nsea").contains("hello") and current_tick("clock") == 2
  })
}

test "a silent stranger is dropped, but a player may just listen" {
  with_server(() => {
    _ = join("ann")
    _ = send("stranger", "sea")
    wait(6m)
    expect receive("stranger") == "bye: You were silent for too long.\n"
    expect send("ann", "quit") == "ok: Goodbye."
  })
}

test "a line that's left half sent for five minutes ends even a player's connection" {
  with_server(() => {
    _ = join("ann")
    _ = write_bytes("ann", "loo", 10ms)
    wait(4m)
    expect receive("ann") == ""
    wait(2m)
    expect receive("ann") == "bye: You were silent for too long.\n"
  })
}

test "a newcomer can read the help before joining" {
  with_server(() => {
    expect send("a", "help").contains("inhabit KIND")
    expect send("a", "help rules").starts_with("Everything on the stem")
    expect send("a", "help rules").contains("you get the free body of that kind nearest the head")
    for asked in ["help", "help rules"] {
      expect ["follow on", "diary", "for each kind"].all(words => send("a", asked).contains(words))
    }
  })
}

test "the help and the advice to a new digester mention feeding" {
  with_server(() => {
    for asked in ["help", "help rules"] {
      expect ["feed head", "feed tail"].all(words => send("a", asked).contains(words))
    }

    _ = join("ann")
    expect send("ann", "inhabit digester").contains("Try: look, digest, feed tail, signal grow")
  })
}

test "one address gets thirty new names an hour" {
  with_server(() => {
    for i in 0..30 { _ = join("p{i}") }

    expect send("late", "join late").contains("no: Too many players have joined")
    wait(61m, jumps: 10)
    expect send("later", "join late").contains("ok: Welcome, late.")
  })
}

test "a flood of lines is slowed down, and all of it is answered" {
  with_server(() => {
    since = checkpoint()
    flood = "help rules\n" + "\n".repeat(149) + "quit\n"
    reply = write_bytes_until("a", flood, 30s, so_far => so_far.bytes().contains("Goodbye"))
    elapsed_ms = checkpoint().at - since.at
    expect reply.bytes().ends_with("ok: Goodbye.\n") and 10_000 <= elapsed_ms <= 11_000
  })
}

test "nobody loses their body because the server was down for a month" {
  with_server(() => {
    _ = join("ann")
    _ = send("ann", "inhabit 1")
    power_loss()
    move_clock(720h)
    start([])
    wait(5s)
    expect send("reader", "chart").contains("Crew: ann at 1\n")
  })
}

// Returns just after `sea` first shows this tick.
fn wait_for_tick(tick: Int) {
  while current_tick("clock") < tick { wait(500ms) }

  expect current_tick("clock") == tick
  close("clock")
}

// A week has too many ticks to run, and the sea can't skip any. So this restarts the server with
// Ann last seen that much earlier.
fn lengthen_absence(ticks: Int) {
  send_sigterm()
  with saved_state.Store = database.open_in("data") {
    _ = state.save_for("ann", (crew, _, player) => {
      (_, berth) = crew.berth_of(player) else panic("Ann has lost her body")
      crew.mark_seen(player, berth.last_seen - ticks)
      ""
    })

    database.close()
  }

  start([])
}

test "signing in starts a player's week afresh" {
  with_server(() => {
    login = join("ann")
    expect send("ann", "inhabit digester").starts_with("ok:")
    wait_for_tick(0)

    var elapsed = 0
    for i, tick in [300_000, 302_401, 602_400, 602_401] {
      lengthen_absence(tick - elapsed - 1)
      wait_for_tick(i + 1)
      elapsed = tick
      if tick == 300_000 {
        expect send("again", login).contains("ok: Welcome back, ann.")
      }

      roster = if tick <= 602_400 { "ann at 3" } else { "nobody" }
      expect send("reader-{tick}", "chart").contains("Crew: {roster}\n")
    }
  })
}

test "a player leaves and waits to change bodies, even through a power failure" {
  with_server(() => {
    login = join("ann")
    _ = join("bo")
    _ = send("ann", "news off\ninhabit 1")
    for line in ["inhabit 13", "inhabit 99", "inhabit fin"] {
      expect send("ann", line)
        == "no: You have a body, so leave it first. A wait of 20 ticks follows."
    }

    wait_for_tick(100)
    refusal = "no: You must wait before you inhabit a body."
    expect send("ann", "leave").ends_with("in 20 ticks.")
    expect send("ann", "inhabit 13") == "{refusal} 20 ticks left."
    expect send("bo", "inhabit 1").starts_with("ok:")
    expect send("ann", "chart").contains("Crew: bo at 1\n") and current_tick("ann") == 100

    wait_for_tick(119)
    power_loss()
    start([])
    _ = send("again", login)
    expect send("again", "inhabit 13") == "{refusal} 1 tick left."
    wait_for_tick(120)
    expect send("again", "inhabit 13").starts_with("ok:")
  })
}

test "a bud's count outlasts its player and a power failure" {
  with_server(() => {
    // With this from both sides, the bud would bud by instinct in every tick, even after a bite.
    for (name, place) in [("cy", 3), ("dee", 5)] {
      _ = join(name)
      _ = send(name, "news off\ninhabit {place}\nalways signal grow")
    }

    _ = join("ann")
    login = join("bo")
    wait_for_tick(2)
    _ = send("ann", "news off\ninhabit bud\nforget all")

    wait_for_tick(202)
    expect send("ann", "look").contains("held back for 200 of 300 ticks.")
    expect send("ann", "leave").starts_with("ok:")
    _ = send("bo", "inhabit bud\nforget all")
    power_loss()
    start([])
    _ = send("again", "news off\n{login}")

    wait_for_tick(301)
    expect send("again", "look").contains("held back for 299 of 300 ticks.")
    wait_for_tick(302)
    expect send("again", "look").starts_with("no: You have no body.")
  })
}

test "a player with several connections can't use them to skip the wait" {
  with_server(() => {
    login = join("ann")
    _ = send("ann", "news off\ninhabit 1")
    lines = [("ann", "leave"), ("second", "inhabit 7"), ("third", "inhabit 13")]
    for (connection, _) in lines[1..] { _ = send(connection, "news off\n{login}") }

    replies =
      simulate(only: [], () => tasks.map(lines, ((connection, line)) => send(connection, line)))
    expect replies[0].starts_with("ok: You leave")
    for reply in replies[1..] {
      expect reply.starts_with("no: You have a body") or reply.starts_with("no: You must wait")
    }

    expect send("reader", "chart").contains("Crew: nobody\n")
  })
}

fn instincts_of(kind: body.Kind) -> List<Text> {
  helm.instincts(kind).reflexes.map(phrases.of_reflex)
}

fn reflexes_on(connection: Str) -> List<Text> {
  send(connection, "reflexes").lines()[1..].map(line => copy (line.cut_text(". ").1 else line))
}

test "a player's reflexes wait for their next body of that kind, even through a power failure" {
  with_server(() => {
    login = join("ann")
    _ = join("bo")
    _ = send("ann", "news off\ninhabit 6\nwhen predator sting\nfurl 60\nleave")
    expect send("bo", "news off\ninhabit 6").contains("ok: You are the stinger")
    expect reflexes_on("bo") == instincts_of(:stinger)
      and not send("bo", "look").contains("Ordered")

    wait_for_tick(20)
    expect send("ann", "inhabit swimmer").starts_with("ok:")
    expect reflexes_on("ann") == instincts_of(:swimmer)
    expect send("ann", "leave").starts_with("ok:")
    power_loss()
    start([])

    wait_for_tick(40)
    expect send("again", "news off\n{login}\ninhabit stinger").contains("ok: You are the stinger")
    expect reflexes_on("again") == ["when predator sting"] + instincts_of(:stinger)
    expect not send("again", "look").contains("Ordered")
  })
}

test "a reflex to feed waits for a player's next digester, even through a restart" {
  with_server(() => {
    login = join("ann")
    _ = send("ann", "news off\ninhabit digester")
    expect send("ann", "when fed feed tail") == "ok: Your first reflex is now: when fed feed tail"
    wait_for_tick(1)
    expect send("ann", "leave").starts_with("ok:")
    send_sigterm()
    start([])

    wait_for_tick(22)
    expect send("again", "news off\n{login}\ninhabit digester").contains("ok: You are the digester")
    expect reflexes_on("again") == ["when fed feed tail"] + instincts_of(:digester)
  })
}

test "feeding is refused to the other kinds, with no side, or for too long" {
  with_server(() => {
    for kind in ["swimmer", "stinger", "bud", "digester"] {
      _ = join(kind)
      _ = send(kind, "news off\ninhabit {kind}")
    }

    for kind in ["swimmer", "stinger", "bud"] {
      refusal = send(kind, "digest")
      expect refusal.starts_with("no: Your body can't do that.")
      for line in ["feed head", "always feed tail"] { expect send(kind, line) == refusal }
    }

    for line in ["feed", "feed 5", "feed up", "feed head tail", "when fed feed"] {
      expect send("digester", line)
        == "no: The actions are: swim up, swim down, spread, furl, sting, digest, feed head, feed tail, bud [KIND], rest."
    }

    for line in ["feed head 61", "digest 61"] {
      expect send("digester", line) == "no: An order lasts from 1 to 60 ticks."
    }
  })
}

test "a diary takes a sign-in but no body, is its player's alone, and survives a power failure" {
  with_server(() => {
    expect send("ann", "diary").ends_with("no: Sign in first, with: join NAME, or login NAME KEY")
    login = join("ann")
    expect send("ann", "diary") == "Your diary is empty."
    _ = send("ann", "inhabit 2\nleave")
    _ = join("bo")
    expect send("bo", "diary") == "Your diary is empty."
    expect send("bo", "diary ann") == "no: That isn't a command. Try: help"

    power_loss()
    start([])
    expect send("again", "news off\n{login}").ends_with("while you were away: diary")
    expect send("again", "diary") == """
      Tick 0: You took the swimmer at place 2 of piece 1.
      Tick 0: You left your swimmer.
      """
  })
}

const cant_place = "Following is on, but it can't place you until you inhabit a body once."

test "following takes a sign-in but no body, and survives a power failure" {
  with_server(() => {
    for line in ["follow", "follow on", "follow off"] {
      expect send("ann", line).ends_with("no: Sign in first, with: join NAME, or login NAME KEY")
    }

    login = join("ann")
    expect send("ann", "follow maybe")
      == "no: Say which: follow on, or follow off. To see which it is: follow"
    expect send("ann", "follow") == "Following is off."
    expect send("ann", "follow on") == "ok: {cant_place}"
    expect send("ann", "follow") == cant_place
    power_loss()
    start([])
    _ = send("again", login)
    expect send("again", "follow") == cant_place

    _ = send("again", "news off\ninhabit stinger")
    expect send("again", "follow") == "Following is on."
    _ = send("again", "leave")
    expect send("again", "follow on") == "ok: Following is on."
  })
}

test "diary and a bare follow save nothing, so they work while the disk is full" {
  with_server(() => {
    _ = join("ann")
    _ = send("ann", "news off\nfollow on\ninhabit 1")
    wait_for_tick(1)
    set_disk_fault(:full)
    expect send("ann", "follow") == "Following is on."
    expect send("ann", "diary").starts_with("Tick 0: You took")
    expect send("ann", "follow on").starts_with("error:")
  })
}

test "a follower who's connected is placed when their wait ends, and is told" {
  with_server(() => {
    _ = join("ann")
    _ = send("ann", "inhabit 2\nleave\nfollow on")
    wait_for_tick(19)
    expect not receive("ann").contains("placed")
    wait_for_tick(20)
    expect receive("ann").contains("~ You were placed in this body, since you were following")
    expect send("reader", "chart").contains("Crew: ann at 1\n")
  })
}

test "when a tick, a follower and newcomers all go for the only bud, one player gets it" {
  with_server(() => {
    names = ["ann", "bo", "cy"]
    for name in names { _ = send(name, "news off\njoin {name}") }

    _ = send("ann", "inhabit bud\nleave\nfollow on")
    wait_for_tick(19)
    set_disk_fault(:slow(300ms))
    delays = [each(1500ms, 2500ms), each(1500ms, 2500ms), 2s]
    replies = simulate(only: [], () => tasks.map_index(3, i => {
      _ = tasks.sleep(delays[i])
      write_bytes(names[i], "inhabit bud\n", 5s).bytes().utf8_lossy()
    }))

    set_disk_fault(:ok)
    wait_for_tick(23)
    owners = names.filter(name => send(name, "look").starts_with("You are the bud"))
    expect owners.size == 1
    for i, name in names {
      if name != "ann" or owners != ["ann"] {
        expect replies[i].starts_with("ok:") == (owners == [name])
      }
    }

    expect send("ann", "follow") == "Following is on."
  })
}

test "whatever fails as a follower's wait ends, they're placed once, with their reflexes" {
  with_server(() => {
    login = join("ann")
    _ = send("ann", "news off\ninhabit 2\nwhen fed signal hello\nleave\nfollow on")
    wait_for_tick(19)
    simulate(() => wait(3s))

    wait(5s)
    _ = send("again", "news off\n{login}")
    expect send("again", "diary").lines()[2..]
      == ["Tick 20: You were placed in the swimmer at place 1 of piece 1."]
    expect reflexes_on("again") == ["when fed signal hello"] + instincts_of(:swimmer)
  })
}

test "signing in starts the week afresh for a follower who has no body" {
  with_server(() => {
    login = join("ann")
    send_sigterm()
    with saved_state.Store = database.open_in("data") {
      _ = state.save_for("ann", (crew, _, player) => {
        crew.follow(player, 2 - 302_400)
        ""
      })

      database.close()
    }

    start([])
    signs_in_at = each(2, 3)
    wait_for_tick(signs_in_at)
    _ = send("again", "news off\n{login}")
    wait_for_tick(5)
    expect send("again", "follow")
      == if signs_in_at == 2 { cant_place } else { "Following is off." }
  })
}

test "a withering is told once, even on a connection that keeps saying news on" {
  scenarios.run(main, settings: ["--listen", "127.0.0.1:8090", "--tick", "10ms"], () => {
    // With no digester at work, and no new ones, the whole colony starves.
    for i, kind in ["bud", "digester", "digester", "digester"] {
      _ = send("p{i}", "news off\njoin p{i}\ninhabit {kind}\nforget all\nalways signal hungry")
    }

    login = join("ann")
    flood = "{login}\ninhabit 1\n" + "news on\n".repeat(150) + "diary\nquit\n"
    reply = write_bytes_until("second", flood, 30s, so_far => so_far.bytes().contains("Goodbye"))
    expect reply.bytes().contains("You lost your swimmer, since it starved")
    for heard in [receive("ann"), reply.bytes().utf8_lossy()] {
      expect heard.count("Your body has starved and withered away.") == 1
    }
  })
}

// ## Exact answers in a new game

const orders_over = "~ Your orders are over, and your reflexes are in charge."

test "a bud's player hears nothing until its birth, and then that their orders are over" {
  with_server(() => {
    _ = join("ann")
    _ = send("ann", "inhabit bud\nbud digester\nsignal hello 3")
    for tick in 0..10 {
      wait_for_tick(tick)
      expect receive("ann") == ""
    }

    wait_for_tick(10)
    expect receive("ann").lines()
      == ["~ A new body unfolds behind you. The colony has 14 bodies.", orders_over]
    expect send("ann", "chart").lines().has("  stem   W-W-D-B-D-D-S-S-S-W-D-S-S-S")
  })
}

fn at_tick_zero(scenario: fn()) {
  scenarios.run(main, settings: ["--listen", "127.0.0.1:8090", "--tick", "1h"], scenario)
}

fn intent_on(connection: Str) -> Text {
  send(connection, "look").lines().last() else panic("a look has lines")
}

test "look ends with a player's orders, which outlast instincts but not stop" {
  at_tick_zero(() => {
    _ = join("ann")
    _ = send("ann", "inhabit stinger\nsignal rise 3\nsting 5")
    expect intent_on("ann")
      == "You would sting, but no predator is near. Next you will rest and signal rise. "
        + "Ordered: signal rise for 3 ticks. Ordered: sting for 5 ticks."

    _ = send("ann", "furl 2")
    furling = "Next you will furl and signal rise. Ordered: signal rise for 3 ticks. Ordered: furl for 2 ticks."
    expect intent_on("ann") == furling
    expect send("ann", "instincts") == "ok: Your reflexes are your instincts again."
    expect intent_on("ann") == furling
    expect send("ann", "stop") == "ok: Your reflexes take over.\n{orders_over}"
    expect intent_on("ann") == "Next you will spread."
  })
}

test "each news on tells of the present again" {
  at_tick_zero(() => {
    _ = join("ann")
    _ = send("ann", "inhabit stinger\nnews off")
    for _ in 0..2 {
      expect send("ann", "news on") == """
        ok: News is on.
        ~ You fish, fight and scent the swarm. Try: look, spread, furl, sting, signal rise
        """
    }
  })
}

test "a player can forget only a reflex that they have" {
  at_tick_zero(() => {
    _ = join("bo")
    _ = send("bo", "inhabit 2")
    expect send("bo", "forget all") == "ok: You have no reflexes now."
    expect send("bo", "forget 1") == "no: No reflex has that number. See: reflexes"
    _ = send("bo", "when fed rest")
    expect send("bo", "forget 1") == "ok: Reflex 1 is forgotten, and the later ones move up."
  })
}

test "a stranger is told what's wrong with their words, or else to sign in" {
  at_tick_zero(() => {
    _ = receive("a")
    for line in ["inhabit 1", "swim up", "look", "reflexes"] {
      expect send("a", line) == "no: Sign in first, with: join NAME, or login NAME KEY"
    }

    expect send("a", "inhabit")
      == "no: Name a place from the chart, or a kind: swimmer, stinger, digester or bud."
    for line in ["chart 0", "chart x"] {
      expect send("a", line) == "no: There's no such piece. See: sea"
    }

    reply = write_bytes("a", "chart 1 2\n", 1s)
    expect reply.is_closed()
      and reply.bytes().utf8_lossy().lines()
        == ["no: That isn't a command. Try: help", "bye: Connect again to have another try."]
  })
}

test "a line may have 256 bytes" {
  at_tick_zero(() => {
    _ = receive("a")
    expect send("a", "sea" + " ".repeat(253)) == """
      Tick 0. The longest animal so far had 13 bodies.
      Piece 1: 13 bodies at 500 m, the main stem.
      """
    expect send("a", "sea" + " ".repeat(254)) == "bye: That line was too long."
  })
}
