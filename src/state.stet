// What's saved, and the rules that every change to it has to follow.
part secrets

import random
import sha256
import server/rules
import server/saved_state
import server/store
import ./crew { Crew }
import ./refusal { Refusal }
import ./sea { Sea }
import ./tick { Fate }

const max_players = 100_000
const sea_key = 0

pub type Name = Text where is_name(it)

fn is_name(text: Str) -> Bool {
  1 <= text.size <= 16 and text[0] is 'a'..='z' and text.bytes.all(c => c is 'a'..='z' | '0'..='9')
}

// A key is random and long, so a plain hash is enough to protect it.
pub data Player { key_hash: [u8; 32] }

pub type State {
  players: store.Table<Name, Player> = store.Table(max_rows: max_players),
  pub crew: Crew = Crew.new(),

  // The sea is a table's only row, so that other changes neither copy it nor write it.
  seas: store.Table<Int, Frozen<Sea>> = store.Table(),
}

pub State is store.Tables

pub const database = saved_state.Database<State>.new()

pub State is saved_state.Stored {
  // This runs after every change, and nothing is saved if a rule is broken.
  fn rules(before: State, after: State, edit tx: saved_state.Tx) {
    is_same_sea = after.seas.all_changes(before.seas, (_, _, _) => false)
    if not is_same_sea {
      (was, now) = (before.sea(), after.sea())
      tx.guard_rule("the sea changes by one tick at a time", now.tick == was.tick + 1)
      tx.guard_rule("no body is in two places", now.has_each_body_once())
      tx.guard_rule("no two pieces have one number", now.has_each_number_once())
      tx.guard_rule(
        "no body is mislaid",
        now.mislays_nobody(was, id => before.crew.player_in(id) is not none),
      )

      tx.guard_rule(
        "a tick leaves a berth alone, or ends it with cause",
        after.crew.ends_only_with_cause(before.crew, now),
      )
      tx.guard_rule("a tick places only followers", after.crew.places_only_followers(before.crew))
    } else {
      tx.guard_rule("nobody takes another's body", after.crew.displaces_nobody(before.crew))
    }

    movers_wait = after.crew.makes_movers_wait(before.crew, after.sea().tick)
    kept_waits = tx.keeps_rule("20 ticks pass between a player's bodies", movers_wait)
    proved require kept_waits

    tx.guard_rule("reflexes outlive a body unchanged", after.crew.carries_reflexes(before.crew))

    keys_are_fixed = after.players.all_old_rows(before.players, _ => false)
    kept_keys = tx.keeps_rule("a name keeps its key", keys_are_fixed)
    proved require kept_keys

    if not tx.skips_proof {
      proved require if before.is_sound() { after.is_sound() }
    }
  }
}

// Until the first tick is saved, the sea is a new one.
spec fn State.is_sound(self) -> Bool {
  if @seas.row(sea_key) is some(sea) { tick.is_sound(sea) }
}

// ## Saving
// main.stet claims that the server saves in these three ways alone.

pub fn save_tick(seed: u64) {
  database.change(rules.no_caller(), (state, _) => state.advance(seed))
}

pub fn save_player(name: Name, key: Str) {
  database.change(rules.no_caller(), (state, _) => state.join(name, key))
}

// Saves a change that a player makes to the crew, and returns its reply.
pub fn save_for(player: Name, change: CrewChange) -> Text {
  database.change(rules.no_caller(), (state, tx) => state.change_for(player, edit tx, change))
}

// The last argument is the player's name.
type CrewChange = pure fn(edit Crew, Sea, Str) -> Text fails Refusal

// `State.rules` isn't told who a change is for, so this rule is here.
fn State.change_for(edit self, player: Name, edit tx: saved_state.Tx, change: CrewChange) -> Text {
  claim identical(@seas, old @seas)

  before = copy @crew
  sea = @sea()
  reply = change(edit @crew, sea, player)
  kept =
    tx.keeps_rule("a player changes only what's their own", @crew.changes_only_own(before, player))
  proved require kept
  reply
}

// ## The sea

pub fn State.sea(self) -> Frozen<Sea> { @seas.get(sea_key) else Frozen.of(Sea.new()) }

// Runs one tick.
fn State.advance(edit self, seed: u64) {
  claim any fates: List<Fate> {
    tick.is_tick((old self).sea(), (old @crew).helms(), fates, @sea())
  }

  claim if (old self).is_sound() { @is_sound() }
  claim @crew.makes_movers_wait(old @crew, @sea().tick)
  claim @crew.is_fair_tick(old @crew, @sea())

  var sea = @sea(), rng = random.new(seed)
  helms = @crew.helms()
  sea.edit_value(next => next.advance(helms, edit rng))
  @crew.end_tick(sea)
  @seas.put(sea_key, sea)
}

// ## Players

pub fn State.has_player(self, name: Name) -> Bool { @players.has(name) }

fn State.join(edit self, name: Name, key: Str) {
  claim if succeeds { (old @players).row(name) is none and @is_key_of(name, key) }
  claim identical(@seas, old @seas) and identical(@crew, old @crew)

  if @has_player(name) { fail Refusal.name_taken }
  if @players.size() >= max_players { fail Refusal.crew_full }
  @players.insert(name, Player { key_hash: sha256.sha256(key) })
}

pub fn State.is_key_of(self, name: Name, key: Str) -> Bool {
  claim result == (@players.row(name) is some(player) and player.key_hash == sha256.sha256(key))

  player = @players.get(name) else return false
  sha256.constant_time_eq(player.key_hash, sha256.sha256(key))
}
