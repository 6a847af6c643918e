// What's saved, and the rules that every change to it has to follow.
import sha256
import server/saved_state
import server/store
import ./refusal { Refusal }

const max_players = 100_000

pub type Name = Text where is_name(it)

fn is_name(text: Str) -> Bool {
  1 <= text.size <= 16 and text[0] is 'a'..='z' and text.bytes.all(c => c is 'a'..='z' | '0'..='9')
}

// A key is random and long, so a plain hash is enough to protect it.
pub data Player { key_hash: [u8; 32] }

pub type State { players: store.Table<Name, Player> = store.Table(max_rows: max_players) }

pub State is store.Tables

pub const database = saved_state.Database<State>.new()

pub State is saved_state.Stored {
  fn rules(_before: State, _after: State, edit _tx: saved_state.Tx) {}
}

pub fn State.join(edit self, name: Name, key: Str) {
  if @players.has(name) { fail Refusal.name_taken }
  if @players.size() >= max_players { fail Refusal.crew_full }
  @players.insert(name, Player { key_hash: sha256.sha256(key) })
}

pub fn State.is_key_of(self, name: Name, key: Str) -> Bool {
  player = @players.get(name) else return false
  sha256.constant_time_eq(player.key_hash, sha256.sha256(key))
}
