// What has happened to each player. An entry has no room for a signal or a predator.
import server/store
import ./body { Kind }
import ./phrases
import ./piece { PieceId }

const max_entries = 20

// Why a player's time in a body ended.
pub type Cause = left | withered | stranded | held_back | away

pub type Event =
  | got(Kind, place: Int, PieceId, was_placed: Bool)
  | lost(Kind, Cause)
  | broke(PieceId, size: Size)

// `tick` is the first at which `sea` showed it.
data Entry { tick: Int, event: Event }

pub type Diaries { entries: store.Table<Text, List<Entry>> = store.Table() }

pub Diaries is store.Tables

pub fn Diaries.new() -> Diaries { Diaries {} }

pub fn Diaries.add(edit self, player: Str, tick: Int, event: Event) {
  var entries = @entries.get(player) else []
  entries.push(Entry { tick, event })
  @entries.put(player, entries.last_items(max_entries))
}

pub fn Diaries.show(self, player: Str) -> Text {
  entries = @entries.get(player) else return "Your diary is empty."
  entries.map(entry => "Tick {entry.tick}: {describe(entry.event)}").join("\n")
}

// How many of this player's bodies have withered since `sea` showed this tick.
pub fn Diaries.witherings_after(self, player: Str, tick: Int) -> Size {
  @entries.read(player, entries => {
    entries.count(entry => entry.tick > tick and entry.event is :lost(_, :withered))
  }) else 0
}

// What a player is shown or told depends on nobody else's diary.
pub proof fn others_are_hidden(one: Diaries, other: Diaries, player: Str, tick: Int) {
  require identical(one.entries.row(player), other.entries.row(player))

  claim one.show(player) == other.show(player)
  claim one.witherings_after(player, tick) == other.witherings_after(player, tick)
}

// Returns false if a change has written in another's diary.
pub fn Diaries.changes_only_own(self, before: Diaries, player: Str) -> Bool {
  @entries.all_changes(before.entries, (name, _, _) => name == player)
}

pub spec fn Diaries.is_same_for_others(self, before: Diaries, player: Str) -> Bool {
  @entries.differs_only_at(before.entries, player)
}

fn describe(event: Event) -> Text {
  match event {
    :got(kind, place, piece, was_placed) => "You {if was_placed { "were placed in" } else { "took" }} the {kind.name} at place {place} of piece {Int(piece)}."
    :lost(kind, :left) => "You left your {kind.name}."
    :lost(kind, :withered) => "You lost your {kind.name}, since it starved and withered away."
    :lost(kind, :stranded) =>
      "You gave up your {kind.name}, since it was stranded off the main stem."
    :lost(kind, :held_back) =>
      "You lost your {kind.name}, since it was held back for {body.max_held_ticks} ticks."
    :lost(kind, :away) => "You lost your {kind.name}, since you were away for a week."
    :broke(piece, size) =>
      "The stem broke, and you are in piece {Int(piece)}, with {phrases.of_bodies(size)}."
  }
}
