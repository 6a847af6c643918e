// Who lives in which body. Other modules can edit a helm only by its player's name.
part checks, following, promises

import server/store
import ./body { BodyId, Kind }
import ./diary { Cause, Diaries }
import ./helm { Helm, Reflex }
import ./piece { Helms }
import ./refusal { Refusal }
import ./sea { Place, Sea }

// This is a week at the usual speed. It's in ticks so that nobody loses a body to the server's own
// absence.
const longest_absence = 302_400

pub const wait_ticks = 20  // between one body and the next

pub data Berth {
  player: Text,
  kind: Kind,
  helm: Helm,
  last_seen: Int,
  following: Following = :off,
  was_placed: Bool = false,
}

// How a player's last berth ended. `tick` is the first at which they had no body.
pub data Departure { tick: Int, kind: Kind?, cause: Cause? }

// The first version kept no kind, and no cause but one.
pub Departure is store.Row {
  version = 2

  fn upgrade(take old: DepartureV1) -> Departure {
    Departure {
      tick: old.tick,
      kind: none,
      cause: if old.held_bud_back { :held_back } else { none },
    }
  }
}

data DepartureV1 { tick: Int, held_bud_back: Bool = false }

pub DepartureV1 is store.Row

data BerthIndexes { player: store.Index<Text> }

BerthIndexes is store.Indexes<Int, Berth> {
  fn add_keys(edit self, _body: Int, berth: Berth) { @player.add_unique(berth.player) }
}

// A berth's key is its body's id. So a body has one player at most, and by the index, a player has
// one body at most.
pub type Crew {
  berths: store.Table<Int, Berth, store.InMemory, BerthIndexes> = store.Table(),
  departures: store.Table<Text, Departure> = store.Table(),
  seekers: store.Table<Text, Seeker, store.InMemory, SeekerIndexes> = store.Table(),

  // By player and kind, the reflexes that their last such body had. While they have a body, the
  // list for its kind is the one in their berth.
  habits: store.Table<(Text, Text), List<Reflex>> = store.Table(),
  pub diaries: Diaries = Diaries.new(),
}

pub Crew is store.Tables

pub fn Crew.new() -> Crew { Crew {} }

pub fn Crew.berth_of(self, player: Str) -> (BodyId, Berth)? {
  (id, berth) = try @berths.find(it => it.player, player)
  (BodyId(id), berth)
}

pub fn Crew.body_of(self, player: Str) -> BodyId? { (try @berth_of(player)).0 }

pub fn Crew.player_in(self, body: BodyId) -> Text? {
  @berths.read(Int(body), berth => berth.player)
}

pub fn Crew.helms(self) -> Helms {
  // A body is steered by the helm of its own berth, and by no other.
  claim every id: Int { result.get(BodyId(id)) == @berths.row(id)?.helm }

  var helms: Helms = Map()
  for row in @berths.all() { helms[BodyId(row.key())] = row.value().helm }

  helms
}

pub fn Crew.departure_of(self, player: Str) -> Departure? { @departures.get(player) }

// How many more ticks this player must wait for a body.
pub fn Crew.wait_left(self, player: Str, tick: Int) -> Int {
  departure = @departure_of(player) else return 0
  max(departure.tick + wait_ticks - tick, 0)
}

pub fn Crew.check_may_inhabit(self, player: Str, tick: Int) {
  if @body_of(player) is not none { fail Refusal.has_body }
  ticks = @wait_left(player, tick)
  if ticks > 0 { fail Refusal.must_wait(ticks) }
}

// The helm that this player's next body of this kind starts with.
fn Crew.first_helm(self, player: Str, kind: Kind) -> Helm {
  Helm { reflexes: @habits.get((player, kind.name)) else helm.instincts(kind).reflexes }
}

pub fn Crew.inhabit(edit self, player: Str, place: Place, tick: Int) {
  @check_may_inhabit(player, tick)
  if @berths.has(Int(place.body().id)) { fail Refusal.body_taken }
  @begin_berth(player, place, tick, last_seen: tick, was_placed: false)
}

fn Crew.begin_berth(
  edit self,
  player: Str,
  place: Place,
  tick: Int,
  last_seen: Int,
  was_placed: Bool,
) {
  kind = place.body().kind
  following: Following = if @seekers.has(player) { :on } else { :off }
  berth = Berth { player, kind, helm: @first_helm(player, kind), last_seen, following, was_placed }
  @berths.insert(Int(place.body().id), berth)
  @seekers.remove(player)
  @diaries.add(player, tick, :got(kind, place.at + 1, place.piece.id, was_placed))
}

pub fn Crew.leave(edit self, player: Str, tick: Int) {
  (id, berth) = @berth_of(player) else fail Refusal.no_body
  @end_berth(Int(id), berth, :left, tick)
}

fn Crew.end_berth(edit self, id: Int, berth: Berth, cause: Cause, tick: Int) {
  @berths.remove(id)
  departure = Departure { tick, kind: berth.kind, cause }
  @departures.put(berth.player, departure)
  @habits.put((berth.player, berth.kind.name), berth.helm.reflexes)
  @diaries.add(berth.player, tick, :lost(berth.kind, cause))
  if berth.following is not :off and cause is :withered | :stranded {
    @seekers.put(berth.player, Seeker { last_seen: berth.last_seen, departure })
  }
}

// Edits the helm of this player's body, which is of the given kind.
pub fn Crew.steer(edit self, player: Str, make_edit: fn(edit Helm, Kind) fails Refusal) {
  id = @body_of(player) else fail Refusal.no_body
  _ = @berths.update(Int(id), berth => make_edit(edit berth.helm, berth.kind))
}

pub fn Crew.mark_seen(edit self, player: Str, tick: Int) {
  _ = @seekers.update(player, seeker => { seeker.last_seen = tick })
  id = @body_of(player) else return
  _ = @berths.update(Int(id), berth => { berth.last_seen = tick })
}

// Does all that a tick does to the crew. `sea` is as that tick left it.
pub fn Crew.end_tick(edit self, sea: Sea) {
  claim @makes_movers_wait(old self, sea.tick)
  claim @is_fair_tick(old self, sea)

  @release_lapsed(sea)
  @drop_absent_seekers(sea.tick)
  @release_stranded(sea)
  @note_breaks(sea)
  @place_followers(sea)
}

// Ends each berth that has lapsed: its body has withered or broken free, or its player has stayed
// away too long.
fn Crew.release_lapsed(edit self, sea: Sea) {
  claim @only_releases(old self, sea)
  claim every id: Int {
    if @berths.row(id) is some(berth) {
      identical((old @berths).row(id), some(berth)) and sea.tick - berth.last_seen <= 302_400
    }
  }

  living = Set.of(sea.body_ids())
  freed = Set.of(sea.freed_buds())
  rows = @berths.all().to_list()
  for at, (id, berth) in rows {
    invariant every key: Int {
      @berths.row(key) is none or identical(@berths.row(key), (old @berths).row(key))
    }

    invariant every i in 0..at {
      @berths.row(rows[i].0) is none or sea.tick - rows[i].1.last_seen <= 302_400
    }

    cause: Cause = if freed.has(BodyId(id)) {
      :held_back
    } else if not living.has(BodyId(id)) {
      :withered
    } else if sea.tick - berth.last_seen > longest_absence {
      :away
    } else {
      continue
    }

    @end_berth(id, berth, cause, sea.tick)
  }
}

fn Crew.note_breaks(edit self, sea: Sea) {
  for piece in sea.pieces {
    if piece.broke_at != sea.tick - 1 { continue }
    for body in piece.bodies {
      if @player_in(body.id) is some(player) {
        @diaries.add(player, sea.tick, :broke(piece.id, piece.bodies.size))
      }
    }
  }
}
