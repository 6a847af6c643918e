// Keeps the players who ask for it on the main stem.
part of crew

pub type Following = off | on

// A follower who has no body. One who has a body has that in their berth.
data Seeker { last_seen: Int }

// There may be 100,000 seekers, so a tick finds the few that it needs by these.
data SeekerIndexes { last_seen: store.Index<Int> }

SeekerIndexes is store.Indexes<Text, Seeker> {
  fn add_keys(edit self, _player: Text, seeker: Seeker) { @last_seen.add(seeker.last_seen) }
}

pub fn Crew.is_following(self, player: Str) -> Bool {
  (_, berth) = @berth_of(player) else return @seekers.has(player)
  berth.following is not :off
}

pub fn Crew.follow(edit self, player: Str, tick: Int) {
  match @body_of(player) {
    some(id) => _ = @berths.update(Int(id), berth => { berth.following = :on })
    none => @seekers.put(player, Seeker { last_seen: tick })
  }
}

pub fn Crew.stop_following(edit self, player: Str) {
  match @body_of(player) {
    some(id) => _ = @berths.update(Int(id), berth => { berth.following = :off })
    none => @seekers.remove(player)
  }
}

fn Crew.drop_absent_seekers(edit self, tick: Int) {
  for player in @seekers.all_by(it => it.last_seen).before(tick - longest_absence).keys() {
    @seekers.remove(player)
  }
}
