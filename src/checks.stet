// What the store checks of the crew before it saves a change. state.stet makes them its rules.
// Where they repeat the code or its numbers, that's on purpose, so that one slip can't change both.
part of crew

// ## Any change

// Returns false if a change has ended a berth without starting its player's wait, has cut a wait
// short, or has given a body to a player who is waiting. `tick` is the sea's, after the change.
pub fn Crew.makes_movers_wait(self, before: Crew, tick: Int) -> Bool {
  @departures.all_changes(before.departures, (_, _, now) => now?.tick == tick)
    and @berths.all_changes(before.berths, (_, was, now) => {
      if was?.player == now?.player { return true }
      if was is some(ended) and @departures.get(ended.player)?.tick != tick { return false }
      last = @departures.get((now else return true).player) else return true
      last.tick + 20 <= tick
    })
}

// Returns false if reflexes have changed on their way from a player's body to their next of its
// kind, or orders have come along.
pub fn Crew.carries_reflexes(self, before: Crew) -> Bool {
  @habits.all_changes(before.habits, ((player, kind), _, now) => {
    (_, ended) = before.berth_of(player) else return false
    ended.kind.name == kind and now == ended.helm.reflexes
  })
    and @berths.all_changes(before.berths, (_, was, now) => {
      if was?.player == now?.player { return true }
      if was is some(ended)
          and @first_helm(ended.player, ended.kind).reflexes != ended.helm.reflexes {
        return false
      }

      begun = now else return true
      begun.helm == before.first_helm(begun.player, begun.kind)
    })
}

// ## A player's change

// Returns false if a change has put one player in another's place. A tick may, since it can free a
// body and then place a follower in it, so it has `ends_only_with_cause` instead.
pub fn Crew.displaces_nobody(self, before: Crew) -> Bool {
  @berths.all_changes(before.berths, (_, was, now) => {
    was is none or now is none or was?.player == now?.player
  })
}

// Returns false if a change has touched anything that wasn't this player's, or made a berth for
// another.
pub fn Crew.changes_only_own(self, before: Crew, player: Str) -> Bool {
  @departures.all_changes(before.departures, (name, _, _) => name == player)
    and @seekers.all_changes(before.seekers, (name, _, _) => name == player)
    and @habits.all_changes(before.habits, (key, _, _) => key.0 == player)
    and @diaries.changes_only_own(before.diaries, player)
    and @berths.all_changes(before.berths, (_, was, now) => {
      (was is none or was?.player == player) and (now is none or now?.player == player)
    })
}

// ## A tick

// Returns false if a tick has done anything to an old berth but end it or note where a follower
// is, or has ended one without cause.
pub fn Crew.ends_only_with_cause(self, before: Crew, sea: Sea) -> Bool {
  main_id = sea.main_stem()?.id
  @berths.all_changes(before.berths, (id, was, now) => {
    berth = was else return true
    if now is some(kept) and kept.player == berth.player {
      return kept == Berth { ..berth, following: kept.following }
        and (berth.following, kept.following) is (:on, :astray(_)) | (:astray(_), :on)
    }

    place = sea.find(BodyId(id)) else return true
    place.body().breaks_free()
      or sea.tick - berth.last_seen > longest_absence
      or (berth.is_stranded(sea.tick) and place.piece.id != main_id)
  })
}

// Returns false if a tick has given a body to someone who wasn't following, has made a player
// follow, or has changed when a follower was last seen.
pub fn Crew.places_only_followers(self, before: Crew) -> Bool {
  @berths.all_changes(before.berths, (_, was, now) => {
    begun = now else return true
    was?.player == begun.player or before.seekers.get(begun.player)?.last_seen == begun.last_seen
  })
    and @seekers.all_changes(before.seekers, (player, _, now) => {
      seeker = now else return true
      (_, ended) = before.berth_of(player) else return false
      ended.following is not :off and ended.last_seen == seeker.last_seen
    })
}
