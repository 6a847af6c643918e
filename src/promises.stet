// What a command or a tick may do to the crew, for claims to use. None of this runs.
part of crew

// ## Commands

// Everyone but this player has the body, the orders, the reflexes, the wait, the week and the diary
// that they had, and follows if they did.
pub spec fn Crew.is_same_for_others(self, before: Crew, player: Str) -> Bool {
  @departures.differs_only_at(before.departures, player)
    and @seekers.differs_only_at(before.seekers, player)
    and @diaries.is_same_for_others(before.diaries, player)
    and (every key: (Text, Text) {
      key.0 == player or identical(@habits.row(key), before.habits.row(key))
    })
    and every id: Int {
      (was, now) = (before.berths.row(id), @berths.row(id))
      identical(was, now)
        or ((was is none or was?.player == player) and (now is none or now?.player == player))
    }
}

// Everyone who had a body still has it.
pub spec fn Crew.keeps_everyone(self, before: Crew) -> Bool {
  every id: Int {
    if before.berths.row(id) is some(was) { @berths.row(id)?.player == was.player }
  }
}

// Everyone who follows did so before.
pub spec fn Crew.adds_no_follower(self, before: Crew) -> Bool {
  (every name: Text {
    if @seekers.row(name) is not none { before.seekers.row(name) is not none }
  })
    and every id: Int {
      if @berths.row(id) is some(now) and now.following is not :off {
        before.seekers.row(now.player) is not none
          or (before.berths.row(id) is some(was)
            and was.player == now.player
            and was.following is not :off)
      }
    }
}

// Nobody is any nearer to being stranded.
pub spec fn Crew.sends_nobody_astray(self, before: Crew) -> Bool {
  every id: Int {
    if @berths.row(id) is some(now) and now.following is :astray(_) {
      before.berths.row(id) is some(was)
        and was.player == now.player
        and was.following == now.following
    }
  }
}

// ## Ticks
// `sea` is as the tick left it.

pub spec fn Crew.is_fair_tick(self, before: Crew, sea: Sea) -> Bool {
  @spares_the_blameless(before, sea)
    and @counts_only_ticks_astray(before, sea)
    and @gives_bodies_only_to_followers(before)
    and @invents_nothing(before)
    and @has_no_absentee(sea.tick)
}

// A player whose body lives still has it, as it was, unless they've been away for over a week, it's
// a bud that has just been held back to 300, or they're a follower who is stranded.
spec fn Crew.spares_the_blameless(self, before: Crew, sea: Sea) -> Bool {
  every id: Int {
    if before.berths.row(id) is some(was) {
      is_kept(was, @berths.row(id)) or may_lose(id, was, sea)
    }
  }
}

// It's the same berth, but for whether a follower is astray.
spec fn is_kept(was: Berth, now: Berth?) -> Bool {
  now is some(kept)
    and identical(kept, Berth { ..was, following: kept.following })
    and (kept.following is :off) == (was.following is :off)
}

spec fn may_lose(id: Int, was: Berth, sea: Sea) -> Bool {
  sea.tick - was.last_seen > 302_400
    or (was.following is :astray(since) and since <= sea.tick - 99 and not is_on_main_stem(id, sea))
    or (every piece in sea.pieces {
      every body in piece.bodies { body.id != BodyId(id) }
    })
    or any piece in sea.pieces {
      any body in piece.bodies {
        body.id == BodyId(id) and body.budding is :held_back and body.held_ticks == 300
      }
    }
}

spec fn is_on_main_stem(id: Int, sea: Sea) -> Bool {
  sea.main_stem() is some(main) and any body in main.bodies { body.id == BodyId(id) }
}

// A follower who's astray is off the main stem, and their count began in this tick or goes on.
spec fn Crew.counts_only_ticks_astray(self, before: Crew, sea: Sea) -> Bool {
  every id: Int {
    if @berths.row(id) is some(now) and now.following is :astray(since) {
      not is_on_main_stem(id, sea)
        and (since == sea.tick or identical(before.berths.row(id), some(now)))
    }
  }
}

// Whoever has a new body was following, keeps the week that they had, and starts with their own
// reflexes and no orders.
spec fn Crew.gives_bodies_only_to_followers(self, before: Crew) -> Bool {
  every id: Int {
    if @berths.row(id) is some(now) {
      (before.berths.row(id) is some(was) and is_kept(was, now))
        or (before.seekers.row(now.player)?.last_seen == now.last_seen and @has_own_reflexes(now))
    }
  }
}

spec fn Crew.has_own_reflexes(self, berth: Berth) -> Bool {
  berth.helm.orders.size == 0 and match @habits.row((berth.player, berth.kind.name)) {
    some(list) => berth.helm.reflexes == list
    none => berth.helm.reflexes == helm.instincts(berth.kind).reflexes
  }
}

// A new list of reflexes is the one that its player's body had. A new seeker was following in their
// body, and keeps the week that they had there.
spec fn Crew.invents_nothing(self, before: Crew) -> Bool {
  (every key: (Text, Text) {
    identical(@habits.row(key), before.habits.row(key)) or any id: Int {
      before.berths.row(id) is some(was)
        and key.0 == was.player
        and key.1 == was.kind.name
        and @habits.row(key) == was.helm.reflexes
    }
  })
    and every name: Text {
      if @seekers.row(name) is some(now) {
        identical(before.seekers.row(name), some(now)) or any id: Int {
          before.berths.row(id) is some(was)
            and was.player == name
            and was.following is not :off
            and was.last_seen == now.last_seen
        }
      }
    }
}

// The harm: nobody has a body, or follows, after a week away.
spec fn Crew.has_no_absentee(self, tick: Int) -> Bool {
  (every id: Int {
    if @berths.row(id) is some(berth) { tick - berth.last_seen <= 302_400 }
  })
    and every name: Text {
      if @seekers.row(name) is some(seeker) { tick - seeker.last_seen <= 302_400 }
    }
}

// ## The two halves of a tick

// The first gives nobody a body, and starts the wait of each player whose berth it ends.
spec fn Crew.only_releases(self, before: Crew, sea: Sea) -> Bool {
  @invents_nothing(before)
    and (every name: Text {
      @departures.row(name)?.tick == sea.tick
        or (identical(@departures.row(name), before.departures.row(name))
          and (@seekers.row(name) is none
            or identical(@seekers.row(name), before.seekers.row(name))))
    })
    and every id: Int {
      match (before.berths.row(id), @berths.row(id)) {
        (none, now) => now is none
        (some(was), none) =>
          @departures.row(was.player)?.tick == sea.tick and may_lose(id, was, sea)
        (some(was), now) => is_kept(was, now)
      }
    }
}

// The second gives free bodies to seekers whose wait is over.
spec fn Crew.only_places(self, before: Crew, tick: Int) -> Bool {
  identical(@departures, before.departures)
    and identical(@habits, before.habits)
    and (every name: Text {
      @seekers.row(name) is none or identical(@seekers.row(name), before.seekers.row(name))
    })
    and every id: Int {
      identical(@berths.row(id), before.berths.row(id))
        or (before.berths.row(id) is none
          and @berths.row(id) is some(now)
          and now.following is :on
          and before.seekers.row(now.player)?.last_seen == now.last_seen
          and @has_own_reflexes(now)
          and (if @departures.row(now.player) is some(last) { last.tick + 20 <= tick }))
    }
}
