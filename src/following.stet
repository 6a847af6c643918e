// Keeps the players who ask for it on the main stem.
part of crew

const stranded_ticks = 100

// A follower is astray if every tick from `since` on has ended with their body off the main stem.
pub type Following = off | on | astray(since: Int)

// A follower who has no body. One who has a body has that in their berth.
data Seeker { last_seen: Int, departure: Departure? }

// There may be 100,000 seekers, so a tick finds the few that it needs by these. `line` goes by the
// kind that they last had, and then by when they lost it.
data SeekerIndexes { last_seen: store.Index<Int>, line: store.Index<(Text, Int)> }

SeekerIndexes is store.Indexes<Text, Seeker> {
  fn add_keys(edit self, _player: Text, seeker: Seeker) {
    @last_seen.add(seeker.last_seen)
    if seeker.departure is some(last) and last.kind is some(kind) {
      @line.add((kind.name, last.tick))
    }
  }
}

pub fn Crew.is_following(self, player: Str) -> Bool {
  (_, berth) = @berth_of(player) else return @seekers.has(player)
  berth.following is not :off
}

// Whether it's known what kind of body this player has or last had. If not, nothing is open to
// them.
pub fn Crew.has_kind(self, player: Str) -> Bool {
  @body_of(player) is not none or @departure_of(player)?.kind is not none
}

pub fn Crew.follow(edit self, player: Str, tick: Int) {
  match @body_of(player) {
    some(id) =>
      _ = @berths.update(Int(id), berth => if berth.following is :off { berth.following = :on })
    none => @seekers.put(player, Seeker { last_seen: tick, departure: @departure_of(player) })
  }
}

pub fn Crew.stop_following(edit self, player: Str) {
  match @body_of(player) {
    some(id) => _ = @berths.update(Int(id), berth => { berth.following = :off })
    none => @seekers.remove(player)
  }
}

fn Crew.drop_absent_seekers(edit self, tick: Int) {
  claim every name: Text {
    if @seekers.row(name) is some(seeker) {
      identical((old @seekers).row(name), some(seeker)) and tick - seeker.last_seen <= 302_400
    }
  }

  for player in @seekers.all_by(it => it.last_seen).before(tick - longest_absence).keys() {
    @seekers.remove(player)
  }
}

fn Berth.is_stranded(self, tick: Int) -> Bool {
  @following is :astray(since) and tick - since + 1 >= stranded_ticks
}

// Notes which followers are off the main stem, and has the stranded give up their bodies if they
// could have another.
fn Crew.release_stranded(edit self, sea: Sea) {
  claim @only_releases(old self, sea) and @counts_only_ticks_astray(old self, sea)

  on_main_stem = Set.of((sea.main_stem()?.bodies else []).map(body => body.id))
  prove every id: Int { on_main_stem.has(BodyId(id)) == is_on_main_stem(id, sea) }
  vacancies = @vacancies(sea)
  rows = @berths.all().to_list()
  for at, (id, berth) in rows {
    invariant @only_releases(old self, sea)
    invariant every i in at..rows.size { identical(@berths.row(rows[i].0), some(rows[i].1)) }
    invariant every i in 0..at {
      if @berths.row(rows[i].0) is some(now) and now.following is :astray(since) {
        not on_main_stem.has(BodyId(rows[i].0)) and (since == sea.tick or identical(rows[i].1, now))
      }
    }

    match (berth.following, on_main_stem.has(BodyId(id))) {
      (:off, _) | (:on, true) => {}
      (:on, false) => @berths.put(id, Berth { ..berth, following: :astray(sea.tick) })
      (:astray(_), true) => @berths.put(id, Berth { ..berth, following: :on })
      (:astray(_), false) => if berth.is_stranded(sea.tick)
          and find_open(vacancies, berth.kind) is not none {
        @end_berth(id, berth, :stranded, sea.tick)
      }
    }
  }
}

// The main stem's free bodies, from the head.
fn Crew.vacancies(self, sea: Sea) -> List<Place> {
  from sea

  var free = List<Place>()
  piece = sea.main_stem() else return free
  for at, body in piece.bodies {
    if not @berths.has(Int(body.id)) { free.push(Place { piece, at }) }
  }

  free
}

// Returns which of them is open to a follower of this kind. The last is left for `inhabit`.
fn find_open(vacancies: [Place], kind: Kind) -> Size? {
  if vacancies.size > 1 { vacancies.find_where(place => place.body().kind == kind) } else { none }
}

// Returns when the next follower of this kind lost their body, and who they are, unless they must
// still wait.
fn Crew.first_in_line(self, kind: Kind, tick: Int) -> (Int, Text)? {
  line = @seekers.all_by(it => it.line).under(kind.name).through((kind.name, tick - wait_ticks))
  [(player, seeker)] = line.limit(1).to_list() else return none
  ((try seeker.departure).tick, player)
}

fn Crew.place_followers(edit self, sea: Sea) {
  claim @only_places(old self, sea.tick)

  var vacancies = @vacancies(sea)
  loop {
    invariant @only_places(old self, sea.tick)

    next = Kind.all.filter_map(kind => {
      open = try find_open(vacancies, kind)
      (try @first_in_line(kind, sea.tick), open)
    })

    ((_, player), open) = next.min() else return
    @place(player, vacancies.remove(open), sea.tick)
  }
}

// Being placed doesn't count as being seen.
fn Crew.place(edit self, player: Str, place: Place, tick: Int) {
  @check_may_inhabit(player, tick) catch _ { panic("only those who may have a body are in line") }
  seeker = @seekers.get(player) else panic("only seekers are in line")
  @begin_berth(player, place, tick, seeker.last_seen, was_placed: true)
}
