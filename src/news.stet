// What a player is told without asking. They hear only of changes, so that a quiet sea leaves them
// room to type.
import ./body { BodyId, Heading, Kind, Side, Signal }
import ./crew { Berth, Crew, Departure }
import ./diary
import ./look
import ./phrases
import ./piece { PieceId }
import ./sea { Place, Sea }
import ./water

const warning_ticks = 240  // of holding a bud back

type Condition =
  | hunted
  | hears(Signal, from: Side)
  | hungry
  | starving
  | tangled
  | moving
  | scents(Heading)
  | under_orders
  | holding_back

// What news has to say of a body at one moment.
data Impression {
  body: BodyId,
  piece: PieceId,
  broke_at: Int?,
  births: Size,
  conditions: List<Condition>,
}

// What a connection was last told of its player. A Departure is how their latest body was lost.
type Told = nothing | in_body(Impression) | bodiless(Departure?)

// Each connection has one. If it falls behind, it skips to the present, but skips no withering.
pub type Reporter {
  told: Told = :nothing,
  diary_read_at: Int? = none,  // It owes its player each withering that's entered after this tick.
}

pub fn Reporter.new() -> Reporter { Reporter {} }

// Returns one that tells of the present again, and still owes any withering that this one did.
pub fn Reporter.afresh(self) -> Reporter { Reporter { diary_read_at: @diary_read_at } }

// Returns a line for each thing that has changed since the last call.
pub fn Reporter.catch_up(edit self, sea: Sea, crew: Crew, player: Str) -> List<Text> {
  claim before diary.Diaries.witherings_after(_, owner, _) { owner == player }

  witherings = crew.diaries.witherings_after(player, @diary_read_at else sea.tick)
  @diary_read_at = sea.tick
  (id, berth) =
    crew.berth_of(player) else return @tell_of_no_body(witherings, crew, player, sea.tick)

  place = sea.find(id) else panic("a berth ends with its body")
  var lines = List.filled(witherings, withered)
  @tell_of_body(edit lines, place, berth, crew, sea.tick)
  lines
}

// ## With no body

const withered: Text = "Your body has starved and withered away."

// The line that tells of the latest loss also says how long the player must wait.
fn Reporter.tell_of_no_body(
  edit self,
  witherings: Size,
  crew: Crew,
  player: Str,
  tick: Int,
) -> List<Text> {
  departure = crew.departure_of(player)
  told = replace(edit @told, :bodiless(departure))
  if witherings > 0 and departure?.cause == :withered {
    return List.filled(witherings - 1, withered) + ["{withered} {prospect(crew, player, tick)}"]
  }

  var lines = List.filled(witherings, withered)
  if explanation(departure) is some(why) {
    if told != :bodiless(departure) { lines.push("{why} {prospect(crew, player, tick)}") }
  } else if told is not :bodiless(_) {
    lines.push("You have no body. Try: chart, inhabit swimmer|stinger|digester|bud")
  }

  lines
}

// These two are explained even to a player who was away at the time.
fn explanation(departure: Departure?) -> Text? {
  match try departure?.cause {
    :held_back => "You have lost your bud, since it was held back for {body.max_held_ticks} ticks."
    :stranded =>
      "You gave up your body, since you were following and it was stranded off the main stem."
    :left | :withered | :away => none
  }
}

fn prospect(crew: Crew, player: Str, tick: Int) -> Text {
  ticks = crew.wait_left(player, tick)
  if ticks == 0 { return "You can inhabit another." }
  "You can inhabit another in {phrases.of_ticks(ticks)}."
}

// ## In a body
// This runs for every player at every tick, so it adds to one list of lines.

fn Reporter.tell_of_body(
  edit self,
  edit lines: List<Text>,
  place: Place,
  berth: Berth,
  crew: Crew,
  tick: Int,
) {
  now = impression(place, berth.helm.orders.any(order => order.until > tick), tick)
  if @told is :in_body(before) and before.body == now.body {
    tell_of_changes(edit lines, before, now, place, tick)
  } else {
    // A connection that last heard of another body has fallen behind, and missed its loss.
    missed = if @told is :in_body(_) { crew.departure_of(berth.player) } else { none }
    if berth.was_placed { tell_of_placing(edit lines, place, missed) }
    lines.push(advice(place.body().kind))
    tell_of_changes(edit lines, Impression { ..now, conditions: [] }, now, place, tick)
  }

  @told = :in_body(now)
}

fn tell_of_placing(edit lines: List<Text>, place: Place, missed: Departure?) {
  if explanation(missed) is some(why) { lines.push(why) }
  lines.push(
    "You were placed in this body, since you were following the main stem. You are the {place.body().kind.name} at place {place.at + 1} of piece {Int(place.piece.id)}."
  )
}

// Adds what has happened to one body between two impressions of it.
fn tell_of_changes(
  edit lines: List<Text>,
  before: Impression,
  now: Impression,
  place: Place,
  tick: Int,
) {
  size = place.piece.bodies.size
  if (now.piece, now.broke_at) != (before.piece, before.broke_at) {
    lines.push(
      "THE STEM HAS BROKEN. You are in piece {Int(now.piece)}, with {phrases.of_bodies(size)}."
    )
  }

  if now.births > before.births {
    lines.push("A new body unfolds behind you. The colony has {phrases.of_bodies(size)}.")
  }

  for condition in before.conditions {
    if not now.conditions.has(condition) and ending(condition, place) is some(line) {
      lines.push(line)
    }
  }

  for condition in now.conditions {
    if not before.conditions.has(condition) and onset(condition, place, tick) is some(line) {
      lines.push(line)
    }
  }
}

fn impression(place: Place, has_orders: Bool, tick: Int) -> Impression {
  own = place.body()
  senses = place.piece.senses(place.at, tick)
  var conditions = List<Condition>()
  if senses.is_predator_near { conditions.push(:hunted) }
  for signal in own.tailward { conditions.push(:hears(signal, :head)) }
  for signal in own.headward { conditions.push(:hears(signal, :tail)) }
  if own.is_hungry() { conditions.push(:hungry) }
  if own.starved > 0 { conditions.push(:starving) }
  if own.is_tangled() { conditions.push(:tangled) }
  if senses.is_moving { conditions.push(:moving) }
  if senses.is_prey_above { conditions.push(:scents(:up)) }
  if senses.is_prey_below { conditions.push(:scents(:down)) }
  if own.held_ticks >= warning_ticks { conditions.push(:holding_back) }
  if has_orders { conditions.push(:under_orders) }
  Impression {
    body: own.id,
    piece: place.piece.id,
    broke_at: place.piece.broke_at,
    births: own.births,
    conditions,
  }
}

fn onset(condition: Condition, place: Place, tick: Int) -> Text? {
  match condition {
    :hunted => look.threat(place)
    :hears(signal, side) => look.hearing(signal, side)
    :hungry => "You are hungry."
    :starving => "You are starving, and will wither unless food reaches you soon."
    :tangled => "The water drags your tentacle into a tangle."
    :moving => "The colony starts to move."
    :scents(_) => look.scent(place, tick)
    :holding_back => "{look.holding_back(place.body())} Let it give birth, or you may lose it."
    :under_orders => none
  }
}

fn ending(condition: Condition, place: Place) -> Text? {
  match condition {
    :hunted => "The predator fades into the dark."
    :hungry => "You are no longer hungry."
    :tangled => "Your tentacle comes free."
    :moving => "The colony comes to rest at {water.meters(place.piece.depth)}."
    :under_orders => "Your orders are over, and your reflexes are in charge."
    :hears(_, _) | :starving | :scents(_) | :holding_back => none
  }
}

table advice(kind: Kind) -> Str {
  :swimmer  => "You move the colony, but can't scent prey. Try: look, swim up, signal furl"
  :stinger  => "You fish, fight and scent the swarm. Try: look, spread, furl, sting, signal rise"
  :digester => "You turn prey into food for your neighbors. Try: look, digest, feed tail, signal grow"
  :bud      => "You decide what the colony becomes. Try: look, bud stinger, bud bud"
}
