// What a player sees from inside their body.
import ./body { Body, Hindrance, Side, Signal }
import ./crew { Crew }
import ./helm { Helm }
import ./phrases
import ./predator
import ./sea { Place }
import ./water

const sight = 3  // in bodies, to either side

pub fn around(place: Place, helm: Helm, crew: Crew, tick: Int, has_room: Bool) -> Text {
  piece = place.piece
  own = place.body()
  var lines: List<Text> = [
    "You are the {own.kind.name} at place {place.at + 1} of {piece.bodies.size}, in piece {Int(piece.id)}.",
  ]
  for at in max(place.at - sight, 0)..min(place.at + sight + 1, piece.bodies.size) {
    pointer = if at == place.at { ">" } else { " " }
    lines.push("{pointer}{"{at + 1}".pad_start(4)}  {describe(piece.bodies[at], crew)}")
  }

  motion = if piece.wake > 0 { "moving" } else { "hanging still" }
  lines.push(
    "The colony is {motion} at {water.meters(piece.depth)}, {water_words(water.richness(piece.depth, tick))}."
  )
  if own.kind is :stinger {
    lines.push(scent(place, tick))
    lines.push(
      "Spread within reach: {piece.curtain(place.at)} of 5. You have caught {own.catches}."
    )
  }

  if threat(place) is some(warning) { lines.push(warning) }
  for signal in own.tailward { lines.push(hearing(signal, :head)) }
  for signal in own.headward { lines.push(hearing(signal, :tail)) }

  if own.held_ticks > 0 { lines.push(holding_back(own)) }
  lines.push(intent(place, helm, tick, has_room))
  lines.join("\n")
}

fn describe(shown: Body, crew: Crew) -> Text {
  var text =
    "{shown.kind.name.pad_end(8)}  food {"{shown.food * 100 / body.max_food}".pad_start(3)}%"
  match shown.tentacle {
    :spread => text.add(", spread")
    :tangled(knots) => text.add(", tangled ({knots.with_noun("knot", "knots")})")
    :furled => if shown.kind is :stinger { text.add(", furled") }
  }

  if shown.prey > 0 { text.add(", holding {shown.prey} prey") }
  if shown.is_growing() {
    text.add(", growing ({shown.growth} of {body.full_growth})")
  } else if shown.growth > 0 {
    text.add(", paused ({shown.growth} of {body.full_growth})")
  }

  if shown.starved > 0 { text.add(", starving") }
  if crew.player_in(shown.id) is some(name) { text.add("  ({name})") }
  text
}

table water_words(richness: Size) -> Str {
  0     => "in black, empty water"
  1..=4 => "where a stray shrimp flickers past"
  5..=8 => "among drifting sparks of prey"
  else  => "in water that glitters with prey"
}

pub fn scent(place: Place, tick: Int) -> Text {
  below = water.swarm_depth(tick) - place.piece.depth
  if below == 0 { return "You scent the heart of the swarm all around you." }
  "You scent the heart of the swarm {water.meters(below.abs())} {if below > 0 { "below" } else { "above" }}."
}

pub fn threat(place: Place) -> Text? {
  hunter = try place.piece.predator_near(place.at)
  at = try place.piece.bodies.find_where(body => body.id == hunter.target)
  distance = (at - place.at).abs()
  target: Text = if distance == 0 {
    "you"
  } else {
    "a spot {phrases.of_bodies(distance)} toward the {if at < place.at { "head" } else { "tail" }}"
  }

  fled = water.meters((place.piece.depth - hunter.depth).abs())
  "A PREDATOR is circling {target}, and bites in {phrases.of_ticks(hunter.bites_in)}! "
    + "Fled {fled} of {water.meters(predator.escape_steps)}, "
    + "stung {hunter.stings} of {predator.stings_to_repel}."
}

pub fn hearing(signal: Signal, side: Side) -> Text {
  "You hear \"{signal.name}\" from the {side.name} side."
}

pub fn holding_back(bud: Body) -> Text {
  "This bud has been held back for {bud.held_ticks} of {body.max_held_ticks} ticks."
}

fn intent(place: Place, helm: Helm, tick: Int, has_room: Bool) -> Text {
  senses = place.piece.senses(place.at, tick)
  circumstances = place.piece.circumstances(place.at, senses, has_room)
  decision = helm.decide(place.body(), senses, tick)
  action = phrases.of_response(:perform(decision.action))
  var text = match place.body().hindrance(decision.action, circumstances) {
    some(hindrance) => "You would {action}, but {excuse(hindrance)}. Next you will rest"
    none => "Next you will {action}"
  }

  if decision.signal is some(signal) { text.add(" and signal {signal.name}") }
  for order in helm.orders {
    if order.until > tick {
      text.add(
        ". Ordered: {phrases.of_response(order.response)} for {phrases.of_ticks(order.until - tick)}"
      )
    }
  }

  text + "."
}

table excuse(hindrance: Hindrance) -> Str {
  :too_weak    => "you are too weak"
  :tangled     => "you are tangled"
  :no_prey     => "you hold no prey"
  :too_full    => "you are too full"
  :no_room     => "the sea is full"
  :no_neighbor => "nobody is there"
  :no_predator => "no predator is near"
}
