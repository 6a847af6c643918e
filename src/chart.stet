// Charts of the colony. They show neither signals nor predators, so those have to be told by nerve.
import ./body { Body, Kind }
import ./crew { Crew }
import ./phrases
import ./piece { Piece }
import ./sea { Sea }
import ./water

const bodies_per_row = 30
const ruler_step = 5

pub fn of_sea(sea: Sea) -> Text {
  var lines: List<Text> = [
    "Tick {sea.tick}. The longest animal so far had {phrases.of_bodies(sea.record)}.",
  ]
  main_id = sea.main_stem()?.id
  for piece in sea.pieces.sorted_by(piece => -piece.bodies.size) {
    role = if piece.id == main_id {
      ", the main stem"
    } else if piece.abandoned_for > 0 {
      ", drifting off"
    } else {
      ""
    }

    lines.push("{title(piece)}{role}.")
  }

  lines.join("\n")
}

pub fn of_piece(piece: Piece, crew: Crew, viewer: Str?) -> Text {
  var lines: List<Text> = ["{title(piece)}."]
  for start in 0..piece.bodies.size by bodies_per_row {
    row = piece.bodies[start..].first_items(bodies_per_row)
    lines.push("")
    lines.push("  place  {ruler(start, row.size)}".trim_end())
    marks = row.map(body => crew_mark(crew.player_in(body.id), viewer)).join(" ")
    if not marks.is_blank() { lines.push("  crew   {marks}".trim_end()) }
    lines.push("  stem   {row.map(body => letter(body.kind)).join("-")}")
    lines.push("         {row.map(body => mark(body)).join(" ")}".trim_end())
    lines.push("  food   {row.map(body => gauge(body)).join(" ")}")
  }

  lines.push("")
  lines.push("W swimmer  S stinger  D digester  B bud  @ you  * another player")
  lines.push("| spread   & tangled  + growing   food from 0 to 9")
  lines.push("Crew: {roster(piece, crew)}")
  lines.push("Hungry: {places(piece, body => body.is_hungry())}")
  lines.push("Tangled: {places(piece, body => body.is_tangled())}")
  lines.push("Growing: {places(piece, body => body.is_growing())}")
  lines.join("\n")
}

fn title(piece: Piece) -> Text {
  "Piece {Int(piece.id)}: {phrases.of_bodies(piece.bodies.size)} at {water.meters(piece.depth)}"
}

// Players count places from 1, at the head.
fn ruler(start: Int, size: Int) -> Text {
  var text = ""
  for at in start..start + size by ruler_step { text.add("{at + 1}".pad_end(2 * ruler_step)) }

  text
}

table letter(kind: Kind) -> Str {
  :swimmer  => "W"
  :stinger  => "S"
  :digester => "D"
  :bud      => "B"
}

fn crew_mark(player: Text?, viewer: Str?) -> Str {
  from constants

  name = player else return " "
  if viewer is some(own) and own == name { "@" } else { "*" }
}

fn roster(piece: Piece, crew: Crew) -> Text {
  var entries = List<Text>()
  for at, body in piece.bodies {
    if crew.player_in(body.id) is some(name) { entries.push("{name} at {at + 1}") }
  }

  if entries.is_empty() { "nobody" } else { entries.join(", ") }
}

fn mark(body: Body) -> Str {
  match body.tentacle {
    :spread => "|"
    :tangled(_) => "&"
    :furled => if body.is_growing() { "+" } else { " " }
  }
}

fn gauge(shown: Body) -> Text { "{min(shown.food * 10 / body.max_food, 9)}" }

// Lists the places that pass a test, as in "2, 5-7".
fn places(piece: Piece, test: fn(Body) -> Bool) -> Text {
  var runs = List<Text>(), first = 1
  for run in piece.bodies.map(test).chunks_by(passes => passes) {
    last = first + run.size - 1
    if run[0] {
      runs.push(if first == last { "{first}" } else { "{first}-{last}" })
    }

    first = last + 1
  }

  if runs.is_empty() { "nowhere" } else { runs.join(", ") }
}
