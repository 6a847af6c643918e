import ./body { BodyId }
import ./fixtures { piece_of }

fn two_pieces() -> Sea {
  var stray = Piece { ..piece_of("SD"), id: PieceId(2) }
  for at, edit body in stray.bodies { body.id = BodyId(10 + at) }

  Sea { tick: 100, pieces: [piece_of("WDBSS"), stray] }
}

// Returns the reply to a line, or the name of its refusal.
fn Crew.say(edit self, player: Str, line: Str) -> Text {
  {
    :command(command) = protocol.parse(line) else panic("not a command: {line}")
    run(edit self, two_pieces(), player, command, Moment.epoch())
  } catch reason {
    copy reason.name
  }
}

test "a kind means the first free body of that kind on the main stem" {
  var crew = Crew.new()
  expect crew.say("ann", "inhabit stinger") == "You are the stinger at place 4 of piece 1."
  expect crew.say("bo", "inhabit stinger") == "You are the stinger at place 5 of piece 1."
  expect crew.say("cy", "inhabit stinger") == "none_free"
  expect crew.say("cy", "inhabit stinger 2") == "You are the stinger at place 1 of piece 2."
  expect crew.say("cy", "inhabit 2") == "You are the digester at place 2 of piece 2."
  expect crew.say("cy", "inhabit digester") == "You are the digester at place 2 of piece 1."
}

test "a body is taken until its player leaves it or moves" {
  var crew = Crew.new()
  _ = crew.say("ann", "inhabit 1")
  _ = crew.say("bo", "inhabit 2")
  expect crew.say("bo", "inhabit 1") == "body_taken"
  expect crew.body_of("bo") == BodyId(1)
  _ = crew.say("ann", each("leave", "inhabit 3"))
  expect crew.say("bo", "inhabit 1") == "You are the swimmer at place 1 of piece 1."
  expect crew.say("cy", "leave") == "no_body"
}

test "a place or a piece that isn't there is refused" {
  var crew = Crew.new()
  for place in ["0", "6", "-9223372036854775808", "fin", ""] {
    expect crew.say("ann", "inhabit {place}") == "no_such_place"
  }

  expect crew.say("ann", "inhabit 1 3") == "no_such_piece"
}
