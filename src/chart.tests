import ./fixtures { piece_of }
import ./piece { PieceId }
import ./sea { Place }

test "a chart shows where a piece is hungry, tangled and growing" {
  var piece = piece_of("WDBSSSWD")
  piece.bodies[2].budding = :budded
  piece.bodies[3].tentacle = :spread
  piece.bodies[4].tentacle = :tangled(2)
  for at, food in [199, 1000, 400, 200, 400, 100, 99, 0] { piece.bodies[at].food = food }

  var crew = Crew.new()
  crew.inhabit("ann", Place { piece, at: 3 }, 0)
  crew.inhabit("bo", Place { piece, at: 0 }, 0)
  expect of_piece(piece, crew, "ann") == """
    Piece 1: 8 bodies at 500 m.

      place  1         6
      crew   *     @
      stem   W-D-B-S-S-S-W-D
                 + | &
      food   1 9 4 2 4 1 0 0

    W swimmer  S stinger  D digester  B bud  @ you  * another player
    | spread   & tangled  + growing   food from 0 to 9
    Crew: bo at 1, ann at 4
    Hungry: 1, 6-8
    Tangled: 5
    Growing: 3
    """
}

test "a long piece goes on in more rows" {
  lines = of_piece(piece_of("W".repeat(30) + "DS"), Crew.new(), none).lines().map(line => copy line)
  expect lines.has("  place  31") and lines.has("  stem   D-S") and lines.has("Tangled: nowhere")
}

test "the sea lists its pieces, longest first" {
  stray = Piece { ..piece_of("W"), id: PieceId(2), abandoned_for: 1 }
  expect of_sea(Sea { tick: 7, pieces: [stray, piece_of("WSDB")], record: 5 }) == """
    Tick 7. The longest animal so far had 5 bodies.
    Piece 1: 4 bodies at 500 m, the main stem.
    Piece 2: 1 body at 500 m, drifting off.
    """
}
