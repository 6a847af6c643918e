import ./chart
import ./crew { Crew }
import ./fixtures { piece_of }
import ./piece { Piece, PieceId }
import ./sea { max_bodies, Place, Sea }

// Every body has a player with the longest of names, and no two neighbors are alike.
fn longest_chart() -> Text {
  var piece = piece_of("SB".repeat(max_bodies / 2)), crew = Crew.new()
  for edit body in piece.bodies {
    if body.kind is :bud {
      (body.budding, body.food) = (:budded, 0)
    } else {
      body.tentacle = :tangled(1)
    }
  }

  for at in 0..max_bodies { crew.inhabit("p{at.zero_pad(15)}", Place { piece, at }, 0) }

  chart.of_piece(piece, crew, none)
}

fn longest_list_of_pieces() -> Text {
  pieces = List.filled_by(max_bodies, i => {
    Piece { ..piece_of("W"), id: PieceId(1_000_000 + i), depth: 120, abandoned_for: 1 }
  })

  chart.of_sea(Sea { pieces })
}

// The listener lets in as many connections as it thinks will fit. A Text may have room for twice
// its size, and a connection's task and unread lines take up to 32 KB.
test "the listener allows each connection the memory to hold the longest reply" {
  reply = each(help.commands, help.rules, longest_chart(), longest_list_of_pieces())
  expect 2 * reply.size + (32 << 10) <= options().memory_per_connection
}
