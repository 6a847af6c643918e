import ./body { BodyId }
import ./fixtures { piece_of }
import ./piece { Piece }

fn hunted_piece() -> Piece {
  hunter = predator.Predator { target: BodyId(7), depth: 51, bites_in: 12, stings: 5 }
  Piece { ..piece_of("WWDBSSSDW"), depth: 52, predator: hunter }
}

test "a player sees the bodies nearby, the water, the threat and what they'll do" {
  var piece = hunted_piece(), crew = Crew.new(), own = helm.instincts(:stinger)
  piece.bodies[2].prey = 2
  piece.bodies[3].growth = 4
  piece.bodies[3].budding = :budded
  piece.bodies[5].tentacle = :spread
  piece.bodies[5].headward = [:alarm]
  piece.bodies[6].tentacle = :tangled(1)
  crew.inhabit("bo", Place { piece, at: 3 }, 0)
  own.order(:stinger, :perform(:sting), 0, 9)
  expect around(Place { piece, at: 5 }, own, crew, 2, has_room: true) == """
    You are the stinger at place 6 of 9, in piece 1.
        3  digester  food  40%, holding 2 prey
        4  bud       food  40%, growing (4 of 10)  (bo)
        5  stinger   food  40%, furled
    >   6  stinger   food  40%, spread
        7  stinger   food  40%, tangled (1 knot)
        8  digester  food  40%
        9  swimmer   food  40%
    The colony is hanging still at 520 m, in water that glitters with prey.
    You scent the heart of the swarm 20 m above.
    Spread within reach: 1 of 5. You have caught 0.
    A PREDATOR is circling a spot 2 bodies toward the tail, and bites in 12 ticks! Fled 10 m of 30 m, stung 5 of 24.
    You hear "alarm" from the tail side.
    Next you will sting and signal alarm. Ordered: sting for 7 ticks.
    """
}

test "a swimmer far from the trouble learns nothing of the predator or the swarm's heart" {
  piece = hunted_piece()
  seen = around(Place { piece, at: 0 }, helm.instincts(:swimmer), Crew.new(), 0, has_room: true)
  expect not seen.contains("PREDATOR") and not seen.contains("swarm")
  expect seen.ends_with("Next you will rest.")
}
