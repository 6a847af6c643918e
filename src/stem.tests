import ./body { BodyId, Kind }

fn stem_of(kinds: [Kind]) -> List<Body> {
  List.filled_by(kinds.size, i => Body { id: BodyId(i), kind: kinds[i] })
}

test "a signal travels one body a tick in each direction, and ends with the stem" {
  var stem = stem_of([Kind.stinger; 6])
  stem[2].headward = [:alarm]
  stem[2].tailward = [:alarm]
  for tick in 1..6 {
    stem = pass_along(stem)
    for i, body in stem {
      expect body.headward.has(:alarm) == (i == 2 - tick)
      expect body.tailward.has(:alarm) == (i == 2 + tick)
    }
  }
}

test "nourishment spreads one body a tick" {
  var stem = stem_of([Kind.swimmer; 5])
  stem[0].food = 900
  stem = pass_along(stem)
  expect stem.map(body => body.food) == [600, 300, 0, 0, 0]
  stem = pass_along(stem)
  expect stem.map(body => body.food) == [500, 300, 100, 0, 0]
}

test "prey is handed toward the head, and stops at a digester that has room" {
  var stem = stem_of([:swimmer, :digester, :stinger, :stinger])
  stem[3].prey = 5
  for expected in [[0, 0, 5, 0], [0, 5, 0, 0], [1, 4, 0, 0], [0, 4, 0, 0]] {
    stem = pass_along(stem)
    expect stem.map(body => body.prey) == expected
  }
}

test "prey that a body has no room for falls, and so does prey that passes the head" {
  var stem = stem_of([:stinger, :digester, :stinger])
  for at, prey in [2, 4, 9] { stem[at].prey = prey }

  expect pass_along(stem).map(body => body.prey) == [0, 9, 0]
}
