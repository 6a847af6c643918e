import ./body { BodyId, Kind }

fn stem_of(kinds: [Kind]) -> List<Body> {
  List.filled_by(kinds.size, i => Body { id: BodyId(i), kind: kinds[i] })
}

test "a signal travels one body a tick in each direction, and ends with the stem" {
  var stem = stem_of([Kind.stinger; 6])
  stem[2].headward = [:alarm]
  stem[2].tailward = [:alarm]
  for tick in 1..6 {
    stem = pass_along(stem)
    for i, body in stem {
      expect body.headward.has(:alarm) == (i == 2 - tick)
      expect body.tailward.has(:alarm) == (i == 2 + tick)
    }
  }
}

test "nourishment spreads one body a tick" {
  var stem = stem_of([Kind.swimmer; 5])
  stem[0].food = 900
  stem = pass_along(stem)
  expect stem.map(body => body.food) == [600, 300, 0, 0, 0]
  stem = pass_along(stem)
  expect stem.map(body => body.food) == [500, 300, 100, 0, 0]
}

test "prey is handed toward the head, and stops at a digester that has room" {
  var stem = stem_of([:swimmer, :digester, :stinger, :stinger])
  stem[3].prey = 5
  for expected in [[0, 0, 5, 0], [0, 5, 0, 0], [1, 4, 0, 0], [0, 4, 0, 0]] {
    stem = pass_along(stem)
    expect stem.map(body => body.prey) == expected
  }
}

test "prey that a body has no room for falls, and so does prey that passes the head" {
  var stem = stem_of([:stinger, :digester, :stinger])
  for at, prey in [2, 4, 9] { stem[at].prey = prey }

  expect pass_along(stem).map(body => body.prey) == [0, 9, 0]
}

// A stem of swimmers with this much food, but for a digester at each place that makes an offer.
fn offering(foods: [Food], offers: [(Size, Side)]) -> List<Body> {
  var stem = List.filled_by(foods.size, i => Body { id: BodyId(i), kind: :swimmer, food: foods[i] })
  for (at, side) in offers { stem[at] = Body { ..stem[at], kind: :digester, offer: side } }

  stem
}

fn food_after(stem: [Body]) -> List<Int> { pass_along(stem).map(body => Int(body.food)) }

test "a gift comes on top of the seep, and doesn't itself seep on in that step" {
  expect food_after(offering([300, 900, 600, 600], [])) == [500, 600, 700, 600]
  expect food_after(offering([300, 900, 600, 600], [(1, :head)])) == [600, 500, 700, 600]
  expect food_after(offering([300, 900, 600, 600], [(1, :tail)])) == [500, 500, 800, 600]
}

test "only a digester's offer is taken up, and only if there's a body on that side" {
  var stem = offering([600, 600], [(0, :head), (1, :tail)])
  expect food_after(stem) == [600, 600]
  stem[0] = Body { ..stem[0], kind: each(Kind.swimmer, :stinger, :bud), offer: :tail }
  expect food_after(stem) == [600, 600]
}

test "a digester doesn't hand on the food that is only now reaching it" {
  expect food_after(offering([900, 0, 0], [(1, :tail)])) == [600, 300, 0]
  expect food_after(offering([900, 0, 0], [(0, :tail), (1, :tail)])) == [500, 400, 0]
}

test "a digester gives what it has, and keeps what its neighbor has no room for" {
  expect food_after(offering([40, 40], [(0, :tail)])) == [0, 80]
  expect food_after(offering([970, 970], [(0, :tail)])) == [940, 1000]
  expect food_after(offering([0, 60, 60], [(1, :tail)])) == [20, 0, 100]
}

test "two digesters share the room in the body between them, and can feed each other" {
  expect food_after(offering([600, 600, 600], [(0, :tail), (2, :head)])) == [500, 800, 500]
  expect food_after(offering([900, 900, 900], [(0, :tail), (2, :head)])) == [850, 1000, 850]
  expect food_after(offering([600, 600], [(0, :tail), (1, :head)])) == [600, 600]
}

// This tries the extremes on either side of the two bodies, and uses none of the limits in `gift`.
test "a gift is the most that's safe whatever the bodies beyond the two hold" (
  own: Food,
  neighbor: Food,
) {
  (ahead, behind) = (each(0, 1), each(0, 1))
  var safe = min(100, Int(own)), given = Set<Int>()
  for far in [0, 1000] {
    foods: List<Food> = List.filled(ahead, far) + [own, neighbor] + List.filled(behind, far)
    rested = food_after(offering(foods, []))
    safe = min(safe, min(rested[ahead], 1000 - rested[ahead + 1]))
    fed = food_after(offering(foods, [(ahead, :tail)]))
    given.add(fed[ahead + 1] - rested[ahead + 1])
    expect food_after(offering(foods.reversed(), [(behind + 1, :head)])) == fed.reversed()
  }

  expect given.keys() == [safe]
}
