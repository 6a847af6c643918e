// What the stem carries. A stem is a list of bodies, with the head first.
import ./body { Body, Food, max_food, max_prey, Prey, Side }

const stomach_size = 4  // A digester hands on any prey beyond this.
const portion = 100     // the most that a digester hands to its neighbor in a tick

// Moves food and signals one step, and returns the bodies as they are after that.
pub fn pass_along(stem: [Body]) -> List<Body> {
  claim result.size == stem.size
  claim every i in 0..stem.size { result[i] == receive(stem, i) }

  claim every i in 0..stem.size {
    result[i].id == stem[i].id and result[i].kind == stem[i].kind
  }

  // Each signal moves exactly one step, and none comes in from beyond either end.
  claim every i in 1..stem.size {
    result[i].tailward == stem[i - 1].tailward and result[i - 1].headward == stem[i].headward
  }

  claim if stem.size > 0 {
    result[0].tailward.is_empty() and result[stem.size - 1].headward.is_empty()
  }

  // No nourishment is made or lost.
  claim result.sum(body => body.food) == stem.sum(body => body.food)

  // Whatever one body gives, its neighbor gets.
  claim is_one_step(stem, result)

  // No prey is made, and none is lost but at the head or at a body that's full.
  claim result.sum(body => body.prey) <= stem.sum(body => body.prey) - prey_across(stem, 0)
  claim if every body in result { body.prey < max_prey } {
    result.sum(body => body.prey) == stem.sum(body => body.prey) - prey_across(stem, 0)
  }

  // What arrived in this step isn't passed on: a body gets at most what its neighbors began with.
  claim every i in 0..stem.size {
    result[i].food <= food_at(stem, i - 1) + stem[i].food + food_at(stem, i + 1)
  }

  claim every i in 0..stem.size {
    result[i].prey <= stem[i].prey + if i + 1 < stem.size { stem[i + 1].prey } else { 0 }
  }

  var next = List<Body>()
  for at in 0..stem.size {
    invariant next.size == at

    invariant next.sum(each => each.food)
      == stem[..at].sum(each => each.food) - food_across(stem, at)

    invariant next.sum(each => each.prey) + prey_across(stem, 0)
      <= stem[..at].sum(each => each.prey) + prey_across(stem, at)

    invariant if every each in next { each.prey < max_prey } {
      next.sum(each => each.prey) + prey_across(stem, 0)
        == stem[..at].sum(each => each.prey) + prey_across(stem, at)
    }

    next.push(receive(stem, at))
  }

  next
}

// The step as a ledger of what crosses each link. Link `i` is just ahead of body `i`, and one
// amount is both taken from the body on one side of it and given to the body on the other. This
// shares no function or number with `receive`, so that a slip there can't change both.
pub spec fn is_one_step(was: [Body], now: [Body]) -> Bool {
  now.size == was.size and every i in 0..was.size {
    now[i].food == was[i].food + food_across(was, i) - food_across(was, i + 1)
      and now[i].prey == min(was[i].prey - prey_across(was, i) + prey_across(was, i + 1), 9)
      and (if i > 0 { now[i].tailward == was[i - 1].tailward } else { now[i].tailward.size == 0 })
      and (if i + 1 < was.size {
        now[i].headward == was[i + 1].headward
      } else {
        now[i].headward.size == 0
      })
      and unladen(now[i]) == unladen(was[i])
  }
}

// The nourishment that crosses a link toward the tail, or if it's negative, toward the head.
spec fn food_across(stem: [Body], link: Int) -> Int {
  if not 0 < link < stem.size { return 0 }
  seep_across(stem, link) + handed(stem, link - 1, :tail) - handed(stem, link, :head)
}

spec fn seep_across(stem: [Body], link: Int) -> Int {
  if 0 < link < stem.size { (stem[link - 1].food - stem[link].food) / 3 } else { 0 }
}

// The nourishment that a body would have after a step in which it only seeped.
pub spec fn food_after_seep(stem: [Body], at: Int) -> Int {
  food_at(stem, at) + seep_across(stem, at) - seep_across(stem, at + 1)
}

// What a body hands to its neighbor on one side, on top of the seep.
spec fn handed(stem: [Body], at: Int, side: Side) -> Int {
  step = if side is :tail { 1 } else { -1 }
  if not (0 <= at < stem.size and 0 <= at + step < stem.size) { return 0 }
  if stem[at].kind is not :digester or stem[at].offer != side { return 0 }
  (has, room) = (stem[at].food, 1000 - stem[at + step].food)
  seep = (has - stem[at + step].food) / 3
  most_out = if 0 <= at - step < stem.size { has - has / 3 } else { has }
  most_in = if not 0 <= at + 2 * step < stem.size {
    room
  } else if stem[at + 2 * step].kind is :digester {
    room / 2
  } else {
    room - room / 3
  }

  min(min(100, has), min(most_out, most_in) - seep)
}

// The prey that crosses a link toward the head. At link 0, it falls into the water.
spec fn prey_across(stem: [Body], link: Int) -> Int {
  if not 0 <= link < stem.size { return 0 }
  if stem[link].kind is :digester { max(stem[link].prey - 4, 0) } else { stem[link].prey }
}

// All of a body that the stem doesn't carry.
spec fn unladen(body: Body) -> Body {
  Body { ..body, food: 0, prey: 0, headward: [], tailward: [] }
}

spec fn food_at(stem: [Body], at: Int) -> Int {
  if 0 <= at < stem.size { stem[at].food } else { 0 }
}

// What a body holds after a step depends on nothing that's held further away than its two
// neighbors. Where one of the three offers food, it matters what kinds of body are just beyond
// them, but still not what those hold or do.
pub proof fn only_neighbors_matter(one: [Body], other: [Body], at: Size) {
  require one.size == other.size and at < one.size
  require one.get(at - 1) == other.get(at - 1)
  require one[at] == other[at]
  require one.get(at + 1) == other.get(at + 1)
  require (every i in at - 1..at + 2 { one.get(i)?.offer is none })
    or (one.get(at - 2)?.kind == other.get(at - 2)?.kind
      and one.get(at + 2)?.kind == other.get(at + 2)?.kind)

  claim pass_along(one)[at] == pass_along(other)[at]

  prove handed(one, at - 1, :tail) == handed(other, at - 1, :tail)
  prove handed(one, at + 1, :head) == handed(other, at + 1, :head)
  prove food_across(one, at) == food_across(other, at)
  prove food_across(one, at + 1) == food_across(other, at + 1)
}

// The harm: more food never leaves a body, by both links together, than it began the step with.
pub proof fn nothing_passes_through(stem: [Body], at: Size) {
  require at < stem.size
  claim max(-food_across(stem, at), 0) + max(food_across(stem, at + 1), 0) <= stem[at].food
}

// An offer leaves the neighbor with up to 10% more and the digester with that much less, whoever
// else is feeding, and it changes nothing else.
pub proof fn feeding_moves_only_the_gift(rested: [Body], fed: [Body], at: Size, side: Side) {
  spec to = if side is :tail { at + 1 } else { at - 1 }

  require fed.size == rested.size and at < fed.size and 0 <= to < fed.size
  require rested[at].kind is :digester and rested[at].offer is none
  require fed[at] == Body { ..rested[at], offer: side }
  require every i in 0..fed.size { i == at or fed[i] == rested[i] }

  spec without = pass_along(rested)
  spec with_gift = pass_along(fed)
  spec given = without[at].food - with_gift[at].food
  claim 0 <= given <= min(100, fed[at].food) and with_gift[to].food == without[to].food + given
  claim if 300 <= fed[at].food <= 800 and fed[to].food <= 800 { given == 100 }
  claim every i in 0..fed.size {
    (i == at or i == to or with_gift[i].food == without[i].food)
      and with_gift[i] == Body { ..without[i], food: with_gift[i].food, offer: fed[i].offer }
  }

  spec amount = handed(fed, at, side)
  prove 0 <= amount <= min(100, fed[at].food)
  prove every link in 0..fed.size + 1 {
    food_across(fed, link)
      == food_across(rested, link)
        + if link != max(at, to) { 0 } else if to > at { amount } else { -amount }
  } by {
    // The gift may cross the link in either direction.
    prove handed(fed, link - 1, :tail)
      == handed(rested, link - 1, :tail) + if link - 1 == at and side is :tail { amount } else { 0 }
    prove handed(fed, link, :head)
      == handed(rested, link, :head) + if link == at and side is :head { amount } else { 0 }
  }
}

fn receive(stem: [Body], at: Size) -> Body {
  proved require at < stem.size
  claim never panics  // No gift overfills a body or overdraws one.
  claim result.food == stem[at].food + food_across(stem, at) - food_across(stem, at + 1)

  body = stem[at]
  var next = Body { ..body, prey: prey_kept(body), headward: [], tailward: [] }
  var food: Int = body.food
  if stem.get(at - 1) is some(neighbor) {
    food += flow(neighbor.food, body.food) + gift(stem, at - 1, :tail) - gift(stem, at, :head)
    next.tailward = neighbor.tailward
  }

  if stem.get(at + 1) is some(neighbor) {
    food += flow(neighbor.food, body.food) + gift(stem, at + 1, :head) - gift(stem, at, :tail)
    next.headward = neighbor.headward
    next.prey = min(next.prey + neighbor.prey - prey_kept(neighbor), max_prey)  // The rest falls.
  }

  next.food = food
  next
}

// Nourishment seeps from the fuller of two neighbors to the emptier. At a third of the difference,
// a body can feed both sides at once and not run dry.
fn flow(from: Food, to: Food) -> Int { (from - to) / 3 }

// What a body hands to its neighbor on that side, on top of the seep. The amount mustn't depend on
// what the bodies beyond those two hold, or food would travel two steps in a tick. So it leaves
// food and room for the most that they could take and bring.
fn gift(stem: [Body], at: Size, side: Side) -> Food {
  claim result == handed(stem, at, side)

  giver = stem[at]
  if giver.offer != side or giver.kind is not :digester { return 0 }
  to = side.of(at)
  taker = stem.get(to) else return 0
  kept_food = if 0 < at < stem.size - 1 { flow(giver.food, 0) } else { 0 }
  room = max_food - taker.food
  kept_room = match stem.get(side.of(to))?.kind {
    none => 0
    some(:digester) => room - room / 2  // It may be feeding the same body.
    some(_) => flow(max_food, taker.food)
  }

  most_across = min(giver.food - kept_food, room - kept_room)
  min(min(portion, giver.food), most_across - flow(giver.food, taker.food))
}

// Prey is handed toward the head until a digester has room for it. The head drops what's left.
fn prey_kept(body: Body) -> Prey {
  if body.kind is :digester { min(body.prey, stomach_size) } else { 0 }
}
