import ./fixtures { unhindered }

fn fed(kind: Kind) -> Body { Body { id: BodyId(1), kind, food: 800, prey: 1 } }

test "each kind of body can do its own work, and no other" {
  kind = each(Kind.all)
  (owner, action) = each(
    (Kind.swimmer, Action.swim(:up)),
    (Kind.stinger, Action.spread),
    (Kind.stinger, Action.sting),
    (Kind.digester, Action.digest),
    (Kind.digester, Action.feed(:head)),
    (Kind.digester, Action.feed(:tail)),
    (Kind.bud, Action.bud(none)),
  )
  var body = fed(kind)
  effect = body.perform(action, unhindered)
  expect (effect != :nothing or body != fed(kind)) == (kind == owner)
}

test "a body that hasn't the strength does nothing" {
  var body = Body { ..fed(:swimmer), food: 15 }
  expect body.perform(:swim(:down), unhindered) == :stroke(:down)
  expect body.perform(:swim(:down), unhindered) == :nothing
  expect body.food == 7
}

test "a digester keeps its prey until it has room for the nourishment" {
  var body = Body { ..fed(:digester), food: 800, prey: 3 }
  for _ in 0..3 { _ = body.perform(:digest, unhindered) }
  expect (body.food, body.prey) == (1000, 1)
}

test "a tangled tentacle is useless until it has been furled for eight ticks" {
  var body = fed(:stinger)
  body.drag()
  expect not body.is_tangled()

  _ = body.perform(:spread, unhindered)
  body.drag()
  for _ in 0..8 {
    _ = body.perform(:spread, unhindered)
    body.touch_prey()
    expect body.is_tangled() and body.prey == 1 and body.perform(:sting, unhindered) == :nothing
    _ = body.perform(:furl, unhindered)
  }

  expect body.tentacle == :furled
}

test "a tangled stinger doesn't pay for the sting that it can't give" {
  var body = Body { ..fed(:stinger), tentacle: :tangled(3) }
  expect body.perform(:sting, unhindered) == :nothing
  expect body.food == 800
}

test "a bud makes a body in ten ticks, of the kind that it was last told" {
  var body = fed(:bud)
  for _ in 0..9 { expect body.perform(:bud(none), unhindered) == :nothing }
  expect body.perform(:bud(:digester), unhindered) == :birth(:digester)
  expect (body.food, body.growth) == (500, 0)
}

test "a body withers after thirty ticks in a row with no nourishment" {
  var body = Body { ..fed(:swimmer), food: 0 }
  for _ in 0..29 { body.live() }
  body.food = 2
  for _ in 0..30 { body.live() }
  expect not body.is_withered()
  body.live()
  expect body.is_withered()
}
