import ./body { BodyId }

fn body_of(kind: Kind) -> Body { Body { id: BodyId(1), kind, food: 400 } }

test "every instinct is something that its body can do" {
  kind = each(Kind.all)
  for reflex in instincts(kind).reflexes {
    if reflex.response is :perform(action) { expect kind.can(action) }
  }
}

test "no instinct feeds" {
  expect not instincts(each(Kind.all)).reflexes.any(reflex => reflex.response is :perform(:feed(_)))
}

test "a swimmer that senses a predator dives and raises the alarm in the same tick" {
  helm = instincts(:swimmer)
  expect helm.decide(body_of(:swimmer), Senses {}, 0) == Decision {}
  expect helm.decide(body_of(:swimmer), Senses { is_predator_near: true }, 0)
    == Decision { action: :swim(:down), signal: :alarm }
}

test "a hungry swimmer saves its strength for an alarm" {
  (signal, action) = each((Signal.rise, Action.rest), (Signal.alarm, Action.swim(:down)))
  hungry = Body { ..body_of(:swimmer), food: 100, headward: [signal] }
  expect instincts(:swimmer).decide(hungry, Senses {}, 0).action == action
}

test "an order overrides reflexes for exactly as long as it was given" {
  var helm = instincts(:stinger)
  helm.order(:stinger, :perform(:rest), 10, 50)
  helm.order(:stinger, :send(:hello), 10, 1)
  helm.order(:stinger, :perform(:furl), 10, 2)
  decisions = [10, 11, 12].map(tick => helm.decide(body_of(:stinger), Senses {}, tick))
  expect decisions.map(decision => decision.action) == [:furl, :furl, :spread]
  expect decisions.map(decision => decision.signal) == [some(:hello), none, none]
}

test "the newest reflex wins, until it's forgotten" {
  var helm = instincts(:swimmer)
  alarmed = Body { ..body_of(:swimmer), headward: [:alarm] }
  helm.learn(:swimmer, Reflex { cue: :heard(:alarm), response: :perform(:swim(:up)) })
  expect helm.decide(alarmed, Senses {}, 0).action == :swim(:up)
  helm.forget(1)
  expect helm == instincts(:swimmer)
  expect helm.forget(each(0, 7, Int.min_value())) fails :no_such_reflex
}

test "another body's specialty is refused, as an order and as a reflex" {
  var helm = instincts(:bud)
  expect helm.order(:bud, :perform(:sting), 0, 1) fails :not_your_specialty
  expect helm.learn(:bud, Reflex {
    cue: :always,
    response: :perform(:digest),
  }) fails :not_your_specialty

  expect helm == instincts(:bud)
}

test "a body holds twenty reflexes, and learning one again only moves it to the front" {
  var helm = Helm { reflexes: [] }
  for i in 0..20 {
    helm.learn(:bud, Reflex { cue: :heard(Signal.all[i / 8]), response: :send(Signal.all[i % 8]) })
  }

  oldest = helm.reflexes[19]
  helm.learn(:bud, oldest)
  expect helm.reflexes.size == 20 and helm.reflexes[0] == oldest
  expect helm.learn(:bud, Reflex { cue: :fed, response: :send(:grow) }) fails :too_many_reflexes
}
