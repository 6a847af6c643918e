// How a body decides what to do: by its player's orders while they last, and otherwise by reflex.
import ./body { Action, Body, Kind, Signal }
import ./refusal { Refusal }

pub const max_reflexes = 20
pub const max_order_ticks = 60

pub type OrderTicks = Int where 1 <= it <= max_order_ticks

pub type Cue =
  | always
  | hungry
  | fed
  | tangled
  | moving
  | predator
  | prey_above
  | prey_below
  | heard(Signal)

// In one tick, a body can both perform an action and send a signal.
pub type Response = perform(Action) | send(Signal)
pub data Reflex { cue: Cue, response: Response }

// An order is in force on each tick before `until`.
pub data Order { response: Response, until: Int }

// What a body senses of the water around it.
pub data Senses {
  is_moving: Bool = false,
  is_predator_near: Bool = false,
  is_prey_above: Bool = false,
  is_prey_below: Bool = false,
}

pub data Decision { action: Action = :rest, signal: Signal? = none }

// In both lists, the earlier of two that apply wins.
pub data Helm { reflexes: List<Reflex>, orders: List<Order> = [] }

// The helm of a body that nobody has taught anything.
pub fn instincts(kind: Kind) -> Helm {
  own: List<(Cue, Response)> = match kind {
    :swimmer => [
      (:predator, :perform(:swim(:down))),
      (:heard(:alarm), :perform(:swim(:down))),
      (:hungry, :perform(:rest)),
      (:heard(:rise), :perform(:swim(:up))),
      (:heard(:sink), :perform(:swim(:down))),
    ]
    :stinger => [
      (:prey_above, :send(:rise)),
      (:prey_below, :send(:sink)),
      (:tangled, :perform(:furl)),
      (:heard(:spread), :perform(:spread)),
      (:heard(:furl), :perform(:furl)),
      (:heard(:alarm), :perform(:furl)),
      (:moving, :perform(:furl)),
      (:always, :perform(:spread)),
    ]
    :digester => [(:hungry, :send(:hungry)), (:always, :perform(:digest))]
    :bud => [
      (:heard(:grow), :perform(:bud(none))),
      (:heard(:hungry), :perform(:rest)),
      (:fed, :perform(:bud(none))),
    ]
  }

  var reflexes: List<Reflex> = [Reflex { cue: :predator, response: :send(:alarm) }]
  for (cue, response) in own { reflexes.push(Reflex { cue, response }) }

  Helm { reflexes }
}

pub fn Helm.decide(self, body: Body, senses: Senses, tick: Int) -> Decision {
  var action: Action? = none, signal: Signal? = none
  ordered = @orders.filter(order => tick < order.until).map(order => order.response)
  triggered = @reflexes.filter(reflex => reflex.cue.holds(body, senses))
  for response in ordered + triggered.map(reflex => reflex.response) {
    match response {
      :perform(chosen) => action = action else chosen
      :send(chosen) => signal = signal else chosen
    }
  }

  Decision { action: action else :rest, signal }
}

fn Cue.holds(self, body: Body, senses: Senses) -> Bool {
  match self {
    :always => true
    :hungry => body.is_hungry()
    :fed => body.is_fed()
    :tangled => body.is_tangled()
    :moving => senses.is_moving
    :predator => senses.is_predator_near
    :prey_above => senses.is_prey_above
    :prey_below => senses.is_prey_below
    :heard(signal) => body.hears(signal)
  }
}

// Replaces the last order of the same sort, so there's at most one action and one signal.
pub fn Helm.order(edit self, kind: Kind, response: Response, tick: Int, ticks: OrderTicks) {
  check_specialty(kind, response)
  @orders.retain(order => (order.response is :send(_)) != (response is :send(_)))
  @orders.push(Order { response, until: tick + ticks })
}

// The new reflex goes first, so it overrides the older ones.
pub fn Helm.learn(edit self, kind: Kind, reflex: Reflex) {
  check_specialty(kind, reflex.response)
  @reflexes.retain(known => known != reflex)
  if @reflexes.size >= max_reflexes { fail Refusal.too_many_reflexes }
  @reflexes.insert(0, reflex)
}

// Players count reflexes from 1.
pub fn Helm.forget(edit self, number: Int) {
  if not 1 <= number <= @reflexes.size { fail Refusal.no_such_reflex }
  _ = @reflexes.remove(number - 1)
}

fn check_specialty(kind: Kind, response: Response) {
  if response is :perform(action) and not kind.can(action) { fail Refusal.not_your_specialty }
}
