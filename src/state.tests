import ./body { BodyId }

// Ann lives in the larva's first body.
fn with_ann() -> State {
  var state = State {}
  state.crew.inhabit("ann", BodyId(1), :swimmer, Moment.epoch())
  state.advance(1, Moment.epoch())
  state
}

fn State.edit_sea(edit self, make_edit: fn(edit Sea)) {
  var sea = @sea()
  sea.edit_value(make_edit)
  @seas.put(sea_key, sea)
}

fn is_allowed(make_edit: fn(edit State) fails Refusal) -> Bool {
  before = with_ann()
  var after = copy before, tx = saved_state.fake_tx("", Moment.epoch())
  make_edit(edit after)
  saved_state.run_rules(before, after, edit tx)
  tx.broken_rule is none
}

test "a change can't put a body in two pieces, or one player in another's place" {
  expect is_allowed(state => state.advance(1, Moment.epoch()))
  expect not is_allowed(state => state.edit_sea(sea => sea.pieces.push(copy sea.pieces[0])))
  expect not is_allowed(state => {
    state.crew.leave("ann")
    state.crew.inhabit("bo", BodyId(1), :swimmer, Moment.epoch())
  })
}

test "a player keeps their body for a week after they were last seen" {
  var state = with_ann()
  seen = Moment.epoch() + 5h
  state.crew.mark_seen("ann", seen)
  state.advance(1, seen + 168h)
  expect state.crew.body_of("ann") == BodyId(1)
  state.advance(1, seen + 168h + 1s)
  expect state.crew.body_of("ann") is none
}

test "a player whose body withers has none" {
  var state = with_ann()
  state.edit_sea(sea => {
    sea.pieces[0].bodies[0].food = 0
    sea.pieces[0].bodies[0].starved = 29
  })

  state.advance(1, Moment.epoch())
  expect state.crew.body_of("ann") is none
}
