import ./body { BodyId }

// Ann lives in the larva's first body.
fn with_ann() -> State {
  var state = State {}
  state.crew.inhabit("ann", BodyId(1), :swimmer, 0)
  state.advance(1)
  state
}

fn State.edit_sea(edit self, make_edit: fn(edit Sea)) {
  var sea = @sea()
  sea.edit_value(make_edit)
  @seas.put(sea_key, sea)
}

fn is_allowed(make_edit: fn(edit State) fails Refusal) -> Bool {
  before = with_ann()
  var after = copy before, tx = saved_state.fake_tx("", Moment.epoch())
  make_edit(edit after)
  saved_state.run_rules(before, after, edit tx)
  tx.broken_rule is none
}

test "a change can't put a body in two pieces, or one player in another's place" {
  expect is_allowed(state => state.advance(1))
  expect not is_allowed(state => state.edit_sea(sea => sea.pieces.push(copy sea.pieces[0])))
  expect not is_allowed(state => {
    state.crew.leave("ann")
    state.crew.inhabit("bo", BodyId(1), :swimmer, 0)
  })
}

test "a player keeps their body for a week of ticks after they were last seen" {
  var state = with_ann()
  state.crew.mark_seen("ann", 500)
  state.edit_sea(sea => { sea.tick = 500 + 302_400 - 1 })
  state.advance(1)
  expect state.crew.body_of("ann") == BodyId(1)
  state.advance(1)
  expect state.crew.body_of("ann") is none
}

test "a player whose body withers has none" {
  var state = with_ann()
  state.edit_sea(sea => {
    sea.pieces[0].bodies[0].food = 0
    sea.pieces[0].bodies[0].starved = 29
  })

  state.advance(1)
  expect state.crew.body_of("ann") is none
}
