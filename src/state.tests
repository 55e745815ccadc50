import ./findings { Waypoint }

fn flag() -> Slot { Slot { owner: 7, name: "flag" } }

fn state_with(count: Count, truth: Bool) -> State {
  var state = State {}
  state.objects[7] = :one
  state.set(flag(), Value.of(:bool(truth)))
  state.objects[7] = count
  state
}

test "a single object forgets its old value, but one of many doesn't" {
  var single = state_with(:one, true), several = state_with(:many, true)
  single.set(flag(), Value.of(:bool(false)))
  several.set(flag(), Value.of(:bool(false)))
  expect single.slots[flag()] == Value.of(:bool(false))
  expect several.slots[flag()] == Value.undecided()
}

test "where two ways meet, a value may be either" {
  var state = state_with(:one, true)
  expect not state.include(State.unreachable())
  expect state.include(state_with(:many, false))
  expect state.slots[flag()] == Value.undecided() and not state.is_single(7)
  expect not state.include(state_with(:one, false))
}

test "an attribute may be unset only if its object exists without it" {
  var before_object = State {}, before_attribute = State {}
  before_attribute.objects[7] = :one
  before_object.include(state_with(:one, true))
  before_attribute.include(state_with(:one, true))
  expect not before_object.slots[flag()].atoms.has(:unset)
  expect before_attribute.slots[flag()].atoms.has(:unset)
}

test "the route keeps the lines that both ways pass through" {
  call = Waypoint { line: 1, reason: :calls("main") }
  var state = State { route: [call, Waypoint { line: 2, reason: :undecided(true) }] }
  state.include(State { route: [call, Waypoint { line: 2, reason: :undecided(false) }] })
  expect state.route == [call]
}
