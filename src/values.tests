fn yes() -> Value { Value.of(:bool(true)) }
fn no() -> Value { Value.of(:bool(false)) }

test "a constant goes one way, and anything else goes both" {
  expect not Value.of(each(Atom.nothing, :bool(false), :whole(0), :text(""))).may_be(true)
  expect not Value.of(each(Atom.bool(true), :whole(2), :text("False"))).may_be(false)
  expect Value.of(each(Atom.ordinary, :unknown, :container(1), :instance(1)))
    .may_be(each(true, false))
}

test "including a value says whether it added anything" {
  var value = yes()
  expect not value.include(yes())
  expect value.include(no()) and value == Value.undecided()
  expect value.include(Value([:bool(true)], Wording.of("name")))
}

test "constants are compared as in Python" {
  expect compare(:equal, yes(), Value.of(:whole(1))) == yes()
  expect compare(:same, yes(), Value.of(:whole(1))) == no()
  expect compare(:same, no(), Value.of(:nothing)) == no()
  expect compare(:equal, Value.literal("a"), Value.literal("a")) == yes()
  expect compare(:same, Value.literal("a"), Value.literal("a")) == Value.undecided()
  expect compare(:same, Value.of(:ordinary), Value.of(:nothing)) == Value.undecided()
  expect compare(:equal, Value.of(:instance(1)), Value.of(:nothing)).atoms.has(:unknown)
}
