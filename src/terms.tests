fn new_terms() -> Terms { Terms(100_000) }

test "a comparison is the same either way round, unless it's an order" {
  var terms = new_terms()
  (a, b) = (terms.make(:computed, "a"), terms.make(:computed, "b"))
  expect terms.test(:equal, a, b) == terms.test(:equal, b, a)
  expect terms.test(:less, a, b) != terms.test(:less, b, a)
}

test "a test of a choice among constants is a test of what picked it" {
  var terms = new_terms()
  verbose = terms.ask("verbose", [])
  (low, high) = (terms.add(:whole(20)), terms.add(:whole(30)))
  level = terms.choose(verbose, low, high)
  expect terms.test(:less, level, high) == verbose
  expect terms.truth(level) == yes
}

test "a merged value doesn't depend on what led up to its test" {
  var terms = new_terms()
  (asked, test) = (terms.ask("go on", []), terms.ask("test", []))
  (a, b) = (terms.add(:text("a")), terms.add(:text("b")))
  first = Arm { condition: terms.logic.both(asked, test), value: a }
  second = Arm { condition: terms.logic.but_not(asked, test), value: b }
  expect terms.merge(first, second) == terms.choose(test, a, b)
}
