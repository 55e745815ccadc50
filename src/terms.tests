fn new_terms() -> Terms { Terms(100_000) }

test "a comparison is the same either way round, unless it's an order" {
  var terms = new_terms()
  (a, b) = (terms.make(:computed, :python("a")), terms.make(:computed, :python("b")))
  expect terms.test(:equal, a, b) == terms.test(:equal, b, a)
  expect terms.test(:less, a, b) != terms.test(:less, b, a)
}

test "a test of a choice among constants is a test of what picked it" {
  var terms = new_terms()
  verbose = terms.ask(:python("verbose"), [])
  (low, high) = (terms.add(:whole(20)), terms.add(:whole(30)))
  level = terms.choose(verbose, low, high)
  expect terms.test(:less, level, high) == verbose
  expect terms.truth(level) == yes
}

test "a merged value doesn't depend on what led up to its test" {
  var terms = new_terms()
  (asked, test) = (terms.ask(:python("go on"), []), terms.ask(:python("test"), []))
  (a, b) = (terms.add(:text("a")), terms.add(:text("b")))
  first = Arm { condition: terms.logic.both(asked, test), value: a }
  second = Arm { condition: terms.logic.but_not(asked, test), value: b }
  expect terms.merge(first, second) == terms.choose(test, a, b)
}

fn Terms.filtered(edit self, list: Term, test: Str) -> Term {
  drawn = @draw(list, [])
  passes = @ask(:python(test), [drawn.item])
  condition = @logic.both(drawn.condition, passes)
  added = @row([drawn.item])
  @add(:gathered(Gathering { source: list, turns: drawn.turns, condition, added }))
}

test "an item of a filtered or sliced list is in the listing, and not the other way round" {
  var terms = new_terms()
  listing = terms.make(:computed, :python("listing"))
  part = each(terms.filtered(listing, "big"), terms.add(:subset(listing, listing, false)))
  (any, kept) = (terms.draw(listing, []), terms.draw(part, []))
  expect any.item == kept.item
  expect terms.implies(kept.condition, any.condition)
  expect not terms.implies(any.condition, kept.condition)

  has_items = terms.truth(part)
  expect terms.implies(kept.condition, has_items) and not terms.implies(any.condition, has_items)
}

test "a loop inside another over the same list has its own item" {
  var terms = new_terms()
  (listing, other) = (terms.make(:computed, :python("listing")), terms.add(:nothing))
  list = each(listing, terms.filtered(listing, "big"), terms.row([listing, other]))
  outer = terms.draw(list, [])
  expect terms.draw(list, outer.turns).item != outer.item
}

test "thirty conditional additions don't double a list thirty times" {
  var terms = new_terms()
  var list = terms.row([])
  for number in 0..30 {
    item = terms.add(:whole(number))
    (test, more) = (terms.ask(:python("test"), [item]), terms.row([item]))
    longer = Arm { condition: test, value: terms.joined(list, more) }
    list = terms.merge(longer, Arm { condition: terms.logic.negated(test), value: list })
  }

  item = terms.draw(list, []).item
  expect terms.arms(item).size == 30
}
