import ./syntax { Syntax }

test "a survey has all that an expression may be, and the lines that lead to a message" {
  script = Syntax.parse("DRY_RUN = True\nx = 1\nwhile input():\n  print(x)\n  x = 2")
  found = survey(script, switch.guess(script) else panic("it has DRY_RUN"), :preview)
  site = script.expressions.find_where(it => it.line == 4 and it.form is :variable("x"))
  spot = Spot { frame: top_frame, site: site else panic("it prints x") }
  expect found.atoms(spot) == [Atom.whole(1), :whole(2)]
  expect found.printing(0)
    == Printing { line: 4, route: [Waypoint { line: 3, reason: :undecided(true) }] }
}
