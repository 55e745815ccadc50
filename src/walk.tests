import ./syntax { Syntax }

// Each function calls the one before it `calls` times.
fn layered(depth: Int, calls: Int) -> Script {
  var source = "import os\nDRY_RUN = True\ndef f0(): os.remove('a')\n"
  for level in 1..=depth {
    source.add("def f{level}(): {"f{level - 1}(); ".repeat(calls)}\n")
  }

  Syntax.parse(source + "f{depth}()")
}

fn examine_with(script: Script, effort: Int) -> Findings {
  examine(script, switch.guess(script) else panic("it has DRY_RUN"), effort)
}

test "every chain of calls is followed" {
  expect examine_with(layered(5, 2), 100_000).preview.changes.size == 32
}

test "too many chains of calls are refused, and never partly followed" {
  expect examine_with(layered(40, 2), 100_000) fails TooInvolved {}
}

test "an expression that's too deep to follow is refused" {
  set_time_limit(120s)
  script = Syntax.parse("DRY_RUN = True\nif " + "x or ".repeat(5000) + "x: pass")
  expect examine_with(script, usual_effort) fails TooInvolved {}
}

test "calls that are deeper than Python allows are refused" {
  expect examine_with(layered(1100, 1), usual_effort) fails TooInvolved {}
}

test "a menu that calls itself from many places is followed" {
  menu =
    "def menu():\n" + "  if input(): menu()\n".repeat(15) + "  if not DRY_RUN: os.remove('a')\n"
  findings = examine_with(Syntax.parse("import os\nDRY_RUN = True\n{menu}menu()"), 1_000_000)
  expect findings.preview.changes.is_empty() and not findings.real.changes.is_empty()
}
