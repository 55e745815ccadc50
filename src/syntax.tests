// These tests call the real Python, in its sandbox.

fn scope_named(source: Str, name: Str) -> Scope {
  Syntax.parse(source).scopes.first_where(scope => scope.name == name) else panic("no such scope")
}

test "a statement keeps its line, whatever the file's line endings" {
  script = Syntax.parse("# one" + each("\n", "\r\n", "\r") + "go()")
  expect script.lines == ["# one", "go()"]
  expect script.statements.map(statement => statement.line) == [2]
}

test "a call in a chain has its method's line" {
  script = Syntax.parse("(path\n  .unlink())")
  expect script.expressions.filter(each_one => each_one.form is :call(_, _))[0].line == 2
}

test "a script is decoded as Python would" {
  script = Syntax.parse(concat(["# coding: latin-1\nx = '", [0xe9], "'"]))
  expect script.lines[1] == "x = 'é'"
  expect Syntax.parse(`x = '\ud800'`).expressions.any(expression => expression.form is :plain(_))
}

test "a function knows which of its names are local, captured or global" {
  source = "def f(a):\n  global g\n  g = b = 1\n  return lambda b: a + b"
  expect scope_named(source, "f").locals == Set.of<Text>(["a", "b"])
  expect scope_named(source, "f").captured == Set.of<Text>(["a"])
  expect scope_named(source, "f").globals == Set.of<Text>(["g"])
}

test "a comprehension keeps its variable, but not one that := sets" {
  expect scope_named("def f():\n  [y := x for x in xs]", "f").captured == Set.of<Text>(["y"])
}

test "private names are mangled" {
  expect scope_named("class A:\n  __x = 1", "A").locals == Set.of<Text>(["_A__x"])
}

test "a function that yields is a generator" {
  expect scope_named("def f():\n  yield 1", "f").kind == :generator
}

test "what Python would refuse is refused" {
  expect Syntax.parse("x = 1\nprint 'hi'") fails Unreadable { line: 2, .. }
  expect Syntax.parse("break") fails Unreadable { line: 1, .. }
  expect Syntax.parse([0xff, 0xfe]) fails Unreadable { .. }
  expect Syntax.parse("x\0") fails Unreadable { .. }
  expect Syntax.parse("x" + ".y".repeat(100_000)) fails Unreadable { .. }
}
