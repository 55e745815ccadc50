#!/usr/bin/env python3
"""Compares the checker with Python itself, on random scripts that pass the option around.

Each script is run many times in each mode, with a stand-in for os.remove that notes its line. Every
line that's noted has to be in the checker's report for that mode, and so it has if the call is one
that the checker doesn't recognize.

Pass a count and a first seed to try other scripts.
"""
import contextlib
import random
import warnings

from checker import check, for_each_seed, lines_of, run

PRELUDE = """\
import argparse, contextlib, os
parser = argparse.ArgumentParser()
parser.add_argument('--dry-run', action='store_true')
args = parser.parse_args()
def maybe(): return os.path.exists('x')
g = args.dry_run
h = not g
later = []
table = {'k': g}
class Box:
    flag = False
    def __init__(self, flag=None):
        if flag is not None: self.flag = flag
    def get(self): return self.flag
    @property
    def opposite(self): return not self.flag
class Swallow(Box):
    def __enter__(self): return self
    def __exit__(self, *error): return self.flag
box = other = Box(g)
a = b = g
"""
FUNCTIONS = 3


class Writer:
    def __init__(self, seed):
        self.random = random.Random(seed)
        self.lines = PRELUDE.splitlines()

    def pick(self, *choices):
        return self.random.choice(choices)

    def value(self, depth=2):
        if depth == 0 or self.random.random() < 0.5:
            return self.pick("a", "a", "b", "g", "g", "h", "args.dry_run", "box.flag", "other.get()", "box.opposite",
                             "table['k']", "table.get('j')", "maybe()", "True", "False", "None", "0", "'x'")
        x, y, z = (self.value(depth - 1) for _ in range(3))
        return self.pick(f"(not {x})", f"(not {x})", f"({x} and {y})", f"({x} or {y})", f"({x} if {y} else {z})",
                         f"({x} == {y})", f"({x} is not None)", f"({x}, {y})[1]", f"bool({x})",
                         f"Box({x}).flag", f"(lambda q={x}: q)()", f"[q for q in ({x}, {y})][0]")

    def call(self):
        x, y = self.value(1), self.value(1)
        arguments = self.pick(x, f"{x}, {y}", f"b={x}, a={y}", f"*({x}, {y})", f"{x}, **{{'b': {y}}}")
        return f"f{self.random.randrange(FUNCTIONS)}({arguments})"

    def simple(self, jumps):
        x, y = self.value(), self.value()
        return self.pick(
            "os.remove('x')", f"{x} or os.remove('x')", f"if {x}: os.remove('x')", f"if not {x}: os.remove('x')",
            f"{self.pick('a', 'b', 'g', 'h')} = {x}", f"a, b = {x}, {y}",
            f"{self.pick('box.flag', 'other.flag', 'Box.flag', 'args.dry_run', 'table[0]')} = {x}",
            self.pick(f"other = Box({x})", "box, other = other, box", f"table.update(j={x})"),
            self.call(), f"b = {self.call()}", f"if {x}: {self.pick(*jumps)}", f"if {x}: {self.pick(*jumps)}",
            self.pick(f"later.append(lambda: {x} and os.remove('x'))", "if later: later.pop()()",
                      f"later.append(lambda it=({x} and os.remove('x') for _ in 'ab'): next(it, 0))"))

    def block(self, indent, jumps, depth, size=3):
        def add(text):
            self.lines.append("    " * indent + text)

        def nested(heading, more=()):
            add(heading)
            self.block(indent + 1, [*jumps, *more], depth - 1)

        for _ in range(self.random.randint(1, size)):
            match self.random.randrange(16) if depth else None:
                case 0 | 1:
                    nested(f"if {self.value()}:")
                    nested("else:")
                case 2:
                    nested(self.pick("while maybe():", "for _ in range(2):"), ["break", "continue"])
                    nested("else:")
                case 3:
                    nested("try:")
                    nested(self.pick("except ValueError:", "finally:"))
                case 4:
                    nested(self.pick("with contextlib.suppress(ValueError):", f"with Swallow({self.value()}):"))
                case _:
                    add(self.simple(jumps))

    def script(self):
        for number in range(FUNCTIONS):
            self.lines += [f"def f{number}(a, b={self.value(0)}):", "    global g, h, box, other",
                           "    if os.path.isdir('x'): return a  # This ends any recursion."]
            self.block(1, ["return", "return a", "return not b", "raise ValueError"], 2)
        self.block(0, ["raise ValueError"], 2, size=6)
        return "\n".join(self.lines) + "\n"


def lines_that_remove(source, words, chance):
    removed, code = set(), compile(source, "script", "exec")
    for _ in range(25):
        with contextlib.suppress(ValueError):
            run(code, words, chance, lambda frame: removed.add(frame.f_lineno))
    return removed


def compare(seed):
    warnings.simplefilter("ignore")
    source, found = Writer(seed).script(), 0
    report, doubts = check(source), check(source.replace("os.remove", "os.system"))
    listed = [lines_of(report.in_preview), lines_of(report.in_real_run)]
    unrecognized = [lines_of(doubts.unrecognized_in_preview),
                    lines_of(doubts.unrecognized_in_preview + doubts.unrecognized_in_real_run)]
    for words, lines, unknown in zip([["--dry-run"], []], listed, unrecognized):
        removed = lines_that_remove(source, words, random.Random(seed))
        assert removed <= lines, f"seed {seed}, run with {words}: missed lines {removed - lines}\n{source}"
        assert removed <= unknown, f"seed {seed}, run with {words}: missed calls on {removed - unknown}\n{source}"
        found += len(removed)
    changes = report.in_preview + report.unannounced
    for warning in changes + report.unrecognized_in_preview + report.unrecognized_in_real_run:
        for line, note, code in warning.route:
            assert source.splitlines()[line - 1].strip() == code, f"seed {seed}: line {line} is misquoted"
            if note.startswith("calls f"):
                assert note.removeprefix("calls ") + "(" in code, f"seed {seed}: {code} isn't one that {note}"
    return found, len(listed[1] - listed[0])


def compare_constants():
    """Tries every condition on two constants, which are what the checker can decide."""
    constants = ["None", "True", "False", "0", "1", "2", "1.0", "''", "'a'", "'b'", "()", "[]", "print", "maybe", "box"]
    tests = [f"({left} {operator} {right})" for left in constants for right in constants
             for operator in ["==", "!=", "is", "is not", "and", "or"]]
    source = PRELUDE + "".join(f"value = {test}\nif value: os.remove('x')\nelse: os.remove('x')\n" for test in tests)
    removed, listed = set(), lines_of(check(source).in_preview)
    run(compile(source, "script", "exec"), ["--dry-run"], random.Random(0), lambda frame: removed.add(frame.f_lineno))
    lines = source.splitlines()
    assert removed <= listed, [lines[line - 3:line] for line in removed - listed]
    assert len(removed) == len(tests) and len(listed) < 1.8 * len(tests)


if __name__ == "__main__":
    warnings.simplefilter("ignore")
    compare_constants()
    results = for_each_seed(compare, 150)
    found, ruled_out = map(sum, zip(*results))

    # A checker that listed every line in both modes would pass everything above.
    print(f"{found} removals were all reported, and {ruled_out} were ruled out of a preview")
    assert found > len(results) and ruled_out > len(results) // 5
