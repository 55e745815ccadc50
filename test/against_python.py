#!/usr/bin/env python3
"""Compares the checker with Python itself, on random scripts that pass the option around.

Each script is run many times in each mode, with a stand-in for os.remove that notes its line. Every
line that's noted has to be in the checker's report for that mode.

Pass a count and a first seed to try other scripts.
"""
import builtins
import contextlib
import itertools
import os
import random
import re
import subprocess
import sys
import types
import warnings

PRELUDE = """\
import argparse, contextlib, os
parser = argparse.ArgumentParser()
parser.add_argument('--dry-run', action='store_true')
args = parser.parse_args()
def maybe(): return os.path.exists('x')
g = args.dry_run
h = not g
later = []
table = {'k': g}
class Box:
    flag = False
    def __init__(self, flag=None):
        if flag is not None: self.flag = flag
    def get(self): return self.flag
    @property
    def opposite(self): return not self.flag
class Swallow(Box):
    def __enter__(self): return self
    def __exit__(self, *error): return self.flag
box = other = Box(g)
a = b = g
"""
FUNCTIONS = 3


class Writer:
    def __init__(self, seed):
        self.random = random.Random(seed)
        self.lines = PRELUDE.splitlines()

    def pick(self, *choices):
        return self.random.choice(choices)

    def value(self, depth=2):
        if depth == 0 or self.random.random() < 0.5:
            return self.pick("a", "a", "b", "g", "g", "h", "args.dry_run", "box.flag", "other.get()", "box.opposite",
                             "table['k']", "table.get('j')", "maybe()", "True", "False", "None", "0", "'x'")
        x, y, z = (self.value(depth - 1) for _ in range(3))
        return self.pick(f"(not {x})", f"(not {x})", f"({x} and {y})", f"({x} or {y})", f"({x} if {y} else {z})",
                         f"({x} == {y})", f"({x} is not None)", f"({x}, {y})[1]", f"bool({x})",
                         f"Box({x}).flag", f"(lambda q={x}: q)()", f"[q for q in ({x}, {y})][0]")

    def call(self):
        x, y = self.value(1), self.value(1)
        arguments = self.pick(x, f"{x}, {y}", f"b={x}, a={y}", f"*({x}, {y})", f"{x}, **{{'b': {y}}}")
        return f"f{self.random.randrange(FUNCTIONS)}({arguments})"

    def simple(self, jumps):
        x, y = self.value(), self.value()
        return self.pick(
            "os.remove('x')", f"{x} or os.remove('x')", f"if {x}: os.remove('x')", f"if not {x}: os.remove('x')",
            f"{self.pick('a', 'b', 'g', 'h')} = {x}", f"a, b = {x}, {y}",
            f"{self.pick('box.flag', 'other.flag', 'Box.flag', 'args.dry_run', 'table[0]')} = {x}",
            self.pick(f"other = Box({x})", "box, other = other, box", f"table.update(j={x})"),
            self.call(), f"b = {self.call()}", f"if {x}: {self.pick(*jumps)}", f"if {x}: {self.pick(*jumps)}",
            self.pick(f"later.append(lambda: {x} and os.remove('x'))", "if later: later.pop()()",
                      f"later.append(lambda it=({x} and os.remove('x') for _ in 'ab'): next(it, 0))"))

    def block(self, indent, jumps, depth, size=3):
        def add(text):
            self.lines.append("    " * indent + text)

        def nested(heading, more=()):
            add(heading)
            self.block(indent + 1, [*jumps, *more], depth - 1)

        for _ in range(self.random.randint(1, size)):
            match self.random.randrange(16) if depth else None:
                case 0 | 1:
                    nested(f"if {self.value()}:")
                    nested("else:")
                case 2:
                    nested(self.pick("while maybe():", "for _ in range(2):"), ["break", "continue"])
                    nested("else:")
                case 3:
                    nested("try:")
                    nested(self.pick("except ValueError:", "finally:"))
                case 4:
                    nested(self.pick("with contextlib.suppress(ValueError):", f"with Swallow({self.value()}):"))
                case _:
                    add(self.simple(jumps))

    def script(self):
        for number in range(FUNCTIONS):
            self.lines += [f"def f{number}(a, b={self.value(0)}):", "    global g, h, box, other",
                           "    if os.path.isdir('x'): return a  # This ends any recursion."]
            self.block(1, ["return", "return a", "return not b", "raise ValueError"], 2)
        self.block(0, ["raise ValueError"], 2, size=6)
        return "\n".join(self.lines) + "\n"


def lines_that_remove(source, words, chance):
    """Runs the script with a stand-in for the os module, so it can't touch a real file."""
    removed, code = set(), compile(source, "script", "exec")
    for _ in range(25):
        calls = itertools.count()
        path = types.SimpleNamespace(exists=lambda _: chance.random() < 0.5, isdir=lambda _: next(calls) > 40)
        fake = types.SimpleNamespace(path=path, remove=lambda _: removed.add(sys._getframe(1).f_lineno))
        names = {**vars(builtins), "__import__": lambda name, *_: fake if name == "os" else __import__(name)}
        sys.argv = ["script", *words]
        with contextlib.suppress(ValueError):
            exec(code, {"__name__": "__main__", "__builtins__": names})
    return removed


def main(count=150, first_seed=0):
    warnings.simplefilter("ignore")
    found = ruled_out = 0
    for seed in range(first_seed, first_seed + count):
        source = Writer(seed).script()
        with open("script.py", "w") as file:
            file.write(source)
        run = subprocess.run([os.environ["PROGRAM"], "script.py"], capture_output=True, text=True)
        assert run.returncode in (0, 1), f"seed {seed}: {run.stderr}"
        _, preview, _, real, *_ = run.stdout.split("\n\n")
        listed = [{int(line) for line in re.findall(r"line (\d+): os.remove", part)} for part in (preview, real)]
        for words, lines in zip([["--dry-run"], []], listed):
            removed = lines_that_remove(source, words, random.Random(seed))
            assert removed <= lines, f"seed {seed}, run with {words}: missed lines {removed - lines}\n{source}"
            found += len(removed)
        for line, code in re.findall(r"^ +(\d+)  [^|\n]*\| (.*)$", run.stdout, re.M):
            assert source.splitlines()[int(line) - 1].strip() == code, f"seed {seed}: line {line} is misquoted"
        for name, code in re.findall(r"^ +\d+  calls (f\d) *\| (.*)$", run.stdout, re.M):
            assert f"{name}(" in code, f"seed {seed}: {code} doesn't call {name}"
        ruled_out += len(listed[1] - listed[0])

    # A checker that listed every line in both modes would pass everything above.
    print(f"{found} removals were all reported, and {ruled_out} were ruled out of a preview")
    assert found > count and ruled_out > count // 5


main(*map(int, sys.argv[1:]))
