#!/usr/bin/env python3
"""Compares the checker with Python itself, on what the script's own objects hold and call.

Each case defines a class, uses it, and removes a file on a different line for each thing that may
come of that. Every removal that happens has to be reported, unless something is unrecognized.
"""
import contextlib
import itertools
import random

from checker import check, lines_of, run

PRELUDE = """\
import collections, dataclasses, os, typing
DRY_RUN = True
"""

# Each has a flag that's False unless it's given.
CLASSES = [
    "class C:\n    flag = False\n    def __init__(self, *given):\n        if given: self.flag = given[0]",
    "class C:\n    def __init__(self, flag=False): self.flag = flag",
    "@dataclasses.dataclass\nclass C: flag: bool = False",
    "@dataclasses.dataclass(frozen=True)\nclass C: flag: bool = dataclasses.field(default=False)",
    "@dataclasses.dataclass\nclass C: flag: bool = dataclasses.field(default_factory=lambda: False)",
    "@dataclasses.dataclass(slots=True)\nclass C: flag: bool = False",
    "class C(typing.NamedTuple): flag: bool = False",
    "C = collections.namedtuple('C', 'flag')",
]
FIELDS = ["'flag other'", "['other', 'flag']", "sorted(['other', 'flag'])", "reversed(('flag', 'other'))",
          "['flag', 'other'][::-1]", "{'other': 1, 'flag': 2}"]
USES = ["it = C()", "it = C(False)", "C.flag = True", "it.flag = True", "setattr(C, 'flag', True)"]
PROBES = "if it.flag: os.remove('x')\nif not it.flag: os.remove('x')"

# In these, M is the name of a method that removes a file, which the script never calls itself.
METHODS = ["__init__", "__iter__", "__len__", "__repr__", "keys"]
DEFINING = [
    "class C(Exception):\n    def M(*_): os.remove('x')",
    "class C(Exception):\n    @classmethod\n    def M(*_): os.remove('x')",
    "class C(Exception):\n    @staticmethod\n    def M(*_): os.remove('x')",
    "class B(Exception): pass\ndef C():\n    it = B()\n    it.M = lambda *_: os.remove('x')\n    return it",
]
HANDLING = ["raise X", "raise ValueError from X", "dict(X)", "{**X}", "{}.update(X)", "list(X)", "len(X)", "repr(X)"]


def cases():
    for definition, uses in itertools.product(CLASSES, itertools.permutations(USES, 2)):
        yield "\n".join([definition, *uses, PROBES])
    for fields in FIELDS:
        yield f"it = collections.namedtuple('C', {fields})(True, False)\n{PROBES}"
    for method, definition, use, subject in itertools.product(METHODS, DEFINING, HANDLING, ["C", "C()"]):
        yield f"{definition.replace('M', method)}\n{use.replace('X', subject)}"


def compare(case):
    """Returns how many removals happened, and how many others were ruled out."""
    source, removed = f"{PRELUDE}{case}\n", set()
    with contextlib.suppress(Exception):  # A case may raise one, or have steps that don't fit together.
        run(compile(source, "script", "exec"), [], random.Random(0), lambda frame: removed.add(frame.f_lineno))
    if not removed:
        return 0, 0
    report = check(source)
    missed = removed - lines_of(report.in_preview)
    assert report.unrecognized_in_preview or not missed, f"missed lines {missed}\n{source}"
    return len(removed), 0 if report.unrecognized_in_preview else source.count("os.remove") - len(report.in_preview)


if __name__ == "__main__":
    found, ruled_out = map(sum, zip(*map(compare, cases())))

    # A checker that listed every line, or recognized nothing, would pass everything above.
    print(f"{found} removals were all warned of, and {ruled_out} were ruled out")
    assert ruled_out > 20
