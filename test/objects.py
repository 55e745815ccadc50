#!/usr/bin/env python3
"""Compares the checker with Python itself, on what the script's own objects hold and call.

Each case defines a class, uses it, and removes a file on a different line for each thing that may
come of that. Every removal that happens has to be reported, unless something is unrecognized.
"""
import contextlib
import itertools
import random

from checker import check, lines_of, run

PRELUDE = """\
import collections, dataclasses, os, typing
DRY_RUN = True
"""

# Each has a flag that's False unless it's given.
CLASSES = [
    "class C:\n    flag = False\n    def __init__(self, *given):\n        if given: self.flag = given[0]",
    "class C:\n    def __init__(self, flag=False): self.flag = flag",
    "@dataclasses.dataclass\nclass C: flag: bool = False",
    "@dataclasses.dataclass(frozen=True)\nclass C: flag: bool = dataclasses.field(default=False)",
    "@dataclasses.dataclass\nclass C: flag: bool = dataclasses.field(default_factory=lambda: False)",
    "@dataclasses.dataclass(slots=True)\nclass C: flag: bool = False",
    "class C(typing.NamedTuple): flag: bool = False",
    "C = collections.namedtuple('C', 'flag')",
]
USES = ["it = C()", "it = C(False)", "C.flag = True", "it.flag = True", "setattr(C, 'flag', True)"]
PROBES = "if it.flag: os.remove('x')\nif not it.flag: os.remove('x')"


def cases():
    for definition, uses in itertools.product(CLASSES, itertools.permutations(USES, 2)):
        yield "\n".join([definition, *uses, PROBES])


def compare(case):
    """Returns how many removals happened, and how many others were ruled out."""
    source, removed = f"{PRELUDE}{case}\n", set()
    with contextlib.suppress(AttributeError, NameError, TypeError):  # These steps don't fit together.
        run(compile(source, "script", "exec"), [], random.Random(0), lambda frame: removed.add(frame.f_lineno))
    if not removed:
        return 0, 0
    report = check(source)
    missed = removed - lines_of(report.in_preview)
    assert report.unrecognized_in_preview or not missed, f"missed lines {missed}\n{source}"
    return len(removed), 0 if report.unrecognized_in_preview else source.count("os.remove") - len(report.in_preview)


if __name__ == "__main__":
    found, ruled_out = map(sum, zip(*map(compare, cases())))

    # A checker that listed every line, or recognized nothing, would pass everything above.
    print(f"{found} removals were all warned of, and {ruled_out} were ruled out")
    assert ruled_out > found / 4
