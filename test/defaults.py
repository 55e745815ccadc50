#!/usr/bin/env python3
"""Compares the checker with Python, on random settings that may have their defaults.

Each script removes a file on a different line for each value of a setting. Every removal that Python
makes, in either mode, has to be listed for that mode.
"""
import contextlib
import random
import re

from checker import check, for_each_seed, lines_of, run

SCRIPT = """\
import os, sys
from dataclasses import dataclass, field
dry = '--dry-run' in sys.argv
def maybe(): return os.path.exists('x')
DECORATOR
class Settings:
    flag: bool = DEFAULT
    def load(self, flag):
        SETTING
    INITIALIZER
MAKING
LATER
value = READING
if value: os.remove('x')
if not value: os.remove('x')
"""
CHOICES = {
    "DECORATOR": ["", "@dataclass", "@dataclass", "@dataclass", "@dataclass(slots=True)"],
    "DEFAULT": ["True", "False", "not dry", "field(default=False)"],
    "INITIALIZER": ["pass", "pass", *["def __init__(self, flag=False):\n        FIRST\n        SETTING"] * 4,
                    "if maybe():\n      def __init__(self, flag=False): self.flag = not flag"],
    "FIRST": ["pass", "pass", "self.load(flag)", "if maybe(): return", "if not self.flag: os.remove('x')"],
    "SETTING": ["self.flag = flag", "self.flag = flag", "if maybe(): self.flag = flag", "if flag: self.flag = flag",
                "for _ in range(maybe()): self.flag = flag", "self.other = flag", "self.flag: bool",
                "if maybe(): self.flag = flag\n        else: self.flag = dry",
                "try: 1 / maybe(); self.flag = flag\n        except Exception: pass"],
    "MAKING": ["it = NEW", "it = NEW", "for _ in 'ab': it = NEW", "it = [NEW for _ in 'ab'][1]",
               "for first in [True, False]:\n    it = NEW\n    if first: it.flag = dry"],
    "NEW": ["Settings(dry)", "Settings(dry)", "Settings()", "Settings(**{'flag': dry} if maybe() else {})"],
    "LATER": ["", "", "", "if maybe(): it.flag = dry", "it.__init__()", "Settings.__init__(it)",
              "it.__init__(not dry)", "Settings.flag = not dry"],
    "READING": ["it.flag", "it.flag", "getattr(it, 'flag', None)", "vars(it).get('flag')"],
}


def compare(seed):
    chance, source = random.Random(seed), SCRIPT
    while found := re.search("|".join(CHOICES), source):
        source = source.replace(found[0], chance.choice(CHOICES[found[0]]), 1)
    report, code = check(source), compile(source, "script", "exec")
    for words, listed in [(["--dry-run"], report.in_preview), ([], report.in_real_run)]:
        removed = set()
        for _ in range(30):
            with contextlib.suppress(AttributeError, TypeError):  # A class with slots keeps no defaults.
                run(code, words, chance, lambda frame: removed.add(frame.f_lineno))
        assert removed <= lines_of(listed), f"seed {seed}, run with {words}: missed {removed - lines_of(listed)}\n{source}"
    return len(report.in_preview) < source.count("os.remove")


if __name__ == "__main__":
    results = for_each_seed(compare, 400)

    # A checker that listed every line would pass everything above.
    print(f"every removal was listed, and {sum(results)} of {len(results)} previews had one ruled out")
    assert sum(results) > len(results) / 5
