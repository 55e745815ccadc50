#!/usr/bin/env python3
"""Compares the names that the checker takes to be the same with what Python makes of them.

Each name is shown in a message, and then every name is removed. A removal may be announced only if
Python gives it the very name that was shown, short of padding that only lines a message up.
"""
import itertools
import os
import string
import sys

from checker import check, lines_of

PRELUDE = """\
import os, string, sys
DRY_RUN = True
n, width = len(sys.argv), len(sys.argv) * 4
word = sys.argv[0].lower()
"""

# Python gives the same text for the names in each group.
GROUPS = [
    ["str(n)", "f'{n}'", "f'{n:d}'", "'%d' % n", "'%s' % n", "'{}'.format(n)", "format(n)"],
    ["f'{n:03d}'", "f'{n:03}'", "'%03d' % n", "'{:03d}'.format(n)", "format(n, '03d')"],
    ["f'{n:04d}'"], ["f'{n:0>5}'"], ["f'{n:0{width}d}'"], ["f'{n:x}'", "'%x' % n"], ["f'{n:.1f}'", "'%.1f' % n"],
    ["f'{n:+}'"], ["'%.6d' % n"], ["str(n).zfill(7)"], ["str(n).rjust(8, '0')"], ["str(n).ljust(8, '0')"],
    ["str(n).center(8, 'x')"], ["word", "f'{word:s}'"], ["f'{word:.3}'", "'%.3s' % word"],
    ["f'{next(enumerate(word))[0]}'", "f'{next(enumerate(word, 0))[0]}'"],
    ["f'{next(enumerate(word, 1))[0]}'", "f'{next(enumerate(word, start=1))[0]}'"],
    ["f'{os.name}{n}'"], ["f'{sys.platform}{n}'"], ["f'{string.digits}{n}'"], ["f'{os.pardir}/{n}'", "f'../{n}'"],
    ["answer"], ["other_answer"],
]
PADDED = ["f'{word:<30}'", "f'{word:.<30}'", "f'{word:{width}}'", "f'{word:>{width}s}'", "'%-30s' % word",
          "'{:^30}'.format(word)", "word.ljust(30)", "word.ljust(30, '.')"]
NAMES = list(itertools.chain(*GROUPS))


def announced_by(shown):
    header = f"{PRELUDE}answer = input()\nother_answer = input()\nprint('Would delete', {shown})\n"
    report = check(header + "".join(f"DRY_RUN or os.remove({name})\n" for name in NAMES))
    assert len(report.in_real_run) == len(NAMES) and not report.unrecognized_in_preview, report
    flagged = lines_of(report.unannounced)
    return [name for line, name in enumerate(NAMES, header.count("\n") + 1) if line not in flagged]


if __name__ == "__main__":
    values = {"os": os, "string": string, "sys": sys, "n": 11, "width": 9, "word": "photo", "answer": "yes",
              "other_answer": "no"}
    for shown in NAMES + PADDED:
        text = eval(shown, values).strip(" ." if shown in PADDED else "")
        # A bare name stands for a file in any folder.
        same = [name for name in NAMES if text in (eval(name, values), os.path.basename(eval(name, values)))]
        assert announced_by(shown) == same, f"{shown} announces {announced_by(shown)}, and not just {same}"
    print(f"{len(NAMES)} names each matched just those that Python makes the same")
