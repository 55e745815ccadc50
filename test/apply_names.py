#!/usr/bin/env python3
"""Compares the checker with Python, on random scripts whose real run is turned on by an option with several names.

Each is run with every set of its flags. The preview has to list just the removals that happen with none of the
option's names, and the real run has to list all that happen with the name that the report is for.
"""
import contextlib
import io
import itertools
import random

from checker import check, for_each_seed, lines_of
from parsers import removals

NAMES = ["--apply", "-y", "--go"]
# How each name is stored, the default, what another option stores in the same place, and how the script tests for a name.
STORAGE = [
    ("action='store_true'", False, 2, "args.go is True"),
    ("action='store_false'", True, 2, "not args.go"),
    ("action='store_const', const='go'", "show", "list", "args.go == 'go'"),
]


def script(chance):
    own, default, other, is_on = chance.choice(STORAGE)
    names = chance.sample(NAMES, len(NAMES))
    cuts = [0, *sorted(chance.sample([1, 2], chance.randint(0, 2))), 3]
    options = [f"{str(names[start:end])[1:-1]}, dest='go', {own}" for start, end in itertools.pairwise(cuts)]
    options += [f"'--other', dest='go', action='store_const', const={other!r}, default={default!r}", "'-f', action='store_true'"]
    chance.shuffle(options)

    tests = [is_on, *[f"{name!r} in sys.argv" for name in NAMES]]
    others = ["args.f", "'-f' in sys.argv", f"args.go == {other!r}", *[f"not ({test})" for test in tests]]
    probes = chance.choices(tests * 5 + others, k=3)
    return "\n".join([
        "import argparse, os, sys", "parser = argparse.ArgumentParser()",
        *[f"parser.add_argument({option})" for option in options],
        "args = parser.parse_args(); print('delete a.jpg')", *[f"if {probe}: os.remove('a.jpg')" for probe in probes]])


def compare(seed):
    chance = random.Random(seed)
    source = script(chance)
    report = check(source, *chance.choice([[], ["--apply", chance.choice(NAMES)]]))
    code, flags = compile(source, "script", "exec"), [*NAMES, "--other", "-f"]
    previewed = set()
    for words in (words for size in range(len(flags) + 1) for words in itertools.combinations(flags, size)):
        # NOTES.md takes it that no later option undoes the checked one.
        with contextlib.redirect_stdout(io.StringIO()):
            removed = removals(code, sorted(words, key=NAMES.count), chance)
        if not set(words) & set(NAMES):
            previewed |= removed
        if report.switch in words:
            assert removed <= lines_of(report.in_real_run), f"seed {seed}, run with {words}: removed {removed}\n{source}"
    assert lines_of(report.in_preview) == previewed, f"seed {seed}: the preview removes on lines {previewed}\n{source}"
    assert report.verdict == ("NOT CLEAN" if previewed else "CLEAN"), f"seed {seed}: {report.verdict}\n{source}"
    return not previewed


if __name__ == "__main__":
    results = for_each_seed(compare, 300)
    print(f"{sum(results)} of {len(results)} scripts changed nothing without the option, and just those were clean")
    assert len(results) / 5 < sum(results) < len(results) * 4 / 5
