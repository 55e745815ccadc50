"""Runs the built program on a script and reads its report, for the tests that compare it with Python."""
import concurrent.futures
import itertools
import os
import re
import subprocess
import sys
import tempfile
from typing import NamedTuple

from stand_in import run_script


class Finding(NamedTuple):
    line: int
    title: str
    route: list  # a (line, note, code) for each line that leads to it, and for its own
    other_chains: int


class Report(NamedTuple):
    in_preview: list
    unrecognized_in_preview: list
    in_real_run: list
    unannounced: list
    left_out: list
    unrecognized_in_real_run: list
    verdict: str
    switch: str  # the name that it's for


def findings(section):
    found = []
    for line, title, rest in re.findall(r"^  line (\d+): (.*)((?:\n    .*)*)", section, re.M):
        rest = rest.partition("\n    It can happen without")[0]
        rows = re.findall(r"^ +(\d+)  ([^|\n]*?) *\| (.*)$", rest, re.M)
        others = re.search(r"also reached by (\d+)", rest)
        route = [(int(number), note, code) for number, note, code in rows]
        found.append(Finding(int(line), title, route, int(others[1]) if others else 0))
    return found


def check(source, *options):
    with tempfile.NamedTemporaryFile("w", suffix=".py") as file:
        file.write(source)
        file.flush()
        run = subprocess.run([os.environ["PROGRAM"], file.name, *options], capture_output=True, text=True)
    assert run.returncode in (0, 1), f"{run.stderr}\n{source[:5000]}"
    title, *sections, verdict = run.stdout.split("\n\n")
    if not sections[4].startswith("Real changes that the preview may leave out"):
        sections.insert(4, "")
    return Report(*map(findings, sections), verdict.partition(".")[0], re.search(r"run with\w* (\S+)", title)[1])


def lines_of(found):
    return {finding.line for finding in found}


def run(code, words, chance, on_removal):
    """Runs a script on a disk that answers at random.

    os.remove passes its caller's frame to on_removal. os.path.exists answers at random, and
    os.path.isdir is true once it's been asked often.
    """
    calls = itertools.count()
    path = dict(exists=lambda _: chance.random() < 0.5, isdir=lambda _: next(calls) > 40)
    run_script(code, words, path=path, environ={}, getenv=lambda _, default: default,
               remove=lambda _: on_removal(sys._getframe(1)))


def for_each_seed(test, usual_count):
    """Returns what the test gives for each seed. A count and a first seed on the command line choose others."""
    count, first = [*map(int, sys.argv[1:]), *[usual_count, 0][len(sys.argv) - 1:]]
    with concurrent.futures.ProcessPoolExecutor(4) as pool:
        return list(pool.map(test, range(first, first + count), chunksize=10))
