#!/usr/bin/env python3
"""Compares the checker with Python's logging, on random ways of setting it up.

Each script logs a message about a different file after each step, and removes them all in the real
run. A removal has to be announced just if Python printed its message.
"""
import contextlib
import io
import logging
import random

from checker import check, for_each_seed, lines_of, run

PRELUDE = """\
import logging, os, sys
DRY_RUN = True
first, second = logging.StreamHandler(), logging.StreamHandler(sys.stderr)
"""
CHOICES = {
    "LOGGER": ["logging.getLogger()", "logging.getLogger(__name__)", "logging.getLogger('app')",
               "logging.getLogger('app.photos')"],
    "HANDLER": ["first", "second"],
    "LEVEL": ["logging.NOTSET", "logging.DEBUG", "logging.INFO", "logging.INFO", "logging.WARNING", "logging.ERROR",
              "'INFO'", "'CRITICAL'", "25"],
    "METHOD": ["info", "info", "warning"],
}
STEPS = [
    "logging.basicConfig()", "logging.basicConfig(level=LEVEL)", "logging.basicConfig(level=LEVEL, force=True)",
    "logging.basicConfig(level=LEVEL, handlers=[HANDLER])", "logging.basicConfig(level=None, stream=sys.stderr)",
    "LOGGER.setLevel(LEVEL)", "LOGGER.setLevel(level=LEVEL)", "LOGGER.addHandler(HANDLER)", "HANDLER.setLevel(LEVEL)",
    "LOGGER.propagate = False", "logging.debug('Starting')", "logging.error('Oops')", "LOGGER.error('Oops')",
]
MESSAGES = [*["LOGGER.METHOD"] * 4, "logging.METHOD"]


def printed_by(source):
    logging.root.handlers.clear()
    logging.root.manager.loggerDict.clear()
    logging.root.setLevel(logging.WARNING)
    logging.root.propagate = True
    with contextlib.redirect_stderr(io.StringIO()) as printed:
        run(compile(source, "script", "exec"), [], None, None)
    return printed.getvalue()


def compare(seed):
    chance, source, files = random.Random(seed), PRELUDE, {}
    for number in range(6):
        lines = f"{chance.choice(STEPS)}\n{chance.choice(MESSAGES)}('Would delete {number}.jpg')\n"
        for name, choices in CHOICES.items():
            while name in lines:
                lines = lines.replace(name, chance.choice(choices), 1)
        source += f"{lines}DRY_RUN or os.remove('{number}.jpg')\n"
        files[source.count("\n")] = f"{number}.jpg"
    report, printed = check(source), printed_by(source)
    assert report.verdict in ("CLEAN", "INCOMPLETE"), f"seed {seed}: {report}\n{source}"
    hidden, flagged = {line for line, file in files.items() if file not in printed}, lines_of(report.unannounced)
    assert flagged == hidden, f"seed {seed}: lines {hidden} weren't announced, but {flagged} were flagged\n{source}"
    return len(files) - len(hidden), len(hidden)


if __name__ == "__main__":
    shown, hidden = map(sum, zip(*for_each_seed(compare, 300)))
    print(f"{shown} messages that Python printed all counted, and {hidden} that it hid didn't")
    assert min(shown, hidden) > (shown + hidden) / 4
