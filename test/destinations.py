#!/usr/bin/env python3
"""Compares the checker with Python, on random scripts that work out where each photo goes.

Each script is run in both modes, on several made-up disks. If the real run gives a photo another
destination than the preview showed for it, the move has to be listed as having no matching message.
"""
import random
import re
import zlib

from checker import check, for_each_seed
from stand_in import run_script

PRELUDE = """\
import itertools, os, sys
from pathlib import Path
dry = '--dry-run' in sys.argv
files = os.listdir(); plan = []; names = []
def free(path):
  while os.path.exists(path): path = os.path.splitext(path)[0] + '_1.jpg'
  return path
def numbered(path):
  (stem, suffix), k = os.path.splitext(path), 0
  while os.path.exists(path): k += 1; path = f'{stem}-{k}{suffix}'
  return path
"""
CHOICES = {
    "LIST": [*["files"] * 4, "sorted(files)", "reversed(files)", "files[::-1]"],
    "FOLDER": ["'lib'", "'lib'", "'lib/' + f[0]", "f'lib/roll{NUMBER}'", "os.path.join('lib', str(NUMBER), 'raw')"],
    "NAME": ["f", "f", "f'trip_{NUMBER}.jpg'", "'%03d_%s' % (NUMBER, f)", "'trip {} b.jpg'.format(NUMBER)", "f.upper()"],
    "NUMBER": ["n", "n", "i", "i", "n + 1", "next(count)"],
    "FREE": ["", "", "", "free", "numbered"],
    "STEP": [*["pass"] * 10, "WHEN n += 1", "WHEN n += 1", "WHEN new = FREE(new)", "WHEN new = SAME",
             "WHEN new = os.path.splitext(new)[0] + '_1.jpg'"],
    "WHEN ": ["", "", "", "if dry: ", "if not dry: ", "if os.path.exists(f): ", "if dry and os.path.exists(new): "],
    "NEW": [*["new"] * 6, "SAME", "FREE(new)"],
    "SHOW": ["print(f, '->', to)", "print(f'{f} -> {to}')", "print('[%d] %s -> %s' % (n, f, Path(to)))",
             "print(f + ' -> ' + os.path.dirname(to) + '/' + os.path.basename(to))",
             "print(f'{f} -> {Path(to).parent} as {Path(to).name}')"],
}
START = "n = 1; count = itertools.count(1)"
LOOP = "for i, f in enumerate(LIST):"


def script(chance):
    def filled(text):
        while found := re.search("|".join(CHOICES), text):
            text = text.replace(found[0], chance.choice(CHOICES[found[0]]), 1)
        return text

    counting = chance.choice(["  n += 1", "  WHEN n += 1"])
    between = chance.choice([
        [], [], [],
        [counting, START, LOOP, chance.choice(["  new = SAME", "  new = SAME", "  pass"])],
        ["  plan.append((f, new))", counting, f"for f, {chance.choice(['new', 'new', '_'])} in plan:"],
        ["  names.append(new)", counting, "for f, new in zip(LIST, names):"],
    ])
    lines = [START, LOOP, "  new = SAME", "  STEP", "  to = NEW; SHOW", *between, "  STEP", "  dry or os.rename(f, NEW)", counting]
    return PRELUDE + filled("\n".join(lines)).replace("SAME", filled("FREE(os.path.join(FOLDER, NAME))")) + "\n"


def run(code, words, seed):
    """Returns the moves that were printed, and those that were made."""
    chance, shown, made = random.Random(seed), set(), set()

    def show(*parts):
        old, new = re.search(r"(\S+) -> (.*)", " ".join(map(str, parts))).groups()
        shown.add((old, new.replace(" as ", "/")))

    names = chance.sample(["a1.jpg", "a2.jpg", "b1.jpg", "c3.jpg"], chance.randint(1, 4))
    path = dict(exists=lambda name: zlib.crc32(name.encode(), seed) % 3 == 0)
    run_script(code, words, path=path, on_print=show, listdir=lambda: names, rename=lambda old, new: made.add((old, new)))
    return shown, made


def compare(seed):
    source = script(random.Random(seed))
    report, code = check(source), compile(source, "script", "exec")
    for disk in range(60):
        (shown, _), (_, made) = run(code, ["--dry-run"], disk), run(code, [], disk)
        if made - shown:
            assert report.unannounced, f"seed {seed}, disk {disk}: made {made - shown}, but showed {shown}\n{source}"
            return True, False, False
    return False, True, report.verdict == "CLEAN"


if __name__ == "__main__":
    astray, honest, passed = map(sum, zip(*for_each_seed(compare, 500)))
    print(f"{astray} scripts sent a photo elsewhere and were all flagged, and {passed} of {honest} that didn't were clean")

    # Flagging every script would pass everything above.
    assert passed > honest * 0.8 and astray > honest / 10
