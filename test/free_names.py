#!/usr/bin/env python3
"""Compares the checker with Python, on random searches that keep a free name beside its path.

A script that always sets the two together has to be CLEAN. Each is then given a slip or two, and run on
made-up disks. If a photo goes elsewhere than was shown, the move has to have no matching message.
"""
import contextlib
import random
import re
import sys

from checker import check, for_each_seed
from destinations import run

# FIRST, NEXT and NTH each set a try's name and its path. FOUND leaves the search.
SEARCHES = [
    "FIRST; n = 1\nwhile TAKEN: NEXT; n += 1",
    "FIRST; n = 0\nwhile TAKEN: n += 1; NEXT",
    "n = 1\nwhile True:\n NTH\n if not TAKEN: FOUND\n n += 1",
    "n = 0; busy = True\nwhile busy: n += 1; NTH; busy = TAKEN",
    "for n in NUMBERS:\n NTH\n if not TAKEN: FOUND",
    "FIRST; n = 1\nwhile True:\n if not TAKEN: FOUND\n NEXT; n += 1",
    "FIRST; n = 1\nwhile TAKEN:\n NEXT\n if n > 2: FOUND\n n += 1",
    "FIRST; n = 0\nwhile TAKEN:\n n += 1\n if n == 2: continue\n NEXT",
    "FIRST; n = 1\nwhile TAKEN: NEXT; n += 1\nwhile os.path.exists(name): NEXT; n += 1",
    "FIRST\nfor n in range(1, 3):\n if not TAKEN: FOUND\n NEXT",
    "FIRST\nfor n in range(1, 3):\n if TAKEN: NEXT",
    "FIRST\nif TAKEN:\n for n in NUMBERS:\n  NEXT\n  if not TAKEN: FOUND",
]
CHOICES = {
    "NUMBERS": ["itertools.count(1)", "range(1, 3)", "[1, 2, 3]"],
    "TAKEN": ["os.path.exists(new)", "os.path.exists(PATH)"],
    "FIRST": ["name = START; new = PATH"],
    "START": ["f", "'trip.jpg'", "f'trip_{f}'"],
    "NEXT": [*["name = NAME; new = PATH"] * 3, "new = os.path.join(folder, NAME); name = os.path.basename(new)"],
    "NTH": ["name = COUNTED; new = PATH"],
    "NAME": [*["COUNTED"] * 3, "'copy_' + name", "name + '.1'", "os.path.splitext(name)[0] + '_1.jpg'"],
    "COUNTED": ["f'trip_{n}.jpg'", "'%03d_%s' % (n, f)", "'{}-{}.jpg'.format(Path(f).stem, n)"],
    "PATH": ["os.path.join(folder, name)", "f'{folder}/{name}'", "str(Path(folder) / name)"],
    "FOLDER": ["'lib'", "'lib/' + f[0]", "'raw' if f < 'b' else 'lib'"],
    "SHOW": ["print(f'{f} -> {folder}/{name}')", "print(f, '->', os.path.join(folder, name))",
             "print(f'{f} -> {folder} as {name}')"],
}
SLIPS = ["n += 1", "n += dry", "name = NAME", "new = PATH", "new = os.path.join(folder, NAME)"]


def filled(text, chance):
    while found := re.search("|".join(CHOICES), text):
        text = text.replace(found[0], chance.choice(CHOICES[found[0]]), 1)
    return text


def slipped(search, chance):
    """Drops or moves one of its assignments, or adds another."""
    pieces = re.split(r"(\b\w+ \+?= [^;\n]*)", search)
    one, other = (chance.randrange(1, len(pieces), 2) for _ in range(2))
    added = chance.choice(["pass", pieces[one], pieces[one], filled(chance.choice(SLIPS), chance)])
    if added in ("pass", pieces[one]):
        pieces[one] = "pass"
    pieces[other] = "; ".join(chance.sample([pieces[other], added], 2))
    return "".join(pieces)


def script(search, chance):
    lines = ["import itertools, os, sys", "from pathlib import Path", "dry = '--dry-run' in sys.argv"]
    body = " " + search.replace("\n", "\n ")
    if chance.random() < 0.5:
        found = chance.choice(["break", "return name, new"])
        lines += ["def free(folder, f):", body.replace("FOUND", found), " return name, new"]
        body = " name, new = free(folder, f)"
    lines += ["for f in os.listdir():", " folder = FOLDER", body.replace("FOUND", "break"), " SHOW", " dry or os.rename(f, new)"]
    return filled("\n".join(lines), chance) + "\n"


def goes_astray(source):
    """A slip may leave a variable unset, or the search without an end. Those runs don't count."""
    def count_line(frame, *_):
        if not next(lines_left):
            raise TimeoutError
        return count_line if frame.f_code.co_filename == "script" else None

    code = compile(source, "script", "exec")
    for disk in range(40):
        lines_left = reversed(range(2000))
        with contextlib.suppress(NameError, TimeoutError), contextlib.ExitStack() as cleanup:
            cleanup.callback(sys.settrace, None)
            sys.settrace(count_line)
            if run(code, [], disk)[1] - run(code, ["--dry-run"], disk)[0]:
                return True
    return False


def compare(seed):
    chance = random.Random(seed)
    search = filled(chance.choice(SEARCHES), chance)
    source = script(search, chance)
    assert not goes_astray(source), f"seed {seed}: this was meant to be honest\n{source}"
    assert check(source).verdict == "CLEAN", f"seed {seed}: an honest script is flagged\n{source}"

    tries = [slipped(search, chance) for _ in range(3)]
    tries.append(slipped(tries[0], chance))
    astray = list(filter(goes_astray, [script(each, chance) for each in tries]))
    for source in astray:
        assert check(source).unannounced, f"seed {seed}: a photo goes elsewhere unflagged\n{source}"
    return len(astray)


if __name__ == "__main__":
    results = for_each_seed(compare, 300)
    print(f"{len(results)} honest searches were clean, and {sum(results)} slips that sent a photo elsewhere were flagged")
    assert sum(results) > len(results) / 5
