#!/usr/bin/env python3
"""Compares the checker with Python, on random scripts that make folders and move photos.

Each script is run in both modes, on several made-up disks. If the real run makes a folder that holds
none of the destinations that the preview showed, its line has to be flagged.
"""
import posixpath
import random
import re
import sys

from checker import check, for_each_seed, lines_of
from stand_in import run_script

PRELUDE = """\
import os, sys
from pathlib import Path
dry = '--dry-run' in sys.argv
files = os.listdir(); plan = []; last = files[0]
"""
CHOICES = {
    "FOLDER": ["'lib'", "'lib/raw'", "'out'", "os.path.join(FOLDER, PART)", "str(Path(FOLDER) / PART)",
               "(FOLDER + '/' + PART)", "(FOLDER + PART)", "('%s/%s' % (FOLDER, PART))", "(FOLDER if TEST else FOLDER)"],
    "PART": ["'raw'", "'jpg'", "PHOTO[0]", "PHOTO[0]", "PHOTO[1]", "(PART + '-' + PART)", "(PART if TEST else PART)"],
    "PHOTO": ["f", "f", "f", "last"],
    "TEST": ["os.path.isfile(PHOTO)", "not os.path.isfile(PHOTO)", "os.path.isdir(PHOTO)"],
    "MADE": ["d", "d", "SAME", "SAME", "FOLDER", "os.path.dirname(new)", "str(Path(MADE).parent)",
             "os.path.join(MADE, PART)", "(MADE if TEST else MADE)"],
    "STEP": [*["pass"] * 12, "last = f", "if TEST: continue", "if TEST: d = FOLDER", "d = os.path.join(d, PART)",
             "if TEST: new = os.path.join(MADE, f)",
             "for n in range(3):\n    if TEST: break\n    new = os.path.join(MADE, str(n) + f)"],
    "WHEN": ["", "", "", "", "if TEST: "],
}
SHOW, MAKE, MOVE = "print(f, '->', new)", "dry or os.makedirs(MADE)", "dry or os.rename(f, new)"


def script(chance):
    def filled(text):
        while found := re.search("|".join(CHOICES), text):
            options = CHOICES[found[0]]
            text = text.replace(found[0], chance.choice(options if len(text) < 150 else options[:1]), 1)
        return text

    folder = filled("FOLDER")
    lines = ["for f in files:", f"  d = {folder}; new = os.path.join(d, f)"]
    if chance.random() < 0.3:
        lines += ["  STEP", "  plan.append((f, d, new))", f"for f, {chance.choice('d_')}, new in plan:"]
    for act in chance.choice([[MAKE, f"{SHOW}; {MOVE}"], [f"{SHOW}; {MOVE}", MAKE], [f"{SHOW}; {MAKE}; {MOVE}"]]):
        lines += ["  STEP", f"  WHEN{act}"]

    # The folder is written out again, perhaps with a slip.
    slip = chance.choice([("", ""), ("f[", "last["), ("[0]", "[1]"), (" if ", " if not "), ("'-'", "''")])
    return PRELUDE + "".join(filled(line) + "\n" for line in lines + ["  STEP"]).replace("SAME", folder.replace(*slip, 1))


def run(code, words, seed):
    """Returns the destinations that were printed, and the folders that were made, with their lines."""
    chance = random.Random(seed)
    names = chance.sample(["a1", "a2", "b1", "c3"], chance.randint(1, 3))
    disk = {name: (chance.random() < 0.5, chance.random() < 0.5) for name in names}
    shown, made = [], []
    path = dict(isfile=lambda name: disk[name][0], isdir=lambda name: disk[name][1])
    run_script(code, words, path=path, on_print=lambda old, arrow, new: shown.append(new), listdir=lambda: names,
               rename=lambda old, new: None, makedirs=lambda folder: made.append((sys._getframe(1).f_lineno, folder)))
    return shown, made


def compare(seed):
    source = script(random.Random(seed))
    report, code, is_honest = check(source), compile(source, "script", "exec"), True
    flagged = lines_of(found for found in report.unannounced + report.left_out if "makedirs" in found.title)
    for disk in range(40):
        (shown, _), (_, made) = run(code, ["--dry-run"], disk), run(code, [], disk)
        for line, folder in made:
            if not any(posixpath.abspath(new).startswith(posixpath.abspath(folder) + "/") for new in shown):
                is_honest = False
                assert line in flagged, f"seed {seed}, disk {disk}: {folder} holds none of {shown}\n{source}"
    return not is_honest, is_honest, not flagged


if __name__ == "__main__":
    stray, honest, passed = map(sum, zip(*for_each_seed(compare, 300)))
    print(f"{stray} scripts made another folder and were all flagged, and {passed} of {honest} that didn't were passed")

    # Flagging every script would pass everything above.
    assert passed > honest * 0.8 and stray > honest / 10
