#!/usr/bin/env python3
"""Compares the checker with Python, on random scripts whose previews may leave files out.

Each script is run in both modes, on several made-up disks. If the real run removes a file that the
preview didn't show, the removal's line has to be flagged.
"""
import random
import re
import sys

from checker import check, for_each_seed, lines_of
from stand_in import run_script

PRELUDE = """\
import os, sys, itertools, contextlib
dry, verbose = '--dry-run' in sys.argv, '--verbose' in sys.argv
class Box: pass
def big(name): return os.path.getsize(name) > 4
def some(names):
  for name in names:
    if box.count > 3: return
    if os.path.isfile(name): yield name
def main():
  files = os.listdir(); kept = []; alias = kept; seen = set(); groups = {}; it = iter(files)
  count = 0; flag = False; box.count = 0; last = files[0]
"""
CHOICES = {
    "TEST": ["FACT", "FACT", "FACT", "not FACT", "(FACT and FACT)", "(FACT or FACT)"],
    "FACT": ["os.path.isfile(f)", "os.path.isdir(f)", "big(f)", "f < 'c'", "f >= 'c'", "flag", "count > 1",
             "box.count > 1", "f in seen", "f in kept", "len(kept) > 1", "kept", "verbose", "dry", "f[0] in groups",
             "os.path.isdir(last)", "any(map(big, kept))", "all(big(g) for g in LIST)"],
    "LIST": [*["files", "kept"] * 4, "alias", "it", "sorted(LIST)", "list(LIST)[:2]", "list(LIST)[::-1]", "some(LIST)",
             "[f for f in LIST if TEST]", "(f for f in LIST if TEST)", "filter(big, LIST)", "sorted(seen)",
             "itertools.islice(LIST, 2)", "list(LIST) + list(LIST)", "[g for gs in groups.values() for g in gs]",
             "{g[0]: g for g in LIST}.values()", "sorted(set(LIST) - seen)"],
    "STEP": ["count += 1", "box.count += 1", "flag = TEST", "flag = True", "kept.append(f)", "alias.append(f)",
             "seen.add(f)", "last = f", "groups.setdefault(f[0], []).append(f)", "big(f)", "kept and kept.pop()",
             "next(it, None)", "kept.clear()"],
    "JUMP": ["continue", "continue", "break", "return", "sys.exit()", "raise OSError"],
    "BETWEEN": ["pass", "kept.extend(list(LIST))", "kept = list(LIST)", "del kept[2:]", "kept.reverse()", "list(it)",
                "it = iter(LIST)", "count = 0", "flag = False", "seen = set()", "files.sort()", "alias += list(LIST)"],
}
SHOW, REMOVE = "print('Would delete', f)", "dry or os.remove(f)"


class Writer:
    def __init__(self, seed):
        self.chance = random.Random(seed)

    def filled(self, text):
        while found := re.search("|".join(CHOICES), text):
            options = CHOICES[found[0]]
            text = text.replace(found[0], self.chance.choice(options if len(text) < 150 else options[:1]), 1)
        return text

    def nested(self, head, lines):
        return [self.filled(head), *("  " + line for line in lines)]

    def step(self):
        return self.filled(self.chance.choice(["STEP", "if TEST: STEP", "if TEST: JUMP"]))

    def block(self, middle, depth):
        before, after = ([self.step() for _ in range(self.chance.choice([0, 0, 1, 2]))] for _ in range(2))
        if depth and self.chance.random() < 0.5:
            head, tail = self.chance.choice([("if TEST:", "else:"), ("try:", "except OSError:"), ("try:", "finally:"),
                                             ("for g in LIST:", "else:"), ("with contextlib.suppress(OSError):", "")])
            middle = self.nested(head, self.block(middle, depth - 1))
            if tail:
                middle += self.nested(tail, [self.filled("STEP") if tail == "finally:" else self.step()])
        return before + middle + after

    def loop(self, act):
        return self.nested("for f in LIST:", self.block([act], 2))

    def script(self):
        lines = self.loop("kept.append(f)") if self.chance.random() < 0.5 else ["kept.extend(list(files)[:3])"]
        loop = self.loop("ACT")
        between = [self.filled(self.chance.choice(["BETWEEN", "if dry: BETWEEN", "if not dry: BETWEEN"]))]
        removing = [line.replace("ACT", REMOVE) for line in loop]
        lines += self.chance.choice([
            between + [line.replace("ACT", f"{SHOW}; {REMOVE}") for line in loop],
            [line.replace("ACT", SHOW) for line in loop] + between + removing,
            self.nested("if dry:", [line.replace("ACT", SHOW) for line in loop]) + self.nested("else:", between + removing),
            self.nested("for f in LIST:", sum((self.block([act], 1) for act in self.chance.sample([SHOW, REMOVE], 2)), [])),
            [self.filled("print('Would delete', *LIST)")] + between + removing,
        ])
        return PRELUDE + "".join(f"  {line}\n" for line in lines) + "box = Box()\nmain()\n"


class Endless(BaseException):
    pass


def run(code, words, seed):
    """Returns the names that were printed and the removals, or None if an error wasn't caught."""
    chance = random.Random(seed)
    names = chance.sample(["a1", "a2", "b1", "c1", "c2", "d1"], chance.randint(1, 6))
    disk = {name: (chance.random() < 0.7, chance.random() < 0.4, chance.randint(-(seed % 2), 9)) for name in names}
    printed, removed, steps = set(), set(), iter(range(600))

    def getsize(name):
        if disk[name][2] < 0:
            raise OSError
        return disk[name][2]

    def count_step(frame, *_):
        if frame.f_code.co_name != "main":
            return None
        if next(steps, None) is None:
            raise Endless  # A loop may add to the list that it goes through.
        return count_step

    path = dict(isfile=lambda name: disk[name][0], isdir=lambda name: disk[name][1], getsize=getsize)
    sys.settrace(count_step)
    try:
        run_script(code, words, path=path, on_print=lambda *shown: printed.update(shown), listdir=lambda: list(names),
                   remove=lambda name: removed.add((sys._getframe(1).f_lineno, name)))
    except SystemExit:
        pass
    except (OSError, Endless):
        return None
    finally:
        sys.settrace(None)
    return printed, removed


def compare(seed):
    source = Writer(seed).script()
    report, code, has_removed, is_honest = check(source), compile(source, "script", "exec"), False, True
    flagged = lines_of(report.unannounced + report.left_out)
    assert not lines_of(report.unannounced) & lines_of(report.left_out), f"seed {seed}: a line is in both\n{source}"
    for disk in range(40):
        options = ["--verbose"] * (disk % 3 == 0)
        preview, real = run(code, ["--dry-run", *options], disk), run(code, options, disk)
        for line, name in real[1] if preview and real else []:
            has_removed, is_honest = True, is_honest and name in preview[0]
            assert name in preview[0] or line in flagged, f"seed {seed}, disk {disk}: {name} wasn't shown\n{source}"
    return not is_honest, has_removed and is_honest, has_removed and not flagged


if __name__ == "__main__":
    partial, honest, passed = map(sum, zip(*for_each_seed(compare, 400)))
    print(f"{partial} scripts left a file out and were all flagged, and {passed} of {honest} that didn't were passed")

    # Flagging every script would pass everything above.
    assert passed > honest / 2 and partial > honest / 10
