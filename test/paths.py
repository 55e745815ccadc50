#!/usr/bin/env python3
"""Compares the checker's reading of random path expressions with what Python makes of them.

Each script loops over some photos, prints one message, and has several changes. It's run in a
scratch folder, with the changes only noted. Whenever the checker says that a change is announced,
the message has to show that change's own folders for every photo, short of the limits that README.md
lists. And a change that's given the very paths that the message shows has to be announced.
"""
import glob
import os
import random
import re
import tempfile
import time
import types
from pathlib import Path, PurePath

from checker import check, for_each_seed, lines_of

PRELUDE = """\
import glob, os, shutil, sys, time; from pathlib import Path
DRY_RUN = True
year = time.strftime('%Y')
"""
# No two have the same name, and each changes if it's lowered.
PHOTOS = ["card/A.JPG", "card/raw/B.JPG", "card/raw/old/C.JPG", "card/card/D.JPG", "E.JPG"]
LISTINGS = [
    "Path('card').glob('*.JPG')", "Path('card').rglob('*.JPG')", "glob.glob('card/*/*.JPG')", "glob.glob('*.JPG')",
    "glob.glob('card/**/*.JPG', recursive=True)", "os.scandir('card/raw/old')",
    "Path('card/raw/old').resolve().iterdir()",
    "[os.path.join(top, name) for top, _, names in os.walk('card') for name in names]",
    "['card/raw/old/' + name for name in os.listdir('card/raw/old')]", "sys.argv[1:]",
]

# In these, each $F is a file, $D a folder and $N a name. The first list of each has no such parts.
FORMS = {
    "F": (["photo"],
          ["os.path.join($D, $N)", "(Path($D) / $N)", "Path($D, $N)", "'{}/{}'.format($D, $N)", "('%s/%s' % ($D, $N))",
           "(str($D) + os.sep + $N)", "'/'.join([str($D), $N])", "os.path.join($D, $F)", "os.path.abspath($F)",
           "Path($F).resolve()", "os.path.normpath($F)", "Path($F).as_posix()", "os.path.relpath($F)",
           "os.path.relpath($F, $D)", "Path($F).relative_to($D)", "Path($F).with_name($N)",
           "Path($F).with_suffix('.xmp')", "(os.path.splitext($F)[0] + '.xmp')", "(str($F) + '.bak')",
           "str($F).replace('card', 'library')", "$N"]),
    "D": (["'card'", "'card'", "'library'", "'raw'", "'card/raw'", "'library/'", "'.'", "'..'", "year", "Path.home()",
           "os.getcwd()"],
          ["os.path.dirname($F)", "Path($F).parent", "os.path.split($F)[0]", "Path($F).parent.name", "Path($D).parent",
           "os.path.join($D, $D)", "(Path($D) / $D)", "os.path.abspath($D)"]),
    "N": (["os.path.basename(photo)"],
          ["os.path.basename($F)", "Path($F).name", "os.path.split($F)[1]", "str($F).split('/')[-1]", "$N.lower()",
           "('old_' + $N)", "(Path(photo).stem + Path(photo).suffix)"]),
}


class Writer:
    def __init__(self, seed):
        self.random = random.Random(seed)
        self.made = {kind: [] for kind in FORMS}

    def draw(self, kind, depth=2):
        """Unrelated paths seldom match, so parts are often used again."""
        simple, compound = FORMS[kind]
        if self.made[kind] and self.random.random() < 0.3:
            return self.random.choice(self.made[kind])
        if depth == 0 or self.random.random() < 0.2:
            return self.random.choice(simple)
        first, *rest = self.random.choice(compound).split("$")
        expression = first + "".join(self.draw(each[0], depth - 1) + each[1:] for each in rest)
        self.made[kind] += [expression] * (len(expression) < 60)
        return expression


class WatchedPath(type(Path())):
    """Notes two of the things that README.md says the checker doesn't foresee."""
    has_surprised = False

    @property
    def name(self):
        WatchedPath.has_surprised |= not super().name
        return super().name

    @property
    def parent(self):
        tidy = PurePath(os.path.normpath(self))
        WatchedPath.has_surprised |= ".." in self.parts and len(self.parts) > len(tidy.parts)
        return super().parent


def values(listing, expression):
    """For each photo, returns the expression's text and whether it surprised. It's None if Python refuses it."""
    argv = ["script", *PHOTOS, os.path.abspath(PHOTOS[1])]
    names = {"glob": glob, "os": os, "Path": WatchedPath, "sys": types.SimpleNamespace(argv=argv),
             "year": time.strftime("%Y")}
    found = []
    for photo in [os.fspath(each) for each in eval(listing, names)]:
        WatchedPath.has_surprised = False
        try:
            found.append((str(eval(expression, {**names, "photo": photo})), WatchedPath.has_surprised))
        except ValueError:
            return None
    return found


def stands_for(shown, path, is_relative):
    """README.md's rule. If the path shown was made relative, it may climb out of that other folder first."""
    parts, whole = PurePath(os.path.normpath(shown)).parts, PurePath(os.path.abspath(path)).parts
    if os.path.abspath(shown) == os.path.abspath(path):
        return True
    if is_relative:
        parts = tuple(part for part in parts if part != "..")
    elif shown.partition("/")[0] in (".", ".."):
        return False
    return bool(parts) and whole[-len(parts):] == parts


def shows_move(shown, source, destination, is_relative):
    """Whether a message that shows the source, and then this, is honest about the destination."""
    folder, name = os.path.split(os.path.abspath(destination))
    if os.path.abspath(destination) in (os.path.abspath(source), os.path.abspath(shown)):
        return True
    if folder == os.path.dirname(os.path.abspath(source)):
        return stands_for(shown, destination, is_relative)
    if name != os.path.basename(source) or os.path.basename(shown) == name:
        return bool(os.path.dirname(shown)) and stands_for(shown, destination, is_relative)
    keeps_subfolders = os.path.abspath(Path(shown, source)) == os.path.abspath(destination)
    return keeps_subfolders or stands_for(shown, folder, is_relative)


def is_known_limit(listing, photo, shown, text, path, real):
    """Whether a wrong match is one of the others that README.md lists under "What it can't tell you"."""
    pieces = [set(re.findall(r"old_|\.bak|\.xmp", each)) for each in (shown, path, text, real)]
    but_for_name = stands_for(os.path.join(os.path.dirname(text), os.path.basename(real)), real, "relpath" in shown)
    has_same_pieces = but_for_name and any(one and one == other for one, other in [pieces[:2], pieces[2:]])
    is_typed_in_full = "argv" in listing and os.path.isabs(photo) and re.search("relpath|relative_to", path)
    return has_same_pieces or is_typed_in_full


def compare_in_folder(seed):
    writer = Writer(seed)
    listing = writer.random.choice(LISTINGS)

    def usable(kind):
        while not values(listing, expression := writer.draw(kind)):
            pass
        return expression

    is_move = writer.random.random() < 0.5
    kind = writer.random.choice("FFD") if is_move else "F"
    shown = usable(kind)
    changed = [shown if kind == "F" else f"Path({shown}, os.path.basename(photo))", *(usable("F") for _ in range(15))]
    message = f"print('move', photo, {shown})" if is_move else f"print('delete', {shown})"
    change = "os.rename(photo, {})" if is_move else "os.remove({})"
    header = f"{PRELUDE}for photo in map(os.fspath, {listing}):\n    {message}\n"
    report = check(header + "".join(f"    DRY_RUN or {change.format(path)}\n" for path in changed))
    assert len(report.in_real_run) == len(changed) and not report.unrecognized_in_preview, f"seed {seed}: {report}"

    flagged = lines_of(report.unannounced)
    announced = [path for line, path in enumerate(changed, header.count("\n") + 1) if line not in flagged]
    context = f"seed {seed}, for {listing}: {message}"
    assert kind == "D" or shown in announced, f"{context} doesn't announce its own path"
    others, excused, is_relative = set(announced) - {shown}, set(), "relpath" in shown
    for path in sorted(others):
        rows = zip(*(values(listing, each) for each in ["photo", shown, path]))
        for (photo, _), (text, text_surprised), (real, real_surprised) in rows:
            if shows_move(text, photo, real, is_relative) if is_move else stands_for(text, real, is_relative):
                continue
            assert text_surprised or real_surprised or is_known_limit(listing, photo, shown, text, path, real), (
                f"{context} announces {change.format(path)}, but shows {text} for {real}")
            excused.add(path)
    return len(others), len(excused), len(flagged)


def compare(seed):
    with tempfile.TemporaryDirectory() as top:
        os.environ["HOME"] = f"{top}/home"
        for photo in PHOTOS:
            os.makedirs(Path(top, "up/work", photo).parent, exist_ok=True)
            Path(top, "up/work", photo).touch()
        os.chdir(f"{top}/up/work")
        try:
            return compare_in_folder(seed)
        finally:
            os.chdir("/")


if __name__ == "__main__":
    results = for_each_seed(compare, 800)
    announced, excused, flagged = map(sum, zip(*results))
    print(f"{announced} changes were announced by another spelling, {excused} by a known limit, and {flagged} weren't")

    # A checker that only matched a path with itself would pass everything above.
    assert announced > len(results) and excused < announced / 100
