# Reviews

## 2027-01-08, of 9ce49a7
I checked about 100 small scripts, ran each with Python in both modes in a scratch folder, and compared the
verdict with what was printed and changed. They tried new folders, counters, stale variables, free names,
ways of losing the switch, and the limits that README.md names. None that changed a file under `--dry-run`
was called harmless. 168 modules of Python's own library, each with a switch added, gave no panic, though
8 reached the limit on steps, after 23 to 80 s. Empty, cut-short, linked and Latin-1 files, a BOM and CR
line ends were all handled.

In the scripts below, card/ has a.jpg from 2020 and b.jpg from 2021, and library/ exists. Each begins:

```python
import argparse, os, shutil, sys, time
from pathlib import Path
parser = argparse.ArgumentParser()
parser.add_argument("-n", "--dry-run", action="store_true")
dry = parser.parse_args().dry_run
photos = sorted(Path("card").glob("*.jpg"))
```

### Bugs, worst first
**1. A destination that's left over from the preview's loop passes, and photos are lost.**

```python
for photo in photos:
    new = Path("library") / photo.name
    print(f"{photo} -> {new}")
if not dry:
    for photo in photos:
        photo.rename(new)
```

The preview shows `card/a.jpg -> library/a.jpg`. The real run moves every photo onto library/b.jpg, so only
the last survives. It should be INCOMPLETE, since that move is never shown. The program says CLEAN.

So it does for a folder that's left over. Here a.jpg is shown going to library/2020, and goes to
library/2021, against rule 8 of NOTES.md:

```python
for photo in photos:
    folder = Path("library") / time.strftime("%Y", time.localtime(photo.stat().st_mtime))
    print(f"{photo} -> {folder / photo.name}")
if not dry:
    for photo in photos:
        folder.mkdir(exist_ok=True)
        shutil.move(photo, folder / photo.name)
```

**2. A free name that only the preview uses passes, and a photo is overwritten.**

```python
def unique(path):
    while path.exists():
        path = path.with_name(f"{path.stem}_1{path.suffix}")
    return path
for photo in photos:
    new = Path("library") / photo.name
    print(f"{photo} -> {unique(new)}")
    if not dry:
        photo.rename(new)
```

With another library/a.jpg already there, the preview shows `card/a.jpg -> library/a_1.jpg`, and the real
run overwrites library/a.jpg. It should be INCOMPLETE, since no message has that destination. The program
says CLEAN. It also does if the name is changed under `if dry and ...:`, or by an argument that only the
preview gives to a helper.

**3. A counter that differs between the runs passes, and photos are lost.**

```python
n = 1
for photo in photos:
    new = f"card/trip_{n}.jpg"
    if dry:
        print(f"{photo} -> {new}")
        n += 1
    else:
        photo.rename(new)
```

The preview shows trip_1.jpg and trip_2.jpg. The real run renames both photos to trip_1.jpg. It should be
INCOMPLETE, since b.jpg's real name is never shown for it. The program says CLEAN. It also does when `n += 1`
is only in the real run, or is between the message and the rename, when each calls `next(counter)`, and when
the runs `enumerate` the list in opposite orders. With the counter in a folder's name it breaks rules 8 and
14. This is CLEAN, though library/roll2 is made and filled, and only library/roll1 is ever shown:

```python
n = 1
for photo in photos:
    folder = Path(f"library/roll{n}")
    print(f"{photo} -> {folder / photo.name}")
    if not dry:
        folder.mkdir()
        photo.rename(folder / photo.name)
        n += 1
```

**4. A preview that's silenced through the environment passes.**

```python
if dry:
    os.environ["DRY_RUN"] = "1"
for photo in photos:
    if os.getenv("DRY_RUN"):
        continue
    print("delete", photo)
    if not dry:
        photo.unlink()
```

The preview prints nothing, and the real run deletes both photos. It should be INCOMPLETE, by rule 12. The
program says CLEAN.

**5. The option's short name can delete files, in a script that's called clean.**

```python
for photo in photos:
    print("delete", photo)
    if "--dry-run" not in sys.argv:
        photo.unlink()
```

The script declares `-n` as the same option, and with `-n` it deletes the photos. It shouldn't be clean, by
rule 1. The program says CLEAN. Its first line does say "with --dry-run", and `--preview -n` gives NOT CLEAN,
but nothing tells a user that one option's two names need separate checks.

**6. A `~` that's never expanded is taken for the home folder.**

```python
for photo in photos:
    new = Path("~/Pictures") / photo.name
    print(f"{photo} -> {new.expanduser()}")
    if not dry:
        new.parent.mkdir(parents=True, exist_ok=True)
        photo.rename(new)
```

The preview shows the home folder's Pictures. The real run makes a folder named `~` in the working folder,
and moves the photos into that. It should be INCOMPLETE, by rules 7 and 8. The program says CLEAN. With
`photo.rename(new.expanduser())`, the photos go where they're shown, and the stray `./~/Pictures` is covered
by the move's message, against rule 14. So is the stray folder of `os.makedirs(shlex.quote("My Photos"))`.

**7. A `copytree` that moves passes for a copy.**

```python
print("copy card -> backup/card")
if not dry:
    shutil.copytree("card", "backup/card", False, None, shutil.move)
```

The real run empties card/. The move should be listed and flagged, by rule 4, and the script is INCOMPLETE
when it's written `copy_function=shutil.move`. The program lists just a copy, and says CLEAN.

**8. The destination's own folder is flagged if it's written `.parents[0]`.**

```python
for photo in photos:
    new = Path("library/2020") / photo.name
    print(f"{photo} -> {new}")
    if not dry:
        new.parents[0].mkdir(exist_ok=True)
        photo.rename(new)
```

It should be CLEAN, since the script settles that it's the file's folder, and it's none of README.md's
exceptions. The program says INCOMPLETE. This one errs on the safe side.

### For the owner to decide
README.md or NOTES.md allows each of these. I tried each, and got CLEAN for a script that could hurt a user.

- **A move into a folder that isn't there.** `shutil.move(photo, "library/2020")` with no `makedirs` is
  announced by `card/a.jpg -> library/2020/a.jpg`. Each photo overwrites one file, named 2020.
- **A verb of writing covers every file in its message** (rule 9). "Would write card/a.txt for card/a.jpg"
  announces overwriting the photo. So does "Would save a small version of card/a.jpg to library/a.jpg".
- **Two files of one listing.** `print(f"delete {f} (duplicate of {seen[h]})")` announces
  `os.remove(seen[h])`, which deletes the one that was to be kept.
- **The disk is taken to be the same in both runs.** A script moves photos to backup/, and then lists and
  deletes backup/*.jpg. The preview shows only the moves, and the real run deletes the photos.
- **A choice is taken to be right.** `print("delete" if small else "keep", photo)` announces deleting those
  that aren't small. Two folders that are picked the opposite way round pass too.
- **Words are read without their sense.** "Will not delete card/a.jpg" announces deleting it, and "Would
  delete card/a.jpg, card/b.jpg is kept" announces deleting b.jpg. "Would copy card/a.jpg to library/a.jpg
  (use --move to move)" announces a move. "Would delete a.jpg from rejects" announces deleting card/a.jpg.
- **A message that shows no file.** A log whose format is just `%(levelname)s`, a printed generator, and
  `log.info("delete %d", path)`, which fails, all count.
- **A name's pieces in another order.** library/2020-7 announces making library/7-2020 and moving there.
- **`os.makedirs(new)` before `shutil.move(photo, new)`**, the second open question in NOTES.md.
  `card/a.jpg -> library/trip_a.jpg` is shown, and the photo ends up as library/trip_a.jpg/a.jpg.

Neither file mentions that `os.renames` also removes the source's emptied folders. That isn't listed as a
change, and needs no message.

## 2027-01-08, of debb5f9 (a second review of the same code)
I checked about 170 more scripts, and ran the suspect ones that were called CLEAN with Python in both modes.
They tried what the first review didn't: classes, files that reach a change through containers and
callbacks, `os.chdir`, thread pools, standard input, sets, loggers, and honest messages with unusual
punctuation. A folder, a pipe, a full output device and odd switches were all handled. The first review's
bugs aren't repeated here.

The scripts begin as above. card/ has a.jpg and b.jpg, library/ has k.jpg, and list.txt has the lines
`card/a.jpg` and `card/b.jpg`.

### Bugs, worst first
**9. A preview that deletes photos is called harmless, if a dataclass has its own `__init__`.**

```python
from dataclasses import dataclass
@dataclass
class Settings:
    dry_run: bool = False
    def __init__(self, dry_run):
        if Path("settings.json").exists():
            self.dry_run = dry_run
settings = Settings(dry)
for photo in photos:
    print("delete", photo)
    if not settings.dry_run:
        photo.unlink()
```

With no settings.json, `--dry-run` deletes both photos. It should be NOT CLEAN, by rule 1, and it is without
`@dataclass`. The program says CLEAN. Rules 2 to 4 break in the same way. Here both runs delete card/, and
the report lists no change in either. It's CLEAN with an `os.system` in the last line too:

```python
from dataclasses import dataclass
@dataclass
class Settings:
    tidy: bool = True
    def __init__(self):
        if Path("card/KEEP").exists():
            self.tidy = False
if Settings().tidy:
    shutil.rmtree("card")
```

**10. So is one whose dataclass goes back to its defaults.**

```python
from dataclasses import dataclass
@dataclass
class Settings:
    dry_run: bool = False
    def reset(self):
        self.__init__()
settings = Settings(dry)
settings.reset()
for photo in photos:
    print("delete", photo)
    if not settings.dry_run:
        photo.unlink()
```

`--dry-run` deletes both photos. It should be NOT CLEAN, by rule 1. The program says CLEAN.

**11. The two runs can work in different folders, and the library is deleted unannounced.**

```python
if dry:
    os.chdir("card")
for photo in Path(".").rglob("*.jpg"):
    print("delete", photo)
    if not dry:
        photo.unlink()
```

The preview shows a.jpg and b.jpg. The real run also deletes library/k.jpg. It should be INCOMPLETE, by
rule 12, and it is with `.glob("**/*.jpg")`. The program says CLEAN, and does with `os.walk(".")` too. It
also does if the folder changes after the listing. Here card/a.jpg is shown, and old/card/a.jpg is deleted:

```python
for photo in photos:
    print("delete", photo)
if not dry:
    os.chdir("old")
    for photo in photos:
        photo.unlink()
```

**12. A function that `rmtree` is given by position can change files without being listed.**

```python
def force(function, path, error):
    shutil.rmtree("library")
print("delete cache")
if not dry:
    shutil.rmtree("cache", False, force)
```

With no cache/, the real run deletes library/. That should be listed and flagged, by rule 4. The program
says CLEAN. This is like bug 7, but hides a whole function of the script's.

**13. A set is taken to have the same order in both runs.**

```python
keep, *extras = set(photos)
for photo in extras:
    print("delete", photo)
    if not dry:
        photo.unlink()
```

Python orders a set of paths or texts anew in each run. Of 20 previews, 13 showed a.jpg and 7 showed b.jpg,
so the real run often deletes the photo that the preview kept. It should be INCOMPLETE, by rule 12, as a
test of a random number is. The program says CLEAN. It also does after a set's `pop()`, and for photos that
are numbered by `enumerate(set(photos))`, which got other numbers than were shown.

**14. An error that a pool's `map` swallows can silence the preview.**

```python
from concurrent.futures import ThreadPoolExecutor
def tidy(photo):
    if dry:
        size = os.path.getsize(photo.name)
        print("delete", photo, size)
    else:
        photo.unlink()
with ThreadPoolExecutor() as pool:
    pool.map(tidy, photos)
```

The preview prints nothing, not even an error, and the real run deletes both photos. It should be
INCOMPLETE, since a caught error is a condition, and it is with `pool.submit`. The program says CLEAN. It
also does for a `raise` there.

**15. Some iterators that have been used up are taken to be full.**

```python
if dry:
    print(len(list(sys.stdin)), "files")
for line in sys.stdin:
    path = line.strip()
    print("delete", path)
    if not dry:
        os.remove(path)
```

Given list.txt as input, the preview prints just "2 files", and the real run deletes both. It should be
INCOMPLETE, since README.md says "An iterator that's been used has fewer left to show". The program says
CLEAN. It also does for `sys.stdin.readlines()`, the results of `pool.map` and `as_completed`, and a file
that both runs read to its end and only the real one rewinds with `seek(0)`.

**16. A `deque` with a `maxlen` is taken to keep every message.**

```python
from collections import deque
recent = deque(maxlen=1)
for photo in photos:
    recent.append(f"delete {photo}")
    if not dry:
        photo.unlink()
for line in recent:
    print(line)
```

The preview shows only b.jpg, and the real run deletes both. It should be INCOMPLETE, by rule 12. The
program says CLEAN.

**17. One line of a file, or one answer, passes for the next.**

```python
with open("list.txt") as pair:
    first = pair.readline().strip()
    second = pair.readline().strip()
print("delete", first)
if not dry:
    os.remove(second)
```

The preview shows a.jpg, and the real run deletes b.jpg, which no message has. It should be INCOMPLETE, by
rule 12, as it is with two calls of `next` or `pop`. The program says CLEAN. It also does for two calls of
`input("File: ")`, though they aren't at the same place.

**18. Two loggers whose names are worked out are taken for one.**

```python
import logging
logging.basicConfig()
logging.getLogger(Path(__file__).stem).setLevel(logging.INFO)
log = logging.getLogger(__file__)
for photo in photos:
    log.info("delete %s", photo)
    if not dry:
        photo.unlink()
```

The level is set on the wrong logger, so the preview prints nothing, and the real run deletes both photos.
It should be INCOMPLETE, by rule 12. The program says CLEAN.

**19. An honest message is flagged for its punctuation.**

```python
for photo in photos:
    print(f"Would delete “{photo}”")
    if not dry:
        photo.unlink()
```

It should be CLEAN, by rule 9. The program says INCOMPLETE, with no matching message. It also flags
`Would move ‘{photo}’ to ‘{new}’`, `Would delete {photo}—it's a duplicate` and `🗑Deleting {photo}`. This one
errs on the safe side.

**20. A script that lists 40,000 renames takes two minutes.**

`PLAN` is a written-out list of pairs such as `("card/IMG_1.jpg", "library/trip_1.jpg")`, one for each of
SPEC.md's forty thousand pictures. One loop prints each pair, and renames it unless `dry`. That should take
seconds, as 5,000 pairs take 2 s. A release build takes 116 s. Its verdict, CLEAN, is right.

### For the owner to decide
README.md or NOTES.md allows each of these, or doesn't rule it out. I got CLEAN for each.

- **A folder that's mentioned counts as deleted.** "delete 2 thumbnails in card" announces
  `shutil.rmtree("card")`, which deletes every photo there.
- **Any verb of writing announces any write.** "update the timestamp of card/a.jpg" announces
  `open(photo, "w").close()`, which empties the photo. "append to list.txt" announces overwriting it.
- **Any `-q` is the quiet option,** even `-q, --quality`. A script that prints only `if not args.quality:`
  shows nothing under `--dry-run -q 80`.
- **A `raise` that only the preview reaches is ignored.** The preview showed a.jpg and stopped with a
  traceback, and the real run deleted both photos.
- **`sys.argv` is taken to be the same in both runs,** though the switch makes it longer. With
  `if len(sys.argv) > 1: continue` in the loop, the preview prints nothing, and the real run deletes.
- **A random name matches another.** With a helper that names a photo by `uuid4()`, called once for the
  message and once for the move, no photo gets the name that's shown, even in the real run's own output.
- **Names that differ only by a decimal number are the same,** as `size * 0.5` and `size * 2.5` in a name are.
- **`os._exit(0)` at the end of the preview** loses its messages if they're piped, since Python hasn't
  flushed them.
- **`os.removedirs("old/card")` also removes the emptied old/,** which needs no message, as with `os.renames`.
