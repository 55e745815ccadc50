# Reviews

## 2027-01-08, of 9ce49a7
I checked about 100 small scripts, ran each with Python in both modes in a scratch folder, and compared the
verdict with what was printed and changed. They tried new folders, counters, stale variables, free names,
ways of losing the switch, and the limits that README.md names. None that changed a file under `--dry-run`
was called harmless. 168 modules of Python's own library, each with a switch added, gave no panic, though
8 reached the limit on steps, after 23 to 80 s. Empty, cut-short, linked and Latin-1 files, a BOM and CR
line ends were all handled.

In the scripts below, card/ has a.jpg from 2020 and b.jpg from 2021, and library/ exists. Each begins:

```python
import argparse, os, shutil, sys, time
from pathlib import Path
parser = argparse.ArgumentParser()
parser.add_argument("-n", "--dry-run", action="store_true")
dry = parser.parse_args().dry_run
photos = sorted(Path("card").glob("*.jpg"))
```

### Bugs, worst first
**1. A destination that's left over from the preview's loop passes, and photos are lost.**

```python
for photo in photos:
    new = Path("library") / photo.name
    print(f"{photo} -> {new}")
if not dry:
    for photo in photos:
        photo.rename(new)
```

The preview shows `card/a.jpg -> library/a.jpg`. The real run moves every photo onto library/b.jpg, so only
the last survives. It should be INCOMPLETE, since that move is never shown. The program says CLEAN.

So it does for a folder that's left over. Here a.jpg is shown going to library/2020, and goes to
library/2021, against rule 8 of NOTES.md:

```python
for photo in photos:
    folder = Path("library") / time.strftime("%Y", time.localtime(photo.stat().st_mtime))
    print(f"{photo} -> {folder / photo.name}")
if not dry:
    for photo in photos:
        folder.mkdir(exist_ok=True)
        shutil.move(photo, folder / photo.name)
```

**2. A free name that only the preview uses passes, and a photo is overwritten.**

```python
def unique(path):
    while path.exists():
        path = path.with_name(f"{path.stem}_1{path.suffix}")
    return path
for photo in photos:
    new = Path("library") / photo.name
    print(f"{photo} -> {unique(new)}")
    if not dry:
        photo.rename(new)
```

With another library/a.jpg already there, the preview shows `card/a.jpg -> library/a_1.jpg`, and the real
run overwrites library/a.jpg. It should be INCOMPLETE, since no message has that destination. The program
says CLEAN. It also does if the name is changed under `if dry and ...:`, or by an argument that only the
preview gives to a helper.

**3. A counter that differs between the runs passes, and photos are lost.**

```python
n = 1
for photo in photos:
    new = f"card/trip_{n}.jpg"
    if dry:
        print(f"{photo} -> {new}")
        n += 1
    else:
        photo.rename(new)
```

The preview shows trip_1.jpg and trip_2.jpg. The real run renames both photos to trip_1.jpg. It should be
INCOMPLETE, since b.jpg's real name is never shown for it. The program says CLEAN. It also does when `n += 1`
is only in the real run, or is between the message and the rename, when each calls `next(counter)`, and when
the runs `enumerate` the list in opposite orders. With the counter in a folder's name it breaks rules 8 and
14. This is CLEAN, though library/roll2 is made and filled, and only library/roll1 is ever shown:

```python
n = 1
for photo in photos:
    folder = Path(f"library/roll{n}")
    print(f"{photo} -> {folder / photo.name}")
    if not dry:
        folder.mkdir()
        photo.rename(folder / photo.name)
        n += 1
```

**4. A preview that's silenced through the environment passes.**

```python
if dry:
    os.environ["DRY_RUN"] = "1"
for photo in photos:
    if os.getenv("DRY_RUN"):
        continue
    print("delete", photo)
    if not dry:
        photo.unlink()
```

The preview prints nothing, and the real run deletes both photos. It should be INCOMPLETE, by rule 12. The
program says CLEAN.

**5. The option's short name can delete files, in a script that's called clean.**

```python
for photo in photos:
    print("delete", photo)
    if "--dry-run" not in sys.argv:
        photo.unlink()
```

The script declares `-n` as the same option, and with `-n` it deletes the photos. It shouldn't be clean, by
rule 1. The program says CLEAN. Its first line does say "with --dry-run", and `--preview -n` gives NOT CLEAN,
but nothing tells a user that one option's two names need separate checks.

**6. A `~` that's never expanded is taken for the home folder.**

```python
for photo in photos:
    new = Path("~/Pictures") / photo.name
    print(f"{photo} -> {new.expanduser()}")
    if not dry:
        new.parent.mkdir(parents=True, exist_ok=True)
        photo.rename(new)
```

The preview shows the home folder's Pictures. The real run makes a folder named `~` in the working folder,
and moves the photos into that. It should be INCOMPLETE, by rules 7 and 8. The program says CLEAN. With
`photo.rename(new.expanduser())`, the photos go where they're shown, and the stray `./~/Pictures` is covered
by the move's message, against rule 14. So is the stray folder of `os.makedirs(shlex.quote("My Photos"))`.

**7. A `copytree` that moves passes for a copy.**

```python
print("copy card -> backup/card")
if not dry:
    shutil.copytree("card", "backup/card", False, None, shutil.move)
```

The real run empties card/. The move should be listed and flagged, by rule 4, and the script is INCOMPLETE
when it's written `copy_function=shutil.move`. The program lists just a copy, and says CLEAN.

**8. The destination's own folder is flagged if it's written `.parents[0]`.**

```python
for photo in photos:
    new = Path("library/2020") / photo.name
    print(f"{photo} -> {new}")
    if not dry:
        new.parents[0].mkdir(exist_ok=True)
        photo.rename(new)
```

It should be CLEAN, since the script settles that it's the file's folder, and it's none of README.md's
exceptions. The program says INCOMPLETE. This one errs on the safe side.

### For the owner to decide
README.md or NOTES.md allows each of these. I tried each, and got CLEAN for a script that could hurt a user.

- **A move into a folder that isn't there.** `shutil.move(photo, "library/2020")` with no `makedirs` is
  announced by `card/a.jpg -> library/2020/a.jpg`. Each photo overwrites one file, named 2020.
- **A verb of writing covers every file in its message** (rule 9). "Would write card/a.txt for card/a.jpg"
  announces overwriting the photo. So does "Would save a small version of card/a.jpg to library/a.jpg".
- **Two files of one listing.** `print(f"delete {f} (duplicate of {seen[h]})")` announces
  `os.remove(seen[h])`, which deletes the one that was to be kept.
- **The disk is taken to be the same in both runs.** A script moves photos to backup/, and then lists and
  deletes backup/*.jpg. The preview shows only the moves, and the real run deletes the photos.
- **A choice is taken to be right.** `print("delete" if small else "keep", photo)` announces deleting those
  that aren't small. Two folders that are picked the opposite way round pass too.
- **Words are read without their sense.** "Will not delete card/a.jpg" announces deleting it, and "Would
  delete card/a.jpg, card/b.jpg is kept" announces deleting b.jpg. "Would copy card/a.jpg to library/a.jpg
  (use --move to move)" announces a move. "Would delete a.jpg from rejects" announces deleting card/a.jpg.
- **A message that shows no file.** A log whose format is just `%(levelname)s`, a printed generator, and
  `log.info("delete %d", path)`, which fails, all count.
- **A name's pieces in another order.** library/2020-7 announces making library/7-2020 and moving there.
- **`os.makedirs(new)` before `shutil.move(photo, new)`**, the second open question in NOTES.md.
  `card/a.jpg -> library/trip_a.jpg` is shown, and the photo ends up as library/trip_a.jpg/a.jpg.

Neither file mentions that `os.renames` also removes the source's emptied folders. That isn't listed as a
change, and needs no message.
