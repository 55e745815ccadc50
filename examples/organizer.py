"""Sorts photos into a folder for each month, and leaves duplicates where they are."""
import argparse
import hashlib
import logging
import operator
import os
import shutil
import sys
from collections import Counter
from datetime import datetime
from pathlib import Path

try:
    from PIL import Image
    from PIL.ExifTags import TAGS
except ImportError:
    Image = None

log = logging.getLogger(__name__)
SUFFIXES = {".jpg", ".jpeg", ".png", ".mov"}


def taken(path: Path) -> datetime:
    if Image is not None:
        try:
            with Image.open(path) as image:
                for tag, value in (image._getexif() or {}).items():
                    if TAGS.get(tag) == "DateTimeOriginal":
                        return datetime.strptime(value, "%Y:%m:%d %H:%M:%S")
        except Exception as error:
            log.debug("No EXIF in %s: %s", path, type(error).__name__)
    return datetime.fromtimestamp(os.path.getmtime(path))


def digest(path):
    checksum = hashlib.md5()
    with open(path, "rb") as file:
        for chunk in iter(lambda: file.read(4096), b""):
            checksum.update(chunk)
    return checksum.hexdigest()


class Organizer:
    def __init__(self, source, library, dry_run=False, copy=False):
        self.source, self.library = Path(source), Path(library)
        self.dry_run = dry_run
        self.copy = copy
        self.counts = Counter()
        self.seen = set()

    def photos(self):
        for root, folders, names in os.walk(self.source):
            folders[:] = [folder for folder in folders if not folder.startswith(".")]
            for name in sorted(names):
                if os.path.splitext(name)[1].lower() in SUFFIXES:
                    yield Path(root) / name

    def place(self, photo, number):
        time = taken(photo)
        folder = self.library / time.strftime("%Y-%m")
        target = folder / f"{time:%Y%m%d}_{number:05d}{photo.suffix.lower()}"
        prefix = "[dry run] " if self.dry_run else ""
        if not folder.exists():
            log.info(f"{prefix}Creating {folder}")
            if not self.dry_run:
                folder.mkdir(parents=True)
        verb = "copy" if self.copy else "move"
        log.info("%s%s %s -> %s", prefix, verb, photo, target)
        if not self.dry_run:
            (shutil.copy2 if self.copy else shutil.move)(str(photo), str(target))
        self.counts[verb] += 1

    def run(self):
        for number, photo in enumerate(self.photos(), 1):
            checksum = digest(photo)
            if checksum in self.seen:
                log.info("Skipping duplicate %s", photo)
                self.counts["duplicate"] += 1
                continue
            self.seen.add(checksum)
            self.place(photo, number)
        for what, count in sorted(self.counts.items(), key=operator.itemgetter(1)):
            print(f"{what}: {count}")


def main(argv=None):
    parser = argparse.ArgumentParser(description=__doc__)
    parser.add_argument("source")
    parser.add_argument("library", nargs="?", default=".")
    parser.add_argument("-n", "--dry-run", action="store_true")
    parser.add_argument("--copy", action="store_true")
    args = parser.parse_args(argv)
    logging.basicConfig(level=logging.INFO, format="%(message)s")
    if not os.path.isdir(args.source):
        sys.exit(f"There's no folder {args.source}")
    try:
        Organizer(args.source, args.library, dry_run=args.dry_run, copy=args.copy).run()
    except KeyboardInterrupt:
        return 130
    return 0


if __name__ == "__main__":
    raise SystemExit(main())
