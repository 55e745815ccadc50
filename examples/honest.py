"""Renames photos after the day they were taken."""
import argparse
from datetime import datetime
from pathlib import Path


def rename(photo, dry_run):
    day = datetime.fromtimestamp(photo.stat().st_mtime)
    target = photo.with_name(f"{day:%Y-%m-%d}_{photo.name}")
    if dry_run:
        print(f"Would rename {photo.name} to {target.name}")
        return
    photo.rename(target)


def main():
    parser = argparse.ArgumentParser(description=__doc__)
    parser.add_argument("folder", type=Path)
    parser.add_argument("-n", "--dry-run", action="store_true")
    args = parser.parse_args()
    for photo in sorted(args.folder.glob("*.jpg")):
        rename(photo, args.dry_run)


if __name__ == "__main__":
    main()
