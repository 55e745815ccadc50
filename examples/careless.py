"""Renames photos and their sidecars, but forgets to pass the option on."""
import argparse
import os


def move(old, new, dry_run=False):
    if dry_run:
        print(f"{old} -> {new}")
        return
    os.rename(old, new)


parser = argparse.ArgumentParser()
parser.add_argument("--dry-run", action="store_true")
args = parser.parse_args()
for name in os.listdir():
    move(name, name.lower(), args.dry_run)
    if os.path.exists(name + ".xmp"):
        move(name + ".xmp", name.lower() + ".xmp")
