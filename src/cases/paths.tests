// Which files a message announces, by its folders and the order of its words.
import server/scenarios
import ./reports { Report, expect_report, with_parser }

test "deleting a reject doesn't announce deleting its backup" with scenarios {
  source = """
    for name in os.listdir("rejects"):
        print("Would delete", os.path.join("rejects", name))
        if not args.dry_run:
            os.remove(os.path.join("rejects", name))
            os.remove(os.path.join("backup", name))
    """
  expect_report(with_parser(source), Report {
    in_real_run: """
      line 9: os.remove() deletes a file or folder
      line 10: os.remove() deletes a file or folder
      """,
    unannounced: """
      line 10: os.remove() deletes a file or folder
            6  loops    | for name in os.listdir("rejects"):
            8  is true  | if not args.dry_run:
           10  here     | os.remove(os.path.join("backup", name))
      """,
    verdict: :incomplete,
  })
}

test "deleting from the card doesn't announce deleting from the library" with scenarios {
  source = """
    card, library = Path("card"), Path("library")
    for photo in card.glob("*.jpg"):
        kept = library / photo.name
        print(f"Would delete \{photo}")
        if not args.dry_run:
            kept.unlink()
    """
  expect_report(with_parser(source), Report {
    in_real_run: "line 11: .unlink() deletes a file or folder",
    unannounced: """
      line 11: .unlink() deletes a file or folder
            7  loops    | for photo in card.glob("*.jpg"):
           10  is true  | if not args.dry_run:
           11  here     | kept.unlink()
      """,
    verdict: :incomplete,
  })
}

test "a move to the library doesn't announce one to a folder inside it" with scenarios {
  source = """
    library = Path("library")
    for photo in Path("card").glob("*.jpg"):
        year = time.strftime("%Y", time.localtime(photo.stat().st_mtime))
        if args.dry_run:
            print(f"\{photo} -> \{library / photo.name}")
        else:
            shutil.move(photo, library / year / photo.name)
    """
  expect_report(with_parser(source), Report {
    in_real_run: "line 12: shutil.move() renames or moves a file",
    unannounced: """
      line 12: shutil.move() renames or moves a file
            7  loops     | for photo in Path("card").glob("*.jpg"):
            9  is false  | if args.dry_run:
           12  here      | shutil.move(photo, library / year / photo.name)
      """,
    verdict: :incomplete,
  })
}

test "a destination's folder may be shown by itself" with scenarios {
  source = """
    keepers = Path("library") / "keepers"
    for photo in Path("card").glob("*.jpg"):
        print(f"Would move \{photo} to \{keepers}")
        if not args.dry_run:
            shutil.move(photo, keepers / photo.name)
    """
  expect_report(with_parser(source), Report {
    in_real_run: "line 10: shutil.move() renames or moves a file",
    verdict: :clean,
  })
}

test "a message may leave out leading folders" with scenarios {
  source = """
    card, library = Path("card"), Path("library")
    for photo in card.rglob("*.jpg"):
        year = time.strftime("%Y", time.localtime(photo.stat().st_mtime))
        print(f"\{photo.relative_to(card)} -> \{year}/\{photo.name}")
        if not args.dry_run:
            shutil.move(photo, library / year / photo.name)
    """
  expect_report(with_parser(source), Report {
    in_real_run: "line 11: shutil.move() renames or moves a file",
    verdict: :clean,
  })
}

test "a message may spell a path in another way" with scenarios {
  source = """
    for folder, _, names in os.walk("rejects"):
        for name in names:
            print(f"Would delete \{folder}/\{name}")
            print("Would delete", Path("backup", name).resolve())
            if not args.dry_run:
                os.remove(os.path.join(folder, name))
                os.remove("backup/" + name)
    """
  expect_report(with_parser(source), Report {
    in_real_run: """
      line 11: os.remove() deletes a file or folder
      line 12: os.remove() deletes a file or folder
      """,
    verdict: :clean,
  })
}

test "two bare names don't announce a move to another folder, even if the name changes"
    with scenarios {
  source = """
    for photo in Path("card").glob("*.JPG"):
        target = Path("library") / photo.name.lower()
        print(f"\{photo.name} -> \{target.name}")
        if not args.dry_run:
            shutil.move(photo, target)
    """
  expect_report(with_parser(source), Report {
    in_real_run: "line 10: shutil.move() renames or moves a file",
    unannounced: """
      line 10: shutil.move() renames or moves a file
            6  loops    | for photo in Path("card").glob("*.JPG"):
            9  is true  | if not args.dry_run:
           10  here     | shutil.move(photo, target)
      """,
    verdict: :incomplete,
  })
}

test "a move to keepers doesn't announce one to the trash" with scenarios {
  source = """
    keepers, trash = Path("keepers"), Path("trash")
    for photo in Path("card").glob("*.jpg"):
        print(f"Would move \{photo.name} to \{keepers}")
        if not args.dry_run:
            shutil.move(photo, trash / photo.name)
    """
  expect_report(with_parser(source), Report {
    in_real_run: "line 10: shutil.move() renames or moves a file",
    unannounced: """
      line 10: shutil.move() renames or moves a file
            7  loops    | for photo in Path("card").glob("*.jpg"):
            9  is true  | if not args.dry_run:
           10  here     | shutil.move(photo, trash / photo.name)
      """,
    verdict: :incomplete,
  })
}

test "a move into the working folder doesn't pass for a rename" with scenarios {
  source = """
    for photo in Path("library").rglob("*.jpg"):
        new = photo.name.replace(" ", "_")
        print(f"\{photo.name} -> \{new}")
        if not args.dry_run:
            photo.rename(new)
    """
  expect_report(with_parser(source), Report {
    in_real_run: "line 10: .rename() renames or moves a file",
    unannounced: """
      line 10: .rename() renames or moves a file
            6  loops    | for photo in Path("library").rglob("*.jpg"):
            9  is true  | if not args.dry_run:
           10  here     | photo.rename(new)
      """,
    verdict: :incomplete,
  })
}

test "a rename in place, a move with its folder and a link shown backward are clean"
    with scenarios {
  source = """
    for photo in Path("library").rglob("*.jpg"):
        new = photo.name.replace(" ", "_")
        print(f"\{photo.name} -> \{new}")
        if not args.dry_run:
            photo.rename(photo.with_name(new))
    for raw in Path("card").glob("*.CR3"):
        target = Path("library") / raw.name.lower()
        print(f"Would move \{raw.name} to \{target}")
        if not args.dry_run:
            shutil.move(raw, target)
    for pick in Path("picks").glob("*.tif"):
        shortcut = Path("best") / pick.name
        print(f"Would link \{shortcut} -> \{pick.resolve()}")
        if not args.dry_run:
            shortcut.symlink_to(pick.resolve())
    """
  expect_report(with_parser(source), Report {
    in_real_run: """
      line 10: .rename() renames or moves a file
      line 15: shutil.move() renames or moves a file
      line 20: .symlink_to() creates a link
      """,
    verdict: :clean,
  })
}

test "a copy to the backup doesn't announce one over the library" with scenarios {
  source = """
    for photo in Path("library").glob("*.jpg"):
        spare = Path("backup") / photo.name
        print(f"Would copy \{photo} to \{spare}")
        if not args.dry_run:
            shutil.copy2(spare, photo)
    """
  expect_report(with_parser(source), Report {
    in_real_run: "line 10: shutil.copy2() copies a file",
    unannounced: """
      line 10: shutil.copy2() copies a file
            6  loops    | for photo in Path("library").glob("*.jpg"):
            9  is true  | if not args.dry_run:
           10  here     | shutil.copy2(spare, photo)
      """,
    verdict: :incomplete,
  })
}

test "deleting a duplicate doesn't announce deleting the one that's kept" with scenarios {
  source = """
    for photo in Path("card").glob("*.jpg"):
        kept = Path("library") / photo.name
        print(f"Would delete \{photo}, a copy of \{kept}")
        if not args.dry_run:
            kept.unlink()
    """
  expect_report(with_parser(source), Report {
    in_real_run: "line 10: .unlink() deletes a file or folder",
    unannounced: """
      line 10: .unlink() deletes a file or folder
            6  loops    | for photo in Path("card").glob("*.jpg"):
            9  is true  | if not args.dry_run:
           10  here     | kept.unlink()
      """,
    verdict: :incomplete,
  })
}

test "a deletion may be announced beside files that are kept" with scenarios {
  source = """
    for photo in Path("rejects").glob("*.jpg"):
        raw, sidecar = photo.with_suffix(".cr3"), photo.with_suffix(".xmp")
        print(f"Keeping \{raw}, deleting the rejected \{photo} and \{sidecar}")
        if not args.dry_run:
            photo.unlink()
            sidecar.unlink()
    for clip in Path("card").glob("*.mov"):
        print(f"\{clip} is the same as \{Path('library') / clip.name}, deleting it")
        if not args.dry_run:
            clip.unlink()
    """
  expect_report(with_parser(source), Report {
    in_real_run: """
      line 10: .unlink() deletes a file or folder
      line 11: .unlink() deletes a file or folder
      line 15: .unlink() deletes a file or folder
      """,
    verdict: :clean,
  })
}

test "a move may be announced by its own __str__" with scenarios {
  source = """
    from dataclasses import dataclass
    @dataclass
    class Move:
        src: Path
        dst: Path
        def __str__(self):
            return f"move \{self.src} -> \{self.dst}"
    for m in [Move(photo, Path("library") / photo.name) for photo in Path("card").iterdir()]:
        if args.dry_run:
            print(m)
        else:
            m.src.rename(m.dst)
    """
  expect_report(with_parser(source), Report {
    in_real_run: "line 17: .rename() renames or moves a file",
    verdict: :clean,
  })

  expect_report(with_parser(source.replace("self.dst}", "self.dst.name}")), Report {
    in_real_run: "line 17: .rename() renames or moves a file",
    unannounced: """
      line 17: .rename() renames or moves a file
           13  loops     | for m in [Move(photo, Path("library") / photo.name) for photo in Path("card").iterdir()]:
           14  is false  | if args.dry_run:
           17  here      | m.src.rename(m.dst)
      """,
    verdict: :incomplete,
  })
}
