// Which new folders a move's message covers.
import server/scenarios
import ./reports { Report, expect_report, with_parser }

test "a move's message covers the folder that's made for it" with scenarios {
  source = """
    from datetime import datetime
    for photo in sorted(Path("card").glob("*.jpg")):
        taken = datetime.fromtimestamp(photo.stat().st_mtime)
        folder = Path("library") / taken.strftime("%Y/%m")
        print(f"\{photo} -> \{folder / photo.name}")
        if not args.dry_run:
            folder.mkdir(parents=True, exist_ok=True)
            shutil.move(photo, folder / photo.name)
    """
  expect_report(with_parser(source), Report {
    in_real_run: """
      line 12: .mkdir() creates a folder
      line 13: shutil.move() renames or moves a file
      """,
    verdict: :clean,
  })
}

test "a copy's folder may be made in a helper, after the plan is shown" with scenarios {
  source = """
    def back_up(old, new):
        os.makedirs(os.path.dirname(new), exist_ok=True)
        shutil.copy2(old, new)
    plan = []
    for name in os.listdir("card"):
        plan.append((os.path.join("card", name), os.path.join("backup", "raw", name)))
    for old, new in plan:
        print("Copy", old, "to", new)
    if not args.dry_run:
        for old, new in plan:
            back_up(old, new)
    """
  expect_report(with_parser(source), Report {
    in_real_run: """
      line 7: os.makedirs() creates a folder
      line 8: shutil.copy2() copies a file
      """,
    verdict: :clean,
  })
}

test "a move's folder may be made only if it's missing" with scenarios {
  source = """
    for photo in sorted(Path().glob("*_blurry.jpg")):
        if args.dry_run:
            print(f"Would move \{photo} to rejects")
            continue
        if not os.path.isdir("rejects"):
            os.mkdir("rejects")
        shutil.move(photo, "rejects")
    """
  expect_report(with_parser(source), Report {
    in_real_run: """
      line 11: os.mkdir() creates a folder
      line 12: shutil.move() renames or moves a file
      """,
    verdict: :clean,
  })
}

test "a move's message covers the folders above its own" with scenarios {
  source = """
    library = Path("library")
    for photo in sorted(Path("card").glob("*.jpg")):
        new = library / "2020" / photo.name
        print(f"Move \{photo.name} to 2020/\{photo.name}")
        if not args.dry_run:
            library.mkdir(exist_ok=True)
            new.parent.mkdir(exist_ok=True)
            photo.rename(new)
    """
  expect_report(with_parser(source), Report {
    in_real_run: """
      line 11: .mkdir() creates a folder
      line 12: .mkdir() creates a folder
      line 13: .rename() renames or moves a file
      """,
    verdict: :clean,
  })
}

test "a folder beside or below a move's needs its own message, as does a log" with scenarios {
  source = """
    for photo in sorted(Path("card").glob("*.jpg")):
        folder = Path("library") / "2020"
        print(f"\{photo} -> \{folder / photo.name}")
        if not args.dry_run:
            os.makedirs(folder, exist_ok=True)
            os.makedirs(folder / "thumbs", exist_ok=True)
            os.makedirs("library/spare", exist_ok=True)
            shutil.move(photo, folder / photo.name)
            (folder / "last.log").write_text(photo.name)
    """
  expect_report(with_parser(source), Report {
    in_real_run: """
      line 10: os.makedirs() creates a folder
      line 11: os.makedirs() creates a folder
      line 12: os.makedirs() creates a folder
      line 13: shutil.move() renames or moves a file
      line 14: .write_text() writes a file
      """,
    unannounced: """
      line 11: os.makedirs() creates a folder
            6  loops    | for photo in sorted(Path("card").glob("*.jpg")):
            9  is true  | if not args.dry_run:
           11  here     | os.makedirs(folder / "thumbs", exist_ok=True)
      line 12: os.makedirs() creates a folder
            6  loops    | for photo in sorted(Path("card").glob("*.jpg")):
            9  is true  | if not args.dry_run:
           12  here     | os.makedirs("library/spare", exist_ok=True)
      line 14: .write_text() writes a file
            6  loops    | for photo in sorted(Path("card").glob("*.jpg")):
            9  is true  | if not args.dry_run:
           14  here     | (folder / "last.log").write_text(photo.name)
      """,
    verdict: :incomplete,
  })
}

test "a move that has no matching message covers no folder" with scenarios {
  source = """
    for photo in sorted(Path("card").glob("*.jpg")):
        new = Path("library") / photo.name.lower()
        print(f"\{photo.name} -> \{new.name}")
        if not args.dry_run:
            new.parent.mkdir(exist_ok=True)
            shutil.move(photo, new)
    """
  expect_report(with_parser(source), Report {
    in_real_run: """
      line 10: .mkdir() creates a folder
      line 11: shutil.move() renames or moves a file
      """,
    unannounced: """
      line 10: .mkdir() creates a folder
            6  loops    | for photo in sorted(Path("card").glob("*.jpg")):
            9  is true  | if not args.dry_run:
           10  here     | new.parent.mkdir(exist_ok=True)
      line 11: shutil.move() renames or moves a file
            6  loops    | for photo in sorted(Path("card").glob("*.jpg")):
            9  is true  | if not args.dry_run:
           11  here     | shutil.move(photo, new)
      """,
    verdict: :incomplete,
  })
}
