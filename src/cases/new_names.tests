// Whether a message shows the very name that a counter or a search gives the photo.
import server/scenarios
import ./reports { Report, expect_report, with_parser }

test "a destination that's left over from another photo isn't announced" with scenarios {
  source = """
    photos = sorted(Path("card").glob("*.jpg"))
    for photo in photos:
        new = Path("library") / photo.name
        print(f"\{photo} -> \{new}")
    if not dry:
        for photo in photos:
            photo.rename(new)
    """
  expect_report(with_parser(source, "-n --dry-run"), Report {
    in_real_run: "line 12: .rename() renames or moves a file",
    unannounced: """
      line 12: .rename() renames or moves a file
           10  is true  | if not dry:
           11  loops    | for photo in photos:
           12  here     | photo.rename(new)
      """,
    verdict: :incomplete,
  })
}

test "a counter that only the preview keeps announces no move" with scenarios {
  source = """
    photos = sorted(Path("card").glob("*.jpg"))
    n = 1
    for photo in photos:
        new = f"card/trip_\{n}.jpg"
        if dry:
            print(f"\{photo} -> \{new}")
            n += 1
        else:
            photo.rename(new)
    """
  expect_report(with_parser(source, "-n --dry-run"), Report {
    in_real_run: "line 14: .rename() renames or moves a file",
    unannounced: """
      line 14: .rename() renames or moves a file
            8  loops     | for photo in photos:
           10  is false  | if dry:
           14  here      | photo.rename(new)
      """,
    verdict: :incomplete,
  })
}

test "a counter that only the real run keeps leaves its folder unannounced too" with scenarios {
  source = """
    photos = sorted(Path("card").glob("*.jpg"))
    n = 1
    for photo in photos:
        folder = Path(f"library/roll\{n}")
        print(f"\{photo} -> \{folder / photo.name}")
        if not dry:
            folder.mkdir()
            photo.rename(folder / photo.name)
            n += 1
    """
  expect_report(with_parser(source, "-n --dry-run"), Report {
    in_real_run: """
      line 12: .mkdir() creates a folder
      line 13: .rename() renames or moves a file
      """,
    unannounced: """
      line 12: .mkdir() creates a folder
            8  loops    | for photo in photos:
           11  is true  | if not dry:
           12  here     | folder.mkdir()
      line 13: .rename() renames or moves a file
            8  loops    | for photo in photos:
           11  is true  | if not dry:
           13  here     | photo.rename(folder / photo.name)
      """,
    verdict: :incomplete,
  })
}

test "a free name that's only shown announces no move" with scenarios {
  source = """
    photos = sorted(Path("card").glob("*.jpg"))
    def unique(path):
        while path.exists():
            path = path.with_name(f"\{path.stem}_1\{path.suffix}")
        return path
    for photo in photos:
        new = Path("library") / photo.name
        print(f"\{photo} -> \{unique(new)}")
        if not dry:
            photo.rename(new)
    """
  expect_report(with_parser(source, "-n --dry-run"), Report {
    in_real_run: "line 15: .rename() renames or moves a file",
    unannounced: """
      line 15: .rename() renames or moves a file
           11  loops    | for photo in photos:
           14  is true  | if not dry:
           15  here     | photo.rename(new)
      """,
    verdict: :incomplete,
  })
}

test "a counter and a free name that both runs use are clean" with scenarios {
  source = """
    photos = sorted(Path("card").glob("*.jpg"))
    def unique(path):
        while path.exists():
            path = path.with_name(f"\{path.stem}_1\{path.suffix}")
        return path
    n = 1
    for photo in photos:
        new = unique(Path("library") / f"trip_\{n:04d}.jpg")
        if dry:
            print(f"\{photo} -> \{new}")
        else:
            photo.rename(new)
        n += 1
    """
  expect_report(with_parser(source, "-n --dry-run"), Report {
    in_real_run: "line 17: .rename() renames or moves a file",
    verdict: :clean,
  })
}

test "a second loop may work the same names out again" with scenarios {
  source = """
    photos = sorted(Path("card").glob("*.jpg"))
    for n, photo in enumerate(photos, 1):
        new = Path("library") / f"trip_\{n}.jpg"
        print(f"\{photo} -> \{new}")
    if "--dry-run" not in sys.argv and "-n" not in sys.argv:
        for n, photo in enumerate(photos, 1):
            new = Path("library") / f"trip_\{n}.jpg"
            photo.rename(new)
    """
  expect_report(with_parser(source, "-n --dry-run"), Report {
    in_real_run: "line 13: .rename() renames or moves a file",
    verdict: :clean,
  })
}

test "a free name that's kept beside its path is clean" with scenarios {
  source = """
    for name in sorted(os.listdir("card")):
        new_name = f"trip_\{name}"
        new_path = os.path.join("card", new_name)
        n = 1
        while os.path.exists(new_path):
            new_name = f"trip_\{n}_\{name}"
            new_path = os.path.join("card", new_name)
            n += 1
        if dry:
            print(f"Would rename \{name} -> \{new_name}")
        else:
            os.rename(os.path.join("card", name), new_path)
    """
  expect_report(with_parser(source), Report {
    in_real_run: "line 17: os.rename() renames or moves a file",
    verdict: :clean,
  })
}

test "a search may break off once it finds a free name" with scenarios {
  source = """
    card = Path("card")
    for photo in sorted(card.glob("*.jpg")):
        n = 1
        while True:
            name = f"\{photo.stem}_\{n}.jpg"
            new = card / name
            if not new.exists():
                break
            n += 1
        print(f"\{photo.name} -> \{name}")
        if not dry:
            photo.rename(new)
    """
  expect_report(with_parser(source), Report {
    in_real_run: "line 17: .rename() renames or moves a file",
    verdict: :clean,
  })
}

test "a helper may give back both the free name and its path" with scenarios {
  source = """
    def free(folder, stem):
        name = f"\{stem}.jpg"
        path = os.path.join(folder, name)
        n = 1
        while os.path.exists(path):
            name = f"\{stem}_\{n}.jpg"
            path = os.path.join(folder, name)
            n += 1
        return name, path
    for old in sorted(os.listdir("card")):
        new_name, new_path = free("card", "trip_" + os.path.splitext(old)[0])
        print(f"\{old} -> \{new_name}")
        if not dry:
            os.rename(os.path.join("card", old), new_path)
    """
  expect_report(with_parser(source), Report {
    in_real_run: "line 19: os.rename() renames or moves a file",
    verdict: :clean,
  })
}

test "a message may show the folder and then the free name, which covers the folder"
    with scenarios {
  source = """
    folder = Path("library")
    for photo in sorted(Path("card").glob("*.jpg")):
        name = photo.name
        new = folder / name
        n = 1
        while new.exists():
            name = f"\{photo.stem}_\{n}\{photo.suffix}"
            new = folder / name
            n += 1
        print(f"\{photo} -> \{folder}/\{name}")
        if not dry:
            folder.mkdir(exist_ok=True)
            photo.rename(new)
    """
  expect_report(with_parser(source), Report {
    in_real_run: """
      line 17: .mkdir() creates a folder
      line 18: .rename() renames or moves a file
      """,
    verdict: :clean,
  })
}

test "a path that's one try behind its name isn't announced" with scenarios {
  source = """
    card = Path("card")
    for photo in sorted(card.glob("*.jpg")):
        name = "trip.jpg"
        new = card / name
        n = 1
        while new.exists():
            new = card / name
            name = f"trip_\{n}.jpg"
            n += 1
        print(f"\{photo.name} -> \{name}")
        if not dry:
            photo.rename(new)
    """
  expect_report(with_parser(source), Report {
    in_real_run: "line 17: .rename() renames or moves a file",
    unannounced: """
      line 17: .rename() renames or moves a file
            7  loops    | for photo in sorted(card.glob("*.jpg")):
           16  is true  | if not dry:
           17  here     | photo.rename(new)
      """,
    verdict: :incomplete,
  })
}

test "a search that stops between the name and its path announces no move" with scenarios {
  source = """
    card = Path("card")
    for photo in sorted(card.glob("*.jpg")):
        name = "trip.jpg"
        new = card / name
        n = 1
        while new.exists():
            name = f"trip_\{n}.jpg"
            if not (card / name).exists():
                break
            new = card / name
            n += 1
        print(f"\{photo.name} -> \{name}")
        if not dry:
            photo.rename(new)
    """
  expect_report(with_parser(source), Report {
    in_real_run: "line 19: .rename() renames or moves a file",
    unannounced: """
      line 19: .rename() renames or moves a file
            7  loops    | for photo in sorted(card.glob("*.jpg")):
           18  is true  | if not dry:
           19  here     | photo.rename(new)
      """,
    verdict: :incomplete,
  })
}
