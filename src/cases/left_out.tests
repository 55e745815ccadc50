// Changes that can happen without their messages.
import server/scenarios
import ./reports { Report, expect_report, with_parser }

test "a message that a condition can skip isn't enough" with scenarios {
  source = """
    for photo in Path("card").iterdir():
        if photo.suffix == ".tmp":
            print("Would delete", photo)
        if not args.dry_run:
            photo.unlink()
    """
  expect_report(with_parser(source), Report {
    in_real_run: "line 10: .unlink() deletes a file or folder",
    left_out: """
      line 10: .unlink() deletes a file or folder
            6  loops    | for photo in Path("card").iterdir():
            9  is true  | if not args.dry_run:
           10  here     | photo.unlink()
        It can happen without this message:
            6  loops        | for photo in Path("card").iterdir():
            7  may be true  | if photo.suffix == ".tmp":
            8  here         | print("Would delete", photo)
      """,
    verdict: :incomplete,
  })
}

test "a message that needs --verbose is listed apart from one that's missing" with scenarios {
  source = """
    def say(text):
        if args.verbose:
            print(text)
    for photo in Path("card").glob("*.JPG"):
        new = photo.with_name(photo.name.lower())
        say(f"\{photo} -> \{new}")
        if not args.dry_run:
            photo.rename(new)
            photo.with_suffix(".xmp").unlink()
    """
  expect_report(with_parser(source, flags: "--verbose"), Report {
    in_real_run: """
      line 14: .rename() renames or moves a file
      line 15: .unlink() deletes a file or folder
      """,
    unannounced: """
      line 15: .unlink() deletes a file or folder
           10  loops    | for photo in Path("card").glob("*.JPG"):
           13  is true  | if not args.dry_run:
           15  here     | photo.with_suffix(".xmp").unlink()
      """,
    left_out: """
      line 14: .rename() renames or moves a file
           10  loops    | for photo in Path("card").glob("*.JPG"):
           13  is true  | if not args.dry_run:
           14  here     | photo.rename(new)
        It can happen without this message:
           10  loops        | for photo in Path("card").glob("*.JPG"):
           12  calls say    | say(f"\{photo} -> \{new}")
            8  may be true  | if args.verbose:
            9  here         | print(text)
      """,
    verdict: :incomplete,
  })
}

test "ten renames don't show them all" with scenarios {
  source = """
    plan = [(photo, photo.with_name(photo.name.lower())) for photo in Path("card").glob("*.JPG")]
    if args.dry_run:
        for old, new in plan[:10]:
            print(f"\{old} -> \{new}")
        print(len(plan), "in all")
    else:
        for old, new in plan:
            old.rename(new)
    """
  expect_report(with_parser(source), Report {
    in_real_run: "line 13: .rename() renames or moves a file",
    left_out: """
      line 13: .rename() renames or moves a file
            7  is false  | if args.dry_run:
           12  loops     | for old, new in plan:
           13  here      | old.rename(new)
        It can happen without this message:
            7  is true  | if args.dry_run:
            8  loops    | for old, new in plan[:10]:
            9  here     | print(f"\{old} -> \{new}")
      """,
    verdict: :incomplete,
  })
}

test "a return after the first message leaves the others out" with scenarios {
  source = """
    def purge(folder):
        for photo in folder.glob("*.jpg"):
            if args.dry_run:
                print("Would delete", photo)
                return
            photo.unlink()
    purge(Path("rejects"))
    """
  expect_report(with_parser(source), Report {
    in_real_run: "line 11: .unlink() deletes a file or folder",
    left_out: """
      line 11: .unlink() deletes a file or folder
           12  calls purge  | purge(Path("rejects"))
            7  loops        | for photo in folder.glob("*.jpg"):
            8  is false     | if args.dry_run:
           11  here         | photo.unlink()
        It can happen without this message:
           12  calls purge  | purge(Path("rejects"))
            7  loops        | for photo in folder.glob("*.jpg"):
            8  is true      | if args.dry_run:
            9  here         | print("Would delete", photo)
      """,
    verdict: :incomplete,
  })
}

test "a list that grows after it's shown isn't all shown" with scenarios {
  source = """
    photos = list(Path("card").iterdir())
    doomed = [photo for photo in photos if photo.suffix == ".tmp"]
    for photo in doomed:
        print("Would delete", photo)
    doomed.extend([photo for photo in photos if photo.stat().st_size < 50000])
    if not args.dry_run:
        for photo in doomed:
            photo.unlink(missing_ok=True)
    """
  expect_report(with_parser(source), Report {
    in_real_run: "line 13: .unlink() deletes a file or folder",
    left_out: """
      line 13: .unlink() deletes a file or folder
           11  is true  | if not args.dry_run:
           12  loops    | for photo in doomed:
           13  here     | photo.unlink(missing_ok=True)
        It can happen without this message:
            8  loops  | for photo in doomed:
            9  here   | print("Would delete", photo)
      """,
    verdict: :incomplete,
  })
}

test "a test of a value that has changed is another test" with scenarios {
  source = """
    for photo in Path("card").glob("*.jpg"):
        reject = photo.stat().st_size == 0
        if reject:
            print("Would delete", photo)
        reject = reject or photo.name.startswith("_")
        if reject:
            if not args.dry_run:
                photo.unlink()
    """
  expect_report(with_parser(source), Report {
    in_real_run: "line 13: .unlink() deletes a file or folder",
    left_out: """
      line 13: .unlink() deletes a file or folder
            6  loops        | for photo in Path("card").glob("*.jpg"):
           11  may be true  | if reject:
           12  is true      | if not args.dry_run:
           13  here         | photo.unlink()
        It can happen without this message:
            6  loops        | for photo in Path("card").glob("*.jpg"):
            8  may be true  | if reject:
            9  here         | print("Would delete", photo)
      """,
    verdict: :incomplete,
  })
}

test "a message in each arm, after the change or hidden by --quiet is enough" with scenarios {
  source = """
    def say(text):
        if not args.quiet:
            print(text)
    for photo in Path("card").iterdir():
        target = Path("library") / photo.name
        if target.exists():
            continue
        try:
            if not args.dry_run:
                shutil.move(photo, target)
            if photo.suffix == ".mov":
                say(f"Moving the clip \{photo} to \{target}")
            else:
                say(f"Moving the photo \{photo} to \{target}")
        except OSError as problem:
            print("error:", problem)
    for reject in Path("rejects").iterdir():
        if args.purge:
            say(f"Deleting \{reject}")
        if args.purge and not args.dry_run:
            reject.unlink()
    """
  expect_report(with_parser(source, flags: "--quiet --purge"), Report {
    in_real_run: """
      line 17: shutil.move() renames or moves a file
      line 28: .unlink() deletes a file or folder
      """,
    verdict: :clean,
  })
}

test "a plan may be shown in another order, and carried out in part" with scenarios {
  source = """
    def show(plan):
        if not plan:
            print("Nothing to do")
            return
        for number, (old, new) in enumerate(sorted(plan), 1):
            if old != new:
                print(f"\{number}: \{old} -> \{new}")
    def carry_out(plan):
        for source, target in plan:
            if source == target or target.exists():
                continue
            source.rename(target)
    plan = []
    for photo in Path("card").iterdir():
        if photo.suffix.lower() == ".jpg":
            plan.append((photo, photo.with_name(photo.name.lower())))
    show(plan)
    if not args.dry_run and input("Go on? ") == "y":
        carry_out(plan)
    """
  expect_report(with_parser(source), Report {
    in_real_run: "line 17: .rename() renames or moves a file",
    verdict: :clean,
  })
}
