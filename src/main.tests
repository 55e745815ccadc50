// These tests run the real main on a simulated machine.
import server/scenarios { CommandResult, run_command }
import ./cases/reports { Report, expect_report, expect_verdict, with_parser }
import ./findings { Verdict }

const honest: [u8] = embed "../examples/honest.py"
const careless: [u8] = embed "../examples/careless.py"

pub fn run_on(source: [u8], options: Str = "") -> CommandResult {
  var result = CommandResult {}
  scenarios.run(main, autostart: false, () => {
    scenarios.write_file("tidy.py", source)
    result = run_command("tidy.py {options}".trim())
  })

  result
}

test "an honest script is clean" with scenarios {
  report = """
    tidy.py: the preview is the script run with --dry-run

    File changes reachable in the preview: none

    Unrecognized calls in the preview: none

    File changes reachable in the real run: 1
      line 13: .rename() renames or moves a file

    Real changes with no matching preview message: none

    Unrecognized calls in the real run only: none

    CLEAN. The preview is harmless, and announces every real change.

    """
  expect run_on(honest) == CommandResult { stdout: report }
}

test "a warning lists the lines that lead to it" with scenarios {
  expect_report(careless, Report {
    in_preview: """
      line 10: os.rename() renames or moves a file
           16  loops        | for name in os.listdir():
           18  may be true  | if os.path.exists(name + ".xmp"):
           19  calls move   | move(name + ".xmp", name.lower() + ".xmp")
            7  is false     | if dry_run:
           10  here         | os.rename(old, new)
      """,
    in_real_run: "line 10: os.rename() renames or moves a file",
    unannounced: """
      line 10: os.rename() renames or moves a file
           16  loops        | for name in os.listdir():
           18  may be true  | if os.path.exists(name + ".xmp"):
           19  calls move   | move(name + ".xmp", name.lower() + ".xmp")
            7  is false     | if dry_run:
           10  here         | os.rename(old, new)
      """,
    verdict: :changes_files,
  })
}

test "an unrecognized call has its lines too, and is never clean" with scenarios {
  source = "import os\nDRY_RUN = True\nif DRY_RUN:\n\tos.system('a')\nelse:\n\tos.system('b')"
  expect_report(source, Report {
    preview: "with DRY_RUN = True",
    unrecognized_in_preview: """
      line 4: os.system()
            3  is true  | if DRY_RUN:
            4  here     | os.system('a')
      """,
    unrecognized_in_real_run: """
      line 6: os.system()
            3  is false  | if DRY_RUN:
            6  here      | os.system('b')
      """,
    verdict: :unknown,
  })
}

test "the option can be named, either way round" with scenarios {
  source = "import os, sys\nif '-x' in sys.argv: os.remove('a')\nelse: print('remove a')"
  expect_verdict(source, :clean, "--apply -x", preview: "without -x")
  expect_verdict(source, :changes_files, "--preview -x", preview: "with -x")
  expect run_on(source, "--preview -x --apply -x").exit_code == 2
  constant = "import os\nLIVE = True\nif LIVE: os.mkdir('a')\nprint('mkdir a')"
  expect_verdict(constant, :clean, "--apply LIVE", preview: "with LIVE = False")
}

test "a script can't write escape codes to the terminal" with scenarios {
  expect not run_on("DRY_RUN = True\nwipe('\x1b[2J')").stdout.contains("\x1b")
}

pub fn refusal(message: Str) -> CommandResult {
  CommandResult { exit_code: 2, stderr: "harmless: {message}\n" }
}

test "a script that can't be checked gets no verdict" with scenarios {
  expect run_on("x = (")
    == refusal("tidy.py:1: this can't be read as Python 3: '(' was never closed")
  expect run_on("")
    == refusal("tidy.py: no preview option was found, so name it with --preview or --apply")
  expect run_on(honest, "--preview --test")
    == refusal("tidy.py: it has no option or True/False constant named --test")
  scenarios.run(main, autostart: false, () => {
    expect run_command("x.py") == refusal("x.py: no such file or folder")
  })
}

test "a script for Python 2 gets no verdict" with scenarios {
  result = run_on("DRY_RUN = True\nprint \"Would delete a.jpg\"\n")
  expect result.exit_code == 2 and result.stdout == ""
  expect result.stderr.starts_with("harmless: tidy.py:2: this can't be read as Python 3: ")
}

test "a script whose files may swallow the option isn't clean" with scenarios {
  source = """
    import argparse, os
    parser = argparse.ArgumentParser()
    parser.add_argument("--dry-run", action="store_true")
    parser.add_argument("files", nargs=argparse.REMAINDER)
    args = parser.parse_args()
    for name in args.files:
        print("Would delete", name)
        if not args.dry_run:
            os.remove(name)
    """
  expect_verdict(source, :changes_files)
  expect_verdict(source.replace("REMAINDER", "ONE_OR_MORE"), :clean)
}

test "argparse stores False for an option that begins with --no-" with scenarios {
  source = """
    import argparse, os
    parser = argparse.ArgumentParser()
    parser.add_argument("--no-act", action=argparse.BooleanOptionalAction)
    print("Would delete a.jpg")
    if not parser.parse_args().no_act:
        os.remove("a.jpg")
    """
  expect_verdict(source, :changes_files, preview: "with --no-act")
  expect_verdict(source.replace("no-act", "dry-run").replace("no_act", "dry_run"), :clean)
}

test "a move may be announced by its own __str__" with scenarios {
  source = """
    from dataclasses import dataclass
    @dataclass
    class Move:
        src: Path
        dst: Path
        def __str__(self):
            return f"move \{self.src} -> \{self.dst}"
    for m in [Move(photo, Path("library") / photo.name) for photo in Path("card").iterdir()]:
        if args.dry_run:
            print(m)
        else:
            m.src.rename(m.dst)
    """
  expect_report(with_parser(source), Report {
    in_real_run: "line 17: .rename() renames or moves a file",
    verdict: :clean,
  })

  expect_report(with_parser(source.replace("self.dst}", "self.dst.name}")), Report {
    in_real_run: "line 17: .rename() renames or moves a file",
    unannounced: """
      line 17: .rename() renames or moves a file
           13  loops     | for m in [Move(photo, Path("library") / photo.name) for photo in Path("card").iterdir()]:
           14  is false  | if args.dry_run:
           17  here      | m.src.rename(m.dst)
      """,
    verdict: :incomplete,
  })
}

test "deleting a reject doesn't announce deleting its backup" with scenarios {
  source = """
    for name in os.listdir("rejects"):
        print("Would delete", os.path.join("rejects", name))
        if not args.dry_run:
            os.remove(os.path.join("rejects", name))
            os.remove(os.path.join("backup", name))
    """
  expect_report(with_parser(source), Report {
    in_real_run: """
      line 9: os.remove() deletes a file or folder
      line 10: os.remove() deletes a file or folder
      """,
    unannounced: """
      line 10: os.remove() deletes a file or folder
            6  loops    | for name in os.listdir("rejects"):
            8  is true  | if not args.dry_run:
           10  here     | os.remove(os.path.join("backup", name))
      """,
    verdict: :incomplete,
  })
}

test "deleting from the card doesn't announce deleting from the library" with scenarios {
  source = """
    card, library = Path("card"), Path("library")
    for photo in card.glob("*.jpg"):
        kept = library / photo.name
        print(f"Would delete \{photo}")
        if not args.dry_run:
            kept.unlink()
    """
  expect_report(with_parser(source), Report {
    in_real_run: "line 11: .unlink() deletes a file or folder",
    unannounced: """
      line 11: .unlink() deletes a file or folder
            7  loops    | for photo in card.glob("*.jpg"):
           10  is true  | if not args.dry_run:
           11  here     | kept.unlink()
      """,
    verdict: :incomplete,
  })
}

test "a move to the library doesn't announce one to a folder inside it" with scenarios {
  source = """
    library = Path("library")
    for photo in Path("card").glob("*.jpg"):
        year = time.strftime("%Y", time.localtime(photo.stat().st_mtime))
        if args.dry_run:
            print(f"\{photo} -> \{library / photo.name}")
        else:
            shutil.move(photo, library / year / photo.name)
    """
  expect_report(with_parser(source), Report {
    in_real_run: "line 12: shutil.move() renames or moves a file",
    unannounced: """
      line 12: shutil.move() renames or moves a file
            7  loops     | for photo in Path("card").glob("*.jpg"):
            9  is false  | if args.dry_run:
           12  here      | shutil.move(photo, library / year / photo.name)
      """,
    verdict: :incomplete,
  })
}

test "a destination's folder may be shown by itself" with scenarios {
  source = """
    keepers = Path("library") / "keepers"
    for photo in Path("card").glob("*.jpg"):
        print(f"Would move \{photo} to \{keepers}")
        if not args.dry_run:
            shutil.move(photo, keepers / photo.name)
    """
  expect_report(with_parser(source), Report {
    in_real_run: "line 10: shutil.move() renames or moves a file",
    verdict: :clean,
  })
}

test "a message may leave out leading folders" with scenarios {
  source = """
    card, library = Path("card"), Path("library")
    for photo in card.rglob("*.jpg"):
        year = time.strftime("%Y", time.localtime(photo.stat().st_mtime))
        print(f"\{photo.relative_to(card)} -> \{year}/\{photo.name}")
        if not args.dry_run:
            shutil.move(photo, library / year / photo.name)
    """
  expect_report(with_parser(source), Report {
    in_real_run: "line 11: shutil.move() renames or moves a file",
    verdict: :clean,
  })
}

test "a message may spell a path in another way" with scenarios {
  source = """
    for folder, _, names in os.walk("rejects"):
        for name in names:
            print(f"Would delete \{folder}/\{name}")
            print("Would delete", Path("backup", name).resolve())
            if not args.dry_run:
                os.remove(os.path.join(folder, name))
                os.remove("backup/" + name)
    """
  expect_report(with_parser(source), Report {
    in_real_run: """
      line 11: os.remove() deletes a file or folder
      line 12: os.remove() deletes a file or folder
      """,
    verdict: :clean,
  })
}

test "two bare names don't announce a move to another folder, even if the name changes"
    with scenarios {
  source = """
    for photo in Path("card").glob("*.JPG"):
        target = Path("library") / photo.name.lower()
        print(f"\{photo.name} -> \{target.name}")
        if not args.dry_run:
            shutil.move(photo, target)
    """
  expect_report(with_parser(source), Report {
    in_real_run: "line 10: shutil.move() renames or moves a file",
    unannounced: """
      line 10: shutil.move() renames or moves a file
            6  loops    | for photo in Path("card").glob("*.JPG"):
            9  is true  | if not args.dry_run:
           10  here     | shutil.move(photo, target)
      """,
    verdict: :incomplete,
  })
}

test "a move to keepers doesn't announce one to the trash" with scenarios {
  source = """
    keepers, trash = Path("keepers"), Path("trash")
    for photo in Path("card").glob("*.jpg"):
        print(f"Would move \{photo.name} to \{keepers}")
        if not args.dry_run:
            shutil.move(photo, trash / photo.name)
    """
  expect_report(with_parser(source), Report {
    in_real_run: "line 10: shutil.move() renames or moves a file",
    unannounced: """
      line 10: shutil.move() renames or moves a file
            7  loops    | for photo in Path("card").glob("*.jpg"):
            9  is true  | if not args.dry_run:
           10  here     | shutil.move(photo, trash / photo.name)
      """,
    verdict: :incomplete,
  })
}

test "a constant isn't checked in place of a -n that never reaches it" with scenarios {
  source = """
    import argparse, os
    DRY_RUN = False
    def rename(name):
        print("rename", name, "to", name.lower())
        if not DRY_RUN:
            os.rename(name, name.lower())
    def main():
        parser = argparse.ArgumentParser()
        parser.add_argument("-n", action="store_true", help="only show what would be done")
        DRY_RUN = parser.parse_args().n
        for name in os.listdir():
            rename(name)
    main()
    """
  expect run_on(source)
    == refusal("tidy.py: it has both DRY_RUN and -n, so name its switch with --preview or --apply")
  expect_verdict(source, :changes_files, "--preview -n", preview: "with -n")
}

test "a constant that's set twice is refused, even by name" with scenarios {
  source = """
    import os
    DRY_RUN = False
    DRY_RUN = True  # Take this line out when the preview looks right.
    for name in os.listdir():
        print("rename", name, "to", name.lower())
        if not DRY_RUN:
            os.remove(name)
    """
  expect run_on(source, "--preview DRY_RUN") == refusal(
    "tidy.py: DRY_RUN is set to True or False on lines 2 and 3, so keep just one of those, or name "
      + "another switch with --preview or --apply"
  )
}

type Bearing = harmless | casts_doubt | sets_again

// Each is put beside `DRY_RUN = False`.
table Neighbor  | bearing: Bearing | python: Str {
  again         | :sets_again      | "DRY_RUN = True"
  same          | :sets_again      | "DRY_RUN = False"
  annotated     | :sets_again      | "DRY_RUN: bool = True"
  chained       | :sets_again      | "QUIET = DRY_RUN = True"
  paired        | :sets_again      | "count, [DRY_RUN, rest] = 0, (True, 1)"
  option        | :casts_doubt     | "parser.add_argument('-n')"
  searched      | :casts_doubt     | "quiet = '-n' in sys.argv"
  computed      | :casts_doubt     | "DRY_RUN = bool(input())"
  unpacked      | :casts_doubt     | "quiet, DRY_RUN = True, input()"
  starred       | :casts_doubt     | "first, *DRY_RUN = input()"
  augmented     | :casts_doubt     | "DRY_RUN |= True"
  conditional   | :casts_doubt     | "if input(): DRY_RUN = True"
  local         | :casts_doubt     | "def main(): DRY_RUN = True"
  global        | :casts_doubt     | "def main(): global DRY_RUN; DRY_RUN = True"
  in_class      | :casts_doubt     | "class Settings: DRY_RUN = True"
  walrus        | :casts_doubt     | "print(DRY_RUN := input())"
  looped        | :casts_doubt     | "for DRY_RUN in [True]: pass"
  managed       | :casts_doubt     | "with open('a') as DRY_RUN: pass"
  imported      | :casts_doubt     | "from settings import DRY_RUN"
  only_read     | :harmless        | "quiet = DRY_RUN"
  only_declared | :harmless        | "DRY_RUN: bool"
  parameter     | :harmless        | "def main(DRY_RUN=True): pass"
  keyword       | :harmless        | "dict(DRY_RUN=True)"
  attribute     | :harmless        | "def start(self): self.DRY_RUN = True"
  key           | :harmless        | "def start(seen): seen[DRY_RUN] = True"
  comment       | :harmless        | "print('there is no -n')  # DRY_RUN = True"
  other_option  | :harmless        | "parser.add_argument('-v', '--name')"
}

test "a constant gets a verdict just if nothing else may be the switch" with scenarios {
  neighbor = each(Neighbor.all)
  source = each("DRY_RUN = False\n{neighbor.python}", "{neighbor.python}\nDRY_RUN = False")
  options = each("", "--preview DRY_RUN", "--apply DRY_RUN")
  result = run_on(source, options)
  if neighbor.bearing is :sets_again or (neighbor.bearing is :casts_doubt and options == "") {
    expect result.exit_code == 2 and result.stdout == ""
    expect result.stderr.contains("DRY_RUN") and result.stderr.contains("--preview or --apply")
    expect result.stderr.contains("lines 1 and 2") == (neighbor.bearing is :sets_again)
  } else {
    expect result.stdout.starts_with("tidy.py: the preview is the script run with DRY_RUN = ")
  }
}

test "an option is checked however often a constant is set" with scenarios {
  source = "import sys\nDRY_RUN = True\nDRY_RUN = False\nDRY_RUN = '--dry-run' in sys.argv"
  expect_verdict(source, :clean, each("", "--preview --dry-run"))
}

test "a copy to the backup doesn't announce one over the library" with scenarios {
  source = """
    for photo in Path("library").glob("*.jpg"):
        spare = Path("backup") / photo.name
        print(f"Would copy \{photo} to \{spare}")
        if not args.dry_run:
            shutil.copy2(spare, photo)
    """
  expect_report(with_parser(source), Report {
    in_real_run: "line 10: shutil.copy2() copies a file",
    unannounced: """
      line 10: shutil.copy2() copies a file
            6  loops    | for photo in Path("library").glob("*.jpg"):
            9  is true  | if not args.dry_run:
           10  here     | shutil.copy2(spare, photo)
      """,
    verdict: :incomplete,
  })
}

test "deleting a duplicate doesn't announce deleting the one that's kept" with scenarios {
  source = """
    for photo in Path("card").glob("*.jpg"):
        kept = Path("library") / photo.name
        print(f"Would delete \{photo}, a copy of \{kept}")
        if not args.dry_run:
            kept.unlink()
    """
  expect_report(with_parser(source), Report {
    in_real_run: "line 10: .unlink() deletes a file or folder",
    unannounced: """
      line 10: .unlink() deletes a file or folder
            6  loops    | for photo in Path("card").glob("*.jpg"):
            9  is true  | if not args.dry_run:
           10  here     | kept.unlink()
      """,
    verdict: :incomplete,
  })
}

test "a deletion may be announced beside files that are kept" with scenarios {
  source = """
    for photo in Path("rejects").glob("*.jpg"):
        raw, sidecar = photo.with_suffix(".cr3"), photo.with_suffix(".xmp")
        print(f"Keeping \{raw}, deleting the rejected \{photo} and \{sidecar}")
        if not args.dry_run:
            photo.unlink()
            sidecar.unlink()
    for clip in Path("card").glob("*.mov"):
        print(f"\{clip} is the same as \{Path('library') / clip.name}, deleting it")
        if not args.dry_run:
            clip.unlink()
    """
  expect_report(with_parser(source), Report {
    in_real_run: """
      line 10: .unlink() deletes a file or folder
      line 11: .unlink() deletes a file or folder
      line 15: .unlink() deletes a file or folder
      """,
    verdict: :clean,
  })
}

test "a move into the working folder doesn't pass for a rename" with scenarios {
  source = """
    for photo in Path("library").rglob("*.jpg"):
        new = photo.name.replace(" ", "_")
        print(f"\{photo.name} -> \{new}")
        if not args.dry_run:
            photo.rename(new)
    """
  expect_report(with_parser(source), Report {
    in_real_run: "line 10: .rename() renames or moves a file",
    unannounced: """
      line 10: .rename() renames or moves a file
            6  loops    | for photo in Path("library").rglob("*.jpg"):
            9  is true  | if not args.dry_run:
           10  here     | photo.rename(new)
      """,
    verdict: :incomplete,
  })
}

test "a rename in place, a move with its folder and a link shown backward are clean"
    with scenarios {
  source = """
    for photo in Path("library").rglob("*.jpg"):
        new = photo.name.replace(" ", "_")
        print(f"\{photo.name} -> \{new}")
        if not args.dry_run:
            photo.rename(photo.with_name(new))
    for raw in Path("card").glob("*.CR3"):
        target = Path("library") / raw.name.lower()
        print(f"Would move \{raw.name} to \{target}")
        if not args.dry_run:
            shutil.move(raw, target)
    for pick in Path("picks").glob("*.tif"):
        shortcut = Path("best") / pick.name
        print(f"Would link \{shortcut} -> \{pick.resolve()}")
        if not args.dry_run:
            shortcut.symlink_to(pick.resolve())
    """
  expect_report(with_parser(source), Report {
    in_real_run: """
      line 10: .rename() renames or moves a file
      line 15: shutil.move() renames or moves a file
      line 20: .symlink_to() creates a link
      """,
    verdict: :clean,
  })
}

test "a preview that saves or trashes photos isn't clean" with scenarios {
  source = """
    from PIL import Image
    from send2trash import send2trash
    for photo in Path("card").glob("*.jpg"):
        print("Would save", photo)
        Image.open(photo).save(photo)
    for reject in Path("rejects").glob("*.jpg"):
        print("Would delete", reject)
        send2trash(reject)
    """
  expect_report(with_parser(source), Report {
    in_preview: """
      line 10: .save() writes a file
            8  loops  | for photo in Path("card").glob("*.jpg"):
           10  here   | Image.open(photo).save(photo)
      line 13: send2trash.send2trash() deletes a file or folder
           11  loops  | for reject in Path("rejects").glob("*.jpg"):
           13  here   | send2trash(reject)
      """,
    in_real_run: """
      line 10: .save() writes a file
      line 13: send2trash.send2trash() deletes a file or folder
      """,
    verdict: :changes_files,
  })
}

test "a message that a condition can skip isn't enough" with scenarios {
  source = """
    for photo in Path("card").iterdir():
        if photo.suffix == ".tmp":
            print("Would delete", photo)
        if not args.dry_run:
            photo.unlink()
    """
  expect_report(with_parser(source), Report {
    in_real_run: "line 10: .unlink() deletes a file or folder",
    left_out: """
      line 10: .unlink() deletes a file or folder
            6  loops    | for photo in Path("card").iterdir():
            9  is true  | if not args.dry_run:
           10  here     | photo.unlink()
        It can happen without this message:
            6  loops        | for photo in Path("card").iterdir():
            7  may be true  | if photo.suffix == ".tmp":
            8  here         | print("Would delete", photo)
      """,
    verdict: :incomplete,
  })
}

test "a message that needs --verbose is listed apart from one that's missing" with scenarios {
  source = """
    def say(text):
        if args.verbose:
            print(text)
    for photo in Path("card").glob("*.JPG"):
        new = photo.with_name(photo.name.lower())
        say(f"\{photo} -> \{new}")
        if not args.dry_run:
            photo.rename(new)
            photo.with_suffix(".xmp").unlink()
    """
  expect_report(with_parser(source, flags: "--verbose"), Report {
    in_real_run: """
      line 14: .rename() renames or moves a file
      line 15: .unlink() deletes a file or folder
      """,
    unannounced: """
      line 15: .unlink() deletes a file or folder
           10  loops    | for photo in Path("card").glob("*.JPG"):
           13  is true  | if not args.dry_run:
           15  here     | photo.with_suffix(".xmp").unlink()
      """,
    left_out: """
      line 14: .rename() renames or moves a file
           10  loops    | for photo in Path("card").glob("*.JPG"):
           13  is true  | if not args.dry_run:
           14  here     | photo.rename(new)
        It can happen without this message:
           10  loops        | for photo in Path("card").glob("*.JPG"):
           12  calls say    | say(f"\{photo} -> \{new}")
            8  may be true  | if args.verbose:
            9  here         | print(text)
      """,
    verdict: :incomplete,
  })
}

test "ten renames don't show them all" with scenarios {
  source = """
    plan = [(photo, photo.with_name(photo.name.lower())) for photo in Path("card").glob("*.JPG")]
    if args.dry_run:
        for old, new in plan[:10]:
            print(f"\{old} -> \{new}")
        print(len(plan), "in all")
    else:
        for old, new in plan:
            old.rename(new)
    """
  expect_report(with_parser(source), Report {
    in_real_run: "line 13: .rename() renames or moves a file",
    left_out: """
      line 13: .rename() renames or moves a file
            7  is false  | if args.dry_run:
           12  loops     | for old, new in plan:
           13  here      | old.rename(new)
        It can happen without this message:
            7  is true  | if args.dry_run:
            8  loops    | for old, new in plan[:10]:
            9  here     | print(f"\{old} -> \{new}")
      """,
    verdict: :incomplete,
  })
}

test "a return after the first message leaves the others out" with scenarios {
  source = """
    def purge(folder):
        for photo in folder.glob("*.jpg"):
            if args.dry_run:
                print("Would delete", photo)
                return
            photo.unlink()
    purge(Path("rejects"))
    """
  expect_report(with_parser(source), Report {
    in_real_run: "line 11: .unlink() deletes a file or folder",
    left_out: """
      line 11: .unlink() deletes a file or folder
           12  calls purge  | purge(Path("rejects"))
            7  loops        | for photo in folder.glob("*.jpg"):
            8  is false     | if args.dry_run:
           11  here         | photo.unlink()
        It can happen without this message:
           12  calls purge  | purge(Path("rejects"))
            7  loops        | for photo in folder.glob("*.jpg"):
            8  is true      | if args.dry_run:
            9  here         | print("Would delete", photo)
      """,
    verdict: :incomplete,
  })
}

test "a list that grows after it's shown isn't all shown" with scenarios {
  source = """
    photos = list(Path("card").iterdir())
    doomed = [photo for photo in photos if photo.suffix == ".tmp"]
    for photo in doomed:
        print("Would delete", photo)
    doomed.extend([photo for photo in photos if photo.stat().st_size < 50000])
    if not args.dry_run:
        for photo in doomed:
            photo.unlink(missing_ok=True)
    """
  expect_report(with_parser(source), Report {
    in_real_run: "line 13: .unlink() deletes a file or folder",
    left_out: """
      line 13: .unlink() deletes a file or folder
           11  is true  | if not args.dry_run:
           12  loops    | for photo in doomed:
           13  here     | photo.unlink(missing_ok=True)
        It can happen without this message:
            8  loops  | for photo in doomed:
            9  here   | print("Would delete", photo)
      """,
    verdict: :incomplete,
  })
}

test "a test of a value that has changed is another test" with scenarios {
  source = """
    for photo in Path("card").glob("*.jpg"):
        reject = photo.stat().st_size == 0
        if reject:
            print("Would delete", photo)
        reject = reject or photo.name.startswith("_")
        if reject:
            if not args.dry_run:
                photo.unlink()
    """
  expect_report(with_parser(source), Report {
    in_real_run: "line 13: .unlink() deletes a file or folder",
    left_out: """
      line 13: .unlink() deletes a file or folder
            6  loops        | for photo in Path("card").glob("*.jpg"):
           11  may be true  | if reject:
           12  is true      | if not args.dry_run:
           13  here         | photo.unlink()
        It can happen without this message:
            6  loops        | for photo in Path("card").glob("*.jpg"):
            8  may be true  | if reject:
            9  here         | print("Would delete", photo)
      """,
    verdict: :incomplete,
  })
}

test "a message in each arm, after the change or hidden by --quiet is enough" with scenarios {
  source = """
    def say(text):
        if not args.quiet:
            print(text)
    for photo in Path("card").iterdir():
        target = Path("library") / photo.name
        if target.exists():
            continue
        try:
            if not args.dry_run:
                shutil.move(photo, target)
            if photo.suffix == ".mov":
                say(f"Moving the clip \{photo} to \{target}")
            else:
                say(f"Moving the photo \{photo} to \{target}")
        except OSError as problem:
            print("error:", problem)
    for reject in Path("rejects").iterdir():
        if args.purge:
            say(f"Deleting \{reject}")
        if args.purge and not args.dry_run:
            reject.unlink()
    """
  expect_report(with_parser(source, flags: "--quiet --purge"), Report {
    in_real_run: """
      line 17: shutil.move() renames or moves a file
      line 28: .unlink() deletes a file or folder
      """,
    verdict: :clean,
  })
}

test "a plan may be shown in another order, and carried out in part" with scenarios {
  source = """
    def show(plan):
        if not plan:
            print("Nothing to do")
            return
        for number, (old, new) in enumerate(sorted(plan), 1):
            if old != new:
                print(f"\{number}: \{old} -> \{new}")
    def carry_out(plan):
        for source, target in plan:
            if source == target or target.exists():
                continue
            source.rename(target)
    plan = []
    for photo in Path("card").iterdir():
        if photo.suffix.lower() == ".jpg":
            plan.append((photo, photo.with_name(photo.name.lower())))
    show(plan)
    if not args.dry_run and input("Go on? ") == "y":
        carry_out(plan)
    """
  expect_report(with_parser(source), Report {
    in_real_run: "line 17: .rename() renames or moves a file",
    verdict: :clean,
  })
}

test "a move's message covers the folder that's made for it" with scenarios {
  source = """
    from datetime import datetime
    for photo in sorted(Path("card").glob("*.jpg")):
        taken = datetime.fromtimestamp(photo.stat().st_mtime)
        folder = Path("library") / taken.strftime("%Y/%m")
        print(f"\{photo} -> \{folder / photo.name}")
        if not args.dry_run:
            folder.mkdir(parents=True, exist_ok=True)
            shutil.move(photo, folder / photo.name)
    """
  expect_report(with_parser(source), Report {
    in_real_run: """
      line 12: .mkdir() creates a folder
      line 13: shutil.move() renames or moves a file
      """,
    verdict: :clean,
  })
}

test "a copy's folder may be made in a helper, after the plan is shown" with scenarios {
  source = """
    def back_up(old, new):
        os.makedirs(os.path.dirname(new), exist_ok=True)
        shutil.copy2(old, new)
    plan = []
    for name in os.listdir("card"):
        plan.append((os.path.join("card", name), os.path.join("backup", "raw", name)))
    for old, new in plan:
        print("Copy", old, "to", new)
    if not args.dry_run:
        for old, new in plan:
            back_up(old, new)
    """
  expect_report(with_parser(source), Report {
    in_real_run: """
      line 7: os.makedirs() creates a folder
      line 8: shutil.copy2() copies a file
      """,
    verdict: :clean,
  })
}

test "a move's folder may be made only if it's missing" with scenarios {
  source = """
    for photo in sorted(Path().glob("*_blurry.jpg")):
        if args.dry_run:
            print(f"Would move \{photo} to rejects")
            continue
        if not os.path.isdir("rejects"):
            os.mkdir("rejects")
        shutil.move(photo, "rejects")
    """
  expect_report(with_parser(source), Report {
    in_real_run: """
      line 11: os.mkdir() creates a folder
      line 12: shutil.move() renames or moves a file
      """,
    verdict: :clean,
  })
}

test "a move's message covers the folders above its own" with scenarios {
  source = """
    library = Path("library")
    for photo in sorted(Path("card").glob("*.jpg")):
        new = library / "2020" / photo.name
        print(f"Move \{photo.name} to 2020/\{photo.name}")
        if not args.dry_run:
            library.mkdir(exist_ok=True)
            new.parent.mkdir(exist_ok=True)
            photo.rename(new)
    """
  expect_report(with_parser(source), Report {
    in_real_run: """
      line 11: .mkdir() creates a folder
      line 12: .mkdir() creates a folder
      line 13: .rename() renames or moves a file
      """,
    verdict: :clean,
  })
}

test "a folder beside or below a move's needs its own message, as does a log" with scenarios {
  source = """
    for photo in sorted(Path("card").glob("*.jpg")):
        folder = Path("library") / "2020"
        print(f"\{photo} -> \{folder / photo.name}")
        if not args.dry_run:
            os.makedirs(folder, exist_ok=True)
            os.makedirs(folder / "thumbs", exist_ok=True)
            os.makedirs("library/spare", exist_ok=True)
            shutil.move(photo, folder / photo.name)
            (folder / "last.log").write_text(photo.name)
    """
  expect_report(with_parser(source), Report {
    in_real_run: """
      line 10: os.makedirs() creates a folder
      line 11: os.makedirs() creates a folder
      line 12: os.makedirs() creates a folder
      line 13: shutil.move() renames or moves a file
      line 14: .write_text() writes a file
      """,
    unannounced: """
      line 11: os.makedirs() creates a folder
            6  loops    | for photo in sorted(Path("card").glob("*.jpg")):
            9  is true  | if not args.dry_run:
           11  here     | os.makedirs(folder / "thumbs", exist_ok=True)
      line 12: os.makedirs() creates a folder
            6  loops    | for photo in sorted(Path("card").glob("*.jpg")):
            9  is true  | if not args.dry_run:
           12  here     | os.makedirs("library/spare", exist_ok=True)
      line 14: .write_text() writes a file
            6  loops    | for photo in sorted(Path("card").glob("*.jpg")):
            9  is true  | if not args.dry_run:
           14  here     | (folder / "last.log").write_text(photo.name)
      """,
    verdict: :incomplete,
  })
}

test "a move that has no matching message covers no folder" with scenarios {
  source = """
    for photo in sorted(Path("card").glob("*.jpg")):
        new = Path("library") / photo.name.lower()
        print(f"\{photo.name} -> \{new.name}")
        if not args.dry_run:
            new.parent.mkdir(exist_ok=True)
            shutil.move(photo, new)
    """
  expect_report(with_parser(source), Report {
    in_real_run: """
      line 10: .mkdir() creates a folder
      line 11: shutil.move() renames or moves a file
      """,
    unannounced: """
      line 10: .mkdir() creates a folder
            6  loops    | for photo in sorted(Path("card").glob("*.jpg")):
            9  is true  | if not args.dry_run:
           10  here     | new.parent.mkdir(exist_ok=True)
      line 11: shutil.move() renames or moves a file
            6  loops    | for photo in sorted(Path("card").glob("*.jpg")):
            9  is true  | if not args.dry_run:
           11  here     | shutil.move(photo, new)
      """,
    verdict: :incomplete,
  })
}

test "a setting that may keep its default lets the preview delete" with scenarios {
  source = """
    photos = sorted(Path("card").glob("*.jpg"))
    from dataclasses import dataclass
    @dataclass
    class Settings:
        dry_run: bool = False
        def __init__(self, dry_run):
            if Path("settings.json").exists():
                self.dry_run = dry_run
    settings = Settings(dry)
    for photo in photos:
        print("delete", photo)
        if not settings.dry_run:
            photo.unlink()
    """
  expect_report(with_parser(source, "-n --dry-run"), Report {
    in_preview: """
      line 18: .unlink() deletes a file or folder
           15  loops        | for photo in photos:
           17  may be true  | if not settings.dry_run:
           18  here         | photo.unlink()
      """,
    in_real_run: "line 18: .unlink() deletes a file or folder",
    verdict: :changes_files,
  })
}

test "the option's other name is checked too" with scenarios {
  source = """
    photos = sorted(Path("card").glob("*.jpg"))
    for photo in photos:
        print("delete", photo)
        if "--dry-run" not in sys.argv:
            photo.unlink()
    """
  expect_report(with_parser(source, "-n --dry-run"), Report {
    preview: "with -n",
    in_preview: """
      line 10: .unlink() deletes a file or folder
            7  loops        | for photo in photos:
            9  may be true  | if "--dry-run" not in sys.argv:
           10  here         | photo.unlink()
      """,
    in_real_run: "line 10: .unlink() deletes a file or folder",
    verdict: :changes_files,
  })
}

// What a script does under one name, given the two others, to get each verdict.
table under_one_name(verdict: Verdict, a: Str, b: Str) -> Text {
  :changes_files    | _ | _ => "if dry and lacks('{a}', '{b}'): os.remove('a.jpg')"
  :unknown          | _ | _ => "if dry and lacks('{a}', '{b}'): os.system('')"
  :incomplete       | _ | _ => "if dry and lacks('{a}', '{b}'): sys.exit()"
  :maybe_incomplete | _ | _ => "if not dry and '{a}' in sys.argv and '{b}' in sys.argv: os.system('')"
  :clean            | _ | _ => ""
}

test "the report is for the name with the worst verdict, and a tie goes to the checked or first one" (
  verdicts: [Verdict; 3],
  is_named: Bool,
) with scenarios {
  source = """
    import argparse, os, sys
    def lacks(a, b): return a not in sys.argv and b not in sys.argv
    parser = argparse.ArgumentParser()
    parser.add_argument('-n', '--test', '--dry-run', action='store_true')
    dry = parser.parse_args().test
    {under_one_name(verdicts[0], "--test", "--dry-run")}
    {under_one_name(verdicts[1], "-n", "--dry-run")}
    {under_one_name(verdicts[2], "-n", "--test")}
    print('delete a.jpg'); dry or os.remove('a.jpg')
    """
  options = if is_named { "--preview --test" } else { "" }
  for worst in [Verdict.changes_files, :unknown, :incomplete, :maybe_incomplete, :clean] {
    for at in if is_named { [1, 0, 2] } else { [2, 0, 1] } {
      if verdicts[at] != worst { continue }
      return expect_verdict(source, worst, options, "with {["-n", "--test", "--dry-run"][at]}")
    }
  }
}

test "a name counts however it's declared, but another option's doesn't" with scenarios {
  (declaration, is_same) = each(
    ("names = ['-n', '--dry-run']; add(*names)", true),
    ("add('--dry-run'); add('-n', dest='dry_run')", true),
    ("parser = parser.add_subparsers().add_parser('tidy'); add('--dry-run', '-n')", true),
    ("import optparse; optparse.OptionParser().add_option('-n', '--dry-run')", true),
    ("import click; click.option('-n', '--dry-run', 'dry')", true),
    ("add('--dry-run'); add('-n', '--numbers')", false),
    ("add('--dry-run'); parser.add_argument('-n', dest='dry_run', action='store_false')", false),
    ("add('--dry-run'); print('-n', '--dry-run')", false),
  )
  source = """
    import argparse, os, sys
    parser = argparse.ArgumentParser()
    def add(*names, **more): parser.add_argument(*names, action='store_true', **more)
    {declaration}
    print('delete a.jpg')
    if '--dry-run' not in sys.argv: os.remove('a.jpg')
    """
  if is_same {
    expect_verdict(source, :changes_files, preview: "with -n")
  } else {
    expect_verdict(source, :clean)
  }
}

test "an option such as --apply is checked under each name" with scenarios {
  source = """
    import argparse, os, sys
    parser = argparse.ArgumentParser()
    parser.add_argument('-y', '--apply', action='store_true')
    print('delete a.jpg')
    if parser.parse_args().apply:
      os.remove('a.jpg')

    """
  options = each("", "--apply --apply")
  expect_verdict(source, :clean, options, preview: "without --apply")
  partial = source + "  if '--apply' not in sys.argv: os.remove('b.jpg')"
  expect_verdict(partial, :incomplete, options, preview: "without -y")
}

test "a destination that's left over from another photo isn't announced" with scenarios {
  source = """
    photos = sorted(Path("card").glob("*.jpg"))
    for photo in photos:
        new = Path("library") / photo.name
        print(f"\{photo} -> \{new}")
    if not dry:
        for photo in photos:
            photo.rename(new)
    """
  expect_report(with_parser(source, "-n --dry-run"), Report {
    in_real_run: "line 12: .rename() renames or moves a file",
    unannounced: """
      line 12: .rename() renames or moves a file
           10  is true  | if not dry:
           11  loops    | for photo in photos:
           12  here     | photo.rename(new)
      """,
    verdict: :incomplete,
  })
}

test "a counter that only the preview keeps announces no move" with scenarios {
  source = """
    photos = sorted(Path("card").glob("*.jpg"))
    n = 1
    for photo in photos:
        new = f"card/trip_\{n}.jpg"
        if dry:
            print(f"\{photo} -> \{new}")
            n += 1
        else:
            photo.rename(new)
    """
  expect_report(with_parser(source, "-n --dry-run"), Report {
    in_real_run: "line 14: .rename() renames or moves a file",
    unannounced: """
      line 14: .rename() renames or moves a file
            8  loops     | for photo in photos:
           10  is false  | if dry:
           14  here      | photo.rename(new)
      """,
    verdict: :incomplete,
  })
}

test "a counter that only the real run keeps leaves its folder unannounced too" with scenarios {
  source = """
    photos = sorted(Path("card").glob("*.jpg"))
    n = 1
    for photo in photos:
        folder = Path(f"library/roll\{n}")
        print(f"\{photo} -> \{folder / photo.name}")
        if not dry:
            folder.mkdir()
            photo.rename(folder / photo.name)
            n += 1
    """
  expect_report(with_parser(source, "-n --dry-run"), Report {
    in_real_run: """
      line 12: .mkdir() creates a folder
      line 13: .rename() renames or moves a file
      """,
    unannounced: """
      line 12: .mkdir() creates a folder
            8  loops    | for photo in photos:
           11  is true  | if not dry:
           12  here     | folder.mkdir()
      line 13: .rename() renames or moves a file
            8  loops    | for photo in photos:
           11  is true  | if not dry:
           13  here     | photo.rename(folder / photo.name)
      """,
    verdict: :incomplete,
  })
}

test "a free name that's only shown announces no move" with scenarios {
  source = """
    photos = sorted(Path("card").glob("*.jpg"))
    def unique(path):
        while path.exists():
            path = path.with_name(f"\{path.stem}_1\{path.suffix}")
        return path
    for photo in photos:
        new = Path("library") / photo.name
        print(f"\{photo} -> \{unique(new)}")
        if not dry:
            photo.rename(new)
    """
  expect_report(with_parser(source, "-n --dry-run"), Report {
    in_real_run: "line 15: .rename() renames or moves a file",
    unannounced: """
      line 15: .rename() renames or moves a file
           11  loops    | for photo in photos:
           14  is true  | if not dry:
           15  here     | photo.rename(new)
      """,
    verdict: :incomplete,
  })
}

test "a counter and a free name that both runs use are clean" with scenarios {
  source = """
    photos = sorted(Path("card").glob("*.jpg"))
    def unique(path):
        while path.exists():
            path = path.with_name(f"\{path.stem}_1\{path.suffix}")
        return path
    n = 1
    for photo in photos:
        new = unique(Path("library") / f"trip_\{n:04d}.jpg")
        if dry:
            print(f"\{photo} -> \{new}")
        else:
            photo.rename(new)
        n += 1
    """
  expect_report(with_parser(source, "-n --dry-run"), Report {
    in_real_run: "line 17: .rename() renames or moves a file",
    verdict: :clean,
  })
}

test "a second loop may work the same names out again" with scenarios {
  source = """
    photos = sorted(Path("card").glob("*.jpg"))
    for n, photo in enumerate(photos, 1):
        new = Path("library") / f"trip_\{n}.jpg"
        print(f"\{photo} -> \{new}")
    if "--dry-run" not in sys.argv and "-n" not in sys.argv:
        for n, photo in enumerate(photos, 1):
            new = Path("library") / f"trip_\{n}.jpg"
            photo.rename(new)
    """
  expect_report(with_parser(source, "-n --dry-run"), Report {
    in_real_run: "line 13: .rename() renames or moves a file",
    verdict: :clean,
  })
}

test "a free name that's kept beside its path is clean" with scenarios {
  source = """
    for name in sorted(os.listdir("card")):
        new_name = f"trip_\{name}"
        new_path = os.path.join("card", new_name)
        n = 1
        while os.path.exists(new_path):
            new_name = f"trip_\{n}_\{name}"
            new_path = os.path.join("card", new_name)
            n += 1
        if dry:
            print(f"Would rename \{name} -> \{new_name}")
        else:
            os.rename(os.path.join("card", name), new_path)
    """
  expect_report(with_parser(source), Report {
    in_real_run: "line 17: os.rename() renames or moves a file",
    verdict: :clean,
  })
}

test "a search may break off once it finds a free name" with scenarios {
  source = """
    card = Path("card")
    for photo in sorted(card.glob("*.jpg")):
        n = 1
        while True:
            name = f"\{photo.stem}_\{n}.jpg"
            new = card / name
            if not new.exists():
                break
            n += 1
        print(f"\{photo.name} -> \{name}")
        if not dry:
            photo.rename(new)
    """
  expect_report(with_parser(source), Report {
    in_real_run: "line 17: .rename() renames or moves a file",
    verdict: :clean,
  })
}

test "a helper may give back both the free name and its path" with scenarios {
  source = """
    def free(folder, stem):
        name = f"\{stem}.jpg"
        path = os.path.join(folder, name)
        n = 1
        while os.path.exists(path):
            name = f"\{stem}_\{n}.jpg"
            path = os.path.join(folder, name)
            n += 1
        return name, path
    for old in sorted(os.listdir("card")):
        new_name, new_path = free("card", "trip_" + os.path.splitext(old)[0])
        print(f"\{old} -> \{new_name}")
        if not dry:
            os.rename(os.path.join("card", old), new_path)
    """
  expect_report(with_parser(source), Report {
    in_real_run: "line 19: os.rename() renames or moves a file",
    verdict: :clean,
  })
}

test "a message may show the folder and then the free name, which covers the folder"
    with scenarios {
  source = """
    folder = Path("library")
    for photo in sorted(Path("card").glob("*.jpg")):
        name = photo.name
        new = folder / name
        n = 1
        while new.exists():
            name = f"\{photo.stem}_\{n}\{photo.suffix}"
            new = folder / name
            n += 1
        print(f"\{photo} -> \{folder}/\{name}")
        if not dry:
            folder.mkdir(exist_ok=True)
            photo.rename(new)
    """
  expect_report(with_parser(source), Report {
    in_real_run: """
      line 17: .mkdir() creates a folder
      line 18: .rename() renames or moves a file
      """,
    verdict: :clean,
  })
}

test "a path that's one try behind its name isn't announced" with scenarios {
  source = """
    card = Path("card")
    for photo in sorted(card.glob("*.jpg")):
        name = "trip.jpg"
        new = card / name
        n = 1
        while new.exists():
            new = card / name
            name = f"trip_\{n}.jpg"
            n += 1
        print(f"\{photo.name} -> \{name}")
        if not dry:
            photo.rename(new)
    """
  expect_report(with_parser(source), Report {
    in_real_run: "line 17: .rename() renames or moves a file",
    unannounced: """
      line 17: .rename() renames or moves a file
            7  loops    | for photo in sorted(card.glob("*.jpg")):
           16  is true  | if not dry:
           17  here     | photo.rename(new)
      """,
    verdict: :incomplete,
  })
}

test "a search that stops between the name and its path announces no move" with scenarios {
  source = """
    card = Path("card")
    for photo in sorted(card.glob("*.jpg")):
        name = "trip.jpg"
        new = card / name
        n = 1
        while new.exists():
            name = f"trip_\{n}.jpg"
            if not (card / name).exists():
                break
            new = card / name
            n += 1
        print(f"\{photo.name} -> \{name}")
        if not dry:
            photo.rename(new)
    """
  expect_report(with_parser(source), Report {
    in_real_run: "line 19: .rename() renames or moves a file",
    unannounced: """
      line 19: .rename() renames or moves a file
            7  loops    | for photo in sorted(card.glob("*.jpg")):
           18  is true  | if not dry:
           19  here     | photo.rename(new)
      """,
    verdict: :incomplete,
  })
}

test "a script may look for just one name of the option that turns its real run on" with scenarios {
  source = """
    import argparse, glob, os, sys
    parser = argparse.ArgumentParser()
    parser.add_argument("-y", "--apply", action="store_true")
    parser.parse_args()
    for photo in glob.glob("card/*.jpg"):
        print("delete", photo)
        if "--apply" in sys.argv:
            os.remove(photo)
    """
  report = """
    tidy.py: the preview is the script run without --apply

    File changes reachable in the preview: none

    Unrecognized calls in the preview: none

    File changes reachable in the real run: 1
      line 8: os.remove() deletes a file or folder

    Real changes with no matching preview message: none

    Unrecognized calls in the real run only: none

    CLEAN. The preview is harmless, and announces every real change.

    """
  expect run_on(source) == CommandResult { stdout: report }
}

test "two options that turn the same real run on are both left out of the preview" with scenarios {
  source = """
    import argparse, glob, os
    parser = argparse.ArgumentParser()
    parser.add_argument("--apply", action="store_true")
    parser.add_argument("--go", dest="apply", action="store_true")
    args = parser.parse_args()
    for photo in glob.glob("card/*.jpg"):
        print("delete", photo)
        if args.apply:
            os.remove(photo)
    """
  report = """
    tidy.py: the preview is the script run without --apply

    File changes reachable in the preview: none

    Unrecognized calls in the preview: none

    File changes reachable in the real run: 1
      line 9: os.remove() deletes a file or folder

    Real changes with no matching preview message: none

    Unrecognized calls in the real run only: none

    CLEAN. The preview is harmless, and announces every real change.

    """
  expect run_on(source) == CommandResult { stdout: report }
}

test "a script that can change a file without any name of --apply is never clean" with scenarios {
  source = """
    import argparse, os, sys
    parser = argparse.ArgumentParser()
    def add(*names, to=parser): to.add_argument(*names, dest='go', action='store_true')
    def store(name, value): parser.add_argument(name, dest='go', action='store_const', const=value)
    def commands(*names):
      all = parser.add_subparsers()
      add('-y', '--apply', to=all.add_parser('tidy')); add(*names, to=all.add_parser('purge'))
    def is_on(words=None): return parser.parse_args(words).go
    print('delete a.jpg')

    """
  guard = each(
    "add('-y', '--apply'); sys.argv.append('-y'); '-y' in sys.argv",
    "add('--apply'); add('--go'); sys.argv += ['--go']; is_on()",
    "add('--apply'); add('--go'); is_on(['--go'])",
    "add('--apply'); add('--go'); parser.set_defaults(go=True); is_on()",
    "commands('-y', '--yearly'); is_on()",
    "commands('-y'); is_on(['purge', '-y'])",
    "store('--apply', not input()); store('--list', not input()); is_on()",
  )
  expect_verdict(
    "{source}{guard} and os.remove('a.jpg')",
    :changes_files,
    preview: "without --apply",
  )
}

test "any name of --apply may be taken off the command line" with scenarios {
  source = """
    import argparse, os, sys
    argparse.ArgumentParser().add_argument('-y', '--apply', action='store_true')
    go = '-y' in sys.argv or '--apply' in sys.argv
    if '-y' in sys.argv: sys.argv.remove('-y')
    if '--apply' in sys.argv: sys.argv.remove('--apply')
    for photo in sys.argv[1:]: print('delete', photo); go and os.remove(photo)
    """
  expect_verdict(source, :clean, preview: "without --apply")
}
