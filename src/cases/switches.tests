// Finding the switch, naming it and refusing it.
import server/scenarios
import ../main { refusal, run_on }
import ./reports { Report, expect_report, expect_verdict }

test "a constant may be the switch" with scenarios {
  source = """
    import os
    DRY_RUN = True
    for name in os.listdir():
        print("Would rename", name, "to", name.lower())
        if not DRY_RUN:
            os.rename(name, name.lower())
    """
  expect_report(source, Report {
    preview: "with DRY_RUN = True",
    in_real_run: "line 6: os.rename() renames or moves a file",
    verdict: :clean,
  })
}

test "a constant may turn the real run on, but only if it's named" with scenarios {
  source = """
    import os
    LIVE = False
    for name in os.listdir():
        print("Would rename", name, "to", name.lower())
        if LIVE:
            os.rename(name, name.lower())
    """
  report = Report {
    preview: "with LIVE = False",
    in_real_run: "line 6: os.rename() renames or moves a file",
    verdict: :clean,
  }

  expect_report(source, report, "--apply LIVE")
  expect run_on(source)
    == refusal("tidy.py: no preview option was found, so name it with --preview or --apply")
}

test "the option can be named, either way round" with scenarios {
  source = "import os, sys\nif '-x' in sys.argv: os.remove('a')\nelse: print('remove a')"
  expect_verdict(source, :clean, "--apply -x", preview: "without -x")
  expect_verdict(source, :changes_files, "--preview -x", preview: "with -x")
  expect run_on(source, "--preview -x --apply -x").exit_code == 2
  constant = "import os\nLIVE = True\nif LIVE: os.mkdir('a')\nprint('mkdir a')"
  expect_verdict(constant, :clean, "--apply LIVE", preview: "with LIVE = False")
}

test "a constant isn't checked in place of a -n that never reaches it" with scenarios {
  source = """
    import argparse, os
    DRY_RUN = False
    def rename(name):
        print("rename", name, "to", name.lower())
        if not DRY_RUN:
            os.rename(name, name.lower())
    def main():
        parser = argparse.ArgumentParser()
        parser.add_argument("-n", action="store_true", help="only show what would be done")
        DRY_RUN = parser.parse_args().n
        for name in os.listdir():
            rename(name)
    main()
    """
  expect run_on(source)
    == refusal("tidy.py: it has both DRY_RUN and -n, so name its switch with --preview or --apply")
  expect_verdict(source, :changes_files, "--preview -n", preview: "with -n")
}

test "a constant that's set twice is refused, even by name" with scenarios {
  source = """
    import os
    DRY_RUN = False
    DRY_RUN = True  # Take this line out when the preview looks right.
    for name in os.listdir():
        print("rename", name, "to", name.lower())
        if not DRY_RUN:
            os.remove(name)
    """
  expect run_on(source, "--preview DRY_RUN") == refusal(
    "tidy.py: DRY_RUN is set to True or False on lines 2 and 3, so keep just one of those, or name "
      + "another switch with --preview or --apply"
  )
}

type Bearing = harmless | casts_doubt | sets_again

// Each is put beside `DRY_RUN = False`.
table Neighbor  | bearing: Bearing | python: Str {
  again         | :sets_again      | "DRY_RUN = True"
  same          | :sets_again      | "DRY_RUN = False"
  annotated     | :sets_again      | "DRY_RUN: bool = True"
  chained       | :sets_again      | "QUIET = DRY_RUN = True"
  paired        | :sets_again      | "count, [DRY_RUN, rest] = 0, (True, 1)"
  option        | :casts_doubt     | "parser.add_argument('-n')"
  searched      | :casts_doubt     | "quiet = '-n' in sys.argv"
  computed      | :casts_doubt     | "DRY_RUN = bool(input())"
  unpacked      | :casts_doubt     | "quiet, DRY_RUN = True, input()"
  starred       | :casts_doubt     | "first, *DRY_RUN = input()"
  augmented     | :casts_doubt     | "DRY_RUN |= True"
  conditional   | :casts_doubt     | "if input(): DRY_RUN = True"
  local         | :casts_doubt     | "def main(): DRY_RUN = True"
  global        | :casts_doubt     | "def main(): global DRY_RUN; DRY_RUN = True"
  in_class      | :casts_doubt     | "class Settings: DRY_RUN = True"
  walrus        | :casts_doubt     | "print(DRY_RUN := input())"
  looped        | :casts_doubt     | "for DRY_RUN in [True]: pass"
  managed       | :casts_doubt     | "with open('a') as DRY_RUN: pass"
  imported      | :casts_doubt     | "from settings import DRY_RUN"
  only_read     | :harmless        | "quiet = DRY_RUN"
  only_declared | :harmless        | "DRY_RUN: bool"
  parameter     | :harmless        | "def main(DRY_RUN=True): pass"
  keyword       | :harmless        | "dict(DRY_RUN=True)"
  attribute     | :harmless        | "def start(self): self.DRY_RUN = True"
  key           | :harmless        | "def start(seen): seen[DRY_RUN] = True"
  comment       | :harmless        | "print('there is no -n')  # DRY_RUN = True"
  other_option  | :harmless        | "parser.add_argument('-v', '--name')"
}

test "a constant gets a verdict just if nothing else may be the switch" with scenarios {
  neighbor = each(Neighbor.all)
  source = each("DRY_RUN = False\n{neighbor.python}", "{neighbor.python}\nDRY_RUN = False")
  options = each("", "--preview DRY_RUN", "--apply DRY_RUN")
  result = run_on(source, options)
  if neighbor.bearing is :sets_again or (neighbor.bearing is :casts_doubt and options == "") {
    expect result.exit_code == 2 and result.stdout == ""
    expect result.stderr.contains("DRY_RUN") and result.stderr.contains("--preview or --apply")
    expect result.stderr.contains("lines 1 and 2") == (neighbor.bearing is :sets_again)
  } else {
    expect result.stdout.starts_with("tidy.py: the preview is the script run with DRY_RUN = ")
  }
}

test "an option is checked however often a constant is set" with scenarios {
  source = "import sys\nDRY_RUN = True\nDRY_RUN = False\nDRY_RUN = '--dry-run' in sys.argv"
  expect_verdict(source, :clean, each("", "--preview --dry-run"))
}

test "a script whose files may swallow the option isn't clean" with scenarios {
  source = """
    import argparse, os
    parser = argparse.ArgumentParser()
    parser.add_argument("--dry-run", action="store_true")
    parser.add_argument("files", nargs=argparse.REMAINDER)
    args = parser.parse_args()
    for name in args.files:
        print("Would delete", name)
        if not args.dry_run:
            os.remove(name)
    """
  expect_verdict(source, :changes_files)
  expect_verdict(source.replace("REMAINDER", "ONE_OR_MORE"), :clean)
}

test "argparse stores False for an option that begins with --no-" with scenarios {
  source = """
    import argparse, os
    parser = argparse.ArgumentParser()
    parser.add_argument("--no-act", action=argparse.BooleanOptionalAction)
    print("Would delete a.jpg")
    if not parser.parse_args().no_act:
        os.remove("a.jpg")
    """
  expect_verdict(source, :changes_files, preview: "with --no-act")
  expect_verdict(source.replace("no-act", "dry-run").replace("no_act", "dry_run"), :clean)
}
