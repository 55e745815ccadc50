// Checking an option under each of its names.
import server/scenarios
import ../findings { Verdict }
import ./reports { Report, expect_report, expect_verdict, with_parser }

test "the option's other name is checked too" with scenarios {
  source = """
    photos = sorted(Path("card").glob("*.jpg"))
    for photo in photos:
        print("delete", photo)
        if "--dry-run" not in sys.argv:
            photo.unlink()
    """
  expect_report(with_parser(source, "-n --dry-run"), Report {
    preview: "with -n",
    in_preview: """
      line 10: .unlink() deletes a file or folder
            7  loops        | for photo in photos:
            9  may be true  | if "--dry-run" not in sys.argv:
           10  here         | photo.unlink()
      """,
    in_real_run: "line 10: .unlink() deletes a file or folder",
    verdict: :changes_files,
  })
}

// What a script does under one name, given the two others, to get each verdict.
table under_one_name(verdict: Verdict, a: Str, b: Str) -> Text {
  :changes_files    | _ | _ => "if dry and lacks('{a}', '{b}'): os.remove('a.jpg')"
  :unknown          | _ | _ => "if dry and lacks('{a}', '{b}'): os.system('')"
  :incomplete       | _ | _ => "if dry and lacks('{a}', '{b}'): sys.exit()"
  :maybe_incomplete | _ | _ => "if not dry and '{a}' in sys.argv and '{b}' in sys.argv: os.system('')"
  :clean            | _ | _ => ""
}

test "the report is for the name with the worst verdict, and a tie goes to the checked or first one" (
  verdicts: [Verdict; 3],
  is_named: Bool,
) with scenarios {
  source = """
    import argparse, os, sys
    def lacks(a, b): return a not in sys.argv and b not in sys.argv
    parser = argparse.ArgumentParser()
    parser.add_argument('-n', '--test', '--dry-run', action='store_true')
    dry = parser.parse_args().test
    {under_one_name(verdicts[0], "--test", "--dry-run")}
    {under_one_name(verdicts[1], "-n", "--dry-run")}
    {under_one_name(verdicts[2], "-n", "--test")}
    print('delete a.jpg'); dry or os.remove('a.jpg')
    """
  options = if is_named { "--preview --test" } else { "" }
  for worst in [Verdict.changes_files, :unknown, :incomplete, :maybe_incomplete, :clean] {
    for at in if is_named { [1, 0, 2] } else { [2, 0, 1] } {
      if verdicts[at] != worst { continue }
      return expect_verdict(source, worst, options, "with {["-n", "--test", "--dry-run"][at]}")
    }
  }
}

test "a name counts however it's declared, but another option's doesn't" with scenarios {
  (declaration, is_same) = each(
    ("names = ['-n', '--dry-run']; add(*names)", true),
    ("add('--dry-run'); add('-n', dest='dry_run')", true),
    ("parser = parser.add_subparsers().add_parser('tidy'); add('--dry-run', '-n')", true),
    ("import optparse; optparse.OptionParser().add_option('-n', '--dry-run')", true),
    ("import click; click.option('-n', '--dry-run', 'dry')", true),
    ("add('--dry-run'); add('-n', '--numbers')", false),
    ("add('--dry-run'); parser.add_argument('-n', dest='dry_run', action='store_false')", false),
    ("add('--dry-run'); print('-n', '--dry-run')", false),
  )
  source = """
    import argparse, os, sys
    parser = argparse.ArgumentParser()
    def add(*names, **more): parser.add_argument(*names, action='store_true', **more)
    {declaration}
    print('delete a.jpg')
    if '--dry-run' not in sys.argv: os.remove('a.jpg')
    """
  if is_same {
    expect_verdict(source, :changes_files, preview: "with -n")
  } else {
    expect_verdict(source, :clean)
  }
}

test "an option such as --apply is checked under each name" with scenarios {
  source = """
    import argparse, os, sys
    parser = argparse.ArgumentParser()
    parser.add_argument('-y', '--apply', action='store_true')
    print('delete a.jpg')
    if parser.parse_args().apply:
      os.remove('a.jpg')

    """
  options = each("", "--apply --apply")
  expect_verdict(source, :clean, options, preview: "without --apply")
  partial = source + "  if '--apply' not in sys.argv: os.remove('b.jpg')"
  expect_verdict(partial, :incomplete, options, preview: "without -y")
}

test "a script may look for just one name of the option that turns its real run on" with scenarios {
  source = """
    import argparse, glob, os, sys
    parser = argparse.ArgumentParser()
    parser.add_argument("-y", "--apply", action="store_true")
    parser.parse_args()
    for photo in glob.glob("card/*.jpg"):
        print("delete", photo)
        if "--apply" in sys.argv:
            os.remove(photo)
    """
  expect_report(source, Report {
    preview: "without --apply",
    in_real_run: "line 8: os.remove() deletes a file or folder",
    verdict: :clean,
  })
}

test "two options that turn the same real run on are both left out of the preview" with scenarios {
  source = """
    import argparse, glob, os
    parser = argparse.ArgumentParser()
    parser.add_argument("--apply", action="store_true")
    parser.add_argument("--go", dest="apply", action="store_true")
    args = parser.parse_args()
    for photo in glob.glob("card/*.jpg"):
        print("delete", photo)
        if args.apply:
            os.remove(photo)
    """
  expect_report(source, Report {
    preview: "without --apply",
    in_real_run: "line 9: os.remove() deletes a file or folder",
    verdict: :clean,
  })
}

test "a script that can change a file without any name of --apply is never clean" with scenarios {
  source = """
    import argparse, os, sys
    parser = argparse.ArgumentParser()
    def add(*names, to=parser): to.add_argument(*names, dest='go', action='store_true')
    def store(name, value): parser.add_argument(name, dest='go', action='store_const', const=value)
    def commands(*names):
      all = parser.add_subparsers()
      add('-y', '--apply', to=all.add_parser('tidy')); add(*names, to=all.add_parser('purge'))
    def is_on(words=None): return parser.parse_args(words).go
    print('delete a.jpg')

    """
  guard = each(
    "add('-y', '--apply'); sys.argv.append('-y'); '-y' in sys.argv",
    "add('--apply'); add('--go'); sys.argv += ['--go']; is_on()",
    "add('--apply'); add('--go'); is_on(['--go'])",
    "add('--apply'); add('--go'); parser.set_defaults(go=True); is_on()",
    "commands('-y', '--yearly'); is_on()",
    "commands('-y'); is_on(['purge', '-y'])",
    "store('--apply', not input()); store('--list', not input()); is_on()",
  )
  expect_verdict(
    "{source}{guard} and os.remove('a.jpg')",
    :changes_files,
    preview: "without --apply",
  )
}

test "any name of --apply may be taken off the command line" with scenarios {
  source = """
    import argparse, os, sys
    argparse.ArgumentParser().add_argument('-y', '--apply', action='store_true')
    go = '-y' in sys.argv or '--apply' in sys.argv
    if '-y' in sys.argv: sys.argv.remove('-y')
    if '--apply' in sys.argv: sys.argv.remove('--apply')
    for photo in sys.argv[1:]: print('delete', photo); go and os.remove(photo)
    """
  expect_verdict(source, :clean, preview: "without --apply")
}
