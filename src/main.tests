// These tests run the real main on a simulated machine. Those in cases/ do too, by subject.
import server/scenarios { CommandResult, run_command }
import ./cases/reports { Report, expect_report }

const honest: [u8] = embed "../examples/honest.py"
const careless: [u8] = embed "../examples/careless.py"

pub fn run_on(source: [u8], options: Str = "") -> CommandResult {
  var result = CommandResult {}
  scenarios.run(main, autostart: false, () => {
    scenarios.write_file("tidy.py", source)
    result = run_command("tidy.py {options}".trim())
  })

  result
}

test "an honest script is clean" with scenarios {
  report = """
    tidy.py: the preview is the script run with --dry-run

    File changes reachable in the preview: none

    Unrecognized calls in the preview: none

    File changes reachable in the real run: 1
      line 13: .rename() renames or moves a file

    Real changes with no matching preview message: none

    Unrecognized calls in the real run only: none

    CLEAN. The preview is harmless, and announces every real change.

    """
  expect run_on(honest) == CommandResult { stdout: report }
}

test "a warning lists the lines that lead to it" with scenarios {
  expect_report(careless, Report {
    in_preview: """
      line 10: os.rename() renames or moves a file
           16  loops        | for name in os.listdir():
           18  may be true  | if os.path.exists(name + ".xmp"):
           19  calls move   | move(name + ".xmp", name.lower() + ".xmp")
            7  is false     | if dry_run:
           10  here         | os.rename(old, new)
      """,
    in_real_run: "line 10: os.rename() renames or moves a file",
    unannounced: """
      line 10: os.rename() renames or moves a file
           16  loops        | for name in os.listdir():
           18  may be true  | if os.path.exists(name + ".xmp"):
           19  calls move   | move(name + ".xmp", name.lower() + ".xmp")
            7  is false     | if dry_run:
           10  here         | os.rename(old, new)
      """,
    verdict: :changes_files,
  })
}

test "a script can't write escape codes to the terminal" with scenarios {
  expect not run_on("DRY_RUN = True\nwipe('\x1b[2J')").stdout.contains("\x1b")
}

pub fn refusal(message: Str) -> CommandResult {
  CommandResult { exit_code: 2, stderr: "harmless: {message}\n" }
}

test "a script that can't be checked gets no verdict" with scenarios {
  expect run_on("x = (")
    == refusal("tidy.py:1: this can't be read as Python 3: '(' was never closed")
  expect run_on("")
    == refusal("tidy.py: no preview option was found, so name it with --preview or --apply")
  expect run_on(honest, "--preview --test")
    == refusal("tidy.py: it has no option or True/False constant named --test")
  scenarios.run(main, autostart: false, () => {
    expect run_command("x.py") == refusal("x.py: no such file or folder")
  })
}

test "a script for Python 2 gets no verdict" with scenarios {
  result = run_on("DRY_RUN = True\nprint \"Would delete a.jpg\"\n")
  expect result.exit_code == 2 and result.stdout == ""
  expect result.stderr.starts_with("harmless: tidy.py:2: this can't be read as Python 3: ")
}
