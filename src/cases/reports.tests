// The tests in this folder run the whole command on a script. Each expects the whole report, or
// else just its verdict.
import ../findings { Verdict }
import ../main { run_on }

// Puts a parser before the source, whose own lines then start at 6, plus one for each flag.
pub fn with_parser(source: Str, switch_names: Str = "--dry-run", flags: Str = "") -> Text {
  names = switch_names.words().map(name => "\"{name}\"").join(", ")
  others = flags.words().map(flag => "\nparser.add_argument(\"{flag}\", action=\"store_true\")")
  """
    import argparse, os, shutil, sys, time
    from pathlib import Path
    parser = argparse.ArgumentParser()
    parser.add_argument({names}, action="store_true"){others.join("")}
    args = parser.parse_args(); dry = args.dry_run
    {source}
    """
}

// Each section has its entries as they're printed, without the margin.
pub data Report {
  preview: Text = "with --dry-run",
  in_preview: Text = "",
  unrecognized_in_preview: Text = "",
  in_real_run: Text = "",
  unannounced: Text = "",
  left_out: Text = "",
  unrecognized_in_real_run: Text = "",
  verdict: Verdict,
}

table last_line(verdict: Verdict) -> Str {
  :changes_files    => "NOT CLEAN. The preview can reach a file change."
  :unknown          => "CAN'T TELL. The preview can reach a call that isn't recognized."
  :incomplete       => "INCOMPLETE. The preview is harmless, but doesn't announce every real change."
  :maybe_incomplete => "MAYBE INCOMPLETE. The preview is harmless, but the real run makes a call that isn't recognized."
  :clean            => "CLEAN. The preview is harmless, and announces every real change."
}

fn exit_code(verdict: Verdict) -> u8 {
  if verdict is :clean { 0 } else { 1 }
}

fn section(heading: Str, entries: Str) -> Text {
  if entries.is_empty() { return "{heading}: none\n\n" }
  count = entries.lines().count(line => line.starts_with("line "))
  "{heading}: {count}\n  {entries.replace("\n", "\n  ")}\n\n"
}

fn Report.text(self) -> Text {
  var text = "tidy.py: the preview is the script run {@preview}\n\n"
  text += section("File changes reachable in the preview", @in_preview)
  text += section("Unrecognized calls in the preview", @unrecognized_in_preview)
  text += section("File changes reachable in the real run", @in_real_run)
  text += section("Real changes with no matching preview message", @unannounced)
  if not @left_out.is_empty() {
    text += section("Real changes that the preview may leave out", @left_out)
  }

  text += section("Unrecognized calls in the real run only", @unrecognized_in_real_run)
  "{text}{last_line(@verdict)}\n"
}

pub fn expect_report(script: [u8], report: Report, options: Str = "") {
  result = run_on(script, options)
  expect result.stdout == report.text()
  expect result.stderr == "" and result.exit_code == exit_code(report.verdict)
}

pub fn expect_verdict(
  script: [u8],
  verdict: Verdict,
  options: Str = "",
  preview: Str = "with --dry-run",
) {
  result = run_on(script, options)
  expect result.stdout.starts_with("tidy.py: the preview is the script run {preview}\n")
  expect result.stdout.ends_with("\n{last_line(verdict)}\n")
  expect result.stderr == "" and result.exit_code == exit_code(verdict)
}
