// Lets a test say what should be found in a script, by comments at the ends of its lines:
//
//   # preview   a change that only the preview can reach
//   # real      a change that only the real run can reach
//   # both      a change that either can reach
//   # ?         something unrecognized that the preview can reach
//
// A line may have a change and a question mark. Any other line must have no finding.
import ./findings { Findings }
import ./switch
import ./syntax { Syntax }
import ./walk

// Every script starts with this line, so the first line of a test's source is line 2.
const prelude = "import os, shutil, sys; from pathlib import Path; dry = '--dry-run' in sys.argv; "
  + "p = Path(input()); q = Path.home(); maybe = p.exists()\n"

pub fn findings_in(source: Str) -> Findings {
  script = Syntax.parse(prelude + source)
  walk.examine(script, switch.guess(script) else panic("the prelude has an option"))
}

table change_mark(in_preview: Bool, in_real: Bool) -> Str {
  true  | true  => " both"
  true  | false => " preview"
  false | true  => " real"
  false | false => ""
}

// Returns the lines whose comments are wrong, each with the comment that it should have.
pub fn mismarked(source: Str) -> List<Text> {
  findings = findings_in(source)
  var wrong = List<Text>()
  for index, text in source.lines() {
    line = index + 2
    var mark: Text = change_mark(
      findings.preview.changes.any(change => change.line == line),
      findings.real.changes.any(change => change.line == line),
    )
    if findings.preview.unrecognized.any(found => found.line == line) { mark.add(" ?") }
    (code, comment) = text.cut_text("  #")
    if (comment else "") != mark { wrong.push("{code}  #{mark}") }
  }

  wrong
}
