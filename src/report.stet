// The text that the user reads.
import printf
import ./findings { Change, Findings, Printing, Reason, Route, Unrecognized, Verdict }
import ./switch { Switch }

data Item { line: Size, title: Text, route: Route, skipped: Printing? = none }

fn change_item(change: Change) -> Item {
  title = "{findings.title_of(change.call)} {change.action.title}"
  Item { line: change.line, title, route: change.route, skipped: change.skipped }
}

fn unrecognized_item(found: Unrecognized) -> Item {
  Item { line: found.line, title: found.what, route: found.route }
}

table describe(reason: Reason) -> Text {
  :decided(true)    => "is true"
  :decided(false)   => "is false"
  :undecided(true)  => "may be true"
  :undecided(false) => "may be false"
  :loops            => "loops"
  :catches          => "after an error"
  :calls(name)      => "calls {name}"
}

fn describe_preview(switch: Switch) -> Text {
  match switch.control {
    :flag => if switch.is_inverted { "without {switch.name}" } else { "with {switch.name}" }
    :constant(_) => "with {switch.name} = {if switch.is_inverted { "False" } else { "True" }}"
  }
}

type Report { source: [Text], text: Text = "" }

// A script could otherwise hide a warning with a terminal's escape codes.
fn Report.add_line(edit self, line: Str) { @text.add("{printf.replace_control_chars(line)}\n") }

fn Report.add_route(edit self, route: Route, end: Size) {
  rows = route.map(waypoint => (waypoint.line, describe(waypoint.reason))) + [(end, "here")]
  width = rows.map(((_, note)) => note.char_count()).max() else 0
  for (line, note) in rows {
    code = @source[line - 1].trim().replace("\t", " ")
    @add_line("    {"{line}".pad_start(5)}  {note.pad_end(width)}  | {code}")
  }
}

// A line that's reached by several chains of calls is listed once, with the first of them.
fn Report.add_section(edit self, heading: Str, items: [Item], is_warning: Bool) {
  var groups = Map<(Size, Text), List<Item>>()
  for item in items.sorted_by(item => item.line) {
    groups.get_or_insert((item.line, item.title), []).push(item)
  }

  @add_line("")
  @add_line("{heading}: {if groups.is_empty() { "none" } else { "{groups.size}" }}")
  for (line, title), group in groups {
    @add_line("  line {line}: {title}")
    if not is_warning { continue }
    @add_route(group[0].route, line)
    if group.size > 1 {
      @add_line(
        "    It's also reached by {(group.size - 1).with_noun("other chain", "other chains")} of calls."
      )
    }

    if group[0].skipped is some(message) {
      @add_line("    It can happen without this message:")
      @add_route(message.route, message.line)
    }
  }
}

pub fn render(
  name: Str,
  source: [Text],
  switch: Switch,
  findings: Findings,
  verdict: Verdict,
) -> Text {
  preview = findings.preview
  real = findings.real
  in_preview = Set.of(preview.unrecognized.map(found => (found.line, found.what)))
  only_real = real.unrecognized.filter(found => not in_preview.has((found.line, found.what)))

  var report = Report { source }
  report.add_line("{name}: the preview is the script run {describe_preview(switch)}")
  report.add_section(
    "File changes reachable in the preview",
    preview.changes.map(change_item),
    true,
  )
  report.add_section(
    "Unrecognized calls in the preview",
    preview.unrecognized.map(unrecognized_item),
    true,
  )
  report.add_section("File changes reachable in the real run", real.changes.map(change_item), false)
  unannounced = findings.unannounced()
  report.add_section(
    "Real changes with no matching preview message",
    unannounced.map(change_item),
    true,
  )
  left_out = findings.left_out(unannounced).map(change_item)
  if not left_out.is_empty() {
    report.add_section("Real changes that the preview may leave out", left_out, true)
  }

  report.add_section(
    "Unrecognized calls in the real run only",
    only_real.map(unrecognized_item),
    true,
  )
  report.add_line("")
  report.add_line(verdict.summary)
  report.text
}
