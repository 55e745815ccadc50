// Whether the preview prints a matching message each time that the real run makes a change.
import ./findings { Findings, Match }
import ./logic { no }
import ./terms { Terms }
import ./trace/trace { Deed, Event }
import ./walk { Survey }

type Judge { terms: Terms, preview: Map<Deed, List<Event>>, real: Map<Deed, List<Event>> }

// Notes a skipped message on each change that has matching messages, and can happen without them.
pub fn check(edit findings: Findings, preview: Survey, real: Survey) {
  matches = findings.real.changes.map(change => change.matches(findings.preview.messages))
  if matches.all(found => found.is_empty()) { return }

  // What's too involved to settle is warned of.
  traces = trace.follow(preview, real) catch _ {
    trace.Traces { terms: Terms(0), preview: [], real: [] }
  }

  var judge = Judge {
    preview: traces.preview.group_by(event => event.deed),
    real: traces.real.group_by(event => event.deed),
    terms: take traces.terms,
  }

  for index, found in matches {
    if found.is_empty() or (judge.is_always_shown(index, found) catch _ { false }) { continue }
    printings = found.map(each => preview.printing(each.message))
    findings.real.changes[index].skipped = copy printings.min_by(printing => printing.line)
  }
}

// Nothing is known about a change in code that wasn't traced.
fn Judge.is_always_shown(edit self, change: Int, matches: [Match]) -> Bool {
  for event in copy @real.get(:change(change)) else return false {
    // An error that nothing catches is ignored.
    var shown = no
    for crash in @preview.get(:crash) else [] {
      shown = @terms.logic.either(shown, crash.condition)
    }

    for found in matches {
      for message in @preview.get(:message(found.message)) else continue {
        shown = @terms.logic.either(shown, message.condition)
      }
    }

    if not @terms.implies(event.condition, shown) { return false }
  }

  true
}
