// Lets a test ask whether a script's preview announces its changes.
import ./marks { findings_in }
import ./wording { Action }

// For a script whose preview is harmless, and which has no unrecognized call.
pub fn is_clean(source: Str) -> Bool {
  verdict = findings_in(source).verdict()
  expect verdict is :clean | :incomplete
  verdict is :clean
}

// Whether a script that does one thing in its preview, and another for real, announces its changes.
pub fn is_announced(preview: Str, real: Str) -> Bool {
  findings = findings_in("import logging\nif dry: {preview}\nelse: {real}")
  expect not findings.real.changes.is_empty()
  findings.unannounced().is_empty()
}

pub type Outcome = announced | left_out | unmatched

// Scripts that begin with the same helpers. With `only`, changes of any other kind don't count.
pub data Scripts { helpers: Text, only: Action? = none }

// The worst that's found of any change.
pub fn Scripts.outcome(self, source: Str) -> Outcome {
  found = findings_in(@helpers + source)
  unannounced = found.unannounced()
  expect unannounced.all(change => change.skipped is none)
  is_complete = unannounced.is_empty() and found.left_out(unannounced).is_empty()
  expect found.verdict() == if is_complete { :clean } else { :incomplete }

  changes = found.real.changes.filter(change => @only is none or @only == change.action)
  expect not changes.is_empty()
  if changes.any(change => unannounced.has(change)) { return :unmatched }
  if changes.any(change => change.skipped is not none) { :left_out } else { :announced }
}

// Returns the sources that get the wrong answer.
pub fn Scripts.other_than(self, wanted: Outcome, sources: [Str]) -> List<Text> {
  sources.filter(source => @outcome(source) != wanted).map(source => Text(source))
}
