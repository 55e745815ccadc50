import ./wording { Wording }

fn rename(from: Str, to: Str) -> Change {
  files: List<PathSet> = [Wording.literal(from).paths, Wording.literal(to).paths]
  Change { line: 1, call: "os.rename", action: :rename, files, route: [] }
}

fn mystery() -> Unrecognized { Unrecognized { line: 2, what: "mystery()", route: [] } }

fn renaming_after(messages: [Str]) -> Findings {
  Findings {
    preview: Run { messages: messages.map(message => Message(Wording.literal(message))) },
    real: Run { changes: [rename("a", "b")] },
  }
}

test "a change is announced by a message with its action and all its files" {
  findings = renaming_after(["hello", "would rename a to b"])
  expect findings.verdict() == :clean and findings.unannounced().is_empty()
}

test "a message that leaves something out announces nothing" {
  findings = renaming_after([each("a to b", "rename a", "rename b", "delete a and b")])
  expect findings.verdict() == :incomplete and findings.unannounced() == [rename("a", "b")]
}

test "two messages about other renames don't add up to one" {
  expect renaming_after(["rename a to x", "rename y to b"]).verdict() == :incomplete
}

test "the worst finding decides the verdict" {
  var findings = renaming_after(["rename a to b"])
  findings.real.unrecognized.push(mystery())
  expect findings.verdict() == :maybe_incomplete
  findings.real.changes.push(rename("c", "d"))
  expect findings.verdict() == :incomplete
  findings.preview.unrecognized.push(mystery())
  expect findings.verdict() == :unknown
  findings.preview.changes.push(rename("a", "b"))
  expect findings.verdict() == :changes_files
}

test "a line that two ways pass through in different calls isn't shared" {
  condition = Waypoint { line: 2, reason: :undecided(false) }
  call = Waypoint { line: 3, reason: :calls("tidy") }
  var route: Route = [Waypoint { line: 2, reason: :decided(false) }, call, condition]
  keep_shared(edit route, [condition, call])
  expect route == [Waypoint { line: 2, reason: :decided(false) }, call]
}

test "a change whose message may be skipped is listed, unless its line already is" {
  var findings = renaming_after(["rename a to b"])
  findings.real.changes[0].skipped = Printing { line: 3, route: [] }
  findings.real.unrecognized.push(mystery())
  expect findings.verdict() == :incomplete
  expect findings.left_out(findings.unannounced()) == findings.real.changes
  findings.real.changes.push(rename("c", "d"))
  expect findings.left_out(findings.unannounced()).is_empty()
}

test "a folder is covered only by a message that announces a move" {
  made = Wording.literal("b").paths
  covers: List<Cover> = [Cover { message: 0, folder: made.all[0].absolute() }]
  folder = Change {
    line: 1,
    call: "os.mkdir",
    action: :make_folder,
    files: [made],
    route: [],
    covers,
  }

  expect is_announced(folder, [Message(Wording.literal("move a to b"))])
  expect not is_announced(folder, [Message(Wording.literal("delete b"))])
  expect not is_announced(folder, [])
}
