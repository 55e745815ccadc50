// What the two runs through a script found, and the verdict on it.
import ./file_path { FilePath }
import ./mentions { Files, Message }
import ./path_set { PathSet }
import ./wording { Action }

// Why a line is on the way to a warning.
pub type Reason = decided(Bool) | undecided(Bool) | loops | catches | calls(Text)

pub data Waypoint { line: Size, reason: Reason }
pub type Route = List<Waypoint>

// What's compared of each waypoint. Its depth tells a recursion's calls apart, and a condition may
// be decided on one turn of a loop and undecided on the next.
fn passages(route: Route) -> List<(Int, Waypoint)> {
  var found = List<(Int, Waypoint)>(), depth = 0
  for step in route {
    reason: Reason = if step.reason is :decided(truth) { :undecided(truth) } else { step.reason }
    found.push((depth, Waypoint { ..step, reason }))
    if reason is :calls(_) { depth += 1 }
  }

  found
}

// A chain of calls may come to a line in several ways, as on each turn of a loop or in a `finally`.
// Its warning keeps the lines that they all pass through.
pub fn keep_shared(edit route: Route, other: Route) {
  if route == other { return }
  theirs = Set.of(passages(other))
  var kept: Route = []
  for index, passage in passages(route) {
    if theirs.has(passage) { kept.push(route[index]) }
  }

  route = kept
}

// Where a message is printed, by one chain of calls.
pub data Printing { line: Size, route: Route }

// A message that matches a move, by its position, and the folder that the file goes into.
pub data Cover { message: Int, folder: FilePath }

// A call's name, as the report writes it.
pub fn title_of(call: Str) -> Text { "{call.trim_prefix("builtins.")}()" }

// There's one of these for each chain of calls that reaches the line.
pub data Change {
  line: Size,
  call: Text,  // its name in the catalog
  action: Action,
  files: List<PathSet>,          // a source comes before its destination
  is_into_folder: Bool = false,  // whether the destination is a folder, and not the file's new path
  working_folder: PathSet = PathSet.of(FilePath.of(:start)),
  route: Route,
  covers: List<Cover> = [],   // for a new folder, some of the moves that it's made for
  is_astray: Bool = false,    // whether the messages that fit it may show another destination
  skipped: Printing? = none,  // a matching message, if it can happen without any of them
}

// The report has one entry for all the chains of calls that reach a change.
fn Change.is_same_entry(self, other: Change) -> Bool { @line == other.line and @call == other.call }

pub fn Change.affected(self) -> Files {
  Files(@files, @working_folder, @action, @call, @is_into_folder)
}

// A call, or something else that may run code, whose effect on files isn't known.
pub data Unrecognized { line: Size, what: Text, route: Route }

pub data Run {
  changes: List<Change> = [],
  unrecognized: List<Unrecognized> = [],
  messages: List<Message> = [],
}

// Whether the message has the action, and at least one path of every file.
spec fn fits(message: Message, action: Action, files: Files) -> Bool {
  message.announces(action) and every paths in message.shown(files) { paths.size > 0 }
}

// For each of the files, the paths that the message shows, if it fits.
fn shown_if_fitting(message: Message, action: Action, files: Files) -> List<List<FilePath>>? {
  claim if message.shown(files) returns _ { (result is not none) == fits(message, action, files) }
  claim if result is some(shown) { shown == message.shown(files) }

  if not message.may_show(files) or not message.announces(action) { return none }
  shown = message.shown(files)
  if shown.any(paths => paths.is_empty()) { none } else { shown }
}

// The destinations' folders that the messages vouch for, if it makes a folder.
fn Change.made_for(self, messages: [Message]) -> List<FilePath> {
  // **Only a new folder is covered,** and only by a message that announces a move, a copy or a
  // link.
  claim if @action is not :make_folder or @covers.size == 0 { result.size == 0 }
  claim every folder in result {
    any cover in @covers {
      cover.folder == folder
        and messages.get(cover.message) is some(message)
        and announces_move(message)
    }
  }

  if @action is not :make_folder { return [] }
  @covers
    .filter(cover => messages.get(cover.message) is some(message) and announces_move(message))
    .map(cover => cover.folder)
}

fn announces_move(message: Message) -> Bool {
  message.announces(:rename) or message.announces(:duplicate) or message.announces(:link)
}

fn holds_any(path: FilePath, folders: [FilePath]) -> Bool {
  folders.any(folder => path.holds(folder))
}

// A file may have several paths, such as one from each arm of an `if`, and each needs a message.
fn are_announced(change: Change, files: Files, messages: [Message]) -> Bool {
  // **Each path of each file** is covered or is in a message that fits, and nothing more is asked.
  claim if every message in messages { message.shown(files) returns _ } {
    result
      == ((change.made_for(messages).size > 0
          or any message in messages { fits(message, change.action, files) })
        and every index in 0..files.each.size {
          every path in files.each[index] {
            holds_any(path, change.made_for(messages)) or any message in messages {
              fits(message, change.action, files) and message.shown(files)[index].has(path)
            }
          }
        })
  }

  made_for = change.made_for(messages)
  fitting = messages.filter_map(message => shown_if_fitting(message, change.action, files))
  for index, paths in files.each {
    if not paths.all(
      path => holds_any(path, made_for) or fitting.any(shown => shown[index].has(path))
    ) {
      return false
    }
  }

  not made_for.is_empty() or not fitting.is_empty()
}

pub fn is_announced(change: Change, messages: [Message]) -> Bool {
  claim result == (not change.is_astray and are_announced(change, change.affected(), messages))

  // Short of a move's folder, it takes one message that names both the action and all of the files.
  claim if result and (change.action is not :make_folder or change.covers.size == 0) {
    any message in messages {
      message.announces(change.action)
        and message.shown(change.affected()).size == change.files.size
        and every paths in message.shown(change.affected()) { paths.size > 0 }
    }
  }

  not change.is_astray and are_announced(change, change.affected(), messages)
}

// A message that fits a change, by its position, and the paths of each file that it shows.
pub data Match { message: Int, shown: List<List<FilePath>> }

pub fn fitting_messages(action: Action, files: Files, messages: [Message]) -> List<Match> {
  var found = List<Match>()
  for position, message in messages {
    shown = shown_if_fitting(message, action, files) else continue
    found.push(Match { message: position, shown })
  }

  found
}

// A change has none unless they show all of its paths.
pub fn Change.matches(self, messages: [Message]) -> List<Match> {
  files = @affected()
  found = fitting_messages(@action, files, messages)
  for index, paths in files.each {
    if not paths.all(path => found.any(each => each.shown[index].has(path))) { return [] }
  }

  found
}

// The worst comes first.
pub table Verdict  | summary: Str {
  changes_files    | "NOT CLEAN. The preview can reach a file change."
  unknown          | "CAN'T TELL. The preview can reach a call that isn't recognized."
  incomplete       | "INCOMPLETE. The preview is harmless, but doesn't announce every real change."
  maybe_incomplete | "MAYBE INCOMPLETE. The preview is harmless, but the real run makes a call that isn't recognized."
  clean            | "CLEAN. The preview is harmless, and announces every real change."
}

pub data Findings { preview: Run, real: Run }

pub fn Findings.unannounced(self) -> List<Change> {
  // **No change is lost.** Each has a matching message or is on the list, and none has both.
  claim every change in @real.changes {
    is_announced(change, @preview.messages) or result.has(change)
  }

  claim every change in result { not is_announced(change, @preview.messages) }

  @real.changes.filter(change => not is_announced(change, @preview.messages))
}

// The changes that have a matching message, which the preview may not print.
pub fn Findings.left_out(self, unannounced: [Change]) -> List<Change> {
  // **Each is in one of the two sections,**
  claim every change in @real.changes {
    change.skipped is none
      or result.has(change)
      or any other in unannounced { other.line == change.line and other.call == change.call }
  }

  // **and none is in both.**
  claim every change in result {
    change.skipped is not none
      and every other in unannounced { other.line != change.line or other.call != change.call }
  }

  @real.changes.filter(change => {
    change.skipped is not none and not unannounced.any(other => other.is_same_entry(change))
  })
}

pub fn Findings.verdict(self) -> Verdict {
  // **A preview that can change a file is never called harmless,**
  claim (result is :changes_files) == (@preview.changes.size > 0)

  // **and nor is one that can reach an unrecognized call.**
  claim if @preview.unrecognized.size > 0 { result is :changes_files | :unknown }

  // A script is clean just when there's nothing to warn about.
  claim (result is :clean)
    == (@preview.changes.size + @preview.unrecognized.size + @real.unrecognized.size == 0
      and every change in @real.changes {
        is_announced(change, @preview.messages) and change.skipped is none
      })

  if not @preview.changes.is_empty() { return :changes_files }
  if not @preview.unrecognized.is_empty() { return :unknown }
  if @real.changes.any(change => change.skipped is not none) { return :incomplete }
  if not @real.changes.all(change => is_announced(change, @preview.messages)) { return :incomplete }
  if not @real.unrecognized.is_empty() { return :maybe_incomplete }
  :clean
}

// Takes what's found under each of the switch's names, and returns the position and the verdict of
// the worst.
pub fn worst(all: [Findings]) -> (Size, Verdict) {
  require not all.is_empty()

  // **If the preview can change a file under any name, that's the verdict.**
  claim if all.any(each => each.preview.changes.size > 0) { result.1 is :changes_files }

  // None is worse, and a tie goes to the first.
  claim result.0 < all.size and result.1 == all[result.0].verdict()
  claim every at in 0..all.size { Int(all[at].verdict()) >= Int(result.1) }
  claim every at in 0..result.0 { all[at].verdict() != result.1 }

  verdicts = all.map(each => each.verdict())
  at = verdicts.find_min_by(verdict => Int(verdict)) else panic("there's at least one")
  (at, verdicts[at])
}

// A preview that prints nothing isn't clean if the real run changes anything.
pub proof fn silence_announces_nothing(findings: Findings) {
  require findings.preview.messages.size == 0 and findings.real.changes.size > 0
  claim findings.verdict() is not :clean
}
