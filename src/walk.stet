// Follows every way through a script, with the preview on or off, and notes what it reaches.
//
// It works like an interpreter whose values are sets of possibilities. Whatever it can't follow is
// reported as unrecognized, and is never assumed to be harmless.
part statements
part jumps
part expressions
part operators
part formats
part methods
part variables
part containers
part collections
part calls
part functions
part classes
part conversions
part library
part locations
part messages
part logs
part argparse
part survey
part switch_names

import ./arguments { Arguments }
import ./catalog { Behavior, Collector, Locator, Method, Reflection }
import ./coverage
import ./file_path { FilePath }
import ./findings { Change, Findings, Printing, Reason, Route, Run, Unrecognized, Waypoint }
import ./mentions { Message }
import ./path_set { PathSet }
import ./state { Count, Slot, State }
import ./switch { Mode, Switch }
import ./syntax { Argument, Comparison, Entry, ExpressionId, Handler, ScopeId, Script, StatementId }
import ./templates { Conversion, Style }
import ./values { Atom, Binding, Closure, ObjectId, Receiver, Value }
import ./wording { Action, Piece, Wording }

// The script's top level, whose attributes are the globals.
pub const top_frame = 0

// An expression, as reached by one chain of calls.
pub data Spot { frame: ObjectId, site: ExpressionId }

// Where an object comes from. Its id is the position of this in the walker's list.
type Origin =
  | top
  | frame(Frame)
  | instance(Spot, class: ObjectId)
  | library_class(Spot)
  | parser(Spot)
  | logger(name: Text)
  | log_handler(Spot)
  | container(Spot, role: Text, is_mapping: Bool)

// What one pass through the script has found.
data Notes {
  changes: Map<(Spot, Text), Change> = Map(),
  unrecognized: Map<(Spot, Text), Unrecognized> = Map(),
  missing_callees: Map<Spot, Unrecognized?> = Map(),
  printed: Map<Spot, Wording> = Map(),
  message_routes: Map<Spot, Route> = Map(),
  atoms: Map<Spot, Frozen<List<Atom>>> = Map(),
  executed: Set<(ObjectId, StatementId)> = Set(),
  loop_starts: Map<(ObjectId, StatementId), State> = Map(),
  parsers: Map<ObjectId, Parser> = Map(),
  viewed: Set<ObjectId> = Set(),  // the arguments and the results of vars()
  read_by_deferred: Set<Slot> = Set(),
}

type Walker {
  script: read Script,
  switch: Switch,
  is_switch_set: Bool,
  effort_left: Int,
  state: State = State {},
  frame: ObjectId = top_frame,
  jumps: Jumps = Jumps {},
  watches: List<Watch> = [],  // one for each `try` that the walker is inside
  notes: Notes = Notes {},
  is_deferring: Bool = false,
  is_muted: Bool = false,  // whether what's printed here announces nothing

  // The rest is kept from one pass to the next, and only grows.
  origins: Set<Origin> = Set.of([Origin.top]),
  containers: Map<ObjectId, Container> = Map(),
  classes: Map<ObjectId, Class> = Map(),
  strays: Value = Value.impossible(),
  additions: Map<FilePath, Value> = Map(),  // what's put in a library's list, by the list's name
  recursions: Map<ObjectId, Recursion> = Map(),
  set_by_deferred: Map<Slot, Value> = Map(),
  set_after_deferring: Map<Slot, Value> = Map(),
  learned: Int = 0,  // goes up whenever one of those grows
}

// The chains of calls in even a short script can be too many to follow in a lifetime. This much
// effort usually takes about half a minute.
const usual_effort = 1_000_000_000

pub data TooInvolved {}

// Fails rather than give findings that leave out some of the ways through the script.
pub fn examine(script: Script, switch: Switch, effort: Int = usual_effort) -> Findings {
  Surveys(script, switch, effort).findings() catch TooDeep(_) { fail TooInvolved {} }
}

type Surveys { preview: Survey, real: Survey }

fn Surveys.new(script: Script, switch: Switch, effort: Int = usual_effort) -> Surveys {
  Surveys {
    preview: survey(script, switch, :preview, effort),
    real: survey(script, switch, :real, effort),
  }
}

fn Surveys.findings(self) -> Findings {
  var found = Findings { preview: @preview.run(), real: @real.run() }
  coverage.check(edit found, @preview, @real)
  found
}

fn survey(script: Script, switch: Switch, mode: Mode, effort: Int = usual_effort) -> Survey {
  var walker = Walker { script, switch, is_switch_set: switch.is_set(mode), effort_left: effort }

  // What's learned late in a pass may matter to code that was followed earlier.
  loop {
    learned = walker.learned
    walker.make_pass()
    if walker.learned == learned { return Survey(walker) }
  }
}

fn Walker.make_pass(edit self) {
  @state = State {}
  @notes = Notes {}
  @create(top_frame)
  @store_variable("__name__", Value.literal("__main__"))
  for name in ["__file__", "__doc__"] { @store_variable(name, Value.ordinary(Wording.typed(name))) }
  @write(switch_slot(), Value.of(:bool(@is_switch_set)))
  @execute_block(@script.scopes[@script.top].body)
}

fn Notes.run(self) -> Run {
  claim every _, change in @changes { result.changes.has(change) }
  claim every _, found in @unrecognized { result.unrecognized.has(found) }
  claim every _, callee in @missing_callees {
    if callee is some(found) { result.unrecognized.has(found) }
  }

  Run {
    changes: @changes.values(),
    unrecognized: @unrecognized.values() + @missing_callees.filter_map((_, found) => found),
    messages: @printed.values().map(wording => Message(wording)),
  }
}

// The time that a step takes depends mostly on the size of the state, which it may copy or merge.
fn Walker.spend_effort(edit self) {
  @effort_left -= 30 + @state.slots.size + @state.objects.size + @state.locals.size
  if @effort_left < 0 { fail TooInvolved {} }
}

fn Walker.spot(self, site: ExpressionId) -> Spot { Spot { frame: @frame, site } }

fn Walker.object_id(edit self, origin: Origin) -> ObjectId {
  @origins.add(origin)
  @origins.position(origin) else panic("it was just added")
}

fn Walker.line(self, site: ExpressionId) -> Size { @script.expression(site).line }

fn Walker.pass_through(edit self, line: Size, take reason: Reason) {
  @state.route.push(Waypoint { line, reason })
}

// Ends this way through the script, and returns the state that it had.
fn Walker.leave(edit self) -> State { replace(edit @state, State.unreachable()) }

fn Walker.note_unrecognized(edit self, site: ExpressionId, what: Str) {
  // **Whatever is reached is noted,** and nothing that was noted before is dropped.
  claim if @state.is_reachable { @notes.unrecognized.has((@spot(site), what)) }
  claim every key, _ in old @notes.unrecognized { @notes.unrecognized.has(key) }

  if not @state.is_reachable { return }
  found = Unrecognized { line: @line(site), what, route: @state.route }
  edit known = @notes.unrecognized.get_or_insert((@spot(site), what), found)
  findings.keep_shared(edit known.route, @state.route)
}

fn Walker.note_change(
  edit self,
  site: ExpressionId,
  call: Str,
  action: Action,
  files: [PathSet],
  is_into_folder: Bool = false,
) {
  claim if @state.is_reachable { @notes.changes.has((@spot(site), call)) }
  claim every key, _ in old @notes.changes { @notes.changes.has(key) }

  if not @state.is_reachable { return }
  working_folder = @working_folder()
  found = Change {
    line: @line(site),
    call,
    action,
    files,
    is_into_folder,
    working_folder,
    route: @state.route,
  }

  edit change = @notes.changes.get_or_insert((@spot(site), call), found)
  findings.keep_shared(edit change.route, @state.route)
  change.working_folder.include(working_folder)
  if not is_into_folder { change.is_into_folder = false }
  for index, file in files { change.files[index].include(file) }
}
