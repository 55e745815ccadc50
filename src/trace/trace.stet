// Works out when each change is made, and when each message is printed.
//
// The walk has found all that can happen, and what each call may call. This goes through the script
// again with terms for values, so that it knows which tests are the same ones, even across runs.
part ways
part statements
part loops
part errors
part expressions
part objects
part containers
part collections
part calls
part deferred
part classes
part library
part options
part logs

import ../catalog { Behavior, Collector, Method, Reflection }
import ../logic { Condition, TooTangled, no, yes }
import ../syntax {
  Argument, Comparison, Entry, ExpressionId, Handler, ScopeId, Script, StatementId,
}
import ../terms {
  Arm, CarriedIn, Dated, Draw, Gathering, Kind, Leftover, LoopValue, Numbering, Object, Operation,
  Search, Term, Terms,
}
import ../values { Atom, Closure, ObjectId }
import ../walk { Spot, Survey, top_frame }

// A change or a message is given by its position among the run's findings. A crash is an error that
// nothing catches.
pub type Deed = change(Int) | message(Int) | crash | recursion(Object)

pub data Event {
  deed: Deed,
  condition: Condition,
  turns: List<Term>,      // those of the loops around it
  lists: List<Term>,      // what those go through
  values: List<Term>,     // a change's files, or what a message prints
  working_folder: Term?,  // if the script has changed it
  text: Term?,            // a message's values, put together as they're printed
}

pub data Traces {
  terms: Terms,
  preview: List<Event> = [],
  real: List<Event> = [],
  outgrown: Set<Term> = Set(),  // what the preview found in lists that it then added to
}

// The `count`th thing that an expression makes during one call.
data Place { call: Object, site: ExpressionId, count: Int }

// These are there from the start.
const top: Object = 0        // the script's top level
const libraries: Object = 1  // their own data, such as sys.argv
const settings: Object = 2   // the working folder, and those of loggers and handlers

// A variable of a call, or an attribute of an object.
data Slot { owner: Object, name: Text }
type SlotId = Size

// What's kept from one pass through the script to the next.
data Memory {
  places: Set<Place> =
    Set.of([top, libraries, settings].map(id => Place { call: id, site: 0, count: 0 })),
  slots: Set<Slot> = Set(),
  loops: Map<LoopId, Map<SlotId, Carried>> = Map(),
  changed_results: Set<Operation> = Set(),  // the operations whose results the script may change
  learned: Int = 0,  // goes up whenever a pass finds something that it should have begun with
}

// A message still counts if only --quiet hides it, so the preview is also followed without that.
type TraceMode = preview | without_quiet | real

type Tracer {
  survey: read Survey,
  script: read Script,
  mode: TraceMode,
  terms: Terms,
  memory: Memory,
  way: Way = Way {},
  jumps: Map<Target, Way> = Map(),
  catchers: List<Catcher> = [],   // the last is tried first
  may_handle_exit: Bool = false,  // whether a bare `raise` may be an exit
  frame: ObjectId = top_frame,
  calls: Map<ObjectId, Object> = Map.of_pairs([(top_frame, top)]),  // the latest of each frame
  classes: Map<Term, ObjectId> = Map(),
  log_handlers: Set<Text> = Set(),
  yielded: Map<ObjectId, Term> = Map(),  // the list that each generator's frame adds to
  counts: Map<(Object, ExpressionId), Int> = Map(),
  places: Set<Object> = Set(),  // those of this pass, in order
  objects: Map<Object, Made> = Map(),
  fields: Map<Object, Set<Text>> = Map(),
  lazy: Map<Object, Lazy> = Map(),
  reads: Set<SlotId> = Set(),  // since the innermost iterator was begun
  recursions: Map<ObjectId, (Object, Turn)> = Map(),
  busy: List<Term> = [],  // the turns of the loops that are under way
  lists: List<Term> = [],
  looked_at: Map<Object, Set<Term>> = Map(),
  outgrown: Set<Term> = Set(),
  events: List<Event> = [],
  definitions: Map<Term, List<Definition>>,
}

// This much takes a few seconds.
const effort = 10_000_000

pub fn follow(preview: Survey, real: Survey) -> Traces {
  has_quiet = preview.script().expressions
    .any(each => each.form is :text(flag) and catalog.is_quiet_option(flag))
  var memory = Memory {}, effort_left = effort
  loop {
    learned = memory.learned
    var tracer = Tracer(preview, :preview, Terms(effort_left), memory, Map())
    var shown = tracer.make_pass()
    var outgrown = copy tracer.outgrown
    if has_quiet {
      tracer = tracer.go_on_to(preview, :without_quiet)
      shown.append(tracer.make_pass().filter(event => event.deed is :message(_)))
      outgrown.add_all(tracer.outgrown)
    }

    tracer = tracer.go_on_to(real, :real)
    made = tracer.make_pass()
    memory = take tracer.memory
    if memory.learned == learned {
      for _, definitions in tracer.definitions { memory.tell_apart(definitions) }
    }

    if memory.learned == learned {
      return Traces { terms: take tracer.terms, preview: shown, real: made, outgrown }
    }

    effort_left = tracer.terms.logic.effort_left
  }
}

fn Tracer.new(
  survey: Survey,
  mode: TraceMode,
  take terms: Terms,
  take memory: Memory,
  take definitions: Map<Term, List<Definition>>,
) -> Tracer {
  Tracer { survey, script: survey.script(), mode, terms, memory, definitions }
}

fn Tracer.go_on_to(take self, survey: Survey, mode: TraceMode) -> Tracer {
  Tracer(survey, mode, take @terms, take @memory, take @definitions)
}

fn Tracer.make_pass(edit self) -> List<Event> {
  @write(settings, contents_slot, @nothing())
  @execute_block(@script.scopes[@script.top].body)
  replace(edit @events, [])
}

fn Tracer.spot(self, site: ExpressionId) -> Spot { Spot { frame: @frame, site } }

fn Tracer.new_place(edit self, site: ExpressionId) -> Object {
  call = @calls[@frame]
  @counts.increment((call, site))
  place = Place { call, site, count: @counts[(call, site)] }
  @memory.places.add(place)
  id = @memory.places.position(place) else panic("it was just added")
  @places.add(id)
  id
}

fn Tracer.note(edit self, deed: Deed, values: [Term], text: Term? = none) {
  folder_slot = @memory.slots.position(Slot { owner: settings, name: "working folder" })
  @events.push(Event {
    deed,
    condition: @way.condition,
    turns: @busy,
    lists: @lists,
    values: copy values,
    working_folder: if folder_slot is some(slot) { copy @way.slots.get(slot) } else { none },
    text,
  })
}

fn Tracer.nothing(edit self) -> Term { @terms.add(:nothing) }
fn Tracer.unset(edit self) -> Term { @terms.add(:named("unset")) }
fn Tracer.as_bool(edit self, condition: Condition) -> Term { @terms.add(:truth(condition)) }

// A value that's the same as no other, even in the other run.
fn Tracer.unknown(edit self) -> Term { @terms.make(:sealed, :unknown(@terms.count())) }
