// Works out when each change is made, and when each message is printed.
//
// The walk has found all that can happen, and what each call may call. This goes through the script
// again with terms for values, so that it knows which tests are the same ones, even across runs.
part ways
part statements
part expressions
part objects
part containers
part calls
part library

import ../catalog { Behavior, Method }
import ../logic { Condition, TooTangled, no, yes }
import ../syntax { Argument, Comparison, Entry, ExpressionId, Script, StatementId }
import ../terms { Arm, Draw, Gathering, Kind, Object, Term, Terms }
import ../values { Atom, Closure, ObjectId }
import ../walk { Spot, Survey, top_frame }

// A change or a message is given by its position among the run's findings.
pub type Deed = change(Int) | message(Int)

pub data Event {
  deed: Deed,
  condition: Condition,
  values: List<Term>,  // a change's files, or what a message prints
}

pub data Traces { terms: Terms, preview: List<Event>, real: List<Event> }

// The `count`th thing that an expression makes during one call.
data Place { call: Object, site: ExpressionId, count: Int }

// A variable of a call, or an attribute of an object.
data Slot { owner: Object, name: Text }
type SlotId = Size

// What's kept from one pass through the script to the next.
data Memory {
  places: Set<Place> = Set.of([Place { call: 0, site: 0, count: 0 }]),  // the first is the top level
  slots: Set<Slot> = Set(),
  changed_results: Set<Text> = Set(),  // the operations whose results the script may change
  learned: Int = 0,  // goes up whenever a pass finds something that it should have begun with
}

type Tracer {
  survey: read Survey,
  script: read Script,
  terms: Terms,
  memory: Memory,
  way: Way = Way {},
  jumps: Map<Target, Way> = Map(),
  frame: ObjectId = top_frame,
  calls: Map<ObjectId, Object> = Map.of_pairs([(top_frame, 0)]),  // the latest of each frame
  counts: Map<(Object, ExpressionId), Int> = Map(),
  objects: Map<Object, Made> = Map(),
  fields: Map<Object, Set<Text>> = Map(),
  busy: List<Term> = [],  // the turns of the loops that are under way
  events: List<Event> = [],
}

// This much takes a few seconds.
const effort = 5_000_000

pub fn follow(preview: Survey, real: Survey) -> Traces {
  var memory = Memory {}, effort_left = effort
  loop {
    learned = memory.learned
    var traces = Traces { terms: Terms(effort_left), preview: [], real: [] }
    traces.preview = make_pass(preview, edit traces, edit memory)
    traces.real = make_pass(real, edit traces, edit memory)
    if memory.learned == learned { return traces }
    effort_left = traces.terms.logic.effort_left
  }
}

fn make_pass(survey: Survey, edit traces: Traces, edit memory: Memory) -> List<Event> {
  script = survey.script()
  var tracer = Tracer {
    survey,
    script,
    terms: replace(edit traces.terms, Terms(0)),
    memory: replace(edit memory, Memory {}),
  }

  tracer.execute_block(script.scopes[script.top].body)
  traces.terms = take tracer.terms
  memory = take tracer.memory
  take tracer.events
}

fn Tracer.spot(self, site: ExpressionId) -> Spot { Spot { frame: @frame, site } }

fn Tracer.new_place(edit self, site: ExpressionId) -> Object {
  call = @calls[@frame]
  @counts.increment((call, site))
  place = Place { call, site, count: @counts[(call, site)] }
  @memory.places.add(place)
  @memory.places.position(place) else panic("it was just added")
}

fn Tracer.note(edit self, deed: Deed, values: [Term]) {
  @events.push(Event { deed, condition: @way.condition, values: copy values })
}

fn Tracer.nothing(edit self) -> Term { @terms.add(:nothing) }
fn Tracer.unset(edit self) -> Term { @terms.add(:named("unset")) }
fn Tracer.as_bool(edit self, condition: Condition) -> Term { @terms.add(:truth(condition)) }

// A value that's the same as no other, even in the other run.
fn Tracer.unknown(edit self) -> Term { @terms.make(:sealed, "unknown {@terms.count()}") }
