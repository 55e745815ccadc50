// Code that doesn't run from start to end where it's met: generators, what a library calls, and
// recursions.
part of trace

// A generator, or another iterator, is followed where it's made. What it would do is then kept
// until something goes through it.
data Lazy {
  is_spent_by_use: Bool,       // A dict's view isn't.
  inputs: Map<SlotId, Term?>,  // what it read
  outputs: List<SlotId>,
  events: List<Event>,
  jumps: Map<Target, Condition>,
  catchers: List<Catcher>,
}

data Deferral {
  entry: Way,
  outer_jumps: Map<Target, Way>,
  outer_reads: Set<SlotId>,
  first_event: Int,
  first_place: Int,
}

fn Tracer.begin_deferring(edit self) -> Deferral {
  Deferral {
    entry: @way,
    outer_jumps: replace(edit @jumps, Map()),
    outer_reads: replace(edit @reads, Set()),
    first_event: @events.size,
    first_place: @places.size,
  }
}

fn Tracer.end_deferring(
  edit self,
  take deferral: Deferral,
  iterator: Term,
  is_spent_by_use: Bool = true,
) {
  jumps = replace(edit @jumps, take deferral.outer_jumps)
  for _, way in jumps { @include(way) }

  // The script goes on, even if the generator never ends.
  @way.condition = deferral.entry.condition
  reads = replace(edit @reads, take deferral.outer_reads)
    .filter(slot => not @is_newer(slot, deferral.first_place))
  outputs = @way.slots.filter_map((slot, value) => {
    is_output = deferral.entry.slots.get(slot) != value
      and not @is_newer(slot, deferral.first_place)
      and not @lazy.has(@memory.slots.key_at(slot).owner)
    if is_output { some(slot) } else { none }
  })

  @blur(outputs, @nothing())

  // Its changes are taken to happen in any case.
  events = @events.split_off(deferral.first_event)
  @events.append(events.filter(event => event.deed is not :message(_) | :crash))
  @reads.add_all(reads)
  @lazy[@object_of(iterator) else return] = Lazy {
    is_spent_by_use,
    inputs: Map.of(reads.keys(), slot => (slot, copy @way.slots.get(slot))),
    outputs,
    events,
    jumps: Map.of_pairs(jumps.map((target, way) => (target, way.condition))),
    catchers: @catchers,
  }
}

// What a generator sets depends on how far it has got.
fn Tracer.blur(edit self, slots: [SlotId], progress: Term) {
  for slot in slots {
    value = @way.slots.get(slot) else continue
    @way.slots[slot] = @taken_from(:particular, :so_far, [value, progress])
  }
}

// What it read and has changed since, in which case it may not do what it was found to.
fn Tracer.changed_inputs(edit self, iterator: Object) -> List<Term> {
  inputs = copy (@lazy.get(iterator) else return []).inputs
  @reads.extend(inputs.keys())
  inputs.filter_map((slot, then) => if @way.slots.get(slot) == then {
    none
  } else {
    copy @way.slots.get(slot)
  })
}

// Notes that something has gone through the value, and when it got to the end.
fn Tracer.use_up(edit self, value: Term, is_finished: Condition, how: Term) {
  for arm in @terms.arms(value) {
    object = @object_of(arm.value) else {
      is_shared = @terms.form(arm.value) is :shared(_, _)
      if is_shared and @reach([arm.value]).any(held => @lazy.has(held)) {
        @drop_items(arm.value, [how])
      }

      continue
    }

    lazy = copy @lazy.get(object) else continue
    if not lazy.is_spent_by_use { continue }
    others = @split(arm.condition)
    @resume(object, lazy, is_finished)
    progress = @terms.row([how, @as_bool(is_finished)])
    @blur(lazy.outputs, progress)
    @drop_items(arm.value, [progress])
    @include(others)
  }
}

fn Tracer.resume(edit self, object: Object, lazy: Lazy, is_finished: Condition) {
  if not @changed_inputs(object).is_empty() {
    for event in lazy.events.filter(event => event.deed is :change(_)) {
      @note(event.deed, event.values.map(_ => @terms.make(:particular, :any_file, [@unknown()])))
    }

    return
  }

  is_run = @terms.logic.both(@way.condition, is_finished)
  for event in lazy.events.filter(event => event.deed is :message(_) | :crash) {
    @events.push(Event { ..event, condition: @terms.logic.both(is_run, event.condition) })
  }

  for target, condition in lazy.jumps {
    if target is :handler(_) and not @catchers.any(catcher => catcher.target == target) { continue }
    otherwise = @split(@terms.logic.both(is_finished, condition))
    @jump(target)
    @way = otherwise
  }
}

// A handler that's around a loop, and wasn't around the making of its generator, can stop it too.
fn Tracer.may_fail_to_give(edit self, iterable: Term, item: Term) {
  lazy = @lazy.get(@object_of(iterable) else return) else return
  if lazy.is_spent_by_use and lazy.catchers != @catchers { @offer(:of_library(@snapshot(item))) }
}

// All of its items, after which an iterator has none left.
fn Tracer.take_items(edit self, value: Term) -> Term {
  items = @items_of(value)
  @use_up(value, yes, @nothing())
  items
}

fn Tracer.call_generator(edit self, id: ObjectId, parameters: [Term], site: ExpressionId) -> Term {
  built = @script.built.get(site)
  deferral = if built is none { some(@begin_deferring()) } else { none }
  list = @create(site, :sequence, @terms.row([]))
  @yielded[id] = list
  _ = @run_frame(id, parameters)
  if built == "set" {
    @change(list, contents_slot, :keep(@terms.make(:computed, :python("builtins.set")), true))
  }

  if deferral is some(begun) { @end_deferring(begun, list) }
  list
}

// Calls the call's first argument.
fn Tracer.call_given(edit self, call: Call, arguments: Call) -> Term {
  @call(@argument_or_none(call, 0), @first_argument_atoms(call.site), arguments)
}

fn Tracer.first_argument_atoms(self, site: ExpressionId) -> List<Atom> {
  :call(_, [first, ..]) = @script.expression(site).form else return []
  @survey.atoms(@spot(first.value))
}

fn Tracer.map_or_filter(edit self, collector: Collector, how: Term, call: Call) -> Term {
  var source = @argument_or_none(call, 1)
  is_zipped = call.positional.size > 2
  if is_zipped {
    source = @side_by_side(:zip, source, how, call.after_first())
  }

  list = @create(call.site, :sequence, @terms.row([]))
  turn = @begin_turn(call.site, source)
  item = turn.drawn.item
  var result = item
  if @argument_or_none(call, 0) != @nothing() {
    positional: List<Term> = if is_zipped { @terms.parts(item) } else { [item] }
    result = @call_given(call, Call { site: call.site, positional })
  }

  dropped = @split(if collector is :filter { @truth(result) } else { yes })
  @extend(list, @terms.row([if collector is :filter { item } else { result }]))
  @include(dropped)
  _ = @end_turn(turn)
  @contents(list)
}

// A pool keeps its function's error. What's run at exit isn't traced, since it sees a later state.
fn Tracer.schedule(edit self, name: Str, call: Call) -> Term {
  if name == "atexit.register" { return @argument_or_none(call, 0) }
  depth = @catchers.size
  failed = @catch_errors(call.site, ["BaseException"])
  result = @call_given(call, call.after_first())
  @catchers.truncate(depth)
  @land(failed)
  @terms.row([result])
}

// Follows the functions that the walk found a library calling here, as if in a loop of which
// nothing is known. Returns what they give.
fn Tracer.call_back(
  edit self,
  call: Call,
  is_wanted: fn(Str) -> Bool,
  receiver: [Term] = [],
) -> List<Term> {
  frames = @survey.calls_at(@spot(call.site)).filter(id => {
    is_wanted(@name_of(id)) and @name_of(id) is not "__enter__" | "__exit__"
  })

  frames.map(id => {
    catchers = replace(edit @catchers, [])
    results = @create(call.site, :sequence, @terms.row([]))
    turn = @begin_turn(
      call.site,
      @taken_from(:computed, :calls, call.all().filter(value => not @is_function(value))),
    )
    given = receiver + [@terms.add(:spread(turn.drawn.item))]
    result = @call_frame(id, Call { site: call.site, positional: given })
    @extend(results, @terms.row([result]))
    _ = @end_turn(turn)
    @catchers = catchers
    @terms.make(:sealed, :results, [@snapshot(results)])
  })
}

// A recursion is a loop with a turn for each call. It goes through a list of those calls, which
// also has their arguments and their result, and which is the same in two runs only if they recur
// alike.
const result_slot = "result"

fn Tracer.run_frame(edit self, id: ObjectId, parameters: [Term]) -> Term {
  if not @survey.is_recursive(id) { return @enter(id, parameters) }
  site = @survey.frame(id).caller.site
  calls = @create(site, :sequence, @terms.make(:sealed, :calls))
  own = @object_of(calls) else panic("it was just made")
  @write(own, result_slot, @unset())
  for index, value in parameters { @write(own, "{index}", value) }
  turn = @begin_turn(site, calls)
  @recursions[id] = (own, turn)
  given = List.filled_by(parameters.size, index => @read(own, "{index}") else @unset())
  result = @enter(id, given)
  @end_recursion(id, result)
}

fn Tracer.recur(edit self, id: ObjectId, parameters: [Term], site: ExpressionId) -> Term {
  (own, turn) = copy @recursions.get(id) else return @unknown()
  for index, value in parameters { @write(own, "{index}", value) }
  @note(:recursion(own), @learn_carried(turn).values())
  for slot, symbol in turn.symbols {
    after = @terms.make(:particular, :after_call(site), [symbol] + copy @busy)
    @way.slots[slot] = @terms.shared(after, @terms.objects_in([turn.start.slots[slot]]))
  }

  @read(own, result_slot) else @unknown()
}

fn Tracer.end_recursion(edit self, id: ObjectId, result: Term) -> Term {
  (own, turn) = copy @recursions[id]
  calls = @events[turn.first_event..].filter(event => event.deed == :recursion(own))
  conditions = calls.map(event => @as_bool(event.condition))
  @write(own, contents_slot, if calls.is_empty() { @unknown() } else { @terms.row(conditions) })
  @write(own, result_slot, result)
  var position = 0
  for slot, last in @learn_carried(turn) {
    @define(turn, slot, calls.map(event => event.values[position]) + copy conditions + [last])
    if calls.is_empty() { @note_carried(turn, slot, last, is_tied: false) }
    @way.slots[slot] = @taken_from(:sealed, :at_the_end, [turn.start.slots[slot]])
    position += 1
  }

  @note_result(own, turn, result)
  _ = @leave_loop(turn)
  @read(own, result_slot) else result
}

// A recursion's result is that of some call which doesn't just hand on the next one's.
fn Tracer.note_result(edit self, own: Object, turn: Turn, result: Term) {
  symbol = turn.symbols.get(@slot(own, result_slot)) else return
  ends = @terms.arms(result).filter(arm => {
    not (@terms.form(arm.value) is :made(_, :after_call(_), [before, ..]) and before == symbol)
  })

  if ends is [only] {
    @note_one_turn(symbol, [turn.source], turn.drawn.turns, only.value)
  }
}
