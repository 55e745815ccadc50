// A loop is followed for one turn, which stands for any.
//
// What one turn leaves for the next gets a new term, which is named after the loop's source and its
// first value. Two such terms stay equal, in one run or across both, only if each turn works them
// out alike. If it doesn't, the next pass gives them different versions.
part of trace

// What's been learned about a slot that a loop's turns may change.
data Carried {
  holders: Set<Object> = Set(),
  may_grow: Bool = false,  // whether it's anything but a list that only loses items
  version: Int = 0,
}

data LoopId { mode: TraceMode, place: Object }

data Definition { id: LoopId, slot: SlotId, next: Term }

data Turn {
  id: LoopId,
  entry: Way,
  outer_jumps: Map<Target, Way>,
  first_event: Int,
  first_place: Int,
  iterable: Term,
  source: Term,  // its items
  drawn: Draw,
  symbols: Map<SlotId, Term> = Map(),
  start: Way = Way {},
}

fn Tracer.for_each(
  edit self,
  target: ExpressionId,
  source: Term,
  body: [StatementId],
  otherwise: [StatementId],
) {
  turn = @begin_turn(target, source)
  @may_fail_to_give(source, turn.drawn.item)
  @assign(target, turn.drawn.item)
  @execute_block(body)
  broken = @end_turn(turn)
  @use_up(source, yes, @nothing())
  @execute_block(otherwise)
  @include(broken)
}

fn Tracer.repeat(edit self, test: ExpressionId, body: [StatementId], otherwise: [StatementId]) {
  turn = @begin_turn(test, @for_ever())
  goes_on = @split(@terms.logic.negated(@test(test)))
  @jump(:ends)
  @way = goes_on
  @execute_block(body)
  broken = @end_turn(turn)
  @execute_block(otherwise)
  @include(broken)
}

// What a `while` goes through.
fn Tracer.for_ever(edit self) -> Term { @terms.add(:named("for ever")) }

fn Tracer.draw(edit self, source: Term) -> Draw {
  drawn = @terms.draw(source, @busy)
  if source == @for_ever() { Draw { ..drawn, condition: yes } } else { drawn }
}

// Until `end_turn`, conditions leave out how the script came to this turn.
fn Tracer.begin_turn(edit self, site: ExpressionId, iterable: Term) -> Turn {
  id = LoopId { mode: @mode, place: @new_place(site) }
  source = @items_of(iterable)
  drawn = @draw(source)
  var turn = Turn {
    id,
    entry: @way,
    outer_jumps: replace(edit @jumps, Map()),
    first_event: @events.size,
    first_place: @places.size,
    iterable,
    source,
    drawn,
  }

  var start = Way { slots: @way.slots }
  for slot, carried in copy @memory.loops.get(id) else Map() {
    first = @way.slots.get(slot) else @unset()
    value = CarriedIn {
      version: carried.version,
      source,
      first: @snapshot(first),
      turns: copy drawn.turns,
    }

    symbol = @terms.carried_in(value)
    turn.symbols[slot] = symbol
    start.slots[slot] = if carried.may_grow {
      @terms.shared(symbol, carried.holders.keys())
    } else {
      @terms.add(:subset(first, symbol, false))
    }

    known = @memory.slots.key_at(slot)
    @fields.get_or_insert(known.owner, Set()).add(known.name)
  }

  // The loop may change the list that it's going through.
  @way = start
  turn.start = start
  turn.source = @items_of(iterable)
  turn.drawn = @draw(turn.source)
  @lists.push(turn.source)
  @busy.extend(turn.drawn.turns)
  turn
}

// Whether it's a slot of something that's been made since then.
fn Tracer.is_newer(self, id: SlotId, first_place: Int) -> Bool {
  slot = @memory.slots.key_at(id)
  not is_edits(slot.name) and @places.position(slot.owner) is some(at) and at >= first_place
}

// Notes what this way hands on to another turn, and returns it for each slot that has a symbol.
fn Tracer.learn_carried(edit self, turn: Turn) -> Map<SlotId, Term> {
  for slot, next in copy @way.slots {
    start = turn.start.slots.get(slot) else @unset()
    if next == start or @is_newer(slot, turn.first_place) { continue }
    holders = @terms.objects_in([next, turn.entry.slots.get(slot) else next])
    may_grow = @memory.slots.key_at(slot).name != contents_slot or not @terms.is_within(next, start)
    edit known = @memory.loops.get_or_insert(turn.id, Map())
    var carried = copy known.get(slot) else Carried {}
    carried.holders.extend(holders)
    if may_grow { carried.may_grow = true }
    if known.put(slot, carried) != carried { @memory.learned += 1 }
  }

  Map.of(turn.symbols.keys(), slot => (slot, @snapshot(@way.slots.get(slot) else @unset())))
}

fn Tracer.define(edit self, turn: Turn, slot: SlotId, parts: [Term]) {
  next = @terms.row([turn.source] + parts)
  @definitions.get_or_insert(turn.symbols[slot], []).push(Definition { id: turn.id, slot, next })
}

// Gives new versions to the slots that had one term, if they turn out to differ.
fn Memory.tell_apart(edit self, definitions: [Definition]) {
  groups = definitions.group_by(definition => definition.next)
  if groups.size == 1 { return }
  for _, group in groups {
    @learned += 1
    for definition in group { @loops[definition.id][definition.slot].version = @learned }
  }
}

// Leaves the tracer where the loop has run out, and returns the way that broke out of it.
fn Tracer.end_turn(edit self, turn: Turn) -> Way {
  @land(:continues)
  if @way.condition == no { @way.slots = turn.start.slots }
  for slot, next in @learn_carried(turn) {
    @define(turn, slot, [next])
    @note_carried(turn, slot, next, is_tied: @is_handed_on(turn, slot))
  }

  @leave_loop(turn)
}

// An attribute of the objects that the loop goes through isn't, and nor is one that isn't set yet,
// which may be inherited.
fn Tracer.is_handed_on(self, turn: Turn, id: SlotId) -> Bool {
  owner = @memory.slots.key_at(id).owner
  is_attribute = @objects.has(owner) or @classes.any((_, class) => @calls.get(class) == owner)
  not @is_gone_through(turn, owner) and (not is_attribute or turn.entry.slots.has(id))
}

fn Tracer.note_carried(edit self, turn: Turn, id: SlotId, next: Term, is_tied: Bool) {
  value = @terms.as_carried_in(turn.symbols[id]) else panic("it's a symbol")
  @terms.note_loop_value(turn.symbols[id], LoopValue {
    origin: :carried(value.first, next),
    source: value.source,
    turn: [turn.source],
    turns: if is_tied { turn.drawn.turns } else { [] },
  })
}

// Notes that the term is the value on one of the turns, which the causes pick.
fn Tracer.note_one_turn(edit self, term: Term, causes: [Term], turns: [Term], value: Term) {
  own = @terms.unshared(term)
  found = LoopValue {
    origin: :left(@snapshot(value), false),
    source: none,
    turn: [own] + causes,
    turns: copy turns,
  }

  @terms.note_loop_value(own, found)
}

// When the condition holds on some turn, or on one before this.
fn Tracer.on_some_turn(
  edit self,
  turn: Turn,
  condition: Condition,
  is_earlier: Bool = false,
) -> Condition {
  search = Search {
    turns: turn.drawn.turns,
    condition: @terms.logic.both(turn.drawn.condition, condition),
    before: if is_earlier { turn.source } else { none },
  }

  @terms.search(search)
}

// When the condition holds on this turn, and no earlier one has stopped the loop.
fn Tracer.unless_stopped(
  edit self,
  turn: Turn,
  condition: Condition,
  stops: Condition,
) -> Condition {
  has_stopped = @on_some_turn(turn, stops, is_earlier: true)
  @terms.logic.but_not(condition, has_stopped)
}

// How a loop's turns end, over all the ways through one.
data Ending {
  way: Way,
  stops: Condition,
  is_last: Condition,  // what tells the last turn from those before it
  is_run: Condition,
  has_had_turn: Bool = false,  // whether a whole one surely came before this way out
}

fn Tracer.leave_loop(edit self, turn: Turn) -> Way {
  exits = replace(edit @jumps, turn.outer_jumps)
  var escapes = no, breaks = no, errors = no
  for target, way in exits {
    edit total = if target is :breaks | :ends { breaks } else { escapes }
    total = @terms.logic.either(total, way.condition)
    if target is :handler(_) { errors = @terms.logic.either(errors, way.condition) }
    @include(way)
  }

  // A loop that doesn't fail leaves the same values, whether or not there's a `try` around it.
  stops = @terms.logic.either(escapes, breaks)
  ending = Ending {
    way: @leave(),
    stops,
    is_last: @terms.logic.tell_apart(
      @terms.logic.but_not(stops, errors),
      @terms.logic.negated(stops),
    ),
    is_run: @unless_stopped(turn, turn.drawn.condition, stops),
  }

  _ = @lists.pop()
  @busy.truncate(@busy.size - turn.drawn.turns.size)
  is_reached = @terms.logic.both(turn.entry.condition, ending.is_run)
  for edit event in @events[turn.first_event..] {
    event.condition = @terms.logic.both(is_reached, event.condition)
  }

  // Each way out takes the cases in which it's the first, and the last takes all that's left.
  escaped = @on_some_turn(turn, @unless_stopped(turn, escapes, breaks))
  is_endless = turn.source == @for_ever()
  var stayed = if is_endless and breaks == no {
    no
  } else {
    @terms.logic.but_not(turn.entry.condition, escaped)
  }

  var left = @terms.logic.but_not(turn.entry.condition, stayed)
  failing = Ending { ..ending, is_last: stops }
  targets = exits.keys().filter(target => target is not :breaks | :ends)
  for index, target in targets {
    is_first = @on_some_turn(turn, @unless_stopped(turn, exits[target].condition, stops))
    @come_out(turn, if target is :handler(_) { failing } else { ending }, exits[target], left)
    left = @split(if index + 1 == targets.size { yes } else { is_first }).condition
    @jump(target)
  }

  var broken = Way { condition: no }
  if exits.get(:breaks) is some(way) {
    is_first = if exits.has(:ends) {
      @unless_stopped(turn, way.condition, stops)
    } else {
      way.condition
    }

    @come_out(turn, ending, way, stayed)
    stayed = @split(
      if is_endless and not exits.has(:ends) { yes } else { @on_some_turn(turn, is_first) }
    ).condition
    broken = @leave()
  }

  run_out = exits.get(:ends) else turn.start
  finishing = Ending { ..ending, has_had_turn: @has_first_turn(turn, run_out) }
  @come_out(turn, finishing, run_out, stayed)
  broken
}

// Whether the loop can't run out before its first turn.
fn Tracer.has_first_turn(edit self, turn: Turn, run_out: Way) -> Bool {
  match copy @terms.form(turn.source) {
    _ if turn.source == @for_ever() => {
      asked = @terms.logic.questions_in(run_out.condition)
      turn.symbols.any((slot, flag) => {
        first = @terms.number(turn.entry.slots.get(slot) else return false) else return false
        if not asked.has(flag) { return false }
        at_first = if first == 0 { @terms.is_false(flag) } else { @terms.truth(flag) }
        @terms.logic.both(run_out.condition, at_first) == no
      })
    }
    :made(_, :python("itertools.count"), _) => true
    :made(_, :python("builtins.range"), bounds) => match bounds.map(bound => @terms.number(bound)) {
      [some(stop)] => stop > 0
      [some(start), some(stop)] => start < stop
      else => false
    }
    else => @terms.exact_items(turn.source) is some([_, ..])
  }
}

// Goes on after the loop, if its last turn ended in this way.
fn Tracer.come_out(edit self, turn: Turn, ending: Ending, last: Way, condition: Condition) {
  @way = last
  var after = Way { condition, slots: turn.entry.slots }
  @terms.logic.spend(last.slots.size / 16)
  for slot, any in ending.way.slots {
    if @is_newer(slot, turn.first_place) {
      after.slots[slot] = any
    } else if last.slots.get(slot) is some(value) and turn.entry.slots.get(slot) != value {
      after.slots[slot] = @left_by(turn, ending, slot, value, condition)
    }
  }

  @way = after
  if last != turn.start { @use_up(turn.iterable, no, @as_bool(ending.stops)) }
}

fn Tracer.is_gone_through(self, turn: Turn, object: Object) -> Bool {
  @objects.get(object)?.turns.any(own => turn.drawn.turns.has(own)) == true
}

fn Tracer.left_by(
  edit self,
  turn: Turn,
  ending: Ending,
  id: SlotId,
  last: Term,
  is_this_way: Condition,
) -> Term {
  slot = copy @memory.slots.key_at(id)
  first = turn.entry.slots.get(id) else @unset()
  (start, any) = (turn.start.slots.get(id) else first, ending.way.slots[id])

  // If the loop goes through objects, the last turn says nothing about the others' attributes.
  is_one_of_many = @is_gone_through(turn, slot.owner)
  if is_one_of_many
      and slot.name != contents_slot
      and @objects[slot.owner].turns == turn.drawn.turns {
    return @terms.choose(ending.is_run, any, first)
  }

  is_older = @object_of(last) is some(object)
    and @places.position(object) is some(at)
    and at < turn.first_place
    and not @is_gone_through(turn, object)
  if not is_one_of_many and (@terms.is_constant(last) or is_older) { return last }

  leftover = Leftover {
    source: turn.source,
    is_last: @as_bool(ending.is_last),
    first: @snapshot(first),
    last: @snapshot(last),
  }

  left = @terms.leftover(leftover)
  found = LoopValue {
    origin: :left(leftover.last, ending.has_had_turn),
    source: leftover.source,
    turn: [leftover.source, leftover.is_last],
    turns: turn.drawn.turns,
  }

  is_plain = not is_one_of_many and slot.name != contents_slot
  if is_plain { @terms.note_loop_value(left, found) }
  if not is_one_of_many
      and (slot.name == contents_slot or turn.symbols.has(id))
      and @terms.added_to(start, any) is some(added) {
    gathering = Gathering {
      source: turn.source,
      turns: turn.drawn.turns,
      condition: ending.is_run,
      added,
    }

    grown = @terms.joined(first, @terms.add(:gathered(gathering)))
    if is_plain { @terms.note_grown(grown, left, is_this_way) }
    return grown
  }

  if slot.name == contents_slot and @terms.is_within(any, start) {
    return @terms.add(:subset(first, left, false))
  }

  objects = @terms.objects_in([first, last])
  @terms.shared(left, objects)
}
