// A way through the script: when it's taken, and what each variable then is.
part of trace

data Way { condition: Condition = yes, slots: Map<SlotId, Term> = Map() }

// Where a way jumps to.
type Target =
  | breaks
  | continues
  | ends  // a `while`, whose test is false
  | returns
  | exits
  | handler(Object)

fn Tracer.slot(edit self, owner: Object, name: Str) -> SlotId {
  slot = Slot { owner, name }
  @memory.slots.add(slot)
  @memory.slots.position(slot) else panic("it was just added")
}

fn Tracer.read(edit self, owner: Object, name: Str) -> Term? {
  slot = @slot(owner, name)
  @reads.add(slot)
  copy @way.slots.get(slot)
}

fn Tracer.write(edit self, owner: Object, name: Str, value: Term) {
  slot = @slot(owner, name)
  @way.slots[slot] = value
  @fields.get_or_insert(owner, Set()).add(name)
}

// A function that's made in code which isn't followed has no call around it.
fn Tracer.call_of(edit self, frame: ObjectId) -> Object {
  if not @calls.has(frame) { @calls[frame] = @new_place(@survey.frame(frame).caller.site) }
  @calls[frame]
}

fn Tracer.owner_of(edit self, name: Str) -> Object { @call_of(@survey.owner_of(@frame, name)) }

// Goes on where the test holds, and returns the way where it doesn't.
fn Tracer.split(edit self, test: Condition) -> Way {
  @terms.logic.spend(@way.slots.size / 64)
  otherwise = Way { ..@way, condition: @terms.logic.but_not(@way.condition, test) }
  @way.condition = @terms.logic.both(@way.condition, test)
  otherwise
}

fn Tracer.leave(edit self) -> Way { replace(edit @way, Way { condition: no }) }

fn Tracer.jump(edit self, target: Target) {
  if @way.condition == no { return }
  if @jumps.get(target) is some(earlier) { @include(copy earlier) }
  @jumps[target] = @leave()
}

fn Tracer.land(edit self, target: Target) {
  if @jumps.swap_remove(target) is some(way) { @include(way) }
}

// Adds another way of getting here.
fn Tracer.include(edit self, take other: Way) {
  if other.condition == no { return }
  if @way.condition == no {
    @way = other
    return
  }

  differing = other.slots.filter_map((slot, value) => if @way.slots.get(slot) == value {
    none
  } else {
    some(slot)
  }) + @way.slots.filter_map((slot, _) => if other.slots.has(slot) { none } else { some(slot) })

  unset = @unset()
  pairs = differing.map(slot => (@held_on(@way, slot, unset), @held_on(other, slot, unset)))
  for index, pair in pairs {
    @way.slots[differing[index]] = match pair {
      (some(mine), some(theirs)) => @terms.merge(
        Arm { condition: @way.condition, value: mine },
        Arm { condition: other.condition, value: theirs },
      )
      (mine, theirs) => mine else theirs else unset
    }
  }

  @way.condition = @terms.logic.either(@way.condition, other.condition)
}

// Returns none if it can't be read on this way: it's a variable that isn't set, or its object
// wasn't made.
fn Tracer.held_on(self, way: Way, id: SlotId, unset: Term) -> Term? {
  if way.slots.get(id) is some(value) { return value }
  slot = @memory.slots.key_at(id)
  contents = @memory.slots.position(Slot { owner: slot.owner, name: contents_slot })
  if is_edits(slot.name) or (contents is some(own) and way.slots.has(own)) { unset } else { none }
}

// Adds a way on which an expression has another value, and returns its value on either.
fn Tracer.include_with(edit self, value: Term, take other: Way, other_value: Term) -> Term {
  mine = Arm { condition: @way.condition, value }
  merged = @terms.merge(mine, Arm { condition: other.condition, value: other_value })
  @include(other)
  merged
}
