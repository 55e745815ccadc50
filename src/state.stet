// What's known at one point in a script, over all the ways of getting there.
import ./findings { Route }
import ./values { ObjectId, Value }

// An attribute of an object. Globals, and locals that an inner function uses, are attributes of the
// call that they belong to.
pub data Slot { owner: ObjectId, name: Text }

// An object is named by where it's made, so in a loop one name stands for many.
pub type Count = one | many

pub data State {
  is_reachable: Bool = true,
  locals: Map<Text, Value> = Map(),
  slots: Map<Slot, Value> = Map(),
  objects: Map<ObjectId, Count> = Map(),
  route: Route = [],
}

pub fn State.unreachable() -> State { State { is_reachable: false } }

pub fn State.is_single(self, object: ObjectId) -> Bool { @objects.get(object) == :one }

// Setting an attribute of one object among many leaves the others as they were.
pub fn State.set(edit self, slot: Slot, value: Value) {
  if @is_single(slot.owner) { @slots[slot] = value } else { @may_set(slot, value) }
}

pub fn State.may_set(edit self, slot: Slot, value: Value) {
  @slots.get_or_insert(slot, Value.of(:unset)).include(value)
}

spec fn covers(wide: Map<Text, Value>, narrow: Map<Text, Value>) -> Bool {
  every name, value in narrow {
    wide.get(name) is some(kept) and every atom in value.atoms.value { kept.atoms.has(atom) }
  }
}

// Adds another way of getting here, and returns whether that added any possibility.
pub fn State.include(edit self, other: State) -> ignorable Bool {
  // **No way is lost** where two meet, and nor is anything that a local variable may be on either.
  claim @is_reachable == (old @is_reachable or other.is_reachable)
  claim if old @is_reachable { covers(@locals, old @locals) }
  claim if other.is_reachable { covers(@locals, other.locals) }

  if not other.is_reachable { return false }
  if not @is_reachable {
    self = other
    return true
  }

  var has_grown = false
  for name, value in other.locals {
    if @locals.get_or_insert(name, Value.impossible()).include(value) { has_grown = true }
  }

  if @include_slots(other) { has_grown = true }
  for object, count in other.objects {
    if @objects.get(object) is some(had) and (had is :many or count is :one) { continue }
    @objects[object] = count
    has_grown = true
  }

  // What's left are the lines that both ways pass through.
  var common = 0
  while common < @route.size and other.route.get(common) == @route[common] { common += 1 }
  @route.truncate(common)
  has_grown
}

// If an object exists on both sides but only one gave it an attribute, that may be unset.
fn State.include_slots(edit self, other: State) -> Bool {
  var has_grown = false
  unset = Value.of(:unset)
  for slot, edit value in @slots {
    if other.slots.get(slot) is some(theirs) {
      if value.include(theirs) { has_grown = true }
    } else if other.objects.has(slot.owner) {
      if value.include(unset) { has_grown = true }
    }
  }

  for slot, value in other.slots {
    if @slots.has(slot) { continue }
    @slots[slot] = if @objects.has(slot.owner) { value.or_else(unset) } else { value }
    has_grown = true
  }

  has_grown
}
