// What the script can change: lists, dicts and instances. Their terms only say which object they
// are, and a snapshot says what they hold at the moment.
part of trace

type Shape = sequence | mapping | instance(class: ObjectId)

// One that's made in a loop stands for those of all its turns.
data Made { shape: Shape, turns: List<Term> }

const contents_slot = "[]"

// A change through a term that only may be the object is kept beside the slot that it may change.
fn edits_of(slot: Str) -> Text { "?{slot}" }
fn is_edits(slot: Str) -> Bool { slot.starts_with("?") }

fn Tracer.create(edit self, site: ExpressionId, shape: Shape, contents: Term) -> Term {
  object = @new_place(site)
  @objects[object] = Made { shape, turns: @busy }
  @write(object, contents_slot, contents)
  @terms.add(:object(object))
}

// A library's data may have lists inside it, which all count as one more object.
fn Tracer.create_from(edit self, site: ExpressionId, value: Term) -> Term {
  inside = @new_place(site)
  @objects[inside] = Made { shape: :sequence, turns: @busy }
  @create(site, :sequence, @terms.shared(value, [inside]))
}

fn Tracer.object_of(self, term: Term) -> Object? {
  if @terms.form(term) is :object(object) { object } else { none }
}

fn Tracer.shape_of(self, term: Term) -> Shape? { @objects.get(try @object_of(term))?.shape }

// The objects that the terms may be, and all that those hold.
fn Tracer.reach(edit self, values: [Term]) -> List<Object> {
  var reached = Set.of(@terms.objects_in(values)), next = 0
  while next < reached.size {
    held = @held_by(reached.key_at(next))
    reached.extend(@terms.objects_in(held))
    next += 1
  }

  @terms.logic.spend(reached.size)
  reached.into_list()
}

fn Tracer.held_by(edit self, object: Object) -> List<Term> {
  names = (@fields.get(object)?.keys() else []).sorted()
  names.filter_map(name => @read(object, name))
}

fn Tracer.snapshot(edit self, value: Term) -> Term {
  var done = Map<Term, Term>()
  @snapshot_with(value, edit done)
}

fn Tracer.snapshot_with(edit self, value: Term, edit done: Map<Term, Term>) -> Term {
  max_depth 1000

  if not @terms.changeable.has(value) { return value }
  if done.get(value) is some(known) { return known }
  @terms.logic.spend(1)
  done[value] = @nothing()  // An object may hold itself.
  form = copy @terms.form(value)
  taken = match form {
    :object(object) if @shape_of(value) is some(:instance(_)) => {
      fields = @held_by(object).map(field => @snapshot_with(field, edit done))
      names = @fields[object].keys().sorted().filter(name => @read(object, name) is not none)
      keys = names.map(name => @terms.field_key(name))
      @terms.instance(fields, keys)
    }
    :object(_) => {
      contents = @snapshot_with(@contents(value), edit done)
      if @shape_of(value) == :mapping { @entries(contents) } else { contents }
    }
    :shared(known, _) => @as_of(known, @reach([value]).flat_map(object => @held_by(object)))
    else => @terms.remade(form, form.inner().map(part => @snapshot_with(part, edit done)))
  }

  if form is :object(object) { @looked_at.get_or_insert(object, Set()).add(taken) }
  done[value] = taken
  taken
}

// The value, at a time when the objects that it shares hold this.
fn Tracer.as_of(edit self, value: Term, held: [Term]) -> Term {
  if held.is_empty() { return value }
  moment = @terms.make(:sealed, :moment, held.map(each => @terms.unshared(each)))
  if @terms.as_dated(value)?.moment == moment { return value }
  @terms.dated(Dated { value, moment })
}

// A value that's worked out from the inputs, and may be or hold any object that they do.
fn Tracer.taken_from(edit self, kind: Kind, operation: Operation, inputs: [Term]) -> Term {
  snapshots = inputs.map(input => @snapshot(input))
  (value, objects) = (@terms.make(kind, operation, snapshots), @terms.objects_in(inputs))
  @terms.shared(value, objects)
}

// The same, but it goes by what those objects hold when it's used, and not now.
fn Tracer.mixed(edit self, kind: Kind, operation: Operation, inputs: [Term]) -> Term {
  value = @terms.make(kind, operation, inputs.map(input => @terms.unshared(input)))
  @terms.shared(value, @terms.objects_in(inputs))
}

fn Tracer.field(edit self, object: Object, name: Str) -> Term {
  own = @read(object, name) else @unset()
  edits = @read(object, edits_of(name)) else return own
  @mixed(:particular, :edited, [own, edits])
}

// A list's items, or every pair that was put in a dict. Any other value is its own contents.
fn Tracer.contents(edit self, value: Term) -> Term {
  if not @terms.changeable.has(value) { return value }
  var arms = @terms.arms(value)
  for edit arm in arms {
    if @object_of(arm.value) is some(object) {
      var own = @field(object, contents_slot)
      @looked_at.get_or_insert(object, Set()).extend([own, @terms.unshared(own)])
      changed = @changed_inputs(object)
      if not changed.is_empty() { own = @mixed(:sealed, :by_now, [own] + changed) }
      is_hidden = @shape_of(arm.value) is some(:instance(_)) and @terms.form(own) is not :row(_)
      arm.value = if is_hidden { @mixed(:computed, :items, [arm.value]) } else { own }
    }
  }

  @terms.one_of(arms)
}

// The same, for use as a list that isn't known: it's another one whenever what it shares changes.
fn Tracer.current_contents(edit self, value: Term) -> Term {
  contents = @contents(value)
  var arms = @terms.arms(contents)
  for edit arm in arms {
    :shared(_, holders) = copy @terms.form(arm.value) else continue
    current = @snapshot(arm.value)
    arm.value = @terms.shared(current, holders)
  }

  @terms.one_of(arms)
}

type Edit =
  | set(Term)
  | add(list: Term)
  | keep(how: Term, is_whole: Bool)  // drops some items, or just moves them

fn Tracer.change(edit self, owner: Term, name: Str, how: Edit) {
  if name == contents_slot and how is not :keep(_, _) {
    for object in @terms.objects_in([owner]) {
      @outgrown.add_all(@looked_at.swap_remove(object) else continue)
    }
  }

  for arm in @terms.arms(owner) {
    if @object_of(arm.value) is some(object) {
      before = @read(object, name) else @unset()
      after = match how {
        :set(value) => value
        :add(list) => @terms.joined(before, list)
        :keep(detail, is_whole) => @subset(before, detail, is_whole)
      }

      @write(object, name, @terms.choose(arm.condition, after, before))
    } else if @terms.form(arm.value) is :shared(_, _) {
      @may_change(arm.value, name, [
        owner,
        match how {
          :set(value) | :add(value) | :keep(value, _) => value
        },
      ])
    } else {
      @learn_changed(arm.value)
    }
  }
}

fn Tracer.may_change(edit self, shared: Term, name: Str, details: [Term]) {
  detail = @taken_from(:sealed, :change, details)
  for object in @reach([shared]) {
    before = @read(object, edits_of(name)) else @unset()
    @write(object, edits_of(name), @mixed(:sealed, :changes, [before, detail]))
  }
}

// What a library returns is taken for a text or a path, until the script turns out to change it.
// The next pass then makes an object of it.
fn Tracer.learn_changed(edit self, value: Term) {
  var part = value
  loop {
    match copy @terms.form(part) {
      :turn(inner, _) | :made(_, :python("[]") | :as_of, [inner, ..]) => part = inner
      :made(_, operation, _) => return @learn_operation(operation)
      :subset(_, _, _) => return @learn_operation(:python("slice"))
      :row(_) => return @learn_operation(:python("+"))
      else => return
    }
  }
}

fn Tracer.learn_operation(edit self, operation: Operation) {
  if @memory.changed_results.add(operation) { @memory.learned += 1 }
}

// The result of an operation, as an object if the script may change it.
fn Tracer.result(edit self, operation: Str, site: ExpressionId, value: Term) -> Term {
  is_container = @survey.atoms(@spot(site)).any(atom => atom is :container(_))
  if not is_container and not @memory.changed_results.has(:python(operation)) { return value }
  if @terms.form(value) is :made(_, _, _) {
    @create_from(site, value)
  } else {
    @create(site, :sequence, value)
  }
}
