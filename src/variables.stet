// Reading and setting variables and attributes.
part of walk

fn Walker.read(edit self, slot: Slot) -> Value {
  var value = @state.slots.get(slot) else Value.of(:unset)
  if @set_by_deferred.get(slot) is some(other) { value.include(other) }
  if @is_deferring {
    @notes.read_by_deferred.add(slot)
    if @set_after_deferring.get(slot) is some(later) { value.include(later) }
  }

  value
}

fn Walker.write(edit self, slot: Slot, value: Value) {
  if not @state.is_reachable { return }
  @state.set(slot, value)
  for edit watch in @watches { watch.state.may_set(slot, value) }
  if @is_deferring {
    if @set_by_deferred.get_or_insert(slot, Value.impossible()).include(value) { @learned += 1 }
  } else if @notes.read_by_deferred.has(slot) {
    if @set_after_deferring.get_or_insert(slot, Value.impossible()).include(value) { @learned += 1 }
  }
}

fn is_set(atom: Atom) -> Bool { atom is not :unset }

// Returns the call that a variable belongs to, or none if it's a local that only this call can see.
fn Walker.owner_of(self, user: ObjectId, name: Str) -> ObjectId? {
  if name.starts_with(".") { return none }  // syntax.py's own temporaries
  var id = user
  while id != top_frame {
    frame = @frame_of(id)
    scope = @script.scopes[frame.scope]
    is_class = scope.kind is :class_body

    // A method doesn't see its class's variables.
    if id == user or not is_class {
      if scope.globals.has(name) { break }
      if scope.locals.has(name) {
        return if is_class or scope.captured.has(name) { id } else { none }
      }
    }

    id = frame.outer
  }

  top_frame
}

fn Walker.load_variable(edit self, name: Str) -> Value {
  owner = @owner_of(@frame, name)
    else return (@state.locals.get(name) else Value.impossible()).filter(is_set)
  if owner == top_frame { return @load_global(name) }
  value = @read(Slot { owner, name })

  // Until a class's body has set a name, it sees the global.
  if @classes.has(owner) and not (value.atoms.all(is_set) and @state.is_single(owner)) {
    return value.filter(is_set).or_else(@load_global(name))
  }

  value.filter(is_set)
}

fn Walker.load_global(edit self, name: Str) -> Value {
  value = @read(Slot { owner: top_frame, name })
  if value.atoms.all(is_set) { return value }

  // A name that the script never sets may come from an `import *`.
  is_own = @script.scopes[@script.top].locals.has(name)
    or @script.scopes.any(scope => scope.globals.has(name))
  if is_own and not @script.builtins.has(name) { return value.filter(is_set) }
  value.filter(is_set).or_else(Value.of(:library("builtins.{name}")))
}

fn Walker.store_variable(edit self, name: Str, value: Value) {
  if not @state.is_reachable { return }
  if @owner_of(@frame, name) is some(owner) { return @write(Slot { owner, name }, value) }
  @state.locals[name] = value
  for edit watch in @watches {
    if watch.frame != @frame { continue }
    watch.state.locals.get_or_insert(name, Value.impossible()).include(value)
  }
}

fn Walker.assign(edit self, target: ExpressionId, value: Value) {
  match @script.expression(target).form {
    :variable(name) => @store_variable(name, value)
    :attribute(owner, name) => {
      object = @evaluate(owner)
      @set_attribute(object, name, value, target)
    }
    :tuple(targets) => @unpack(targets, value)
    :subscript(source, key) => {
      operands = @evaluate_all([source, key])
      @put(operands[0], Container.entry(operands[1], value), target)
    }
    :sliced(source, bounds) => {
      list = @evaluate(source)
      _ = @evaluate_all(bounds)
      @put(list, Container { others: @items_of(value) }, target)
    }
    else => panic("Python can't assign to this")
  }
}

fn Walker.delete(edit self, target: ExpressionId) {
  match @script.expression(target).form {
    :variable(name) => @store_variable(name, Value.of(:unset))
    :tuple(targets) => for inner in targets { @delete(inner) }
    :subscript(source, key) => @shrink(@evaluate_all([source, key])[0], target)
    :sliced(source, bounds) => @shrink(@evaluate_all([source] + bounds)[0], target)
    :attribute(owner, name) => {
      _ = @evaluate(owner)
      @note_unrecognized(target, "deleting .{name}")
    }
    else => panic("Python can't delete this")
  }
}

fn Walker.set_attribute(edit self, owner: Value, name: Str, value: Value, site: ExpressionId) {
  is_plain = value.atoms.all(atom => atom.is_plain())
  is_inert = value.atoms.all(atom => is_data(atom) or atom is :container(_))
  for atom in owner.atoms.value {
    match atom {
      :nothing => {}
      :class(_) if value.atoms.any(given => given is :function(_)) =>
        @note_unrecognized(site, "replacing a method")
      :instance(_) | :class(_) if catalog.is_protocol_method(name) and not is_inert =>
        @note_unrecognized(site, "replacing a method")
      :instance(id) | :class(id) if not is_special(name) and not @notes.viewed.has(id) => {
        slot = Slot { owner: id, name }

        // If the owner may be another object, this one may keep its old value.
        is_sure = owner.atoms.all(other => other == atom or other is :nothing)
        @write(slot, if is_sure { value } else { value.or_else(@read(slot)) })
        if atom is :class(_) and @classes[id].has_field(name) {
          overriding = overriding_slot(id, name)
          @write(overriding, value.or_else(@read(overriding)))
        }
      }
      :log_part(id) if is_plain and name == "propagate" =>
        @write(LogSetting.propagate.slot(id), value)
      :library(_) | :ordinary | :parser(_) if is_plain and catalog.is_setting(name) => {}
      else => @note_unrecognized(site, "setting .{name}")
    }
  }
}

fn Walker.attribute(edit self, owner: Value, name: Str, site: ExpressionId) -> Value {
  if name == "format" and owner.exact_text() is some(text) { return Value.of(:formatter(text)) }
  var result = Value.impossible()

  // None has only special attributes, and Python raises for any other.
  if owner.atoms.any(atom => atom.is_plain() and (atom is not :nothing or is_special(name))) {
    result = ordinary_attribute(owner, name)
  }

  for atom in owner.atoms.value {
    match atom {
      :unset | :nothing | :bool(_) | :whole(_) | :text(_) | :ordinary => {}
      :library(dotted_name) => result.include(library_attribute(dotted_name, name))
      :container(id) => result.include(container_attribute(owner, id, name))
      :instance(id) => result.include(@object_attribute(:instance(id), name, site))
      :class(id) => result.include(@object_attribute(:class(id), name, site))
      :inherited(class, receiver) => {
        found = @class_attribute(copy @classes[class].bases, receiver, name, site)
        result.include(@or_built_in(found, class, name))
      }
      :parser(id) => result.include(Value.of(:parser_method(name, id)))
      :log_part(id) => result.include(Value.of(:log_method(name, id)))
      :command_line(_) => {
        if name is not "index" | "count" { @forget_switch() }
        result.include(ordinary_attribute(owner, name))
      }
      else => result.include(unknown_attribute(owner, name))
    }
  }

  result
}

fn Walker.forget_switch(edit self) { @write(switch_slot(), Value.undecided()) }

fn ordinary_attribute(owner: Value, name: Str) -> Value {
  if catalog.member_behavior(name) is not some(:data) {
    return owner.with_atom(:member(name, none))
  }

  Value.ordinary(attribute_wording(owner.wording.value, name))
}

fn container_attribute(owner: Value, id: ObjectId, name: Str) -> Value {
  is_missing = catalog.member_behavior(name) is some(:data)
  if is_missing { Value.impossible() } else { owner.with_atom(:member(name, id)) }
}

// Whatever the owner is, its `rename` or `unlink` is worth listing as a change.
fn unknown_attribute(owner: Value, name: Str) -> Value {
  var value = ordinary_attribute(owner, name).with_atom(:unknown)
  if catalog.member_behavior(name) is some(:changes(_, _) | :replaces) {
    value.include(owner.with_atom(:member(name, none)))
  }

  value
}

fn library_attribute(dotted_name: Str, name: Str) -> Value {
  whole = "{dotted_name}.{name}"
  if whole == "sys.argv" {
    return Value([:command_line(has_name: true)], Wording.typed(whole))
  }

  if catalog.constant_text(whole) is some(text) { return Value.literal(text) }
  if dotted_name == "logging" and catalog.log_level(name) is some(level) {
    return Value.of(:whole(level))
  }

  if catalog.library_behavior(whole) is some(:data) {
    return Value.ordinary(library_wording(whole))
  }

  // A loop can go on taking attributes, and no name in the catalog is this long.
  if whole.count(".") > 4 { Value.of(:unknown) } else { Value.of(:library(whole)) }
}
