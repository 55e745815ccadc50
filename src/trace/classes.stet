// The script's own classes, and attributes.
part of trace

fn Tracer.class_term(edit self, class: ObjectId) -> Term {
  term = @terms.add(:named("class {@survey.class_site(class)}"))
  @classes[term] = class
  term
}

fn Tracer.define_class(edit self, scope: ScopeId, passed: [Argument], site: ExpressionId) -> Term {
  _ = @evaluate_all(passed.map(argument => argument.value))
  frames = @survey.calls_at(@spot(site))
  class = frames.first_where(id => @survey.frame(id).scope == scope) else return @unknown()
  _ = @enter(class, [])
  @class_term(class)
}

fn Tracer.class_attribute(edit self, class: ObjectId, name: Str) -> Term? {
  for ancestor in @survey.ancestry(class) {
    if @read(@calls.get(ancestor) else continue, name) is some(value) { return value }
  }

  none
}

fn Tracer.name_of(self, frame: ObjectId) -> Str { @script.scopes[@survey.frame(frame).scope].name }

// The call that the walk found here, of a method that Python calls by itself. If the owner's class
// isn't known, it has to be the only one.
fn Tracer.implicit_call(
  self,
  owner: Term,
  site: ExpressionId,
  is_wanted: fn(Str) -> Bool,
) -> ObjectId? {
  frames = @survey.calls_at(@spot(site)).filter(id => is_wanted(@name_of(id)))
  some(:instance(class)) = @shape_of(owner) else {
    return if frames is [only] and @terms.form(owner) is :shared(_, _) { only } else { none }
  }

  for ancestor in @survey.ancestry(class) {
    if frames.first_where(id => @survey.frame(id).outer == ancestor) is some(id) { return id }
  }

  none
}

fn Tracer.attribute(edit self, owner: Term, name: Str, site: ExpressionId) -> Term {
  var arms = @terms.arms(owner)
  for edit arm in arms {
    if @implicit_call(arm.value, site, _ => true) is some(property) {
      others = @split(arm.condition)
      arm.value = @call_frame(property, Call { site, positional: [arm.value] })
      @include(others)
    } else {
      arm.value = @plain_attribute(arm.value, name, site)
    }
  }

  @terms.one_of(arms)
}

fn Tracer.plain_attribute(edit self, owner: Term, name: Str, site: ExpressionId) -> Term {
  atoms = @survey.atoms(@spot(site))
  if name == "__init__" and atoms is [:initializer(_), ..] {
    return @method(owner, @function_of(atoms[0]))
  }

  if @object_of(owner) is some(object) and @shape_of(owner) is some(:instance(class)) {
    var arms = @terms.arms(@field(object, name))
    for edit arm in arms {
      if arm.value == @unset() and @class_attribute(class, name) is some(inherited) {
        arm.value = @bound(owner, inherited)
      }
    }

    return @terms.one_of(arms)
  }

  if @classes.get(owner) is some(class) and @class_attribute(class, name) is some(value) {
    return @bound(owner, value)
  }

  if not atoms.is_empty() and atoms.all(atom => atom is :member(_, _) | :parser_method(_, _)) {
    return @method(owner, @function_of(atoms[0]))
  }

  // Only this attribute of the objects that it may be has any bearing on it.
  operation = ".{name}"
  objects = @reach([owner])
  held =
    objects.flat_map(object => [Text(name), edits_of(name)].filter_map(slot => @read(object, slot)))
  moment = @as_of(@terms.unshared(owner), held.map(value => @snapshot(value)))
  value = @terms.make(
    if catalog.spells(operation) { :spelled } else { :computed },
    :python(operation),
    [moment],
  )
  is_inert = atoms.all(atom => atom.is_plain()) and not held.any(own => @terms.changeable.has(own))
  var holders = if is_inert { List<Object>() } else { objects }
  if @memory.changed_results.has(:python(operation)) { holders.push_unique(libraries) }
  @terms.shared(value, holders)
}

fn Tracer.is_function(self, value: Term) -> Bool {
  @terms.form(value) is :named(name) and name.starts_with("function ")
}

fn Tracer.bound(edit self, receiver: Term, value: Term) -> Term {
  if @is_function(value) { @method(receiver, value) } else { value }
}

fn Tracer.set_attribute(edit self, owner: Term, name: Str, value: Term) {
  if @classes.get(owner) is some(class) and @calls.get(class) is some(body) {
    return @write(body, name, value)
  }

  if name == "propagate" and copy @terms.form(owner) is :named(logger) {
    return @set_log(logger, name, value)
  }

  @change(owner, name, :set(value))
}

fn Tracer.instantiate(edit self, class: ObjectId, call: Call) -> Term {
  instance = @create(call.site, :instance(class), @class_term(class))
  _ = @initialize(instance, class, call)

  // What it is to a loop or a test depends on what its special methods return.
  results = @call_back(Call { site: call.site }, walk.is_called_implicitly, [instance])
  if not results.is_empty() { @change(instance, ".special", :set(@terms.row(results))) }
  instance
}

fn Tracer.initialize(edit self, instance: Term, class: ObjectId, call: Call) -> Term {
  initializer = @implicit_call(instance, call.site, name => name == "__init__")
  if initializer is none { @fill_fields(instance, class, call) }
  if (initializer else @implicit_call(instance, call.site, name => name == "__post_init__"))
      is some(frame) {
    _ = @call_frame(frame, call.after(instance))
  }

  @nothing()
}

fn Tracer.fill_fields(edit self, instance: Term, class: ObjectId, call: Call) {
  var items = List<Term>()
  for position, name in @survey.fields_of(class) {
    var value = @argument(call, position, name) else @class_attribute(class, name) else @unset()
    if copy @terms.form(value) is :made(_, :factory, [factory]) {
      value = match copy @terms.form(factory) {
        :named(maker) if maker.starts_with("builtins.") =>
          @call_library(maker, Call { site: call.site })
        else => @create_from(call.site, value)
      }
    }

    @change(instance, name, :set(value))
    items.push(value)
  }

  if @survey.is_tuple(class) { @change(instance, contents_slot, :set(@terms.row(items))) }
}

// What a library gets when it makes a text or a path of the value.
fn Tracer.converted(edit self, value: Term, site: ExpressionId) -> Term {
  var arms = @terms.arms(value)
  for edit arm in arms {
    if @object_of(arm.value) is none { continue }
    frame = @implicit_call(
      arm.value,
      site,
      name => name is "__str__" | "__repr__" | "__format__" | "__fspath__",
    ) else continue
    others = @split(arm.condition)
    arm.value = @call_frame(frame, Call { site, positional: [arm.value, @unset()] })
    @include(others)
  }

  @snapshot(@terms.one_of(arms))
}

fn Tracer.reflect(edit self, reflection: Reflection, call: Call) -> Term {
  (first, second) = (@argument_or_none(call, 0), @argument_or_none(call, 1))
  match (reflection, copy @terms.form(second)) {
    (:get_attribute, :text(name)) => {
      value = @attribute(first, name, call.site)
      default = @argument(call, 2, "") else return value
      (unset, arms) = (@unset(), @terms.arms(value))
      @terms.one_of(arms.map(arm => if arm.value == unset {
        Arm { ..arm, value: default }
      } else {
        arm
      }))
    }
    (:set_attribute, :text(name)) => {
      @set_attribute(first, name, @argument_or_none(call, 2))
      @nothing()
    }
    (:field, _) => {
      factory =
        call.keywords.get("default_factory") else return @argument_or_none(call, none, "default")
      @terms.make(:computed, :factory, [factory])
    }
    (:super, _) => {
      own = @script.scopes[@survey.frame(@frame).scope].parameters.first() else return second
      @read(@calls[@frame], own.name) else second
    }
    (:vars, _) => {
      object = @object_of(first) else return @taken_from(:computed, :vars, [first])
      names = @fields[object].keys().filter(name => name != contents_slot and not is_edits(name))
      keywords = Map.of(names, name => (copy name, @field(object, name)))
      @create(call.site, :mapping, @keyword_pairs(Call { site: call.site, keywords }))
    }
    else => first
  }
}
