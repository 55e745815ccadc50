// The script's own classes, and their instances.
part of walk

data Class {
  name: Text = "",
  names: Set<Text> = Set(),  // what its body defines
  bases: Set<ObjectId> = Set(),
  has_library_base: Bool = false,
  fields: List<Text>? = none,   // those of a dataclass or a named tuple
  hidden: Set<Text> = Set(),    // the fields that its repr may leave out
  optional: Set<Text> = Set(),  // the fields that its own __init__ may leave to their defaults
  is_tuple: Bool = false,
}

// These change what it means to read or set an attribute, or to make an object.
const unsupported_hooks = """
  __getattr__ __getattribute__ __setattr__ __delattr__ __get__ __set__ __delete__ __set_name__
  __new__ __init_subclass__ __class_getitem__
  """

fn is_special(name: Str) -> Bool { name.starts_with("__") and name.ends_with("__") }

// Whether Python may call the method where the script shows no call, as it does __str__ or __del__.
pub fn is_called_implicitly(name: Str) -> Bool {
  catalog.is_protocol_method(name)
    or (is_special(name)
      and name is not "__init__" | "__post_init__" | "__call__" | "__enter__" | "__exit__")
}

fn Walker.define_class(
  edit self,
  scope_id: ScopeId,
  passed: [Argument],
  site: ExpressionId,
) -> Value {
  scope = @script.scopes[scope_id]
  arguments = @evaluate_arguments(passed)
  id = @object_id(:frame(Frame { scope: scope_id, outer: @frame, caller: @spot(site) }))
  var class = copy @classes.get(id) else Class { name: scope.name, names: scope.locals }
  for base in Value.any_of(arguments.all()).atoms.value {
    match base {
      :class(base_id) if @classes[base_id].fields is none => class.bases.add(base_id)
      :library("builtins.object" | "abc.ABC") => {}
      :library("typing.NamedTuple") => class = Class {
        ..class,
        fields: scope.annotated,
        is_tuple: true,
      }
      :library(name) if catalog.is_exception(name) => class.has_library_base = true
      else => @note_unrecognized(site, "what {scope.name} inherits")
    }
  }

  if arguments.positional.size > 1
      or not arguments.keywords.is_empty()
      or not arguments.is_exact() {
    @note_unrecognized(site, "a metaclass or several base classes")
  }

  for hook in unsupported_hooks.words() {
    if scope.locals.has(hook) { @note_unrecognized(site, "a class with {hook}") }
  }

  @learn_class(id, class)
  _ = @enter(id, [])
  @keep_defaults(id)
  @follow_class_protocols(id, site)
  Value.of(:class(id))
}

// A library that's given the class itself may call such a method, if it needs no instance.
fn Walker.follow_class_protocols(edit self, id: ObjectId, site: ExpressionId) {
  for name in @classes[id].names.filter(name => catalog.is_protocol_method(name)) {
    methods = @class_attribute(Set.of([id]), :class(id), name, site)
    _ = @call_later(methods.filter(atom => @needs_no_argument(atom)), Arguments {}, site)
  }
}

fn Walker.needs_no_argument(self, callee: Atom) -> Bool {
  :function(closure) = callee else return is_code(callee) or callee is :member(_, _)
  parameters = @script.scopes[closure.scope].parameters
  parameters.all(each => each.fallback is not none or each.kind is :rest | :rest_keywords)
}

// A field's default is fixed when the class gets its fields.
fn field_default_slot(class: ObjectId, name: Str) -> Slot {
  Slot { owner: class, name: ".default {name}" }
}

fn Walker.keep_defaults(edit self, class: ObjectId) {
  for name in copy @classes[class].fields else [] {
    default = @look_up(Set.of([class]), name)
    @write(field_default_slot(class, name), default)
  }
}

// Setting a field on the class hides each instance's own, if it's a named tuple or has slots.
fn overriding_slot(class: ObjectId, name: Str) -> Slot {
  Slot { owner: class, name: ".overriding {name}" }
}

fn Class.has_field(self, name: Str) -> Bool { @fields?.has(name) == true }

fn Walker.learn_class(edit self, id: ObjectId, class: Class) {
  if @classes.put(id, class) != class { @learned += 1 }
}

fn Walker.class_of(self, receiver: Receiver) -> ObjectId {
  match receiver {
    :class(id) => id
    :instance(id) => match @origins.key_at(id) {
      :instance(_, class) => class
      else => panic("an instance has a class")
    }
  }
}

// The class and all that it inherits from.
fn Walker.ancestry(self, class: ObjectId) -> List<ObjectId> {
  var found = Set.of([class]), next = 0
  while next < found.size {
    found.add_all(@classes[found.key_at(next)].bases)
    next += 1
  }

  found.into_list()
}

// Finds an attribute in these classes or their bases. If a class is one of many, it may lack what
// the others have.
fn Walker.look_up(edit self, classes: Set<ObjectId>, name: Str) -> Value {
  var found = Value.impossible(), pending = copy classes, next = 0
  while next < pending.size {
    class = pending.key_at(next)
    next += 1
    value = @read(Slot { owner: class, name })
    found.include(value.filter(is_set))
    if value.atoms.has(:unset) or not @state.is_single(class) {
      known = @classes[class]
      pending.add_all(known.bases)

      // An __init__ that an `if` defines may be missing, which leaves the defaults as they are.
      if name == "__init__" and known.names.has(name) and known.bases.is_empty() {
        found.include(@or_built_in(Value.impossible(), class, name))
      }
    }
  }

  found
}

// An attribute that comes from the classes, with any method bound to the receiver.
fn Walker.class_attribute(
  edit self,
  classes: Set<ObjectId>,
  receiver: Receiver,
  name: Str,
  site: ExpressionId,
) -> Value {
  found = @look_up(classes, name)
  var result = found.filter(atom => atom is not :function(_) | :initializer(:class(_)))
  for atom in found.atoms.value {
    if atom is :initializer(:class(_)) { result.include(Value.of(:initializer(receiver))) }
    :function(closure) = atom else continue
    function = Closure { ..closure, binding: :to_instance }
    result.include(match (closure.binding, receiver) {
      (:to_class, _) => Value.of(:method(function, :class(@class_of(receiver))))
      (:to_instance, :instance(_)) => Value.of(:method(function, receiver))
      (:as_property, :instance(id)) => {
        @call_later(Value.of(:function(function)), Arguments.of([Value.of(:instance(id))]), site)
      }
      (:as_property, :class(_)) => Value.of(:unknown)
      (:to_nothing | :to_instance, _) => Value.of(:function(function))
    })
  }

  result
}

fn Walker.object_attribute(edit self, receiver: Receiver, name: Str, site: ExpressionId) -> Value {
  class = @class_of(receiver)
  var result = Value.impossible()
  if receiver is :instance(id) {
    own = @read(Slot { owner: id, name })
    result = own.filter(is_set)
    if @classes[class].has_field(name) and not result.atoms.is_empty() {
      result.include(@read(overriding_slot(class, name)).filter(is_set))
      if not @classes[class].optional.has(name) { return result }
    }

    if own.atoms.all(is_set) and @state.is_single(id) { return result }
  }

  result.include(@class_attribute(Set.of([class]), receiver, name, site))
  @or_built_in(result, class, name)
}

// What the script doesn't define may come from Python itself.
fn Walker.or_built_in(self, found: Value, class: ObjectId, name: Str) -> Value {
  if not found.atoms.is_empty() { return found }
  if name == "__init__" { return Value.of(:library("builtins.object")) }
  has_more = @ancestry(class).any(id => @classes[id].has_library_base or @classes[id].is_tuple)
  if has_more or is_special(name) { Value.of(:unknown) } else { found }
}

fn Walker.instantiate(
  edit self,
  class: ObjectId,
  arguments: Arguments,
  site: ExpressionId,
) -> Value {
  id = @object_id(:instance(@spot(site), class))
  @create(id)
  @follow_implicit_calls(id, class, site)
  if @classes[class].is_tuple {
    @fill_fields(id, class, arguments)
  } else {
    _ = @call(@class_attribute(Set.of([class]), :instance(id), "__init__", site), arguments, site)
  }

  Value([:instance(id)], @named_after("object", arguments.all()))
}

// A dataclass's __init__ may be called again, which gives the fields their defaults back.
fn Walker.initialize(
  edit self,
  receiver: Receiver,
  arguments: Arguments,
  site: ExpressionId,
) -> Value {
  class = @class_of(receiver)
  :instance(id) = receiver else {
    methods = arguments.find(0, "self", Value.of(:unknown)).atoms.map(atom => match atom {
      :instance(own) if @class_of(:instance(own)) == class => Atom.initializer(:instance(own))
      else => :unknown
    })

    return @call(Value(methods), arguments.after_first(), site)
  }

  @fill_fields(id, class, arguments)
  _ = @call(@class_attribute(Set.of([class]), receiver, "__post_init__", site), Arguments {}, site)
  Value.of(:nothing)
}

// Properties are included, since a format string or a dataclass's __repr__ can read one.
fn Walker.follow_implicit_calls(edit self, id: ObjectId, class: ObjectId, site: ExpressionId) {
  for ancestor in @ancestry(class) {
    for name in copy @classes[ancestor].names {
      was_muted = @mute_if(true)  // A property's message only counts where it's read.
      value = @class_attribute(Set.of([class]), :instance(id), name, site)
      @is_muted = was_muted
      if is_called_implicitly(name) {
        _ = @call_later(value, Arguments.any_of(Value.of(:unknown)), site)
      }
    }
  }
}

fn Walker.fill_fields(edit self, id: ObjectId, class: ObjectId, arguments: Arguments) {
  var items = List<Value>()
  for position, name in copy @classes[class].fields else [] {
    value = arguments.find(position, name, @read(field_default_slot(class, name)).filter(is_set))
    @write(Slot { owner: id, name }, value)
    items.push(value)
  }

  // A named tuple's items are kept as a container that has the instance's id.
  known = @classes[class]
  if known.is_tuple and not known.names.has("__iter__") and not known.names.has("__getitem__") {
    @learn_container(id, Container.tuple(items))
  }
}

// The library's ways of building classes, and of reaching attributes by name.
fn Walker.reflect(edit self, reflection: Reflection, call: Invocation) -> Value {
  arguments = call.arguments
  first = arguments.at(0)
  result: Value? = match reflection {
    :property => rebound(arguments, :as_property)
    :static_method => rebound(arguments, :to_nothing)
    :class_method => rebound(arguments, :to_class)
    :dataclass => @make_dataclass(call)
    :field => @field_default(call)
    :named_tuple => @make_named_tuple(call)
    :vars => @attributes_as_mapping(call)
    :super => @inherited(arguments)
    :get_attribute => arguments.at(1).exact_text().map(name => {
      value = @attribute(first, name, call.site)
      is_certain = first.only() is some(:instance(id))
        and @state.is_single(id)
        and @read(Slot { owner: id, name }).atoms.all(is_set)
      if is_certain { value } else { value.or_else(arguments.at(2)) }
    })
    :set_attribute => arguments.at(1).exact_text().map(name => {
      @set_attribute(first, name, arguments.at(2), call.site)
      Value.of(:nothing)
    })
  }

  result else @reject(call)
}

fn rebound(arguments: Arguments, binding: Binding) -> Value? {
  [function] = arguments.all() else return none
  :function(closure) = try function.only() else return none
  Value.of(:function(Closure { ..closure, binding }))
}

fn Walker.make_dataclass(edit self, call: Invocation) -> Value? {
  if call.arguments.keywords.has("init") or not call.arguments.is_exact() { return none }
  hides_fields = may_hide(call.arguments) or call.name == catalog.dataclass_without_repr

  // With options, as in @dataclass(frozen=True), it returns a decorator.
  decorator: Str = if hides_fields { catalog.dataclass_without_repr } else { call.name }
  decorated = call.arguments.positional.first() else return Value.of(:library(decorator))
  :class(id) = try decorated.only() else return none
  if not @classes[id].bases.is_empty() { return none }
  :frame(frame) = @origins.key_at(id) else return none
  scope = @script.scopes[frame.scope]
  fields = scope.annotated
  var class = Class { ..@classes[id], fields }
  if hides_fields { class.hidden.extend(fields) }
  if class.names.has("__init__") {
    class.optional = Set.of(fields).difference(scope.initialized)
  }

  @learn_class(id, class)
  for slot, edit value in @state.slots {
    if slot.owner == id { value = value.filter(atom => atom != :library(bare_field)) }
  }

  @keep_defaults(id)
  slot = Slot { owner: id, name: "__init__" }
  own = @read(slot)
  if own.atoms.has(:unset) {
    @write(slot, own.filter(is_set).or_else(Value.of(:initializer(:class(id)))))
  }

  decorated
}

fn may_hide(options: Arguments) -> Bool {
  options.find(none, "repr", Value.of(:bool(true))).may_be(false)
}

// Notes which field of the class that's being defined gets this call's result.
fn Walker.hide_field(edit self, site: ExpressionId) {
  var class = copy @classes.get(@frame) else return
  for id in @script.scopes[@frame_of(@frame).scope].body {
    if @script.statements[id].step is :assign([target], value)
        and value == site
        and @script.expression(target).form is :variable(name) {
      class.hidden.add(name)
    }
  }

  @learn_class(@frame, class)
}

fn Walker.field_default(edit self, call: Invocation) -> Value? {
  arguments = call.arguments
  if arguments.keywords.has("init") or arguments.keywords.has("kw_only") { return none }
  if may_hide(arguments) { @hide_field(call.site) }
  made = @call_later(arguments.keyword("default_factory"), Arguments {}, call.site)
  made.or_else(arguments.keyword("default")).or_else(Value.of(:library(bare_field)))
}

// What field() returns is true, whatever its default, until a dataclass takes it.
const bare_field = "dataclasses.field()"

fn Walker.make_named_tuple(edit self, call: Invocation) -> Value? {
  [title, names] = call.arguments.all() else return none
  var fields = List<Text>()
  if try names.only() is :text(text) {
    fields = text.replace(",", " ").words().map(word => Text(word))
  } else {
    for name in try @exact_items(names) { fields.push(try name.exact_text()) }
  }

  id = @object_id(:library_class(@spot(call.site)))
  if @classes.get(id)?.fields is some(known) and known != fields { return none }
  @learn_class(id, Class { name: title.exact_text() else "", fields, is_tuple: true })
  Value.of(:class(id))
}

// With no arguments, super() means the enclosing class and the method's first parameter.
fn Walker.inherited(edit self, arguments: Arguments) -> Value? {
  frame = @frame_of(@frame)
  var class = frame.outer, receivers = arguments.at(1)
  if arguments.all().is_empty() {
    receivers = @load_variable((try @script.scopes[frame.scope].parameters.first()).name)
  } else {
    :class(named) = try arguments.at(0).only() else return none
    class = named
  }

  if not @classes.has(class) { return none }
  Value(receivers.atoms.map(atom => match atom {
    :instance(id) => Atom.inherited(class, :instance(id))
    :class(id) => :inherited(class, :class(id))
    else => :unknown
  }))
}
