// What's known about a Python value without running the script: the set of things that it may be.
import ./syntax { Comparison, ScopeId }
import ./wording { Wording }

// A call of a function, a class, an instance, a container, a parser of arguments or a logger.
pub type ObjectId = Size

pub type Binding = to_instance | to_class | to_nothing | as_property
pub data Closure { scope: ScopeId, outer: ObjectId, binding: Binding = :to_instance }

pub type Atom =
  | unset  // the variable or attribute may not exist
  | nothing
  | bool(Bool)
  | whole(Int)
  | text(Text)
  | ordinary  // data from a recognized call, such as a text, a path, a date or a list of those
  | unknown  // anything at all
  | library(Text)  // by its dotted name, as in os.path.join
  | member(name: Text, container: ObjectId?)  // a method of ordinary data or of a container
  | formatter(template: Text)  // the format method of a literal
  | container(ObjectId)
  | function(Closure)
  | method(Closure, receiver: Receiver)
  | initializer(Receiver)  // the __init__ that Python writes for a dataclass
  | class(ObjectId)
  | instance(ObjectId)
  | inherited(class: ObjectId, receiver: Receiver)  // what super() returns
  | parser(ObjectId)
  | parser_method(name: Text, parser: ObjectId)
  | log_part(ObjectId)  // a logger, or a handler that prints
  | log_method(name: Text, part: ObjectId)
  | command_line(has_name: Bool)  // sys.argv, with or without the script's own name

pub type Receiver = class(ObjectId) | instance(ObjectId)

pub fn Receiver.atom(self) -> Atom {
  match self {
    :class(id) => :class(id)
    :instance(id) => :instance(id)
  }
}

// Whether it's just data, which can't lead to any code.
pub fn Atom.is_plain(self) -> Bool {
  self is :nothing | :bool(_) | :whole(_) | :text(_) | :ordinary
}

// Python's bool() of it, if that's known.
pub fn Atom.truth(self) -> Bool? {
  match self {
    :nothing => false
    :bool(truth) => truth
    :whole(number) => number != 0
    :text(text) => not text.is_empty()
    :function(_) | :method(_, _) => true
    else => none
  }
}

// A value with no atoms is one that no run of the script has, since Python would have raised first.
pub data Value { atoms: Frozen<List<Atom>>, wording: Frozen<Wording> }

pub fn Value.new(take atoms: List<Atom>, take wording: Wording = Wording.blank()) -> Value {
  Value { atoms: Frozen.of(atoms), wording: Frozen.of(wording) }
}

pub fn Value.impossible() -> Value { Value([]) }
pub fn Value.of(take atom: Atom) -> Value { Value([atom]) }
pub fn Value.ordinary(take wording: Wording) -> Value { Value([:ordinary], wording) }
pub fn Value.undecided() -> Value { Value([:bool(true), :bool(false)]) }
pub fn Value.literal(text: Str) -> Value { Value([:text(text)], Wording.literal(text)) }

// Another value that goes by the same name.
pub fn Value.with_atom(self, take atom: Atom) -> Value {
  Value { atoms: Frozen.of<List<Atom>>([atom]), wording: @wording }
}

pub fn Value.only(self) -> read Atom? {
  if @atoms.size == 1 { @atoms.first() } else { none }
}

pub fn Value.exact_text(self) -> Text? {
  :text(text) = try @only() else return none
  text
}

pub fn Value.filter(self, keep: fn(Atom) -> Bool) -> Value {
  if @atoms.all(keep) { return self }
  atoms = @atoms.filter(keep)
  if atoms.is_empty() { return Value.impossible() }
  Value { atoms: Frozen.of(atoms), wording: @wording }
}

// Makes this a value that may also be `other`, and returns whether that added anything.
pub fn Value.include(edit self, other: Value) -> ignorable Bool {
  // **Nothing is forgotten** where two ways through the script meet.
  claim every atom in (old self).atoms.value { @atoms.has(atom) }
  claim every atom in other.atoms.value { @atoms.has(atom) }

  if self == other { return false }
  added = other.atoms.filter(atom => not @atoms.has(atom))
  if not added.is_empty() { @atoms.edit_value(atoms => atoms.extend(added)) }
  if @wording == other.wording { return not added.is_empty() }

  var wording = copy @wording.value
  wording.include(other.wording.value)
  if wording == @wording.value { return not added.is_empty() }
  @wording = Frozen.of(wording)
  true
}

pub fn Value.or_else(take self, other: Value) -> Value {
  @include(other)
  self
}

pub fn Value.any_of(values: [Value]) -> Value {
  var all = Value.impossible()
  for value in values { all.include(value) }
  all
}

// These two are from Python's rules for truth.
spec fn is_surely_false(atom: Atom) -> Bool {
  atom is :nothing | :bool(false) | :whole(0) or (atom is :text(text) and text.size == 0)
}

spec fn is_surely_true(atom: Atom) -> Bool {
  atom is :bool(true) | :function(_) | :method(_, _)
    or (atom is :whole(number) and number != 0)
    or (atom is :text(text) and text.size > 0)
}

// Whether a condition with this value has to be followed the way that `truth` says.
pub fn Value.may_be(self, truth: Bool) -> Bool {
  // **Both ways.** A way is left out just when all that the value may be goes the other way.
  claim result
    == not (@atoms.size > 0 and every atom in @atoms.value {
      if truth { is_surely_false(atom) } else { is_surely_true(atom) }
    })

  @atoms.is_empty() or @atoms.any(atom => atom.truth() != not truth)
}

// No condition ends the search, which would hide all the code after it.
pub proof fn a_condition_goes_some_way(value: Value) {
  claim value.may_be(true) or value.may_be(false)
}

pub fn Value.negated(self) -> Value {
  claim result.may_be(true) == @may_be(false) and result.may_be(false) == @may_be(true)

  if not @may_be(true) { return Value.of(:bool(true)) }
  if not @may_be(false) { return Value.of(:bool(false)) }
  Value.undecided()
}

// The result of `==` or `is`, if it's known.
fn compare_atoms(comparison: Comparison, left: Atom, right: Atom) -> Bool? {
  match (left, right) {
    (:nothing, :nothing) => true
    (:bool(a), :bool(b)) => a == b
    (:nothing, other) | (other, :nothing) => {
      is_object = other is :instance(_) | :container(_) and comparison is :same
      if is_object or other.truth() is not none { false } else { none }
    }
    // Two equal numbers or texts may or may not be the same object.
    (:whole(a), :whole(b)) if a != b or comparison is :equal => a == b
    (:text(a), :text(b)) if a != b or comparison is :equal => a == b
    (:bool(a), :whole(b)) | (:whole(b), :bool(a)) => comparison is :equal
      and b == if a { 1 } else { 0 }
    else => none
  }
}

pub fn compare(comparison: Comparison, left: Value, right: Value) -> Value {
  var result = Value.impossible()
  for a in left.atoms.value {
    for b in right.atoms.value {
      known = if comparison is :equal | :same { compare_atoms(comparison, a, b) } else { none }
      result.include(if known is some(truth) { Value.of(:bool(truth)) } else { Value.undecided() })

      // A class's own __eq__ or __lt__ can return anything.
      is_custom = a is :instance(_) | :unknown or b is :instance(_) | :unknown
      if is_custom and comparison is :equal | :ordered(_) { result.include(Value.of(:unknown)) }
    }
  }

  result
}
