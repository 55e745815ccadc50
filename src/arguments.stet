// The arguments of a call, after * and ** have been spread as far as they can be.
import ./values { Value }

pub data Arguments {
  positional: List<Value> = [],
  more: Value? = none,           // any number of further arguments, whose positions aren't known
  more_parts: List<Value> = [],  // what those were made from, in order, if that's known
  keywords: Map<Text, Value> = Map(),
  more_keywords: Value? = none,
}

pub fn Arguments.of(take positional: List<Value>) -> Arguments { Arguments { positional } }

// For a function that a library calls, with arguments that can't be told apart.
pub fn Arguments.any_of(value: Value) -> Arguments {
  Arguments { more: value, more_keywords: value }
}

pub fn Arguments.push(edit self, value: Value) {
  if @more is none { @positional.push(value) } else { @push_many(value) }
}

pub fn Arguments.push_many(edit self, value: Value) {
  if @more is none and value.atoms.is_empty() { return }
  @more = (@more else value).or_else(value)
  @more_parts.push(value)
}

pub fn Arguments.push_many_keywords(edit self, value: Value) {
  @more_keywords = value.or_else(@more_keywords else value)
}

pub fn Arguments.after(self, receiver: Value) -> Arguments {
  var arguments = copy self
  arguments.positional.insert(0, receiver)
  arguments
}

pub fn Arguments.after_first(self) -> Arguments {
  var arguments = copy self
  if not @positional.is_empty() { _ = arguments.positional.remove(0) }
  arguments
}

pub fn Arguments.map<E>(self, change: fn(Value) -> Value fails E) -> Arguments {
  Arguments {
    positional: @positional.map(change),
    more: @more.map(change),
    keywords: Map.of_pairs(@keywords.map((name, value) => (copy name, change(value)))),
    more_keywords: @more_keywords.map(change),
  }
}

// Whether it's known which arguments were passed.
pub fn Arguments.is_exact(self) -> Bool { @more is none and @more_keywords is none }

// What a parameter may get. One that's only passed by position has no name, and one that's only
// passed by keyword has no position.
pub fn Arguments.find(self, position: Size?, name: Str?, fallback: Value) -> Value {
  if position is some(index) and @positional.get(index) is some(value) { return value }
  if name is some(keyword) and @keywords.get(keyword) is some(value) { return value }
  var found = fallback
  if position is not none and @more is some(more) { found.include(more) }
  if name is not none and @more_keywords is some(more) { found.include(more) }
  found
}

pub fn Arguments.at(self, position: Size) -> Value { @find(position, none, Value.impossible()) }

pub fn Arguments.keyword(self, name: Str) -> Value { @find(none, name, Value.impossible()) }

pub fn Arguments.from(self, position: Size) -> List<Value> {
  var values = copy @positional[min(position, @positional.size)..]
  if @more is some(more) { values.push(more) }
  values
}

pub fn Arguments.in_order(self) -> List<Value> {
  if @more_parts.is_empty() { @from(0) } else { @positional + @more_parts }
}

pub fn Arguments.all(self) -> List<Value> {
  var values = @from(0) + @keywords.values()
  if @more_keywords is some(more) { values.push(more) }
  values
}
