// The texts and the paths that Python makes of the script's own objects.
part of walk

// Dataclasses may hold each other without end, and a message seldom needs more than this.
const max_nesting = 3

// What's shown when the value is printed or put into a text. A list shows its items by repr.
fn Walker.as_text(
  edit self,
  value: Value,
  conversion: Conversion,
  site: ExpressionId,
  nesting: Int = 0,
) -> Value {
  if value.atoms.all(is_data) { return value }
  all = @with_contents(value)
  var texts = Map<Atom, Value>()
  for atom in all.atoms.value {
    :instance(id) = atom else continue
    own: Conversion = if value.atoms.has(atom) { conversion } else { :repr }
    texts[atom] = @text_of(id, own, site, nesting) else continue
  }

  rows = all.atoms.filter_map(atom => @row_of(atom))
  if texts.is_empty() and rows.is_empty() { return value }
  merged = with_replaced(all, texts).wording

  // A dict isn't a list, whose files a verb covers all at once.
  is_dict = value.atoms.all(atom => @is_mapping(atom))
  var wording = if is_dict { merged.derived("dict", keeps_cues: true) } else { copy merged.value }
  for (row, separator) in rows {
    items = row.map(item => with_replaced(@with_contents(item), texts))
    wording.quote(@in_a_row(items, [:literal(separator)]))
  }

  Value.ordinary(wording)
}

// What a container shows, and what's between them, if it's several things whose order is known.
fn Walker.row_of(self, atom: Atom) -> (List<Value>, Text)? {
  :container(id) = atom else return none
  container = @containers[id]
  var row = @exact_items(Value.of(atom)) else []
  if container.is_mapping {
    row = [container.keys] + container.entries.values() + [container.others]
  }

  row.retain(item => not item.atoms.is_empty())
  if row.size <= 1 { return none }
  (row, if container.is_mapping { ": " } else { ", " })
}

// What a library takes the value for, when it needs a path.
fn Walker.as_path(edit self, value: Value, site: ExpressionId) -> Value {
  var paths = Map<Atom, Value>()
  for atom in value.atoms.value {
    if atom is :instance(id) { paths[atom] = @ask(id, "__fspath__", [], site) else continue }
  }

  if paths.is_empty() { value } else { with_replaced(value, paths) }
}

// A value has one wording for all that it may be, which is only kept if something else needs it.
fn with_replaced(value: Value, replacements: Map<Atom, Value>) -> Value {
  rest = value.filter(atom => not replacements.has(atom))
  is_nameless = rest.atoms.all(atom => atom is :nothing | :container(_))
  kept = if is_nameless { Value(rest.atoms.value) } else { rest }
  kept.or_else(Value.any_of(value.atoms.filter_map(atom => copy replacements.get(atom))))
}

// Returns what the object's method returns, or none if it has no such method.
fn Walker.ask(edit self, id: ObjectId, name: Str, given: [Value], site: ExpressionId) -> Value? {
  method = @class_attribute(Set.of([@class_of(:instance(id))]), :instance(id), name, site)
  if method.atoms.is_empty() { return none }

  // Python may not call it after all, as for a message that isn't logged.
  before = copy @state
  result = @call(method, Arguments.of(given), site)
  @state.include(before)
  result
}

// Returns none if the object shows nothing that's known.
fn Walker.text_of(
  edit self,
  id: ObjectId,
  conversion: Conversion,
  site: ExpressionId,
  nesting: Int,
) -> Value? {
  if conversion is :format and @ask(id, "__format__", [Value.of(:ordinary)], site) is some(text) {
    return text
  }

  if conversion is not :repr and @ask(id, "__str__", [], site) is some(text) { return text }
  @ask(id, "__repr__", [], site) else @listed_fields(id, site, nesting)
}

// The repr of a dataclass or a named tuple. The fields' names are left out, since `copy=False`
// announces no copy. Their equals signs stay, so that the fields don't read as a list.
fn Walker.listed_fields(edit self, id: ObjectId, site: ExpressionId, nesting: Int) -> Value? {
  class = copy @classes[@class_of(:instance(id))]
  fields = try class.fields
  if nesting >= max_nesting { return none }
  @spend_effort()
  var pieces: List<Piece> = [:literal("{class.name}(")]
  for name in fields.filter(field => not class.hidden.has(field)) {
    value = @object_attribute(:instance(id), name, site)
    pieces.append([@piece(@as_text(value, :repr, site, nesting + 1)), :literal(", =")])
  }

  Value.ordinary(Wording.spliced(pieces))
}
