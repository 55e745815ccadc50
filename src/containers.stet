// Lists, tuples, sets and dicts.
//
// A container is named by where it's made, and holds everything that was ever put in it. That's
// kept outside the state, so it only grows.
part of walk

data Container {
  is_mapping: Bool = false,
  has_factory: Bool = false,  // whether it may be a defaultdict
  is_list: Bool = false,  // whether it was written as one, and so has positions that may change
  length: Size? = none,  // known for a tuple, and for a list that's never changed
  entries: Map<Atom, Value> = Map(),  // by constant key or position
  certain: Set<Atom> = Set(),  // the keys that are surely there
  others: Value = Value.impossible(),  // under any key or position
  keys: Value = Value.impossible(),
}

fn Container.tuple(items: [Value]) -> Container {
  var tuple = Container { length: items.size }
  for index, item in items { tuple.entries[:whole(index)] = item }
  tuple
}

// True and 1 are the same key.
fn constant_key(key: Atom) -> Atom? {
  match key {
    :bool(truth) => :whole(if truth { 1 } else { 0 })
    :whole(_) | :text(_) => key
    else => none
  }
}

fn exact_key(key: Value) -> Atom? { constant_key(try key.only()) }

// A dict that holds just this. Merging it into another adds the entry.
fn Container.entry(key: Value, value: Value) -> Container {
  var mapping = Container { is_mapping: true, keys: key }
  if exact_key(key) is some(constant) {
    mapping.entries[constant] = value
  } else {
    mapping.others = value
  }

  mapping
}

fn Container.contents(self) -> Value {
  var all = @others
  for _, value in @entries { all.include(value) }
  all
}

fn Container.lookup(self, key: Value) -> Value {
  constant = exact_key(key) else return @contents()
  (@entries.get(constant) else Value.impossible()).or_else(@others)
}

// Two items of a list may be two folders, so one whose position wasn't kept is named after it.
fn Container.item(self, key: Value) -> Value {
  is_named = @others.exact_text() is none and not @others.wording.paths.is_blank()
  if @is_mapping or not is_named { return @lookup(key) }
  position = exact_key(key) else return @contents()
  wording = @others.wording.derived("[]", [key.wording.value], keeps_cues: true)
  (@entries.get(position) else Value.impossible()).or_else(Value(@others.atoms.value, wording))
}

// Once a list is changed, any item may be anywhere. Returns whether that or any item is new.
fn Container.change_items(edit self, added: Value) -> Bool {
  if not @is_list { return @others.include(added) }
  had_length = @length.take() is not none
  all = @contents().or_else(added)
  @others.include(all) or had_length
}

// Adds what the other holds, and returns whether any of it is new.
fn Container.add(edit self, other: Container) -> ignorable Bool {
  var has_grown = @others.include(other.others)
  if @keys.include(other.keys) { has_grown = true }
  if other.has_factory and not replace(edit @has_factory, true) { has_grown = true }
  for key, value in other.entries {
    if @entries.get_or_insert(key, Value.impossible()).include(value) { has_grown = true }
  }

  has_grown
}

// One expression may make several containers, which `role` tells apart.
fn Walker.make_container(edit self, site: ExpressionId, role: Str, made: Container) -> Value {
  id = @object_id(:container(@spot(site), role, made.is_mapping))
  @learn_container(id, made)
  Value.of(:container(id))
}

fn Walker.learn_container(edit self, id: ObjectId, made: Container) {
  if edit @containers.get(id) is some(known) {
    var has_grown = known.add(made) or not made.certain.has_all(known.certain)
    known.certain.retain_all(made.certain)
    if known.length is not none and known.length != made.length {
      known.length = none
      has_grown = true
    }

    if has_grown { @learned += 1 }
  } else {
    @containers[id] = made
  }
}

fn Walker.is_mapping(self, atom: Atom) -> Bool {
  atom is :container(id) and @containers[id].is_mapping
}

fn Walker.make_sequence(edit self, site: ExpressionId, role: Str, items: Value) -> Value {
  @make_container(site, role, Container { others: items })
}

// Puts something in each container that `target` may be.
fn Walker.put(edit self, target: Value, added: Container, site: ExpressionId) {
  if not @state.is_reachable { return }
  for atom in target.atoms.value {
    match atom {
      :unset | :nothing | :bool(_) | :whole(_) | :text(_) => {}
      :container(id) if not @notes.viewed.has(id) => {
        edit known = @containers[id]
        has_grown = if known.is_mapping {
          known.add(added)
        } else {
          known.change_items(added.contents())
        }

        if has_grown { @learned += 1 }
      }
      :ordinary | :command_line(_) => {
        if atom is :command_line(_) { @forget_switch() }
        @stray(added.contents().or_else(added.keys))
        @note_additions(target, added)
      }
      else => @note_unrecognized(site, "changing something that couldn't be traced")
    }
  }
}

// Lists and dicts that come from libraries aren't told apart. So if the script puts something in
// one that isn't plain data, it may come out of any of them.
fn Walker.stray(edit self, value: Value) {
  // Once something is unrecognized, spreading its result would only bury that warning under others.
  is_clear = @notes.unrecognized.is_empty()
  atoms = value.atoms.filter(atom => not atom.is_plain() and (is_clear or atom is not :unknown))
  if @strays.include(Value(atoms)) { @learned += 1 }
}

// Such a list goes by the same name as its items, so it may then be the paths that were added too.
fn Walker.note_additions(edit self, list: Value, added: Container) {
  var items = added.others
  for key, value in added.entries {
    if key is :whole(_) { items.include(value) }  // Under a text, it's a field of a dict.
  }

  if items.wording.paths.is_blank() { return }
  for path in list.wording.paths.all {
    edit known = @additions.get_or_insert(path, Value.impossible())
    if known.include(items.with_atom(:ordinary)) { @learned += 1 }
  }
}

fn Walker.with_additions(self, list: Value) -> Value {
  if @additions.is_empty() { return list }
  var all = list
  for path in list.wording.paths.all {
    if @additions.get(path) is some(added) { all.include(added) }
  }

  all
}

fn Walker.shrink(edit self, target: Value, site: ExpressionId) {
  @put(target, Container {}, site)
  for atom in target.atoms.value {
    if atom is :container(id) and not @containers[id].certain.is_empty() {
      @containers[id].certain.clear()
      @learned += 1
    }
  }
}

// What a `for` over the value may give. An item has the same name as the list that it's from.
fn Walker.items_of(self, source: Value) -> Value {
  var items = Value.impossible()
  for atom in source.atoms.value {
    match atom {
      :unset | :nothing | :bool(_) | :whole(_) => {}
      :text(_) => items.include(source.with_atom(:ordinary))
      :ordinary | :command_line(_) =>
        items.include(@with_additions(source.with_atom(:ordinary)).or_else(@strays))
      :container(id) | :instance(id) if @containers.has(id) => {
        known = @containers[id]
        items.include(if known.is_mapping { known.keys } else { known.contents() })
      }
      else => items.include(source.with_atom(:unknown))
    }
  }

  items
}

// A named tuple is an instance that has a container too.
fn Walker.container_id(self, atom: Atom) -> ObjectId? {
  if atom is :container(id) | :instance(id) and @containers.has(id) { id } else { none }
}

// To a slice or an operator, a named tuple is just a tuple, unless it has methods for them.
fn Walker.as_plain_tuple(self, value: Value) -> Value {
  if value.atoms.all(atom => atom is not :instance(_)) { return value }
  atoms = value.atoms.map(atom => {
    id = @container_id(atom) else return atom
    is_custom = atom is :instance(_) and @classes[@class_of(:instance(id))].names.any(is_special)
    if is_custom { atom } else { Atom.container(id) }
  })

  Value(atoms, value.wording.value)
}

fn Walker.subscript(self, source: Value, key: Value) -> Value {
  var found = Value.impossible()
  for atom in source.atoms.value {
    if @container_id(atom) is some(id) { found.include(@containers[id].item(key)) }
  }

  // None has no items, though a helper that returns a pair may also seem to return that.
  rest = source.filter(atom => @container_id(atom) is none)
  if rest.atoms.is_empty() or (rest.only() == :nothing and not found.atoms.is_empty()) {
    return found
  }

  found.or_else(Value(@items_of(rest).atoms.value, @item_wording(rest, key)))
}

// Looking a key up in a defaultdict adds it.
fn Walker.note_lookup(edit self, source: Value, key: Value, site: ExpressionId) {
  growing = source.filter(atom => atom is :container(id) and @containers[id].has_factory)
  @put(growing, Container { keys: key }, site)
}

fn Walker.slice(edit self, source: Value, bounds: [Value], site: ExpressionId) -> Value {
  is_tail = bounds.map(bound => bound.only()) == [some(:whole(1)), some(:nothing), some(:nothing)]
  if is_tail and source.only() == :command_line(has_name: true) {
    return source.with_atom(:command_line(has_name: false))
  }

  var result = Value.impossible()
  part = Value.ordinary(
    @named_after("[{bounds.map(bound => bound.only() is some(:nothing))}]", [source] + bounds)
  )
  for atom in source.atoms.value {
    match atom {
      :container(_) => result.include(@make_sequence(site, "", @items_of(Value.of(atom))))
      else => result.include(part.with_atom(if is_data(atom) { :ordinary } else { :unknown }))
    }
  }

  result
}

fn is_data(atom: Atom) -> Bool { atom.is_plain() or atom is :command_line(_) }

// The items of a tuple or a list whose length is known.
fn Walker.exact_items(self, value: Value) -> List<Value>? {
  tuple = @containers[try @container_id(try value.only())]
  List.filled_by(try tuple.length, index => tuple.lookup(whole(index)))
}

fn whole(number: Int) -> Value { Value([:whole(number)], Wording.of("{number}")) }

// The part of `source` that goes to one of the targets in `a, b = source`.
fn Walker.unpacked(self, source: Value, position: Size) -> Value {
  keys = @items_of(source.filter(atom => @is_mapping(atom)))
  @subscript(source.filter(atom => not @is_mapping(atom)), whole(position)).or_else(keys)
}

fn Walker.unpack(edit self, targets: [ExpressionId], source: Value) {
  var is_after_star = false
  for position, target in targets {
    if @script.expression(target).form is :starred(inner) {
      is_after_star = true
      @assign(inner, @make_sequence(target, "", @items_of(source)))
    } else {
      @assign(target, if is_after_star { @items_of(source) } else { @unpacked(source, position) })
    }
  }
}

// What dict(source) holds, whether the source is a dict or a list of pairs.
fn Walker.as_mapping(self, source: Value) -> Container {
  var mapping = Container { is_mapping: true }
  for atom in source.atoms.value {
    if atom is :container(id) and @containers[id].is_mapping {
      mapping.add(@containers[id])
    } else if atom is :container(_) {
      pair = @items_of(Value.of(atom))
      mapping.add(Container.entry(@unpacked(pair, 0), @unpacked(pair, 1)))
    } else {
      // It may be a dict or a list of pairs, so look one and two levels down.
      item = @items_of(source.with_atom(atom))
      mapping.add(Container.entry(item.or_else(@items_of(item)), item.or_else(@items_of(item))))
    }
  }

  if source.only() is some(:container(id)) { mapping.certain = @containers[id].certain }
  mapping
}

fn Walker.evaluate_items(
  edit self,
  parts: [ExpressionId],
  is_list: Bool,
  site: ExpressionId,
) -> Value {
  items = @evaluate_all(parts)
  has_star = parts.any(part => @script.expression(part).form is :starred(_))
  if has_star { return @make_sequence(site, "", Value.any_of(items)) }
  @make_container(site, "", Container { ..Container.tuple(items), is_list })
}

fn Walker.evaluate_mapping(edit self, entries: [Entry], site: ExpressionId) -> Value {
  var mapping = Container { is_mapping: true }
  for entry in entries {
    if entry.key is some(key_site) {
      key = @evaluate(key_site)
      mapping.add(Container.entry(key, @evaluate(entry.value)))
      if exact_key(key) is some(constant) { mapping.certain.add(constant) }
    } else {
      source = @evaluate(entry.value)
      mapping.add(@as_mapping(source))
    }
  }

  @make_container(site, "", mapping)
}

fn Walker.spread(self, edit arguments: Arguments, source: Value) {
  items = @exact_items(source) else return arguments.push_many(@items_of(source))
  for item in items { arguments.push(item) }
}

fn Walker.spread_keywords(self, edit arguments: Arguments, source: Value) {
  mapping = @as_mapping(source)
  if not mapping.others.atoms.is_empty() { arguments.push_many_keywords(mapping.others) }
  for key, value in mapping.entries {
    if key is :text(name) and mapping.certain.has(key) {
      arguments.keywords[name] = value.or_else(mapping.others)
    } else {
      arguments.push_many_keywords(value)
    }
  }
}

// The dict that a function's **kwargs would be.
fn keywords_as_mapping(arguments: Arguments) -> Container {
  var mapping = Container { is_mapping: true }
  for name, value in arguments.keywords {
    mapping.add(Container.entry(Value.literal(name), value))
    mapping.certain.put(:text(name))
  }

  if arguments.more_keywords is some(more) {
    mapping.add(Container.entry(Value.of(:ordinary), more))
  }

  mapping
}

// The value, and everything that's in it at any depth.
fn Walker.with_contents(self, value: Value) -> Value {
  var all = @with_additions(value), next = 0
  while all.atoms.get(next) is some(atom) {
    next += 1
    if atom is :container(id) {
      all.include(@containers[id].contents().or_else(@containers[id].keys))
    }
  }

  all
}
