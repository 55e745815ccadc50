// The methods of lists, sets, dicts and texts.
part of walk

// What a method of containers or texts does. Its receiver is the first argument.
fn Walker.use_method(edit self, method: Method, call: Invocation) -> Value {
  arguments = call.arguments
  receiver = arguments.at(0)
  site = call.site
  match method {
    :append => @put(receiver, Container { others: Value.any_of(arguments.from(1)) }, site)
    :insert => @put(receiver, Container { others: arguments.at(2) }, site)
    :extend => {
      for source in arguments.from(1) { @extend(receiver, source, site) }
      @put(receiver, keywords_as_mapping(arguments), site)
    }
    :remove => @shrink(receiver, site)
    :reorder => @put(receiver, Container {}, site)
    :get => return @get(receiver, arguments)
    :pop => {
      is_sequence = receiver.only() is some(:container(id)) and not @containers[id].is_mapping
      value = if is_sequence or arguments.all().size == 1 {
        @items_of(receiver)
      } else {
        @get(receiver, arguments)
      }

      @shrink(receiver, site)
      return value
    }
    :set_default => {
      @put(receiver, Container.entry(arguments.at(1), default_of(arguments)), site)
      return @subscript(receiver, arguments.at(1))
    }
    :keys => return @make_sequence(site, "keys", @items_of(receiver))
    :values => return @make_sequence(site, "values", @values_of(receiver))
    :items => {
      pair = Container.tuple([@items_of(receiver), @values_of(receiver)])
      return @make_sequence(site, "items", @make_container(site, "pair", pair))
    }
    :duplicate => return @duplicate(call)
    :format => {
      var wording = @named_after(call.name, arguments.all())
      @quote_filled(edit wording, receiver, :braces, arguments.after_first(), site)
      return Value.ordinary(wording)
    }
    :join => return Value.ordinary(@joined_texts(receiver, arguments.at(1)))
  }

  Value.of(:nothing)
}

fn Walker.extend(edit self, target: Value, source: Value, site: ExpressionId) {
  for atom in target.atoms.value {
    is_sequence = atom is :container(id) and not @containers[id].is_mapping
    var added = if is_sequence { Container {} } else { @as_mapping(source) }
    if atom is not :container(_) or is_sequence { added.others.include(@items_of(source)) }
    @put(target.with_atom(atom), added, site)
  }
}

fn Walker.values_of(self, mapping: Value) -> Value { @subscript(mapping, Value.of(:ordinary)) }

fn default_of(arguments: Arguments) -> Value { arguments.find(2, "default", Value.of(:nothing)) }

fn Walker.get(self, receiver: Value, arguments: Arguments) -> Value {
  key = arguments.find(1, "key", Value.impossible())
  is_certain = receiver.only() is some(:container(id))
    and exact_key(key) is some(constant)
    and @containers[id].certain.has(constant)
  found = @subscript(receiver, key)
  if is_certain { found } else { found.or_else(default_of(arguments)) }
}

// A list's copy takes no argument. Since Python 3.14, a path has one that does.
fn Walker.duplicate(edit self, call: Invocation) -> Value {
  if call.arguments.all().size > 1 { return @change(call, :duplicate, "self target") }
  receiver = call.arguments.at(0)
  some(:container(id)) = receiver.only() else return receiver
  @make_container(call.site, "copy", copy @containers[id])
}
