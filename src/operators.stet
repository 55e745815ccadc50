// Operators, and the ways of building a text.
part of walk

// The symbol of `a += b` is "+=". That of a field such as {day:%Y} is "spec", and of {move!r}
// "repr".
fn Walker.operate(edit self, symbol: Str, operands: [Value], site: ExpressionId) -> Value {
  if symbol == "f" { return Value.ordinary(@formatted(operands, site)) }
  if Conversion.from_name(symbol) is some(conversion) {
    return @as_text(operands[0], conversion, site)
  }

  if symbol == "spec" { return @with_spec(operands[0], operands[1..]) }
  if operands.any(operand => operand.atoms.is_empty()) { return Value.impossible() }
  if symbol.trim_suffix("=") == "%" and operands[0].atoms.all(is_data) {
    return @percent_format(operands[0], operands[1], site)
  }

  @calculate(symbol, operands.map(operand => @as_plain_tuple(operand)), site)
}

fn Walker.calculate(edit self, symbol: Str, operands: [Value], site: ExpressionId) -> Value {
  var result = Value.impossible()
  all = Value.any_of(operands)
  if operands.all(operand => operand.atoms.any(atom => atom is not :container(_))) {
    result = Value.ordinary(@operator_wording(symbol, operands))
  }

  if all.atoms.any(atom => not is_data(atom) and atom is not :container(_)) {
    result.include(Value.of(:unknown))  // A class's own operator can return anything.
  }

  if all.atoms.any(atom => atom is :container(_)) { result.include(@combine(all, site)) }
  if symbol.ends_with("=") {
    // What couldn't be traced may be a list, unless a number is added to it.
    is_count = symbol != "Mult=" and operands[1].atoms.all(atom => atom is :whole(_))
    changed = operands[0].filter(atom => {
      atom is :container(_) | :ordinary | :command_line(_) or (atom is :unknown and not is_count)
    })

    // Adding to a text makes another, and leaves the first with its name.
    adds_list = operands[1].atoms.any(atom => atom is :container(_))
    @extend(if adds_list { changed } else { Value(changed.atoms.value) }, operands[1], site)
    result.include(changed.filter(atom => atom is not :ordinary))
  }

  result
}

// The list, set or dict that an operator makes from others.
fn Walker.combine(edit self, operands: Value, site: ExpressionId) -> Value {
  var result = Value.impossible()
  if not operands.atoms.all(atom => @is_mapping(atom)) {
    result = @make_sequence(site, "operator", @items_of(operands))
  }

  if operands.atoms.any(atom => @is_mapping(atom)) {
    result.include(@make_container(site, "operator", @as_mapping(operands)))
  }

  result
}

fn Walker.operator_wording(self, symbol: Str, operands: [Value]) -> Wording {
  match symbol.trim_suffix("=") {
    "+" => Wording.spliced(operands.map(part => @piece(part)))
    "/" => {
      // Two texts can't be divided, so with no path it's a division of numbers.
      is_path = operands.any(operand => @wording_of(operand).sense.is_path())
      joined = @joined(Arguments.of(operands))
      if is_path { joined } else { joined.as_one_name() }
    }
    else => @named_after(symbol, operands)
  }
}

fn Walker.piece(self, value: Value) -> Piece {
  if value.exact_text() is some(text) { return :literal(text) }
  wording = @wording_of(value)

  // What isn't known, as on a loop's first turn, mustn't let a verb pass on to the next file.
  is_unknown = wording == Wording.blank() and not value.atoms.any(atom => atom is :bool(_))
  :field(if is_unknown { wording.read_as(:file) } else { wording })
}

fn Walker.percent_format(edit self, template: Value, filling: Value, site: ExpressionId) -> Value {
  is_list = filling.only() is some(:container(id)) and @containers[id].is_list
  var arguments =
    Arguments.of(if is_list { [filling] } else { @exact_items(filling) else [filling] })
  if template.exact_text() is some(text) {
    if text.contains("%(") { @spread_keywords(edit arguments, filling) }
    return Value.ordinary(@filled_in([:literal(text)], :percent, arguments, site))
  }

  var wording = @named_after("%", [template, filling])
  if filling.atoms.any(atom => @is_mapping(atom)) { @spread_keywords(edit arguments, filling) }
  @quote_filled(edit wording, template, :percent, arguments, site)
  Value.ordinary(wording)
}

// Adds what a template may show, if it isn't one literal. That says nothing of the whole text as a
// path, since not all of its forms may be known.
fn Walker.quote_filled(
  edit self,
  edit wording: Wording,
  template: Value,
  style: Style,
  arguments: Arguments,
  site: ExpressionId,
) {
  for pieces in template.wording.templates {
    wording.quote(@filled_in(pieces, style, arguments, site))
  }
}

fn Walker.filled_in(
  edit self,
  template: [Piece],
  style: Style,
  arguments: Arguments,
  site: ExpressionId,
) -> Wording {
  var fields = List<Value>()
  for part in templates.split(template, style) {
    var last = Value.impossible()
    if part is :attribute(_) | :converted(_) | :spec(_) {
      last = fields.pop() else panic("it follows a field")
    }

    fields.push(match part {
      :literal(literal) => Value.literal(literal)
      :given(wording) => Value.ordinary(wording)
      :position(index) => arguments.at(index)
      :keyword(name) => arguments.keyword(name)
      :attribute(name) if last.atoms.any(atom => atom is :instance(_)) =>
        @attribute(last, name, site)
      :attribute(name) => Value.ordinary(attribute_wording(@wording_of(last), name))
      :converted(conversion) => @as_text(last, conversion, site)
      :spec(spec) => @with_spec(last, [Value.literal(spec)])
    })
  }

  @formatted(fields, site)
}

fn Walker.formatted(edit self, fields: [Value], site: ExpressionId) -> Wording {
  texts = fields.map(field => @as_text(field, :format, site))
  Wording.spliced(texts.map(text => @piece(text)))
}

// Two formats of one value may be two names, such as a date's year and its month. A piece of the
// spec that isn't known is taken for a width.
fn Walker.with_spec(self, value: Value, pieces: [Value]) -> Value {
  spec = pieces.map(piece => piece.exact_text() else Text("9")).join("")
  style = templates.restyling(spec) else return value
  widths = pieces.filter(piece => piece.exact_text() is none)
  operation = if style.has('%') { ".strftime" } else { "format" }
  made = @named_after(operation, [value, Value.literal(style)] + widths)

  // The .1f of a number's format isn't an extension.
  Value.ordinary(if style.has('%') { made } else { made.read_as(value.wording.sense) })
}

// What a method of containers or texts does. Its receiver is the first argument.
fn Walker.use_method(edit self, method: Method, call: Invocation) -> Value {
  arguments = call.arguments
  receiver = arguments.at(0)
  site = call.site
  match method {
    :append => @put(receiver, Container { others: Value.any_of(arguments.from(1)) }, site)
    :insert => @put(receiver, Container { others: arguments.at(2) }, site)
    :extend => {
      for source in arguments.from(1) { @extend(receiver, source, site) }
      @put(receiver, keywords_as_mapping(arguments), site)
    }
    :remove => @shrink(receiver, site)
    :reorder => @put(receiver, Container {}, site)
    :get => return @get(receiver, arguments)
    :pop => {
      is_sequence = receiver.only() is some(:container(id)) and not @containers[id].is_mapping
      value = if is_sequence or arguments.all().size == 1 {
        @items_of(receiver)
      } else {
        @get(receiver, arguments)
      }

      @shrink(receiver, site)
      return value
    }
    :set_default => {
      @put(receiver, Container.entry(arguments.at(1), default_of(arguments)), site)
      return @subscript(receiver, arguments.at(1))
    }
    :keys => return @make_sequence(site, "keys", @items_of(receiver))
    :values => return @make_sequence(site, "values", @values_of(receiver))
    :items => {
      pair = Container.tuple([@items_of(receiver), @values_of(receiver)])
      return @make_sequence(site, "items", @make_container(site, "pair", pair))
    }
    :duplicate => return @duplicate(call)
    :format => {
      var wording = @named_after(call.name, arguments.all())
      @quote_filled(edit wording, receiver, :braces, arguments.after_first(), site)
      return Value.ordinary(wording)
    }
    :join => return Value.ordinary(@joined_texts(receiver, arguments.at(1)))
  }

  Value.of(:nothing)
}

// What str.join makes. If it puts a path together, the parts aren't shown by themselves.
fn Walker.joined_texts(self, separator: Value, texts: Value) -> Wording {
  between = @wording_of(separator)
  made = @named_after("join", [separator, texts])
  if between == Wording.literal(".") { return made.read_as(:file) }
  var wording = made
  items = @exact_items(texts) else []
  if not between.is_slash() and not @wording_of(texts).ends_with_slash() {
    if items.size <= 1 {
      wording.quote(@wording_of(texts))
    } else {
      if @as_list(items, between) is some(list) { wording.quote(list) }

      // The quotes keep the items apart, and don't make a phrase of a name as spaces would.
      wording.quote(@in_a_row(items, [:literal("'"), :field(between), :literal("'")]))
    }
  } else if not items.is_empty() {
    wording = @in_a_row(items, [:field(between)])
  }

  wording
}

// The items as one word that's each of them. Returns none if they make a sentence, and not a list.
fn Walker.as_list(self, items: [Value], between: Wording) -> Wording? {
  all = @wording_of(Value.any_of(items))
  files = items.count(item => @wording_of(item).sense.is_path())
  is_list = between.paths == wording.gap()
    and not between.cues.has(:arrow)
    and not all.cues.has(:announces(:delete))
    and (files == 0 or files == items.size)
  if is_list { all.one_by_one() } else { none }
}

fn Walker.in_a_row(self, items: [Value], between: [Piece]) -> Wording {
  require not items.is_empty()

  Wording.spliced(items.flat_map(item => between + [@piece(item)])[between.size..])
}

fn Walker.extend(edit self, target: Value, source: Value, site: ExpressionId) {
  for atom in target.atoms.value {
    is_sequence = atom is :container(id) and not @containers[id].is_mapping
    var added = if is_sequence { Container {} } else { @as_mapping(source) }
    if atom is not :container(_) or is_sequence { added.others.include(@items_of(source)) }
    @put(target.with_atom(atom), added, site)
  }
}

fn Walker.values_of(self, mapping: Value) -> Value { @subscript(mapping, Value.of(:ordinary)) }

fn default_of(arguments: Arguments) -> Value { arguments.find(2, "default", Value.of(:nothing)) }

fn Walker.get(self, receiver: Value, arguments: Arguments) -> Value {
  key = arguments.find(1, "key", Value.impossible())
  is_certain = receiver.only() is some(:container(id))
    and exact_key(key) is some(constant)
    and @containers[id].certain.has(constant)
  found = @subscript(receiver, key)
  if is_certain { found } else { found.or_else(default_of(arguments)) }
}

// A list's copy takes no argument. Since Python 3.14, a path has one that does.
fn Walker.duplicate(edit self, call: Invocation) -> Value {
  if call.arguments.all().size > 1 { return @change(call, :duplicate, "self target") }
  receiver = call.arguments.at(0)
  some(:container(id)) = receiver.only() else return receiver
  @make_container(call.site, "copy", copy @containers[id])
}
