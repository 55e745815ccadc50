// The ways of building a text: f-strings, %, str.format and str.join.
part of walk

fn Walker.piece(self, value: Value) -> Piece {
  if value.exact_text() is some(text) { return :literal(text) }
  wording = @wording_of(value)

  // What isn't known, as on a loop's first turn, mustn't let a verb pass on to the next file.
  is_unknown = wording == Wording.blank() and not value.atoms.any(atom => atom is :bool(_))
  :field(if is_unknown { wording.read_as(:file) } else { wording })
}

fn Walker.percent_format(edit self, template: Value, filling: Value, site: ExpressionId) -> Value {
  is_list = filling.only() is some(:container(id)) and @containers[id].is_list
  var arguments =
    Arguments.of(if is_list { [filling] } else { @exact_items(filling) else [filling] })
  if template.exact_text() is some(text) {
    if text.contains("%(") { @spread_keywords(edit arguments, filling) }
    return Value.ordinary(@filled_in([:literal(text)], :percent, arguments, site))
  }

  var wording = @named_after("%", [template, filling])
  if filling.atoms.any(atom => @is_mapping(atom)) { @spread_keywords(edit arguments, filling) }
  @quote_filled(edit wording, template, :percent, arguments, site)
  Value.ordinary(wording)
}

// Adds what a template may show, if it isn't one literal. That says nothing of the whole text as a
// path, since not all of its forms may be known.
fn Walker.quote_filled(
  edit self,
  edit wording: Wording,
  template: Value,
  style: Style,
  arguments: Arguments,
  site: ExpressionId,
) {
  for pieces in template.wording.templates {
    wording.quote(@filled_in(pieces, style, arguments, site))
  }
}

fn Walker.filled_in(
  edit self,
  template: [Piece],
  style: Style,
  arguments: Arguments,
  site: ExpressionId,
) -> Wording {
  var fields = List<Value>()
  for part in templates.split(template, style) {
    var last = Value.impossible()
    if part is :attribute(_) | :converted(_) | :spec(_) {
      last = fields.pop() else panic("it follows a field")
    }

    fields.push(match part {
      :literal(literal) => Value.literal(literal)
      :given(wording) => Value.ordinary(wording)
      :position(index) => arguments.at(index)
      :keyword(name) => arguments.keyword(name)
      :attribute(name) if last.atoms.any(atom => atom is :instance(_)) =>
        @attribute(last, name, site)
      :attribute(name) => Value.ordinary(attribute_wording(@wording_of(last), name))
      :converted(conversion) => @as_text(last, conversion, site)
      :spec(spec) => @with_spec(last, [Value.literal(spec)])
    })
  }

  @formatted(fields, site)
}

fn Walker.formatted(edit self, fields: [Value], site: ExpressionId) -> Wording {
  texts = fields.map(field => @as_text(field, :format, site))
  Wording.spliced(texts.map(text => @piece(text)))
}

// Two formats of one value may be two names, such as a date's year and its month. A piece of the
// spec that isn't known is taken for a width.
fn Walker.with_spec(self, value: Value, pieces: [Value]) -> Value {
  spec = pieces.map(piece => piece.exact_text() else Text("9")).join("")
  style = templates.restyling(spec) else return value
  widths = pieces.filter(piece => piece.exact_text() is none)
  operation = if style.has('%') { ".strftime" } else { "format" }
  made = @named_after(operation, [value, Value.literal(style)] + widths)

  // The .1f of a number's format isn't an extension.
  Value.ordinary(if style.has('%') { made } else { made.read_as(value.wording.sense) })
}

// What str.join makes. If it puts a path together, the parts aren't shown by themselves.
fn Walker.joined_texts(self, separator: Value, texts: Value) -> Wording {
  between = @wording_of(separator)
  made = @named_after("join", [separator, texts])
  if between == Wording.literal(".") { return made.read_as(:file) }
  var wording = made
  items = @exact_items(texts) else []
  if not between.is_slash() and not @wording_of(texts).ends_with_slash() {
    if items.size <= 1 {
      wording.quote(@wording_of(texts))
    } else {
      if @as_list(items, between) is some(list) { wording.quote(list) }

      // The quotes keep the items apart, and don't make a phrase of a name as spaces would.
      wording.quote(@in_a_row(items, [:literal("'"), :field(between), :literal("'")]))
    }
  } else if not items.is_empty() {
    wording = @in_a_row(items, [:field(between)])
  }

  wording
}

// The items as one word that's each of them. Returns none if they make a sentence, and not a list.
fn Walker.as_list(self, items: [Value], between: Wording) -> Wording? {
  all = @wording_of(Value.any_of(items))
  files = items.count(item => @wording_of(item).sense.is_path())
  is_list = between.paths == wording.gap()
    and not between.cues.has(:arrow)
    and not all.cues.has(:announces(:delete))
    and (files == 0 or files == items.size)
  if is_list { all.one_by_one() } else { none }
}

fn Walker.in_a_row(self, items: [Value], between: [Piece]) -> Wording {
  require not items.is_empty()

  Wording.spliced(items.flat_map(item => between + [@piece(item)])[between.size..])
}
