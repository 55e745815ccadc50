// Operators such as + and /, on texts, paths and containers.
part of walk

// The symbol of `a += b` is "+=". That of a field such as {day:%Y} is "spec", and of {move!r}
// "repr".
fn Walker.operate(edit self, symbol: Str, operands: [Value], site: ExpressionId) -> Value {
  if symbol == "f" { return Value.ordinary(@formatted(operands, site)) }
  if Conversion.from_name(symbol) is some(conversion) {
    return @as_text(operands[0], conversion, site)
  }

  if symbol == "spec" { return @with_spec(operands[0], operands[1..]) }
  if operands.any(operand => operand.atoms.is_empty()) { return Value.impossible() }
  if symbol.trim_suffix("=") == "%" and operands[0].atoms.all(is_data) {
    return @percent_format(operands[0], operands[1], site)
  }

  @calculate(symbol, operands.map(operand => @as_plain_tuple(operand)), site)
}

fn Walker.calculate(edit self, symbol: Str, operands: [Value], site: ExpressionId) -> Value {
  var result = Value.impossible()
  all = Value.any_of(operands)
  if operands.all(operand => operand.atoms.any(atom => atom is not :container(_))) {
    result = Value.ordinary(@operator_wording(symbol, operands))
  }

  if all.atoms.any(atom => not is_data(atom) and atom is not :container(_)) {
    result.include(Value.of(:unknown))  // A class's own operator can return anything.
  }

  if all.atoms.any(atom => atom is :container(_)) { result.include(@combine(all, site)) }
  if symbol.ends_with("=") {
    // What couldn't be traced may be a list, unless a number is added to it.
    is_count = symbol != "Mult=" and operands[1].atoms.all(atom => atom is :whole(_))
    changed = operands[0].filter(atom => {
      atom is :container(_) | :ordinary | :command_line(_) or (atom is :unknown and not is_count)
    })

    // Adding to a text makes another, and leaves the first with its name.
    adds_list = operands[1].atoms.any(atom => atom is :container(_))
    @extend(if adds_list { changed } else { Value(changed.atoms.value) }, operands[1], site)
    result.include(changed.filter(atom => atom is not :ordinary))
  }

  result
}

// The list, set or dict that an operator makes from others.
fn Walker.combine(edit self, operands: Value, site: ExpressionId) -> Value {
  var result = Value.impossible()
  if not operands.atoms.all(atom => @is_mapping(atom)) {
    result = @make_sequence(site, "operator", @items_of(operands))
  }

  if operands.atoms.any(atom => @is_mapping(atom)) {
    result.include(@make_container(site, "operator", @as_mapping(operands)))
  }

  result
}

fn Walker.operator_wording(self, symbol: Str, operands: [Value]) -> Wording {
  match symbol.trim_suffix("=") {
    "+" => Wording.spliced(operands.map(part => @piece(part)))
    "/" => {
      // Two texts can't be divided, so with no path it's a division of numbers.
      is_path = operands.any(operand => @wording_of(operand).sense.is_path())
      joined = @joined(Arguments.of(operands))
      if is_path { joined } else { joined.as_one_name() }
    }
    else => @named_after(symbol, operands)
  }
}
