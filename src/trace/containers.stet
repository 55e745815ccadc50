// What can be done with a list, a tuple, a set or a dict.
part of trace

// What a loop over the value goes through.
fn Tracer.items_of(edit self, value: Term) -> Term {
  var arms = @terms.arms(value)
  for edit arm in arms {
    is_mapping = @shape_of(arm.value) == :mapping
    arm.value = if is_mapping { @view(arm.value, :keys) } else { @current_contents(arm.value) }
  }

  @terms.one_of(arms)
}

fn Tracer.subset(edit self, list: Term, how: Term, is_whole: Bool) -> Term {
  (whole, maker) = (@snapshot(list), @snapshot(how))
  key = @terms.subset_key(whole, maker)
  @terms.add(:subset(list, key, is_whole))
}

// The list that has this item for each that's drawn from the source.
fn Tracer.gathered(edit self, source: Term, drawn: Draw, item: Term) -> Term {
  added = @terms.row([item])
  @terms.add(:gathered(Gathering { source, turns: drawn.turns, condition: drawn.condition, added }))
}

// The pairs that no later one has replaced.
fn Tracer.entries(edit self, pairs: Term) -> Term {
  drawn = @terms.draw(pairs, [])
  key = @position_in(drawn.item, 0)
  are_distinct = drawn.turns.all(turn => @tells_apart(key, turn))
    or (@terms.exact_items(pairs)?.size == @terms.arms(key).size
      and @terms.arms(key).all(arm => @terms.is_constant(arm.value)))
  if are_distinct { return pairs }
  keys = @snapshot(@gathered(pairs, drawn, key))
  @terms.add(:subset(pairs, keys, false))
}

// Whether each turn surely has another key. Names are only sure to differ within one folder.
fn Tracer.tells_apart(self, key: Term, turn: Term) -> Bool {
  if key == turn { return true }
  (:made(_, :python(operation), [file]), :turn(listing, _)) =
    (@terms.form(key), @terms.form(turn)) else return false
  is_one_folder = match @terms.form(listing) {
    :made(_, :python(".glob"), [_, pattern]) =>
      @terms.form(pattern) is :text(text) and not text.has('/') and not text.contains("**")
    form => form is :made(_, :python(".iterdir" | "os.scandir"), _)
  }

  file == turn and (operation == "builtins.str" or (operation == ".name" and is_one_folder))
}

fn Tracer.view(edit self, mapping: Term, method: Method) -> Term {
  is_known = @shape_of(mapping) == :mapping
  source = if is_known { @entries(@current_contents(mapping)) } else { @items_of(mapping) }
  drawn = @terms.draw(source, @busy)
  key = if is_known { @position_in(drawn.item, 0) } else { drawn.item }
  value = if is_known { @position_in(drawn.item, 1) } else { @look_up(mapping, key) }
  @gathered(source, drawn, match method {
    :keys => key
    :values => value
    else => @terms.row([key, value])
  })
}

fn Tracer.position_in(edit self, source: Term, index: Int) -> Term {
  @look_up(source, @terms.add(:whole(index)))
}

fn Tracer.look_up(edit self, source: Term, key: Term) -> Term {
  var arms = List<Arm>()
  for outer in @terms.arms(source) {
    contents = @current_contents(outer.value)
    for inner in @terms.arms(contents) {
      var found: Term? = none
      if @shape_of(outer.value) == :mapping {
        found = @value_for(inner.value, key)
      } else if @terms.number(key) == -1
          and @terms.form(inner.value) is :row(parts)
          and parts.last() is some(last) {
        if @terms.form(last) is not :spread(_) { found = last }
      } else if @terms.number(key) is some(index)
          and @terms.exact_items(inner.value) is some(items) {
        found = copy items.get(index)
      } else {
        found = @numbered_item(inner.value, key)
      }

      value = found else @some_item(inner.value, key)
      arms.push(Arm { condition: @terms.logic.both(outer.condition, inner.condition), value })
    }
  }

  @terms.one_of(arms)
}

// A piece of a library's result, such as a name's stem, still stands for the file that it's from.
fn Tracer.some_item(edit self, list: Term, key: Term) -> Term {
  is_piece =
    @terms.form(@terms.unshared(list)) is :made(_, _, _) | :turn(_, _) and @terms.is_constant(key)
  @taken_from(if is_piece { :computed } else { :particular }, :python("[]"), [list, @snapshot(key)])
}

// Returns none unless it's known which pair has the key.
fn Tracer.value_for(edit self, pairs: Term, key: Term) -> Term? {
  for pair in reverse @terms.parts(pairs) {
    some([own, value]) = @terms.exact_items(pair) else break
    if own == key { return value }
    if not @terms.is_constant(own) or not @terms.is_constant(key) { break }
  }

  // It may be the key that a loop over the dict has come to.
  entries = @entries(pairs)
  drawn = @terms.draw(entries, [])
  if not drawn.turns.all(turn => @busy.has(turn)) or @position_in(drawn.item, 0) != key {
    return none
  }

  (value, other) = (@position_in(drawn.item, 1), @some_item(pairs, key))
  @terms.choose(drawn.condition, value, other)
}

fn Tracer.slice(edit self, source: Term, bounds: [Term], site: ExpressionId) -> Term {
  nothing = @nothing()
  is_whole = (bounds[0] == nothing or @terms.number(bounds[0]) == 0)
    and bounds[1] == nothing
    and (bounds[2] == nothing or @terms.number(bounds[2]) == -1)
  if is_whole and bounds[2] == nothing { return @result("slice", site, @items_of(source)) }
  @result("slice", site, @subset(@items_of(source), @terms.row(bounds), is_whole))
}

fn Tracer.evaluate_row(edit self, sites: [ExpressionId]) -> Term {
  parts = @evaluate_all(sites)
  @terms.row(parts)
}

fn Tracer.spread(edit self, source: Term) -> Term {
  items = @take_items(source)
  @terms.add(:spread(items))
}

fn Tracer.pairs_of(edit self, source: Term) -> Term {
  if @shape_of(source) == :mapping { @current_contents(source) } else { @take_items(source) }
}

fn Tracer.evaluate_mapping(edit self, entries: [Entry], site: ExpressionId) -> Term {
  parts = entries.map(entry => {
    if entry.key is some(key) { return @evaluate_row([key, entry.value]) }
    @spread(@view(@evaluate(entry.value), :items))
  })

  @create(site, :mapping, @terms.row(parts))
}

fn Tracer.keyword_pairs(edit self, call: Call) -> Term {
  pairs = call.keywords.map((name, value) => {
    key = @terms.add(:text(name))
    @terms.row([key, value])
  })

  more = call.more_keywords.map(mapping => @spread(@view(mapping, :items)))
  @terms.row(pairs + more)
}

fn Tracer.unpack(edit self, targets: [ExpressionId], source: Term) {
  items = @take_items(source)
  star = targets.find_where(target => @script.expression(target).form is :starred(_))
  for position, target in targets {
    if @script.expression(target).form is :starred(inner) {
      how = @terms.make(:computed, :starred(position, targets.size))
      @assign(inner, @create(target, :sequence, @subset(items, how, is_whole: false)))
    } else {
      is_from_end = position > (star else targets.size)
      @assign(
        target,
        @position_in(items, if is_from_end { position - targets.size } else { position }),
      )
    }
  }
}

fn Tracer.extend(edit self, list: Term, more: Term) { @change(list, contents_slot, :add(more)) }

fn Tracer.drop_items(edit self, list: Term, details: [Term]) {
  @change(list, contents_slot, :keep(@terms.row(details), false))
}

fn Tracer.store_item(edit self, container: Term, key: Term, value: Term) {
  is_mapping = @terms.arms(container).all(arm => @shape_of(arm.value) == :mapping)
  if not is_mapping { @drop_items(container, [key]) }
  item = if is_mapping { @terms.row([key, value]) } else { value }
  @extend(container, @terms.row([item]))
}

// Returns none for a method of texts.
fn Tracer.use_method(edit self, method: Method, name: Str, call: Call) -> Term? {
  [receiver, first, second] =
    [0, 1, 2].map(position => @argument_or_none(call, position)) else return none
  match method {
    :append => @extend(receiver, @terms.row([first]))
    :insert => @extend(receiver, @terms.row([second]))
    :extend => {
      is_mapping = @shape_of(receiver) == :mapping
      for position, source in call.positional {
        if position == 0 or @terms.number(source) is not none { continue }  // as for a progress bar
        @extend(receiver, if is_mapping { @pairs_of(source) } else { @take_items(source) })
      }

      if is_mapping { @extend(receiver, @keyword_pairs(call)) }
    }
    :remove if name == ".clear" => @change(receiver, contents_slot, :set(@terms.row([])))
    // Taking the switch off the command line leaves what the other run has.
    :remove if @terms.form(first) is :text(flag) and @survey.is_absent_name(flag) => {}
    :remove => @drop_items(receiver, [first])
    :reorder => {}
    :get => return @get(receiver, first, @argument_or_none(call, 2, "default"))
    :pop => {
      how = @result_of(name, call)
      item = if @shape_of(receiver) == :mapping {
        @get(receiver, first, second)
      } else {
        @some_item(@items_of(receiver), how)
      }

      @drop_items(receiver, [how])
      return item
    }
    :set_default => {
      value = @get(receiver, first, second)
      has_key = @split(@terms.is_false(@as_bool(@is_inside(first, receiver))))
      @store_item(receiver, first, second)
      @include(has_key)
      return value
    }
    :keys | :values | :items => {
      deferral = @begin_deferring()
      view = @create(call.site, :sequence, @view(receiver, method))
      @end_deferring(deferral, view, is_spent_by_use: false)
      return view
    }
    :duplicate if @shape_of(receiver) == :mapping =>
      return @create(call.site, :mapping, @pairs_of(receiver))
    :duplicate => return @create(call.site, :sequence, @items_of(receiver))
    :join | :format => return none
  }

  if method is :insert | :reorder or name == ".appendleft" {
    @change(receiver, contents_slot, :keep(@result_of(name, call), true))
  }

  @nothing()
}

fn Tracer.get(edit self, mapping: Term, key: Term, default: Term) -> Term {
  (has_key, value) = (@is_inside(key, mapping), @look_up(mapping, key))
  @terms.choose(has_key, value, default)
}

fn Tracer.is_inside(edit self, item: Term, container: Term) -> Condition {
  (sought, list) = (@snapshot(item), @snapshot(@items_of(container)))
  @use_up(container, no, sought)

  // A list that was gathered from a listing has this file just if its turn added it.
  if copy @terms.form(list) is :gathered(all) and all.turns == [sought] {
    drawn = @terms.draw(list, [])
    if drawn.turns == [sought] and drawn.item == sought { return drawn.condition }
  }

  var items = @terms.exact_items(list), found = no
  if @shape_of(container) == :mapping {
    pairs = @contents(container)
    items = @terms.exact_items(pairs).map(all => all.map(pair => @snapshot(@position_in(pair, 0))))
  }

  for other in items else return @terms.ask(:inside, [sought, list]) {
    is_this = @terms.test(:equal, sought, other)
    found = @terms.logic.either(found, is_this)
  }

  found
}

// Whether it's surely not a text or a path.
fn Tracer.is_list(self, value: Term) -> Bool {
  @terms.arms(value).any(arm => match @terms.form(arm.value) {
    :made(_, :python(operation), _) => catalog.returns_list(operation)
    else => @shape_of(arm.value) is some(:sequence | :mapping)
  })
}

fn Tracer.operate(edit self, symbol: Str, operands: [Term], site: ExpressionId) -> Term {
  operator = symbol.trim_suffix("=")
  if @calculate(operator, operands) is some(number) { return number }

  // Two numbers may add up to nothing, unlike two lists or two texts.
  is_joining = operator == "+" and operands.any(each => @is_list(each) or @terms.is_sequence(each))
  is_list = operands.first() is some(left)
    and @is_list(left)
    and (is_joining or not catalog.spells(operator))
  if not is_joining and not is_list {
    return @result(operator, site, @result_of(operator, Call { site, positional: copy operands }))
  }

  (first, rest) = (operands[0], operands[1..])
  var value = @pairs_of(first)
  match operator {
    "+" | "BitOr" | ".union" => for more in rest.map(operand => @pairs_of(operand)) {
      value = @terms.joined(value, more)
    }
    "Sub" | "BitAnd" | ".difference" | ".intersection" =>
      value = @subset(value, @terms.make(:computed, :python(operator), rest), is_whole: false)
    else =>
      value = @taken_from(:computed, :python(operator), operands.map(operand => @contents(operand)))
  }

  if symbol != operator and is_list {
    @change(first, contents_slot, :set(value))
    return first
  }

  if @shape_of(first) == :mapping {
    @create(site, :mapping, value)
  } else {
    @result(operator, site, value)
  }
}

// Works out a sum of known numbers, such as a logging level that an option adds to.
fn Tracer.calculate(edit self, operator: Str, operands: [Term]) -> Term? {
  var numbers = operands.map(operand => @terms.number(operand))
  at = numbers.find(none) else 0
  var arms = @terms.arms(try operands.get(at))
  if copy @terms.form(operands[at]) is :truth(holds) {
    arms = @terms.arms(@terms.choose(holds, @terms.add(:whole(1)), @terms.add(:whole(0))))
  }

  if arms.size > 4 { return none }  // A counter would otherwise gain arms at every `if`.
  for edit arm in arms {
    numbers[at] = @terms.number(arm.value)
    arm.value = @terms.add(:whole(try folded(operator, numbers)))
  }

  @terms.one_of(arms)
}

fn folded(operator: Str, numbers: [Int?]) -> Int? {
  match (operator, numbers) {
    ("USub", [some(a)]) => a.checked_mul(-1)
    ("+", [some(a), some(b)]) => a.checked_add(b)
    ("Sub", [some(a), some(b)]) => a.checked_sub(b)
    ("Mult", [some(a), some(b)]) => a.checked_mul(b)
    else => none
  }
}
