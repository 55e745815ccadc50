// The library's functions that take lists apart or make them.
part of trace

fn Tracer.collect(edit self, collector: Collector, name: Str, call: Call) -> Term {
  first = @argument_or_none(call, 0, "iterable")
  if name == "tqdm.tqdm" { return first }
  calls_first = collector is :iterate and call.positional.size == 2
  var given = copy call
  if calls_first or call.keywords.has("key") {
    given.positional =
      call.positional.filter(value => not @is_function(value)) + @call_back(call, _ => true)
    given.keywords.retain((_, value) => not @is_function(value))
  }

  how = @result_of(name, given)
  items = match collector {
    :sort_in_place => {
      @change(first, contents_slot, :keep(how, true))
      return @nothing()
    }
    :dict => {
      pairs = if call.positional.is_empty() { @terms.row([]) } else { @pairs_of(first) }
      keywords = @keyword_pairs(call)
      return @create(call.site, :mapping, @terms.joined(pairs, keywords))
    }
    :default_dict | :counter => {
      made = @create_from(call.site, how)
      for source in call.all().filter(value => @terms.changeable.has(value)) {
        @extend(made, @taken_from(:computed, :python(name), [@contents(source)]))
      }

      return made
    }
    :pick | :next | :sum => {
      is_of_list = collector is :next or (collector is :pick and call.positional.size == 1)
      if not is_of_list {
        return @result(
          name,
          call.site,
          @taken_from(:computed, :python(name), [how] + call.all().map(value => @contents(value))),
        )
      }

      list = @items_of(first)
      item = @taken_from(:particular, :python("[]"), [list, how] + call.after_first().all())
      if collector is :next and call.all().size == 1 {
        drawn = @draw(list)
        @note_one_turn(item, [@snapshot(list)], drawn.turns, drawn.item)
      }

      return item
    }
    :iterate if calls_first => how
    :listing | :iterate if call.all().is_empty() => @terms.row([])
    :listing | :iterate => {
      all = @items_of(first)
      is_copy =
        name is "builtins.list" | "builtins.tuple" | "builtins.iter" and call.all().size == 1
      if is_copy {
        all
      } else {
        @subset(all, how, call.all().size == 1 or name == "builtins.sorted")
      }
    }
    :chain => {
      parts = call.positional.map(source => @spread(source))
      @terms.row(parts)
    }
    :enumerate | :zip => @side_by_side(collector, first, how, call)
    :map | :filter => @map_or_filter(collector, how, call)
  }

  if name is "builtins.tuple" | "builtins.frozenset" {
    items
  } else {
    @create(call.site, :sequence, items)
  }
}

// A zip ends with its shortest list, so it has only some of the first one's items.
fn Tracer.side_by_side(
  edit self,
  collector: Collector,
  first: Term,
  how: Term,
  call: Call,
) -> Term {
  whole = @items_of(first)
  source = if collector is :zip { @subset(whole, how, is_whole: false) } else { whole }
  drawn = @draw(source)
  if collector is :enumerate {
    start = @argument(call, 1, "start") else @terms.add(:whole(0))
    numbering = Numbering { source: @snapshot(source), start: @snapshot(start), turns: drawn.turns }
    number = @terms.numbering(numbering)
    return @gathered(source, drawn, @terms.row([number, drawn.item]))
  }

  position = @terms.make(:particular, :position, [how] + drawn.turns)
  var row = call.positional.map(list => {
    items = @items_of(list)
    @terms.item_beside(items, whole, drawn.turns) else @some_item(items, position)
  })

  if not row.is_empty() { row[0] = drawn.item }
  @gathered(source, drawn, @terms.row(row))
}

// The item that's looked up by its number from `enumerate`, of this list or one in step with it.
fn Tracer.numbered_item(edit self, list: Term, key: Term) -> Term? {
  var number = key, start = @terms.add(:whole(0))
  if @terms.form(key) is :made(_, :python("Sub"), [left, right]) { (number, start) = (left, right) }
  numbering = try @terms.as_numbering(number)
  if numbering.start != start { return none }
  @terms.item_beside(list, numbering.source, numbering.turns)
}

fn Tracer.test_items(edit self, list: Term, is_all: Bool) -> Condition {
  drawn = @draw(@items_of(list))
  is_true = @truth(drawn.item)
  is_sought = if is_all { @terms.logic.negated(is_true) } else { is_true }
  found = @terms.search(Search {
    turns: drawn.turns,
    condition: @terms.logic.both(drawn.condition, is_sought),
  })

  if is_all { @terms.logic.negated(found) } else { found }
}
