// The library's functions that take containers apart, make them, or call a function for each item.
part of walk

fn Walker.collect(edit self, collector: Collector, call: Invocation) -> Value {
  arguments = call.arguments
  first = arguments.find(0, "iterable", arguments.keyword("fs"))
  match collector {
    :listing => @listing(call, @items_of(first))
    :iterate => {
      // With two arguments, iter calls the first until it returns the second.
      var items = if arguments.positional.size < 2 { @items_of(first) } else { Value.impossible() }
      if not arguments.from(1).is_empty() {
        items.include(@call_later(first, Arguments {}, call.site))
      }

      @listing(call, items)
    }
    :sort_in_place => {
      @use_keywords(call, @items_of(first))
      @put(first, Container {}, call.site)
      Value.of(:nothing)
    }
    :chain => @listing(call, @items_of(Value.any_of(arguments.from(0))))
    :enumerate => {
      count = Value.ordinary(@named_after(call.name, [arguments.find(1, "start", whole(0))]))
      @listing_of_tuples(call, [count, @items_of(first)])
    }
    :zip => {
      parts = arguments.from(0).map(source => @items_of(source))
      if arguments.more is none { return @listing_of_tuples(call, parts) }
      @listing(call, @make_sequence(call.site, "row", Value.any_of(parts)))
    }
    :map => @texts_in_order(call) else @listing(call, @call_with_items(call))
    :filter => {
      _ = @call_with_items(call)
      @listing(call, @items_of(arguments.at(1)))
    }
    :pick => {
      // min(photos) picks an item, but min(a, b) picks an argument.
      var choices = Value.any_of(arguments.from(1))
      if arguments.positional.size <= 1 { choices.include(@items_of(first)) }
      if arguments.from(0).size > 1 or arguments.more is not none { choices.include(first) }
      @use_keywords(call, choices)
      choices.or_else(arguments.keyword("default"))
    }
    :next => @items_of(first).or_else(arguments.at(1))
    :sum => {
      start = arguments.find(1, "start", whole(0))
      start.or_else(@operate(call.name, [start, @items_of(first)], call.site))
    }
    :dict => @make_container(call.site, call.name, @dict_of(arguments))
    :default_dict => {
      var mapping = @dict_of(arguments.after_first())
      mapping.has_factory = true
      mapping.keys.include(Value.of(:ordinary))  // A template may look any key up.
      mapping.others.include(@call_later(first, Arguments {}, call.site))
      @make_container(call.site, call.name, mapping)
    }
    :counter => {
      var mapping = @dict_of(arguments)
      keys = @items_of(first).or_else(Value.of(:ordinary))  // Its `update` takes keys, not pairs.
      mapping.add(Container.entry(keys, Value.ordinary(Wording.of(call.name))))
      @make_container(call.site, call.name, mapping)
    }
  }
}

fn Walker.listing(edit self, call: Invocation, items: Value) -> Value {
  @use_keywords(call, items)
  @make_sequence(call.site, call.name, items)
}

// map(str, pieces) keeps their positions, so that a message that's joined from them has an order.
fn Walker.texts_in_order(edit self, call: Invocation) -> Value? {
  [function, source] = call.arguments.all() else return none
  if not call.arguments.is_exact() or function.only() != :library("builtins.str") { return none }
  items = try @exact_items(source)
  if not items.all(item => item.atoms.all(is_data)) { return none }
  @make_container(call.site, "texts", Container.tuple(items.map(item => item.with_atom(:ordinary))))
}

fn Walker.listing_of_tuples(edit self, call: Invocation, parts: [Value]) -> Value {
  if parts.any(part => part.atoms.is_empty()) { return @listing(call, Value.impossible()) }
  @listing(call, @make_container(call.site, "tuple of {call.name}", Container.tuple(parts)))
}

// Follows a `key=` function with the items, and any other function that's passed by keyword.
fn Walker.use_keywords(edit self, call: Invocation, items: Value) {
  _ = @call_later(call.arguments.keyword("key"), Arguments.of([items]), call.site)
  others = call.arguments.keywords.filter((name, _) => name[..] is not "key" | "default")
  @hand_over(others.values(), call)
}

// Follows the first argument with the items of the others. Python's own map and filter only call it
// if their result is used.
fn Walker.call_with_items(edit self, call: Invocation) -> Value {
  items = call.arguments.after_first().map(source => @items_of(source))
  was_muted = @mute_if(call.name.starts_with("builtins.") and @script.discarded.has(call.site))
  result = @call_later(
    call.arguments.at(0),
    Arguments { positional: items.positional, more: items.more },
    call.site,
  )

  @is_muted = was_muted
  result
}

fn Walker.dict_of(self, arguments: Arguments) -> Container {
  var mapping = @as_mapping(arguments.at(0))
  keywords = keywords_as_mapping(arguments)
  mapping.add(keywords)
  mapping.certain.add_all(keywords.certain)
  mapping
}
