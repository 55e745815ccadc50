// Calls. The walk has found what each may call, and the callee's term says when it's which.
part of trace

// A method's receiver is its first argument.
data Call {
  site: ExpressionId,
  positional: List<Term> = [],  // the parts of a row
  keywords: Map<Text, Term> = Map(),
  more_keywords: List<Term> = [],  // dicts whose keys aren't known
}

fn Call.all(self) -> List<Term> { @positional + @keywords.values() + @more_keywords }

fn Call.after(self, receiver: Term) -> Call {
  Call { ..self, positional: [receiver] + @positional }
}

fn Call.after_first(self) -> Call {
  Call { ..self, positional: copy @positional[min(1, @positional.size)..] }
}

// What a parameter gets, or none if it's surely left out.
fn Tracer.argument(edit self, call: Call, position: Size?, name: Str) -> Term? {
  if call.keywords.get(name) is some(value) { return value }
  spread = call.positional.find_where(part => @terms.form(part) is :spread(_))
  if position is some(index) and index < (spread else call.positional.size) {
    return call.positional[index]
  }

  var sources = copy call.more_keywords
  if position is not none and spread is not none { sources.push(@terms.row(call.positional)) }
  if sources.is_empty() { return none }
  @taken_from(:computed, :argument(position else 0, name), sources)
}

fn Tracer.argument_or_none(edit self, call: Call, position: Size?, name: Str = "") -> Term {
  @argument(call, position, name) else @nothing()
}

fn Tracer.evaluate_call(
  edit self,
  callee: ExpressionId,
  passed: [Argument],
  site: ExpressionId,
) -> Term {
  atoms = @survey.atoms(@spot(callee))

  // A message's own statement is taken never to fail.
  catchers = copy @catchers
  if atoms.all(is_printer) { @catchers.clear() }
  function = @evaluate(callee)
  var call = Call { site }
  for argument in passed {
    value = @evaluate(argument.value)
    match argument.passing {
      :by_position => call.positional.push(value)
      :by_keyword(name) => call.keywords[name] = value
      :spread => {
        items = @take_items(value)
        call.positional.append(@terms.parts(items))
      }
      :spread_keywords => @spread_keywords(edit call, value)
    }
  }

  result = @call(function, atoms, call)
  @catchers = catchers
  result
}

fn is_printer(atom: Atom) -> Bool {
  atom is :log_method(_, _)
    or (atom is :library(name) and catalog.library_behavior(name) is some(:prints | :logs))
}

fn Tracer.spread_keywords(edit self, edit call: Call, mapping: Term) {
  pairs = @contents(mapping)
  var keywords = copy call.keywords
  for pair in @terms.parts(pairs) {
    some([key, value]) = @terms.exact_items(pair) else return call.more_keywords.push(mapping)
    :text(name) = @terms.form(key) else return call.more_keywords.push(mapping)
    keywords[name] = value
  }

  call.keywords = keywords
}

fn Tracer.method(edit self, receiver: Term, function: Term) -> Term {
  @terms.make(:sealed, :method, [receiver, function])
}

// Returns the callee's receiver and its function.
fn Tracer.take_apart(edit self, callee: Term) -> (Term, Term) {
  var receivers = @terms.arms(callee), functions = @terms.arms(callee)
  for index, arm in @terms.arms(callee) {
    if @terms.form(arm.value) is :made(_, :method, [receiver, function]) {
      receivers[index].value = receiver
      functions[index].value = function
    }
  }

  (@terms.one_of(receivers), @terms.one_of(functions))
}

fn Tracer.function_of(edit self, atom: Atom) -> Term {
  match atom {
    :method(closure, _) => @function_of(:function(closure))
    :member(name, _) | :parser_method(name, _) => @terms.add(:named(".{name}"))
    :initializer(own) =>
      @terms.add(:named("__init__ of {@survey.class_site(@survey.class_of(own))}"))
    else => @constant(atom) else @unset()
  }
}

fn Tracer.call(edit self, callee: Term, atoms: [Atom], call: Call) -> Term {
  max_depth 1000

  (receiver, function) = @take_apart(callee)
  choices = Map.of(atoms, atom => (@function_of(atom), atom)).entry_list()
  var result = @nothing(), after = Way { condition: no }
  if choices.is_empty() { return result }
  for index, choice in choices {
    var others = Way { condition: no }
    if index + 1 < choices.size { others = @split(@terms.test(:equal, function, choice.key)) }
    value = @call_atom(choice.value, receiver, call)
    result = @include_with(value, after, result)
    after = replace(edit @way, others)
  }

  @way = after
  result
}

fn Tracer.call_atom(edit self, atom: Atom, receiver: Term, call: Call) -> Term {
  match atom {
    :library(name) => match catalog.unbound_method(name) {
      some(method) if catalog.library_behavior(name) is none => @call_library(".{method}", call)
      else => @call_library(name, call)
    }
    :member(name, _) => @call_library(".{name}", call.after(receiver))
    :formatter(text) => @call_library(".format", call.after(@terms.add(:text(text))))
    :function(closure) => @call_function(closure, call)
    :method(closure, _) => @call_function(closure, call.after(receiver))
    :parser_method(name, _) => @use_parser(name, receiver, call)
    :log_method(name, id) => @use_log(@survey.log_name(id), name, call)
    :initializer(:class(class)) =>
      @initialize(@argument_or_none(call, 0, "self"), class, call.after_first())
    :initializer(own) => @initialize(receiver, @survey.class_of(own), call)
    :class(class) => @instantiate(class, call)
    :instance(_)
      if @implicit_call(receiver, call.site, name => name == "__call__") is some(frame) =>
        @call_frame(frame, call.after(receiver))
    else => @call_library("something else", call.after(receiver))
  }
}

fn default_name(closure: Closure, parameter: Str) -> Text { ".default {closure.scope} {parameter}" }

fn Tracer.define_function(edit self, closure: Closure) -> Term {
  for parameter in @script.scopes[closure.scope].parameters {
    value = @evaluate(parameter.fallback else continue)
    @write(@calls[@frame], default_name(closure, parameter.name), value)
  }

  @function_of(:function(closure))
}

fn Tracer.closure_of(self, id: ObjectId) -> Closure {
  frame = @survey.frame(id)
  Closure { scope: frame.scope, outer: frame.outer }
}

fn Tracer.bind(edit self, closure: Closure, call: Call) -> List<Term> {
  var bound = List<Term>()
  parameters = @script.scopes[closure.scope].parameters
  for position, parameter in parameters {
    bound.push(match parameter.kind {
      :rest if call.positional.first_items(position).any(part => @terms.form(part) is :spread(_)) =>
        @argument_or_none(call, position)
      :rest => @terms.row(call.positional[min(position, call.positional.size)..])
      :rest_keywords => {
        keywords = call.keywords.filter((name, _) => parameters.all(other => other.name != name))
        @create(call.site, :mapping, @keyword_pairs(Call { ..copy call, keywords }))
      }
      kind => @argument(call, if kind is :keyword { none } else { position }, parameter.name)
        else @read(@call_of(closure.outer), default_name(closure, parameter.name))
        else @unknown()
    })
  }

  bound
}

fn Tracer.call_function(edit self, closure: Closure, call: Call) -> Term {
  if @survey.enclosing_call(@frame, closure) is some(id) {
    return @recur(id, @bind(closure, call), call.site)
  }

  own = Closure { ..closure, binding: :to_instance }
  frames = @survey.calls_at(@spot(call.site))
  id = frames.first_where(frame => @closure_of(frame) == own) else return @unknown()
  @call_frame(id, call)
}

fn Tracer.call_frame(edit self, id: ObjectId, call: Call) -> Term {
  closure = @closure_of(id)
  parameters = @bind(closure, call)
  if @script.scopes[closure.scope].kind is :generator {
    @call_generator(id, parameters, call.site)
  } else {
    @run_frame(id, parameters)
  }
}

// Runs the frame's body, and returns its result.
fn Tracer.enter(edit self, id: ObjectId, parameters: [Term]) -> Term {
  frame = @survey.frame(id)
  scope = @script.scopes[frame.scope]
  own = @new_place(frame.caller.site)
  @calls[id] = own
  caller = replace(edit @frame, id)
  returned = @jumps.swap_remove(:returns)
  for index, parameter in scope.parameters { @write(own, parameter.name, parameters[index]) }
  @execute_block(scope.body)
  @give_back(@nothing())
  @land(:returns)
  result = @read(own, ".result") else @nothing()

  // Nothing can read these now, and they would make every later split slower.
  if scope.kind is not :class_body {
    for name in scope.locals.difference(scope.captured).keys() + [Text(".result")] {
      slot = @slot(own, name)
      @way.slots.swap_remove(slot)
    }
  }

  if returned is some(way) { @jumps[:returns] = way }
  @frame = caller
  result
}

fn Tracer.give_back(edit self, result: Term) {
  @write(@calls[@frame], ".result", result)
  @jump(:returns)
}
