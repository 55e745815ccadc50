// Calls, of the script's own functions and of anything else.
part of walk

fn Walker.evaluate_arguments(edit self, passed: [Argument]) -> Arguments {
  var arguments = Arguments {}
  for argument in passed {
    value = @evaluate(argument.value)
    match argument.passing {
      :by_position => arguments.push(value)
      :by_keyword(name) => arguments.keywords[name] = value
      :spread => @spread(edit arguments, value)
      :spread_keywords => @spread_keywords(edit arguments, value)
    }
  }

  arguments
}

// A callee that seems impossible should mean that Python raises. In case it means that the walker
// has missed something, the call is unrecognized, unless another turn of a loop finds what it
// calls.
fn Walker.note_callee(edit self, site: ExpressionId, callee: Value) {
  if not @state.is_reachable { return }
  spot = @spot(site)
  if not callee.atoms.is_empty() {
    @notes.missing_callees[spot] = none
  } else if not @notes.missing_callees.has(spot) {
    what = "a call of something that doesn't seem to exist"
    @notes.missing_callees[spot] = Unrecognized { line: @line(site), what, route: @state.route }
  } else if edit @notes.missing_callees[spot] is some(known) {
    findings.keep_shared(edit known.route, @state.route)
  }
}

// Follows each thing that the callee may be, from the same state.
fn Walker.call(edit self, callee: Value, arguments: Arguments, site: ExpressionId) -> Value {
  max_depth 1000  // Python's own limit

  if not @state.is_reachable or callee.atoms.is_empty() { return Value.impossible() }
  @spend_effort()
  if callee.only() is some(atom) { return @call_atom(atom, callee, arguments, site) }

  before = @leave()
  var result = Value.impossible(), after = State.unreachable()
  for atom in callee.atoms.value {
    @state = before
    result.include(@call_atom(atom, callee, arguments, site))
    after.include(@state)
  }

  @state = after
  result
}

fn Walker.call_atom(
  edit self,
  atom: Atom,
  callee: Value,
  arguments: Arguments,
  site: ExpressionId,
) -> Value {
  match atom {
    :unset | :nothing | :bool(_) | :whole(_) | :text(_) | :container(_) => Value.impossible()
    :library(name) => @call_library(name, arguments, site)
    :member(name, container) => {
      receiver = callee.with_atom(if container is some(id) { :container(id) } else { :ordinary })
      @call_member(name, arguments.after(receiver), site)
    }
    :function(closure) => @call_function(closure, arguments, site)
    :method(closure, receiver) =>
      @call_function(closure, arguments.after(callee.with_atom(receiver.atom())), site)
    :initializer(receiver) => @initialize(receiver, arguments, site)
    :class(id) => @instantiate(id, arguments, site)
    :instance(id) => @call(@object_attribute(:instance(id), "__call__", site), arguments, site)
    :parser_method(name, id) => {
      invocation = Invocation { name: ".{name}", arguments, site }
      @use_parser(id, invocation) else @reject(invocation)
    }
    :log_method(name, id) =>
      @use_log_part(id, name, Invocation { name: ".{name}", arguments, site })
    :formatter(text) => Value.ordinary(@filled_in([:literal(text)], :braces, arguments, site))
    else => @call_unrecognized("a call of something that couldn't be traced", arguments, site)
  }
}

fn Walker.call_unrecognized(
  edit self,
  what: Str,
  arguments: Arguments,
  site: ExpressionId,
) -> Value {
  @note_unrecognized(site, what)

  // It may call what it's given, and any change that this leads to should be listed too.
  given = @with_contents(Value.any_of(arguments.all())).filter(is_code)
  _ = @call_later(given, Arguments.any_of(Value.of(:unknown)), site)
  Value([:unknown], Wording.typed("expression {site}"))
}

// Whether calling it may lead to a change that can be listed.
fn is_code(atom: Atom) -> Bool {
  match atom {
    :function(_) | :method(_, _) | :initializer(_) | :class(_) => true
    :library(name) => catalog.library_behavior(name) is some(:changes(_, _))
    else => false
  }
}
