// Calls of the script's own functions. Each chain of calls is followed by itself, so a helper
// that's called once with the option and once without is judged separately each time.
part of walk

// One call of a function, or one run of a class's body.
pub data Frame { scope: ScopeId, outer: ObjectId, caller: Spot }

fn Walker.frame_of(self, id: ObjectId) -> Frame {
  match @origins.key_at(id) {
    :frame(frame) => frame
    :top => Frame {
      scope: @script.top,
      outer: top_frame,
      caller: Spot { frame: top_frame, site: 0 },
    }
    else => panic("only a call has a frame")
  }
}

// Defaults are evaluated where the function is defined, and are kept as attributes of that call.
fn default_slot(closure: Closure, name: Str) -> Slot {
  Slot { owner: closure.outer, name: ".default {closure.scope} {name}" }
}

fn Walker.define_function(edit self, scope: ScopeId) -> Value {
  closure = Closure { scope, outer: @frame }
  for parameter in @script.scopes[scope].parameters {
    fallback = parameter.fallback else continue
    value = @evaluate(fallback)
    @write(default_slot(closure, parameter.name), value)
  }

  Value.of(:function(closure))
}

// Returns a value for each of the function's parameters.
fn Walker.bind(
  edit self,
  closure: Closure,
  arguments: Arguments,
  site: ExpressionId,
) -> List<Value> {
  parameters = @script.scopes[closure.scope].parameters
  role = "arguments of {closure.scope}"
  var bound = List<Value>(), unclaimed = copy arguments
  for position, parameter in parameters {
    name = parameter.name
    var fallback = Value.impossible()
    if parameter.fallback is not none {
      fallback = @read(default_slot(closure, name)).filter(is_set)
    }

    bound.push(match parameter.kind {
      :positional => arguments.find(position, none, fallback)
      :ordinary => arguments.find(position, name, fallback)
      :keyword => arguments.find(none, name, fallback)
      :rest if arguments.more is none =>
        @make_container(site, role, Container.tuple(arguments.from(position)))
      :rest => @make_sequence(site, role, Value.any_of(arguments.from(position)))
      :rest_keywords => @make_container(site, role, keywords_as_mapping(unclaimed))
    })

    if parameter.kind is :ordinary | :keyword { unclaimed.keywords.swap_remove(name) }
  }

  bound
}

// What's known of a call that leads back to itself.
data Recursion { parameters: List<Value>, result: Value = Value.impossible() }

// The first recursive call in a chain is followed like any other, so that a warning's lines show
// it. After that, this returns the call of the same function that's already under way, if there is
// one.
fn Walker.enclosing_call(self, caller: ObjectId, closure: Closure) -> ObjectId? {
  var nearest = Map<(ScopeId, ObjectId), ObjectId>(), has_recurred = false, id = caller
  while id != top_frame {
    frame = @frame_of(id)
    if nearest.get_or_insert((frame.scope, frame.outer), id) != id { has_recurred = true }
    id = frame.caller.frame
  }

  if has_recurred { nearest.get((closure.scope, closure.outer)) } else { none }
}

fn Walker.call_function(
  edit self,
  closure: Closure,
  arguments: Arguments,
  site: ExpressionId,
) -> Value {
  parameters = @bind(closure, arguments, site)
  if @enclosing_call(@frame, closure) is some(id) { return @recur(id, parameters) }

  id = @object_id(:frame(Frame { scope: closure.scope, outer: closure.outer, caller: @spot(site) }))
  is_generator = @script.scopes[closure.scope].kind is :generator
  if not is_generator and not @recursions.has(id) { return @enter(id, parameters) }

  // Neither a generator nor a recursion runs from start to end in one known state.
  var all_parameters = copy parameters
  if @recursions.get(id) is some(recursion) {
    for index, value in recursion.parameters { all_parameters[index].include(value) }
  }

  was_muted = @mute_if(is_generator and @script.discarded.has(site))
  before = @begin_deferring()
  var result = @enter(id, all_parameters)
  @end_deferring(before)
  @is_muted = was_muted
  if is_generator { result = @yielded_by(id) }
  if edit @recursions.get(id) is some(recursion) and recursion.result.include(result) {
    @learned += 1
  }

  result
}

// The next pass follows the enclosing call with these parameters too.
fn Walker.recur(edit self, id: ObjectId, parameters: [Value]) -> Value {
  if not @recursions.has(id) { @learned += 1 }
  edit recursion = @recursions.get_or_insert(id, Recursion { parameters })
  for index, value in parameters {
    if recursion.parameters[index].include(value) { @learned += 1 }
  }

  recursion.result
}

// The container of what a call of a generator yields.
fn Walker.yielded_by(edit self, frame: ObjectId) -> Value {
  id = @object_id(:container(Spot { frame, site: 0 }, "yields", false))
  _ = @containers.get_or_insert(id, Container {})
  Value.of(:container(id))
}

// Runs the frame's body, and returns its result.
fn Walker.enter(edit self, id: ObjectId, parameters: [Value]) -> Value {
  frame = @frame_of(id)
  scope = @script.scopes[frame.scope]
  route_size = @state.route.size
  locals = replace(edit @state.locals, Map())
  jumps = replace(edit @jumps, Jumps {})
  @pass_through(@line(frame.caller.site), :calls(scope.name))
  @frame = id
  if scope.kind is :class_body or not scope.captured.is_empty() { @create(id) }
  for index, parameter in scope.parameters { @store_variable(parameter.name, parameters[index]) }
  @execute_block(scope.body)
  @give_back(Value.of(:nothing))

  finished = replace(edit @jumps, jumps)
  @frame = frame.caller.frame
  @state = finished.returns
  @state.locals = locals
  @state.route.truncate(route_size)
  finished.result
}

fn Walker.give_back(edit self, result: Value) {
  if not @state.is_reachable { return }
  @jumps.result.include(result)
  @jumps.returns.include(@leave())
}

// Notes that the object is made here, perhaps not for the first time.
fn Walker.create(edit self, id: ObjectId) {
  count: Count = if @is_deferring or @state.objects.has(id) { :many } else { :one }
  @state.objects[id] = count
  for edit watch in @watches {
    if watch.state.objects.get(id) != :many { watch.state.objects[id] = count }
  }
}

// Some code doesn't run where it's met, but at a later time that isn't known, and perhaps many
// times: a generator's body, or a function that's given to a library. It's followed once, where
// it's met. What it reads may have any value that's set later, and what it sets may be seen by any
// read.
data Deferral { state: State, was_deferring: Bool }

fn Walker.begin_deferring(edit self) -> Deferral {
  Deferral { state: @state, was_deferring: replace(edit @is_deferring, true) }
}

fn Walker.end_deferring(edit self, take deferral: Deferral) {
  @state = deferral.state
  @is_deferring = deferral.was_deferring
}

fn Walker.call_later(edit self, callee: Value, arguments: Arguments, site: ExpressionId) -> Value {
  before = @begin_deferring()
  result = @call(callee, arguments, site)
  @end_deferring(before)
  result
}
