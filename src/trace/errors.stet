// Errors and exits. Whether a library's call fails is one more test of its arguments.
part of trace

// An `except` clause that the tracer is inside.
data Catcher { target: Target, types: List<Text> }

type Error = of_library(call: Term) | of_lookup(item: Term) | raised(name: Text)

const exit_name = "SystemExit"

fn Tracer.is_caught(edit self, error: Error, type_name: Str) -> Condition {
  is_for_exits = type_name is "KeyboardInterrupt" | "SystemExit" | "GeneratorExit"
  is_own = @script.scopes.any(scope => scope.kind is :class_body and scope.name == type_name)
  match error {
    :of_library(call) if not is_for_exits and not is_own =>
      @terms.ask(:fails_with(type_name), [call])
    :of_lookup(item) if type_name is "KeyError" | "IndexError" | "LookupError" =>
      @terms.ask(:fails_with(type_name), [item])
    :raised(name) if name == type_name or type_name == "BaseException" => yes
    :raised(name) if name != exit_name and not is_for_exits => if type_name == "Exception" {
      yes
    } else {
      @terms.ask(:is_subclass(name, type_name), [])
    }
    else => no
  }
}

// Jumps to each handler that may catch the error, and goes on where none does.
fn Tracer.offer(edit self, error: Error) {
  for catcher in @catchers.reversed() {
    for type_name in catcher.types {
      is_caught = @is_caught(error, type_name)
      if is_caught == no { continue }
      otherwise = @split(is_caught)
      @jump(catcher.target)
      @way = otherwise
    }
  }
}

fn Tracer.raise(edit self, name: Str) {
  @offer(:raised(name))
  if name == exit_name { return @jump(:exits) }
  @note(:crash, [])
  _ = @leave()
}

// syntax.py makes the error of a `raise` the first item of a set. A failed `assert` has no set.
fn Tracer.execute_raise(edit self, site: ExpressionId) {
  :item_of(both) = @script.expression(site).form else {
    _ = @evaluate(site)
    return @raise("AssertionError")
  }

  :set(parts) = @script.expression(both).form else panic("syntax.py made a set")
  for arm in @terms.arms(@evaluate_all(parts)[0]) {
    others = @split(arm.condition)
    @raise(
      @error_name(arm.value) else if @may_handle_exit { Text(exit_name) } else { "error {site}" }
    )
    @way = others
  }
}

fn Tracer.error_name(self, error: Term) -> Text? {
  if @shape_of(error) is some(:instance(class)) { return @survey.class_name(class) }
  if @classes.get(error) is some(class) { return @survey.class_name(class) }
  (:named(name) | :made(_, :python(name), _)) = @terms.form(error) else return none
  try name.strip_prefix("builtins.")
}

// Until the catchers are truncated again, errors of these types jump to the target that's returned.
fn Tracer.catch_errors(edit self, site: ExpressionId, types: [Text]) -> Target {
  target = Target.handler(@new_place(site))
  @catchers.push(Catcher { target, types: copy types })
  target
}

fn Tracer.attempt(edit self, body: [StatementId], handlers: [Handler], otherwise: [StatementId]) {
  (entry, depth) = (copy @way, @catchers.size)
  targets = handlers.reversed().map(handler => @catch_errors(0, handler.types)).reversed()
  @execute_block(body)
  @catchers.truncate(depth)
  @execute_block(otherwise)
  was_handling_exit = @may_handle_exit
  for index, handler in handlers {
    after = @leave()
    @may_handle_exit = handler.types.any(name => @is_caught(:raised(exit_name), name) == yes)
    if @jumps.has(targets[index]) {
      @land(targets[index])
      @execute_block(handler.body)
    } else {
      @look_into(entry, handler.body)
    }

    @include(after)
  }

  @may_handle_exit = was_handling_exit
}

// Some other kind of error may lead to a change in this handler, though it skips no message.
fn Tracer.look_into(edit self, entry: Way, handler: [StatementId]) {
  jumps = copy @jumps
  @way = entry
  _ = @split(@truth(@unknown()))
  @execute_block(handler)
  _ = @leave()
  @jumps = jumps
}

type Cleanup = finally(List<StatementId>) | exit(method: ObjectId, call: Call)

// Runs the cleanup once for each way of leaving the body.
fn Tracer.protect(edit self, body: [StatementId], cleanup: Cleanup) {
  (outer, depth) = (replace(edit @jumps, Map()), @catchers.size)
  var failed: Target? = none
  if cleanup is :exit(_, call) { failed = @catch_errors(call.site, ["Exception"]) }
  @execute_block(body)
  @catchers.truncate(depth)
  inner = replace(edit @jumps, outer)
  _ = @clean_up(cleanup, @nothing())
  for target, way in inner {
    after = replace(edit @way, way)
    if target == failed {
      is_swallowed = @clean_up(cleanup, @terms.make(:computed, :error))
      swallowed = @split(@terms.logic.negated(is_swallowed))
      @raise("an error")
      @way = swallowed
    } else {
      _ = @clean_up(cleanup, @nothing())
      @jump(target)
    }

    @include(after)
  }
}

// Returns whether it swallows the error.
fn Tracer.clean_up(edit self, cleanup: Cleanup, error: Term) -> Condition {
  match cleanup {
    :finally(block) => {
      @execute_block(block)
      no
    }
    :exit(method, call) => @truth(@call_frame(method, Call {
      ..call,
      positional: call.positional + [error, error, error],
    }))
  }
}

fn Tracer.manage(edit self, site: ExpressionId, target: ExpressionId?, body: [StatementId]) {
  manager = @evaluate(site)
  call = Call { site, positional: [manager] }
  enter = @implicit_call(manager, site, name => name == "__enter__")
  entered = if enter is some(method) { @call_frame(method, call) } else { manager }
  if target is some(place) { @assign(place, entered) }
  if @implicit_call(manager, site, name => name == "__exit__") is some(method) {
    return @protect(body, :exit(method, call))
  }

  depth = @catchers.size
  suppressed = @catch_errors(site, @suppressed_by(manager, site))
  @execute_block(body)
  @catchers.truncate(depth)
  @land(suppressed)
}

fn Tracer.suppressed_by(self, manager: Term, site: ExpressionId) -> List<Text> {
  if @terms.form(manager) is :made(_, :python("contextlib.suppress"), types) {
    return types.map(each => @error_name(each) else "Exception")
  }

  may_suppress =
    @survey.atoms(@spot(site)).any(atom => atom is :instance(_) | :library("contextlib.suppress()"))
  if may_suppress { ["Exception"] } else { [] }
}
