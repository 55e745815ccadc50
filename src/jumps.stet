// Loops, exceptions and the statements that jump out of them.
part of walk

// The states in which the code so far has jumped, until they reach where they jump to.
data Jumps {
  breaks: State = State.unreachable(),
  continues: State = State.unreachable(),
  returns: State = State.unreachable(),
  result: Value = Value.impossible(),
}

type Repetition = while_true(test: ExpressionId) | over(Value, target: ExpressionId)

// Goes round until another turn would add nothing.
fn Walker.repeat(
  edit self,
  id: StatementId,
  repetition: Repetition,
  body: [StatementId],
  otherwise: [StatementId],
) {
  if not @state.is_reachable { return }
  outer_breaks = replace(edit @jumps.breaks, State.unreachable())
  outer_continues = replace(edit @jumps.continues, State.unreachable())
  route = copy @state.route

  // Starting from where the last visit ended keeps nested loops from multiplying each other's
  // turns.
  var start = @leave(), finished = State.unreachable()
  if @notes.loop_starts.swap_remove((@frame, id)) is some(earlier) { start.include(earlier) }
  start.route = route
  loop {
    learned = @learned
    @state = start
    finished = @begin_turn(repetition)
    @execute_block(body)
    @state.include(replace(edit @jumps.continues, State.unreachable()))
    if not start.include(@state) and learned == @learned { break }
  }

  @notes.loop_starts[(@frame, id)] = start
  breaks = replace(edit @jumps.breaks, outer_breaks)
  @jumps.continues = outer_continues
  @state = State { ..finished, route }
  @execute_block(otherwise)
  @state.include(breaks)
}

// Returns the state in which the loop ends instead.
fn Walker.begin_turn(edit self, repetition: Repetition) -> State {
  match repetition {
    :while_true(test) => @decide(test)
    :over(source, target) => {
      item = @items_of(source)
      if item.atoms.is_empty() and not source.atoms.is_empty() { return @leave() }
      finished = copy @state
      @pass_through(@line(target), :loops)

      // A loop comes to everything in a list, so the script doesn't pick among those.
      is_list = item.wording.paths.is_choice and source.atoms.all(atom => atom is :container(_))
      @assign(
        target,
        if is_list { Value(item.atoms.value, item.wording.one_by_one()) } else { item },
      )
      finished
    }
  }
}

// Any line can raise an exception, if only by Ctrl-C. So a handler starts from the state before the
// `try`, in which everything that was set since may also have its new value.
data Watch { frame: ObjectId, state: State }

// Returns the state in which the block raises an exception.
fn Walker.watch(edit self, block: [StatementId]) -> State {
  @watches.push(Watch { frame: @frame, state: @state })
  @execute_block(block)
  (@watches.pop() else panic("it was pushed above")).state
}

fn Walker.attempt(edit self, body: [StatementId], handlers: [Handler], otherwise: [StatementId]) {
  raised = @watch(body)
  @execute_block(otherwise)
  var after = @leave()

  // What's printed while handling an error doesn't announce anything.
  was_muted = @mute_if(true)
  for handler in handlers {
    @state = raised
    @pass_through(handler.line, :catches)
    @execute_block(handler.body)
    after.include(@state)
  }

  @is_muted = was_muted
  @state = after
}

type Cleanup = finally(List<StatementId>) | exit(Value, site: ExpressionId)

// Runs the cleanup once for each way of leaving the body.
fn Walker.protect(edit self, line: Size, body: [StatementId], cleanup: Cleanup) {
  outer = replace(edit @jumps, Jumps {})
  var raised = @watch(body)
  inner = replace(edit @jumps, outer)
  var after = @clean_up(@leave(), cleanup, false)
  broken = @clean_up(inner.breaks, cleanup, false)
  continued = @clean_up(inner.continues, cleanup, false)
  returned = @clean_up(inner.returns, cleanup, false)
  raised.route.push(Waypoint { line, reason: :catches })
  after.include(@clean_up(raised, cleanup, true))

  @jumps.breaks.include(broken)
  @jumps.continues.include(continued)
  if @jumps.returns.include(returned) or returned.is_reachable {
    @jumps.result.include(inner.result)
  }

  @state = after
}

// Returns the state in which the script goes on. After an exception, it only does so if a context
// manager swallows it.
fn Walker.clean_up(edit self, take start: State, cleanup: Cleanup, is_raising: Bool) -> State {
  @state = start
  var goes_on = not is_raising
  was_muted = @mute_if(is_raising)
  match cleanup {
    :finally(block) => @execute_block(block)
    :exit(method, site) => {
      detail = Value.of(if is_raising { :unknown } else { :nothing })
      result = @call(method, Arguments.of([detail, detail, detail]), site)
      if result.may_be(true) { goes_on = true }
    }
  }

  @is_muted = was_muted
  after = @leave()
  if goes_on { after } else { State.unreachable() }
}

// Whether `with` just gives the object itself, and lets exceptions through.
fn is_simple_manager(atom: Atom) -> Bool {
  if atom is :library(name) {
    return name.ends_with("()") and name != "contextlib.suppress()"
  }

  atom.is_plain() or atom is :container(_)
}

fn Walker.manage(edit self, site: ExpressionId, target: ExpressionId?, body: [StatementId]) {
  manager = @evaluate(site)
  var entered = manager.filter(is_simple_manager)
  custom = manager.filter(atom => not is_simple_manager(atom))
  if custom.atoms.is_empty() {
    if target is some(place) { @assign(place, entered) }
    return @execute_block(body)
  }

  // Calling None does nothing, which stands for a simple manager's part.
  idle = if entered.atoms.is_empty() { Value.impossible() } else { Value.of(:nothing) }
  enter = @attribute(custom, "__enter__", site).or_else(idle)
  exit = @attribute(custom, "__exit__", site).or_else(idle)
  entered.include(@call(enter, Arguments {}, site))
  if target is some(place) { @assign(place, entered) }
  @protect(@line(site), body, :exit(exit, site))
}
