// Statements and conditions.
part of walk

fn Walker.execute_block(edit self, block: [StatementId]) {
  for id in block {
    if not @state.is_reachable { return }
    @execute(id)
  }
}

fn Walker.execute(edit self, id: StatementId) {
  max_depth 3000

  @spend_effort()
  @notes.executed.add((@frame, id))
  match @script.statements[id].step {
    :evaluate(expression) => _ = @evaluate(expression)
    :assign(targets, expression) => {
      value = @evaluate(expression)
      for target in targets { @assign(target, value) }
    }
    :delete(target) => @delete(target)
    :branch(test, yes, no) => {
      otherwise = @decide(test)
      @execute_block(yes)
      after_yes = replace(edit @state, otherwise)
      @execute_block(no)
      @state.include(after_yes)
    }
    :repeat(test, body, otherwise) => @repeat(id, :while_true(test), body, otherwise)
    :for_each(target, source, body, otherwise) => {
      items = @evaluate(source)
      @repeat(id, :over(items, target), body, otherwise)
    }
    :attempt(body, handlers, otherwise) => @attempt(body, handlers, otherwise)
    :protect(body, cleanup) => @protect(@script.statements[id].line, body, :finally(cleanup))
    :manage(manager, target, body) => @manage(manager, target, body)
    :raises(expression) => {
      // `raise Problem` makes an instance.
      classes = @evaluate(expression).filter(atom => atom is :class(_))
      _ = @call_later(classes, Arguments {}, expression)
      _ = @leave()
    }
    :breaks => @jumps.breaks.include(@leave())
    :continues => @jumps.continues.include(@leave())
    :returns(expression) => @give_back(@evaluate(expression))
  }
}

// Leaves the walker where the condition is true, and returns the state where it's false. Either may
// be unreachable.
fn Walker.decide(edit self, test: ExpressionId) -> State {
  route = copy @state.route
  var otherwise = @split(test)
  is_decided = not (@state.is_reachable and otherwise.is_reachable)
  line = @line(test)
  @state.route = route + [Waypoint { line, reason: reason_for(true, is_decided) }]
  otherwise.route = route + [Waypoint { line, reason: reason_for(false, is_decided) }]
  otherwise
}

fn reason_for(truth: Bool, is_decided: Bool) -> Reason {
  if is_decided { :decided(truth) } else { :undecided(truth) }
}

// Taking `and`, `or` and `not` apart decides `files and not dry_run` whatever `files` is.
fn Walker.split(edit self, test: ExpressionId) -> State {
  max_depth 4096

  match @script.expression(test).form {
    :negation(inner) => {
      otherwise = @split(inner)
      replace(edit @state, otherwise)
    }
    :both(first, second) => {
      var otherwise = @split(first)
      otherwise.include(@split(second))
      otherwise
    }
    :either(first, second) => {
      first_fails = @split(first)
      first_holds = replace(edit @state, first_fails)
      otherwise = @split(second)
      @state.include(first_holds)
      otherwise
    }
    else => {
      value = @evaluate(test)
      @split_on(value)
    }
  }
}

fn Walker.split_on(edit self, value: Value) -> State {
  // **Both ways.** Each way that the value may go starts from all that was known here.
  claim if value.may_be(true) { identical(@state, old @state) } else { not @state.is_reachable }
  claim if value.may_be(false) { identical(result, old @state) } else { not result.is_reachable }

  if not value.may_be(true) { return @leave() }
  if value.may_be(false) { @state } else { State.unreachable() }
}
