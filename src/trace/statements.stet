// Statements. One that the walk reached is followed even if its condition can't hold, so that a
// change there is known never to happen.
part of trace

fn Tracer.execute_block(edit self, block: [StatementId]) {
  for id in block {
    if @survey.reaches(@frame, id) { @execute(id) } else { _ = @leave() }
  }
}

fn Tracer.execute(edit self, id: StatementId) {
  max_depth 3000

  @terms.logic.spend(1)
  match @script.statements[id].step {
    :evaluate(expression) => _ = @evaluate(expression)
    :assign(targets, expression) => {
      value = @evaluate(expression)
      for target in targets { @assign(target, value) }
    }
    :delete(target) => @delete(target)
    :branch(test, then, other) => {
      otherwise = @split(@test(test))
      @execute_block(then)
      after = replace(edit @way, otherwise)
      @execute_block(other)
      @include(after)
    }
    :repeat(test, body, otherwise) => @repeat(test, body, otherwise)
    :for_each(target, source, body, otherwise) =>
      @for_each(target, @evaluate(source), body, otherwise)
    :breaks => @jump(:breaks)
    :continues => @jump(:continues)
    :returns(expression) => @give_back(@evaluate(expression))
    :raises(expression) => @execute_raise(expression)
    :attempt(body, handlers, otherwise) => @attempt(body, handlers, otherwise)
    :protect(body, cleanup) => @protect(body, :finally(cleanup))
    :manage(manager, target, body) => @manage(manager, target, body)
  }
}

fn Tracer.assign(edit self, target: ExpressionId, value: Term) {
  match @script.expression(target).form {
    :variable(name) => @write(@owner_of(name), name, value)
    :tuple(targets) => @unpack(targets, value)
    :subscript(source, key) => @store_item(@evaluate(source), @evaluate(key), value)
    :sliced(source, bounds) => {
      (list, ends, items) = (@evaluate(source), @evaluate_all(bounds), @take_items(value))
      if ends.all(end => @terms.form(end) is :nothing) {
        return @change(list, contents_slot, :set(items))
      }

      @drop_items(list, ends)
      @extend(list, items)
    }
    :attribute(owner, name) => @set_attribute(@evaluate(owner), name, value)
    else => panic("Python can't assign to this")
  }
}

fn Tracer.delete(edit self, target: ExpressionId) {
  match @script.expression(target).form {
    :tuple(targets) => for inner in targets { @delete(inner) }
    :subscript(source, key) => @drop_items(@evaluate(source), [@evaluate(key), @unset()])
    :sliced(source, bounds) => @drop_items(@evaluate(source), @evaluate_all(bounds))
    else => {}
  }
}
