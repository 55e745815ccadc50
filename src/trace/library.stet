// What the calls in the catalog do. Most give the same result whenever they get the same arguments.
part of trace

fn Tracer.call_library(edit self, name: Str, call: Call) -> Term {
  behavior = catalog.library_behavior(name) else Behavior.consults
  if @survey.change_at(@spot(call.site), name) is some(change) {
    @note_change(change, name, @files_given(behavior, name, call), call.site)
  }

  if not @catchers.is_empty() and catalog.may_fail(name) {
    @offer(:of_library(@result_of(name, call)))
  }

  deferral = if catalog.returns_iterator(name) { some(@begin_deferring()) } else { none }
  var result = @perform(behavior, name, call)
  if catalog.goes_through_arguments(name) is some(is_to_end) {
    for argument in call.all().filter(value => @terms.changeable.has(value)) {
      @use_up(argument, logic.known(is_to_end), @terms.make(:sealed, :python(name), call.all()))
    }
  }

  if deferral is some(begun) {
    if @object_of(result) is none { result = @create(call.site, :sequence, result) }

    // Unless it calls a function, it depends just on which items its arguments have.
    if behavior is not :collects(:map | :filter) {
      @reads.clear()
      for argument in call.all() { _ = @contents(argument) }
    }

    @end_deferring(begun, result)
  }

  result
}

fn Tracer.perform(edit self, behavior: Behavior, name: Str, call: Call) -> Term {
  match behavior {
    :prints => @print(call, yes)
    :logs => {
      @set_up_root(Call { site: call.site })
      return @use_log("", name.trim_prefix("logging."), call)
    }
    :configures_logs => @set_up_root(call)
    :makes_parser => return @create(call.site, :sequence, @argument_or_none(call, none, "parents"))
    :exits => @raise(exit_name)
    :converts_to_bool => return @as_bool(@truth(@argument_or_none(call, 0)))
    :method(method) => return @use_method(method, name, call) else @result_of(name, call)
    :collects(collector) => return @collect(collector, name, call)
    :reflects(reflection) => return @reflect(reflection, call)
    :tests if name is "builtins.any" | "builtins.all" =>
      return @as_bool(@test_items(@argument_or_none(call, 0), is_all: name == "builtins.all"))
    :operates => return @operate(name, call.all(), call.site)
    :wraps => return @argument_or_none(call, 0)
    :schedules => return @schedule(name, call)
    else => {
      var more = if behavior is :consults | :changes(_, _) {
        @call_back(call, _ => true)
      } else {
        List<Term>()
      }

      if catalog.is_random(name) { more.push(@unknown()) }
      if catalog.is_of_the_moment(name)
          and not call.all().any(value => @object_of(value) is not none) {
        more.push(@terms.make(:sealed, :asked_at(@new_place(call.site)), copy @busy))
      }

      // A relative path is another file once the working folder has changed.
      if behavior is :tests | :locates(:list_names | :list_paths | :glob(_) | :change_folder)
          and @read(settings, "working folder") is some(folder) {
        more.push(folder)
      }

      // A function counts by its results, wherever it was defined.
      given = call.positional.filter(each => more.is_empty() or not @is_function(each))
      value = @result_of(name, Call { ..call, positional: given + more })
      if behavior is :locates(:change_folder) {
        @write(settings, "working folder", @terms.make(:sealed, :python(name), [value]))
      }

      return @result(name, call.site, value)
    }
  }

  @nothing()
}

fn Tracer.result_of(edit self, name: Str, call: Call) -> Term {
  keywords = call.keywords.keys().map(keyword => @terms.add(:named(keyword)))
  inputs = call.all().map(value => @converted(value, call.site))
  @terms.make(
    if catalog.spells(name) { :spelled } else { :computed },
    :python(name),
    inputs + keywords,
  )
}

fn Tracer.print(edit self, call: Call, is_printed: Condition, is_logged: Bool = false) {
  message = @survey.message_at(@spot(call.site)) else return
  shown = call.all().map(value => @converted(value, call.site))
  reached = @way.condition
  @way.condition = @terms.logic.both(reached, is_printed)
  @note(:message(message), shown, @printed_text(call, shown, is_logged))
  @way.condition = reached
}

fn Tracer.printed_text(edit self, call: Call, shown: [Term], is_logged: Bool) -> Term {
  given = shown[..call.positional.size]
  if is_logged and given.size > 1 {
    return @terms.make(:spelled, :python("%"), [given[0], @terms.row(given[1..])])
  }

  (gap, end) = (@printed_gap(call, "sep"), @printed_gap(call, "end"))
  @terms.make(
    :spelled,
    :python("f"),
    given.flat_map(value => [gap, value]).last_items(max(2 * given.size - 1, 0)) + [end],
  )
}

// One that isn't known is taken for a space.
fn Tracer.printed_gap(edit self, call: Call, keyword: Str) -> Term {
  gap = @argument_or_none(call, none, keyword)
  is_known = @terms.arms(gap)
    .all(arm => @terms.form(arm.value) is :text(_) | :made(_, :python(".sep" | "f"), _))
  if is_known { gap } else { @terms.add(:text(" ")) }
}

fn Tracer.files_given(edit self, behavior: Behavior, name: Str, call: Call) -> List<Term> {
  parameters: Str = match behavior {
    :changes(_, names) | :opens(names, _) => names
    :configures_logs => "filename"
    else => "self target"
  }

  var files = List<Term>()
  for position, parameter in parameters.words().list() {
    if parameter != "_" { files.push(@argument_or_none(call, position, parameter)) }
  }

  new_file = @argument_or_none(call, parameters.words().count(), "new_file")
  if catalog.takes_new_file(name) and new_file != @nothing() { files = [new_file] }
  if catalog.has_destination_first(name) { files.reverse() }
  files
}

// send2trash takes a whole list, and changes each of its files.
fn Tracer.note_change(edit self, change: Int, name: Str, files: [Term], site: ExpressionId) {
  is_container = @first_argument_atoms(site).any(atom => atom is :container(_))
  if files is [list] and name == "send2trash.send2trash" and (is_container or @is_list(list)) {
    turn = @begin_turn(site, list)
    @note(:change(change), [@snapshot(turn.drawn.item)])
    _ = @end_turn(turn)
  } else {
    @note(:change(change), files.map(file => @converted(file, site)))
  }
}
