// What the calls in the catalog do.
part of walk

// A call of something in the catalog. A method's name starts with a dot, and its receiver is its
// first argument.
data Invocation { name: Text, arguments: Arguments, site: ExpressionId }

fn Invocation.title(self) -> Text { findings.title_of(@name) }

fn Walker.call_library(edit self, name: Str, arguments: Arguments, site: ExpressionId) -> Value {
  invocation = Invocation { name, arguments, site }
  if catalog.library_behavior(name) is some(behavior) { return @perform(behavior, invocation) }
  method = catalog.unbound_method(name) else return @reject(invocation)

  // Given an object of the script's own, the method would call that object's methods.
  receiver = arguments.find(0, "self", Value.impossible())
  is_own = receiver.atoms.any(atom => atom is :instance(_) | :class(_))
  if is_own { @reject(invocation) } else { @call_member(method, arguments, site) }
}

fn Walker.call_member(edit self, name: Str, arguments: Arguments, site: ExpressionId) -> Value {
  invocation = Invocation { name: ".{name}", arguments, site }
  behavior = catalog.member_behavior(name) else return @reject(invocation)
  @perform(behavior, invocation)
}

fn Walker.reject(edit self, call: Invocation) -> Value {
  @call_unrecognized(call.title(), call.arguments, call.site)
}

// A library turns an object of the script's own into a text or a path before it uses it.
fn Walker.with_conversions(edit self, behavior: Behavior, call: Invocation) -> Invocation? {
  takes_paths = behavior is :same_name | :locates(_) | :replaces | :opens(_, _) | :changes(_, _)
  if not takes_paths or call.arguments.all().all(value => value.atoms.all(is_data)) { return none }
  conversion = Conversion.from_name(call.name.trim_prefix("builtins."))
  arguments = call.arguments.map(value => match conversion {
    some(how) => @as_text(value, how, call.site)
    none => @as_path(value, call.site)
  })

  Invocation { ..call, arguments }
}

fn Walker.perform(edit self, behavior: Behavior, given: Invocation) -> Value {
  converted = @with_conversions(behavior, given)
  call = converted else given
  arguments = call.arguments
  match behavior {
    :data => @reject(call)
    :computes => @computed(call)
    // What a callback returns may become the result, as with json's object_hook.
    :consults => @computed(call).or_else(@hand_over(arguments.all(), call))
    :falls_back => {
      default = arguments.find(1, "default", Value.impossible()).filter(atom => not atom.is_plain())
      @stray(default)
      @perform(:consults, call).or_else(default)
    }
    :converts_to_bool => arguments.at(0).negated().negated()
    :inspects => Value.of(:unknown)
    :tests => Value.undecided()
    :same_name if call.name == "builtins.format" =>
      Value.ordinary(@wording_of(@with_spec(arguments.at(0), arguments.from(1))))
    :pads
      if not arguments.at(2).atoms.all(atom => atom is :text(fill) and templates.is_filler(fill)) =>
        @computed(call)
    :same_name | :pads => Value.ordinary(@wording_of(arguments.at(0)))
    // With no prompt, only its place in the script tells one answer from another.
    :asks if arguments.all().is_empty() => Value.ordinary(Wording.typed("answer {call.site}"))
    :asks => @computed(call)
    :locates(:walk) => @locate(:walk, call).or_else(@hand_over(given.arguments.all(), call))
    :locates(locator) => @locate(locator, call)
    :operates => @operate(call.name, arguments.all(), call.site)
    :method(method) => @use_method(method, call)
    :collects(collector) => @collect(collector, call)
    :schedules => {
      function = arguments.at(0)
      result = @call_later(function, arguments.after_first(), call.site)

      // atexit.register returns the function, which may then be called at once.
      if call.name == "atexit.register" {
        function
      } else {
        @make_sequence(call.site, call.name, result)
      }
    }
    :reflects(reflection) => @reflect(reflection, call)
    :makes_parser => @make_parser(call).map(id => Value.of(:parser(id))) else @reject(call)
    :wraps => Value.any_of(arguments.all())
    :handle => {
      @hand_over(arguments.keywords.values() + arguments.from(2), call)
      Value.of(:library("{call.name}()"))
    }
    // Path.replace takes one argument, str.replace takes two, and a date's takes its fields.
    :replaces => {
      is_harmless = arguments.positional.size > 2
        or (arguments.is_exact()
          and arguments.positional.size == 1
          and not arguments.keywords.has("target"))
      if is_harmless { @replaced(call) } else { @change(call, :rename, "self target") }
    }
    :exits => {
      _ = @leave()
      Value.impossible()
    }
    :prints => {
      @print(call)
      Value.of(:ordinary)
    }
    :logs => @log_to_root(call)
    :gets_logger => @get_logger(call)
    :makes_log_handler => @make_log_handler(call)
    :configures_logs => {
      @configure_logs(call)
      Value.of(:nothing)
    }
    :opens(file_parameter, mode_position) => @open(call, file_parameter, mode_position)
    :changes(action, file_parameters) => @change(call, action, file_parameters)
  }
}

fn Walker.computed(self, call: Invocation) -> Value {
  Value.ordinary(@named_after(call.name, call.arguments.all()))
}

// New data is named after the operation that made it, and what that was given.
fn Walker.named_after(self, operation: Str, inputs: [Value]) -> Wording {
  // An early pass may not know an input yet, and mustn't leave a name behind that lacks it.
  if inputs.any(input => input.atoms.is_empty()) { return Wording.blank() }
  var others = inputs.map(input => @wording_of(input))
  for position, edit other in others {
    if catalog.is_pattern(operation, position, inputs[position].exact_text()) {
      other = other.as_one_name().read_as(other.sense)
    }
  }

  first = if others.is_empty() { Wording.blank() } else { others.remove(0) }
  made = first.derived(operation, others, keeps_cues: catalog.keeps_words(operation))
  match catalog.shape_of(operation) {
    :like_inputs => made
    :one_name => made.as_one_name()
    :any_path => made.as_one_name().derived(operation, [Wording.typed(operation)])
  }
}

fn Walker.wording_of(self, value: Value) -> Wording { @with_contents(value).wording.value }

fn Walker.open(edit self, call: Invocation, file_parameter: Str, mode_position: Size) -> Value {
  // An opener can open the file in any way, whatever the mode says.
  has_opener = call.arguments.find(7, "opener", Value.of(:nothing)).only() is not some(:nothing)
  mode = call.arguments.find(mode_position, "mode", Value.literal("r"))
  only_reads = mode.atoms.all(atom => atom is :text(text) and catalog.is_read_only_mode(text))
  if has_opener or not only_reads { @change(call, :write, file_parameter) } else { @computed(call) }
}

fn Walker.change(edit self, call: Invocation, action: Action, file_parameters: Str) -> Value {
  var files = List<Wording>()
  for position, name in file_parameters.words().list() {
    if name == "_" { continue }
    files.push(@wording_of(call.arguments.find(position, name, Value.impossible())))
  }

  if catalog.takes_new_file(call.name) {
    new_file =
      call.arguments.find(file_parameters.words().list().size, "new_file", Value.of(:nothing))
    var written = @wording_of(new_file)
    if new_file.atoms.has(:nothing) { written.include(files[0]) }
    files = [written]
  }

  if catalog.has_destination_first(call.name) { files.reverse() }
  is_into_folder =
    catalog.needs_folder(call.name) or (catalog.takes_folder(call.name) and @is_folder(files[1]))
  @note_change(call.site, call.name, action, files.map(file => file.paths), is_into_folder)
  @hand_over(call.arguments.keywords.values(), call)
  Value.ordinary(files.last() else Wording.of(call.name))
}

fn Walker.is_folder(self, path: Wording) -> Bool {
  path.sense is not :file
    or path.ends_with_slash()
    or @notes.changes.any((_, made) => made.action is :make_folder and made.files.has(path.paths))
}

// The library may call these values, or their methods. Returns what it may get from them, other
// than plain data.
fn Walker.hand_over(edit self, given: [Value], call: Invocation) -> ignorable Value {
  var results = Value.impossible()
  all = @with_contents(Value.any_of(given))
  for atom in all.atoms.value {
    if is_data(atom) or is_terminal(atom) or atom is :container(_) | :log_part(_) { continue }
    is_function = atom is :function(_)
      | :method(_, _)
      | :initializer(_)
      | :library(_)
      | :member(_, _)
      | :log_method(_, _)
    if is_function or atom is :class(_) {
      inputs = all.filter(other => other is :container(_)).or_else(Value.of(:ordinary))
      results.include(@call_later(Value.of(atom), Arguments.any_of(inputs), call.site))
    }

    // Calling it isn't all that the library may do, if it has other methods.
    if not is_function {
      @note_unrecognized(call.site, "what {call.title()} does with its argument")
    }
  }

  @stray(results)
  results.filter(atom => not atom.is_plain())
}
