// When a logged message gets through, which may depend on the options. This follows ../logs.stet.
// A logger or a handler goes by its name, and the root logger's is empty.
part of trace

const own_handler = "the root's own handler"

fn Tracer.log_setting(edit self, owner: Str, setting: Str) -> Term {
  @read(settings, "{setting} of {owner}") else @unset()
}

fn Tracer.set_log(edit self, owner: Str, setting: Str, value: Term, when: Condition = yes) {
  before = @log_setting(owner, setting)
  @write(settings, "{setting} of {owner}", @terms.choose(when, value, before))
}

// Whether it has a handler, or with a level, one that lets that through.
fn Tracer.has_handler(edit self, logger: Str, level: Int? = none) -> Condition {
  var found = no
  for handler in copy @log_handlers {
    is_missing = @terms.test(:equal, @log_setting(logger, handler), @unset())
    passes = if level is some(number) { @lets_through(handler, number, yes) } else { yes }
    found = @terms.logic.either(found, @terms.logic.but_not(passes, is_missing))
  }

  found
}

fn Tracer.add_handler(edit self, logger: Str, handler: Term, when: Condition) {
  for arm in @terms.arms(handler) {
    name: Text = if @terms.form(arm.value) is :named(own) { own } else { own_handler }
    @log_handlers.add(name)
    @set_log(logger, name, @nothing(), @terms.logic.both(when, arm.condition))
  }
}

fn Tracer.lets_through(edit self, owner: Str, level: Int, if_unset: Condition) -> Condition {
  var passes = no
  for arm in @terms.arms(@log_setting(owner, "level")) {
    lowest = if @terms.form(arm.value) is :text(name) {
      catalog.log_level(name)
    } else {
      @terms.number(arm.value)
    }

    outcome = match lowest {
      _ if lowest == 0 or arm.value == @unset() => if_unset
      some(number) => logic.known(number <= level)
      none => @terms.ask(:lets_through(level), [arm.value])
    }

    passes = @terms.logic.choose(arm.condition, outcome, passes)
  }

  passes
}

fn parent_logger(name: Str) -> Str? {
  if name.is_empty() { return none }
  if name.cut_last('.') is (above, some(_)) { above } else { "" }
}

fn Tracer.is_enabled(edit self, logger: Str, level: Int) -> Condition {
  max_depth 1000

  parent = parent_logger(logger)
    else return @lets_through(logger, level, logic.known(level >= catalog.usual_log_level))
  @lets_through(logger, level, @is_enabled(parent, level))
}

fn Tracer.is_logged(edit self, logger: Str, level: Int) -> Condition {
  var is_handled = no, has_any = no, gets_here = yes, next: Str? = logger
  while next is some(name) {
    is_handled =
      @terms.logic.either(is_handled, @terms.logic.both(gets_here, @has_handler(name, level)))
    has_any = @terms.logic.either(has_any, @terms.logic.both(gets_here, @has_handler(name)))
    gets_here = @terms.logic.both(gets_here, @truth(@log_setting(name, "propagate")))
    next = parent_logger(name)
  }

  is_printed =
    @terms.logic.choose(has_any, is_handled, logic.known(level >= catalog.usual_log_level))
  @terms.logic.both(is_printed, @is_enabled(logger, level))
}

fn Tracer.set_up_root(edit self, call: Call) {
  is_forced = @truth(@argument_or_none(call, none, "force"))
  for handler in copy @log_handlers { @set_log("", handler, @unset(), is_forced) }
  is_new = @terms.logic.negated(@has_handler(""))
  handlers = @items_of(@argument_or_none(call, none, "handlers"))
  for handler in @terms.exact_items(handlers) else [handlers] { @add_handler("", handler, is_new) }
  level = @argument_or_none(call, none, "level")
  has_no_level = @terms.test(:equal, level, @nothing())
  @set_log("", "level", level, @terms.logic.but_not(is_new, has_no_level))
}

fn Tracer.use_log(edit self, owner: Str, method: Str, call: Call) -> Term {
  level = @argument_or_none(call, 0, "level")
  match method {
    "info" | "warning" => {
      number = catalog.log_level(method.upper_ascii()) else panic("these two are levels")
      @print(call, @is_logged(owner, number), is_logged: true)
    }
    "setLevel" => @set_log(owner, "level", level)
    "addHandler" => @add_handler(owner, @argument_or_none(call, 0, "hdlr"), yes)
    "isEnabledFor" =>
      return @as_bool(@is_enabled(owner, @terms.number(level) else return @unknown()))
    else => {}
  }

  @nothing()
}
