// What the calls in the catalog do. Most give the same result whenever they get the same arguments.
part of trace

fn Tracer.call_library(edit self, name: Str, call: Call) -> Term {
  behavior = catalog.library_behavior(name) else Behavior.consults
  if @survey.change_at(@spot(call.site), name) is some(change) { @note(:change(change), []) }
  if not @catchers.is_empty() and catalog.may_fail(name) { @offer(:of_library(@result_of(name, call))) }
  match behavior {
    :prints => @print(call, yes)
    :logs => {
      @set_up_root(Call { site: call.site })
      return @use_log("", name.trim_prefix("logging."), call)
    }
    :configures_logs => @set_up_root(call)
    :makes_parser => return @create(call.site, :sequence, @argument_or_none(call, none, "parents"))
    :exits => @raise(exit_name)
    :converts_to_bool => return @as_bool(@truth(@argument_or_none(call, 0)))
    :method(method) => return @use_method(method, name, call) else @result_of(name, call)
    :collects(collector) => return @collect(collector, name, call)
    :reflects(reflection) => return @reflect(reflection, call)
    :operates => return @operate(name, call.all(), call.site)
    :wraps => return @argument_or_none(call, 0)
    else => return @result(name, call.site, @result_of(name, call))
  }

  @nothing()
}

fn Tracer.result_of(edit self, name: Str, call: Call) -> Term {
  keywords = call.keywords.keys().map(keyword => @terms.add(:named(keyword)))
  inputs = call.all().map(value => @converted(value, call.site))
  @terms.make(if catalog.spells(name) { :spelled } else { :computed }, name, inputs + keywords)
}

fn Tracer.print(edit self, call: Call, is_printed: Condition) {
  message = @survey.message_at(@spot(call.site)) else return
  shown = call.all().map(value => @converted(value, call.site))
  reached = @way.condition
  @way.condition = @terms.logic.both(reached, is_printed)
  @note(:message(message), shown)
  @way.condition = reached
}
