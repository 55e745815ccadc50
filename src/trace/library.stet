// What the calls in the catalog do. Most give the same result whenever they get the same arguments.
part of trace

fn Tracer.call_library(edit self, name: Str, call: Call) -> Term {
  behavior = catalog.library_behavior(name) else Behavior.consults
  if @survey.change_at(@spot(call.site), name) is some(change) { @note(:change(change), []) }
  match behavior {
    :prints => @print(call, yes)
    :exits => @jump(:exits)
    :converts_to_bool => {
      value = @argument_or_none(call, 0)
      return @as_bool(@terms.truth(value))
    }
    else => return @result_of(name, call)
  }

  @nothing()
}

fn Tracer.result_of(edit self, name: Str, call: Call) -> Term {
  keywords = call.keywords.keys().map(keyword => @terms.add(:named(keyword)))
  @terms.make(Kind.computed, name, call.all() + keywords)
}

fn Tracer.print(edit self, call: Call, is_printed: Condition) {
  message = @survey.message_at(@spot(call.site)) else return
  shown = call.all()
  reached = @way.condition
  @way.condition = @terms.logic.both(reached, is_printed)
  @note(:message(message), shown)
  @way.condition = reached
}
