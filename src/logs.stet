// Python's logging, whose loggers and handlers decide whether a message is printed.
part of walk

const root_logger = ""

// What the script has set on a logger or a handler. They outlive any call, as globals do.
type LogSetting = level | handlers | propagate

fn LogSetting.slot(self, id: ObjectId) -> Slot { Slot { owner: top_frame, name: ".{self} {id}" } }

fn Walker.logger(edit self, name: Str) -> ObjectId { @object_id(:logger(name)) }

fn Walker.get_logger(edit self, call: Invocation) -> Value {
  name = call.arguments.find(0, "name", Value.of(:nothing))
  is_root = name.only() is some(:nothing | :text("root"))
  known: Text = if is_root { root_logger } else { name.exact_text() else "?" }
  Value.of(:log_part(@logger(known)))
}

fn Walker.make_log_handler(edit self, call: Invocation) -> Value {
  @hand_over(call.arguments.all(), call)
  Value.of(:log_part(@object_id(:log_handler(@spot(call.site)))))
}

// A function such as logging.info sets the root logger up, if nothing else has.
fn Walker.log_to_root(edit self, call: Invocation) -> Value {
  @set_up_root(Arguments {})
  @use_log_part(@logger(root_logger), call.name.trim_prefix("logging."), call)
}

fn Walker.use_log_part(edit self, id: ObjectId, method: Str, call: Invocation) -> Value {
  match method {
    "info" | "warning" => {
      level = catalog.log_level(method.upper_ascii()) else panic("these two are levels")
      if @may_print(id, level) { @log(call) }
    }
    "setLevel" =>
      @write(LogSetting.level.slot(id), call.arguments.find(0, "level", Value.impossible()))
    "addHandler" => {
      handler = call.arguments.find(0, "hdlr", Value.impossible())
      @hand_over([handler], call)
      slot = LogSetting.handlers.slot(id)
      @write(slot, @read(slot).filter(is_set).or_else(handler))
    }
    "setFormatter" => @hand_over(call.arguments.all(), call)
    "debug" | "error" | "exception" | "critical" | "flush" | "close" => {}
    "isEnabledFor" => return Value.undecided()
    else => return @reject(call)
  }

  Value.of(:nothing)
}

fn Walker.configure_logs(edit self, call: Invocation) {
  @hand_over(call.arguments.all(), call)
  @set_up_root(call.arguments)
  file = call.arguments.keyword("filename")
  if file.atoms.any(atom => atom is not :nothing) {
    @note_change(call.site, call.name, :write, [@wording_of(file).paths])
  }
}

// basicConfig does nothing once the root logger has a handler, unless it's forced.
fn Walker.set_up_root(edit self, arguments: Arguments) {
  root = @logger(root_logger)
  (handlers_slot, level_slot) = (LogSetting.handlers.slot(root), LogSetting.level.slot(root))
  had = @read(handlers_slot)
  force = arguments.find(none, "force", Value.of(:bool(false)))
  if had.atoms.all(is_set) and not force.may_be(true) { return }

  var handlers = @items_of(arguments.keyword("handlers"))
  if handlers.atoms.is_empty() { handlers = Value.of(:ordinary) }
  given_level = arguments.find(none, "level", Value.of(:nothing))
  var level = given_level.filter(atom => atom is not :nothing)
  may_do_nothing = had.atoms.any(is_set) and force.may_be(false)
  if may_do_nothing { handlers.include(had.filter(is_set)) }
  if may_do_nothing or given_level.atoms.has(:nothing) { level.include(@read(level_slot)) }
  @write(handlers_slot, handlers)
  @write(level_slot, level)
}

// The logger and those above it, as "app.photos" has "app" and then the root.
fn Walker.loggers_up_from(edit self, id: ObjectId) -> List<ObjectId> {
  :logger(known) = @origins.key_at(id) else return []
  var name = copy known, ids: List<ObjectId> = [id]
  while name != root_logger {
    name = Text(if name.cut_last('.') is (above, some(_)) { above } else { root_logger })
    ids.push(@logger(name))
  }

  ids
}

// The levels that it may have. Zero means that it has none, and one that isn't known hides nothing.
fn Walker.log_levels(edit self, id: ObjectId) -> List<Int> {
  default = if id == @logger(root_logger) { catalog.usual_log_level } else { 0 }
  @read(LogSetting.level.slot(id)).atoms.map(atom => match atom {
    :unset => default
    :whole(level) => level
    :text(name) => catalog.log_level(name) else 1
    else => 1
  })
}

// The nearest logger that has a level decides.
fn Walker.may_be_enabled(edit self, loggers: [ObjectId], level: Int) -> Bool {
  for id in loggers {
    levels = @log_levels(id)
    if levels.any(lowest => 0 < lowest <= level) { return true }
    if not levels.has(0) { return false }
  }

  not loggers.is_empty()
}

fn Walker.may_print(edit self, logger: ObjectId, level: Int) -> Bool {
  loggers = @loggers_up_from(logger)
  if not @may_be_enabled(loggers, level) { return false }
  var may_have_no_handler = true
  for id in loggers {
    handlers = @read(LogSetting.handlers.slot(id))
    for atom in handlers.filter(is_set).atoms.value {
      :log_part(handler) = atom else return true
      if @log_levels(handler).any(lowest => lowest <= level) { return true }
    }

    if handlers.atoms.all(is_set) { may_have_no_handler = false }
    if not @read(LogSetting.propagate.slot(id)).may_be(true) { break }
  }

  // With no handler at all, Python still prints a warning.
  may_have_no_handler and level >= catalog.usual_log_level
}
