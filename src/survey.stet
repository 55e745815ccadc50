// What a finished walk knows about each place in the script, for trace.stet to build on.
part of walk

pub type Survey { walker: Walker, calls: Map<Spot, List<ObjectId>> }

fn Survey.new(take walker: Walker) -> Survey {
  var calls = Map<Spot, List<ObjectId>>()
  for id, origin in walker.origins.keys() {
    if origin is :frame(frame) { calls.get_or_insert(frame.caller, []).push(id) }
  }

  Survey { walker, calls }
}

pub fn Survey.run(self) -> Run { @walker.notes.run() }
pub fn Survey.script(self) -> read Script { @walker.script }

// Whether the run without the switch is known to lack this flag.
pub fn Survey.is_absent_name(self, flag: Str) -> Bool { @walker.switch.absent_names().has(flag) }

// The positions of a change and a message in the run's lists.
pub fn Survey.change_at(self, spot: Spot, call: Str) -> Int? {
  @walker.notes.changes.position((spot, call))
}

pub fn Survey.message_at(self, spot: Spot) -> Int? { @walker.notes.printed.position(spot) }

pub fn Survey.printing(self, message: Int) -> Printing {
  spot = @walker.notes.printed.key_at(message)
  Printing { line: @walker.line(spot.site), route: @walker.notes.message_routes[spot] }
}

// All that the expression may be.
pub fn Survey.atoms(self, spot: Spot) -> List<Atom> {
  (@walker.notes.atoms.get(spot) else return []).value
}

pub fn Survey.reaches(self, frame: ObjectId, statement: StatementId) -> Bool {
  @walker.notes.executed.has((frame, statement))
}

pub fn Survey.frame(self, id: ObjectId) -> Frame { @walker.frame_of(id) }
pub fn Survey.calls_at(self, spot: Spot) -> List<ObjectId> { @calls.get(spot) else [] }
pub fn Survey.is_recursive(self, frame: ObjectId) -> Bool { @walker.recursions.has(frame) }

pub fn Survey.enclosing_call(self, frame: ObjectId, closure: Closure) -> ObjectId? {
  @walker.enclosing_call(frame, closure)
}

// The call that a variable belongs to.
pub fn Survey.owner_of(self, frame: ObjectId, name: Str) -> ObjectId {
  @walker.owner_of(frame, name) else frame
}

pub fn Survey.class_of(self, receiver: Receiver) -> ObjectId { @walker.class_of(receiver) }
pub fn Survey.ancestry(self, class: ObjectId) -> List<ObjectId> { @walker.ancestry(class) }

pub fn Survey.fields_of(self, class: ObjectId) -> List<Text> {
  @walker.classes[class].fields else []
}

pub fn Survey.is_tuple(self, class: ObjectId) -> Bool { @walker.classes[class].is_tuple }

// The expression that makes it, which is the same in both runs, though its id may not be.
pub fn Survey.class_site(self, class: ObjectId) -> ExpressionId {
  if @walker.origins.key_at(class) is :library_class(spot) {
    spot.site
  } else {
    @frame(class).caller.site
  }
}

pub fn Survey.class_name(self, class: ObjectId) -> Text { @walker.classes[class].name }

// The class of what a parser returns here.
pub fn Survey.namespace_at(self, spot: Spot) -> ObjectId? {
  @walker.origins.position(:library_class(spot))
}

// All that each option may be, with its default last.
pub fn Survey.options(self, leaves_out_quiet: Bool) -> Map<Text, List<Atom>> {
  var found = Map<Text, List<Atom>>()
  for _, parser in @walker.notes.parsers {
    for _, option in parser.options {
      if leaves_out_quiet and option.flags.any(flag => catalog.is_quiet_option(flag)) { continue }
      found.get_or_insert(option.destination, []).extend(option.given.atoms.value)
    }

    for _, option in parser.options {
      found.get_or_insert(option.destination, []).extend(option.absent.atoms.value)
    }

    for name, value in parser.defaults { found.get_or_insert(name, []).extend(value.atoms.value) }
    if parser.command_destination is some(name) { found.get_or_insert(name, []).push(:ordinary) }
  }

  found
}

pub fn Survey.log_name(self, id: ObjectId) -> Text {
  match @walker.origins.key_at(id) {
    :logger(name) => name
    :log_handler(spot) => "handler {spot.site}"
    else => panic("it's a logger or a handler")
  }
}
