// Python's argparse, which is how most scripts get the option.
part of walk

// What one add_argument declares.
data Option {
  flags: List<Text>,
  destination: Text,
  given: Value,
  absent: Value,
  is_converted: Bool,
  takes_rest: Bool,  // whether it may take all that follows as its values, even other options
}

data Parser {
  options: Map<Spot, Option> = Map(),
  defaults: Map<Text, Value> = Map(),
  commands: Set<ObjectId> = Set(),  // the parsers of its subcommands
  command_destination: Text? = none,
  names: Value = Value.impossible(),  // what it's called, if it's a subcommand's
  is_used_later: Bool = false,  // whether it parses at a time that isn't known, as in a generator
}

// Returns none if its subcommands may have another destination.
fn Parser.store_commands_in(edit self, destination: Str) -> ()? {
  if @command_destination is some(other) and other != destination { return none }
  @command_destination = destination
  some(())
}

// The others, such as argument_default and prefix_chars, change how arguments are read.
const parser_keywords = """
  prog usage description epilog parents formatter_class add_help allow_abbrev exit_on_error name help aliases
  """

fn Walker.make_parser(edit self, call: Invocation) -> ObjectId? {
  arguments = call.arguments
  is_usual = arguments.keywords.all((name, _) => parser_keywords.words().has(name))
  if not is_usual or not arguments.is_exact() or arguments.positional.size > 4 { return none }
  @hand_over([arguments.keyword("formatter_class")], call)

  id = @object_id(:parser(@spot(call.site)))
  @create(id)
  var parser = copy @notes.parsers.get(id) else Parser {}
  parents = arguments.keyword("parents")
  for atom in @items_of(parents).atoms.value {
    :parser(parent_id) = atom else return none
    parent = try @notes.parsers.get(parent_id)
    for spot, option in parent.options { parser.options[spot] = option }
    for name, value in parent.defaults { include_field(edit parser.defaults, name, value) }
    parser.commands.add_all(parent.commands)
    if parent.command_destination is some(name) { try parser.store_commands_in(name) }
  }

  for parent in @exact_items(parents) else [] {
    if parent.only() is some(:parser(parent_id)) { @inherit_facts(id, parent_id) }
  }

  @notes.parsers[id] = parser
  id
}

// A parser holds all that any way through the script declares. These facts are kept in the state,
// which tells whether they hold on every way.
type ParserFact =
  | has_switch
  | has_option(destination: Text)
  | has_default(destination: Text)
  | has_command_destination

fn ParserFact.slot(self, parser: ObjectId) -> Slot { Slot { owner: parser, name: "{self}" } }

fn Walker.establish(edit self, parser: ObjectId, fact: ParserFact) {
  @write(fact.slot(parser), Value.of(:bool(true)))
}

fn Walker.is_established(self, parser: ObjectId, fact: ParserFact) -> Bool {
  @state.slots.get(fact.slot(parser)) is some(value) and value.atoms.all(is_set)
}

fn Walker.inherit_facts(edit self, heir: ObjectId, parent: ObjectId) {
  facts = @state.slots.filter((slot, value) => slot.owner == parent and value.atoms.all(is_set))
  for slot, value in facts { @write(Slot { ..slot, owner: heir }, value) }
}

fn include_field(edit fields: Map<Text, Value>, name: Str, value: Value) {
  fields.get_or_insert(name, Value.impossible()).include(value)
}

// Returns none for a call that can't be followed.
fn Walker.use_parser(edit self, id: ObjectId, call: Invocation) -> Value? {
  arguments = call.arguments
  if not arguments.is_exact() or not @notes.parsers.has(id) { return none }
  is_declaring = call.name.starts_with(".add_") or call.name == ".set_defaults"
  if is_declaring and @notes.parsers[id].is_used_later { return none }
  match call.name[..] {
    ".add_argument" => try @add_option(id, call)
    ".add_argument_group" | ".add_mutually_exclusive_group" => {
      return if arguments.keywords.has("argument_default") { none } else { Value.of(:parser(id)) }
    }
    ".add_subparsers" => {
      if arguments.keywords.has("action") or arguments.keywords.has("parser_class") { return none }
      if arguments.keywords.get("dest") is some(destination) {
        try @notes.parsers[id].store_commands_in(try destination.exact_text())
        @establish(id, :has_command_destination)
      }

      return Value.of(:parser(id))
    }
    ".add_parser" => {
      command = try @make_parser(call)
      names = arguments.find(0, "name", Value.impossible())
        .or_else(@items_of(arguments.keyword("aliases")))
      @notes.parsers[command].names.include(names)
      @notes.parsers[id].commands.add(command)
      return Value.of(:parser(command))
    }
    ".set_defaults" => for name, value in arguments.keywords { @set_default(id, name, value) }
    ".parse_args" | ".parse_intermixed_args" => return @parse(id, call, is_strict: true)
    ".parse_known_args" => {
      pair = [try @parse(id, call, is_strict: false), Value.ordinary(Wording.typed(call.name))]
      return @make_container(call.site, call.name, Container.tuple(pair))
    }
    ".error" | ".exit" => _ = @leave()
    ".print_help" | ".print_usage" | ".format_help" => @hand_over(arguments.all(), call)
    else => return none
  }

  Value.of(:ordinary)
}

fn Walker.set_default(edit self, id: ObjectId, name: Str, value: Value) {
  include_field(edit @notes.parsers[id].defaults, name, value)
  @establish(id, :has_default(name))

  // An option that came from a parent is the same object in every parser that has it.
  spots = @notes.parsers[id].options.filter((_, option) => option.destination == name).keys()
  for _, edit parser in @notes.parsers {
    for spot in spots {
      if edit parser.options.get(spot) is some(option) { option.absent.include(value) }
    }
  }
}

// The attribute that argparse would name after these flags.
fn destination_of(flags: [Text]) -> Text? {
  name = flags.first_where(flag => flag.starts_with("--")) else try flags.first()
  if not name.starts_with("-") { return name }
  name[name.skip(0, "-")..].replace("-", "_")
}

fn Walker.add_option(edit self, id: ObjectId, call: Invocation) -> ()? {
  arguments = call.arguments
  var flags = List<Text>()
  for flag in arguments.positional { flags.push(try flag.exact_text()) }
  destination = try if arguments.keywords.get("dest") is some(name) {
    name.exact_text()
  } else {
    destination_of(flags)
  }

  nothing = Value.of(:nothing)
  converter = arguments.keyword("type").filter(atom => not atom.is_plain())
  is_number = converter.only() is some(:library("builtins.int" | "builtins.float"))
  wording = Wording.typed("option {destination}")
  typed = Value.ordinary(if is_number { wording.as_one_name() } else { wording })
  var absent = arguments.find(none, "default", nothing), is_negatable = false
  given = match try arguments.find(none, "action", Value.literal("store")).only() {
    :text("store_true") => {
      absent = arguments.find(none, "default", Value.of(:bool(false)))
      Value.of(:bool(true))
    }
    :text("store_false") => {
      absent = arguments.find(none, "default", Value.of(:bool(true)))
      Value.of(:bool(false))
    }
    :library("argparse.BooleanOptionalAction") => {
      is_negatable = true
      Value.of(:bool(not (flags.has(@switch.name) and @switch.name.starts_with("--no-"))))
    }
    :text("store_const") => arguments.find(none, "const", nothing)
    :text("store" | "append" | "append_const" | "extend" | "count" | "help" | "version") => {
      var made = @call_later(converter, Arguments.of([typed]), call.site)
      made.include(arguments.keyword("const"))
      @stray(made)  // They may be put in a list.
      if not converter.atoms.is_empty() and absent.atoms.any(atom => atom is :text(_)) {
        absent = typed
      }

      typed.or_else(made.filter(atom => not atom.is_plain()))
    }
    else => return none
  }

  // If options share a destination, the first one's default counts.
  if @is_established(id, :has_option(destination)) { absent = Value.impossible() }
  @establish(id, :has_option(destination))
  @establish(id, :has_default(destination))
  if flags.has(@switch.name) { @establish(id, :has_switch) }

  if is_negatable {
    absent.include(given.negated().or_else(Value.of(:bool(false))))
  }

  is_converted = not converter.atoms.is_empty()
  takes_rest = not arguments.keyword("nargs").atoms.all(stops_at_options)
  @notes.parsers[id].options[@spot(call.site)] = Option {
    flags,
    destination,
    given,
    absent,
    is_converted,
    takes_rest,
  }

  some(())
}

// With any other `nargs`, such as argparse.REMAINDER, an argument goes on past an option.
fn stops_at_options(nargs: Atom) -> Bool { nargs is :nothing | :whole(_) | :text("?" | "*" | "+") }

fn Walker.has_checked_name(self, option: Option) -> Bool { option.flags.has(@switch.name) }

// Whether argparse may read the word as this flag: as its abbreviation, or as in -ofile for -o.
fn may_be_read_as(word: Str, flag: Str) -> Bool {
  flag.starts_with(word) or (flag.size == 2 and flag.starts_with("-") and word.starts_with(flag))
}

// Whether the script may go on without the switch, if that's put among this parser's arguments.
// A subcommand's begin after its name. parse_args exits at one that it doesn't know.
fn Walker.may_lose_switch(self, id: ObjectId, is_strict: Bool) -> Bool {
  options = @notes.parsers[id].options.values()
  if options.any(option => option.takes_rest) { return true }
  if @is_established(id, :has_switch) { return false }
  others = options.filter(option => not @has_checked_name(option))
  not is_strict
    or others.any(option => option.flags.any(flag => may_be_read_as(@switch.name, flag)))
}

// What one parser sets, if the switch is or isn't among its own arguments. Any other option may or
// may not be given, unless all its names are `absent`. But none is taken to undo a switch that is.
fn Walker.parsed_fields(self, id: ObjectId, given: Option?, absent: [Text]) -> Map<Text, Value> {
  parser = @notes.parsers[id]
  var fields = copy parser.defaults
  for _, option in parser.options {
    include_field(edit fields, option.destination, option.absent)

    // A default that's a text is converted as if it had been given.
    has_text = fields[option.destination].atoms.any(atom => atom is :text(_))
    may_be_given = not @has_checked_name(option)
      and (option.flags.is_empty() or not option.flags.all(flag => absent.has(flag)))
    if may_be_given or (option.is_converted and has_text) {
      include_field(edit fields, option.destination, option.given)
    }
  }

  for name, edit value in fields {
    if not @is_established(id, :has_default(name)) { value.include(Value.of(:unset)) }
  }

  chosen = given else return fields

  // A positional argument stores its default even after the switch.
  is_shared = parser.options.any((_, option) => {
    option.destination == chosen.destination and not option.flags.any(flag => flag.starts_with("-"))
  })

  fields[chosen.destination] = if is_shared {
    chosen.given.or_else(fields[chosen.destination])
  } else {
    chosen.given
  }

  fields
}

// Every list of parsers that a command line can go through, from this one down to a subcommand's.
fn Walker.parser_chains(self, root: ObjectId) -> List<List<ObjectId>> {
  var chains: List<List<ObjectId>> = [[root]], next = 0
  while next < chains.size {
    chain = copy chains[next]
    next += 1
    for command in @notes.parsers[chain[chain.size - 1]].commands {
      if not chain.has(command) { chains.push(chain + [command]) }
    }
  }

  chains
}

// Where the switch is given, and which declaration of it the parser has.
data Placement { parser: ObjectId, option: Option }

fn Walker.placements(self, chain: [ObjectId]) -> List<Placement> {
  chain.flat_map(parser => {
    switches = @notes.parsers[parser].options.values().filter(option => @has_checked_name(option))
    switches.map(option => Placement { parser, option })
  })
}

// A subcommand's values replace its parent's. So if both declare the switch and it's given to the
// parent, the subcommand's default turns it off again.
fn Walker.chain_fields(
  self,
  chain: [ObjectId],
  placement: Placement?,
  absent: [Text],
) -> Map<Text, Value> {
  var fields = Map<Text, Value>()
  for index, id in chain {
    given = if placement is some(place) and place.parser == id { some(place.option) } else { none }
    for name, value in @parsed_fields(id, given, absent) {
      if value.atoms.has(:unset) and edit fields.get(name) is some(earlier) {
        earlier.include(value.filter(is_set))
      } else {
        fields[name] = value
      }
    }

    destination = @notes.parsers[id].command_destination else continue
    otherwise = fields.get(destination) else Value.of(:unset)
    if chain.get(index + 1) is some(command) {
      fields[destination] = @notes.parsers[command].names
    } else {
      include_field(edit fields, destination, Value.of(:nothing))
    }

    if not @is_established(id, :has_command_destination) { fields[destination].include(otherwise) }
  }

  fields
}

fn Walker.parse(edit self, root: ObjectId, call: Invocation, is_strict: Bool) -> Value? {
  if call.arguments.positional.size > 1 or call.arguments.keywords.has("namespace") { return none }
  words = call.arguments.find(0, "args", Value.of(:nothing))
  is_command_line = words.atoms.all(atom => atom is :nothing | :command_line(_))
  is_given = if is_command_line { @read(switch_slot()) } else { Value.undecided() }
  absent: List<Text> = if is_given.may_be(true) { [] } else { @switch.absent_names() }

  chains = @parser_chains(root)
  if @is_deferring {
    for id in chains.flatten() { @notes.parsers[id].is_used_later = true }
  }

  is_undeclared = chains.all(chain => @placements(chain).is_empty())
  var outcomes = List<Map<Text, Value>>()
  for chain in chains {
    ignores_switch = is_undeclared or chain.any(id => @may_lose_switch(id, is_strict))
    if is_given.may_be(false) or ignores_switch {
      outcomes.push(@chain_fields(chain, none, absent))
    }

    if not is_given.may_be(true) { continue }
    for placement in @placements(chain) { outcomes.push(@chain_fields(chain, placement, absent)) }
  }

  @make_namespace(outcomes, call.site)
}

fn Walker.make_namespace(edit self, outcomes: [Map<Text, Value>], site: ExpressionId) -> Value {
  class = @object_id(:library_class(@spot(site)))
  @learn_class(class, Class {})
  id = @object_id(:instance(@spot(site), class))
  @create(id)
  for name in Set.of(outcomes.flat_map(fields => fields.keys())) {
    values = outcomes.map(fields => fields.get(name) else Value.of(:unset))
    @write(Slot { owner: id, name }, Value.any_of(values))
  }

  Value.of(:instance(id))
}

// vars(arguments) is followed as a copy, so any later change to either side is unrecognized.
fn Walker.attributes_as_mapping(edit self, call: Invocation) -> Value? {
  :instance(id) = try call.arguments.at(0).only() else return none
  if not @state.is_single(id) { return none }
  var mapping = Container { is_mapping: true }
  for slot in @state.slots.keys() + @set_by_deferred.keys() {
    if slot.owner != id { continue }
    value = @read(slot)
    mapping.add(Container.entry(Value.literal(slot.name), value.filter(is_set)))
    if value.atoms.all(is_set) { mapping.certain.put(:text(slot.name)) }
  }

  view = @make_container(call.site, call.name, mapping)
  @notes.viewed.add(id)
  if view.only() is some(:container(view_id)) { @notes.viewed.add(view_id) }
  view
}
