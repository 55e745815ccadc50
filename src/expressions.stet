// Expressions, and the conditions in them.
part of walk

fn Walker.evaluate(edit self, site: ExpressionId) -> Value {
  max_depth 4096

  if not @state.is_reachable { return Value.impossible() }
  value = @work_out(site)
  edit known = @notes.atoms.get_or_insert(@spot(site), value.atoms)
  if known != value.atoms {
    added = value.atoms.filter(atom => not known.has(atom))
    known.edit_value(atoms => atoms.extend(added))
  }

  value
}

fn Walker.work_out(edit self, site: ExpressionId) -> Value {
  match @script.expression(site).form {
    :nothing => Value.of(:nothing)
    :bool(truth) =>
      Value.of(:bool(if @switch.control == :constant(site) { @is_switch_set } else { truth }))
    :whole(number) => whole(number)
    :text(text) => Value.literal(text)
    :plain(_) => Value.ordinary(Wording.blank().read_as(:plain))
    :opaque => Value.of(:unknown)
    :variable(name) => @load_variable(name)
    :named(name, inner) => {
      value = @evaluate(inner)
      @store_variable(name, value)
      value
    }
    :imported(module) => {
      if not catalog.is_known_module(module) { @note_unrecognized(site, "importing {module}") }
      Value.of(:library(module))
    }
    :attribute(owner, name) => {
      value = @evaluate(owner)
      @attribute(value, name, site)
    }
    :subscript(source, key) => {
      operands = @evaluate_all([source, key])
      @note_lookup(operands[0], operands[1], site)
      @subscript(operands[0], operands[1])
    }
    :sliced(source, bounds) => {
      value = @as_plain_tuple(@evaluate(source))
      @slice(value, @evaluate_all(bounds), site)
    }
    :operation(symbol, operands) => @operate(symbol, @evaluate_all(operands), site)
    :tuple(parts) => @evaluate_items(parts, is_list: false, site)
    :list(parts) => @evaluate_items(parts, is_list: true, site)
    :set(parts) => @make_sequence(site, "", Value.any_of(@evaluate_all(parts)))
    :mapping(entries) => @evaluate_mapping(entries, site)
    :starred(source) | :item_of(source) => @items_of(@evaluate(source))
    :call(callee, passed) => {
      function = @evaluate(callee)
      arguments = @evaluate_arguments(passed)
      @note_callee(site, function)
      @call(function, arguments, site)
    }
    :negation(inner) => @evaluate(inner).negated()
    :both(first, second) => @short_circuit(first, second, goes_on_if: true)
    :either(first, second) => @short_circuit(first, second, goes_on_if: false)
    :choice(test, yes, no) => @choose(test, yes, no)
    :comparison(comparison, left, right) => {
      operands = @evaluate_all([left, right])
      @compare(comparison, operands[0], operands[1])
    }
    :function(scope) => @define_function(scope)
    :class_body(scope, bases) => @define_class(scope, bases, site)
    :yields(item) => {
      added = Container { others: @evaluate(item) }
      @put(@yielded_by(@frame), added, site)
      Value.of(:unknown)
    }
    :last_of(parts) => @evaluate_all(parts).last() else Value.impossible()
    :unsupported(what) => {
      @note_unrecognized(site, what)
      Value.of(:unknown)
    }
  }
}

fn Walker.evaluate_all(edit self, sites: [ExpressionId]) -> List<Value> {
  sites.map(site => @evaluate(site))
}

fn Walker.short_circuit(
  edit self,
  first: ExpressionId,
  second: ExpressionId,
  goes_on_if: Bool,
) -> Value {
  route = copy @state.route
  left = @evaluate(first)
  stopped = @split_on(if goes_on_if { left } else { left.negated() })
  @pass_through(@line(first), reason_for(goes_on_if, not stopped.is_reachable))
  right = @evaluate(second)
  @state.include(stopped)
  @state.route = route
  left.filter(atom => atom.truth() != goes_on_if).or_else(right)
}

fn Walker.choose(edit self, test: ExpressionId, yes: ExpressionId, no: ExpressionId) -> Value {
  route = copy @state.route
  otherwise = @decide(test)
  value = @evaluate(yes)
  after_yes = replace(edit @state, otherwise)
  other_value = @evaluate(no)
  @state.include(after_yes)
  @state.route = route
  value.or_else(other_value)
}

// Whether the option is on the command line. It's kept as a variable, since a script may edit
// sys.argv.
fn switch_slot() -> Slot { Slot { owner: top_frame, name: ".switch" } }

fn Walker.compare(edit self, comparison: Comparison, left: Value, right: Value) -> Value {
  asks_for_switch = comparison is :inside
    and @switch.control is :flag
    and left.exact_text() is some(flag)
    and (flag == @switch.name or (not @is_switch_set and @switch.absent_names().has(flag)))
    and right.only() is some(:command_line(_))
  if asks_for_switch { @read(switch_slot()) } else { values.compare(comparison, left, right) }
}
