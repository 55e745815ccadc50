// Expressions and tests.
part of trace

// What the walk settled stays settled, and that's how the switch gets its value.
fn Tracer.evaluate(edit self, site: ExpressionId) -> Term {
  max_depth 4096

  value = @work_out(site)
  if @survey.atoms(@spot(site)) is [only] { @constant(only) else value } else { value }
}

fn Tracer.evaluate_all(edit self, sites: [ExpressionId]) -> List<Term> {
  sites.map(site => @evaluate(site))
}

fn Tracer.constant(edit self, atom: Atom) -> Term? {
  form: terms.Form = match atom {
    :nothing => :nothing
    :bool(truth) => :truth(logic.known(truth))
    :whole(number) => :whole(number)
    :text(text) => :text(text)
    :library(name) if catalog.library_behavior(name) is none => :made(:computed, :python(name), [])
    :library(name) => :named(name)
    :function(closure) => :named("function {closure.scope} {@call_of(closure.outer)}")
    :log_part(id) => :named(@survey.log_name(id))
    :log_method(name, id) => :named("{name} of {@survey.log_name(id)}")
    :class(class) => return @class_term(class)
    else => return none
  }

  @terms.add(form)
}

fn Tracer.work_out(edit self, site: ExpressionId) -> Term {
  match @script.expression(site).form {
    :nothing | :bool(_) | :whole(_) | :text(_) => @nothing()  // The walk knows these.
    :imported(name) => {
      module = @terms.make(:computed, :python(name))
      @offer(:of_library(module))
      module
    }
    :plain(written) => @terms.make(:computed, :python(written))
    :opaque | :unsupported(_) => @unknown()
    :variable(name) => @read(@owner_of(name), name) else @terms.make(:computed, :python(name))
    :named(name, inner) => {
      value = @evaluate(inner)
      @write(@owner_of(name), name, value)
      value
    }
    :attribute(owner, name) => @attribute(@evaluate(owner), name, site)
    :operation(symbol, operands) => @operate(symbol, @evaluate_all(operands), site)
    :subscript(source, key) => {
      given = @evaluate_all([source, key])
      if not @catchers.is_empty() { @offer(:of_lookup(@snapshot(@terms.row(given)))) }
      @look_up(given[0], given[1])
    }
    :sliced(source, bounds) => @slice(@evaluate(source), @evaluate_all(bounds), site)
    :tuple(parts) => @evaluate_row(parts)
    :list(parts) | :set(parts) => @create(site, :sequence, @evaluate_row(parts))
    :mapping(entries) => @evaluate_mapping(entries, site)
    :starred(source) | :item_of(source) => @spread(@evaluate(source))
    :call(callee, passed) => @evaluate_call(callee, passed, site)
    :negation(inner) => {
      holds = @test(inner)
      @as_bool(@terms.logic.negated(holds))
    }
    :both(first, second) => @short_circuit(first, second, goes_on_if: true)
    :either(first, second) => @short_circuit(first, second, goes_on_if: false)
    :choice(test, then, other) => {
      otherwise = @split(@test(test))
      value = @evaluate(then)
      after = replace(edit @way, otherwise)
      picked = @include_with(@evaluate(other), after, value)
      @terms.picked.add(picked)
      picked
    }
    :comparison(comparison, left, right) => @as_bool(@compare(comparison, left, right))
    :function(scope) => @define_function(Closure { scope, outer: @frame })
    :yields(item) => {
      added = @evaluate_row([item])
      @extend(@yielded.get(@frame) else @nothing(), added)
      @nothing()
    }
    :last_of(parts) => @evaluate_all(parts).last() else @nothing()
    :class_body(scope, bases) => @define_class(scope, bases, site)
  }
}

fn Tracer.test(edit self, site: ExpressionId) -> Condition { @truth_at(site, @evaluate(site)) }

fn Tracer.truth_at(edit self, site: ExpressionId, value: Term) -> Condition {
  atoms = @survey.atoms(@spot(site))
  if atoms.first()?.truth() is some(truth) and atoms.all(atom => atom.truth() == truth) {
    return logic.known(truth)
  }

  @truth(value)
}

fn Tracer.truth(edit self, value: Term) -> Condition {
  var arms = @terms.arms(value)
  for edit arm in arms {
    is_plain = @shape_of(arm.value) is some(:instance(class))
      and ["__bool__", "__len__"].all(name => @class_attribute(class, name) is none)
    is_iterator =
      @object_of(arm.value) is some(object) and @lazy.get(object)?.is_spent_by_use == true
    arm.value = if is_plain or is_iterator { @as_bool(yes) } else { @snapshot(arm.value) }
  }

  seen = @terms.one_of(arms)
  @terms.truth(seen)
}

fn Tracer.short_circuit(
  edit self,
  first: ExpressionId,
  second: ExpressionId,
  goes_on_if: Bool,
) -> Term {
  left = @evaluate(first)
  holds = @truth_at(first, left)
  goes_on = if goes_on_if { holds } else { @terms.logic.negated(holds) }
  stopped = @split(goes_on)
  right = @evaluate(second)
  @include(stopped)
  @terms.choose(goes_on, right, left)
}

fn Tracer.compare(
  edit self,
  comparison: Comparison,
  first: ExpressionId,
  second: ExpressionId,
) -> Condition {
  given = @evaluate_all([first, second])
  (left, right) = (@snapshot(given[0]), @snapshot(given[1]))
  match comparison {
    :equal => @terms.test(:equal, left, right)
    :same => @terms.test(:same, left, right)
    :inside if @mode is :without_quiet and @asks_for_quiet(left, second) => no
    :inside => @is_inside(left, given[1])
    :ordered("Lt") => @terms.test(:less, left, right)
    :ordered("Gt") => @terms.test(:less, right, left)
    :ordered(operator) => {
      (low, high) = if operator == "LtE" { (left, right) } else { (right, left) }

      // Of two sets, neither need be below the other.
      atoms = @survey.atoms(@spot(first)) + @survey.atoms(@spot(second))
      if not atoms.all(atom => atom.is_plain()) { return @terms.ask(:at_most, [low, high]) }
      is_above = @terms.test(:less, high, low)
      @terms.logic.negated(is_above)
    }
  }
}
