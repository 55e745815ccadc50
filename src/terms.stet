// Values, each named by how it was worked out. Equal terms are the same value, wherever they're
// written and in whichever run, so a test of one goes the same way as a test of the other.
part operations
part lists
part facts
part turns

import ./catalog
import ./logic { Condition, Logic, no, yes }

pub type Term = Size
pub type Object = Size  // something that the script can change, such as a list

pub type Kind =
  | computed    // from its inputs
  | spelled     // a text or a path that shows its inputs
  | sealed      // it depends on its inputs, but stands for none of their files
  | particular  // the same, but it may be a file itself, like what a loop's last turn left behind

pub data Arm { condition: Condition, value: Term }

pub type Form =
  | nothing
  | whole(Int)
  | text(Text)
  | named(Text)  // a function, a module or the like, which differs from any other
  | truth(Condition)
  | choice(List<Arm>)  // just one of their conditions holds
  | made(Kind, Operation, inputs: List<Term>)
  | object(Object)
  | shared(Term, holders: List<Object>)  // it may be one of these, or hold one, or be held by one
  | row(List<Term>)                      // a list, or texts that are added together
  | spread(Term)                         // all of a list, as a part of a row
  | gathered(Gathering)
  | subset(Term, key: Term, is_whole: Bool)  // the key says which items it has, and in what order
  | turn(listing: Term, depth: Int)  // any item of a list whose items aren't known
  | selector(row: Term, index: Int, depth: Int)  // whether the item is from this part of the row
  | search(Search)

pub type Terms {
  pub logic: Logic,
  pub picked: Set<Term> = Set(),  // the choices that an expression makes, and not a statement
  forms: Set<Form> = Set(),       // a term is a position here, and so is the question of its truth
  tested: Map<(Test, Term, Term), Condition> = Map(),
  drawn: Map<List<Term>, Draw> = Map(),
  ruled_out: Map<Condition, Bool> = Map(),
  loop_values: Map<Term, LoopValue> = Map(),
  grown: Map<Term, Term> = Map(),  // each text that a loop added to, as what its last turn left
  // the objects in each term that has any
  pub readonly changeable: Map<Term, List<Object>> = Map(),
}

pub fn Terms.new(effort: Int) -> Terms { Terms { logic: Logic(effort) } }

pub fn Terms.add(edit self, form: Form) -> Term {
  if @forms.position(form) is some(known) { return known }
  term = @forms.size
  objects: List<Object> = match form {
    :object(object) => [object]
    :shared(_, holders) => holders
    :turn(_, _) | :made(_, :as_of, _) => []
    else => @objects_in(form.inner())
  }

  @logic.spend(1)
  if not objects.is_empty() { @changeable[term] = objects }
  @forms.add(form)
  term
}

pub fn Terms.count(self) -> Size { @forms.size }
pub fn Terms.form(self, term: Term) -> read Form { @forms.key_at(term) }

pub fn Terms.make(edit self, kind: Kind, take operation: Operation, inputs: [Term] = []) -> Term {
  @add(:made(kind, operation, copy inputs))
}

pub fn Terms.arms(self, term: Term) -> List<Arm> {
  if @form(term) is :choice(arms) { arms } else { [Arm { condition: yes, value: term }] }
}

// Just one of the arms' conditions has to hold.
pub fn Terms.one_of(edit self, arms: [Arm]) -> Term {
  if arms is [only] { return only.value }
  var conditions = Map<Term, Condition>()
  for outer in arms {
    for inner in @arms(outer.value) {
      condition = @logic.both(outer.condition, inner.condition)
      if condition == no { continue }
      conditions[inner.value] = @logic.either(conditions.get(inner.value) else no, condition)
    }
  }

  @logic.spend(conditions.size)
  all = conditions.keys().sorted().map(value => Arm { condition: conditions[value], value })
  if all is [only] { return only.value }
  choice = @add(:choice(all))
  if all.all(arm => @form(arm.value) is :truth(_)) { @add(:truth(@truth(choice))) } else { choice }
}

pub fn Terms.choose(edit self, test: Condition, then: Term, other: Term) -> Term {
  otherwise = @logic.negated(test)
  @one_of([Arm { condition: test, value: then }, Arm { condition: otherwise, value: other }])
}

// The value where two ways through the script meet. It's the same term whatever led up to both.
pub fn Terms.merge(edit self, first: Arm, second: Arm) -> Term {
  if first.value == second.value or second.condition == no { return first.value }
  if first.condition == no { return second.value }
  @merge_rows(first, second) else @merge_whole(first, second)
}

fn Terms.merge_whole(edit self, first: Arm, second: Arm) -> Term {
  merged = @choose(@logic.tell_apart(first.condition, second.condition), first.value, second.value)
  [one, other] = @arms(merged) else return merged
  reached = @logic.either(first.condition, second.condition)
  is_one = @logic.both(reached, one.condition)
  @choose(@logic.tell_apart(is_one, @logic.both(reached, other.condition)), one.value, other.value)
}

pub type Test = truth | equal | same | less

pub fn Terms.truth(edit self, term: Term) -> Condition { @test(:truth, term, term) }

// A choice with more undecided arms gets one question for them all, which keeps its diagram small.
const max_undecided_arms = 6

pub fn Terms.test(edit self, test: Test, left: Term, right: Term) -> Condition {
  max_depth 500

  is_left = @form(left) is :choice(_)
  if not is_left and @form(right) is not :choice(_) { return @test_one(test, left, right) }
  if @tested.get((test, left, right)) is some(known) { return known }
  var holds = no, undecided = List<(Condition, Condition)>()
  for arm in @arms(if is_left { left } else { right }) {
    outcome = match test {
      :truth => @truth(arm.value)
      else => if is_left { @test(test, arm.value, right) } else { @test(test, left, arm.value) }
    }

    if outcome == yes { holds = @logic.either(holds, arm.condition) }
    if outcome != yes and outcome != no { undecided.push((arm.condition, outcome)) }
  }

  for (condition, own) in undecided {
    outcome = if undecided.size > max_undecided_arms {
      @ask(:test(test), [left, right])
    } else {
      own
    }

    holds = @logic.choose(condition, outcome, holds)
  }

  @tested[(test, left, right)] = holds
  holds
}

pub fn Terms.ask(edit self, question: Operation, about: [Term]) -> Condition {
  asked = @make(:sealed, question, about)
  @logic.ask(asked)
}

pub fn Terms.is_constant(self, term: Term) -> Bool {
  @form(term) is :nothing | :text(_) | :named(_) or @number(term) is not none
}

pub fn Terms.number(self, term: Term) -> Int? {
  match @form(term) {
    :whole(number) => number
    :truth(condition) if condition == no => 0
    :truth(condition) if condition == yes => 1
    else => none
  }
}

// What it's the length of.
fn Terms.measured(self, term: Term) -> Term? {
  if @form(term) is :made(_, :python("builtins.len"), [list]) { list } else { none }
}

fn Terms.test_one(edit self, test: Test, left: Term, right: Term) -> Condition {
  if test is :truth { return @truth_of_one(left) }
  numbers = (@number(left), @number(right))
  if test is :less {
    if numbers is (some(a), some(b)) { return logic.known(a < b) }
    if numbers.0 == 0 and @measured(right) is some(list) { return @truth(list) }
    if numbers.1 == 1 and @measured(left) is some(list) { return @is_false(list) }
    return @ask(:test(test), [left, right])
  }

  if numbers is (some(a), some(b)) and test is :equal { return logic.known(a == b) }
  if @is_constant(left) and @is_constant(right) { return logic.known(left == right) }
  if (@is_constant(left), left) > (@is_constant(right), right) { return @test(test, right, left) }
  if numbers.1 == 0 and @measured(left) is some(list) { return @is_false(list) }
  match (copy @form(left), copy @form(right)) {
    (:truth(a), :truth(b)) => @logic.choose(a, b, @logic.negated(b))
    (:truth(_) | :made(:spelled, _, _) | :row(_) | :gathered(_), :nothing) => no
    (:made(_, :python(call), _), :nothing) if catalog.returns_match(call) => @is_false(left)
    (:row([]), _) | (_, :row([])) => {
      has_items = @logic.either(@truth(left), @truth(right))
      @logic.but_not(@ask(:test(test), [left, right]), has_items)
    }
    (_, :nothing) => {
      (is_true, is_none) = (@truth(left), @ask(:test(:equal), [left, right]))
      @logic.but_not(is_none, is_true)
    }
    else => @ask(:test(test), [left, right])
  }
}

pub fn Terms.is_false(edit self, term: Term) -> Condition {
  is_true = @truth(term)
  @logic.negated(is_true)
}

fn Terms.truth_of_one(edit self, term: Term) -> Condition {
  match copy @form(term) {
    :nothing => no
    :whole(number) => logic.known(number != 0)
    :text(text) => logic.known(not text.is_empty())
    :named(_) => yes
    :truth(condition) => condition
    :made(_, :python("builtins.len"), [list]) => @truth(list)
    :made(_, :python("f"), parts) if parts.any(part => @form(part) is :text(text) and text != "") =>
      yes
    :spread(list) | :subset(list, _, true) => @truth(list)
    :row(parts) => {
      if parts.any(part => @form(part) is not :spread(_)) { return yes }
      var any = no
      for has_items in parts.map(part => @truth(part)) { any = @logic.either(any, has_items) }
      any
    }
    :gathered(all) => {
      adds = @truth(all.added)
      @search(Search { turns: all.turns, condition: @logic.both(all.condition, adds) })
    }
    else => @logic.ask(term)
  }
}
