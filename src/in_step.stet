// A search for a free name may keep the name in one variable and its path in another. Each then has
// a term of its own, so their spellings say nothing about each other. The message shows the
// destination if it would on any turn: with the values from before the loop, and with those that
// each turn works out.
part of destinations

// A message, and a change's files, with the values of some turn in place of a loop's.
data Case {
  text: Term,
  files: List<Term>,
  names: List<Term> = [],  // the parts of the text that came from a loop
}

fn Case.values(self) -> List<Term> { [@text] + @files }
fn Case.destination(self) -> Term { @files.last() else panic("it has a destination") }

fn Case.replaced(self, edit known: Terms, others: Map<Term, Term>) -> Case {
  Case {
    text: known.replaced_within(@text, others, is_spelled_out),
    files: @files.map(file => known.replaced_within(file, others, is_spelled_out)),
    names: @names.map(name => known.replaced_within(name, others, is_spelled_out)),
  }
}

fn is_spelled_out(form: Form) -> Bool {
  form is :made(:computed | :spelled, _, _) | :row(_) | :spread(_) | :choice(_)
}

// How a case was come to. While a turn is checked, its case is assumed to hold on the turn before.
data Trail { assumed: List<List<Term>> = [], turns_back: Int = 0 }

// Each `if` can double the cases, and a name that's out of step has no end of earlier turns.
const max_cases = 200
const max_turns_back = 4

type Comparer { destination: Destination, has_moved: Bool, cases_left: Int = max_cases }

fn Destination.when_in_step(
  self,
  edit namer: Namer,
  edit known: Terms,
  text: Term,
  change: Event,
) -> Condition {
  var case = Case { text, files: change.values }.simplified(edit known, yes)
  path = case.destination()
  if not case.groups(edit known).any(group => is_from_loop(edit known, case.text, group))
      or known.depends_on_set_order(path) {
    return no
  }

  // A name that the loop finds has to be shown, even on a turn when it's the file's own.
  own = known.within(case.files[..case.files.size - 1], _ => true)
  names = namer.spell(edit known, known.make(:computed, :python(".name"), [path]))
  needs_name = not names.all((name, _) => is_settled_by(edit known, name, own))
  destination = Destination { ..self, needs_name }
  var comparer = Comparer { destination, has_moved: change.working_folder is not none }
  case.names = loop_values_in(edit known, [case.text]).keys()
  comparer.when_case_holds(edit namer, edit known, case, yes, Trail {})
}

fn is_from_loop(edit known: Terms, text: Term, group: Group) -> Bool {
  parts = known.within([text], is_spelled_out)
  parts.any(
    part => group.has(part) or (known.form(part) is :gathered(all) and all.turns == turns_of(group))
  )
}

// Brings the loop's values out of tuples, texts that it added to, and choices that are settled.
fn Case.simplified(self, edit known: Terms, given: Condition) -> Case {
  max_depth 500

  var others = Map<Term, Term>()
  for term in known.within(@values(), is_spelled_out) {
    simpler: Term? = match copy known.form(term) {
      :made(:computed | :spelled, _, _) => spelling.known_item(edit known, term)
      :row(parts) => known.as_left_by_loop(parts)
      :choice(arms) if arms.filter(arm => known.logic.both(given, arm.condition) != no) is [only] =>
        only.value
      else => none
    }

    others[term] = simpler else continue
  }

  if others.is_empty() { self } else { @replaced(edit known, others).simplified(edit known, given) }
}

// Values that are all from one turn.
type Group = Map<Term, LoopValue>

fn turns_of(group: Group) -> List<Term> { group[group.key_at(0)].turns }

fn loop_values_in(edit known: Terms, values: [Term]) -> Group {
  inner = known.within(values, is_spelled_out).into_list().sorted().reversed()
  Map.of_pairs(inner.filter_map(term => some((term, try known.tied_to_turn(term)))))
}

// The values of each turn that may hide how the destination is related to the message, newest
// first. One that both have hides nothing, unless it has parts, as a tuple does.
fn Case.groups(self, edit known: Terms) -> List<Group> {
  shown = loop_values_in(edit known, [@text])
  used = loop_values_in(edit known, [@destination()])
  var groups = Map<(List<Term>, List<Term>), Group>()
  for term, found in loop_values_in(edit known, @values()) {
    groups.get_or_insert((found.turn, found.turns), Map()).put(term, found)
  }

  groups.values().filter(group => {
    group.any((term, _) => used.has(term))
      and group.any((term, _) => shown.has(term) != used.has(term) or has_parts(edit known, term))
  })
}

fn has_parts(edit known: Terms, value: Term) -> Bool {
  max_depth 500

  known.logic.spend(1)
  known.arms(value).any(arm => match known.tied_to_turn(arm.value)?.origin {
    some(:left(earlier, _) | :carried(earlier, _)) => has_parts(edit known, earlier)
    none => is_bundle(known, arm.value)
  })
}

fn is_bundle(known: Terms, value: Term) -> Bool {
  known.exact_items(value) is not none or known.form(value) is :made(_, :instance, _)
}

fn Comparer.when_case_holds(
  edit self,
  edit namer: Namer,
  edit known: Terms,
  whole: Case,
  given: Condition,
  trail: Trail,
) -> Condition {
  if @cases_left == 0 { return no }
  @cases_left -= 1
  case = whole.simplified(edit known, given)
  if trail.assumed.has(case.values()) or case.has_no_destination(known) { return yes }
  var any = @when_spelled_alike(edit namer, edit known, case)
  doubt = known.logic.but_not(given, any)
  if doubt == no { return any }
  group = copy case.groups(edit known).first() else return any
  choice = case.choice_around(edit known, group) else {
    on_each = @when_each_turn_holds(edit namer, edit known, case, group, trail)
    return known.logic.either(any, on_each)
  }

  for arm in known.arms(choice) {
    is_this = known.logic.both(doubt, arm.condition)
    if is_this == no { continue }
    is_shown = @when_case_holds(edit namer, edit known, case, is_this, trail)
    any = known.logic.either(any, known.logic.both(is_this, is_shown))
  }

  any
}

// A loop's name counts only as a whole, so "Another a.jpg" doesn't show a.jpg.
fn Comparer.when_spelled_alike(
  self,
  edit namer: Namer,
  edit known: Terms,
  case: Case,
) -> Condition {
  (moves, spelled) =
    @destination.read(edit namer, edit known, [(case.text, yes)], case.files, @has_moved)
  values = case.names.flat_map(value => items_in(edit known, value))
  paths = values.flat_map(value => namer.spell(edit known, value).keys())
  phrases = paths.flat_map(path => names_of(path)).filter(name => is_phrase(name))
  var any = no
  for each in spelled {
    move = moves[each.move]
    own = "{move.old.join("/")}/{move.new.join("/")}"
    var text = copy each.text
    for phrase in phrases {
      if not own.contains(phrase) { text = text.replace(phrase, " ") }
    }

    if move.is_shown_by(edit known, text) { any = known.logic.either(any, each.condition) }
  }

  any
}

fn is_phrase(name: Str) -> Bool {
  name.bytes.any(is_in_name) and not name.bytes.all(byte => is_in_name(byte) or byte is '.' | '-')
}

// What a tuple or an object holds, or else the value itself.
fn items_in(edit known: Terms, value: Term) -> List<Term> {
  max_depth 500

  known.logic.spend(1)
  form = copy known.form(value)
  if not is_bundle(known, value) and form is not :choice(_) { return [value] }
  form.inner().flat_map(item => items_in(edit known, item))
}

fn Case.choice_around(self, edit known: Terms, group: Group) -> Term? {
  choices = known.within(@values(), is_spelled_out).filter(term => known.form(term) is :choice(_))
  copy choices.into_list().first_where(choice => {
    known.within([choice], is_spelled_out).any(term => group.has(term))
  })
}

fn Comparer.when_each_turn_holds(
  edit self,
  edit namer: Namer,
  edit known: Terms,
  whole: Case,
  group: Group,
  trail: Trail,
) -> Condition {
  turns = turns_of(group)
  if whole.has_edited(edit known, group) { return no }
  case = whole.held_still(edit known, group)
  var onward = Trail {
    assumed: trail.assumed.filter(each => not each.any(value => known.varies_with(value, turns))),
    turns_back: trail.turns_back,
  }

  var holds = yes, firsts = Map<Term, Term>()
  for term, found in group {
    if found.origin is :carried(first, _) { firsts[term] = first }
  }

  if not firsts.is_empty() {
    holds = @when_case_holds(edit namer, edit known, case.replaced(edit known, firsts), yes, onward)
    if holds == no or trail.turns_back == max_turns_back { return no }
    onward.turns_back += 1
    onward.assumed.push(case.values())
  }

  others = worked_out(edit namer, edit known, group)
  later = case.replaced(edit known, others)
  holds = known.logic.both(holds, @when_case_holds(edit namer, edit known, later, yes, onward))

  // It has to hold whichever way that turn's tests went.
  varying = known.logic.questions_in(holds).filter(asked => known.varies_with(asked, turns))
  known.logic.negated(known.logic.for_some(varying, known.logic.negated(holds)))
}

// What the group's turn makes each value from. If a loop ran out after a whole turn, its values
// from before the loop don't matter.
fn worked_out(edit namer: Namer, edit known: Terms, group: Group) -> Map<Term, Term> {
  var values = Map.of_pairs(
    group.map((term, found) => (term, if found.origin is :left(value, _) { value } else { term }))
  )
  if group.any((_, found) => found.origin is not :left(_, false))
      and values.all((_, value) => known.tied_to_turn(value)?.turns == turns_of(group)) {
    for _, edit value in values { value = handed_on(edit namer, edit known, value) }
  }

  values
}

// What the turn before made it. A path that only ever gets a new name stays in its first folder.
fn handed_on(edit namer: Namer, edit known: Terms, value: Term) -> Term {
  some(:carried(first, next)) = known.tied_to_turn(value)?.origin else return value
  var arms = known.arms(next)
  for edit arm in arms {
    folders = [value, arm.value].map(path => {
      namer.spell(edit known, known.make(:computed, :python(".parent"), [path]))
    })

    if arm.value == value or folders[0] != folders[1] { continue }
    name = known.make(:computed, :python(".name"), [arm.value])
    arm.value = known.make(:computed, :python(".with_name"), [first, name])
  }

  known.one_of(arms)
}

// The real run then stops with an error, and changes nothing.
fn Case.has_no_destination(self, known: Terms) -> Bool {
  match known.form(@destination()) {
    :made(_, :python("[]"), [pair, _]) => known.form(pair) is :nothing
    form => form is :nothing | :named("unset")
  }
}

// Whether one of the values is an object that may have changed since its turn.
fn Case.has_edited(self, edit known: Terms, group: Group) -> Bool {
  inner = known.within(@values(), is_spelled_out)
  inner.any(term => {
    dated = known.as_dated(term) else return false
    held = known.form(dated.moment).inner()
    (group.get(dated.value) else return false).origin.values().any(then => {
      not held.all(part => part == then or known.form(then).inner().has(part))
    })
  })
}

// The group's values are from another turn than the rest of the case. So whatever else depends on
// the turn gets a new term, or this turn's count or photo would pass for that one's.
fn Case.held_still(self, edit known: Terms, group: Group) -> Case {
  turns = turns_of(group)
  var others = Map.of(group.keys(), term => (term, term))
  for term in known.within(@values(), is_spelled_out) {
    causes: List<Term> = match copy known.form(term) {
      :choice(arms) => arms.map(arm => known.add(:truth(arm.condition)))
      form => if group.has(term) or is_spelled_out(form) { [] } else { [term] }
    }

    if causes.any(cause => known.varies_with(cause, turns)) {
      others[term] = known.make(:particular, :held_still(known.count()))
    }
  }

  @replaced(edit known, others)
}
