// What's behind the terms that a loop gives its variables, and what changes from turn to turn.
part of terms

pub type Origin =
  | carried(first: Term, next: Term)  // into a turn, from before the loop or from the turn before
  | left(Term, has_had_turn: Bool)    // by the turn that stops the loop, which may be the first

pub data LoopValue {
  origin: Origin,
  source: Term?,  // what the loop goes through, or none if `next` or a recursion returned the value

  // Two with the same `turn` and `turns` are from the very same turn. One with no `turns` can't be
  // tied to a turn, though it's still one of its origin's values.
  turn: List<Term> = [],
  turns: List<Term> = [],
}

pub fn Origin.values(self) -> List<Term> {
  match self {
    :carried(first, next) => [first, next]
    :left(value, _) => [value]
  }
}

// Several ways out of a loop may leave the same term, which keeps what holds for them all.
pub fn Terms.note_loop_value(edit self, term: Term, take found: LoopValue) {
  if @tied_to_turn(term) is some(known)
      and (found.turns.is_empty() or known.origin is :left(_, false)) {
    return
  }

  @loop_values[term] = found
}

// A leftover needs a note only to tie it to a turn.
pub fn Terms.loop_value(self, term: Term) -> LoopValue? {
  if @loop_values.get(term) is some(noted) { return noted }
  left = try @as_leftover(term)
  LoopValue { origin: :left(left.last, false), source: left.source }
}

pub fn Terms.tied_to_turn(self, term: Term) -> LoopValue? {
  noted = try @loop_values.get(term)
  if noted.turns.is_empty() { none } else { noted }
}

// Where two notes' conditions overlap, the later one counts.
pub fn Terms.note_grown(edit self, text: Term, left: Term, when: Condition) {
  @grown[text] = @choose(when, left, @grown.get(text) else left)
}

// Returns none unless the row begins with a text that a loop added to.
pub fn Terms.as_left_by_loop(edit self, parts: [Term]) -> Term? {
  at = try parts.find_last_where(
    part => @form(part) is :spread(list) and @form(list) is :gathered(_)
  )
  (start, rest) = (@row(parts[..=at]), @row(parts[at + 1..]))
  left = try @grown.get(start)
  @joined(left, rest)
}

// Whether it may be another value on another turn of that loop.
pub fn Terms.varies_with(edit self, term: Term, turns: [Term]) -> Bool {
  causes = @behind(term, turns)
  causes.any(cause => match @form(cause) {
    :made(_, :unknown(_), _) => true
    :made(_, :carried(_), _) => @tied_to_turn(cause) is none
    else => turns.has(cause)
  })
}

// Python orders a set anew in each run, so what a loop over one hands on may differ. These two ask
// about that, the first of every destination and the second only of a search that's compared turn
// by turn.
//
// This one looks for a count, or another carried value, that the values are made from. It leaves
// out what only decides a test, so a free name that's shown and used as one value still passes.
pub fn Terms.is_counted_in_set(edit self, values: [Term]) -> Bool {
  inner = @within(values, form => form is not :turn(_, _) | :made(:sealed, _, _))
  inner.any(term => @form(term) is :made(_, :number | :carried(_), _) and @is_taken_from_set(term))
}

// This one is stricter, since the comparison takes a search to stop on the same turn in both runs.
// So it looks behind the tests too, and at anything that's taken from a set, such as its last item.
pub fn Terms.depends_on_set_order(edit self, value: Term) -> Bool {
  causes = @behind(value)
  causes.any(term => @is_taken_from_set(term))
}

// A particular value that's taken from a list has that list as its first input.
fn Terms.is_taken_from_set(edit self, term: Term) -> Bool {
  :made(:particular, _, [source, ..]) = copy @form(term) else return false
  @has_set_order(source)
}

// All that the term depends on, even through a condition or an earlier turn. Every loop over a list
// names its turns alike, so this stops at what comes from a whole loop with the `closed` ones.
pub fn Terms.behind(edit self, term: Term, closed: [Term] = []) -> Set<Term> {
  var reached = Set.of([term]), next = 0
  while next < reached.size {
    (causes, own_turns) = @causes(reached.key_at(next))
    if closed.is_empty() or not closed.all(turn => own_turns.has(turn)) { reached.extend(causes) }
    next += 1
  }

  @logic.spend(reached.size / 8)
  reached
}

// Returns what it's worked out from, and the turns of the loop that it sums up, if it does.
fn Terms.causes(edit self, term: Term) -> (List<Term>, List<Term>) {
  if @tied_to_turn(term) is some(found) {
    causes = found.turn + found.turns + found.origin.values()
    return (causes, if found.origin is :left(_, _) { found.turns } else { [] })
  }

  form = copy @form(term)
  var causes = form.inner(), conditions = List<Condition>(), own_turns = List<Term>()
  match form {
    :truth(condition) => conditions = [condition]
    :choice(arms) => conditions = arms.map(arm => arm.condition)
    :subset(_, other, _) | :selector(other, _, _) => causes.push(other)
    :gathered(all) => (conditions, own_turns) = ([all.condition], all.turns)
    :search(search) => {
      conditions = [search.condition]
      if search.before is none { own_turns = search.turns } else { causes = search.turns }
    }
    else => {}
  }

  for condition in conditions { causes.append(@logic.questions_in(condition).into_list()) }
  (causes, own_turns)
}
