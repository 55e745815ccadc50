// Lists as terms. A loop is followed for one turn that stands for any, and every loop over a
// listing names its turn alike. So "this turn comes" and "this file is in that list" are
// conditions.
part of terms

// What `added` holds on each turn of a loop over `source` for which the condition holds.
pub data Gathering { source: Term, turns: List<Term>, condition: Condition, added: Term }

// Whether the condition holds on some turn, or with `before`, on an earlier one of a loop over
// that.
pub data Search { turns: List<Term>, condition: Condition, before: Term? = none }

// One item that stands for any in a list. Its turns and selectors say which it is.
pub data Draw { turns: List<Term> = [], condition: Condition = yes, item: Term }

pub fn Terms.row(edit self, parts: [Term]) -> Term {
  kept = parts.filter(part => not (@form(part) is :spread(list) and @form(list) is :row([])))
  if kept is [only] and @form(only) is :spread(list) { return list }
  @logic.spend(kept.size / 8)
  @add(:row(kept))
}

pub fn Terms.parts(edit self, list: Term) -> List<Term> {
  if @form(list) is :row(parts) { parts } else { [@add(:spread(list))] }
}

pub fn Terms.joined(edit self, list: Term, more: Term) -> Term {
  parts = @parts(list) + (@exact_items(more) else [@add(:spread(more))])
  @row(parts)
}

pub fn Terms.exact_items(self, list: Term) -> List<Term>? {
  :row(parts) = @form(list) else return none
  if parts.any(part => @form(part) is :spread(_)) { none } else { parts }
}

// What follows `start` in the list, if it begins with that.
pub fn Terms.added_to(edit self, start: Term, list: Term) -> Term? {
  (prefix, parts) = (@parts(start), @parts(list))
  @row(try parts.strip_prefix(prefix))
}

// Whether the list was made from `whole` just by dropping items or moving them.
pub fn Terms.is_within(self, list: Term, whole: Term) -> Bool {
  var reached = Set.of([whole, list]), next = 1
  while next < reached.size {
    match @form(reached.key_at(next)) {
      :subset(inner, _, _) => _ = reached.add(inner)
      :choice(arms) => reached.extend(arms.map(arm => arm.value))
      :row([]) => {}
      else => return false
    }

    next += 1
  }

  true
}

// Keeps what two lists begin with out of the choice, or each `if` would double its arms.
fn Terms.merge_rows(edit self, first: Arm, second: Arm) -> Term? {
  if @form(first.value) is not :row(_) and @form(second.value) is not :row(_) { return none }
  if @exact_items(first.value) is some(items) and @exact_items(second.value)?.size == items.size {
    return none
  }

  (mine, theirs) = (@parts(first.value), @parts(second.value))
  shared = mine.common_prefix(theirs).size
  if shared == 0 { return none }
  one = Arm { ..first, value: @row(mine[shared..]) }
  other = Arm { ..second, value: @row(theirs[shared..]) }
  (start, rest) = (@row(mine[..shared]), @merge_whole(one, other))
  @joined(start, rest)
}

pub fn Terms.search(edit self, search: Search) -> Condition {
  if search.condition == no { return no }
  if search.turns.is_empty() {
    return if search.before is none { search.condition } else { no }
  }

  asked = @add(:search(search))
  @logic.ask(asked)
}

// `busy` has the turns of the loops that are under way, which a loop inside them can't share.
pub fn Terms.draw(edit self, list: Term, busy: List<Term>) -> Draw {
  max_depth 500

  asked = [list] + copy busy
  if @drawn.get(asked) is some(known) { return known }
  @logic.spend(1)
  drawn: Draw = match copy @form(list) {
    :row(parts) => @draw_from_row(list, parts, busy)
    :choice(arms) => {
      draws = arms.map(arm => (arm.condition, @draw(arm.value, busy)))
      @draw_from_one(draws)
    }
    :subset(inner, key, is_whole) => {
      from = @draw(inner, busy)
      is_kept = if is_whole { yes } else { @ask(:kept, [key] + from.turns) }
      Draw { ..from, condition: @logic.both(from.condition, is_kept) }
    }
    :gathered(all) if not all.turns.any(turn => busy.has(turn)) => {
      from = @draw(all.added, copy busy + all.turns)
      condition = @logic.both(all.condition, from.condition)
      Draw { turns: all.turns + from.turns, condition, item: from.item }
    }
    else => {
      listing = @unshared(list)
      turn = @unused(busy, depth => :turn(listing, depth))
      objects = @objects_in([list])
      Draw { turns: [turn], condition: @comes(turn), item: @shared(turn, objects) }
    }
  }

  @drawn[asked] = drawn
  drawn
}

// The list's item in the place that these turns have in the other, if both were filled in step.
pub fn Terms.item_beside(edit self, list: Term, other: Term, turns: [Term]) -> Term? {
  if @outline(list) != @outline(other) { return none }
  drawn = @draw(list, [])
  if drawn.turns == turns { drawn.item } else { none }
}

// Which turns add to the list, and in what order, whatever they add.
fn Terms.outline(edit self, list: Term) -> Term {
  max_depth 500

  @logic.spend(1)
  form = copy @form(list)
  match form {
    :gathered(all)
      if @exact_items(all.added)?.size == 1 and all.condition == @draw(all.source, []).condition =>
        @outline(all.source)
    :row(parts) => @row(parts.map(part => if @form(part) is :spread(_) {
      @outline(part)
    } else {
      @add(:nothing)
    }))
    :gathered(_) | :choice(_) | :spread(_) =>
      @remade(form, form.inner().map(inner => @outline(inner)))
    else => @unshared(list)
  }
}

// Whether its order comes from set(), frozenset() or a set comprehension.
fn Terms.has_set_order(edit self, list: Term) -> Bool {
  max_depth 500

  @logic.spend(1)
  match copy @form(list) {
    :subset(inner, key, _) => {
      if @subset_maker(key) is some(call) {
        if call is "builtins.sorted" | ".sort" { return false }
        if call is "builtins.set" | "builtins.frozenset" { return true }
      }

      @has_set_order(inner)
    }
    :gathered(all) => @has_set_order(all.source)
    form =>
      form is :row(_) | :spread(_) | :choice(_) and form.inner().any(inner => @has_set_order(inner))
  }
}

// Whether a listing has this turn at all.
pub fn Terms.comes(edit self, turn: Term) -> Condition { @ask(:comes, [turn]) }

pub fn Terms.unused(edit self, busy: [Term], at_depth: fn(Int) -> Form) -> Term {
  var depth = 0
  while busy.has(@add(at_depth(depth))) { depth += 1 }
  @add(at_depth(depth))
}

fn Terms.draw_from_row(edit self, row: Term, parts: [Term], busy: List<Term>) -> Draw {
  var draws = List<Draw>()
  for part in parts {
    drawn = if @form(part) is :spread(list) { @draw(list, busy) } else { Draw { item: part } }
    if not drawn.turns.is_empty()
        and draws.find_where(other => other.item == drawn.item and other.turns == drawn.turns)
          is some(at) {
      draws[at].condition = @logic.either(draws[at].condition, drawn.condition)
    } else if drawn.condition != no {
      draws.push(drawn)
    }
  }

  var arms = List<(Condition, Draw)>(), selectors = List<Term>(), rest = yes
  for index, drawn in draws {
    var is_this = yes
    if index + 1 < draws.size {
      selector = @unused(busy, depth => :selector(row, index, depth))
      selectors.push(selector)
      is_this = @logic.ask(selector, is_leading: true)
    }

    arms.push((@logic.both(rest, is_this), drawn))
    rest = @logic.but_not(rest, is_this)
  }

  drawn = @draw_from_one(arms)
  Draw { ..drawn, turns: selectors + drawn.turns }
}

// Just one of the conditions holds.
fn Terms.draw_from_one(edit self, draws: [(Condition, Draw)]) -> Draw {
  var turns = Set<Term>(), condition = no, items = List<Arm>(), rest = yes
  for (is_this, drawn) in draws {
    if drawn.condition == no { continue }
    turns.extend(drawn.turns)
    condition = @logic.choose(is_this, drawn.condition, condition)
    items.push(Arm { condition: is_this, value: drawn.item })
    rest = @logic.but_not(rest, is_this)
  }

  if items.is_empty() { return Draw { condition: no, item: @add(:nothing) } }
  items[0].condition = @logic.either(items[0].condition, rest)
  Draw { turns: turns.into_list(), condition, item: @one_of(items) }
}

pub fn Terms.shared(edit self, value: Term, objects: [Object]) -> Term {
  if objects.is_empty() { value } else { @add(:shared(value, objects.sorted())) }
}

pub fn Terms.unshared(self, term: Term) -> Term {
  if @form(term) is :shared(value, _) { value } else { term }
}

// Whether it's known to be a list or a text.
pub fn Terms.is_sequence(self, term: Term) -> Bool {
  @form(term) is :text(_)
    | :row(_)
    | :gathered(_)
    | :subset(_, _, _)
    | :made(_, :python("f" | "builtins.str" | ".format"), _)
}

// The same form, with others in place of its inner terms.
pub fn Terms.remade(edit self, form: Form, inner: [Term]) -> Term {
  match form {
    :made(kind, operation, _) => @make(kind, operation, inner)
    :row(_) => @row(inner)
    :choice(arms) => @one_of(List.filled_by(arms.size, at => Arm { ..arms[at], value: inner[at] }))
    :spread(_) => @add(:spread(inner[0]))
    :subset(_, key, is_whole) => @add(:subset(inner[0], key, is_whole))
    :gathered(all) => @add(:gathered(Gathering { ..all, added: inner[0], source: inner[1] }))
    else => @add(form)
  }
}

// The terms that it's made of, apart from those in its conditions.
pub fn Form.inner(self) -> List<Term> {
  match self {
    :made(_, _, inputs) | :row(inputs) => inputs
    :choice(arms) => arms.map(arm => arm.value)
    :spread(inner) | :subset(inner, _, _) | :shared(inner, _) | :turn(inner, _) => [inner]
    :gathered(all) => [all.added, all.source]
    :nothing | :whole(_) | :text(_) | :named(_) | :truth(_) => []
    :object(_) | :selector(_, _, _) | :search(_) => []
  }
}

// The terms, and those that they're made of, at any depth that's entered.
pub fn Terms.within(edit self, terms: [Term], enters: fn(Form) -> Bool) -> Set<Term> {
  var reached = Set.of(terms), next = 0
  while next < reached.size {
    form = @form(reached.key_at(next))
    if enters(form) { reached.extend(form.inner()) }
    next += 1
  }

  @logic.spend(reached.size / 8)
  reached
}

// The same, with when each is part of the value. An inner term is always older than its outer one.
pub fn Terms.when_within(edit self, value: Term, enters: fn(Form) -> Bool) -> Map<Term, Condition> {
  var reached = Map.of_pairs([(value, yes)])
  for term in reverse @within([value], enters).into_list().sorted() {
    (form, here) = (copy @form(term), copy reached[term])
    if not enters(form) { continue }
    for index, inner in form.inner() {
      there = @logic.both(here, if form is :choice(arms) { arms[index].condition } else { yes })
      reached[inner] = @logic.either(reached.get(inner) else no, there)
    }
  }

  reached
}

pub fn Terms.replaced(edit self, value: Term, part: Term, other: Term) -> Term {
  @replaced_within(value, Map.of_pairs([(part, other)]), _ => true)
}

// Replaces all of the parts at once, at any depth that's entered.
pub fn Terms.replaced_within(
  edit self,
  value: Term,
  others: Map<Term, Term>,
  enters: fn(Form) -> Bool,
) -> Term {
  var done = copy others
  for term in @within([value], enters).into_list().sorted() {
    if done.has(term) { continue }
    form = copy @form(term)
    done[term] = if enters(form) {
      @remade(form, form.inner().map(inner => copy done[inner]))
    } else {
      term
    }
  }

  done[value]
}

pub fn Terms.objects_in(edit self, terms: [Term]) -> List<Object> {
  all = terms.filter_map(term => copy @changeable.get(term)).flatten()
  @logic.spend(all.size / 4)
  Set.of(all).into_list()
}
