// Whether a matching message is about the very file that's changed. Matching doesn't tell the files
// of a listing apart, and takes a list to hold all that's ever put in it.
part of coverage

fn Judge.is_about(edit self, message: Event, change: Event, action: Action) -> Condition {
  var is_about = yes
  for index, file in change.values {
    for subject, is_used in @subjects_of(file) {
      if @is_implied(subject, message, change, is_source: index == 0) { continue }
      is_shown = @shows(message, subject, action, :text)
      is_about = @terms.logic.both(is_about, @terms.logic.choose(is_used, is_shown, yes))
      if is_about == no { return no }
    }
  }

  is_outdated = not @outgrown.is_empty()
    and @terms.within(message.values + message.lists, leads_to_files).has_any(@outgrown)
  for file in change.values.first_items(if is_outdated { 2 } else { 1 }) {
    var naming = Naming { message, action, is_outdated }
    is_about = @terms.logic.both(is_about, @names(edit naming, file))
  }

  @terms.logic.both(is_about, @when_with_verb(message, action))
}

// An expression that picks between two verbs is taken to pick the right one.
fn Judge.when_with_verb(edit self, message: Event, action: Action) -> Condition {
  picks = @terms.within(message.values, leads_to_files).filter(term => @terms.picked.has(term))
  picked = picks.map(term => copy @terms.form(term))
  var has_verb = no
  for value in message.values {
    for part, when in @terms.when_within(
      value,
      form => leads_to_files(form) and form is not :turn(_, _) and not picked.has(form),
    ) {
      if (picks.has(part) or @terms.form(part) is :text(_)) and @has_verb(part, action) {
        has_verb = @terms.logic.either(has_verb, when)
      }
    }
  }

  // It matched, so its verb may also be somewhere that wasn't traced.
  if has_verb == no { yes } else { has_verb }
}

// A subject says which of many files a value is, as a loop's turn does.
fn is_subject(form: Form) -> Bool { form is :turn(_, _) | :made(:particular, _, _) }

fn leads_to_files(form: Form) -> Bool { form is not :made(:sealed | :particular, _, _) }

// When the file is made from each of its subjects.
fn Judge.subjects_of(edit self, file: Term) -> Map<Term, Condition> {
  reached = @terms.when_within(
    file,
    form => leads_to_files(form) and form is not :turn(_, _) | :gathered(_),
  )
  reached.filter((term, _) => is_subject(@terms.form(term)))
}

// A message on the same turn needn't show all of a path's subjects, as with a bare name or just the
// new folder. But it mustn't show other files in place of the source.
fn Judge.is_implied(
  edit self,
  subject: Term,
  message: Event,
  change: Event,
  is_source: Bool,
) -> Bool {
  turns: List<Term> = if @terms.form(subject) is :turn(_, _) { [subject] } else { change.turns }
  if not turns.all(turn => message.turns.has(turn)) { return false }
  if not is_source { return true }
  own = @terms.within(change.values, leads_to_files)
  others = @terms.within(message.values, leads_to_files).difference(own)
  not others.any(
    term => is_subject(@terms.form(term))
      or @terms.form(term) is :subset(_, _, _) | :gathered(_) | :choice(_)
  )
}

// A text shows all of a list that's in it. What's worked out from a list, such as its length,
// doesn't.
type Context =
  | text
  | worked_out
  | exact  // a text, without anything that's worked out in it

data Sought { term: Term, action: Action, done: Map<(Term, Context), Condition> = Map() }

fn Judge.shows(
  edit self,
  message: Event,
  term: Term,
  action: Action,
  context: Context,
) -> Condition {
  var sought = Sought { term, action }
  @find_in_any(edit sought, message.values, context)
}

fn Judge.find(edit self, edit sought: Sought, term: Term, context: Context) -> Condition {
  max_depth 500

  if term == sought.term { return yes }
  if context is not :worked_out
      and @terms.form(sought.term) is :turn(listing, _)
      and listing == term {
    return yes
  }

  if sought.done.get((term, context)) is some(known) { return known }
  @terms.logic.spend(1)
  form = copy @terms.form(term)
  var found = no
  match form {
    :text(text) =>
      found = logic.known(@terms.form(sought.term) is :text(name) and text.contains(name))
    :choice(arms) => for arm in arms {
      found = @terms.logic.choose(arm.condition, @find(edit sought, arm.value, context), found)
    }
    :row(_) | :spread(_) | :shared(_, _) | :made(:spelled, _, _) => found = @find_in_any(
      edit sought,
      if context is :exact { @whole_names(form) } else { form.inner() },
      context,
    )
    :gathered(all) if context is not :worked_out => {
      found = @terms.logic.both(all.condition, @find(edit sought, all.added, context))

      // Inside a loop over the same list, it has other turns, and may still show all of that list.
      if found == no
          and all.turns is [turn]
          and all.condition == @terms.comes(turn)
          and @terms.form(turn) is :turn(_, _) {
        var each_item = Sought { term: turn, action: sought.action }
        if @find(edit each_item, all.added, context) == yes {
          found = @find(edit sought, all.source, context)
        }
      }
    }
    :subset(_, _, _) if context is not :worked_out => {
      drawn = @terms.draw(term, [])
      found = @terms.logic.both(drawn.condition, @find(edit sought, drawn.item, context))
    }
    else => {}
  }

  // A slice may be of a name, and not of a list.
  if context is not :exact and form is :made(:computed, _, _) | :turn(_, _) | :subset(_, _, _) {
    found = @terms.logic.either(found, @find_in_any(edit sought, form.inner(), :worked_out))
  }

  sought.done[(term, context)] = found
  found
}

// The parts of a text, except for any that an extension is added to, which makes it another file.
fn Judge.whole_names(self, text: Form) -> List<Term> {
  var kept = List<Term>()
  for part in text.inner() {
    piece = if @terms.form(part) is :spread(inner) { inner } else { part }
    is_joined = piece != part or text is :made(_, :python("f"), _)
    if is_joined
        and @terms.form(piece) is :text(ending)
        and ending.starts_with(".")
        and ending.get(1)?.is_letter() == true {
      _ = kept.pop()
    }

    kept.push(part)
  }

  kept
}

// If a text has several lines about the file, those that name the action are the ones that count.
fn Judge.find_in_any(edit self, edit sought: Sought, parts: [Term], context: Context) -> Condition {
  var found =
    parts.map(part => (part, @find(edit sought, part, context))).filter(((_, when)) => when != no)
  if found.any(((_, when)) => when != found[0].1) {
    announcing = found.filter(((part, _)) => @has_verb(part, sought.action))
    if not announcing.is_empty() { found = announcing }
  }

  var any = no
  for (_, when) in found { any = @terms.logic.either(any, when) }
  any
}

fn Judge.has_verb(edit self, part: Term, action: Action) -> Bool {
  inner = @terms.within([part], leads_to_files)
  inner.any(term => @terms.form(term) is :text(text) and Wording.literal(text).announces(action))
}

// A message is outdated if it shows a list that then grows.
data Naming {
  message: read Event,
  action: Action,
  is_outdated: Bool,
  done: Map<Term, Condition> = Map(),
}

// When the message has the file's own name. If that's nowhere in it, the message matched by another
// spelling, unless it's outdated.
fn Judge.names(edit self, edit naming: Naming, file: Term) -> Condition {
  max_depth 500

  if naming.done.get(file) is some(known) { return known }
  var found = @shows(naming.message, file, naming.action, :exact)
  match copy @terms.form(file) {
    _ if found != no => {}
    :choice(arms) => for arm in arms {
      // Where the script picks between two paths, the message is taken to pick alike.
      tests = @terms.logic.questions_in(arm.condition).filter(asked => not @is_selector(asked))
      is_possible = @terms.logic.for_some(tests, arm.condition)
      found =
        @terms.logic.either(found, @terms.logic.both(is_possible, @names(edit naming, arm.value)))
    }
    :made(:spelled, operation, parts)
        if naming.is_outdated
          or (operation is :python(call) and catalog.joins_paths(call))
          or parts.size == 1 => {
      found = yes
      for part in parts.last_items(if naming.is_outdated { parts.size } else { 1 }) {
        found = @terms.logic.both(found, @names(edit naming, part))
      }
    }
    form => found = logic.known(not naming.is_outdated or form is :made(:sealed, _, _))
  }

  naming.done[file] = found
  found
}

// A change to one item of a list, such as the last or the largest, is shown if all of them are.
// Returns the change as each such list's loop would make it.
fn Judge.for_whole_lists(edit self, change: Event) -> List<Event> {
  var events = List<Event>()
  for term in @terms.within(
    change.values.first_items(1),
    form => not is_subject(form) and leads_to_files(form),
  ) {
    :made(_, :python("[]"), [list, ..]) = copy @terms.form(term) else continue
    drawn = @terms.draw(list, change.turns)
    events.push(Event {
      ..change,
      condition: @terms.logic.both(change.condition, drawn.condition),
      turns: change.turns + drawn.turns,
      values: change.values.map(file => @terms.replaced(file, term, drawn.item)),
    })
  }

  events
}
