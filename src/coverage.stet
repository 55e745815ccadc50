// Whether the preview prints a matching message each time that the real run makes a change.
part subjects
part folders

import ./catalog
import ./destinations { Destination }
import ./file_path { FilePath }
import ./findings { Change, Cover, Findings, Match, Printing }
import ./logic { Condition, Question, no, yes }
import ./mentions { Message }
import ./spelling { FolderSpeller, Namer }
import ./terms { Form, Term, Terms }
import ./trace/trace { Deed, Event, Traces }
import ./walk { Survey }
import ./wording { Action, Wording }

type Judge {
  terms: Terms,
  preview: Map<Deed, List<Event>>,
  real: Map<Deed, List<Event>>,
  outgrown: Set<Term>,
  speller: FolderSpeller = FolderSpeller(),
  namer: Namer = Namer(),
  effort_left: Int = effort_for_all,  // apart from what the current change has
}

// One change that's too involved mustn't use up what the others need.
const effort_for_each = 1_000_000
const effort_for_all = 20_000_000

// Notes a skipped message on each change that has matching messages, and can happen without them.
// One whose destination they don't show is marked as astray instead. What's too involved to settle
// is warned of.
pub fn check(edit findings: Findings, preview: Survey, real: Survey) {
  var matches = findings.real.changes.map(change => change.matches(findings.preview.messages))
  if matches.all(found => found.is_empty()) { return }
  traces = trace.follow(preview, real) catch _ { Traces { terms: Terms(0) } }
  var judge = Judge {
    preview: traces.preview.group_by(event => event.deed),
    real: traces.real.group_by(event => event.deed),
    outgrown: take traces.outgrown,
    terms: take traces.terms,
  }

  judge.terms.logic.effort_left = 0
  for index, edit change in findings.real.changes {
    if matches[index].is_empty() { continue }
    judge.renew_effort()
    match judge.assess(index, change, matches[index]) catch _ { Assessment.skipped } {
      :shown => {}
      :skipped =>
        change.skipped = first_printing(preview, matches[index].map(found => found.message))
      :astray => {
        change.is_astray = true
        matches[index].clear()
      }
    }
  }

  judge.cover_folders(edit findings, matches, preview)
}

fn Judge.renew_effort(edit self) {
  total = @effort_left + @terms.logic.effort_left
  @terms.logic.effort_left = min(effort_for_each, total)
  @effort_left = total - @terms.logic.effort_left
}

fn first_printing(preview: Survey, messages: [Int]) -> Printing? {
  copy messages.map(message => preview.printing(message)).min_by(printing => printing.line)
}

type Assessment = shown | skipped | astray

// What a message has to show, besides being about the change's files.
data Demand { action: Action, destination: Destination? = none }

fn Demand.of(change: Change) -> Demand {
  Demand { action: change.action, destination: Destination.of(change) }
}

// Nothing is known about a change in code that wasn't traced.
fn Judge.assess(edit self, position: Int, change: Change, matches: [Match]) -> Assessment {
  demand = Demand.of(change)
  var worst = Assessment.shown
  for event in copy @real.get(:change(position)) else return :skipped {
    if @is_shown(event, demand, matches) { continue }
    destination = demand.destination else return :skipped
    if @is_shown(event, Demand { action: change.action }, matches)
        or @is_shown_only_elsewhere(event, change.action, destination, matches) {
      return :astray
    }

    worst = :skipped
  }

  worst
}

fn Judge.is_shown(edit self, change: Event, demand: Demand, matches: [Match]) -> Bool {
  @are_enough(change, @showings(change, demand, matches))
    or @for_whole_lists(change).any(wider => @are_enough(wider, @showings(wider, demand, matches)))
}

// Whether there are messages about the source, or on a new folder's own turn, and none of them
// could show the destination.
fn Judge.is_shown_only_elsewhere(
  edit self,
  change: Event,
  action: Action,
  destination: Destination,
  matches: [Match],
) -> Bool {
  source = Event { ..change, values: copy change.values.first_items(1) }
  messages = matches
    .flat_map(found => copy @preview.get(:message(found.message)) else [])
    .filter(message => if action is :make_folder {
      change.turns.all(turn => message.turns.has(turn))
    } else {
      @is_about(message, source, action) != no
    })

  not messages.is_empty()
    and messages.all(
      message => destination.when_shown_by(edit @namer, edit @terms, message, change) == no
    )
}

// Some paths of each of a change's files, and when the preview announces them.
data Showing {
  paths: List<List<FilePath>>,
  condition: Condition = no,
  is_exact: Condition = no,  // when it has the very destination too
}

fn Judge.showings(edit self, change: Event, demand: Demand, matches: [Match]) -> List<Showing> {
  matches.map(found => {
    var any = Showing { paths: found.shown }
    for message in copy @preview.get(:message(found.message)) else [] {
      var is_about = @is_about(message, change, demand.action)
      if is_about == no { continue }
      any.condition = @terms.logic.either(any.condition, @when_printed(message, change, is_about))
      if demand.destination is some(destination) {
        is_same = destination.when_shown_by(edit @namer, edit @terms, message, change)
        is_about = @terms.logic.both(is_about, is_same)
      }

      any.is_exact = @terms.logic.either(any.is_exact, @when_printed(message, change, is_about))
    }

    any
  })
}

fn Judge.are_enough(edit self, change: Event, showings: [Showing]) -> Bool {
  @needs(change, showings).all(need => {
    @is_settled(@terms.logic.both(change.condition, need.is_needed), need.is_met)
  })
}

// An error that nothing catches is ignored.
fn Judge.is_settled(edit self, is_needed: Condition, is_met: Condition) -> Bool {
  if @terms.implies(is_needed, is_met) { return true }
  var is_excused = is_met
  for crash in @preview.get(:crash) else return false {
    is_excused = @terms.logic.either(is_excused, crash.condition)
  }

  @terms.implies(is_needed, is_excused)
}

// When the message is printed for the very files that the change is given.
fn Judge.when_printed(edit self, message: Event, change: Event, is_about: Condition) -> Condition {
  // The message may go through a list that the change doesn't. Some part of that list has to be
  // about these files, and each that may be has to be printed.
  questions = @terms.logic.questions_in(is_about).union(Set.of(message.turns))
  own = questions.filter(asked => @is_selector(asked) and not change.turns.has(asked))
  is_missed = @terms.logic.for_some(own, @terms.logic.but_not(is_about, message.condition))
  @terms.logic.but_not(@terms.logic.for_some(own, is_about), is_missed)
}

fn Judge.is_selector(self, question: Question) -> Bool {
  @terms.form(question) is :selector(_, _, _)
}

// When one of a group of messages has to be printed, and when one is.
data Need { is_needed: Condition, is_met: Condition }

// A file may have several paths, such as one from each arm of an `if`, and not all messages show
// each.
fn Judge.needs(edit self, change: Event, showings: [Showing]) -> List<Need> {
  var is_exact = no
  for each in showings { is_exact = @terms.logic.either(is_exact, each.is_exact) }
  var needs: List<Need> = [Need { is_needed: yes, is_met: is_exact }]
  for index, file in change.values.first_items(showings[0].paths.size) {
    paths = Set.of(showings.flat_map(each => copy each.paths[index])).into_list()
    if showings.all(each => each.paths[index].size == paths.size) { continue }
    for path, is_needed in @when_each_path(file, paths) {
      needs.push(Need {
        is_needed,
        is_met: @when_any(showings, each => each.paths[index].has(path)),
      })
    }
  }

  needs
}

fn Judge.when_any(edit self, showings: [Showing], counts: fn(Showing) -> Bool) -> Condition {
  var any = no
  for showing in showings {
    if counts(showing) { any = @terms.logic.either(any, showing.condition) }
  }

  any
}

// When the file may have each of its paths, going by the words that each is made from.
fn Judge.when_each_path(edit self, file: Term, paths: [FilePath]) -> Map<FilePath, Condition> {
  var conditions = Map.of(paths, path => (path, yes))
  for word, is_used in @words_in(file) {
    users = paths.filter(path => path.ingredients().has(word))
    if users.is_empty() or users.size == paths.size or is_used == yes { continue }
    for path, edit condition in conditions {
      is_as_path = if users.has(path) { is_used } else { @terms.logic.negated(is_used) }
      condition = @terms.logic.both(condition, is_as_path)
    }
  }

  var fits_none = yes
  for _, condition in conditions { fits_none = @terms.logic.but_not(fits_none, condition) }
  for _, edit condition in conditions { condition = @terms.logic.either(condition, fits_none) }
  conditions
}

// When the value is made from each ingredient.
fn Judge.words_in(edit self, value: Term) -> Map<u64, Condition> {
  var words = Map<u64, Condition>()
  for term, here in @terms.when_within(value, form => form is not :made(:sealed, _, _)) {
    spelling = match @terms.form(term) {
      :text(text) => Wording.literal(text)
      :whole(number) => Wording.of("{number}")
      :made(_, operation, _) => Wording.of(operation.word() else continue)
      else => continue
    }

    for word in spelling.paths.all.flat_map(path => path.ingredients()) {
      words[word] = @terms.logic.either(words.get(word) else no, here)
    }
  }

  words
}
