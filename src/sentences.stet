// What the order of a message's words says about a change.
//
// A phrase may have several forms, so one message may be very many sentences. Each rule is a table
// that takes a word at a time, which lets them all be read together.
import ./wording { Sense, Word }

// Some words in a row, which may be a path. The message gives each such reading a number.
pub data Span { reading: Size, first: Size, last: Size }

pub type SpannedWords { words: List<Word>, spans: List<Span>, has_file: Bool }

// No path is taken to start in a gap, or to have an arrow in it.
pub fn SpannedWords.new(take words: List<Word>, spans: [Span]) -> SpannedWords {
  kept = spans.filter(span => {
    words[span.first].sense is not :nothing
      and words[span.first + 1..=span.last].all(word => word.mark is not :pointer)
  })

  SpannedWords { has_file: words.any(word => word.sense.is_path()), words, spans: kept }
}

// The whole message is one of its `forms`. Those, and each word's, are keys of `runs`.
pub data Sentences { runs: Map<u64, SpannedWords> = Map(), forms: Set<u64> = Set() }

// What a word is to a change.
type Role =
  | other
  | source
  | name           // the source or the deleted file, by a path that may be another file's
  | source_folder  // one that the destination isn't in
  | destination
  | either
  | deleted
  | holder  // a folder that the deleted file is in

// The readings that have each of those roles.
pub data MoveReadings {
  sources: Set<Size> = Set(),
  names: Set<Size> = Set(),
  source_folders: Set<Size> = Set(),
  destinations: Set<Size> = Set(),
}

// A source counts where it ends, and a destination where it starts, since one may be in the other.
fn MoveReadings.roles(self, run: SpannedWords) -> List<Role> {
  var roles = List.filled(run.words.size, Role.other)
  for span in run.spans_of(@source_folders) { roles[span.last] = :source_folder }
  destinations = run.spans_of(@destinations)
  for span in run.spans_of(@sources) {
    is_inside = destinations.any(outer => outer.first <= span.last <= outer.last)
    roles[span.last] = if is_inside or @names.has(span.reading) { :name } else { :source }
  }

  for span in destinations {
    roles[span.first] = if roles[span.first] is :name | :either { :either } else { :destination }
  }

  roles
}

fn SpannedWords.spans_of(self, readings: Set<Size>) -> List<Span> {
  @spans.filter(span => readings.has(span.reading))
}

type Order =
  | open
  | after_name
  | after_source
  | likely  // a name came first, so the source's own path may yet say otherwise
  | forward
  | turning  // a pointer has followed the destination, and may lead back to the source
  | backward

table next_order(order: Order, role: Role, sense: Sense) -> Order {
  :open                | :name or :either          | _        => :after_name
  :open or :after_name | :source                   | _        => :after_source
  :open                | :destination              | _        => :backward
  :after_name          | :destination or :either   | _        => :likely
  :after_source        | :destination or :either   | _        => :forward
  :likely              | :source                   | _        => :backward
  :likely or :forward  | :other                    | :pointer => :turning
  :turning             | :source or :source_folder | _        => :backward
  _                    | _                         | _        => order
}

// How much has just been read of "source to destination".
type Pointing = nothing | source | pointer | all

table next_pointing(seen: Pointing, role: Role, sense: Sense) -> Pointing {
  :all                | _                           | _        => :all
  :pointer            | :destination or :either     | _        => :all
  _                   | :source or :name or :either | _        => :source
  :source or :pointer | _                           | :pointer => :pointer
  _                   | _                           | :nothing => seen
  _                   | _                           | _        => :nothing
}

// A message may show the two in both orders, as "b is missing, so a -> b" does. Then a pointer
// decides, or else the one that comes first.
pub fn Sentences.have_source_first(self, move: MoveReadings) -> Bool {
  roles = Map.of_pairs(@runs.map((key, run) => (key, move.roles(run))))
  @outcomes(roles, Order.open, next_order).any(order => order is :likely | :forward | :turning)
    or @outcomes(roles, Pointing.nothing, next_pointing).has(:all)
}

pub data DeletionReadings { deleted: Set<Size>, names: Set<Size>, holders: Set<Size> }

fn DeletionReadings.roles(self, run: SpannedWords) -> List<Role> {
  var roles = List.filled(run.words.size, Role.other)
  for span in run.spans_of(@holders) {
    for position in span.first..=span.last { roles[position] = :holder }
  }

  for span in run.spans_of(@names) {
    for position in span.first..=span.last { roles[position] = :name }
  }

  for span in run.spans_of(@deleted) { roles[span.first] = :deleted }
  roles
}

// How far a verb of deleting reaches.
type Reach =
  | over
  | waiting  // for its first file
  | after_file
  | after_comma
  | covered  // it has come to the deleted file

table next_reach(reach: Reach, role: Role, sense: Sense) -> Reach {
  :over or :covered           | _        | _                => reach
  :waiting or :after_comma    | :deleted | _                => :covered
  :waiting or :after_comma    | :other   | :folder or :file => :after_file
  :waiting                    | _        | _                => :waiting
  :after_file or :after_comma | :other   | :comma           => :after_comma
  :after_file or :after_comma | :other   | :nothing         => reach
  :after_file or :after_comma | _        | _                => :over
}

// Whether the deleted file's whole path spells a short one out, as in "a.jpg (card/a.jpg)", or
// stands apart from it, as in "a.jpg, a copy of library/a.jpg". Then the short one is another file.
type Spelling = open | after_name | spelled_out | apart

table next_spelling(spelling: Spelling, role: Role, sense: Sense) -> Spelling {
  :spelled_out or :apart | _        | _                  => spelling
  :after_name            | :deleted | _                  => :spelled_out
  :open                  | :deleted | _                  => :apart
  _                      | :name    | _                  => :after_name
  _                      | _        | :nothing or :aside => spelling
  _                      | _        | _                  => :open
}

// A verb that no file follows reaches as if it stood at the start.
data Coverage {
  counts_names: Bool,
  spelling: Spelling = :open,
  of_last_verb: Reach = :over,
  of_start: Reach = :waiting,
}

fn next_coverage(coverage: Coverage, given: Role, sense: Sense) -> Coverage {
  var role = given
  if role is :name {
    role = if coverage.counts_names { :deleted } else { :other }
  }

  var of_last_verb = next_reach(coverage.of_last_verb, role, sense)
  if sense is :deleting and of_last_verb is not :covered { of_last_verb = :waiting }
  Coverage {
    ..coverage,
    spelling: next_spelling(coverage.spelling, given, sense),
    of_last_verb,
    of_start: next_reach(coverage.of_start, role, sense),
  }
}

// Whether a verb of deleting covers the file.
pub fn Sentences.cover(self, deletion: DeletionReadings) -> Bool {
  roles = Map.of_pairs(@runs.map((key, run) => (key, deletion.roles(run))))
  [false, true].any(
    counts_names => @outcomes(roles, Coverage { counts_names }, next_coverage).any(end => {
      (end.of_last_verb, end.of_start) is (:covered, _) | (:waiting, :covered)
        and not (counts_names and end.spelling is :apart)
    })
  )
}

// The states that a rule may be in at the end of a sentence.
fn Sentences.outcomes<S: Key + Copy + Owned>(
  self,
  roles: Map<u64, List<Role>>,
  start: S,
  next: fn(S, Role, Sense) -> S,
) -> Set<S> {
  var reader = Reader<S> { sentences: self, roles, known: Map() }
  reader.after_any(@forms, start, next)
}

type Reader<S: Key + Copy + Owned> {
  sentences: read Sentences,
  roles: read Map<u64, List<Role>>,
  known: Map<(u64, S), Set<S>>,
}

fn Reader.after_any(edit self, forms: Set<u64>, start: S, next: fn(S, Role, Sense) -> S) -> Set<S> {
  var states = Set<S>()
  for key in forms {
    if not @known.has((key, start)) {
      @known[(key, start)] = Set()  // A text that a loop adds to may be one of its own phrases.
      found = @after_run(key, start, next)
      @known[(key, start)] = found
    }

    states.add_all(@known[(key, start)])
  }

  states
}

fn Reader.after_run(edit self, key: u64, start: S, next: fn(S, Role, Sense) -> S) -> Set<S> {
  var states = Set.of([start])
  (words, roles) = (@sentences.runs[key].words, @roles[key])
  for position, word in words {
    role = roles[position]

    // A phrase that may have a file in it is never read as if it had none.
    is_file = word.sense.is_path()
    forms = word.forms.filter(form => not is_file or @sentences.runs[form].has_file)
    may_be_one_word = not is_file or forms.is_empty() or role is not :other
    var later = Set<S>()
    for state in states {
      before = next(state, :other, word.mark)
      later.add_all(@after_any(forms, before, next))
      if may_be_one_word { later.add(next(before, role, word.sense)) }
    }

    states = later
  }

  states
}
