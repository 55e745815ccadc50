// Conditions that are built from yes-or-no questions, kept as a binary decision diagram. Two that
// mean the same are equal, and thirty unrelated questions don't make a billion cases.

pub type Condition = Size
pub type Question = Size  // the caller's own number for it

pub const no: Condition = 0
pub const yes: Condition = 1

pub fn known(truth: Bool) -> Condition {
  if truth { yes } else { no }
}

pub data TooTangled {}

data Fork { question: Question, if_true: Condition, if_false: Condition }

const first_leading_rank = 1 << 56  // above any position in a list

pub type Logic {
  pub effort_left: Int,
  forks: Set<Fork> = Set(),  // a condition is a position here, plus two
  chosen: Map<(Condition, Condition, Condition), Condition> = Map(),
  told: Map<(Condition, Condition), Condition> = Map(),
  order: List<Question> = [],  // a diagram asks the last of these first, after any leading ones
  ranks: Map<Question, Int> = Map(),
  neighbor: Question? = none,  // the newest question that's been asked again since one was added
}

pub fn Logic.new(effort: Int) -> Logic { Logic { effort_left: effort } }

pub fn Logic.spend(edit self, effort: Int) {
  @effort_left -= effort
  if @effort_left < 0 { fail TooTangled {} }
}

// A question that picks among many others has to lead them all, or its diagram would be huge.
pub fn Logic.ask(edit self, question: Question, is_leading: Bool = false) -> Condition {
  if @ranks.get(question) is some(rank) {
    if rank < first_leading_rank { @neighbor = max(question, @neighbor else question) }
  } else if is_leading {
    @ranks[question] = first_leading_rank + @ranks.size
  }

  @fork(question, yes, no)
}

// A diagram stays small if questions that are used together are near each other in the order. So
// one only gets its place when it first meets another.
fn Logic.place(edit self, question: Question) {
  if @ranks.has(question) { return }
  rank = if @neighbor.take() is some(neighbor) { @ranks[neighbor] + 1 } else { @order.size }
  @order.insert(rank, question)
  for later in rank..@order.size { @ranks[@order[later]] = later }
  @spend((@order.size - rank) / 16)
}

fn Logic.fork(edit self, question: Question, if_true: Condition, if_false: Condition) -> Condition {
  if if_true == if_false { return if_true }
  fork = Fork { question, if_true, if_false }
  @forks.add(fork)
  (@forks.position(fork) else panic("it was just added")) + 2
}

fn Logic.fork_of(self, condition: Condition) -> Fork? {
  if condition <= yes { none } else { @forks.key_at(condition - 2) }
}

fn Logic.first_question(edit self, conditions: [Condition]) -> Question {
  var first: Question? = none
  for condition in conditions {
    question = (@fork_of(condition) else continue).question
    other = first else question
    if other != question {
      for each in [other, question] { @place(each) }
    }

    if other == question or @ranks[other] < @ranks[question] { first = question }
  }

  first else panic("they aren't all yes or no")
}

// What's left of the condition for each answer. It mustn't have a question that leads this one.
fn Logic.answered(self, condition: Condition, question: Question) -> (Condition, Condition) {
  if @fork_of(condition) is some(fork) and fork.question == question {
    (fork.if_true, fork.if_false)
  } else {
    (condition, condition)
  }
}

pub fn Logic.choose(edit self, test: Condition, then: Condition, other: Condition) -> Condition {
  max_depth 4096

  if test == yes or then == other { return then }
  if test == no { return other }
  if then == yes and other == no { return test }
  if @chosen.get((test, then, other)) is some(found) { return found }
  @spend(1)
  question = @first_question([test, then, other])
  tests = @answered(test, question)
  thens = @answered(then, question)
  others = @answered(other, question)
  if_true = @choose(tests.0, thens.0, others.0)
  chosen = @fork(question, if_true, @choose(tests.1, thens.1, others.1))
  @chosen[(test, then, other)] = chosen
  chosen
}

pub fn Logic.both(edit self, a: Condition, b: Condition) -> Condition { @choose(a, b, no) }
pub fn Logic.either(edit self, a: Condition, b: Condition) -> Condition { @choose(a, yes, b) }
pub fn Logic.but_not(edit self, a: Condition, b: Condition) -> Condition { @choose(b, no, a) }
pub fn Logic.negated(edit self, a: Condition) -> Condition { @choose(a, no, yes) }

pub fn Logic.questions_in(edit self, condition: Condition) -> Set<Question> {
  var reached = Set.of([condition]), questions = Set<Question>(), next = 0
  while next < reached.size {
    if @fork_of(reached.key_at(next)) is some(fork) {
      questions.add(fork.question)
      reached.extend([fork.if_true, fork.if_false])
    }

    next += 1
  }

  @spend(reached.size / 4)
  questions
}

// When the condition holds for some answers to these questions.
pub fn Logic.for_some(edit self, questions: Set<Question>, condition: Condition) -> Condition {
  var done = Map<Condition, Condition>()
  if questions.is_empty() { condition } else { @forget(questions, condition, edit done) }
}

fn Logic.forget(
  edit self,
  questions: Set<Question>,
  condition: Condition,
  edit done: Map<Condition, Condition>,
) -> Condition {
  max_depth 4096

  fork = @fork_of(condition) else return condition
  if done.get(condition) is some(found) { return found }
  @spend(1)
  if_true = @forget(questions, fork.if_true, edit done)
  if_false = @forget(questions, fork.if_false, edit done)
  rest = if questions.has(fork.question) {
    @either(if_true, if_false)
  } else {
    @fork(fork.question, if_true, if_false)
  }

  done[condition] = rest
  rest
}

// For two conditions that can't both hold, returns one that holds with the first and not with the
// second. It leaves out each question that it can do without, such as those that led up to both.
pub fn Logic.tell_apart(edit self, first: Condition, second: Condition) -> Condition {
  max_depth 4096

  if first == no { return no }
  if second == no or first == yes { return yes }
  if @told.get((first, second)) is some(found) { return found }
  @spend(1)
  question = @first_question([first, second])
  (firsts, seconds) = (@answered(first, question), @answered(second, question))
  (wide_first, wide_second) = (@either(firsts.0, firsts.1), @either(seconds.0, seconds.1))
  if @both(wide_first, wide_second) == no { return @tell_apart(wide_first, wide_second) }
  if_true = @tell_apart(firsts.0, seconds.0)
  told = @fork(question, if_true, @tell_apart(firsts.1, seconds.1))
  @told[(first, second)] = told
  told
}
