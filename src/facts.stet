// Whether one condition follows from another, given what's known of how questions are related.
part of terms

pub fn Terms.implies(edit self, given: Condition, wanted: Condition) -> Bool {
  max_depth 500

  doubt = @logic.but_not(given, wanted)
  if doubt == no { return true }
  if @ruled_out.get(doubt) is some(known) { return known }
  var left = doubt, questions = @logic.questions_in(doubt), next = 0
  var related = Map<List<Term>, List<Term>>()
  while next < questions.size and left != no {
    question = questions.key_at(next)
    next += 1
    var impossible = @impossible_alone(question)
    if @topic(question) is some(topic) {
      edit others = related.get_or_insert(topic, [])
      for other in others {
        for (a, b) in [(question, other), (other, question)] {
          together = @impossible_together(a, b)
          impossible = @logic.either(impossible, together)
        }
      }

      others.push(question)
    }

    left = @logic.but_not(left, impossible)
    questions.add_all(@logic.questions_in(impossible))
  }

  @ruled_out[doubt] = left == no
  left == no
}

// A list with an item isn't empty, and what holds on this turn holds on some turn.
fn Terms.impossible_alone(edit self, question: Term) -> Condition {
  (cause, effect) = match copy @form(question) {
    :search(search) if search.before is none => (search.condition, @logic.ask(question))
    :subset(_, _, _) => (@draw(question, []).condition, @logic.ask(question))
    :made(_, :comes, [turn]) if @form(turn) is :turn(listing, _) =>
      (@logic.ask(question), @truth(listing))
    else => return no
  }

  @logic.but_not(cause, effect)
}

// Two questions may be related if they search the same turns, or ask which constant a value is.
fn Terms.topic(self, question: Term) -> List<Term>? {
  match @form(question) {
    :search(search) => search.turns
    :made(_, :test(:equal), [value, constant]) if @is_constant(constant) => some([value])
    else => none
  }
}

fn Terms.impossible_together(edit self, first: Term, second: Term) -> Condition {
  (one, other) = (@logic.ask(first), @logic.ask(second))
  match (copy @form(first), copy @form(second)) {
    (:search(narrow), :search(wide))
      if (wide.before is none or wide.before == narrow.before)
        and @implies(narrow.condition, wide.condition) => @logic.but_not(one, other)
    (:made(_, _, [_, a]), :made(_, _, [_, b])) if @test(:equal, a, b) == no =>
      @logic.both(one, other)
    else => no
  }
}
