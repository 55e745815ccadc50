// Whether a matching message shows the very destination that the real run gives the file. Matching
// knows a name only by what it's made from, and so can't tell one photo's from another's, a count
// from the next, or a free name from the one that was taken.
part spelled_moves
part in_step

import ./catalog
import ./findings { Change }
import ./logic { Condition, no, yes }
import ./spelling { Namer }
import ./terms { Form, LoopValue, Term, Terms }
import ./trace/trace { Event }

// What matching has found out about a change's destination.
pub type Destination {
  may_be_bare: Bool,    // whether its last name may be enough, as for a rename in one folder
  may_be_folder: Bool,  // in which the file keeps its name
  is_folder: Bool,
  is_renamed: Bool,
  needs_name: Bool = false,  // whether its name has to be shown, even if the file keeps its own
}

// A new folder, and a file that's written, are destinations that have no source.
pub fn Destination.of(change: Change) -> Destination? {
  if change.files.is_empty() or change.action is :delete | :restamp { return none }
  files = change.affected()
  Destination {
    is_renamed: files.has_new_name(),
    may_be_bare: files.may_leave_out_folder(),
    may_be_folder: catalog.takes_folder(change.call),
    is_folder: change.is_into_folder,
  }
}

// When the message would show it, if it were printed.
pub fn Destination.when_shown_by(
  self,
  edit namer: Namer,
  edit known: Terms,
  message: Event,
  change: Event,
) -> Condition {
  passages = passages_in(edit known, message.text else panic("it's a message"), change.turns)
  has_moved = change.working_folder is not none
  (moves, spelled) = @read(edit namer, edit known, passages, change.values, has_moved)
  var shown = spelled.filter(each => moves[each.move].is_shown_by(edit known, each.text))

  // If both pick among the same folders, they're taken to pick alike.
  if shown.size < spelled.size
      and moves.all(move => spelled.any(each => move.is_shown_by(edit known, each.text))) {
    shown = spelled.filter(each => moves.any(move => {
      (@is_folder or move.new.last() == moves[each.move].new.last())
        and move.is_shown_by(edit known, each.text)
    }))
  }

  var any = no
  for each in shown { any = known.logic.either(any, each.condition) }
  for (passage, is_there) in passages {
    if known.logic.but_not(is_there, any) == no { continue }
    is_in_step = @when_in_step(edit namer, edit known, passage, change)

    // The name and the path have to be in step even where the search is skipped.
    if known.logic.but_not(known.logic.both(is_there, any), is_in_step) != no { continue }
    any = known.logic.either(any, known.logic.both(is_there, is_in_step))
  }

  // A list that's printed whole shows each of its items.
  items = known.logic.questions_in(any).filter(asked => {
    known.form(asked) is :selector(_, _, _)
      and not change.turns.has(asked)
      and not message.turns.has(asked)
  })

  known.logic.for_some(items, any)
}

// Returns each move that the change may be, and each way that the message may then read.
fn Destination.read(
  self,
  edit namer: Namer,
  edit known: Terms,
  passages: [(Term, Condition)],
  files: [Term],
  has_moved: Bool,
) -> (List<SpelledMove>, List<SpelledMessage>) {
  destination = files.last() else panic("it has a destination")
  source = if files is [first, _] { first } else { known.add(:text("")) }
  own = known.within([source], _ => true)
  var moves = List<SpelledMove>(), spelled = List<SpelledMessage>()

  // One move at a time, or the message's other choices could give it too many spellings.
  olds = namer.spell(edit known, source)
  for new, is_new in namer.spell(edit known, destination) {
    if known.is_counted_in_set(spelling.values_in(known, new)) { continue }
    for old, is_old in olds {
      given = known.logic.both(is_new, is_old)
      if given == no { continue }
      moves.push(@move(edit known, old, new, own, has_moved))
      for (passage, is_there) in passages {
        when = known.logic.both(is_there, given)
        for text, is_text in namer.spell(edit known, passage, given) {
          condition = known.logic.both(when, is_text)
          spelled.push(SpelledMessage { text, move: moves.size - 1, condition })
        }
      }
    }
  }

  (moves, spelled)
}

// One way that a message may read, beside one of the moves that the change may be.
data SpelledMessage { text: Text, move: Int, condition: Condition }

// The message, and an item for each list in it whose items aren't all known, with when each is
// there.
fn passages_in(edit known: Terms, text: Term, turns: [Term]) -> List<(Term, Condition)> {
  var passages: List<(Term, Condition)> = [(text, yes)], next = 0
  while passages.get(next) is some((passage, is_there)) {
    next += 1
    for part, is_part in known.when_within(passage, form => {
      form is :made(:spelled, _, _) | :row(_) | :spread(_) | :choice(_) | :subset(_, _, _)
    }) {
      inner = match known.form(part) {
        // Inside a loop over the same list, it isn't known what's made of its items.
        :gathered(all)
          if all.turns is [turn]
            and known.form(turn) is :turn(list, _)
            and known.form(list) is :gathered(_) => all.source
        :gathered(all) => all.added
        :made(_, :python(".join"), [_, list]) if known.exact_items(list) is none => list
        :subset(list, _, _) if known.exact_items(list) is not none => list
        else => turns.first_where(turn => known.form(turn) is :turn(list, _) and list == part)
          else continue
      }

      known.logic.spend(1)
      passages.push((inner, known.logic.both(is_there, is_part)))
    }
  }

  passages
}
