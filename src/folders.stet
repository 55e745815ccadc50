// A move's message also covers making the folder that the file goes into, or one above that. Here a
// rename, a copy and a link are all moves.
part of coverage

// Where one of its matching messages says that a move's file goes.
data Arrival {
  move: Int,  // its position among the real run's changes
  message: Int,
  folders: List<FilePath>,
  is_choice: Bool,  // whether the file may go to just one of them
}

fn Arrival.may_be_in(self, paths: [FilePath]) -> Bool {
  @folders.any(folder => paths.any(path => path.holds(folder)))
}

fn Arrival.is_in(self, paths: [FilePath]) -> Bool {
  @folders.all(folder => paths.any(path => path.holds(folder)))
}

fn arrivals_of(changes: [Change], matches: [List<Match>]) -> List<Arrival> {
  var arrivals = List<Arrival>()
  for move, change in changes {
    if change.action is not :rename | :duplicate | :link { continue }
    (files, is_choice) = (change.affected(), change.files[1].is_choice)
    for found in matches[move] {
      folders = found.shown[1].map(destination => files.folder_for(destination))
      arrivals.push(Arrival { move, message: found.message, folders, is_choice })
    }
  }

  arrivals
}

// For each of the paths that holds any of the arrivals' folders, the first of those.
fn held_by(paths: [FilePath], arrivals: [Arrival]) -> List<Cover> {
  paths.filter_map(path => {
    arrival = try arrivals.first_where(each => each.folders.any(folder => path.holds(folder)))
    folder = try arrival.folders.first_where(each => path.holds(each))
    Cover { message: arrival.message, folder }
  })
}

// Takes another look at each new folder whose own messages aren't enough.
fn Judge.cover_folders(edit self, edit found: Findings, matches: [List<Match>], preview: Survey) {
  lacking = List.filled_by(matches.size, index => Int(index)).filter(index => {
    change = found.real.changes[index]
    change.action is :make_folder and (matches[index].is_empty() or change.skipped is not none)
  })

  if lacking.is_empty() { return }
  all = arrivals_of(found.real.changes, matches)
  by_message = all.group_by(arrival => arrival.message)
  for index in lacking {
    covering = @covering(index, found, matches, all, by_message)
    edit folder = found.real.changes[index]
    (folder.covers, folder.skipped) = match covering {
      :not_at_all => continue
      :always(covers) => (covers, none)
      :sometimes(covers, messages) => (covers, first_printing(preview, messages))
    }

    folder.is_astray = false
  }
}

// What the moves' messages do for a new folder, together with its own.
type Covering =
  | not_at_all  // so it stays as its own messages left it
  | always(List<Cover>)
  | sometimes(List<Cover>, messages: List<Int>)  // it can be made without any of these

fn Judge.covering(
  edit self,
  index: Int,
  found: Findings,
  matches: [List<Match>],
  all: [Arrival],
  by_message: Map<Int, List<Arrival>>,
) -> Covering {
  folder = found.real.changes[index]
  messages = found.preview.messages
  files = folder.affected()
  [paths] = files.each else return :not_at_all

  // Paths that are spelled alike may differ, once the working folder has changed.
  arrivals = all.filter(arrival => {
    arrival.may_be_in(paths)
      and (found.real.changes[arrival.move].working_folder == folder.working_folder
        or arrival.is_in(paths))
  })

  if arrivals.is_empty() { return :not_at_all }
  covers = announcing_covers(folder, paths, arrivals, messages) else return :not_at_all
  own = findings.fitting_messages(:make_folder, files, messages)
  moves = Set.of(arrivals.map(arrival => arrival.move))
    .map(at => MatchedMove { position: at, change: found.real.changes[at], matches: matches[at] })
  @renew_effort()
  is_always = @is_always_covered(index, Demand.of(folder), paths, own, moves, by_message) catch _ {
    false
  }

  if is_always { return :always(covers) }

  // Nothing less makes up for messages of its own that show another folder.
  if folder.is_astray { return :not_at_all }

  // A message that may show another folder instead matches only if the trace has settled it.
  sure = arrivals.filter(arrival => not arrival.is_choice or arrival.is_in(paths))
  sure_covers = announcing_covers(folder, paths, sure, messages) else return :not_at_all
  :sometimes(sure_covers, own.map(each => each.message) + sure.map(arrival => arrival.message))
}

// Returns none unless each of the folder's paths then has a matching message.
fn announcing_covers(
  folder: Change,
  paths: [FilePath],
  arrivals: [Arrival],
  messages: [Message],
) -> List<Cover>? {
  covered = Change { ..folder, covers: held_by(paths, arrivals), is_astray: false }
  if findings.is_announced(covered, messages) { covered.covers } else { none }
}

data MatchedMove { position: Int, change: read Change, matches: [Match] }

fn Judge.is_always_covered(
  edit self,
  folder: Int,
  demand: Demand,
  paths: [FilePath],
  own: [Match],
  moves: [MatchedMove],
  by_message: Map<Int, List<Arrival>>,
) -> Bool {
  events = copy @real.get(:change(folder)) else return false
  events.all(making => {
    var by_moves = Showing { paths: [copy paths], condition: no }
    for move in moves {
      is_covered = @when_covered(making, move, @when_any_is_made(move.matches, by_message))
      by_moves.condition = @terms.logic.either(by_moves.condition, is_covered)
      if by_moves.condition == yes { break }
    }

    by_moves.is_exact = by_moves.condition
    @are_enough(making, @showings(making, demand, own) + [by_moves])
  })
}

// When the real run makes some move that one of these messages matches.
fn Judge.when_any_is_made(
  edit self,
  matches: [Match],
  by_message: Map<Int, List<Arrival>>,
) -> Condition {
  var any = no
  for found in matches {
    for arrival in by_message[found.message] {
      @terms.logic.spend(1)
      for moving in @real.get(:change(arrival.move)) else continue {
        any = @terms.logic.either(any, moving.condition)
      }
    }
  }

  any
}

// When the preview shows the move, and its file goes into the folder that's made. The real run
// needn't then get as far as moving it, but mustn't make another move in its place.
fn Judge.when_covered(
  edit self,
  making: Event,
  move: MatchedMove,
  is_any_made: Condition,
) -> Condition {
  may_be_folder = catalog.takes_folder(move.change.call)
  var any = no
  for moving in copy @real.get(:change(move.position)) else [] {
    if moving.working_folder != making.working_folder { continue }
    holder = Holder { folder: making.values[0], turns: copy making.turns + copy moving.turns }
    is_inside = @when_inside(moving.values[1], holder, may_be_folder)
    if is_inside == no { continue }
    is_meant = @terms.logic.but_not(is_inside, @terms.logic.but_not(is_any_made, moving.condition))
    is_covered = @terms.logic.both(is_meant, @when_announced(moving, move))

    // If just the move goes through a list that's written out, any of its items will do.
    items = moving.turns.filter(turn => @is_selector(turn) and not making.turns.has(turn))
    any = @terms.logic.either(any, @terms.logic.for_some(Set.of(items), is_covered))
  }

  any
}

fn Judge.when_announced(edit self, moving: Event, move: MatchedMove) -> Condition {
  var is_shown = yes
  for need in @needs(moving, @showings(moving, Demand.of(move.change), move.matches)) {
    is_shown = @terms.logic.both(is_shown, @terms.logic.choose(need.is_needed, need.is_met, yes))
  }

  if move.change.skipped is none {
    @terms.logic.either(is_shown, moving.condition)
  } else {
    is_shown
  }
}

// A new folder, and the turns of the loops around it and the move.
data Holder { folder: Term, turns: List<Term> }

// A loop that looks for a free name leaves a path that isn't known, though its folder may be.
fn Judge.when_inside(
  edit self,
  given: Term,
  holder: Holder,
  may_be_folder: Bool = false,
) -> Condition {
  max_depth 500

  var path = given, all_stay = yes
  var is_inside = @speller.when_inside(edit @terms, path, holder.folder, may_be_folder)
  for part in @terms.within([given], leads_to_files) {
    if is_inside == yes { break }
    stays = @when_kept_inside(part, holder)
    if stays == no { continue }
    path = @put_inside(path, part, holder)
    all_stay = @terms.logic.both(all_stay, stays)
    is_inside_then = @speller.when_inside(edit @terms, path, holder.folder, may_be_folder)
    is_inside = @terms.logic.either(is_inside, @terms.logic.both(all_stay, is_inside_then))
  }

  is_inside
}

// When the value comes from a loop, and is inside the folder on every turn.
fn Judge.when_kept_inside(edit self, value: Term, holder: Holder) -> Condition {
  found = @terms.loop_value(value) else return no
  list = found.source else return no
  possible: List<Term> = match found.origin {
    :carried(first, next) => [first, @put_inside(next, value, holder)]
    :left(last, _) => [last]
  }

  // Every loop over a list names its turn alike, so another photo's folder would pass for this
  // one's.
  if @terms.draw(list, []).turns.any(turn => holder.turns.has(turn)) { return no }
  var stays = yes
  for path in possible {
    if stays != no { stays = @terms.logic.both(stays, @when_inside(path, holder)) }
  }

  stays
}

// The path, with some file inside the folder in place of that part.
fn Judge.put_inside(edit self, path: Term, part: Term, holder: Holder) -> Term {
  rest = @terms.make(:sealed, :below_folder, [part])
  @terms.replaced(path, part, @terms.make(:spelled, :python("/"), [holder.folder, rest]))
}
