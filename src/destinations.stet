// Whether a matching message shows the very destination that the real run gives the file. Matching
// knows a name only by what it's made from, and so can't tell one photo's from another's, a count
// from the next, or a free name from the one that was taken.
part in_step

import ./catalog
import ./findings { Change }
import ./logic { Condition, no, yes }
import ./spelling { Speller }
import ./terms { Form, LoopValue, Term, Terms }
import ./trace/trace { Event }

// What matching has found out about a change's destination.
pub type Destination {
  may_be_bare: Bool,    // whether its last name may be enough, as for a rename in one folder
  may_be_folder: Bool,  // in which the file keeps its name
  is_folder: Bool,
  is_renamed: Bool,
  needs_name: Bool = false,  // whether its name has to be shown, even if the file keeps its own
}

// A new folder, and a file that's written, are destinations that have no source.
pub fn Destination.of(change: Change) -> Destination? {
  if change.files.is_empty() or change.action is :delete | :restamp { return none }
  files = change.affected()
  Destination {
    is_renamed: files.has_new_name(),
    may_be_bare: files.may_leave_out_folder(),
    may_be_folder: catalog.takes_folder(change.call.trim_suffix("()")),
    is_folder: change.is_into_folder,
  }
}

// When the message would show it, if it were printed.
pub fn Destination.when_shown(
  self,
  edit speller: Speller,
  edit known: Terms,
  message: Event,
  change: Event,
) -> Condition {
  passages = passages_in(edit known, message.text else panic("it's a message"), change.turns)
  has_moved = change.working_folder is not none
  (moves, readings) = @read(edit speller, edit known, passages, change.values, has_moved)
  var shown = readings.filter(each => moves[each.move].is_shown_by(edit known, each.text))

  // If both pick among the same folders, they're taken to pick alike.
  if shown.size < readings.size
      and moves.all(move => readings.any(each => move.is_shown_by(edit known, each.text))) {
    shown = readings.filter(each => moves.any(move => {
      (@is_folder or move.new.last() == moves[each.move].new.last())
        and move.is_shown_by(edit known, each.text)
    }))
  }

  var any = no
  for reading in shown { any = known.logic.either(any, reading.condition) }
  for (passage, is_there) in passages {
    if known.logic.but_not(is_there, any) == no { continue }
    is_in_step = @when_in_step(edit speller, edit known, passage, change)

    // The name and the path have to be in step even where the search is skipped.
    if known.logic.but_not(known.logic.both(is_there, any), is_in_step) != no { continue }
    any = known.logic.either(any, known.logic.both(is_there, is_in_step))
  }

  // A list that's printed whole shows each of its items.
  items = known.logic.questions_in(any).filter(asked => {
    known.form(asked) is :selector(_, _, _)
      and not change.turns.has(asked)
      and not message.turns.has(asked)
  })

  known.logic.for_some(items, any)
}

// Returns each move that the change may be, and each way that the message may then read.
fn Destination.read(
  self,
  edit speller: Speller,
  edit known: Terms,
  passages: [(Term, Condition)],
  files: [Term],
  has_moved: Bool,
) -> (List<Move>, List<Reading>) {
  destination = files.last() else panic("it has a destination")
  source = if files is [first, _] { first } else { known.add(:text("")) }
  own = known.within([source], _ => true)
  var moves = List<Move>(), readings = List<Reading>()

  // One move at a time, or the message's other choices could give it too many spellings.
  olds = speller.spell_given(edit known, source, yes)
  for new, is_new in speller.spell_given(edit known, destination, yes) {
    if known.is_counted_in_set(spelling.values_in(known, new)) { continue }
    for old, is_old in olds {
      given = known.logic.both(is_new, is_old)
      if given == no { continue }
      moves.push(@move(edit known, old, new, own, has_moved))
      for (passage, is_there) in passages {
        when = known.logic.both(is_there, given)
        for text, is_text in speller.spell_given(edit known, passage, given) {
          condition = known.logic.both(when, is_text)
          readings.push(Reading { text, move: moves.size - 1, condition })
        }
      }
    }
  }

  (moves, readings)
}

// One way that a message may read, beside one of the moves that the change may be.
data Reading { text: Text, move: Int, condition: Condition }

// The message, and an item for each list in it whose items aren't all known, with when each is
// there.
fn passages_in(edit known: Terms, text: Term, turns: [Term]) -> List<(Term, Condition)> {
  var passages: List<(Term, Condition)> = [(text, yes)], next = 0
  while passages.get(next) is some((passage, is_there)) {
    next += 1
    for part, is_part in known.when_within(passage, form => {
      form is :made(:spelled, _, _) | :row(_) | :spread(_) | :choice(_) | :subset(_, _, _)
    }) {
      inner = match known.form(part) {
        // Inside a loop over the same list, it isn't known what's made of its items.
        :gathered(all)
          if all.turns is [turn]
            and known.form(turn) is :turn(list, _)
            and known.form(list) is :gathered(_) => all.source
        :gathered(all) => all.added
        :made(_, :python(".join"), [_, list]) if known.exact_items(list) is none => list
        :subset(list, _, _) if known.exact_items(list) is not none => list
        else => turns.first_where(turn => known.form(turn) is :turn(list, _) and list == part)
          else continue
      }

      known.logic.spend(1)
      passages.push((inner, known.logic.both(is_there, is_part)))
    }
  }

  passages
}

// A source and a destination as they're spelled, name by name. A relative path starts with a dot.
type Move {
  old: List<Text>,
  new: List<Text>,
  respellings: List<(Text, Text)>,  // these put their names together again from their pieces
  may_be_bare: Bool,
  may_be_folder: Bool,
  needs_name: Bool,
  has_moved: Bool,  // whether the working folder has
}

// `own` has all that the source is worked out from.
fn Destination.move(
  self,
  edit known: Terms,
  old: Str,
  new: Str,
  own: Set<Term>,
  has_moved: Bool,
) -> Move {
  var respellings = List<(Text, Text)>()
  for path in [old, new] {
    name = spelling.piece_of(edit known, tidied(path, respellings), :name)
    if respellings.any(((_, whole)) => whole == name) { continue }
    parent = spelling.piece_of(edit known, name, :parent)
    stem = spelling.piece_of(edit known, name, :stem)
    respellings.push((stem + spelling.piece_of(edit known, name, :suffix), name))
    if parent == "." { continue }
    folder_name = spelling.piece_of(edit known, parent, :name)
    respellings.append([("/{parent}", ""), ("{parent}/{name}", name), (folder_name, parent)])
  }

  // An edit to the source's whole path may change just its folders.
  if not @is_renamed
      and not new.has('/')
      and not old.ends_with(new)
      and is_settled_by(edit known, new, own) {
    folder = spelling.piece_of(edit known, new, :parent)
    respellings.push((new, "{folder}/{spelling.piece_of(edit known, old, :name)}"))
  }

  // A folder that's left out mustn't be another photo's.
  names = names_of(tidied(new, respellings))
  is_own = is_settled_by(edit known, names[..names.size - 1].join("/"), own)
  Move {
    old: names_of(tidied(old, respellings)),
    new: names,
    respellings,
    may_be_bare: @may_be_bare and (is_own or @is_folder or old.is_empty()),
    may_be_folder: @may_be_folder,
    needs_name: @needs_name,
    has_moved,
  }
}

// Whether the path depends on no other turn, count or leftover than these.
fn is_settled_by(edit known: Terms, path: Str, own: Set<Term>) -> Bool {
  inner = known.within(
    spelling.values_in(known, path),
    form => form is not :turn(_, _) | :made(:sealed | :particular, _, _),
  )
  inner.all(term => own.has(term) or known.form(term) is not :turn(_, _) | :made(:particular, _, _))
}

fn tidied(text: Str, respellings: [(Text, Text)]) -> Text {
  var plain = text.replace("→", " -> ").replace("…", "...")
  for (pieces, whole) in respellings { plain = plain.replace(pieces, whole) }
  var kept = List<Str>()
  for name in plain.split('/') {
    if name == ".."
        and kept.size > 1
        and kept.last() is some(last)
        and last != ".."
        and not last.has(' ') {
      _ = kept.pop()
    } else if kept.is_empty() or name is not "" | "." {
      kept.push(name)
    }
  }

  kept.join("/")
}

fn names_of(path: Str) -> List<Text> {
  var names = path.split('/').map(name => Text(name))
  if names[0] is not "" | "." { names.insert(0, ".") }
  names
}

fn is_in_name(byte: u8) -> Bool {
  byte.is_letter() or byte.is_digit() or byte is 0 | 1 | '_' | '~' | '+' | 128..=255
}

// Where the text first has this whole path. With `may_be_longer`, it may have more folders there.
fn find_path(text: Str, names: [Text], may_be_longer: Bool = false) -> (Int, Int)? {
  path = names.join("/")
  var from = 0
  while not path.is_empty() and text.bytes[from..].find_bytes(path) is some(offset) {
    (start, end) = (from + offset, from + offset + path.size)
    from = start + 1
    before = text.bytes[..start].last_where(byte => byte is not '.' | '-') else ' '
    if not is_in_name(before) and is_end_of_path(text[end..]) and (before != '/' or may_be_longer) {
      return (start, end)
    }
  }

  none
}

// Whether the text has a path with folders that ends with this name.
fn is_in_folder(text: Str, name: Str) -> Bool {
  text.split_text("/{name}").list()[1..].any(rest => is_end_of_path(rest))
}

fn is_end_of_path(rest: [u8]) -> Bool {
  not is_in_name(rest.first_where(byte => byte is not '.' | '-' | '/') else ' ')
}

// Whether the text has the end of the path, with at least that many names. A bare name doesn't
// count beside its namesake in another folder.
fn has_ending(text: Str, path: [Text], at_least: Int) -> Bool {
  for start in 0..=path.size - at_least {
    if start > 1 and start == path.size - 1 and is_in_folder(text, path[start]) { return false }
    if find_path(text, path[start..], may_be_longer: start <= 1) is not none { return true }
  }

  false
}

// What comes before the source in a message, and what follows it.
fn Move.around_source(self, text: Str) -> (Str, Str) {
  found =
    List.filled_by(@old.size, start => find_path(text, @old[start..])).filter_map(span => span)
  (start, end) = found.min_by(span => span.0) else return ("", text)
  (text[..start], text[end..])
}

fn Move.is_shown_by(self, edit known: Terms, message: Str) -> Bool {
  known.logic.spend((1 + message.size / 64) * @new.size)
  whole = tidied(message, @respellings)
  (before, after) = @around_source(whole)
  text = if @old == @new and not @needs_name { copy whole } else { "{before} {after}" }
  has_source = after.size < whole.size
  if has_source
      and after.replace("->", " to ").words().filter(word => word.bytes.any(is_in_name))
        is ["to" | "into" | "as", next, ..]
      and @is_altered_in(edit known, next) {
    return false
  }

  if has_ending(text, @new, at_least: if @may_be_bare or @new.size <= 2 { 1 } else { 2 }) {
    return true
  }

  if @may_be_folder and has_ending(text, @new + @old.last_items(1), at_least: 2) { return true }

  // A folder may be shown by itself, if the rest is shown too or is the source's own.
  if has_source and @is_elsewhere_in(after) { return false }
  for end in 1..@new.size {
    (folder, rest) = (@new[..end], @new[end..])
    is_kept = not @needs_name
      and @old.ends_with(rest)
      and not after.words().any(word => @is_altered_in(edit known, word))
    if (is_kept or find_path(text, rest) is not none)
        and (has_ending(text, folder, at_least: 1) or (end == 1 and @has_moved)) {
      return true
    }
  }

  false
}

// Whether the new name comes in some folder, after the last mention of the source.
fn Move.is_elsewhere_in(self, text: Str) -> Bool {
  var rest = text
  while @around_source(rest).1.size < rest.size { rest = @around_source(rest).1 }
  not @has_moved and is_in_folder(rest, @new[@new.size - 1])
}

// Whether the word ends with a name that's made from the new one, as a_1.jpg is from a.jpg. A
// sidecar such as a.jpg.xmp doesn't count.
fn Move.is_altered_in(self, edit known: Terms, word: Str) -> Bool {
  (name, other) = (@new[@new.size - 1], word.cut_last('/').1 else word)
  if find_path(other, [copy name]) is not none or other.contains("{name}.") { return false }
  stem = spelling.piece_of(edit known, name, :stem)
  suffix = spelling.piece_of(edit known, name, :suffix)
  is_own = (@old[1..] + @new[1..]).any(own => find_path(other, [copy own]) is not none)
  not is_own and spelling.with_names_tried(edit known, other).any(tried => {
    has_suffix = tried.contains(suffix) or (tried.has('.') and not tried.contains("{stem}."))
    tried.contains(name) or (tried.contains(stem) and has_suffix)
  })
}
