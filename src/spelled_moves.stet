// The rules by which one spelling of a message shows one spelling of a move.
part of destinations

// A source and a destination as they're spelled, name by name. A relative path starts with a dot.
type SpelledMove {
  old: List<Text>,
  new: List<Text>,
  respellings: List<Respelling>,
  may_be_bare: Bool,
  may_be_folder: Bool,
  needs_name: Bool,
  has_moved: Bool,  // whether the working folder has
}

// Some pieces of a path, and what they make together.
type Respelling = (Text, Text)

// `own` has all that the source is worked out from.
fn Destination.move(
  self,
  edit known: Terms,
  old: Str,
  new: Str,
  own: Set<Term>,
  has_moved: Bool,
) -> SpelledMove {
  var respellings = rejoinings(edit known, [old, new])

  // An edit to the source's whole path may change just its folders.
  if not @is_renamed and is_edit_of_source(edit known, old, new, own) {
    folder = spelling.piece_of(edit known, new, :parent)
    respellings.push((new, "{folder}/{spelling.piece_of(edit known, old, :name)}"))
  }

  // A folder that's left out mustn't be another photo's.
  names = names_of(tidied(new, respellings))
  is_own = is_settled_by(edit known, names[..names.size - 1].join("/"), own)
  SpelledMove {
    old: names_of(tidied(old, respellings)),
    new: names,
    respellings,
    may_be_bare: @may_be_bare and (is_own or @is_folder or old.is_empty()),
    may_be_folder: @may_be_folder,
    needs_name: @needs_name,
    has_moved,
  }
}

// A message may take a path apart and put it together again. A stem and its suffix make the name.
// A value that isn't known is spelled like its own name, so its folder adds nothing to that.
fn rejoinings(edit known: Terms, paths: [Str]) -> List<Respelling> {
  var found = List<Respelling>()
  for path in paths {
    name = spelling.piece_of(edit known, tidied(path, found), :name)
    if found.any(((_, whole)) => whole == name) { continue }
    parent = spelling.piece_of(edit known, name, :parent)
    stem = spelling.piece_of(edit known, name, :stem)
    found.push((stem + spelling.piece_of(edit known, name, :suffix), name))
    if parent == "." { continue }
    folder_name = spelling.piece_of(edit known, parent, :name)
    found.append([("/{parent}", ""), ("{parent}/{name}", name), (folder_name, parent)])
  }

  found
}

// Whether the new path is all one piece that comes from the old, as from `old.replace(a, b)`.
fn is_edit_of_source(edit known: Terms, old: Str, new: Str, own: Set<Term>) -> Bool {
  not new.has('/') and not old.ends_with(new) and is_settled_by(edit known, new, own)
}

// Whether the path depends on no other turn, count or leftover than these.
fn is_settled_by(edit known: Terms, path: Str, own: Set<Term>) -> Bool {
  inner = known.within(
    spelling.values_in(known, path),
    form => form is not :turn(_, _) | :made(:sealed | :particular, _, _),
  )
  inner.all(term => own.has(term) or known.form(term) is not :turn(_, _) | :made(:particular, _, _))
}

fn tidied(text: Str, respellings: [Respelling]) -> Text {
  var plain = text.replace("→", " -> ").replace("…", "...")
  for (pieces, whole) in respellings { plain = plain.replace(pieces, whole) }
  var kept = List<Str>()
  for name in plain.split('/') {
    if name == ".."
        and kept.size > 1
        and kept.last() is some(last)
        and last != ".."
        and not last.has(' ') {
      _ = kept.pop()
    } else if kept.is_empty() or name is not "" | "." {
      kept.push(name)
    }
  }

  kept.join("/")
}

fn names_of(path: Str) -> List<Text> {
  var names = path.split('/').map(name => Text(name))
  if names[0] is not "" | "." { names.insert(0, ".") }
  names
}

fn is_in_name(byte: u8) -> Bool {
  byte.is_letter() or byte.is_digit() or byte is 0 | 1 | '_' | '~' | '+' | 128..=255
}

// Where the text first has this whole path. With `may_be_longer`, it may have more folders there.
fn find_path(text: Str, names: [Text], may_be_longer: Bool = false) -> (Int, Int)? {
  path = names.join("/")
  var from = 0
  while not path.is_empty() and text.bytes[from..].find_bytes(path) is some(offset) {
    (start, end) = (from + offset, from + offset + path.size)
    from = start + 1
    before = text.bytes[..start].last_where(byte => byte is not '.' | '-') else ' '
    if not is_in_name(before) and is_end_of_path(text[end..]) and (before != '/' or may_be_longer) {
      return (start, end)
    }
  }

  none
}

// Whether the text has a path with folders that ends with this name.
fn is_in_folder(text: Str, name: Str) -> Bool {
  text.split_text("/{name}").list()[1..].any(rest => is_end_of_path(rest))
}

fn is_end_of_path(rest: [u8]) -> Bool {
  not is_in_name(rest.first_where(byte => byte is not '.' | '-' | '/') else ' ')
}

// Whether the text has the end of the path, with at least that many names. A bare name doesn't
// count beside its namesake in another folder.
fn has_ending(text: Str, path: [Text], at_least: Int) -> Bool {
  for start in 0..=path.size - at_least {
    if start > 1 and start == path.size - 1 and is_in_folder(text, path[start]) { return false }
    if find_path(text, path[start..], may_be_longer: start <= 1) is not none { return true }
  }

  false
}

// What comes before the source in a message, and what follows it.
fn SpelledMove.around_source(self, text: Str) -> (Str, Str) {
  found =
    List.filled_by(@old.size, start => find_path(text, @old[start..])).filter_map(span => span)
  (start, end) = found.min_by(span => span.0) else return ("", text)
  (text[..start], text[end..])
}

fn SpelledMove.is_shown_by(self, edit known: Terms, message: Str) -> Bool {
  known.logic.spend((1 + message.size / 64) * @new.size)
  whole = tidied(message, @respellings)
  (before, after) = @around_source(whole)
  has_source = after.size < whole.size

  // The source's own path doesn't count as the destination, unless the file stays where it is.
  text = if @old == @new and not @needs_name { copy whole } else { "{before} {after}" }
  if has_source and @points_to_altered_name(edit known, after) { return false }
  if @has_new_path(text) or @has_path_in_destination(text) { return true }

  // A word that spells the right folder doesn't count beside a path into another.
  if has_source and @is_elsewhere_in(after) { return false }
  @has_folder_by_itself(edit known, text, after)
}

// "a.jpg -> a_1.jpg" doesn't announce a move to lib/a.jpg, whatever else the message has.
fn SpelledMove.points_to_altered_name(self, edit known: Terms, after_source: Str) -> Bool {
  after_source.replace("->", " to ").words().filter(word => word.bytes.any(is_in_name))
      is ["to" | "into" | "as", next, ..]
    and @is_altered_in(edit known, next)
}

// Leading folders may be left out, but the last has to be there if the file changes folder.
fn SpelledMove.has_new_path(self, text: Str) -> Bool {
  has_ending(text, @new, at_least: if @may_be_bare or @new.size <= 2 { 1 } else { 2 })
}

// "lib/a.jpg" shows where `shutil.move("a.jpg", "lib")` puts the file.
fn SpelledMove.has_path_in_destination(self, text: Str) -> Bool {
  @may_be_folder and has_ending(text, @new + @old.last_items(1), at_least: 2)
}

// A folder may be shown by itself, if the rest is shown too or is the source's own. If the script
// has gone into it, matching has already seen that it's shown.
fn SpelledMove.has_folder_by_itself(self, edit known: Terms, text: Str, after_source: Str) -> Bool {
  for end in 1..@new.size {
    (folder, rest) = (@new[..end], @new[end..])
    is_kept = not @needs_name
      and @old.ends_with(rest)
      and not after_source.words().any(word => @is_altered_in(edit known, word))
    if (is_kept or find_path(text, rest) is not none)
        and (has_ending(text, folder, at_least: 1) or (end == 1 and @has_moved)) {
      return true
    }
  }

  false
}

// Whether the new name comes in some folder, after the last mention of the source.
fn SpelledMove.is_elsewhere_in(self, text: Str) -> Bool {
  var rest = text
  while @around_source(rest).1.size < rest.size { rest = @around_source(rest).1 }
  not @has_moved and is_in_folder(rest, @new[@new.size - 1])
}

// Whether the word ends with a name that's made from the new one, as a_1.jpg is from a.jpg. A
// sidecar such as a.jpg.xmp doesn't count.
fn SpelledMove.is_altered_in(self, edit known: Terms, word: Str) -> Bool {
  (name, other) = (@new[@new.size - 1], word.cut_last('/').1 else word)
  if find_path(other, [copy name]) is not none or other.contains("{name}.") { return false }
  stem = spelling.piece_of(edit known, name, :stem)
  suffix = spelling.piece_of(edit known, name, :suffix)
  is_own = (@old[1..] + @new[1..]).any(own => find_path(other, [copy own]) is not none)
  not is_own and spelling.with_names_tried(edit known, other).any(tried => {
    has_suffix = tried.contains(suffix) or (tried.has('.') and not tried.contains("{stem}."))
    tried.contains(name) or (tried.contains(stem) and has_suffix)
  })
}
