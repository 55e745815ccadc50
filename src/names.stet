// Spells messages and paths so that equal texts are the same name when the script runs. A value
// that isn't known is one piece here, and is spelled like its own last name. Which folders it may
// have is left to matching.
part of spelling

// Keeps the names that have been spelled, each with the condition that was given.
pub type Namer { known: Map<(Term, Condition), Spellings> = Map() }

pub fn Namer.new() -> Namer { Namer {} }

// Leaves out the spellings that the condition rules out.
pub fn Namer.spell(edit self, edit terms: Terms, value: Term, given: Condition = yes) -> Spellings {
  var speller = NameSpeller { condition: given, known: replace(edit @known, Map()) }
  found = speller.spell(edit terms, value) catch e {
    @known = take speller.known  // The next change gets more effort, and mustn't spend it on these.
    fail e
  }

  @known = take speller.known
  found
}

// One of these lasts for just one value, so its condition can't apply to the next.
type NameSpeller { condition: Condition, known: Map<(Term, Condition), Spellings> }

NameSpeller is Speller {
  fn given(self) -> Condition { @condition }

  fn spell(edit self, edit terms: Terms, value: Term) -> Spellings {
    max_depth 500

    if @known.get((value, @condition)) is some(found) { return found }
    if @known.get((value, yes)) is some(all) {
      return all.filter((_, own) => terms.logic.both(own, @condition) != no)
    }

    spelled = @work_out_name(edit terms, value)
    found = @or_unknown(edit terms, value, spelled)
    @known[(value, @condition)] = found
    found
  }

  fn unknown(self, edit _terms: Terms, value: Term) -> Spellings { just(name_for(value)) }

  fn qualified(self, edit terms: Terms, field: Term, part: Part) -> Term? {
    :attribute(name) = part else return field
    terms.make(:computed, :python(".{name}"), [field])
  }
}

// The values that aren't known in a spelling.
pub fn values_in(terms: Terms, text: Str) -> List<Term> {
  text.split('\0')
    .filter_map(piece => {
      (number, some(_)) = piece.cut('\x01') else return none
      Size.of(try number.to_int())
    })
    .filter(value => value < terms.count())  // A script's own text may look like one.
}

// A piece that the path's spelling doesn't show, since it's in a value that isn't known.
fn unknown_piece(edit terms: Terms, piece: Piece, path: Str) -> Text {
  name_for(terms.make(:computed, :piece(piece, path), values_in(terms, path)))
}

pub fn piece_of(edit terms: Terms, path: Str, piece: Piece) -> Text {
  whole = path.trim_suffix("/")
  name = whole.cut_last('/').1 else whole
  folder = whole.trim_suffix(name)
  is_named = name is not "" | "." | ".." | "~"
  lone = copy values_in(terms, name).first_where(value => name == name_for(value))
  match piece {
    :name if not is_named => unknown_piece(edit terms, :name, path)
    :name if lone is some(value) and terms.form(value) is :made(_, :piece(:parent, _), _) =>
      unknown_piece(edit terms, :name, name)
    :name => name
    :stem | :suffix => unknown_piece(edit terms, piece, name)
    :without_suffix => folder + unknown_piece(edit terms, :stem, name)
    :parent if not is_named => "{path}/.."
    :parent if folder.is_empty() and values_in(terms, name).is_empty() => "."
    // What's left over from a loop may bring another photo's folders with it.
    :parent if folder.is_empty() or (lone is some(value) and is_particular(edit terms, value)) =>
      folder + unknown_piece(edit terms, :parent, name)
    :parent => if folder == "/" { folder } else { folder.trim_suffix("/") }
  }
}

// The name, and those that a loop may have tried on its way to it.
pub fn with_names_tried(edit terms: Terms, name: Str) -> List<Text> {
  var tried = Set.of([Text(name)]), namer = Namer(), next = 0
  while next < tried.size {
    for value in values_in(terms, tried.key_at(next)) {
      left = terms.as_leftover(value) else continue
      for path in [left.first, left.last].flat_map(each => namer.spell(edit terms, each).keys()) {
        tried.add(piece_of(edit terms, path, :name))
      }
    }

    next += 1
  }

  tried.into_list()
}

fn is_particular(edit terms: Terms, value: Term) -> Bool {
  inner = terms.within([value], form => form is not :turn(_, _) | :made(:sealed, _, _))
  inner.any(term => terms.form(term) is :made(:particular, _, _))
}

fn NameSpeller.work_out_name(edit self, edit terms: Terms, value: Term) -> Spellings? {
  match copy terms.form(value) {
    :text(text) => just(wording.without_colors(text).replace("\\", "/"))
    :row(parts) => {
      gap = terms.add(:text(" "))
      pieces = parts.flat_map(part => {
        spaced: List<Term> = if terms.form(part) is :spread(_) { [part] } else { [gap, part, gap] }
        spaced
      })

      @joined(edit terms, pieces, "")
    }
    :made(:computed | :spelled, operation, inputs) =>
      @operation(edit terms, value, operation, inputs) else @result(edit terms, operation, inputs)
    :made(_, _, _) => none
    :turn(listing, _) => @listed(edit terms, value, listing)
    else => @work_out(edit terms, value)
  }
}

// Returns none unless the file is from a listing of just one folder.
fn NameSpeller.listed(edit self, edit terms: Terms, file: Term, listing: Term) -> Spellings? {
  pattern: List<Term> = match copy terms.form(listing) {
    :made(_, :python(".iterdir" | "os.scandir"), [folder, ..]) => [folder, terms.add(:text("*"))]
    :made(_, :python(".glob"), [folder, names, ..]) => [folder, names]
    :made(_, :python("glob.glob" | "glob.iglob"), [paths, ..]) => [paths]
    else => return none
  }

  var all = Spellings()
  for text, condition in @joined(edit terms, pattern, "/") {
    folder = text.trim_suffix(text.cut_last('/').1 else text)
    if text.contains("**") or folder.bytes.any(byte => byte is '*' | '?' | '[') { return none }
    @include(edit all, edit terms, folder + name_for(file), condition)
  }

  all
}

// Returns none unless there are other ways to get the same text.
fn NameSpeller.operation(
  edit self,
  edit terms: Terms,
  value: Term,
  operation: Operation,
  inputs: [Term],
) -> Spellings? {
  if known_item(edit terms, value) is some(item) { return @spell(edit terms, item) }
  match operation {
    :python(call) => @call(edit terms, value, call, inputs)
    :without_suffix => @piece(edit terms, inputs[0], :without_suffix)
    :instance => @spell(edit terms, terms.row(inputs))
    else => if is_color(terms, inputs) { just("") } else { none }
  }
}

fn is_color(terms: Terms, inputs: [Term]) -> Bool {
  inputs is [owner]
    and terms.form(owner) is :made(_, :python(module), [])
    and module.starts_with("colorama.")
}

fn NameSpeller.call(
  edit self,
  edit terms: Terms,
  value: Term,
  call: Str,
  inputs: [Term],
) -> Spellings? {
  match (call, inputs) {
    (".name" | "os.path.basename", [path]) => @piece(edit terms, path, :name)
    (".parent" | "os.path.dirname", [path]) => @piece(edit terms, path, :parent)
    (".stem", [path]) => @piece(edit terms, path, :stem)
    (".suffix", [path]) => @piece(edit terms, path, :suffix)
    ("[]", [list, index]) => match (copy terms.form(list), try terms.number(index)) {
      (:made(_, :python("os.path.split"), [path]), 0) => @piece(edit terms, path, :parent)
      (:made(_, :python("os.path.split"), [path]), 1 | -1)
        | (:made(_, :python(".parts"), [path]), -1) => @piece(edit terms, path, :name)
      (:made(_, :python(".split" | ".rsplit"), [path, gap, ..]), -1)
        if @spell(edit terms, gap).has("/") => @piece(edit terms, path, :name)
      (:made(_, :python("os.path.splitext"), [path]), 0) =>
        @piece(edit terms, path, :without_suffix)
      (:made(_, :python("os.path.splitext"), [path]), 1 | -1) => @piece(edit terms, path, :suffix)
      else => none
    }
    (".with_name", [path, name, ..]) =>
      @joined(edit terms, [terms.make(:computed, :python(".parent"), [path]), name], "/")
    (".with_stem", [path, stem, ..]) => {
      name = terms.make(:spelled, :python("+"), [
        stem,
        terms.make(:computed, :python(".suffix"), [path]),
      ])
      @call(edit terms, value, ".with_name", [path, name])
    }
    (".with_suffix", [path, suffix, ..]) =>
      @joined(edit terms, [terms.make(:computed, :without_suffix, [path]), suffix], "")
    (".relative_to" | "os.path.relpath", [path, base, ..]) => @relative(edit terms, path, base)
    ("os.path.relpath" | ".path" | "repr" | "builtins.repr", [path]) => @spell(edit terms, path)
    (".ljust" | ".rjust" | ".center", [text, _, ..])
      if inputs[2..].all(fill => terms.form(fill) is :text(own) and templates.is_filler(own)) =>
        @spell(edit terms, text)
    ("spec" | "builtins.format", [field, ..]) => @formatted(edit terms, field, inputs[1..])
    ("%", [template, given]) =>
      @template(edit terms, template, :percent, terms.exact_items(given) else [given])
    (".format", [template, ..]) => @template(edit terms, template, :braces, inputs[1..])
    (".linesep", _) => just("\n")
    (".curdir", _) => just(".")
    (".pardir", _) => just("..")
    _ if is_color(terms, inputs) => just("")
    else => @work_out(edit terms, value)
  }
}

// What's popped from a plan is compared as each of the plan's items, which may be a tuple, a
// dict or an object.
pub fn known_item(edit terms: Terms, value: Term) -> Term? {
  if terms.as_dated(value) is some(dated) { return known_item(edit terms, dated.value) }
  (holder, key) = match copy terms.form(value) {
    :made(_, :python("[]"), [list, index]) => (list, index)
    :made(_, :argument(position, _), [list]) => (list, terms.add(:whole(position)))
    :made(_, :python(name), [owner]) => (owner, terms.field_key(try name.strip_prefix(".")))
    else => return none
  }

  var arms = terms.arms(terms.as_dated(holder)?.value else holder)
  for edit arm in arms {
    if terms.field_of(arm.value, key) is some(field) {
      arm.value = field
      continue
    }

    items = try terms.exact_items(arm.value)
    if terms.number(key) is some(index) {
      arm.value = try items.get(index)
    } else {
      pairs = items.filter_map(item => terms.exact_items(item))
      arm.value = try (try pairs.last_where(pair => pair.first() == key)).get(1)
    }
  }

  terms.one_of(arms)
}

fn NameSpeller.result(
  edit self,
  edit terms: Terms,
  operation: Operation,
  inputs: [Term],
) -> Spellings {
  var all = Spellings()
  for text, condition in @joined(edit terms, inputs, "\x02") {
    result = terms.make(:computed, :applied(operation, text), values_in(terms, text))
    @include(edit all, edit terms, name_for(result), condition)
  }

  all
}

fn NameSpeller.piece(edit self, edit terms: Terms, path: Term, piece: Piece) -> Spellings {
  var all = Spellings()
  for text, condition in @spell(edit terms, path) {
    @include(edit all, edit terms, piece_of(edit terms, text, piece), condition)
  }

  all
}

// If it isn't known where the base is, no folders are left out.
fn NameSpeller.relative(edit self, edit terms: Terms, path: Term, base: Term) -> Spellings? {
  var all = Spellings()
  for whole, is_whole in @spell(edit terms, path) {
    for start, is_start in @spell(edit terms, base) {
      condition = terms.logic.both(is_whole, is_start)
      rest = whole.strip_prefix("{start.trim_suffix("/")}/")
      if rest is none and condition != no and is_particular(edit terms, base) { return none }
      @include(edit all, edit terms, (rest else whole).trim_prefix("/"), condition)
    }
  }

  all
}

// As in matching, a piece of the spec that isn't known is taken for a width.
fn NameSpeller.formatted(edit self, edit terms: Terms, field: Term, pieces: [Term]) -> Spellings {
  spec = pieces
    .map(piece => if terms.form(piece) is :text(text) { Text(text) } else { Text("9") })
    .join("")
  style = templates.restyling(spec) else return @spell(edit terms, field)
  inputs =
    [field, terms.add(:text(style))] + pieces.filter(piece => terms.form(piece) is not :text(_))
  @result(edit terms, :python(if style.has('%') { ".strftime" } else { "format" }), inputs)
}

fn NameSpeller.template(
  edit self,
  edit terms: Terms,
  template: Term,
  style: Style,
  given: [Term],
) -> Spellings? {
  var all = Spellings()
  arguments = given.count(each => terms.form(each) is not :named(_))
  for text, is_text in @spell(edit terms, template) {
    // The other fields may be in a piece that isn't known.
    fields =
      templates.split([:literal(text)], style).count(part => part is :position(_) | :keyword(_))
    if fields < arguments and not values_in(terms, text).is_empty() { return none }
    written = terms.add(:text(text))
    found =
      @filled(edit terms, written, style, given) else @joined(edit terms, [written] + given, " ")
    for filled, condition in found {
      @include(edit all, edit terms, filled, terms.logic.both(is_text, condition))
    }
  }

  all
}
