// Writes traced paths out, to tell when one is inside another. Matching can't settle that: it knows
// neither which photo a folder is named after, nor which way an `if` went, nor the order of a
// name's pieces. But it does know where each path starts from, so that's left out here.
part names

import ./catalog
import ./logic { Condition, no, yes }
import ./templates { Style }
import ./terms { Form, Operation, Piece, Term, Terms }
import ./wording

// When a path is spelled in each way. Just one of the conditions holds.
pub type Spellings = Map<Text, Condition>

// Every `if` can double them, so a piece that would make more is taken as a whole.
const max_spellings = 64

fn just(text: Str) -> Spellings { Map.of_pairs([(Text(text), yes)]) }

// A value that isn't known is spelled as any number of folders and then a name, with its term in
// both. No real path has a zero byte.
const any_folders = "\0*"

fn name_for(value: Term) -> Text { "\0{value}\x01" }

fn Speller.unknown(self, edit terms: Terms, value: Term) -> Spellings {
  name = name_for(value)
  just(
    if @is_for_names or is_one_name(edit terms, value) {
      name
    } else {
      "{any_folders}{name}/{name}"
    }
  )
}

// Whether it's a file's name, or is made from those without adding a slash.
fn is_one_name(edit terms: Terms, value: Term) -> Bool {
  pieces = terms.within([value], is_restyling)
  pieces.all(piece => match terms.form(piece) {
    :text(text) => not text.has('/') and not text.has('\\')
    :turn(listing, _) => terms.form(listing) is :made(_, :python("os.listdir"), _)
    :made(_, :python(".name" | ".stem" | ".suffix" | "os.path.basename"), _) => true
    form => is_restyling(form)
  })
}

fn is_restyling(form: Form) -> Bool {
  form is :made(_, :python(".lower" | ".upper" | ".replace"), _)
}

fn names_in(path: Str) -> List<Str> {
  var names = path.split('/').filter(name => name is not "" | ".")
  if path.starts_with("/") { names.insert(0, "/") }
  names
}

fn is_one_folder(name: Str) -> Bool { name != ".." and not name.contains(any_folders) }

fn parent(path: Str) -> Text {
  names = names_in(path)
  if names.last() is some(last) and is_one_folder(last) {
    if names.size == 1 { "." } else { names[..names.size - 1].join("/") }
  } else {
    "{path}/.."
  }
}

// Making a/../b makes a too.
fn has_detour(names: [Str]) -> Bool {
  for at in 1..names.size {
    if names[at] == ".." and is_one_folder(names[at - 1]) { return true }
  }

  false
}

fn is_inside(path: Str, folder: Str, may_be_folder: Bool) -> Bool {
  (inner, outer) = (names_in(path), names_in(folder))
  shared = inner.common_prefix(outer).size
  outer[shared..].all(name => name == "..")
    and not inner[shared..].has("..")
    and not has_detour(outer)
    and (may_be_folder or inner != outer)
}

pub type Speller {
  is_for_names: Bool = false,
  given: Condition = yes,
  known: Map<(Term, Condition), Spellings> = Map(),
}

pub fn Speller.new() -> Speller { Speller {} }

// When the path is surely below the folder, or with `may_be_folder`, is that or below it.
pub fn Speller.when_inside(
  edit self,
  edit terms: Terms,
  path: Term,
  folder: Term,
  may_be_folder: Bool,
) -> Condition {
  (paths, folders) = (@spell(edit terms, path), @spell(edit terms, folder))
  var any = no
  for inner, is_inner in paths {
    for outer, is_outer in folders {
      terms.logic.spend(1 + (inner.size + outer.size) / 32)
      if is_inside(inner, outer, may_be_folder) {
        any = terms.logic.either(any, terms.logic.both(is_inner, is_outer))
      }
    }
  }

  any
}

fn Speller.include(self, edit all: Spellings, edit terms: Terms, text: Str, condition: Condition) {
  terms.logic.spend(1 + text.size / 32)
  if terms.logic.both(condition, @given) != no {
    all[text] = terms.logic.either(all.get(text) else no, condition)
  }
}

fn Speller.spell(edit self, edit terms: Terms, path: Term) -> Spellings {
  max_depth 500

  if @known.get((path, @given)) is some(found) { return found }
  if @known.get((path, yes)) is some(all) {
    return all.filter((_, condition) => terms.logic.both(condition, @given) != no)
  }

  spelled = if @is_for_names {
    @work_out_name(edit terms, path)
  } else {
    @work_out(edit terms, path)
  }

  var found = spelled else @unknown(edit terms, path)
  if found.size > max_spellings { found = @unknown(edit terms, path) }
  @known[(path, @given)] = found
  found
}

fn Speller.work_out(edit self, edit terms: Terms, path: Term) -> Spellings? {
  match copy terms.form(path) {
    :text(text) => just(text.replace("\\", "/"))
    :choice(arms) => {
      var all = Spellings()
      for arm in arms {
        if terms.logic.both(arm.condition, @given) == no { continue }
        for text, condition in @spell(edit terms, arm.value) {
          @include(edit all, edit terms, text, terms.logic.both(arm.condition, condition))
        }
      }

      all
    }
    :whole(number) => just("{number}")
    :row(pieces) | :made(_, :python("f" | "+"), pieces) => @joined(edit terms, pieces, "")
    :spread(inner) => @spell(edit terms, inner)
    :made(_, :python("%"), [template, given]) =>
      @filled(edit terms, template, :percent, terms.exact_items(given) else [given])
    :made(_, :python(".format"), inputs) =>
      @filled(edit terms, try inputs.first(), :braces, inputs[1..])
    :made(_, :python(".join"), [gap, list]) => {
      pieces = (try terms.exact_items(list)).flat_map(item => [gap, item])
      @joined(edit terms, try pieces.strip_prefix([gap]), "")
    }
    :made(_, :python("[]"), [pair, index]) if terms.number(index) == 0 => match copy terms.form(
      pair
    ) {
      :made(_, :python("os.path.split"), [whole]) => @beside(edit terms, whole, "")
      :made(_, :python("os.path.splitext"), [whole]) => @beside(edit terms, whole, name_for(path))
      else => none
    }
    :made(_, :python(operation), inputs) => match operation {
      _ if catalog.joins_paths(operation) => @joined(edit terms, inputs, "/")
      _ if catalog.keeps_path(operation) => @spell(edit terms, try inputs.first())
      ".parent" | "os.path.dirname" => @beside(edit terms, try inputs.first(), "")
      ".with_name" | ".with_stem" | ".with_suffix" =>
        @beside(edit terms, try inputs.first(), name_for(path))
      "os.getcwd" | "pathlib.Path.cwd" => just(".")
      "pathlib.Path.home" => just("~")
      ".sep" => just("/")
      else => none
    }
    else => none
  }
}

// The arguments end with the values of any keywords, and then their names.
fn Speller.filled(
  edit self,
  edit terms: Terms,
  template: Term,
  style: Style,
  given: [Term],
) -> Spellings? {
  :text(text) = copy terms.form(template) else return none
  keywords = given.count(each => terms.form(each) is :named(_))
  var pieces = List<Term>()
  for part in templates.split([:literal(text)], style) {
    piece = match part {
      :literal(written) => terms.add(:text(written))
      :position(at) => try given.get(at)
      :keyword(name) => try given.get((try given.find(terms.add(:named(name)))) - keywords)
      :spec(format) =>
        terms.make(:spelled, :python("spec"), [try pieces.pop(), terms.add(:text(format))])
      :converted(how) if how is :str or @is_for_names => continue
      :attribute(name) if @is_for_names =>
        terms.make(:computed, :python(".{name}"), [try pieces.pop()])
      else => return none
    }

    pieces.push(piece)
  }

  @joined(edit terms, pieces, "")
}

fn Speller.joined(edit self, edit terms: Terms, pieces: [Term], between: Str) -> Spellings {
  var all = just("")
  for piece in pieces {
    var endings = @spell(edit terms, piece)
    if all.size * endings.size > max_spellings { endings = @unknown(edit terms, piece) }
    for start, is_start in replace(edit all, Map()) {
      for ending, is_ending in endings {
        starts_anew = start.is_empty() or (between == "/" and ending.starts_with("/"))
        text: Text = if starts_anew { copy ending } else { "{start}{between}{ending}" }
        @include(edit all, edit terms, text, terms.logic.both(is_start, is_ending))
      }
    }
  }

  all
}

// That name in the path's folder.
fn Speller.beside(edit self, edit terms: Terms, path: Term, name: Str) -> Spellings {
  var all = Spellings()
  for text, condition in @spell(edit terms, path) {
    @include(
      edit all,
      edit terms,
      "{parent(text)}{if name.is_empty() { "" } else { "/" }}{name}",
      condition,
    )
  }

  all
}
