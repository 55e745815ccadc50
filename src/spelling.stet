// Writes traced paths out, to tell when one is inside another. Matching can't settle that: it knows
// neither which photo a folder is named after, nor which way an `if` went, nor the order of a
// name's pieces. But it does know where each path starts from, so that's left out here.
import ./catalog
import ./logic { Condition, no, yes }
import ./terms { Term, Terms }

// When a path is spelled in each way. Just one of the conditions holds.
type Spellings = Map<Text, Condition>

// Every `if` can double them, so a piece that would make more is taken as a whole.
const max_spellings = 64

fn just(text: Str) -> Spellings { Map.of_pairs([(Text(text), yes)]) }

// A value that isn't known is spelled as any number of folders and then a name, with its term in
// both. No real path has a zero byte.
const any_folders = "\0*"

fn unknown(value: Term) -> Spellings { just("{any_folders}{value}\0/\0{value}\0") }

fn names_in(path: Str) -> List<Str> { path.split('/').filter(name => name is not "" | ".") }

fn parent(path: Str) -> Text {
  names = names_in(path)
  if names.last() is some(last) and last != ".." and not last.contains(any_folders) {
    "./{names[..names.size - 1].join("/")}"
  } else {
    "{path}/.."
  }
}

fn is_inside(path: Str, folder: Str, may_be_folder: Bool) -> Bool {
  (inner, outer) = (names_in(path), names_in(folder))
  shared = inner.common_prefix(outer).size
  outer[shared..].all(name => name == "..")
    and not inner[shared..].has("..")
    and (may_be_folder or inner != outer)
}

pub type Speller { known: Map<Term, Spellings> = Map() }

pub fn Speller.new() -> Speller { Speller {} }

// When the path is surely below the folder, or with `may_be_folder`, is that or below it.
pub fn Speller.when_inside(
  edit self,
  edit terms: Terms,
  path: Term,
  folder: Term,
  may_be_folder: Bool,
) -> Condition {
  (paths, folders) = (@spell(edit terms, path), @spell(edit terms, folder))
  var any = no
  for inner, is_inner in paths {
    for outer, is_outer in folders {
      terms.logic.spend(1 + (inner.size + outer.size) / 32)
      if is_inside(inner, outer, may_be_folder) {
        any = terms.logic.either(any, terms.logic.both(is_inner, is_outer))
      }
    }
  }

  any
}

fn include(edit all: Spellings, edit terms: Terms, text: Str, condition: Condition) {
  terms.logic.spend(1 + text.size / 32)
  if condition != no {
    all[text] = terms.logic.either(all.get(text) else no, condition)
  }
}

fn Speller.spell(edit self, edit terms: Terms, path: Term) -> Spellings {
  max_depth 500

  if @known.get(path) is some(found) { return found }
  var found = @work_out(edit terms, path) else unknown(path)
  if found.size > max_spellings { found = unknown(path) }
  @known[path] = found
  found
}

fn Speller.work_out(edit self, edit terms: Terms, path: Term) -> Spellings? {
  match copy terms.form(path) {
    :text(text) => just(text.replace("\\", "/"))
    :choice(arms) => {
      var all = Spellings()
      for arm in arms {
        for text, condition in @spell(edit terms, arm.value) {
          include(edit all, edit terms, text, terms.logic.both(arm.condition, condition))
        }
      }

      all
    }
    :made(_, operation, parts) if catalog.joins_paths(operation) => @joined(edit terms, parts, "/")
    :made(_, ".parent" | "os.path.dirname", [inner]) => @beside(edit terms, inner, "")
    else => none
  }
}

fn Speller.joined(edit self, edit terms: Terms, pieces: [Term], between: Str) -> Spellings {
  var all = just("")
  for index, piece in pieces {
    var endings = @spell(edit terms, piece)
    if all.size * endings.size > max_spellings { endings = unknown(piece) }
    for start, is_start in replace(edit all, Map()) {
      for ending, is_ending in endings {
        text = "{start}{if index == 0 { "" } else { between }}{ending}"
        include(edit all, edit terms, text, terms.logic.both(is_start, is_ending))
      }
    }
  }

  all
}

// The path's folder, with the ending after it.
fn Speller.beside(edit self, edit terms: Terms, path: Term, ending: Str) -> Spellings {
  var all = Spellings()
  for text, condition in @spell(edit terms, path) {
    include(edit all, edit terms, parent(text) + ending, condition)
  }

  all
}
