// Spells paths to tell when one is inside another. Matching can't settle that: it knows neither
// which photo a folder is named after, nor which way an `if` went, nor the order of a name's
// pieces. But it does know where each path starts from, so that's left out here.
part of spelling

// A value that isn't known is spelled as any number of folders and then a name, with its term in
// both.
const any_folders = "\0*"

pub type FolderSpeller { known: Map<Term, Spellings> = Map() }

pub fn FolderSpeller.new() -> FolderSpeller { FolderSpeller {} }

FolderSpeller is Speller {
  fn given(self) -> Condition { yes }

  fn spell(edit self, edit terms: Terms, value: Term) -> Spellings {
    max_depth 500

    if @known.get(value) is some(found) { return found }
    spelled = @work_out(edit terms, value)
    found = @or_unknown(edit terms, value, spelled)
    @known[value] = found
    found
  }

  fn unknown(self, edit terms: Terms, value: Term) -> Spellings {
    name = name_for(value)
    just(if is_one_name(edit terms, value) { name } else { "{any_folders}{name}/{name}" })
  }

  fn qualified(self, edit _terms: Terms, _field: Term, _part: Part) -> Term? { none }
}

// When the path is surely below the folder, or with `may_be_folder`, is that or below it.
pub fn FolderSpeller.when_inside(
  edit self,
  edit terms: Terms,
  path: Term,
  folder: Term,
  may_be_folder: Bool,
) -> Condition {
  (paths, folders) = (@spell(edit terms, path), @spell(edit terms, folder))
  var any = no
  for inner, is_inner in paths {
    for outer, is_outer in folders {
      terms.logic.spend(1 + (inner.size + outer.size) / 32)
      if is_inside(inner, outer, may_be_folder) {
        any = terms.logic.either(any, terms.logic.both(is_inner, is_outer))
      }
    }
  }

  any
}

// Whether it's a file's name, or is made from those without adding a slash.
fn is_one_name(edit terms: Terms, value: Term) -> Bool {
  pieces = terms.within([value], is_restyling)
  pieces.all(piece => match terms.form(piece) {
    :text(text) => not text.has('/') and not text.has('\\')
    :turn(listing, _) => terms.form(listing) is :made(_, :python("os.listdir"), _)
    :made(_, :python(".name" | ".stem" | ".suffix" | "os.path.basename"), _) => true
    form => is_restyling(form)
  })
}

fn is_restyling(form: Form) -> Bool {
  form is :made(_, :python(".lower" | ".upper" | ".replace"), _)
}

fn names_in(path: Str) -> List<Str> {
  var names = path.split('/').filter(name => name is not "" | ".")
  if path.starts_with("/") { names.insert(0, "/") }
  names
}

fn is_one_folder(name: Str) -> Bool { name != ".." and not name.contains(any_folders) }

fn parent(path: Str) -> Text {
  names = names_in(path)
  if names.last() is some(last) and is_one_folder(last) {
    if names.size == 1 { "." } else { names[..names.size - 1].join("/") }
  } else {
    "{path}/.."
  }
}

// Making a/../b makes a too.
fn has_detour(names: [Str]) -> Bool {
  for at in 1..names.size {
    if names[at] == ".." and is_one_folder(names[at - 1]) { return true }
  }

  false
}

fn is_inside(path: Str, folder: Str, may_be_folder: Bool) -> Bool {
  (inner, outer) = (names_in(path), names_in(folder))
  shared = inner.common_prefix(outer).size
  outer[shared..].all(name => name == "..")
    and not inner[shared..].has("..")
    and not has_detour(outer)
    and (may_be_folder or inner != outer)
}
