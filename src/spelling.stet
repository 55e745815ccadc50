// Writes traced values out as texts. This file has what the two spellers share: the one in
// nesting.stet tells when a path is inside a folder, and the one in names.stet when two names are
// the same.
part nesting
part names

import ./catalog
import ./logic { Condition, TooTangled, no, yes }
import ./templates { Part, Style }
import ./terms { Form, Operation, Piece, Term, Terms }
import ./wording

// When a path is spelled in each way. Just one of the conditions holds.
pub type Spellings = Map<Text, Condition>

// Every `if` can double them, so a piece that would make more is taken as a whole.
const max_spellings = 64

fn just(text: Str) -> Spellings { Map.of_pairs([(Text(text), yes)]) }

// Stands for a value that isn't known. No real path has a zero byte.
fn name_for(value: Term) -> Text { "\0{value}\x01" }

trait Speller {
  // It leaves out the spellings that this rules out.
  given(self) -> Condition

  spell(edit self, edit terms: Terms, value: Term) -> Spellings fails TooTangled | TooDeep
  unknown(self, edit terms: Terms, value: Term) -> Spellings fails TooTangled

  // What a template's field becomes with `!r` or `.name` after it, if this speller follows that.
  qualified(self, edit terms: Terms, field: Term, part: Part) -> Term? fails TooTangled
}

fn Speller.include(self, edit all: Spellings, edit terms: Terms, text: Str, condition: Condition) {
  terms.logic.spend(1 + text.size / 32)
  if terms.logic.both(condition, @given()) != no {
    all[text] = terms.logic.either(all.get(text) else no, condition)
  }
}

fn Speller.or_unknown(self, edit terms: Terms, value: Term, take found: Spellings?) -> Spellings {
  match take found {
    some(all) if all.size <= max_spellings => all
    else => @unknown(edit terms, value)
  }
}

fn Speller.work_out(edit self, edit terms: Terms, path: Term) -> Spellings? {
  match copy terms.form(path) {
    :text(text) => just(text.replace("\\", "/"))
    :choice(arms) => {
      var all = Spellings()
      for arm in arms {
        if terms.logic.both(arm.condition, @given()) == no { continue }
        for text, condition in @spell(edit terms, arm.value) {
          @include(edit all, edit terms, text, terms.logic.both(arm.condition, condition))
        }
      }

      all
    }
    :whole(number) => just("{number}")
    :row(pieces) | :made(_, :python("f" | "+"), pieces) => @joined(edit terms, pieces, "")
    :spread(inner) => @spell(edit terms, inner)
    :made(_, :python("%"), [template, given]) =>
      @filled(edit terms, template, :percent, terms.exact_items(given) else [given])
    :made(_, :python(".format"), inputs) =>
      @filled(edit terms, try inputs.first(), :braces, inputs[1..])
    :made(_, :python(".join"), [gap, list]) => {
      pieces = (try terms.exact_items(list)).flat_map(item => [gap, item])
      @joined(edit terms, try pieces.strip_prefix([gap]), "")
    }
    :made(_, :python("[]"), [pair, at]) if terms.number(at) == 0 => match copy terms.form(pair) {
      :made(_, :python("os.path.split"), [whole]) => @beside(edit terms, whole, "")
      :made(_, :python("os.path.splitext"), [whole]) => @beside(edit terms, whole, name_for(path))
      else => none
    }
    :made(_, :python(operation), inputs) => match operation {
      _ if catalog.joins_paths(operation) => @joined(edit terms, inputs, "/")
      _ if catalog.keeps_path(operation) => @spell(edit terms, try inputs.first())
      ".parent" | "os.path.dirname" => @beside(edit terms, try inputs.first(), "")
      ".with_name" | ".with_stem" | ".with_suffix" =>
        @beside(edit terms, try inputs.first(), name_for(path))
      "os.getcwd" | "pathlib.Path.cwd" => just(".")
      "pathlib.Path.home" => just("~")
      ".sep" => just("/")
      else => none
    }
    else => none
  }
}

// The arguments end with the values of any keywords, and then their names.
fn Speller.filled(
  edit self,
  edit terms: Terms,
  template: Term,
  style: Style,
  given: [Term],
) -> Spellings? {
  :text(text) = copy terms.form(template) else return none
  keywords = given.count(each => terms.form(each) is :named(_))
  var pieces = List<Term>()
  for part in templates.split([:literal(text)], style) {
    piece = match part {
      :literal(written) => terms.add(:text(written))
      :position(at) => try given.get(at)
      :keyword(name) => try given.get((try given.find(terms.add(:named(name)))) - keywords)
      :spec(format) =>
        terms.make(:spelled, :python("spec"), [try pieces.pop(), terms.add(:text(format))])
      :converted(:str) => continue
      :converted(_) | :attribute(_) => try @qualified(edit terms, try pieces.pop(), part)
      else => return none
    }

    pieces.push(piece)
  }

  @joined(edit terms, pieces, "")
}

fn Speller.joined(edit self, edit terms: Terms, pieces: [Term], between: Str) -> Spellings {
  var all = just("")
  for piece in pieces {
    var endings = @spell(edit terms, piece)
    if all.size * endings.size > max_spellings { endings = @unknown(edit terms, piece) }
    for start, is_start in replace(edit all, Map()) {
      for ending, is_ending in endings {
        starts_anew = start.is_empty() or (between == "/" and ending.starts_with("/"))
        text: Text = if starts_anew { copy ending } else { "{start}{between}{ending}" }
        @include(edit all, edit terms, text, terms.logic.both(is_start, is_ending))
      }
    }
  }

  all
}

// That name in the path's folder.
fn Speller.beside(edit self, edit terms: Terms, path: Term, name: Str) -> Spellings {
  var all = Spellings()
  for text, condition in @spell(edit terms, path) {
    @include(
      edit all,
      edit terms,
      "{parent(text)}{if name.is_empty() { "" } else { "/" }}{name}",
      condition,
    )
  }

  all
}
