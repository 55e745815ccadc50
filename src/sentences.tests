// These tests print a sentence in many ways, and check that its order is read in each.
import ./marks { findings_in }

// In the Python, $START and $END are the texts of the sentence's halves, and $PIECES is a list of
// all that it's made of. $BRACES and $PERCENT are templates for its $FIELDS.
table Printing | python: Str {
  whole        | "print(f'$START$END')"
  added        | "print(f'$START' + f'$END')"
  arguments    | "print($PIECES)"
  unspaced     | "print($PIECES, sep='')"
  joined       | "print(''.join([$PIECES]))"
  braces       | "print('$BRACES'.format($FIELDS))"
  percent      | "print('$PERCENT' % ($FIELDS))"
  logged       | "logging.warning('$PERCENT' if maybe else '$PERCENT!', $FIELDS)"
  colored      | "print(f'\{Fore.RED}$START\{Fore.RESET}$END')"
  either_start | "print((f'$START' if maybe else f'[raw] $START') + f'$END')"
  either_end   | "print(f'$START' + (f'$END' if maybe else f'$END [raw]'))"
  collected    | "lines = []; lines.append(f'$START$END'); print('\\n'.join(lines))"
  accumulated  | "text = ''\nfor _ in q.iterdir(): text += f'$START$END\\n'\nprint(text)"
  described    | "class Step:\n  def __str__(self): return f'$START$END'\nprint(Step())"
}

// In the sentence, variables stand between two @ signs, and a | divides the halves.
fn Printing.of(self, sentence: Str) -> Text {
  var text = "", braces = "", fields = "", pieces = List<Text>()
  for index, part in sentence.split('@').list() {
    is_field = index % 2 == 1
    literal = part.replace("|", "")
    text.add(if is_field { "\{{part}}" } else { part })
    braces.add(if is_field { "\{}" } else { literal })
    pieces.push(if is_field { "str({part})" } else { "'{literal}'" })
    if is_field { fields.add("{part},") }
  }

  (start, some(end)) = text.cut('|') else panic("a sentence has two halves")
  @python
    .replace("$START", start)
    .replace("$END", end)
    .replace("$PIECES", pieces.join(", "))
    .replace("$BRACES", braces)
    .replace("$PERCENT", braces.replace("\{}", "%s"))
    .replace("$FIELDS", fields)
}

fn is_announced(variables: Str, message: Str, change: Str) -> Bool {
  source = "import logging; from colorama import Fore\n{variables}\n{message}\ndry or {change}"
  verdict = findings_in(source).verdict()
  expect verdict is :clean | :incomplete
  verdict is :clean
}

const namesakes = "a, b, c = [Path('card', p.name), Path('library', p.name), Path('old', p.name)]"

// Whether it announces the call from a to b, and from b to a.
fn directions(variables: Str, message: Str, call: Str = "shutil.move") -> (Bool, Bool) {
  (
    is_announced(variables, message, "{call}(a, b)"),
    is_announced(variables, message, "{call}(b, a)"),
  )
}

test "a move is announced only in the order of its paths, however they're printed" {
  sentence = each(
    "Would move @a@ |to @b@",
    "@a@ -> |@b@",
    "mv |@a@ @b@",
    "Move to @a@| from @b@",
    "Would move @a.name@ |to @b.parent@",
    "Would move @a.name@ from @a.parent@ |to @b.parent@",
    "@a.name@: |move @a@ to @b@",
    "Would move @a@ to @b@|, as @b@ is older than @a@",
    "Would move @a@ to @b@| (which is equal to @a@)",
    "@b@ is missing, |so would move @a@ to @b@",
    "Would move @b@ to @c@, |and then @a@ to @b@",
  )
  expect directions(namesakes, each(Printing.all).of(sentence)) == (true, false)
}

test "the order counts for each call but a link, whatever the files are called" {
  variables = each(
    namesakes,
    "a = Path(p.name); b = Path(p.name.lower())",
    "a = p.name; b = a.lower() if maybe else a",
    "a, b = 'My Photos/a.jpg', 'Old Photos (2020)/a.jpg'",
    "a, b = 'a.jpg', 'second a.jpg'",
    "a, b = 'a.jpg', 'The day we all went to Rome (by train), and then on to the sea.jpg'",
  )
  message = "print(a, '->', b)"
  for call in ["os.rename", "shutil.move", "shutil.copy2", "shutil.copytree", "Path.replace"] {
    expect directions(variables, message, call) == (true, false)
  }

  for call in ["os.link", "os.symlink", "Path.symlink_to"] {
    expect directions(variables, message, call) == (true, true)
  }
}

test "a pair that's printed whole keeps its order" {
  message = each(
    "print('move', (a, b))",
    "print('move', [(a, b) for _ in q.iterdir()])",
    "print('move', \{a: b})",
    "print('move', \{'old': a, 'new': b})",
    "print(*(a, b), sep=' -> ')",
    "print(' -> '.join([str(a), str(b)]))",
    "import collections; print(collections.namedtuple('Move', 'old new')(a, b))",
  )
  expect directions(namesakes, message) == (true, false)
}

test "paths whose order isn't known announce no move" {
  message = each("print('move', \{a, b})", "print('move', *sorted([a, b]))")
  expect directions(namesakes, message) == (false, false)
}
