// These tests print a sentence in many ways, and check that its order is read in each.
import ./marks { findings_in }
import ./outcomes { is_clean }

// In the Python, $START and $END are the texts of the sentence's halves, and $PIECES is a list of
// all that it's made of. $BRACES and $PERCENT are templates for its $FIELDS.
table Printing | python: Str {
  whole        | "print(f'$START$END')"
  added        | "print(f'$START' + f'$END')"
  arguments    | "print($PIECES)"
  unspaced     | "print($PIECES, sep='')"
  joined       | "print(''.join([$PIECES]))"
  mapped       | "print(' '.join(map(str, [$PIECES])))"
  braces       | "print('$BRACES'.format($FIELDS))"
  percent      | "print('$PERCENT' % ($FIELDS))"
  logged       | "logging.warning('$PERCENT' if maybe else '$PERCENT!', $FIELDS)"
  colored      | "print(f'\{Fore.RED}$START\{Fore.RESET}$END')"
  either_start | "print((f'$START' if maybe else f'[raw] $START') + f'$END')"
  either_end   | "print(f'$START' + (f'$END' if maybe else f'$END [raw]'))"
  collected    | "lines = []; lines.append(f'$START$END'); print('\\n'.join(lines))"
  accumulated  | "text = ''\nfor _ in [p, q]: text += f'$START$END\\n'\nprint(text)"
  described    | "class Step:\n  def __str__(self): return f'$START$END'\nprint(Step())"
}

// In the sentence, variables stand between two @ signs, and a | divides the halves.
fn Printing.of(self, sentence: Str) -> Text {
  var text = "", braces = "", fields = "", pieces = List<Text>()
  for index, part in sentence.split('@').list() {
    is_field = index % 2 == 1
    literal = part.replace("|", "")
    text.add(if is_field { "\{{part}}" } else { part })
    braces.add(if is_field { "\{}" } else { literal })
    pieces.push(if is_field { "str({part})" } else { "'{literal}'" })
    if is_field { fields.add("{part},") }
  }

  (start, some(end)) = text.cut('|') else panic("a sentence has two halves")
  @python
    .replace("$START", start)
    .replace("$END", end)
    .replace("$PIECES", pieces.join(", "))
    .replace("$BRACES", braces)
    .replace("$PERCENT", braces.replace("\{}", "%s"))
    .replace("$FIELDS", fields)
}

fn is_announced(variables: Str, message: Str, change: Str) -> Bool {
  source = "import logging; from colorama import Fore\n{variables}\n{message}\ndry or {change}"
  is_clean(source)
}

const namesakes = "a, b, c = [Path('card', p.name), Path('library', p.name), Path('old', p.name)]"

// Whether it announces the call from a to b, and from b to a.
fn directions(variables: Str, message: Str, call: Str = "shutil.move") -> (Bool, Bool) {
  (
    is_announced(variables, message, "{call}(a, b)"),
    is_announced(variables, message, "{call}(b, a)"),
  )
}

test "a move is announced only in the order of its paths, however they're printed" {
  sentence = each(
    "Would move @a@ |to @b@",
    "@a@ -> |@b@",
    "mv |@a@ @b@",
    "Move to @a@| from @b@",
    "Would move @a.name@ |to @b.parent@",
    "Would move @a.name@ from @a.parent@ |to @b.parent@",
    "@a.name@: |move @a@ to @b@",
    "Would move @a@ to @b@|, as @b@ is older than @a@",
    "Would move @a@ to @b@| (which is equal to @a@)",
    "@b@ is missing, |so would move @a@ to @b@",
    "Would move @b@ to @c@, |and then @a@ to @b@",
  )
  expect directions(namesakes, each(Printing.all).of(sentence)) == (true, false)
}

test "the order counts for each call but a link, whatever the files are called" {
  variables = each(
    namesakes,
    "a = Path(p.name); b = Path(p.name.lower())",
    "a = p.name; b = a.lower() if maybe else a",
    "a, b = 'My Photos/a.jpg', 'Old Photos (2020)/a.jpg'",
    "a, b = 'a.jpg', 'second a.jpg'",
    "a, b = 'a.jpg', 'The day we all went to Rome (by train), and then on to the sea.jpg'",
  )
  message = "print(a, '->', b)"
  for call in ["os.rename", "shutil.move", "shutil.copy2", "shutil.copytree", "Path.replace"] {
    expect directions(variables, message, call) == (true, false)
  }

  for call in ["os.link", "os.symlink", "Path.symlink_to"] {
    expect directions(variables, message, call) == (true, true)
  }
}

test "a pair that's printed whole keeps its order" {
  message = each(
    "print('move', (a, b))",
    "print('move', [(a, b) for _ in [p, q]])",
    "print('move', \{a: b})",
    "print('move', \{'old': a, 'new': b})",
    "print(*(a, b), sep=' -> ')",
    "print(' -> '.join([str(a), str(b)]))",
    "import collections; print(collections.namedtuple('Move', 'old new')(a, b))",
  )
  expect directions(namesakes, message) == (true, false)
}

test "paths whose order isn't known announce no move" {
  message = each("print('move', \{a, b})", "print('move', *sorted([a, b]))")
  expect directions(namesakes, message) == (false, false)
}

// Those of a, b and c whose deletion the message announces.
fn covered(variables: Str, message: Str) -> Text {
  names: List<Text> = ["a", "b", "c"]
  names.filter(name => is_announced(variables, message, "os.remove({name})")).join("")
}

test "a verb of deleting covers just its own files, however they're printed" {
  (sentence, files) = each(
    ("Would delete @a@|, a copy of @b@", "a"),
    ("Would delete |@a@, a copy of @b@ and @c@", "a"),
    ("Keeping @a@, removing |the rejected @b@ and @c@", "bc"),
    ("Would delete \"@a@\", |\"@b@\", and \"@c@\"", "abc"),
    ("Would delete @a@ and |keep @b@, then delete @c@", "ac"),
    ("Would delete @a@ |(@b@) -> @c@", "a"),
    ("Would delete @a@. |And @b@ stays", "a"),
    ("Would delete old.jpg|, a copy of @b@", ""),
    ("Would delete old/raw|, a copy of @b@", ""),
    ("@a@ is the same as |@b@, deleting it", "a"),
    ("@a@ and @b@ are copies |of @c@, deleting them", "ab"),
    ("Would delete from @a.parent@: |@a@ (like @b@)", "a"),
  )
  expect covered(namesakes, each(Printing.all).of(sentence)) == files
}

test "words, counts, sizes and its own folders don't hide the deleted file, and files do" {
  variables = """
    import argparse, time
    parser = argparse.ArgumentParser()
    parser.add_argument('--days', type=int)
    a, b, c = next(Path('card').rglob('*')), q / 'b', q / 'c'
    size, total, n = a.stat().st_size, 0.0, next(enumerate(q.iterdir()))[0]
    total += os.path.getsize(a) / 1e6
    """
  (between, is_file) = each(
    ("'the old .xmp or 3.5MB file, e.g.'", false),
    ("'raw' if maybe else 'blurred'", false),
    ("a.suffix.upper()", false),
    ("dry", false),
    ("len(os.listdir())", false),
    ("parser.parse_args().days", false),
    ("f'[\{n + 1}/\{len(sys.argv):03d}]'", false),
    ("size, size // 1024, round(total, 1)", false),
    ("f'(\{size / 1024:,.1f}kB)'", false),
    ("time.strftime('%Y', time.localtime(os.path.getmtime(a)))", false),
    ("a.parent, a.parent.name, Path('card'), 'card/'", false),
    ("p", true),
    ("p.stem", true),
    ("Path('library')", true),
    ("f'\{n}.jpg'", true),
    ("'_'.join(['img', str(n)]) + '.jpg'", true),
    ("[(p, (size, n))]", true),
  )
  message = each("print('Would delete', {between}, a)", "print({between}, a, 'would be deleted')")
  expect covered(variables, message) == if is_file { "" } else { "a" }
}

test "a verb of deleting covers all of a list, and nothing after it" {
  list = each("[a, b]", "(a, b)", "sorted([a, b])", "[]; doomed.append(a); doomed.append(b)")
  shown = each(
    "doomed",
    "*doomed",
    "' '.join(doomed)",
    "' | '.join(map(str, doomed))",
    "'\\n'.join(f'  - \{each}' for each in doomed)",
  )
  variables = "a, b, c = p.name, 'my trip.xmp', q.name; doomed = {list}"
  expect covered(variables, "print('Would delete', len(doomed), 'files:', {shown}, 'not', c)")
    == "ab"
  expect covered(variables, "print('Would delete', c, 'and keep', {shown})") == "c"
}

test "a record, a dict or a sentence in pieces isn't a list of files" {
  message = each(
    "import collections; print(collections.namedtuple('Delete', 'copy kept')(a, b))",
    "print('Would delete', \{a: b})",
    "print('Would delete', ', a copy of '.join([str(a), str(b)]))",
    "print('Would delete', ' '.join([str(a), 'like', str(b)]))",
    "print(*['Would delete', a, 'like', b])",
    "print(' '.join([f'\{a} is like', f'\{b}, deleting it']))",
  )
  expect covered(namesakes, message) == "a"
}

test "a file that isn't known until a loop's second turn is still a file" {
  source = """
    seen = \{}
    for photo in p.iterdir():
      if photo.stem in seen:
        print('Would delete', seen[photo.stem], 'and keep', photo)
        dry or photo.unlink()
      seen[photo.stem] = q / photo.name
    """
  expect findings_in(source).verdict() == :incomplete
  expect findings_in(source.replace("photo.unlink", "seen[photo.stem].unlink")).verdict() == :clean
}

test "a short path isn't the deleted file if another clause has that file's own" {
  variables = "a = Path('card', p.name); b = 'backup' / a; c = q"
  short = each("a.name", "a")
  (sentence, is_about_b) = each(
    ("Would delete @{short}@|, a copy of @b@", false),
    ("Keeping @b@, |deleting @{short}@", false),
    ("@{short}@ is the same as |@b@, deleting it", false),
    ("Would delete @{short}@ |(@b@)", true),
    ("Would delete @{short}@ |at @b@", true),
    ("@{short}@ is old, |so deleting @b@", true),
  )
  expect is_announced(variables, each(Printing.all).of(sentence), "b.unlink()") == is_about_b
}
