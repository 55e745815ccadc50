import ./marks { findings_in }
import ./outcomes { Outcome, Scripts }

const scripts = Scripts { helpers, only: :make_folder }
const helpers = """
  photos = list(Path('card').iterdir()); lib = Path('lib')
  def make(folder): dry or os.makedirs(folder, exist_ok=True)
  def show(old, new): print(old, '->', new)
  def put(old, new): dry or os.rename(old, new)
  def move(old, new): show(old, new); put(old, new)

  """

test "a move covers its own folder and those above it, and no other" {
  all = ["a", "b", "a/a", "a/b", "b/a", "a/ab", "a/b/a", "../a"]
  (made, used) = (all[each(0..8)], all[each(0..8)])
  wanted: Outcome = if "{used}/".starts_with("{made}/") { :announced } else { :unmatched }
  expect scripts.outcome("make('{made}'); move(p, Path('{used}', p.name))") == wanted
}

test "a folder that the destination climbs out of isn't above it" {
  expect scripts.other_than(:unmatched, [
    "make('a'); move(p, Path('a/../b', p.name))",
    "make('..'); move(p, Path('../../b', p.name))",
  ]) == []
}

test "a folder that's made on the way to the destination's isn't covered" {
  expect scripts.outcome("make('a/../b'); move(p, Path({each("'b'", "'a/../b'")}, p.name))")
    == :left_out
}

test "a message that matches two moves covers the folder of the one that's made" {
  moving =
    "show(p, 'raw')\nif maybe: put(p, Path('a/raw', p.name))\nelse: put(p, Path('b/raw', p.name))"
  expect scripts.outcome("make('a/raw'); {moving}") == :left_out
  expect scripts.outcome("maybe and make('a/raw'); {moving}") == :announced
}

test "each kind of move covers its destination's folder, but not its source's" {
  call = each(
    "os.replace(old, new)",
    "shutil.move(old, lib)",
    "shutil.copy(old, 'lib/')",
    "shutil.copyfile(old, new)",
    "shutil.copytree(old, new)",
    "old.move_into(lib)",
    "os.link(old, new)",
    "new.symlink_to(old.resolve())",
  )
  source =
    "old = Path('card/a.jpg'); new = lib / 'a.jpg'; show(old, new); make(MADE); dry or {call}"
  expect scripts.outcome(source.replace("MADE", "lib")) == :announced
  expect scripts.outcome(source.replace("MADE", each("old.parent", "new"))) == :unmatched
}

test "no other change covers a folder" {
  expect scripts.other_than(:unmatched, [
    "make(lib); print('write lib/a.log'); dry or open('lib/a.log', 'w')",
    "make(lib); print('delete lib/a.jpg'); dry or os.remove('lib/a.jpg')",
    "make(lib); show(p, lib / p.name)",
    "make(lib); print('Skipping', p, '->', lib); put(p, lib / p.name)",
    "import tempfile; dry or tempfile.mkdtemp(dir=lib); move(p, lib / p.name)",
  ]) == []
}

test "a move covers nothing else that's done to its folder" {
  source =
    "{helpers}move(p, lib / p.name); dry or {each("lib.chmod(0)", "lib.rmdir()", "lib.touch()")}"
  expect findings_in(source).unannounced().size == 1
}

test "a folder may be made wherever the move is surely shown" {
  plan = "plan = [(f, lib / f.stem[:4] / f.name) for f in photos]\nfor a, b in plan: show(a, b)\n"
  expect scripts.other_than(:announced, [
    "for f in photos: make(lib / f.stem)\nfor f in photos: move(f, lib / f.stem / f.name)",
    "{plan}for d in \{b.parent for _, b in plan}: make(d)\nfor a, b in plan: put(a, b)",
    "{plan}while plan: a, b = plan.pop(); make(b.parent); move(a, b)",
    "show(p, lib); make(lib)\nif maybe: put(p, lib / p.name)",
    "try: show(p, lib); make(lib); put(p, lib / p.name)\nexcept OSError: pass",
    "make(lib)\nif maybe: move(p, lib / 'a' / p.name)\nelse: move(p, lib / 'b' / p.name)",
    "make('a'); make('b')\nfor d in ['a', 'b']: move(p, Path(d, p.name))",
    "for f in photos: show(f, lib)\nf = max(photos); make(lib); put(f, lib / f.name)",
  ]) == []
}

test "a folder that can be made without the move's message may be left out" {
  expect scripts.other_than(:left_out, [
    "make(lib)\nfor f in photos: move(f, lib / f.name)",
    "make(lib)\nif maybe: move(p, lib / p.name)",
    "if maybe: show(p, lib)\nmake(lib); put(p, lib / p.name)",
    "make('a')\nif maybe: move(p, Path('a', p.name))\nelse: move(p, Path('b', p.name))",
    "for f in photos: make(lib / f.stem)\nfor f in photos[:9]: move(f, lib / f.stem / f.name)",
  ]) == []
}

test "another photo's folder isn't covered" {
  moving = "move(f, lib / f.stem / f.name)"
  expect scripts.other_than(:left_out, [
    "for g in photos: pass\nfor f in photos[:9]: make(lib / g.stem); {moving}",
    "for f in photos[:9]:\n  {moving}\n  for g in photos: make(lib / g.stem)",
    "d = lib\nfor f in photos:\n  if f.is_file(): make(d); {moving}\n  d = lib / f.stem",
  ]) == []
}

test "where the script picks a folder, the same one has to be made" {
  (making, wanted) = each(
    ("make(d)", Outcome.announced),
    ("make(lib)", Outcome.announced),
    ("maybe and make('lib/a')", Outcome.announced),
    ("make('lib/b' if not maybe else 'lib/a')", Outcome.announced),
    ("make('lib/a')", Outcome.unmatched),
    ("make('lib/a' if maybe else 'lib/c')", Outcome.unmatched),
    ("make('lib/b' if maybe else 'lib/a')", Outcome.left_out),
    ("make('lib/a' if q.exists() else 'lib/b')", Outcome.left_out),
    ("for each in ['a', 'b']: make(lib / each)", Outcome.left_out),
  )
  picking = each("d = lib / ('a' if maybe else 'b')", "d = lib / 'b'\nif maybe: d = lib / 'a'")
  expect scripts.outcome("{picking}\n{making}\nmove(p, d / p.name)") == wanted
}

test "a destination that may be absolute isn't surely in a folder of the same name" {
  new = each("lib / ('a' if maybe else '/a')", "Path('lib' if maybe else '/lib')")
  expect scripts.outcome("make(lib); move(p, {new} / p.name)") == :unmatched
}

test "a folder's own message still counts, and may share the work with a move's" {
  moving = "move(p, lib / p.name)"
  expect scripts.other_than(:announced, [
    "print('create', lib); make(lib)\nif maybe: {moving}",
    "make(lib)\nif maybe: {moving}\nelse: print('create', lib)",
    "for d in [lib, 'logs']: make(d)\n{moving}; print('create logs')",
  ]) == []
  expect scripts.outcome("for d in [lib, 'logs']: make(d)\n{moving}") == :unmatched
  expect scripts.outcome(
    "for d in [lib, 'logs']: make(d)\n{moving}; maybe and print('create logs')"
  ) == :left_out
}

test "the same name in another working folder isn't covered" {
  moving = "move('a.jpg', 'lib/a.jpg')"
  going = each("os.chdir('card')", "maybe and os.chdir('card')")
  expect scripts.outcome("{going}; make(lib); {moving}") == :announced
  expect scripts.outcome("make(lib); {going}; {moving}") == :unmatched
  albums = "for a in q.iterdir():\n  for b in q.iterdir():"
  expect scripts.outcome("{albums} os.chdir(a); make(lib); {moving}") == :announced
  expect scripts.outcome("{albums} os.chdir(a); make(lib); os.chdir(b); {moving}") == :left_out
}

test "the folder and the destination may each be spelled in any way" {
  folders = [
    "Path('lib', d)",
    "'lib/' + d + '/'",
    `f'./{lib}/{d}'`,
    "os.path.abspath(os.path.join('lib', d))",
    "Path.cwd() / lib / d",
    "Path(new).parent.parent",
    "os.path.split(new)[0]",
    "os.path.dirname(new) or '.'",
    "(lib / d / p.name.lower()).parent",
  ]
  destinations = [
    "lib.joinpath(d, p.name).resolve(strict=False)",
    "'lib' + os.sep + d + os.path.sep + p.name",
    `f'lib/{d}/{p.stem}_1{p.suffix}'`,
    "'%s/%s/%s' % (lib, d, p.name)",
    `'{}/{day}/{}'.format(lib, p.name, day=d)`,
    "'/'.join(['lib', d, p.name])",
    "(lib / d / p.name).with_suffix('.jpg')",
    "os.path.splitext(lib / d / p.name)[0] + '.jpg'",
  ]
  start = "import time; d = {each("'2020'", "p.stem", "input('Album?')", "time.strftime('%Y/%m')")}"
  for new in destinations {
    for made in folders {
      source = "{start}; new = {new}; make({made}); move(p, new)"
      expect scripts.other_than(:announced, [source[..]]) == []
    }
  }
}

test "a name that's made from the same pieces in another way isn't covered" {
  names = [`f'{y}-{m}'`, `f'{m}-{y}'`, "y + m", "'%s-%s-%s' % (y, m, m)"]
  (made, used) = (names[each(0..4)], names[each(0..4)])
  source = "y = p.stem; m = p.suffix; make(lib / ({made})); move(p, lib / ({used}) / p.name)"
  expect (scripts.outcome(source) == :announced) == (made == used)
}

test "a loop may look for a free name, if it stays in the folder" {
  (next, stays) = each(
    (`d / f'{f.stem}_{n}{f.suffix}'`, true),
    (`new.with_name(f'{n}_{f.name}')`, true),
    (`new.parent / f'{n}_{f.name}'`, true),
    (`lib / 'twins' / f'{n}_{f.name}'`, false),
  )
  search = each(
    "n = 0\n  while new.exists(): n += 1; new = {next}",
    "for n in range(99):\n    if not new.exists(): break\n    new = {next}",
    "for n in range(99):\n    other = {next}\n    if not other.exists(): return other",
  )
  source = """
    def free(new):
      {search}
      return new
    for f in photos:
      d = lib / f.stem; new = free(d / f.name)
      make(d); move(f, str(new))
    """
  expect (scripts.outcome(source) == :announced) == stays
}

test "a destination that's left from another photo isn't in this one's folder" {
  expect scripts.outcome(
    each(
      "new = lib\nfor f in photos:\n  if f.is_file(): new = lib / f.stem / p.name; break\nelse: sys.exit()\nfor f in photos: make(lib / f.stem); move(p, new)",
      "for f in photos:\n  if f.is_file(): make(lib / f.stem); move(p, new)\n  new = lib / f.stem / p.name",
    )
  ) != :announced
}
