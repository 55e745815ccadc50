import ./outcomes { Outcome, Scripts }

const scripts = Scripts { helpers }
const helpers = """
  import itertools; photos = sorted(Path('card').iterdir()); lib = Path('lib')
  def show(old, new): print(old, '->', new)
  def put(old, new): dry or os.rename(old, new)
  def move(old, new): show(old, new); put(old, new)
  def named(n): return lib / ('trip_%d.jpg' % n)
  def free(new):
    while new.exists(): new = new.with_name(new.stem + '_1' + new.suffix)
    return new

  """

test "a name or a folder that's shown for one photo doesn't announce another's" {
  (setting, showing, moving) = each(
    ("new = lib / f.name", "show(f, new)", "put(f, lib / new.name)"),
    ("new = lib / f.name", "show(f, lib)", "dry or shutil.copy(f, new)"),
    ("new = lib / f.name", "show(new, f)", "dry or new.hardlink_to(f)"),
    ("d = lib / f.stem[:4]", "show(f, d)", "dry or shutil.move(f, d)"),
    ("d = 'raw' if f.is_file() else 'jpg'", "show(f, lib / d)", "put(f, lib / d / f.name)"),
    ("name = f.name.lower()", "show(f.name, name)", "put(f, f.with_name(name))"),
    ("d = f.parent", "show(f.name, f.name.lower())", "put(f, d / f.name.lower())"),
  )
  each_photo = "for f in q.rglob('*'):"
  source = "{each_photo} {setting}; {showing}\n{each_photo} AGAIN; {moving}"
  expect scripts.outcome(source.replace("AGAIN", setting)) == :announced
  expect scripts.outcome(source.replace("AGAIN", "pass")) == :unmatched
}

test "a counter has to stand alike at the message and the move" {
  (start, number, step) = each(
    ("n = 1", "n", "n += 1"),
    ("seen = []", "len(seen)", "seen.append(f)"),
    ("class C: n = 1", "C.n", "C.n += 1"),
    ("import collections; by = collections.Counter()", "by[f.suffix]", "by[f.suffix] += 1"),
  )
  (showing, moving) = ("show(f, named({number}))", "put(f, named({number}))")
  source = "{start}\nfor f in photos:\n  {showing}\n"
  expect scripts.outcome("{source}  {moving}; {step}") == :announced
  expect scripts.outcome("{source}  {step}\n{start}\nfor f in photos: {moving}; {step}")
    == :announced
  expect scripts.outcome(
    source + each(
      "  {step}; {moving}",
      "  {moving}\n  if dry: {step}",
      "  {moving}\n  if not dry: {step}",
      "  {step}\nfor f in photos: {moving}; {step}",
    )
  ) == :unmatched
}

test "the photos have to be numbered in the same order" {
  orders = [
    "photos",
    "reversed(photos)",
    "sorted(photos, key=os.path.getmtime)",
    "sorted(photos, key=os.path.getsize)",
  ]
  (shown, used) = (orders[each(0..4)], orders[each(0..4)])
  source = """
    for n, f in enumerate({shown}, 1): show(f, named(n))
    for n, f in enumerate({used}, start=1): put(f, named(n))
    """
  expect scripts.outcome(source) == if shown == used { :announced } else { :unmatched }
}

test "a free name has to be both shown and used" {
  finding = each("free(new)", "(new.with_stem(new.stem + '_1') if new.exists() else new)")
  start = "for f in photos:\n  new = lib / f.name; other = {finding}\n  "
  expect scripts.outcome(
    start + each("move(f, other)", "print(f, '->', lib, 'as', other.name); put(f, other)")
  ) == :announced
  expect scripts.outcome(
    start + each(
      "show(f, other); put(f, new)",
      "show(f, other); dry or shutil.move(f, lib)",
      "show(f, new); put(f, other)",
      "move(f, other if dry else new)",
      "show(f, other) if new.exists() else show(f, new); put(f, new)",
    )
  ) == :unmatched
}

test "a message that may be skipped matches only if it has the right destination" {
  source = "new = lib / p.name\nif maybe: show(p, SHOWN)\nput(p, new)"
  expect scripts.outcome(source.replace("SHOWN", "new")) == :left_out
  expect scripts.outcome(source.replace("SHOWN", "free(new)")) == :unmatched
}

test "names may be kept in a list of their own, if it stays in step" {
  source = """
    names = []
    for f in photos: new = free(lib / f.name); show(f, new); names.append(new)
    BETWEEN
    {each("for f, new in zip(photos, names): put(f, new)", "for n, f in enumerate(photos): put(f, names[n])")}
    """
  expect scripts.outcome(source.replace("BETWEEN", "")) == :announced
  expect scripts.outcome(source.replace("BETWEEN", each("names.sort()", "photos.pop(0)")))
    == :unmatched
}

test "a name that the script doesn't settle is flagged" {
  expect scripts.other_than(:unmatched, [
    "import random; move(p, named(random.randint(1, 99)))",
    "import time; show(p, named(time.time())); put(p, named(time.time()))",
    "show(p, input('To?')); put(p, input('To?'))",
  ]) == []
}

test "an answer is the same folder if it's asked for once" {
  expect scripts.outcome(
    "to = input('To') or 'keepers'; show(p.name, to); dry or shutil.move(p, to)"
  ) == :announced
}

test "showing the folder or the taken name doesn't make up for a free name that isn't used" {
  source = """
    for f in photos:
      new = lib / f.name
      other = {each("free(new)", "new.with_stem(new.stem + '_1') if new.exists() else new", "lib / (f.stem + '_1.jpg') if new.exists() else new")}
      print({each("f, '->', lib, 'as', other.name", "f, '->', other.name, 'in', lib", "new, 'exists, so', f, '->', other")})
      put(f, USED)
    """
  expect scripts.outcome(source.replace("USED", "other")) == :announced
  expect scripts.outcome(source.replace("USED", "new")) == :unmatched
}

test "a message may show more beside the destination" {
  more = each(
    "n, 'of', len(photos)",
    "'with', f.name + '.xmp'",
    "'with', f.with_suffix('.xmp')",
    "f.stat().st_size",
  )
  shown = each("lib", "lib / f.name")
  expect scripts.outcome(
    "for n, f in enumerate(photos): print(f, '->', {shown}, {more}); put(f, lib / f.name)"
  ) == :announced
}

test "each number that's taken from an endless generator is another" {
  start = each(
    "count = itertools.count()",
    "def numbers(n):\n  while True: n += 1; yield n\ncount = numbers(0)",
  )
  source = "{start}\nfor f in photos: new = named(next(count)); show(f, new); put(f, USED)"
  expect scripts.outcome(source.replace("USED", "new")) == :announced
  expect scripts.outcome(source.replace("USED", "named(next(count))")) == :unmatched
}

test "a destination may be kept on each photo's own object" {
  source = """
    class Job:
      def __init__(self, old): self.old = old
    jobs = [Job(f) for f in photos]
    for job in jobs: job.new = free(lib / job.old.name); show(job.old, job.new)
    for first in jobs:
      if first.old.exists(): break
    else: sys.exit()
    for own in jobs: put(own.old, OWNER.new)
    """
  expect scripts.outcome(source.replace("OWNER", "own")) == :announced
  expect scripts.outcome(source.replace("OWNER", each("job", "first"))) == :unmatched
}

test "a destination may be kept in a dict, under a key that's the photo's alone" {
  source = """
    plan = \{}
    for f in LIST: new = free(lib / f.name); show(f, new); plan[KEY] = new
    for f in LIST: put(f, plan[KEY])
    """
  (list, key, wanted) = each(
    ("photos", "f", Outcome.announced),
    ("photos", "f.name", Outcome.announced),
    ("photos", "f.stem", Outcome.unmatched),
    ("q.rglob('*')", "str(f)", Outcome.announced),
    ("q.rglob('*')", "f.name", Outcome.unmatched),
  )
  expect scripts.outcome(source.replace("LIST", list).replace("KEY", key)) == wanted
}

test "a second loop may work a name out again inside a try, or with a lambda" {
  source = """
    import re
    def target(f): return {each("free(lib / f.name)", "lib / re.sub('a', lambda m: m[0].upper(), f.name)")}
    for f in photos: show(f, target(f))
    for f in photos:
      try: put(f, target(f))
      except OSError: pass
    """
  expect scripts.outcome(source) == :announced
}

test "a new folder, or a file that's written, needs its very name shown too" {
  making = "dry or named(n).{each("mkdir()", "write_bytes(f.read_bytes())")}"
  source = "n = 1\nfor f in photos:\n  print('create', named(n))\n"
  expect scripts.outcome("{source}  {making}; n += 1") == :announced
  expect scripts.outcome("{source}  n += 1; {making}") == :unmatched
}

test "a folder whose own message has another count may still be covered by a move's" {
  source = "n = 1\nfor f in photos: print('create', named(n)); n += 1; dry or named(n).mkdir()"
  expect scripts.outcome("{source}; move(f, named(n) / f.name)") == :announced
  expect scripts.outcome(source.replace("n += 1", "n += not dry")) == :unmatched
}

test "the message and the move may each spell the destination in any way" {
  spellings = [
    "f.parent / 'raw' / ('%03d_%s' % (n, f.name))",
    `f'card/raw/{n:03d}_{f.name}'`,
    `os.path.join(os.path.dirname(f), 'raw', '{:03}_{.name}'.format(n, f))`,
    "Path('./card', 'raw', 'x').resolve().with_name(format(n, '03d') + '_' + os.path.basename(f))",
  ]
  start = "for n, f in enumerate({each("photos", "Path('card').glob('*.jpg')")}):"
  expect scripts.outcome(
    "{start} show(f, {spellings[each(0..4)]}); put(f, {spellings[each(0..4)]})"
  ) == :announced
}

test "a folder that's edited into the source's path may be shown by itself" {
  moving = "new = str(f).replace('card', 'lib'); show(f, os.path.dirname(new)); put(f, new)"
  expect scripts.outcome("for f in photos: {moving}") == :announced
}

test "a set numbers its photos anew in each run, unless it's sorted" {
  set = each("set(photos)", "list(\{f for f in photos})")
  source = each(
    "for n, f in enumerate(LIST): move(f, named(n))",
    "n = 0\nfor f in LIST: n += 1; move(f, named(n))",
  )
  expect scripts.outcome(source.replace("LIST", set)) == :unmatched
  expect scripts.outcome(source.replace("LIST", "sorted({set})")) == :announced
  expect scripts.outcome("for f in {set}: move(f, free(lib / f.name))") == :announced
}

test "a plan that's shown may be carried out in any order" {
  (item, moving) = each(
    ("(f, new)", "while plan: a, b = plan.pop(); put(a, b)"),
    ("(f, new)", "for n in range(len(plan)): put(*plan[n])"),
    ("Job(f, new)", "while plan: it = plan.pop(); put(it.a, it.b)"),
    ("dict(a=f, b=new)", "while plan: it = plan.pop(); put(it['a'], it['b'])"),
  )
  start = "class Job:\n  def __init__(self, a, b): self.a = a; self.b = b\n"
    + "plan = []; names = []\nfor f in photos: new = lib / f.name; plan.append({item})"
  expect scripts.outcome("{start}; names.append(new); show(f, names[-1])\n{moving}") == :announced
  expect scripts.outcome("{start}; show(f, free(new))\n{moving}") == :unmatched
}

test "a folder may be named after the source's" {
  new = each(
    "lib / f.parent.name / f.name",
    "f.with_name('a.jpg')",
    "lib / (f.parent.name + f.name)",
  )
  showing = "show(f, new.parent.name + '/' + new.name)"
  expect scripts.outcome("for f in q.glob('*/*'): new = {new}; {showing}; put(f, new)")
    == :announced
  expect scripts.outcome(
    "for f in q.glob('*/*'): show(f.parent.name + '/' + f.name, lib); put(f, lib / f.name)"
  ) == :announced
}

test "a word that spells the right folder doesn't count beside the wrong path" {
  (folder, showing) = each(
    ("lib / str(n)", "print(n, f, '->', new / f.name)"),
    ("lib / str(n) / 'raw'", "print('Move the raw file', f, 'to', new / f.name)"),
    ("lib / str(n) / 'raw'", "print('Move the raw file', f, 'to', new)"),
  )
  source = "n = 1\nfor f in photos: new = {folder}; n += 1; {showing}; put(f, USED / f.name)"
  expect scripts.outcome(source.replace("USED", "new")) == :announced
  expect scripts.outcome(source.replace("USED", folder)) == :unmatched
}

test "any text may be part of a destination" (text: Text) {
  name = (text + each("", "\0999999\x01")).chars.map(char => "\\U{Int(char).hex(8)}").join("")
  expect scripts.outcome("show(p, free(lib / '{name}a')); put(p, lib / '{name}a')") == :unmatched
}

// The search sets `name` and `new` for each photo. TRY is one try's name and path.
fn after_search(search: Str, before: Str = "", list: Str = "photos") -> Outcome {
  source = """
    {before}
    for f in {list}:
      n = 1
      {search.replace("\n", "\n  ")}
      print(f, '->', lib, 'as', name); put(f, new)
    """
  scripts.outcome(source.replace("TRY", "name = 'trip_%d.jpg' % n; new = lib / name"))
}

test "a name and its path have to be in step before the search, and after each try" {
  step = each(
    "n += 1; TRY",
    "name += '_'; new = os.path.join(lib, name)",
    "name = 'copy_' + name; new = new.with_name(name)",
    "new = new.with_stem(new.stem + '_1'); name = new.name",
  )
  search = "while os.path.exists(new):\n  {step}"
  expect after_search("TRY\n{search}") == :announced
  expect after_search(
    each(
      "TRY; n += 1; new = named(n)\n{search}",
      "TRY; other = new\n{search}; (new, other) = (other, new)",
      "TRY\n{search}\n  if dry: break",
    )
  ) == :unmatched
}

test "a search may run out, if that leaves the name and the path in step" {
  search = "for n in {each("range(9)", "[1, 2]", "range(len(photos))")}:\n  "
  expect after_search("{search}TRY\n  if not new.exists(): break") == :announced
  expect after_search(
    "TRY\n{search}new = lib / name\n  if not new.exists(): break\n  name = 'trip_%d.jpg' % n"
  ) == :unmatched
}

test "one try's count, or one photo's search, doesn't pass for the next one's" {
  expect after_search(
    each(
      "for n in range(9):\n  name = 'trip_%d.jpg' % n\n  if input(): break\n  new = lib / name",
      "busy = True\nwhile (name := 'trip_%d.jpg' % n) and busy: TRY; n += 1; busy = new.exists()",
      "TRY\nwhile new.exists(): n += len(f.name); TRY\n(new, other) = (other or new, new)",
    ),
    before: "other = None",
  ) == :unmatched
}

test "a name that's out of step isn't excused by the photo keeping its own" {
  guard = each("", "if maybe:\n  ")
  search = "new = lib / f.name; name = FIRST\n{guard}while new.exists(): n += 1; TRY"
  expect after_search(search.replace("FIRST", "f.name")) == :announced
  expect after_search(search.replace("FIRST", each("f.name + '.1'", "'trip.jpg'"))) == :unmatched
}

test "a helper's name and path may come in any kind of value, unless that's then edited" {
  (pair, name, path) = each(
    ("[name, new]", "it[0]", "it[1]"),
    ("dict(a=name, b=new)", "it['a']", "it['b']"),
    ("Pair(name, new)", "it.a", "it.b"),
  )
  before = """
    class Pair:
      def __init__(self, a, b): self.a = a; self.b = b
    def find(n):
      while True:
        TRY; n += 1
        if not new.exists(): return {pair}
    """
  search = "it = find(n); EDIT; name = {name}; new = {path}"
  expect after_search(search.replace("EDIT", "pass"), before) == :announced
  expect after_search(search.replace("EDIT", "{path} = named(n)"), before) == :unmatched
}

test "a helper may search by recursion, with a generator or along an endless count" {
  before = each(
    "def find(k):\n  for n in itertools.count(k):\n    TRY\n    if not new.exists(): return name, new",
    "def find(n):\n  TRY\n  return find(n + 1) if new.exists() else (name, new)",
    "def tries(n):\n  while True: TRY; yield name, new; n += 1\n"
      + "def find(n): return next(pair for pair in tries(n) if not pair[1].exists())",
  )
  expect after_search("name, new = find(n)", before) == :announced
  expect after_search(
    each("name, new = find(n + dry)", "name = find(n)[0]; new = find(n + 1)[1]"),
    before,
  ) == :unmatched
}

test "a name beside its path mustn't depend on a set's order" {
  search = "TRY\nwhile TAKEN: n += 1; TRY\nseen.add(name)"
  expect after_search(search.replace("TAKEN", "new.exists()"), "seen = set()", "set(photos)")
    == :announced
  expect after_search(search.replace("TAKEN", "name in seen"), "seen = set()") == :announced
  expect after_search(search.replace("TAKEN", "name in seen"), "seen = set()", "set(photos)")
    == :unmatched
}

test "a name with spaces has to be the path's whole name" {
  naming = "name = {each("'Another ' + name", "name + ' (1)'")}"
  search = "TRY\nwhile new.exists(): "
  expect after_search("{search}{naming}; new = lib / name") == :announced
  expect after_search("{search}new = lib / name; {naming}") == :unmatched
}
