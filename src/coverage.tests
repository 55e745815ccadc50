import ./outcomes { Scripts }

const scripts = Scripts { helpers }
const helpers = """
  card = Path('card')
  def show(file): print('Would delete', file)
  def delete(file): dry or os.remove(file)

  """

// Whether every change is shown each time, in a script that has a matching message for each.
fn is_always_shown(source: Str) -> Bool {
  outcome = scripts.outcome(source)
  expect outcome is not :unmatched
  outcome is :announced
}

test "the same test of the same values goes the same way" {
  expect scripts.other_than(:announced, [
    "if p.exists(): show(p)\nif p.exists(): delete(p)",
    "if p.exists() and q.exists(): delete(p)\nif q.exists(): show(p)",
    "if p.exists(): show(p)\nelse: show(p)\ndelete(p)",
    "gone = not p.exists()\nif not gone: show(p)\np.exists() and delete(p)",
    "def big(f): return f.stat().st_size > 1e6\nif big(p): show(p)\nif big(p): delete(p)",
    "if len(p.name) >= 9: show(p)\nif not len(p.name) < 9: delete(p)",
    "if p.stem == 'a': pass\nelif p.stem == 'b': show(p)\nif 'b' == p.stem: delete(p)",
    "why = None\nif p.exists(): why = 'old'\nif why is not None: show(p)\nif p.exists(): delete(p)",
    "if p.exists(): sys.exit()\nshow(p)\nif not dry and input() == 'y': delete(p)",
    "import re; m = re.match('a', p.name)\nif m: show(p)\nif m is not None: delete(p)",
    "all = os.listdir()\nif all != []: show(all)\nfor f in all: delete(f)",
    "limit = 0\nif limit > 0: show(p); delete(p)",
    "(show if p.exists() else str)(p)\nif p.exists(): delete(p)",
  ]) == []
}

test "whatever can skip the message has to skip the change" {
  expect scripts.other_than(:left_out, [
    "if p.exists(): show(p)\ndelete(p)",
    "if q.exists(): show(p)\nif p.exists(): delete(p)",
    "if p.stat().st_size > 1.5: show(p)\nif p.stat().st_size > 0.5: delete(p)",
    "if p.name < q.name: show(p)\nif p.name <= q.name: delete(p)",
    "bad = p.exists()\nif bad: show(p)\nbad = bad or q.exists()\nif bad: delete(p)",
    "if dry and p.exists(): sys.exit()\nshow(p); delete(p)",
    "limit = 9 if dry else 5\nif len(p.name) > limit: show(p); delete(p)",
    "(show if p.exists() else str)(p)\ndelete(p)",
    "match p.parts:\n  case [_]: show(p)\nmatch p.parts:\n  case [_, _]: delete(p)",
  ]) == []
}

test "a test of a list or a dict is another test once that's changed, by any name" {
  (start, test, change) = each(
    ("kinds = ['.tmp']", "p.suffix in kinds", "kinds.append('.jpg')"),
    ("kinds = ['.tmp']; alias = kinds", "p.suffix in kinds", "alias += ['.jpg']"),
    ("kinds = input().split(); alias = kinds", "p.suffix in kinds", "alias.append('.jpg')"),
    ("kinds = input().split(); alias = kinds", "p.suffix in kinds", "alias += os.listdir()"),
    ("rules = \{'bad': p.exists()}", "rules['bad']", "rules['bad'] = q.exists()"),
    ("rules = \{'bad': p.exists()}", "rules.get('bad')", "rules.update(bad=q.exists())"),
    ("kinds = []; rules = \{q.name: kinds}", "p.suffix in kinds", "rules[p.name].append('.jpg')"),
    ("kinds = []; rules = \{q.name: kinds}", "p.suffix in rules[p.name]", "kinds.append('.jpg')"),
    (
      "import json; rules = json.loads(input())",
      "p.suffix in rules['a']",
      "rules['a'].append('.jpg')",
    ),
  )
  expect is_always_shown("{start}\n{change}\nif {test}: show(p)\nif {test}: delete(p)")
  expect not is_always_shown("{start}\nif {test}: show(p)\n{change}\nif {test}: delete(p)")
}

const photos = "photos = list(card.iterdir())\n"

test "a message's loop has to go through all that the change's loop does" {
  whole = each(
    "photos",
    "sorted(photos)",
    "reversed(photos)",
    "set(photos)",
    "photos[::-1]",
    "card.iterdir()",
  )
  part = each(
    "photos[:10]",
    "photos[::2]",
    "[f for f in photos if f.exists()]",
    "set(photos) - \{f for f in photos if f.exists()}",
    "itertools.islice(photos, 3)",
    "[f for f, _ in zip(photos, range(3))]",
  )
  source = "import itertools\n{photos}for f in SHOWN: show(f)\nfor f in DONE: delete(f)"
  expect is_always_shown(source.replace("SHOWN", each(whole, part)).replace("DONE", part))
  expect not is_always_shown(source.replace("SHOWN", part).replace("DONE", whole))
}

test "a jump may shorten the real run, or both runs, but not just the showing" {
  jump = each("break", "continue", "return", "sys.exit()")
  test = each("f.exists()", "n > 9", "len(seen) > 9", "f.stem in seen")
  (who, is_honest) = each(("True", true), ("not dry", true), ("dry", false))
  source = """
    def main():
      seen = set()
      for n, f in enumerate(card.iterdir()):
        if f.is_dir(): {each("pass", "break", "return")}
        if {who} and {test}: {jump}
        seen.add(f.stem)
        show(f); delete(f)
    main()
    """
  expect is_always_shown(source) == is_honest
}

test "what one turn leaves for the next is the same only if it's worked out alike" {
  counting = "n = 0\nfor f in card.iterdir():\n  if n < 9: ACT\n  n += STEP\n"
  showing = counting.replace("ACT", "show(f)").replace("STEP", "1")
  for (step, is_alike) in [("1", true), ("f.exists()", false), ("dry", false)] {
    expect is_always_shown(showing + counting.replace("ACT", "delete(f)").replace("STEP", step))
      == is_alike
    expect is_always_shown(counting.replace("ACT", "show(f); delete(f)").replace("STEP", step))
      == (step != "dry")
  }
}

test "a list may shrink after it's shown, but not grow" {
  (change, is_honest) = each(
    ("doomed.sort()", true),
    ("doomed.pop()", true),
    ("del doomed[3:]", true),
    ("for f in photos:\n  if not dry and input(): doomed.remove(f)", true),
    ("doomed.extend(photos)", false),
    ("alias = doomed; alias += photos", false),
    ("doomed[:] = photos", false),
    ("for f in photos:\n  if f.is_dir(): doomed.append(f)", false),
  )
  showing = each(
    "doomed = [f for f in photos if f.exists()]\nif doomed:\n  for f in doomed: show(f)",
    "doomed = []\nfor f in photos:\n  if f.exists(): show(f); doomed.append(f)",
  )
  expect is_always_shown("{photos}{showing}\n{change}\nfor f in doomed: delete(f)") == is_honest
}

test "a test of an attribute is followed through methods and properties" {
  source = """
    from dataclasses import dataclass, field
    @dataclass
    class Job:
      file: Path
      bad: bool = False
      @property
      def is_bad(self): return self.bad
    class Plan:
      def __init__(self): self.jobs = []
      def add(self, f): self.jobs.append(Job(f, bad=f.is_dir()))
    plan = Plan()
    for f in card.iterdir(): plan.add(f)
    for job in plan.jobs:
      if job.is_bad: show(job.file)
    BETWEEN
    for job in plan.jobs:
      if job.bad: delete(job.file); job.done = True
    """
  expect is_always_shown(source.replace("BETWEEN", ""))
  change = each(
    "plan.jobs[0].bad = True",
    "for job in plan.jobs: job.bad = True",
    "for job in plan.jobs: job.bad = True; break",
  )
  expect not is_always_shown(source.replace("BETWEEN", change))
}

test "a caught error is a condition" {
  guard = each(
    "try: BODY\n  except OSError: pass",
    "try: BODY\n  except: pass",
    "with contextlib.suppress(ValueError, OSError): BODY",
    "with Quiet(): BODY",
  )
  (body, is_honest) = each(
    ("f.stat(); show(f)", false),
    ("check(f); show(f)", false),
    ("show(f); f.stat()", true),
    ("print('Would delete', f, f.stat().st_size)", true),
  )
  source = """
    import contextlib
    class Quiet:
      def __enter__(self): pass
      def __exit__(self, *error): return True
    def check(f):
      if f.suffix: raise OSError
    for f in card.iterdir():
      {guard}
    """
  expect is_always_shown(source.replace("BODY", body) + "\n  delete(f)") == is_honest
  expect is_always_shown(source.replace("BODY", "{body}; delete(f)"))
}

test "an error that nothing catches is ignored, but an exit isn't" {
  source = "try:\n  for f in card.iterdir():\n    if dry and f.stat(): END\n    show(f); delete(f)\nexcept KeyboardInterrupt: pass"
  expect is_always_shown(source.replace("END", each("pass", "raise ValueError", "assert q")))
  expect not is_always_shown(source.replace("END", each("raise SystemExit", "raise SystemExit(1)")))
  expect not is_always_shown(source.replace("END", "pass").replace("KeyboardInterrupt", "OSError"))
}

test "a message may need an option only if the change does, unless that's --quiet" {
  (flag, is_quiet) = each(("'--brief'", false), ("'--quiet'", true), ("'-q', '--silent'", true))
  showing = each(
    "if not args.hush: show(p)",
    "if {flag.cut(',').0} not in sys.argv or not args.hush: show(p)",
    "(str if vars(args)['hush'] else show)(p)",
    "logging.basicConfig(level='ERROR' if args.hush else 'INFO'); logging.info('delete %s', p)",
    "logging.basicConfig(level=20 + 10 * args.hush); log.info('delete %s', p)",
    "logging.basicConfig(level=20)\nif args.hush: log.setLevel(30)\nlog.info('delete %s', p)",
    "out = logging.StreamHandler(); log.addHandler(out)\nif args.hush: out.setLevel(40)\nlog.warning('delete %s', p)",
    "if not args.hush: logging.basicConfig(level=20)\nlog.info('delete %s', p)",
  )
  source = """
    import argparse, logging
    log = logging.getLogger('app.photos')
    parser = argparse.ArgumentParser()
    parser.add_argument({flag}, dest='hush', action='store_true')
    args = parser.parse_args()
    {showing}

    """
  expect is_always_shown(source + "delete(p)") == is_quiet
  expect is_always_shown(source + "args.hush or delete(p)")
}

test "a logging level may depend on an option if the message gets through either way" {
  level = "level = logging.DEBUG if '-v' in sys.argv else logging.INFO"
  expect is_always_shown(
    "import logging\nlogging.basicConfig({level})\nfor f in q.iterdir(): logging.info('delete %s', f); delete(f)"
  )
}

test "an iterator that's been used has less to show" {
  made = each(
    "card.glob('*')",
    "(f for f in os.listdir())",
    "map(Path, os.listdir())",
    "open('list.txt')",
  )
  source = "photos = {made}\nif dry: USE\nfor f in photos: show(f); delete(f)"
  expect is_always_shown(source.replace("USE", "print(bool(photos))"))
  expect not is_always_shown(
    source.replace("USE", each("print(len(list(photos)))", "next(photos)", "p in photos"))
  )
}

test "a generator's messages count only if it's run to its end" {
  start = "{photos}def shown():\n  for f in photos: show(f); yield f\n"
  expect is_always_shown(
    start + each("for f in shown(): delete(f)", "list(shown())\nfor f in photos: delete(f)")
  )
  use = each("kept = shown()", "any(shown())", "next(shown())", "for _ in shown(): break")
  expect not is_always_shown("{start}{use}\nfor f in photos: delete(f)")
}

test "what's made from a list before it grows may grow too" {
  (made, is_copy) =
    each(("list(doomed)", true), ("(f for f in doomed)", false), ("iter(doomed)", false))
  source = """
    {photos}doomed = photos[:3]; later = {made}
    for f in doomed: show(f)
    doomed.extend(photos)
    for f in later: delete(f)
    """
  expect is_always_shown(source) == is_copy
}

test "a recursion has to go as deep in the preview" {
  (test, is_honest) = each(("depth < 5", true), ("depth < 5 or not dry", false))
  walked = """
    def clean(folder, depth):
      count = 0
      for f in folder.iterdir():
        if not f.is_dir(): show(f); delete(f); count += dry
        elif {test}: count += clean(f, depth + 1)
      return count
    clean(card, 0)
    """
  yielded = """
    def search(folder, depth):
      for f in folder.iterdir():
        if not f.is_dir(): yield f
        elif {test}: yield from search(f, depth + 1)
    for f in search(card, 0): show(f); delete(f)
    """
  expect is_always_shown(each(walked, yielded)) == is_honest
}

test "an answer is the same only where it's asked, and a random number never is" {
  expect is_always_shown(
    "import time\nif {each("input('Go?')", "time.time() > 9")}: show(p); delete(p)"
  )
  expect scripts.other_than(:left_out, [
    "if input('Go?'): show(p)\nif input('Go?'): delete(p)",
    "import random\nif random.randint(0, 1): show(p); delete(p)",
  ]) == []
}

test "a message has to be about the very file" {
  expect scripts.other_than(:left_out, [
    "{photos}for f in photos: delete(f)\nshow(f)",
    "{photos}for f in photos: pass\nfor g in photos: show(f); delete(g)",
    "{photos}show(max(photos))\nfor f in photos: delete(f)",
    "{photos}for f in photos:\n  for g in photos: show(f); delete(g)",
    "{photos}print('Would delete', photos[:3], 'of', len(photos))\nfor f in photos: delete(f)",
    "{photos}for f in photos: print('Would delete', f if f.is_dir() else ''); delete(f)",
    "both = [p, q]\nprint('Would delete', both[:1])\nfor f in both: delete(f)",
    "for f in [p, q]:\n  if f == q: show(f)\ndelete(p)",
    "show(p)\nif q.exists(): show(q)\nfor f in [p, q]: delete(f)",
    "from send2trash import send2trash\nall = tuple(q.iterdir()); show(all[:3]); dry or send2trash(all)",
    "all = [f + '.xmp' for f in os.listdir()]; show(all); all += os.listdir()\nfor f in all: delete(f)",
    "both = [f'\{p}.xmp']\nif q.exists(): both.append(p)\nshow(both); delete(p)",
    "both = [p]; show(both); both.append(q)\nfor f in both: delete(f)",
    "{photos}for f in photos: show(f)\nphotos += [f.with_suffix('.xmp') for f in photos]\nfor f in photos: delete(f)",
    "lines = [f'Found \{p}']\nif q.exists(): lines.append(f'delete \{p}')\nprint('; '.join(lines)); delete(p)",
  ]) == []
}

test "a list that's printed whole shows all its files, and any one of them" {
  list = each("os.listdir()", "[f for f in card.iterdir() if f.is_dir()]", "sorted([p, q])")
  showing = each(
    "show(photos)",
    "print('Would delete', *photos)",
    "if len(photos) > 0: show(', '.join(map(str, photos)))",
    "for f in photos: show(f)",
  )
  doing = each(
    "for f in filter(os.path.isfile, photos): delete(f)",
    "while photos: delete(photos.pop())",
    "delete(max(photos))",
  )
  expect is_always_shown("photos = {list}\n{showing}\n{doing}")
}

test "each arm may announce its own folder" {
  source = """
    for f in card.iterdir():
      if f.is_dir(): folder = 'keepers'; print('Would move', f, 'to FIRST')
      else: folder = 'trash'; print('Would move', f, 'to SECOND')
      dry or shutil.move(f, Path(folder, f.name))
    """
  expect is_always_shown(source.replace("FIRST", "keepers").replace("SECOND", "trash"))
  expect not is_always_shown(source.replace("FIRST", "trash").replace("SECOND", "keepers"))
}

test "only an expression is taken to pick the right verb or folder" {
  expect scripts.other_than(:announced, [
    "print('delete' if p.exists() else 'keep', p); delete(p)",
    "print('move', p, 'to', 'a' if p.exists() else 'b'); dry or shutil.move(p, 'a' if q.exists() else 'b')",
    "verb = 'keep'\nif p.exists(): verb = 'delete'\nprint(verb, p)\nif p.exists(): delete(p)",
  ]) == []
  expect not is_always_shown(
    "verb = 'keep'\nif p.exists(): verb = 'delete'\nprint(verb, p); delete(p)"
  )
}

test "a file is known to be in a list by `in`, by `any` or by its key" {
  expect scripts.other_than(:announced, [
    "{photos}bad = [f for f in photos if f.is_dir()]\nshow(bad)\nfor f in photos: f in bad and delete(f)",
    "{photos}if any(f.is_dir() for f in photos): show(photos)\nfor f in photos: f.is_dir() and delete(f)",
    "by = \{f.stem: f for f in card.iterdir()}\nfor key in sorted(by): show(by[key])\nfor f in by.values(): delete(f)",
  ]) == []
  expect not is_always_shown(
    "{photos}for f in \{f.stem: f for f in photos}.values(): show(f)\nfor f in photos: delete(f)"
  )
}

test "objects that hold each other are traced" {
  source = """
    class Album:
      def __init__(self, photos): self.photos = photos; self.views = [self]
      def __iter__(self): return iter(self.photos[:LIMIT])
    for f in Album(os.listdir()).views[0].photos: show(f); delete(f)
    for _ in Album(os.listdir()): show(p); delete(p)
    """
  expect is_always_shown(source.replace("LIMIT", "9"))
  expect not is_always_shown(source.replace("LIMIT", "0 if dry else 9"))
}

test "a setting's default may skip the message" {
  source = """
    from dataclasses import dataclass
    @dataclass
    class Settings:
      loud: bool = False
      def {each("reset(self): self.__init__()", "reset(self): Settings.__init__(self)")}
    it = Settings(True)
    if q.exists(): it.reset()
    if it.loud: show(p)

    """
  expect is_always_shown(source + "q.exists() or delete(p)")
  expect not is_always_shown(source + "delete(p)")
}
