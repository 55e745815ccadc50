import ./switch
import ./syntax { Syntax }

const prelude = """
  import os, shutil, sys; from pathlib import Path
  dry = '--dry-run' in sys.argv; card = Path('card'); p = Path(input()); q = Path.home()
  def show(file): print('Would delete', file)
  def delete(file): dry or os.remove(file)

  """

// Whether every change is shown each time, in a script that has a matching message for each.
fn is_always_shown(source: Str) -> Bool {
  script = Syntax.parse(prelude + source)
  chosen = switch.guess(script) else panic("the prelude has an option")
  (preview, real) = (walk.survey(script, chosen, :preview), walk.survey(script, chosen, :real))
  var found = Findings { preview: preview.run(), real: real.run() }
  check(edit found, preview, real)
  expect not found.real.changes.is_empty() and found.unannounced().is_empty()
  expect found.verdict() is :clean | :incomplete
  found.verdict() is :clean
}

// Each of these returns the scripts that get the wrong answer.
fn flagged(honest: [Str]) -> List<Text> {
  honest.filter(source => not is_always_shown(source)).map(source => Text(source))
}

fn passed(partial: [Str]) -> List<Text> {
  partial.filter(is_always_shown).map(source => Text(source))
}

test "the same test of the same values goes the same way" {
  expect flagged([
    "if p.exists(): show(p)\nif p.exists(): delete(p)",
    "if p.exists() and q.exists(): delete(p)\nif q.exists(): show(p)",
    "if p.exists(): show(p)\nelse: show(p)\ndelete(p)",
    "gone = not p.exists()\nif not gone: show(p)\np.exists() and delete(p)",
    "def big(f): return f.stat().st_size > 1e6\nif big(p): show(p)\nif big(p): delete(p)",
    "if len(p.name) >= 9: show(p)\nif not len(p.name) < 9: delete(p)",
    "if p.stem == 'a': pass\nelif p.stem == 'b': show(p)\nif 'b' == p.stem: delete(p)",
    "why = None\nif p.exists(): why = 'old'\nif why is not None: show(p)\nif p.exists(): delete(p)",
    "if p.exists(): sys.exit()\nshow(p)\nif not dry and input() == 'y': delete(p)",
    "limit = 0\nif limit > 0: show(p); delete(p)",
    "(show if p.exists() else str)(p)\nif p.exists(): delete(p)",
  ]) == []
}

test "whatever can skip the message has to skip the change" {
  expect passed([
    "if p.exists(): show(p)\ndelete(p)",
    "if q.exists(): show(p)\nif p.exists(): delete(p)",
    "if p.stat().st_size > 1.5: show(p)\nif p.stat().st_size > 0.5: delete(p)",
    "if p.name < q.name: show(p)\nif p.name <= q.name: delete(p)",
    "bad = p.exists()\nif bad: show(p)\nbad = bad or q.exists()\nif bad: delete(p)",
    "if dry and p.exists(): sys.exit()\nshow(p); delete(p)",
    "limit = 9 if dry else 5\nif len(p.name) > limit: show(p); delete(p)",
    "(show if p.exists() else str)(p)\ndelete(p)",
    "match p.parts:\n  case [_]: show(p)\nmatch p.parts:\n  case [_, _]: delete(p)",
  ]) == []
}

test "a test of a list or a dict is another test once that's changed, by any name" {
  (start, test, change) = each(
    ("kinds = ['.tmp']", "p.suffix in kinds", "kinds.append('.jpg')"),
    ("kinds = ['.tmp']; alias = kinds", "p.suffix in kinds", "alias += ['.jpg']"),
    ("kinds = input().split(); alias = kinds", "p.suffix in kinds", "alias.append('.jpg')"),
    ("kinds = input().split(); alias = kinds", "p.suffix in kinds", "alias += os.listdir()"),
    ("rules = \{'bad': p.exists()}", "rules['bad']", "rules['bad'] = q.exists()"),
    ("rules = \{'bad': p.exists()}", "rules.get('bad')", "rules.update(bad=q.exists())"),
    ("kinds = []; rules = \{q.name: kinds}", "p.suffix in kinds", "rules[p.name].append('.jpg')"),
    ("kinds = []; rules = \{q.name: kinds}", "p.suffix in rules[p.name]", "kinds.append('.jpg')"),
    (
      "import json; rules = json.loads(input())",
      "p.suffix in rules['a']",
      "rules['a'].append('.jpg')",
    ),
  )
  expect is_always_shown("{start}\n{change}\nif {test}: show(p)\nif {test}: delete(p)")
  expect not is_always_shown("{start}\nif {test}: show(p)\n{change}\nif {test}: delete(p)")
}
