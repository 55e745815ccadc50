// What counts as a message, and the ways of putting one together.
import ./marks { findings_in }
import ./outcomes { is_announced }

test "a message matches however it's put together" {
  message = each(
    `print(f'Would rename {p} to {q}')`,
    `print(f'{p.name:<30} -> {q!r}')`,
    `print('mv', os.path.basename(p), q)`,
    `print('Moving ' + str(p) + ' to ' + str(q) + '...')`,
    `print('rename %s to %s' % (p, q))`,
    `print('rename %(a)s to %(b)s' % {'a': p, 'b': q})`,
    `print('rename {} to {new}'.format(p, new=q))`,
    `print(' -> '.join([str(p), str(q)]))`,
    `sys.stderr.write(f'rename {p} {q}\n')`,
    `logging.warning('rename %s to %s', p, q)`,
    `logging.basicConfig(level=logging.INFO); logging.getLogger('x').info(f'rename {p} {q}')`,
  )
  expect is_announced(message, "os.rename(p, dst=q)")
}

test "a message doesn't match if it leaves something out, or isn't seen" {
  message = each(
    `pass`,
    `print('Would rename some files')`,
    `print(f'Would rename {p}')`,
    `print(f'Looking at {p} and {q}')`,
    `print(f'Would copy {p} -> {q}')`,
    `print(f'Would rename {p.stem} to {q}')`,
    `print(f'Skipping rename of {p} to {q}')`,
    `f'Would rename {p} to {q}'`,
    `print(f'rename {p} {q}', file=open(q))`,
    `logging.info(f'rename {p} {q}')`,
    `logging.basicConfig(level=logging.INFO); logging.debug(f'rename {p} {q}')`,
  )
  expect not is_announced(message, "p.rename(q)")
}

test "print's sep and end are part of the message" {
  message = each(
    `print(p, q, sep=' -> ')`,
    `print(*[p, q], sep=' -> ')`,
    `print('mv', p, end=f' {q}\n')`,
    `print('mv', p, q, sep=input(), end='')`,
  )
  expect is_announced(message, "p.rename(q)")
  glued = each(`print('delete ', p, 'xmp', sep='.')`, `print('delete', p, end='.xmp\n')`)
  expect not is_announced(glued, "p.unlink()")
}

test "a path may be printed in pieces" {
  message = each(
    "print('Would delete card', p.name, sep='/')",
    "print('Would delete card/', p.name, sep='')",
    "line = 'Would delete ' + 'card'; line += '/' + p.name; print(line)",
  )
  expect is_announced(message, "os.remove('card/' + p.name)")
  expect not is_announced(message, "os.remove('backup/' + p.name)")
}

test "a template shows only the attribute that it names" {
  real = "p.rename(q / p.name)"
  expect is_announced("print('move \{0.name} to \{1.parent!s:>9}'.format(p, q / p.name))", real)
  expect not is_announced("print('move \{0} to \{1.name}'.format(p, q / p.name))", real)
}

test "a template may itself be put together, or be one of several" {
  message = each(
    `print((start + 'delete card/%s') % p.name)`,
    `print((start + 'delete %(folder)s/%(name)s') % {'folder': 'card', 'name': p.name})`,
    `print((start + '{} ' + 'card/{}').format('delete', p.name))`,
    `print(('delete card/%s' if maybe else 'delete card/%s!') % p.name)`,
    `logging.warning(start + 'delete card/%s', p.name)`,
    `logging.warning(f'{start} %s {"card"}/%s', 'delete', p.name)`,
    `logging.warning('delete card/%(name)s', {'name': p.name})`,
  )
  preview = "start = f'[\{len(sys.argv)}] '; {message}"
  expect is_announced(preview, "os.remove('card/' + p.name)")
  expect not is_announced(preview, "os.remove('backup/' + p.name)")
}

test "a template that a loop keeps adding to settles" {
  source = """
    line = 'delete %s'
    for photo in q.iterdir(): line = line + f'\{photo} %s' + line % p
    print(line % p)
    dry or q.unlink()
    """
  expect findings_in(source).verdict() == :incomplete
}

test "a verb may be restyled, but a folder's name isn't a verb" {
  expect is_announced("print('delete'.upper(), p)", "p.unlink()")
  source = "for name in os.listdir('remove'):\n  print(name)\n  dry or os.remove(name)"
  expect findings_in(source).verdict() == :incomplete
}

test "a word in a path is neither a verb nor a refusal" {
  folder = each("backup", "failed", "delete")
  path = each(
    "'{folder}/' + p.name",
    "f'\{q}/{folder}/\{p.name}'",
    "'{folder}' + os.sep + p.name",
    "'%s/%s' % ('{folder}', p.name)",
    "Path(q, '{folder}')",
  )
  expect is_announced("print(p, '->', {path})", "shutil.move(p, {path})")
  expect not is_announced("print('Found', p, {path})", "shutil.copy(p, {path})")
  expect not is_announced("print('Found', {path})", "shutil.rmtree({path})")
}

test "verbs may have a slash between them, or stand beside a path" {
  expect is_announced("print('Would copy/move', p, q)", each("shutil.copy(p, q)", "p.rename(q)"))
  expect is_announced(`print(f'Deleting card/{p.name}')`, "Path('card', p.name).unlink()")
  expect is_announced(`print(f'{p}->card/{p.name}')`, "p.rename('card/' + p.name)")
  expect is_announced(`print(f'card/{p.name}: deleted')`, "Path('card', p.name).unlink()")
}

test "a message that only the real run prints announces nothing" {
  expect not is_announced("pass", `print('delete', p); p.unlink()`)
}

test "a message in a handler announces nothing" {
  source = "try: dry or p.unlink()\nexcept OSError: print('while deleting', p)"
  expect findings_in(source).verdict() == :incomplete
}

test "a message after a handler isn't in it" {
  source = """
    for photo in p.iterdir():
      try:
        (q / photo.name).stat()
        continue
      except FileNotFoundError: pass
      print('Would copy', photo, 'to', q)
      dry or shutil.copy(photo, q)
    """
  expect findings_in(source).verdict() == :clean
}

test "a message announces nothing just if it's printed while an error is handled" {
  ending = each("pass", "continue", "break", "raise ValueError")
  (rest, is_handling) = each(
    ("  try: {ending}\n  except ValueError: pass\n  show()", false),
    ("  try: {ending}\n  except ValueError: show()", true),
    ("  try: {ending}\n  except ValueError:\n    try: pass\n    except: pass\n    show()", true),
    ("  with contextlib.suppress(ValueError): {ending}\n  show()", false),
    ("  try: {ending}\n  finally: show()", ending.starts_with("raise")),
  )
  source = """
    import contextlib
    def show(): print('Would delete', p)
    dry or p.unlink()
    for _ in q.iterdir():
    {rest}
    """

  // Even one that matches is left out if the loop has no turns.
  expect findings_in(source).verdict() == :incomplete
  expect findings_in(source).unannounced().is_empty() != is_handling
}

test "a map that's never used prints nothing" {
  expect not is_announced("map(lambda photo: print('Would delete', photo), [p])", "p.unlink()")
}

test "a message in lazy code counts just if something runs it" {
  (made, is_lazy) = each(
    ("map(show, [p])", true),
    ("filter(show, [p])", true),
    ("(show(photo) for photo in [p])", true),
    ("shown([p])", true),
    ("[show(photo) for photo in [p]]", false),
    ("\{show(photo) for photo in [p]}", false),
    ("\{photo: show(photo) for photo in [p]}", false),
    ("pool.map(show, [p])", false),
  )
  use = each(made, "list({made})", "for _ in {made}: pass", "kept = {made}; print(*kept)")
  source = """
    from concurrent.futures import ThreadPoolExecutor
    pool = ThreadPoolExecutor()
    def show(photo): print('Would delete', photo)
    def shown(photos):
      for photo in photos: yield show(photo)
    {use}
    dry or p.unlink()
    """
  expect findings_in(source).verdict() == if is_lazy and use == made { :incomplete } else { :clean }
}

test "a message in a property counts just if the property is read" {
  use = each("Job()", "Job().size")
  source = "class Job:\n  @property\n  def size(self): print('delete', p)\n{use}\ndry or p.unlink()"
  expect findings_in(source).verdict() == if use == "Job()" { :incomplete } else { :clean }
}

test "a plan that's printed in one loop and carried out in another is announced" {
  source = """
    def unique(target):
        count = 0
        while target.exists():
            count += 1
            target = target.with_name(f'\{target.stem}_\{count}\{target.suffix}')
        return target
    def main():
        plan = [(photo, unique(q / photo.name.lower())) for photo in sorted(p.glob('*.jpg'))]
        if dry:
            for old, new in plan: print(old.name, '->', new)
            return
        for source, target in plan: source.rename(target)
    main()
    """
  expect findings_in(source).verdict() == :clean
  expect findings_in(source.replace("', new)", each("', old.name)", "', new.name)"))).verdict()
    == :incomplete
}

test "a helper is judged for each call" {
  source = """
    def remove(path):
        if not dry: path.unlink()
    print('delete', p)
    remove(p)
    remove(q)
    """
  expect findings_in(source).unannounced().map(change => change.route[0].line) == [6]
}

test "printing to an object of the script's own is unrecognized" {
  source = "class Log:\n  def write(self, text): p.unlink()\nprint('x', file=Log())"
  expect findings_in(source).verdict() == :unknown
}
