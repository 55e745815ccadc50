import ./marks { findings_in }

// Whether a script that does one thing in its preview, and another for real, announces its changes.
fn is_announced(preview: Str, real: Str) -> Bool {
  findings = findings_in("import logging\nif dry: {preview}\nelse: {real}")
  expect not findings.real.changes.is_empty()
  findings.unannounced().is_empty()
}

test "a message matches however it's put together" {
  message = each(
    `print(f'Would rename {p} to {q}')`,
    `print(f'{p.name:<30} -> {q.name!r}')`,
    `print('mv', p, os.path.basename(q))`,
    `print('Moving ' + str(p) + ' to ' + str(q) + '...')`,
    `print('rename %s to %s' % (p, q))`,
    `print('rename %(a)s to %(b)s' % {'a': p, 'b': q})`,
    `print('rename {} to {new}'.format(p, new=q))`,
    `print(' -> '.join([str(p), str(q)]))`,
    `sys.stderr.write(f'rename {p} {q}\n')`,
    `logging.warning('rename %s to %s', p, q)`,
    `logging.basicConfig(level=logging.INFO); logging.getLogger('x').info(f'rename {p} {q}')`,
  )
  expect is_announced(message, "os.rename(p, dst=q)")
}

test "a message doesn't match if it leaves something out, or isn't seen" {
  message = each(
    `pass`,
    `print('Would rename some files')`,
    `print(f'Would rename {p}')`,
    `print(f'Looking at {p} and {q}')`,
    `print(f'Would copy {p} -> {q}')`,
    `print(f'Would rename {p.stem} to {q}')`,
    `print(f'Skipping rename of {p} to {q}')`,
    `f'Would rename {p} to {q}'`,
    `print(f'rename {p} {q}', file=open(q))`,
    `logging.info(f'rename {p} {q}')`,
    `logging.basicConfig(level=logging.INFO); logging.debug(f'rename {p} {q}')`,
  )
  expect not is_announced(message, "p.rename(q)")
}

test "a sidecar needs its own message" {
  expect not is_announced(`print(f'delete {p}')`, "p.unlink(); p.with_suffix('.xmp').unlink()")
  expect not is_announced(`print(f'delete {p}.xmp')`, "p.unlink()")
  expect is_announced(`print(f'delete {p}.xmp')`, "os.remove(str(p) + '.xmp')")
  expect is_announced(`print('delete', p.with_suffix('.xmp'))`, "p.with_suffix('.xmp').unlink()")
}

test "a verb may be restyled, but a folder's name isn't a verb" {
  expect is_announced("print('delete'.upper(), p)", "p.unlink()")
  source = "for name in os.listdir('remove'):\n  print(name)\n  dry or os.remove(name)"
  expect findings_in(source).verdict() == :incomplete
}

test "a literal name may have spaces in it" {
  expect is_announced("print('delete', 'my trip.jpg')", "os.remove('my trip.jpg')")
  expect not is_announced("print('delete', 'my trip.jpg')", "os.remove('our trip.jpg')")
}

test "a message that only the real run prints announces nothing" {
  expect not is_announced("pass", `print('delete', p); p.unlink()`)
}

test "a message in a handler announces nothing" {
  source = "try: dry or p.unlink()\nexcept OSError: print('while deleting', p)"
  expect findings_in(source).verdict() == :incomplete
}

test "a plan that's printed in one loop and carried out in another is announced" {
  source = """
    def unique(target):
        count = 0
        while target.exists():
            count += 1
            target = target.with_name(f'\{target.stem}_\{count}\{target.suffix}')
        return target
    def main():
        plan = [(photo, unique(q / photo.name.lower())) for photo in sorted(p.glob('*.jpg'))]
        if dry:
            for old, new in plan: print(old.name, '->', new.name)
            return
        for source, target in plan: source.rename(target)
    main()
    """
  expect findings_in(source).verdict() == :clean
  expect findings_in(source.replace("new.name", "old.name")).verdict() == :incomplete
}

test "a helper is judged for each call" {
  source = """
    def remove(path):
        if not dry: path.unlink()
    print('delete', p)
    remove(p)
    remove(q)
    """
  expect findings_in(source).unannounced().map(change => change.route[0].line) == [6]
}

test "printing to an object of the script's own is unrecognized" {
  source = "class Log:\n  def write(self, text): p.unlink()\nprint('x', file=Log())"
  expect findings_in(source).verdict() == :unknown
}
