import ./marks { findings_in, mismarked }
import ./outcomes { is_clean }

// Whether a move is announced, if `m` is an object whose class ends with these lines.
fn is_move_announced(members: Str, message: Str, decorator: Str = "dataclass") -> Bool {
  source = """
    import logging
    from dataclasses import dataclass, field
    @{decorator}
    class Step:
      src: Path
      dst: Path
      {members}
    plan = [Step(photo, q / photo.name) for photo in p.iterdir()]
    for m in plan:
      if dry: {message}
      else: m.src.rename(m.dst)
    """
  is_clean(source)
}

fn method(name: Str, text: Str = "move \{self.src} -> \{self.dst}") -> Text {
  "def {name}(self, *_): return f'{text}'"
}

test "an object shows what its __str__ returns" {
  message = each(
    `print(m)`,
    `print(str(m))`,
    `print(f'[dry run] {m}')`,
    `print(f'{m!s:>70}')`,
    `print('%s' % m)`,
    `print('{}'.format(m))`,
    `print(format(m))`,
    `print(*plan)`,
    `print('; '.join(map(str, plan)))`,
    `logging.warning(m)`,
    `logging.warning('would %s', m)`,
  )
  expect is_move_announced(method(each("__str__", "__repr__")), message)
  expect not is_move_announced(method("__str__", "move \{self.src} -> \{self.dst.name}"), message)
  expect not is_move_announced(method("__str__", "copy \{self.src} -> \{self.dst}"), message)
}

test "repr and a list don't use __str__" {
  message = each(
    `print(repr(m))`,
    `print(f'{m!r}')`,
    `print(f'{m=}')`,
    `print('%r' % m)`,
    `print('{!r}'.format(m))`,
    `print(plan)`,
  )
  expect is_move_announced(method("__repr__") + "\n  " + method("__str__", "step"), message)
  expect not is_move_announced(method("__str__") + "\n  " + method("__repr__", "step"), message)
}

test "only a template's field uses __format__" {
  expect is_move_announced(method("__format__"), each(`print(f'{m}')`, `print('{}'.format(m))`))
  expect not is_move_announced(method("__format__"), each(`print(m)`, `print('%s' % m)`))
}

test "a dataclass shows its fields, unless they're hidden" {
  message = "print('Would move', m)"
  expect is_move_announced(each("", "error: int = 0", "size: int = field(repr=False)"), message)
  expect not is_move_announced("", "print(m)")
  expect not is_move_announced("dst: Path = field(repr=False)", message)
  expect not is_move_announced("", message, "dataclass(repr=False)")
}

test "a named tuple shows its name and its fields" {
  source = "import collections\nm = collections.namedtuple('Move', 'a b')(p, q)\nprint(m)\n"
  expect findings_in(source + "dry or os.rename(*m)").verdict() == :clean
  expect findings_in(source + "dry or shutil.copy(*m)").verdict() == :incomplete
}

test "a template may name an object's attribute" {
  expect is_move_announced("", `print('move {0.src.name} to {0.dst}'.format(m))`)
  expect not is_move_announced("", `print('move {0.src} to {0.dst.name}'.format(m))`)
}

test "an object that's given as a path is the file that its __fspath__ returns" {
  source = """
    class Photo:
      def __init__(self, path): self.path = path
      def __fspath__(self): return str(self.path)
      def __str__(self): return str(self.path)
    photo = Photo(p)
    print('delete', photo)
    dry or {each("os.remove(photo)", "os.remove(path=photo)", "Path(photo).unlink()")}
    """
  expect findings_in(source).verdict() == :clean
  expect findings_in(source.replace("__str__", "describe")).verdict() == :incomplete
  elsewhere = source.replace("__str__(self): return str(", "__str__(self): return str(q / 'a' / ")
  expect findings_in(elsewhere).verdict() == :incomplete
}

test "showing an object hides nothing, even if it raises or holds itself" {
  source = """
    import logging
    from dataclasses import dataclass
    class Broken:
      def __str__(self): raise ValueError
    logging.info('%s', Broken())
    @dataclass
    class Folder:
      inside: list
      def __str__(self): return ''.join(f'\{each} \{each!r}' for each in self.inside)
    top = Folder([])
    top.inside.append(top)
    print(top)
    p.unlink()  # both
    """
  expect mismarked(source) == []
}
