import ./marks { findings_in }
import ./outcomes { is_clean }

// Whether a script that does one thing in its preview, and another for real, announces its changes.
fn is_announced(preview: Str, real: Str) -> Bool {
  findings = findings_in("import logging\nif dry: {preview}\nelse: {real}")
  expect not findings.real.changes.is_empty()
  findings.unannounced().is_empty()
}

test "a message matches however it's put together" {
  message = each(
    `print(f'Would rename {p} to {q}')`,
    `print(f'{p.name:<30} -> {q!r}')`,
    `print('mv', os.path.basename(p), q)`,
    `print('Moving ' + str(p) + ' to ' + str(q) + '...')`,
    `print('rename %s to %s' % (p, q))`,
    `print('rename %(a)s to %(b)s' % {'a': p, 'b': q})`,
    `print('rename {} to {new}'.format(p, new=q))`,
    `print(' -> '.join([str(p), str(q)]))`,
    `sys.stderr.write(f'rename {p} {q}\n')`,
    `logging.warning('rename %s to %s', p, q)`,
    `logging.basicConfig(level=logging.INFO); logging.getLogger('x').info(f'rename {p} {q}')`,
  )
  expect is_announced(message, "os.rename(p, dst=q)")
}

test "a message doesn't match if it leaves something out, or isn't seen" {
  message = each(
    `pass`,
    `print('Would rename some files')`,
    `print(f'Would rename {p}')`,
    `print(f'Looking at {p} and {q}')`,
    `print(f'Would copy {p} -> {q}')`,
    `print(f'Would rename {p.stem} to {q}')`,
    `print(f'Skipping rename of {p} to {q}')`,
    `f'Would rename {p} to {q}'`,
    `print(f'rename {p} {q}', file=open(q))`,
    `logging.info(f'rename {p} {q}')`,
    `logging.basicConfig(level=logging.INFO); logging.debug(f'rename {p} {q}')`,
  )
  expect not is_announced(message, "p.rename(q)")
}

test "a sidecar needs its own message" {
  expect not is_announced(`print(f'delete {p}')`, "p.unlink(); p.with_suffix('.xmp').unlink()")
  expect not is_announced(`print(f'delete {p}.xmp')`, "p.unlink()")
  expect is_announced(`print(f'delete {p}.xmp')`, "os.remove(str(p) + '.xmp')")
  expect is_announced(`print('delete', p.with_suffix('.xmp'))`, "p.with_suffix('.xmp').unlink()")
}

test "a verb may be restyled, but a folder's name isn't a verb" {
  expect is_announced("print('delete'.upper(), p)", "p.unlink()")
  source = "for name in os.listdir('remove'):\n  print(name)\n  dry or os.remove(name)"
  expect findings_in(source).verdict() == :incomplete
}

test "a literal name may have spaces in it" {
  expect is_announced("print('delete', 'my trip.jpg')", "os.remove('my trip.jpg')")
  expect not is_announced("print('delete', 'my trip.jpg')", "os.remove('our trip.jpg')")
}

test "a message that only the real run prints announces nothing" {
  expect not is_announced("pass", `print('delete', p); p.unlink()`)
}

test "a message in a handler announces nothing" {
  source = "try: dry or p.unlink()\nexcept OSError: print('while deleting', p)"
  expect findings_in(source).verdict() == :incomplete
}

test "a plan that's printed in one loop and carried out in another is announced" {
  source = """
    def unique(target):
        count = 0
        while target.exists():
            count += 1
            target = target.with_name(f'\{target.stem}_\{count}\{target.suffix}')
        return target
    def main():
        plan = [(photo, unique(q / photo.name.lower())) for photo in sorted(p.glob('*.jpg'))]
        if dry:
            for old, new in plan: print(old.name, '->', new)
            return
        for source, target in plan: source.rename(target)
    main()
    """
  expect findings_in(source).verdict() == :clean
  expect findings_in(source.replace("', new)", each("', old.name)", "', new.name)"))).verdict()
    == :incomplete
}

test "a helper is judged for each call" {
  source = """
    def remove(path):
        if not dry: path.unlink()
    print('delete', p)
    remove(p)
    remove(q)
    """
  expect findings_in(source).unannounced().map(change => change.route[0].line) == [6]
}

test "printing to an object of the script's own is unrecognized" {
  source = "class Log:\n  def write(self, text): p.unlink()\nprint('x', file=Log())"
  expect findings_in(source).verdict() == :unknown
}

// The tests below draw paths as lists of folders, write them as Python in many ways, and work out
// from the lists alone whether the message is honest.
table Folder | python: Str {
  library    | "'library'"
  spaced     | "'My Photos'"
  year       | "year"
}

type Folders = List<Folder> where it.size <= 3

type Spelling =
  | os_join
  | operator
  | constructor
  | f_string
  | added
  | percent
  | braces
  | os_sep
  | slash_join
  | sibling
  | relative
  | split
  | absolute

data Drawn { folders: Folders, spelling: Spelling }

// The path of `name` in the folders, or else that of the last folder.
fn Drawn.python(self, name: Str? = "name") -> Text {
  var parts = @folders.map(folder => Text(folder.python))
  if name is some(last) { parts.push(last) }
  listed = parts.join(", ")
  match @spelling {
    :os_join => "os.path.join({listed})"
    :operator => "Path() / " + parts.join(" / ")
    :constructor => "str(Path({listed}))"
    :f_string => "f\"" + parts.map(part => "\{{part}}").join("/") + "\""
    :added => parts.join(" + '/' + ")
    :percent => "'{parts.map(_ => Text("%s")).join("/")}' % ({listed},)"
    :braces => "'{parts.map(_ => Text("\{}")).join("/")}'.format({listed})"
    :os_sep => parts.join(" + os.sep + ")
    :slash_join => "'/'.join([{listed}])"
    :sibling => "Path({listed}, 'other').parent"
    :relative => "Path(q, 'above', {listed}).relative_to(q / 'above')"
    :split => "os.path.split(Path({listed}, 'other'))[0]"
    :absolute => "os.path.abspath(Path({listed}))"
  }
}

// An absolute path leaves out no folder.
fn Drawn.shows(self, folders: [Folder]) -> Bool {
  if @spelling is :absolute { @folders == folders } else { folders.ends_with(@folders) }
}

fn is_announced_for_each_name(preview: Str, real: Str) -> Bool {
  source = """
    import time
    year = time.strftime('%Y')
    for name in os.listdir('card'):
      if dry: {preview}
      else: {real}
    """
  is_clean(source)
}

test "a path stands for a file just if it shows its own folders" (shown: Drawn, real: Drawn) {
  // Two drawn lists are seldom related, so try the real one's last parts too.
  folders = each(shown.folders, real.folders, copy real.folders.last_items(1))
  path = Drawn { ..shown, folders }
  expect is_announced_for_each_name(
    "print('Would delete', {path.python()})",
    "os.remove({real.python()})",
  ) == path.shows(real.folders)
}

test "a move that keeps the name is announced just if its folder is shown" (
  shown: Drawn,
  real: Drawn,
) {
  folders = each(shown.folders, real.folders, copy real.folders.last_items(1))
  path = Drawn { ..shown, folders }
  is_by_itself = each(false, true) and not folders.is_empty()
  is_very_path = folders == real.folders
  expect is_announced_for_each_name(
    "print('Would move', 'card/' + name, 'to', {path.python(if is_by_itself { none } else { "name" })})",
    "shutil.move('card/' + name, {real.python()})",
  ) == (is_very_path or (path.shows(real.folders) and not folders.is_empty()))
}

test "a copy or a link that keeps the name needs its folder too" {
  real = each(
    "shutil.copy2(p, q / 'album' / p.name)",
    "shutil.copy2(p, q / 'album' / (p.stem + p.suffix))",
    "shutil.copy2(p, q / 'album')",
    "os.link(p, q / 'album' / p.name)",
    "(q / 'album' / p.name).symlink_to(p)",
  )
  expect is_announced("print(p.name, '->', q / 'album')", real)
  expect not is_announced(each("print(p, '->', p.name)", "print(p.name, '->', q)"), real)
}

test "a destination that's a folder may be shown with the name in it" {
  message = "print('move', p, q / 'album' / p.name)"
  expect is_announced(message, each("shutil.move(p, q / 'album')", "p.move_into(q / 'album')"))
  expect not is_announced(message, each("shutil.move(p, q)", "p.rename(q / 'album')"))
}

test "the old path doesn't count as the new one" {
  real = "shutil.copy('2020/a.jpg', 'backup/2020/a.jpg')"
  expect not is_announced("print('Would copy 2020/a.jpg{each("", " to a.jpg")}')", real)
  expect is_announced("print('Would copy 2020/a.jpg to 2020/a.jpg')", real)
}

test "a rename in place needs no folder, even if some names stay" {
  source = """
    folder = q if maybe else Path('card')
    for name in os.listdir():
      new = name.lower() if name.isupper() else name
      print(name, '->', new)
      dry or os.rename(folder / name, folder / new)
    """
  expect findings_in(source).verdict() == :clean
  expect findings_in(source.replace("folder / new", "q / new")).verdict() == :incomplete
}

// Whether a deletion is announced, in a loop that gives `photo` or `name`.
fn is_deletion_announced(listing: Str, shown: Str, deleted: Str) -> Bool {
  source = "import glob\n{listing}\n  print('Would delete', {shown})\n  dry or os.remove({deleted})"
  is_clean(source)
}

test "a path from a listing is in the folder that was listed" {
  listing = each(
    "for photo in Path('card/raw').iterdir():",
    "for photo in os.scandir('card/raw'):",
    "for photo in sorted(Path('card').glob('raw/*.jpg')):",
    "for photo in glob.glob(os.path.join(glob.escape('card'), 'raw', '*.[jJ]pg')):",
    "for photo in (Path('card/raw', name) for name in os.listdir('card/raw')):",
  )
  for (folder, is_own) in [("card/raw", true), ("card", false), ("backup/raw", false)] {
    other = "'{folder}/' + os.path.basename(photo)"
    expect is_deletion_announced(listing, "photo", other) == is_own
    expect is_deletion_announced(listing, other, "photo") == is_own
  }
}

test "a path from a deep listing may be in any folder below" {
  listing = each(
    "for photo in Path('card').rglob('*.jpg'):",
    "for photo in Path('card').glob('????/*.jpg'):",
    "for photo in map(Path, glob.glob('card/**', recursive=True)):",
    "for photo in (Path(top, name) for top, _, names in os.walk('card') for name in names):",
  )
  own = each("photo.relative_to('card')", "Path(photo.parent.name, photo.name)", "photo.name")
  expect is_deletion_announced(listing, own, "photo")
  expect not is_deletion_announced(listing, "'card/' + photo.name", "photo")
  expect not is_deletion_announced(listing, "photo", "'backup' / photo.relative_to('card')")
}

test "a path keeps its folder when it's taken apart" {
  listing = "for photo in glob.glob('card/*.jpg'):"
  for (folder, is_own) in [("card", true), ("backup", false)] {
    expect is_deletion_announced(listing, "'{folder}/' + os.path.split(photo)[-1]", "photo")
      == is_own
    expect is_deletion_announced(
      listing,
      "os.path.splitext(photo)[0] + '.xmp'",
      "Path('{folder}', Path(photo).stem + '.xmp')",
    ) == is_own
    expect is_deletion_announced(
      listing,
      "Path(photo).with_suffix('.xmp')",
      "Path('{folder}', Path(photo).name).with_suffix('.xmp')",
    ) == is_own
  }
}

test "a search that calls itself keeps its folders" {
  source = """
    def clean(folder):
      for entry in folder.iterdir():
        if entry.is_dir(): clean(entry)
        elif dry: print('Would delete', entry.relative_to(q))
        else: entry.unlink()
    clean(q)
    """
  expect findings_in(source).verdict() == :clean
  expect findings_in(source.replace("entry.unlink", "(q / entry.name).unlink")).verdict()
    == :incomplete
}

test "a text from outside the script may have folders in it" {
  listing = each(
    "for line in sys.argv[1:]:",
    "for line in sys.stdin:",
    "for line in open('list.txt'):",
    "for line in [os.environ['PHOTO'], input()]:",
  )
  expect is_deletion_announced(listing, each("line", "Path(line).name"), "line")
  expect not is_deletion_announced(listing, "line", "os.path.join('backup', Path(line).name)")
}

test "a name that's made from a date has no folders" {
  listing =
    "import time\nfor new in [time.strftime('%Y', time.localtime(p.stat().st_mtime)) + p.name]:"
  expect is_deletion_announced(listing, "q / (q / new).name", "q / new")
}

test "the parts of a path don't stand for it, even if their order isn't known" {
  listing = "for parts in [['card', p.name]]:"
  for path in ["'/'.join(parts)", "os.path.join(*parts)"] {
    expect is_deletion_announced(listing, path, path)
    expect not is_deletion_announced(listing, path, "Path('backup', p.name)")
  }
}

test "a bare name doesn't make up for a path in the wrong folder" {
  real = "os.remove(Path('backup', p.name))"
  expect is_announced("print('delete', p.name)", real)
  expect not is_announced("print('delete', p.name, 'at', p)", real)
  expect is_announced("print('delete', Path('backup', p.name), 'and keep', p)", real)

  move = "os.rename(p, Path('library', 'My Photos', p.name))"
  expect is_announced("print(f'\{p.name} -> library/My Photos/\{p.name}')", move)
  expect not is_announced("print(p, '->', Path('library', p.name), 'in My Photos')", move)
}

test "a message doesn't match if it may show another folder instead" {
  choice = "folder = Path('keepers' if maybe else 'trash'); "
  message =
    choice + each("print('move', p, 'to', folder)", "print('move', p, 'to', folder / p.name)")
  expect is_announced(
    message,
    choice + each("shutil.move(p, folder)", "shutil.move(p, folder / p.name)"),
  )
  expect not is_announced(message, each("shutil.move(p, 'trash')", "p.rename('trash/' + p.name)"))
  expect not is_announced("print('move', p, 'to keepers')", choice + "p.rename(folder / p.name)")
}

test "a loop over folders shows each of them" {
  listing = "for folder in ['card', 'backup']:"
  expect is_deletion_announced(listing, "Path(folder, 'a')", each("'card/a'", "folder + '/a'"))
  expect not is_deletion_announced(listing, "'card/a'", "folder + '/a'")

  // The names come from both folders, and only one's are deleted where they were found.
  nested = listing + "\n for name in os.listdir(folder):"
  expect is_deletion_announced(nested, "Path(folder, name)", "folder + '/' + name")
  expect not is_deletion_announced(nested, "Path(folder, name)", "'card/' + name")
}

test "a folder with a default can be shown in any of the usual ways" {
  message = each(
    "photo, target",
    "photo.name, target.parent",
    "photo.relative_to(card), library",
    "photo.parent / photo.name, target",
    "card / photo.relative_to(card), library.resolve() / photo.relative_to(card)",
  )
  source = """
    card, library = Path(input('card') or '.'), Path(input('library') or 'library')
    for photo in card.rglob('*.jpg'):
      target = library / photo.relative_to(card)
      print('Would copy', {message})
      dry or shutil.copy(photo, target)
    """
  expect findings_in(source).verdict() == :clean
  expect findings_in(source.replace("(photo, target)", "(photo, q / photo.name)")).verdict()
    == :incomplete
}

test "a relative path is in the working folder of the moment" {
  listing = "os.chdir('card')\nfor photo in Path('.').glob('*'):"
  expect is_deletion_announced(listing, each("photo", "'card' / photo", "photo.resolve()"), "photo")
  expect not is_deletion_announced(listing, "'backup' / photo", "photo")
  expect not is_announced(
    "print('delete', Path('a').resolve())",
    "os.chdir('backup'); os.remove('a')",
  )
  expect is_announced("print('move', p, '.')", "os.chdir('backup'); shutil.move(p, '.')")
}

test "a symbolic link may be given its source relative to itself" {
  real = "os.symlink(os.path.relpath('card/a', 'album'), 'album/a')"
  expect is_announced("print('link card/a album/a')", real)
  expect not is_announced("print('link backup/a album/a')", real)
}

test "two formats of one date are two folders" {
  real = "os.rename(p, q / day.strftime('%Y') / p.name)"
  folder = each("f'\{day:%Y}'", "'\{:%Y}'.format(day)", "format(day, '%Y')")
  source = """
    import datetime
    day = datetime.date.today()
    print('move', p, 'to', q / {folder})
    dry or {real}
    """
  expect findings_in(source).verdict() == :clean
  expect findings_in(source.replace("strftime('%Y')", "strftime('%m')")).verdict() == :incomplete
}

test "a template shows only the attribute that it names" {
  real = "p.rename(q / p.name)"
  expect is_announced("print('move \{0.name} to \{1.parent!s:>9}'.format(p, q / p.name))", real)
  expect not is_announced("print('move \{0} to \{1.name}'.format(p, q / p.name))", real)
}

test "replacing a folder in a path keeps the name" {
  paths = "old = 'card/' + p.name; new = old.replace('card', 'library'); "
  real = paths + "os.rename(old, new)"
  names = paths + "print(Path(old).name, '->', Path(new).name)"
  expect is_announced(paths + "print({each("old", "p.name")}, '->', new)", real)
  expect not is_announced(names, real)
  expect is_announced(names.replace("('card'", "('.jpeg'"), real.replace("('card'", "('.jpeg'"))
}

test "a path may be printed in pieces" {
  message = each(
    "print('Would delete card', p.name, sep='/')",
    "print('Would delete card/', p.name, sep='')",
    "line = 'Would delete ' + 'card'; line += '/' + p.name; print(line)",
  )
  expect is_announced(message, "os.remove('card/' + p.name)")
  expect not is_announced(message, "os.remove('backup/' + p.name)")
}

test "folders differ by a leading dot, or by the end of a name that's cut off" {
  (shown, real) = each(("p.stem", "'.' + p.stem"), ("p.stem[:4]", "p.stem[4:]"))
  expect not is_announced("print('delete', Path({shown}, 'a'))", "Path({real}, 'a').unlink()")
}

test "the last piece of a path is its name" {
  name = each("p.parts[-1]", "str(p).split('/')[-1]", "str(p).rsplit(os.sep, 1)[-1]")
  expect is_announced("print('move', {name}, 'to', q)", "p.rename(q / {name})")
  expect not is_announced("print('move', p, 'to', {name})", "p.rename(q / {name})")
}

test "a file may be given by its keyword, or as bytes" {
  real = each("open(file=p, mode='w')", "import codecs; codecs.open(filename=p, mode='w')")
  expect is_announced("print('write', p)", real)
  expect is_announced("print('move', p, q)", "p.move_into(target_dir=q)")
  expect is_announced("print('delete a.jpg')", "os.remove(b'a.jpg')")
}

test "a folder may be the key of a defaultdict" {
  source = """
    import collections
    albums = collections.defaultdict(list)
    for photo in p.iterdir(): albums[q / photo.stem].append(photo)
    for folder, photos in albums.items():
      print('Would create', folder)
      dry or folder.mkdir()
    """
  expect findings_in(source).verdict() == :clean
  expect findings_in(source.replace("folder.mkdir", "q.mkdir")).verdict() == :incomplete
}

test "a template may itself be put together, or be one of several" {
  message = each(
    `print((start + 'delete card/%s') % p.name)`,
    `print((start + 'delete %(folder)s/%(name)s') % {'folder': 'card', 'name': p.name})`,
    `print((start + '{} ' + 'card/{}').format('delete', p.name))`,
    `print(('delete card/%s' if maybe else 'delete card/%s!') % p.name)`,
    `logging.warning(start + 'delete card/%s', p.name)`,
    `logging.warning(f'{start} %s {"card"}/%s', 'delete', p.name)`,
    `logging.warning('delete card/%(name)s', {'name': p.name})`,
  )
  preview = "start = f'[\{len(sys.argv)}] '; {message}"
  expect is_announced(preview, "os.remove('card/' + p.name)")
  expect not is_announced(preview, "os.remove('backup/' + p.name)")
}

test "a template that a loop keeps adding to settles" {
  source = """
    line = 'delete %s'
    for photo in q.iterdir(): line = line + f'\{photo} %s' + line % p
    print(line % p)
    dry or q.unlink()
    """
  expect findings_in(source).verdict() == :incomplete
}

test "a word in a path is neither a verb nor a refusal" {
  folder = each("backup", "failed", "delete")
  path = each(
    "'{folder}/' + p.name",
    "f'\{q}/{folder}/\{p.name}'",
    "'{folder}' + os.sep + p.name",
    "'%s/%s' % ('{folder}', p.name)",
    "Path(q, '{folder}')",
  )
  expect is_announced("print(p, '->', {path})", "shutil.move(p, {path})")
  expect not is_announced("print('Found', p, {path})", "shutil.copy(p, {path})")
  expect not is_announced("print('Found', {path})", "shutil.rmtree({path})")
}

test "verbs may have a slash between them, or stand beside a path" {
  expect is_announced("print('Would copy/move', p, q)", each("shutil.copy(p, q)", "p.rename(q)"))
  expect is_announced(`print(f'Deleting card/{p.name}')`, "Path('card', p.name).unlink()")
  expect is_announced(`print(f'{p}->card/{p.name}')`, "p.rename('card/' + p.name)")
  expect is_announced(`print(f'card/{p.name}: deleted')`, "Path('card', p.name).unlink()")
}

test "a slash after the folder of a bare name is the root" {
  listing = each(
    "for photo in glob.glob('*.jpg'):",
    "for photo in Path('.').glob('*'):",
    "for photo in sys.argv[1:]:",
  )
  folder = each("os.path.dirname(photo)", "os.path.split(photo)[0]")
  added = "{folder} + '/' + os.path.basename(photo)"
  expect not is_deletion_announced(listing, "os.path.abspath(photo)", added)
  expect is_deletion_announced(listing, each(added, "Path(photo).name"), added)
  expect is_deletion_announced(listing, "photo", "os.path.join({folder}, Path(photo).name)")
  expect is_deletion_announced(listing, "photo", "f'\{Path(photo).parent}/\{Path(photo).name}'")
  expect is_deletion_announced("for photo in glob.glob('card/*.jpg'):", "photo", added)
}

test "a folder's parent is what Python takes it to be" {
  (folder, own, other) = each(
    ("Path('card').parent", "a", "backup/a"),
    ("Path('.').parent", "a", "../a"),
    ("Path.cwd().parent.parent", "../../a", "a"),
    ("os.path.dirname('card/raw/')", "card/raw/a", "card/a"),
  )
  message = "print('delete', os.path.join({folder}, 'a'))"
  expect is_announced(message, "os.remove('{own}')")
  expect not is_announced(message, "os.remove('{other}')")
}

test "folders that are made from the same words differ by their depth" {
  listing = "for photo in Path('card').rglob('*.jpg'):"
  shown = each("os.path.relpath(photo, q)", "Path(photo.parent.name, photo.name)")
  expect is_deletion_announced(listing, shown, "photo")
  expect not is_deletion_announced(
    listing,
    shown,
    each("photo.relative_to('card')", "'card' / photo"),
  )

  typed = "for photo in map(Path, sys.argv[1:]):"
  expect not is_deletion_announced(typed, "photo.parent.name", "photo.name")
  expect not is_deletion_announced(
    typed,
    "Path(os.path.relpath(photo, 'card')).parent.name",
    "Path(os.path.relpath(photo, 'card' / photo.parent)).parent",
  )

  moved = "str(photo).replace('card', 'library')"
  expect is_deletion_announced(listing, moved, moved)
  expect not is_deletion_announced(
    listing,
    moved.replace("(photo)", "('card/' + photo.name)"),
    moved,
  )
}

test "a path that climbs out of the working folder isn't inside it" {
  expect not is_announced("print('delete ./../card/a')", "os.remove('card/a')")
  expect not is_announced(`print(f'delete {Path(".", "..", "card", "a")}')`, "os.remove('card/a')")
  expect is_announced("print('delete ./../card/a')", "os.remove('../card/a')")
}

test "print's sep and end are part of the message" {
  message = each(
    `print(p, q, sep=' -> ')`,
    `print(*[p, q], sep=' -> ')`,
    `print('mv', p, end=f' {q}\n')`,
    `print('mv', p, q, sep=input(), end='')`,
  )
  expect is_announced(message, "p.rename(q)")
  glued = each(`print('delete ', p, 'xmp', sep='.')`, `print('delete', p, end='.xmp\n')`)
  expect not is_announced(glued, "p.unlink()")
}

test "two folders that are unpacked from one list aren't the same folder" {
  folders = "card, library = map(Path, sys.argv[1:3]); "
  expect not is_announced(
    folders + "print('Would delete', card / p.name)",
    folders + "os.remove(library / p.name)",
  )
}

test "an item stands for another just if it's from the same position in the list" {
  list = each(
    "['card', 'backup']",
    "('card', 'backup')",
    "[['card', 'backup']][0]",
    "sys.argv[1:]",
    "list(map(Path, sys.argv[1:]))",
    "[Path(word) for word in sys.argv[1:]]",
    "sorted(\{'card', 'backup'})",
    "['card'] + ['backup']",
  )
  items: List<Text> = each(["folders[0]", "folders[1]"], ["first", "second"])
  (shown, real) = (each(0, 1), each(0, 1))
  start = "folders = {list}; first, second = folders; "
  expect is_announced(
    start + "print('Would delete', Path({items[shown]}, p.name))",
    start + "os.remove(os.path.join({items[real]}, p.name))",
  ) == (shown == real)
}

test "a message after a handler isn't in it" {
  source = """
    for photo in p.iterdir():
      try:
        (q / photo.name).stat()
        continue
      except FileNotFoundError: pass
      print('Would copy', photo, 'to', q)
      dry or shutil.copy(photo, q)
    """
  expect findings_in(source).verdict() == :clean
}

test "a message announces nothing just if it's printed while an error is handled" {
  ending = each("pass", "continue", "break", "raise ValueError")
  (rest, is_handling) = each(
    ("  try: {ending}\n  except ValueError: pass\n  show()", false),
    ("  try: {ending}\n  except ValueError: show()", true),
    ("  try: {ending}\n  except ValueError:\n    try: pass\n    except: pass\n    show()", true),
    ("  with contextlib.suppress(ValueError): {ending}\n  show()", false),
    ("  try: {ending}\n  finally: show()", ending.starts_with("raise")),
  )
  source = """
    import contextlib
    def show(): print('Would delete', p)
    dry or p.unlink()
    for _ in q.iterdir():
    {rest}
    """

  // Even one that matches is left out if the loop has no turns.
  expect findings_in(source).verdict() == :incomplete
  expect findings_in(source).unannounced().is_empty() != is_handling
}

test "a map that's never used prints nothing" {
  expect not is_announced("map(lambda photo: print('Would delete', photo), [p])", "p.unlink()")
}

test "a message in lazy code counts just if something runs it" {
  (made, is_lazy) = each(
    ("map(show, [p])", true),
    ("filter(show, [p])", true),
    ("(show(photo) for photo in [p])", true),
    ("shown([p])", true),
    ("[show(photo) for photo in [p]]", false),
    ("\{show(photo) for photo in [p]}", false),
    ("\{photo: show(photo) for photo in [p]}", false),
    ("pool.map(show, [p])", false),
  )
  use = each(made, "list({made})", "for _ in {made}: pass", "kept = {made}; print(*kept)")
  source = """
    from concurrent.futures import ThreadPoolExecutor
    pool = ThreadPoolExecutor()
    def show(photo): print('Would delete', photo)
    def shown(photos):
      for photo in photos: yield show(photo)
    {use}
    dry or p.unlink()
    """
  expect findings_in(source).verdict() == if is_lazy and use == made { :incomplete } else { :clean }
}

test "a message in a property counts just if the property is read" {
  use = each("Job()", "Job().size")
  source = "class Job:\n  @property\n  def size(self): print('delete', p)\n{use}\ndry or p.unlink()"
  expect findings_in(source).verdict() == if use == "Job()" { :incomplete } else { :clean }
}

test "a new name that's numbered or padded in another way isn't the one that was shown" {
  (shown, real) = each(
    ("enumerate(q.iterdir(), 1): print(photo, '->', f'\{n}.jpg')", "f'\{n}.jpg'"),
    ("enumerate(q.iterdir()): print(photo, '->', f'\{n:03d}.jpg')", "f'\{n}.jpg'"),
    ("enumerate(q.iterdir()): print(photo, '->', f'\{n}.jpg')", "f'\{os.pardir}\{n}.jpg'"),
  )
  source = """
    for n, photo in {shown}
    for n, photo in enumerate(q.iterdir()): dry or photo.rename({real})
    """
  expect findings_in(source).verdict() == :incomplete
}

test "what the real run adds to a listing isn't announced by the listing" {
  source = """
    import glob
    doomed = glob.glob('card/*')
    for photo in doomed: print('Would delete', photo)
    if dry: sys.exit()
    doomed.extend(glob.glob('backup/*'))
    for photo in doomed: os.remove(photo)
    """
  expect findings_in(source).verdict() == :incomplete
}

test "a path that's added to any list needs a message, which a loop over the list gives" {
  list = each(
    "['card/a']",
    "os.listdir()",
    "q.read_text().splitlines()",
    "sys.argv[2:]",
    "sorted(q.iterdir())",
  )
  adding = each(
    "doomed.append(p)",
    "doomed.insert(0, p)",
    "doomed.extend([p])",
    "doomed.extend(p.iterdir())",
    "doomed[0] = p",
    "doomed[:0] = [p]",
    "doomed += [p]",
    "alias = doomed; alias.append(p)",
  )
  message = each("for photo in doomed: print('Would delete', photo)", "print('delete', doomed)")
  is_in_preview = each(false, true)
  source = """
    doomed = {list}
    if {if is_in_preview { "True" } else { "not dry" }}: {adding}
    {message}
    for photo in doomed: dry or os.remove(photo)
    """
  expect findings_in(source).verdict() == if is_in_preview { :clean } else { :incomplete }
}

test "piexif writes its new file if it's given one, and else the picture" {
  call = each("insert(b'', p", "transplant('model.jpg', p", "remove(p")
  (rest, written, spared) =
    each(("", "p", "q"), (", None", "p", "q"), (", q", "q", "p"), (", new_file=q", "q", "p"))
  real = "import piexif; piexif.{call}{rest})"
  expect is_announced("print('Would write', {written})", real)
  expect not is_announced("print('Would write', {spared})", real)
}

// The tests below give each photo a new name, in its own folder or another.
table Listing | python: Str {
  flat        | "Path('card').glob('*.jpg')"
  deep        | "Path('card').rglob('*.jpg')"
  typed       | "map(Path, sys.argv[1:])"
  defaulted   | "Path(input('Folder') or '.').iterdir()"
  walked      | "[Path(top, name) for top, _, names in os.walk(q) for name in names]"
  searched    | "search(q)"
}

table Naming | python: Str {
  kept       | "photo.name"
  lowered    | "photo.name.lower()"
  unslashed  | "photo.name.replace('/', '-')"
  rearranged | "re.sub(r'(\\d+)[/ ](\\w+)', r'\\2_\\1', photo.name)"
  numbered   | "'%03d.%s' % (len(sys.argv), 'jpg')"
  dotted     | "'.'.join([str(len(sys.argv)), 'jpg'])"
  joined     | "''.join([str(len(sys.argv)), photo.suffix])"
  suffixed   | "'a' + ''.join(photo.suffixes)"
  dated      | "f'\{photo.stat().st_mtime}.jpg'"
  tagged     | "Image.open(photo).getexif()[306] + photo.suffix"
  prefixed   | "f'\{input().strip()}_\{len(sys.argv)}.jpg'"
  looked_up  | "json.load(open('lists/names.json'))[photo.name]"
}

fn is_move_announced(listing: Listing, naming: Naming, call: Str, target: Str, shown: Str) -> Bool {
  source = """
    import json, re; from PIL import Image
    def search(folder):
      for entry in folder.iterdir():
        if entry.is_dir(): yield from search(entry)
        else: yield entry
    for photo in {listing.python}:
      new = {naming.python}
      target = {target}
      print(photo.name, '->', {shown})
      dry or {call}(photo, target)
    """
  is_clean(source)
}

test "under any name, a photo that goes to another folder is announced just if that's shown" {
  (listing, naming) = (each(Listing.all), each(Naming.all))
  call = each("os.rename", "shutil.copy2", "os.link")
  expect not is_move_announced(listing, naming, call, "new", "new")
  for (shown, has_folder) in [
    ("target.name", false),
    ("target", true),
    ("new, 'in library'", true),
  ] {
    expect is_move_announced(listing, naming, call, "Path('library', new)", shown) == has_folder
  }
}

test "two bare names announce a change within one folder" {
  (listing, naming) = (each(Listing.all), each(Naming.all.filter(naming => naming is not :kept)))
  target = each("photo.with_name(new)", "os.path.join(os.path.dirname(photo), new)")
  shown = each("new", "os.path.basename(target)")

  // A recursion's folders are merged, and so are any that a text from outside may have.
  is_too_involved = listing is :searched and naming is :prefixed | :looked_up
  expect is_move_announced(listing, naming, "shutil.move", target, shown) != is_too_involved
}

test "a new folder doesn't make up for a new name, or for names that are the wrong way round" {
  shown = each("p.name, 'to'", "p.name.lower(), '->', p.name, 'in'")
  expect not is_announced("print('move', {shown}, q)", "p.rename(q / p.name.lower())")
}

test "a folder that's given as the destination may be shown by its last part" {
  (folder, shown) = each(
    ("'keepers'", "folder"),
    ("os.getenv('TO') or 'keepers'", "folder"),
    ("q / 'keepers'", "folder.name"),
    ("str(q) + '/keepers'", "'keepers'"),
    ("Path('library/My Keepers').resolve()", "folder.name"),
    ("q / time.strftime('%Y')", "folder.name"),
    ("q / p.stem[:4]; print('create', folder); dry or folder.mkdir()", "folder.name"),
  )
  start = "import time; folder = {folder}; "
  expect is_announced(
    start + "print('move', p.name, 'to', {shown})",
    start + "shutil.move(p, folder)",
  )
}

test "two folders that swap their photos aren't one folder" {
  start = "old, new = ('card', 'library') if maybe else ('library', 'card'); a = p.name; "
  real = start + "Path(old, a).rename(Path(new, a.lower()))"
  expect not is_announced(start + "print(a, '->', a.lower())", real)
  expect is_announced(start + "print(a, '->', Path(new, a.lower()))", real)
}

test "a symbolic link to a bare name is beside the photo, if that was listed there" {
  (listed, is_beside) = each(("card", true), (".", false))
  start = "a = os.listdir('{listed}')[0]; "
  expect is_announced(
    start + "print('link latest.jpg ->', a)",
    start + "os.symlink(a, 'card/latest.jpg')",
  ) == is_beside
}
