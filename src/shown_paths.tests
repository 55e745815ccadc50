// Which file a path in a message stands for, going by its folders.
import ./marks { findings_in }
import ./outcomes { is_announced, is_clean }

test "a sidecar needs its own message" {
  expect not is_announced(`print(f'delete {p}')`, "p.unlink(); p.with_suffix('.xmp').unlink()")
  expect not is_announced(`print(f'delete {p}.xmp')`, "p.unlink()")
  expect is_announced(`print(f'delete {p}.xmp')`, "os.remove(str(p) + '.xmp')")
  expect is_announced(`print('delete', p.with_suffix('.xmp'))`, "p.with_suffix('.xmp').unlink()")
}

test "a literal name may have spaces in it" {
  expect is_announced("print('delete', 'my trip.jpg')", "os.remove('my trip.jpg')")
  expect not is_announced("print('delete', 'my trip.jpg')", "os.remove('our trip.jpg')")
}

test "a bare name doesn't make up for a path in the wrong folder" {
  real = "os.remove(Path('backup', p.name))"
  expect is_announced("print('delete', p.name)", real)
  expect not is_announced("print('delete', p.name, 'at', p)", real)
  expect is_announced("print('delete', Path('backup', p.name), 'and keep', p)", real)

  move = "os.rename(p, Path('library', 'My Photos', p.name))"
  expect is_announced("print(f'\{p.name} -> library/My Photos/\{p.name}')", move)
  expect not is_announced("print(p, '->', Path('library', p.name), 'in My Photos')", move)
}

// Whether a deletion is announced, in a loop that gives `photo` or `name`.
fn is_deletion_announced(listing: Str, shown: Str, deleted: Str) -> Bool {
  source = "import glob\n{listing}\n  print('Would delete', {shown})\n  dry or os.remove({deleted})"
  is_clean(source)
}

test "a path from a listing is in the folder that was listed" {
  listing = each(
    "for photo in Path('card/raw').iterdir():",
    "for photo in os.scandir('card/raw'):",
    "for photo in sorted(Path('card').glob('raw/*.jpg')):",
    "for photo in glob.glob(os.path.join(glob.escape('card'), 'raw', '*.[jJ]pg')):",
    "for photo in (Path('card/raw', name) for name in os.listdir('card/raw')):",
  )
  for (folder, is_own) in [("card/raw", true), ("card", false), ("backup/raw", false)] {
    other = "'{folder}/' + os.path.basename(photo)"
    expect is_deletion_announced(listing, "photo", other) == is_own
    expect is_deletion_announced(listing, other, "photo") == is_own
  }
}

test "a path from a deep listing may be in any folder below" {
  listing = each(
    "for photo in Path('card').rglob('*.jpg'):",
    "for photo in Path('card').glob('????/*.jpg'):",
    "for photo in map(Path, glob.glob('card/**', recursive=True)):",
    "for photo in (Path(top, name) for top, _, names in os.walk('card') for name in names):",
  )
  own = each("photo.relative_to('card')", "Path(photo.parent.name, photo.name)", "photo.name")
  expect is_deletion_announced(listing, own, "photo")
  expect not is_deletion_announced(listing, "'card/' + photo.name", "photo")
  expect not is_deletion_announced(listing, "photo", "'backup' / photo.relative_to('card')")
}

test "a path keeps its folder when it's taken apart" {
  listing = "for photo in glob.glob('card/*.jpg'):"
  for (folder, is_own) in [("card", true), ("backup", false)] {
    expect is_deletion_announced(listing, "'{folder}/' + os.path.split(photo)[-1]", "photo")
      == is_own
    expect is_deletion_announced(
      listing,
      "os.path.splitext(photo)[0] + '.xmp'",
      "Path('{folder}', Path(photo).stem + '.xmp')",
    ) == is_own
    expect is_deletion_announced(
      listing,
      "Path(photo).with_suffix('.xmp')",
      "Path('{folder}', Path(photo).name).with_suffix('.xmp')",
    ) == is_own
  }
}

test "a search that calls itself keeps its folders" {
  source = """
    def clean(folder):
      for entry in folder.iterdir():
        if entry.is_dir(): clean(entry)
        elif dry: print('Would delete', entry.relative_to(q))
        else: entry.unlink()
    clean(q)
    """
  expect findings_in(source).verdict() == :clean
  expect findings_in(source.replace("entry.unlink", "(q / entry.name).unlink")).verdict()
    == :incomplete
}

test "a text from outside the script may have folders in it" {
  listing = each(
    "for line in sys.argv[1:]:",
    "for line in sys.stdin:",
    "for line in open('list.txt'):",
    "for line in [os.environ['PHOTO'], input()]:",
  )
  expect is_deletion_announced(listing, each("line", "Path(line).name"), "line")
  expect not is_deletion_announced(listing, "line", "os.path.join('backup', Path(line).name)")
}

test "a name that's made from a date has no folders" {
  listing =
    "import time\nfor new in [time.strftime('%Y', time.localtime(p.stat().st_mtime)) + p.name]:"
  expect is_deletion_announced(listing, "q / (q / new).name", "q / new")
}

test "the parts of a path don't stand for it, even if their order isn't known" {
  listing = "for parts in [['card', p.name]]:"
  for path in ["'/'.join(parts)", "os.path.join(*parts)"] {
    expect is_deletion_announced(listing, path, path)
    expect not is_deletion_announced(listing, path, "Path('backup', p.name)")
  }
}

test "a loop over folders shows each of them" {
  listing = "for folder in ['card', 'backup']:"
  expect is_deletion_announced(listing, "Path(folder, 'a')", each("'card/a'", "folder + '/a'"))
  expect not is_deletion_announced(listing, "'card/a'", "folder + '/a'")

  // The names come from both folders, and only one's are deleted where they were found.
  nested = listing + "\n for name in os.listdir(folder):"
  expect is_deletion_announced(nested, "Path(folder, name)", "folder + '/' + name")
  expect not is_deletion_announced(nested, "Path(folder, name)", "'card/' + name")
}

test "a relative path is in the working folder of the moment" {
  listing = "os.chdir('card')\nfor photo in Path('.').glob('*'):"
  expect is_deletion_announced(listing, each("photo", "'card' / photo", "photo.resolve()"), "photo")
  expect not is_deletion_announced(listing, "'backup' / photo", "photo")
  expect not is_announced(
    "print('delete', Path('a').resolve())",
    "os.chdir('backup'); os.remove('a')",
  )
  expect is_announced("print('move', p, '.')", "os.chdir('backup'); shutil.move(p, '.')")
}

test "two formats of one date are two folders" {
  real = "os.rename(p, q / day.strftime('%Y') / p.name)"
  folder = each("f'\{day:%Y}'", "'\{:%Y}'.format(day)", "format(day, '%Y')")
  source = """
    import datetime
    day = datetime.date.today()
    print('move', p, 'to', q / {folder})
    dry or {real}
    """
  expect findings_in(source).verdict() == :clean
  expect findings_in(source.replace("strftime('%Y')", "strftime('%m')")).verdict() == :incomplete
}

test "folders differ by a leading dot, or by the end of a name that's cut off" {
  (shown, real) = each(("p.stem", "'.' + p.stem"), ("p.stem[:4]", "p.stem[4:]"))
  expect not is_announced("print('delete', Path({shown}, 'a'))", "Path({real}, 'a').unlink()")
}

test "a slash after the folder of a bare name is the root" {
  listing = each(
    "for photo in glob.glob('*.jpg'):",
    "for photo in Path('.').glob('*'):",
    "for photo in sys.argv[1:]:",
  )
  folder = each("os.path.dirname(photo)", "os.path.split(photo)[0]")
  added = "{folder} + '/' + os.path.basename(photo)"
  expect not is_deletion_announced(listing, "os.path.abspath(photo)", added)
  expect is_deletion_announced(listing, each(added, "Path(photo).name"), added)
  expect is_deletion_announced(listing, "photo", "os.path.join({folder}, Path(photo).name)")
  expect is_deletion_announced(listing, "photo", "f'\{Path(photo).parent}/\{Path(photo).name}'")
  expect is_deletion_announced("for photo in glob.glob('card/*.jpg'):", "photo", added)
}

test "a folder's parent is what Python takes it to be" {
  (folder, own, other) = each(
    ("Path('card').parent", "a", "backup/a"),
    ("Path('.').parent", "a", "../a"),
    ("Path.cwd().parent.parent", "../../a", "a"),
    ("os.path.dirname('card/raw/')", "card/raw/a", "card/a"),
  )
  message = "print('delete', os.path.join({folder}, 'a'))"
  expect is_announced(message, "os.remove('{own}')")
  expect not is_announced(message, "os.remove('{other}')")
}

test "folders that are made from the same words differ by their depth" {
  listing = "for photo in Path('card').rglob('*.jpg'):"
  shown = each("os.path.relpath(photo, q)", "Path(photo.parent.name, photo.name)")
  expect is_deletion_announced(listing, shown, "photo")
  expect not is_deletion_announced(
    listing,
    shown,
    each("photo.relative_to('card')", "'card' / photo"),
  )

  typed = "for photo in map(Path, sys.argv[1:]):"
  expect not is_deletion_announced(typed, "photo.parent.name", "photo.name")
  expect not is_deletion_announced(
    typed,
    "Path(os.path.relpath(photo, 'card')).parent.name",
    "Path(os.path.relpath(photo, 'card' / photo.parent)).parent",
  )

  moved = "str(photo).replace('card', 'library')"
  expect is_deletion_announced(listing, moved, moved)
  expect not is_deletion_announced(
    listing,
    moved.replace("(photo)", "('card/' + photo.name)"),
    moved,
  )
}

test "a path that climbs out of the working folder isn't inside it" {
  expect not is_announced("print('delete ./../card/a')", "os.remove('card/a')")
  expect not is_announced(`print(f'delete {Path(".", "..", "card", "a")}')`, "os.remove('card/a')")
  expect is_announced("print('delete ./../card/a')", "os.remove('../card/a')")
}

// The tests below draw paths as lists of folders, write them as Python in many ways, and work out
// from the lists alone whether the message is honest.
table Folder | python: Str {
  library    | "'library'"
  spaced     | "'My Photos'"
  year       | "year"
}

type Folders = List<Folder> where it.size <= 3

type Spelling =
  | os_join
  | operator
  | constructor
  | f_string
  | added
  | percent
  | braces
  | os_sep
  | slash_join
  | sibling
  | relative
  | split
  | absolute

data Drawn { folders: Folders, spelling: Spelling }

// The path of `name` in the folders, or else that of the last folder.
fn Drawn.python(self, name: Str? = "name") -> Text {
  var parts = @folders.map(folder => Text(folder.python))
  if name is some(last) { parts.push(last) }
  listed = parts.join(", ")
  match @spelling {
    :os_join => "os.path.join({listed})"
    :operator => "Path() / " + parts.join(" / ")
    :constructor => "str(Path({listed}))"
    :f_string => "f\"" + parts.map(part => "\{{part}}").join("/") + "\""
    :added => parts.join(" + '/' + ")
    :percent => "'{parts.map(_ => Text("%s")).join("/")}' % ({listed},)"
    :braces => "'{parts.map(_ => Text("\{}")).join("/")}'.format({listed})"
    :os_sep => parts.join(" + os.sep + ")
    :slash_join => "'/'.join([{listed}])"
    :sibling => "Path({listed}, 'other').parent"
    :relative => "Path(q, 'above', {listed}).relative_to(q / 'above')"
    :split => "os.path.split(Path({listed}, 'other'))[0]"
    :absolute => "os.path.abspath(Path({listed}))"
  }
}

// An absolute path leaves out no folder.
fn Drawn.shows(self, folders: [Folder]) -> Bool {
  if @spelling is :absolute { @folders == folders } else { folders.ends_with(@folders) }
}

fn is_announced_for_each_name(preview: Str, real: Str) -> Bool {
  source = """
    import time
    year = time.strftime('%Y')
    for name in os.listdir('card'):
      if dry: {preview}
      else: {real}
    """
  is_clean(source)
}

test "a path stands for a file just if it shows its own folders" (shown: Drawn, real: Drawn) {
  // Two drawn lists are seldom related, so try the real one's last parts too.
  folders = each(shown.folders, real.folders, copy real.folders.last_items(1))
  path = Drawn { ..shown, folders }
  expect is_announced_for_each_name(
    "print('Would delete', {path.python()})",
    "os.remove({real.python()})",
  ) == path.shows(real.folders)
}

test "a move that keeps the name is announced just if its folder is shown" (
  shown: Drawn,
  real: Drawn,
) {
  folders = each(shown.folders, real.folders, copy real.folders.last_items(1))
  path = Drawn { ..shown, folders }
  is_by_itself = each(false, true) and not folders.is_empty()
  is_very_path = folders == real.folders
  expect is_announced_for_each_name(
    "print('Would move', 'card/' + name, 'to', {path.python(if is_by_itself { none } else { "name" })})",
    "shutil.move('card/' + name, {real.python()})",
  ) == (is_very_path or (path.shows(real.folders) and not folders.is_empty()))
}
