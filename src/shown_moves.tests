// What a message has to show of a move's, a copy's or a link's folders and names.
import ./marks { findings_in }
import ./outcomes { is_announced, is_clean }

test "a copy or a link that keeps the name needs its folder too" {
  real = each(
    "shutil.copy2(p, q / 'album' / p.name)",
    "shutil.copy2(p, q / 'album' / (p.stem + p.suffix))",
    "shutil.copy2(p, q / 'album')",
    "os.link(p, q / 'album' / p.name)",
    "(q / 'album' / p.name).symlink_to(p)",
  )
  expect is_announced("print(p.name, '->', q / 'album')", real)
  expect not is_announced(each("print(p, '->', p.name)", "print(p.name, '->', q)"), real)
}

test "a destination that's a folder may be shown with the name in it" {
  message = "print('move', p, q / 'album' / p.name)"
  expect is_announced(message, each("shutil.move(p, q / 'album')", "p.move_into(q / 'album')"))
  expect not is_announced(message, each("shutil.move(p, q)", "p.rename(q / 'album')"))
}

test "the old path doesn't count as the new one" {
  real = "shutil.copy('2020/a.jpg', 'backup/2020/a.jpg')"
  expect not is_announced("print('Would copy 2020/a.jpg{each("", " to a.jpg")}')", real)
  expect is_announced("print('Would copy 2020/a.jpg to 2020/a.jpg')", real)
}

test "a rename in place needs no folder, even if some names stay" {
  source = """
    folder = q if maybe else Path('card')
    for name in os.listdir():
      new = name.lower() if name.isupper() else name
      print(name, '->', new)
      dry or os.rename(folder / name, folder / new)
    """
  expect findings_in(source).verdict() == :clean
  expect findings_in(source.replace("folder / new", "q / new")).verdict() == :incomplete
}

test "a message doesn't match if it may show another folder instead" {
  choice = "folder = Path('keepers' if maybe else 'trash'); "
  message =
    choice + each("print('move', p, 'to', folder)", "print('move', p, 'to', folder / p.name)")
  expect is_announced(
    message,
    choice + each("shutil.move(p, folder)", "shutil.move(p, folder / p.name)"),
  )
  expect not is_announced(message, each("shutil.move(p, 'trash')", "p.rename('trash/' + p.name)"))
  expect not is_announced("print('move', p, 'to keepers')", choice + "p.rename(folder / p.name)")
}

test "a folder with a default can be shown in any of the usual ways" {
  message = each(
    "photo, target",
    "photo.name, target.parent",
    "photo.relative_to(card), library",
    "photo.parent / photo.name, target",
    "card / photo.relative_to(card), library.resolve() / photo.relative_to(card)",
  )
  source = """
    card, library = Path(input('card') or '.'), Path(input('library') or 'library')
    for photo in card.rglob('*.jpg'):
      target = library / photo.relative_to(card)
      print('Would copy', {message})
      dry or shutil.copy(photo, target)
    """
  expect findings_in(source).verdict() == :clean
  expect findings_in(source.replace("(photo, target)", "(photo, q / photo.name)")).verdict()
    == :incomplete
}

test "replacing a folder in a path keeps the name" {
  paths = "old = 'card/' + p.name; new = old.replace('card', 'library'); "
  real = paths + "os.rename(old, new)"
  names = paths + "print(Path(old).name, '->', Path(new).name)"
  expect is_announced(paths + "print({each("old", "p.name")}, '->', new)", real)
  expect not is_announced(names, real)
  expect is_announced(names.replace("('card'", "('.jpeg'"), real.replace("('card'", "('.jpeg'"))
}

test "the last piece of a path is its name" {
  name = each("p.parts[-1]", "str(p).split('/')[-1]", "str(p).rsplit(os.sep, 1)[-1]")
  expect is_announced("print('move', {name}, 'to', q)", "p.rename(q / {name})")
  expect not is_announced("print('move', p, 'to', {name})", "p.rename(q / {name})")
}

test "a new name that's numbered or padded in another way isn't the one that was shown" {
  (shown, real) = each(
    ("enumerate(q.iterdir(), 1): print(photo, '->', f'\{n}.jpg')", "f'\{n}.jpg'"),
    ("enumerate(q.iterdir()): print(photo, '->', f'\{n:03d}.jpg')", "f'\{n}.jpg'"),
    ("enumerate(q.iterdir()): print(photo, '->', f'\{n}.jpg')", "f'\{os.pardir}\{n}.jpg'"),
  )
  source = """
    for n, photo in {shown}
    for n, photo in enumerate(q.iterdir()): dry or photo.rename({real})
    """
  expect findings_in(source).verdict() == :incomplete
}

test "a new folder doesn't make up for a new name, or for names that are the wrong way round" {
  shown = each("p.name, 'to'", "p.name.lower(), '->', p.name, 'in'")
  expect not is_announced("print('move', {shown}, q)", "p.rename(q / p.name.lower())")
}

test "a folder that's given as the destination may be shown by its last part" {
  (folder, shown) = each(
    ("'keepers'", "folder"),
    ("os.getenv('TO') or 'keepers'", "folder"),
    ("q / 'keepers'", "folder.name"),
    ("str(q) + '/keepers'", "'keepers'"),
    ("Path('library/My Keepers').resolve()", "folder.name"),
    ("q / time.strftime('%Y')", "folder.name"),
    ("q / p.stem[:4]; print('create', folder); dry or folder.mkdir()", "folder.name"),
  )
  start = "import time; folder = {folder}; "
  expect is_announced(
    start + "print('move', p.name, 'to', {shown})",
    start + "shutil.move(p, folder)",
  )
}

test "two folders that swap their photos aren't one folder" {
  start = "old, new = ('card', 'library') if maybe else ('library', 'card'); a = p.name; "
  real = start + "Path(old, a).rename(Path(new, a.lower()))"
  expect not is_announced(start + "print(a, '->', a.lower())", real)
  expect is_announced(start + "print(a, '->', Path(new, a.lower()))", real)
}

test "a symbolic link may be given its source relative to itself" {
  real = "os.symlink(os.path.relpath('card/a', 'album'), 'album/a')"
  expect is_announced("print('link card/a album/a')", real)
  expect not is_announced("print('link backup/a album/a')", real)
}

test "a symbolic link to a bare name is beside the photo, if that was listed there" {
  (listed, is_beside) = each(("card", true), (".", false))
  start = "a = os.listdir('{listed}')[0]; "
  expect is_announced(
    start + "print('link latest.jpg ->', a)",
    start + "os.symlink(a, 'card/latest.jpg')",
  ) == is_beside
}

// The tests below give each photo a new name, in its own folder or another.
table Listing | python: Str {
  flat        | "Path('card').glob('*.jpg')"
  deep        | "Path('card').rglob('*.jpg')"
  typed       | "map(Path, sys.argv[1:])"
  defaulted   | "Path(input('Folder') or '.').iterdir()"
  walked      | "[Path(top, name) for top, _, names in os.walk(q) for name in names]"
  searched    | "search(q)"
}

table Naming | python: Str {
  kept       | "photo.name"
  lowered    | "photo.name.lower()"
  unslashed  | "photo.name.replace('/', '-')"
  rearranged | "re.sub(r'(\\d+)[/ ](\\w+)', r'\\2_\\1', photo.name)"
  numbered   | "'%03d.%s' % (len(sys.argv), 'jpg')"
  dotted     | "'.'.join([str(len(sys.argv)), 'jpg'])"
  joined     | "''.join([str(len(sys.argv)), photo.suffix])"
  suffixed   | "'a' + ''.join(photo.suffixes)"
  dated      | "f'\{photo.stat().st_mtime}.jpg'"
  tagged     | "Image.open(photo).getexif()[306] + photo.suffix"
  prefixed   | "f'\{input().strip()}_\{len(sys.argv)}.jpg'"
  looked_up  | "json.load(open('lists/names.json'))[photo.name]"
}

fn is_move_announced(listing: Listing, naming: Naming, call: Str, target: Str, shown: Str) -> Bool {
  source = """
    import json, re; from PIL import Image
    def search(folder):
      for entry in folder.iterdir():
        if entry.is_dir(): yield from search(entry)
        else: yield entry
    for photo in {listing.python}:
      new = {naming.python}
      target = {target}
      print(photo.name, '->', {shown})
      dry or {call}(photo, target)
    """
  is_clean(source)
}

test "under any name, a photo that goes to another folder is announced just if that's shown" {
  (listing, naming) = (each(Listing.all), each(Naming.all))
  call = each("os.rename", "shutil.copy2", "os.link")
  expect not is_move_announced(listing, naming, call, "new", "new")
  for (shown, has_folder) in [
    ("target.name", false),
    ("target", true),
    ("new, 'in library'", true),
  ] {
    expect is_move_announced(listing, naming, call, "Path('library', new)", shown) == has_folder
  }
}

test "two bare names announce a change within one folder" {
  (listing, naming) = (each(Listing.all), each(Naming.all.filter(naming => naming is not :kept)))
  target = each("photo.with_name(new)", "os.path.join(os.path.dirname(photo), new)")
  shown = each("new", "os.path.basename(target)")

  // A recursion's folders are merged, and so are any that a text from outside may have.
  is_too_involved = listing is :searched and naming is :prefixed | :looked_up
  expect is_move_announced(listing, naming, "shutil.move", target, shown) != is_too_involved
}
