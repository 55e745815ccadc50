// Which files a change is given, through its arguments and the lists that they come from.
import ./marks { findings_in }
import ./outcomes { is_announced }

test "a file may be given by its keyword, or as bytes" {
  real = each("open(file=p, mode='w')", "import codecs; codecs.open(filename=p, mode='w')")
  expect is_announced("print('write', p)", real)
  expect is_announced("print('move', p, q)", "p.move_into(target_dir=q)")
  expect is_announced("print('delete a.jpg')", "os.remove(b'a.jpg')")
}

test "piexif writes its new file if it's given one, and else the picture" {
  call = each("insert(b'', p", "transplant('model.jpg', p", "remove(p")
  (rest, written, spared) =
    each(("", "p", "q"), (", None", "p", "q"), (", q", "q", "p"), (", new_file=q", "q", "p"))
  real = "import piexif; piexif.{call}{rest})"
  expect is_announced("print('Would write', {written})", real)
  expect not is_announced("print('Would write', {spared})", real)
}

test "a folder may be the key of a defaultdict" {
  source = """
    import collections
    albums = collections.defaultdict(list)
    for photo in p.iterdir(): albums[q / photo.stem].append(photo)
    for folder, photos in albums.items():
      print('Would create', folder)
      dry or folder.mkdir()
    """
  expect findings_in(source).verdict() == :clean
  expect findings_in(source.replace("folder.mkdir", "q.mkdir")).verdict() == :incomplete
}

test "two folders that are unpacked from one list aren't the same folder" {
  folders = "card, library = map(Path, sys.argv[1:3]); "
  expect not is_announced(
    folders + "print('Would delete', card / p.name)",
    folders + "os.remove(library / p.name)",
  )
}

test "an item stands for another just if it's from the same position in the list" {
  list = each(
    "['card', 'backup']",
    "('card', 'backup')",
    "[['card', 'backup']][0]",
    "sys.argv[1:]",
    "list(map(Path, sys.argv[1:]))",
    "[Path(word) for word in sys.argv[1:]]",
    "sorted(\{'card', 'backup'})",
    "['card'] + ['backup']",
  )
  items: List<Text> = each(["folders[0]", "folders[1]"], ["first", "second"])
  (shown, real) = (each(0, 1), each(0, 1))
  start = "folders = {list}; first, second = folders; "
  expect is_announced(
    start + "print('Would delete', Path({items[shown]}, p.name))",
    start + "os.remove(os.path.join({items[real]}, p.name))",
  ) == (shown == real)
}

test "what the real run adds to a listing isn't announced by the listing" {
  source = """
    import glob
    doomed = glob.glob('card/*')
    for photo in doomed: print('Would delete', photo)
    if dry: sys.exit()
    doomed.extend(glob.glob('backup/*'))
    for photo in doomed: os.remove(photo)
    """
  expect findings_in(source).verdict() == :incomplete
}

test "a path that's added to any list needs a message, which a loop over the list gives" {
  list = each(
    "['card/a']",
    "os.listdir()",
    "q.read_text().splitlines()",
    "sys.argv[2:]",
    "sorted(q.iterdir())",
  )
  adding = each(
    "doomed.append(p)",
    "doomed.insert(0, p)",
    "doomed.extend([p])",
    "doomed.extend(p.iterdir())",
    "doomed[0] = p",
    "doomed[:0] = [p]",
    "doomed += [p]",
    "alias = doomed; alias.append(p)",
  )
  message = each("for photo in doomed: print('Would delete', photo)", "print('delete', doomed)")
  is_in_preview = each(false, true)
  source = """
    doomed = {list}
    if {if is_in_preview { "True" } else { "not dry" }}: {adding}
    {message}
    for photo in doomed: dry or os.remove(photo)
    """
  expect findings_in(source).verdict() == if is_in_preview { :clean } else { :incomplete }
}
