import ./marks { mismarked }

test "the option is carried through tuples and dicts" {
  source = """
    photo, show = (p, dry)
    if not show: photo.unlink()  # real
    settings = \{'dry': dry, 'loud': False}
    if not settings['dry']: p.unlink()  # real
    edited = alias = \{'dry': dry}
    alias[input()] = False
    if not edited['dry']: p.unlink()  # both
    """
  expect mismarked(source) == []
}

test "a function in a container is only followed where it's called" {
  source = """
    actions = \{'move': shutil.move, 'show': print}
    actions['show'](p, q)
    actions['show' if dry else 'move'](p, q)  # real
    actions[input()](p, q)  # both
    \{True: print, False: os.remove}[dry](p)  # real
    first, *rest = print, os.remove
    rest[0](p)  # both
    """
  expect mismarked(source) == []
}

test "a module that's hidden in a library's list is still found" {
  source = """
    parts = p.name.split()
    parts[0] = os
    parts[0].rmdir(p)  # both
    """
  expect mismarked(source) == []
}

test "spread arguments reach their parameters" {
  source = """
    open(*(p, 'r'))
    open(*(p, 'w'))  # both
    open(p, **\{'mode': 'a'})  # both
    open(*p.name.split())  # both
    """
  expect mismarked(source) == []
}

test "the option is carried through a slice of the command line" {
  source = """
    words = sys.argv[1:]
    if '--dry-run' not in words: p.unlink()  # real
    if '--dry-run' not in sys.argv[2:]: p.unlink()  # both
    del words[0]
    if '--dry-run' not in words: p.unlink()  # both
    """
  expect mismarked(source) == []
}

test "skipping the script's name twice may skip the option" {
  source = """
    import argparse
    parser = argparse.ArgumentParser()
    parser.add_argument('--dry-run', action='store_true')
    words = sys.argv[1:]
    if '--dry-run' not in words[1:]: p.unlink()  # both
    if not parser.parse_args(words[1:]).dry_run: p.unlink()  # both
    """
  expect mismarked(source) == []
}

test "a dict that's spread may have had an entry replaced under any key" {
  source = """
    import json
    def tidy(dry_run):
        if not dry_run: p.unlink()  # both
    options = \{'dry_run': dry}
    options.update(json.loads(q.read_text()))
    tidy(**options)
    """
  expect mismarked(source) == []
}

test "a list may be filled under another name" {
  source = """
    import operator
    doomed = []
    alias = operator.itemgetter(0)([doomed])
    alias += [p]  # ?
    count = operator.itemgetter(0)([0])
    count += 1
    """
  expect mismarked(source) == []
  by_default = """
    doomed = []
    os.getenv('DOOMED', doomed).append(p)
    for photo in doomed: photo.unlink()  # both
    """
  expect mismarked(by_default) == []
}
