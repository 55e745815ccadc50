import ./marks { mismarked }

test "an item is followed through the builtins" {
  source = """
    pairs = sorted(zip([os.remove], [dry]))
    for index, (action, show) in enumerate(reversed(list(pairs))):
        action(p)  # both
        if not show: action(p)  # real
    max(print, os.remove)(p)  # both
    next(iter([]), os.remove)(p)  # both
    sum([[os.remove]], [])[0](p)  # both
    dict([('go', os.remove)])['go'](p)  # both
    \{name: os.remove for name in 'ab'}['a'](p)  # both
    if not dict(dry=dry).get('dry'): p.unlink()  # real
    """
  expect mismarked(source) == []
}

test "a function that a builtin calls is followed" {
  source = """
    sorted(q.iterdir(), key=os.path.getmtime)
    sorted(q.iterdir(), key=lambda photo: photo.stat().st_mtime)
    sorted(q.iterdir(), key=os.remove)  # both
    [p].sort(key=Path.unlink)  # both
    list(map(os.remove, [p]))  # both
    list(filter(None, [p]))
    list(iter(p.unlink, 1))  # both
    min([p], key=os.system)  # ?
    """
  expect mismarked(source) == []
}

test "a defaultdict keeps what's put in its values" {
  source = """
    from collections import defaultdict
    steps = defaultdict(list)
    steps[p.name].append(os.remove)
    for step in steps['x']: step(p)  # both
    """
  expect mismarked(source) == []
}

test "a defaultdict has the keys that were looked up in it" {
  source = """
    from collections import defaultdict
    groups = defaultdict(list)
    for photo in q.iterdir(): groups[photo.stem].append(photo)
    for stem in groups: groups[stem][0].unlink()  # both
    steps = defaultdict(list)
    steps[os.remove].append(p)
    for step in steps: step(p)  # both ?
    """
  expect mismarked(source) == []
}

test "a function that's handed to a library is followed" {
  source = """
    import atexit, json, re
    from concurrent.futures import ThreadPoolExecutor
    def remove(photo, show):
        if not show: photo.unlink()  # real
    with ThreadPoolExecutor(4) as pool:
        pool.submit(remove, p, dry).result()
        pool.map(remove, [p], [dry])
    re.sub('a', lambda found: p.unlink(), 'a')  # both
    os.walk(q, onerror=os.system)  # ?
    json.dump([], os)  # ?
    json.loads('\{}', object_hook=lambda _: os).remove(p)  # both
    show = dry
    atexit.register(lambda: show or p.unlink())  # both
    show = False
    """
  expect mismarked(source) == []
}

test "a loop is only skipped if its list is surely empty" {
  source = """
    from collections import Counter
    from tqdm import tqdm
    for photo in list([]): photo.unlink()
    for photo in tqdm(iterable=[p]): photo.unlink()  # both
    for photo in \{p}.union(*[]): photo.unlink()  # both
    for row in zip(*[[p]]): row[0].unlink()  # both
    counts = Counter()
    counts.update([1])
    for number in counts: p.unlink()  # both
    """
  expect mismarked(source) == []
}

test "an unrecognized result doesn't cast doubt on every list" {
  source = """
    p.name.split().append(mystery())  # ?
    for photo in q.iterdir(): photo.exists()
    """
  expect mismarked(source) == []
}

test "a module that couldn't be traced may come out of any list" {
  source = """
    p.name.split().append(sys.modules['os'])
    for item in q.iterdir(): item.remove(p)  # ?
    """
  expect mismarked(source) == []
}
