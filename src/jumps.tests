import ./marks { findings_in, mismarked }

test "continue and break carry the option" {
  source = """
    for photo in q.iterdir():
        if dry: continue
        photo.unlink()  # real
    while True:
        if dry: break
        p.unlink()  # real
    p.unlink()  # preview
    """
  expect mismarked(source) == []
}

test "a later turn sees what an earlier one set" {
  source = """
    first = second = dry
    while maybe:
        if not second: p.unlink()  # both
        second = first
        first = False
    """
  expect mismarked(source) == []
}

test "a loop may not run at all, and a break skips its else" {
  source = """
    safe = False
    for photo in q.iterdir(): safe = True
    if not safe: p.unlink()  # both
    for photo in q.iterdir():
        if maybe: break
    else: sys.exit()
    p.unlink()  # both
    """
  expect mismarked(source) == []
}

test "a handler sees every state that the body passed through" {
  source = """
    was = dry
    try:
        dry = False
        p.stat()
        dry = was
    except OSError:
        if not dry: p.unlink()  # both
    else:
        if not dry: p.unlink()  # real
    """
  expect mismarked(source) == []
}

test "finally runs after an exit and after a continue" {
  source = """
    for photo in q.iterdir():
        try:
            if dry: continue
        finally: photo.unlink()  # both
        photo.unlink()  # real
    try:
        if dry: sys.exit()
    finally: p.unlink()  # both
    p.unlink()  # real
    """
  expect mismarked(source) == []
}

test "a raise stops the preview unless it's swallowed" {
  source = """
    import contextlib
    with contextlib.suppress(Exception):
        if dry: raise ValueError()
    p.unlink()  # both
    with open(p) as file:
        if dry: raise SystemExit
    p.unlink()  # real
    """
  expect mismarked(source) == []
}

test "an assertion isn't trusted, since python -O skips it" {
  expect mismarked("assert not dry\np.unlink()  # both") == []
}

test "match carries the option" {
  source = """
    match dry:
        case True: pass
        case other: p.unlink()  # real
    match p:
        case [_, *rest]: p.unlink()  # both
        case _: q.unlink()  # both
    """
  expect mismarked(source) == []
}

// The lines of the warning about a change, and about an unrecognized call in its place.
fn warning_lines(source: Str) -> List<Size> {
  route = findings_in(source).preview.changes[0].route
  expect findings_in(source.replace("p.unlink", "p.shred")).preview.unrecognized[0].route == route
  route.map(waypoint => waypoint.line)
}

test "a warning in a finally has no line that only one way there passes through" {
  source = """
    def tidy():
        try:
            if maybe: return
            if p.is_dir(): raise ValueError
        finally:
            if p.exists(): p.unlink()
    tidy()
    """
  expect warning_lines(source) == [8, 7]
}

test "a warning in a loop has no line that only the first turn passes through" {
  source = """
    is_first = True
    for photo in q.iterdir():
        if is_first:
            if maybe: continue
        is_first = False
        if dry: p.unlink()
    """
  expect warning_lines(source) == [3, 7]
}
