import ./marks { mismarked }

test "continue and break carry the option" {
  source = """
    for photo in q.iterdir():
        if dry: continue
        photo.unlink()  # real
    while True:
        if dry: break
        p.unlink()  # real
    p.unlink()  # preview
    """
  expect mismarked(source) == []
}

test "a later turn sees what an earlier one set" {
  source = """
    first = second = dry
    while maybe:
        if not second: p.unlink()  # both
        second = first
        first = False
    """
  expect mismarked(source) == []
}

test "a loop may not run at all, and a break skips its else" {
  source = """
    safe = False
    for photo in q.iterdir(): safe = True
    if not safe: p.unlink()  # both
    for photo in q.iterdir():
        if maybe: break
    else: sys.exit()
    p.unlink()  # both
    """
  expect mismarked(source) == []
}

test "a handler sees every state that the body passed through" {
  source = """
    was = dry
    try:
        dry = False
        p.stat()
        dry = was
    except OSError:
        if not dry: p.unlink()  # both
    else:
        if not dry: p.unlink()  # real
    """
  expect mismarked(source) == []
}

test "finally runs after an exit and after a continue" {
  source = """
    for photo in q.iterdir():
        try:
            if dry: continue
        finally: photo.unlink()  # both
        photo.unlink()  # real
    try:
        if dry: sys.exit()
    finally: p.unlink()  # both
    p.unlink()  # real
    """
  expect mismarked(source) == []
}

test "a raise stops the preview unless it's swallowed" {
  source = """
    import contextlib
    with contextlib.suppress(Exception):
        if dry: raise ValueError()
    p.unlink()  # both
    with open(p) as file:
        if dry: raise SystemExit
    p.unlink()  # real
    """
  expect mismarked(source) == []
}

test "an assertion isn't trusted, since python -O skips it" {
  expect mismarked("assert not dry\np.unlink()  # both") == []
}

test "match carries the option" {
  source = """
    match dry:
        case True: pass
        case other: p.unlink()  # real
    match p:
        case [_, *rest]: p.unlink()  # both
        case _: q.unlink()  # both
    """
  expect mismarked(source) == []
}
