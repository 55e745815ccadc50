import ./marks { mismarked }

test "the option is carried through arguments and early returns" {
  source = """
    def by_position(photo, show):
        if show: return
        photo.unlink()  # real
    def by_keyword(photo, *, apply=True):
        if apply: photo.unlink()  # real
    def should_apply(): return not dry
    by_position(p, dry)
    by_keyword(p, apply=not dry)
    if should_apply(): p.unlink()  # real
    def never_called(): p.unlink()
    """
  expect mismarked(source) == []
}

test "a call that forgets to pass the option gets the default" {
  source = """
    def remove(photo, dry=False):
        if not dry: photo.unlink()  # both
    remove(p, dry)
    remove(q)
    """
  expect mismarked(source) == []
}

test "a global has the value that it was last given" {
  source = """
    SHOW = False
    def remove():
        if not SHOW: p.unlink()  # real
    def main():
        global SHOW
        SHOW = dry
        remove()
    main()
    """
  expect mismarked(source) == []
}

test "forgetting `global` leaves the option off" {
  source = """
    SHOW = False
    def configure(): SHOW = dry
    configure()
    if not SHOW: p.unlink()  # both
    """
  expect mismarked(source) == []
}

test "closures made by separate calls keep separate variables" {
  source = """
    def guard(show):
        def run(action):
            if not show: action()
        return run
    careful, reckless = guard(dry), guard(False)
    careful(lambda: p.unlink())  # real
    reckless(lambda: q.unlink())  # both
    """
  expect mismarked(source) == []
}

test "closures made in a loop don't overwrite each other" {
  source = """
    def make():
        show = False
        def hide():
            nonlocal show
            show = True
        def run():
            if not show: p.unlink()  # both
        return hide, run
    for _ in q.iterdir():
        hide, run = make()
    other_hide = hide
    other_hide()
    run()
    """
  expect mismarked(source) == []
}

test "a decorator passes the option on" {
  source = """
    def logged(function):
        def wrapper(*args, **kwargs): return function(*args, **kwargs)
        return wrapper
    @logged
    @logged
    def remove(photo, dry=False):
        if not dry: photo.unlink()  # real
    remove(p, dry)
    remove(p, dry=dry)
    """
  expect mismarked(source) == []
}

test "recursion is followed to any depth" {
  source = """
    def careful(folder, dry=False):
        for child in folder.iterdir(): careful(child, dry)
        if not dry: folder.rmdir()  # real
    def sinking(a, b, c, d):
        if maybe: sinking(b, c, d, False)
        if not a: p.unlink()  # both
    def deepest(n): return deepest(n) if maybe else os.remove
    careful(q, dry)
    sinking(dry, dry, dry, dry)
    deepest(1)(p)  # both
    """
  expect mismarked(source) == []
}

test "a generator sees what's set after it's made" {
  source = """
    [photo.unlink() for photo in q.iterdir() if not dry]  # real
    show = dry
    lazy = (photo.unlink() for photo in q.iterdir() if not show)  # both
    show = False
    """
  expect mismarked(source) == []
}

test "what a generator sets may be seen at any later time" {
  source = """
    def photos():
        global show
        yield os.remove
        show = False
    source = photos()
    show = dry
    for action in source: action(p)  # both
    if not show: p.unlink()  # both
    """
  expect mismarked(source) == []
}

test "a handler sees what a function set before it raised" {
  source = """
    def meddle():
        global dry
        was, dry = dry, False
        p.stat()
        dry = was
    def main():
        local = True
        try:
            local = False
            local = True
            meddle()
        except OSError:
            if not dry: p.unlink()  # both
            if not local: p.unlink()  # both
    main()
    """
  expect mismarked(source) == []
}

test "a function that's given to an unrecognized call is followed" {
  source = """
    import threading
    def work(): p.unlink()  # both
    threading.Thread(target=work)  # ?
    """
  expect mismarked(source) == []
}
