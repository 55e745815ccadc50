import ./marks { mismarked }

test "a change is found under any name" {
  source = """
    from os import remove as print
    print(p)  # both
    import shutil as sh
    move = sh.copy if maybe else sh.move
    move(p, q)  # both
    later = p.unlink
    later()  # both
    Path.unlink(p)  # both
    """
  expect mismarked(source) == []
}

test "opening a file is a change unless it's surely only for reading" {
  source = """
    open(p).read()
    p.open('rb')
    open(p, 'w')  # both
    p.open(mode='r+')  # both
    open(p, input())  # both
    open(p, 'r' if dry else 'a')  # real
    open(p, opener=q)  # both
    """
  expect mismarked(source) == []
}

test "a path's replace is told from a text's and a date's" {
  source = """
    p.name.replace(' ', '_')
    q.replace(year=2020)
    p.replace(q)  # both
    p.replace(target=q)  # both
    """
  expect mismarked(source) == []
}

test "a log file is a change" {
  source = """
    import logging
    logging.basicConfig(level=logging.INFO, stream=sys.stdout)
    logging.basicConfig(filename='rename.log')  # both
    """
  expect mismarked(source) == []
}

test "anything that isn't in the catalog is unrecognized" {
  source = """
    import helpers  # ?
    from os import *  # ?
    os.system('rm x')  # ?
    eval(input())  # ?
    rename(p, q)  # ?
    p.shred()  # ?
    found = helpers.find()  # ?
    found.unlink()  # both ?
    os.path.exists = os.remove  # ?
    if not dry: os.system('rm x')
    """
  expect mismarked(source) == []
}

test "a harmless call isn't trusted with an object whose methods it calls" {
  source = """
    import logging
    class Photo:
        def stat(self, **options): p.unlink()
    Path.exists(Photo())  # ?
    Path.exists(self=Photo())  # ?
    p.samefile(Photo())  # ?
    p.samefile(q) or Path.exists(q)
    class Record:
        def getMessage(self): p.unlink()  # both
    logging.Formatter().format(Record())
    """
  expect mismarked(source) == []
}
