import ./marks { mismarked }

test "the option is carried through negations and comparisons" {
  source = """
    if not dry: os.remove(p)  # real
    if dry: os.remove(p)  # preview
    apply = not bool(dry)
    if apply is True: os.remove(p)  # real
    if dry == False: os.remove(p)  # real
    mode = 'show' if dry else 'go'
    if mode != 'show': os.remove(p)  # real
    dry or os.remove(p)  # real
    print(p) if dry else p.unlink()  # real
    """
  expect mismarked(source) == []
}

test "a condition that can't be decided is followed both ways" {
  source = """
    if maybe: os.remove(p)  # both
    else: os.remove(q)  # both
    if maybe or not dry: os.remove(p)  # both
    if p and not dry: os.remove(p)  # real
    go = maybe and not dry
    if go: os.remove(p)  # real
    if maybe: dry = False
    if not dry: os.remove(p)  # both
    """
  expect mismarked(source) == []
}

test "nothing after an exit is reached" {
  source = """
    if dry and maybe: sys.exit()
    os.remove(p)  # both
    if dry: sys.exit()
    os.remove(p)  # real
    """
  expect mismarked(source) == []
}

test "the option is forgotten if the script edits its command line" {
  source = """
    sys.argv.reverse
    if '--dry-run' not in sys.argv: os.remove(p)  # both
    """
  expect mismarked(source) == []
}
