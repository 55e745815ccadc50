import ./marks { mismarked }

test "a function is followed through the methods of a list" {
  source = """
    steps = []
    if not dry: steps.append(os.remove)
    for step in steps.copy(): step(p)  # real
    steps.pop()(p)  # real ?
    steps.remove(print)
    (['a'] + steps)[1](p)  # real
    more = [print]
    alias = more
    more += steps
    alias[1](p)  # real
    """
  expect mismarked(source) == []
}

test "a dict's get only adds its default if the key may be missing" {
  source = """
    sure = \{'dry': dry}
    if not sure.get('dry'): p.unlink()  # real
    if not sure.get('dyr'): p.unlink()  # both
    unsure = \{'dry': dry}
    unsure.pop('dry')
    if not unsure.get('dry', False): p.unlink()  # both
    edited = \{'dry': dry}
    edited.update(dry=False)
    if not edited['dry']: p.unlink()  # both
    """
  expect mismarked(source) == []
}

test "a dict's values are followed through its views" {
  source = """
    actions = \{}
    actions.setdefault(p.name, []).append(os.remove)
    for name, steps in actions.items(): steps[0](name)  # both
    for steps in (actions | \{}).values(): steps[0](p)  # both
    """
  expect mismarked(source) == []
}
