import ./marks { mismarked }

test "text and arithmetic are ordinary" {
  source = """
    name = f'\{p.stem:>9}' + '%s%d' % (p, 1) + '\{}'.format(q) + '_'.join([p.name])
    (q / name.lower()).exists()
    count = -1
    count += 2 * len(name)
    p.copy(q)  # both
    """
  expect mismarked(source) == []
}
