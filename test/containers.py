#!/usr/bin/env python3
"""Compares the checker with Python itself, on what comes out of lists, sets and dicts.

The checker skips a loop over a container that it takes to be empty, and decides a condition on what
it takes an item to be. So each script fills a container, passes it through some of the catalog's
calls, and removes a file on a different line for each thing that it may find there.
"""
import contextlib
import itertools
import random

from checker import check, for_each_seed, lines_of, run

PRELUDE = """\
import collections, itertools, operator, os, re
DRY_RUN = True
"""
ITEMS = ["True", "False", "None", "0", "1", "'k'", "''"]

# In these, c is the container, and X and Y are items.
MAKING = [
    "[]", "set()", "{}", "()", "[X]", "[X, Y]", "(X, Y)", "{X, Y}", "{X: Y}", "dict(k=X)", "[(X, Y)]", "[[X]]",
    "'k'.split()", "collections.deque()", "collections.OrderedDict()", "collections.Counter()",
    "collections.Counter(k=X)", "collections.defaultdict(list)", "collections.defaultdict(int)",
    "collections.defaultdict(lambda: X)", "collections.namedtuple('Pair', 'a b')(X, Y)",
]
STARTS = ["{'k': True}", "[True, None]", "[1, 0]"]
EDITING = [
    "c.append(X)", "c.appendleft(X)", "c.add(X)", "c.insert(0, X)", "c.extend([X])", "c.extend('k')", "c.update([X])",
    "c.update([(X, Y)])", "c.update({X: Y})", "c.update(k=X)", "c.setdefault(X)", "c.setdefault(X, Y)",
    "c.setdefault(X, []).append(Y)", "c[X] = Y", "c[X]", "c[X].append(Y)", "c[X] += 1", "c[:] = [X]", "c += [X]",
    "c += (X,)", "c |= {X}", "c |= {X: Y}", "c |= [(X, Y)]", "c ^= {X}", "c *= 2", "c.pop()", "c.pop(X, Y)",
    "del c[X]", "c.remove(X)", "c.clear()", "c.reverse()", "c.sort()", "'%(k)s' % c", "'{0[k]}'.format(c)",
    "'k'.translate(c)",
]
PASSING = [
    "list(c)", "tuple(c)", "set(c)", "sorted(c)", "reversed(c)", "iter(c)", "dict(c)", "dict(**c)", "dict(c, k=X)",
    "{**c}", "[*c]", "(*c, X)", "c.copy()", "c.keys()", "c.values()", "c.items()", "c.most_common()", "c[::-1]",
    "c[1:]", "c + c", "c | c", "c * 2", "c - {X}", "c.union([X])", "c.difference([X])", "enumerate(c)", "zip(c)",
    "zip(c, 'kk')", "zip(*c)", "map(bool, c)", "filter(None, c)", "itertools.chain([], c)", "itertools.islice(c, 2)",
    "collections.Counter(c)", "collections.deque(c)", "collections.defaultdict(list, c)", "[each for each in c]",
    "{each: X for each in c}", "sum(c, [])", "[sum(c)]", "[max(c)]", "[min(c, default=X)]", "[next(iter(c), X)]",
    "[c[X]]", "[c[-1]]", "[c.get(X)]", "[c.get(X, Y)]", "[c.pop()]", "[c.pop(X)]", "[c.pop(X, Y)]", "[c.popleft()]",
    "[c.setdefault(X)]", "c[0]", "[inner for each in c for inner in each]", "(lambda *rest: rest)(*c)",
    "(lambda **rest: rest)(**c)", "[(lambda k=X: k)(**c)]", "[(lambda first=X, *_: first)(*c)]",
]
# Each of these makes c another name for the original.
ALIASING = [
    "c = original", "c, = [original]", "c = max([original])", "c = next(iter([]), original)", "c = sum([], original)",
    "c = {}.get(0, original)", "c = operator.itemgetter(0)([original])", "match [original]:\n    case [c]: pass",
    "c = os.getenv('UNSET', original)", "c = os.getenv('UNSET', default=original)",
    "c = os.environ.get('UNSET', original)", "c = re.match('(a)?', '').groups(original)[0]",
    "c = re.match('(?P<a>a)?', '').groupdict(original)['a']",
]
PROBES = """\
for item in c:
    os.remove('x')
    if item: os.remove('x')
    if not item: os.remove('x')
    if item is None: os.remove('x')
    if item == 'k': os.remove('x')
"""


def steps(chance):
    def filled(forms):
        return chance.choice(forms).replace("X", chance.choice(ITEMS)).replace("Y", chance.choice(ITEMS))

    yield f"c = {filled(MAKING)}"
    while True:
        yield filled(EDITING) if chance.random() < 0.5 else f"c = {filled(PASSING)}"


def removals(source, chance):
    removed = set()
    run(compile(source, "script", "exec"), [], chance, lambda frame: removed.add(frame.f_lineno))
    return removed


UNFIT = TypeError, AttributeError, LookupError, ValueError  # A step doesn't fit its container.


def expect_reported(source, found):
    """Returns how many removals happened, and how many others were ruled out."""
    report = check(source)
    assert not report.unrecognized_in_preview, f"{report.unrecognized_in_preview[0]}\n{source}"
    missed = found - lines_of(report.in_preview)
    assert not missed, f"missed line {min(missed)}, after\n" + "\n".join(source.splitlines()[:min(missed)][-11:])
    return len(found), source.count("os.remove") - len(report.in_preview)


def compare_edit(edit):
    """Random steps seldom change an item and then come to it, so this passes each edit on in every way."""
    source = PRELUDE
    for start, passing, key in itertools.product(STARTS, PASSING, ["'k'", "'K'.lower()", "0", "1"]):
        case = f"c = {start}\n{edit.replace('X', key)}\nc = {passing.replace('X', key)}\n".replace("Y", "False")
        with contextlib.suppress(*UNFIT):
            removals(PRELUDE + case + PROBES, None)
            source += case + PROBES
    return expect_reported(source, removals(source, None))


def compare_alias(aliasing):
    """An edit under another name has to be followed, or else be unrecognized."""
    for start, edit in itertools.product(["[]", "{}", "set()"], EDITING):
        edited = f"{PRELUDE}original = {start}\n{aliasing}\n{edit.replace('X', '1').replace('Y', '1')}\n"
        source = f"{edited}for item in original: os.remove('x')\n"
        with contextlib.suppress(*UNFIT):
            assert not removals(source, None) or check(source).verdict in ("NOT CLEAN", "CAN'T TELL"), source


def compare(seed):
    chance = random.Random(seed)
    source, found = PRELUDE, set()

    # One script has several containers, since starting the checker is what takes the time.
    for _ in range(8):
        drawn, kept, size = steps(chance), "", chance.randint(2, 5)
        while kept.count("\n") < size:
            step = next(drawn) + "\n"
            with contextlib.suppress(*UNFIT):
                found = removals(source + kept + step + PROBES, chance)
                kept += step
        source += kept + PROBES
    return expect_reported(source, found)


if __name__ == "__main__":
    for each in ALIASING:
        compare_alias(each)
    results = for_each_seed(compare, 400) + [compare_edit(edit) for edit in EDITING]
    found, ruled_out = map(sum, zip(*results))

    # A checker that listed every line would pass everything above.
    print(f"{found} removals were all reported, and {ruled_out} were ruled out")
    assert found > len(results) and ruled_out > len(results)
