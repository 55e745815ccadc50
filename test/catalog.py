#!/usr/bin/env python3
"""Compares the catalog with what Python's library really does.

It asks the checker which modules, functions and methods it recognizes, so a new entry is covered
without being listed here. Each is called in many ways in a scratch folder, also with a function and
an object that remove a file if they're used. The checker has to warn about every call that changed one.
"""
import importlib.util
import keyword
import multiprocessing
import os
import subprocess
import sys
import tempfile

from calls import Bench, explore_all
from checker import check, lines_of

# The methods of any other type are tried once a recognized call has returned one.
RECEIVERS = ["pathlib.Path('a.jpg')", "pathlib.Path('album')", "pathlib.Path('new')", "'a.jpg'", "['a.jpg']",
             "{'a.jpg': 1}", "os.environ", "next(os.scandir())", "open('a.jpg')"]


def recognized(imports, statements):
    source = f"DRY_RUN = True; import {', '.join(imports)}\n" + "".join(f"if input(): {each}\n" for each in statements)
    unknown = lines_of(check(source).unrecognized_in_preview)
    return [line not in unknown for line in range(2, len(statements) + 2)]


def known_modules():
    others = "collections.abc concurrent.futures logging.handlers os.path colorama exifread piexif PIL.Image send2trash tqdm"
    names = sorted([*sys.stdlib_module_names, *others.split()])
    known = [name for name, is_known in zip(names, recognized(["os"], [f"import {name}" for name in names])) if is_known]
    missing = [name for name in known if not importlib.util.find_spec(name.partition(".")[0])]
    print("not installed, and so not tried:", *missing)
    return [name for name in known if name not in missing]


def check_imports(modules):
    with tempfile.TemporaryDirectory() as folder:
        places = {**os.environ, "HOME": folder, "TMPDIR": folder}
        subprocess.run([sys.executable, "-B", "-Wignore", "-c", f"import {', '.join(modules)}"], cwd=folder, env=places, check=True)
        assert not os.listdir(folder), f"an import made {os.listdir(folder)}"


def members(owners, modules, depth):
    """Returns the expressions for all that can be called in the owners, and in what they hold."""
    found = []
    with tempfile.TemporaryDirectory() as folder:
        names = Bench(folder, modules).names
        level = [(owner, eval(owner, names)) for owner in owners]
        for _ in range(depth):
            level = [(f"{owner}.{name}", getattr(value, name, None)) for owner, value in level for name in dir(value)
                     if not name.startswith("__") and not keyword.iskeyword(name)]
            found += [expression for expression, value in level if callable(value)]
            # The methods of a constant are tried on the RECEIVERS.
            level = [(expression, value) for expression, value in level if not isinstance(value, (int, str, bytes))]
    return found


def recognized_calls(owners, modules, depth):
    with multiprocessing.Pool(1) as pool:
        candidates = sorted(set(pool.apply(members, (owners, modules, depth))) - {"os._exit"})
    answers = recognized(modules, [f"{function}('a.jpg')" for function in candidates])
    return [function for function, is_known in zip(candidates, answers) if is_known]


def missed_changes(trials, modules):
    """Returns the calls that the checker doesn't warn about. Each has a line for its Spy, and then its own."""
    source = f"DRY_RUN = True; import {', '.join(modules)}\n"
    for trial in trials:
        methods = "".join(f"; {name} = lambda *_, **__: os.remove('bait')" for name in set(trial.spied))
        source += f"class Spy: pass{methods}\nif input(): {trial.call}\n"
    report = check(source)
    warned = {line // 2 - 1 for line in lines_of(report.in_preview + report.unrecognized_in_preview)}
    return [f"{trial.call} {trial.spied or ''}" for index, trial in enumerate(trials) if index not in warned]


def main():
    modules = known_modules()
    check_imports(modules)
    functions = recognized_calls(modules, modules, 2) + recognized_calls(RECEIVERS, modules, 1)
    types = {"PosixPath", "str", "list", "dict", "NoneType"}
    tried, changing, missed = [], {}, []
    while functions:
        receivers = []
        for function, (trials, results) in zip(functions, explore_all(functions, modules)):
            receivers += [call for kind, call in results.items() if kind not in types]
            types.update(results)
            if trials:
                changing[function] = trials
                missed += missed_changes(trials, modules)[:3]
        tried += functions
        functions = recognized_calls(receivers, modules, 1)

    assert not missed, "these change a file with no warning:\n" + "\n".join(missed)
    print(f"{len(tried)} functions and methods were tried, and {len(changing)} of them can change a file")

    # Trials that never did anything would pass everything above.
    assert {"os.remove", "builtins.open", "builtins.sorted", "builtins.print", "atexit.register"} <= set(changing)


if __name__ == "__main__":
    main()
