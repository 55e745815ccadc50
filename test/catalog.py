#!/usr/bin/env python3
"""Compares the catalog with what Python's library really does.

It asks the checker which modules, functions and methods it recognizes, so a new entry is covered
without being listed here. Each is called in many ways in a scratch folder, also with a function and
an object that remove a file if they're used. The checker has to warn about every call that changed
one, say rightly what it does, and ask for a message about the files that it changed.
"""
import importlib.util
import keyword
import multiprocessing
import os
import re
import stat
import subprocess
import sys
import tempfile

from calls import CALLBACK, OBJECT, Bench, explore_all
from checker import check, lines_of

# The methods of any other type are tried once a recognized call has returned one.
RECEIVERS = ["pathlib.Path('a.jpg')", "pathlib.Path('album')", "pathlib.Path('new')", "'a.jpg'", "['a.jpg']",
             "{'a.jpg': 1}", "os.environ", "next(os.scandir())", "open('a.jpg')"]


def recognized(imports, statements):
    source = f"DRY_RUN = True; import {', '.join(imports)}\n" + "".join(f"if input(): {each}\n" for each in statements)
    unknown = lines_of(check(source).unrecognized_in_preview)
    return [line not in unknown for line in range(2, len(statements) + 2)]


def known_modules():
    inner = "collections.abc concurrent.futures logging.handlers os.path"
    others = "colorama exifread piexif PIL.Image send2trash tqdm"
    names = sorted([*sys.stdlib_module_names, *inner.split(), *others.split()])
    answers = recognized(["os"], [f"import {name}" for name in names])
    known = [name for name, is_known in zip(names, answers) if is_known]
    missing = [name for name in known if not importlib.util.find_spec(name.partition(".")[0])]
    print("not installed, and so not tried:", *missing)
    return [name for name in known if name not in missing]


def check_imports(modules):
    with tempfile.TemporaryDirectory() as folder:
        places = {**os.environ, "HOME": folder, "TMPDIR": folder}
        command = [sys.executable, "-B", "-Wignore", "-c", f"import {', '.join(modules)}"]
        subprocess.run(command, cwd=folder, env=places, check=True)
        assert not os.listdir(folder), f"an import made {os.listdir(folder)}"


def members(owners, modules, depth):
    """Returns the expressions for all that can be called in the owners, and in what they hold."""
    found = []
    with tempfile.TemporaryDirectory() as folder:
        names = Bench(folder, modules).names
        level = [(owner, eval(owner, names)) for owner in owners]
        for _ in range(depth):
            level = [(f"{owner}.{name}", getattr(value, name, None)) for owner, value in level for name in dir(value)
                     if not name.startswith("__") and not keyword.iskeyword(name)]
            found += [expression for expression, value in level if callable(value)]
            # The methods of a constant are tried on the RECEIVERS.
            level = [(expression, value) for expression, value in level if not isinstance(value, (int, str, bytes))]
    return found


def recognized_calls(owners, modules, depth):
    with multiprocessing.Pool(1) as pool:
        candidates = sorted(set(pool.apply(members, (owners, modules, depth))) - {"os._exit"})
    answers = recognized(modules, [f"{function}('a.jpg')" for function in candidates])
    return [function for function, is_known in zip(candidates, answers) if is_known]


def missed_changes(trials, modules):
    """Returns the calls that the checker doesn't warn about. Each has a line for its Spy, and then its own."""
    source = f"DRY_RUN = True; import {', '.join(modules)}\n"
    for trial in trials:
        methods = "".join(f"; {name} = lambda *_, **__: os.remove('bait')" for name in set(trial.spied))
        source += f"class Spy: pass{methods}\nif input(): {trial.call}\n"
    report = check(source)
    warned = {line // 2 - 1 for line in lines_of(report.in_preview + report.unrecognized_in_preview)}
    return [f"{trial.call} changes a file with no warning {trial.spied or ''}"
            for index, trial in enumerate(trials) if index not in warned]


def changed_paths(trial):
    return {path for path in trial.before | trial.after if trial.before.get(path) != trial.after.get(path)}


def fair_verbs(trial):
    """Returns how the report may begin to describe what happened."""
    old_inodes = {inode for inode, *_ in trial.before.values()}
    made = [trial.after[path] for path in changed_paths(trial) if path in trial.after]
    if trial.before.keys() - trial.after.keys():
        return ["renames" if made else "deletes"]
    if trial.after.keys() == trial.before.keys():
        return ["changes", "writes", "copies"]
    if any(stat.S_ISLNK(mode) or inode in old_inodes for inode, mode, *_ in made):
        return ["creates a link"]
    return ["copies", "creates a folder" if all(stat.S_ISDIR(mode) for _, mode, *_ in made) else "writes"]


def misjudged_changes(trials, modules):
    """Returns the calls whose action or files the checker gets wrong."""
    cases, source = [], f"DRY_RUN = True; import {', '.join(modules)}\n"
    for trial in trials:
        given = re.findall(r"'(a\.jpg|album|new)'", trial.call)
        names = {name for path in changed_paths(trial) for name in path.split("/")}
        is_plain = trial.has_returned and CALLBACK not in trial.call and OBJECT not in trial.call
        # No message could show a name that the library makes up, as for a temporary file.
        if not is_plain or not names <= set(given) or len(set(given)) < len(given):
            continue
        for left_out in [None, *names]:
            # A name that's used only once keeps one message from announcing another's change.
            number = len(cases)
            call = re.sub(r"'(a\.jpg|album|new)'", rf"'{number}\1'", trial.call)
            shown = " ".join(text for text in re.findall(r"'(.*?)'", call) if text != f"{number}{left_out}")
            source += f"print('move copy delete create link set {shown}') if DRY_RUN else {call}\n"
            cases.append((trial, left_out))

    report, wrong = check(source), []
    titles = {finding.line: finding.title.partition(" ")[2] for finding in report.in_real_run}
    unannounced = lines_of(report.unannounced)
    for line, (trial, left_out) in enumerate(cases, 2):
        if line not in titles:
            assert line in lines_of(report.unrecognized_in_real_run), f"{trial.call} isn't listed"
        elif not titles[line].startswith(tuple(fair_verbs(trial))):
            wrong.append(f"{trial.call} is said to be one that {titles[line]}")
        elif (line in unannounced) != bool(left_out):
            wrong.append(f"{trial.call} is announced without {left_out}" if left_out else f"{trial.call} never matches")
    return wrong


def main():
    modules = known_modules()
    check_imports(modules)
    functions = recognized_calls(modules, modules, 2) + recognized_calls(RECEIVERS, modules, 1)
    types = {"PosixPath", "str", "list", "dict", "NoneType"}
    tried, changing, wrong = [], {}, []
    while functions:
        receivers = []
        for function, (trials, results) in zip(functions, explore_all(functions, modules)):
            receivers += [call for kind, call in results.items() if kind not in types]
            types.update(results)
            if trials:
                changing[function] = trials
                wrong += missed_changes(trials, modules)[:3] + misjudged_changes(trials, modules)[:3]
        tried += functions
        functions = recognized_calls(receivers, modules, 1)

    assert not wrong, "\n".join(["", *wrong])
    print(f"{len(tried)} functions and methods were tried, and {len(changing)} of them can change a file")

    # Trials that never did anything would pass everything above.
    assert {"os.remove", "builtins.open", "builtins.sorted", "builtins.print", "atexit.register"} <= set(changing)


if __name__ == "__main__":
    main()
