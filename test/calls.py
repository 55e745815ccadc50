"""Tries calls of Python's library in a scratch folder, and sees what they do to its files."""
import atexit
import contextlib
import gc
import inspect
import io
import itertools
import logging
import multiprocessing
import os
import shutil
import signal
import stat
import sys
import tempfile
import threading
import warnings
from typing import NamedTuple

# Every path is relative, and 420 isn't an open file, so no call is aimed outside the folder.
CALLBACK, OBJECT = "lambda *_, **__: os.remove('bait')", "Spy()"
ARGUMENTS = ["'a.jpg'", "'album'", "'new'", "pathlib.Path('new')", "['a.jpg']", "'w'", "'r+'", "'tar'", "b'1'",
             "'{}'", "420", "sys.stdout", CALLBACK, OBJECT]


class Trial(NamedTuple):
    call: str
    has_returned: bool
    before: dict
    after: dict
    spied: list  # the methods of the Spy that were called


def snapshot(folder=""):
    """Reading a file may change its access time, so that's left out."""
    found = {}
    for entry in os.scandir(folder or "."):
        path, status = folder + entry.name, entry.stat(follow_symlinks=False)
        is_folder = stat.S_ISDIR(status.st_mode)
        found[path] = (status.st_ino, status.st_mode, status.st_uid, is_folder or (status.st_size, status.st_mtime_ns))
        if is_folder:
            found |= snapshot(path + "/")
    return found


class Bench:
    """A scratch folder, for a process that ends when it's done with it."""

    def __init__(self, folder, modules):
        self.folder, self.spied, self.results = folder, [], {}
        os.environ["HOME"] = tempfile.tempdir = folder
        sys.dont_write_bytecode = True
        warnings.simplefilter("ignore")
        sys.unraisablehook = lambda _: None
        signal.signal(signal.SIGALRM, signal.default_int_handler)
        atexit._clear()
        bench = self

        class Spy:
            def __getattr__(self, name):
                if name.startswith("__"):
                    raise AttributeError(name)
                return lambda *_, **__: bench.spied.append(name) or os.remove("bait")

        self.names = {"Spy": Spy}
        exec(f"import {', '.join(modules)}", self.names)
        gc.freeze()  # This keeps each later collection quick.
        self.reset()

    def reset(self):
        os.chdir(self.folder)
        for entry in os.scandir():
            if entry.is_dir(follow_symlinks=False):
                os.chmod(entry, 0o700)
            (shutil.rmtree if entry.is_dir(follow_symlinks=False) else os.remove)(entry)
        os.mkdir("album")
        for name in ["a.jpg", "bait"]:
            with open(name, "w") as file:
                file.write("{}")
            os.utime(name, (0, 0))
        self.before = snapshot()

    def attempt(self, call):
        """Returns whether the call returned, and a Trial if it changed anything."""
        sys.stdin, sys.stdout, sys.stderr = io.StringIO("a.jpg\n"), io.StringIO(), io.StringIO()
        self.spied, has_returned = [], False
        with contextlib.suppress(BaseException):
            try:
                signal.setitimer(signal.ITIMER_REAL, 0.1 if call.startswith("time.sleep") else 30)
                result = eval(call, self.names)
                has_returned = True
                if CALLBACK not in call and OBJECT not in call:
                    self.results.setdefault(type(result).__qualname__, call)
                if hasattr(result, "__next__"):
                    list(itertools.islice(result, 3))
            finally:
                signal.setitimer(signal.ITIMER_REAL, 0)
        result = None

        # Some calls leave their work for later.
        for thread in threading.enumerate()[1:]:
            gc.collect()  # An executor's threads end once it's collected.
            thread.join(30)
        atexit._run_exitfuncs()
        atexit._clear()
        logging.root.handlers.clear()
        os.chdir(self.folder)
        after = snapshot()
        if after == self.before:
            return has_returned, None
        trial = Trial(call, has_returned, self.before, after, self.spied)
        self.reset()
        return has_returned, trial

    def parameters(self, function):
        try:
            return list(inspect.signature(eval(function, self.names)).parameters)
        except (TypeError, ValueError):
            return []

    def changes(self, function):
        """Calls the function in many ways, and returns those that changed a file."""
        trials, accepted = [], []

        def attempt(arguments):
            has_returned, trial = self.attempt(f"{function}({', '.join(arguments)})")
            trials.extend([trial] if trial else [])
            return has_returned

        for count in range(3):
            accepted += [given for given in itertools.product(ARGUMENTS, repeat=count) if attempt(given)][:2]
        parameters = self.parameters(function)
        for given in accepted:
            attempt([f"{name}={value}" for name, value in zip(parameters, given)])
        for given in accepted or itertools.product(["'a.jpg'", "420"], ARGUMENTS):
            for extra in ARGUMENTS:
                attempt([*given, extra])
                # Functions that are written in C don't list their keywords.
                for name in parameters[len(given):] or ["key", "default", "file", "filename"]:
                    attempt([*given, f"{name}={extra}"])
        return trials


def explore(function, modules):
    with tempfile.TemporaryDirectory() as folder:
        bench = Bench(folder, modules)
        return bench.changes(function), bench.results


def explore_all(functions, modules):
    """Returns each function's trials that changed a file, and a call for each type that it returned."""
    with multiprocessing.Pool(4, maxtasksperchild=1) as pool:
        return pool.starmap(explore, [(function, modules) for function in functions], chunksize=1)
