"""Runs a script with a stand-in for os, so that it can't touch a real file."""
import builtins
import posixpath
import sys
import types

SPELLING = "join dirname basename splitext".split()  # These never look at the disk.


def run_script(code, words, *, path, on_print=print, **functions):
    """`functions` are all that os has. `path` has those of os.path that ask about the made-up disk."""
    spelling = {name: getattr(posixpath, name) for name in SPELLING}
    fake = types.SimpleNamespace(path=types.SimpleNamespace(**spelling, **path), **functions)
    own = {"print": on_print, "__import__": lambda name, *rest: fake if name == "os" else __import__(name, *rest)}
    own_words, sys.argv = sys.argv, ["script", *words]
    try:
        exec(code, {"__name__": "__main__", "__builtins__": {**vars(builtins), **own}})
    finally:
        sys.argv = own_words
