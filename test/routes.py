#!/usr/bin/env python3
"""Compares the lines of each warning with those that Python runs, on against_python.py's scripts.

Whenever Python removes a file by the chain of calls that a warning shows, it has to have run each
line that's listed, in that order, with each condition going the way that's said. The warning also
has to list each call on the way, and each `if`, loop and `except` that's around one.
"""
import ast
import contextlib
import random
import sys
import warnings

from against_python import Writer
from checker import check, for_each_seed, run

NAMES = {"<lambda>": "a lambda", "<genexpr>": "a comprehension"}
TRUTHS = {"is true": True, "may be true": True, "is false": False, "may be false": False}


class Recorder(ast.NodeTransformer):
    """Passes each condition that may guard a removal through a call of `tested`, which the tracer sees."""

    def wrapped(self, test):
        return ast.copy_location(ast.Call(ast.Name("tested", ast.Load()), [test], []), test)

    def visit_If(self, node):
        self.generic_visit(node)
        node.test = self.wrapped(node.test)
        return node

    visit_While = visit_If

    def visit_BoolOp(self, node):
        self.generic_visit(node)
        if ast.unparse(node.values[-1]).startswith("os.remove"):
            node.values[0] = self.wrapped(node.values[0])
        return node


def stacks(code, words, chance):
    """For each removal, returns its calls from the outermost, each as (name, line, what it has run)."""
    histories, found = {}, []

    def trace(frame, event, _):
        if frame.f_code.co_filename != "script":
            return None
        if frame.f_code.co_name == "tested":
            histories[frame.f_back].append((frame.f_back.f_lineno, bool(frame.f_locals["value"])))
            return None
        if event in ("call", "line"):
            histories.setdefault(frame, []).append((frame.f_lineno, None))
        return trace

    def on_removal(frame):
        stack = []
        while frame in histories:
            name = frame.f_code.co_name
            stack.insert(0, (NAMES.get(name, name), frame.f_lineno, list(histories[frame])))
            frame = frame.f_back
        found.append(stack)

    for _ in range(10):
        sys.settrace(trace)
        try:
            with contextlib.suppress(ValueError):
                run(code, words, chance, on_removal)
        finally:
            sys.settrace(None)
    return found


def guards(tree):
    """For each line of a statement, returns the (line, truth) of what it's inside, in its own function."""
    found = {}

    def visit(block, around):
        for node in block:
            found[node.lineno] = around
            match node:
                case ast.If():
                    visit(node.body, around | {(node.lineno, True)})
                    visit(node.orelse, around | {(node.lineno, False)})
                case ast.While() | ast.For():
                    visit(node.body, around | {(node.lineno, True if isinstance(node, ast.While) else None)})
                    visit(node.orelse, around)
                case ast.Try():
                    visit(node.body + node.finalbody, around)
                    for handler in node.handlers:
                        visit(handler.body, around | {(handler.lineno, None)})
                case ast.With():
                    visit(node.body, around)
                case ast.FunctionDef():
                    visit(node.body, set())

    visit(tree.body, set())
    return found


def calls_in(warning):
    """Splits a warning's lines into its calls, each as (name, line, the (line, truth) of each step)."""
    calls, name, steps = [], "<module>", []
    for line, note, _ in warning.route:
        steps.append((line, TRUTHS.get(note)))
        if note == "here" or note.startswith("calls "):
            calls.append((name, line, steps))
            name, steps = note.removeprefix("calls "), []
    return calls


def chain(calls):
    return tuple((name, line) for name, line, _ in calls)


def first_not_run(steps, history):
    at = 0
    for line, truth in steps:
        at = next((index for index in range(at, len(history))
                   if history[index][0] == line and truth in (None, history[index][1])), None)
        if at is None:
            return line, truth


def is_followed_in_place(calls):
    """A generator is followed where it's made, and a recursion only as deep as its first repeat."""
    names = [name for name, _ in calls]
    return "a comprehension" not in names and len(set(names)) == len(names)


def compare(seed):
    warnings.simplefilter("ignore")
    source = Writer(seed).script()
    report, around = check(source), guards(ast.parse(source))
    tree = Recorder().visit(ast.parse(source))
    tree.body[:0] = ast.parse("def tested(value): return value").body
    code, compared = compile(ast.fix_missing_locations(tree), "script", "exec"), 0
    for words, listed in [(["--dry-run"], report.in_preview), ([], report.unannounced)]:
        removals = stacks(code, words, random.Random(seed))
        for warning in listed:
            context = f"seed {seed}, run with {words}, in the warning about line {warning.line}"
            shown = calls_in(warning)
            for name, line, steps in shown:
                missing = around[line] - set(steps) if name not in NAMES.values() else None
                assert not missing, f"{context}: {missing} isn't listed\n{source}"

            own = [stack for stack in removals if stack[-1][1] == warning.line]
            others = {chain(stack) for stack in own if is_followed_in_place(chain(stack))} - {chain(shown)}
            assert len(others) <= warning.other_chains, f"{context}: it's also reached by {others}\n{source}"

            alike = [stack for stack in own if chain(stack) == chain(shown)]
            for stack in alike:
                for (_, _, steps), (_, _, history) in zip(shown, stack):
                    step = first_not_run(steps, history)
                    assert not step, f"{context}: Python didn't go by {step}\n{source}"
            compared += bool(alike)
    return compared, len(report.in_preview) + len(report.unannounced)


if __name__ == "__main__":
    results = for_each_seed(compare, 400)
    compared, total = map(sum, zip(*results))

    # Chains that Python never takes would pass everything above.
    print(f"{compared} of {total} warnings were compared with the lines that Python ran")
    assert compared > len(results)
