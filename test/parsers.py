#!/usr/bin/env python3
"""Compares the checker with argparse itself, on random parsers and random command lines.

Each script removes a file on a different line for each thing that it may find in its arguments.
Every line that a command line leads to has to be in the checker's report for that mode.
"""
import argparse
import contextlib
import io
import random

from checker import check, for_each_seed, lines_of, run

PRELUDE = """\
import argparse, os, sys
def maybe(): return os.path.exists('x')
argv = sys.argv[1:]
common = argparse.ArgumentParser(add_help=False)
plain = argparse.ArgumentParser(add_help=False)
some = []
if maybe(): some.append(common)
"""

PARENTS = [*["[common]"] * 3, "(plain, common)", "[common if maybe() else plain]", "[common] if maybe() else []",
           "some"]
STORAGE = [
    *["action='store_true'"] * 8, "action='store_false'", "action='store_true', default=True",
    "action='store_true', default=None", "action='store_true', default=argparse.SUPPRESS",
    "action='store_const', const='show', default='go'", "action='store_const', const=0", "action='count'",
    "action=argparse.BooleanOptionalAction", "action=argparse.BooleanOptionalAction, default=True",
    "action='append_const', const=1", "nargs='?', const=True", "nargs='?', type=int, default='0'",
]
COUNTS = ["None", "'?'", "'*'", "'+'", "2", "argparse.OPTIONAL", "argparse.ZERO_OR_MORE", "argparse.ONE_OR_MORE",
          "argparse.REMAINDER", "'...'", "argparse.PARSER", "'*' if maybe() else '...'"]
PARSING = [
    *["args = root.parse_args()"] * 4, "args = root.parse_args(sys.argv[1:])", "args = root.parse_args(argv)",
    "args = root.parse_args(argv[1:])", "args = root.parse_args(sys.argv)", "args = root.parse_intermixed_args()",
    *["args, rest = root.parse_known_args()"] * 3,
]
PROBES = """\
value = getattr(args, 'show', 'missing')
if value: os.remove('x')
if not value: os.remove('x')
if value is None: os.remove('x')
if value == 'show': os.remove('x')
if value != 'show': os.remove('x')
if value == 'missing': os.remove('x')
if getattr(args, 'command', None) == 'tidy': os.remove('x')
if getattr(args, 'command', None) == 'undo': os.remove('x')
if getattr(args, 'command', None) is None: os.remove('x')
if getattr(args, 'command', 'missing') == 'missing': os.remove('x')
"""


class Writer:
    def __init__(self, seed):
        self.random = random.Random(seed)
        self.switch = self.pick("--dry-run", "--dry-run", "--no-act", "-dry")
        self.lines = PRELUDE.splitlines()
        self.phrases = [["a.jpg"]]  # what a command line may have, apart from the switch
        self.commands = [[]]
        self.is_late = self.chance(0.05)  # whether it parses in a generator that's made before all is declared

    def pick(self, *choices):
        return self.random.choice(choices)

    def chance(self, odds):
        return self.random.random() < odds

    def switch_option(self, parser):
        flags = self.pick(repr(self.switch), f"'-n', {self.switch!r}")
        return f"{parser}.add_argument({flags}, dest='show', {self.pick(*STORAGE)})"

    def other_setting(self, parser):
        number = len(self.lines)
        match self.random.randrange(8):
            case 0 | 1 | 2:
                name = self.pick(*[f"files{number}"] * 5, "show")
                return f"{parser}.add_argument({name!r}, nargs={self.pick(*COUNTS)})"
            case 3:
                self.phrases.append([f"--list{number}", "b.jpg"])
                return f"{parser}.add_argument('--list{number}', nargs={self.pick(*COUNTS)})"
            case 4:
                self.phrases.append([f"--other{number}"])
                return f"{parser}.add_argument('--other{number}', dest='show', {self.pick(*STORAGE)})"
            case 5:
                lookalike = self.pick(self.switch + "-report", "-d")
                return f"{parser}.add_argument({lookalike!r}, {self.pick('nargs=None', STORAGE[0])})"
        return f"{parser}.set_defaults(show={self.pick('True', 'False', 'None', repr('1'))})"

    def fill(self, parser, switch_odds):
        settings = [self.other_setting] * self.pick(0, 0, 1, 1, 2) + [self.switch_option] * self.chance(switch_odds)
        self.random.shuffle(settings)
        for setting in settings:
            owner = self.pick(*[parser] * 5, f"{parser}.add_argument_group()")
            if self.chance(0.15):
                self.lines.append(f"if maybe(): {setting(owner)}")
                if self.chance(0.5):
                    self.lines.append(f"else: {setting(owner)}")
            else:
                self.lines.append(setting(owner))

    def parser(self, name, making, path):
        is_heir = self.chance(0.3)
        self.lines.append(f"{name} = {making}parents={self.pick(*PARENTS) if is_heir else '[]'})")
        self.fill(name, 0.1 if is_heir else 0.7)
        if self.chance([0.5, 0.1, 0][len(path)]):
            options = self.pick("", "dest='command'", "dest='command', required=True")
            self.lines.append(f"{name}_commands = {name}.add_subparsers({options})")
            for command in ["tidy", "undo"]:
                self.commands.append([*path, command])
                self.parser(f"{name}_{command}", f"{name}_commands.add_parser({command!r}, ", [*path, command])
        elif self.chance(0.2):
            self.lines.append(f"if maybe(): {name}.add_subparsers(dest='command')")

    def script(self):
        self.fill("common", 0.9)
        self.parser("root", "argparse.ArgumentParser(", [])
        if self.chance(0.1):
            self.lines.append("root = argparse.ArgumentParser(parents=[root], add_help=False)")
        parsing = self.pick(*PARSING)
        if self.is_late:
            self.lines += ["def parsed():", f"    {parsing}", "    yield args", "later = parsed()"]
            self.fill("root", 0.5)
            parsing = "args = next(later)"
        return "\n".join([*self.lines, f"switch = {self.switch!r}", parsing, PROBES])

    def command_line(self, has_switch):
        phrases = [[command] for command in self.pick(*self.commands)]
        for phrase in self.random.choices(self.phrases, k=self.pick(0, 0, 1, 1, 2, 3)):
            phrases.insert(self.random.randint(0, len(phrases)), phrase)
        if has_switch:
            # NOTES.md takes it that the user doesn't go on to undo the switch with another option.
            undoing = [at + 1 for at, phrase in enumerate(phrases) if phrase[0].startswith("--other")]
            phrases.insert(self.random.randint(max(undoing, default=0), len(phrases)), [self.switch])
        return [word for phrase in phrases for word in phrase]


def compare(seed):
    writer = Writer(seed)
    source = writer.script()
    report = check(source, "--preview", writer.switch)
    if report.unrecognized_in_preview:
        assert writer.is_late, f"seed {seed}: {report.unrecognized_in_preview}\n{source}"
        return 0, 0

    # The report may be for another of the option's names.
    writer.switch = report.switch
    writer.phrases = [phrase for phrase in writer.phrases if phrase != [report.switch]]
    found, code = set(), compile(source, "script", "exec")
    for has_switch, listed in [(True, report.in_preview), (False, report.in_real_run)]:
        for _ in range(30):
            words = writer.command_line(has_switch)
            removed = removals(code, words, writer.random)
            missed = removed - lines_of(listed)
            assert not missed, f"seed {seed}, run with {words}: missed lines {missed}\n{source}"
            found |= removed
    return len(found), len(lines_of(report.in_real_run) - lines_of(report.in_preview))


def removals(code, words, chance):
    removed = set()
    # argparse refuses a command line by exiting, and a parser that makes no sense by raising.
    with contextlib.suppress(SystemExit, argparse.ArgumentError, TypeError, ValueError, AttributeError):
        with contextlib.redirect_stderr(io.StringIO()):
            run(code, words, chance, lambda frame: removed.add(frame.f_lineno))
    return removed


if __name__ == "__main__":
    results = for_each_seed(compare, 600)
    found, ruled_out = map(sum, zip(*results))

    # A checker that listed every line in both modes would pass everything above.
    print(f"{found} removals were all reported, and {ruled_out} were ruled out of a preview")
    assert found > len(results) and ruled_out > len(results) // 5
