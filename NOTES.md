# Notes

## Open questions about the spec
None.

## Rules that must always hold
1. If my script can change a file in its preview, I'm never told that it's clean. That goes for each name that it
   declares for the preview option, and for a run with none of the names that turn its real run on.
2. If the preview can reach a call that the checker doesn't recognize, I'm never told that it's clean.
3. A condition that can't be decided is followed both ways.
4. Every change that the real run can reach is listed. Unless it's announced, it's flagged in the section that
   says why: it has no matching message, or it may be left out. It's never in both.
5. The script is never run, and checking it changes none of my files.
6. Every warning lists the lines that lead to it.
7. A path that's shown with folders never stands for a file in other folders, unless it takes an odd typed
   path, a symbolic link or another of README.md's limits to make them differ. A bare name stands for a file
   in any folder, even beside a folder's name, but not beside its namesake in another folder.
8. If a photo goes to another folder, under any name, I'm told that it's announced only if the preview shows
   that folder. Short of README.md's limits, the message for any move has to show the very destination that the
   real run gives that photo.
9. A message that the preview can print, with the action and the very paths that the change is given,
   matches if it has no word such as "skipping", and it's known to show a move's or a copy's source first,
   or to cover a deleted file with its verb.
10. When the switch is refused, I get no verdict.
11. A message never announces a move or copy in the direction opposite to the order of its paths, or the
    deletion of a file that its verb doesn't cover.
12. If the real run can change a file while the preview skips every matching message for it, I'm never told
    that it's clean, short of README.md's limits.
13. A move's message never covers a folder other than the one that the file goes into and those above it.

## Other rules
- Renaming, moving, copying, deleting, linking, making a folder, opening a file to write, and setting
  times or permissions are all changes, even for a log or a temporary file.
- Importing a module that isn't in the catalog counts as an unrecognized call, as does `import *`.
- A message is a `print`, a write to standard output or error, or a logged `warning` or `info` that
  the loggers' and handlers' levels may let through. One inside an `except`, or with a word such as
  "skipping" or "error", announces nothing. Nor does one in a generator, `map` or `filter` that's thrown
  away.
- A printed object shows what its `__str__`, `__repr__` or `__format__` returns, as Python would choose.
  Without one, a dataclass or a named tuple shows its class's name and its fields' values, three levels
  deep. An object that's given as a path is the file that its `__fspath__` returns.
- A word that's part of a path, as in backup/a.jpg or failed/a.jpg, is neither a verb nor a refusal. A
  plain text that's just "failed" is one, even if it's a folder's name.
- A printed tuple or set is a list, all of which a verb of deleting covers. A dict or a dataclass isn't.
- A template shows its arguments only if its fields are written in the script.
- A heading such as "Would delete:" with the files on later lines doesn't match, and an undo log needs a
  message too. A temporary file has no name to show, so its action is enough.
- A name, of a file or a folder, is matched by how it was made. A path that came from listing a folder
  is in that folder, or somewhere below it if the listing is a deep one. A format is part of how
  it's made, as in `{n:03d}` or `{name:.20}`, unless it only lines a message up, as `{name:<30}` does.
- Joining a path's parts in another way, making it absolute or showing it relative to a folder above it
  gives the same file. A path that's absolute, or starts with `./` or `../`, leaves out no folder.
- `os.path.dirname(p) + "/"` is another folder than p's, unless p surely has a folder. For a bare name
  it's the root.
- A file's old path doesn't count as its new one, even if both end in the same folders.
- A path relative to a folder that isn't known to be above it may be just a name, so it doesn't show a
  destination's folder. "Copy 2020/a.jpg to backup" does, if 2020 is what a deep listing found.
- A message that may show either of two folders matches only a change that may be in both. One in a
  loop over a list of folders shows each of them.
- An arrow, as in `a -> b`, announces a rename, a copy or a link, unless the message has another verb.
- A top-level line is one that's inside nothing, not even an `if`. A `for`, a `with`, an import and a `:=`
  assign a name, but a parameter or an attribute of that name doesn't.
- The script's other options may or may not be given, but none is taken to undo the checked option in
  the same parser. A subcommand that would refuse the checked option isn't followed with it.
- Two options of one parser that store the same constant in the same place are two names for one option.
- A preview that has none of an option's names lacks them in every subcommand. An option there that shares
  one of them may still be given by a name of its own.
- The checked option may be anywhere on the command line, before any `--`. If argparse could lose it
  there, the preview is followed with it off too. That goes for an argument with `nargs=REMAINDER`, for
  `parse_known_args` on a side of a subcommand that doesn't declare it, and for a parser that would take
  it for an abbreviation.
- Adding anything but a number with `+=` to a value that couldn't be traced is unrecognized, since it may
  be a list. So is declaring an argument on a parser that a generator or a callback already parses with.
- A dataclass's field may have its default if the class's own `__init__` may not set it, or once the usual
  `__init__` is called again. If the object is made in a loop, only `__init__`'s own lines can rule that out.
- An `assert` doesn't guard anything, since `python -O` skips it.
- For matching, and for what can be reached, a list or a dict is taken to hold everything that's ever put in
  it. So an option that's stored over a default in a dict can't be decided.
- What's added to a list that came from a library goes with every list that was made in the same way.
- A list that's written out and never changed keeps its items' positions. From any other, an item that's
  taken by its position matches only that position, and not a message in a loop over the whole list.
- A warning shows the first chain of calls that was found, and says how many others there are. Its lines
  are ones that every way along that chain passes through. A generator, or a function that a library
  calls, is shown as called where it's made or handed over.
- A script with too many chains of calls to follow, or whose calls nest deeper than Python allows,
  gets an error and no verdict. The limit counts steps, so it's the same on every machine. Reaching it
  usually takes about half a minute, but can take longer.
- If a move's or a new folder's messages can be skipped, and could only show another destination anyway, it's
  listed as having no matching message.
- A line that has no matching message by one chain of calls, and may be left out by another, is listed
  only as having no matching message.
- A failed import is a library's error. So is a failed lookup, as in `dates[name]`, if an `except` names
  `KeyError`, `IndexError` or `LookupError`.
- `raise SystemExit` is an exit, and not an error, so it can skip a message.
- A message's own statement is just the `print` or the logging call, with its arguments. So a caught error
  in the arguments of a helper, as in `say(f"{photo.stat()}")`, can skip the message.
