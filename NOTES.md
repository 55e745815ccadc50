# Notes

## Open questions about the spec
- **Does a bare name count beside the same name in another folder?** A bare name stands for a file in
  any folder, but a message that shows one folder must never announce a change in another. Here the
  second wins, so "Would delete a.jpg, a copy of library/a.jpg" doesn't announce deleting card/a.jpg.
  It does if it shows card/a.jpg.

## Rules that must always hold
1. If my script can change a file with the preview on, I'm never told that it's clean.
2. If the preview can reach a call that the checker doesn't recognize, I'm never told that it's clean.
3. A condition that can't be decided is followed both ways.
4. Every change that the real run can reach is listed, and is flagged unless a preview message matches it.
5. The script is never run, and checking it changes none of my files.
6. Every warning lists the lines that lead to it.
7. A message that shows a file in one folder never announces a change to a file in another.
8. If a photo keeps its name and goes to another folder, I'm told that it's announced only if the
   preview shows that folder.
9. A message that shows the very paths that the change is given, with its action, matches.

## Other rules
- Renaming, moving, copying, deleting, linking, making a folder, opening a file to write, and setting
  times or permissions are all changes, even for a log or a temporary file.
- An unrecognized call that only the real run reaches prevents a clean verdict.
- Importing a module that isn't in the catalog counts as an unrecognized call, as does `import *`.
- A message is a `print`, a write to standard output or error, a logged warning, or a logged `info` if
  the script sets any logging level. One inside an `except`, or with a word such as "skipping" or
  "error", announces nothing.
- A match takes a single message that names the action and every file, in any order. So a heading such
  as "Would delete:" with the files on later lines doesn't match, and a new folder or an undo log needs
  a message too.
- A name, of a file or a folder, is matched by how it was made. A path that came from listing a folder
  is in that folder, or somewhere below it if the listing is a deep one.
- Joining a path's parts in another way, making it absolute or showing it relative to a folder above it
  gives the same file. A path that's absolute, or starts with `./` or `../`, leaves out no folder.
- A file's old path doesn't count as its new one, even if both end in the same folders.
- A path relative to a folder that isn't known to be above it may be just a name, so it doesn't show a
  destination's folder. "Copy 2020/a.jpg to backup" does, if 2020 is what a deep listing found.
- A message that may show either of two folders matches only a change that may be in both. One in a
  loop over a list of folders shows each of them.
- An arrow, as in `a -> b`, announces a rename, a copy or a link, unless the message has another verb.
- The script's other options may or may not be given, but none is taken to undo the checked option in
  the same parser. A subcommand that would refuse the checked option isn't followed with it.
- An `assert` doesn't guard anything, since `python -O` skips it.
- A list or a dict is taken to hold everything that's ever put in it. So an option that's stored over a
  default in a dict can't be decided.
- A warning shows the first chain of calls that was found, and says how many others there are. Its lines
  are those that every way along that chain passes through.
- A script with too many chains of calls to follow, or whose calls nest deeper than Python allows,
  gets an error and no verdict. The limit counts steps, so it's the same on every machine. Reaching it
  usually takes about half a minute, but can take longer.
