# Notes

## Open questions about the spec
- **What makes a preview message "match" a change?** The spec doesn't say. Here one message has to name
  the kind of change and every file that the change is given. So a heading such as "Would delete:" with
  the files on later lines doesn't match, and a new folder or an undo log needs a message too.
- **Does an unrecognized call that only the real run reaches prevent a clean verdict?** The spec only
  says so of the preview. Here it does too, since it may be a change that the preview never announced.

## Rules that must always hold
1. If my script can change a file with the preview on, I'm never told that it's clean.
2. If the preview can reach a call that the checker doesn't recognize, I'm never told that it's clean.
3. A condition that can't be decided is followed both ways.
4. Every change that the real run can reach is listed, and is flagged unless a preview message matches it.
5. The script is never run, and checking it changes none of my files.
6. Every warning lists the lines that lead to it.

## Other rules
- Renaming, moving, copying, deleting, linking, making a folder, opening a file to write, and setting
  times or permissions are all changes, even for a log or a temporary file.
- Importing a module that isn't in the catalog counts as an unrecognized call, as does `import *`.
- A message is a `print`, a write to standard output or error, a logged warning, or a logged `info` if
  the script sets any logging level. One inside an `except`, or with a word such as "skipping" or
  "error", announces nothing.
- A file is matched by how the last part of its name was made, so a message may leave out the folder.
- An arrow, as in `a -> b`, announces a rename, a copy or a link, unless the message has another verb.
- The script's other options may or may not be given, but none is taken to undo the checked option in
  the same parser. A subcommand that would refuse the checked option isn't followed with it.
- An `assert` doesn't guard anything, since `python -O` skips it.
- A list or a dict is taken to hold everything that's ever put in it. So an option that's stored over a
  default in a dict can't be decided.
- A warning shows the first chain of calls that was found, and says how many others there are. Its lines
  are those that every way along that chain passes through.
- A script with too many chains of calls to follow, or whose calls nest deeper than Python allows,
  gets an error and no verdict. The limit counts steps, so it's the same on every machine. Reaching it
  usually takes about half a minute, but can take longer.
