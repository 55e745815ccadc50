# Notes

## Open questions about the spec
- **What makes a preview message "match" a change?** The spec doesn't say. Here a message matches if
  it names the kind of change and every file that the change is given.
- **Does an unrecognized call that only the real run reaches prevent a clean verdict?** The spec only
  says so of the preview. Here it does too, since it may be a change that the preview never announced.

## Rules that must always hold
1. If my script can change a file with the preview on, I'm never told that it's clean.
2. If the preview can reach a call that the checker doesn't recognize, I'm never told that it's clean.
3. A condition that can't be decided is followed both ways.
4. Every change that the real run can reach is listed, and is flagged unless a preview message matches it.
5. The script is never run, and checking it changes none of my files.
6. Every warning lists the lines that lead to it.
