#!/bin/sh
# A script of the kind that people really write is clean, until one of its guards is broken.
set -eu

script=$(dirname "$0")/../examples/organizer.py

expect_verdict() {
  sed "$2" "$script" > changed.py
  "$PROGRAM" changed.py > out || true
  tail -n 1 out | grep -q "^$1" || { echo "after '$2', expected $1 but got:"; cat out; exit 1; }
}

expect_verdict CLEAN ''
expect_verdict 'NOT CLEAN' 's/dry_run=args.dry_run, //'
expect_verdict 'NOT CLEAN' 's/self.dry_run = dry_run/self.dry_run = not dry_run/'
expect_verdict 'NOT CLEAN' 's/"rb"/"r+b"/'
expect_verdict "CAN'T TELL" 's/log.debug/report_problem/'
expect_verdict CLEAN 's/Creating {folder}/Working/'
expect_verdict INCOMPLETE 's/Creating {folder}/Working/; s/folder.mkdir/(folder \/ "thumbs").mkdir/'
expect_verdict INCOMPLETE 's/str(target))/str(self.library \/ target.name))/'
expect_verdict INCOMPLETE '/basicConfig/d'
expect_verdict CLEAN 's/except KeyboardInterrupt/except Exception/'
expect_verdict INCOMPLETE 's/log.info("%s%s/number > 10 or log.info("%s%s/'
expect_verdict INCOMPLETE 's/self.seen.add(/self.dry_run and self.seen.add(/'
