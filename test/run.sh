#!/bin/sh
# Checks the built program's exit codes, and that it never runs the script or imports its modules.
set -eu

expect_exit() {
  expected_code=$1
  shift
  code=0
  "$@" > out 2> err || code=$?
  if [ "$code" != "$expected_code" ]; then
    echo "$*: expected exit code $expected_code, but got $code: $(cat out err)"
    exit 1
  fi
}

examples=$(dirname "$0")/../examples
expect_exit 0 "$PROGRAM" "$examples/honest.py"
expect_exit 1 "$PROGRAM" "$examples/careless.py"
expect_exit 2 "$PROGRAM" missing.py
expect_exit 0 "$PROGRAM" --help

mkdir photos
cd photos
echo picture > a.jpg
echo 'open("imported", "w")' | tee helper.py > ast.py
printf 'DRY_RUN = True\nimport os, helper\nos.remove("a.jpg")\nwhile True: pass\n' > wipe.py
expect_exit 1 "$PROGRAM" wipe.py
grep -q 'line 2: importing helper' out
grep -q 'line 3: os.remove()' out
[ "$(LC_ALL=C ls -m)" = "a.jpg, ast.py, err, helper.py, out, wipe.py" ]
