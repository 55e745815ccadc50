#!/bin/sh
# Runs the built program on very long scripts, and on the most deeply nested ones that it can read.
set -eu

python3 - <<'END'
def save(name, text):
    with open(name, "w") as file:
        file.write("import os\nDRY_RUN = True\n" + text + "\n")

step = '''
def step_{0}(folder):
    for name in sorted(os.listdir(folder)):
        parts = [part for part in name.split("_") if len(part) > {0}]
        try:
            move(name, "-".join(parts))
        except OSError as error:
            print("failed", error)
step_{0}("folder{0}")
'''
move = '''
def move(old, new):
    if DRY_RUN:
        return print(old, "->", new)
    os.rename(old, new)
'''
save("long.py", move + "".join(step.format(number) for number in range(500)))
save("moves.py", "".join(f"print('move card/{n}.jpg to library')\nDRY_RUN or os.rename('card/{n}.jpg', 'library/{n}.jpg')\n"
                         for n in range(2000)))
save("albums.py", "".join(f"if input():\n print('move card/{n}.jpg to library/{n}')\n if not DRY_RUN: os.makedirs('library/{n}'); "
                          f"os.rename('card/{n}.jpg', 'library/{n}/{n}.jpg')\n" for n in range(1000)))
save("plan.py", f"PLAN = {[(f'card/{n}.jpg', f'library/trip_{n}.jpg') for n in range(3000)]}\n"
     + "for old, new in PLAN: print(old, '->', new)\nfor old, new in PLAN: DRY_RUN or os.rename(old, new)")
save("folders.py", "folder = input()\n" + "".join(f"if input(): folder += '/{n}'\n" for n in range(200))
     + "folder += folder\n" * 60 + "print('delete', folder)\nDRY_RUN or os.rmdir(folder)")

# Thirty unrelated conditions in one loop, which the real run may fail in.
def thirty(name, *steps):
    body = "".join(step.replace("#", str(n)) + "\n" for step in steps for n in range(30 if "#" in step else 1))
    body = body.replace("SHOW", "print('delete', f)").replace("REMOVE", "DRY_RUN or os.remove(f)")
    save(name, "count = 0\nfor f in os.listdir():\n try:\n  why = None; tags = []\n  "
         + body.replace("\n", "\n  ") + "\n except OSError: pass")
thirty("thirty_arms.py", "if '#' in f: SHOW; REMOVE")
thirty("thirty_skips.py", "if '#' in f and os.path.isdir(f + '#'): continue", "SHOW; REMOVE")
thirty("thirty_pairs.py", "a# = 'a#' in f", "b# = 'b#' in f", "if a# and b#: SHOW", "if a# and b#: REMOVE")
thirty("thirty_counts.py", "if '#' in f: count += #", "if count > 9: SHOW", "if count > 9: REMOVE")
thirty("thirty_tags.py", "if '#' in f: tags.append('#')", "if tags: SHOW", "for tag in tags: REMOVE")
thirty("thirty_reasons.py", "if '#' in f: why = f.strip('#')", "if why: SHOW", "if why: REMOVE")
sort = "new = os.path.join(d, name); print(f, '->', new); DRY_RUN or os.makedirs(d); DRY_RUN or os.rename(f, new)"
thirty("thirty_albums.py", "d = 'other'; name = f", "if '#' in f: d = 'album#'", sort)
levels = "d = 'library'; name = f", "if '#' in f: d = os.path.join(d, '#')"
thirty("thirty_levels.py", *levels, sort.replace("makedirs(d)", "makedirs(os.path.dirname(new))"))
thirty("unsettled.py", *levels, sort)  # So many paths are merged, and no longer match another spelling.
thirty("thirty_names.py", "d = 'library'; name = f", "if '#' in f: name += '#'", sort)

# A free name that's kept beside its path, in many searches, and in one with many ways through it.
search = "name = f; new = 'lib/' + name\nwhile os.path.exists(new):\n name = 'x' + name; new = 'lib/' + name"
found = "print(f, '->', 'lib/' + name); DRY_RUN or os.rename(f, new)"
save("searches.py", "\n".join(f"for f in os.listdir('card{n}'):\n{search}\n{found}".replace("\n", "\n ")
                              for n in range(500)))
thirty("thirty_tries.py", search, " if '#' in name: name = '#' + f; new = 'lib/' + name", found)
thirty("thirty_slips.py", search, " if '#' in name: name = '#' + name", "print(f, '->', new)", found)
save("elifs.py", "if input(): pass\n" + "elif input(): pass\n" * 600 + "else: os.remove('a')")
save("sums.py", "x = os.remove('a')" + " - 1" * 900)
save("ors.py", "x = " + "input() or " * 3000 + "os.remove('a')")
save("calls.py", "def f0(): os.remove('a')\n"
     + "".join(f"def f{level + 1}():\n  if input(): f{level}()\n" for level in range(950)) + "f950()")
END

for script in long moves albums plan folders searches; do
  "$PROGRAM" $script.py > out
  grep -q '^CLEAN' out
done
for script in thirty_*.py; do
  timeout 10 "$PROGRAM" $script > out || { echo "$script: exit code $?"; exit 1; }
done
timeout 10 "$PROGRAM" unsettled.py | grep -q '^INCOMPLETE'
for script in elifs sums ors calls; do
  code=0
  "$PROGRAM" $script.py > out || code=$?
  [ "$code" = 1 ] && grep -q '^NOT CLEAN' out || { echo "$script.py: exit code $code"; exit 1; }
done
