#!/bin/sh
# Runs the built program on very long scripts, and on the most deeply nested ones that it can read.
set -eu

python3 - <<'END'
def save(name, text):
    with open(name, "w") as file:
        file.write("import os\nDRY_RUN = True\n" + text + "\n")

step = '''
def step_{0}(folder):
    for name in sorted(os.listdir(folder)):
        parts = [part for part in name.split("_") if len(part) > {0}]
        try:
            move(name, "-".join(parts))
        except OSError as error:
            print("failed", error)
step_{0}("folder{0}")
'''
move = '''
def move(old, new):
    if DRY_RUN:
        return print(old, "->", new)
    os.rename(old, new)
'''
save("long.py", move + "".join(step.format(number) for number in range(500)))
save("moves.py", "".join(f"print('move card/{n}.jpg to library')\nDRY_RUN or os.rename('card/{n}.jpg', 'library/{n}.jpg')\n"
                         for n in range(2000)))
save("folders.py", "folder = input()\n" + "".join(f"if input(): folder += '/{n}'\n" for n in range(200))
     + "folder += folder\n" * 60 + "print('delete', folder)\nDRY_RUN or os.rmdir(folder)")
save("elifs.py", "if input(): pass\n" + "elif input(): pass\n" * 600 + "else: os.remove('a')")
save("sums.py", "x = os.remove('a')" + " - 1" * 900)
save("ors.py", "x = " + "input() or " * 3000 + "os.remove('a')")
save("calls.py", "def f0(): os.remove('a')\n"
     + "".join(f"def f{level + 1}():\n  if input(): f{level}()\n" for level in range(950)) + "f950()")
END

for script in long moves folders; do
  "$PROGRAM" $script.py > out
  grep -q '^CLEAN' out
done
for script in elifs sums ors calls; do
  code=0
  "$PROGRAM" $script.py > out || code=$?
  [ "$code" = 1 ] && grep -q '^NOT CLEAN' out || { echo "$script.py: exit code $code"; exit 1; }
done
