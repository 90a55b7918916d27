#!/bin/sh
# However a file's path is spelled, the patch has to apply to that file, and change no other.
set -eu

top=$(pwd -P)
printf 'def f(a):\n  print(a)\n' > before
printf 'def g(a):\n  print(a)\n\n\ndef f(a):\n  g(a)\n' > after

# Each wrong reading of a path leads to another m.py, which the patch would fit just as well.
mkdir -p work/src/deep work/docs work-2/src
files='work/m.py work/src/m.py work-2/m.py work-2/src/m.py'
for file in $files; do cp before "$file"; done
ln -s src/m.py work/link.py
ln -s link.py work/chain.py
ln -s "$top/work/src/m.py" work/absolute.py
ln -s src work/folder
ln -s src/deep work/deep
ln -s ../work-2/src/m.py work/out.py
ln -s ../work-2/src work/out
ln -s ../work/src/m.py work-2/in.py
ln -s work door
git init -q work

failures=0

# Takes the working folder, the path as it's typed, the real file, the folder where the patch has to
# apply, and the number of lines on standard error.
check() {
  if ! (cd "$1" && "$PROGRAM" "$2" 2 g) > out 2> err || [ "$(wc -l < err)" -ne "$5" ]; then
    echo "$2 in $1: expected a patch and $5 lines of messages, but got: $(cat err)"
    failures=$((failures + 1))
    return
  fi

  for apply in 'patch -s -f -p1 --fuzz=0 -r -' 'git apply'; do
    (cd "$4" && $apply) < out > log 2>&1 || echo failed >> log
    cmp -s after "$3" || echo "it didn't patch $3" >> log
    cp before "$3"
    for file in $files; do
      cmp -s before "$file" || { echo "it changed $file" >> log; cp before "$file"; }
    done
    if [ -s log ]; then
      echo "$2 in $1, by $apply: $(cat log)"
      failures=$((failures + 1))
    fi
  done
}

for folder in work door; do
  for start in '' "$top/work/" "$top/door/" ../work/; do
    for rest in src/m.py docs/../src/m.py deep/../m.py folder/m.py link.py; do
      check "$folder" "$start$rest" work/src/m.py "$folder" 0
    done
  done
  for path in chain.py absolute.py ../work-2/in.py; do check "$folder" "$path" work/src/m.py "$folder" 0; done
  for path in ../work-2/src/m.py "$top/work-2/src/m.py" out.py out/m.py; do
    check "$folder" "$path" work-2/src/m.py / 1
  done
done
check work/deep ../m.py work/src/m.py / 1
check work/folder "$top/work/link.py" work/src/m.py work/folder 0
check / "$top/door/link.py" work/src/m.py / 0

# Below a repository's top, git guesses how much of a name to drop, unless it's told.
mkdir work/src/src
cp before work/src/src/m.py
(cd work/src && "$PROGRAM" src/m.py 2 g | git apply -p1)
cmp after work/src/src/m.py
cmp before work/src/m.py

# A pipe has no place, so it keeps the name that it was given.
cat before | "$PROGRAM" /dev/stdin 2 g > out
test "$(head -n 1 out)" = '--- a/dev/stdin'

# Nothing is inside a working folder that has been removed.
mkdir gone
(cd gone && rmdir ../gone && "$PROGRAM" "$top/before" 2 g) > out 2> err
test "$(head -n 1 out)" = "--- a$top/before"
grep -q 'outside the working folder' err

echo "$failures failures"
test "$failures" = 0
