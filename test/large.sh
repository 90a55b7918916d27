#!/bin/sh
# Runs the built program on functions that are far longer than five screens.
set -eu

# Prints statements that each read the variable that the one before set.
chain() {
  awk -v from="$1" -v to="$2" 'BEGIN { for (i = from; i < to; i++) printf "    v%d = g(v%d)\n", i + 1, i }'
}

{ echo 'def f(v0):'; chain 0 3000; echo '    return v3000'; } > long.py
"$PROGRAM" long.py 2-3001 part > out
grep -qxF '+    v3000 = part(v0)' out

# The slowest kind of search: every range near this one has to be analyzed to be ruled out.
{ echo 'def f(v0):'; echo '    if v0 and (x := 1): yield'; chain 0 200; echo '    g(x)'; chain 200 400; } > unset.py
code=0
"$PROGRAM" unset.py 3-403 part 2> err || code=$?
test "$code" = 1
grep -q 'can be extracted is 3-202$' err

# No part of this handler can be extracted, so the search has to go out to the whole `try`.
{ echo 'async def f(v0):'; echo '  try: g()'; echo '  except E:'; chain 0 1000 | sed 's/= /= await /'; } > handler.py
code=0
"$PROGRAM" handler.py 300-700 part 2> err || code=$?
test "$code" = 1
grep -q 'can be extracted is 2-1003$' err

# With --method, a method that can't have a helper is passed over at once, however long it is.
{ echo 'class C:'; echo '  def m(self, v0):'; echo '    self = 1'; chain 0 3000; echo '  def n(self):'; echo '    pass'; } > method.py
code=0
"$PROGRAM" --method method.py 4-1500 part 2> err || code=$?
test "$code" = 1
grep -q 'can be extracted is 3005-3005$' err

awk 'BEGIN { for (i = 0; i < 2000; i++) printf "class C%d(B):\n  @staticmethod\n  def m(a):\n    a.x%d()\n", i, i }' > classes.py
"$PROGRAM" --method classes.py 8000 part > out
grep -qxF '+    C1999.part(a)' out

# Every variable has a type, and each type is an alias that's defined at the top of the file.
awk 'BEGIN {
  for (i = 0; i < 3000; i++) printf "T%d = list[int]\n", i
  print "def f():"
  for (i = 0; i < 3000; i++) printf "    v%d: T%d | None = g()\n", i, i
  printf "    g("; for (i = 0; i < 3000; i++) printf "v%d, ", i; print ")"
}' > typed.py
"$PROGRAM" typed.py 6002 part > out
test "$(grep -c '^+    v\([0-9]*\): T\1 | None,$' out)" = 3000
