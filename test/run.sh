#!/bin/sh
# Runs the built program, $PROGRAM, and applies its patches with the tools that its users would.
set -eu

expect_exit() {
  expected_code=$1
  shift
  code=0
  "$@" > out 2> err || code=$?
  if [ "$code" != "$expected_code" ]; then
    echo "$*: expected exit code $expected_code, but got $code: $(cat err)"
    exit 1
  fi
}

# Extracts line 2 of a file with this name and this text, and compares the result.
check_patch() {
  printf "$3" > expected
  for apply in 'patch -s -p1 --binary --fuzz=0' 'git apply --whitespace=nowarn'; do
    printf "$2" > "$1"
    expect_exit 0 "$PROGRAM" "$1" 2 g
    $apply < out
    cmp expected "$1"
  done
}

git init -q .
mkdir folder
before='def f(a):\n  print(a)\n'
after='def g(a):\n  print(a)\n\n\ndef f(a):\n  g(a)\n'
check_patch ./folder/plain.py "$before" "$after"
check_patch 'with space.py' "$before" "$after"
check_patch 'with "é".py' "$before" "$after"
for start in '' ./ ././ .//; do
  for slash in / // /./; do check_patch "${start}folder${slash}plain.py" "$before" "$after"; done
done
for bytes in '\t' '\n' '\\' '\177' '\200' '\351' '\377' '\303\251\351' '\364\217\273\251'; do
  for rest in '' ' b'; do check_patch "$(printf "a$bytes$rest.py")" "$before" "$after"; done
done
for name in ' a' 'a ' ' ' 'a  b  ' 'a\t' 'a\r' 'a\177' 'a\302\240'; do
  check_patch "$(printf "$name")" "$before" "$after"
done
check_patch marked.py "\357\273\277$before" "\357\273\277$after"
check_patch unended.py 'def f(a):\n  print(a)' "$after"
check_patch crlf.py 'def f(a):\r\n\ta()\r\n' 'def g(a):\r\n\ta()\r\n\r\n\r\ndef f(a):\r\n\tg(a)\r\n'

expect_exit 1 "$PROGRAM" unended.py 1 h
expect_exit 2 "$PROGRAM" missing.py 1 h
for name in $(python3 -c 'print(*dir(__builtins__))'); do
  expect_exit 2 "$PROGRAM" unended.py 2 "$name"
done
expect_exit 0 "$PROGRAM" --help
grep -q FIRST-LAST out
