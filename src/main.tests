// The command's main path. Its other tests are in command/, with a file for each subject.
with main

test "the command prints a patch" {
  expect command("f.py 2 add_one") == "0"
  expect Stdout.out == """
    --- a/f.py
    +++ b/f.py
    @@ -1,5 +1,10 @@
    +def add_one(a):
    +    b = a + 1
    +    return b
    +
    +
     def f(a):
    -    b = a + 1
    +    b = add_one(a)
         yield b
         if a:
             c = b

    """
}

test "the call repeats each jump that leaves the range" {
  Fs.files["scan.py"] = concat([
    """
      def scan(rows, limit):
          seen = 0
          for row in rows:
              if not row:
                  continue
              seen += 1
              if seen > limit:
                  break
              if row == "end":
                  return seen, row
          return seen

      """,
  ])

  expect command("scan.py 4-10 step") == "0"
  expect Stdout.out == """
    --- a/scan.py
    +++ b/scan.py
    @@ -1,11 +1,22 @@
    +def step(limit, seen, row):
    +    if not row:
    +        return "continue", None, seen
    +    seen += 1
    +    if seen > limit:
    +        return "break", None, seen
    +    if row == "end":
    +        return "return", (seen, row), None
    +    return None, None, seen
    +
    +
     def scan(rows, limit):
         seen = 0
         for row in rows:
    -        if not row:
    -            continue
    -        seen += 1
    -        if seen > limit:
    -            break
    -        if row == "end":
    -            return seen, row
    +        outcome, value, seen = step(limit, seen, row)
    +        if outcome == "return":
    +            return value
    +        if outcome == "break":
    +            break
    +        if outcome == "continue":
    +            continue
         return seen

    """
}

test "a bad range is reported before a bad name, and that before a bad file" {
  (range, message) = each(
    ("0", "`0` isn't a range of lines, such as 120-134"),
    ("1", "`2x` can't be a helper's name"),
  )

  expect command("missing.py {range} 2x") == "2 {message}"
}

test "a bad range exits with 2" {
  range = each("0", "3-2", "2-", "x", "1-2-3", "99999999999999999999")
  expect command("f.py {range} g") == "2 `{range}` isn't a range of lines, such as 120-134"
}
