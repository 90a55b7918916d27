// The command's main path. Its other tests are in command/, with a file for each subject.
with main

test "it prints a patch" {
  expect command("f.py 2 add_one") == "0"
  expect Stdout.out == """
    --- a/f.py
    +++ b/f.py
    @@ -1,5 +1,10 @@
    +def add_one(a):
    +    b = a + 1
    +    return b
    +
    +
     def f(a):
    -    b = a + 1
    +    b = add_one(a)
         yield b
         if a:
             c = b

    """
}

test "a bad range exits with 2" {
  range = each("0", "3-2", "2-", "x", "1-2-3", "99999999999999999999")
  expect command("f.py {range} g") == "2 `{range}` isn't a range of lines, such as 120-134"
}
