import system { FakeDisk, FakeEnv, FakeLog, FakeStdout }

const sample = "def f(a):\n    b = a + 1\n    yield b\n    if a:\n        c = b\n    print(c)\n"

fn files() -> FakeDisk {
  var disk = FakeDisk.new()
  disk.files["f.py"] = copy sample.bytes
  disk.files["marked.py"] = concat([patch.byte_order_mark, sample])
  disk.files["flat.py"] = copy "x = 1\n".bytes
  disk.files["broken.py"] = copy "x = 1\ndef f(:\n".bytes
  disk.files["latin.py"] = concat(["# ", [0xe9], "\n"])
  disk.files["both.py"] = concat([patch.byte_order_mark, "# coding: latin-1\n", sample])
  disk
}

with Env = FakeEnv.new(),
  Fs, Disk = files(),
  Log = FakeLog.new(),
  Stdout, Console = FakeStdout.new()

// Returns the exit code and the messages.
fn command(arguments: Str) -> Text {
  Env.arguments = arguments.words().map(word => copy word)
  code = main()
  "{code} {Log.lines.join("|").replace("extract-function: ", "")}".trim()
}

test "it prints a patch" {
  expect command("f.py 2 add_one") == "0"
  expect Stdout.out == """
    --- a/f.py
    +++ b/f.py
    @@ -1,5 +1,10 @@
    +def add_one(a):
    +    b = a + 1
    +    return b
    +
    +
     def f(a):
    -    b = a + 1
    +    b = add_one(a)
         yield b
         if a:
             c = b

    """
}

test "a byte-order mark is kept" {
  expect command("marked.py 2-2 g") == "0" and Stdout.out.contains("+\u{feff}def g(a):")
}

test "a refusal exits with 1, and suggests a range in place of a patch" {
  (range, message, nearest) = each(
    ("2-3", "1 can't extract lines 2-3: line 3 yields", "2-2"),
    ("4", "1 can't extract line 4: it splits a statement", "4-6"),
    ("6", "1 can't extract line 6: `c` might be unset when the helper is called", "4-6"),
  )

  expect command("f.py {range} g")
    == "{message}|the nearest range that can be extracted is {nearest}"
  expect Stdout.out == ""
}

test "a refusal says if there's nothing to suggest" {
  expect command("flat.py 1 g")
    == "1 can't extract line 1: it isn't inside the body of one function"
      + "|no range in this file can be extracted as `g`"
}

test "a bad range exits with 2" {
  range = each("0", "3-2", "2-", "x", "1-2-3", "99999999999999999999")
  expect command("f.py {range} g") == "2 `{range}` isn't a range of lines, such as 120-134"
}

test "so does a name that Python wouldn't take as it is" {
  name = each("2x", "a.b", "class", "__g", "\u{fb01}nd")
  expect command("f.py 2 {name}") == "2 `{name}` can't be a helper's name"
}

test "so does a name that's in use" {
  name = each("f", "b", "print", "len", "exit")
  range = each("2", "4", "1-2")  // The last two would be refused, whatever the name.
  expect command("f.py {range} {name}") == "2 the name `{name}` is already in use"
}

test "so does a file that can't be used" {
  (arguments, message) = each(
    ("f.py 2-7", "f.py has only 6 lines"),
    ("missing.py 1", "\"missing.py\": no such file or folder"),
    ("broken.py 1", "broken.py:2: invalid syntax"),
    ("latin.py 1", "\"latin.py\": it isn't UTF-8 text"),
    ("both.py 3", "both.py: encoding problem: iso-8859-1 with BOM"),
  )

  expect command("{arguments} g") == "2 {message}"
}
