// Which files can be read, and how a patch names them.
import file_details
import ../main { command, sample }

with main

test "a file that can't be used exits with 2" {
  (arguments, message) = each(
    ("f.py 2-7", "f.py has only 6 lines"),
    ("missing.py 1", "\"missing.py\": no such file or folder"),
    ("broken.py 1", "broken.py:2: invalid syntax"),
    ("latin.py 1", "\"latin.py\": it isn't UTF-8 text"),
    ("both.py 3", "both.py: encoding problem: iso-8859-1 with BOM"),
  )

  expect command("{arguments} g") == "2 {message}"
}

// Python can import such a file, though it can't run it.
test "a file that ends in a backslash and a CR LF is rejected" {
  Fs.files["cut.py"] = concat(["def f(a):\r\n a\r\nx = 1\\\r\n"])
  expect command("cut.py 2 g") == "2 cut.py: it ends in the middle of a statement"
}

test "a byte-order mark is kept" {
  expect command("marked.py 2-2 g") == "0" and Stdout.out.contains("+\u{feff}def g(a):")
}

test "a file with no final newline may end in a string whose last line starts with `#`" {
  Fs.files["banner.py"] = concat([
    "def f(a):\n    print(a)\n\ndef banner():\n    return \"\"\"\n#####\n# Hi\n#####\"\"\"",
  ])

  expect command("banner.py 2 show") == "0"
  expect Stdout.out == """
    --- a/banner.py
    +++ b/banner.py
    @@ -1,5 +1,9 @@
    +def show(a):
    +    print(a)
    +
    +
     def f(a):
    -    print(a)
    +    show(a)
    \x20
     def banner():
         return \"""

    """
}

test "a patch names the file where it really is" {
  Fs.files["src/m.py"] = copy "def f(a):\n    b = a + 1\n    return b\n".bytes
  Fs.files["docs/notes.txt"] = copy "notes\n".bytes
  file_details.make_symlink("src/m.py", "link.py")
  path = each("docs/../src/m.py", "/here/src/m.py", "link.py")
  expect command("{path} 2-2 step") == "0"
  expect Stdout.out == """
    --- a/src/m.py
    +++ b/src/m.py
    @@ -1,3 +1,8 @@
    +def step(a):
    +    b = a + 1
    +    return b
    +
    +
     def f(a):
    -    b = a + 1
    +    b = step(a)
         return b

    """
}

test "a file outside the working folder is named from the root, and a line says so" {
  Fs.files["/here-2/f.py"] = copy sample.bytes
  file_details.make_symlink("../here-2/f.py", "link.py")
  path = each("/here-2/f.py", "../here-2/f.py", "link.py")
  expect command("{path} 2 g")
    == "0 {path} is outside the working folder, so the patch applies in /"
  expect Stdout.out.starts_with("--- a/here-2/f.py\n+++ b/here-2/f.py\n@@")
}

test "an error names the file as it was typed, and says nothing of where it is" {
  Fs.files["/other/f.py"] = copy sample.bytes
  file_details.make_symlink("/other/f.py", "link.py")
  expect command("link.py 7 g") == "2 link.py has only 6 lines"
}

test "no patch is printed for a file whose place can't be looked up" {
  Disk.real_path.answer_next(:failed(:denied))
  expect command("f.py 2 g") == "2 \"f.py\": access is denied" and Stdout.out == ""
}
