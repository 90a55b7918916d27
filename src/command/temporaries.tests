// When a temporary file or folder is handed back.
import ../main { command }

with main

test "a temporary folder is handed back, in the usual order" {
  Fs.files["report.py"] = concat([
    """
      import os, tempfile


      def report(rows):
          folder = tempfile.TemporaryDirectory()
          path = os.path.join(folder.name, "out.txt")
          with open(path, "w") as f:
              f.write(rows)
          size = os.path.getsize(path)
          return size

      """,
  ])

  expect command("report.py 5-6 make_path") == "0"
  expect Stdout.out == """
    --- a/report.py
    +++ b/report.py
    @@ -1,9 +1,14 @@
     import os, tempfile
    \x20
    \x20
    +def make_path():
    +    folder = tempfile.TemporaryDirectory()
    +    path = os.path.join(folder.name, "out.txt")
    +    return folder, path
    +
    +
     def report(rows):
    -    folder = tempfile.TemporaryDirectory()
    -    path = os.path.join(folder.name, "out.txt")
    +    folder, path = make_path()
         with open(path, "w") as f:
             f.write(rows)
         size = os.path.getsize(path)

    """
}

test "a temporary file in a loop is handed back" {
  Fs.files["send.py"] = concat([
    """
      from tempfile import NamedTemporaryFile


      def send(pages, upload):
          for page in pages:
              if not page:
                  continue
              upload("start")
              copy = NamedTemporaryFile("w", buffering=1)
              print(page, file=copy)
              name = copy.name
              upload(name)
              upload("end")
              upload("next")
              upload("done")

      """,
  ])

  expect command("send.py 9-11 write_copy") == "0"
  expect Stdout.out == """
    --- a/send.py
    +++ b/send.py
    @@ -1,14 +1,19 @@
     from tempfile import NamedTemporaryFile
    \x20
    \x20
    +def write_copy(page):
    +    copy = NamedTemporaryFile("w", buffering=1)
    +    print(page, file=copy)
    +    name = copy.name
    +    return copy, name
    +
    +
     def send(pages, upload):
         for page in pages:
             if not page:
                 continue
             upload("start")
    -        copy = NamedTemporaryFile("w", buffering=1)
    -        print(page, file=copy)
    -        name = copy.name
    +        copy, name = write_copy(page)
             upload(name)
             upload("end")
             upload("next")

    """
}

test "a temporary that might be unset is refused" {
  Fs.files["build.py"] = concat([
    """
      import tempfile


      def build(path, make):
          if path is None:
              folder = tempfile.TemporaryDirectory()
              path = folder.name
          make(path)

      """,
  ])

  expect command("build.py 5-7 choose")
    .starts_with("1 can't extract lines 5-7: `folder` is needed afterward, but might be unset")
  expect Stdout.out == ""
}

test "the variable of a `with` isn't handed back" {
  Fs.files["count.py"] = concat([
    """
      import tempfile


      def count(make):
          with tempfile.TemporaryDirectory() as folder:
              size = make(folder)
          return 0

      """,
  ])

  expect command("count.py 5-6 fill") == "0"
  expect Stdout.out == """
    --- a/count.py
    +++ b/count.py
    @@ -1,7 +1,11 @@
     import tempfile
    \x20
    \x20
    +def fill(make):
    +    with tempfile.TemporaryDirectory() as folder:
    +        size = make(folder)
    +
    +
     def count(make):
    -    with tempfile.TemporaryDirectory() as folder:
    -        size = make(folder)
    +    fill(make)
         return 0

    """
}

test "a temporary isn't handed back if the function ends with the range" {
  Fs.files["count.py"] = concat([
    """
      import tempfile


      def count(make):
          print("start")
          folder = tempfile.TemporaryDirectory()
          return make(folder.name)

      """,
  ])

  expect command("count.py 6-7 fill") == "0"
  expect Stdout.out == """
    --- a/count.py
    +++ b/count.py
    @@ -1,7 +1,11 @@
     import tempfile
    \x20
    \x20
    +def fill(make):
    +    folder = tempfile.TemporaryDirectory()
    +    return make(folder.name)
    +
    +
     def count(make):
         print("start")
    -    folder = tempfile.TemporaryDirectory()
    -    return make(folder.name)
    +    return fill(make)

    """
}
