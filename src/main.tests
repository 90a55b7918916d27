with main

test "it prints a patch" {
  expect command("f.py 2 add_one") == "0"
  expect Stdout.out == """
    --- a/f.py
    +++ b/f.py
    @@ -1,5 +1,10 @@
    +def add_one(a):
    +    b = a + 1
    +    return b
    +
    +
     def f(a):
    -    b = a + 1
    +    b = add_one(a)
         yield b
         if a:
             c = b

    """
}

test "a bad range exits with 2" {
  range = each("0", "3-2", "2-", "x", "1-2-3", "99999999999999999999")
  expect command("f.py {range} g") == "2 `{range}` isn't a range of lines, such as 120-134"
}

test "a temporary folder is handed back, in the usual order" {
  Fs.files["report.py"] = concat([
    """
      import os, tempfile


      def report(rows):
          folder = tempfile.TemporaryDirectory()
          path = os.path.join(folder.name, "out.txt")
          with open(path, "w") as f:
              f.write(rows)
          size = os.path.getsize(path)
          return size

      """,
  ])

  expect command("report.py 5-6 make_path") == "0"
  expect Stdout.out == """
    --- a/report.py
    +++ b/report.py
    @@ -1,9 +1,14 @@
     import os, tempfile
    \x20
    \x20
    +def make_path():
    +    folder = tempfile.TemporaryDirectory()
    +    path = os.path.join(folder.name, "out.txt")
    +    return folder, path
    +
    +
     def report(rows):
    -    folder = tempfile.TemporaryDirectory()
    -    path = os.path.join(folder.name, "out.txt")
    +    folder, path = make_path()
         with open(path, "w") as f:
             f.write(rows)
         size = os.path.getsize(path)

    """
}

test "so is a temporary file in a loop" {
  Fs.files["send.py"] = concat([
    """
      from tempfile import NamedTemporaryFile


      def send(pages, upload):
          for page in pages:
              if not page:
                  continue
              upload("start")
              copy = NamedTemporaryFile("w", buffering=1)
              print(page, file=copy)
              name = copy.name
              upload(name)
              upload("end")
              upload("next")
              upload("done")

      """,
  ])

  expect command("send.py 9-11 write_copy") == "0"
  expect Stdout.out == """
    --- a/send.py
    +++ b/send.py
    @@ -1,14 +1,19 @@
     from tempfile import NamedTemporaryFile
    \x20
    \x20
    +def write_copy(page):
    +    copy = NamedTemporaryFile("w", buffering=1)
    +    print(page, file=copy)
    +    name = copy.name
    +    return copy, name
    +
    +
     def send(pages, upload):
         for page in pages:
             if not page:
                 continue
             upload("start")
    -        copy = NamedTemporaryFile("w", buffering=1)
    -        print(page, file=copy)
    -        name = copy.name
    +        copy, name = write_copy(page)
             upload(name)
             upload("end")
             upload("next")

    """
}

test "a temporary that might be unset is refused" {
  Fs.files["build.py"] = concat([
    """
      import tempfile


      def build(path, make):
          if path is None:
              folder = tempfile.TemporaryDirectory()
              path = folder.name
          make(path)

      """,
  ])

  expect command("build.py 5-7 choose")
    .starts_with("1 can't extract lines 5-7: `folder` is needed afterward, but might be unset")
  expect Stdout.out == ""
}

test "the variable of a `with` isn't handed back" {
  Fs.files["count.py"] = concat([
    """
      import tempfile


      def count(make):
          with tempfile.TemporaryDirectory() as folder:
              size = make(folder)
          return 0

      """,
  ])

  expect command("count.py 5-6 fill") == "0"
  expect Stdout.out == """
    --- a/count.py
    +++ b/count.py
    @@ -1,7 +1,11 @@
     import tempfile
    \x20
    \x20
    +def fill(make):
    +    with tempfile.TemporaryDirectory() as folder:
    +        size = make(folder)
    +
    +
     def count(make):
    -    with tempfile.TemporaryDirectory() as folder:
    -        size = make(folder)
    +    fill(make)
         return 0

    """
}

test "nor is a temporary if the function ends with the range" {
  Fs.files["count.py"] = concat([
    """
      import tempfile


      def count(make):
          print("start")
          folder = tempfile.TemporaryDirectory()
          return make(folder.name)

      """,
  ])

  expect command("count.py 6-7 fill") == "0"
  expect Stdout.out == """
    --- a/count.py
    +++ b/count.py
    @@ -1,7 +1,11 @@
     import tempfile
    \x20
    \x20
    +def fill(make):
    +    folder = tempfile.TemporaryDirectory()
    +    return make(folder.name)
    +
    +
     def count(make):
         print("start")
    -    folder = tempfile.TemporaryDirectory()
    -    return make(folder.name)
    +    return fill(make)

    """
}

const save_py = """
  import asyncio
  def rollback():
      raise OSError("connection lost")
  async def save(row):
      try:
          int(row)
      except ValueError:
          try:
              await asyncio.to_thread(rollback)
          except OSError:
              print("rollback failed")
          raise
  try:
      asyncio.run(save("x"))
  except ValueError:
      print("bad row")

  """

test "a range that awaits while an exception is being handled is refused" {
  Fs.files["save.py"] = copy save_py.bytes
  messages = command("save.py 8-12 clean_up")
  expect messages.starts_with("1 can't extract lines 8-12: ") and Stdout.out == ""
  expect messages.ends_with("|the nearest range that can be extracted is 5-12")
}

test "one that has the whole `try` isn't" {
  Fs.files["save.py"] = copy save_py.bytes
  expect command("save.py 5-12 check") == "0"
  expect Stdout.out == """
    --- a/save.py
    +++ b/save.py
    @@ -1,15 +1,19 @@
     import asyncio
     def rollback():
         raise OSError("connection lost")
    +async def check(row):
    +    try:
    +        int(row)
    +    except ValueError:
    +        try:
    +            await asyncio.to_thread(rollback)
    +        except OSError:
    +            print("rollback failed")
    +        raise
    +
    +
     async def save(row):
    -    try:
    -        int(row)
    -    except ValueError:
    -        try:
    -            await asyncio.to_thread(rollback)
    -        except OSError:
    -            print("rollback failed")
    -        raise
    +    await check(row)
     try:
         asyncio.run(save("x"))
     except ValueError:

    """
}

const wait_py = """
  def main(record):
      log = None
      if record:
          log = ["started"]
      try:
          while True:
              pass
      except KeyboardInterrupt:
          if log:
              print("saving", log)
  main(True)

  """

test "a variable that's needed after Ctrl-C is handed back" {
  Fs.files["wait.py"] = copy wait_py.bytes
  expect command("wait.py 3-4 start") == "0"
  expect Stdout.out == """
    --- a/wait.py
    +++ b/wait.py
    @@ -1,7 +1,12 @@
    +def start(record, log):
    +    if record:
    +        log = ["started"]
    +    return log
    +
    +
     def main(record):
         log = None
    -    if record:
    -        log = ["started"]
    +    log = start(record, log)
         try:
             while True:
                 pass

    """
}

test "a variable that's needed after Ctrl-C is passed" {
  Fs.files["wait.py"] = copy wait_py.bytes
  expect command("wait.py 5-10 idle") == "0"
  expect Stdout.out == """
    --- a/wait.py
    +++ b/wait.py
    @@ -1,11 +1,15 @@
    +def idle(log):
    +    try:
    +        while True:
    +            pass
    +    except KeyboardInterrupt:
    +        if log:
    +            print("saving", log)
    +
    +
     def main(record):
         log = None
         if record:
             log = ["started"]
    -    try:
    -        while True:
    -            pass
    -    except KeyboardInterrupt:
    -        if log:
    -            print("saving", log)
    +    idle(log)
     main(True)

    """
}

test "what runs after Ctrl-C can be extracted" {
  clause = each("except KeyboardInterrupt", "finally")
  Fs.files["wait.py"] = concat([wait_py.replace("except KeyboardInterrupt", clause)])
  expect command("wait.py 9-10 save") == "0" and Stdout.out.contains("+        save(log)\n")
}
