// Code that runs while an exception is being handled, or after Ctrl-C.
import ../main { command }

with main

const save_py = """
  import asyncio
  def rollback():
      raise OSError("connection lost")
  async def save(row):
      try:
          int(row)
      except ValueError:
          try:
              await asyncio.to_thread(rollback)
          except OSError:
              print("rollback failed")
          raise
  try:
      asyncio.run(save("x"))
  except ValueError:
      print("bad row")

  """

test "a range that awaits while an exception is being handled is refused" {
  Fs.files["save.py"] = copy save_py.bytes
  messages = command("save.py 8-12 clean_up")
  expect messages.starts_with("1 can't extract lines 8-12: ") and Stdout.out == ""
  expect messages.ends_with("|the nearest range that can be extracted is 5-12")
}

test "a range that awaits in a handler is extracted if it has the whole `try`" {
  Fs.files["save.py"] = copy save_py.bytes
  expect command("save.py 5-12 check") == "0"
  expect Stdout.out == """
    --- a/save.py
    +++ b/save.py
    @@ -1,15 +1,19 @@
     import asyncio
     def rollback():
         raise OSError("connection lost")
    +async def check(row):
    +    try:
    +        int(row)
    +    except ValueError:
    +        try:
    +            await asyncio.to_thread(rollback)
    +        except OSError:
    +            print("rollback failed")
    +        raise
    +
    +
     async def save(row):
    -    try:
    -        int(row)
    -    except ValueError:
    -        try:
    -            await asyncio.to_thread(rollback)
    -        except OSError:
    -            print("rollback failed")
    -        raise
    +    await check(row)
     try:
         asyncio.run(save("x"))
     except ValueError:

    """
}

test "a variable that might be unset is reported before an await in a handler" {
  Fs.files["sync.py"] = concat([
    """
      async def sync(link, verbose):
          if verbose:
              note = "failed"
          try:
              await link.push()
          except OSError:
              await link.log(note)
              raise

      """,
  ])

  expect command("sync.py 7 report")
    .starts_with("1 can't extract line 7: `note` might be unset when the helper is called|")
  expect Stdout.out == ""
}

const wait_py = """
  def main(record):
      log = None
      if record:
          log = ["started"]
      try:
          while True:
              pass
      except KeyboardInterrupt:
          if log:
              print("saving", log)
  main(True)

  """

test "a variable that's needed after Ctrl-C is handed back" {
  Fs.files["wait.py"] = copy wait_py.bytes
  expect command("wait.py 3-4 start") == "0"
  expect Stdout.out == """
    --- a/wait.py
    +++ b/wait.py
    @@ -1,7 +1,12 @@
    +def start(record, log):
    +    if record:
    +        log = ["started"]
    +    return log
    +
    +
     def main(record):
         log = None
    -    if record:
    -        log = ["started"]
    +    log = start(record, log)
         try:
             while True:
                 pass

    """
}

test "a variable that's needed after Ctrl-C is passed" {
  Fs.files["wait.py"] = copy wait_py.bytes
  expect command("wait.py 5-10 idle") == "0"
  expect Stdout.out == """
    --- a/wait.py
    +++ b/wait.py
    @@ -1,11 +1,15 @@
    +def idle(log):
    +    try:
    +        while True:
    +            pass
    +    except KeyboardInterrupt:
    +        if log:
    +            print("saving", log)
    +
    +
     def main(record):
         log = None
         if record:
             log = ["started"]
    -    try:
    -        while True:
    -            pass
    -    except KeyboardInterrupt:
    -        if log:
    -            print("saving", log)
    +    idle(log)
     main(True)

    """
}

test "what runs after Ctrl-C can be extracted" {
  clause = each("except KeyboardInterrupt", "finally")
  Fs.files["wait.py"] = concat([wait_py.replace("except KeyboardInterrupt", clause)])
  expect command("wait.py 9-10 save") == "0" and Stdout.out.contains("+        save(log)\n")
}
