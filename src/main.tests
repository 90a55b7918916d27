with main

test "it prints a patch" {
  expect command("f.py 2 add_one") == "0"
  expect Stdout.out == """
    --- a/f.py
    +++ b/f.py
    @@ -1,5 +1,10 @@
    +def add_one(a):
    +    b = a + 1
    +    return b
    +
    +
     def f(a):
    -    b = a + 1
    +    b = add_one(a)
         yield b
         if a:
             c = b

    """
}

test "a bad range exits with 2" {
  range = each("0", "3-2", "2-", "x", "1-2-3", "99999999999999999999")
  expect command("f.py {range} g") == "2 `{range}` isn't a range of lines, such as 120-134"
}

test "a temporary folder is handed back, in the usual order" {
  Fs.files["report.py"] = concat([
    """
      import os, tempfile


      def report(rows):
          folder = tempfile.TemporaryDirectory()
          path = os.path.join(folder.name, "out.txt")
          with open(path, "w") as f:
              f.write(rows)
          size = os.path.getsize(path)
          return size

      """,
  ])

  expect command("report.py 5-6 make_path") == "0"
  expect Stdout.out == """
    --- a/report.py
    +++ b/report.py
    @@ -1,9 +1,14 @@
     import os, tempfile
    \x20
    \x20
    +def make_path():
    +    folder = tempfile.TemporaryDirectory()
    +    path = os.path.join(folder.name, "out.txt")
    +    return folder, path
    +
    +
     def report(rows):
    -    folder = tempfile.TemporaryDirectory()
    -    path = os.path.join(folder.name, "out.txt")
    +    folder, path = make_path()
         with open(path, "w") as f:
             f.write(rows)
         size = os.path.getsize(path)

    """
}

test "so is a temporary file in a loop" {
  Fs.files["send.py"] = concat([
    """
      from tempfile import NamedTemporaryFile


      def send(pages, upload):
          for page in pages:
              if not page:
                  continue
              upload("start")
              copy = NamedTemporaryFile("w", buffering=1)
              print(page, file=copy)
              name = copy.name
              upload(name)
              upload("end")
              upload("next")
              upload("done")

      """,
  ])

  expect command("send.py 9-11 write_copy") == "0"
  expect Stdout.out == """
    --- a/send.py
    +++ b/send.py
    @@ -1,14 +1,19 @@
     from tempfile import NamedTemporaryFile
    \x20
    \x20
    +def write_copy(page):
    +    copy = NamedTemporaryFile("w", buffering=1)
    +    print(page, file=copy)
    +    name = copy.name
    +    return copy, name
    +
    +
     def send(pages, upload):
         for page in pages:
             if not page:
                 continue
             upload("start")
    -        copy = NamedTemporaryFile("w", buffering=1)
    -        print(page, file=copy)
    -        name = copy.name
    +        copy, name = write_copy(page)
             upload(name)
             upload("end")
             upload("next")

    """
}

test "a temporary that might be unset is refused" {
  Fs.files["build.py"] = concat([
    """
      import tempfile


      def build(path, make):
          if path is None:
              folder = tempfile.TemporaryDirectory()
              path = folder.name
          make(path)

      """,
  ])

  expect command("build.py 5-7 choose")
    .starts_with("1 can't extract lines 5-7: `folder` is needed afterward, but might be unset")
  expect Stdout.out == ""
}

test "the variable of a `with` isn't handed back" {
  Fs.files["count.py"] = concat([
    """
      import tempfile


      def count(make):
          with tempfile.TemporaryDirectory() as folder:
              size = make(folder)
          return 0

      """,
  ])

  expect command("count.py 5-6 fill") == "0"
  expect Stdout.out == """
    --- a/count.py
    +++ b/count.py
    @@ -1,7 +1,11 @@
     import tempfile
    \x20
    \x20
    +def fill(make):
    +    with tempfile.TemporaryDirectory() as folder:
    +        size = make(folder)
    +
    +
     def count(make):
    -    with tempfile.TemporaryDirectory() as folder:
    -        size = make(folder)
    +    fill(make)
         return 0

    """
}

test "nor is a temporary if the function ends with the range" {
  Fs.files["count.py"] = concat([
    """
      import tempfile


      def count(make):
          print("start")
          folder = tempfile.TemporaryDirectory()
          return make(folder.name)

      """,
  ])

  expect command("count.py 6-7 fill") == "0"
  expect Stdout.out == """
    --- a/count.py
    +++ b/count.py
    @@ -1,7 +1,11 @@
     import tempfile
    \x20
    \x20
    +def fill(make):
    +    folder = tempfile.TemporaryDirectory()
    +    return make(folder.name)
    +
    +
     def count(make):
         print("start")
    -    folder = tempfile.TemporaryDirectory()
    -    return make(folder.name)
    +    return fill(make)

    """
}

test "a parameter has its variable's type, from the header or from a statement" {
  Fs.files["orders.py"] = concat([
    """
      from decimal import Decimal


      def total(orders: list, rate: Decimal, limit: int = 100) -> float:
          amount: float = 0
          for order in orders:
              price = min(order.price * rate, limit)
              amount += float(price)
          return amount

      """,
  ])

  expect command("orders.py 7-8 add_order") == "0"
  expect Stdout.out == """
    --- a/orders.py
    +++ b/orders.py
    @@ -1,9 +1,14 @@
     from decimal import Decimal
    \x20
    \x20
    +def add_order(rate: Decimal, limit: int, amount: float, order):
    +    price = min(order.price * rate, limit)
    +    amount += float(price)
    +    return amount
    +
    +
     def total(orders: list, rate: Decimal, limit: int = 100) -> float:
         amount: float = 0
         for order in orders:
    -        price = min(order.price * rate, limit)
    -        amount += float(price)
    +        amount = add_order(rate, limit, amount, order)
         return amount

    """
}

test "a statement after the range gives a type too, and the first of several counts" {
  Fs.files["grades.py"] = concat([
    """
      def grade(score, curve):
          label: str
          bonus = 5
          if curve:
              limit: int = 40
          else:
              limit: float = 49.5
          label = "pass" if score + bonus > limit else "fail"
          print(label, limit, bonus)
          bonus: int = 0
          return bonus

      """,
  ])

  expect command("grades.py 9-9 show") == "0"
  expect Stdout.out == """
    --- a/grades.py
    +++ b/grades.py
    @@ -1,3 +1,7 @@
    +def show(label: str, bonus: int, limit: int):
    +    print(label, limit, bonus)
    +
    +
     def grade(score, curve):
         label: str
         bonus = 5
    @@ -6,6 +10,6 @@
         else:
             limit: float = 49.5
         label = "pass" if score + bonus > limit else "fail"
    -    print(label, limit, bonus)
    +    show(label, bonus, limit)
         bonus: int = 0
         return bonus

    """
}

test "a type from an inner function or an attribute isn't copied" {
  Fs.files["scale.py"] = concat([
    """
      def scale(box, size, factor: int):
          def doubled(size: str):
              width: bytes = b""
              return size * 2, width

          width = size * factor
          box.width: float = width
          print(size, width, factor)
          return doubled

      """,
  ])

  expect command("scale.py 8-8 report") == "0"
  expect Stdout.out == """
    --- a/scale.py
    +++ b/scale.py
    @@ -1,3 +1,7 @@
    +def report(size, factor: int, width):
    +    print(size, width, factor)
    +
    +
     def scale(box, size, factor: int):
         def doubled(size: str):
             width: bytes = b""
    @@ -5,5 +9,5 @@
    \x20
         width = size * factor
         box.width: float = width
    -    print(size, width, factor)
    +    report(size, factor, width)
         return doubled

    """
}

test "nor is that of `*args` or `**kwargs`" {
  Fs.files["log.py"] = concat([
    """
      def log(level: int, /, *parts: str, sep: str = " ", **fields: object) -> None:
          line = sep.join(parts)
          print(level, line, fields)
          print("done")

      """,
  ])

  expect command("log.py 2-3 emit") == "0"
  expect Stdout.out == """
    --- a/log.py
    +++ b/log.py
    @@ -1,4 +1,8 @@
    +def emit(level: int, parts, sep: str, fields):
    +    line = sep.join(parts)
    +    print(level, line, fields)
    +
    +
     def log(level: int, /, *parts: str, sep: str = " ", **fields: object) -> None:
    -    line = sep.join(parts)
    -    print(level, line, fields)
    +    emit(level, parts, sep, fields)
         print("done")

    """
}

test "types count toward the header's length, and not the call's" {
  Fs.files["stock.py"] = concat([
    """
      def restock(counts: dict[str, int], wanted: list[tuple[str, int]], spare: set[str]):
          for name, count in wanted:
              if name not in spare:
                  counts[name] = count
          return counts

      """,
  ])

  expect command("stock.py 2-4 fill_shelves") == "0"
  expect Stdout.out == """
    --- a/stock.py
    +++ b/stock.py
    @@ -1,5 +1,13 @@
    +def fill_shelves(
    +    counts: dict[str, int],
    +    wanted: list[tuple[str, int]],
    +    spare: set[str],
    +):
    +    for name, count in wanted:
    +        if name not in spare:
    +            counts[name] = count
    +
    +
     def restock(counts: dict[str, int], wanted: list[tuple[str, int]], spare: set[str]):
    -    for name, count in wanted:
    -        if name not in spare:
    -            counts[name] = count
    +    fill_shelves(counts, wanted, spare)
         return counts

    """
}

test "with --method, the first parameter has its type too" {
  Fs.files["cart.py"] = concat([
    """
      class Cart:
          def merge(self: "Cart", other: "Cart", note: str) -> None:
              self.items += other.items
              self.notes.append(note)
              print("merged")

      """,
  ])

  expect command("--method cart.py 3-4 take") == "0"
  expect Stdout.out == """
    --- a/cart.py
    +++ b/cart.py
    @@ -1,5 +1,8 @@
     class Cart:
    +    def take(self: "Cart", other: "Cart", note: str):
    +        self.items += other.items
    +        self.notes.append(note)
    +
         def merge(self: "Cart", other: "Cart", note: str) -> None:
    -        self.items += other.items
    -        self.notes.append(note)
    +        self.take(other, note)
             print("merged")

    """
}

test "a type of several lines isn't copied" {
  Fs.files["routes.py"] = concat([
    """
      def count(
          routes: dict[
              str,
              list[str],
          ],
          start: str,
      ):
          stops = len(routes[start])
          return stops + 1

      """,
  ])

  expect command("routes.py 8-8 count_stops") == "0"
  expect Stdout.out == """
    --- a/routes.py
    +++ b/routes.py
    @@ -1,3 +1,8 @@
    +def count_stops(routes, start: str):
    +    stops = len(routes[start])
    +    return stops
    +
    +
     def count(
         routes: dict[
             str,
    @@ -5,5 +10,5 @@
         ],
         start: str,
     ):
    -    stops = len(routes[start])
    +    stops = count_stops(routes, start)
         return stops + 1

    """
}

const save_py = """
  import asyncio
  def rollback():
      raise OSError("connection lost")
  async def save(row):
      try:
          int(row)
      except ValueError:
          try:
              await asyncio.to_thread(rollback)
          except OSError:
              print("rollback failed")
          raise
  try:
      asyncio.run(save("x"))
  except ValueError:
      print("bad row")

  """

test "a range that awaits while an exception is being handled is refused" {
  Fs.files["save.py"] = copy save_py.bytes
  messages = command("save.py 8-12 clean_up")
  expect messages.starts_with("1 can't extract lines 8-12: ") and Stdout.out == ""
  expect messages.ends_with("|the nearest range that can be extracted is 5-12")
}

test "one that has the whole `try` isn't" {
  Fs.files["save.py"] = copy save_py.bytes
  expect command("save.py 5-12 check") == "0"
  expect Stdout.out == """
    --- a/save.py
    +++ b/save.py
    @@ -1,15 +1,19 @@
     import asyncio
     def rollback():
         raise OSError("connection lost")
    +async def check(row):
    +    try:
    +        int(row)
    +    except ValueError:
    +        try:
    +            await asyncio.to_thread(rollback)
    +        except OSError:
    +            print("rollback failed")
    +        raise
    +
    +
     async def save(row):
    -    try:
    -        int(row)
    -    except ValueError:
    -        try:
    -            await asyncio.to_thread(rollback)
    -        except OSError:
    -            print("rollback failed")
    -        raise
    +    await check(row)
     try:
         asyncio.run(save("x"))
     except ValueError:

    """
}

const wait_py = """
  def main(record):
      log = None
      if record:
          log = ["started"]
      try:
          while True:
              pass
      except KeyboardInterrupt:
          if log:
              print("saving", log)
  main(True)

  """

test "a variable that's needed after Ctrl-C is handed back" {
  Fs.files["wait.py"] = copy wait_py.bytes
  expect command("wait.py 3-4 start") == "0"
  expect Stdout.out == """
    --- a/wait.py
    +++ b/wait.py
    @@ -1,7 +1,12 @@
    +def start(record, log):
    +    if record:
    +        log = ["started"]
    +    return log
    +
    +
     def main(record):
         log = None
    -    if record:
    -        log = ["started"]
    +    log = start(record, log)
         try:
             while True:
                 pass

    """
}

test "a variable that's needed after Ctrl-C is passed" {
  Fs.files["wait.py"] = copy wait_py.bytes
  expect command("wait.py 5-10 idle") == "0"
  expect Stdout.out == """
    --- a/wait.py
    +++ b/wait.py
    @@ -1,11 +1,15 @@
    +def idle(log):
    +    try:
    +        while True:
    +            pass
    +    except KeyboardInterrupt:
    +        if log:
    +            print("saving", log)
    +
    +
     def main(record):
         log = None
         if record:
             log = ["started"]
    -    try:
    -        while True:
    -            pass
    -    except KeyboardInterrupt:
    -        if log:
    -            print("saving", log)
    +    idle(log)
     main(True)

    """
}

test "what runs after Ctrl-C can be extracted" {
  clause = each("except KeyboardInterrupt", "finally")
  Fs.files["wait.py"] = concat([wait_py.replace("except KeyboardInterrupt", clause)])
  expect command("wait.py 9-10 save") == "0" and Stdout.out.contains("+        save(log)\n")
}

test "a parameter gets the type inside `Final`, or none" {
  Fs.files["page.py"] = concat([
    """
      import typing
      from typing import Final

      def page(rows: list):
          limit: Final[int] = 4
          step: Final = 2
          mark: typing.Final[str | None] = None
          print(rows[:limit:step], mark)

      """,
  ])

  expect command("page.py 8 pick") == "0"
  expect Stdout.out == """
    --- a/page.py
    +++ b/page.py
    @@ -1,8 +1,12 @@
     import typing
     from typing import Final
    \x20
    +def pick(rows: list, limit: int, step, mark: str | None):
    +    print(rows[:limit:step], mark)
    +
    +
     def page(rows: list):
         limit: Final[int] = 4
         step: Final = 2
         mark: typing.Final[str | None] = None
    -    print(rows[:limit:step], mark)
    +    pick(rows, limit, step, mark)

    """
}
