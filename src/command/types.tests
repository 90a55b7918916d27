// The types that a helper's parameters get.
import ../main { command }

with main

test "a parameter has its variable's type, from the header or from a statement" {
  Fs.files["orders.py"] = concat([
    """
      from decimal import Decimal


      def total(orders: list, rate: Decimal, limit: int = 100) -> float:
          amount: float = 0
          for order in orders:
              price = min(order.price * rate, limit)
              amount += float(price)
          return amount

      """,
  ])

  expect command("orders.py 7-8 add_order") == "0"
  expect Stdout.out == """
    --- a/orders.py
    +++ b/orders.py
    @@ -1,9 +1,14 @@
     from decimal import Decimal
    \x20
    \x20
    +def add_order(rate: Decimal, limit: int, amount: float, order):
    +    price = min(order.price * rate, limit)
    +    amount += float(price)
    +    return amount
    +
    +
     def total(orders: list, rate: Decimal, limit: int = 100) -> float:
         amount: float = 0
         for order in orders:
    -        price = min(order.price * rate, limit)
    -        amount += float(price)
    +        amount = add_order(rate, limit, amount, order)
         return amount

    """
}

test "a statement after the range gives a type too, and the first of several counts" {
  Fs.files["grades.py"] = concat([
    """
      def grade(score, curve):
          label: str
          bonus = 5
          if curve:
              limit: int = 40
          else:
              limit: float = 49.5
          label = "pass" if score + bonus > limit else "fail"
          print(label, limit, bonus)
          bonus: int = 0
          return bonus

      """,
  ])

  expect command("grades.py 9-9 show") == "0"
  expect Stdout.out == """
    --- a/grades.py
    +++ b/grades.py
    @@ -1,3 +1,7 @@
    +def show(label: str, bonus: int, limit: int):
    +    print(label, limit, bonus)
    +
    +
     def grade(score, curve):
         label: str
         bonus = 5
    @@ -6,6 +10,6 @@
         else:
             limit: float = 49.5
         label = "pass" if score + bonus > limit else "fail"
    -    print(label, limit, bonus)
    +    show(label, bonus, limit)
         bonus: int = 0
         return bonus

    """
}

test "a type from an inner function or an attribute isn't copied" {
  Fs.files["scale.py"] = concat([
    """
      def scale(box, size, factor: int):
          def doubled(size: str):
              width: bytes = b""
              return size * 2, width

          width = size * factor
          box.width: float = width
          print(size, width, factor)
          return doubled

      """,
  ])

  expect command("scale.py 8-8 report") == "0"
  expect Stdout.out == """
    --- a/scale.py
    +++ b/scale.py
    @@ -1,3 +1,7 @@
    +def report(size, factor: int, width):
    +    print(size, width, factor)
    +
    +
     def scale(box, size, factor: int):
         def doubled(size: str):
             width: bytes = b""
    @@ -5,5 +9,5 @@
    \x20
         width = size * factor
         box.width: float = width
    -    print(size, width, factor)
    +    report(size, factor, width)
         return doubled

    """
}

test "the type of `*args` or `**kwargs` isn't copied" {
  Fs.files["log.py"] = concat([
    """
      def log(level: int, /, *parts: str, sep: str = " ", **fields: object) -> None:
          line = sep.join(parts)
          print(level, line, fields)
          print("done")

      """,
  ])

  expect command("log.py 2-3 emit") == "0"
  expect Stdout.out == """
    --- a/log.py
    +++ b/log.py
    @@ -1,4 +1,8 @@
    +def emit(level: int, parts, sep: str, fields):
    +    line = sep.join(parts)
    +    print(level, line, fields)
    +
    +
     def log(level: int, /, *parts: str, sep: str = " ", **fields: object) -> None:
    -    line = sep.join(parts)
    -    print(level, line, fields)
    +    emit(level, parts, sep, fields)
         print("done")

    """
}

test "a type of several lines isn't copied" {
  Fs.files["routes.py"] = concat([
    """
      def count(
          routes: dict[
              str,
              list[str],
          ],
          start: str,
      ):
          stops = len(routes[start])
          return stops + 1

      """,
  ])

  expect command("routes.py 8-8 count_stops") == "0"
  expect Stdout.out == """
    --- a/routes.py
    +++ b/routes.py
    @@ -1,3 +1,8 @@
    +def count_stops(routes, start: str):
    +    stops = len(routes[start])
    +    return stops
    +
    +
     def count(
         routes: dict[
             str,
    @@ -5,5 +10,5 @@
         ],
         start: str,
     ):
    -    stops = len(routes[start])
    +    stops = count_stops(routes, start)
         return stops + 1

    """
}

test "a parameter gets the type inside `Final`, or none" {
  Fs.files["page.py"] = concat([
    """
      import typing
      from typing import Final

      def page(rows: list):
          limit: Final[int] = 4
          step: Final = 2
          mark: typing.Final[str | None] = None
          print(rows[:limit:step], mark)

      """,
  ])

  expect command("page.py 8 pick") == "0"
  expect Stdout.out == """
    --- a/page.py
    +++ b/page.py
    @@ -1,8 +1,12 @@
     import typing
     from typing import Final
    \x20
    +def pick(rows: list, limit: int, step, mark: str | None):
    +    print(rows[:limit:step], mark)
    +
    +
     def page(rows: list):
         limit: Final[int] = 4
         step: Final = 2
         mark: typing.Final[str | None] = None
    -    print(rows[:limit:step], mark)
    +    pick(rows, limit, step, mark)

    """
}

test "types count toward the header's length, and not the call's" {
  Fs.files["stock.py"] = concat([
    """
      def restock(counts: dict[str, int], wanted: list[tuple[str, int]], spare: set[str]):
          for name, count in wanted:
              if name not in spare:
                  counts[name] = count
          return counts

      """,
  ])

  expect command("stock.py 2-4 fill_shelves") == "0"
  expect Stdout.out == """
    --- a/stock.py
    +++ b/stock.py
    @@ -1,5 +1,13 @@
    +def fill_shelves(
    +    counts: dict[str, int],
    +    wanted: list[tuple[str, int]],
    +    spare: set[str],
    +):
    +    for name, count in wanted:
    +        if name not in spare:
    +            counts[name] = count
    +
    +
     def restock(counts: dict[str, int], wanted: list[tuple[str, int]], spare: set[str]):
    -    for name, count in wanted:
    -        if name not in spare:
    -            counts[name] = count
    +    fill_shelves(counts, wanted, spare)
         return counts

    """
}

test "with --method, the first parameter has its type" {
  Fs.files["cart.py"] = concat([
    """
      class Cart:
          def merge(self: "Cart", other: "Cart", note: str) -> None:
              self.items += other.items
              self.notes.append(note)
              print("merged")

      """,
  ])

  expect command("--method cart.py 3-4 take") == "0"
  expect Stdout.out == """
    --- a/cart.py
    +++ b/cart.py
    @@ -1,5 +1,8 @@
     class Cart:
    +    def take(self: "Cart", other: "Cart", note: str):
    +        self.items += other.items
    +        self.notes.append(note)
    +
         def merge(self: "Cart", other: "Cart", note: str) -> None:
    -        self.items += other.items
    -        self.notes.append(note)
    +        self.take(other, note)
             print("merged")

    """
}

test "an inner function's helper has quotes around a class that's defined further down" {
  Fs.files["count.py"] = concat([
    """
      def counter(start):
          count = start

          def add(step: int):
              nonlocal count
              box: "Box" = make()
              last: Box = box
              count += step
              print(box, last)
              return count

          return add


      class Box:
          pass

      """,
  ])

  expect command("count.py 8-9 bump") == "0"
  expect Stdout.out == """
    --- a/count.py
    +++ b/count.py
    @@ -1,12 +1,16 @@
     def counter(start):
         count = start
    \x20
    +    def bump(step: int, box: "Box", last: "Box"):
    +        nonlocal count
    +        count += step
    +        print(box, last)
    +
         def add(step: int):
             nonlocal count
             box: "Box" = make()
             last: Box = box
    -        count += step
    -        print(box, last)
    +        bump(step, box, last)
             return count
    \x20
         return add

    """
}
