// The patches that --method gives.
import ../main { account_py, command }

with main

test "with --method, the helper goes above the method, and is called through `self`" {
  Fs.files["cart.py"] = concat([
    """
      class Cart:
          \"""A customer's basket.\"""

          def __init__(self, items, tax):
              self.items = items
              self.tax = tax

          # What the customer pays.
          @property
          def total(self):
              amount = 0
              for item in self.items:
                  if item is None:
                      continue
                  amount += item * self.tax
              return amount

      """,
  ])

  expect command("--method cart.py 13-15 add_item") == "0"
  expect Stdout.out == """
    --- a/cart.py
    +++ b/cart.py
    @@ -5,12 +5,18 @@
             self.items = items
             self.tax = tax
    \x20
    +    def add_item(self, amount, item):
    +        if item is None:
    +            return "continue", amount
    +        amount += item * self.tax
    +        return None, amount
    +
         # What the customer pays.
         @property
         def total(self):
             amount = 0
             for item in self.items:
    -            if item is None:
    -                continue
    -            amount += item * self.tax
    +            outcome, amount = self.add_item(amount, item)
    +            if outcome == "continue":
    +                continue
             return amount

    """
}

test "a class method's helper is a class method" {
  Fs.files["point.py"] = concat([
    """
      class Point(tuple):
          @classmethod
          def parse(klass, text):
              left, right = text.split(",")
              pair = int(left), int(right)
              return klass(pair)

      """,
  ])

  expect command("--method point.py 4-5 read_pair") == "0"
  expect Stdout.out == """
    --- a/point.py
    +++ b/point.py
    @@ -1,6 +1,11 @@
     class Point(tuple):
    +    @classmethod
    +    def read_pair(klass, text):
    +        left, right = text.split(",")
    +        pair = int(left), int(right)
    +        return pair
    +
         @classmethod
         def parse(klass, text):
    -        left, right = text.split(",")
    -        pair = int(left), int(right)
    +        pair = klass.read_pair(text)
             return klass(pair)

    """
}

test "a static method's helper is called by the class's name" {
  Fs.files["parser.py"] = concat([
    """
      class Parser:
          @staticmethod
          def words(line):
              line = line.strip()
              line = line.lower()
              return line.split()

      """,
  ])

  expect command("--method parser.py 4-5 clean") == "0"
  expect Stdout.out == """
    --- a/parser.py
    +++ b/parser.py
    @@ -1,6 +1,11 @@
     class Parser:
    +    @staticmethod
    +    def clean(line):
    +        line = line.strip()
    +        line = line.lower()
    +        return line
    +
         @staticmethod
         def words(line):
    -        line = line.strip()
    -        line = line.lower()
    +        line = Parser.clean(line)
             return line.split()

    """
}

test "a method that awaits is async" {
  Fs.files["client.py"] = concat([
    """
      class Client:
          retries = 2

          async def fetch(self, link):
              reply = await link.read()
              size = len(reply) + self.retries
              return size

      """,
  ])

  expect command("--method client.py 5-6 measure") == "0"
  expect Stdout.out == """
    --- a/client.py
    +++ b/client.py
    @@ -1,7 +1,11 @@
     class Client:
         retries = 2
    \x20
    +    async def measure(self, link):
    +        reply = await link.read()
    +        size = len(reply) + self.retries
    +        return size
    +
         async def fetch(self, link):
    -        reply = await link.read()
    -        size = len(reply) + self.retries
    +        size = await self.measure(link)
             return size

    """
}

test "a private helper keeps the range's `super()` and private names" {
  Fs.files["account.py"] = copy account_py.bytes
  expect command("--method account.py 10-11 __wording") == "0"
  expect Stdout.out == """
    --- a/account.py
    +++ b/account.py
    @@ -6,7 +6,11 @@
     class Account(Base):
         __limit = 100
    \x20
    +    def __wording(self):
    +        text = super().describe()
    +        text += f" up to \{self.__limit}"
    +        return text
    +
         def describe(self):
    -        text = super().describe()
    -        text += f" up to \{self.__limit}"
    +        text = self.__wording()
             return text.title()

    """
}
