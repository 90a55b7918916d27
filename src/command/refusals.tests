// What a refusal says, and what it advises.
import ../main { account_py, command }

with main

test "a refusal exits with 1, and suggests a range in place of a patch" {
  (range, message, nearest) = each(
    ("2-3", "1 can't extract lines 2-3: line 3 yields", "2-2"),
    ("4", "1 can't extract line 4: it splits a statement", "4-6"),
    ("6", "1 can't extract line 6: `c` might be unset when the helper is called", "4-6"),
  )

  expect command("f.py {range} g")
    == "{message}|the nearest range that can be extracted is {nearest}"
  expect Stdout.out == ""
}

test "a refusal says if there's nothing to suggest" {
  expect command("flat.py 1 g")
    == "1 can't extract line 1: it isn't inside the body of one function"
      + "|no range in this file can be extracted as `g`"
}

test "with --method, a refusal suggests a range that can be a method" {
  Fs.files["node.py"] = concat([
    """
      class Node:
          def root(self):
              while self.parent:
                  self = self.parent
              return self

          def label(self):
              text = self.name.strip()
              return text

      """,
  ])

  expect command("--method node.py 4-4 step")
    == "1 can't extract line 4: the method assigns or deletes its first parameter"
      + "|the nearest range that can be extracted is 8-8"
  expect Stdout.out == ""
}

test "a refusal says if --method would print a patch" {
  Fs.files["account.py"] = copy account_py.bytes
  expect command("account.py 10-11 wording")
    == "1 can't extract lines 10-11: line 10 uses `super()` or `__class__`"
      + "|the nearest range that can be extracted is 12-12|it can be extracted with --method"
  expect Stdout.out == ""
}

test "a refusal suggests --method for each thing that ties a range to its class" {
  (statement, ending) = each(
    ("self.__x", ""),
    ("g(__class__)", ""),
    ("nonlocal __class__", ""),
    ("pass", " locals()\n"),
  )
  Fs.files["c.py"] = concat(["def f():\n class C:\n  def m(self):\n   {statement}\n{ending}"])
  expect command("c.py 4 part").ends_with("|it can be extracted with --method")
}

test "a refusal doesn't suggest --method if that would be turned down too" {
  Fs.files["c.py"] = concat([
    """
      class C(B):
          def m(self):
              super().m()
              yield self.size
              def inner(self):
                  super().m()
          def n(self):
              self = super().n()

      """,
  ])

  arguments = each("3 size", "3-4 g", "2-3 g", "6 g", "8 g", "4 g --method")
  messages = command("c.py {arguments}")
  expect messages.starts_with("1 ") and not messages.contains("--method")
}

test "a refusal only suggests --method for a name that a method can have" {
  Fs.files["c.py"] = concat(["class C(B):\n def m(self):\n  super().m()\n"])
  (name, fits) = each(("_g_", false), ("_g", true), ("g_", true), ("_g__", true), ("_", true))
  messages = command("c.py 3 {name}")
  expect messages.starts_with("1 ") and messages.ends_with("with --method") == fits
}
