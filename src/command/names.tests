// Which names a helper may have.
import ../main { command }

with main

test "a name that Python wouldn't take as it is exits with 2" {
  name = each("2x", "a.b", "class", "__g", "\u{fb01}nd")
  expect command("f.py 2 {name}") == "2 `{name}` can't be a helper's name"
}

test "a name that's in use exits with 2" {
  name = each("f", "b", "print", "len", "exit")
  range = each("2", "4", "1-2")  // The last two would be refused, whatever the name.
  expect command("f.py {range} {name}") == "2 the name `{name}` is already in use"
}

test "a method's name may be private, but not special" {
  name = each("__g__", "__", "___", "2x")
  expect command("--method f.py 2 {name}") == "2 `{name}` can't be a helper's name"
}

const color_py = """
  import enum

  class Color(enum.Enum):
      RED = 1

      def show(self):
          text = self.name.title()
          return text

  """

test "a method's name can't have exactly one underscore at each end" {
  Fs.files["color.py"] = copy color_py.bytes
  expect command("--method color.py 7 _label_")
    == "2 `_label_` can't be a method's name: enums reserve names with one underscore at each end"
  expect Stdout.out == ""
}

test "a missing line is reported before a reserved name, and that before a name in use" {
  Fs.files["tag.py"] = concat(["class Tag:\n    def show(self):\n        print(self._label_)\n"])
  (line, message) = each(
    (3, "`_label_` can't be a method's name: enums reserve names with one underscore at each end"),
    (9, "tag.py has only 3 lines"),
  )

  expect command("--method tag.py {line} _label_") == "2 {message}" and Stdout.out == ""
}

test "a function's name may have an underscore at each end" {
  Fs.files["color.py"] = copy color_py.bytes
  expect command("color.py 7 _label_") == "0"
}

test "a method's name is in use if a subclass has such an attribute" {
  Fs.files["shapes.py"] = concat([
    """
      class Shape:
          def area(self, side):
              size = side * side
              return size


      class Square(Shape):
          def __init__(self):
              self.scaled = False

      """,
  ])

  expect command("--method shapes.py {each("3-3", "1")} scaled")
    == "2 the name `scaled` is already in use"
  expect Stdout.out == ""
}

test "a private name is only in use in the class whose mangled form is" {
  Fs.files["two.py"] =
    concat(["class A:\n def f(self):\n  self._A__g()\nclass B:\n def f(self):\n  yield\n  pass\n"])

  (range, message) = each(
    ("3", "2 the name `__g` is already in use"),
    ("7", "0"),
    ("1", "the nearest range that can be extracted is 7-7"),
  )
  expect command("--method two.py {range} __g").ends_with(message)
}

const load_py =
  "def load(text):\n    from .parse import split\n    words = split(text)\n    return len(words)\n"

test "in a package's `__init__.py`, the name of a module that it imports is in use" {
  Fs.files["pkg/__init__.py"] = copy load_py.bytes
  expect command("pkg/__init__.py 3 parse") == "2 the name `parse` is already in use"
  expect Stdout.out == ""
}

test "a submodule's name is in use even if the range would be refused" {
  Fs.files["pkg/__init__.py"] = copy load_py.bytes
  expect command("pkg/__init__.py 1 parse") == "2 the name `parse` is already in use"
}

test "a module's name is free outside an `__init__.py`, and with --method" {
  (option, path) =
    each(("", "pkg/m.py"), ("", "pkg/my__init__.py"), ("--method", "pkg/__init__.py"))
  Fs.files[path] = concat([load_py, "class C:\n def m(self):\n  pass\n"])
  expect command("{option} {path} 7 parse") == "0"
}

test "a module's name doesn't change those of the call's own variables" {
  Fs.files["pkg/__init__.py"] =
    concat(["from .outcome.value import a\ndef f(p):\n if p: return 1\n p()\n"])

  expect command("pkg/__init__.py 3 g") == "0" and Stdout.out.contains("+ outcome, value = g(p)\n")
}

test "in an `__init__.py`, the call's own variables still avoid the function's" {
  Fs.files["pkg/__init__.py"] = concat([
    """
      from .value import parse


      def load(text, outcome):
          if not text:
              return outcome
          return parse(text)

      """,
  ])

  expect command("pkg/__init__.py 5-6 check") == "0"
  expect Stdout.out == """
    --- a/pkg/__init__.py
    +++ b/pkg/__init__.py
    @@ -1,7 +1,14 @@
     from .value import parse
    \x20
    \x20
    +def check(text, outcome):
    +    if not text:
    +        return "return", outcome
    +    return None, None
    +
    +
     def load(text, outcome):
    -    if not text:
    -        return outcome
    +    outcome_2, value = check(text, outcome)
    +    if outcome_2 == "return":
    +        return value
         return parse(text)

    """
}

const words_py = "from . import words as w\nfrom os import sep as s\n\n\ndef load(text):\n    print(text, s)\n    return w\n"

test "a name after `from ... import` is in use if it could be the package's own submodule" {
  Fs.files["pkg/__init__.py"] = copy words_py.bytes
  expect command("pkg/__init__.py 6 words") == "2 the name `words` is already in use"
  expect Stdout.out == ""
}

test "a name after `from ... import` is free if it comes from another package" {
  Fs.files["pkg/__init__.py"] = copy words_py.bytes
  expect command("pkg/__init__.py 6 sep") == "0"
  expect Stdout.out == """
    --- a/pkg/__init__.py
    +++ b/pkg/__init__.py
    @@ -2,6 +2,10 @@
     from os import sep as s
    \x20
    \x20
    +def sep(text):
    +    print(text, s)
    +
    +
     def load(text):
    -    print(text, s)
    +    sep(text)
         return w

    """
}
