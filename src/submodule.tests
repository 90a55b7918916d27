import ./source { Source }

expect package_of("/a/pkg/__init__.py") == "pkg" and package_of("pkg/.//__init__.py") == "pkg"
expect package_of("__init__.py") == ""
expect package_of(each("pkg/my__init__.py", "pkg/__init__.pyi", "__init__.py/m.py", "")) is none

// Lists the words of the code that may be modules' names, if it's pkg's `__init__.py`.
fn names_in(code: Str) -> Text {
  imports = Source.parse(code).outline.imports
  words = code.split_in(ascii_set(" \n.,:()"))
  words.filter(word => may_have_name(imports, ["pkg"], word)).join(" ")
}

test "each part of a module's dotted name counts, wherever it's imported" {
  expect names_in("import a.b as c, d\nclass C:\n def m(self):\n  from ..e.f import g")
    == "a b d e f"
}

test "a name that's imported from the package itself may be a module's" {
  expect names_in("from {each(".", "..")} import a as b, c") == "a c"
  expect names_in("from {each("pkg", "..pkg")} import a as b") == "pkg a"
  expect names_in("from .pkg import a") == "pkg"
}
