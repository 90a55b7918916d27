import ./python { Form }
import ./samples
import ./selection

// Declares x for the function that has the range. The file's lines are separated by `|`.
fn declared(file: Str, form: Form = :function, name: Str = "x") -> Text {
  lines = file.split('|').map(line => if line.starts_with(">") { "{line}\n" } else { " {line}\n" })
  (source, span) = samples.parse(lines.join(""), form)
  declare(source.outline.functions[selection.select(source, span).function], [name])[0]
}

test "each kind of named parameter has its type, without its default" {
  header = each("x: int", "x: int, /", "a: str, x: int = 1", "*, x: int = 1", "*a: str, x: int")
  expect declared("def f({header}) -> str:|> x") == "x: int"
}

test "a statement gives the type, wherever it is in the function's own body" {
  body = each(
    "x: int = 1",
    "x: int",
    "(x): int = 1",
    "a = 'é'; x: int = 1",
    "while x:|  with x: x: int",
    "match x:|  case 1: x: int",
  )
  expect declared("def f(x):|> x| {body}") == "x: int"
}

test "the first in the text counts" {
  expect declared("def f(x: int):| x: str|> x") == "x: int"
  body = each("x: int; x: str", "try: pass| except E: x: int| else: x: str| finally: x: bytes")
  expect declared("def f():| {body}|> x") == "x: int"
}

test "an annotation of anything else doesn't count" {
  other = each("def g(x: int): x: int", "class C: x: int", "a.x: int", "x.a: int", "x[0]: int")
  expect declared("def f(x, a: int):| {other}|> x") == "x"
  expect declared("x: int|def g(x: int):| def f(x):|>  x") == "x"
}

test "`*args` and `**kwargs` stay bare, whatever a statement says" {
  expect declared("def f({each("*x", "*x: int", "**x", "**x: int")}):| x: list|> x") == "x"
}

test "an annotation of several lines leaves the variable bare, even if a later one is shorter" {
  expect declared("def f(x: {each("list[|int]", "'''|int'''", "list \\|[int]")}):| x: list|> x")
    == "x"
}

test "a type is copied as it's written, without what's around it" {
  expect declared("def f(x :dict[ 'é',int ] # note|):|> x") == "x: dict[ 'é',int ]"
  expect declared("def f(x: (|int|)):|> x") == "x: int"
}

test "a private variable has its type, by either spelling" {
  file = "class C:| def m(self, {each("__x", "_C__x")}: int):|>  __x"
  expect declared(file, :method, "__x") == "__x: int"
  expect declared(file, :function, "_C__x") == "_C__x: int"
}

test "a type that uses one of the function's own names is left out, though a global has that name" {
  binding = each("class T: pass", "from m import T", "T = str", "def g(): pass| del T")
  type_text = each("T", "T.Item", "list[T]", "'T'", "list[' T']", "Annotated['T', 1]", "Literal[T]")
  expect declared("T = int|def f():| {binding}| x: {type_text} = 1| x: int|> x") == "x"
}

test "so is one that uses a global, where the helper would see another variable" {
  expect declared("T = int|def g(T):| def f():|  global T|  x: T = 1|>  x") == "x"
}

test "a parameter's type doesn't see the function's own names" {
  expect declared("T = int|def f(x: T, T):|> x") == "x: T"
}

test "a string that isn't a type names nothing" {
  type_text = each("Literal['a']", "t.Annotated[int, 'a']", "'a b'", "'a\\0'")
  expect declared("import typing as t|from typing import Literal|def f(a):| x: {type_text}|> x")
    == "x: {type_text}"
}

test "the class's names go with a parameter's type only if the helper is a method" {
  (name, type_text) = each(("T", "T"), ("T", "'T'"), ("__T", "__T"), ("list", "list[int]"))
  file = "T = int|class C:| {name} = str| def m(self, x: {type_text}):|>  x"
  expect declared(file) == "x"
  expect declared(file, :method) == "x: {type_text}"
}

test "they hide the names in a statement's type only if the helper is a method" {
  file = "T = int|class C:| def m(self):|  x: T = 1|>  x| T = str"
  expect declared(file) == "x: T"
  expect declared(file, :method) == "x"
}

test "`Self` and private names need their class" {
  type_text = each("Self", "t.Self", "list['Self']", "__T", "t.__T", "'__class__'")
  file = "class C:| def m(self, x: {type_text}):|>  x"
  expect declared(file) == "x"
  expect declared(file, :method) == "x: {type_text}"
}

test "a helper inside a function sees that function's names" {
  expect declared("def g():| class T: pass| def f():|  x: T = 1|>  x") == "x: T"
}
