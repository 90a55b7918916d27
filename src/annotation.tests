import ./python { Form }
import ./samples
import ./selection

// Declares x for the function that has the range. The file's lines are separated by `|`.
fn declared(file: Str, form: Form = :function, name: Str = "x") -> Text {
  lines = file.split('|').map(line => if line.starts_with(">") { "{line}\n" } else { " {line}\n" })
  (source, span) = samples.parse(lines.join(""), form)
  declare(source.outline.functions[selection.select(source, span).function], [name])[0]
}

test "each kind of named parameter has its type, without its default" {
  header = each("x: int", "x: int, /", "a: str, x: int = 1", "*, x: int = 1", "*a: str, x: int")
  expect declared("def f({header}) -> str:|> x") == "x: int"
}

test "a statement gives the type, wherever it is in the function's own body" {
  body = each(
    "x: int = 1",
    "x: int",
    "(x): int = 1",
    "a = 'é'; x: int = 1",
    "while x:|  with x: x: int",
    "match x:|  case 1: x: int",
  )
  expect declared("def f(x):|> x| {body}") == "x: int"
}

test "the first in the text counts" {
  expect declared("def f(x: int):| x: str|> x") == "x: int"
  body = each("x: int; x: str", "try: pass| except E: x: int| else: x: str| finally: x: bytes")
  expect declared("def f():| {body}|> x") == "x: int"
}

test "an annotation of anything else doesn't count" {
  other = each("def g(x: int): x: int", "class C: x: int", "a.x: int", "x.a: int", "x[0]: int")
  expect declared("def f(x, a: int):| {other}|> x") == "x"
  expect declared("x: int|def g(x: int):| def f(x):|>  x") == "x"
}

test "`*args` and `**kwargs` stay bare, whatever a statement says" {
  expect declared("def f({each("*x", "*x: int", "**x", "**x: int")}):| x: list|> x") == "x"
}

test "an annotation of several lines leaves the variable bare, even if a later one is shorter" {
  expect declared("def f(x: {each("list[|int]", "'''|int'''", "list \\|[int]")}):| x: list|> x")
    == "x"
}

test "a type is copied as it's written, without what's around it" {
  expect declared("def f(x :dict[ 'é',int ] # note|):|> x") == "x: dict[ 'é',int ]"
  expect declared("def f(x: (|int|)):|> x") == "x: int"
}

test "a private variable has its type, by either spelling" {
  file = "class C:| def m(self, {each("__x", "_C__x")}: int):|>  __x"
  expect declared(file, :method, "__x") == "__x: int"
  expect declared(file, :function, "_C__x") == "_C__x: int"
}
