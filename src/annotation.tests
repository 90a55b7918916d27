import ./python { Form }
import ./samples

// Declares x for the function that has the range, in a file that's written for `samples.file`.
fn declared(file: Str, form: Form = :function, name: Str = "x") -> Text {
  (function, _) = samples.select(samples.file(file), form)
  declare(function, [name])[0]
}

test "each kind of named parameter has its type, without its default" {
  header = each("x: int", "x: int, /", "a: str, x: int = 1", "*, x: int = 1", "*a: str, x: int")
  expect declared("def f({header}) -> str:|> x") == "x: int"
}

test "a statement gives the type, wherever it is in the function's own body" {
  body = each(
    "x: int = 1",
    "x: int",
    "(x): int = 1",
    "a = 'é'; x: int = 1",
    "while x:|  with x: x: int",
    "match x:|  case 1: x: int",
  )
  expect declared("def f(x):|> x| {body}") == "x: int"
}

test "a variable's first annotation in the text counts" {
  expect declared("def f(x: int):| x: str|> x") == "x: int"
  body = each("x: int; x: str", "try: pass| except E: x: int| else: x: str| finally: x: bytes")
  expect declared("def f():| {body}|> x") == "x: int"
}

test "an annotation of an attribute, an item or another scope's variable doesn't count" {
  other = each("def g(x: int): x: int", "class C: x: int", "a.x: int", "x.a: int", "x[0]: int")
  expect declared("def f(x, a: int):| {other}|> x") == "x"
  expect declared("x: int|def g(x: int):| def f(x):|>  x") == "x"
}

test "`*args` and `**kwargs` stay bare, whatever a statement says" {
  expect declared("def f({each("*x", "*x: int", "**x", "**x: int")}):| x: list|> x") == "x"
}

test "an annotation of several lines leaves the variable bare, even if a later one is shorter" {
  expect declared("def f(x: {each("list[|int]", "'''|int'''", "list \\|[int]")}):| x: list|> x")
    == "x"
}

test "a type is copied as it's written, without what's around it" {
  expect declared("def f(x :dict[ 'é',int ] # note|):|> x") == "x: dict[ 'é',int ]"
  expect declared("def f(x: (|int|)):|> x") == "x: int"
}

test "a private variable has its type, by either spelling" {
  file = "class C:| def m(self, {each("__x", "_C__x")}: int):|>  __x"
  expect declared(file, :method, "__x") == "__x: int"
  expect declared(file, :function, "_C__x") == "_C__x: int"
}

test "a type that uses one of the function's own names is left out, though a global has that name" {
  binding = each("class T: pass", "from m import T", "T = str", "def g(): pass| del T")
  type_text = each("T", "T.Item", "list[T]", "'T'", "list[' T']", "Annotated['T', 1]", "Literal[T]")
  expect declared("T = int|def f():| {binding}| x: {type_text} = 1| x: int|> x") == "x"
}

test "a type that uses a global is left out if the helper would see another variable" {
  expect declared("T = int|def g(T):| def f():|  global T|  x: T = 1|>  x") == "x"
}

test "a parameter's type doesn't see the function's own names" {
  expect declared("T = int|def f(x: T, T):|> x") == "x: T"
}

test "a string that isn't a type names nothing" {
  type_text = each("Literal['a']", "t.Annotated[int, 'a']", "'a b'", "'a\\0'")
  expect declared("from __future__ import annotations|def f(a):| x: {type_text}|> x")
    == "x: {type_text}"
}

test "the class's names go with a parameter's type only if the helper is a method" {
  (name, type_text) = each(("T", "T"), ("T", "'T'"), ("__T", "__T"), ("list", "list[int]"))
  file = "T = int|class C:| {name} = str| def m(self, x: {type_text}):|>  x"
  expect declared(file) == "x"
  expect declared(file, :method) == "x: {type_text}"
}

test "the class's names hide those in a statement's type only if the helper is a method" {
  file = "T = int|class C:| def m(self):|  x: T = 1|>  x| T = str"
  expect declared(file) == "x: T"
  expect declared(file, :method) == "x"
}

test "a type with `Self` or a private name is only copied inside its class" {
  type_text = each("Self", "t.Self", "list['Self']", "__T", "t.__T", "'__class__'")
  file = "class C:| def m(self, x: {type_text}):|>  x"
  expect declared(file) == "x"
  expect declared(file, :method) == "x: {type_text}"
}

test "a type may use the names of the function that the helper is inside" {
  expect declared("def g():| class T: pass| def f():|  x: T = 1|>  x") == "x: T"
}

// Declares x, whose type comes from a statement of a function that follows these lines.
fn after(above: Str, type_text: Str) -> Text {
  declared("{above}|def f():| x: {type_text} = 1|> x")
}

test "a name that's sure to be set above the helper needs no quotes" {
  above = each(
    "class T: pass",
    "from m import T",
    "import T.u",
    "a, T = g()",
    "T: type = int|T = str",
    "if a: T = int|else: from m import T",
    "try: from m import T|except E: T = int",
  )
  expect after(above, "T") == "x: T"
  expect declared("if a:| class T: pass| def f():|  x: T = 1|>  x") == "x: T"
  expect declared("def g(T):| def f():|  x: T = 1|>  x") == "x: T"
}

test "a name that might be unset is put in quotes, since a statement's annotation never ran" {
  above = each(
    "pass",
    "T: type",
    "from m import *",
    "if TYPE_CHECKING: from m import T",
    "try: from m import T|except E: T = int|except F: pass",
    "with g(): from m import T",
    "for T in a: pass",
    "T = int|del T",
    "T = int|try: g()|except E as T: pass",
    "def g():| global T| T = int",
  )
  expect after(above, "T") == "x: \"T\""
}

test "a name that's only set further down is put in quotes" {
  name = each("T", "int")
  expect declared("def f():| x: {name} = 1|> x|class {name}: pass") == "x: \"{name}\""
  expect declared("{name} = str|def g():| def f():|  x: {name} = 1|>  x| {name} = bytes")
    == "x: \"{name}\""
}

test "the name of a method's own class is put in quotes" {
  expect declared("class C:| def m(self):|  x: C = self|>  x", each(Form.all)) == "x: \"C\""
}

test "a parameter's type ran already, so it's copied unless it might have an effect" {
  type_text = each("T", "u.T[a, -1]", "Literal[1 + 2]")
  expect declared("class C:| def m(self, x: {type_text}):|>  x", each(Form.all)) == "x: {type_text}"
  expect declared("def f(x: Annotated[int, g()]):|> x") == "x: \"Annotated[int, g()]\""
}

test "a parameter's type is quoted if its method may never be defined, or its name may change" {
  file = "class C:| if a:|  def m(self, x: T):|>   x"
  expect declared(file) == "x: \"T\"" and declared(file, :method) == "x: T"
  expect declared("def f(a=(T := int), x: T = 1):|> x") == "x: \"T\""
  expect declared("class C:| global T| T = int| def m(self, x: T):|>  x") == "x: \"T\""
}

test "nothing needs quotes in a file whose annotations never run" {
  type_text = each("T", "m.T[g()]")
  expect after("'''A module.'''|from __future__ import division, annotations", type_text)
    == "x: {type_text}"
}

test "a type with strings in it is quoted so that it reads the same" {
  expect after("pass", "T['a']") == `x: "T['a']"`
  expect after("pass", `T["a"]`) == `x: 'T["a"]'`
  expect after("pass", `T["a's\n"]`) == `x: 'T["a\'s\\n"]'`
}

test "a type that's nested too deeply for a header is quoted" {
  deep = "T[".repeat(200) + "T" + "]".repeat(200)
  expect after("from __future__ import annotations", deep) == "x: \"{deep}\""
}

test "`[]` and `|` need no quotes where they work on built-ins" {
  type_text = each("None", "list[T]", "dict[str, tuple[T, ...]]", "type['U']", "list[T] | None")
  expect after("from m import T", type_text) == "x: {type_text}"
}

test "`.`, `[]` and `|` need quotes where they fail, or might" {
  type_text = each("T[int]", "T | None", "T.U", "map[int]", "'T' | None", "list[U]", "T()")
  expect after("from m import T", type_text) == "x: \"{type_text}\""
  expect after(each("list = 1", "from m import *"), "list[int]") == "x: \"list[int]\""
}

const known = "import collections.abc, datetime, threading, typing as t|from decimal import Decimal"
  + "|from collections.abc import Callable|from typing import Dict, Literal, Optional"
  + "|class Plain(B): pass|@dataclass(frozen=True)|class Row: pass|@wrap|class Wrapped: pass"
  + "|Rows = list[Row]|Pair = (int, int)|Other = make()"

test "the usual standard types, and the file's own classes and aliases, need no quotes" {
  type_text = each(
    "Optional[Decimal]",
    "t.List[Other]",
    "Dict[str, 'Later']",
    "Literal['a', -1]",
    "Callable[[int], None]",
    "collections.deque[Wrapped]",
    "datetime.date | Decimal | None",
    "Plain | Row",
    "Rows | None",
  )
  expect after(known, type_text) == "x: {type_text}"
}

test "a type that's misused, or isn't known, needs quotes" {
  type_text = each(
    "Dict[str]",
    "Optional[Pair]",
    "Optional['a b']",
    "Decimal[2]",
    "Plain[int]",
    "Plain.Inner",
    "datetime.missing",
    "collections.abc.Mapping",
    "threading.Lock | None",
    "Wrapped | None",
    "Other | None",
  )
  expect after(known, type_text) == "x: \"{type_text}\""
}

test "a standard name isn't trusted if the file may give it another value" {
  above = each(
    "from .typing import List",
    "from typing import List|from m import *",
    "from typing import List|if a: List = 1",
    "from typing import List|def g():| global List| List = 1",
  )
  expect after(above, "List[int]") == "x: \"List[int]\""
  expect declared("from typing import List|def g(List):| def f():|  x: List[int] = 1|>  x")
    == "x: \"List[int]\""
}

test "any type inside any spelling of `Final` gets what it would without it" {
  above = each("{known}|class C:", "from __future__ import annotations|class C:")
  for form in Form.all {
    for final in [
      "Final[T]",
      "t.Final[T]",
      "\"Final[T]\"",
      "''' a.b.Final[ T ]'''",
      "Final[Final[T]]",
    ] {
      for type_text in ["int", "Row | None", "list['é']", "'Row'", "Later", "Own", "Self", "g()"] {
        file = "{above}| def m(self, Own):|  x: TYPE = 1|>  x"
        wrapped = final.replace("T", type_text)
        expect declared(file.replace("TYPE", wrapped), form)
          == declared(file.replace("TYPE", type_text), form)
      }
    }
  }
}

test "a `Final` that doesn't hold one type leaves the parameter bare, even if a later one does" {
  name = each("Final", "t.Final")
  final = name + each("", "[int, str]", "[int,]", "[()]", "[*T]", "[1:2]")
  expect declared("def f():| x: {each(final, "'{final}'")} = 1| x: int|> x") == "x"
}

test "`Final` comes off a parameter's type too, and what was in quotes never ran" {
  expect declared("def f(x: Final[T]):|> x") == "x: T"
  expect declared("def f(x: 'Final[T]'):|> x") == "x: \"T\""
}

test "only the type inside `Final` has to be on one line, and to mean the same" {
  expect declared("def f():| from typing import Final| x: Final[|int|] = 1|> x") == "x: int"
  expect declared("def f():| x: Final[list[|int]] = 1|> x") == "x"
}

test "`Final` is found inside `Annotated`" {
  expect after(known, each("t.Annotated[t.Final[int], 1]", "'Annotated[Final[int], 1]'"))
    == "x: int"
}

test "a type that only mentions `Final` is copied" {
  type_text = each(
    "Finals[int]",
    "Final.T",
    "Literal['Final']",
    "Annotated[int, Final]",
    "'Final score'",
    "'Finals'",
  )
  expect after("from __future__ import annotations", type_text) == "x: {type_text}"
}

test "a quoted `Final` brings in no character that the file's encoding may lack" {
  expect after("# coding: ascii", `"Final[list['\xe9']]"`) == "x"
  expect after("# coding: ascii", `"Final[list[\"a\"]]"`) == `x: list["a"]`
}

test "a type from a quoted `Final` stays in quotes if it may be too deep for Python" {
  deep = "int" + " | int".repeat(5_000)
  expect after("pass", "'Final[{deep}]'") == "x: \"{deep}\""
}
