import ./graph { Graph }
import ./plan
import ./region { Region }
import ./samples

// Gives the helper's kind and receiver, or the objection. The file is written for `samples.file`.
fn verdict(file: Str) -> Text {
  (function, span) = samples.select(samples.file(file), :method)
  graph = Graph.of(function)
  planned = plan.plan(function, Region.new(graph, span), :method) catch Refusal(refusal) {
    return if refusal is :method(objection) { objection.name } else { refusal.reason() }
  }

  binding = planned.binding else panic("the helper isn't a method")
  "{binding.kind.name} {binding.receiver}"
}

// The same for a method of C with this header.
fn with_header(header: Str) -> Text { verdict("class C:| {header}:|>  pass") }

test "the helper's kind follows the method's" {
  expect with_header(each("def m(self)", "@property| def m(self)", "def __call__(self, /)"))
    == "ordinary self"

  for_class = each(
    "@classmethod| def m(c)",
    "@cache| @builtins.classmethod| @g(1)| def m(c)",
    "def __new__(c)",
    "@staticmethod| def __new__(c)",
    "def __init_subclass__(c)",
    "def __class_getitem__(c, item)",
  )
  expect with_header(for_class) == "class_method c"
  expect with_header(each("@staticmethod| def m()", "@staticmethod| @cache| def m(self)"))
    == "static_method C"
}

test "a special method that's marked as static isn't given its class" {
  header = each("def __class_getitem__(item)", "def __init_subclass__()", "@classmethod| def m(a)")
  expect with_header("@staticmethod| {header}") == "static_method C"
}

test "only a function that a class's own body defines is a method" {
  expect verdict("def f(self):|> pass") == "not_a_method"
  expect verdict("class C:| def m(self):|  def f(self):|>   pass") == "not_a_method"
  expect verdict("class C:| global m| def m(self):|>  pass") == "not_a_method"
  expect verdict("class C:| try:|  def __m(self):|>   pass| finally: pass") == "ordinary self"
  expect verdict("def f():| class C:|  def m(self):|>   pass") == "ordinary self"
}

test "a method's first parameter has to be named and positional" {
  header = each("def m()", "def m(*self)", "def m(*, self)", "def m(**self)", "def __new__(*a)")
  expect with_header(header) == "no_first_parameter"
}

test "nothing may assign or delete the first parameter, in the range or out of it" {
  change = each(
    "self = 1",
    "self += 1",
    "del self",
    "for self in x: pass",
    "with x as (_, self): pass",
    "import self",
    "class self: pass",
    "try: pass|  except E as self: pass",
    "match x:|   case [*self]: pass",
    "g((self := i) for i in x)",
    "return; self = 1",
    "def g():|   def h(): nonlocal self; del self",
  )
  decorator = each("", "@classmethod| ")
  expect verdict("class C:| {decorator}def m(self):|>  pass|  {change}") == "first_is_changed"
  expect verdict("class C:| @staticmethod| def m(self):|>  pass|  {change}") == "static_method C"
}

test "changing an attribute, or another scope's `self`, doesn't change the first parameter" {
  other = each(
    "self.x = self[0] = 1",
    "self: C",
    "[self for self in x]",
    "lambda: (self := 1)",
    "def g(self): self = 1",
    "def g(): nonlocal self; self.x = 1",
  )
  expect verdict("class C:| def m(self):|>  pass|  {other}") == "ordinary self"
}

test "a decorated method may be given its class, unless it calls it `self`" {
  expect with_header(each("@classproperty| def m(cls)", "@a.b(1)| def m(this)")) == "may_get_class"
  expect with_header("def m(this)") == "ordinary this"
}

test "the class's body mustn't call the method" {
  header = each("def m(self)", "@staticmethod| def m()")
  use = each(
    "x = m(1)",
    "x = [i for i in m.__func__()]",
    "@m| def n(self): pass",
    "@m(1)| class D: pass",
    "def n(self, a=m()): pass",
    "if x: y = lambda a=m(): a",
  )
  expect verdict("class C:| {header}:|>  pass| {use}") == "called_by_class"
  expect verdict("class C:| for i in x:|  if i: m()|  def m(self):|>   pass") == "called_by_class"
}

test "the class's body may name the method, or call something else of that name" {
  use = each(
    "@m.setter| def m(self, a): pass",
    "x = property(m)",
    "n = m",
    "@wraps(m)| def n(self): pass",
    "@retry(on_error=m)| def n(self): pass",
    "x = y.m()",
    "def n(self): m()",
    "x = lambda: m()",
    "class D: x = m()",
  )
  expect verdict("class C:| def m(self):|>  pass| {use}") == "ordinary self"
  expect verdict("class C:| x = m()| @m| def m(self):|>  pass") == "ordinary self"
}

test "a static helper needs a name that surely means its class" {
  static = "class C:| @staticmethod| def m():|>  pass"
  expect verdict("@g|{static}") == "decorated_class"
  expect verdict("class B:| if x:|  class C:|   @staticmethod|   def m():|>    pass")
    == "inner_class"
  expect verdict("class B:| def f(self):|  class C:|   @staticmethod|   def m():|>    pass")
    == "static_method C"

  binding = each(
    "C = g(C)",
    "del C",
    "class C: pass",
    "import C.x",
    "from x import y as C",
    "def g(C): pass",
    "  global C",
    "[C for C in x]",
    "try: pass|except E as C: pass",
    "match x:| case \{**C}: pass",
  )
  expect verdict("{static}|{binding}") == "name_is_rebound"
  expect verdict("{static}|{each("x.C = g(C, C=1)", "from C import x", "import x.C")}")
    == "static_method C"
}

test "a helper that isn't static doesn't need its class's name" {
  expect verdict("class B:| @g| class C:|  @classmethod|  def m(c):|>   pass|C = 1")
    == "class_method c"
}

test "the class's body mustn't call the method by another name, or have a built-in call it" {
  use = each(
    "n = m| o = [n]| x = o[0](1)",
    "for n in a, m: n(1)",
    "x = partial(m, 1)()",
    "x = list(map(m, a))",
    "x = sorted(a, key=m)",
  )
  expect verdict("class C:| def m(self):|>  pass| {use}") == "called_by_class"
}

test "a method that the class's body wraps is as good as decorated" {
  wrap = each("m = staticmethod(m)", "n = m| x = classmethod(n)", "__class_getitem__ = m")
  expect verdict("class C:| def m(self):|>  pass| {wrap}") == "kind_is_changed"
  expect verdict("class C:| def m(a):|>  pass| x = classproperty(m)") == "may_get_class"
  expect verdict("class C:| def m(a):|>  pass| x = property(m)") == "ordinary a"
  expect verdict("class C:| def m(self):|>  pass| x = cache(m)") == "ordinary self"
}

test "the helper mustn't turn up in the class's `locals()`" {
  expect verdict("class C:| def m(self):|>  pass| names = [*locals()]") == "would_be_listed"

  harmless = each("def n(self): locals()", "locals()[a] = b", "vars().update(a)", "exec(a)")
  expect verdict("class C:| def m(self):|>  pass| {harmless}") == "ordinary self"
}

test "a private class can't name itself, and one in a loop may name a later copy" {
  expect verdict("class __C:| @staticmethod| def m():|>  pass") == "private_class"

  looped = "for i in x:| class C:|  @staticmethod|  def m():|>   "
  expect verdict(looped + "g(__class__)") == "name_is_rebound"
  expect verdict(looped + "g(i)") == "static_method C"
}

test "the helper's decorator has to be the built-in" {
  hiding = each(" classmethod = g", "from x import classmethod")
  expect verdict("class C:| def __new__(c):|>  pass|{hiding}") == "hidden_decorator"
  expect verdict("class C:| def m(self):|>  pass|{hiding}") == "ordinary self"
  expect verdict("from x import *|class C:| def __new__(c):|>  pass") == "class_method c"
}

test "in a static method, `super()` has to find the same first parameter" {
  static = "class C:| @staticmethod| def m"
  expect verdict(static + each("(a, b):|>  a = b|>  super()", "(*, a):|  pass|>  super()"))
    == "`super()` on line 5 would find another first parameter in the helper"
  expect verdict(static + each("(a, b):|>  b(super())", "():|>  def n(self): super()"))
    == "static_method C"
}

test "no `__getattribute__` may stand between the call and the helper" {
  (hook, method) = (" def __getattribute__(self, name): pass", " def m(self):|>  pass")
  file = each(
    "class C:|{hook}|{method}",
    "class B:|{hook}|class C(B[T]):|{method}",
    "class B:|{hook}|class C:|{method}|class D(C): pass|class E(D, B): pass",
  )
  expect verdict(file) == "intercepted"
  expect verdict(file.replace("def m", "@classmethod| def m")) == "class_method self"
  expect verdict("class A: pass|class B(A):|{hook}|class C(A):|{method}") == "ordinary self"

  with_metaclass = "class M(type):|{hook}|class C(metaclass=M):|"
  expect verdict("{with_metaclass} @classmethod|{method}") == "intercepted"
  expect verdict("{with_metaclass}{method}") == "ordinary self"
}

test "a static method mustn't run while its class is being made" {
  start = each(
    "class B:| def __init_subclass__(c): c.USE()|class C(B):",
    "class M(type):| def __init__(c, *a): super().__init__(*a); c.USE()|class C(metaclass=M):",
    "class C(Enum):| def __new__(c): c.USE()",
  )
  file = start + "| def n(self): self.m()| @staticmethod| def m():|>  pass"
  expect verdict(file.replace("USE", each("m", "n"))) == "runs_too_early"
  expect verdict(file) == "static_method C"
}

test "a static method may run when an object or a subclass is made" {
  later = each("__init__", "__init_subclass__")
  metaclass = "class M(type):| def __init__(c, *a): super().__init__(*a)"
  expect verdict(
    "{metaclass}|class C(metaclass=M):| def {later}(a): a.m()| @staticmethod| def m():|>  pass"
  ) == "static_method C"
}

test "a method's own faults have their place among the range's" {
  expect verdict("def f(self):|> yield") == "not_a_method"

  handler = "class C:| @staticmethod| async def m(*, a):|  if a: x = 1|  try: g()|  except E:|>   "
  expect verdict(handler + "await super().m(x)").starts_with("`x` might be unset")
  expect verdict(handler + "await super().m()").starts_with("`super()` on line 7")
}
