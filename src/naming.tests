// Says whether the name is in use for a helper of C's method, in a file that has this code too.
fn is_used(name: Str, code: Str, form: Form = :method) -> Bool {
  source = Source.parse("class __C:\n def m(self):\n  pass\n{code}\n", form)
  clashes_as_helper(source, source.outline.functions[0], name)
}

test "a method's name is in use as an attribute, in a class's body or as a string" {
  use = each(
    "a.NAME",
    "def f(a): del a.b.NAME",
    "f'\{a.NAME}'",
    " NAME: int",
    "class D:\n if a:\n  def NAME(self): pass",
    "def f():\n class D: import NAME",
    "class D:\n for a, NAME in b: pass",
    "getattr(a, 'NAME')",
    "f'NAME'",
    "match a:\n case D(NAME=1): pass",
  )
  (name, written) = each(("part", "part"), ("__part", "__part"), ("__part", "_C__part"))
  expect is_used(name, use.replace("NAME", written))
}

test "a function's name may be that of an attribute, a class's member or a string" {
  expect not is_used("part", each("a.part", "class D: part = 1", "'part'"), :function)
}

test "a method's name isn't in use as part of a string, or as another function's variable" {
  code = each(
    "'a part'",
    "f'part\{a}'",
    "f(part=1)  # a.part",
    " def n(self, part): pass",
    "class D: a = [part for part in b]",
    "a._D__part",
  )
  expect not is_used(each("part", "__part"), code)
}

test "a name is in use however it comes to be mangled" {
  expect is_used("_C__part", each("  self.__part", " __part = 1", " __slots__ = ['__part']"))
  expect is_used("__part", each("  __part = 1", "  __part()", "_C__part = 1"))
}

expect mangle("_", "__x") == "__x"
