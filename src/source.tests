test "each line has a kind" {
  source = Source.parse("# a\n\nx = ('''\n\n''',\n  # b\n  1)\r\ny = \\\n 2")
  expect source.outline.line_kinds.map(kind => kind.name).join(" ")
    == "comment blank statement string string continuation continuation statement continuation"
  expect source.lines.size == 9 and source.line(7) == "  1)\r\n"
}

// From Python 3.12, tokenize splits an f-string up. With `=`, it prints the spaces in its braces.
test "all of an f-string is a string" {
  expect Source.parse("f'''\{x\n  =}'''\n").kind(2) == :string
}

test "an empty file has no lines" { expect Source.parse("").lines.is_empty() }

test "text that Python or patch would misread is rejected" {
  expect Source.parse("x = 1\ndef f(:\n") fails InvalidSource { line: some(2), .. }
  expect Source.parse(each("break\n", "x = 1\0\n", "x = 1\ry = 2\n")) fails InvalidSource { .. }
}

test "an expression may be as deep as Python allows, and no deeper" {
  expect Source.parse("def f(a):\n return a" + "+a".repeat(2_500)).lines.size == 2
  expect Source.parse("def f(a):\n return a" + "+a".repeat(50_000)) fails InvalidSource { .. }
}

test "brackets may be as deep as Python allows" {
  deepest = "(".repeat(200) + "a" + ")".repeat(200)
  expect Source.parse("def f(a):\n return 1, {deepest}").lines.size == 2
}

test "a statement's indentation has to be on its own line" {
  indent = each("    ", "  ", "")
  expect Source.parse("if a:\n    b\n    \\\n{indent}c\n") fails InvalidSource { .. }
}

test "a coding line mustn't make Python read other text than UTF-8 gives" {
  text = each(
    "# coding: utf-7\nx = 1 #+AAo-y = x\n",
    "# coding: unicode_escape\nf(\\x29\n",
    "# coding: latin-1\nx = 'é'\n",
  )
  expect Source.parse(text) fails InvalidSource { .. }
  expect Source.parse(each("# coding: latin-1\nx = 1\n", "# coding: utf8\nx = 'é'\n")).lines.size
    == 2
}

// Says whether the name is in use for a helper of C's method, in a file that has this code too.
fn is_used(name: Str, code: Str, form: Form = :method) -> Bool {
  source = Source.parse("class __C:\n def m(self):\n  pass\n{code}\n", form)
  source.is_in_use(source.outline.functions[0], name)
}

test "a method's name is in use as an attribute, in a class's body or as a string" {
  use = each(
    "a.NAME",
    "def f(a): del a.b.NAME",
    "f'\{a.NAME}'",
    " NAME: int",
    "class D:\n if a:\n  def NAME(self): pass",
    "def f():\n class D: import NAME",
    "class D:\n for a, NAME in b: pass",
    "getattr(a, 'NAME')",
    "f'NAME'",
    "match a:\n case D(NAME=1): pass",
  )
  (name, written) = each(("part", "part"), ("__part", "__part"), ("__part", "_C__part"))
  expect is_used(name, use.replace("NAME", written))
}

test "a function's name may be that of an attribute, a class's member or a string" {
  expect not is_used("part", each("a.part", "class D: part = 1", "'part'"), :function)
}

test "a method's name isn't in use as part of a string, or as another function's variable" {
  code = each(
    "'a part'",
    "f'part\{a}'",
    "f(part=1)  # a.part",
    " def n(self, part): pass",
    "class D: a = [part for part in b]",
    "a._D__part",
  )
  expect not is_used(each("part", "__part"), code)
}

test "a name is in use however it comes to be mangled" {
  expect is_used("_C__part", each("  self.__part", " __part = 1", " __slots__ = ['__part']"))
  expect is_used("__part", each("  __part = 1", "  __part()", "_C__part = 1"))
}

expect mangle("_", "__x") == "__x"

test "any way to end a file is outlined or rejected, and none panics" {
  pieces = ["", "\n", "\r\n", "\\\n", "\\\r\n", " ", "#", "'''", "'"]
  for opening in ["a", "'''\n", "'\\\n"] {
    for first in pieces {
      for second in pieces {
        for third in pieces {
          text = "def f(a):\n {opening}{first}{second}{third}"
          source = Source.parse(text) catch InvalidSource(_) { continue }
          expect source.outline.functions.size == 1
          expect source.outline.line_kinds.size == source.lines.size
        }
      }
    }
  }
}
