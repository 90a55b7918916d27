test "each line has a kind" {
  source = Source.parse("# a\n\nx = ('''\n\n''',\n  # b\n  1)\r\ny = \\\n 2")
  expect source.outline.line_kinds.map(kind => kind.name).join(" ")
    == "comment blank statement string string continuation continuation statement continuation"
  expect source.lines.size == 9 and source.line(7) == "  1)\r\n"
}

// From Python 3.12, tokenize splits an f-string up. With `=`, it prints the spaces in its braces.
test "all of an f-string is a string" {
  expect Source.parse("f'''\{x\n  =}'''\n").kind(2) == :string
}

test "an empty file has no lines" { expect Source.parse("").lines.is_empty() }

test "text that Python or patch would misread is rejected" {
  expect Source.parse("x = 1\ndef f(:\n") fails InvalidSource { line: some(2), .. }
  expect Source.parse(each("break\n", "x = 1\0\n", "x = 1\ry = 2\n")) fails InvalidSource { .. }
}

test "an expression may be as deep as Python allows, and no deeper" {
  expect Source.parse("def f(a):\n return a" + "+a".repeat(2_500)).lines.size == 2
  expect Source.parse("def f(a):\n return a" + "+a".repeat(50_000)) fails InvalidSource { .. }
}

test "brackets may be as deep as Python allows" {
  deepest = "(".repeat(200) + "a" + ")".repeat(200)
  expect Source.parse("def f(a):\n return 1, {deepest}").lines.size == 2
}

test "a statement's indentation has to be on its own line" {
  indent = each("    ", "  ", "")
  expect Source.parse("if a:\n    b\n    \\\n{indent}c\n") fails InvalidSource { .. }
}

test "a coding line mustn't make Python read other text than UTF-8 gives" {
  text = each(
    "# coding: utf-7\nx = 1 #+AAo-y = x\n",
    "# coding: unicode_escape\nf(\\x29\n",
    "# coding: latin-1\nx = 'é'\n",
  )
  expect Source.parse(text) fails InvalidSource { .. }
  expect Source.parse(each("# coding: latin-1\nx = 1\n", "# coding: utf8\nx = 'é'\n")).lines.size
    == 2
}

test "any way to end a file is outlined or rejected, and none panics" {
  pieces = ["", "\n", "\r\n", "\\\n", "\\\r\n", " ", "#", "'''", "'"]
  for opening in ["a", "'''\n", "'\\\n"] {
    for first in pieces {
      for second in pieces {
        for third in pieces {
          text = "def f(a):\n {opening}{first}{second}{third}"
          source = Source.parse(text) catch InvalidSource(_) { continue }
          expect source.outline.functions.size == 1
          expect source.outline.line_kinds.size == source.lines.size
        }
      }
    }
  }
}
