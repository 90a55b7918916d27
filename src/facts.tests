import ./python { Function }
import ./source { Source }

// The body starts on line 2.
fn function_of(body: Str) -> Function {
  text = "async def f(p):\n" + body.lines().map(line => " {line}\n").join("")
  Source.parse(text).outline.functions[0]
}

fn variables_where(function: Function, is_wanted: fn(Variable) -> Bool) -> Text {
  var names = List<Text>()
  for variable, name in function.variables {
    if is_wanted(variable) { names.push(name) }
  }

  names.sorted().join(" ")
}

// Lists the variables that are marked at the start of the statement that ends in `# here`.
fn marked_here(body: Str, marks: fn(Graph, Variable) -> List<Bool>) -> Text {
  line = (body.lines().find_where(text => text.contains("# here")) else panic("no marker")) + 2
  function = function_of(body)
  graph = Graph.of(function)
  entries = graph.edges.filter(edge => {
    graph.nodes[edge.to].line == line and graph.nodes[edge.from].line != line
  })

  variables_where(function, variable => {
    marked = marks(graph, variable)
    entries.any(edge => marked[edge.to])
  })
}

fn needed_here(body: Str) -> Text {
  marked_here(body, (graph, variable) => needed(graph, variable))
}

fn unset_here(body: Str) -> Text {
  marked_here(body, (graph, variable) => maybe_unset(graph, variable))
}

test "a value is needed until it's overwritten" {
  expect needed_here("a = b = 1\npass # here\na = 2\nprint(a, b)") == "b"
  expect needed_here("a = b = c = 1\npass # here\na += 1\ndel b\nc.x = 1") == "a b c"
  expect needed_here("a = 1\npass # here\nif p: a = 2\nprint(a)") == "a p"
  expect needed_here("a = 1\npass # here\nreturn\nprint(a)") == ""
}

test "a value is needed by the loop's next turn" {
  expect needed_here("for i in p:\n print(a, i)\n a = 1\n pass # here") == "a"
  expect needed_here("while p:\n print(a)\n a = 1\n break # here\nelse: print(a)") == ""
}

test "operands are read in Python's order" {
  expect needed_here("pass # here\nx = \{1: (a := 1), a: b, (b := 2): 0}") == "b"
  expect needed_here("pass # here\nx[a] = (a := 1)\nb = x = 1") == "x"
}

test "branches and loops may leave a variable unset" {
  expect unset_here("if p: a = b = 1\nelif q: a = 2\nelse: raise E\npass # here") == "b"
  expect unset_here("for i in p: a = 1\nelse: b = 1\npass # here") == "a i"
  expect unset_here("while True:\n a = 1\n if p: break\n b = 1\npass # here") == "b"
  expect unset_here("import a.x, y as b\nc: int\ndel p\npass # here") == "c p"
}

test "a condition may skip an assignment" {
  expect unset_here("if (a := p) and (b := p):\n pass # here") == ""
  expect unset_here("if (a := p) or (b := p):\n pass # here") == "b"
  expect unset_here("if not p or not (a := p): return\npass # here") == ""
  expect unset_here("1 < (a := p) < (b := p)\n(c := 1) if p else 0\npass # here") == "b c"
  expect unset_here("assert (a := p)\npass # here") == "a"
}

test "a handler may see what the `try` didn't get to set" {
  expect unset_here("try: a = 1; b = g()\nexcept E as e:\n pass # here") == "b"
  expect unset_here("try: a = g()\nexcept E as e: a = 1\nelse: b = 1\npass # here") == "b e"
  expect unset_here("try: a = g()\nexcept E: sys.exit(1)\npass # here") == ""
  expect unset_here("import sys\ntry: a = g()\nexcept E: sys.exit(1)\npass # here") == ""
  expect needed_here("a = 1\ntry:\n pass # here\n a = g()\nexcept E: print(a)") == "a"
}

test "Ctrl-C may end a loop as it goes round, but not before its first turn" {
  expect unset_here("try:\n while True: a = 1\nfinally:\n pass # here") == ""
  turn = each("pass", "continue")
  expect needed_here("try:\n while True:\n  a = 1\n  {turn} # here\nfinally: g(a)") == "a"
}

test "`finally` runs on every way out, and doesn't mix them up" {
  expect unset_here("try: a = g()\nfinally: b = 1\npass # here") == ""
  expect unset_here("try: a = g()\nfinally:\n pass # here") == "a"
  jump = each("return", "break", "continue", "raise")
  expect needed_here("a = 1\nwhile g():\n try:\n  {jump} # here\n finally: print(a)") == "a"
}

test "one `except*` clause may follow another that raised" {
  expect needed_here("try: g()\nexcept* A:\n a = 1\n raise # here\nexcept* B: print(a)") == "a"
}

test "a `with` may swallow an exception, unless it's the built-in `open`" {
  expect unset_here("with p as a: b = g()\npass # here") == "b"
  expect unset_here("with open(p) as a: b = g()\npass # here") == ""
  expect unset_here("open = p\nwith open(p) as a: b = g()\npass # here") == "b"
}

test "a pattern binds its names when it matches, even if its guard is false" {
  expect unset_here("match p:\n case [a, *b]: pass\n case \{**a}: pass\n case a: pass\npass # here")
    == "b"
  expect unset_here("match p:\n case a if a: b = 1\npass # here") == "b"
  expect needed_here("a = b = 1\npass # here\nmatch p:\n case a.X | b(): pass") == "a b p"
}

test "twelve `finally` clauses, each inside the last, don't exhaust memory" {
  var body = "while p:\n"
  for depth in 1..=12 {
    body.add("{" ".repeat(depth)}try: g()\n{" ".repeat(depth)}finally:\n")
  }

  expect needed_here("{body}{" ".repeat(13)}pass # here") == "p"
}

// Lists the variables that the body gives a temporary file or folder.
fn holders(body: Str) -> Text {
  function = function_of(body)
  graph = Graph.of(function)
  variables_where(function, variable => {
    graph.nodes.any(node => node.access_to(variable) == :hold_temporary)
  })
}

test "a temporary comes from a call of one of three names, bare or after a dot" {
  maker = each("TemporaryDirectory", "NamedTemporaryFile", "TemporaryFile")
  expect holders("a = {maker}()\nb = g([p.q.{maker}(1).name])\nc = a") == "a b"
  expect holders("a = {maker}\nb = {maker}.g()\nc = My{maker}()\nd = lambda: {maker}()") == ""
}

test "each variable that's assigned from a call that makes a temporary holds it" {
  expect holders("a = [b, *c] = TemporaryFile()\nd: T = TemporaryFile()") == "a b c d"
  expect holders("p += [TemporaryFile()]\ng(a := TemporaryFile(), b := 1)") == "a p"
  expect holders("for a in [TemporaryFile()]: b = 1") == "a"
  expect holders("match TemporaryFile():\n case [a, *b]: c = 1") == "a b"
  expect holders("a = b = 1\ndef g():\n nonlocal a, b\n a = TemporaryFile()\n b = 2") == "a"
}

test "a temporary isn't held by a `with`'s variable, an object or an inner scope's variable" {
  expect holders("with TemporaryFile() as a, (b := TemporaryFile()) as c: pass") == "b"
  expect holders("p.a = p[(b := 1)] = TemporaryFile()") == ""
  expect holders("def g(): p = TemporaryFile()\ng(lambda: (p := TemporaryFile()))") == ""
}
