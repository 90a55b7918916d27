import ./graph { Graph }
import ./samples

// Describes how the variable x crosses the range.
fn x_in(body: Str) -> Text {
  (source, span) = samples.parse(samples.function(body))
  function = source.outline.functions[0]
  graph = Graph.of(function)
  found = passage(Region.new(graph, span), function.variables.find("x") else panic("no x"))
  words = found.handed_back_on.map(exit => exit.name).join(" ")
  if found.is_parameter { "in {words}".trim() } else { words }
}

test "a value flows in if the range may read it first" {
  expect x_in("x = 1|>print(x)|print(x)") == "in"
  expect x_in("x = 1|>x = 2|>print(x)") == ""
  expect x_in("x = 1|>if p: x = 2|>print(x)") == "in"
}

test "a changed value is handed back if it's needed" {
  expect x_in(">x = 1|print(x)") == "next"
  expect x_in(">x = 1|x = 2|print(x)") == ""
  expect x_in("x = 0|for i in p:|> x += i") == "in next"
}

test "a value that may go unchanged has to flow in to be handed back" {
  expect x_in("x = 1|>if p: x = 2|print(x)") == "in next"
}

test "a value is handed back only on the exits that need it" {
  expect x_in("while True:|> if p:|>  x = 1|>  break|print(x)") == "breaks"
  expect x_in("x = 0|try:|> x = 1|> if not 0: return|finally: print(x)") == "returns"
  expect x_in(">while True:|> x = 1|> break|print(x)") == "next"
}

test "a variable that might be unset isn't passed" {
  expect x_in("if p: x = 1|>if p: print(x)") fails :unset_on_entry
  expect x_in(">print(x)|x = 1") fails :unset_on_entry
  expect x_in("for i in p:|> if i: print(x)|> x = i") fails :unset_on_entry
  expect x_in(">for x in p: pass|>print(x)") == ""
}

test "a variable that might be unset isn't handed back" {
  expect x_in(">if p: x = 1|if p: print(x)") fails :unset_on_exit
  expect x_in("x = 1|>del x|print(x)") fails :unset_on_exit
}

test "a change can't be handed back through an exception" {
  expect x_in("x = 0|try:|> x = 1|> g()|except E: print(x)") fails :lost_in_exception
  expect x_in("x = 0|with p:|> x = 1|> g()|print(x)") fails :lost_in_exception
  expect x_in("x = 0|try:|> g()|> x = g()|except E: pass|print(x)") == "next"
}

test "a `finally` can't change what a jump has handed back" {
  expect x_in("x = 0|while p:|> try: break|> finally: x = 1|print(x)") fails :changed_in_finally
  expect x_in(">try:|> if p: return|>finally: x = 1|print(x)") == "next"
}

test "a `finally` that starts a jump and cancels it can't change what's been handed back" {
  start = "x = 0|while p:|> try: break|> finally:|>  x = 1|"
  expect x_in(
    start + ">  while 1:|>   try: return|>   finally: break|print(x)"
  ) fails :changed_in_finally
  expect x_in(start + ">  break|print(x)") == "in breaks"
}

test "a `finally` may change a result on the way to a loop that's in the range" {
  inner = "> while g():|>  try: break|>  finally: x = 1|"
  expect x_in("x = 0|while p:|{inner}> break|print(x)") == "in breaks"
}

test "a name can't turn into a global" {
  expect x_in("print(x)|>x = 1") fails :no_longer_local
  expect x_in("(x): int|print(x)|>x = 1") fails :no_longer_local
  expect x_in("print(x)|>y: (x := 1) = 2") fails :no_longer_local
}

test "a closure's variable flows in and out like any other, if neither side changes it later" {
  expect x_in("x = 1|>g = lambda: x|print(x)") == "in"
  expect x_in(">x = 1|def g(): return x") == "next"
  expect x_in("x = 1|>class C:|> x = 2|> def m(self): return x") == "in"
  expect x_in(">def x(): return x()|x()") == "next"
}

test "a closure from before the range mustn't miss a change, or make one" {
  expect x_in("x = 1|g = lambda: x|>x = 2|>g()") fails :shared_with_closure
  expect x_in(
    "x = 1|def g():| def h():|  nonlocal x|  x = 2|>g()|>print(x)"
  ) fails :shared_with_closure
}

test "a closure from the range mustn't miss a later change, or make one" {
  expect x_in("x = 1|>g = (x for _ in p)|x = 2") fails :shared_with_closure
  expect x_in("x = 1|>g = lambda: x|del x") fails :shared_with_closure
  expect x_in("x = 1|>g = ((x := i) for i in p)|print(x)") fails :shared_with_closure
  expect x_in("for x in p:|> g(lambda: x)") fails :shared_with_closure
}

test "comprehensions run at once, as do generators and keys that a built-in uses up" {
  call =
    each("[x for _ in p]", "sum(x for _ in p)", "''.join(x for _ in p)", "max(p, key=lambda i: x)")
  expect x_in("for x in p:|> {call}") == "in"
  expect x_in("sum = p|for x in p:|> sum(x for _ in p)") fails :shared_with_closure
}

test "an inner scope's own names are left alone" {
  inner =
    each("[x for x in p]", "lambda x: x", "lambda: (x := 1) + x", "def g(x): return lambda: x")
  expect x_in("x = 1|>{inner}|print(x)") == ""
  expect x_in("x = 1|>[x for x in x]") == "in"
  expect x_in("x = 1|>lambda x=x: x|x = 2") == "in"
  expect x_in("x = 1|>[x := i for i in p]|print(x)") == "in next"
}

test "a class gives its methods `__class__`, so that isn't looked for outside it" {
  expect x_in("x = 1|>def g():|> class C:|>  def m(self): return super().m(x)") == "in"
}

test "`del` has to go on releasing the value" {
  expect x_in("x = g()|>del x|g()") fails :outlives_del
  expect x_in(">x = g()|>del x|g()") == ""
}

test "a variable that's named `sys` or `super` is like any other" {
  expect x_in("sys = p|x = 0|>x = 1|sys.exit()|print(x)") == "next"

  (source, span) = samples.parse(samples.function("super = p|>super = g()|super()"))
  graph = Graph.of(source.outline.functions[0])
  expect passage(Region.new(graph, span), 1).handed_back_on == [Exit.next]
}

// From Python 3.12, symtable merges a comprehension's names with those of the scope around it.
test "a comprehension has a scope of its own" {
  expect x_in("x = 0|>x = 1|class C:| x = 3| y = [x for _ in p]") == "next"
  expect x_in("x = 0|>x = 1|def g():| [x for x in p]| return lambda: x") == "next"
}

test "a temporary is needed by any code that can run after the range" {
  later = each("g()", "pass", "return", "x = None", "if p: g()")
  expect x_in(">x = TemporaryFile()|{later}") == "next"
  around = each("while True", "for x in p", "with p", "with open(p)")
  expect x_in("{around}:|> x = TemporaryFile()") == "next"
  expect x_in("try:|> x = TemporaryFile()|> return|finally: pass") == "returns"
  expect x_in("while p:|> x = TemporaryFile()|> if not 0: break|g()") == "breaks"
}

test "a temporary isn't needed if nothing of the function runs afterward" {
  expect x_in(">x = TemporaryFile()|>return g(x)|g()") == ""
  expect x_in("if p:|> x = TemporaryFile()|else: g()") == ""
  expect x_in("while p:|> x = TemporaryFile()|> break") == ""
  expect x_in("try: g()|finally:|> x = TemporaryFile()") == ""
  expect x_in(">x = TemporaryFile()|>if p: return|g()") == "next"
}

test "a temporary is passed or refused as any other needed value is" {
  expect x_in("x = None|>if p: x = TemporaryFile()|g()") == "in next"
  expect x_in(">if p: x = TemporaryFile()|g()") fails :unset_on_exit
  expect x_in(">x = TemporaryFile()|>del x|g()") fails :unset_on_exit
  expect x_in(
    "x = 0|>def h():|> nonlocal x|> x = TemporaryFile()|>h()|g()"
  ) fails :shared_with_closure
  after = each("except E: pass", "finally: pass")
  expect x_in("try:|> x = TemporaryFile()|> g()|{after}") fails :lost_in_exception
}

test "after an exception, the function only goes on from a `with` that may swallow it" {
  expect x_in("with p:|> x = TemporaryFile()|> g()| g()") fails :lost_in_exception
  expect x_in("with open(p):|> x = TemporaryFile()|> g()|g()") == "next"
}

test "an open file, a `with`'s temporary or one from above the range isn't kept alive" {
  expect x_in(">x = open(p)|g()") == ""
  expect x_in(">with TemporaryFile() as x: g(x)|g()") == ""
  expect x_in("x = TemporaryFile()|>x = None|g()") == ""
}
