import ./graph { Graph }
import ./samples

fn plan_of(sample: Str) -> Plan {
  (function, span) = samples.select(sample)
  graph = Graph.of(function)
  plan(function, Region.new(graph, span))
}

fn verdict(sample: Str) -> Text {
  _ = plan_of(sample) catch Refusal(refusal) { return refusal.reason() }
  "ok"
}

fn exits(body: Str) -> Text {
  plan_of(samples.function(body)).exits.map(exit => exit.name).join(" ")
}

test "a jump is an exit if its target is outside the range" {
  expect exits(">for i in p:|> if i: break|> continue") == "next"
  expect exits("while p:|> for i in p: break|> else: continue") == "next continues"
  expect exits("while p:|> if p: return 1|> break") == "returns breaks"
  expect exits(">raise E") == ""
}

test "a range that yields is refused, but not one that only defines a generator" {
  line = each(
    "yield",
    "x = yield from p",
    "[i for i in (yield)]",
    "def g(a=(yield)): pass",
    "if 0: yield",
    "x: (yield) = 1",
  )
  expect verdict(samples.function(">{line}")) == "line 2 yields"
  expect verdict(samples.function(">def g(): yield|>h = lambda: (yield)|yield")) == "ok"
}

test "the helper is async only if the range waits" {
  waits = each(
    "await p",
    "async with p: pass",
    "async for i in p: pass",
    "[[j async for j in i] for i in p]",
  )
  expect plan_of(" async def f(p):\n> {waits}\n").is_async
  expect not plan_of(" async def f(p):\n> g = (await i async for i in p)\n  await p\n").is_async
}

test "a range that needs its class is refused" {
  method = " class C:\n  def m(self):\n>  "
  expect verdict(method + each("super().m()", "print(__class__)", "s = super; s()", "super(*a)"))
    == "line 3 uses `super()` or `__class__`"
  expect verdict(" class C:\n  def m(self):\n   s = super\n>  s()").starts_with("line 3 passes")
  expect verdict(method + each("self.__x", "__x = 1", "import __x")).contains("private name")
  expect verdict(method + "super(C, self).__init__()") == "ok"
  expect verdict(" class C:\n  def m(self):\n   def g():\n>   self.__x") == "ok"
}

test "a range in a function that looks up its variables by name is refused" {
  lookup = each(
    "locals()",
    "vars()",
    "eval(p)",
    "exec(p, None)",
    "eval(p, None, None)",
    "*map(eval, p)",
    "builtins.locals()",
    "sys._getframe().f_locals",
  )
  expect verdict(samples.function(">x = 1|print({lookup})")).starts_with("line 3 looks up")
  expect verdict(samples.function(">x = vars(p), eval(p, \{})")) == "ok"

  harmless = each(
    "exec(p, None, p)",
    "map(vars, p)",
    "locals = p; g(locals)",
    "[eval for eval in p]",
    "p.eval()",
    "sys._getframe(1).f_locals",
  )
  expect verdict(samples.function(">x = 1|{harmless}")) == "ok"
}

test "a range whose helper would turn up in the enclosing function's `locals()` is refused" {
  expect verdict(samples.function("def g():|> print(p)|return locals()"))
    .starts_with("line 4 looks up the enclosing")
  expect verdict(samples.function("def g():| def h():|>  print(p)|return locals()")) == "ok"
}

test "a docstring, dead code and an unset variable are each refused with their own reason" {
  expect verdict(samples.function(">'''Does it.'''|pass")) == "line 2 is the function's docstring"
  expect verdict(samples.function("return|>print(p)")) == "it can never run"
  expect verdict(samples.function("if p: x = 1|>print(x)"))
    == "`x` might be unset when the helper is called"
}

test "an async helper can't raise StopIteration to its caller" {
  (above, below) = (" async def f(p):\n  try:\n", "  except (E, StopIteration): pass\n")
  expect verdict("{above}>  await next(p)\n{below}").contains("StopIteration")
  expect verdict("{above}>  next(p)\n{below}") == "ok"

  manager = "with suppress(StopIteration):"
  expect verdict(" async def f(p):\n  {manager}\n>  await next(p)\n").contains("StopIteration")
  expect verdict(" async def f(p):\n> {manager} await next(p)\n") == "ok"
}

test "a range that awaits and plainly raises StopIteration is refused under any handler" {
  (above, below) = (" async def f(p):\n  try:\n", "  except Exception as e: log(e)\n")
  expect verdict("{above}>  await next(p)\n{below}").contains("StopIteration")
  expect verdict("{above}>  await next(p, None)\n{below}") == "ok"
  expect verdict("{above}   next(p)\n>  await p\n{below}") == "ok"
}

// The same for the body of `async def f(p)`.
fn async_verdict(body: Str) -> Text { verdict(" async" + samples.function(body)) }

test "a range that awaits is refused at any depth in an `except` or a `finally`" {
  clause = each("except:", "except E as e:", "except* E:", "except E: pass|except F:", "finally:")
  body = each("> await p", " g()|> async with p: pass", " try:|>  await p| except E: pass")
  expect async_verdict("try: g()|{clause}|{body}")
    == "it awaits in an `except` or `finally` block, which might lose the exception"
}

test "a range is accepted if it awaits outside the handlers, has the whole `try`, or doesn't await" {
  body = each(
    "try:|> await p|except E: await p|finally: await p",
    "try: g()|except E: pass|else:|> await p",
    "try: g()|finally:| pass|>await p",
    ">try: g()|>except E:|> await p|>finally: await p",
    "try: g()|except E:| await p|> raise",
    "try: g()|except E:|> async def h(): await p",
  )
  expect async_verdict(body) == "ok"
  expect verdict(samples.function("try: g()|except E:| async def h():|>  await p")) == "ok"
}

test "a bare `raise` stays with its `except*`" {
  expect verdict(samples.function("try: g()|except* E:|> if p: raise"))
    == "the `raise` on line 4 has to stay with its `except*`"
  expect verdict(samples.function(">try: g()|>except* E:|> if p: raise")) == "ok"
  expect verdict(samples.function("try: g()|except* E:|> raise F")) == "ok"
  expect verdict(samples.function("try: g()|except E:|> raise")) == "ok"
}

test "a range with two faults is refused for the one that's checked first" {
  (body, reason) = each(
    ("return|>yield", "line 3 yields"),
    ("return|try:|> await next(p)|except E: pass", "it can never run"),
    ("try:| try: g()| except* E:|>  await next(p); raise|except F: pass", "an async helper"),
    ("if p: x = 1|try: g()|except* E:|> g(x); raise", "the `raise` on line 5"),
    ("if p: x = 1|try: g()|except E:|> await x", "`x` might be unset"),
  )
  expect async_verdict(body).starts_with(reason)
}
