#!/usr/bin/env python3
"""Tries the corners of Python that behavior.py's random programs would seldom or never reach.

Each family lists every combination of some choices, as samples for runner.py.
"""
from itertools import product

from runner import Case, Family, run


def hidden_names():
    """Each name that the command knows the meaning of, given another meaning in each way."""
    uses = {
        "sys": " x = 0\n> x = 1\n sys.exit()\n return x",
        "super": " x = 0\n> x = super()\n return x is mine",
        "open": " x = 0\n with open():\n>  x = 1\n>  1 / 0\n  x = 2\n return x",
        "sum": " x = 0\n sum(x for _ in [1])\n> x = 1\n return list(mine.kept[0])",
        "max": " x = 0\n max([], key=lambda: x)\n> x = 1\n return mine.kept[1]()",
    }
    mine = (
        "class Mine:\n def __call__(self, *a, **k): self.kept = [*a, *k.values()]; return self\n"
        " exit = __enter__ = __exit__ = __call__\n"
        "import os\nmine = os.mine = Mine()\n"
    )
    bindings = [
        "def f({0}=mine):\n{1}",
        "def f():\n {0} = mine\n{1}",
        "def f():\n for {0} in [mine]: pass\n {0} = {0}\n{1}",
        "def f():\n from os import mine as {0}\n{1}",
        "from os import mine as {0}\ndef f():\n{1}",
        "def f():\n{1}\n{0} = mine",
        "def g():\n global {0}\n {0} = mine\ng()\ndef f():\n{1}",
    ]
    for (name, use), binding in product(uses.items(), bindings):
        yield mine + binding.format(name, use)
    for name in uses:
        yield f"def f():\n {name} = int\n> {name} = list\n return {name}()"


def frame_lookups():
    """Each way to read a variable through the frame, on either side of the range's edge."""
    calls = [("locals", ""), ("vars", ""), ("dir", ""), ("vars", "*[]"), ("dir", "*[]"), ("dir", "int")]
    namespaces = ["", ", None", ", None, None", ", *[]", ", None, *[None]", ", {'x': 5}", ", None, {'x': 5}"]
    calls += [(name, "'x'" + namespace) for name in ("eval", "exec") for namespace in namespaces]
    lookups = [f"{prefix}{name}({arguments})" for name, arguments in calls for prefix in ("", "builtins.")]
    lookups += ["[*map(eval, 'x')]", "[*map(exec, 'x')]", "[locals][0]()", "functools.partial(eval, 'x')()"]
    lookups += [f"{frame}.f_locals" for frame in ("sys._getframe()", "sys._getframe(0)", "inspect.currentframe()")]
    bodies = ["> x = 1\n return {}", " x = 1\n> return {}"]
    for lookup, body, star in product(lookups, bodies, ["", "from math import *"]):
        yield f"import builtins, functools, inspect, sys\n{star}\ndef f():\n{body.format(lookup)}"


def class_lookups():
    """Each way to call `super`, which may find the class and the first parameter through the frame."""
    bodies = [">  return {}.who()", ">  self = C(2)\n  return {}.who()"]
    calls = ["super()", "super(*[])", "[super][0]()", "super(C, self)", "super(C, *[self])", "super(__class__, self)"]
    methods = [body.format(call) for body, call in product(bodies, calls)]
    methods += ["  parent = super\n" + body.format("parent()") for body in bodies]
    for method in methods:
        yield f"class B(int):\n def who(self): return self\nclass C(B):\n def m(self):\n{method}\nf = C(1).m"


def stopped_iterators():
    """Each way for a coroutine's range to run out of items, under each thing that might see that."""
    sources = ["next(empty)", "next(*[empty])", "builtins.next(empty)", "empty.__next__()", "raise StopIteration",
               "raise StopIteration(1)", "[next(empty) for _ in [1]]", "next(empty, None)", "raise KeyError"]
    handlers = ["StopIteration", "DONE", "Exception", "BaseException", "RuntimeError"]
    catchers = [f" try:\n{{}}\n except {handler} as error: return error" for handler in handlers]
    catchers += [" with contextlib.suppress(*DONE):\n{}", " try:\n{}\n finally: pass", " if empty:\n{}"]
    start = (
        "import builtins, contextlib\nDONE, empty = (StopIteration,), iter([])\nasync def pause(): pass\n"
        "def f(): g().send(None)\nasync def g():\n"
    )
    for source, catcher, first in product(sources, catchers, ["await pause()", "pass"]):
        yield start + catcher.format(f">  {first}\n>  {source}")


def handled_exceptions():
    """Each way to wait for something that fails, in each part of a `try`, and then look at what's being handled."""
    start = (
        "import contextlib, sys, types\nseen = []\n@types.coroutine\ndef fail(): yield\n"
        "async def catch():\n try: await fail()\n except OSError: pass\n"
        "async def stream():\n await catch()\n yield\n"
        "class Manager:\n async def __aenter__(self): await catch()\n async def __aexit__(self, *_): pass\n"
        "def f():\n job = g()\n job.send(None)\n try: job.throw(OSError)\n"
        " except BaseException as error: return seen, error, error.__context__\nasync def g():\n"
    )
    places = [" try: 1 / 0\n except ArithmeticError:\n{}", " try: 1 / 0\n except:\n{}", " try: 1 / 0\n finally:\n{}",
              " try: 1 / 0\n except* ArithmeticError:\n{}", " try: 1 / 0\n except KeyError: pass\n except:\n{}",
              " try: 1 / 0\n except:\n  for _ in [1]:\n{}", " try: 1 / 0\n except:\n  try:\n{}\n  except KeyError: pass",
              " try: 1 / 0\n finally:\n  try: pass\n  except: pass\n  else:\n{}", " try:\n{}\n except KeyError: pass",
              " try: 1 / 0\n except:\n  async def h():\n{}\n  await h()", "> try: 1 / 0\n> except:\n{}"]
    waits = ["await catch()", "with contextlib.suppress(OSError): await fail()", "async with Manager(): pass",
             "async for _ in stream(): pass", "[_ async for _ in stream()]"]
    looks = ["raise", "raise KeyError", "seen.append(sys.exc_info()[1])"]
    for place, wait, look in product(places, waits, looks):
        yield start + place.format(f">   {wait}\n>   {look}")


def interrupts():
    """Each way to wait for Ctrl-C with no call, under each thing that goes on after it, with each part as the range."""
    start = (
        "import contextlib, signal\nseen = []\ndef f():\n signal.signal(signal.SIGVTALRM, signal.default_int_handler)\n"
        " signal.setitimer(signal.ITIMER_VIRTUAL, 0.02)\n try: g()\n except KeyboardInterrupt: pass\n return seen\n"
        "def g(x=0):\n"
    )
    loops = ["while True: pass", "while 1: ...", "while not 0: y = []", "while True: x = 2", "while True:\n if 0: break",
             "while True:\n while True: break", "while True:\n try: pass\n except: pass",
             "while True:\n try: continue\n finally: y = 1", "for _ in [1]:\n while True: pass"]
    # Python 3.11 may blame the instruction above a loop, so that has to be inside the `try` too.
    catchers = ["A x = 1\nB try:\nB  y = 0\n{}\nB except KeyboardInterrupt:\nD  seen.append(x)",
                "A x = 1\nB try:\nB  y = 0\n{}\nB finally:\nD  seen.append(x)",
                "B with contextlib.suppress(KeyboardInterrupt):\nA  x = 1\n{}\nD seen.append(x)"]
    for loop, catcher, chosen in product(loops, catchers, ["A", "C", "D", "BCD"]):
        lines = catcher.format("\n".join(f"C  {line}" for line in loop.split("\n"))).split("\n")
        yield start + "\n".join(">" * (line[0] in chosen) + line[1:] for line in lines)


def bindings():
    """Each statement that may make x local, inside the range or out of it, where there's a global x too."""
    forms = ["pass", "x = 1", "x += 1", "del x", "x: int", "(x): int", "(x): int = 1", "x.y: int", "y: (x := 1)",
             "y: (x := 1) = 2", "f.y: (x := 1) = 2", "y: lambda: (x := 1)", "import os as x", "class x: pass",
             "def x(): pass", "def g(a: (x := 1)): pass", "for x in []: pass", "[x := 1 for _ in []]",
             "((x := 1) for _ in [])", "[x for x in []]", "lambda: (x := 1)", "lambda a=(x := 1): a"]
    for form, body in product(forms, ["> {}", " {}\n> x = 1"]):
        yield f"x = 5\ndef f():\n try: return x\n except NameError: pass\n{body.format(form)}"


def returned_tuples():
    """Each way to bracket a tuple and its items, up to Python's limit of 200 levels."""
    def bracket(text, levels):
        return "(" * levels + text + ")" * levels

    items = ["1", "(1)", "()", "(1, 2)", "*[1]", "'(,'", "( # ),\n> 1 # (,\n>)", "(x := 1)"]
    for item, form, levels in product(items, ["{0},", "{0}, {0}"], [0, 1, 2]):
        yield f"def f():\n> if f: return {bracket(form.format(item), levels)}\n f()"
    for form, levels in product(["{}", "{}, 1", "1, {}"], [199, 200]):
        yield f"def f():\n> if f: return {form.format(bracket('1', levels))}\n f()"


def comprehension_scopes():
    """Each kind of comprehension, where its x isn't the x of the scope around it."""
    kinds = ["[x for VAR in [7]]", "{x for VAR in [7]}", "{(x): ( # )\n x # é\n) for VAR in [7]}", "[*(x for VAR in [7])]",
             "[[x for VAR in [7]]for i in 'é']", "f'é{[x for VAR in [7]]}'"]
    bodies = [
        ("_", " x = 0\n> x = 1\n class C:\n  x = 3\n  y = {}\n return C.y"),
        ("x", " x = 0\n> x = 1\n def g():\n  {}\n  return x\n return g()"),
        ("x", " {}\n> return x"),
    ]
    for kind, (variable, body) in product(kinds, bodies):
        yield "x = 5\ndef f():\n" + body.format(kind.replace("VAR", variable))


def long_strings():
    """Each place for a line break in a string, in a range whose indentation changes."""
    for prefix, text in product(["", "b", "f", "rf"], ["a|b", "a\\|b", "{{|}}", "{1}|{2}", "{|1=}", "{1|=}", "{1=|}"]):
        yield f"def f():\n if f:\n>  return {prefix}'''{text}'''".replace("|", "\n>   ")


def temporaries():
    """Each way to give x a temporary file or folder, and each way for the function to go on and need it."""
    start = (
        "import contextlib, tempfile, weakref\nfrom tempfile import NamedTemporaryFile, TemporaryDirectory, TemporaryFile\n"
        "made, seen = [], []\ndef note(new): made.append(weakref.ref(new)); return new\n"
        "def look(*_): seen.append([each() is not None for each in made[-1:]]); return len(seen) < 3\n"
        "class Looker: __enter__ = __exit__ = look\ndef f(): g(); return seen\ndef g(x=None, y=None):\n"
    )
    makers = [f"note({module}{name}())" for module in ("", "tempfile.")
              for name in ("TemporaryDirectory", "NamedTemporaryFile", "TemporaryFile")]
    forms = ["x = {}", "y = x = {}", "x: object = {}", "y, [x] = 1, [{}]", "y, *x = 1, {}", "x = []; x += [{}]",
             "(x := {})", "[x := {} for _ in [1]]", "[*iter((x := {}) for _ in [1])]", "x = [{} for _ in [1]]",
             "x = dict(a={})", "x = (lambda: {})()", "x = lambda a={}: a", "for x in [{}]: pass", "if f: x = {}",
             "match {}:\n case x: pass", "def h():\n nonlocal x\n x = {}\nh()", "x = {}\nif not f: return 1"]
    places = [" if f:\n{}\n look()", " if f:\n{}\n x = look()", " if f:\n{}\n return look()", " while look():\n{}",
              " for _ in iter(look, False):\n{}", " for x in iter(look, False):\n{}", " with Looker():\n{}",
              " with open(tempfile.__file__):\n{}\n look()", " try:\n{}\n finally: look()",
              " try:\n{}\n except KeyError: pass\n look()", " with contextlib.suppress(KeyError):\n{}\n look()",
              " with Looker(), contextlib.suppress(KeyError):\n{}", " while look():\n{}\n look()"]
    endings = ["", "\nreturn", "\nraise KeyError"]
    cases = [(f"x = {maker}", places[0]) for maker in makers]
    cases += [(form.format(makers[0]), place) for form, place in product(forms, places[:2])]
    cases += [(f"x = {makers[0]}{end}", place) for end, place in product(endings, places)]
    cases += [(f"x = {makers[0]}\n{jump}", places[-1]) for jump in ("break", "continue")]
    for code, place in cases:
        yield start + place.format("\n".join(f">  {line}" for line in code.split("\n")))


FAMILIES = [hidden_names, frame_lookups, class_lookups, stopped_iterators, handled_exceptions, interrupts,
            bindings, returned_tuples, comprehension_scopes, long_strings, temporaries]

if __name__ == "__main__":
    run(Family(samples.__name__, map(Case, samples())) for samples in FAMILIES)
