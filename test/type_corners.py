#!/usr/bin/env python3
"""Tries the corners of a helper's types, as corners.py does for its behavior. No range here may be refused."""
from itertools import product

from runner import Case, Family, run

# Each gives x the type TYPE. The range calls spy(x).
FUNCTIONS = ["def f():\n x: TYPE = 1\n> return spy(x)",
             "def g():\n def h():\n  x: TYPE = 1\n>  return spy(x)\n return h\nf = g()"]
METHODS = ["class C:\n def m(self):\n  x: TYPE = 1\n>  return spy(x)\nf = C().m",
           "class C:\n def m(self, x: TYPE = 1):\n>  return spy(x)\nf = C().m",
           "class C:\n if not spy:\n  def m(self, x: TYPE):\n>   return spy(x)\nf = lambda: seen"]
START = "seen = []\ndef spy(x): seen.append(x); return seen\n"


def unset_names(places):
    """Each way for T to be set, or not, where the helper is defined."""
    around = ["{}", "T = int\n{}", "{}\nT = int", "T: type\n{}", "if not spy: T = int\n{}", "T = int\ndel T\n{}",
              "try: from os import T\nexcept ImportError: pass\n{}", "for T in []: pass\n{}",
              "T = int\ntry: 1 / 0\nexcept Exception as T: pass\n{}", "def init():\n global T\n T = int\n{}",
              "import contextlib\nwith contextlib.suppress(Exception): from os import T\n{}",
              "if spy: pass\nelif spy: T = int\nelse: T = str\n{}", "from __future__ import annotations\n{}"]
    for place, form in product(places, around):
        head, _, rest = form.partition("{}")
        parts = [head, START] if "__future__" in head else [START, head]
        yield "".join(parts) + place.replace("TYPE", "T") + rest


def operators(places):
    """Each kind of expression, some of which raise or have an effect if they're run."""
    start = START + "import collections, os, threading, typing as t\nfrom os import environ\nclass K: pass\nP = (K, K)\n"
    types = ["C", "K | None", "'K' | None", "None | None", "K[int]", "K.missing", "os.missing", "t.missing", "t.Dict[K]",
             "t.Optional[P]", "t.List['a b']", "t.Optional[K]", "threading.Lock | None", "environ['?']", "spy(2)",
             "t.Annotated[int, spy(2)]", "[spy(2) for _ in P]", "f'{spy(2)}'", "(y := 1)", "1 / 0", "-K", "__doc__[0]",
             "T[\"a'\\\\\", 'é']"]
    for place, text in product(places, types):
        yield start + place.replace("TYPE", text)


def deep_types(places):
    """Brackets up to Python's limit of 200 levels, which a header's own count toward."""
    for levels, future in product([199, 200], ["", "from __future__ import annotations\n"]):
        yield future + START + places[0].replace("TYPE", "list[" * levels + "int" + "]" * levels)


def later_declarations(places):
    """Python rejects a name that's used above its `global` or `nonlocal` statement, as it could be in a header."""
    futures = ["", "from __future__ import annotations\n"]
    for place, future, statement in product(places, futures, ["global T", "global int", "nonlocal U"]):
        inner = place.replace("TYPE", statement.split()[1]).replace("\n", "\n  ").replace("\n  >", "\n>  ")
        yield f"{future}{START}T = int\ndef a(U):\n def b():\n  {inner}\n  {statement}\n  return f\n return b()\nf = a(int)"


def meanings(_):
    """Each set of scopes with a T of their own. f() says if the running function has no type for x, or the right one."""
    start = (
        "import gc, sys\nT = 'global'\n"
        "def spy(x, wanted):\n"
        " [running] = [each for each in gc.get_referrers(sys._getframe(1).f_code) if callable(each)]\n"
        " return running.__annotations__.get('x', wanted) == wanted\n"
    )
    methods = ["def m(self, x: T = 1, wanted=T):\n   {}", "def m(self):\n   {}\n   x: T = 1; wanted = T"]
    scopes = product(["pass", "T = 'outer'"], ["pass", "T = 'class'", "global T"], ["pass", "T = 'own'", "global T"])
    for (outer, in_class, own), method in product(scopes, methods):
        yield (f"{start}def g():\n {outer}\n class C:\n  {in_class}\n  {method.format(own)}\n"
               ">   return spy(x, wanted)\n return C().m\nf = g()")


FAMILIES = [unset_names, operators, deep_types, later_declarations, meanings]
FORMS = [(FUNCTIONS + METHODS, []), (METHODS, ["--method"])]

if __name__ == "__main__":
    run(Family(samples.__name__, [Case(sample, allowed=["same"]) for sample in samples(places)], options)
        for samples, (places, options) in product(FAMILIES, FORMS))
