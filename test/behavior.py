#!/usr/bin/env python3
"""Extracts ranges from random functions, and checks that each function still does the same.

Both versions run many times, with the same random conditions and exceptions. They have to make the
same calls with the same values, and end in the same way. placement.py says which ranges split a
statement, and what the patched text has to be. To try more, pass FIRST_SEED and COUNT.
"""
import collections
import os
import random
import re
import subprocess
import sys
from concurrent.futures import ProcessPoolExecutor
from pathlib import Path

import dressing
import placement

# {v} is a variable, {e} an expression, {t} a test, {y} a type, {b} a block and {l} a loop's block.
EXPRESSIONS = ["{v}", "{v}", "1", "call()", "call({v})", "call({v}, {v})", "call({e}, {e})", "({v} := {e})",
               "({e} if {t} else {e})", "call([{v} for {v} in items()])", "sum(call({v}) for _ in items())",
               "call([({v} := i) for i in items()])", "({v} and {e})", "call({{{e}: {e}}} and 1)",
               "{v}", "{v}", "1", "call()", "call({v})", "(0 < call() % 3 < ({v} := call()))", "call(*[{e}])",
               "call(f'{{{v}!r}}')", "max([1, 2], key=lambda i: call({v}))", "(lambda k={v}: k)()",
               "call({{i: {v} for i in items() if {t}}})", "call([j for i in items() for j in [{v}]])"]
TESTS = ["flip()", "flip()", "flip()", "flip({e})", "not {t}", "({t} and {t})", "({t} or {t})", "({v} := flip())"]
TYPES = ["int", "str", "list[int]", "int | None", "'Oops'", "list[\n int]", "Missing",
         "Final", "Final[int]", "'typing.Final[Missing]'"]
SIMPLE = ["{v} = {e}"] * 6 + ["call({v})"] * 2 + ["{v} += {e}", "{v}, {v} = {e}, {e}", "{v} = {e}; {v} = {e}",
          "{v}: {y} = {e}"]
RARE = ["del {v}", "return", "return {e}", "raise Oops", "assert {t}, {e}", "keep(lambda: {v})", "run_kept()",
        "run_kept()", "def inner():\n nonlocal a\n a = call({v})\nkeep(inner)", "{v} = call(len('''\n'''),\n  {e})",
        "class Inner:\n def get(): return {v}\nkeep(Inner.get)", "keep(({v} for _ in [1]).__next__)", "{v}: {y}",
        "{v}: int = {e}", "{v}, *_ = {e}, 1", "import math as {v}", "[0][{e} and 0] += {e}", "if {t}: {v} = {e}",
        "{v} = 1; {v} = call(\n {e})", "{v} = \\\n {e}", "if {t}: sys.exit({e})", "if {t}: raise",
        "class Inner:\n size = call({v})", "def inner(k={e}): return k\nkeep(inner)",
        "class Inner:\n {v}: {y}", "def inner({v}: bytes): pass"]
JUMPS = ["if {t}: return {e}", "if {t}: return {e}, {e}", "if {t}: return", "if {t}: call('é'); return ({e}), ({e})",
         "if {t}:\n return (\n  {e},\n )", "if {t}:\n return \\\n  *[{e}], 1"]
LOOP_JUMPS = ["if {t}: break", "if {t}: continue", "break", "continue"]
COMPOUND = ["if {t}:\n{b}", "if {t}:\n{b}\nelse:\n{b}", "if {t}:\n{b}\nelif {t}:\n{b}", "for {v} in items():\n{l}",
            "for {v} in items():\n{l}\nelse:\n{b}", "while flip():\n{l}", "while True:\n if not flip(): break\n{l}",
            "try:\n{b}\nexcept Oops:\n{b}", "try:\n{b}\nexcept Exception as error:\n{b}\nelse:\n{b}",
            "try:\n{b}\nexcept Oops as {v}:\n{b}", "try:\n{b}\nfinally:\n{b}", "with Manager() as {v}:\n{b}",
            "match call() % 3, call():\n case 0, {v} if {t}:\n {b}\n case 1, _:\n {b}",
            "while flip() and {t}:\n{l}\nelse:\n{b}", "try:\n{b}\nexcept:\n{b}\nfinally:\n{b}",
            "with Manager(), Manager() as {v}:\n{b}", "with open(os.devnull):\n{b}",
            "match [call(), call() % 2]:\n case [{v}, 0]:\n {b}\n case [_, *{v}]:\n {b}",
            "try:\n if flip(): raise ExceptionGroup('g', [Oops(), KeyError()])\n"
            "except* Oops:\n {v} = {e}\n if {t}: raise\nexcept* KeyError:\n call({v})\n if {t}: raise"]
Shape = collections.namedtuple("Shape", "header indent footer extra")
SHAPES = [
    Shape("def f(a, b):", 1, "", []),
    Shape("def f(a: float, b):", 1, "", ["{v} = yield {e}"]),
    Shape("async def f(a, b):", 1, "", ["{v} = await pause({e})"]),
    Shape("async def f(a, b):", 1, "", ["async with Manager() as {v}: {v} = {e}", "async for {v} in stream(): {e}"]),
    Shape("class C:\n def m(self, a, b: float):", 2, "f = C().m", []),
    Shape("d = 0\ndef f(a, b):\n global d", 1, "keep(lambda: d)", []),
    Shape("def outer(c):\n keep(lambda: c)\n def f(a, b):\n  nonlocal c", 2, " return f\nf = outer(0)", []),
    Shape("if True:\n def f(\n  a,\n  b,\n ):", 2, "else:\n f = None", []),
    Shape("class C:\n size = 1\n class D:\n  def n(self): pass\n  def m(self, a, b):", 3, "f = C.D().m", []),
    Shape("def outer():\n class C:\n  def m(self, a, b):", 3, " return C().m\nf = outer()", []),
    Shape("class C:\n def m(self):\n  def f(a, b):", 3, "  return f\nf = C().m()", []),
]


def generate(rng, shapes):
    shape = rng.choice(shapes)

    def expand(template, depth, in_loop):
        def fill(match):
            indent, hole = match.groups()
            if hole in "bl":
                return block(depth + 1, in_loop or hole == "l", indent + " ")
            choices = {"v": "abcde", "e": EXPRESSIONS, "t": TESTS, "y": TYPES}[hole]
            return indent + expand(rng.choice(choices), depth, in_loop)

        return re.sub(r"( *)\{([vetybl])\}", fill, template)

    def block(depth, in_loop, indent):
        statements = []
        for _ in range(rng.randint(1, 3) if depth else 6):
            kinds = [SIMPLE, SIMPLE, SIMPLE, RARE, JUMPS + LOOP_JUMPS * in_loop + shape.extra * 3]
            statements.append(expand(rng.choice(rng.choice(kinds + [COMPOUND] * (3 - depth))), depth, in_loop))
        return "\n".join(indent + line for line in "\n".join(statements).split("\n"))

    indent = " " * shape.indent
    start = "".join(f"{indent}{name} = call()\n" for name in "cde" if rng.random() < 0.8)
    end = f"{indent}call({rng.choice('abcde')})\n" if rng.random() < 0.7 else ""
    text = f"{shape.header}\n{start}{block(0, False, indent)}\n{end}{shape.footer}\n"
    text = dressing.dress(rng, text.replace("{{", "{").replace("}}", "}"))
    try:
        compile(text.encode(), "generated", "exec")
    except SyntaxError:  # such as `:=` on a comprehension's own variable
        return generate(rng, shapes)
    return text


class Oops(Exception):
    pass


def trace(code, seed):
    """Runs f, and returns all that can be seen from outside it."""
    rng, log, kept = random.Random(seed), [], []

    def call(*values):
        log.append(repr(values))
        if rng.random() < 0.06:
            raise Oops
        return len(log)

    def flip(*values):
        log.append(repr(values))
        return len(log) < 200 and rng.random() < 0.5

    def observe(action):
        try:
            log.append(repr(action()))
        except NameError:  # Its kind and its message depend on whether a closure shares the variable.
            log.append("unset")
        except BaseException as error:
            log.append(repr(error))

    def run_kept():
        for closure in kept:
            observe(closure)

    class Manager:
        def __enter__(self):
            return call()

        def __exit__(self, *_):
            return call() and flip()

        async def __aenter__(self):
            return call()

        async def __aexit__(self, *_):
            return call() and flip()

    async def stream():
        for item in range(rng.randrange(3)):
            yield call(item)

    async def pause(value):
        return call(value)

    def run():
        result = names["f"](1, 2)
        while hasattr(result, "send"):
            log.append(repr(result.send(None)))
        return result

    names = dict(call=call, flip=flip, items=lambda: range(rng.randrange(3)), keep=kept.append,
                 run_kept=run_kept, Manager=Manager, Oops=Oops, pause=pause, stream=stream,
                 decorate=lambda each: each, os=os, sys=sys)
    exec(code, names)
    observe(run)
    run_kept()
    return log


def extract(path, first, last, as_method):
    command = [os.environ["PROGRAM"], *["--method"] * as_method, path, f"{first}-{last}", "helper"]
    result = subprocess.run(command, capture_output=True)
    return result.returncode, result.stdout, result.stderr.decode()


def choose_range(rng, file):
    """Half are any lines at all. The rest are whole statements, perhaps with a line more at an end."""
    if rng.random() < 0.5:
        first = rng.randint(1, len(file.lines))
        return first, min(first + rng.choice([0, 1, 2, 4, 8, 16]), len(file.lines))
    first, last = rng.choice(sorted(file.runs))
    above, below = (line not in file.code_lines and rng.random() < 0.7 for line in (first - 1, last + 1))
    return first - above, min(last + below, len(file.lines))


def check(seed, shapes, as_method):
    """Returns the features that the case turned out to have."""
    rng = random.Random(seed)
    before, path = generate(rng, shapes), Path(f"case{seed}.py")
    path.write_bytes(before.encode())
    file = placement.File(before, as_method)

    first, last = choose_range(rng, file)
    code, patch, messages = extract(path, first, last, as_method)
    is_whole, is_accepted = file.scopes_around(first, last) is not None, code == 0
    is_called_whole = not re.search("splits a statement|has no statements|isn't inside the body", messages)
    assert is_whole == is_called_whole, f"seed {seed}, lines {first}-{last} of:\n{before}\n{messages}"
    if code == 1:
        assert not patch, f"seed {seed} is refused, but has a patch"
        would_fit = not as_method and extract(path, first, last, True)[0] == 0
        assert messages.endswith(": it can be extracted with --method\n") == would_fit, f"seed {seed}: {messages}"
        if as_method and "@staticmethod" in before and file.has_decorated_class("C"):
            assert "no range in this file" in messages, f"seed {seed}: {messages}"
            return ["in a decorated class"]
        first, last = map(int, re.search(r"extracted is (\d+)-(\d+)", messages).groups())
        code, patch, messages = extract(path, first, last, as_method)
    context = f"seed {seed}, lines {first}-{last} of:\n{before}\n{patch.decode()}{messages}"
    assert code == 0 and file.scopes_around(first, last), context

    # `patch` would put up with wrong line numbers, but it says when it has to.
    applied = subprocess.run(["patch", "--binary", "--fuzz=0", path], input=patch, capture_output=True, check=True)
    assert b"Hunk" not in applied.stdout, f"a hunk is misplaced: {context}"
    after = path.read_bytes().decode()
    path.unlink()
    assert file.is_patched(first, last, after), f"the text is wrong: {context}"

    old, new = compile(before.encode(), "before", "exec"), compile(after.encode(), "after", "exec")
    for run in range(150):
        assert trace(old, run) == trace(new, run), f"run {run} differs: {context}"
    features = {
        "accepted as given": is_accepted,
        "refused as not whole": not is_whole,
        "with several exits": "outcome" in after,
        "moving a comment": re.search(rb"\n-.*# note", patch),
        "placed above a comment": file.helper_place(file.scopes_around(first, last))[0] in file.comments,
        "using its class": re.search(rb"\n-.*(super\(\)|__)", patch),
        "with a type": re.search(r"def helper\(.*: ", after),
        "static": "C.helper(" in after,
        "placed before a byte-order mark": placement.MARK + "def helper" in after,
    }
    return [name for name, is_present in features.items() if is_present]


# The least share of the cases that has to have each feature, or the test would pass without trying it.
MINIMUM_SHARES = {"accepted as given": 0.25, "refused as not whole": 0.2, "with several exits": 0.05,
                  "moving a comment": 0.1, "placed above a comment": 0.1, "with a type": 0.1}


def main(shapes, as_method, shares):
    first_seed, count = map(int, sys.argv[1:] or [0, 600])
    with ProcessPoolExecutor(4) as pool:
        cases = pool.map(check, range(first_seed, first_seed + count), [shapes] * count, [as_method] * count)
        tally = collections.Counter(feature for features in cases for feature in features)
    print(f"{count} cases passed: {dict(tally)}")
    for feature, share in shares.items():
        assert tally[feature] > count * share, f"too few cases are {feature}"


if __name__ == "__main__":
    main(SHAPES, False, MINIMUM_SHARES | {"placed before a byte-order mark": 0.005})
