#!/usr/bin/env python3
"""Tries the corners of Python's classes with --method, as corners.py does for plain functions."""
import sys
from concurrent.futures import ProcessPoolExecutor
from itertools import product

import corners

KINDS = ["def m(a):", "@classmethod\n def m(a):", "@staticmethod\n def m(a=0):"]


def special_methods():
    """Each method that Python gives its class, however it's marked."""
    uses = {"__new__": "class D(C): pass\nD(1)", "__init_subclass__": "class D(C): pass", "__class_getitem__": "C[1]"}
    for (name, use), mark in product(uses.items(), ["", "@classmethod", "@staticmethod"]):
        yield f"seen = []\nclass C:\n {mark}\n def {name}(a=0, *b):\n>  seen.append((a, b))\n{use}\nf = seen.copy"


def class_bodies():
    """Each way for a class's body to use a method before the class exists, or to change its kind."""
    uses = ["x = 1", "x = m(1)", "x = m.__func__(1)", "@m\n def x(): pass", "n = m; o = n; x = o(1)", "x = [m][0](1)",
            "for n in [m]: x = n(1)", "x = [*map(m, [1])]", "x = sorted([1], key=m)", "x = functools.partial(m)(1)",
            "x = functools.cache(m); x = x(1)", "x = property(m)", "m = staticmethod(m)", "m = classmethod(m)",
            "__class_getitem__ = m", "m = functools.partial(m, 1)", "x = [*locals()]", "x = dir()"]
    for header, use in product(KINDS, uses):
        yield (f"import functools\nclass C:\n x = __class_getitem__ = lambda _=0, a=0: 0\n {header.replace('a)', 'a, _=0)')}\n"
               f">  return 5\n {use}\ndef f(): return C().m(1), type(C[1]), C.x if type(C.x) is list else 0")


FAMILIES = [special_methods, class_bodies, corners.class_lookups]

if __name__ == "__main__":
    with ProcessPoolExecutor(4) as pool:
        sys.exit(sum(corners.count_failures(family, pool, ["--method"]) for family in FAMILIES) > 0)
