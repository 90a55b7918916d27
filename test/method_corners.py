#!/usr/bin/env python3
"""Tries the corners of Python's classes with --method, as corners.py does for plain functions."""
from itertools import product

import corners
from runner import Case, Family, run

KINDS = ["def m(a):", "@classmethod\n def m(a):", "@staticmethod\n def m(a=0):"]


def class_lookups():
    """Each way for each kind of method to find its class, on an object of a subclass."""
    headers = ["def m(a, b=2):", "@classmethod\n def m(a, b=2):", "@staticmethod\n def m(a=Base(), b=2):",
               "@staticmethod\n def m(*, a=Base, b=2):", "@staticmethod\n def m(*a, b=2):"]
    lookups = ["super().who()", "super(C, a).who()", "__class__.__name__", "[super][0]().who()", "C.__x", "a.__x",
               "(lambda a: super().who())(D)", "[__class__ for _ in [1]]"]
    bodies = [">  return b, {}", ">  a = D\n>  return b, {}", "  a = D\n>  return b, {}", ">  __y = b\n  return __y, {}"]
    for header, lookup, body in product(headers, lookups, bodies):
        yield (f"class Base:\n @classmethod\n def who(cls): return cls.__name__\nclass C(Base):\n __x = 7\n {header}\n"
               f"{body.format(lookup)}\nclass D(C): __x = 8\nf = D().m")


def special_methods():
    """Each method that Python gives its class, however it's marked."""
    uses = {"__new__": "class D(C): pass\nD(1)", "__init_subclass__": "class D(C): pass", "__class_getitem__": "C[1]"}
    for (name, use), mark in product(uses.items(), ["", "@classmethod", "@staticmethod"]):
        yield f"seen = []\nclass C:\n {mark}\n def {name}(a=0, *b):\n>  seen.append((a, b))\n{use}\nf = seen.copy"


def class_bodies():
    """Each way for a class's body to use a method before the class exists, or to change its kind."""
    uses = ["x = 1", "x = m(1)", "x = m.__func__(1)", "@m\n def x(): pass", "n = m; o = n; x = o(1)", "x = [m][0](1)",
            "for n in [m]: x = n(1)", "x = [*map(m, [1])]", "x = sorted([1], key=m)", "x = functools.partial(m)(1)",
            "x = functools.cache(m); x = x(1)", "x = property(m)", "m = staticmethod(m)", "m = classmethod(m)",
            "__class_getitem__ = m", "m = functools.partial(m, 1)", "x = [*locals()]", "x = dir()"]
    for header, use in product(KINDS, uses):
        yield (f"import functools\nclass C:\n x = __class_getitem__ = lambda _=0, a=0: 0\n {header.replace('a)', 'a, _=0)')}\n"
               f">  return 5\n {use}\ndef f(): return C().m(1), type(C[1]), C.x if type(C.x) is list else 0")


def class_names():
    """Each way for the class's name, or the helper's decorator, to mean something else."""
    classes = ["class C:\n {}\nx = C()", "class __C:\n {}\nx = __C()", "class _:\n {}\nx = _()",
               "class C:\n {}\nx = C(); del C", "@(lambda c: c())\nclass C:\n {}\nx = C",
               "made = []\nfor i in 0, 1:\n class C:\n  n = i\n  {}\n made.append(C())\nx = made[0]",
               "def g(i):\n global C\n class C:\n  n = i\n  {}\n return C()\nx = g(0); g(1)",
               "def g():\n class C:\n  {}\n return C()\nx = g()", "class B:\n class C:\n  {}\nx = B.C()"]
    for form, header in product(classes, KINDS):
        indent = form[: form.index("{")].rpartition("\n")[2]
        method = header.replace("\n ", f"\n{indent}") + f"\n>{indent} return getattr(__class__, 'n', 5)"
        yield form.format(method) + "\nf = x.m"
    for outer, inner in [("classmethod = str", ""), ("", "classmethod = str"), ("staticmethod = str", "")]:
        yield f"{outer}\nclass C:\n {inner}\n def __new__(a):\n>  return 5\nf = C"
    yield "staticmethod = lambda m: m\nclass C:\n @staticmethod\n def m(a):\n>  return super().__sizeof__()\nf = C().m"


def interceptors():
    """Each class whose `__getattribute__` may be asked for the helper."""
    strict = " def __getattribute__(a, name): return {'m': lambda: super(Strict, a).__getattribute__('m')}[name]()"
    families = ["class C(Strict):\n {}\nx = C()", "class C:\n {}\nclass D(C, Strict): pass\nx = D()",
                "class C:\n {}\nclass D(C): pass\nclass E(Strict, D): pass\nx = E()", "class C:\n {}\nx = C()",
                "B = Strict\nclass C(B):\n {}\nx = C()", "class C(metaclass=Meta):\n {}\nx = C()",
                "class C:\n {}\nclass D(C, metaclass=Meta): pass\nx = D()"]
    for family, header in product(families, KINDS):
        method = f"{header}\n>  return 5"
        yield f"class Strict:\n{strict}\nclass Meta(Strict, type): pass\n{family.format(method)}\nf = x.m"
    yield "class C:\n def __getattribute__(a, name):\n>  return name\ndef f(): return C().x"


def creation_hooks():
    """Each way for a method to be called while its class is being made, and so has no name yet."""
    hooks = ["class B:\n def __init_subclass__(c): {}\nclass C(B):",
             "class A:\n def __init_subclass__(c): g(c)\ndef g(c): {}\nclass B(A): pass\nclass C(B):",
             "class M(type):\n def __init__(c, *a): super().__init__(*a); {}\nclass C(metaclass=M):",
             "class M(type):\n def __new__(m, *a): c = type.__new__(m, *a); {}; return c\nclass C(metaclass=M):",
             "class F:\n def __set_name__(self, c, name): {}\nclass C:\n x = F()",
             "class C:\n def __init_subclass__(c): {}"]
    calls = ["pass", "c.m()", "getattr(c, 'm')()", "c.n()", "c()"]
    rest = " @classmethod\n def n(c): c.m()\n def __init__(self): self.m()"
    for hook, call, header in product(hooks, calls, KINDS[1:]):
        yield f"{hook.format(call)}\n{rest}\n {header}\n>  return 5\nclass D(C): pass\nf = D.m"
    for header in KINDS:
        yield f"import enum\nclass C(enum.Enum):\n x = 1\n def __init__(self, _): self.m()\n {header}\n>  return 5\nf = C.x.m"
    for mark in ["", "@staticmethod"]:
        yield f"import enum\nclass C(enum.Enum):\n {mark}\n def _generate_next_value_(a, *b):\n>  return a\n x = enum.auto()\nf = C.x.__repr__"


def name_cases():
    """Each way to put underscores around the helper's name, in each kind of class."""
    bases = ["int", "enum.Enum", "enum.IntFlag"]
    samples = [f"import enum\nclass C({base}):\n x = 1\n def m(a):\n>  return 5\nf = C(1).m" for base in bases]
    names = ["_" * left + word + "_" * right for left, word, right in product(range(3), ["g", "g_h"], range(3))]
    rejected = ["_g_", "_g_h_", "__g__", "__g_h__"]
    for sample, name in product(samples, names + ["_"]):
        yield Case(sample, name, allowed=["rejected" if name in rejected else "same"])


FAMILIES = [class_lookups, special_methods, class_bodies, class_names, interceptors, creation_hooks,
            corners.class_lookups]

if __name__ == "__main__":
    families = [Family(samples.__name__, map(Case, samples()), ["--method"]) for samples in FAMILIES]
    run([*families, Family("names", name_cases(), ["--method"])])
