#!/usr/bin/env python3
"""Does what behavior.py does with --method, on random methods. Most are called on an object of a subclass."""
from behavior import MINIMUM_SHARES, Shape, main

BASE = "class B:\n @classmethod\n def who(cls): return call(cls.__name__)\nclass C(B):\n __size = 1\n"
SUBCLASS = "class D(C): __size = 2\nf = D().m"
OWN_CLASS = ["{v} = call(__class__.__size)", "__p = {e}; {v} = call(__p)"]
SHAPES = [
    Shape(BASE + " def m(self: 'C', a: float, b):", 2, SUBCLASS,
          OWN_CLASS + ["{v} = super().who()", "keep(lambda: self.__size)"]),
    Shape(BASE + " async def m(self, a, b):", 2, SUBCLASS, ["{v} = await pause(super().who())"]),
    Shape(BASE + " @classmethod\n def m(cls, a, b):", 2, SUBCLASS, OWN_CLASS + ["{v} = super().who()"]),
    Shape(BASE + " @staticmethod\n def m(a, b):", 2, SUBCLASS, OWN_CLASS),
    Shape(BASE + " if True:\n  def m(self, a, b):", 3, SUBCLASS, ["{v} = yield self.__size"]),
    Shape("class C:\n class D:\n  def m(self, a, b):\n   global d", 3, "d = 0\nf = C.D().m\nkeep(lambda: d)", []),
    Shape("def outer(c):\n keep(lambda: c)\n class C:\n  @staticmethod\n  def m(a, b):\n   nonlocal c", 3,
          " return C.m\nf = outer(0)", []),
]

if __name__ == "__main__":
    main(SHAPES, True, MINIMUM_SHARES | {"using its class": 0.05, "static": 0.1})
