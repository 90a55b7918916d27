#!/usr/bin/env python3
"""Names a helper `parse` in a package's __init__.py, beside each way to import something of that name.

Python is the judge: a patch mustn't change what the package does, or what other files find in it.
"""
import os
import subprocess
import sys
import tempfile
from concurrent.futures import ThreadPoolExecutor
from itertools import product
from pathlib import Path

# Each of these imports top.pkg.parse.
CLASHING = ["from .parse import split", "from .parse.deep import split", "from . import parse as p",
            "from . import other, parse as p", "from ..pkg import parse as p", "from ..pkg.parse import split",
            "import top.pkg.parse", "import os, top.pkg.parse.deep as d", "from top.pkg.parse import split",
            "from top.pkg import parse as p"]
HARMLESS = ["from .other import parse as p", "from top.pkg.other import parse as p", "from ast import parse as p"]
PLACES = ["{}", "def load():\n {}\nload()", "class C:\n def m(self):\n  try: 1 / 0\n  except: {}\nC().m()"]

# The working folder, and the path as it's typed there. top/pkg/__init__.py is the file, or a link to it.
SPELLINGS = [(".", "top/pkg/__init__.py"), ("top/pkg", "__init__.py"), ("top/pkg/parse", "..//./__init__.py"),
             (".", "{root}/top/pkg/__init__.py"), (".", "door/__init__.py"), (".", "link.py")]
USE = "import top.pkg as p; print(p.f(), hasattr(getattr(p, 'parse', 0), 'split'))"


def make_package(root, code, is_linked):
    files = {"__init__.py": f"def f():\n return 5\n{code}\n", "other.py": "parse = 1\n",
             "parse/__init__.py": "split = 1\n", "parse/deep.py": "split = 2\n"}
    (root / "top/pkg/parse").mkdir(parents=True)
    for name, text in files.items():
        (root / "top/pkg" / name).write_text(text)
    (root / "door").symlink_to("top/pkg")
    (root / "link.py").symlink_to("top/pkg/__init__.py")
    if is_linked:
        (root / "top/pkg/__init__.py").rename(root / "real.py")
        (root / "top/pkg/__init__.py").symlink_to("../../real.py")


def use(root):
    return subprocess.run([sys.executable, "-B", "-c", USE], cwd=root, capture_output=True).stdout


def verdict(code, spelling, is_linked):
    with tempfile.TemporaryDirectory(dir=".") as name:
        root, (folder, path) = Path(name).resolve(), spelling
        make_package(root, code, is_linked)
        before = use(root)
        assert before, f"this package doesn't load:\n{code}"
        command = [os.environ["PROGRAM"], path.format(root=root), "2", "parse"]
        run = subprocess.run(command, cwd=root / folder, capture_output=True)
        if run.returncode:
            return f"{run.returncode} {run.stderr.decode().strip()}"
        subprocess.run(["patch", "-s", (root / "link.py").resolve()], input=run.stdout, check=True)
        return "same" if use(root) == before else "changed"


def cases():
    """Lists the arguments of `verdict`, each with the right answer."""
    for statements, right in (CLASHING, "2 extract-function: the name `parse` is already in use"), (HARMLESS, "same"):
        for statement, place in product(statements, PLACES):
            yield (place.format(statement), SPELLINGS[0], False), right
        for statement, spelling in product([statements[0], statements[-1]], SPELLINGS[1:]):
            yield (statement, spelling, False), right
        for statement, spelling in product([statements[0], statements[-1]], SPELLINGS[:2]):
            yield (statement, spelling, True), right


if __name__ == "__main__":
    with ThreadPoolExecutor(4) as pool:
        results = list(pool.map(lambda case: (*case, verdict(*case[0])), cases()))
    failures = [f"{found}, for {arguments}" for arguments, right, found in results if found != right]
    print(*failures, f"{len(results)} packages, {len(failures)} wrong", sep="\n")
    sys.exit(len(failures) > 0)
