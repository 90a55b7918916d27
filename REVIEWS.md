# Reviews

Each review describes the commit that it names. Bugs 1 and 2 of both have since been fixed, as have the
gaps on `Final` and on `_h_` in an enum. The other findings are among README.md's limits.

## 2027-01-07, of 8e366ac, with Python 3.11.7

Tried:

- A random range in each of about 1,100 files of the standard library and installed packages, some
  with `--method`. None crashed or took over 6 seconds, and each suggestion could be extracted.
- About 2,500 extractions, piled up in 30 of CPython's modules and test files, and then their tests.
  Four failed, all of which look at a traceback or a closure's cells.
- About 40 programs by hand, run before and after: async handlers, types that need quotes, a class's
  own names, temporaries, odd line endings, 900 `elif`s, 10,000 functions, and the gaps below.

I ran no type checker, and no other version of Python.

### Bugs, worst first

**1. An async helper that's taken from an `except` block loses the exception that's being handled.**

```python
import asyncio
def rollback():
    raise OSError("connection lost")
async def save(row):
    try:
        int(row)
    except ValueError:
        try:
            await asyncio.to_thread(rollback)
        except OSError:
            print("rollback failed")
        raise
try:
    asyncio.run(save("x"))
except ValueError:
    print("bad row")
```

- Run: `extract-function m.py 8-12 clean_up | patch -p1`, and then `python3 m.py`.
- Right: a refusal, or a program that still prints `rollback failed` and `bad row` (NOTES.md, rule 1).
  README.md's limits don't cover it.
- Got: exit 0 and no warning. The patched program dies with `RuntimeError: No active exception to
  reraise`, so the caller's `except ValueError` never runs. It works while the rollback succeeds, so
  a user's tests could well miss it.
- The same happens when lines 8-11 are the usual `task.cancel()`, and `await task` under
  `with contextlib.suppress(asyncio.CancelledError):`.
- It can be silent too. With `logging.exception("failed")` for the `raise`, the log has
  `NoneType: None` in place of the error (seen with `--method`), and `sys.exc_info()[1]` is None.

**2. It panics on a valid file that has no final newline, if a function ends the file with a string
whose last line starts with `#`.**

```sh
printf 'def f(a):\n    print(a)\n\ndef banner():\n    return """\n#####\n# Hi\n#####"""' > m.py
extract-function m.py 2 show
```

- Right: a patch for line 2, as it prints once the file has a final newline. Python runs the file, and
  NOTES.md doesn't reject it.
- Got: a traceback that ends in `KeyError`, a panic and exit 101, though the range is in another
  function.

**3. A type that only works in the class's body is copied outside the class, and the module no longer
loads.**

```python
class Point:
    def add(self, other: __qualname__):
        print(other)
Point().add(1)
```

- Run: `extract-function m.py 3 show | patch -p1`, and then `python3 m.py`.
- Right: `def show(other):`, and a program that prints 1. README.md leaves out a type whose names would
  mean something else in the header, and rule 1 holds. This is a rare way to name one's own class.
- Got: exit 0 and `def show(other: __qualname__):`, above the class, which raises a `NameError` on
  import. So does `__module__`, and a name that the class's body sets by `locals().update(T=int)`.

**4. A generator that goes straight to `sum` is taken to run later, if `sum` has a start value.**

```python
def f(xs, k):
    total = sum((x * k for x in xs), 0.0)
    k = 3
    return total, k
```

- Run: `extract-function m.py 2 weigh`.
- Right: a patch, as it prints without the `0.0`. NOTES.md says that a generator doesn't run later if
  "it goes straight to a built-in that uses it up, such as `sum`".
- Got: exit 1, and "`k` is shared with a closure". So does `next((x for x in xs if x > k), None)`.
  It only refuses too much, and breaks nothing.

### Known gaps that could hurt, for the owner to decide

README.md or NOTES.md names each, or the kind of thing that it is. All but the last exit with 0 and
give no warning.

- **A temporary folder can be deleted early.** With `d = make_dir()` and `p = d.name` as the range,
  where `make_dir` returns a `TemporaryDirectory`, `p` is gone after the call.
- **So can one that's made above the range, on a path that never touches it.** After
  `work = TemporaryDirectory()` and `path = work.name`, extract `if job is None: break` and
  `work = renew(work)` from a loop that goes on to read `work`. If only `path` is used after the loop,
  the `break` now sets `work` to None, which deletes the folder. README.md's words on released
  objects cover this, but a reader wouldn't guess it.
- **`--method` breaks a method that's used on another object,** even where the file shows that:
  `Utils.add(1, 2)` for a `def add(a, b)` with no decorator, or `m = A.m` in another class. Each gives an
  `AttributeError`.
- **`--method` can override a built-in base's method.** A helper named `items` in a subclass of `dict`
  breaks `json.dumps`. In an `Enum`, a name such as `_h_` stops the module from loading.
- **`--method` adds a member to a `Protocol`.** If that's `@runtime_checkable`, an `isinstance` that was
  true becomes false.
- **Recursion reaches half as deep** if the range has the recursive call. A depth of 600 worked before,
  and now gives a `RecursionError`.
- **`n: Final = 3` gives `def helper(n: Final):`.** It runs, but PEP 591 forbids `Final` on a parameter,
  and the types are there for a type checker.
- **A suggestion can be slow.** It took 15 seconds for a 600-line range that sets 300 variables, each
  under an `if`.

## 2027-01-07, a second review, of a233378, with Python 3.11.7

The code is the same as in the review above, whose findings aren't repeated here.

Tried:

- About 25 programs by hand, run before and after: signals, closed coroutines, a package's
  `__init__.py`, star imports, metaclasses, pydantic models, locks, and a string that holds a diff.
- About 2,900 random ranges in real functions that have `nonlocal`, `:=`, `del`, `finally`, `await` and
  the like. None crashed. In the 2,181 patches I looked for a variable that had become a global, and
  for a changed literal. The only find was the annotation under the gaps below.
- Odd arguments, a full disk, 5,000 `case`s, 20,000 `or`s, 2,500 `elif`s, 1,500 inner functions, a
  100,000-line table and 1,000 levels of inheritance. All gave the right exit code within 8 seconds.

I ran no type checker, and no other version of Python.

### Bugs, worst first

**1. What runs after Ctrl-C ends a `while True: pass` is taken never to run, so it loses its
variables.**

```python
def main(record):
    log = None
    if record:
        log = ["started"]
    try:
        while True:
            pass
    except KeyboardInterrupt:
        if log:
            print("saving", log)
main(True)
```

- Run: `extract-function m.py 3-4 start | patch -p1`, and then `timeout -s INT 1 python3 m.py`.
- Right: `log` is handed back, and the program still prints `saving ['started']` (SPEC.md, and rules 1
  and 2 in NOTES.md). That's what happens with `time.sleep(1)` for the `pass`. Scripts that work in
  callbacks or threads often wait like this.
- Got: exit 0 and no warning. The call is a bare `start(record)`, and the patched program **silently
  saves nothing**. So it does with a `finally` for the `except`.
- With 5-10 as the range, the helper isn't passed `log`, and Ctrl-C gives a `NameError`.
- 9-10 is refused because "it can never run", and the suggestion is 5-10, which breaks the program.

**2. In a package's `__init__.py`, the helper may take the name of a submodule that the file
imports.**

```sh
mkdir pkg
echo 'def split(text): return text.split()' > pkg/parse.py
cat > pkg/__init__.py <<'END'
def load(text):
    from .parse import split
    words = split(text)
    return len(words)
END
extract-function pkg/__init__.py 3 parse | patch -p1
python3 -c 'import pkg; print(pkg.load("a b"))'
```

- Right: "the name `parse` is already in use", or a program that still prints 2 (rule 1, and "The name
  can't ... clash with a name that's in use"). The import sets `parse` in this very module, and the
  file shows it. README.md only warns of an `import *`.
- Got: exit 0, and then `TypeError: 'module' object is not callable`.
- With the import at the top of the file, the helper replaces the submodule instead. Then
  `import pkg.parse; pkg.parse.split("a b")` raises an `AttributeError` in other files.

**3. If an async range catches the closing of its coroutine, the rest of the function is skipped.**

```python
import asyncio
async def serve(log):
    try:
        await asyncio.sleep(0)
    except:
        log.append("stopped")
    log.append("saved")
log = []
job = serve(log)
job.send(None)
job.close()
print(log)
```

- Run: `extract-function m.py 3-6 wait | patch -p1`, and then `python3 m.py`.
- Right: a refusal, or a program that still prints `['stopped', 'saved']` (rule 1). README.md's limits
  don't cover it.
- Got: exit 0, and the program prints `['stopped']`, with no error. So it does with
  `except GeneratorExit:`. This is rare, as it takes a coroutine that's closed while it waits.

**4. The helper may hide a name from an `import *` that a class's body reads as a global.**

```python
from os.path import *
def f(a):
    print(a)
class Paths:
    basename = staticmethod(basename)
print("is", Paths.basename("a/b"))
```

- Run: `extract-function m.py 3 basename | patch -p1`, and then `python3 m.py`.
- Right: "the name `basename` is already in use". NOTES.md says that such names aren't known "unless
  the file reads them as globals", and line 5 does. This is rare too.
- Got: exit 0, and the program prints `a/b` and `is None`, where it printed `is b`.

**5. `--method` misses a `__getattribute__` that the file gives the class after its body.**

```python
class A:
    def m(self):
        return 1
def guard(self, name):
    if name != "m": raise AttributeError(name)
    return object.__getattribute__(self, name)
A.__getattribute__ = guard
print(A().m())
```

- Run: `extract-function --method m.py 3 g | patch -p1`, and then `python3 m.py`.
- Right: a refusal, since "a `__getattribute__` in the file ... may be asked for the helper" (NOTES.md).
  This is the rarest.
- Got: exit 0, and then `AttributeError: g`, where the program printed 1.

### Known gaps that could hurt, for the owner to decide

README.md or NOTES.md names each, or the kind of thing that it is. All but the last exit with 0 and
give no warning.

- **A file lock is silently let go.** With `lock = open("job.lock", "w")` and
  `fcntl.flock(lock, fcntl.LOCK_EX)` as the range, `lock` isn't handed back, so the file closes and a
  second copy of the program gets in. `take_lock` is a natural helper to ask for. In the same way,
  `src = open(path)` and `fd = src.fileno()` give a closed descriptor, and a listener that's only in a
  `WeakSet` disappears.
- **A library that reads its caller's variables loses them.** A `query("limit > 1")` that looks in the
  calling frame raises a `NameError`, since `limit` isn't passed. I saw it with a stand-in for the
  `df.query("n > @limit")` of pandas, which isn't installed here.
- **An annotation in the helper's body can name a type that stays behind.** After a local
  `from decimal import Decimal`, the range `total: Decimal = 0` gives a helper in which `Decimal` is
  undefined. It runs, but the types are there for a type checker.
- **The helper lands between a function's `@overload` stubs and its implementation,** and with
  `--method`, between a property's getter and its setter. It runs, but a type checker may want those
  to be adjacent.
- **A name that the file's coding line can't hold is slow to refuse.** With `# coding: latin-1` above
  CPython's `_pydecimal.py`, the name `größe` took 56 seconds to get "no range in this file can be
  extracted". `groesse` gets its patch in under a second.
