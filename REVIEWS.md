# Reviews

## 2027-01-07, of 8e366ac, with Python 3.11.7

Tried:

- A random range in each of about 1,100 files of the standard library and installed packages, some
  with `--method`. None crashed or took over 6 seconds, and each suggestion could be extracted.
- About 2,500 extractions, piled up in 30 of CPython's modules and test files, and then their tests.
  Four failed, all of which look at a traceback or a closure's cells.
- About 40 programs by hand, run before and after: async handlers, types that need quotes, a class's
  own names, temporaries, odd line endings, 900 `elif`s, 10,000 functions, and the gaps below.

I ran no type checker, and no other version of Python.

### Bugs, worst first

**1. An async helper that's taken from an `except` block loses the exception that's being handled.**

```python
import asyncio
def rollback():
    raise OSError("connection lost")
async def save(row):
    try:
        int(row)
    except ValueError:
        try:
            await asyncio.to_thread(rollback)
        except OSError:
            print("rollback failed")
        raise
try:
    asyncio.run(save("x"))
except ValueError:
    print("bad row")
```

- Run: `extract-function m.py 8-12 clean_up | patch -p1`, and then `python3 m.py`.
- Right: a refusal, or a program that still prints `rollback failed` and `bad row` (NOTES.md, rule 1).
  README.md's limits don't cover it.
- Got: exit 0 and no warning. The patched program dies with `RuntimeError: No active exception to
  reraise`, so the caller's `except ValueError` never runs. It works while the rollback succeeds, so
  a user's tests could well miss it.
- The same happens when lines 8-11 are the usual `task.cancel()`, and `await task` under
  `with contextlib.suppress(asyncio.CancelledError):`.
- It can be silent too. With `logging.exception("failed")` for the `raise`, the log has
  `NoneType: None` in place of the error (seen with `--method`), and `sys.exc_info()[1]` is None.

**2. It panics on a valid file that has no final newline, if a function ends the file with a string
whose last line starts with `#`.**

```sh
printf 'def f(a):\n    print(a)\n\ndef banner():\n    return """\n#####\n# Hi\n#####"""' > m.py
extract-function m.py 2 show
```

- Right: a patch for line 2, as it prints once the file has a final newline. Python runs the file, and
  NOTES.md doesn't reject it.
- Got: a traceback that ends in `KeyError`, a panic and exit 101, though the range is in another
  function.

**3. A type that only works in the class's body is copied outside the class, and the module no longer
loads.**

```python
class Point:
    def add(self, other: __qualname__):
        print(other)
Point().add(1)
```

- Run: `extract-function m.py 3 show | patch -p1`, and then `python3 m.py`.
- Right: `def show(other):`, and a program that prints 1. README.md leaves out a type whose names would
  mean something else in the header, and rule 1 holds. This is a rare way to name one's own class.
- Got: exit 0 and `def show(other: __qualname__):`, above the class, which raises a `NameError` on
  import. So does `__module__`, and a name that the class's body sets by `locals().update(T=int)`.

**4. A generator that goes straight to `sum` is taken to run later, if `sum` has a start value.**

```python
def f(xs, k):
    total = sum((x * k for x in xs), 0.0)
    k = 3
    return total, k
```

- Run: `extract-function m.py 2 weigh`.
- Right: a patch, as it prints without the `0.0`. NOTES.md says that a generator doesn't run later if
  "it goes straight to a built-in that uses it up, such as `sum`".
- Got: exit 1, and "`k` is shared with a closure". So does `next((x for x in xs if x > k), None)`.
  It only refuses too much, and breaks nothing.

### Known gaps that could hurt, for the owner to decide

README.md or NOTES.md names each, or the kind of thing that it is. All but the last exit with 0 and
give no warning.

- **A temporary folder can be deleted early.** With `d = make_dir()` and `p = d.name` as the range,
  where `make_dir` returns a `TemporaryDirectory`, `p` is gone after the call.
- **So can one that's made above the range, on a path that never touches it.** After
  `work = TemporaryDirectory()` and `path = work.name`, extract `if job is None: break` and
  `work = renew(work)` from a loop that goes on to read `work`. If only `path` is used after the loop,
  the `break` now sets `work` to None, which deletes the folder. README.md's words on released
  objects cover this, but a reader wouldn't guess it.
- **`--method` breaks a method that's used on another object,** even where the file shows that:
  `Utils.add(1, 2)` for a `def add(a, b)` with no decorator, or `m = A.m` in another class. Each gives an
  `AttributeError`.
- **`--method` can override a built-in base's method.** A helper named `items` in a subclass of `dict`
  breaks `json.dumps`. In an `Enum`, a name such as `_h_` stops the module from loading.
- **`--method` adds a member to a `Protocol`.** If that's `@runtime_checkable`, an `isinstance` that was
  true becomes false.
- **Recursion reaches half as deep** if the range has the recursive call. A depth of 600 worked before,
  and now gives a `RecursionError`.
- **`n: Final = 3` gives `def helper(n: Final):`.** It runs, but PEP 591 forbids `Final` on a parameter,
  and the types are there for a type checker.
- **A suggestion can be slow.** It took 15 seconds for a 600-line range that sets 300 variables, each
  under an `if`.
