# extract-function

This command helps you break up a long Python function. You give it a range of lines and a name, and
it prints a patch that moves those lines into a helper. It works out the helper's parameters and
results, and how a `return`, `break` or `continue` gets back to the caller. It never writes a file,
and never runs your code.

## Using it

Building it needs Python 3.11 or later. Run this in the project's folder, and keep all of out/ together:

    stet release -o out/extract-function
    export PATH="$PWD/out:$PATH"

The command is `extract-function [--method] FILE FIRST-LAST NAME`. To try it, save this as orders.py:

```python
def total(orders, limit: int):
    amount = 0
    for order in orders:
        if order.canceled:
            continue
        amount += order.price
        if amount > limit:
            return None
    return amount
```

If a range splits a statement, yields or might pass an unset variable, the command refuses it and
suggests another. NOTES.md lists the rarer refusals.

    $ extract-function orders.py 4-7 add_order
    extract-function: can't extract lines 4-7: it splits a statement
    extract-function: the nearest range that can be extracted is 4-8
    $ extract-function orders.py 4-8 add_order | patch -p1
    patching file orders.py

The file is now:

```python
def add_order(limit: int, amount, order):
    if order.canceled:
        return "continue", None, amount
    amount += order.price
    if amount > limit:
        return "return", None, None
    return None, None, amount


def total(orders, limit: int):
    amount = 0
    for order in orders:
        outcome, value, amount = add_order(limit, amount, order)
        if outcome == "return":
            return value
        if outcome == "continue":
            continue
    return amount
```

**Read the patch before you keep it,** since [a few things](#limits) can change without a warning.

The command exits with 0 for a patch, 1 for a refusal, 2 for a bad argument or file, and 3 if the
output was lost. The name mustn't be in use, and the file has to be UTF-8, with the syntax of Python
3.11 or earlier.

### Making the helper a method

The helper is normally a plain function, so a range that uses `super()`, `__class__` or a private
`__name` is refused. With `--method`, the helper is a method of the same class, and can use all three.
A refusal's last line tells you if that option would give a patch.

| The method | Its helper | The call |
|-|-|-|
| an ordinary one | an ordinary one | `self.NAME(...)` |
| a `@classmethod`, `__new__`, `__init_subclass__` or `__class_getitem__` | a `@classmethod` | `cls.NAME(...)` |
| any other `@staticmethod` | a `@staticmethod` | `ClassName.NAME(...)` |

The helper's name may be private too, such as `__wording`. Python mangles that with the class's name,
which guards against a clash with a subclass in another file.

### Types

Each parameter gets the first type that your function gives its variable, in the header or in a
statement such as `total: float = 0`. `Final[int]` gives `int`. A plain `Final`, `*args`, `**kwargs`
and a type that takes more than one line leave the parameter bare. Defaults aren't copied, and
there's no return annotation.

Python runs a header's annotations, so a type that might fail or have an effect there is put in
quotes, as in `order: "Order"` for a class that's defined further down. A type whose names would mean
something else there, such as a class that's local to your function, is left out.

### Where the patch applies

The patch names the file where it really is, with links followed and no `.` or `..`. A file inside the
working folder is named from there. Any other is named from the root, and a line on standard error
says that the patch applies in `/`. Error messages name the file as you typed it.

If you use `git apply` below a repository's top, give it `-p1`. Otherwise git picks the wrong file when
the name begins with the working folder's own path, as `pkg/m.py` does in pkg/.

## Limits

### The likeliest to hurt

In each of these cases you get a patch and no warning.

- **A file lock can be let go.** An object that only the range's variables refer to is released when
  the helper returns. If the range is `lock = open(...)` and `fcntl.flock(lock, ...)`, and nothing reads
  `lock` later, the file closes. The same goes for a file that's only used by its descriptor, and for an
  object that's only in a `WeakSet`.
- **A temporary file or folder can be deleted early.** The command keeps one alive if the range assigns
  a variable from an expression that calls `TemporaryDirectory`, `NamedTemporaryFile` or
  `TemporaryFile`, bare or after a dot. The variable of a `with ... as` doesn't count. It misses one
  that's made under another name or by your own function, or that's kept only by `box.file = ...` or
  `files.append(...)`.
- **An object from above the range can be released sooner,** even a temporary folder, if the range can
  assign its variable. On an exit after which that isn't read, the call may set it to None.
- **Code that looks at the call stack sees one more frame,** and each has only some of the variables.
  That affects `df.query("n > @limit")` and the like, and an `eval` that's called by another name or
  whose namespace turns out to be None. Recursion through the range reaches half as deep.
- **`--method` doesn't see classes in other files, or built-in ones.** A base or a subclass elsewhere
  may use the helper's name, or have a hook that runs the method too early or diverts the call. A helper
  named `items` in a subclass of `dict` overrides that method.

### Rarer changes

- An object that the range lets go of, as in `log = None`, may live longer.
- Code that lists the module's names sees the helper, and a function or class that's defined in the
  range has the helper in its `__qualname__`.
- An `import *` may bring in the helper's name, which the helper can then hide from a class's body, as
  in `basename = staticmethod(basename)`. In an `__init__.py`, the name can clash with a submodule
  that's only imported by other files, or at run time.
- If an async range catches the closing of its coroutine, by `except:` or `except GeneratorExit:`, the
  rest of the function is skipped.
- A `StopIteration` that the source doesn't show becomes a `RuntimeError` if it leaves an async helper.
- Built-ins and `sys.exit` are taken to do what they usually do, even if they're patched at run time.

### Rarer changes with `--method`

- Code that lists the class's names sees the helper. So a `Protocol` gains a member, which can make an
  `isinstance` false. An enum whose own name starts with an underscore won't load with a private helper
  that ends in one, such as `__label_`.
- The command doesn't see a name that's computed at run time, as in `getattr(self, "on_" + event)`,
  `"{0.size}".format(x)` or `self.__dict__.update(options)`. It also misses a base that a function
  returns, and a `__getattribute__` that's assigned after the class's body.
- An object of an unrelated class has no helper. That breaks `Account.describe(other)`, `m = A.m` in
  another class, and an object whose `__class__` is changed.
- If a function of yours decorates the method, or is handed it in the class's body, and runs it at
  once, the helper can't be reached yet.

### Limits of the types

- A method's parameter whose type is `__qualname__`, `__module__` or a name that the class's body sets
  through `locals()` keeps it even outside the class, where it may stop the module from loading.
- Whether a type works is judged by the Python that the command was built with. An imported name inside
  brackets is taken to be a type, and a `.`, `[]` or `|` in your own header to be harmless to repeat.
- Code that reads annotations at run time sees the helper's too.
- A type checker may object if an annotation in the helper's body names a type that stays behind in
  your function. It may also object if the helper lands between `@overload` stubs and their function,
  or between a property's getter and its setter.

### Harmless ranges that are refused

- Any `with` but the built-in `open(...)` is taken to be able to swallow an exception. So a range may be
  refused for reading a variable that's first set inside an earlier `with lock:`.
- A range that awaits is refused anywhere inside an `except`, `except*` or `finally` block of its own
  function, since an async helper can lose the exception that's being handled. `async for` and
  `async with` count as awaiting. Extract the whole `try` instead.
- A generator expression that shares a variable may get a range refused if its built-in has a second
  argument, as in `sum((...), 0.0)`.

### Speed

Most calls take about a tenth of a second. The search for a suggestion never gives up, so it can be
slow if a very long range is refused because of a variable, or can never run. It takes from 2 to 15
seconds for 300 statements, and a minute or more for 1,000. If the file's coding line can't hold the
helper's name, every range is tried, which took a minute for 6,000 lines.

## What's proved and what's tested

**It's only tested that the patched program behaves the same.** Python's `ast` and `symtable` describe
each function and judge its types (src/python.py and python/). Stet builds a flow graph from that, and
makes the other decisions. The proofs take the description and the graph as given, so wherever
something below is "found", finding it is only tested. They say nothing about a run that crashes.

### Proved

`stet prove --list-claims` prints the exact claims.

- **The range.** It's selected just if its code begins and ends with statements of one block of a
  function. If statements nest as a tree, which is only tested, then none is split. No patch is printed
  for any other range, or for one in which a yield was found.
- **The name.** No patch is made with a name that was found to be in use. That includes a private name
  whose mangled form was found to be an attribute.
- **Advice.** A range is suggested only after a patch has been made for it, with the same name. The
  check behind suggesting `--method` passes only after it has made that patch.
- **What's handed back.** On every path through the graph, a variable that the range changes is handed
  back wherever it may be read afterward. One that was found to get a temporary is handed back wherever
  the function may go on. A variable that the range doesn't change is never handed back, and nor is one
  that may be unset.
- **What's passed.** A variable is a parameter if the helper may read or hand back its earlier value,
  unless nothing can have set it yet and it's local to the helper too. No parameter can be unset. The
  header and the call list just those parameters, in the same order, apart from a method's first.
- **Exceptions.** A range is refused if an exception could leave it after it has changed a variable
  that the function may then need. No async helper is planned in what was found to be an `except` or
  `finally` block.
- **The call.** The helper has a `return` for each jump out of the range, and the call repeats that
  jump, or just passes on the value if the range ends its function. It makes no jump if the range just
  ended. Each needed variable is returned in the place where the call unpacks it. On an exit that
  doesn't need it, the call may overwrite it, but it assigns none of the function's other variables.
- **Types.** A parameter gets the first annotation that was found for its own variable, if that was
  found to be on one line and to mean the same in the header. Otherwise it stays bare, as `*args` and
  `**kwargs` do. A type is only written without quotes if it was found to be harmless.
- **Methods.** The helper is a method just if `--method` is given, and its kind follows from the
  method's name and decorators. If it's called through the first parameter, that's a named positional
  one that nothing in the graph assigns or deletes, and a decorated ordinary method calls it `self`. If
  it's called by the class's name, the class wasn't found to be decorated, directly inside another class
  or rebound, nor the method to run while the class is being made. No patch is made for a method that
  the class's body was found to call, or whose call a `__getattribute__` was found to intercept.
- **The patch.** It applies exactly to the text that was read, with any byte-order mark. The result is
  that text, with the helper added and the range replaced by the call. Only comments come between the
  helper and the definition that it stands beside, and a `#!` line stays first.
- **The file's name.** Given the real paths, a file counts as outside just if it isn't below the working
  folder. The name that's chosen leads to it from that folder, or else is its whole path.

### Checked on every call

The patched file compiles, each added line is one whole line, and a function's variables have
distinct names.

### Only tested

- The description and the graph are true to Python. That includes where statements begin and end, the
  yields, awaits, handlers and temporaries, where the function goes on or ends, and which definition
  the helper stands beside.
- Results are final when the helper returns, closures see what they did, and the other refusals in
  NOTES.md are made, each with its reason.
- Good ranges are accepted. A command that refused every plan would meet the claims about one.
- A suggestion is whole statements, was tried on its own function's graph, and is the nearest.
- FIRST-LAST is read correctly, a name is allowed or rejected as NOTES.md says, and `outcome` and
  `value` hide no outer name.
- What's found about a method and its class is right, `super()` and private names mean what they did,
  and a refusal suggests `--method` just when it would work.
- Annotations are found, judged and quoted correctly, and a type never gets a range refused.
- The rest of the helper's text is right, such as its indentation, its order, the code between its
  jumps, what it takes from a `return`, and its `async`, `global` and `nonlocal`. A definition keeps
  its comment, and a coding line stays at the top.
- The real paths are looked up and written so that `patch` and `git apply` accept the patch.
- A valid file never causes a crash.

To check all of this, run `stet prove --thorough` and `stet test --thorough --scripts`. Each module's
tests are beside it, and those of the whole command are in src/command/. The scripts in test/ extract
ranges from random functions and from rare corners of Python, and compare what each program does before
and after. Some of python/ is only for Python 3.12 and later, so to test that, put such a version first
on the PATH.
