# extract-function

Turns some lines of a Python function into a helper, and prints the change as a patch. It works out
the helper's parameters and results, and how a `return`, `break` or `continue` gets back to the
caller. It never writes a file, and never runs your code.

Build it with `stet release -o out/extract-function`, which needs Python 3.11 or later, and keep all
of out/ together.

    extract-function [--method] FILE FIRST-LAST NAME

Given this orders.py:

```python
def total(orders, limit):
    amount = 0
    for order in orders:
        if order.canceled:
            continue
        amount += order.price
        if amount > limit:
            return None
    return amount
```

`extract-function orders.py 4-8 add_order | patch -p1` makes it:

```python
def add_order(limit, amount, order):
    if order.canceled:
        return "continue", None, amount
    amount += order.price
    if amount > limit:
        return "return", None, None
    return None, None, amount


def total(orders, limit):
    amount = 0
    for order in orders:
        outcome, value, amount = add_order(limit, amount, order)
        if outcome == "return":
            return value
        if outcome == "continue":
            continue
    return amount
```

A range that splits a statement, yields or might pass an unset variable is refused, as are the others
in NOTES.md. On the original file:

    $ extract-function orders.py 4-7 add_order
    extract-function: can't extract lines 4-7: it splits a statement
    extract-function: the nearest range that can be extracted is 4-8

It exits with 0 for a patch, 1 for a refusal, 2 for a bad argument or file, and 3 if the output was
lost. Files have to be UTF-8, with the syntax of Python 3.11 or earlier.

The patch names the file where it really is, with links followed and no `.` or `..`. A file inside
the working folder is named from there. Any other is named from the root, and a line on standard
error says that the patch applies in `/`. Error messages name the file as you typed it.

Below a repository's top, use `git apply -p1`. Without `-p1`, git picks the wrong file if the name
begins with the working folder's own path in the repository, as `pkg/m.py` does in pkg/.

A few rules decide what you get:

- If the range assigns a variable from an expression that calls `TemporaryDirectory`,
  `NamedTemporaryFile` or `TemporaryFile`, bare or after a dot, then any code of the function that can
  run after the range counts as reading it. So it's handed back, or the range is refused, as when it
  might be unset. If nothing runs afterward, it isn't needed. The variable of a `with ... as` doesn't
  count.
- Any `with` but the built-in `open(...)` is taken to be able to swallow an exception. That refuses
  some harmless ranges, such as one that reads a variable first set inside an earlier `with lock:`.
- A range that awaits is refused if it's anywhere inside an `except`, `except*` or `finally` block of
  its own function, since an async helper can lose the exception that's being handled. That refuses
  harmless ranges too. Extract the whole `try` instead. `async for` and `async with` count as awaiting.
- A generator expression that shares a variable may get a harmless range refused, even if it goes
  straight to a built-in, when that has a second argument, as in `sum((...), 0.0)`.
- A range in a method gives a plain function. So one that needs its class, for `super()` or a private
  `__name`, is refused. If `--method` would print a patch, the refusal's last line says so.
- The helper's name mustn't be in use. In a package's `__init__.py`, that includes each part of the
  name of a module that the file imports, such as `parse` after `from .parse import split`.
- A suggestion begins and ends with a statement, never with a comment or a blank line, and it's the
  nearest such range.

A few things can change without a warning, so read the patch:

- Any other object that only the range's variables refer to is now released when the helper returns.
  **So a file lock is let go:** if the range is `lock = open(...)` and `fcntl.flock(lock, ...)`, and
  nothing reads `lock` later, the file closes. The same goes for a file that's only used by its
  descriptor, an object that's only in a `WeakSet`, and a temporary that's made under another name or
  by your own function, or that's kept only by `box.file = ...` or `files.append(...)`.
- An object that the range lets go of, as in `log = None`, may live longer. One from above the range
  may be released sooner, even a temporary folder, if the range can assign its variable: on an exit
  after which that isn't read, the call may set it to None.
- Code that looks at the call stack sees one more frame, and each has only some of the variables. So
  does an `eval` whose namespace turns out to be None, or that's called by another name, and a library
  that reads its caller's variables, as in `df.query("n > @limit")`. Recursion through the range
  reaches half as deep.
- Code that lists the module's names sees the helper, and an `import *` may bring in the same name.
  The helper can hide such a name from a class's body, as in `basename = staticmethod(basename)`. In
  an `__init__.py`, it can clash with a submodule that's only imported by other files, or at run time.
  A function or class that's defined in the range has the helper in its `__qualname__`.
- If an async range catches the closing of its coroutine, by `except:` or `except GeneratorExit:`, the
  rest of the function is skipped.
- If a function that an async helper calls raises `StopIteration`, the helper's caller gets a
  `RuntimeError`. A range isn't refused for a `StopIteration` that the source doesn't show.
- Built-ins and `sys.exit` are taken to do what they usually do, even if they're patched at run time.

## The helper's types

Each parameter gets the type that your function gives its variable, as in
`def add_order(limit: int, order):`. That's the first annotation in the text, on a parameter or in a
statement such as `total: float = 0`. `*args`, `**kwargs` and a variable whose type takes more than
one line stay bare. Defaults aren't copied, and there's no return annotation.

A parameter can't be `Final`, so `Final[int]` gives `int`, and a plain `Final` leaves it bare. So do
`typing.Final` and the like, in quotes or not.

Python runs a header's annotations, so two kinds aren't copied as they are. NOTES.md has the rules.

- One that might fail or have an effect there is put in quotes, as in `order: "Order"` for a class
  that's defined further down or imported under `TYPE_CHECKING`.
- One whose names would mean something else there, such as a class that's local to your function, is
  left out.

Whether a type works is judged by the Python that the command was built with. An imported name inside
brackets is taken to be a type, and a `.`, `[]` or `|` in your own header to be harmless to repeat.
Code that reads annotations at run time sees the helper's too.

A method's parameter whose type is `__qualname__`, `__module__` or a name that the class's body sets
through `locals()` is copied even outside the class, where it may stop the module from loading. A type
checker may also object to two things that run. An annotation in the helper's body may name a type that
stays behind in your function. And the helper may land between `@overload` stubs and their function,
or with `--method`, between a property's getter and its setter.

## Making the helper a method

With `--method`, the helper is a method of the same class, just above the one that it came from. The
range may then use `super()`, `__class__` and private names, and the helper's name may be private.
`extract-function --method account.py 10-11 __wording` gives:

```python
class Account(Base):
    __limit = 100

    def __wording(self):
        text = super().describe()
        text += f" up to {self.__limit}"
        return text

    def describe(self):
        text = self.__wording()
        return text.title()
```

| The method | Its helper | The call |
|-|-|-|
| an ordinary one | an ordinary one | `self.NAME(...)` |
| a `@classmethod`, `__new__`, `__init_subclass__` or `__class_getitem__` | a `@classmethod` | `cls.NAME(...)` |
| any other `@staticmethod` | a `@staticmethod` | `Parser.NAME(...)` |

The name mustn't be one that the file uses for any attribute, binds in any class, or has as a whole
string. In any class, it mustn't have exactly one underscore at each end, as `_label_` does, since
enums reserve such names. A range is refused if its function isn't a method, or the call might not
reach the helper, as when the method assigns `self`. NOTES.md lists those refusals.

Some things aren't seen:

- Classes in other files. A base or a subclass there may use the helper's name, or have a hook that
  runs the method too early or diverts the call. **A private name guards against a subclass
  elsewhere,** since Python mangles it with the class's name. Bases in your own file are found by
  name, so one that a function returns isn't seen either.
- A built-in base's methods. A helper named `items` in a subclass of `dict` overrides that one.
- A `__getattribute__` that a class is given after its body, as in `A.__getattribute__ = guard`.
- Names that are computed at run time, as in `getattr(self, "on_" + event)`, `"{0.size}".format(x)` or
  `self.__dict__.update(options)`. Code that lists the class's names sees the helper. So a `Protocol`
  gains a member, which can make an `isinstance` false. And an enum whose own name starts with an
  underscore won't load with a private helper that ends in one, such as `__label_`.
- A method that's called on an object of an unrelated class, as in `Account.describe(other)` or after
  `m = A.m` in another class, or after its `__class__` is changed. That object has no helper.
- What a function of yours does with a method that the class's body hands it, or that it decorates.
  If it runs the method at once, the helper can't be reached yet.

## What's proved

Python's `ast` and `symtable` describe each function (src/python.py and python/), and Stet builds a
flow graph from that and makes the decisions. The proofs take that description and that graph as
given, so wherever something below is "found", finding it is only tested. They don't show that the
patched program behaves the same, and they say nothing about a run that crashes.

**The range** (src/selection.stet, src/plan.stet, src/suggest.stet)

- A range is selected if, and only if, its code begins and ends with statements of one block of a
  function. Blank lines and comments at its ends don't count. If statements nest as a tree, which is
  only tested, that means that no statement is split.
- No patch is printed for a range that wasn't selected, or in which a yield was found.
- A range is suggested only after a patch has been made for it, with the same name. No patch is made
  with a name that was found to be in use.

**The plan** (src/passage.stet, src/plan.stet), for every path through the graph

A result is a variable that the helper hands back. An exit is the range's end, or a `return`, `break`
or `continue` that leaves it.

- A variable that the range doesn't change is never a result.
- A variable that the range changes is handed back on each exit after which it may be read.
- One that the range was found to set to a temporary file or folder is handed back on each exit after
  which the function may go on, whether or not it's read.
- A range is refused if an exception could leave it after it has changed a variable, and the function
  may then need that variable.
- A variable is a parameter if the helper may read, or hand back, the value that it had before. The
  exception is one that nothing can have set yet, and that's local to the helper too.
- No parameter can be unset where the range begins, and no result where it's handed back.
- No async helper is planned for a range in what was found to be an `except` or `finally` block.
- The plan has every jump out of the range, and every way that the helper can return.

**The helper and its call** (src/protocol.stet, src/helper.stet)

- Each result is in the helper's `return` for each exit that needs it, in the place where the call
  unpacks it. So are the outcome and the returned value. On any other exit, the call may overwrite
  that result, even if the range hadn't changed it yet. It assigns none of the function's other
  variables.
- The call repeats each planned `return`, `break` or `continue`, and makes no jump if the range just
  ended. If the range ends its function, the call may just pass on the returned value.
- The helper's header and its call list just the planned parameters, in the same order. An ordinary
  or class method's header starts with the method's first parameter, and its call leaves that out.
- The helper has the `return` for each planned jump, and the one for the range's end if it needs
  one.

**The helper's types** (src/annotation.stet, src/helper.stet)

- A parameter's type is one that was found for its own variable, and found to mean the same in the
  header. It's only written without quotes if it was found to be harmless there.
- The variable's first annotation decides. If that was found to have a type that's on one line and
  means the same, the parameter gets it. Otherwise the parameter stays bare.
- A parameter that was found to be the function's `*args` or `**kwargs` stays bare.

**A helper that's a method** (src/method.stet, src/plan.stet, src/helper.stet, src/main.stet)

- The helper is a method if, and only if, `--method` is given, and then the range's function was
  found to be one. Its kind and its decorator follow from the method's name and decorators.
- If the call goes through the first parameter, that's a named positional one, and nothing in the
  graph assigns or deletes it. A decorated ordinary method calls it `self`.
- If the call uses the class's name, the class wasn't found to be decorated, directly inside another
  class or bound in another way, nor the method to run while the class is being made.
- No patch is made for a method that the class's body was found to call, or whose call a
  `__getattribute__` was found to intercept.
- No patch is made with a name that's among the attributes that were found, as it's typed or mangled.
- Before a refusal suggests `--method`, the command checks that it would work. That check only passes
  once it has made a patch with `--method`, for the same range and name.

**The patch** (src/main.stet, src/patch.stet, src/location.stet)

- The printed hunks apply exactly to the text that was read, with any byte-order mark. The result is
  that text, with the helper added and the range replaced by the call.
- Only comments come between the helper and the definition that it stands beside, and a `#!` line
  stays first.
- Given the real paths of the file and the working folder, the file counts as outside just if it isn't
  below that folder. If it's inside, the name that's chosen leads to it from there, and if not, it's
  the whole path.

## What's checked on every call

The patched file compiles, each added line is one whole line, and a function's variables have
distinct names.

## What's only tested

- That the description and the graph are true to Python. That includes where statements begin and
  end, finding the yields, the awaits, the `except` and `finally` blocks and the temporaries, where
  the function goes on, and which definition the helper stands beside.
- That results are final when the helper returns, that closures see what they did, and the other
  refusals in NOTES.md.
- That good ranges are accepted: a command that refused every plan would meet the claims about one.
  Also that a suggestion is whole statements, was tried on its own function's graph, and is the
  nearest.
- Reading FIRST-LAST, finding the names that are in use, telling a package's `__init__.py`, rejecting
  a name that enums reserve, and mangling a private one.
- That a valid file never causes a crash.
- All that's found about a method and its class, that `super()` and private names mean what they did,
  and that a refusal suggests `--method` just when it would work.
- Finding the annotations and their order, taking `Final` off, what they mean and whether they're
  harmless in a header, how one is quoted, and that a type never gets a range refused.
- The rest of the helper's text: its indentation, the order of its parts, the code between its
  jumps, the expression that's taken from a `return`, `async`, and `global` and `nonlocal`
  statements.
- Whether a range ends its function, and that `outcome` and `value` hide no outer name.
- That a definition keeps its comment, and that a coding line stays at the top.
- Looking up the real paths, how the name is written at the top of the patch, and that `patch` and
  `git apply` accept it. test/paths.sh has both apply it, for each way to spell a path.

So it's only tested that the patched program behaves the same. test/behavior.py extracts ranges from
random functions, in files with comments, decorators, tabs and other code, and compares what each
does before and after. It checks the patched text, and each refusal of a split statement, against
test/placement.py, which shares no code with the command. test/corners.py compares behavior in the
same way for rarer code, such as hidden built-ins, `eval`, `StopIteration`, temporary files, awaits
that fail and Ctrl-C. test/method_behavior.py and test/method_corners.py do the same with `--method`,
test/type_corners.py for types, and test/packages.py for a package's `__init__.py`. Some of python/ is
only for Python 3.12 and later, so to test that, put such a version first on the PATH.

Most calls take about a tenth of a second. The search for a suggestion never gives up, so it can be
slow if a very long range is refused because of a variable, or can never run: from 2 to 15 seconds
for 300 statements, and a minute or more for 1,000. It's slowest if the file's coding line can't hold
the helper's name, since every range is then tried. That took a minute for 6,000 lines.
