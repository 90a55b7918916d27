# Notes

## Rules that must always hold

README.md's limits list the known cases in which a patch still breaks rule 1, 2 or 8.

1. The patched program does what mine did, also while it handles an exception or Ctrl-C.
2. Every value that the range changes, and that's needed later, is handed back, or else the range is
   refused. A temporary file or folder that it gives a variable is needed whenever my function goes on.
3. The helper is never passed a variable that might be unset.
4. My text outside the range is unchanged, apart from the inserted helper.
5. A range that splits a statement or yields is refused.
6. A range that's suggested can be extracted with the same name and options, and begins and ends with
   a statement. It's the nearest of those that do.
7. A patch for a file inside the working folder applies there, by `patch -p1` and by `git apply -p1`,
   to the file that was read, however I spelled its path.
8. With `--method`, the call reaches the new helper, whichever subclass the object belongs to, and the
   helper neither hides nor overrides anything that my file uses.
9. A helper's parameter never gets a type that I didn't give its variable. A type never gets a range
   refused, and never changes its call.
10. A valid file gets a patch, a refusal or an error message, never a crash.

## Other rules

### The helper and its call

- The helper goes just above the function, its decorators and its comment, in the same scope. For a
  method, it goes above the class. With `--method`, it goes above the method, at the same indentation,
  and one blank line follows it. A `#!` or coding line stays at the top.
- It's `async` if the range awaits.
- Comments at the ends of the range move with it, and blank lines there stay.
- Parameters and results are in the order that the function first uses them. Private variables keep
  their spelling.
- A variable that nothing can have set yet isn't passed, so the range may read it as it did before.
- A `global` or `nonlocal` statement is repeated on whichever side needs it.

### The helper's name

- It can't start with two underscores, unless `--method` is given and it doesn't end with two. With
  `--method`, it can't have exactly one at each end as it's typed, since enums reserve such names as
  `_label_`. `_` alone is allowed.
- It can't be in use. It's in use if it's:
  - a built-in's, or a global that the file defines or reads. One that only an `import *` brings in
    isn't known unless the file reads it, and a class's body that reads it and also binds it doesn't
    count.
  - any name in the range's function, in the functions around that, or in the functions inside those
  - without `--method`, a module's, in a file that's named `__init__.py` as it's typed or once links
    are followed. That's each part of the dotted name of each module that it imports, anywhere. A name
    after `from ... import` counts only where it could be the package's own submodule: in
    `from . import x` or `from .. import x`, and in `from pkg import x` if the file's folder is pkg.
  - with `--method`, an attribute's: anywhere in the file, it follows a dot, is bound in a class's
    body, or is the whole of a string. `case Point(x=0)` uses the attribute `x`, and `self.__x` in
    class C uses `_C__x` too.
  - with `--method`, a private name whose mangled form is in use

### What may run, and what's needed

- A variable is given a temporary if it's assigned from an expression that makes one: by `=`, `+=`,
  `:=`, unpacking, a `for` or a `case`, or by an inner function through `nonlocal`. A call in a lambda
  counts too, unless that lambda is the whole expression.
- The function goes on if any statement can run, even `pass`, or if a `with` around the range has yet
  to close. An exception that only passes out through `with open(...)` doesn't count.
- A statement that calls `sys.exit(...)` is taken never to finish, unless the file gives the name
  `sys` another meaning anywhere. An `assert` may be skipped.
- Any loop may raise each time that it goes round, as Ctrl-C makes it do, even `while True: pass`.
- A lambda or a generator expression may run at any later time, unless it goes straight to a
  built-in that uses it up, such as `sum` or `sorted`, or to a string literal's `join`, and that call
  has just one positional argument.

### Refusals

- A range is also refused if:
  - it isn't inside a function, can never run, or has the function's docstring
  - a value that it would hand back might be unset, be lost in an exception, or be changed by a
    `finally` after a jump
  - it shares a variable with a closure, and one of them might miss the other's change
  - it deletes a variable that it would be passed, or has the only binding of one that stays in use
    and isn't handed back
  - it awaits inside a `with` or a `try` with handlers, and either that names `StopIteration`, or
    the range raises one, uses `__next__` or calls `next` with no default
  - it has a bare `raise` without the `except*` that it's in
  - its function, or the one that the helper would go in, calls `locals()`, `vars()` or `dir()` with
    no argument, calls `eval` or `exec` with no namespace, passes on `locals`, `eval`, `exec` or a
    method's `super`, or reads `f_locals` straight from `currentframe()` or `_getframe()`
  - its lines mix tabs and spaces in ways that can't be indented together
- The nearest range is the one whose first and last lines move least in total. A tie goes to the
  longer range, and then the earlier. It may be in another function.

### Files

- A pipe, such as /dev/stdin, is in no folder, so its patch names it as it was typed. Every file is
  outside a working folder that has no path, as when it's been removed.
- A file is rejected if it has a lone carriage return, a statement that starts with a lone
  backslash, a last line that a backslash continues, or a coding line by which it doesn't read the
  same as UTF-8. It needs no final newline.

### A parameter's type

- If the variable's first annotation can't be used, the parameter stays bare. `*args` and `**kwargs`
  stay bare even if a statement annotates them.
- For `Final[T]`, the rules below apply to `T` alone. `Final` goes by its spelling, bare or after a
  dot, and in quotes or not, so one that's imported under another name is copied. It's also found as
  the type in an `Annotated`, whose metadata is then dropped. A `Final` that doesn't hold just one type
  leaves the parameter bare. So does one in quotes that's all ASCII, but has an escape for a character
  that isn't.
- It's copied as it's written, but without parentheses around the whole of it. Those don't count
  toward its lines either. It counts toward the header's length.
- It's left out if a name in it, even in a string, would mean something else in the helper's header:
  - a statement's annotation uses one of the function's own names, or with `--method`, one that the
    class's body binds anywhere
  - the helper is outside the class, and the annotation uses `Self`, `__class__` or a private name,
    or is a parameter's and uses a name that the class's body binds anywhere
- It's put in quotes unless it's known to be harmless to run where the helper is defined. That's so if:
  - the file has `from __future__ import annotations`
  - it's a parameter's, has no call or the like, and Python was about to run it anyway
  - each name in it is sure to be set by then, and each `.`, `[]` and `|` is known to work. That's
    known of built-ins, of `collections`, `collections.abc`, `datetime`, `decimal`, `fractions`,
    `pathlib`, `re` and `typing`, of `|` on the file's own plain classes and dataclasses, and of its
    aliases for those. After an `import *`, it's known of nothing.
- It's also quoted if Python wouldn't compile it in the header: it has 200 levels of brackets, or a
  name that the helper's scope declares `global` or `nonlocal` further down. So is one from a quoted
  `Final` that has hundreds of parts.

### With `--method`

- A method under an `if` or a `try` in the class's body is still a method.
- An ordinary or class method's helper has the method's first parameter as its own, whatever that's
  named, and is called through it. An `__init_subclass__` or `__class_getitem__` that's marked as
  static gets a static helper, since Python doesn't give it the class.
- A range is also refused if:
  - its own function isn't a method
  - the class's body calls the method, or uses it as a decorator, after defining it. That includes a
    call by another name that it's given there, and one by `map`, `filter`, `reduce`, or the `key` of
    a sort, `min` or `max`. An enum's `_generate_next_value_` always counts.
  - the class's body lists its own names by `locals()`, `vars()` or `dir()`. It may index or update
    them, and a function around the class may list its own.
  - the class's body changes an ordinary method's kind, as in `m = staticmethod(m)`
  - the call would go through the first parameter, but there's no named positional one, or it's
    assigned or deleted anywhere in the method, even by an inner function
  - an otherwise ordinary method has a decorator, and its first parameter isn't named `self`. To
    hand it to anything but `property` in the class's body counts as decorating it.
  - the call would use the class's name, but the class is decorated, is directly inside another
    class, or has a name that the file also binds in another way. A `global` or `nonlocal` statement
    for the name counts. So does a loop around the class, if the method uses `super()` or `__class__`.
  - the call would use the class's name, but that's private, or the method may run while the class is
    being made. That's so if its name can be reached from a base's `__init_subclass__`, a metaclass's
    `__new__` or `__init__`, any `__set_name__`, or an enum's `__new__` or `__init__`.
  - a `__getattribute__` that a class's body defines in the file, even a harmless one, may be asked for
    the helper, in the class, a subclass or any base of those. For a class or static method, it's a
    metaclass's that counts.
  - the file hides the built-in `classmethod` or `staticmethod` that the helper needs
  - it has `super()` in a static method, whose first parameter the helper wouldn't be passed
