# extract-function

Turns some lines of a Python function into a helper, and prints the change as a patch. It works out
the helper's parameters and results, and how a `return`, `break` or `continue` gets back to the
caller. It never writes a file, and never runs your code.

Build it with `stet release -o out/extract-function`, which needs Python 3.11 or later, and keep all
of out/ together.

    extract-function FILE FIRST-LAST NAME

Given this orders.py:

```python
def total(orders, limit):
    amount = 0
    for order in orders:
        if order.canceled:
            continue
        amount += order.price
        if amount > limit:
            return None
    return amount
```

`extract-function orders.py 4-8 add_order | patch -p1` makes it:

```python
def add_order(limit, amount, order):
    if order.canceled:
        return "continue", None, amount
    amount += order.price
    if amount > limit:
        return "return", None, None
    return None, None, amount


def total(orders, limit):
    amount = 0
    for order in orders:
        outcome, value, amount = add_order(limit, amount, order)
        if outcome == "return":
            return value
        if outcome == "continue":
            continue
    return amount
```

A range that splits a statement, yields or might pass an unset variable is refused, as are the others
in NOTES.md. On the original file:

    $ extract-function orders.py 4-7 add_order
    extract-function: can't extract lines 4-7: it splits a statement
    extract-function: the nearest range that can be extracted is 4-8

It exits with 0 for a patch, 1 for a refusal, 2 for a bad argument or file, and 3 if the output was
lost. Files have to be UTF-8, with the syntax of Python 3.11 or earlier.

Two things can change that the source doesn't show, so read the patch. An object that only the
range's variables refer to, such as a `NamedTemporaryFile`, is now released when the helper returns.
And code that looks at the call stack sees one more frame.

## What's proved

Python's `ast` and `symtable` describe each function (src/python.py and python/), and Stet builds a
flow graph from that and makes the decisions. For every path through that graph, a plan that's
accepted has these properties:

- A variable that the range changes, and that may be read after the range ends or jumps, is among
  the results for that exit.
- No change in the range is needed after an exception that leaves the range.
- No parameter can be unset where the range begins.

It's also proved that no plan is accepted for a range in which a yield was found, and that the
patch's rows are the file's own lines, with only the helper added and the range replaced.

## What's only tested

- That the graph is true to Python, finding the yields, and refusing a range that splits a statement.
- That the helper gets every value that it reads, that its results are set and final when it returns,
  and that closures see what they did.
- That good ranges are accepted, and that a suggestion is the nearest one.
- Writing the plan as Python, and the rows as a unified diff, with any byte-order mark.

So it's only tested that the patched program behaves the same. test/behavior.py extracts ranges from
random functions, and compares what each does before and after. On every run, the command also checks
that the patched file compiles.

Most calls take about a tenth of a second. The search for a suggestion can be slow if a very long
range is refused because of a variable: a second for 300 statements, and 25 seconds for 1,000.
