"""Pairs each function and class with its symbol table."""
import ast
import builtins
import collections
import functools
import itertools
import re
import symtable
import sys

from layout import end_of, start_of
from names import bound_by_node, mangle
from walks import DEFINITIONS, FUNCTIONS, own_nodes, own_statements

# The `site` module adds these to an ordinary Python, but isn't loaded in ours.
SITE_BUILTINS = "copyright credits exit help license quit".split()


class Scope:
    def __init__(self, node, table, parent=None):
        self.node, self.table, self.parent = node, table, parent
        self.names = set(table.get_identifiers())
        self.tables = {(child.get_name(), child.get_lineno()): child for child in table.get_children()}
        self.class_name = node.name if isinstance(node, ast.ClassDef) else parent and parent.class_name
        self.module = parent.module if parent else self

    @staticmethod
    def of_module(tree, source):
        if sys.version_info >= (3, 12):
            source = with_generators(tree, source)
        return Scope(tree, symtable.symtable(source, "<source>", "exec"))

    def table_of(self, definition):
        return self.tables[definition.name, definition.lineno]

    def functions(self):
        """Lists the scopes of all the functions below this one, in the order of the text."""
        found = []
        for definition in own_statements(self.node.body, DEFINITIONS):
            child = Scope(definition, self.table_of(definition), self)
            found += [child] * isinstance(definition, FUNCTIONS) + child.functions()
        return found

    def outermost_class_or_self(self):
        """A function that's defined beside this one sees all the same outer names as this function."""
        return self.parent.outermost_class_or_self() if isinstance(self.parent.node, ast.ClassDef) else self

    def mangle(self, name):
        return mangle(self.class_name or "", name)

    def is_local(self, mangled):
        return mangled in self.names and is_local(self.table.lookup(mangled))

    def owner_of(self, mangled):
        """Gives the scope whose variable this scope's own code means by a name. A built-in is the module's."""
        scope = self
        while scope.parent:
            if (scope is self or isinstance(scope.node, FUNCTIONS)) and mangled in scope.names:
                if scope.is_local(mangled):
                    return scope
                if scope.table.lookup(mangled).is_declared_global():
                    break
            scope = scope.parent
        return self.module

    def is_builtin(self, name):
        """True if nothing in the file can hide the built-in with this name."""
        return not self.hides_builtin(name) and not self.module.has_star_import

    def hides_builtin(self, name):
        if not self.parent:
            return name in self.bound_globals
        return isinstance(self.node, FUNCTIONS) and self.is_local(name) or self.parent.hides_builtin(name)

    def global_names(self):
        used = [symbol.get_name() for symbol in all_symbols(self.table) if symbol.is_global()]
        return sorted({*self.names, *used, *dir(builtins), *SITE_BUILTINS})

    @functools.cached_property
    def nearby_names(self):
        outer = self.outermost_class_or_self().parent
        return outer.nearby_names if outer.parent else sorted({each.get_name() for each in all_symbols(self.table)})

    @functools.cached_property
    def bound_globals(self):
        symbols = self.table.get_symbols() + [each for each in all_symbols(self.table) if each.is_declared_global()]
        return {symbol.get_name() for symbol in symbols if is_bound(symbol)}

    @functools.cached_property
    def calls(self):
        """Maps each expression that's called to its call."""
        return {node.func: node for node in ast.walk(self.node) if isinstance(node, ast.Call)}

    @functools.cached_property
    def binding_counts(self):
        """Counts the places that bind each name, in this scope or any below it."""
        return collections.Counter(name for node in ast.walk(self.node) for name in bound_by_node(node))

    @functools.cached_property
    def top_statements(self):
        return set(self.node.body)

    @functools.cached_property
    def declaration_lines(self):
        """Maps each name that this scope declares `global` or `nonlocal` to the last line that does."""
        statements = [node for node in own_nodes(self.node.body) if isinstance(node, (ast.Global, ast.Nonlocal))]
        return {self.mangle(name): statement.lineno for statement in statements for name in statement.names}

    @functools.cached_property
    def definitions_in_loops(self):
        loops = [node for node in own_nodes(self.node.body) if isinstance(node, (ast.For, ast.AsyncFor, ast.While))]
        return set(own_statements(loops, DEFINITIONS))

    @functools.cached_property
    def has_star_import(self):
        return any(isinstance(node, ast.alias) and node.name == "*" for node in ast.walk(self.node))

    @functools.cached_property
    def rebinds_sys(self):
        """True if anything in the file but `import sys` binds that name."""
        symbols = [symbol for symbol in all_symbols(self.table) if symbol.get_name() == "sys"]
        if any(symbol.is_assigned() or symbol.is_parameter() for symbol in symbols):
            return True
        return any(
            (alias.asname or alias.name) == "sys" and (alias.name != "sys" or isinstance(node, ast.ImportFrom))
            for node in ast.walk(self.node)
            if isinstance(node, (ast.Import, ast.ImportFrom))
            for alias in node.names
        )


def with_generators(tree, source):
    """Turns `[a for b in c]` and the like into `([a] for b in c)`, on the same lines.

    From Python 3.12, symtable merges a comprehension's names with those around it, but not a generator's.
    """
    text = bytearray(source.encode())
    line_starts = [0, *itertools.accumulate(len(line) + 1 for line in text.split(b"\n"))]
    up_to_clause = re.compile(rb"(#.*|[\s)\\])*")

    def offset(position):
        return line_starts[position.line - 1] + position.column

    edits = []
    for node in ast.walk(tree):
        if isinstance(node, (ast.ListComp, ast.SetComp, ast.DictComp)):
            item = node.value if isinstance(node, ast.DictComp) else node.elt
            start, end = offset(start_of(node)), offset(end_of(node))
            clause = up_to_clause.match(text, offset(end_of(item))).end()
            edits += [(start, start, b"("), (clause, clause, text[end - 1 : end]), (end - 1, end, b")")]
    for start, end, replacement in sorted(edits, reverse=True):
        text[start:end] = replacement
    return text.decode()


def outer_names(table):
    """Lists the enclosing functions' variables that a scope uses, each with whether it changes it."""
    found = [(symbol.get_name(), is_bound(symbol)) for symbol in table.get_symbols() if symbol.is_free()]
    inner = [pair for child in table.get_children() for pair in outer_names(child)]
    if table.get_type() == "class":  # Of its own names, its methods see only __class__.
        return found + [(name, changes) for name, changes in inner if name != "__class__"]
    return found + [(name, changes) for name, changes in inner if table.lookup(name).is_free()]


def all_symbols(table):
    symbols = table.get_symbols()
    for child in table.get_children():
        symbols += all_symbols(child)
    return symbols


def is_bound(symbol):
    return symbol.is_assigned() or symbol.is_imported()


def is_local(symbol):
    # symtable mistakes a function named "top" for the module, so is_local isn't enough.
    return symbol.is_local() and not symbol.is_declared_global() and not symbol.is_free()
