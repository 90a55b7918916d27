"""Finds whether an annotation would run in a helper's header with no error and no effect."""
import __future__
import ast
import builtins
import collections
import functools

from names import bound_by_node, bound_by_targets_of, is_private, mangle
from stand_ins import FAILED, builtin_stand_in, global_stand_ins, try_out
from walks import DEFINITIONS, FUNCTIONS, bodies, parameters

# What a type is made of. Anything else, such as a call, might have an effect.
PLAIN_NODES = (ast.Name, ast.Constant, ast.Attribute, ast.Subscript, ast.Slice, ast.Starred, ast.Tuple, ast.List,
               ast.BinOp, ast.UnaryOp, ast.expr_context, ast.operator, ast.unaryop)


class Rehearsal:
    """Answers for one file. The helper is defined just above the definition of the scope `home`."""

    def __init__(self, module):
        self.module, self.set_spans = module, {}
        imports = [each for each in module.node.body if isinstance(each, ast.ImportFrom) and each.module == "__future__"]
        self.is_postponed = any(alias.name == "annotations" for each in imports for alias in each.names)

    def is_harmless(self, node, text, home, runs_anyway):
        """`runs_anyway` says that Python can't get through `home` without running the annotation."""
        if runs_anyway and (self.is_postponed or self.is_repeatable(node, home)):
            return True
        return (self.is_postponed or self.is_sure_to_work(node, home)) and self.fits_in_header(text)

    def is_repeatable(self, node, home):
        parts = list(ast.walk(node))
        names = [home.parent.mangle(part.id) for part in parts if isinstance(part, ast.Name)]
        return all(isinstance(part, PLAIN_NODES) for part in parts) and self.set_in_passing.isdisjoint(names)

    def is_sure_to_work(self, node, home):
        names = {part.id: home.parent.mangle(part.id) for part in ast.walk(node) if isinstance(part, ast.Name)}
        if not all(self.is_set(name, home) and not is_declared_below(name, home) for name in names.values()):
            return False
        return try_out(node, lambda name: self.stand_in(names[name], home)) is not FAILED

    def stand_in(self, name, home):
        is_global = home.parent.owner_of(name) is self.module and name in self.module.bound_globals
        return self.globals[name] if is_global and name in self.globals else builtin_stand_in(home.parent, name)

    def fits_in_header(self, text):
        """A header adds one more level of brackets, and Python has a limit."""
        flags = __future__.annotations.compiler_flag * self.is_postponed
        try:
            compile(f"def f(x: {text}): pass", "<header>", "exec", flags, dont_inherit=True)
        except (SyntaxError, ValueError, MemoryError):
            return False
        return True

    def is_set(self, name, home):
        owner = home.parent.owner_of(name)
        if owner is self.module and name not in owner.bound_globals:
            return hasattr(builtins, name)
        if owner not in self.set_spans:
            self.set_spans[owner] = set_spans(owner)
        return name not in self.deleted and any(home.node.lineno in span for span in self.set_spans[owner][name])

    @functools.cached_property
    def globals(self):
        return global_stand_ins(self.module, self.set_in_passing)

    @functools.cached_property
    def set_in_passing(self):
        """The names that a decorator, a default or a class's body may set for the code around it."""
        return self.names_in((ast.Global, ast.Nonlocal, ast.NamedExpr))

    @functools.cached_property
    def deleted(self):
        return self.names_in((ast.Delete, ast.ExceptHandler))

    @functools.cached_property
    def all_nodes(self):
        return list(ast.walk(self.module.node))

    def names_in(self, kinds):
        """Lists the names that nodes of these kinds bind or unbind anywhere in the file, as any class may mangle them."""
        nodes = [node for node in self.all_nodes if isinstance(node, kinds)]
        names = {name for node in nodes for name in bound_by_targets_of(node) + bound_by_node(node)}
        private = [name for name in names if is_private(name)]
        classes = [node for node in self.all_nodes if isinstance(node, ast.ClassDef)] if private else []
        return names | {mangle(each.name, name) for each in classes for name in private}


def is_declared_below(name, home):
    """Python rejects a name that's used above its `global` or `nonlocal` statement."""
    return home.parent.declaration_lines.get(name, 0) > home.node.lineno


def set_spans(scope):
    """Maps each of a scope's names to the ranges of lines that can't be reached until it's been set."""
    spans = collections.defaultdict(list)

    def set_by_block(statements):
        found = set()
        for statement in statements:
            for name in set_by(statement) - found:
                spans[scope.mangle(name)].append(range(statement.end_lineno + 1, statements[-1].end_lineno + 1))
                found.add(name)
        return found

    def set_by(statement):
        if isinstance(statement, DEFINITIONS):
            return {statement.name}
        blocks = [set_by_block(body) for body in bodies(statement)]
        match statement, blocks:
            case ast.Import() | ast.ImportFrom(), _:
                return {name for alias in statement.names for name in bound_by_node(alias)}
            case ast.Assign() | ast.AnnAssign(), _ if statement.value:
                return set(bound_by_targets_of(statement))
            case ast.If(), [then, otherwise, _]:
                return then & otherwise
            case ast.Try(), [body, otherwise, _, *handlers]:  # `bodies` lists three for each clause.
                return (body | otherwise).intersection(*handlers[::3])
        return set()

    for parameter in parameters(scope.node.args) if isinstance(scope.node, FUNCTIONS) else []:
        spans[scope.mangle(parameter.arg)].append(range(scope.node.end_lineno + 1))
    set_by_block(scope.node.body)
    return spans
