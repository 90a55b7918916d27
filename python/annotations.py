"""Finds the types that a function gives its variables."""
import ast

from layout import end_of, start_of
from scopes import parameters
from stet import Annotation
from surroundings import own_statements


class Annotations:
    """Describes one file's annotations."""

    def __init__(self, layout):
        self.layout = layout

    def describe(self, scope, spellings):
        """Lists those of a function's parameters and of its own statements, in the order of the text."""
        statements = own_statements(scope.node.body, ast.AnnAssign)
        found = [(each.arg, each.annotation) for each in parameters(scope.node.args) if each.annotation]
        found += [(each.target.id, each.annotation) for each in statements if isinstance(each.target, ast.Name)]
        found.sort(key=lambda pair: (pair[1].lineno, pair[1].col_offset))
        return [Annotation(spelled(scope, name, spellings), self.text(node)) for name, node in found]

    def text(self, node):
        return self.layout.between(start_of(node), end_of(node)) if node.lineno == node.end_lineno else None


def starred_parameters(scope, spellings):
    return [spelled(scope, each.arg, spellings) for each in (scope.node.args.vararg, scope.node.args.kwarg) if each]


def spelled(scope, name, spellings):
    """Gives a variable the name that it has among the function's variables."""
    return spellings.get(scope.mangle(name), scope.mangle(name))
