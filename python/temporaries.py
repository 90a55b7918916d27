"""Finds the variables that are given a temporary file or folder, which lasts only while it's held."""
import ast

from names import bound_by_target, last_name

MAKERS = {"TemporaryDirectory", "NamedTemporaryFile", "TemporaryFile"}


def holders(node):
    """Lists the names that this node assigns from an expression that makes one. `with ... as` isn't among them."""
    match node:
        case ast.Assign():
            value, targets = node.value, node.targets
        case ast.AnnAssign() | ast.AugAssign() | ast.NamedExpr() if node.value:
            value, targets = node.value, [node.target]
        case ast.For() | ast.AsyncFor():
            value, targets = node.iter, [node.target]
        case ast.Match():
            value, targets = node.subject, [case.pattern for case in node.cases]
        case _:
            return []
    return [name for target in targets for name in bound_by_target(target)] if calls_maker(value) else []


def calls_maker(value):
    # A lambda that's only stored calls nothing yet. One that's part of a larger expression might.
    evaluated = value.args if isinstance(value, ast.Lambda) else value
    return any(isinstance(part, ast.Call) and last_name(part.func) in MAKERS for part in ast.walk(evaluated))
