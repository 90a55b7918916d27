"""Finds what ties a function's statements to the place where they stand, apart from its variables."""
import ast

from scopes import is_private
from stet import Obstacle, ObstacleKind


def obstacles(scope):
    """Lists those that are obstacles at any depth. lowering.py finds the ones in the function's own frame."""
    body = scope.node.body
    found = []
    if ast.get_docstring(scope.node, clean=False) is not None:
        found.append(Obstacle(body[0].lineno, ObstacleKind.docstring))
    for node in walk(body):
        if scope.class_name and finds_own_class(node):
            found.append(Obstacle(node.lineno, ObstacleKind.uses_super))
        if scope.outermost_class_or_self() is not scope and any(is_private(name) for name in identifiers(node)):
            found.append(Obstacle(node.lineno, ObstacleKind.private_name))
    return found


def finds_own_class(node):
    match node:
        case ast.Call(func=ast.Name(id="super"), args=[]) | ast.Name(id="__class__"):
            return True
    return False


def inspects_frame(call):
    match call:
        case ast.Call(func=ast.Name(id="locals" | "vars" | "dir"), args=[]):
            return True
        case ast.Call(func=ast.Name(id="eval" | "exec"), args=[_] | [_, ast.Constant(value=None)]):
            return True
    return False


def walk(statements):
    return [node for statement in statements for node in ast.walk(statement)]


def identifiers(node):
    """Lists the names in a node's own fields, of variables, attributes or anything else."""
    if isinstance(node, ast.Constant):
        return []
    fields = [value if isinstance(value, list) else [value] for _, value in ast.iter_fields(node)]
    return [part for values in fields for value in values if isinstance(value, str) for part in value.split(".")]
