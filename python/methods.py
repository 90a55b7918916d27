"""Describes methods and their classes, for a helper that's to be a method too."""
import ast

from scopes import is_private
from stet import Class, Method
from surroundings import identifiers


def describe_method(scope):
    """Returns None for a function that isn't a method."""
    node, owner = scope.node, scope.parent
    # After `global f`, a class's `def f` makes a plain function.
    if not isinstance(owner.node, ast.ClassDef) or not owner.is_local(owner.mangle(node.name)):
        return None
    return Method(
        name=node.name,
        decorators=[plain_name(each) for each in node.decorator_list],
        has_positional_parameter=bool(node.args.posonlyargs or node.args.args),
        owner=Class(name=owner.node.name),
    )


def private_spellings(scope):
    """Maps `_C__x` to `__x`, for each private name in a method of C."""
    return {scope.mangle(name): name for node in ast.walk(scope.node) for name in identifiers(node) if is_private(name)}


def plain_name(node):
    match node:
        case ast.Name(id=name) | ast.Attribute(value=ast.Name(id="builtins"), attr=name):
            return name
    return ""
