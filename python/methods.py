"""Describes methods and their classes, for a helper that's to be a method too."""
import ast
import collections

from scopes import binds, is_private, mangle, own_nodes
from stet import Class, Method
from surroundings import identifiers, walk


class Methods:
    """Describes one file's methods, and reads each class only once."""

    def __init__(self):
        self.bodies = {}

    def describe(self, scope):
        """Returns None for a function that isn't a method."""
        node, owner = scope.node, scope.parent
        # After `global f`, a class's `def f` makes a plain function.
        if not isinstance(owner.node, ast.ClassDef) or not owner.is_local(owner.mangle(node.name)):
            return None
        if owner not in self.bodies:
            self.bodies[owner] = ClassBody(owner), self.describe_class(owner)
        body, described = self.bodies[owner]
        return Method(
            name=node.name,
            decorators=[plain_name(each) for each in node.decorator_list],
            has_positional_parameter=bool(node.args.posonlyargs or node.args.args),
            is_called_by_class=body.calls(node),
            owner=described,
        )

    def describe_class(self, scope):
        node = scope.node
        return Class(
            name=node.name,
            is_decorated=bool(node.decorator_list),
            is_in_class=isinstance(scope.parent.node, ast.ClassDef),
            is_name_rebound=scope.module.binding_counts[node.name] > 1,
        )


class ClassBody:
    """What a class's own statements do with its methods, before the class exists."""

    def __init__(self, scope):
        self.scope = scope
        nodes = own_nodes(scope.node.body)
        self.has_loop = any(isinstance(node, (ast.For, ast.While)) for node in nodes)
        self.last_calls = collections.defaultdict(int)  # from each name to the last line that calls it
        for callee in [callee for node in nodes for callee in callees(node)]:
            name = scope.mangle(function_name(callee))
            self.last_calls[name] = max(self.last_calls[name], callee.lineno)

    def calls(self, method):
        # Above the method, its name means something else.
        return self.last_calls[self.scope.mangle(method.name)] > (0 if self.has_loop else method.end_lineno)


def callees(node):
    return [node.func] if isinstance(node, ast.Call) else getattr(node, "decorator_list", [])


def function_name(node):
    """Gives f for `f`, and for another way to the same function, such as `f.__func__`."""
    match node:
        case ast.Name():
            return node.id
        case ast.Attribute(attr="__func__" | "__wrapped__" | "__call__" | "__get__" | "fget" | "fset" | "fdel"):
            return function_name(node.value)
    return ""


def member_names(tree):
    """Lists every name that the file may use for an attribute, both as it's written and as it's mangled."""
    names = attribute_names([tree])
    for node in ast.walk(tree):
        if isinstance(node, ast.ClassDef):
            bound = {name for each in own_nodes(node.body) for name in binds(each)}
            names |= bound | {mangle(node.name, name) for name in bound | attribute_names(node.body)}
    return sorted(names)


def attribute_names(statements):
    nodes = walk(statements)
    # An f-string's text is only a part of it, if it has anything else.
    parts = {part for node in nodes if isinstance(node, ast.JoinedStr) and len(node.values) > 1 for part in node.values}
    names = set()
    for node in nodes:
        match node:
            case ast.Attribute():
                names.add(node.attr)
            case ast.MatchClass():  # `case Point(x=0)` reads `.x`.
                names.update(node.kwd_attrs)
            case ast.Constant(value=str()) if node.value.isidentifier() and node not in parts:
                names.add(node.value)
    return names


def private_spellings(scope):
    """Maps `_C__x` to `__x`, for each private name in a method of C."""
    return {scope.mangle(name): name for node in ast.walk(scope.node) for name in identifiers(node) if is_private(name)}


def plain_name(node):
    match node:
        case ast.Name(id=name) | ast.Attribute(value=ast.Name(id="builtins"), attr=name):
            return name
    return ""
