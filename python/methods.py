"""Describes methods and their classes, for a helper that's to be a method too."""
import ast

from class_body import ClassBody
from hierarchy import Hierarchy
from names import bound_by_node, identifiers, is_private, mangle, plain_name
from stet import Class, Method
from walks import all_nodes, own_nodes

DECORATORS = ["classmethod", "staticmethod"]


class Methods:
    """Describes one file's methods, and reads each class only once."""

    def __init__(self, tree):
        self.hierarchy, self.classes = Hierarchy(tree), {}

    def describe(self, scope):
        """Returns None for a function that isn't a method."""
        node, owner = scope.node, scope.parent
        # After `global f`, a class's `def f` makes a plain function.
        if not isinstance(owner.node, ast.ClassDef) or not owner.is_local(owner.mangle(node.name)):
            return None
        if owner not in self.classes:
            body = ClassBody(owner)
            self.classes[owner] = body, self.hierarchy.used_in_creation(owner.node), self.describe_class(owner, body)
        body, used_in_creation, described = self.classes[owner]
        return Method(
            name=node.name,
            decorators=[plain_name(each) for each in node.decorator_list],
            has_positional_parameter=bool(node.args.posonlyargs or node.args.args),
            uses_class="__class__" in scope.names,
            is_called_by_class=body.is_called(node),
            is_used_in_creation=not used_in_creation.isdisjoint({node.name, *body.names_of(node)}),
            wrappers=body.wrappers(node),
            owner=described,
        )

    def describe_class(self, scope, body):
        node = scope.node
        for_objects, for_classes = self.hierarchy.intercepted
        return Class(
            name=node.name,
            is_decorated=bool(node.decorator_list),
            is_in_class=isinstance(scope.parent.node, ast.ClassDef),
            is_name_rebound=scope.module.binding_counts[node.name] > 1,
            is_in_loop=node in scope.parent.definitions_in_loops,
            hidden_decorators=[name for name in DECORATORS if scope.is_local(name) or scope.hides_builtin(name)],
            intercepts_objects=node in for_objects,
            intercepts_class=node in for_classes,
            lists_its_names=body.lists_its_names(),
        )


def member_names(tree):
    """Lists every name that the file may use for an attribute, both as it's written and as it's mangled."""
    names = attribute_names([tree])
    for node in ast.walk(tree):
        if isinstance(node, ast.ClassDef):
            bound = {name for each in own_nodes(node.body) for name in bound_by_node(each)}
            names |= bound | {mangle(node.name, name) for name in bound | attribute_names(node.body)}
    return sorted(names)


def attribute_names(statements):
    nodes = all_nodes(statements)
    # An f-string's text is only a part of it, if it has anything else.
    parts = {part for node in nodes if isinstance(node, ast.JoinedStr) and len(node.values) > 1 for part in node.values}
    names = set()
    for node in nodes:
        match node:
            case ast.Attribute():
                names.add(node.attr)
            case ast.MatchClass():  # `case Point(x=0)` reads `.x`.
                names.update(node.kwd_attrs)
            case ast.Constant(value=str()) if node.value.isidentifier() and node not in parts:
                names.add(node.value)
    return names


def private_spellings(scope):
    """Maps `_C__x` to `__x`, for each private name in a method of C."""
    return {scope.mangle(name): name for node in ast.walk(scope.node) for name in identifiers(node) if is_private(name)}
