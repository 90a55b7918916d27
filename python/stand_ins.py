"""Tries a type's operators on stand-ins for its names, so that none of the user's code has to run."""
import ast
import builtins
import collections
import importlib
import types

from names import bound_by_node, last_name
from walks import own_nodes

UNKNOWN = object()  # It may go inside brackets, but has no `.`, `[]` or `|` of its own.
FAILED = object()

# These stand in for themselves. No other module is ever imported.
STANDARD_MODULES = "collections collections.abc datetime decimal fractions pathlib re typing".split()


def try_out(node, stand_in):
    """Returns FAILED if the expression raises, or has anything but names, constants, `.`, `[]` and `|`."""
    def value(node):
        match node:
            case ast.Name():
                return stand_in(node.id)
            case ast.Constant() | ast.UnaryOp():
                return ast.literal_eval(node)
            case ast.Tuple():
                return tuple([value(item) for item in node.elts])
            case ast.List():
                return [value(item) for item in node.elts]
            case ast.Attribute() if (found := member(value(node.value), node.attr)) is not UNKNOWN:
                return found
            case ast.Subscript():
                return value(node.value)[value(node.slice)]
            case ast.BinOp(op=ast.BitOr()):
                return value(node.left) | value(node.right)
        raise TypeError("it isn't known to work")

    try:
        return value(node)
    except Exception:  # Each type has its own objections.
        return FAILED


def global_stand_ins(module, unsteady):
    """Maps each name that only one top-level statement binds to a stand-in. Other code may set those in `unsteady`."""
    counts = collections.Counter(name for node in own_nodes(module.node.body) for name in bound_by_node(node))
    found = {}

    def stand_in(name):
        return found[name] if name in found else builtin_stand_in(module, name)

    for statement in [] if module.has_star_import else module.node.body:
        for name, value in bindings(statement, stand_in):
            if counts[name] == 1 and name not in unsteady:
                found[name] = value
    return found


def builtin_stand_in(scope, name):
    return member(builtins, name) if scope.is_builtin(name) else UNKNOWN


def bindings(statement, stand_in):
    match statement:
        case ast.Import():  # `import a.b` binds a.
            return [
                (name, standard(each.name if each.asname else name))
                for each in statement.names
                for name in bound_by_node(each)
            ]
        case ast.ImportFrom(level=0):
            return [(each.asname or each.name, member(standard(statement.module), each.name)) for each in statement.names]
        case ast.ClassDef(keywords=[]) if all(map(is_dataclass, statement.decorator_list)):
            return [(statement.name, type(statement.name, (), {}))]
        case ast.Assign(targets=[ast.Name(id=name)]) | ast.AnnAssign(target=ast.Name(id=name)) if statement.value:
            value = try_out(statement.value, stand_in)
            return [] if value is FAILED else [(name, value)]
    return []


def standard(module_name):
    return importlib.import_module(module_name) if module_name in STANDARD_MODULES else UNKNOWN


def member(module, name):
    """Gives one of a standard module's public names. A submodule may be loaded here, and not by the user's file."""
    found = getattr(module, name, UNKNOWN) if isinstance(module, types.ModuleType) else UNKNOWN
    return UNKNOWN if name.startswith("_") or isinstance(found, types.ModuleType) else found


def is_dataclass(decorator):
    return last_name(decorator.func if isinstance(decorator, ast.Call) else decorator) == "dataclass"
