"""Reads the names in a piece of syntax: those that it binds, and those that it mentions."""
import ast


def bound_by_node(node):
    """Lists the names that this one node binds, deletes or moves to another scope. Its children don't count."""
    match node:
        case ast.Name(ctx=ast.Store() | ast.Del()):
            return [node.id]
        case ast.alias():
            return [node.asname or node.name.partition(".")[0]]
        case ast.arg():
            return [node.arg]
        case ast.Global() | ast.Nonlocal():
            return node.names
        case ast.MatchMapping(rest=str()):
            return [node.rest]
        case ast.AST(name=str()):  # a definition, a handler or a pattern
            return [node.name]
    return []


def bound_by_target(target):
    """Lists the names that a target or a pattern binds, such as a and b for `a, *b`."""
    match target:
        case ast.Name(id=name):
            return [name]
        case ast.Starred():
            return bound_by_target(target.value)
        case ast.Tuple() | ast.List():
            return [name for item in target.elts for name in bound_by_target(item)]
        case ast.pattern():
            names = [getattr(part, "name", None) or getattr(part, "rest", None) for part in ast.walk(target)]
            return [name for name in names if name]
    return []


def bound_by_targets_of(node):
    """Lists the names in all the targets of an assignment, a `:=` or a `del`."""
    targets = getattr(node, "targets", [getattr(node, "target", None)])
    return [name for target in targets for name in bound_by_target(target)]


def bound_by_walrus(node):
    """Lists the names that `:=` binds in an expression's own scope."""
    if isinstance(node, ast.Lambda):
        return bound_by_walrus(node.args)
    own = [node.target.id] if isinstance(node, ast.NamedExpr) else []
    return own + [name for child in ast.iter_child_nodes(node) for name in bound_by_walrus(child)]


def identifiers(node):
    """Lists the names in a node's own fields, of variables, attributes or anything else."""
    if isinstance(node, ast.Constant):
        return []
    fields = [value if isinstance(value, list) else [value] for _, value in ast.iter_fields(node)]
    return [part for values in fields for value in values if isinstance(value, str) for part in value.split(".")]


def last_name(node):
    """Gives f for `f` and for `a.b.f`."""
    return getattr(node, "id", None) or getattr(node, "attr", "")


def plain_name(node):
    """Gives f for `f` and for `builtins.f`, and "" for any other expression."""
    match node:
        case ast.Name(id=name) | ast.Attribute(value=ast.Name(id="builtins"), attr=name):
            return name
    return ""


def is_private(name):
    return name.startswith("__") and not name.endswith("__")


def mangle(class_name, name):
    """Inside class C, Python reads __x as _C__x."""
    prefix = class_name.lstrip("_")
    return f"_{prefix}{name}" if prefix and is_private(name) else name
