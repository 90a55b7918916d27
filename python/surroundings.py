"""Finds what ties a function's statements to the place where they stand, apart from its variables."""
import ast
import itertools

from names import identifiers, is_private
from stet import Declaration, GroupReraise, Obstacle, ObstacleKind, Span
from walks import all_nodes, own_statements


def obstacles(scope, as_method):
    """Lists those that are obstacles at any depth. lowering.py finds the ones in the function's own frame."""
    body = scope.node.body
    leaves_class = not as_method and scope.outermost_class_or_self() is not scope
    found = []
    if ast.get_docstring(scope.node, clean=False) is not None:
        found.append(Obstacle(body[0].lineno, ObstacleKind.docstring))
    for node in all_nodes(body):
        if scope.class_name and finds_own_class(scope, node):
            if not as_method:
                found.append(Obstacle(node.lineno, ObstacleKind.uses_super))
            if is_bare_super(scope, node) and node not in scope.module.calls:
                found.append(Obstacle(node.lineno, ObstacleKind.passes_super_on))
        if leaves_class and any(is_private(name) for name in identifiers(node)):
            found.append(Obstacle(node.lineno, ObstacleKind.private_name))
    return found


def host_obstacles(host):
    lookups = [each for each in host.obstacles if each.kind == ObstacleKind.inspects_frame] if host else []
    return [Obstacle(lookup.line, ObstacleKind.would_see_helper) for lookup in lookups]


def declarations(scope, spellings):
    declared = {}
    for statement in own_statements(scope.node.body, (ast.Global, ast.Nonlocal)):
        keyword = "global" if isinstance(statement, ast.Global) else "nonlocal"
        for name in map(scope.mangle, statement.names):
            declaration = declared.setdefault(name, Declaration(keyword, spellings.get(name, name), [], []))
            declaration.lines.append(statement.lineno)
    # A name that only looks the same counts as a use, since a spare declaration does no harm.
    for node in all_nodes(scope.node.body) if declared else []:
        if not isinstance(node, (ast.Attribute, ast.keyword)):
            for name in map(scope.mangle, identifiers(node)):
                if name in declared:
                    declared[name].uses.append(node.lineno)
    return list(declared.values())


def group_reraises(scope):
    return [
        GroupReraise(statement.lineno, clause.lineno)
        for attempt in own_statements(scope.node.body, ast.TryStar)
        for clause in attempt.handlers
        for statement in own_statements(clause.body, ast.Raise)
        if not statement.exc
    ]


def handling_blocks(scope, layout):
    attempts = own_statements(scope.node.body, (ast.Try, ast.TryStar))
    blocks = [clause.body for each in attempts for clause in each.handlers] + [each.finalbody for each in attempts]
    return [Span(layout.span(block[0]).first, block[-1].end_lineno) for block in blocks if layout.is_indented_block(block)]


def finds_own_class(scope, node):
    return is_bare_super(scope, node) or isinstance(node, ast.Name) and node.id == "__class__"


def is_bare_super(scope, node):
    """True for a mention of `super` that may be called with no arguments."""
    return builtin_name(scope, node) == "super" and not sure_arguments(scope, node)


def inspects_frame(scope, node):
    match builtin_name(scope, node):
        case "locals":
            return True
        case "vars" | "dir":  # One that's passed on, as in map(vars, rows), is taken to get an argument.
            return node in scope.module.calls and not sure_arguments(scope, node)
        case "eval" | "exec":
            namespaces = sure_arguments(scope, node)[1:]
            return all(isinstance(each, ast.Constant) and each.value is None for each in namespaces)
    match node:
        case ast.Attribute(attr="f_locals", value=ast.Call(func=callee, args=[] | [ast.Constant(value=0)])):
            return identifiers(callee) in (["_getframe"], ["currentframe"])
    return False


def builtin_name(scope, node):
    """Names the built-in that an expression may stand for. A call counts even if the name is hidden."""
    match node:
        case ast.Name(id=name, ctx=ast.Load()) if node in scope.module.calls or not scope.hides_builtin(name):
            return name
        case ast.Attribute(value=ast.Name(id="builtins" | "__builtins__"), attr=name):
            return name
    return None


def sure_arguments(scope, callee):
    """Lists the arguments before the first `*`. There are none if the expression isn't called on the spot."""
    call = scope.module.calls.get(callee)
    return list(itertools.takewhile(lambda each: not isinstance(each, ast.Starred), call.args)) if call else []


def raises_stop_iteration(scope, node):
    """True where the source shows that it may. Any other call might too."""
    match node:
        case ast.Raise(exc=error) if error:
            return any("StopIteration" in identifiers(part) for part in ast.walk(error))
        case ast.Attribute(attr="__next__"):
            return True
    return builtin_name(scope, node) == "next" and len(sure_arguments(scope, node)) < 2


def names_stop_iteration(statement):
    """True if it's named by one of a `try`'s handlers, or by a manager such as `suppress(StopIteration)`."""
    types = [handler.type for handler in getattr(statement, "handlers", []) if handler.type]
    return any("StopIteration" in identifiers(node) for node in all_nodes(types + getattr(statement, "items", [])))
