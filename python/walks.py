"""The walks that the other modules share. They look at the syntax tree alone, and know nothing of scopes."""
import ast

FUNCTIONS = (ast.FunctionDef, ast.AsyncFunctionDef)
DEFINITIONS = (*FUNCTIONS, ast.ClassDef)


def bodies(statement):
    clauses = [statement, *getattr(statement, "handlers", []), *getattr(statement, "cases", [])]
    return [getattr(clause, field, []) for clause in clauses for field in ("body", "orelse", "finalbody")]


def all_statements(statements, kinds, not_inside=()):
    """Lists the statements of these kinds at any depth, without looking inside the kinds in `not_inside`."""
    found = []
    for statement in statements:
        if isinstance(statement, kinds):
            found.append(statement)
        if not isinstance(statement, not_inside):
            for body in filter(None, bodies(statement)):
                found += all_statements(body, kinds, not_inside)
    return found


def own_statements(statements, kinds):
    """Lists the statements of these kinds at any depth, apart from those inside nested functions and classes."""
    return all_statements(statements, kinds, not_inside=DEFINITIONS)


def all_nodes(nodes):
    return [part for node in nodes for part in ast.walk(node)]


def own_nodes(nodes):
    """Lists these nodes and those below them, apart from the code and parameters of inner scopes."""
    found = []
    for node in nodes:
        if isinstance(node, (*DEFINITIONS, ast.Lambda)):
            body = set(node.body) if isinstance(node, DEFINITIONS) else {node.body}
            children = [child for child in ast.iter_child_nodes(node) if child not in body]
        elif isinstance(node, (ast.ListComp, ast.SetComp, ast.DictComp, ast.GeneratorExp)):
            children = [node.generators[0].iter]
        else:
            children = ast.iter_child_nodes(node)
        found += [node] * (not isinstance(node, ast.arg)) + own_nodes(children)
    return found


def parameters(arguments):
    listed = [*arguments.posonlyargs, *arguments.args, arguments.vararg, *arguments.kwonlyargs, arguments.kwarg]
    return [parameter for parameter in listed if parameter]


def reachable(starts, neighbors):
    """Gives the starts, and all that `neighbors` leads to from them in any number of steps."""
    found, pending = set(starts), list(starts)
    while pending:
        new = set(neighbors(pending.pop())) - found
        found |= new
        pending += new
    return found
