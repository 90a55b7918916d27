"""Finds the types that a function gives its variables, and what each would do in a helper's header."""
import ast

from layout import end_of, start_of
from names import identifiers, is_private, last_name
from rehearsal import Rehearsal
from stet import Annotation
from walks import own_statements, parameters

# Python never compiled what was in a string, and it gives up at about 3,000 levels. This many nodes are safe.
SURE_TO_COMPILE = 1_000


class Annotations:
    """Describes one file's annotations."""

    def __init__(self, module, layout):
        self.layout, self.rehearsal = layout, Rehearsal(module)

    def describe(self, scope, home, spellings):
        """Lists those of a function's parameters and of its own statements, in the order of the text.

        The helper is defined just above `home`. A parameter's annotation belongs to the scope around its function.
        """
        statements = own_statements(scope.node.body, ast.AnnAssign)
        found = [(each.arg, each.annotation, scope.parent) for each in parameters(scope.node.args) if each.annotation]
        found += [(each.target.id, each.annotation, scope) for each in statements if isinstance(each.target, ast.Name)]
        found.sort(key=lambda each: (each[1].lineno, each[1].col_offset))
        described = []
        for name, annotation, origin in found:
            node, string = without_final(annotation, None)
            text = self.text_of(node, string, annotation) if node and node.lineno == node.end_lineno else None
            is_kept = bool(node) and keeps_meaning(node, origin, home.parent, leaves_class=home is not scope)
            runs_anyway = not string and origin is not scope and is_always_defined(scope, home)
            can_compile = bool(text) and (not string or len(parts(node)) <= SURE_TO_COMPILE)
            is_harmless = can_compile and is_kept and self.rehearsal.is_harmless(node, text, home, runs_anyway)
            described.append(Annotation(spelled(scope, name, spellings), text, is_kept, is_harmless))
        return described

    def text_of(self, node, string, annotation):
        if not string:
            return self.written(node)
        # An escape in the string may stand for a character that the file's encoding can't hold.
        text = ast.get_source_segment(string, node)
        return text if text.isascii() or not self.written(annotation).isascii() else None

    def written(self, node):
        return self.layout.between(start_of(node), end_of(node))


def without_final(node, string):
    """Gives the type inside a `Final`, None if that doesn't hold just one, or else the node itself.

    With it comes the text that it was parsed from, if that's a string's and not the file's.
    """
    match node:
        case ast.Name(id="Final") | ast.Attribute(attr="Final"):
            return None, string
        case ast.Subscript(slice=inner) if last_name(node.value) == "Final":
            return (None, string) if isinstance(inner, (ast.Tuple, ast.Slice)) else without_final(inner, string)
        case ast.Subscript(slice=ast.Tuple(elts=[inner, *_])) if last_name(node.value) == "Annotated":
            found = without_final(inner, string)
        case ast.Constant(value=str()) if "Final" in node.value and parts(node):  # Prose has no parts.
            code = as_code(node)
            inner = ast.parse(code, mode="eval").body
            found = without_final(inner, code)
        case _:
            return node, string
    return (node, string) if found[0] is inner else found


def as_code(string):
    return f"({string.value}\n)"


def is_always_defined(scope, home):
    """False for a method that's under an `if` or the like, inside the class `home`."""
    return scope is home or scope.node in scope.parent.top_statements and is_always_defined(scope.parent, home)


def keeps_meaning(annotation, origin, place, leaves_class):
    """True if each name in it means the same in the scope `place` as in the scope `origin`."""
    nodes = parts(annotation)
    names = [name for node in nodes for name in identifiers(node)]
    if leaves_class and any(is_private(name) or name in ("Self", "__class__") for name in names):
        return False
    variables = [origin.mangle(node.id) for node in nodes if isinstance(node, ast.Name)]
    return all(origin.owner_of(name) is place.owner_of(name) for name in variables)


def parts(node):
    """Lists an annotation's nodes, with those of each string that stands for a type."""
    match node:
        case ast.Constant(value=str()):
            try:
                return parts(ast.parse(as_code(node), mode="eval").body)
            except (SyntaxError, ValueError, RecursionError, MemoryError):  # It's prose, and names nothing.
                return []
        case ast.Subscript() if last_name(node.value) == "Literal":
            return list(ast.walk(node))
        case ast.Subscript(slice=ast.Tuple(elts=[first, *metadata])) if last_name(node.value) == "Annotated":
            return parts(first) + [part for each in [node.value, *metadata] for part in ast.walk(each)]
    return [node] + [part for child in ast.iter_child_nodes(node) for part in parts(child)]


def starred_parameters(scope, spellings):
    return [spelled(scope, each.arg, spellings) for each in (scope.node.args.vararg, scope.node.args.kwarg) if each]


def spelled(scope, name, spellings):
    """Gives a variable the name that it has among the function's variables."""
    return spellings.get(scope.mangle(name), scope.mangle(name))
