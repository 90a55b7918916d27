"""Finds the types that a function gives its variables, and what each would do in a helper's header."""
import ast

from layout import end_of, start_of
from names import identifiers, is_private, last_name
from rehearsal import Rehearsal
from stet import Annotation
from walks import own_statements, parameters

# Python never compiled what was in a string, and it gives up at about 3,000 levels. This many nodes are safe.
SURE_TO_COMPILE = 1_000


class Annotations:
    """Describes one file's annotations."""

    def __init__(self, module, layout):
        self.layout, self.rehearsal = layout, Rehearsal(module)

    def describe(self, scope, home, spellings):
        """Describes each of a function's annotations, for a helper that's defined just above `home`."""
        return [
            self.describe_one(spelled(scope, name, spellings), annotation, origin, scope, home)
            for name, annotation, origin in annotations_of(scope)
        ]

    def describe_one(self, variable, annotation, origin, scope, home):
        given = without_final(Expression(annotation))
        if not given:
            return Annotation(variable, text=None, keeps_meaning=False, is_harmless=False)
        text = self.text_of(given, annotation)
        is_kept = keeps_meaning(given.node, origin, home.parent, leaves_class=home is not scope)
        is_usable = text is not None and is_kept
        return Annotation(variable, text, is_kept, is_usable and self.is_harmless(given, text, origin, scope, home))

    def text_of(self, given, annotation):
        """Returns None for a type that can't be written on one line of this file."""
        if given.node.lineno != given.node.end_lineno:
            return None
        if not given.was_quoted:
            return self.written(given.node)
        # An escape in the string may stand for a character that the file's encoding can't hold.
        text = ast.get_source_segment(given.quoted_code, given.node)
        return text if text.isascii() or not self.written(annotation).isascii() else None

    def written(self, node):
        return self.layout.between(start_of(node), end_of(node))

    def is_harmless(self, given, text, origin, scope, home):
        if given.was_quoted:  # Python has neither compiled it nor run it.
            is_small = len(parts(given.node)) <= SURE_TO_COMPILE
            return is_small and self.rehearsal.is_harmless(given.node, text, home, runs_anyway=False)
        # Python runs a parameter's annotation as it defines the function, and never runs a statement's.
        runs_anyway = origin is not scope and is_always_defined(scope, home)
        return self.rehearsal.is_harmless(given.node, text, home, runs_anyway)


class Expression:
    """A node in an annotation. If it was in quotes, its position is in `quoted_code` and not in the file."""

    def __init__(self, node, quoted_code=None):
        self.node, self.quoted_code = node, quoted_code

    @property
    def was_quoted(self):
        return self.quoted_code is not None

    def part(self, node):
        return Expression(node, self.quoted_code)


def annotations_of(scope):
    """Lists those of a function's parameters and of its own statements, in the order of the text.

    Each comes with its variable's name, and with its origin, which is the scope that its own names belong to.
    A parameter's origin is the scope around its function.
    """
    statements = own_statements(scope.node.body, ast.AnnAssign)
    found = [(each.arg, each.annotation, scope.parent) for each in parameters(scope.node.args) if each.annotation]
    found += [(each.target.id, each.annotation, scope) for each in statements if isinstance(each.target, ast.Name)]
    return sorted(found, key=lambda each: (each[1].lineno, each[1].col_offset))


def without_final(expression):
    """Gives the type inside a `Final`, or None if that doesn't hold just one. Any other type is left as it is."""
    final = find_final(expression)
    if not final:
        return expression
    match final.node:
        case ast.Subscript(slice=inner) if not isinstance(inner, (ast.Tuple, ast.Slice)):
            return without_final(final.part(inner))
    return None


def find_final(expression):
    """Gives the `Final` or `Final[...]` that a type is, even in quotes or in an `Annotated`, or else None."""
    match node := expression.node:
        case ast.Name(id="Final") | ast.Attribute(attr="Final"):
            return expression
        case ast.Subscript() if last_name(node.value) == "Final":
            return expression
        case ast.Subscript(slice=ast.Tuple(elts=[inner, *_])) if last_name(node.value) == "Annotated":
            return find_final(expression.part(inner))
        case ast.Constant(value=str()) if "Final" in node.value and parts(node):  # Prose has no parts.
            return find_final(unquoted(node.value))
    return None


def unquoted(text):
    """Parses a type that was in quotes. It may have spaces around it, or take several lines."""
    code = f"({text}\n)"
    return Expression(ast.parse(code, mode="eval").body, code)


def is_always_defined(scope, home):
    """False for a method that's under an `if` or the like, inside the class `home`."""
    return scope is home or scope.node in scope.parent.top_statements and is_always_defined(scope.parent, home)


def keeps_meaning(annotation, origin, place, leaves_class):
    """True if each name in it means the same in the scope `place` as in the scope `origin`."""
    nodes = parts(annotation)
    names = [name for node in nodes for name in identifiers(node)]
    if leaves_class and any(is_private(name) or name in ("Self", "__class__") for name in names):
        return False
    variables = [origin.mangle(node.id) for node in nodes if isinstance(node, ast.Name)]
    return all(origin.owner_of(name) is place.owner_of(name) for name in variables)


def parts(node):
    """Lists an annotation's nodes, with those of each string that stands for a type."""
    match node:
        case ast.Constant(value=str()):
            try:
                return parts(unquoted(node.value).node)
            except (SyntaxError, ValueError, RecursionError, MemoryError):  # It's prose, and names nothing.
                return []
        case ast.Subscript() if last_name(node.value) == "Literal":
            return list(ast.walk(node))
        case ast.Subscript(slice=ast.Tuple(elts=[first, *metadata])) if last_name(node.value) == "Annotated":
            return parts(first) + [part for each in [node.value, *metadata] for part in ast.walk(each)]
    return [node] + [part for child in ast.iter_child_nodes(node) for part in parts(child)]


def starred_parameters(scope, spellings):
    return [spelled(scope, each.arg, spellings) for each in (scope.node.args.vararg, scope.node.args.kwarg) if each]


def spelled(scope, name, spellings):
    """Gives a variable the name that it has among the function's variables."""
    return spellings.get(scope.mangle(name), scope.mangle(name))
