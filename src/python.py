"""The Python side of python.stet."""
import ast
import contextlib
import io
import keyword
import sys
import threading
import tokenize
import unicodedata
import warnings

import surroundings
from annotations import Annotations, starred_parameters
from layout import Layout
from lowering import Lowering
from methods import Methods, member_names, private_spellings
from scopes import Scope
from stet import Form, Function, Import, InvalidSource, Outline, Span
from walks import all_statements

# The recursion limit is shared by all threads, and decides how deep a program the compiler accepts.
recursion_limit_lock = threading.Lock()

# The user's code may have invalid escapes and the like, which aren't ours to report.
warnings.simplefilter("ignore")


@contextlib.contextmanager
def recursion_limit(limit):
    with recursion_limit_lock:
        usual = sys.getrecursionlimit()
        sys.setrecursionlimit(limit)
        try:
            yield
        finally:
            sys.setrecursionlimit(usual)


def check_syntax(source):
    data = source.encode()
    try:
        with recursion_limit(1_000):  # Python's default
            compile(data, "<source>", "exec", dont_inherit=True)
        encoding, _ = tokenize.detect_encoding(io.BytesIO(data).readline)
        if data.decode(encoding) != data.decode("utf-8-sig"):
            raise InvalidSource(None, f"it declares {encoding}, and doesn't read the same as UTF-8")
    except SyntaxError as error:
        raise InvalidSource(error.lineno or None, error.msg) from None
    except ValueError as error:
        raise InvalidSource(None, str(error)) from None
    except (RecursionError, MemoryError):
        raise InvalidSource(None, "the code is nested too deeply for Python") from None


def is_identifier(name):
    # Python would read a name that isn't normalized as a different one.
    return name.isidentifier() and not keyword.iskeyword(name) and unicodedata.is_normalized("NFKC", name)


def outline(source, form):
    check_syntax(source)
    # That accepts expressions some 3,000 levels deep, and each level takes several calls here.
    with recursion_limit(30_000):
        return describe_module(source, form)


def describe_module(source, form):
    layout = Layout(source)
    # Later versions add kinds of scope that this code doesn't know.
    try:
        tree = ast.parse(source, feature_version=(3, 11))
    except SyntaxError as error:
        raise InvalidSource(error.lineno, error.msg) from None
    module = Scope.of_module(tree, source)
    methods = Methods(tree) if form == Form.method else None
    annotations = Annotations(module, layout)
    functions = {}
    for scope in module.functions():
        functions[scope] = describe(scope, layout, methods, annotations, functions)
    members = member_names(tree) if methods else []
    return Outline(layout.kinds, list(functions.values()), module.global_names(), members, imports(tree))


def imports(tree):
    found = []
    for statement in all_statements(tree.body, (ast.Import, ast.ImportFrom)):
        names = [alias.name for alias in statement.names]
        if isinstance(statement, ast.Import):
            found += [Import(0, name.split("."), []) for name in names]
        else:
            found.append(Import(statement.level, statement.module.split(".") if statement.module else [], names))
    return found


def describe(scope, layout, methods, annotations, described):
    """`described` maps the scopes of the functions above this one to their descriptions."""
    node, lowering = scope.node, Lowering(scope, layout)
    root = lowering.function()
    method = methods and methods.describe(scope)
    home = scope if method else scope.outermost_class_or_self()
    spellings = private_spellings(scope) if method else {}
    obstacles = surroundings.obstacles(scope, method) + surroundings.host_obstacles(described.get(home.parent))
    return Function(
        first_line=layout.span(node).first,
        home=layout.span(home.node).first,
        body=Span(layout.span(node.body[0]).first, layout.span(node).last),
        blocks=layout.blocks(node.body),
        variables=[spellings.get(name, name) for name in lowering.variables],
        annotations=annotations.describe(scope, home, spellings),
        starred_parameters=starred_parameters(scope, spellings),
        steps=lowering.steps,
        root=root,
        obstacles=lowering.obstacles + obstacles,
        await_lines=lowering.await_lines,
        stop_lines=lowering.stop_lines,
        super_lines=lowering.super_lines,
        catchers=lowering.catchers,
        handling_blocks=surroundings.handling_blocks(scope, layout),
        group_reraises=surroundings.group_reraises(scope),
        declarations=surroundings.declarations(scope, spellings),
        nearby_names=scope.nearby_names,
        method=method,
    )
