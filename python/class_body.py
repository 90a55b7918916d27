"""Finds what a class's own statements do with its methods, before the class exists."""
import ast
import collections

from names import bound_by_target, last_name, plain_name
from surroundings import builtin_name, inspects_frame
from walks import own_nodes, reachable

# The functions that make a wrapper that calls its argument, and the attributes that lead back to that.
WRAPPERS = "cache classmethod contextmanager lru_cache partial property staticmethod".split()
UNWRAPPERS = "__func__ __wrapped__ __call__ __get__ fget fset fdel".split()
GIVEN_CLASS = {"__new__", "__init_subclass__", "__class_getitem__"}


class ClassBody:
    def __init__(self, scope):
        self.scope, self.nodes = scope, own_nodes(scope.node.body)
        self.has_loop = any(isinstance(node, (ast.For, ast.While)) for node in self.nodes)
        self.holders = collections.defaultdict(set)  # from each name to those that are assigned from it
        self.calls = collections.defaultdict(list)  # from each name to the lines that call it
        self.wraps = collections.defaultdict(list)  # from each name to the calls that are handed it
        for node in self.nodes:
            self.read(node)

    def read(self, node):
        match node:
            case ast.Assign(value=value, targets=targets):
                self.assign(targets, value)
            case ast.AnnAssign(value=value) | ast.NamedExpr(value=value) | ast.For(iter=value) if value:
                self.assign([node.target], value)
            case ast.Call():
                for name in self.functions(*node.args, *node.keywords):
                    self.wraps[name].append(node)
        for name in self.functions(*callees(node)):
            self.calls[name].append(node.lineno)

    def assign(self, targets, value):
        for name in self.functions(value):
            self.holders[name].update(self.scope.mangle(each) for target in targets for each in bound_by_target(target))

    def functions(self, *nodes):
        """Lists the names whose functions these expressions may give or wrap, as `[f][0]` does, but not `f.setter`."""
        found = []
        for node in nodes:
            match node:
                case ast.Name():
                    found.append(self.scope.mangle(node.id))
                case ast.Attribute():
                    found += self.functions(node.value) if node.attr in UNWRAPPERS else []
                case ast.Call():
                    found += self.functions(*node.args[:1]) if last_name(node.func) in WRAPPERS else []
                case ast.Lambda():
                    pass
                case _:
                    found += self.functions(*ast.iter_child_nodes(node))
        return found

    def lists_its_names(self):
        """`locals()[name]` and `locals().update(...)` only reach the names that they're given."""
        keyed = {node.value.func for node in self.nodes if is_keyed(node) and isinstance(node.value, ast.Call)}
        lookups = [node for node in self.nodes if builtin_name(self.scope, node) in ("locals", "vars", "dir")]
        return any(inspects_frame(self.scope, node) and node not in keyed for node in lookups)

    def names_of(self, method):
        return reachable([self.scope.mangle(method.name)], self.holders.__getitem__)

    def is_after(self, method, line):
        """Above the method, its name means something else."""
        return self.has_loop or line > method.end_lineno

    def is_called(self, method):
        if method.name == "_generate_next_value_":  # An enum's body calls it, by `auto()`.
            return True
        return any(self.is_after(method, line) for name in self.names_of(method) for line in self.calls[name])

    def wrappers(self, method):
        """Names the functions that are handed the method. To rename it `__new__` is to hand it to `classmethod`."""
        names = self.names_of(method)
        calls = [call for name in names for call in self.wraps[name] if self.is_after(method, call.lineno)]
        return sorted({plain_name(call.func) for call in calls}) + ["classmethod"] * bool(names & GIVEN_CLASS)


def is_keyed(node):
    return isinstance(node, ast.Subscript) or isinstance(node, ast.Attribute) and node.attr == "update"


def callees(node):
    """Lists what a node calls or decorates with, and what it has a built-in call for it."""
    if not isinstance(node, ast.Call):
        return getattr(node, "decorator_list", [])
    match last_name(node.func):
        case "map" | "filter" | "reduce":
            return [node.func, *node.args[:1]]
        case "sorted" | "sort" | "min" | "max":
            return [node.func, *[each for each in node.keywords if each.arg == "key"]]
    return [node.func]
