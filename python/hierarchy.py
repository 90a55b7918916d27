"""Follows inheritance among one file's classes. It goes by names, so it may find more than there is."""
import ast
import collections
import functools

from names import bound_by_node, last_name
from walks import FUNCTIONS, own_nodes, own_statements, reachable


class Hierarchy:
    def __init__(self, tree):
        self.classes = [node for node in ast.walk(tree) if isinstance(node, ast.ClassDef)]
        self.members = {
            each: {name for node in own_nodes(each.body) for name in bound_by_node(node)} for each in self.classes
        }
        self.functions = functions_of([tree])
        self.descriptors = [each for each in self.classes if "__set_name__" in self.members[each]]
        self.by_name, self.aliases = collections.defaultdict(list), collections.defaultdict(list)
        for each in self.classes:
            self.by_name[each.name].append(each)
        for node in ast.walk(tree):
            match node:
                case ast.Assign(targets=[ast.Name(id=name)], value=ast.Name(id=other)):
                    self.aliases[name].append(other)

    def named(self, expressions):
        names = reachable([name for each in expressions for name in class_names(each)], self.aliases.__getitem__)
        return [each for name in names for each in self.by_name[name]]

    def with_bases(self, classes):
        return reachable(classes, lambda each: self.named(each.bases))

    def metaclasses(self, classes):
        chosen = [keyword.value for each in classes for keyword in each.keywords if keyword.arg == "metaclass"]
        return self.with_bases(self.named(chosen))

    @functools.cached_property
    def intercepted(self):
        """Finds the classes whose objects may have a `__getattribute__`, and those that may have one themselves."""
        objects, classes = set(), set()
        # A subclass may get it from another of its bases.
        for lineage in [self.with_bases([each]) for each in self.classes]:
            for found, providers in (objects, lineage), (classes, self.metaclasses(lineage)):
                if any("__getattribute__" in self.members[each] for each in providers):
                    found |= lineage
        return objects, classes

    def used_in_creation(self, node):
        """Lists the names that may be used after a class's body has run, but before the class has its name."""
        lineage = self.with_bases([node])
        metaclasses = self.metaclasses(lineage)
        hooks = functions_of(lineage - {node})["__init_subclass__"] + constructors(metaclasses)
        hooks += functions_of(self.descriptors)["__set_name__"]
        if any(last_name(base).endswith(("Enum", "Flag")) for each in lineage for base in each.bases):
            hooks += constructors(lineage)
        methods = functions_of([*lineage, *metaclasses, *self.descriptors])

        def callees(function):
            # `super().__init__()` in a metaclass isn't the class's own `__init__`, but `cls()` may be.
            names = [name for name in mentions(function) if not name.endswith("__")]
            found = [each for name in names for each in methods[name] + self.functions[name]]
            return found + constructors(lineage) * calls_variable(function)

        return {name for function in reachable(hooks, callees) for name in mentions(function)}


def class_names(base):
    """Gives B for `B`, `a.B` and `B[T]`, and looks in the arguments of a call such as `with_mixin(B)`."""
    match base:
        case ast.Subscript() | ast.Starred():
            return class_names(base.value)
        case ast.Call():
            return [name for argument in base.args for name in class_names(argument)]
    return [last_name(base)]


def functions_of(scopes):
    found = collections.defaultdict(list)
    for node in [node for scope in scopes for node in own_statements(scope.body, FUNCTIONS)]:
        found[node.name].append(node)
    return found


def constructors(classes):
    functions = functions_of(classes)
    return functions["__new__"] + functions["__init__"]


def mentions(function):
    strings = {node.value for node in ast.walk(function) if isinstance(node, ast.Constant) and isinstance(node.value, str)}
    return strings | {last_name(node) for node in ast.walk(function)}


def calls_variable(function):
    bound = {name for node in ast.walk(function) for name in bound_by_node(node)}
    return any(isinstance(node, ast.Call) and getattr(node.func, "id", None) in bound for node in ast.walk(function))
