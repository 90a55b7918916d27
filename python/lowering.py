"""Restates a function as the steps that python.stet declares, in the order that Python runs them."""
import ast
import contextlib

from layout import end_of, start_of
from names import bound_by_node, bound_by_target, bound_by_walrus
from scopes import outer_names
from stet import Access, Catcher, Exit, Jump, Obstacle, ObstacleKind, ReturnValue, Span, Step
from surroundings import inspects_frame, is_bare_super, names_stop_iteration, raises_stop_iteration
from temporaries import holders
from walks import parameters

CONSUMERS = "all any dict frozenset list max min next set sorted sum tuple".split()


class Lowering:
    """Each method adds steps to the table, and returns the index of the one that stands for its node."""

    def __init__(self, scope, layout):
        self.scope, self.layout = scope, layout
        self.steps = []
        self.variables = {}
        self.obstacles, self.await_lines, self.stop_lines, self.catchers = [], [], [], []
        self.super_lines = []
        self.hidden = frozenset()  # the names that belong to a lambda or a comprehension
        self.is_deferred = False  # true in code that may run at any later time
        self.nothing = self.add(Step.sequence([]))
        self.may_raise, self.always_raises = self.add(Step.may_raise), self.add(Step.always_raises)
        self.may_be_false, self.is_false = self.add(Step.may_be_false), self.add(Step.is_false)

    def function(self):
        node = self.scope.node
        bound = [self.access(Access.write, parameter.arg) for parameter in parameters(node.args)]
        return self.sequence(*bound, self.block(node.body))

    def add(self, step):
        self.steps.append(step)
        return len(self.steps) - 1

    def sequence(self, *steps):
        steps = [step for step in steps if step != self.nothing]
        if len(steps) > 1:
            return self.add(Step.sequence(steps))
        return steps[0] if steps else self.nothing

    def branch(self, test, then, otherwise):
        return self.add(Step.branch(test, then, otherwise))

    def maybe(self, step):
        return self.branch(self.may_be_false, step, self.nothing)

    def access(self, access, name):
        name = self.scope.mangle(name)
        if name in self.hidden or not self.scope.is_local(name):
            return self.nothing
        if self.is_deferred and access != Access.hold_temporary:
            access = Access.capture if access == Access.read else Access.capture_to_change
        return self.add(Step.access(access, self.variables.setdefault(name, len(self.variables))))

    def hold_temporaries(self, node):
        return self.sequence(*[self.access(Access.hold_temporary, name) for name in holders(node)])

    def block(self, statements):
        steps = []
        for node in statements:
            body = self.sequence(self.statement(node), self.hold_temporaries(node))
            steps.append(self.add(Step.statement(self.layout.span(node).first, body)))
        return self.sequence(*steps)

    def note(self, node):
        """Records what the node asks of the frame that it runs in."""
        if isinstance(node, ast.Name) and node.id in self.hidden:
            return
        if inspects_frame(self.scope, node):
            self.obstacles.append(Obstacle(node.lineno, ObstacleKind.inspects_frame))
        elif self.is_deferred:
            return
        elif isinstance(node, (ast.Yield, ast.YieldFrom)):
            self.obstacles.append(Obstacle(node.lineno, ObstacleKind.yields))
        elif isinstance(node, (ast.Await, ast.AsyncFor, ast.AsyncWith)):
            self.await_lines.append(node.lineno)
        elif isinstance(node, ast.comprehension) and node.is_async:
            self.await_lines.append(node.target.lineno)
        elif raises_stop_iteration(self.scope, node):
            self.stop_lines.append(node.lineno)

    def statement(self, node):
        self.note(node)
        may_catch = isinstance(node, (ast.With, ast.AsyncWith)) or getattr(node, "handlers", None)
        if may_catch and self.layout.is_indented_block(node.body):
            body = Span(self.layout.span(node.body[0]).first, node.body[-1].end_lineno)
            self.catchers.append(Catcher(body, names_stop_iteration(node)))
        match node:
            case ast.Assign():
                return self.values(node.value, *node.targets)
            case ast.AugAssign(target=ast.Name(id=name)):
                read = self.sequence(self.access(Access.read, name), self.may_raise)
                return self.sequence(read, self.value(node.value), self.may_raise, self.value(node.target))
            case ast.AugAssign():
                return self.sequence(self.values(node.target, node.value), self.may_raise)
            case ast.AnnAssign(value=None, target=ast.Name(id=name)):  # `(x): int` doesn't make x local.
                declared = self.access(Access.declare, name) if node.simple else self.nothing
                return self.sequence(self.annotation(node.annotation), declared)
            case ast.AnnAssign():
                return self.sequence(self.annotation(node.annotation), self.values(node.value, node.target))
            case ast.Expr() if self.calls_sys_exit(node.value):
                return self.sequence(self.value(node.value), self.always_raises)
            case ast.Expr() | ast.Delete() | ast.Pass() | ast.Global() | ast.Nonlocal():
                return self.values(*ast.iter_child_nodes(node))
            case ast.Import() | ast.ImportFrom():
                return self.sequence(*[self.bind(name) for alias in node.names for name in bound_by_node(alias)])
            case ast.FunctionDef() | ast.AsyncFunctionDef() | ast.ClassDef():
                return self.definition(node)
            case ast.If():
                return self.branch(self.test(node.test), self.block(node.body), self.block(node.orelse))
            case ast.While():
                return self.add(Step.repeat(self.test(node.test), self.block(node.body), self.block(node.orelse)))
            case ast.For() | ast.AsyncFor():
                start = self.sequence(self.value(node.iter), self.may_raise)
                loop = Step.repeat(self.next_item(node.target), self.block(node.body), self.block(node.orelse))
                return self.sequence(start, self.add(loop))
            case ast.Return():
                return self.sequence(self.value(node.value), self.jump(node, Exit.returns))
            case ast.Break():
                return self.jump(node, Exit.breaks)
            case ast.Continue():
                return self.jump(node, Exit.continues)
            case ast.Raise():
                return self.sequence(self.values(node.exc, node.cause), self.always_raises)
            case ast.Assert():  # python -O skips it.
                test, failure = self.test(node.test), self.sequence(self.value(node.msg), self.always_raises)
                return self.maybe(self.branch(test, self.nothing, failure))
            case ast.Try() | ast.TryStar():
                return self.try_statement(node)
            case ast.With() | ast.AsyncWith():
                return self.with_statement(node.items, node.body)
            case ast.Match():
                return self.match_statement(node)
        raise NotImplementedError(type(node).__name__)

    def annotation(self, node):
        """A variable's annotation never runs, but a `yield` there makes a generator, and a `:=` a local."""
        for part in ast.walk(node):
            self.note(part)
        return self.sequence(*[self.access(Access.declare, name) for name in bound_by_walrus(node)])

    def definition(self, node):
        if isinstance(node, ast.ClassDef):
            header = [*node.bases, *node.keywords]
        else:
            header = [*defaults(node.args), *[each.annotation for each in parameters(node.args)], node.returns]
        evaluated = self.values(*node.decorator_list, *header)
        captures = []
        for name, changes in outer_names(self.scope.table_of(node)):
            captures.append(self.access(Access.capture_to_change if changes else Access.capture, name))
            if changes and any(name in map(self.scope.mangle, holders(part)) for part in ast.walk(node)):
                captures.append(self.access(Access.hold_temporary, name))
        return self.sequence(evaluated, *captures, self.bind(node.name))

    def try_statement(self, node):
        step = self.block(node.body)
        if node.handlers:
            handlers = [self.handler(handler) for handler in node.handlers]
            if isinstance(node, ast.Try):
                handling = self.first_match(handlers, self.always_raises)
            else:  # Several `except*` clauses may run, even after one has raised.
                tried = [self.attempt(self.branch(test, body, self.nothing), self.nothing) for test, body in handlers]
                handling = self.sequence(*tried, self.may_raise)
            step = self.add(Step.attempt(step, handling, self.block(node.orelse)))
        return self.add(Step.protect(step, self.block(node.finalbody))) if node.finalbody else step

    def handler(self, node):
        test = self.sequence(self.value(node.type), self.may_be_false) if node.type else self.nothing
        if not node.name:
            return test, self.block(node.body)
        bound = self.access(Access.write, node.name)
        body = self.add(Step.protect(self.block(node.body), self.access(Access.unset, node.name)))
        return test, self.sequence(bound, body)

    def with_statement(self, items, statements):
        if not items:
            return self.block(statements)
        manager, target = items[0].context_expr, items[0].optional_vars
        start = self.sequence(self.value(manager), self.may_raise)
        body = self.sequence(self.value(target), self.with_statement(items[1:], statements))
        if not self.calls_builtin(manager, "open"):  # Any other manager may swallow an exception.
            body = self.attempt(body, self.may_raise)
        return self.sequence(start, self.add(Step.protect(body, self.add(Step.close))))

    def match_statement(self, node):
        subject, cases = self.value(node.subject), []
        for case in node.cases:
            tests = [self.pattern(case.pattern)] + ([self.test(case.guard)] if case.guard else [])
            cases.append((self.sequence(*tests), self.block(case.body)))
        return self.sequence(subject, self.first_match(cases, self.nothing))

    def pattern(self, node):
        """Python binds a pattern's names only once all of it has matched."""
        steps = [self.value(part) for part in ast.walk(node) if isinstance(part, ast.Name)]
        if not is_irrefutable(node):
            steps += [self.may_raise, self.may_be_false]
        return self.sequence(*steps, *[self.access(Access.write, name) for name in bound_by_target(node)])

    def first_match(self, arms, otherwise):
        for test, body in reversed(arms):
            otherwise = self.branch(test, body, otherwise)
        return otherwise

    def attempt(self, body, handler):
        return self.add(Step.attempt(body, handler, self.nothing))

    def calls_builtin(self, node, *names):
        match node:
            case ast.Call(func=ast.Name(id=name)):
                return name in names and name not in self.hidden and self.scope.is_builtin(name)
        return False

    def calls_sys_exit(self, node):
        match node:
            case ast.Call(func=ast.Attribute(value=ast.Name(id="sys"), attr="exit")):
                return not self.scope.module.rebinds_sys
        return False

    def bind(self, name):
        return self.sequence(self.may_raise, self.access(Access.write, name))

    def next_item(self, target):
        return self.sequence(self.may_raise, self.may_be_false, self.value(target))

    def jump(self, node, exit):
        value = ReturnValue.absent
        if exit == Exit.returns and node.value:
            value = ReturnValue.bare_tuple if self.layout.is_bare_tuple(node.value) else ReturnValue.single
        return self.add(Step.jump(Jump(exit, start_of(node), end_of(node), value)))

    def test(self, node):
        """Lowers a condition, so that the body of `if a and (b := f())` is known to have b."""
        match node:
            case ast.Constant():
                return self.nothing if node.value else self.is_false
            case ast.UnaryOp(op=ast.Not()):
                return self.branch(self.test(node.operand), self.is_false, self.nothing)
            case ast.BoolOp(op=ast.And()):
                return self.sequence(*[self.test(value) for value in node.values])
            case ast.BoolOp():
                *tests, step = [self.test(value) for value in node.values]
                for test in reversed(tests):
                    step = self.branch(test, self.nothing, step)
                return step
        return self.sequence(self.value(node), self.may_raise, self.may_be_false)

    def values(self, *nodes):
        return self.sequence(*[self.value(node) for node in nodes])

    def value(self, node):
        """Lowers an expression, or a target that's assigned or deleted."""
        self.note(node)
        match node:
            case None | ast.Constant() | ast.Dict(keys=[]):
                return self.nothing
            case ast.Name(ctx=ast.Store()):
                return self.access(Access.write, node.id)
            case ast.Name(ctx=ast.Del()):
                read = self.access(Access.read, node.id)
                return self.sequence(read, self.may_raise, self.access(Access.unset, node.id))
            case ast.Name() if self.scope.class_name and is_bare_super(self.scope, node):
                self.super_lines.append(node.lineno)
                first = [each.arg for each in parameters(self.scope.node.args)[:1]]  # super() reads it.
                step = self.sequence(*[self.access(Access.read, name) for name in [node.id, *first]])
            case ast.Name():
                return self.sequence(self.access(Access.read, node.id), self.may_raise)
            case ast.Tuple(ctx=ast.Store()) | ast.List(ctx=ast.Store()):
                targets = [item.value if isinstance(item, ast.Starred) else item for item in node.elts]
                return self.sequence(self.may_raise, self.values(*targets))
            case ast.Tuple() | ast.List():
                return self.values(*node.elts)
            case ast.NamedExpr():
                step = self.sequence(self.values(node.value, node.target), self.hold_temporaries(node))
            case ast.BoolOp():
                step = self.branch(self.test(node), self.nothing, self.nothing)
            case ast.IfExp():
                step = self.branch(self.test(node.test), self.value(node.body), self.value(node.orelse))
            case ast.Compare(comparators=[second, *later]) if later:
                first = self.values(node.left, second)
                tests = [self.sequence(self.may_raise, self.may_be_false, self.value(each)) for each in later]
                step = self.sequence(first, self.branch(self.sequence(*tests), self.nothing, self.nothing))
            case ast.Dict():
                step = self.values(*[part for pair in zip(node.keys, node.values) for part in pair])
            case ast.Lambda():
                step = self.closure(node, is_deferred=True)
            case ast.ListComp() | ast.SetComp() | ast.DictComp() | ast.GeneratorExp():
                step = self.comprehension(node, is_deferred=isinstance(node, ast.GeneratorExp))
            case ast.Call() if self.consumes_argument(node):
                step = self.consuming_call(node)
            case _:  # Through `self.values(*...)`, each level would use up some of Python 3.12's C stack.
                step = self.sequence(*[self.value(operand) for operand in operands(node)])
        return self.sequence(step, self.may_raise)

    def consumes_argument(self, node):
        """True for a call that has finished with its generator and its key function when it returns."""
        callee = node.func
        joins = isinstance(callee, ast.Attribute) and isinstance(callee.value, ast.Constant) and callee.attr == "join"
        return (
            (joins or self.calls_builtin(node, *CONSUMERS))
            and len(node.args) == 1
            and not any(isinstance(part, ast.NamedExpr) for keyword in node.keywords for part in ast.walk(keyword))
        )

    def consuming_call(self, node):
        [argument] = node.args
        steps = [self.value(node.func)]
        if isinstance(argument, ast.GeneratorExp):
            steps.append(self.comprehension(argument, is_deferred=False))
        else:
            steps.append(self.value(argument))
        for keyword in node.keywords:
            is_key = keyword.arg == "key" and isinstance(keyword.value, ast.Lambda)
            if is_key and self.calls_builtin(node, "sorted", "min", "max"):
                steps.append(self.closure(keyword.value, is_deferred=False))
            else:
                steps.append(self.value(keyword))
        return self.sequence(*steps)

    def closure(self, node, is_deferred):
        evaluated = self.values(*defaults(node.args))
        with self.inner_scope([each.arg for each in parameters(node.args)] + bound_by_walrus(node.body), is_deferred):
            return self.sequence(evaluated, self.value(node.body))

    def comprehension(self, node, is_deferred):
        # Only the first iterable is evaluated outside the comprehension's own scope.
        steps = [self.value(node.generators[0].iter)]
        targets = [part for clause in node.generators for part in ast.walk(clause.target)]
        names = [part.id for part in targets if isinstance(part, ast.Name) and isinstance(part.ctx, ast.Store)]
        with self.inner_scope(names, is_deferred):
            steps.append(self.clauses(node, node.generators))
        return self.sequence(*steps)

    def clauses(self, node, clauses):
        if not clauses:
            return self.values(*operands(node))
        clause, *rest = clauses
        self.note(clause)
        start = self.value(clause.iter) if clause is not node.generators[0] else self.nothing
        item, tests = self.next_item(clause.target), [self.test(test) for test in clause.ifs]
        body = self.branch(self.sequence(*tests), self.clauses(node, rest), self.nothing)
        return self.sequence(start, self.add(Step.repeat(item, body, self.nothing)))

    @contextlib.contextmanager
    def inner_scope(self, names, is_deferred):
        outer = self.hidden, self.is_deferred
        self.hidden |= {self.scope.mangle(name) for name in names}
        self.is_deferred |= is_deferred
        yield
        self.hidden, self.is_deferred = outer


def defaults(arguments):
    return [*arguments.defaults, *arguments.kw_defaults]


def is_irrefutable(pattern):
    return isinstance(pattern, ast.MatchAs) and pattern.pattern is None


def operands(node):
    return [child for child in ast.iter_child_nodes(node) if isinstance(child, (ast.expr, ast.keyword))]
