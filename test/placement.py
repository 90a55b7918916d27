"""Says, from SPEC.md and NOTES.md alone, which ranges are whole and what a patched file looks like.

It shares no code with the command. It's for behavior.py's programs, whose helper is named `helper`,
and whose only undefined type, apart from `Final`, is `Missing`.
"""
import ast
import io
import re
import tokenize

FUNCTIONS = (ast.FunctionDef, ast.AsyncFunctionDef)
JUMPS = (ast.Return, ast.Break, ast.Continue)
MARK = "\ufeff"
LAYOUT_TOKENS = (tokenize.NL, tokenize.NEWLINE, tokenize.INDENT, tokenize.DEDENT, tokenize.ENDMARKER)


class File:
    def __init__(self, text, as_method):
        self.as_method = as_method
        self.mark = MARK if text.startswith(MARK) else ""
        text = text.removeprefix(MARK)
        self.lines = io.StringIO(text, newline="\n").readlines()
        self.code_lines, self.comments = set(), {}
        for token in tokenize.generate_tokens(iter(self.lines).__next__):
            if token.type == tokenize.COMMENT:
                self.comments[token.start[0]] = token.string
            elif token.type not in LAYOUT_TOKENS:
                self.code_lines.update(range(token.start[0], token.end[0] + 1))
        self.tree = ast.parse(text)

        # From the first and last line of each run of whole statements, to the definitions around it.
        self.runs = {}
        self.add_runs(self.tree, [])

    def add_runs(self, node, scopes):
        for _, value in ast.iter_fields(node):
            children = [each for each in (value if isinstance(value, list) else [value]) if isinstance(each, ast.AST)]
            if scopes and isinstance(scopes[-1], FUNCTIONS) and children and self.starts_line(children[0]):
                starts = [first_line(each) for each in children if self.starts_line(each)]
                unfinished = {line for each in children for line in range(each.lineno, each.end_lineno)}
                ends = {each.end_lineno for each in children} - unfinished
                self.runs.update({(first, last): scopes for first in starts for last in ends if first <= last})
            for child in children:
                self.add_runs(child, scopes + [child] * isinstance(child, (*FUNCTIONS, ast.ClassDef)))

    def starts_line(self, node):
        if not isinstance(node, ast.stmt):
            return False
        line = self.lines[node.lineno - 1].encode()
        return not line[: node.col_offset].strip() and not line.lstrip().startswith(b"elif")

    def scopes_around(self, first, last):
        """Returns None unless the range's code is whole statements of one block of a function."""
        code = [line for line in range(first, last + 1) if line in self.code_lines]
        return self.runs.get((code[0], code[-1])) if code else None

    def has_decorated_class(self, name):
        classes = [node for node in ast.walk(self.tree) if isinstance(node, ast.ClassDef)]
        return any(each.name == name and each.decorator_list for each in classes)

    def indent(self, line):
        return re.match(r"\f?([ \t]*)", self.lines[line - 1])[1]

    def helper_place(self, scopes):
        """Returns the line that the helper goes above, and its indentation."""
        *outer, definition = scopes
        while not self.as_method and outer and isinstance(outer[-1], ast.ClassDef):
            definition = outer.pop()
        top = first_line(definition)
        indent = self.indent(top)
        while top - 1 in self.comments and top - 1 not in self.code_lines and self.indent(top - 1) == indent:
            if re.match({1: "#!|.*coding[:=]", 2: ".*coding[:=]"}.get(top - 1, "$"), self.comments[top - 1]):
                break
            top -= 1
        return top, indent

    def binding(self, scopes):
        """Returns the helper's decorator, its first parameter if the call leaves that out, and the callee."""
        if not self.as_method:
            return None, None, "helper"
        *_, owner, method = scopes
        assert isinstance(owner, ast.ClassDef), "only a method's helper can be a method"
        decorators = [ast.unparse(each) for each in method.decorator_list]
        if "staticmethod" in decorators:
            assert not owner.decorator_list, "a decorated class can't be called by its name"
            return "@staticmethod", None, f"{owner.name}.helper"
        first = method.args.args[0].arg
        return "@classmethod" if "classmethod" in decorators else None, first, f"{first}.helper"

    def declared(self, function, name):
        """Writes one of the function's variables as a helper's parameter."""
        given = [each.annotation for each in function.args.args if each.arg == name and each.annotation]
        inner = {node for each in ast.walk(function) if each is not function for node in scope_nodes(each)}
        statements = [each for each in ast.walk(function) if isinstance(each, ast.AnnAssign) and each not in inner]
        given += [each.annotation for each in statements if ast.unparse(each.target) == name]
        first = min(given, key=lambda each: (each.lineno, each.col_offset), default=None)
        if not first or first.lineno != first.end_lineno:
            return name
        text, is_postponed = ast.unparse(first), "from __future__ import annotations" in "".join(self.lines)
        if final := re.fullmatch(r"'?(\w+\.)*Final(\[(?P<type>.*)\])?'?", text):
            text = final["type"]
        if not text:
            return name
        return f'{name}: "{text}"' if text == "Missing" and not is_postponed else f"{name}: {text}"

    def is_patched(self, first, last, text):
        """True if the text has the right shape, and the helper's header declares just what its call passes."""
        match = re.fullmatch(self.patched_pattern(first, last), text)
        if not match:
            return False
        scopes, arguments = self.scopes_around(first, last), re.findall(r"\w+", match["arguments"])
        _, receiver, _ = self.binding(scopes)
        declared = [self.declared(scopes[-1], name) for name in [receiver, *arguments] if name]
        return receiver not in arguments and match["parameters"] == ", ".join(declared)

    def patched_pattern(self, first, last):
        """Matches the whole of the patched file. Only names, types and rewritten jumps are left open."""
        filled = [line for line in range(first, last + 1) if self.lines[line - 1].strip()]
        first, last = filled[0], filled[-1]
        top, indent = self.helper_place(self.scopes_around(first, last))
        decorator, _, callee = self.binding(self.scopes_around(first, last))
        call_indent = self.indent(min(line for line in filled if line in self.code_lines))
        end = "\r\n" if self.lines[top - 1].endswith("\r\n") else "\n"
        deeper, names, declaration = r"[ \t]+", r"(\w+(, \w+)*)?", r"(global|nonlocal) \w+"

        jumps = [node for node in ast.walk(self.tree) if isinstance(node, JUMPS)]
        moved = ""
        for line in range(first, last + 1):
            if any(jump.lineno <= line <= jump.end_lineno for jump in jumps):
                moved += r"[^\r\n]*" + re.escape(self.comments.get(line, "")) + end
            else:
                moved += r"[ \t\f]*" + re.escape(self.lines[line - 1].lstrip(" \t\f").rstrip("\r\n")) + end

        helper = (
            (f"{indent}{decorator}{end}" if decorator else "")
            + rf"{indent}(async )?def helper\((?P<parameters>.*)\):{end}"
            rf"({indent}{deeper}{declaration}{end})*{moved}({indent}{deeper}return {names}{end})?"
            + end * (1 if indent else 2)
        )
        jump = rf"(return( value)?|break|continue){end}"
        call = (
            rf"({call_indent}{declaration}{end})*"
            rf"{call_indent}(return |{names} = )?(await )?{re.escape(callee)}\((?P<arguments>{names})\){end}"
            rf'({call_indent}if outcome == "\w+":{end}{call_indent}{deeper}{jump})*({call_indent}{jump})?'
        )
        parts = self.lines[: top - 1], self.lines[top - 1 : first - 1], self.lines[last:]
        above, between, below = (re.escape("".join(part)) for part in parts)
        return self.mark + above + helper + between + call + below


def scope_nodes(node):
    return ast.walk(node) if isinstance(node, (*FUNCTIONS, ast.ClassDef)) else []


def first_line(statement):
    return min(each.lineno for each in [statement, *getattr(statement, "decorator_list", [])])
