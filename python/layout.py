"""Finds where statements lie in the text."""
import ast
import io
import re
import tokenize

from stet import InvalidSource, LineKind, Position, Span
from walks import DEFINITIONS, bodies

LONE_BACKSLASH = "a statement starts with a lone backslash, so its indentation is unclear"


class Layout:
    def __init__(self, source):
        self.lines = io.StringIO(source, newline="\n").readlines()
        self.kinds = [LineKind.continuation if line.strip() else LineKind.blank for line in self.lines]
        self.logical_lines = {}  # from each line of code to the Span of the logical line that it's in
        self.statement_starts = set()
        try:
            self.read_tokens()
        except IndentationError as error:  # tokenize and the compiler indent a lone backslash differently.
            raise InvalidSource(error.lineno, LONE_BACKSLASH) from None
        except tokenize.TokenError:  # The compiler overlooks a last backslash, if a CR LF follows it.
            raise InvalidSource(None, "it ends in the middle of a statement") from None
        for number, kind in enumerate(self.kinds, 1):
            if kind == LineKind.continuation and number not in self.logical_lines:
                raise InvalidSource(number, LONE_BACKSLASH)

    def read_tokens(self):
        first, open_strings = None, []
        # Without a final newline, tokenize may not end the last statement.
        ended = [line if line.endswith("\n") else line + "\n" for line in self.lines]
        for token in tokenize.generate_tokens(iter(ended).__next__):
            line = token.start[0]
            if token.type == tokenize.COMMENT:
                if first is None:
                    self.kinds[line - 1] = LineKind.comment
            elif token.type == tokenize.NEWLINE:
                if first is not None:
                    self.logical_lines.update(dict.fromkeys(range(first, line + 1), Span(first, line)))
                    if self.kinds[line - 1] == LineKind.blank:  # after a backslash
                        self.kinds[line - 1] = LineKind.continuation
                first = None
            elif token.type not in (tokenize.NL, tokenize.INDENT, tokenize.DEDENT, tokenize.ENDMARKER):
                if first is None:
                    first = line
                    self.kinds[line - 1] = LineKind.statement
                    self.statement_starts.add(token.start)
                # From Python 3.12, an f-string is several tokens.
                if tokenize.tok_name[token.type] == "FSTRING_START":
                    open_strings.append(line)
                elif tokenize.tok_name[token.type] == "FSTRING_END":
                    line = open_strings.pop()
                for inner in range(line, token.end[0]):
                    self.kinds[inner] = LineKind.string

    def span(self, statement):
        top = (getattr(statement, "decorator_list", None) or [statement])[0]
        return Span(self.logical_lines[top.lineno].first, self.logical_lines[statement.end_lineno].last)

    def is_indented_block(self, statements):
        """False for a body on its header's line, and for an `elif`, which ast shows as a block."""
        if not statements:
            return False
        first = statements[0]
        if isinstance(first, ast.If) and self.lines[first.lineno - 1].lstrip().startswith("elif"):
            return False
        return (first.lineno, first.col_offset) in self.statement_starts

    def blocks(self, statements):
        """Lists these statements' block and those inside it, apart from nested functions and classes."""
        found = []
        if self.is_indented_block(statements):
            found.append(list(dict.fromkeys(self.span(statement) for statement in statements)))
        for statement in statements:
            if not isinstance(statement, DEFINITIONS):
                for body in bodies(statement):
                    found += self.blocks(body)
        return found

    def is_bare_tuple(self, node):
        """True for `a, b` and `(a), (b)`, but not for `(a, b)`."""
        if not isinstance(node, ast.Tuple) or not node.elts:
            return False
        first = node.elts[0]
        before, after = self.between(start_of(node), start_of(first)), self.between(end_of(first), end_of(node))
        # No string can come before the first comma, so a `#` there starts a comment.
        before, after = (re.sub("#.*", "", text).partition(",")[0] for text in (before, after))
        return before.count("(") == after.count(")")

    def between(self, start, end):
        lines = [line.encode() for line in self.lines[start.line - 1 : end.line]]
        lines[-1] = lines[-1][: end.column]
        return b"".join(lines)[start.column :].decode()


def start_of(node):
    return Position(node.lineno, node.col_offset)


def end_of(node):
    return Position(node.end_lineno, node.end_col_offset)
