"""Tries a type's operators on stand-ins for its names, so that none of the user's code has to run."""
import ast

UNKNOWN = object()  # It may go inside brackets, but has no `[]` or `|` of its own.
FAILED = object()


def try_out(node, stand_in):
    """Returns FAILED if the expression raises, or has anything but names, constants, `[]` and `|`."""
    def value(node):
        match node:
            case ast.Name():
                return stand_in(node.id)
            case ast.Constant() | ast.UnaryOp():
                return ast.literal_eval(node)
            case ast.Tuple():
                return tuple([value(item) for item in node.elts])
            case ast.List():
                return [value(item) for item in node.elts]
            case ast.Subscript():
                return value(node.value)[value(node.slice)]
            case ast.BinOp(op=ast.BitOr()):
                return value(node.left) | value(node.right)
        raise TypeError("it isn't known to work")

    try:
        return value(node)
    except Exception:  # Each type has its own objections.
        return FAILED
