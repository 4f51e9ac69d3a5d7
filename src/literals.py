"""Recognizes expressions that read no variable and run no code."""
import ast

LITERAL_NODES = (
    ast.Constant, ast.Tuple, ast.List, ast.Set, ast.Dict, ast.Load,
    ast.UnaryOp, ast.unaryop, ast.BinOp, ast.operator,
)


def is_literal(node):
    """True for literals and for arithmetic on them, such as (512, 512) or 1 / 30."""
    return all(isinstance(part, LITERAL_NODES) for part in ast.walk(node))
