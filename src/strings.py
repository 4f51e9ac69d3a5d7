"""Finds the names that a string would call, if it were run as code."""
import ast
import re
import unicodedata

CALLED = re.compile(r"(?<![\w.])([\w.]++)\(")


def called_names(string):
    """Returns each whole dotted name that's directly followed by a parenthesis, in order."""
    pieces = string.values if isinstance(string, ast.JoinedStr) else [string]
    texts = [text_of(piece.value) for piece in pieces if isinstance(piece, ast.Constant)]

    # One dot makes a name an attribute of what's before it, but an ellipsis doesn't.
    names = [name.rpartition("..")[2] for text in texts for name in CALLED.findall(text)]
    return [unicodedata.normalize("NFKC", name) for name in names]  # as Python spells every name


def text_of(value):
    return value.decode(errors="replace") if isinstance(value, bytes) else value
