"""Describes a call's arguments, and finds the punctuation that ast leaves out."""
import ast
import keyword
import re

from literals import is_literal
from stet import Argument, Call, Effect, Passing, Span, Written

TRIVIA = re.compile(rb"(?:[\s\\]|#[^\r\n]*)*")
KEYWORD = re.compile(rb"[\w\x80-\xff]+")


def in_written_order(call):
    return sorted(call.args + call.keywords, key=lambda node: (node.lineno, node.col_offset))


def value_of(node):
    return node.value if isinstance(node, (ast.keyword, ast.Starred)) else node


def effect(value):
    if is_literal(value):
        return Effect.constant

    # Even stage.position may be a property that talks to the hardware.
    return Effect.reads_variable if isinstance(value, ast.Name) else Effect.runs_code


def describe(node):
    match node:
        case ast.Starred() | ast.keyword(arg=None):
            return Argument(Passing.unpacked, Effect.runs_code)
        case ast.keyword(arg=name):
            passing = Passing.keyword(name)
        case _:
            passing = Passing.positional
    return Argument(passing, effect(value_of(node)))


class Cursor:
    """Steps through the text between nodes, which has no strings in it to hide a bracket or a #."""

    def __init__(self, source, at):
        self.source = source
        self.at = at

    def next_token(self):
        return TRIVIA.match(self.source.utf8, self.at).end()

    def accept(self, token):
        start = self.next_token()
        is_there = self.source.utf8.startswith(token, start)
        if is_there:
            self.at = start + len(token)
        return is_there

    def expect(self, token):
        if not self.accept(token):
            raise AssertionError(f"expected {token} at offset {self.at}")

    def separator(self, token):
        """Passes this token, if it's next, and returns it with the spaces and comments around it."""
        start = self.at
        self.accept(token)
        self.at = self.next_token()
        return self.source.between(start, self.at)

    def expression(self, node):
        """Passes a node and the parentheses around it, and returns their span."""
        start, depth = self.next_token(), 0
        while self.next_token() < self.source.start(node):
            self.expect(b"(")
            depth += 1
        self.at = self.source.end(node)
        for _ in range(depth):
            self.expect(b")")
        return Span(start, self.at)


def lay_out(source, call):
    cursor = Cursor(source, source.end(call.func))
    while cursor.accept(b")"):  # as in (scope.acquire)(1)
        pass
    cursor.expect(b"(")
    span = Span(cursor.at - 1, source.end(call))

    # A lone generator shares the call's parentheses.
    if call.args and source.start(call.args[0]) == span.start:
        inside = Span(span.start + 1, span.end - 1)
        return Call(span, [Written(describe(call.args[0]), "", "=", inside, True)], "", None)

    arguments, follows_keyword = [], False
    for node in in_written_order(call):
        written = read_argument(cursor, node)
        arguments += read_known_items(source, node, written, follows_keyword) or [written]
        follows_keyword = follows_keyword or isinstance(node, ast.keyword)

    tail_start = cursor.at
    comma = cursor.at - 1 - tail_start if cursor.accept(b",") else None
    return Call(span, arguments, source.between(tail_start, span.end - 1), comma)


def read_argument(cursor, node):
    lead, equals = cursor.separator(b","), "="
    match node:
        case ast.Starred():
            cursor.expect(b"*")
        case ast.keyword(arg=None):
            cursor.expect(b"**")
        case ast.keyword():
            cursor.at = KEYWORD.match(cursor.source.utf8, cursor.at).end()
            equals = cursor.separator(b"=")
    return read_value(cursor, node, lead, equals)


def read_known_items(source, node, whole, follows_keyword):
    """The arguments that *[a, b] or **{"k": v} stands for. There are none for anything else."""
    if b"#" in source.utf8[source.start(node):whole.value.end]:
        return []  # Taking it apart could lose a comment.

    cursor, items = Cursor(source, source.start(value_of(node)) + 1), []
    match node:
        # In f(k=a(), *[b()]), Python calls b first, so the written order isn't the real one.
        case ast.Starred(ast.List(elements) | ast.Tuple(elements)) if not follows_keyword:
            items = [read_argument(cursor, element) for element in elements]
        case ast.keyword(None, ast.Dict(keys, values)) if can_be_keywords(keys):
            for key, value in zip(keys, values):
                lead = cursor.separator(b",")
                cursor.expression(key)
                cursor.expect(b":")
                items.append(read_value(cursor, ast.keyword(key.value, value), lead, "="))
    return items and [items[0]._replace(lead=whole.lead), *items[1:]]


def can_be_keywords(keys):
    return all(map(can_be_keyword, keys)) and len({key.value for key in keys}) == len(keys)


def can_be_keyword(key):
    match key:
        case ast.Constant(str(name)):
            is_reserved = keyword.iskeyword(name) or name == "__debug__"
            return name.isascii() and name.isidentifier() and not is_reserved
    return False


def read_value(cursor, node, lead, equals):
    value = value_of(node)
    span = cursor.expression(value)
    is_bare_walrus = isinstance(value, ast.NamedExpr) and span.start == cursor.source.start(value)
    return Written(describe(node), lead, equals, span, is_bare_walrus)
