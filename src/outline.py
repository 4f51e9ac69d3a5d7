"""The Python side of outline.stet."""
import ast
from typing import NamedTuple

from arguments import describe, in_written_order, lay_out
from sources import Source
from stet import Outline, Role, Use


def outline(script):
    source = Source(script)
    walk = Walk(source)
    walk.run()
    return Outline(source.text, source.encoding, sorted(walk.uses, key=lambda use: use.at))


def encode(text, encoding):
    # A character that the encoding lacks came from a default's string, where an escape means the
    # same, or from a keyword, where the escape won't parse.
    script = text.encode(encoding, "backslashreplace")
    Source(script)
    return script


class Place(NamedTuple):
    """What a node is inside of."""
    in_f_string: bool = False
    in_annotation: bool = False


class Walk:
    """Visits every node, without recursion, since a long chain of + or elif nests very deeply."""

    def __init__(self, source):
        self.source = source
        self.uses = []
        self.pending = [(source.tree, Place())]

    def run(self):
        while self.pending:
            self.visit(*self.pending.pop())

    def later(self, nodes, place):
        self.pending += [(node, place) for node in nodes if node is not None]

    def visit(self, node, place):
        match node:
            case ast.Call(func=ast.Name() | ast.Attribute()):
                self.use(node.func, self.role_of_call(node, place), place)
                self.later(node.args + node.keywords, place)
            case ast.Name(ctx=ast.Load()) | ast.Attribute(ctx=ast.Load()):
                self.use(node, Role.reference, place)
            case ast.Attribute():
                self.use(node, Role.assigned, place)
            case ast.JoinedStr():
                self.later(node.values, place._replace(in_f_string=True))
            case ast.arg():
                self.later([node.annotation], place._replace(in_annotation=True))
            case ast.AnnAssign():
                self.later([node.annotation], place._replace(in_annotation=True))
                self.later([node.target, node.value], place)
            case _:
                self.later(ast.iter_child_nodes(node), place)

    def role_of_call(self, call, place):
        if place.in_f_string:
            return Role.call_in_f_string([describe(node) for node in in_written_order(call)])
        return Role.call(lay_out(self.source, call))

    def use(self, node, role, place):
        base, attributes = node, []
        while isinstance(base, ast.Attribute):
            attributes.insert(0, base.attr)
            base = base.value

        root = base.id if isinstance(base, ast.Name) else None
        if root is None:
            self.later([base], place)

        # Naming a class as a type doesn't hand it to anything that would call it.
        if not (place.in_annotation and role == Role.reference):
            self.uses.append(Use(root, attributes, role, node.end_lineno, self.source.end(node)))
