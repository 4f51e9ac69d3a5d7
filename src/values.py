"""Says which of a script's uses gives an expression, a variable or an attribute its value."""
import ast
from typing import NamedTuple

from stet import Assigned, AttributeAssignment, Span, Variable


class Assignment(NamedTuple):
    value: ast.expr | None  # An annotation may have none.
    end: int
    holds_until: int  # The code from `end` to here can only run after the assignment has.


def assignments_in(source, parent):
    """Yields each target of `=` or `with ... as` in a node's own blocks, and its Assignment."""
    for field in ["body", "orelse", "finalbody"]:
        block = getattr(parent, field, [])
        for statement in block:
            match statement:
                case ast.Assign(targets, value):
                    for target in targets:
                        yield target, Assignment(value, source.end(statement), source.end(block[-1]))
                case ast.AnnAssign(target, value=value):
                    yield target, Assignment(value, source.end(statement), source.end(block[-1]))
                case ast.With(items) | ast.AsyncWith(items):
                    for item in items:
                        # The first item may swallow an exception that leaves the others unbound.
                        last = block[-1] if item is items[0] else statement
                        if target := item.optional_vars:
                            yield target, Assignment(item.context_expr, source.end(target), source.end(last))


def unwrapped(node):
    while isinstance(node, ast.NamedExpr):
        node = node.value
    return node


def is_none(node):
    value = unwrapped(node)
    return isinstance(value, ast.Constant) and value.value is None


class Values:
    def __init__(self, nodes, stars_end):
        self.positions = {node: position for position, node in enumerate(nodes) if node}
        self.stars_end = stars_end

    def use_of(self, node):
        return self.positions.get(unwrapped(node))

    def variable(self, assignments):
        """Returns None unless each binding is an Assignment, of None or of a use's value."""
        if None in assignments:
            return None
        made = sorted((each for each in assignments if each.value), key=lambda each: each.end)
        uses = [self.use_of(each.value) for each in made if not is_none(each.value)]
        if None in uses:
            return None

        settled = []
        for each in made:
            if (settled[-1].end if settled else self.stars_end) < each.end < each.holds_until:
                settled.append(Span(each.end, each.holds_until))
        return Variable(uses, made[0].end if made else None, settled)

    def attribute_assignments(self, assignments):
        for node, position in self.positions.items():
            if isinstance(node, ast.Attribute) and isinstance(node.ctx, ast.Store):
                if node not in assignments:
                    yield AttributeAssignment(position, Assigned.other)
                elif value := assignments[node].value:
                    yield AttributeAssignment(position, self.assigned(value))

    def assigned(self, value):
        if is_none(value):
            return Assigned.python_none
        use = self.use_of(value)
        return Assigned.other if use is None else Assigned.of_use(use)
