"""Says which of a script's uses gives an expression its value."""
import ast


class Values:
    def __init__(self, nodes):
        self.positions = {node: position for position, node in enumerate(nodes) if node}

    def use_of(self, node):
        while isinstance(node, ast.NamedExpr):
            node = node.value
        return self.positions.get(node)
