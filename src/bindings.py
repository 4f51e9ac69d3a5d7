"""Collects the names that each scope of a script binds."""
import ast
from collections import defaultdict

from methods import instance_in
from stet import Origin, Scope


class Namespace:
    def __init__(self, index, parent, definition=None, is_comprehension=False):
        self.index = index
        self.parent = parent
        self.definition = definition
        self.is_class = isinstance(definition, ast.ClassDef)
        self.is_function = isinstance(definition, (ast.FunctionDef, ast.AsyncFunctionDef))
        self.is_comprehension = is_comprehension
        self.globals = []
        self.nonlocals = []
        self.bindings = defaultdict(list)
        self.assignments = defaultdict(list)  # with None for each other kind of binding

    def outward(self):
        namespace = self
        while namespace:
            yield namespace
            namespace = namespace.parent

    def owner(self, name):
        """The namespace that an assignment to this name here really changes."""
        if name in self.globals:
            return list(self.outward())[-1]
        if name in self.nonlocals:
            for outer in self.outward():
                if not outer.is_class and name in outer.bindings and name not in outer.nonlocals:
                    return outer
        return self

    def to_scope(self, values):
        bindings = {name: without_reassignments(found) for name, found in self.bindings.items()}
        variables = {name: variable for name, made in self.assignments.items() if (variable := values.variable(made))}
        parent = self.parent and self.parent.index
        return Scope(parent, self.is_class, self.globals, bindings, variables, instance_in(self))


def without_reassignments(bindings):
    """Each use of a name looks through its bindings, and only the first assignment tells it anything."""
    def is_assignment(binding):
        return binding.origin == Origin.local and not binding.is_top_level

    first = min(filter(is_assignment, bindings), key=lambda binding: binding.end, default=None)
    return [binding for binding in bindings if binding is first or not is_assignment(binding)]


def to_scopes(namespaces, values):
    for namespace in namespaces:
        for name in list(namespace.bindings):
            owner = namespace.owner(name)
            if owner is not namespace:
                owner.bindings[name] += namespace.bindings.pop(name)
                owner.assignments[name] += namespace.assignments.pop(name)

    return [namespace.to_scope(values) for namespace in namespaces]
