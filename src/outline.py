"""The Python side of outline.stet."""
import ast
import builtins
import sys
from typing import NamedTuple

import fetches
from arguments import describe, in_written_order, lay_out
from bindings import Namespace, to_scopes
from sources import Source, parse
from stet import Attribute, BadScript, Binding, Fetch, Home, Import, Origin, Outline, Quoted, Role, Use
from strings import called_names
from values import Assignment, Values, assignments_in

BUILTINS = {*dir(builtins), "exit", "help", "quit"}  # The site module adds the last three.

# These attributes give a way to call what they're taken from, or the functions in it.
CALLING_ATTRIBUTES = {
    "__call__", "__dict__", "__func__", "__get__", "__getattr__", "__getattribute__",
    "__init__", "__new__", "__wrapped__",
}


def outline(script):
    source = Source(script)
    walk = Walk(source)
    walk.run()
    found = sorted(walk.found, key=lambda each: each.end)
    values = Values([each.gives for each in found], walk.end_of_star_imports())
    uses = [each.to_use(values) for each in found]
    assigned = list(values.attribute_assignments(walk.assignments))
    scopes = to_scopes(walk.namespaces, values)
    return Outline(source.text, source.encoding, scopes, uses, assigned, walk.strings)


def read_arguments(parentheses):
    match parse("f" + parentheses).body:
        case [ast.Expr(ast.Call(ast.Name(), positional, named))]:
            words = [ast.unparse(value) for value in positional]
            for keyword in named:
                words += [f"{keyword.arg}=", ast.unparse(keyword.value)]
            return words
    raise BadScript("it isn't one call")


def encode(text, encoding):
    for character in sorted(set(text)):
        if character.encode(encoding, "ignore").decode(encoding) not in ("", character):
            raise BadScript(f"{character} would be read as another character")

    # A character that the encoding lacks came from a default's string, where an escape means the
    # same, or from a keyword, where the escape won't parse.
    script = text.encode(encoding, "backslashreplace")
    Source(script)
    return script


class DottedName(NamedTuple):
    base: ast.expr
    root: str | None
    attributes: list[str]

    def base_use(self, values):
        return None if self.root else values.use_of(self.base)


def dotted_name(node):
    base, attributes, is_value = node, [], False
    while isinstance(base, ast.Attribute) and not is_value:
        attributes.insert(0, base.attr)
        base, is_value = base.value, base.attr in CALLING_ATTRIBUTES

    return DottedName(base, base.id if isinstance(base, ast.Name) and not is_value else None, attributes)


def home_of(statement, path):
    if isinstance(statement, ast.ImportFrom) and statement.level:
        return Home.among_scripts
    return Home.standard_library if path.partition(".")[0] in sys.stdlib_module_names else Home.installed


class AttributeFetch(NamedTuple):
    owner: ast.expr
    name: str

    def to_role(self, values):
        name = dotted_name(ast.Attribute(self.owner, self.name))
        attribute = Attribute(values.use_of(self.owner), name.root, name.base_use(values), name.attributes)
        return Role.fetch(Fetch.attribute(attribute))


class Found(NamedTuple):
    """A use, before all are sorted and it can refer to the others by their positions."""
    name: DottedName
    role: "Role | AttributeFetch"
    scope: int
    line: int
    end: int
    gives: ast.expr | None  # the name or its call, or None for a fetch

    def to_use(self, values):
        name, role, scope, line, end, _ = self
        if isinstance(role, AttributeFetch):
            role = role.to_role(values)
        return Use(name.root, name.base_use(values), name.attributes, role, scope, line, end)


class Place(NamedTuple):
    """What a node is inside of."""
    namespace: Namespace
    in_f_string: bool = False
    in_annotation: bool = False


class Walk:
    """Visits every node, without recursion, since a long chain of + or elif nests very deeply."""

    def __init__(self, source):
        self.source = source
        self.found = []
        self.strings = []
        self.assignments = {}  # by their targets
        self.namespaces = [Namespace(0, None)]
        self.top_level = set(source.tree.body)
        self.pending = [(source.tree, Place(self.namespaces[0]))]

    def run(self):
        while self.pending:
            self.visit(*self.pending.pop())

        for name in sorted(BUILTINS.intersection(each.name.root for each in self.found)):
            self.namespaces[0].bindings[name].append(Binding(Origin.builtin, 0, False))

    def end_of_star_imports(self):
        """The end of the last top-level statement that has one in it."""
        last = max((star.end for star in self.namespaces[0].bindings.get("*", [])), default=0)
        return last and next(end for end in map(self.source.end, self.source.tree.body) if end >= last)

    def later(self, nodes, place):
        self.pending += [(node, place) for node in nodes if node is not None]

    def visit(self, node, place):
        if isinstance(getattr(node, "body", None), list):
            self.assignments.update(assignments_in(self.source, node))

        match node:
            case ast.Call(func=ast.Name() | ast.Attribute()):
                self.use(node.func, self.role_of_call(node, place), place, gives=node)
                self.fetch_module(node.func, fetches.by_call(node), place)
                self.fetch_attribute(node, place)
                self.later(node.args + node.keywords, place._replace(in_annotation=False))
            case ast.Subscript(ctx=ast.Load()):
                self.fetch_module(node.value, fetches.by_subscript(node), place)
                self.later([node.value, node.slice], place)
            case ast.Name(ctx=ast.Load()) | ast.Attribute(ctx=ast.Load()):
                self.use(node, Role.reference, place, gives=node)
            case ast.Attribute():
                self.use(node, Role.assigned, place, gives=node)
            case ast.Constant(str() | bytes()):
                self.string(node)
            case ast.JoinedStr():
                self.string(node)
                fields = [piece for piece in node.values if isinstance(piece, ast.FormattedValue)]
                self.later(fields, place._replace(in_f_string=True))
            case ast.AnnAssign(target=ast.Name() as target, value=None) if not place.namespace.is_function:
                # This binds nothing. It only hides a name in a function, by making it local.
                self.later([node.annotation], place._replace(in_annotation=True))
                self.declare(place.namespace, target)
            case ast.AnnAssign():
                self.later([node.annotation], place._replace(in_annotation=True))
                self.later([node.target, node.value], place)
            case ast.Assign(targets=[ast.Name() as target], value=ast.Constant(value=None)):
                # None can't be called, so `except ImportError: scope = None` casts no doubt on calls.
                self.declare(place.namespace, target)
            case ast.Import() | ast.ImportFrom():
                self.visit_import(node, place)
            case ast.FunctionDef() | ast.AsyncFunctionDef():
                self.bind(place.namespace, node.name, node)
                self.later(node.decorator_list, place)
                self.later([node.returns], place._replace(in_annotation=True))
                self.later(node.body, self.enter_function(node, place))
            case ast.Lambda():
                self.later([node.body], self.enter_function(node, place))
            case ast.ClassDef():
                self.bind(place.namespace, node.name, node)
                self.later(node.decorator_list + node.bases + node.keywords, place)
                self.later(node.body, self.enter(place, definition=node))
            case ast.ListComp() | ast.SetComp() | ast.GeneratorExp():
                self.later([node.elt], self.enter_comprehension(node.generators, place))
            case ast.DictComp():
                self.later([node.key, node.value], self.enter_comprehension(node.generators, place))
            case ast.NamedExpr():
                owner = next(each for each in place.namespace.outward() if not each.is_comprehension)
                self.assignments[node] = Assignment(node.value, self.source.end(node), self.source.end(node))
                self.bind(owner, node.target.id, node)
                self.later([node.value], place)
            case ast.Global():
                place.namespace.globals += node.names
            case ast.Nonlocal():
                place.namespace.nonlocals += node.names
            case ast.Name(id=name) | ast.ExceptHandler(name=str(name)) | ast.MatchAs(name=str(name)) \
                    | ast.MatchStar(name=str(name)) | ast.MatchMapping(rest=str(name)):
                self.bind(place.namespace, name, node)
                self.later(ast.iter_child_nodes(node), place)
            case _:
                self.later(ast.iter_child_nodes(node), place)

    def bind(self, namespace, name, node, origin=Origin.local):
        namespace.bindings[name].append(Binding(origin, self.source.end(node), node in self.top_level))
        namespace.assignments[name].append(self.assignments.get(node))

    def declare(self, namespace, target):
        """Gives a scope a variable, but no binding that a call could see."""
        namespace.bindings.setdefault(target.id, [])
        namespace.assignments[target.id].append(self.assignments[target])

    def visit_import(self, node, place):
        for alias in node.names:
            name = alias.asname or alias.name.partition(".")[0]
            if isinstance(node, ast.Import):
                path = alias.name if alias.asname else name
            else:
                path = ".".join(part for part in [node.module, alias.name] if part not in (None, "*"))

            found = Import(path, home_of(node, path))
            self.bind(place.namespace, name, node, Origin.star(found) if name == "*" else Origin.imported(found))

    def enter(self, place, **kind):
        self.namespaces.append(Namespace(len(self.namespaces), place.namespace, **kind))
        return place._replace(namespace=self.namespaces[-1])

    def enter_function(self, function, place):
        inside = self.enter(place, definition=function)
        for node in ast.iter_child_nodes(function.args):
            if isinstance(node, ast.arg):
                self.bind(inside.namespace, node.arg, node)
                self.later([node.annotation], place._replace(in_annotation=True))
            else:
                self.later([node], place)  # A default is evaluated outside the function.
        return inside

    def enter_comprehension(self, generators, place):
        inside = self.enter(place, is_comprehension=True)
        for index, generator in enumerate(generators):
            self.later([generator.iter], place if index == 0 else inside)
            self.later([generator.target, *generator.ifs], inside)
        return inside

    def role_of_call(self, call, place):
        if place.in_f_string:
            return Role.call_in_f_string([describe(node) for node in in_written_order(call)])
        return Role.call(lay_out(self.source, call))

    def string(self, node):
        if names := called_names(node):
            self.strings.append(Quoted(names, node.lineno, self.source.start(node)))

    def fetch_module(self, node, modules, place):
        if modules and (name := dotted_name(node)).root:
            self.add_use(name, Role.fetch(Fetch.module(modules)), place, at=node)

    def fetch_attribute(self, call, place):
        match call.args:
            case [owner, literal, *_] if (name := fetches.literal_name(literal)) and name.isidentifier():
                self.add_use(dotted_name(call.func), AttributeFetch(owner, name), place, at=literal)

    def use(self, node, role, place, gives):
        name = dotted_name(node)
        if name.root is None:
            self.later([name.base], place)

        # Naming a class as a type doesn't hand it to anything that would call it.
        if not (place.in_annotation and role == Role.reference):
            self.add_use(name, role, place, at=node, gives=gives)

    def add_use(self, name, role, place, at, gives=None):
        self.found.append(Found(name, role, place.namespace.index, at.end_lineno, self.source.end(at), gives))
