"""Works out which module a call or a subscript would give, for each of Python's ways to fetch one.

Each answer is keyed by the name of the way. by_name.stet decides which, if any, the script used.
"""
import ast
import contextlib
import importlib.util
import re


def by_subscript(subscript):
    name = literal_name(subscript.slice)
    return {"sys.modules": name} if name else {}


def by_call(call):
    name = literal_name(argument(call, 0, "name"))
    if not name:
        return {}

    # Without a fromlist, __import__("a.b") gives a.
    imported = name if has_items(argument(call, 3, "fromlist")) else name.partition(".")[0]
    modules = {"sys.modules.get": name, "__import__": imported}
    with contextlib.suppress(ImportError):  # A relative name needs a literal package.
        package = literal_name(argument(call, 1, "package"))
        modules["importlib.import_module"] = importlib.util.resolve_name(name, package)
    return modules


def argument(call, position, name):
    if position < len(call.args):
        return call.args[position]
    return next((keyword.value for keyword in call.keywords if keyword.arg == name), None)


def literal_name(node):
    match node:
        case ast.Constant(str(name)) | ast.JoinedStr([ast.Constant(name)]) if re.fullmatch(r"[\w.]+", name):
            return name


def has_items(node):
    match node:
        case ast.List([ast.Constant(), *_]) | ast.Tuple([ast.Constant(), *_]):
            return True
    return False
