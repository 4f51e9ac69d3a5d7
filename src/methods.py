"""Tells which functions get an instance of one of the script's own plain classes."""
import ast

from stet import Instance

GET_NO_INSTANCE = {"classmethod", "staticmethod", "__class_getitem__", "__init_subclass__", "__new__"}


def instance_in(namespace):
    function, outer = namespace.definition, namespace.parent
    if not namespace.is_function or not is_plain_class(outer.definition):
        return None

    name = instance_parameter(function)
    if name and len(namespace.assignments[name]) == 1:
        return Instance(name, function.name, outer.definition.name)


def is_plain_class(node):
    return isinstance(node, ast.ClassDef) and not (node.bases or node.keywords or node.decorator_list)


def instance_parameter(function):
    decorators = [getattr(node, "id", None) or getattr(node, "attr", None) for node in function.decorator_list]
    if GET_NO_INSTANCE.intersection([function.name, *decorators]):
        return None

    match function.args.posonlyargs + function.args.args:
        case [ast.arg(name), *_] if name == "self" or (name != "cls" and not decorators):
            return name
