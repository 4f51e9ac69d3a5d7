"""The Python side of declarations.stet."""
import ast
import io
import re
import tokenize
import unicodedata

from literals import is_literal
from stet import BadDeclaration, Declaration, Default, Kind, Meaning, Parameter, Signature

DOTTED_NAME = r"\w+(?:\.\w+)+"
ALIAS = re.compile(rf"({DOTTED_NAME})\s*=\s*({DOTTED_NAME})\s*(?:#.*)?")
FUNCTION = re.compile(rf"({DOTTED_NAME})\s*(\(.*)")


def parse(line):
    if found := ALIAS.fullmatch(line):
        return Declaration(normalized(found[1]), Meaning.alias(normalized(found[2])))
    if found := FUNCTION.fullmatch(line):
        definition = parse_definition(found[2])
        meaning = Meaning.function(signature(definition.args), dotted_name(definition.returns))
        return Declaration(normalized(found[1]), meaning)
    raise BadDeclaration("expected module.function(parameters) or module.alias = module.function")


def normalized(name):
    """Spells a name as Python's parser does, which turns a micro sign into a Greek mu."""
    return unicodedata.normalize("NFKC", name)


def parse_definition(text):
    try:
        for token in tokenize.generate_tokens(io.StringIO(text).readline):
            if token.type == tokenize.COMMENT:
                text = text[:token.start[1]]
        tree = ast.parse(f"def function{text}: pass")
        compile(tree, "<signature>", "exec")  # This finds a repeated parameter. Nothing is run.
    except (SyntaxError, tokenize.TokenError, ValueError) as error:
        raise BadDeclaration(f"the signature isn't valid Python: {error.args[0]}")
    return tree.body[0]


def dotted_name(node):
    attributes = []
    while isinstance(node, ast.Attribute):
        attributes.insert(0, node.attr)
        node = node.value
    return ".".join([node.id, *attributes]) if isinstance(node, ast.Name) else None


def signature(node):
    kinds = [(arg, Kind.positional_only) for arg in node.posonlyargs]
    kinds += [(arg, Kind.positional_or_keyword) for arg in node.args]
    defaults = [None] * (len(kinds) - len(node.defaults)) + node.defaults + node.kw_defaults
    kinds += [(arg, Kind.keyword_only) for arg in node.kwonlyargs]
    parameters = [Parameter(arg.arg, kind, default(value)) for (arg, kind), value in zip(kinds, defaults)]
    return Signature(parameters, node.vararg and node.vararg.arg, node.kwarg and node.kwarg.arg)


def default(node):
    if node is None:
        return None

    # Unparsing gives one spelling to 0.10 and 0.1, or to "a" and 'a'.
    source = ast.unparse(node)
    if source == "...":
        raise BadDeclaration("a default of ... could hide a change, so write its real value")
    return Default.literal(source) if is_literal(node) else Default.expression(source)
