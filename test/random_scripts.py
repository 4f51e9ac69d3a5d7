"""Writes random scripts for whole_scripts.py, with aliases, scopes, shadowing and nested calls.

The scripts rely on a few names that the test provides:
- `site(n, call)` numbers a call, so that it can be found again after patching.
- `with attempt:` skips a statement that uses a name which isn't bound yet.
- `tick(n)` has a side effect, `flag` is true in one run and false in another, and `decoy` is an
  object that can be called, with any attribute, and has nothing to do with the library.
"""
import itertools

# An import, and how a function is then reached. @ stands for the name that the import binds.
ALIASED_IMPORTS = [
    ("import scope as @", "@.move"),
    ("import scope as @", "@.stage.move"),
    ("import scope.stage as @", "@.move"),
    ("from scope import stage as @", "@.move"),
    ("from scope import move as @", "@"),
    ("from scope import home as @", "@"),
    ("from scope import open as @", "@"),
    ("from scope.stage import move as @", "@"),
]
PLAIN_IMPORTS = [
    ("import scope", "scope.open"),
    ("import scope.stage", "scope.stage.move"),
    ("from scope import move", "move"),
    ("from scope import stage", "stage.move"),
]
MISLEADING_IMPORTS = [
    ("from scope import open", "open"),
    ("from scope.stage import move", "move"),
    ("import numpy as @", "@.move"),
    ("from numpy import move as @", "@"),
    ("import helpers as @", "@.relay"),
    ("from helpers import relay as @", "@"),
    ("from helpers import scope as @", "@.move"),
]
STAR_IMPORTS = [(f"from {module} import *", "move") for module in ["scope", "scope.stage", "numpy"]]
STAR_IMPORTS += [("from scope import *", "open"), ("from helpers import *", "relay")]
HELPERS = "import scope\nfrom scope.stage import move as relay\n"
CONTESTED_NAMES = ["go", "move", "open", "scope", "stage"]

REBINDINGS = [
    "@ = decoy",
    "_, @ = 0, decoy",
    "(@ := decoy)",
    "for @ in [decoy]: pass",
    "with decoy as @: pass",
    "def @(*args, **kwargs): return decoy(*args, **kwargs)",
    "match decoy:\n  case @: pass",
    "with attempt: del @",
]

# BODY is a block in a new scope, and CALL is a call.
FUNCTIONS = [
    "def block():\nBODY",
    "def block(@=decoy):\nBODY",
    "def block(*, @=(CALL, decoy)[1]):\nBODY",
    "def block():\n  global @\nBODY",
    "def block():\n  nonlocal @\nBODY",
]
EXPRESSIONS = ["CALL"] * 6 + [
    "(CALL, 'µ', CALL)",
    "(CALL if flag else CALL)",
    "(lambda: CALL)()",
    "(lambda @: CALL)(decoy)",
    "[CALL for _ in 'ab']",
    "[CALL for @ in [(CALL, decoy)[1]]]",
]


def indented(text):
    return "\n".join("  " + line for line in text.split("\n"))


class Writer:
    """In a tidy script, each name has one meaning, and is only used where its import is seen."""

    def __init__(self, rng, is_tidy):
        self.rng = rng
        self.is_tidy = is_tidy
        self.numbers = itertools.count(100)

    def name(self):
        return f"name{next(self.numbers)}" if self.is_tidy else self.rng.choice(CONTESTED_NAMES)

    def fill(self, template, callees, depth):
        first, *rest = template.replace("@", self.name()).split("CALL")
        return first + "".join(self.call(callees, depth) + text for text in rest)

    def value(self, callees, depth):
        if depth < 2 and self.rng.random() < 0.15:
            return self.fill(self.rng.choice(EXPRESSIONS), callees, depth + 1)
        return self.rng.choice(["%d", "%d", "'é, %d)'", "tick(%d)"]) % next(self.numbers)

    def call(self, callees, depth):
        """Every call fits (x, y=1, z=2), which is each function's old signature."""
        positional = self.rng.randint(0, 3)
        keywords = [name for name in "xyz"[positional:] if name == "x" or self.rng.random() < 0.5]
        self.rng.shuffle(keywords)
        forms = [self.rng.choice(["%s"] * 18 + ["*[%s]", "*list([%s])"]) for _ in range(positional)]
        forms += [f"{name}=%s" for name in keywords]
        comma = self.rng.choice([", ", ",\n  ", "\n  , ", ",  # move(1, 2)\n  "])
        tail = self.rng.choice(["", "", ",", "\n", ",\n", "\n,"])
        arguments = comma.join(form % self.value(callees, depth) for form in forms)
        return f"site({next(self.numbers)}, {self.rng.choice(callees)}({arguments}{tail}))"

    def an_import(self, is_module):
        choices = ALIASED_IMPORTS + PLAIN_IMPORTS
        if not self.is_tidy:
            choices += MISLEADING_IMPORTS + (STAR_IMPORTS if is_module else [])
        name = self.name()
        statement, callee = (text.replace("@", name) for text in self.rng.choice(choices))
        condition = "" if self.is_tidy or self.rng.random() < 0.8 else "if flag: "
        return condition + statement, callee

    def block(self, outer_callees, depth, is_class=False):
        callees, statements, at_the_end = list(outer_callees), [], []
        for _ in range(self.rng.randint(2, 4 if depth else 8)):
            kind = self.rng.choice(["import", "call", "call", "call", "rebinding", "function", "class"])
            if kind == "import" or not callees:
                statement, callee = self.an_import(is_module=depth == 0)
                statements.append(statement)
                if not (is_class and self.is_tidy):  # The scopes inside a class can't see its names.
                    callees.append(callee)
            elif kind == "rebinding":
                statements.append(self.fill(self.rng.choice(REBINDINGS), callees, 0))
            elif kind == "call" or depth == 3:
                statements.append("with attempt: " + self.fill(self.rng.choice(EXPRESSIONS), callees, 0))
            else:
                name = f"block{next(self.numbers)}"
                template = "class block:\nBODY" if kind == "class" else self.rng.choice(FUNCTIONS)
                body = indented(self.block(callees, depth + 1, kind == "class"))
                statements.append(self.fill(template.replace("block", name), callees, 0).replace("BODY", body))
                if kind == "function":  # It's run again once the names around it may have changed.
                    statements[-1] = f"with attempt:\n{indented(statements[-1])}\n  {name}()"
                    at_the_end.append(f"with attempt: {name}()")
        return "\n".join(statements + at_the_end)


def make_script(rng, is_tidy):
    while True:
        script = Writer(rng, is_tidy).block([] if is_tidy else ["open"], 0)
        try:
            compile(script, "<script>", "exec")
            return script.replace("\n", rng.choice(["\n", "\r\n"]))
        except SyntaxError as error:
            assert "no binding for nonlocal" in error.msg, script
