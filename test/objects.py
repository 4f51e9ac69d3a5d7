#!/usr/bin/env python3
"""Migrates random scripts that pass objects around, and runs each in Python before and after.

Afterward, a method call that was listed still gets the old library, and every other gets the new
one. Each object, the library's or not, has to receive the same values in the same order as before.
"""
import collections
import contextlib
import itertools
import random
import re
import sys
import types

from program import migrate
from random_scripts import indented

SCRIPTS = 3000
OLD_PARAMETERS = "self, x, y=1, z=2"

# The new parameters of each class's move, and the new names of x, y and z.
NEW = {
    "Stage": ("self, y=5, x_um=0, *, z=2", "x_um, y, z"),
    "Wheel": ("self, y, x, /, z=7", "x, y, z"),
    "Focus": (OLD_PARAMETERS, "x, y, z"),
}
RENAMES = "scope.Stage.move: x -> x_um\n"
SIGNATURES = """
scope.Stage()
scope.Table = scope.Stage
scope.Wheel()
scope.Focus()
scope.open_stage() -> scope.Table
scope.Stage.partner(self) -> scope.Stage
scope.Wheel.partner(self) -> scope.Focus
scope.Focus.partner(self)
"""

# NAME is a variable, TARGET is that or an attribute, and BODY is a block.
STAGES = ["scope.Stage()", "scope.Table()", "scope.open_stage()", "TARGET", "TARGET.partner()"]
OTHER_VALUES = ["scope.Wheel()", "scope.Focus()", "scope.Wheel().partner()", "decoy", "[decoy][0]"]
SURE_BINDINGS = [
    "TARGET = VALUE", "TARGET: object = VALUE", "TARGET = TARGET = VALUE", "(NAME := VALUE)",
    "with VALUE as TARGET: pass", "if flag: TARGET = VALUE", "if flag: TARGET = None",
]
OTHER_BINDINGS = [
    "TARGET, _ = decoy, VALUE", "for TARGET in VALUE: pass", "TARGET += VALUE", "del TARGET",
    "match decoy:\n  case NAME: pass", "from numpy import NAME", "[self][0].NAME = VALUE",
]
CALLS = ["TARGET.move(ARGUMENTS)"] * 4 + ["VALUE.move(ARGUMENTS)", "(lambda: TARGET.move(ARGUMENTS))()"]
OTHER_CALLS = ["(lambda NAME: TARGET.move(ARGUMENTS))(decoy)", "[TARGET.move(ARGUMENTS) for NAME in VALUE]"]
ARGUMENTS = ["7", "7, 8", "7, 8, 9", "tick(7), 8", "tick(7), tick(8)", "z=tick(9), x=tick(7)", "*[7, 8]", "x=7, y=8, z=9"]
SURE_BLOCKS = ["for _ in 'ab':\nBODY", "if flag:\nBODY", "with VALUE as TARGET:\nBODY"]
OTHER_BLOCKS = [
    "def f():\nBODY\nagain(f)", "def f(NAME=decoy):\nBODY\nagain(f)", "def f(self=decoy):\nBODY\nagain(f)",
    "def f():\n  global NAME\nBODY\nagain(f)", "def f():\n  nonlocal NAME\nBODY\nagain(f)", "class Inner:\nBODY",
]

# A class's first lines, and how its method is run.
PLAIN_CLASS = ("class Rig:", "again(Rig().run)")
OTHER_CLASSES = [
    ("class Rig(Decoy):", "again(Rig().run)"),
    ("class Rig:\n  NAME = decoy", "again(Rig().run)"),
    ("class Rig:\n  def __getattr__(self, _): return decoy", "again(Rig().run)"),
    ("class Rig:\n  @staticmethod", "Rig().run(Decoy())"),
    ("class Rig:", "Rig.run(Decoy())"),
    ("class Rig:", "class Sub(Rig): NAME = decoy\nagain(Sub().run)"),
]

events = []
reached = set()  # the lines that called a method of the library's
old_lines = set()  # the lines that get the old library


def record(*event):
    events.append(repr(event))
    return len(events)


class Thing(contextlib.AbstractContextManager):
    def __exit__(self, *_):
        return False

    def __iter__(self):
        yield Decoy()

    def __add__(self, _):
        return Decoy()

    def partner(self):
        return Decoy()


class Decoy(Thing):
    """Records its arguments just as they were passed, so that any edit to its calls shows."""

    def __getattr__(self, _):
        return self

    def move(self, *args, **kwargs):
        record("decoy", args, kwargs)


def library_class(name):
    parameters, meanings = NEW[name]
    old = eval(f"lambda {OLD_PARAMETERS}: record({name!r}, x, y, z)")
    new = eval(f"lambda {parameters}: record({name!r}, {meanings})")

    def move(*args, **kwargs):
        line = sys._getframe(1).f_lineno
        reached.add(line)
        (old if line in old_lines else new)(*args, **kwargs)

    return type(name, (Thing,), {"move": move})


def install_modules():
    scope = sys.modules["scope"] = types.ModuleType("scope")
    vars(scope).update({name: library_class(name) for name in NEW})
    scope.Table = scope.open_stage = scope.Stage.partner = scope.Stage
    scope.Wheel.partner = scope.Focus
    numpy = sys.modules["numpy"] = types.ModuleType("numpy")
    numpy.axis = numpy.filter = Decoy()


class Writer:
    """In a tidy script, every object is surely a Stage. No line has more than one call of move."""

    def __init__(self, rng, is_tidy):
        self.rng = rng
        self.mischief = 0 if is_tidy else rng.choice([0.1, 0.3])

    def pick(self, sure, others):
        return self.rng.choice(others if self.rng.random() < self.mischief else sure)

    def fill(self, template, targets, depth=0):
        fillers = {
            "NAME": lambda: self.rng.choice(["axis", "filter"]),
            "TARGET": lambda: self.fill(self.rng.choice(targets), targets),
            "VALUE": lambda: self.fill(self.pick(STAGES, OTHER_VALUES), targets),
            "ARGUMENTS": lambda: self.rng.choice(ARGUMENTS),
            "BODY": lambda: indented(self.block(targets, depth + 1)),
        }
        return re.sub("|".join(fillers), lambda found: fillers[found[0]](), template)

    def block(self, targets, depth=0):
        kinds = [(SURE_BINDINGS, OTHER_BINDINGS), (CALLS, OTHER_CALLS)] * 2
        if depth < 2:
            kinds.append((SURE_BLOCKS + OTHER_BLOCKS if self.mischief else SURE_BLOCKS, OTHER_BLOCKS))
        statements = [self.pick(*self.rng.choice(kinds)) for _ in range(self.rng.randint(2, 6))]
        return "\n".join("with attempt:\n" + indented(self.fill(each, targets, depth)) for each in statements)

    def opening(self, targets):
        pairs = itertools.product(targets, ["axis", "filter"])
        lines = [f"{target.replace('NAME', name)} = scope.Stage()\n" for target, name in pairs]
        return "".join(self.pick([line], ["", f"if flag: {line}"]) for line in lines)

    def script(self):
        star = "from numpy import *"
        start, run = self.pick([PLAIN_CLASS], OTHER_CLASSES)
        outside, inside = ["NAME"], ["NAME", "self.NAME"]
        return "\n".join([
            "import scope",
            self.rng.choice(["", star]),
            self.opening(outside) + self.pick([""], [star]),
            self.block(outside),
            self.fill(start, outside),
            indented("def run(self):\n" + indented(self.opening(inside) + self.block(inside))),
            self.fill(run, outside) + "\n",
        ])


def make_script(rng, is_tidy):
    while True:
        script = Writer(rng, is_tidy).script()
        try:
            compile(script, "<script>", "exec")
            return script
        except SyntaxError as error:
            assert re.search("nonlocal|global", error.msg), script


def run(script, flag, unmigrated):
    """Each function that's passed to `again` runs at once, and once more at the end."""
    def again(function):
        functions.append(function)
        function()

    functions = []
    events.clear()
    old_lines.clear()
    old_lines.update(unmigrated)

    # A call that doesn't fit raises a TypeError too, but then its event is missing.
    attempt = contextlib.suppress(NameError, AttributeError, TypeError)
    provided = dict(again=again, attempt=attempt, decoy=Decoy(), Decoy=Decoy, filter=Decoy(), flag=flag, tick=record)
    exec(script, {"__builtins__": vars(__builtins__) | provided})
    for function in list(functions):
        function()
    return list(events)


def check(text, patched, listed, outcomes):
    pairs = dict(enumerate(zip(text.split("\n"), patched.split("\n"), strict=True), 1))
    rewritten = {line for line, (before, after) in pairs.items() if before != after}
    assert not rewritten & listed

    reached.clear()
    for flag in [False, True]:
        old_events = run(text, flag, unmigrated=pairs)
        assert old_events == run(patched, flag, unmigrated=listed)
    outcomes.update(
        rewritten=len(reached & rewritten),
        listed=len(reached & listed),
        decoys=sum("decoy" in event for event in old_events),
    )


def main():
    rng = random.Random(int(sys.argv[1]) if sys.argv[1:] else 1)
    names = [f"{'tangled' if number % 6 else 'tidy'}{number}.py" for number in range(SCRIPTS)]
    scripts = {name: make_script(rng, name.startswith("tidy")) for name in names}
    old = SIGNATURES + "".join(f"scope.{name}.move({OLD_PARAMETERS})\n" for name in NEW)
    new = SIGNATURES + "".join(f"scope.{name}.move({NEW[name][0]})\n" for name in NEW)
    migration = migrate(old, new, scripts, RENAMES)
    listed = collections.defaultdict(set)
    for entry in migration.entries:
        listed[entry.script].add(entry.line)
    install_modules()

    tidy, tangled = collections.Counter(), collections.Counter()
    for name, text in scripts.items():
        patched = migration.patched[name]
        try:
            assert not (name.startswith("tidy") and listed[name])
            check(text, patched, listed[name], tidy if name.startswith("tidy") else tangled)
        except Exception:
            print(name, text, patched, listed[name], sep="\n\n")
            raise

    print(tidy, tangled)
    assert min(tidy["rewritten"], *tangled.values()) > SCRIPTS / 2


main()
