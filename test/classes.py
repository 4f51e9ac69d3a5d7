#!/usr/bin/env python3
"""Draws libraries whose aliases and results may change class, and runs a script against each.

A call has to deliver the same values with the new library, or else be listed and left as it was.
"""
import collections
import itertools
import random
import re
import types
from typing import NamedTuple

from program import migrate

LIBRARIES = 300
CLASSES = ["Camera", "Fast", "Slow"]
PARAMETERS = ["x, y=1"] * 3 + ["y, x=1", "x, y=2", "x, y=1, z=0", None]  # None if there's no such method

# Each library has method names of its own, so that one library's changes can't hide a miss in another.
SURE = ["lib.Camera()", "lib.Cam()", "lib.open()", "lib.Camera().partner#()"]
OTHERS = ["lib.Cam().partner#()", "lib.open().partner#().partner#()", "[lib.open()][0]", "[lib.Cam()][0]"]
CALLS = [
    f"{owner}.{method}#({arguments})"
    for owner, method in [*itertools.product(SURE + OTHERS, ["snap", "probe"]), ("lib.Cam", "probe")]
    for arguments in ["7", "7, 8", "x=7, y=8"]
]
rng = random.Random(1)


class Class(NamedTuple):
    snap: str | None
    probe: str | None  # a static method
    partner: str


class Version(NamedTuple):
    classes: dict
    alias: str  # what Cam stands for, which may be a class of that name
    opened: str

    def signatures(self):
        lines = [f"lib#.{name}()" for name in self.classes] + [f"lib#.open() -> lib#.{self.opened}"]
        if self.alias != "Cam":
            lines.append(f"lib#.Cam = lib#.{self.alias}")
        for name, (snap, probe, partner) in self.classes.items():
            lines.append(f"lib#.{name}.partner#(self) -> lib#.{partner}")
            lines += [f"lib#.{name}.snap#(self, {snap})"] if snap else []
            lines += [f"lib#.{name}.probe#({probe})"] if probe else []
        return "\n".join(lines) + "\n"

    def module(self, number):
        lines = [f"def open(): return {self.opened}()"]
        for name, (snap, probe, partner) in self.classes.items():
            lines.append(f"class {name}:\n def partner#(self): return {partner}()")
            lines += [f" def snap#(self, {snap}): return x, y"] if snap else []
            lines += [f" @staticmethod\n def probe#({probe}): return x, y"] if probe else []
        module = types.ModuleType("lib")
        exec(numbered("\n".join([*lines, f"Cam = {self.alias}"]), number), vars(module))
        return module


def numbered(text, number):
    return text.replace("#", str(number))


def draw_class():
    return Class(rng.choice(PARAMETERS), rng.choice(PARAMETERS), rng.choice(CLASSES))


def draw_versions(keeps_methods):
    old = Version({name: draw_class() for name in CLASSES}, "Camera", rng.choice(["Camera", "Cam"]))
    classes = {name: each if keeps_methods or rng.random() < 0.5 else draw_class() for name, each in old.classes.items()}
    if rng.random() < 0.3:
        classes["Camera"] = classes["Camera"]._replace(partner=rng.choice(CLASSES))
    alias, opened = rng.choices([*CLASSES, "Camera", "Cam"], k=2)
    classes.setdefault(alias, draw_class())
    return old, Version(classes, alias, opened)


def all_signatures(versions):
    return "".join(numbered(version.signatures(), number) for number, version in enumerate(versions))


def run(expression, module):
    try:
        return eval(expression, {"lib": module})
    except (AttributeError, TypeError):
        return None


def differs_as_other_reading(call, old, new):
    """A call that's in doubt is judged both with and without an object as its first argument."""
    other = re.sub(r"(snap\d+\()7, ", r"\1", re.sub(r"(probe\d+\()", r"\g<1>0, ", call))
    return run(other, old) not in (None, run(other, new))


def judge(call, patched, is_listed, may_be_doubted, old, new):
    before = run(call, old)
    if before is None:
        return "never worked"

    is_same = run(patched, new) == before
    if patched != call:
        its_class = f"type({call.rpartition('.')[0]}).__name__"
        keeps_class = run(its_class, old) == run(its_class, new)
        return "rewritten" if is_same and keeps_class and not is_listed else "rewritten wrongly"
    if is_listed:
        has_cause = may_be_doubted or not is_same or differs_as_other_reading(call, old, new)
        return "listed" if has_cause else "listed needlessly"
    return "unchanged" if is_same else "missed"


def main():
    keeps_methods = [number % 3 > 0 for number in range(LIBRARIES)]
    libraries = list(map(draw_versions, keeps_methods))
    old, new = map(all_signatures, zip(*libraries))
    script = "\n".join(["import lib# as lib", *CALLS, ""])
    migration = migrate(old, new, {f"{number}.py": numbered(script, number) for number in range(LIBRARIES)})
    listed = {(entry.script, entry.line) for entry in migration.entries}

    outcomes = collections.defaultdict(list)
    for number, versions in enumerate(libraries):
        modules = [version.module(number) for version in versions]
        name = f"{number}.py"
        _, *patched = migration.patched[name].splitlines()
        for line, (call, after) in enumerate(zip(CALLS, patched, strict=True), 2):
            may_be_doubted = not keeps_methods[number] or call.rpartition(".")[0] in OTHERS
            outcome = judge(numbered(call, number), after, (name, line) in listed, may_be_doubted, *modules)
            outcomes[outcome].append((call, versions))

    print({outcome: len(found) for outcome, found in outcomes.items()})
    for outcome, found in outcomes.items():
        assert outcome in ("listed", "rewritten", "unchanged", "never worked"), (outcome, found[0])
    assert min(len(outcomes[outcome]) for outcome in ["listed", "rewritten", "unchanged"]) > LIBRARIES / 10


main()
