#!/usr/bin/env python3
"""Migrates random scripts, and runs each in Python before and after.

Afterward, a call that was listed still gets the old library, and every other call gets the new one.
Each function, the library's or not, has to receive the same values in the same order as before.
"""
import ast
import builtins
import collections
import contextlib
import random
import re
import sys
import types

from program import migrate
from random_scripts import HELPERS, make_script

SCRIPTS = 900
OLD_PARAMETERS = "x, y=1, z=2"

# Each function's new parameters, and the new names of x, y and z.
NEW = {
    "scope.move": ("y=5, x_um=0, *, z=2", "x_um, y, z"),
    "scope.stage.move": ("y, x, /, z=7", "x, y, z"),
    "scope.open": ("x, y=2, z=3", "x, z, y"),
    "scope.home": (OLD_PARAMETERS, "x, y, z"),
}
RENAMES = "scope.move: x -> x_um\nscope.open: y -> z\nscope.open: z -> y\n"

events = []


def record(*event):
    events.append(repr(event))
    return len(events)


class LibraryFunction:
    def __init__(self, name):
        parameters, meanings = NEW[name]
        self.old = eval(f"lambda {OLD_PARAMETERS}: record({name!r}, x, y, z)")
        self.new = eval(f"lambda {parameters}: record({name!r}, {meanings})")


class Decoy(contextlib.AbstractContextManager):
    """Records its arguments just as they were passed, so that any edit to its calls shows."""

    def __call__(self, *args, **kwargs):
        return record("decoy", args, kwargs)

    def __getattr__(self, _):
        return self

    def __exit__(self, *_):
        return False


def install_modules():
    for name in ["scope", "scope.stage", "numpy", "helpers"]:
        sys.modules[name] = types.ModuleType(name)
    for name in NEW:
        module, _, function = name.rpartition(".")
        setattr(sys.modules[module], function, LibraryFunction(name))
    sys.modules["scope"].stage = sys.modules["scope.stage"]
    sys.modules["numpy"].move = Decoy()
    exec(HELPERS, vars(sys.modules["helpers"]))


class Script:
    def __init__(self, text):
        tree = ast.parse(text)
        self.utf8 = text.encode()
        self.line_starts = [0] + [found.end() for found in re.finditer(b"\n", self.utf8)]
        self.lines, self.parentheses = {}, {}
        for node in list(ast.walk(tree)):
            match node:
                case ast.Call(ast.Name("site"), [ast.Constant(number) as label, call]):
                    self.lines[number] = call.lineno
                    self.parentheses[number] = self.end(call.func), self.end(call)
                    call.func = ast.Call(ast.Name("version", ast.Load()), [label, call.func], [])
        self.code = compile(ast.fix_missing_locations(tree), "<script>", "exec")

    def end(self, node):
        return self.line_starts[node.end_lineno - 1] + node.end_col_offset

    def own_text(self, number=None):
        """A call's parentheses, or the whole script, without those of the calls inside."""
        start, end = self.parentheses.get(number, (0, len(self.utf8)))
        at, kept = start, []
        for inner_start, inner_end in sorted(self.parentheses.values()):
            if at < inner_start < end:
                kept.append(self.utf8[at:inner_start])
                at = inner_end
        return kept + [self.utf8[at:end]]

    def run(self, flag, migrated):
        """Returns the events, and the numbers of the calls that reached the library."""
        reached = set()

        def version(number, callee):
            if isinstance(callee, LibraryFunction):
                reached.add(number)
                return callee.new if number in migrated else callee.old
            return callee if callable(callee) else Decoy()

        events.clear()
        exec(self.code, {"__builtins__": vars(builtins) | {
            "attempt": contextlib.suppress(NameError, AttributeError),
            "decoy": Decoy(),
            "flag": flag,
            "open": Decoy(),
            "site": lambda _, result: result,
            "tick": record,
            "version": version,
        }})
        return list(events), reached


def check(before, after, listed_lines, outcomes):
    assert before.own_text() == after.own_text() and before.lines.keys() == after.lines.keys()
    rewritten = {number for number in before.lines if before.own_text(number) != after.own_text(number)}
    listed = {number for number, line in before.lines.items() if line in listed_lines} - rewritten

    # Calls can share a line, so each entry in the report needs an untouched call of its own.
    assert listed_lines <= collections.Counter(before.lines[number] for number in listed)

    for flag in [False, True]:
        old_events, reached = before.run(flag, migrated=set())
        new_events, _ = after.run(flag, migrated=before.lines.keys() - listed)
        assert old_events == new_events
    outcomes.update(
        rewritten=len(reached & rewritten),
        listed=len(reached & listed),
        decoys=sum("decoy" in event for event in old_events),
    )


def main():
    rng = random.Random(int(sys.argv[1]) if sys.argv[1:] else 1)
    names = [f"{'tangled' if number % 3 else 'tidy'}{number}.py" for number in range(SCRIPTS)]
    scripts = {name: make_script(rng, name.startswith("tidy")) for name in names}
    old = "".join(f"{name}({OLD_PARAMETERS})\n" for name in NEW)
    new = "".join(f"{name}({parameters})\n" for name, (parameters, _) in NEW.items())
    migration = migrate(old, new, scripts | {"helpers.py": HELPERS}, RENAMES)
    report = collections.defaultdict(list)
    for name, line, message in migration.entries:
        assert line, (name, message)
        report[name].append((line, message))
    install_modules()

    outcomes = collections.Counter()
    for name, text in scripts.items():
        patched = migration.patched[name]
        reasons = "unknown list|change order|a comment" + ("" if name.startswith("tidy") else "|for sure")
        try:
            assert all(re.search(reasons, message) for _, message in report[name])
            check(Script(text), Script(patched), collections.Counter(line for line, _ in report[name]), outcomes)
        except Exception:
            print(name, text, patched, report[name], sep="\n\n")
            raise

    print(outcomes)
    assert outcomes["rewritten"] > outcomes["listed"] > SCRIPTS and outcomes["decoys"] > SCRIPTS


main()
