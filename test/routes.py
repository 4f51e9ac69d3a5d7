#!/usr/bin/env python3
"""Reaches a real library by many routes, and runs each script before and after its migration.

A script makes one call. Unless it's listed and left as it was, the call has to deliver the same
values with the new library as it did with the old.
"""
import collections
import contextlib
import itertools
import sys
import tempfile
from typing import NamedTuple

from program import migrate, write

PARAMETERS = {"old": "x=1, y=2, z=3", "new": "y=2, x=1, z=3"}

LIBRARY = """
def move(@): return x, y, z
def _reset(@): return x, y, z
def register(cls=None, @): return cls, x, y, z

class Camera:
    def snap(self, @): return x, y, z
    def focus(this, @): return x, y, z
    @classmethod
    def connect(cls, @): return x, y, z
    @classmethod
    def find(cls, @): return x, y, z
    @staticmethod
    def probe(@): return x, y, z

camera = Camera()
shoot = camera.snap
"""

SIGNATURES = """
scope.move(@)
scope._reset(@)
scope.stage.move(@)
scope.register(cls=None, @)
scope.Camera()
scope.Camera.snap(self, @)
scope.Camera.focus(this, @)
scope.Camera.connect(cls, @)
scope.Camera.find(@)
scope.Camera.probe(@)
scope.camera.snap = scope.Camera.snap
scope.shoot = scope.Camera.snap
"""


class Case(NamedTuple):
    script: str  # It leaves what its call returned in `received`.
    may_be_listed: bool = True
    beside: dict = {}  # the other files in its folder


def kinds_of_function():
    """Python passes a first argument to some functions, depending on what they're taken from."""
    sure = ["move(", "Camera.find(", "Camera.probe(", "Camera.snap(None, ", "Camera.focus(None, ", "Camera().snap("]
    others = ["register(", "shoot(", "Camera.connect("] + [
        f"{owner}.{method}("
        for owner in ["camera", "Camera()"]
        for method in ["snap", "focus", "connect", "find", "probe"]
        if f"{owner}.{method}(" not in sure
    ]
    for start, arguments in itertools.product(sure + others, ["", "7", "7, 8", "7, 8, 9", "7, z=9", "y=8"]):
        yield Case(f"import scope\nreceived = scope.{start}{arguments})", may_be_listed=start in others)


def own_modules():
    """Python looks beside the script first, whatever a module is called."""
    namesake = "def move(*args): return args\n_reset = move\n__all__ = ['move', '_reset']"
    scripts = [
        "import @\nreceived = @.move(7, 8)",
        "from @ import move\nreceived = move(7, 8)",
        "from @ import *\nreceived = move(7, 8)",
        "def f():\n import @ as m\n return m.move(7, 8)\nreceived = f()",
    ]
    for name, path, script in itertools.product(
        ["scope", "profile", "numpy", "helpers"], ["@.py", "@/__init__.py"], scripts
    ):
        for text in [namesake] if name == "scope" else [namesake, "from scope import move"]:
            yield Case(script.replace("@", name), beside={path.replace("@", name): text})

    for first, second in itertools.permutations(["scope", "helpers"]):
        for name in ["move", "_reset"]:
            script = f"from {first} import *\nfrom {second} import *\nreceived = {name}(7, 8)"
            yield Case(script, beside={"helpers.py": namesake})


def search_paths():
    """Puts a folder with a scope.py of its own on the path in each way, or only seems to."""
    setting = [
        ("import sys", "sys.path"),
        ("import sys as s", "s.path"),
        ("from sys import path", "path"),
        ("from sys import path as where", "where"),
        ("from sys import *", "path"),
        ("import os", "os.sys.path"),
        ("from os import sys as s", "s.path"),
        ("from helpers import folders", "folders"),
        ("from helpers import *", "system.path"),
        ("exec('import sys')", "sys.path"),
    ]
    seeming = [
        ("import sys\npath = []", "path"),
        ("import helpers as sys", "sys.path"),
        ("from helpers import path", "path"),
        ("import sys\nhooks = sys.path_hooks + ['sys.path']  # sys.path", "hooks"),
    ]
    changing = [
        "@.insert(0, MINE)",
        "@[:0] = [MINE]",
        "def setup(): @.insert(0, MINE)\nsetup()",
        "same = @\nsame.insert(0, MINE)",
        "@ += [MINE]\nexec('@.reverse()')",
    ]
    helpers = "import sys as system\nfrom sys import path as folders\npath = []\nMINE = folders[0] + '/mine'"
    for (statement, name), change, own in itertools.product(setting + seeming, changing, ["scope", "scope/__init__"]):
        lines = ["from helpers import MINE", statement, change.replace("@", name), "import scope"]
        yield Case(
            "\n".join([*lines, "received = scope.move(7, 8)"]),
            may_be_listed=(statement, name) in setting,
            beside={"helpers.py": helpers, f"mine/{own}.py": "def move(a, b): return a, b"},
        )


def indirect_routes():
    """Gets a function, or what holds it, in each way, and then calls it in each way.

    IMPORT binds NAME to the function or its holder, and @ is the expression that reaches it.
    """
    getting = [
        ("IMPORT", "NAME"),
        ("class Rig:\n IMPORT", "Rig.NAME"),
        ("import helpers", "helpers.NAME"),
        ("import helpers", "helpers.Rig.NAME"),
        ("from helpers import NAME", "NAME"),
        ("from helpers import *", "NAME"),
        ("exec('IMPORT')", "NAME"),  # as if the script's host provided it
    ]
    calling = [
        "received = @(7, 8)",
        "received = @.__call__(7, 8)",
        "received = @.__get__(7)(8)",
        "import functools\nreceived = functools.partial(@, 7)(8)",
        "def f(): return @(7, 8)\nreceived = f()",
        "x: next(map(@, [7], [8]))\nreceived = __annotations__['x']",
    ]
    taking = ["@.MEMBER", "getattr(@, 'MEMBER')", "@.__dict__['MEMBER']", "vars(@)['MEMBER']"]
    targets = [("from scope import move", "@")] + [
        (statement, way.replace("MEMBER", member))
        for statement, member in [("import scope", "move"), ("from scope import Camera", "snap")]
        for way in taking
    ]

    for (statement, take), (get, reach), call in itertools.product(targets, getting, calling):
        script = get + "\n" + call.replace("@", take.replace("@", reach))
        own_name = statement.split()[-1]
        for name in [own_name, f"my_{own_name}"]:
            def fill(text):
                return text.replace("IMPORT", f"{statement} as NAME").replace("NAME", name)

            yield Case(fill(script), beside={"helpers.py": fill("IMPORT\nclass Rig:\n IMPORT")})


def supplied_names():
    """Uses a name that the script's host provides, among any two statements that leave it as it is."""
    supplies = [
        ("from scope import move", "move", "move"),
        ("import scope", "scope", "scope.move"),
        ("from scope import stage", "stage", "stage.move"),
        ("from scope import camera as cam", "cam", "cam.snap"),
    ]
    idle = [
        "", "from math import *", "from numpy import *", "from helpers import *", "if True: from os.path import *",
        "NAME: object", "if True: NAME: object", "def other(NAME): pass",
    ]
    calling = [
        "received = @(7, 8)",
        "received = @(7, 8)\nNAME = print",
        "[received] = map(@, [7], [8])",
        "def f(): return @(7, 8)\nreceived = f()",
        "class Rig:\n NAME: object\n result = @(7, 8)\nreceived = Rig.result",
    ]
    for (supply, name, function), first, second, call in itertools.product(supplies, idle, idle, calling):
        yield Case("\n".join([f"exec({supply!r})", first, second, call]).replace("NAME", name).replace("@", function))

    for namesake in ["from operator import add as move", "def move(*args): return args"]:
        for first, second in itertools.product([each for each in idle if "helpers" not in each], repeat=2):
            script = "\n".join([first, namesake, second, "received = move(7, 8)"])
            yield Case(script.replace("NAME", "move"), may_be_listed=False)


def fetched_modules():
    """Fetches each module by name in each way. Only those with changed functions may be listed."""
    helpers = {"helpers.py": "import importlib, sys\nfrom importlib import import_module as load"}
    loaders = [
        ("import importlib", "importlib.import_module"),
        ("import importlib.util", "importlib.import_module"),
        ("import importlib as il", "il.import_module"),
        ("from importlib import import_module as get", "get"),
        ("from importlib import *", "import_module"),
        ("import helpers", "helpers.load"),
        ("from helpers import load as get", "get"),
        ("from helpers import *", "importlib.import_module"),
    ]
    importers = [
        ("", "__import__"),
        ("import builtins", "builtins.__import__"),
        ("from importlib import __import__ as get", "get"),
    ]
    tables = [
        ("import sys", "sys.modules"),
        ("import os", "os.sys.modules"),
        ("from sys import modules as loaded", "loaded"),
        ("from helpers import *", "sys.modules"),
    ]

    # Each entry ends with whether the module that Python gives has changed functions.
    loading = [
        ("('scope')", True), ("(name='scope.stage')", True), ("('scope.units')", False),
        ("('.stage', 'scope')", True), ("('..', package='scope.units')", True), ("('.units', 'scope')", False),
    ]
    importing = [
        ("('scope')", True), ("(name='scope.stage')", True), ("('scope.units')", True),
        ("('scope.units', {}, {}, [])", True), ("('scope.units', fromlist=list())", True),
        ("('scope.stage', fromlist=['move'])", True), ("('scope.units', {}, {}, ('move',), 0)", False),
    ]
    reading = [("['scope']", True), ("['scope.stage']", True), (".get('scope')", True), ("['scope.units']", False)]

    for ways, endings in [(loaders, loading), (importers, importing), (tables, reading)]:
        for (statement, start), (end, is_changed) in itertools.product(ways, endings):
            for use in ["received = go(@)", "def f(): return go(@)\nreceived = f()", "[received] = map(go, [@])"]:
                script = "\n".join([
                    "import functools, scope.stage, scope.units",
                    statement,
                    "def go(lib): return functools.partial(lib.move, 7)(8)",
                    use.replace("@", start + end),
                ])
                yield Case(script, may_be_listed=is_changed, beside=helpers)


def code_in_strings():
    """Runs a call from each kind of string, under each name that an import gives a function."""
    helpers = {"helpers.py": "import scope as lib\nfrom scope import move as relay\ndef move(*args): return args"}
    changed = [
        ("import scope", "scope.move"),
        ("import scope.stage", "scope.stage.move"),
        ("import scope as s", "s.Camera.probe"),
        ("import scope.stage as s", "s.move"),
        ("from scope import stage", "stage.move"),
        ("from scope import move", "move"),
        ("from scope import move as µ", "µ"),
        ("from scope import *", "move"),
        ("def setup():\n global go\n from scope import move as go\nsetup()", "go"),
        ("exec('import scope')", "scope.move"),
        ("import helpers", "helpers.lib.move"),
        ("from helpers import relay as go", "go"),
        ("from helpers import *", "relay"),
    ]
    namesakes = [
        ("import scope.units", "scope.units.move"),
        ("import helpers as telescope\nfrom scope import move", "telescope.move"),
        ("from helpers import move", "move"),
        ("from helpers import move as remove\nfrom scope import *", "remove"),
    ]
    running = [
        "received = eval('@(7, 8)')",
        "received = eval(b'@(7, 8)')",
        "received = eval('@' \"(7, 8)\")",
        "exec('pass\\nreceived=\\t@(7, 8)')",
        "received = eval(f'{\"\"}@({7}, {8})')",
        "received = eval('@(%d, {})'.format(8) % 7)",
        "received = eval(f'{eval(\"@(7, 8)\")}')",
        "def f():\n '>>> @(7, 8)'\nreceived = eval(f.__doc__[4:])",
        "def f(code='[@(7, 8)]'): return eval(code)\nreceived = f()",
    ]
    for (statement, name), run_it in itertools.product(changed + namesakes, running):
        spelled = ascii(name.encode())[2:-1] if "b'@" in run_it else name
        script = statement + "\n" + run_it.replace("@", spelled)
        yield Case(script, may_be_listed=(statement, name) in changed, beside=helpers)


def write_libraries():
    for version, parameters in PARAMETERS.items():
        write(f"{version}/scope/__init__.py", LIBRARY.replace("@)", parameters + ")"))
        write(f"{version}/scope/stage.py", f"def move({parameters}): return x, y, z")
        write(f"{version}/scope/units.py", "def move(*args): return args")
        for installed in ["numpy", "helpers"]:
            write(f"{version}/{installed}.py", "")


def scripts_of(cases):
    """Gives each case a folder, named by its number."""
    return {
        f"{number}/{name}": text + "\n"
        for number, case in enumerate(cases)
        for name, text in {"main.py": case.script, **case.beside}.items()
    }


def run(script, folder, version):
    path, modules = list(sys.path), set(sys.modules)
    sys.path[:0] = [folder, version]
    try:
        names = {}
        exec(script, names)
        return names["received"]
    finally:
        sys.path[:] = path
        for name in sys.modules.keys() - modules:
            del sys.modules[name]


def judge(number, case, patched, is_listed):
    folder = f"scripts/{number}"
    before = run(case.script, folder, "old")
    if is_listed and patched == case.script:
        return "listed" if case.may_be_listed else "listed needlessly"

    try:
        is_same = run(patched, folder, "new") == before
    except TypeError:
        is_same = False
    if patched == case.script:
        return "unchanged" if is_same else "missed"
    return "rewritten" if is_same else "broken"


def check(cases):
    write_libraries()
    old, new = (SIGNATURES.replace("@", PARAMETERS[version]) for version in ["old", "new"])
    migration = migrate(old, new, scripts_of(cases))
    listed = {entry.script for entry in migration.entries}
    outcomes = collections.defaultdict(list)
    for number, case in enumerate(cases):
        name = f"{number}/main.py"
        patched = migration.patched[name].removesuffix("\n")
        outcomes[judge(number, case, patched, name in listed)].append(case)

    print({outcome: len(found) for outcome, found in outcomes.items()})
    for outcome, found in outcomes.items():
        assert outcome in ("listed", "rewritten", "unchanged"), (outcome, found[:3])


def main():
    # The names that one script imports are suspected in all the others, which could hide a miss.
    together = [*kinds_of_function(), *own_modules(), *search_paths(), *indirect_routes()]
    for cases in [together, [*supplied_names()], [*fetched_modules()], [*code_in_strings()]]:
        with tempfile.TemporaryDirectory(dir=".") as folder, contextlib.chdir(folder):
            sys.path_importer_cache.clear()
            check(cases)


main()
