// Calls that no import shows: through a fetch, getattr, a string, a replacement or the host.
import server/scenarios
import ./lab { escapes, expect_report, functions, in_doubt, one_camera, summary }
import ../sample_library { Sample }

test "the library is listed where it's fetched by name" with scenarios {
  script = """
    import importlib
    from functools import partial
    lib = importlib.import_module("scope")
    go = partial(lib.move, 1)
    np = importlib.import_module("numpy")
    """

  report = """
    dyn.py:3: scope: {escapes}
    Read 1 script. Rewrote 0 calls in 0 patches. Listed 1 for a person.

    """

  expect_report(functions, [("dyn.py", script)], 1, report)
}

test "each fetch by a literal name is listed, and so are later calls" with scenarios {
  script = """
    import sys
    from importlib import import_module as load
    a = load("scope")
    b = __import__("scope")
    c = sys.modules["scope"]
    d = load(sys.argv[1])
    a.move(1, 2)
    """

  report = """
    dyn.py:3: scope: {escapes}
    dyn.py:4: scope: {escapes}
    dyn.py:5: scope: {escapes}
    dyn.py:7: scope.move: this may be the library's, but the script doesn't show that for sure
    Read 1 script. Rewrote 0 calls in 0 patches. Listed 4 for a person.

    """

  expect_report(functions, [("dyn.py", script)], 1, report)
}

test "a changed method that getattr takes by its literal name is listed" with scenarios {
  script = """
    import scope
    cam = scope.Camera(1)
    getattr(cam, "snap")(50, 2)
    getattr(cam, "close")()
    cam.snap(50, 2)
    """

  report = """
    a.py:3: scope.Camera.snap: it's used as a value, so its calls can't be followed
    Read 1 script. Rewrote 1 call in 1 patch. Listed 1 for a person.

    """

  expect_report(one_camera, [("a.py", script)], 1, report)
}

test "on an unknown object, only getattr with a literal name is listed" with scenarios {
  script = """
    def shoot(thing, name):
        if hasattr(thing, "snap"):
            getattr(thing, "snap")(50, 2)
        getattr(thing, name)(50, 2)
        print(thing, "snap")

    """

  report = "a.py:3: scope.Camera.snap: {in_doubt}\n" + summary(1, 0, 0, 1)
  expect_report(one_camera, [("a.py", script)], 1, report)
}

test "a string that may call a changed function is listed, and other calls are patched"
    with scenarios {
  script = """
    import scope
    eval("scope.move(1, 2)")
    from scope import acquire as grab
    def tile(x):
        \"""Takes one tile.

        >>> grab("DAPI")
        >>> scope.move(1, 2)
        >>> scope.move(3, 4)
        \"""
        exec(f"scope.move(\{x}, 0)")
    scope.move(5, 6)
    """

  report = """
    run.py:2: scope.move: it may be called from a string
    run.py:5: scope.acquire: it may be called from a string
    run.py:5: scope.move: it may be called from a string
    run.py:11: scope.move: it may be called from a string
    Read 1 script. Rewrote 1 call in 1 patch. Listed 4 for a person.

    """

  expect_report(functions, [("run.py", script)], 1, report)
}

test "comments, namesakes and unchanged functions in strings aren't listed" with scenarios {
  script = """
    import scope
    # scope.move(1, 2)
    print("telescope.move(1, 2), shutil.move(a, b), move(3, 4)")
    print("scope.move failed")
    eval("scope.home()")
    scope.move(5, 6)
    """

  report = "Read 1 script. Rewrote 1 call in 1 patch. Listed 0 for a person.\n"
  expect_report(functions, [("quiet.py", script)], 0, report)
}

test "a replaced function and a list in a variable are listed, and the rest is patched"
    with scenarios {
  sample = Sample { ..functions, after: "scope.move(y, x)\nscope.acquire(channel)\nscope.home()\n" }
  wrapper = "import scope\ndef safe(x, y):\n    print(x, y)\nscope.move = safe\n"
  script = """
    import scope, wrap
    scope.move(1, 2)
    scope.acquire("DAPI")
    home = [0, 0]
    scope.move(*home)
    """

  report = """
    user.py:5: scope.move: the call unpacks an unknown list or dict
    wrap.py:4: scope.move: the script replaces it
    Read 2 scripts. Rewrote 1 call in 1 patch. Listed 2 for a person.

    """

  expect_report(sample, [("wrap.py", wrapper), ("user.py", script)], 1, report)
}

test "neither a star import nor a bare annotation hides a macro's calls" with scenarios {
  scripts: List<(Str, Str)> = [
    ("a.py", "from numpy import *\nmove(1, 2)\ncam.snap(50, 2)\nzeros(3)\nmove(x=1, y=2)\n"),
    ("b.py", "move: object\nmove(1, 2)\n"),
    ("c.py", "from shutil import *\nmove(a, b)\n"),
    ("d.py", "from math import *\nfrom shutil import move\nmove(a, b)\n"),
  ]

  report = """
    a.py:2: scope.move: {in_doubt}
    a.py:3: scope.Camera.snap: {in_doubt}
    b.py:2: scope.move: {in_doubt}
    c.py:2: scope.move: {in_doubt}
    Read 4 scripts. Rewrote 0 calls in 0 patches. Listed 4 for a person.

    """

  expect_report(one_camera, scripts, 1, report)
}
