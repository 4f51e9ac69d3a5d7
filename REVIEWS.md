# Reviews

## 2027-01-08, of 825e6f5

I tried class aliases, declared results, helper modules, f-strings, odd layouts with and without `--sort-keywords`, odd encodings and file names, a script cut short, a linked folder, `--out` inside the scripts, and two runs at once. I also migrated 2,575 calls planted in 167 of Python's own modules, in both keyword orders, and each bound as before. 3,000 scripts took 6 s, and one script of 100,000 calls took 20 s. One that repeats two star imports 1,000 times took 84 s (300 times, 1.5 s), which I don't count as real input. I found no bug in sorting.

### Bugs, worst first

**1. A method call silently changes meaning if its object's class changes.** Both files of signatures have:

```text
scope.Camera(port)
scope.Camera.snap(self, ms, binning)
scope.FastCamera(port)
scope.FastCamera.snap(self, binning, ms)
```

The old one adds `scope.open_camera() -> scope.Camera`, and the new one `scope.open_camera() -> scope.FastCamera`. The script is:

```python
import scope
cam = scope.open_camera()
cam.snap(50, 2)
```

- Right: line 3 is listed. The signatures show that its arguments now reach other parameters (SPEC.md, and rules 1 and 5 of NOTES.md), and no limit in README.md covers it.
- Seen: `Rewrote 0 calls in 0 patches. Listed 0 for a person.`, no warning and exit 0. Run in Python, the script gave `ms=50, binning=2` with the old library, and `ms=2, binning=50` with the new.
- `scope.Cam(1)` in place of `scope.open_camera()` is just as silent if the old `scope.Cam = scope.Camera` becomes `scope.Cam = scope.FastCamera`, or a class of its own with `scope.Cam.snap(self, binning, ms)`.

**2. Uses of a changed method go unlisted under its class's alias.** The old signatures are below. The new ones differ only in `snap(self, binning, ms)`.

```text
scope.camera.Camera(port)
scope.Camera = scope.camera.Camera
scope.camera.Camera.snap(self, ms, binning)
```

Put any one of these lines in a script, after `import scope` and `cam = scope.Camera(1)`:

```python
class Mine(scope.Camera): pass
getattr(scope.Camera, "snap")(cam, 50, 2)
eval("scope.Camera.snap(cam, 50, 2)")
scope.Camera.snap = lambda self, t, b: print(t)
```

- Right: each is listed, as it is when spelled `scope.camera.Camera`. NOTES.md says that a class's aliases are one class, that a method may be listed under any of them, and that a class with a changed method is listed where it's used as a value. README.md sends strings and replacements to a person too.
- Seen: nothing is listed, and the exit code is 0. With the new library, the second and third lines gave `ms=2, binning=50`. Another script that imported the fourth had its `snap(50, 2)` patched, and then raised a TypeError.

**3. A call through a helper is missed if the helper is in another folder and has a standard module's name.** mine/profile.py holds `from scope import move`, and `scope.move(x, y)` becomes `scope.move(y, x)`. a.py is:

```python
import sys, os
sys.path.insert(0, os.path.dirname(__file__) + "/mine")
from profile import move
move(1, 2)
```

- Right: line 4 is listed as a call through another script (README.md, and rule 5), as it is if the helper is mine/helpers.py.
- Seen: no patch, nothing listed and exit 0. Python gave `x=1` before, and `x=2` after.

**4. A `#` in a string makes a spelled-out dict or list "unknown".** This only costs a person's time. `scope.log(msg, level=0, **extra)` gets `level=1`, and the call is `scope.log("hi", **{"color": "#ff0000"})`.

- Right: `scope.log("hi", color="#ff0000", level=0)`, as with `"red"`. There's no comment to lose, and NOTES.md's other exceptions don't apply.
- Seen: it's listed as `the call unpacks an unknown list or dict`. So is `scope.move(*["#1", 2])`.

### For the owner to decide

README.md or NOTES.md names these gaps, or near ones. I tried each, and each could hurt a user. The exit code is 0 unless it says otherwise.

- **A second run** turns an already migrated `scope.move(b, a)` back into `scope.move(a, b)`, if the parameters are positional-only.
- **Defaults.** A call that relied on a removed `shutter=True` isn't listed. A forgotten rename with a new default, and a default such as `GAIN`, get a warning on the terminal, but none in report.txt. A shared `[]` is written out as a new list.
- **Indirect calls** aren't listed: `partial(thing.move, 1)`, and `import_module(name).move` kept in a variable. Nor are `getattr(cam, "snap")(50, 2)`, `methodcaller("snap", 50, 2)(cam)` and `type(cam)("COM4", 2)` on a *sure* camera, though README.md gives that limit for unknown objects only.
- **Strings.** `eval("cam.snap(50, 2)")` isn't listed, and nor is a doctest that does its own `from scope import move`.
- **Unread files.** Nothing is said of `scan_v1.2` or `.old/run`, each with a Python `#!` line. Nor is `grab("DAPI", 0.5)` listed if a helper outside the folder gives `scope.acquire` that name.
- **Calls that are patched, but may not reach the library:** `s.snap(50)` after `with scope.open_camera() as s`, `self.cam.snap(50)` when another script sets `rig.cam = Webcam()`, and `scope.move(1, 2)` under `mock.patch("scope.move", ...)`. It's the same after another script's `scope.move = ...`, though that line is listed (exit 1).
- **A researcher's own mine/scope.py,** reached by `sys.path.insert`, is listed with "calls that may reach it are only listed" (exit 1). But the script that imports it from the folder above is patched.

## 2027-01-08, a second review of the same code

I tried names that a script never binds, replaced functions, modules and classes, relative imports, repeated options, CR and mixed line endings through `patch`, odd defaults, and calls in decorators, annotations, `match` and `except*`. For size, I tried a table of 200,000 lines (15 s), 6,000 signatures (13 s), a package of 50 star imports (1 s) and 1,783 of Python's own files (59 s). Nothing crashed, and every rewritten call that I ran kept its meaning, unless its function had been replaced.

Below, `scope.move(x, y)` becomes `scope.move(y, x)`, and `scope.goto(x, y, /)` becomes `scope.goto(y, x, /)`. Each bug gives `Listed 0 for a person.`, no warning and exit 0.

### Bugs, worst first

**5. `from math import *` hides the calls through names that a script never binds.** setup.py holds `from scope import move`, and a.py is:

```python
from math import *
exec(open("setup.py").read())
move(1, 2)
```

- Right: line 3 is listed, as it is with `import math`. README.md sends a call "through a name that the script never binds" to a person, and NOTES.md says that such a name may be the library's (and see rule 5).
- Seen: no patch and nothing listed. Python gave `x=1` with the old library, and `x=2` with the new.
- It's the same for a macro with no `exec`, whose host supplies `move`, and after `from numpy import *` or `from pylab import *`. A changed method of a supplied object, as in `cam.snap(50, 2)`, is hidden too.
- A bare annotation, `move: object`, in place of line 1 has the same effect, though NOTES.md says that it binds nothing.

**6. Replacing a changed function isn't listed if `scope` came through a helper.** common.py is:

```python
import scope
def run():
    scope.goto(1, 2)
```

And a.py is:

```python
from common import scope, run
scope.goto = lambda x, y: print("x", x, "y", y)
run()
```

- Right: line 2 of a.py is listed, as it is after `import scope`. README.md and NOTES.md both say that a line which replaces a changed function is listed. It's the only sign that the other scripts' patches now call the replacement wrongly.
- Seen: common.py is patched to `scope.goto(2, 1)`, and nothing is listed. a.py printed `x 1 y 2` before, and `x 2 y 1` after. It's the same with `from common import *`.

**7. A call in a string is missed if its name came by `from . import`.** lab/\_\_init\_\_.py holds `from scope import move`, and lab/a.py is:

```python
from . import move
eval("move(1, 2)")
```

- Right: line 2 is listed, as it is with `from lab import move`. NOTES.md says that for strings, the imports "are followed through the researchers' own modules".
- Seen: nothing is listed. `python -m lab.a` gave `x=1` before, and `x=2` after. It's the same with `from . import *`.

### For the owner to decide

Each of these could hurt a user, but is near a limit in README.md, or could have been meant. I tried each. Nothing is listed, and the exit code is 0.

- **A repeated option drops the earlier file.** With `--old a --new b --old c --new d`, only c and d count, and the calls of a's functions get no patch and no warning. A second `--renames` replaces the first too.
- **A stand-in for a whole module or class** isn't listed, though one for a function is. The calls that reach it are patched, and raised a TypeError or had their arguments swapped. I tried `sys.modules["scope"] = fake` above the script's own `import scope`, and another script's `scope.stage = Fake()` or `scope.Laser = Fake`, where only a method of `Laser` changed.
- **A function looked up in the script's own names,** as a table of commands would: `globals()["move"](1, 2)`, `globals()[name](*args)`, `eval("move")(1, 2)` and `getattr(sys.modules[__name__], "move")(1, 2)`. `getattr(common, "move")(1, 2)` on a helper is missed too. README.md's limits mention `globals()` only for changes to objects.
- **A fallback for a name that the host supplies.** After `if "move" not in globals():` and a `def move` under it, `move(1, 2)` is taken for the script's own.
- **A changed constructor run again,** as `cam.__init__("COM4", 2)` on a sure camera, has its arguments swapped.
- **A name that's new in the library.** After `from scope.stage import *` and `from scope.piezo import *`, `move(1, 2)` means another function once the new signatures add `scope.piezo.move`.
