import ./sample_library { devices }

// These two are for scripts with one move(1, 2), which is rewritten if its object is a sure Stage.
fn expect_sure(script: Str) {
  devices.turns(script, script.replace("move(1, 2)", "move(x=1, y=2)"))
}

fn expect_doubt(script: Str) {
  migration = devices.migrated(script)
  moves = migration.findings.filter(finding => finding.name == "scope.Stage.move")
  expect migration.text.contains("move(1, 2)")
  expect moves.count(finding => finding.reason == :in_doubt) == 1
}

test "only the parentheses of a method call change" {
  devices.turns(
    `scope.Camera("COM6").snap(3)`,
    `scope.Camera("COM6", gain=1).snap(exposure_ms=3, binning=1)`,
  )
  devices.turns(
    "(scope.open_camera() . snap)(\n  scope.Stage(0).move(a(), b()),  # ms\n)",
    "(scope.open_camera() . snap)(\n  exposure_ms=scope.Stage(0).move(x=a(), y=b()),  # ms\n"
      + "  binning=1,\n)",
  )
}

test "a constructor's result and a declared result are sure" {
  expect_sure(
    each(
      "scope.Stage('COM4').move(1, 2)",
      "from scope import Stage as S\nS(*ports).move(1, 2)",
      "from scope import *\nStage(0).move(1, 2)",
      "(s := scope.Stage(0)).move(1, 2)",
      "scope.connect().stage().move(1, 2)",
      "scope.Rig.stage(rig).move(1, 2)",
    )
  )
}

test "the result of any other call is in doubt" {
  expect_doubt(
    each(
      "Stage(0).move(1, 2)",
      "if dry: scope = fake\nscope.Stage(0).move(1, 2)",
      "scope.Stage = Fake\nscope.Stage(0).move(1, 2)",
      "scope.Stage(0)().move(1, 2)",
      "scope.Stage(0).axis.move(1, 2)",
      "[scope.Stage(0)][0].move(1, 2)",
      "rig.stage().move(1, 2)",
      "scope.connect().stage.move(1, 2)",
      "scope.connect().move(1, 2)",
      "thing.stage = f\nscope.connect().stage().move(1, 2)",
    )
  )
}

test "a method that may have been replaced is in doubt" {
  change = each("a.move = f", "scope.Stage.move = f", "for a[0].move in b: pass", "a.__class__ = C")
  expect_doubt("scope.Stage(0).move(1, 2)\n{change}")
}

test "a method call that needs no change is neither touched nor listed" {
  script =
    each("scope.Focus(0).move(1, 2)", "f(scope.Focus(0).move)", "scope.Stage(0).move(x=1, y=2)")
  devices.turns(script, script)
}

test "a call with no arguments gets its old defaults" {
  migration = devices.plus("scope.Rig.park(self, z=1)", "scope.Rig.park(self, z, /)")
    .migrated("scope.Rig(0).park()")
  expect migration.text.ends_with(".park(1)")
}

test "a call is listed if its object would no longer be self" {
  (parameters, words) = each(
    ("z, self", "may be the library's"),
    ("z, self, /", "may be the library's"),
    ("a=0, self=0, /, z=0", "may be the library's"),
    ("*, self, z", "may be the library's"),
    ("z", "self is gone"),
  )

  migration = devices.plus("scope.Rig.park(self, z)", "scope.Rig.park({parameters})")
    .migrated("scope.Rig(0).park(1)")
  expect migration.edits.is_empty() and migration.findings[0].reason.message().contains(words)
}

test "a result is in doubt if Python may pass its function's first argument" {
  listed = "scope.Stage.first(cls) -> scope.Stage"
  migration = devices.plus(listed, listed).migrated("scope.Stage.first().move(1, 2)")
  expect migration.edits.is_empty() and migration.findings.size == 1
}

test "a variable is sure if each of its bindings is" {
  expect_sure(
    each(
      "s: scope.Stage = scope.Stage(0)\ns.move(1, 2)",
      "s: scope.Stage\ns: T = None\na = s = None\n(s := None)\na = s = scope.Stage(0)\ns.move(1, 2)",
      "if s := scope.Stage(0): s.move(1, 2)",
      "[(s := scope.Stage(p)) for p in ports]\ns.move(1, 2)",
      "with lock, scope.Stage(0) as a, a as s: s.move(1, 2)",
      "async def f():\n async with scope.Stage(0) as s: s.move(1, 2)",
      "s = None\nfor p in ports:\n if s: s.move(1, 2)\n s = scope.Stage(p)",
      "def f(): s.move(1, 2)\ns = scope.Stage(0)",
      "def f():\n s = None\n def g():\n  nonlocal s\n  s = scope.Stage(0)\n s.move(1, 2)",
      "s = scope.Stage(0)\nsaved = s\ns = scope.connect().stage()\ns = saved\ns.move(1, 2)",
      "s = scope.Stage(0)\ndef f(s): pass\nclass C: s = 1\n[s for s in a]\nf(s)\ns.move(1, 2)",
      "class C:\n s = scope.Stage(0)\n s.move(1, 2)",
      "f'\{(s := scope.Stage(0))}'\ns.move(1, 2)",
    )
  )
}

test "any other binding puts a variable in doubt" {
  other = each(
    "s = fake",
    "s = 0",
    "s = scope.Focus(0)",
    "s = scope.Stage(0) if a else b",
    "s = s.axis",
    "n = None\ns = n",
    "s += 1",
    "del s",
    "s, t = scope.Stage(0)",
    "[*s] = scope.Stage(0)",
    "for s in scope.Stage(0): pass",
    "with a as s: pass",
    "with scope.Stage(0) as (s, t): pass",
    "import s",
    "from a import s",
    "def s(): pass",
    "class s: pass",
    "[s := a for a in b]",
    "try: pass\nexcept E as s: pass",
    "match a:\n case s: pass",
    "def f():\n global s\n s = a",
    "x: (s := a)",
    "t = s\nt = a\ns = t",
  )

  expect_doubt(
    each(
      "s = scope.Stage(0)\ns.move(1, 2)\n{other}",
      "{other}\ns = scope.Stage(0)\ndef g(): s.move(1, 2)",
      "{other}\nclass C:\n if a: s = scope.Stage(0)\n s.move(1, 2)",
    )
  )
}

test "a variable is in doubt where it may still hold what the script didn't give it" {
  expect_doubt(
    each(
      "s.move(1, 2)\ns = scope.Stage(0)",
      "s: T\ns = scope.Stage(s.move(1, 2))",
      "class C: s.move(1, 2)\ns = scope.Stage(0)",
      "if a: filter = scope.Stage(0)\nfilter.move(1, 2)",
      "s = scope.Stage(0)\nfrom numpy import *\ns.move(1, 2)",
      "from numpy import *\nif a: s = scope.Stage(0)\nelse: s.move(1, 2)",
      "from numpy import *\na and (s := scope.Stage(0))\ns.move(1, 2)",
      "from numpy import *\nwith a, scope.Stage(0) as s: pass\ns.move(1, 2)",
      "from numpy import *\ndef f(): s.move(1, 2)\nf()\ns = scope.Stage(0)",
      "for a in b:\n from numpy import *\n f()\n s = scope.Stage(0)\n def f(): s.move(1, 2)",
      "from scope import *\nif a: spare = Stage(0)\nspare.move(1, 2)",
      "__s = scope.Stage(0)\n_C__s = fake\nclass C:\n def f(self): __s.move(1, 2)",
    )
  )
}

test "a star import or a builtin casts no doubt where it can't be seen" {
  expect_sure(
    each(
      "filter = scope.Stage(0)\nfilter.move(1, 2)",
      "from helpers import *\nfrom scope import Stage\ns = Stage(0)\ndef f(): s.move(1, 2)",
      "from numpy import *\nif a:\n s = scope.Stage(0)\n for b in c: s.move(1, 2)",
      "from numpy import *\nwith a, scope.Stage(0) as s: s.move(1, 2)",
      "from numpy import *\ndef f():\n if a: s = scope.Stage(0)\n s.move(1, 2)",
      "from scope import *\ndef f(): s.move(1, 2)\nif a: s = Stage(0)",
    )
  )
}

test "a sure object's changed method is listed where it's a value or is replaced" {
  (use, words) = each(
    ("f(s.move)", "used as a value"),
    ("s.move.__call__(1, 2)", "used as a value"),
    ("s.move = f", "replaces it"),
  )

  findings = devices.migrated("s = scope.Stage(0)\n{use}").findings
  expect findings is [only] and only.reason.message().contains(words)
}

const rig = """
  class Rig:
   def __init__(self): self.s = scope.Stage(0)
   def step(self): self.s.move(1, 2)
  """

test "an attribute is sure in the methods of a class that sets it" {
  expect_sure(
    each(
      rig.replace("self", "this"),
      rig.replace("self.s", "self.__s"),
      rig.replace("Rig:", "Rig():\n s: scope.Stage\n __slots__ = ['s']"),
      rig.replace("self.s = scope.Stage(0)", "\n  with scope.Stage(0) as self.s: pass"),
      rig.replace(
        "self.s = scope.Stage(0)",
        "self.r: T = scope.connect(); self.s = self.r.stage()",
      ),
      rig.replace("scope.Stage(0)", "None") + "\nRig().s = scope.Stage(0)",
      rig.replace("self.s.move", "s = self.s; s.move"),
      rig.replace("self.s.move", "lambda: self.s.move"),
      rig.replace("def step", "@retry(3)\n async def step"),
      "{rig}\n def close(self): self.s = None; del self.s; self.s: T",
      "{rig}\nclass Other: s = fake\nRig('scope').step()",
      "{rig}\nclass Sub(Rig): pass",
    )
  )
}

test "anything else that's assigned to its name puts an attribute in doubt" {
  other = each(
    "a.s = fake",
    "a[0].b.s = scope.Focus(0)",
    "a.s += 1",
    "a.s, b = scope.Stage(0)",
    "for a.s in scope.Stage(0): pass",
    "[0 for a.s in b]",
    "with a as b.s: pass",
    "Rig.s = property(f)",
    "class Other:\n def f(self, s): self.s = s",
  )

  expect_doubt(each("{rig}\n{other}", "{other}\n{rig}"))
  expect_doubt(rig.replace("self.s", "self.__s") + "\n" + other.replace(".s", "._Rig__s"))
}

test "an attribute is in doubt if a class could have another" {
  expect_doubt(
    each(
      rig.replace("Rig", "Rig(object)"),
      rig.replace("Rig", "Rig(metaclass=M)"),
      "@dataclass\n{rig}",
      "{rig}\n s = None",
      "{rig}\n @property\n def s(self): pass",
      "{rig}\n def __getattr__(self, name): pass",
      "{rig}\nclass Sub(Rig): s = fake",
      "{rig}\nBase = Rig\nclass Mixin:\n def __getattribute__(a, b): pass\nclass Sub(Mixin, Base): pass",
      "{rig}\nclass Other: s = fake\nRig.step(Other())",
      rig.replace("self.s", "self.__s") + "\n _Rig__s = fake",
    )
  )
}

test "an attribute is in doubt on anything but the self of a class that sets it" {
  expect_doubt(
    each(
      rig.replace("scope.Stage(0)", "None; scope.Stage(0)"),
      rig.replace(" def step", "class Other:\n def step"),
      rig.replace(" def step", "def step"),
      rig.replace("self.s =", "self.t.s ="),
      rig.replace("self.s.move", "self.t.s.move"),
      rig.replace("self.s.move", "Rig().s.move"),
      rig.replace("self.s.move", "self = a; self.s.move"),
      rig.replace("self.s.move", "\n  def f():\n   nonlocal self\n   self = a\n  self.s.move"),
      rig.replace("self.s.move", "lambda self: self.s.move"),
      rig.replace("step(self)", "step(this, self)"),
      rig.replace("step(self)", "step(*self)"),
      rig.replace("def step", "@staticmethod\n def step"),
      rig.replace("def step", "@builtins.classmethod\n def step"),
      "{rig}\n step = staticmethod(step)",
      "{rig}\n again(step)",
      "{rig}\nRig.step(fake)",
    )
  )
}

test "a sure object isn't listed for having a changed method's name" {
  script = rig.replace("self.s.move(1, 2)", "f(self.s)").replace("self.s", "self.cool")
  devices.turns(script, script)
}

test "a call that's given a method's name casts no doubt, and isn't listed unless it's getattr" {
  other = each(
    "hasattr(s, 'move'), print(s, 'move'), getattr(s, move_name), getattr(s, 'a.move')",
    "def f(getattr): getattr(s, 'move')",
    "def getattr(a, b): pass\ngetattr(s, 'move')",
    "log(Rig, 'step')",
  )

  expect_sure("s = scope.Stage(0)\n{rig}\n{other}")
}
