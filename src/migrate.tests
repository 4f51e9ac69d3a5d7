import ./sample_library { Sample }

const old_signatures = """
  scope.acquire(channel, exposure=0.1, binning=1)
  scope.move(x, y)
  scope.park()
  scope.Camera(port, gain=1)
  scope.Camera.snap(self, ms, dark=False)
  scope.Camera.connect(cls, port=0, gain=1)
  scope.main_camera.snap = scope.Camera.snap
  """

const new_signatures = """
  scope.acquire(channel, binning=2, exposure_s=0.1)
  scope.move(y, x, /)
  scope.Camera(port, gain=4)
  scope.Camera.snap(self, ms, *, dark=False)
  scope.Camera.connect(cls, gain=1, port=0)
  scope.main_camera.snap = scope.Camera.snap
  """

const sample = Sample {
  before: old_signatures,
  after: new_signatures,
  renames: "scope.acquire: exposure -> exposure_s",
}

// Returns the one message about a script, which has to be left as it was.
fn listed(script: Str) -> Text {
  migration = sample.migrated(script)
  expect migration.text == "import scope\n{script}" and migration.findings.size == 1
  migration.findings[0].reason.message()
}

test "reordered and renamed parameters and changed defaults are migrated" {
  sample.turns("scope.acquire(c(), e())", "scope.acquire(c(), exposure_s=e(), binning=1)")
  sample.turns(
    "scope.acquire('a', binning=3, exposure=1)",
    "scope.acquire('a', binning=3, exposure_s=1)",
  )
  sample.turns("scope.move(a, b)", "scope.move(b, a)")
  sample.turns("cam: scope.Camera = scope.Camera(0)", "cam: scope.Camera = scope.Camera(0, gain=1)")
}

test "what needs no change is neither touched nor listed" {
  script = each(
    "scope.acquire( 'a',binning = 1 )",
    "'scope.move'  # scope.move(1, 2)",
    "lock.acquire()",
    "print(scope.move.__doc__)",
    "cam.snap(5)",
  )

  sample.turns(script, script)
}

test "calls that can't be rewritten safely are listed" {
  expect listed(each("scope.move(*xy)", "scope.acquire('a', **options)"))
    .contains("unpacks an unknown")
  expect listed(each("scope.move(f(), g())", "scope.move(p.x, p.y)")).contains("side effects")
  expect listed("scope.move(1)").contains("y is missing")
  expect listed("scope.park()").contains("isn't in the new")
  expect listed(`f"{scope.move(1, 2)}"`).contains("f-string")
  expect listed("scope.move(1,  # x\n 2)").contains("comment")
}

test "uses that can't be followed are listed" {
  expect listed(each("go = scope.move", "class Mine(scope.Camera): pass", "getattr(scope, name)"))
    .contains("used as a value")
  expect listed("scope.move = print") == "the script replaces it"
  expect listed(each("cam.snap(5, True)", "Base.snap(self, 5, True)", "lib.move(*xy)"))
    .contains("may be the library's")
}

// Shows the line and the name of each finding.
fn findings_of(script: Str) -> Text {
  sample.migrated(script).findings.map(finding => "{finding.line} {finding.name}").join(", ")
}

test "a string is listed if it has a whole name and a parenthesis" {
  script = each(
    "'scope.move(1, 2)'  # scope.move(1, 2)",
    "'scope.acquire(\"a\", binning=1)'",
    "'scope.park('",
    "x: 'scope.Camera(0)'",
    "'wait...scope.move(1, 2)'",
    "from . import scope as s\n's.move('",
    `'\ud800 scope.move(', b'\xff'`,
    "def f():\n from scope import move as go\ndef g(go): return 'go(1, 2)'",
  )

  expect listed(script) == "it may be called from a string"
}

test "a string is left if it has only part of a name" {
  script = each(
    "'scope.move (1, 2), scope.moved(), scope.move.x(), 2scope.move(), µscope.move()'",
    "'self.scope.move(), rig().scope.move(), cam.snap(5, True)'",
    `from scope import move; f"{rig}.move(1, 2) scope.{a}.move() move{b}(1, 2)"`,
    "from shutil import move\n'move(a, b)'",
  )

  sample.turns(script, script)
}

test "each function is listed once for each string, in the script's order" {
  expect findings_of("from scope import move as go\n'go() scope.park() scope.move()'")
    == "3 scope.move, 3 scope.park"
  expect findings_of(`'scope.move(', scope.park(), f'scope.move({a}) scope.move({b})'`)
    == "2 scope.move, 2 scope.park, 2 scope.move"
  expect findings_of("scope.park()\n(f'''\n\{a}'''\n 'scope.move(')\nscope.park()")
    == "2 scope.park, 3 scope.move, 6 scope.park"
}

test "a string in a rewritten call stays as it is" {
  migration = sample.migrated("scope.move('scope.move(1, 2)', 3)")
  expect migration.text == "import scope\nscope.move(3, 'scope.move(1, 2)')"
  expect migration.findings.map(finding => finding.reason) == [:in_string]
}

test "a name that the script never binds may be the library's" {
  expect listed(each("move(1, 2)", "def f(): move(1, 2)", "partial(move, 1)"))
    .contains("may be the library's")
}

test "a function that's handed on in an annotation or a module's dict is listed" {
  expect listed(each("x: Annotated[int, partial(scope.move, 1)]", "scope.__dict__['move'](1, 2)"))
    .contains("used as a value")
}

test "a call is listed if Python may pass its first argument" {
  script = each(
    "scope.Camera.connect(3, 4)",
    "scope.Camera.connect(3)",
    "cam.connect(3)",
    "scope.main_camera.snap(5, True)",
  )

  expect listed(script).contains("may be the library's")
}

test "a call through a special attribute is listed" {
  script = each(
    "scope.move.__call__(1, 2)",
    "from scope import move\nmove.__wrapped__(1, 2)",
    "scope.Camera.__init__(self, 0)",
  )

  expect listed(script).contains("used as a value")
}

test "a list or a dict that's spelled out in the call is known" {
  sample.turns("scope.move(*(1, (2),))", "scope.move((2), 1)")
  sample.turns(
    "scope.acquire(*['a'], **\{'exposure': e()})",
    "scope.acquire('a', exposure_s=e(), binning=1)",
  )
  sample.turns("scope.acquire(*['a'], binning=3)", "scope.acquire(*['a'], binning=3)")

  script = each(
    "scope.move(*[1, *rest])",
    "scope.move(1, **\{key: 2})",
    "scope.move(1, **\{**more})",
    "scope.acquire(binning=b(), *[c()])",
    "scope.move(*[  # corner\n 1, 2])",
    "scope.move(*  # corner\n [1, 2])",
    "scope.move(1, **  # corner\n \{'y': 2})",
    "scope.move(1, **\{'__debug__': 2})",
    "scope.move(1, **\{'y': 2, 'y': 3})",
  )

  expect listed(script).contains("unpacks an unknown")
}

expect listed(`lib.move(1, **{'y': 2, 'y': 3})`).contains("may be the library's")
