// These go from looking a method up, through a class's aliases, to objects that change class.
import ./index { Index }
import ./library { Library }
import ./migrate
import ./outline { Python }
import ./reason { Reason }
import ./sample_library { devices, devices_and_wheels }

// The full name of the snap that's called on a function's result.
fn snap_of(name: Str, before: Str, after: Str) -> Text? {
  read_in = Library.read(before, after, "")
  read_in.members.method(try read_in.functions[name].gives, "snap")?.name
}

const camera = "m.Camera()\nm.Cam = m.Camera\nm.Camera.snap(self)\nm.Stage()\n"

test "a result is declared by any full name of the same class in both files" {
  before = "{camera}m.open() -> {each("m.Camera", "m.Cam  # a comment")}\nm.get = m.open"
  after = "{camera}m.New = m.Cam\nm.open(a)->{each("m.Camera", "m.Cam", "m.New")}\nm.get = m.open"
  expect snap_of(each("m.open", "m.get"), before, after) == "m.Camera.snap"
}

test "anything else after the arrow is ignored" {
  other = camera
    + "m.open()"
    + each(
      "",
      " -> Camera",
      " -> 'm.Camera'",
      " -> None | m.Camera",
      " -> list[m.Camera]",
      " -> m.Stage",
      " -> m.Unlisted",
      " -> f().m.Camera",
    )
  declared = "{camera}m.open() -> m.Camera"
  (before, after) = each((other, declared), (declared, other), (other, other))
  expect snap_of("m.open", before, after) is none
}

test "a class's aliases share its methods, until they part" {
  listed = "m.Camera() -> None\nm.Cam = m.Camera\nm.Cam.snap(self)"
  expect snap_of(each("m.Camera", "m.Cam"), listed, listed) == "m.Cam.snap"
  expect snap_of("m.Cam", camera, each(camera, "m.Camera()", "")) == "m.Camera.snap"

  parted = "m.Camera()\nm.Camera.snap(self)\nm.Cam()\nm.Cam.snap(self, a=1)"
  expect snap_of("m.Cam", camera, parted) is none
  expect snap_of("m.Cam", "{camera}m.Cam.snap = m.Camera.snap", parted) == "m.Cam.snap"
}

test "a method is only followed if its entries agree and start with self" {
  expect snap_of("m.Camera", "{camera}m.Cam.snap(self)", "{camera}m.Cam.snap(self, a)") is none

  listed = "m.Camera()\nm.Camera.snap({each("", "cls", "this, self", "*self", "*, self")})"
  expect snap_of("m.Camera", listed, listed) is none
}

test "a class may have an alias inside itself, even if it's gone" {
  before = "{camera}m.Camera.Same = m.Camera"
  expect Library.read(before, each(before, camera, ""), "").members.has_path("m.Camera.Same.snap")
}

fn findings_through(index: Index, script: Str) -> List<(Int, Text, Reason)> {
  findings = migrate.migrate(index, Python.outline(script), :as_written).findings
  findings.map(finding => (finding.line, finding.name, finding.reason))
}

const class_names: List<Text> = ["m.camera.Camera", "m.Camera", "m.legacy.Cam", "compat.Imager"]

// The signatures list the class's members under one of its names. A script may use any.
test "each name of a class gets the findings of the one that its methods are listed under" {
  owner = each(class_names)
  method = each("snap", "Settings.snap")
  aliases = class_names[1..].map(name => "{name} = m.camera.Camera\n").join("")
  before = "m.camera.Camera()\n{aliases}{owner}.Settings()\n{owner}.{method}(self, a, b)"
  index = Index.of(Library.read(before, before.replace("a, b", "b, a"), ""))

  uses = """
    class Mine(CLASS): pass
    run(CLASS)
    CLASS.__init__(cam)
    run(CLASS.{method})
    CLASS.{method} = stub
    del CLASS.{method}
    eval("CLASS.{method}(cam, 1, 2)")
    """

  expected = findings_through(index, "import m, compat\n" + uses.replace("CLASS", owner))
  expect expected.size == uses.lines().size

  for name in class_names {
    (module, some(last)) = name.cut_last('.') else panic("a full name has a dot")
    routes: List<(Text, Text)> = [
      ("import {module}", name),
      ("import {module} as lib", "lib.{last}"),
      ("from {module} import {last} as C", "C"),
      ("from {module} import *", last),
    ]

    for (statement, spelling) in routes {
      expect findings_through(index, "{statement}\n" + uses.replace("CLASS", spelling)) == expected
    }

    indirect: List<Text> = [
      "class Mine({last}): pass",
      "from helpers import {last}\nrun({last})",
      "import {module}\nrun({module})",
      "import sys\nsys.modules['{module}']",
      "try: import {module} as lib\nexcept: import fake as lib\nlib.{last}.{method} = stub",
    ]

    for script in indirect { expect findings_through(index, script).size == 1 }
  }
}

test "a call through a class's alias is listed, and a replacement there costs no call its edit" {
  before = "m.C()\nm.D = m.C\nm.C.Self = m.C\nm.C.snap(self, a, b)"
  index = Index.of(Library.read(before, before.replace("a, b", "b, a"), ""))
  expect findings_through(index, "import m\nm.D.snap(c, 1, 2)") == [(2, "m.C.snap", :in_doubt)]
  expect findings_through(index, "import m\nm.D.snap = f\nm.C.snap(c, 1, 2)")
    == [(2, "m.C.snap", :replaced)]
}

// Shows what's listed when the signatures' last lines change. Nothing may be rewritten.
fn listed_between(before: Str, after: Str, script: Str) -> List<Text> {
  migration = devices_and_wheels.plus(before, after).migrated(script)
  expect migration.edits.is_empty()
  migration.findings.map(finding => finding.name)
}

test "an object's new class is known however the signatures give it" {
  (before, after) = each(
    ("scope.get() -> scope.Wheel", "scope.get = scope.FastWheel"),
    ("scope.get() -> scope.Wheel", "scope.get() -> scope.Unlisted"),
    ("scope.get = scope.Wheel", "scope.get() -> scope.FastWheel"),
    ("scope.get = scope.Wheel", "scope.get()"),
  )

  script = each("scope.get().turn(1, 2)", "f(scope.get().turn)", "w.turn(*a)", "w[0].turn(1, 2)")
  expect listed_between(before, after, script) == ["scope.Wheel.turn"]
}

test "a class's alias that now names another is listed like a changed class" {
  (script, name) = each(
    ("class Mine(scope.W): pass", "scope.Wheel"),
    ("scope.W.turn(w, 1, 2)", "scope.Wheel.turn"),
    ("scope.W.turn = f", "scope.Wheel.turn"),
    ("'scope.W.turn(w, 1, 2)'", "scope.Wheel.turn"),
  )

  expect listed_between("scope.W = scope.Wheel", "scope.W = scope.FastWheel", script) == [name]
}

test "a call on an object that changes class isn't rewritten, even if both files list its method" {
  before = "scope.W = scope.Wheel\nscope.W.turn = scope.Wheel.turn"
  after = "scope.W()\nscope.W.turn(self, b, a)"
  expect listed_between(before, after, "scope.W().turn(1, 2)") == ["scope.W.turn"]
}

test "what's sure to keep its class isn't listed for another object's change" {
  script = each(
    "scope.Wheel().find(1, 2), scope.Focus(0).turn(1, 2), f(scope.Wheel().turn)",
    "thing.turn = f\nscope.Wheel().turn(1, 2)",
    "scope.Wheel.turn(w, 1, 2), scope.Same.turn(w, 1, 2), 'scope.Wheel.turn('",
    "class Mine(scope.Wheel): pass",
    "import numpy\nnumpy.turn(1, 2)",
  )

  aliases = "scope.Same = scope.Wheel\nscope.W = scope."
  expect listed_between("{aliases}Wheel", "{aliases}FastWheel", script).is_empty()
}

test "a class that only gets another home is still the same class" {
  before = "scope.Arm()\nscope.Arm.turn(self, a, b)"
  after = "scope.parts.Arm()\nscope.Arm = scope.parts.Arm\nscope.Arm.turn(self, b, a)"
  migration = devices.plus(before, after).migrated("scope.Arm().turn(1, 2)")
  expect migration.text.ends_with(".turn(a=1, b=2)") and migration.findings.is_empty()
}
