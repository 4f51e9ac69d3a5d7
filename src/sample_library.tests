// The libraries that several modules' tests share, and how to migrate a script for one.
import ./index { Index }
import ./library { Library }
import ./migrate { Migration }
import ./outline { Python }

// The three files that staff provide.
pub data Sample { before: Text, after: Text, renames: Text = "" }

// Adds lines to the old signatures and the new.
pub fn Sample.plus(self, before: Str, after: Str) -> Sample {
  Sample { before: "{@before}\n{before}", after: "{@after}\n{after}", renames: @renames }
}

pub fn Sample.index(self) -> Index { Index.of(Library.read(@before, @after, @renames)) }

// The script starts on line 2, after `import scope`.
pub fn Sample.migrated(self, script: Str) -> Migration {
  migrate.migrate(@index(), Python.outline("import scope\n{script}"), :as_written)
}

// Expects this text, and nothing for a person.
pub fn Sample.turns(self, script: Str, expected: Str) {
  migration = @migrated(script)
  expect migration.text == "import scope\n{expected}" and migration.findings.is_empty()
}

const old_devices = """
  scope.Camera(port, gain=1)
  scope.Camera.snap(self, ms, binning=1)
  scope.Camera.cool(self, degrees)
  scope.Cam = scope.Camera
  scope.Stage(port)
  scope.Stage.move(self, x, y)
  scope.Focus(port)
  scope.Focus.move(self, z, relative=False)
  scope.Rig(host)
  scope.Rig.stage(self) -> scope.Stage
  scope.connect() -> scope.Rig
  scope.open_camera() -> scope.Camera
  scope.find(name) -> Camera
  scope.spare() -> scope.Camera
  """

const new_devices = """
  scope.Camera(port, gain=2)
  scope.Camera.snap(self, binning=2, exposure_ms=10)
  scope.Cam = scope.Camera
  scope.Stage(port)
  scope.Stage.move(self, y, x)
  scope.Focus(port)
  scope.Focus.move(self, z, relative=False)
  scope.Rig(host)
  scope.Rig.stage(self) -> scope.Stage
  scope.connect() -> scope.Rig
  scope.open_camera() -> scope.Camera
  scope.find(name) -> Camera
  scope.spare()
  """

// A library with classes, for the tests of method calls.
pub const devices = Sample {
  before: old_devices,
  after: new_devices,
  renames: "scope.Camera.snap: ms -> exposure_ms",
}

const wheels = """
  scope.Wheel()
  scope.Wheel.turn(self, a, b)
  scope.Wheel.find(a, b)
  scope.FastWheel()
  scope.FastWheel.turn(self, b, a)
  """

// Neither wheel changes, so a test can have an object change from one class to the other.
pub const devices_and_wheels = devices.plus(wheels, wheels)
