// A library with classes, for the tests of method calls.

pub const old_signatures = """
  scope.Camera(port, gain=1)
  scope.Camera.snap(self, ms, binning=1)
  scope.Camera.cool(self, degrees)
  scope.Cam = scope.Camera
  scope.Stage(port)
  scope.Stage.move(self, x, y)
  scope.Focus(port)
  scope.Focus.move(self, z, relative=False)
  scope.Rig(host)
  scope.Rig.stage(self) -> scope.Stage
  scope.connect() -> scope.Rig
  scope.open_camera() -> scope.Camera
  scope.find(name) -> Camera
  scope.spare() -> scope.Camera
  """

pub const new_signatures = """
  scope.Camera(port, gain=2)
  scope.Camera.snap(self, binning=2, exposure_ms=10)
  scope.Cam = scope.Camera
  scope.Stage(port)
  scope.Stage.move(self, y, x)
  scope.Focus(port)
  scope.Focus.move(self, z, relative=False)
  scope.Rig(host)
  scope.Rig.stage(self) -> scope.Stage
  scope.connect() -> scope.Rig
  scope.open_camera() -> scope.Camera
  scope.find(name) -> Camera
  scope.spare()
  """

pub const renames = "scope.Camera.snap: ms -> exposure_ms"
