// Classes as values, their aliases, and objects that change class.
import server/scenarios
import ./lab { escapes, expect_report, in_doubt, summary, swapping }
import ../sample_library { Sample }

test "a class with a changed method is listed as a value" with scenarios {
  sample = Sample { before: "m.C()\nm.C.f(self, a, b)", after: "m.C()\nm.C.f(self, b, a)" }
  report = "a.py:2: m.C: {escapes}\n" + summary(1, 0, 0, 1)
  expect_report(sample, [("a.py", "import m\ngetattr(m.C, name)(c, 1, 2)")], 1, report)
}

test "a class's alias doesn't hide its changed methods" with scenarios {
  before = """
    scope.camera.Camera(port)
    scope.Camera = scope.camera.Camera
    scope.camera.Camera.snap(self, ms, binning)
    """

  first = """
    import scope
    cam = scope.Camera(1)
    class Mine(scope.Camera): pass
    getattr(scope.Camera, "snap")(cam, 50, 2)
    eval("scope.Camera.snap(cam, 50, 2)")
    scope.Camera.snap = lambda self, t, b: print(t)
    """

  second = """
    from scope import Camera
    cam: Camera = Camera(1)
    cam.snap(50, 2)
    class Mine(Camera): pass
    """

  report = """
    a.py:3: scope.camera.Camera: {escapes}
    a.py:4: scope.camera.Camera: {escapes}
    a.py:5: scope.camera.Camera.snap: it may be called from a string
    a.py:6: scope.camera.Camera.snap: the script replaces it
    b.py:4: scope.camera.Camera: {escapes}
    Read 2 scripts. Rewrote 1 call in 1 patch. Listed 5 for a person.

    """

  expect_report(swapping(before), [("a.py", first), ("b.py", second)], 1, report)
}

const two_cameras = """
  scope.Camera(port)
  scope.Camera.snap(self, ms, binning)
  scope.Camera.close(self)
  scope.FastCamera(port)
  scope.FastCamera.snap(self, binning, ms)
  scope.FastCamera.close(self)

  """

test "calls are listed if a function now gives another class" with scenarios {
  script = """
    import scope
    cam = scope.open_camera()
    cam.snap(50, 2)
    cam.snap(ms=50, binning=2)
    cam.close()
    def tile(c):
        c.snap(50, 2)
    scope.Camera(1).snap(50, 2)
    scope.FastCamera(1).snap(2, 50)
    """

  report = """
    a.py:3: scope.Camera.snap: {in_doubt}
    a.py:7: scope.Camera.snap: {in_doubt}
    Read 1 script. Rewrote 0 calls in 0 patches. Listed 2 for a person.

    """

  before = "{two_cameras}scope.open_camera() -> scope.Camera"
  after = "{two_cameras}scope.open_camera() -> scope.FastCamera"
  expect_report(Sample { before, after }, [("a.py", script)], 1, report)
}

test "calls are listed if an alias now names another class, or is one" with scenarios {
  script = """
    import scope
    cam = scope.Cam(1)
    cam.snap(50, 2)
    cam.close()
    slow = scope.Camera(2)
    slow.snap(50, 2)
    """

  report = """
    a.py:3: scope.Camera.snap: {in_doubt}
    Read 1 script. Rewrote 0 calls in 0 patches. Listed 1 for a person.

    """

  alias = each(
    "scope.Cam = scope.FastCamera",
    "scope.Cam(port)\nscope.Cam.snap(self, binning, ms)\nscope.Cam.close(self)",
    "scope.Cam(port)\nscope.Cam.close(self)",
  )

  before = "{two_cameras}scope.Cam = scope.Camera"
  expect_report(Sample { before, after: "{two_cameras}{alias}" }, [("a.py", script)], 1, report)
}

test "calls are listed if an alias becomes a class, even if both files list its method"
    with scenarios {
  camera = "scope.Camera(port)\nscope.Camera.snap(self, ms, binning)\n"
  before = "{camera}scope.Cam = scope.Camera\nscope.Cam.snap = scope.Camera.snap\n"
  after = "{camera}scope.Cam(port)\nscope.Cam.snap(self, binning, ms)\n"
  script = """
    import scope
    cam = scope.Cam(1)
    cam.snap(50, 2)
    cam.snap(ms=50, binning=2)
    scope.Camera(2).snap(50, 2)

    """

  report = "a.py:3: scope.Cam.snap: {in_doubt}\n" + summary(1, 0, 0, 1)
  expect_report(Sample { before, after }, [("a.py", script)], 1, report)
}
