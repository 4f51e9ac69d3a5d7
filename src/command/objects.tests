// Which objects are followed, and what becomes of the calls on them.
import server/scenarios { read_file }
import ./lab { command, escapes, expect_report, expect_run, in_doubt, summary, with_lab }
import ../sample_library { Sample, devices }

test "method calls on a constructor's result are rewritten" with scenarios {
  tiles_script = """
    import scope
    cam = scope.Camera("COM3")
    stage = scope.Stage("COM4")
    for i in range(4):
        stage.move(i * 200, 0)
        cam.snap(50)
    with scope.Cam("COM5", 3) as c:
        c.snap(ms=5)
    scope.Camera("COM6").snap(3)
    stage.move(x=0, y=0)
    """

  report = """
    Read 1 script. Rewrote 6 calls in 1 patch. Listed 0 for a person.

    """

  expect_report(devices, [("tiles.py", tiles_script)], 0, report)
}

test "a result is followed if both files declare it by its full name" with scenarios {
  rig_script = """
    import scope
    cam: scope.Camera = scope.open_camera()
    cam.snap(1)
    rig = scope.connect()
    rig.stage().move(1, 2)
    scope.find("left").snap(1)
    scope.spare().snap(1)
    """

  report = """
    rig.py:6: scope.Camera.snap: {in_doubt}
    rig.py:7: scope.Camera.snap: {in_doubt}
    Read 1 script. Rewrote 2 calls in 1 patch. Listed 2 for a person.

    """

  expect_report(devices, [("rig.py", rig_script)], 1, report)
}

test "a variable is followed if all its bindings are sure, and a parameter isn't" with scenarios {
  run_script = """
    from scope import Camera, Stage
    cam = None
    def start():
        global cam
        cam = Camera("COM3", 1)
    def shoot():
        same = cam
        return same.snap(5)
    def preview(cam: Camera):
        return cam.snap(5)
    def dry_run(fake):
        stage = Stage("COM4")
        if fake:
            stage = fake
        stage.move(1, 2)
    start()
    preview(cam)
    """

  report = """
    run.py:10: scope.Camera.snap: {in_doubt}
    run.py:15: scope.Stage.move: {in_doubt}
    Read 1 script. Rewrote 1 call in 1 patch. Listed 2 for a person.

    """

  expect_report(devices, [("run.py", run_script)], 1, report)
}

test "an attribute is followed if all that the script assigns to it is sure" with scenarios {
  lapse_script = """
    import scope
    class Timelapse:
        def __init__(self, stage):
            self.cam = scope.open_camera()
            self.stage = stage
        def step(self):
            self.stage.move(1, 2)
            return self.cam.snap(100, 2)
        def close(self):
            self.cam = None
    """

  swap_script = """
    import scope
    class Preview:
        def __init__(self):
            self.cam = scope.open_camera()
        def show(self):
            return self.cam.snap(5)
    def simulate(preview, fake):
        preview.cam = fake
    """

  report = """
    lapse.py:7: scope.Stage.move: {in_doubt}
    swap.py:6: scope.Camera.snap: {in_doubt}
    Read 2 scripts. Rewrote 1 call in 1 patch. Listed 2 for a person.

    """

  expect_report(devices, [("lapse.py", lapse_script), ("swap.py", swap_script)], 1, report)
}

test "an object from a doubtful import or another script isn't followed" with scenarios {
  bench_script = """
    import scope
    stage = scope.Stage("COM4")
    stage.move(0, 10)
    """

  maybe_script = """
    try:
        import scope
    except ImportError:
        import simulator as scope
    stage = scope.Stage("COM4")
    stage.move(1, 2)
    """

  user_script = """
    from bench import stage
    stage.move(1, 2)
    """

  report = """
    maybe.py:6: scope.Stage.move: {in_doubt}
    user.py:2: scope.Stage.move: {in_doubt}
    Read 3 scripts. Rewrote 1 call in 1 patch. Listed 2 for a person.

    """

  expect_report(
    devices,
    [("bench.py", bench_script), ("maybe.py", maybe_script), ("user.py", user_script)],
    1,
    report,
  )
}

test "an object's own class decides which method is called" with scenarios {
  z_script = """
    import scope
    focus = scope.Focus("COM5")
    focus.move(0.5, True)
    focus.snap(5)
    class Mine(scope.Stage):
        pass
    Mine("COM4").move(1, 2)
    axis = scope.Stage("COM4")
    axis = scope.Focus("COM5")
    axis.move(1, 2)
    """

  report = """
    z.py:4: scope.Camera.snap: {in_doubt}
    z.py:5: scope.Stage: {escapes}
    z.py:7: scope.Stage.move: {in_doubt}
    z.py:10: scope.Stage.move: {in_doubt}
    Read 1 script. Rewrote 0 calls in 0 patches. Listed 4 for a person.

    """

  expect_report(devices, [("z.py", z_script)], 1, report)
}

test "a sure method call is listed for its real reason" with scenarios {
  odd_script = """
    import scope
    def run(settings, times, timer):
        cam = scope.Camera(*settings)
        cam.snap(50)
        cam.snap(*times)
        cam.snap()
        cam.cool(-20)
        print(f"\{cam.snap(1)}")
        timer(cam.snap)
    """

  report = """
    odd.py:3: scope.Camera: the call unpacks an unknown list or dict
    odd.py:5: scope.Camera.snap: the call unpacks an unknown list or dict
    odd.py:6: scope.Camera.snap: the call doesn't fit the old signature: ms is missing
    odd.py:7: scope.Camera.cool: it isn't in the new signatures
    odd.py:8: scope.Camera.snap: the call needs a change, but it's inside an f-string
    odd.py:9: scope.Camera.snap: it's used as a value, so its calls can't be followed
    Read 1 script. Rewrote 1 call in 1 patch. Listed 6 for a person.

    """

  expect_report(devices, [("odd.py", odd_script)], 1, report)
}

test "assigning to a method's name puts its calls in doubt" with scenarios {
  mute_script = """
    import scope
    cam = scope.open_camera()
    def mute(device):
        device.snap = print
    mute(cam)
    cam.snap(6)
    """

  wrap_script = """
    import scope
    cam = scope.open_camera()
    stage = scope.Stage("COM4")
    cam.snap = print
    cam.snap(5)
    stage.move(1, 2)
    """

  report = """
    mute.py:6: scope.Camera.snap: {in_doubt}
    wrap.py:4: scope.Camera.snap: the script replaces it
    wrap.py:5: scope.Camera.snap: {in_doubt}
    Read 2 scripts. Rewrote 1 call in 1 patch. Listed 3 for a person.

    """

  expect_report(devices, [("mute.py", mute_script), ("wrap.py", wrap_script)], 1, report)
}

test "a method's keyword that a script can't spell doesn't cost a function its patch"
    with scenarios {
  sample = Sample {
    before: "m.C(gain=1)\nm.C.move(self, x)",
    after: "m.C(gain=2)\nm.C.move(self, *, x_µm)",
    renames: "m.C.move: x -> x_µm",
  }

  with_lab(sample, [("a.py", "# coding: ascii\nimport m\nm.C().move(1)\n")], () => {
    expect_run(command, 1, "a.py:3: m.C.move: {in_doubt}\n" + summary(1, 1, 1, 1))
    expect (read_file("out/a.py.patch") else "").contains("+m.C(gain=1).move(1)")
  })
}
