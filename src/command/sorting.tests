// The option --sort-keywords.
import server/scenarios { read_file, run_command }
import ./lab { command, expect_run, in_doubt, patched_lines, summary, with_lab, with_stack }
import ../sample_library { Sample }

const before_reordering = """
  scope.move(x, y)
  scope.acquire(channel, exposure=0.1, binning=1)
  scope.log(text, level=0, **tags)
  scope.Camera(port, gain=1, cooled=False)
  scope.Camera.snap(self, ms, binning=1)
  """

const after_reordering = """
  scope.move(y, x)
  scope.acquire(channel, binning=2, *, exposure_s=0.1)
  scope.log(text, level=1, **tags)
  scope.Camera(port, gain=2, cooled=False)
  scope.Camera.snap(self, binning=2, exposure_ms=10)
  """

const reordered = Sample {
  before: before_reordering,
  after: after_reordering,
  renames: "scope.acquire: exposure -> exposure_s\nscope.Camera.snap: ms -> exposure_ms\n",
}

const sort_command = "--sort-keywords {command}"

const tiles_to_sort = """
  import scope
  a, b = 10, 20
  cam = scope.Camera("COM3", gain=4)
  scope.move(a, b)
  scope.acquire("DAPI", 0.5)
  cam.snap(50)
  scope.log("hi", well=3, by="JK")

  """

test "--sort-keywords puts keywords in the new signature's order" with scenarios {
  with_lab(reordered, [("tiles.py", tiles_to_sort)], () => {
    expect_run(sort_command, 0, summary(1, 4, 1, 0))
    expect patched_lines("tiles.py") == """
      import scope
      a, b = 10, 20
      cam = scope.Camera("COM3", gain=4)
      scope.move(y=b, x=a)
      scope.acquire("DAPI", binning=1, exposure_s=0.5)
      cam.snap(binning=1, exposure_ms=50)
      scope.log("hi", level=0, well=3, by="JK")
      """
  })
}

test "keywords keep their written order without --sort-keywords" with scenarios {
  with_lab(reordered, [("tiles.py", tiles_to_sort)], () => {
    expect_run(command, 0, summary(1, 4, 1, 0))
    expect patched_lines("tiles.py") == """
      import scope
      a, b = 10, 20
      cam = scope.Camera("COM3", gain=4)
      scope.move(x=a, y=b)
      scope.acquire("DAPI", exposure_s=0.5, binning=1)
      cam.snap(exposure_ms=50, binning=1)
      scope.log("hi", well=3, by="JK", level=0)
      """
  })
}

test "a constructor's and a method's keywords are sorted" with scenarios {
  script = """
    from scope import Camera
    with Camera("COM3", cooled=True) as cam:
        cam.snap(ms=30, binning=4)

    """

  with_lab(reordered, [("cold.py", script)], () => {
    expect_run(sort_command, 0, summary(1, 2, 1, 0))
    expect patched_lines("cold.py") == """
      from scope import Camera
      with Camera("COM3", gain=1, cooled=True) as cam:
          cam.snap(binning=4, exposure_ms=30)
      """
  })
}

test "sorting doesn't touch or count a call that needs no change" with scenarios {
  script = "import scope\nscope.move(x=1, y=2)\nscope.acquire(binning=4, channel=\"GFP\")\n"
  with_lab(reordered, [("done.py", script)], () => {
    expect_run(sort_command, 0, summary(1, 0, 0, 0))
    expect read_file("out/done.py.patch") is none
  })
}

test "sorting keeps one argument on each line, and each comment beside its own" with scenarios {
  lines = "import scope\nscope.acquire(\n    \"DAPI\",\n    0.5,\n)\n"
  noted = "import scope\nscope.move(\n    1,  # across\n    2,  # down\n)\n"
  with_lab(reordered, [("lines.py", lines), ("noted.py", noted)], () => {
    expect_run(sort_command, 0, summary(2, 2, 2, 0))
    expect patched_lines("lines.py")
      == "import scope\nscope.acquire(\n    \"DAPI\",\n    binning=1,\n    exposure_s=0.5,\n)"
    expect patched_lines("noted.py")
      == "import scope\nscope.move(\n    x=1,  # across\n    y=2,  # down\n)"
  })
}

test "sorting still lists a call that unpacks an unknown list" with scenarios {
  start = "import scope\nhome = [0, 0]\nscope.move(*home)\n"
  script = "{start}scope.move(1, 2)\n"
  report = "home.py:3: scope.move: the call unpacks an unknown list or dict\n" + summary(1, 1, 1, 1)
  with_lab(reordered, [("home.py", script)], () => {
    expect_run(sort_command, 1, report)
    expect patched_lines("home.py") == "{start}scope.move(y=2, x=1)"
  })
}

test "a script that only gets its function edits has those sorted" with scenarios {
  sample = Sample {
    before: "m.C(x, y)\nm.C.move(self, x)",
    after: "m.C(y, x)\nm.C.move(self, *, x_µm)",
    renames: "m.C.move: x -> x_µm",
  }

  with_lab(sample, [("a.py", "# coding: ascii\nimport m\nm.C(1, 2).move(3)\n")], () => {
    expect_run(sort_command, 1, "a.py:3: m.C.move: {in_doubt}\n" + summary(1, 1, 1, 1))
    expect patched_lines("a.py").ends_with("\nm.C(y=2, x=1).move(3)")
  })
}

test "the help shows --sort-keywords" with scenarios {
  with_stack(() => {
    expect run_command("--help").stdout.contains("--sort-keywords")
  })
}

test "--sort-keywords may be repeated, since that drops nothing" with scenarios {
  with_stack(() => {
    expect_run("--sort-keywords {sort_command}", 0, summary(2, 1, 1, 0))
    expect patched_lines("lab-2/stack.py").ends_with("s.move(y=2, x_um=1, speed=5)")
  })
}
