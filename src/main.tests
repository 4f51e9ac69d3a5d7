// These tests run the real main on a simulated machine.
import server/scenarios { CommandResult, check_concurrent, read_file, run_command, write_file }
import ./sample_library { Sample, devices }

const command = "--old old --new new --renames renames --out out lab"
const without_renames = "--old old --new new --out out lab"

const stack_patch = """
  --- a/lab-2/stack.py
  +++ b/lab-2/stack.py
  @@ -1,2 +1,2 @@
   import scope as s
  -s.move(1, 2)
  +s.move(x_um=1, y=2, speed=5)

  """

// Starts a machine that has a library's three files, and these scripts in lab/.
fn with_lab(sample: Sample, scripts: [(Str, Str)], scene: fn()) {
  scenarios.run(main, autostart: false, () => {
    write_file("old", sample.before)
    write_file("new", sample.after)
    write_file("renames", sample.renames)
    for (name, text) in scripts { write_file("lab/{name}", text) }
    scene()
  })
}

// Compares the whole report, as it's printed and as it's saved.
fn expect_run(line: Str, exit_code: Int, stdout: Text) {
  expect run_command(line) == CommandResult { exit_code, stdout }
  expect read_file("out/report.txt") == stdout
}

fn expect_report(sample: Sample, scripts: [(Str, Str)], exit_code: Int, stdout: Text) {
  line = if sample.renames.is_empty() { without_renames } else { command }
  with_lab(sample, scripts, () => expect_run(line, exit_code, stdout))
}

const functions = Sample {
  before: "scope.move(x, y)\nscope.acquire(channel, exposure=0.1)\nscope.home()\n",
  after: "scope.move(y, x)\nscope.acquire(channel, exposure=0.2)\nscope.home()\n",
}

const renamed_move = Sample {
  before: "scope.move(x, y, speed=5)\n",
  after: "scope.move(y, x_um, speed=9)\n",
  renames: "scope.move: x -> x_um\n",
}

// Starts with a small lab, in which only lab-2/stack.py needs a patch.
fn with_stack(scene: fn()) {
  scripts: List<(Str, Str)> = [
    ("lab-2/stack.py", "import scope as s\ns.move(1, 2)\n"),
    ("plot.py", "print(1)\n"),
    (".venv/pyvenv.cfg", ""),
    (".venv/hidden.py", one_move),
  ]

  with_lab(renamed_move, scripts, scene)
}

fn summary(scripts: Int, calls: Int, patches: Int, listed: Int) -> Text {
  "Read {scripts.with_noun("script", "scripts")}. Rewrote {calls.with_noun("call", "calls")} "
    + "in {patches.with_noun("patch", "patches")}. Listed {listed.with_commas()} for a person.\n"
}

test "a script that needs changes gets a patch, and is left as it was" with scenarios {
  with_stack(() => {
    report = "Read 2 scripts. Rewrote 1 call in 1 patch. Listed 0 for a person.\n"
    expect run_command(command) == CommandResult { stdout: report }
    expect read_file("out/lab-2/stack.py.patch") == stack_patch
    expect read_file("out/report.txt") == report
    expect read_file("out/plot.py.patch") is none
    expect read_file("lab/lab-2/stack.py") == "import scope as s\ns.move(1, 2)\n"
  })
}

test "what needs a person is listed, and the rest is still patched" with scenarios {
  with_stack(() => {
    write_file("lab/a.py", "from scope import move\nmove(*xy)\nmove(3, 4)\n")
    write_file("lab/b.py", "x = (\n")
    write_file("lab/c.ipynb", "")
    stdout = """
      a.py:2: scope.move: the call unpacks an unknown list or dict
      b.py: not migrated: it can't be parsed on line 1: '(' was never closed
      c.ipynb: not migrated: notebooks aren't read
      Read 3 scripts. Rewrote 2 calls in 2 patches. Listed 3 for a person.

      """

    expect_run(command, 1, stdout)
    expect read_file("out/lab-2/stack.py.patch") == stack_patch
  })
}

test "a function that other scripts hand on under new names is listed" with scenarios {
  with_stack(() => {
    write_file("lab/a.py", "import b\nb.step(1, 2)\n")
    write_file("lab/b.py", "from c import go as step\n")
    write_file("lab/c.py", "from scope import move as go\n")
    expect run_command(command).stdout.starts_with("a.py:2: scope.move: this may be the library's")
  })
}

test "what another script hands on is listed, however it's used" with scenarios {
  use = each(
    "import b; getattr(b.lib, name)(1, 2)",
    "import b; b.Rig().step(1, 2)",
    "def f(module): module.go(1, 2)",
  )

  with_stack(() => {
    write_file("lab/a.py", use)
    write_file("lab/b.py", "import scope as lib\nclass Rig: from scope import move as step\n")
    write_file("lab/c.py", "from scope import move as go\n")
    expect run_command(command).stdout.starts_with("a.py:1: scope")
  })
}

const escapes = "it has changed functions, and is used as a value, so their calls can't be followed"

test "the library is listed where it's fetched by name" with scenarios {
  script = """
    import importlib
    from functools import partial
    lib = importlib.import_module("scope")
    go = partial(lib.move, 1)
    np = importlib.import_module("numpy")
    """

  report = """
    dyn.py:3: scope: {escapes}
    Read 1 script. Rewrote 0 calls in 0 patches. Listed 1 for a person.

    """

  expect_report(functions, [("dyn.py", script)], 1, report)
}

test "each fetch by a literal name is listed, and so are later calls" with scenarios {
  script = """
    import sys
    from importlib import import_module as load
    a = load("scope")
    b = __import__("scope")
    c = sys.modules["scope"]
    d = load(sys.argv[1])
    a.move(1, 2)
    """

  report = """
    dyn.py:3: scope: {escapes}
    dyn.py:4: scope: {escapes}
    dyn.py:5: scope: {escapes}
    dyn.py:7: scope.move: this may be the library's, but the script doesn't show that for sure
    Read 1 script. Rewrote 0 calls in 0 patches. Listed 4 for a person.

    """

  expect_report(functions, [("dyn.py", script)], 1, report)
}

test "a string that may call a changed function is listed, and other calls are patched"
    with scenarios {
  script = """
    import scope
    eval("scope.move(1, 2)")
    from scope import acquire as grab
    def tile(x):
        \"""Takes one tile.

        >>> grab("DAPI")
        >>> scope.move(1, 2)
        >>> scope.move(3, 4)
        \"""
        exec(f"scope.move(\{x}, 0)")
    scope.move(5, 6)
    """

  report = """
    run.py:2: scope.move: it may be called from a string
    run.py:5: scope.acquire: it may be called from a string
    run.py:5: scope.move: it may be called from a string
    run.py:11: scope.move: it may be called from a string
    Read 1 script. Rewrote 1 call in 1 patch. Listed 4 for a person.

    """

  expect_report(functions, [("run.py", script)], 1, report)
}

test "comments, namesakes and unchanged functions in strings aren't listed" with scenarios {
  script = """
    import scope
    # scope.move(1, 2)
    print("telescope.move(1, 2), shutil.move(a, b), move(3, 4)")
    print("scope.move failed")
    eval("scope.home()")
    scope.move(5, 6)
    """

  report = "Read 1 script. Rewrote 1 call in 1 patch. Listed 0 for a person.\n"
  expect_report(functions, [("quiet.py", script)], 0, report)
}

test "a replaced function and a list in a variable are listed, and the rest is patched"
    with scenarios {
  sample = Sample { ..functions, after: "scope.move(y, x)\nscope.acquire(channel)\nscope.home()\n" }
  wrapper = "import scope\ndef safe(x, y):\n    print(x, y)\nscope.move = safe\n"
  script = """
    import scope, wrap
    scope.move(1, 2)
    scope.acquire("DAPI")
    home = [0, 0]
    scope.move(*home)
    """

  report = """
    user.py:5: scope.move: the call unpacks an unknown list or dict
    wrap.py:4: scope.move: the script replaces it
    Read 2 scripts. Rewrote 1 call in 1 patch. Listed 2 for a person.

    """

  expect_report(sample, [("wrap.py", wrapper), ("user.py", script)], 1, report)
}

test "a class with a changed method is listed as a value" with scenarios {
  sample = Sample { before: "m.C()\nm.C.f(self, a, b)", after: "m.C()\nm.C.f(self, b, a)" }
  report = "a.py:2: m.C: {escapes}\n" + summary(1, 0, 0, 1)
  expect_report(sample, [("a.py", "import m\ngetattr(m.C, name)(c, 1, 2)")], 1, report)
}

test "a researcher's own module isn't taken for the library" with scenarios {
  with_stack(() => {
    own = each("lab-2/scope.py", "lab-2/scope/__init__.py", "scope.py")
    write_file("lab/{own}", "def move(a, b): pass\n")
    stdout = run_command(command).stdout
    expect stdout.contains("lab-2/stack.py:2: scope.move: this may be the library's")
    expect stdout.contains("{own}: it has the library's name")
    expect read_file("out/lab-2/stack.py.patch") is none
  })
}

test "a module in another researcher's folder casts no doubt" with scenarios {
  with_stack(() => {
    write_file(each("lab/lab/scope.py", "lab/lab-2/old/scope.py"), "")
    _ = run_command(command)
    expect read_file("out/lab-2/stack.py.patch") == stack_patch
  })
}

test "a researcher's own module isn't taken for one of Python's" with scenarios {
  with_stack(() => {
    write_file("lab/profile.py", "from scope import move\n")
    write_file("lab/a.py", "from profile import move\nmove(1, 2)\n")
    expect run_command(command).stdout.starts_with("a.py:2: scope.move: this may be the library's")
  })
}

test ".pyw files are read, and installed packages aren't" with scenarios {
  with_stack(() => {
    for name in ["panel.pyw", "site-packages/tool.py"] {
      write_file("lab/{name}", "import scope\nscope.move(1, 2)\n")
    }

    expect run_command(command).exit_code == 0
    expect read_file("out/panel.pyw.patch") is not none
    expect read_file("out/site-packages/tool.py.patch") is none
  })
}

const one_move = "import scope\nscope.move(1, 2)\n"

test "a hidden folder that has scripts is listed once" with scenarios {
  scripts: List<(Str, Str)> = [
    (".old/tiles.py", one_move),
    (".old/.older/tiles.py", one_move),
    ("ann/.backup/2025/z.pyw", one_move),
    ("ann/.ipynb_checkpoints/z-checkpoint.py", one_move),
    ("ann/.venv/pyvenv.cfg", "version = 3.11.7\n"),
    ("ann/.venv/bin/activate_this.py", "x = 1\n"),
    ("ann/.vscode/settings.json", "\{}\n"),
    ("ann/z.py", one_move),
  ]

  report = """
    .old: not migrated: hidden folders aren't read
    ann/.backup: not migrated: hidden folders aren't read
    Read 1 script. Rewrote 1 call in 1 patch. Listed 2 for a person.

    """

  expect_report(functions, scripts, 1, report)
}

test "a hidden folder that can't be searched is listed" with scenarios {
  with_stack(() => {
    write_file("lab/.old/locked/notes.txt", "")

    // On the fake disk, a denied path fails the listing of the folder that it's in.
    denied = each("lab/.old/locked", "lab/.old/locked/notes.txt")
    scenarios.main_host().edit_disk(disk => disk.denied.push(denied))
    result = run_command(command)
    expect result.exit_code == 1
    expect result.stdout.starts_with(".old: not migrated: hidden folders aren't read\nRead 2 ")
  })
}

table Subfolder | spelling: Str        | is_hidden: Bool | is_quiet: Bool {
  plain         | "ann"                | false           | false
  hidden        | ".old"               | true            | false
  git           | ".git"               | true            | true
  checkpoints   | ".ipynb_checkpoints" | true            | true
  environment   | ".env"               | true            | true
  packages      | "site-packages"      | false           | true
}

table Leaf | spelling: Str | is_script: Bool {
  script   | "a.py"        | true
  windowed | "A.PYW"       | true
  compiled | "a.pyc"       | false
  in_py    | "b.py/a.txt"  | false
}

type Nesting = List<Subfolder> where it.size <= 4

test "each script is patched or its hidden folder is listed, unless it's no researcher's" (
  files: [(Nesting, Leaf); 4],
) with scenarios {
  var tree = Map<Text, Str>(), patched = Set<Text>(), listed = Set<Text>()
  for (folders, leaf) in files {
    names = folders.map(folder => folder.spelling)
    path = (names + [leaf.spelling]).join("/")
    tree[path] = one_move
    for at, folder in folders {
      if folder == :environment { tree[names[..at + 1].join("/") + "/pyvenv.cfg"] = "" }
    }

    if not leaf.is_script { continue }
    match folders.find_where(folder => folder.is_hidden or folder.is_quiet) {
      none => patched.add(path)
      some(at) => if not folders[at].is_quiet { listed.add(names[..at + 1].join("/")) }
    }
  }

  count = patched.size
  lines = listed.keys().sorted().map(name => "{name}: not migrated: hidden folders aren't read\n")
  report = lines.join("") + summary(count, count, count, listed.size)
  expect_report(functions, tree.map((path, text) => (path[..], text)), min(listed.size, 1), report)
}

test "a script with no extension is known by its first line" with scenarios {
  with_stack(() => {
    write_file("lab/timelapse", "#!/usr/bin/env python3\nimport scope\nscope.move(1, 2)\n")
    expect run_command(command).exit_code == 0
    expect read_file("out/timelapse.patch") is not none
  })
}

test "a file is read if its name or its first line says that it's Python" with scenarios {
  name = each("run", "v1.2/run", "run.py", "run.txt")
  (first_line, is_python) = each(
    ("#!/opt/conda/bin/python3.11 -u\r", true),
    ("#! /usr/bin/env -S ipython --", true),
    ("#!/bin/sh", false),
    ("# about python", false),
    ("", false),
  )

  with_stack(() => {
    write_file("lab/{name}", "{first_line}\nimport scope  # python\nscope.move(1, 2)\n")
    is_script = name.ends_with(".py") or (is_python and not name.ends_with(".txt"))
    expect run_command(command).exit_code == 0
    expect (read_file("out/{name}.patch") is not none) == is_script
  })
}

test "an exception in Python costs only the script that caused it" with scenarios {
  with_stack(() => {
    write_file("lab/a.py", "# coding: idna\nfrom scope import move\nmove(1, 2)\n")
    result = run_command(command)
    expect result.exit_code == 1 and result.stdout.starts_with("a.py: not migrated")
    expect read_file("out/lab-2/stack.py.patch") == stack_patch
  })
}

const unsaved = "not migrated: its patch can't be saved under that name"

test "a folder with the report's name costs only the patches in it" with scenarios {
  scripts: List<(Str, Str)> = [
    ("report.txt/a.py", one_move),
    ("report.txt/b.py", "import scope\nscope.home()\n"),
    ("z.py", one_move),
  ]

  report = """
    report.txt/a.py: {unsaved}
    Read 3 scripts. Rewrote 1 call in 1 patch. Listed 1 for a person.

    """

  expect_report(functions, scripts, 1, report)
}

test "a name of 250 bytes costs only its own patch" with scenarios {
  too_long = "a".repeat(247) + ".py"
  longest = "b".repeat(246) + ".py"
  report = """
    {too_long}: {unsaved}
    Read 2 scripts. Rewrote 1 call in 1 patch. Listed 1 for a person.

    """

  expect_report(functions, [(too_long, one_move), (longest, one_move)], 1, report)
}

table Parent     | prefix: Str {
  top            | ""
  report         | "report.txt/"
  below_report   | "report.txt/ann/"
  nested_report  | "ann/report.txt/"
  capital_report | "Report.txt/"
  patch          | "a.py.patch/"
  below_patch    | "a.py.patch/ann/"
}

table Stem | letter: Str | count: Size {
  short    | "a"         | 1
  longest  | "b"         | 246
  too_long | "c"         | 247
  accented | "é"         | 126
}

type Calls = Int where 0 <= it <= 2

test "whatever scripts are called, each patch is saved and counted, or else listed" (
  files: [(Parent, Stem, Calls); 5],
) with scenarios {
  var tree = Map<Text, Int>()
  for (parent, stem, calls) in files {
    tree["{parent.prefix}{stem.letter.repeat(stem.count)}.py"] = calls
  }

  with_lab(renamed_move, [], () => {
    for path, calls in tree {
      write_file("lab/{path}", "import scope\n" + "scope.move(1, 2)\n".repeat(calls))
    }

    result = run_command(command)
    var lines = List<Text>(), patches = 0, rewritten = 0
    for path in tree.keys().sorted() {
      clashes = path.starts_with("report.txt/")
        or (path.starts_with("a.py.patch/") and (tree.get("a.py") else 0) > 0)
      if tree[path] == 0 { continue }

      if clashes or path.split('/').any(name => name.size >= 250) {
        lines.push("{path}: {unsaved}\n")
      } else {
        saved = read_file("out/{path}.patch") else ""
        expect saved.count("+scope.move(x_um=1, y=2, speed=5)") == tree[path]
        patches += 1
        rewritten += tree[path]
      }
    }

    stdout = lines.join("") + summary(tree.size, rewritten, patches, lines.size)
    expect result == CommandResult { exit_code: min(lines.size, 1), stdout }
    expect read_file("out/report.txt") == stdout
  })
}

test "on a disk that ignores case, the second of two like names is listed" with scenarios {
  executable = "#!/usr/bin/python\n{one_move}"
  with_lab(renamed_move, [("A", executable), ("a.PATCH/b.py", one_move)], () => {
    scenarios.main_host().edit_disk(disk => { disk.ignores_case = true })
    expect_run(command, 1, "a.PATCH/b.py: {unsaved}\n" + summary(2, 1, 1, 1))
  })
}

test "a full disk isn't blamed on a patch's name" with scenarios {
  with_stack(() => {
    // There's room for a report, but not for this patch.
    write_file("lab/a.py", "import scope\n" + "scope.move(1, 2)\n".repeat(2000))
    scenarios.main_host().edit_disk(disk => { disk.free_bytes = 50_000 })
    expect run_command(command).exit_code == 3
    expect read_file("out/report.txt") is none
  })
}

test "forgetting the renames draws a warning" with scenarios {
  with_stack(() => {
    expect run_command(without_renames).stderr
      == "migrate: warning: scope.move: x is assumed to be removed, and not renamed to x_um\n"
  })
}

test "bad input stops the run before anything is written" with scenarios {
  sample = Sample { ..renamed_move, renames: "scope.move: z -> y\n" }
  with_lab(sample, [("a.py", one_move)], () => {
    expect run_command("--old old --new new --out out nowhere").exit_code == 2
    stderr = "migrate: line 1 of the renames: the old scope.move has no parameter z\n"
    expect run_command(command) == CommandResult { exit_code: 2, stderr }
    expect read_file("out/a.py.patch") is none
    expect read_file("out/report.txt") is none
  })
}

test "an output folder that has files in it is refused" with scenarios {
  with_stack(() => {
    write_file("out/stale.py.patch", "")
    result = run_command(command)
    expect result.exit_code == 3 and result.stdout == ""
    expect result.stderr.starts_with("migrate: can't write the output")
    expect read_file("out/report.txt") is none
    expect read_file("out/lab-2/stack.py.patch") is none
  })
}

test "the scripts' own folder can't be the output" with scenarios {
  with_stack(() => {
    expect run_command("--old old --new new --renames renames --out lab lab").exit_code == 3
    expect read_file("lab/lab-2/stack.py") == "import scope as s\ns.move(1, 2)\n"
    expect read_file("lab/lab-2/stack.py.patch") is none
  })
}

test "whatever fails, a saved report lists each script that lacks its patch" with scenarios {
  with_stack(() => {
    simulate(() => {
      if run_command(command).exit_code == 0 {
        expect read_file("out/lab-2/stack.py.patch") == stack_patch
      }
    })

    patch = read_file("out/lab-2/stack.py.patch")
    expect patch is none or patch == stack_patch
    expect read_file("lab/lab-2/stack.py") == "import scope as s\ns.move(1, 2)\n"
    if read_file("out/report.txt") is some(report) {
      is_listed =
        report.lines().any(line => line.cut_text(": not migrated").0 is "lab-2" | "lab-2/stack.py")
      expect is_listed == (patch is none)
    }
  })
}

test "two runs at once don't mix their patches" (is_same: Bool) with scenarios {
  other = if is_same { command } else { "--old old --new old --out out lab" }
  with_stack(() => check_concurrent(command, other))
}

const in_doubt = "this may be the library's, but the script doesn't show that for sure"

test "method calls on a constructor's result are rewritten" with scenarios {
  tiles_script = """
    import scope
    cam = scope.Camera("COM3")
    stage = scope.Stage("COM4")
    for i in range(4):
        stage.move(i * 200, 0)
        cam.snap(50)
    with scope.Cam("COM5", 3) as c:
        c.snap(ms=5)
    scope.Camera("COM6").snap(3)
    stage.move(x=0, y=0)
    """

  report = """
    Read 1 script. Rewrote 6 calls in 1 patch. Listed 0 for a person.

    """

  expect_report(devices, [("tiles.py", tiles_script)], 0, report)
}

test "a result is followed if both files declare it by its full name" with scenarios {
  rig_script = """
    import scope
    cam: scope.Camera = scope.open_camera()
    cam.snap(1)
    rig = scope.connect()
    rig.stage().move(1, 2)
    scope.find("left").snap(1)
    scope.spare().snap(1)
    """

  report = """
    rig.py:6: scope.Camera.snap: {in_doubt}
    rig.py:7: scope.Camera.snap: {in_doubt}
    Read 1 script. Rewrote 2 calls in 1 patch. Listed 2 for a person.

    """

  expect_report(devices, [("rig.py", rig_script)], 1, report)
}

test "a variable is followed if all its bindings are sure, and a parameter isn't" with scenarios {
  run_script = """
    from scope import Camera, Stage
    cam = None
    def start():
        global cam
        cam = Camera("COM3", 1)
    def shoot():
        same = cam
        return same.snap(5)
    def preview(cam: Camera):
        return cam.snap(5)
    def dry_run(fake):
        stage = Stage("COM4")
        if fake:
            stage = fake
        stage.move(1, 2)
    start()
    preview(cam)
    """

  report = """
    run.py:10: scope.Camera.snap: {in_doubt}
    run.py:15: scope.Stage.move: {in_doubt}
    Read 1 script. Rewrote 1 call in 1 patch. Listed 2 for a person.

    """

  expect_report(devices, [("run.py", run_script)], 1, report)
}

test "an object's own class decides which method is called" with scenarios {
  z_script = """
    import scope
    focus = scope.Focus("COM5")
    focus.move(0.5, True)
    focus.snap(5)
    class Mine(scope.Stage):
        pass
    Mine("COM4").move(1, 2)
    axis = scope.Stage("COM4")
    axis = scope.Focus("COM5")
    axis.move(1, 2)
    """

  report = """
    z.py:4: scope.Camera.snap: {in_doubt}
    z.py:5: scope.Stage: {escapes}
    z.py:7: scope.Stage.move: {in_doubt}
    z.py:10: scope.Stage.move: {in_doubt}
    Read 1 script. Rewrote 0 calls in 0 patches. Listed 4 for a person.

    """

  expect_report(devices, [("z.py", z_script)], 1, report)
}

test "a sure method call is listed for its real reason" with scenarios {
  odd_script = """
    import scope
    def run(settings, times, timer):
        cam = scope.Camera(*settings)
        cam.snap(50)
        cam.snap(*times)
        cam.snap()
        cam.cool(-20)
        print(f"\{cam.snap(1)}")
        timer(cam.snap)
    """

  report = """
    odd.py:3: scope.Camera: the call unpacks an unknown list or dict
    odd.py:5: scope.Camera.snap: the call unpacks an unknown list or dict
    odd.py:6: scope.Camera.snap: the call doesn't fit the old signature: ms is missing
    odd.py:7: scope.Camera.cool: it isn't in the new signatures
    odd.py:8: scope.Camera.snap: the call needs a change, but it's inside an f-string
    odd.py:9: scope.Camera.snap: it's used as a value, so its calls can't be followed
    Read 1 script. Rewrote 1 call in 1 patch. Listed 6 for a person.

    """

  expect_report(devices, [("odd.py", odd_script)], 1, report)
}

test "assigning to a method's name puts its calls in doubt" with scenarios {
  mute_script = """
    import scope
    cam = scope.open_camera()
    def mute(device):
        device.snap = print
    mute(cam)
    cam.snap(6)
    """

  wrap_script = """
    import scope
    cam = scope.open_camera()
    stage = scope.Stage("COM4")
    cam.snap = print
    cam.snap(5)
    stage.move(1, 2)
    """

  report = """
    mute.py:6: scope.Camera.snap: {in_doubt}
    wrap.py:4: scope.Camera.snap: the script replaces it
    wrap.py:5: scope.Camera.snap: {in_doubt}
    Read 2 scripts. Rewrote 1 call in 1 patch. Listed 3 for a person.

    """

  expect_report(devices, [("mute.py", mute_script), ("wrap.py", wrap_script)], 1, report)
}

test "an object from a doubtful import or another script isn't followed" with scenarios {
  bench_script = """
    import scope
    stage = scope.Stage("COM4")
    stage.move(0, 10)
    """

  maybe_script = """
    try:
        import scope
    except ImportError:
        import simulator as scope
    stage = scope.Stage("COM4")
    stage.move(1, 2)
    """

  user_script = """
    from bench import stage
    stage.move(1, 2)
    """

  report = """
    maybe.py:6: scope.Stage.move: {in_doubt}
    user.py:2: scope.Stage.move: {in_doubt}
    Read 3 scripts. Rewrote 1 call in 1 patch. Listed 2 for a person.

    """

  expect_report(
    devices,
    [("bench.py", bench_script), ("maybe.py", maybe_script), ("user.py", user_script)],
    1,
    report,
  )
}

test "an attribute is followed if all that the script assigns to it is sure" with scenarios {
  lapse_script = """
    import scope
    class Timelapse:
        def __init__(self, stage):
            self.cam = scope.open_camera()
            self.stage = stage
        def step(self):
            self.stage.move(1, 2)
            return self.cam.snap(100, 2)
        def close(self):
            self.cam = None
    """

  swap_script = """
    import scope
    class Preview:
        def __init__(self):
            self.cam = scope.open_camera()
        def show(self):
            return self.cam.snap(5)
    def simulate(preview, fake):
        preview.cam = fake
    """

  report = """
    lapse.py:7: scope.Stage.move: {in_doubt}
    swap.py:6: scope.Camera.snap: {in_doubt}
    Read 2 scripts. Rewrote 1 call in 1 patch. Listed 2 for a person.

    """

  expect_report(devices, [("lapse.py", lapse_script), ("swap.py", swap_script)], 1, report)
}

test "a method's keyword that a script can't spell doesn't cost a function its patch"
    with scenarios {
  sample = Sample {
    before: "m.C(gain=1)\nm.C.move(self, x)",
    after: "m.C(gain=2)\nm.C.move(self, *, x_µm)",
    renames: "m.C.move: x -> x_µm",
  }

  with_lab(sample, [("a.py", "# coding: ascii\nimport m\nm.C().move(1)\n")], () => {
    expect_run(command, 1, "a.py:3: m.C.move: {in_doubt}\n" + summary(1, 1, 1, 1))
    expect (read_file("out/a.py.patch") else "").contains("+m.C(gain=1).move(1)")
  })
}

const before_reordering = """
  scope.move(x, y)
  scope.acquire(channel, exposure=0.1, binning=1)
  scope.log(text, level=0, **tags)
  scope.Camera(port, gain=1, cooled=False)
  scope.Camera.snap(self, ms, binning=1)
  """

const after_reordering = """
  scope.move(y, x)
  scope.acquire(channel, binning=2, *, exposure_s=0.1)
  scope.log(text, level=1, **tags)
  scope.Camera(port, gain=2, cooled=False)
  scope.Camera.snap(self, binning=2, exposure_ms=10)
  """

const reordered = Sample {
  before: before_reordering,
  after: after_reordering,
  renames: "scope.acquire: exposure -> exposure_s\nscope.Camera.snap: ms -> exposure_ms\n",
}

// The lines that a script's patch adds or keeps.
fn patched_lines(script: Str) -> Text {
  saved = read_file("out/{script}.patch") else panic("the script has a patch")
  saved.lines()[2..]
    .filter_map(line => line.strip_prefix("+") else line.strip_prefix(" "))
    .join("\n")
}

const sort_command = "--sort-keywords {command}"

const tiles_to_sort = """
  import scope
  a, b = 10, 20
  cam = scope.Camera("COM3", gain=4)
  scope.move(a, b)
  scope.acquire("DAPI", 0.5)
  cam.snap(50)
  scope.log("hi", well=3, by="JK")

  """

test "--sort-keywords puts keywords in the new signature's order" with scenarios {
  with_lab(reordered, [("tiles.py", tiles_to_sort)], () => {
    expect_run(sort_command, 0, summary(1, 4, 1, 0))
    expect patched_lines("tiles.py") == """
      import scope
      a, b = 10, 20
      cam = scope.Camera("COM3", gain=4)
      scope.move(y=b, x=a)
      scope.acquire("DAPI", binning=1, exposure_s=0.5)
      cam.snap(binning=1, exposure_ms=50)
      scope.log("hi", level=0, well=3, by="JK")
      """
  })
}

test "keywords keep their written order without --sort-keywords" with scenarios {
  with_lab(reordered, [("tiles.py", tiles_to_sort)], () => {
    expect_run(command, 0, summary(1, 4, 1, 0))
    expect patched_lines("tiles.py") == """
      import scope
      a, b = 10, 20
      cam = scope.Camera("COM3", gain=4)
      scope.move(x=a, y=b)
      scope.acquire("DAPI", exposure_s=0.5, binning=1)
      cam.snap(exposure_ms=50, binning=1)
      scope.log("hi", well=3, by="JK", level=0)
      """
  })
}

test "sorting doesn't touch or count a call that needs no change" with scenarios {
  script = "import scope\nscope.move(x=1, y=2)\nscope.acquire(binning=4, channel=\"GFP\")\n"
  with_lab(reordered, [("done.py", script)], () => {
    expect_run(sort_command, 0, summary(1, 0, 0, 0))
    expect read_file("out/done.py.patch") is none
  })
}

test "sorting keeps one argument on each line, and each comment beside its own" with scenarios {
  lines = "import scope\nscope.acquire(\n    \"DAPI\",\n    0.5,\n)\n"
  noted = "import scope\nscope.move(\n    1,  # across\n    2,  # down\n)\n"
  with_lab(reordered, [("lines.py", lines), ("noted.py", noted)], () => {
    expect_run(sort_command, 0, summary(2, 2, 2, 0))
    expect patched_lines("lines.py")
      == "import scope\nscope.acquire(\n    \"DAPI\",\n    binning=1,\n    exposure_s=0.5,\n)"
    expect patched_lines("noted.py")
      == "import scope\nscope.move(\n    x=1,  # across\n    y=2,  # down\n)"
  })
}

test "a constructor's and a method's keywords are sorted" with scenarios {
  script = """
    from scope import Camera
    with Camera("COM3", cooled=True) as cam:
        cam.snap(ms=30, binning=4)

    """

  with_lab(reordered, [("cold.py", script)], () => {
    expect_run(sort_command, 0, summary(1, 2, 1, 0))
    expect patched_lines("cold.py") == """
      from scope import Camera
      with Camera("COM3", gain=1, cooled=True) as cam:
          cam.snap(binning=4, exposure_ms=30)
      """
  })
}

test "sorting still lists a call that unpacks an unknown list" with scenarios {
  start = "import scope\nhome = [0, 0]\nscope.move(*home)\n"
  script = "{start}scope.move(1, 2)\n"
  report = "home.py:3: scope.move: the call unpacks an unknown list or dict\n" + summary(1, 1, 1, 1)
  with_lab(reordered, [("home.py", script)], () => {
    expect_run(sort_command, 1, report)
    expect patched_lines("home.py") == "{start}scope.move(y=2, x=1)"
  })
}

test "a script that only gets its function edits has those sorted" with scenarios {
  sample = Sample {
    before: "m.C(x, y)\nm.C.move(self, x)",
    after: "m.C(y, x)\nm.C.move(self, *, x_µm)",
    renames: "m.C.move: x -> x_µm",
  }

  with_lab(sample, [("a.py", "# coding: ascii\nimport m\nm.C(1, 2).move(3)\n")], () => {
    expect_run(sort_command, 1, "a.py:3: m.C.move: {in_doubt}\n" + summary(1, 1, 1, 1))
    expect patched_lines("a.py").ends_with("\nm.C(y=2, x=1).move(3)")
  })
}

test "the help shows --sort-keywords" with scenarios {
  with_stack(() => {
    expect run_command("--help").stdout.contains("--sort-keywords")
  })
}

fn swapping(before: Str) -> Sample {
  Sample { before, after: before.replace("x, y", "y, x").replace("ms, binning", "binning, ms") }
}

const one_camera = swapping("""
  scope.move(x, y)
  scope.Camera(port)
  scope.Camera.snap(self, ms, binning)
  scope.Camera.close(self)

  """)

test "neither a star import nor a bare annotation hides a macro's calls" with scenarios {
  scripts: List<(Str, Str)> = [
    ("a.py", "from numpy import *\nmove(1, 2)\ncam.snap(50, 2)\nzeros(3)\nmove(x=1, y=2)\n"),
    ("b.py", "move: object\nmove(1, 2)\n"),
    ("c.py", "from shutil import *\nmove(a, b)\n"),
    ("d.py", "from math import *\nfrom shutil import move\nmove(a, b)\n"),
  ]

  report = """
    a.py:2: scope.move: {in_doubt}
    a.py:3: scope.Camera.snap: {in_doubt}
    b.py:2: scope.move: {in_doubt}
    c.py:2: scope.move: {in_doubt}
    Read 4 scripts. Rewrote 0 calls in 0 patches. Listed 4 for a person.

    """

  expect_report(one_camera, scripts, 1, report)
}

test "a class's alias doesn't hide its changed methods" with scenarios {
  before = """
    scope.camera.Camera(port)
    scope.Camera = scope.camera.Camera
    scope.camera.Camera.snap(self, ms, binning)
    """

  first = """
    import scope
    cam = scope.Camera(1)
    class Mine(scope.Camera): pass
    getattr(scope.Camera, "snap")(cam, 50, 2)
    eval("scope.Camera.snap(cam, 50, 2)")
    scope.Camera.snap = lambda self, t, b: print(t)
    """

  second = """
    from scope import Camera
    cam: Camera = Camera(1)
    cam.snap(50, 2)
    class Mine(Camera): pass
    """

  report = """
    a.py:3: scope.camera.Camera: {escapes}
    a.py:4: scope.camera.Camera: {escapes}
    a.py:5: scope.camera.Camera.snap: it may be called from a string
    a.py:6: scope.camera.Camera.snap: the script replaces it
    b.py:4: scope.camera.Camera: {escapes}
    Read 2 scripts. Rewrote 1 call in 1 patch. Listed 5 for a person.

    """

  expect_report(swapping(before), [("a.py", first), ("b.py", second)], 1, report)
}

const two_cameras = """
  scope.Camera(port)
  scope.Camera.snap(self, ms, binning)
  scope.Camera.close(self)
  scope.FastCamera(port)
  scope.FastCamera.snap(self, binning, ms)
  scope.FastCamera.close(self)

  """

test "calls are listed if a function now gives another class" with scenarios {
  script = """
    import scope
    cam = scope.open_camera()
    cam.snap(50, 2)
    cam.snap(ms=50, binning=2)
    cam.close()
    def tile(c):
        c.snap(50, 2)
    scope.Camera(1).snap(50, 2)
    scope.FastCamera(1).snap(2, 50)
    """

  report = """
    a.py:3: scope.Camera.snap: {in_doubt}
    a.py:7: scope.Camera.snap: {in_doubt}
    Read 1 script. Rewrote 0 calls in 0 patches. Listed 2 for a person.

    """

  before = "{two_cameras}scope.open_camera() -> scope.Camera"
  after = "{two_cameras}scope.open_camera() -> scope.FastCamera"
  expect_report(Sample { before, after }, [("a.py", script)], 1, report)
}

test "calls are listed if an alias now names another class, or is one" with scenarios {
  script = """
    import scope
    cam = scope.Cam(1)
    cam.snap(50, 2)
    cam.close()
    slow = scope.Camera(2)
    slow.snap(50, 2)
    """

  report = """
    a.py:3: scope.Camera.snap: {in_doubt}
    Read 1 script. Rewrote 0 calls in 0 patches. Listed 1 for a person.

    """

  alias = each(
    "scope.Cam = scope.FastCamera",
    "scope.Cam(port)\nscope.Cam.snap(self, binning, ms)\nscope.Cam.close(self)",
    "scope.Cam(port)\nscope.Cam.close(self)",
  )

  before = "{two_cameras}scope.Cam = scope.Camera"
  expect_report(Sample { before, after: "{two_cameras}{alias}" }, [("a.py", script)], 1, report)
}

test "a repeated file option is refused, and nothing is written" with scenarios {
  (option, value) =
    each(("--old", "old"), ("--new", "new"), ("--renames", "renames"), ("--out", "more"))
  again = option + each(" ", "=") + value
  line = each("{again} {command}", "{command} {again}")
  with_stack(() => {
    result = run_command(line)
    expect result.exit_code == 2 and result.stdout == ""
    expect result.stderr.starts_with("migrate: {option} was given twice")
    expect read_file("out/report.txt") is none and read_file("more/report.txt") is none
  })
}

test "--sort-keywords may be repeated, since that drops nothing" with scenarios {
  with_stack(() => {
    expect_run("--sort-keywords {sort_command}", 0, summary(2, 1, 1, 0))
    expect patched_lines("lab-2/stack.py").ends_with("s.move(y=2, x_um=1, speed=5)")
  })
}

const path_setter = "import sys\nsys.path.insert(0, \"mine\")\nimport scope\nscope.move(1, 2)\n"
const own_move = "def move(a, b):\n    print(a, b)\n"

test "a script that uses sys.path may reach a module with the library's name" with scenarios {
  scripts: List<(Str, Str)> = [
    ("a.py", path_setter),
    ("b.py", "import sys\nimport scope\nscope.move(1, 2)\nsys.exit(0)\n"),
    (
      "c.py",
      "from sys import path as where\nwhere.insert(0, \"mine\")\nfrom scope import move\nmove(1, 2)\n",
    ),
    ("mine/scope.py", own_move),
  ]

  report = """
    a.py:4: scope.move: {in_doubt}
    c.py:4: scope.move: {in_doubt}
    mine/scope.py: it has the library's name, so calls that may reach it are only listed
    Read 4 scripts. Rewrote 1 call in 1 patch. Listed 3 for a person.

    """

  expect_report(one_camera, scripts, 1, report)
}

test "sys.path casts no doubt if no module has the library's name" with scenarios {
  scripts: List<(Str, Str)> = [("a.py", path_setter), ("mine/tools.py", own_move)]
  expect_report(one_camera, scripts, 0, summary(2, 1, 1, 0))
}

test "a changed method that getattr takes by its literal name is listed" with scenarios {
  script = """
    import scope
    cam = scope.Camera(1)
    getattr(cam, "snap")(50, 2)
    getattr(cam, "close")()
    cam.snap(50, 2)
    """

  report = """
    a.py:3: scope.Camera.snap: it's used as a value, so its calls can't be followed
    Read 1 script. Rewrote 1 call in 1 patch. Listed 1 for a person.

    """

  expect_report(one_camera, [("a.py", script)], 1, report)
}

test "the README's example gives its report and its patch" with scenarios {
  before = "scope.acquire(channel, exposure=0.1, binning=1)\nscope.stage.move(x, y)\n"
  after = "scope.acquire(channel, binning=2, *, exposure_s=0.1)\nscope.stage.move(y, x)\n"
  alias = "scope.move = scope.stage.move\n"
  renames = "scope.acquire: exposure -> exposure_s\n"
  script = """
    from scope import acquire as grab, stage
    stage.move(next_x(), next_y())
    grab("DAPI", 0.5)
    stage.move(*home)

    """

  report = """
    tiles.py:4: scope.stage.move: the call unpacks an unknown list or dict
    Read 1 script. Rewrote 2 calls in 1 patch. Listed 1 for a person.

    """

  sample = Sample { before: before + alias, after: after + alias, renames }
  with_lab(sample, [("tiles.py", script)], () => {
    expect_run(command, 1, report)
    expect patched_lines("tiles.py") == """
      from scope import acquire as grab, stage
      stage.move(x=next_x(), y=next_y())
      grab("DAPI", exposure_s=0.5, binning=1)
      stage.move(*home)
      """
  })
}

test "arguments that have to move never pass a side effect or a comment" with scenarios {
  script = """
    import scope
    scope.move(a, b)
    scope.move(next_x(), 2)
    scope.move(next_x(), next_y())
    scope.move(p.x, b)
    scope.move(1,  # across
               2)

    """

  report = """
    a.py:4: scope.move: arguments that might have side effects would change order
    a.py:5: scope.move: arguments that might have side effects would change order
    a.py:6: scope.move: the change would part a comment from its argument
    Read 1 script. Rewrote 2 calls in 1 patch. Listed 3 for a person.

    """

  before = "scope.move(x, y)\n"
  after = "scope.move(y, x, /)\n"
  expect_report(Sample { before, after }, [("a.py", script)], 1, report)
}

test "a call that can't keep its meaning is listed with the reason" with scenarios {
  before = """
    scope.acquire(channel, shutter=True)
    scope.focus(z)
    scope.scan(well, mode=Mode.FAST)
    scope.log(text, **tags)
    """

  after = """
    scope.acquire(channel)
    scope.focus(z, speed)
    scope.scan(well, mode=Mode.FINE)
    scope.log(text, level=0, **tags)
    """

  script = """
    import scope
    scope.acquire("DAPI")
    scope.acquire("DAPI", False)
    scope.focus(5)
    scope.scan("A1")
    scope.log("hi", level=3)
    scope.log("hi", well=3)

    """

  report = """
    a.py:3: scope.acquire: the parameter shutter is gone
    a.py:4: scope.focus: the new parameter speed needs a value
    a.py:5: scope.scan: mode=Mode.FAST has to be written out, but isn't a literal
    a.py:6: scope.log: level no longer goes to the same ** parameter
    Read 1 script. Rewrote 0 calls in 0 patches. Listed 4 for a person.

    """

  expect_report(Sample { before, after }, [("a.py", script)], 1, report)
}

test "each kind of file is patched, listed or passed over" with scenarios {
  timelapse = "#!/usr/bin/env python3\n{one_move}"
  scripts: List<(Str, Str)> = [
    ("broken.py", "x = (\n"),
    ("notes.txt", one_move),
    ("plate.ipynb", "\{}\n"),
    ("site-packages/tool.py", one_move),
    ("timelapse", timelapse),
    ("window.pyw", one_move),
  ]

  report = """
    broken.py: not migrated: it can't be parsed on line 1: '(' was never closed
    plate.ipynb: not migrated: notebooks aren't read
    Read 2 scripts. Rewrote 2 calls in 2 patches. Listed 2 for a person.

    """

  expect_report(functions, scripts, 1, report)
}

test "calls are listed if an alias becomes a class, even if both files list its method"
    with scenarios {
  camera = "scope.Camera(port)\nscope.Camera.snap(self, ms, binning)\n"
  before = "{camera}scope.Cam = scope.Camera\nscope.Cam.snap = scope.Camera.snap\n"
  after = "{camera}scope.Cam(port)\nscope.Cam.snap(self, binning, ms)\n"
  script = """
    import scope
    cam = scope.Cam(1)
    cam.snap(50, 2)
    cam.snap(ms=50, binning=2)
    scope.Camera(2).snap(50, 2)

    """

  report = "a.py:3: scope.Cam.snap: {in_doubt}\n" + summary(1, 0, 0, 1)
  expect_report(Sample { before, after }, [("a.py", script)], 1, report)
}

test "on an unknown object, only getattr with a literal name is listed" with scenarios {
  script = """
    def shoot(thing, name):
        if hasattr(thing, "snap"):
            getattr(thing, "snap")(50, 2)
        getattr(thing, name)(50, 2)
        print(thing, "snap")

    """

  report = "a.py:3: scope.Camera.snap: {in_doubt}\n" + summary(1, 0, 0, 1)
  expect_report(one_camera, [("a.py", script)], 1, report)
}

test "sys.path counts as used if a call is given sys and its literal name" with scenarios {
  script = path_setter.replace("sys.path", each("getattr", "tools[0].get") + "(sys, 'path')")
  report = """
    a.py:4: scope.move: {in_doubt}
    mine/scope.py: it has the library's name, so calls that may reach it are only listed
    Read 2 scripts. Rewrote 0 calls in 0 patches. Listed 2 for a person.

    """

  scripts: List<(Str, Str)> = [("a.py", script), ("mine/scope.py", own_move)]
  expect_report(one_camera, scripts, 1, report)
}
