// What main.tests and the tests in this folder share. They run the real main on a simulated
// machine.
import server/scenarios { CommandResult, read_file, run_command, write_file }
import ../main
import ../sample_library { Sample }

pub const command = "--old old --new new --renames renames --out out lab"
pub const without_renames = "--old old --new new --out out lab"

// Starts a machine that has a library's three files, and these scripts in lab/.
pub fn with_lab(sample: Sample, scripts: [(Str, Str)], scene: fn()) {
  scenarios.run(main.main, autostart: false, () => {
    write_file("old", sample.before)
    write_file("new", sample.after)
    write_file("renames", sample.renames)
    for (name, text) in scripts { write_file("lab/{name}", text) }
    scene()
  })
}

// Compares the whole report, as it's printed and as it's saved.
pub fn expect_run(line: Str, exit_code: Int, stdout: Text) {
  expect run_command(line) == CommandResult { exit_code, stdout }
  expect read_file("out/report.txt") == stdout
}

pub fn expect_report(sample: Sample, scripts: [(Str, Str)], exit_code: Int, stdout: Text) {
  line = if sample.renames.is_empty() { without_renames } else { command }
  with_lab(sample, scripts, () => expect_run(line, exit_code, stdout))
}

// The lines that a script's patch adds or keeps.
pub fn patched_lines(script: Str) -> Text {
  saved = read_file("out/{script}.patch") else panic("the script has a patch")
  saved.lines()[2..]
    .filter_map(line => line.strip_prefix("+") else line.strip_prefix(" "))
    .join("\n")
}

pub fn summary(scripts: Int, calls: Int, patches: Int, listed: Int) -> Text {
  "Read {scripts.with_noun("script", "scripts")}. Rewrote {calls.with_noun("call", "calls")} "
    + "in {patches.with_noun("patch", "patches")}. Listed {listed.with_commas()} for a person.\n"
}

pub const in_doubt = "this may be the library's, but the script doesn't show that for sure"

pub const escapes =
  "it has changed functions, and is used as a value, so their calls can't be followed"

pub const functions = Sample {
  before: "scope.move(x, y)\nscope.acquire(channel, exposure=0.1)\nscope.home()\n",
  after: "scope.move(y, x)\nscope.acquire(channel, exposure=0.2)\nscope.home()\n",
}

pub const renamed_move = Sample {
  before: "scope.move(x, y, speed=5)\n",
  after: "scope.move(y, x_um, speed=9)\n",
  renames: "scope.move: x -> x_um\n",
}

pub fn swapping(before: Str) -> Sample {
  Sample { before, after: before.replace("x, y", "y, x").replace("ms, binning", "binning, ms") }
}

pub const one_camera = swapping("""
  scope.move(x, y)
  scope.Camera(port)
  scope.Camera.snap(self, ms, binning)
  scope.Camera.close(self)

  """)

pub const one_move = "import scope\nscope.move(1, 2)\n"

// Starts with a small lab, in which only lab-2/stack.py needs a patch.
pub fn with_stack(scene: fn()) {
  scripts: List<(Str, Str)> = [
    ("lab-2/stack.py", "import scope as s\ns.move(1, 2)\n"),
    ("plot.py", "print(1)\n"),
    (".venv/pyvenv.cfg", ""),
    (".venv/hidden.py", one_move),
  ]

  with_lab(renamed_move, scripts, scene)
}

pub const stack_patch = """
  --- a/lab-2/stack.py
  +++ b/lab-2/stack.py
  @@ -1,2 +1,2 @@
   import scope as s
  -s.move(1, 2)
  +s.move(x_um=1, y=2, speed=5)

  """
