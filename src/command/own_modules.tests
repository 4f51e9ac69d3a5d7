// The researchers' own modules, which may hand the library on or hide it.
import server/scenarios { read_file, run_command, write_file }
import ./lab { command, expect_report, in_doubt, one_camera, stack_patch, summary, with_stack }

test "a function that other scripts hand on under new names is listed" with scenarios {
  with_stack(() => {
    write_file("lab/a.py", "import b\nb.step(1, 2)\n")
    write_file("lab/b.py", "from c import go as step\n")
    write_file("lab/c.py", "from scope import move as go\n")
    expect run_command(command).stdout.starts_with("a.py:2: scope.move: this may be the library's")
  })
}

test "what another script hands on is listed, however it's used" with scenarios {
  use = each(
    "import b; getattr(b.lib, name)(1, 2)",
    "import b; b.Rig().step(1, 2)",
    "def f(module): module.go(1, 2)",
  )

  with_stack(() => {
    write_file("lab/a.py", use)
    write_file("lab/b.py", "import scope as lib\nclass Rig: from scope import move as step\n")
    write_file("lab/c.py", "from scope import move as go\n")
    expect run_command(command).stdout.starts_with("a.py:1: scope")
  })
}

test "a researcher's own module isn't taken for the library" with scenarios {
  with_stack(() => {
    own = each("lab-2/scope.py", "lab-2/scope/__init__.py", "scope.py")
    write_file("lab/{own}", "def move(a, b): pass\n")
    stdout = run_command(command).stdout
    expect stdout.contains("lab-2/stack.py:2: scope.move: this may be the library's")
    expect stdout.contains("{own}: it has the library's name")
    expect read_file("out/lab-2/stack.py.patch") is none
  })
}

test "a module in another researcher's folder casts no doubt" with scenarios {
  with_stack(() => {
    write_file(each("lab/lab/scope.py", "lab/lab-2/old/scope.py"), "")
    _ = run_command(command)
    expect read_file("out/lab-2/stack.py.patch") == stack_patch
  })
}

test "a researcher's own module isn't taken for one of Python's" with scenarios {
  with_stack(() => {
    write_file("lab/profile.py", "from scope import move\n")
    write_file("lab/a.py", "from profile import move\nmove(1, 2)\n")
    expect run_command(command).stdout.starts_with("a.py:2: scope.move: this may be the library's")
  })
}

const path_setter = "import sys\nsys.path.insert(0, \"mine\")\nimport scope\nscope.move(1, 2)\n"
const own_move = "def move(a, b):\n    print(a, b)\n"

test "a script that uses sys.path may reach a module with the library's name" with scenarios {
  scripts: List<(Str, Str)> = [
    ("a.py", path_setter),
    ("b.py", "import sys\nimport scope\nscope.move(1, 2)\nsys.exit(0)\n"),
    (
      "c.py",
      "from sys import path as where\nwhere.insert(0, \"mine\")\nfrom scope import move\nmove(1, 2)\n",
    ),
    ("mine/scope.py", own_move),
  ]

  report = """
    a.py:4: scope.move: {in_doubt}
    c.py:4: scope.move: {in_doubt}
    mine/scope.py: it has the library's name, so calls that may reach it are only listed
    Read 4 scripts. Rewrote 1 call in 1 patch. Listed 3 for a person.

    """

  expect_report(one_camera, scripts, 1, report)
}

test "sys.path counts as used if a call is given sys and its literal name" with scenarios {
  script = path_setter.replace("sys.path", each("getattr", "tools[0].get") + "(sys, 'path')")
  report = """
    a.py:4: scope.move: {in_doubt}
    mine/scope.py: it has the library's name, so calls that may reach it are only listed
    Read 2 scripts. Rewrote 0 calls in 0 patches. Listed 2 for a person.

    """

  scripts: List<(Str, Str)> = [("a.py", script), ("mine/scope.py", own_move)]
  expect_report(one_camera, scripts, 1, report)
}

test "sys.path casts no doubt if no module has the library's name" with scenarios {
  scripts: List<(Str, Str)> = [("a.py", path_setter), ("mine/tools.py", own_move)]
  expect_report(one_camera, scripts, 0, summary(2, 1, 1, 0))
}
