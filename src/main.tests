// The command's main job, its options and its input. The tests in command/ take one subject each.
import server/scenarios { CommandResult, read_file, run_command, write_file }
import ./command/lab {
  command, expect_report, expect_run, one_move, patched_lines, renamed_move, stack_patch, with_lab,
  with_stack, without_renames,
}
import ./sample_library { Sample }

test "the README's example gives its report and its patch" with scenarios {
  before = "scope.acquire(channel, exposure=0.1, binning=1)\nscope.stage.move(x, y)\n"
  after = "scope.acquire(channel, binning=2, *, exposure_s=0.1)\nscope.stage.move(y, x)\n"
  alias = "scope.move = scope.stage.move\n"
  renames = "scope.acquire: exposure -> exposure_s\n"
  script = """
    from scope import acquire as grab, stage
    stage.move(next_x(), next_y())
    grab("DAPI", 0.5)
    stage.move(*home)

    """

  report = """
    tiles.py:4: scope.stage.move: the call unpacks an unknown list or dict
    Read 1 script. Rewrote 2 calls in 1 patch. Listed 1 for a person.

    """

  sample = Sample { before: before + alias, after: after + alias, renames }
  with_lab(sample, [("tiles.py", script)], () => {
    expect_run(command, 1, report)
    expect patched_lines("tiles.py") == """
      from scope import acquire as grab, stage
      stage.move(x=next_x(), y=next_y())
      grab("DAPI", exposure_s=0.5, binning=1)
      stage.move(*home)
      """
  })
}

test "a script that needs changes gets a patch, and is left as it was" with scenarios {
  with_stack(() => {
    report = "Read 2 scripts. Rewrote 1 call in 1 patch. Listed 0 for a person.\n"
    expect run_command(command) == CommandResult { stdout: report }
    expect read_file("out/lab-2/stack.py.patch") == stack_patch
    expect read_file("out/report.txt") == report
    expect read_file("out/plot.py.patch") is none
    expect read_file("lab/lab-2/stack.py") == "import scope as s\ns.move(1, 2)\n"
  })
}

test "what needs a person is listed, and the rest is still patched" with scenarios {
  with_stack(() => {
    write_file("lab/a.py", "from scope import move\nmove(*xy)\nmove(3, 4)\n")
    write_file("lab/b.py", "x = (\n")
    write_file("lab/c.ipynb", "")
    stdout = """
      a.py:2: scope.move: the call unpacks an unknown list or dict
      b.py: not migrated: it can't be parsed on line 1: '(' was never closed
      c.ipynb: not migrated: notebooks aren't read
      Read 3 scripts. Rewrote 2 calls in 2 patches. Listed 3 for a person.

      """

    expect_run(command, 1, stdout)
    expect read_file("out/lab-2/stack.py.patch") == stack_patch
  })
}

test "arguments that have to move never pass a side effect or a comment" with scenarios {
  script = """
    import scope
    scope.move(a, b)
    scope.move(next_x(), 2)
    scope.move(next_x(), next_y())
    scope.move(p.x, b)
    scope.move(1,  # across
               2)

    """

  report = """
    a.py:4: scope.move: arguments that might have side effects would change order
    a.py:5: scope.move: arguments that might have side effects would change order
    a.py:6: scope.move: the change would part a comment from its argument
    Read 1 script. Rewrote 2 calls in 1 patch. Listed 3 for a person.

    """

  before = "scope.move(x, y)\n"
  after = "scope.move(y, x, /)\n"
  expect_report(Sample { before, after }, [("a.py", script)], 1, report)
}

test "a call that can't keep its meaning is listed with the reason" with scenarios {
  before = """
    scope.acquire(channel, shutter=True)
    scope.focus(z)
    scope.scan(well, mode=Mode.FAST)
    scope.log(text, **tags)
    """

  after = """
    scope.acquire(channel)
    scope.focus(z, speed)
    scope.scan(well, mode=Mode.FINE)
    scope.log(text, level=0, **tags)
    """

  script = """
    import scope
    scope.acquire("DAPI")
    scope.acquire("DAPI", False)
    scope.focus(5)
    scope.scan("A1")
    scope.log("hi", level=3)
    scope.log("hi", well=3)

    """

  report = """
    a.py:3: scope.acquire: the parameter shutter is gone
    a.py:4: scope.focus: the new parameter speed needs a value
    a.py:5: scope.scan: mode=Mode.FAST has to be written out, but isn't a literal
    a.py:6: scope.log: level no longer goes to the same ** parameter
    Read 1 script. Rewrote 0 calls in 0 patches. Listed 4 for a person.

    """

  expect_report(Sample { before, after }, [("a.py", script)], 1, report)
}

test "an exception in Python costs only the script that caused it" with scenarios {
  with_stack(() => {
    write_file("lab/a.py", "# coding: idna\nfrom scope import move\nmove(1, 2)\n")
    result = run_command(command)
    expect result.exit_code == 1 and result.stdout.starts_with("a.py: not migrated")
    expect read_file("out/lab-2/stack.py.patch") == stack_patch
  })
}

test "forgetting the renames draws a warning" with scenarios {
  with_stack(() => {
    expect run_command(without_renames).stderr
      == "migrate: warning: scope.move: x is assumed to be removed, and not renamed to x_um\n"
  })
}

test "bad input stops the run before anything is written" with scenarios {
  sample = Sample { ..renamed_move, renames: "scope.move: z -> y\n" }
  with_lab(sample, [("a.py", one_move)], () => {
    expect run_command("--old old --new new --out out nowhere").exit_code == 2
    stderr = "migrate: line 1 of the renames: the old scope.move has no parameter z\n"
    expect run_command(command) == CommandResult { exit_code: 2, stderr }
    expect read_file("out/a.py.patch") is none
    expect read_file("out/report.txt") is none
  })
}

test "a repeated file option is refused, and nothing is written" with scenarios {
  (option, value) =
    each(("--old", "old"), ("--new", "new"), ("--renames", "renames"), ("--out", "more"))
  again = option + each(" ", "=") + value
  line = each("{again} {command}", "{command} {again}")
  with_stack(() => {
    result = run_command(line)
    expect result.exit_code == 2 and result.stdout == ""
    expect result.stderr.starts_with("migrate: {option} was given twice")
    expect read_file("out/report.txt") is none and read_file("more/report.txt") is none
  })
}
