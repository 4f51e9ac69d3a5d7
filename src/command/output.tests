// Saving the patches and the report, whatever the names and the disk do.
import server/scenarios { CommandResult, check_concurrent, read_file, run_command, write_file }
import ./lab {
  command, expect_report, expect_run, functions, one_move, renamed_move, stack_patch, summary,
  with_lab, with_stack,
}

test "an output folder that has files in it is refused" with scenarios {
  with_stack(() => {
    write_file("out/stale.py.patch", "")
    result = run_command(command)
    expect result.exit_code == 3 and result.stdout == ""
    expect result.stderr.starts_with("migrate: can't write the output")
    expect read_file("out/report.txt") is none
    expect read_file("out/lab-2/stack.py.patch") is none
  })
}

test "the scripts' own folder can't be the output" with scenarios {
  with_stack(() => {
    expect run_command("--old old --new new --renames renames --out lab lab").exit_code == 3
    expect read_file("lab/lab-2/stack.py") == "import scope as s\ns.move(1, 2)\n"
    expect read_file("lab/lab-2/stack.py.patch") is none
  })
}

const unsaved = "not migrated: its patch can't be saved under that name"

test "a folder with the report's name costs only the patches in it" with scenarios {
  scripts: List<(Str, Str)> = [
    ("report.txt/a.py", one_move),
    ("report.txt/b.py", "import scope\nscope.home()\n"),
    ("z.py", one_move),
  ]

  report = """
    report.txt/a.py: {unsaved}
    Read 3 scripts. Rewrote 1 call in 1 patch. Listed 1 for a person.

    """

  expect_report(functions, scripts, 1, report)
}

test "a name of 250 bytes costs only its own patch" with scenarios {
  too_long = "a".repeat(247) + ".py"
  longest = "b".repeat(246) + ".py"
  report = """
    {too_long}: {unsaved}
    Read 2 scripts. Rewrote 1 call in 1 patch. Listed 1 for a person.

    """

  expect_report(functions, [(too_long, one_move), (longest, one_move)], 1, report)
}

table Parent     | prefix: Str {
  top            | ""
  report         | "report.txt/"
  below_report   | "report.txt/ann/"
  nested_report  | "ann/report.txt/"
  capital_report | "Report.txt/"
  patch          | "a.py.patch/"
  below_patch    | "a.py.patch/ann/"
}

table Stem | letter: Str | count: Size {
  short    | "a"         | 1
  longest  | "b"         | 246
  too_long | "c"         | 247
  accented | "é"         | 126
}

type Calls = Int where 0 <= it <= 2

test "whatever scripts are called, each patch is saved and counted, or else listed" (
  files: [(Parent, Stem, Calls); 5],
) with scenarios {
  var tree = Map<Text, Int>()
  for (parent, stem, calls) in files {
    tree["{parent.prefix}{stem.letter.repeat(stem.count)}.py"] = calls
  }

  with_lab(renamed_move, [], () => {
    for path, calls in tree {
      write_file("lab/{path}", "import scope\n" + "scope.move(1, 2)\n".repeat(calls))
    }

    result = run_command(command)
    var lines = List<Text>(), patches = 0, rewritten = 0
    for path in tree.keys().sorted() {
      clashes = path.starts_with("report.txt/")
        or (path.starts_with("a.py.patch/") and (tree.get("a.py") else 0) > 0)
      if tree[path] == 0 { continue }

      if clashes or path.split('/').any(name => name.size >= 250) {
        lines.push("{path}: {unsaved}\n")
      } else {
        saved = read_file("out/{path}.patch") else ""
        expect saved.count("+scope.move(x_um=1, y=2, speed=5)") == tree[path]
        patches += 1
        rewritten += tree[path]
      }
    }

    stdout = lines.join("") + summary(tree.size, rewritten, patches, lines.size)
    expect result == CommandResult { exit_code: min(lines.size, 1), stdout }
    expect read_file("out/report.txt") == stdout
  })
}

test "on a disk that ignores case, the second of two like names is listed" with scenarios {
  executable = "#!/usr/bin/python\n{one_move}"
  with_lab(renamed_move, [("A", executable), ("a.PATCH/b.py", one_move)], () => {
    scenarios.main_host().edit_disk(disk => { disk.ignores_case = true })
    expect_run(command, 1, "a.PATCH/b.py: {unsaved}\n" + summary(2, 1, 1, 1))
  })
}

test "a full disk isn't blamed on a patch's name" with scenarios {
  with_stack(() => {
    // There's room for a report, but not for this patch.
    write_file("lab/a.py", "import scope\n" + "scope.move(1, 2)\n".repeat(2000))
    scenarios.main_host().edit_disk(disk => { disk.free_bytes = 50_000 })
    expect run_command(command).exit_code == 3
    expect read_file("out/report.txt") is none
  })
}

test "whatever fails, a saved report lists each script that lacks its patch" with scenarios {
  with_stack(() => {
    simulate(() => {
      if run_command(command).exit_code == 0 {
        expect read_file("out/lab-2/stack.py.patch") == stack_patch
      }
    })

    patch = read_file("out/lab-2/stack.py.patch")
    expect patch is none or patch == stack_patch
    expect read_file("lab/lab-2/stack.py") == "import scope as s\ns.move(1, 2)\n"
    if read_file("out/report.txt") is some(report) {
      is_listed =
        report.lines().any(line => line.cut_text(": not migrated").0 is "lab-2" | "lab-2/stack.py")
      expect is_listed == (patch is none)
    }
  })
}

test "two runs at once don't mix their patches" (is_same: Bool) with scenarios {
  other = if is_same { command } else { "--old old --new old --out out lab" }
  with_stack(() => check_concurrent(command, other))
}
