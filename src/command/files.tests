// Which files and folders are read, listed or passed over.
import server/scenarios { read_file, run_command, write_file }
import ./lab { command, expect_report, functions, one_move, summary, with_stack }

test "each kind of file is patched, listed or passed over" with scenarios {
  timelapse = "#!/usr/bin/env python3\n{one_move}"
  scripts: List<(Str, Str)> = [
    ("broken.py", "x = (\n"),
    ("notes.txt", one_move),
    ("plate.ipynb", "\{}\n"),
    ("site-packages/tool.py", one_move),
    ("timelapse", timelapse),
    ("window.pyw", one_move),
  ]

  report = """
    broken.py: not migrated: it can't be parsed on line 1: '(' was never closed
    plate.ipynb: not migrated: notebooks aren't read
    Read 2 scripts. Rewrote 2 calls in 2 patches. Listed 2 for a person.

    """

  expect_report(functions, scripts, 1, report)
}

test ".pyw files are read, and installed packages aren't" with scenarios {
  with_stack(() => {
    for name in ["panel.pyw", "site-packages/tool.py"] {
      write_file("lab/{name}", "import scope\nscope.move(1, 2)\n")
    }

    expect run_command(command).exit_code == 0
    expect read_file("out/panel.pyw.patch") is not none
    expect read_file("out/site-packages/tool.py.patch") is none
  })
}

test "a script with no extension is known by its first line" with scenarios {
  with_stack(() => {
    write_file("lab/timelapse", "#!/usr/bin/env python3\nimport scope\nscope.move(1, 2)\n")
    expect run_command(command).exit_code == 0
    expect read_file("out/timelapse.patch") is not none
  })
}

test "a file is read if its name or its first line says that it's Python" with scenarios {
  name = each("run", "v1.2/run", "run.py", "run.txt")
  (first_line, is_python) = each(
    ("#!/opt/conda/bin/python3.11 -u\r", true),
    ("#! /usr/bin/env -S ipython --", true),
    ("#!/bin/sh", false),
    ("# about python", false),
    ("", false),
  )

  with_stack(() => {
    write_file("lab/{name}", "{first_line}\nimport scope  # python\nscope.move(1, 2)\n")
    is_script = name.ends_with(".py") or (is_python and not name.ends_with(".txt"))
    expect run_command(command).exit_code == 0
    expect (read_file("out/{name}.patch") is not none) == is_script
  })
}

test "a hidden folder that has scripts is listed once" with scenarios {
  scripts: List<(Str, Str)> = [
    (".old/tiles.py", one_move),
    (".old/.older/tiles.py", one_move),
    ("ann/.backup/2025/z.pyw", one_move),
    ("ann/.ipynb_checkpoints/z-checkpoint.py", one_move),
    ("ann/.venv/pyvenv.cfg", "version = 3.11.7\n"),
    ("ann/.venv/bin/activate_this.py", "x = 1\n"),
    ("ann/.vscode/settings.json", "\{}\n"),
    ("ann/z.py", one_move),
  ]

  report = """
    .old: not migrated: hidden folders aren't read
    ann/.backup: not migrated: hidden folders aren't read
    Read 1 script. Rewrote 1 call in 1 patch. Listed 2 for a person.

    """

  expect_report(functions, scripts, 1, report)
}

test "a hidden folder that can't be searched is listed" with scenarios {
  with_stack(() => {
    write_file("lab/.old/locked/notes.txt", "")

    // On the fake disk, a denied path fails the listing of the folder that it's in.
    denied = each("lab/.old/locked", "lab/.old/locked/notes.txt")
    scenarios.main_host().edit_disk(disk => disk.denied.push(denied))
    result = run_command(command)
    expect result.exit_code == 1
    expect result.stdout.starts_with(".old: not migrated: hidden folders aren't read\nRead 2 ")
  })
}

table Subfolder | spelling: Str        | is_hidden: Bool | is_quiet: Bool {
  plain         | "ann"                | false           | false
  hidden        | ".old"               | true            | false
  git           | ".git"               | true            | true
  checkpoints   | ".ipynb_checkpoints" | true            | true
  environment   | ".env"               | true            | true
  packages      | "site-packages"      | false           | true
}

table Leaf | spelling: Str | is_script: Bool {
  script   | "a.py"        | true
  windowed | "A.PYW"       | true
  compiled | "a.pyc"       | false
  in_py    | "b.py/a.txt"  | false
}

type Nesting = List<Subfolder> where it.size <= 4

test "each script is patched or its hidden folder is listed, unless it's no researcher's" (
  files: [(Nesting, Leaf); 4],
) with scenarios {
  var tree = Map<Text, Str>(), patched = Set<Text>(), listed = Set<Text>()
  for (folders, leaf) in files {
    names = folders.map(folder => folder.spelling)
    path = (names + [leaf.spelling]).join("/")
    tree[path] = one_move
    for at, folder in folders {
      if folder == :environment { tree[names[..at + 1].join("/") + "/pyvenv.cfg"] = "" }
    }

    if not leaf.is_script { continue }
    match folders.find_where(folder => folder.is_hidden or folder.is_quiet) {
      none => patched.add(path)
      some(at) => if not folders[at].is_quiet { listed.add(names[..at + 1].join("/")) }
    }
  }

  count = patched.size
  lines = listed.keys().sorted().map(name => "{name}: not migrated: hidden folders aren't read\n")
  report = lines.join("") + summary(count, count, count, listed.size)
  expect_report(functions, tree.map((path, text) => (path[..], text)), min(listed.size, 1), report)
}
