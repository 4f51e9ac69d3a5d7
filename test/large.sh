#!/bin/sh
# Runs the built program on six large inputs: a facility's worth of scripts, calls with a great deal
# to sort, a recorded macro, long strings, objects to follow, and an object that changes class.
# Each load runs in a folder of its own, where it writes its own old, new and scripts/.
set -eu

# Takes a time limit in seconds, the exit code, the report's last line, and then any options.
expect_run() {
  seconds=$1 expected_code=$2 summary=$3
  shift 3
  code=0
  timeout "$seconds" "$PROGRAM" "$@" --old old --new new --out patches scripts > report || code=$?
  test "$code" = "$expected_code"
  test "$(tail -n 1 report)" = "$summary"
  if [ "$code" = 0 ]; then echo "$summary" | diff - report; fi
}

no_time_limit=0

# Hundreds of ordinary scripts, a very long call and a very deep one.
facility() {
  echo 'scope.scan(well, gain=1, *channels)' > old
  echo 'scope.scan(gain, well, *channels)' > new
  python3 - <<'END'
from pathlib import Path

for number in range(900):
    Path(f"scripts/{number}.py").write_text("import scope\n" + "image = scope.scan(well())\n" * 100)
Path("scripts/long.py").write_text("import scope\nscope.scan(1, " + "2, " * 10_000 + ")")
Path("scripts/deep.py").write_text("import scope\n" + "scope.scan(" * 150 + "0" + ")" * 150)
END

  expect_run $no_time_limit 0 'Read 902 scripts. Rewrote 90,151 calls in 902 patches. Listed 0 for a person.'
}

# Sorting moves a default past thousands of keywords, and past each call inside another.
sorting() {
  echo 'scope.log(text, level=0, **tags)' > old
  echo 'scope.log(level, text, **tags)' > new
  python3 - <<'END'
from pathlib import Path

tags = "".join(f", tag{number}=read()" for number in range(10_000))
script = "import scope\nscope.log(%s)\n%s0" + ")" * 150 + "\n"
Path("scripts/log.py").write_text(script % ("1" + tags, "scope.log(" * 150))
Path("expected.py").write_text(script % ("level=0, text=1" + tags, "scope.log(level=0, text=" * 150))
END

  expect_run 60 0 'Read 1 script. Rewrote 151 calls in 1 patch. Listed 0 for a person.' --sort-keywords
  patch -s -p1 -d scripts < patches/log.py.patch
  cmp expected.py scripts/log.py
}

# A recorded macro assigns and reads the same variable at every step.
recorded_macro() {
  echo 'scope.scan(well, gain=1, *channels)' > old
  echo 'scope.scan(gain, well, *channels)' > new
  python3 - <<'END'
from pathlib import Path

Path("scripts/macro.py").write_text("import scope\nscope.scan(1)\n" + "z = z * z + z\n" * 50_000)
END

  expect_run 60 0 'Read 1 script. Rewrote 1 call in 1 patch. Listed 0 for a person.'
}

# A string may be a long macro, or a picture that looks like one long name.
long_strings() {
  echo 'scope.scan(well, gain=1, *channels)' > old
  echo 'scope.scan(gain, well, *channels)' > new
  python3 - <<'END'
from pathlib import Path

Path("scripts/steps.py").write_text("eval('scope.scan(1)')\n" * 900 + repr("scope.scan(1)\n" * 100_000))
Path("scripts/logo.py").write_text(repr("A" * 5_000_000 + " ("))
END

  expect_run 60 1 'Read 2 scripts. Rewrote 0 calls in 0 patches. Listed 901 for a person.'
}

# An object may be opened again at every step, or handed along a long line of names or calls.
followed_objects() {
  printf 'scope.Stage()\nscope.Stage.move(self, x, y) -> scope.Stage\n' > old
  printf 'scope.Stage()\nscope.Stage.move(self, y, x) -> scope.Stage\n' > new
  python3 - <<'END'
from pathlib import Path

names = "".join(f" s{number} = s{number + 1}\n" for number in range(20_000))
scripts = {
    "variable": "s = scope.Stage(); s.move(1, 2)\n" * 20_000,
    "attribute": "class Rig:\n def run(self):\n" + "  self.s = scope.Stage(); self.s.move(1, 2)\n" * 20_000,
    "names": f"def run():\n{names} s20000 = scope.Stage()\n s0.move(1, 2)\n",
    "chain": "scope.Stage()" + ".move(1, 2)" * 500,
}
for name, text in scripts.items():
    Path(f"scripts/{name}.py").write_text("import scope\n" + text)
END

  expect_run 120 0 'Read 4 scripts. Rewrote 40,501 calls in 4 patches. Listed 0 for a person.'
}

# An object that changes class may be opened, called and looked into at every step.
changed_class() {
  tee old > new <<'END'
scope.Stage()
scope.Stage.move(self, x, y) -> scope.Stage
scope.Fast()
scope.Fast.move(self, y, x)
END
  echo 'scope.open() -> scope.Stage' >> old
  echo 'scope.open() -> scope.Fast' >> new

  # A module with the library's name has the macro searched for sys.path too.
  mkdir scripts/mine
  touch scripts/mine/scope.py
  python3 - <<'END'
from pathlib import Path

step = "s = scope.open(); s.move(1, 2); getattr(s, 'move')\n"
Path("scripts/macro.py").write_text("import scope\nfrom numpy import *\n" + step * 10_000)
END

  expect_run 60 1 'Read 2 scripts. Rewrote 0 calls in 0 patches. Listed 20,001 for a person.'
}

for load in facility sorting recorded_macro long_strings followed_objects changed_class; do
  echo "$load"
  mkdir -p "$load/scripts"
  (cd "$load"; "$load")
done
