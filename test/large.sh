#!/bin/sh
# Runs the built program on a facility's worth of scripts, and on a very long and a very deep call.
set -eu

echo 'scope.scan(well, gain=1, *channels)' > old
echo 'scope.scan(gain, well, *channels)' > new

mkdir scripts
python3 - <<'END'
from pathlib import Path

for number in range(900):
    Path(f"scripts/{number}.py").write_text("import scope\n" + "image = scope.scan(well())\n" * 100)
Path("scripts/long.py").write_text("import scope\nscope.scan(1, " + "2, " * 10_000 + ")")
Path("scripts/deep.py").write_text("import scope\n" + "scope.scan(" * 150 + "0" + ")" * 150)
END

"$PROGRAM" --old old --new new --out patches scripts > report
echo 'Read 902 scripts. Rewrote 90,151 calls in 902 patches. Listed 0 for a person.' | diff - report

# Sorting moves a default past thousands of keywords, and past each call inside another.
echo 'scope.log(text, level=0, **tags)' > old_log
echo 'scope.log(level, text, **tags)' > new_log

mkdir tagged
python3 - <<'END'
from pathlib import Path

tags = "".join(f", tag{number}=read()" for number in range(10_000))
script = "import scope\nscope.log(%s)\n%s0" + ")" * 150 + "\n"
Path("tagged/log.py").write_text(script % ("1" + tags, "scope.log(" * 150))
Path("expected.py").write_text(script % ("level=0, text=1" + tags, "scope.log(level=0, text=" * 150))
END

timeout 60 "$PROGRAM" --sort-keywords --old old_log --new new_log --out sorted tagged > report
patch -s -p1 -d tagged < sorted/log.py.patch
cmp expected.py tagged/log.py

# A recorded macro assigns and reads the same variable at every step.
mkdir recorded
python3 - <<'END'
from pathlib import Path

Path("recorded/macro.py").write_text("import scope\nscope.scan(1)\n" + "z = z * z + z\n" * 50_000)
END

timeout 60 "$PROGRAM" --old old --new new --out more recorded > report
echo 'Read 1 script. Rewrote 1 call in 1 patch. Listed 0 for a person.' | diff - report

# A string may be a long macro, or a picture that looks like one long name.
mkdir quoted
python3 - <<'END'
from pathlib import Path

Path("quoted/steps.py").write_text("eval('scope.scan(1)')\n" * 900 + repr("scope.scan(1)\n" * 100_000))
Path("quoted/logo.py").write_text(repr("A" * 5_000_000 + " ("))
END

code=0
timeout 60 "$PROGRAM" --old old --new new --out strings quoted > report || code=$?
test "$code" = 1
test "$(tail -n 1 report)" = 'Read 2 scripts. Rewrote 0 calls in 0 patches. Listed 901 for a person.'

# An object may be opened again at every step, or handed along a long line of names or calls.
printf 'scope.Stage()\nscope.Stage.move(self, x, y) -> scope.Stage\n' > old
printf 'scope.Stage()\nscope.Stage.move(self, y, x) -> scope.Stage\n' > new

mkdir objects
python3 - <<'END'
from pathlib import Path

names = "".join(f" s{number} = s{number + 1}\n" for number in range(20_000))
scripts = {
    "variable": "s = scope.Stage(); s.move(1, 2)\n" * 20_000,
    "attribute": "class Rig:\n def run(self):\n" + "  self.s = scope.Stage(); self.s.move(1, 2)\n" * 20_000,
    "names": f"def run():\n{names} s20000 = scope.Stage()\n s0.move(1, 2)\n",
    "chain": "scope.Stage()" + ".move(1, 2)" * 500,
}
for name, text in scripts.items():
    Path(f"objects/{name}.py").write_text("import scope\n" + text)
END

timeout 120 "$PROGRAM" --old old --new new --out methods objects > report
echo 'Read 4 scripts. Rewrote 40,501 calls in 4 patches. Listed 0 for a person.' | diff - report

# An object that changes class may be opened, called and looked into at every step.
printf 'scope.Fast()\nscope.Fast.move(self, y, x)\nscope.open() -> scope.Stage\n' >> old
sed '$s/Stage/Fast/' old > new

mkdir -p switched/mine
touch switched/mine/scope.py
python3 - <<'END'
from pathlib import Path

step = "s = scope.open(); s.move(1, 2); getattr(s, 'move')\n"
Path("switched/macro.py").write_text("import scope\nfrom numpy import *\n" + step * 10_000)
END

code=0
timeout 60 "$PROGRAM" --old old --new new --out classes switched > report || code=$?
test "$code" = 1
test "$(tail -n 1 report)" = 'Read 2 scripts. Rewrote 0 calls in 0 patches. Listed 20,001 for a person.'
