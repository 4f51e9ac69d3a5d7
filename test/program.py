"""Runs the built program for the Python tests, and applies its patches."""
import os
import re
import subprocess
from pathlib import Path
from typing import NamedTuple


class Entry(NamedTuple):
    script: str
    line: int | None
    message: str


class Migration(NamedTuple):
    patched: dict[str, str]  # each script's text, once any patch has been applied
    entries: list[Entry]  # what's listed for a person
    summary: str


def write(path, text):
    Path(path).parent.mkdir(parents=True, exist_ok=True)
    Path(path).write_bytes(text.encode())


def migrate(old, new, scripts, renames=None, options=(), folder="."):
    """Leaves the patched scripts in the folder's scripts/.

    The run has to list something for a person, and mustn't give up on any script.
    """
    inputs = {"old": old, "new": new} | ({"renames": renames} if renames else {})
    command = [os.environ["PROGRAM"], *options, "--out", "patches", "scripts"]
    for name, text in inputs.items():
        write(Path(folder, f"{name}.txt"), text)
        command += [f"--{name}", f"{name}.txt"]
    for name, text in scripts.items():
        write(Path(folder, "scripts", name), text)

    result = subprocess.run(command, capture_output=True, encoding="utf-8", cwd=folder)
    assert result.returncode == 1 and "not migrated" not in result.stdout, result

    patches = b"".join(path.read_bytes() for path in Path(folder, "patches").rglob("*.patch"))
    subprocess.run("patch --binary -s -p1 -d scripts".split(), input=patches, check=True, cwd=folder)
    patched = {name: Path(folder, "scripts", name).read_bytes().decode() for name in scripts}
    *lines, summary = result.stdout.splitlines()
    return Migration(patched, [parse_entry(line) for line in lines], summary)


def parse_entry(text):
    script, line, message = re.fullmatch(r"([^:]+)(?::(\d+))?: (.*)", text).groups()
    return Entry(script, line and int(line), message)
