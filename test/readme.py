#!/usr/bin/env python3
# Runs the README's commands through the built program, $PROGRAM. library.sh runs its Stet example.
import os
import pathlib
import re
import subprocess

project = pathlib.Path(__file__).resolve().parent.parent
program = os.path.abspath(os.environ["PROGRAM"])
readme = (project / "README.md").read_text()


def blocks(language):
    return re.findall(rf"^```{language}\n(.*?)^```$", readme, re.DOTALL | re.MULTILINE)


assert blocks("json") == [(project / "examples/ford-lane.json").read_text()]

sessions = blocks("console")
assert sessions
for session in sessions:
    command, shown = session.split("\n", 1)
    prompt, name, *arguments = command.split()
    assert (prompt, name) == ("$", "tmp/main"), command
    printed = subprocess.check_output([program, *arguments], cwd=project, text=True)
    assert printed == shown, printed
