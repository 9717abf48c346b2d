#!/usr/bin/env python3
"""Follows README.md's first example, its test and its commands for the demo, as a newcomer would."""

import pathlib
import re
import shlex
import shutil
import subprocess
import tempfile

README = pathlib.Path("README.md").read_text()


def blocks_under(heading):
    section = README.split(f"\n## {heading}\n")[1].split("\n## ")[0]
    return re.findall(r"^```\w+\n(.*?)^```$", section, re.DOTALL | re.MULTILINE)


def shell(commands, folder):
    return subprocess.run(
        ["sh", "-ec", commands], cwd=folder, capture_output=True, text=True, timeout=300
    )


commands, limits, register, program, output, entry = blocks_under("Recording your first fill")
[test] = blocks_under("Testing your program")
[demo_commands] = blocks_under("Running the demo")

with tempfile.TemporaryDirectory() as folder:
    # The demo writes its log beside its code, so it's run in a copy.
    package = pathlib.Path(folder, "fills")
    shutil.copytree(".", package, ignore=shutil.ignore_patterns(".git", "tmp", "fills.jsonl"))

    run = shell(commands.replace("PATH_TO_THIS_FOLDER", shlex.quote(str(package))), folder)
    assert "NOT TRUSTED" in run.stdout + run.stderr, run

    shop = pathlib.Path(folder, "shop")
    settings = (shop / "package.stet").read_text().replace("  may run nothing\n", limits)
    settings = re.sub(r"^package shop/fills .*", r"\g<0> trusted", settings, flags=re.MULTILINE)
    (shop / "package.stet").write_text(settings)
    (shop / "cylinders.csv").write_text(register)
    (shop / "src/main.stet").write_text(program)
    run = shell("stet run", shop)
    assert run.returncode == 0 and run.stdout == output, run
    assert (shop / "fills.jsonl").read_text() == entry

    (shop / "src/main.tests").write_text(test)
    run = shell("stet test", shop)
    assert run.returncode == 0, run

    run = shell(demo_commands, package)
    assert run.returncode == 0 and "Accepted AL-1001" in run.stdout, run
    assert (package / "demo/fills.jsonl").read_text() == entry
