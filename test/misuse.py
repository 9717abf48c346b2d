#!/usr/bin/env python3
"""Checks that an importer can't log a fill without the checks that `record` makes."""

import pathlib
import subprocess


def check(statement):
    program = pathlib.Path("tmp/misuse.stet")
    program.parent.mkdir(exist_ok=True)
    program.write_text(
        f"import fills\n\npub fn log(shop: fills.Shop, fill: fills.Fill) {{ {statement} }}\n"
    )
    run = subprocess.run(["stet", "check", program], capture_output=True, text=True, timeout=300)
    program.unlink()
    return run.returncode, run.stdout + run.stderr


code, output = check("shop.record(fill)")
assert code == 0, output

code, output = check("_ = fills.Files.append(shop.log, fill)")
assert code == 1 and "not-public" in output, "an importer can call Files.append:\n" + output
