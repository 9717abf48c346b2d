#!/usr/bin/env python3
"""Runs the built demo on a real disk, with files that other programs wrote."""

import fcntl
import io
import pathlib
import shutil
import subprocess
import tarfile
import tempfile
import time
import zipfile

ENTRY = (
    '{"date":"2027-01-07","serial":"AL-1001","planned_oxygen":32.0,"analyzed_oxygen":32.4,'
    '"pressure":200,"filled_by":"Ann"}\n'
)

LISTER = """import fills { Shop }

fn main() {
  shop = Shop { register: "cylinders.csv", log: "fills.jsonl" }
  Console.print("{shop.fills_of("A").size} fills")
}
"""


def zip_of(count):
    contents = io.BytesIO()
    with zipfile.ZipFile(contents, "w", zipfile.ZIP_DEFLATED) as archive:
        for number in range(count):
            archive.writestr(f"sheet{number}.xml", ENTRY * number)
    return contents.getvalue()


def tar_of(data):
    contents = io.BytesIO()
    with tarfile.open(fileobj=contents, mode="w") as archive:
        member = tarfile.TarInfo("fills.jsonl")
        member.size = len(data)
        archive.addfile(member, io.BytesIO(data))
    return contents.getvalue()


with tempfile.TemporaryDirectory() as folder:
    demo, log = pathlib.Path(folder, "demo"), pathlib.Path(folder, "fills.jsonl")
    subprocess.run(["stet", "build", "demo/main.stet", "--dev", "-o", demo], check=True)
    shutil.copy("demo/cylinders.csv", folder)

    def run_demo():
        return subprocess.run([demo], cwd=folder, capture_output=True, text=True, timeout=60)

    # Programs that record at once each add one whole entry.
    runs = [subprocess.Popen([demo], cwd=folder, stdout=subprocess.DEVNULL) for _ in range(20)]
    assert [run.wait(timeout=60) for run in runs] == [0] * 20
    assert log.read_text() == ENTRY * 20

    # A long log that ends in a torn entry is listed in full.
    before = ENTRY.replace("AL-1001", "ST-2002") * 200_000 + ENTRY * 2 + ENTRY[:40]
    log.write_text(before)
    assert run_demo().stdout.count("AL-1001 got") == 3
    assert log.read_text() == before + "{unfinished}\n" + ENTRY

    # So is a log that an editor left with just a BOM, once it has a fill.
    log.write_bytes(b"\xef\xbb\xbf")
    assert run_demo().stdout.count("AL-1001 got") == 1
    assert log.read_bytes() == b"\xef\xbb\xbf" + ENTRY.encode()

    # A link to nothing starts no log. Once its file is made, programs record through it at once.
    drive = pathlib.Path(folder, "usb")
    drive.mkdir()
    log.unlink()
    log.symlink_to("usb/fills.jsonl")
    run = run_demo()
    assert run.returncode == 1 and "no such file" in run.stderr and not any(drive.iterdir()), run
    (drive / "fills.jsonl").touch()
    runs = [subprocess.Popen([demo], cwd=folder, stdout=subprocess.DEVNULL) for _ in range(20)]
    assert [run.wait(timeout=60) for run in runs] == [0] * 20
    assert log.read_text() == ENTRY * 20

    # Nor does a fill start one if it's waiting for another writer when the drive goes away.
    with open(log, "a") as held:
        fcntl.flock(held, fcntl.LOCK_EX)
        waiting = subprocess.Popen(
            [demo], cwd=folder, stdout=subprocess.DEVNULL, stderr=subprocess.PIPE, text=True
        )
        time.sleep(0.5)
        (drive / "fills.jsonl").rename(pathlib.Path(folder, "away.jsonl"))
    assert "no such file" in waiting.communicate(timeout=60)[1] and not any(drive.iterdir())
    log.unlink()

    # A file of another kind is left alone.
    others = [zip_of(count) for count in range(60)]
    others += [(ENTRY * 3).encode(name) for name in ["utf-16", "utf-16-le", "utf-16-be", "utf-32"]]
    others += [tar_of(ENTRY.encode() * count) for count in [3, 70]] + [b'{"setting":1}']
    for contents in others:
        log.write_bytes(contents)
        run = run_demo()
        assert run.returncode == 1 and "the fill log isn't a fill" in run.stderr, (run, contents)
        assert log.read_bytes() == contents, contents[:20]

    # In a long register, each cylinder that needs work is listed, in order.
    log.unlink()
    with open(pathlib.Path(folder, "cylinders.csv"), "a") as register:
        for number in range(50_000):
            inspected = "2026-01-07" if number % 2 else "2026-01-08"
            register.write(f"S{number},207,2024-03-15,{inspected},2026-06-01\n")
    listed = [line for line in run_demo().stdout.splitlines() if line.startswith("Inspect S")]
    assert listed[1:] == [
        f"Inspect S{number}: the cylinder's visual inspection expired on 2027-01-07"
        for number in range(1, 50_000, 2)
    ]
    assert log.read_text() == ENTRY

    # In a long register of months and full dates, a month is due and ordered as its first day.
    shutil.copy("demo/cylinders.csv", folder)
    cells = ["2022-01-07", "2022-01", "2022-02", "2021-12-31", "2022-01-08"]
    with open(pathlib.Path(folder, "cylinders.csv"), "a") as register:
        for number in range(50_000):
            register.write(f"M{number},207,{cells[number % 5]},2026-06-01,\n")
    assert [line for line in run_demo().stdout.splitlines() if line.startswith("M")] == [
        f"M{number} is due. It was last tested on {tested}"
        for first, tested in [(3, "2021-12-31"), (1, "2022-01-01"), (0, "2022-01-07")]
        for number in range(first, 50_000, 5)
    ]

    # The demo would stop at its register if its folder were removed, so this program only lists.
    source, lister = pathlib.Path("tmp/lister.stet"), pathlib.Path(folder, "lister")
    source.parent.mkdir(exist_ok=True)
    source.write_text(LISTER)
    subprocess.run(["stet", "build", source, "--dev", "-o", lister], check=True)
    source.unlink()
    shop = pathlib.Path(folder, "shop")
    shop.mkdir()
    script = '"$0" && rmdir ../shop && "$0"'
    run = subprocess.run(
        ["sh", "-c", script, lister], cwd=shop, capture_output=True, text=True, timeout=60
    )
    assert run.returncode == 1 and run.stdout == "0 fills\n" and "no such file" in run.stderr, run
