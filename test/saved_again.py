#!/usr/bin/env python3
"""Runs the built program, $PROGRAM, while its logs are being saved again on a real disk, which
hands a freed inode number to the next new file. It runs in an empty folder."""
import os
import re
import subprocess
import time
from pathlib import Path

DOOR = "06:00 door\nfault: door jam\n"
BEARING = "06:00 axle hot\nfault: hot bearing\n"


def write_logs(folder, count, text):
    Path(folder).mkdir(exist_ok=True)
    paths = [Path(folder, f"{number}.log") for number in range(1, count + 1)]
    for path in paths:
        path.write_text(text)
    return paths


def save_again(paths):
    """Replaces each file with one that has the same text, as an editor or rsync does."""
    for path in paths:
        draft = path.with_name(".draft")
        draft.write_text(path.read_text())
        draft.replace(path)


def start(arguments):
    Path("tree").unlink(missing_ok=True)
    return subprocess.Popen(
        [os.environ["PROGRAM"], "train", *arguments.split(),
         "--phrases", "phrases", "--min-leaf", "1", "--save", "tree"],
        stdout=subprocess.PIPE, stderr=subprocess.PIPE, text=True)


def check(arguments, sizes, paths):
    """Saves the paths again at several moments of a run. Each run has to be refused, or else give
    what an undisturbed one does."""
    began = time.monotonic()
    undisturbed = start(arguments).communicate()
    seconds, tree = time.monotonic() - began, Path("tree").read_text()
    assert undisturbed[0].startswith(f"Trained on {sizes} held back."), undisturbed

    for eighths in range(8):
        run = start(arguments)
        time.sleep(seconds * eighths / 8)
        save_again(path for path in paths if run.poll() is None)
        report, errors = run.communicate()
        if run.returncode == 1:
            assert re.fullmatch(r"(fault-tree: \S+\.log: .*\n)+", errors), errors
            assert report == "" and not Path("tree").exists(), report
        else:
            assert (run.returncode, report, errors) == (0, *undisturbed), report + errors
            assert Path("tree").read_text() == tree


Path("phrases").write_text("axle hot\n")
write_logs("logs", 4, DOOR)
Path("december").mkdir()
bearings = [Path("december/0.log"), Path("logs/0.log")]
for path in bearings:
    path.write_text(BEARING)
write_logs("december", 9_999, "06:00 door\n" * 200 + DOOR)
check("logs --score-on december", "5 logs, with 10,000", bearings)

Path("logs/0.log").unlink()
Path("december").rename("logs/december")
check("logs --score-on logs/december", "4 logs, with 10,000", [Path("logs/december/0.log")])

check("many", "8,000 logs, with 2,000", write_logs("many", 10_000, DOOR))
