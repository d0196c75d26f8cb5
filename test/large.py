#!/usr/bin/env python3
"""Runs the built program, $PROGRAM, on many logs, on one huge log and on a very deep tree. It runs
in an empty folder."""
import os
import subprocess
from pathlib import Path


def run(*arguments):
    return subprocess.run([os.environ["PROGRAM"], *arguments], capture_output=True, text=True)


def write_folder(folder, logs):
    Path(folder).mkdir()
    for number, (events, fault) in enumerate(logs):
        lines = "".join(f"06:00 {event}\n" for event in events)
        Path(folder, str(number)).write_text(f"{lines}fault: {fault}\n")


# Each of 20 faults has one phrase of its own, among 180 that mean nothing.
phrases = [f"unit {number} timeout" for number in range(200)]
Path("phrases").write_text("\n".join(phrases))
write_folder("many", (([phrases[n % 20]] + phrases[20 + n % 7::7], n % 20) for n in range(30_000)))
report = run("train", "many", "--phrases", "phrases", "--max-depth", "19").stdout
assert "Score on the held-back logs: 6,000 of 6,000 right (100%)" in report, report

Path("weights").write_text("".join(f"{100 - fault} {fault}\n" for fault in range(20)))
report = run("train", "many", "--phrases", "phrases", "--weights", "weights",
             "--max-depth", "19").stdout
assert "Score on the held-back logs: 6,000 of 6,000 right (100%)" in report, report
assert report.count(" at weight ") == 20, report

write_folder("many/month", (([phrases[n % 20]], n % 20) for n in range(10_000)))
report = run("train", "many", "--phrases", "phrases", "--score-on", "many/month",
             "--max-depth", "19").stdout
assert report.startswith("Trained on 30,000 logs, with 10,000 held back."), report
assert "Score on the held-back logs: 10,000 of 10,000 right (100%)" in report, report

write_folder("copies", (([phrases[n % 20]], n % 20) for n in range(10_000)))
warnings = run("train", "many", "--phrases", "phrases", "--score-on", "copies").stderr
assert warnings.count(" is a copy of many/month/") == 10_000, warnings[:1000]

# The faults alternate as the count rises, so each split takes off one log.
Path("phrases").write_text("aa")
write_folder("chain", ((["a" * (n + 1)], n % 2) for n in range(2_000)))
train = ["train", "chain", "--phrases", "phrases", "--min-leaf", "1", "--hold-back", "0"]
assert run(*train, "--max-depth", "9999").stdout.count("->") == 2_000
refused = run(*train, "--max-depth", "128", "--save", "tree")
assert refused.returncode == 1 and "too deep to save" in refused.stderr, refused.stderr
assert not Path("tree").exists()
assert run(*train, "--max-depth", "127", "--save", "tree").returncode == 0

Path("huge").write_text("06:00 " + "a" * 50_000_001)
assert run("predict", "tree", "huge").stdout.count('"aa" occurs 50,000,000 times') == 127
