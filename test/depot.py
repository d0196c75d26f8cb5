#!/usr/bin/env python3
"""Trains the built program, $PROGRAM, on a generated depot, and compares all that it prints with a
slow version that's written from the spec in exact fractions. It runs in an empty folder."""
import os
import random
import subprocess
from collections import Counter
from fractions import Fraction
from pathlib import Path

PARTS = ["door sensor", "pantograph", "brake", "axle sensor", "inverter"]
SYMPTOMS = ["timeout", "arc", "retry retry retry", "overheat"]
EVENTS = [f"{part} {symptom}" for part in PARTS for symptom in SYMPTOMS]
PHRASES = EVENTS + ["sensor timeout", "retry retry", "sensor", "06"]
FAULTS = ["iced wire", "door jam", "worn strip", "hot bearing", "air leak"]
LOG_COUNT, MAX_DEPTH, MIN_LEAF = 3000, 6, 7


def write_logs():
    """Returns each log's name, counts and fault."""
    rng = random.Random(1)
    weights = {fault: [rng.choice([1, 1, 1, 5]) for _ in EVENTS] for fault in FAULTS}
    Path("logs").mkdir()
    logs = []
    for number in range(LOG_COUNT):
        name, fault = f"logs/{number}", rng.choice(FAULTS)
        events = rng.choices(EVENTS, weights[fault], k=rng.randrange(30))
        lines = [f"2027-01-06T06:{minute:02}:00Z {event}\n" for minute, event in enumerate(events)]
        Path(name).write_text("".join(lines) + f"fault: {fault}\n")
        text = "\n".join(events)
        counts = [sum(text.startswith(phrase, at) for at in range(len(text))) for phrase in PHRASES]
        logs.append((name, counts, fault))
    return logs


def impurity(logs):
    mix = Counter(fault for _, _, fault in logs)
    return 1 - sum(Fraction(count, len(logs)) ** 2 for count in mix.values())


def best_split(logs):
    best, best_gain, before = None, 0, impurity(logs)
    for phrase in range(len(PHRASES)):
        for threshold in range(max(counts[phrase] for _, counts, _ in logs)):
            low = [log for log in logs if log[1][phrase] <= threshold]
            high = [log for log in logs if log[1][phrase] > threshold]
            if min(len(low), len(high)) >= MIN_LEAF:
                gain = before - (len(low) * impurity(low) + len(high) * impurity(high)) / len(logs)
                if gain > best_gain:
                    best, best_gain = (phrase, threshold, low, high), gain
    return best


def plural(count, noun):
    return f"{count:,} {noun}{'' if count == 1 else 's'}"


def grow(logs, path, answers):
    """Returns the rules, and puts what predict should print for each log in `answers`."""
    indent = "    " * len(path)
    if len(path) < MAX_DEPTH and (split := best_split(logs)):
        phrase, threshold, low, high = split
        return (f'{indent}if "{PHRASES[phrase]}" <= {threshold}:\n'
                + grow(low, path + [(phrase, "<=", threshold)], answers)
                + f'{indent}else ("{PHRASES[phrase]}" > {threshold}):\n'
                + grow(high, path + [(phrase, ">", threshold)], answers))

    mix = sorted(Counter(log[2] for log in logs).items(), key=lambda pair: (-pair[1], pair[0]))
    holds = f"{plural(len(logs), 'log')}: " + ", ".join(f"{n:,} {fault}" for fault, n in mix)
    for name, counts, _ in logs:
        evidence = "".join(
            f'    "{PHRASES[phrase]}" occurs {plural(counts[phrase], "time")} ({side} {limit})\n'
            for phrase, side, limit in path)
        answers[name] = f"{name}: {mix[0][0]}\n{evidence}    the leaf holds {holds}\n"
    return f"{indent}-> {mix[0][0]} ({holds})\n"


def run(*arguments):
    return subprocess.check_output([os.environ["PROGRAM"], *arguments], text=True)


logs, answers = write_logs(), {}
Path("phrases").write_text("\n".join(PHRASES))
rules = grow(logs, [], answers)
report = run("train", "logs", "--phrases", "phrases", "--hold-back", "0", "--save", "tree",
             "--max-depth", str(MAX_DEPTH), "--min-leaf", str(MIN_LEAF))
assert report == (f"Trained on {LOG_COUNT:,} logs, with 0 held back.\n\n{rules}\n"
                  "No logs were held back, so there's no score.\n"), f"{report}\nexpected:\n{rules}"
assert run("predict", "tree", *answers) == "".join(answers.values()), "the predictions differ"
