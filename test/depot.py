#!/usr/bin/env python3
"""Trains the built program, $PROGRAM, on a generated depot, and compares all that it prints with a
slow version that's written from the spec in exact fractions. It runs in an empty folder."""
import os
import random
import re
import subprocess
from collections import Counter
from fractions import Fraction
from itertools import product
from pathlib import Path

PARTS = ["door sensor", "pantograph", "brake", "axle sensor", "inverter"]
SYMPTOMS = ["timeout", "arc", "retry retry retry", "overheat"]
EVENTS = [f"{part} {symptom}" for part in PARTS for symptom in SYMPTOMS]
PHRASES = EVENTS + ["sensor timeout", "retry retry", "sensor", "06"]
FAULTS = ["iced wire", "door jam", "worn strip", "hot bearing", "air leak"]
LOG_COUNT, MAX_DEPTH, MIN_LEAF = 3000, 6, 7
WEIGHTS = {"hot bearing": 5, "door jam": 1, "iced wire": 100, "air leak": 2}


def write_logs():
    """Returns each log's name, counts and fault, and the names of those that have no events."""
    rng = random.Random(1)
    weights = {fault: [rng.choice([1, 1, 1, 5]) for _ in EVENTS] for fault in FAULTS}
    Path("logs").mkdir()
    logs, eventless = [], []
    for number in range(LOG_COUNT):
        name, fault = f"logs/{number}", rng.choice(FAULTS)
        events = rng.choices(EVENTS, weights[fault], k=rng.randrange(30))
        lines = [f"2027-01-06T06:{minute:02}:00Z {event}\n" for minute, event in enumerate(events)]
        Path(name).write_text("".join(lines) + f"fault: {fault}\n")
        text = "\n".join(events)
        counts = [sum(text.startswith(phrase, at) for at in range(len(text))) for phrase in PHRASES]
        logs.append((name, counts, fault))
        if not events:
            eventless.append(name)
    return logs, eventless


def weigh(logs, weights):
    mix = Counter(fault for _, _, fault in logs)
    return Counter({fault: count * weights.get(fault, 1) for fault, count in mix.items()})


def impurity(mix):
    return 1 - sum(Fraction(weight, mix.total()) ** 2 for weight in mix.values())


def best_split(logs, weights):
    best, best_gain, whole = None, 0, weigh(logs, weights)
    for phrase in range(len(PHRASES)):
        for threshold in range(max(counts[phrase] for _, counts, _ in logs)):
            low = [log for log in logs if log[1][phrase] <= threshold]
            high = [log for log in logs if log[1][phrase] > threshold]
            if min(len(low), len(high)) >= MIN_LEAF:
                sides = weigh(low, weights), weigh(high, weights)
                gain = impurity(whole) - sum(mix.total() * impurity(mix) for mix in sides) / whole.total()
                if gain > best_gain:
                    best, best_gain = (phrase, threshold, low, high), gain
    return best


def plural(count, noun):
    return f"{count:,} {noun}{'' if count == 1 else 's'}"


def grow(logs, weights, path, leaves):
    """Returns the rules, and adds each leaf's path, likely fault and mix to `leaves`."""
    indent = "    " * len(path)
    if len(path) < MAX_DEPTH and (split := best_split(logs, weights)):
        phrase, threshold, low, high = split
        return (f'{indent}if "{PHRASES[phrase]}" <= {threshold}:\n'
                + grow(low, weights, path + [(phrase, "<=", threshold)], leaves)
                + f'{indent}else ("{PHRASES[phrase]}" > {threshold}):\n'
                + grow(high, weights, path + [(phrase, ">", threshold)], leaves))

    mix = sorted(Counter(log[2] for log in logs).items(),
                 key=lambda pair: (-pair[1] * weights.get(pair[0], 1), pair[0]))
    holds = f"{plural(len(logs), 'log')}: " + ", ".join(
        f"{n:,} {fault}" + (f" at weight {weights[fault]}" if weights.get(fault, 1) != 1 else "")
        for fault, n in mix)
    leaves.append((path, mix[0][0], holds))
    return f"{indent}-> {mix[0][0]} ({holds})\n"


def leaf_for(counts, leaves):
    [leaf] = [leaf for leaf in leaves
              if all((counts[phrase] <= limit) == (side == "<=") for phrase, side, limit in leaf[0])]
    return leaf


def answer(log, leaves):
    name, counts, _ = log
    path, fault, holds = leaf_for(counts, leaves)
    evidence = "".join(
        f'    "{PHRASES[phrase]}" occurs {plural(counts[phrase], "time")} ({side} {limit})\n'
        for phrase, side, limit in path)
    return f"{name}: {fault}\n{evidence}    the leaf holds {holds}\n"


def share(logs, leaves):
    right = sum(leaf_for(counts, leaves)[1] == fault for _, counts, fault in logs)
    return f"{right:,} of {len(logs):,} right ({right * 100 // len(logs)}%)\n"


def row(fault, logs, leaves):
    own = [log for log in logs if log[2] == fault]
    answers = Counter(leaf_for(counts, leaves)[1] for _, counts, _ in own)
    return f"    {fault}: {share(own, leaves)}" + "".join(
        f"        {count:,} taken for {other}\n"
        for other, count in sorted(answers.items(), key=lambda pair: (-pair[1], pair[0]))
        if other != fault)


def score(logs, leaves):
    if not logs:
        return "No logs were held back, so there's no score.\n"
    return f"Score on the held-back logs: {share(logs, leaves)}" + "".join(
        row(fault, logs, leaves) for fault in sorted({log[2] for log in logs}))


def run(*arguments, exit_code=0):
    """Returns the standard output and the standard error."""
    done = subprocess.run([os.environ["PROGRAM"], *arguments], capture_output=True, text=True)
    assert done.returncode == exit_code, f"exit code {done.returncode}: {done.stderr}"
    return done.stdout, done.stderr


def held_back_names(options):
    """The draw doesn't depend on what's in the logs. So it's the same in a folder of the same names
    where each log has a fault of its own, and there the score lists the logs that were drawn."""
    report, _ = run("train", "twins", "--phrases", "phrases", "--max-depth", "0", *options)
    return set(re.findall(r"^    (logs/\d+): 0 of 1 right", report, re.MULTILINE))


def copy_warnings(training, held_back):
    """The held-back logs are read through their links in month/."""
    texts = [(name, Path(name).read_bytes()) for name in sorted(log[0] for log in training)]
    warnings = ""
    for name in sorted(log[0] for log in held_back):
        own = Path(name).read_bytes()
        if originals := [other for other, text in texts if text == own]:
            warnings += f"fault-tree: warning: month/{Path(name).name} is a copy of {originals[0]}\n"
    return warnings


def check(options, weights, scored_names):
    """Checks the report, the warnings and the saved tree, given the logs to be held back."""
    training = [log for log in logs if log[0] not in scored_names]
    held_back, leaves = [log for log in logs if log[0] in scored_names], []
    if weights:
        options = options + ["--weights", "weights"]

    expected = (f"Trained on {len(training):,} logs, with {len(held_back):,} held back.\n\n"
                f"{grow(training, weights, [], leaves)}\n{score(held_back, leaves)}")
    report, warnings = run("train", "logs", "--phrases", "phrases", "--save", "tree", *options,
                           "--max-depth", str(MAX_DEPTH), "--min-leaf", str(MIN_LEAF))
    assert report == expected, f"{options}:\n{report}\nexpected:\n{expected}"
    expected = "".join(f'fault-tree: warning: "{phrase}" occurs in no log\n'
                       for at, phrase in enumerate(PHRASES)
                       if not any(counts[at] for _, counts, _ in logs))
    if "--score-on" in options:
        expected += copy_warnings(training, held_back)
    assert warnings == expected, warnings

    answers, refusals = run("predict", "tree", *(name for name, _, _ in logs), exit_code=1)
    expected = "".join(answer(log, leaves) for log in logs if log[0] not in eventless)
    assert answers == expected, f"{options}: predictions differ"
    assert refusals == "".join(f"fault-tree: {name}: the log has no events\n" for name in eventless)


logs, eventless = write_logs()
Path("phrases").write_text("\n".join(PHRASES))
Path("twins").mkdir()
for name, _, _ in logs:
    Path("twins", Path(name).name).write_text(f"fault: {name}\n")
Path("weights").write_text("".join(f"{weight} {fault}\n" for fault, weight in WEIGHTS.items()))

for (percent, seed), weights in product([(0, 1), (20, 1), (55, 7), (99, 2)], [{}, WEIGHTS]):
    options = ["--hold-back", str(percent), "--seed", str(seed)]
    drawn = held_back_names(options)
    assert len(drawn) == LOG_COUNT * percent // 100, options
    check(options, weights, drawn)

# These are chosen by hard links, and include every hot bearing, so that's never trained on.
chosen = {name for at, (name, _, fault) in enumerate(logs) if at % 4 == 0 or fault == "hot bearing"}
Path("month").mkdir()
for name in chosen:
    os.link(name, Path("month", Path(name).name))
for weights in [{}, WEIGHTS]:
    check(["--score-on", "month"], weights, chosen)
