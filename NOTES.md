# Notes

## Open questions
None.

## Rules that must always hold
1. A phrase's count in a log is the number of places where it occurs in the log's events, whether or not those places overlap.
2. Each split is the one with the greatest Gini gain, in which each training log counts as many times as its fault's weight. Equal gains go to the phrase listed first, and then to the lower threshold.
3. Every log reaches exactly one leaf, and a split's two sides together hold exactly its parent's logs.
4. No path is longer than the depth limit, and no leaf holds fewer real logs than the minimum.
5. When `train` succeeds, each log that was there throughout is either trained on or held back for the score, once, and never both, even if logs are saved again during the run. Weights don't change which. With `--score-on`, the held-back logs are exactly that folder's, even those that are also in the logs folder, and a log that arrives there while the logs are being read is never trained on.
6. A saved tree gives the same answers as the tree that was trained, and every step of the evidence that it gives is true of the log.
7. `predict` never names a fault for a log that has no events.
8. When a tree is grown, a phrase is warned of if, and only if, it occurs in none of the logs. A fault in the weights file is warned of if, and only if, it labels none of them.
9. A leaf's likely fault is the one with the most logs times weight. For any log, the printed rules, the score and `predict` agree on it.
10. With `--min-leaf 1`, a weight of N gives the same splits and likely faults as N copies of each of that fault's training logs would.
11. The score counts real logs, and each fault's right answers and mistakes add up to its held-back logs.
12. A tree that's trained or saved with no weights is the same as one whose weights are all 1.
13. The score agrees with each answer that `predict` gives for a scored log, with the tree that the same run saved.
14. With `--score-on`, a held-back log is warned of, once, if and only if it has exactly the same bytes as a training log. Without it, none is.
15. No file outside the two folders is read as a training or held-back log.

## Other rules
- A line such as `fault: iced wire`, anywhere in a log, labels it. The rest of the line is the fault's name, so a note such as `# checked`, a NUL byte or a Ctrl-Z after it makes a new fault.
- A log that's cut short is used as it is, and a label that's cut short is a new fault.
- A split that gains nothing isn't made. So a fault that only shows in two phrases together, with no sign in either alone, isn't found.
- If the best split would leave too small a leaf, the best of the splits that respect the minimum is made.
- A phrase matches letter for letter, capitals included, and may be part of a longer word. So "arc" occurs in "search", and not in "Arc". If new logs word an event differently, `predict` counts it as 0, with no warning.
- A copy of a log is a second log. So a stray backup such as `trip-04.log~` counts twice.
- Copies are warned of in the order that the held-back logs are read, and each warning names the first training log with those bytes. Logs are read in byte order of their paths, with symbolic links last, and one that has several names goes by the first.
- A threshold is a whole number, and the lowest that divides the training logs that way. So if they have counts of 2 and 9, the rule is `<= 2`, and a new log with 3 goes to the high side.
- If faults tie in a leaf, by logs times weight, the likely one is the first by name, in byte order. A leaf's mix is listed in the same order. Only the mix shows that there was a tie. `predict` refuses a saved tree whose faults are out of order by name or repeated, or that has weights but not exactly one from 1 to 100 for each fault.
- Faults whose names differ in any byte are different faults, and a weight applies to only one. That includes capitals, a doubled or no-break space inside a name, and the two ways of encoding é.
- A line of a log, the phrases file or the weights file ends in LF, CR LF or CR.
- A phrase never spans two events. Blank lines, and spaces around a phrase, an event or a fault, are ignored. That includes no-break and other Unicode spaces, zero-width spaces and byte-order marks. A phrase that's listed twice is refused.
- A weight is written in digits alone, so `05` is 5, and `+5` and `5.0` are refused. An ordinary space or a tab has to come right after it. A fault that's listed twice is refused even if both weights are the same. An empty weights file is allowed, and one that isn't UTF-8 is refused as a whole, with no line number.
- A weight does nothing if all its fault's logs are held back, and there's no warning.
- A timestamp is `HH:MM`, with optional seconds, fraction and attached zone, and optionally after a `YYYY-MM-DD` date and a `T` or a space. Its value and the order of the events don't matter. A zone that follows a space is part of the event.
- Training reads every file in and below the folder, except under names that begin with a dot. A file that has several names there, by symbolic or hard links, is one log. A symbolic link is judged by where it ends, even if it leaves the folder on the way. One that ends at a folder, at nothing or outside the logs folder is refused, the last with `access is denied`.
- The `--score-on` folder is read by the same rules, so a link can't lead from one folder out to the other. It's refused if it's missing or holds no logs.
- If any log in either folder is malformed, has no fault or has two different faults, each such log is named once and nothing is trained. What's wrong with the `--score-on` folder comes first.
- Training is refused if fewer logs than the minimum leaf size are left after holding back. None are left if the `--score-on` folder is the logs folder, or contains it.
- Without `--score-on`, the held-back logs are drawn at random from all the logs, not from each fault in turn. A held-back log whose fault was never trained on counts as wrong. Percentages are rounded down, and the saved tree is the one that was scored.
- `--save` replaces an existing file, but refuses the phrases file, the weights file and anything inside the logs folder or the `--score-on` folder, even through a link. It does replace a log that's outside those folders. A tree of 128 levels or more can be printed, but not saved. If a save fails, the tree isn't printed either.
- The warnings about phrases, faults and copies come as soon as the tree is grown, so they're given even if saving or printing it then fails. If no tree is grown there are none, and `predict` never gives them.
- A labelled log with no events is trained on or scored like any other, with every count at 0, though `predict` refuses it.
- `predict` ignores a log's `fault:` lines, even if they're blank or disagree, so it takes two logs in one file for one trip. It carries on past a bad log, names it at the end and exits with 1.
- Gains are compared exactly for up to 2^26 training logs (67 million), whatever their weights. Beyond that the program may stop on an overflow, but won't choose a wrong split.
