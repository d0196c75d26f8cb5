# Notes

## Rules that must always hold
1. A phrase's count in a log is the number of places where it occurs in the log's events, whether or not those places overlap.
2. Each split has the greatest Gini gain of those that respect the minimum leaf size. In the gain, each training log counts as many times as its fault's weight. Equal gains go to the phrase listed first, and then to the lower threshold.
3. Every log reaches exactly one leaf, and a split's two sides together hold exactly its parent's logs.
4. No path is longer than the depth limit, and no leaf holds fewer real logs than the minimum.
5. When `train` succeeds, each log that was there throughout is either trained on or held back for the score, once, and never both, even if logs are saved again during the run. Weights don't change which. With `--score-on`, the held-back logs are exactly that folder's, even those that are also in the logs folder, and a log that arrives there while the logs are being read is never trained on.
6. No file outside the two folders is read as a training or held-back log.
7. A leaf's likely fault is the one with the most logs times weight. For any log, the printed rules, the score and `predict` with the tree that the same run saved all agree on it, and every step of the evidence is true of the log.
8. `predict` never names a fault for a log that has no events.
9. The score counts real logs, and each fault's right answers and mistakes add up to its held-back logs.
10. With `--min-leaf 1`, a weight of N gives the same splits and likely faults as N copies of each of that fault's training logs would. A tree that's trained or saved with no weights is the same as one whose weights are all 1.
11. When a tree is grown, each of these is warned of once, and nothing else is: a phrase that occurs in none of the logs, a fault in the weights file that labels none of them, and, only with `--score-on`, a held-back log that has exactly the same bytes as a training log.

## Other rules

### What's in the files
- A line of a log, the phrases file or the weights file ends in LF, CR LF or CR.
- Blank lines, and spaces around a phrase, an event or a fault, are ignored. That includes no-break and other Unicode spaces, zero-width spaces and byte-order marks.
- A timestamp is `HH:MM`, with optional seconds, fraction and attached zone, and optionally after a `YYYY-MM-DD` date and a `T` or a space. Its value and the order of the events don't matter. A zone that follows a space is part of the event.
- A fault's name is the whole rest of its `fault:` line, and names that differ in any byte are different faults, so a weight applies to only one. A new fault is made by a capital, a doubled or no-break space inside the name, the other way of encoding é, a name that's cut short, or a note such as `# checked`, a NUL byte or a Ctrl-Z after it.
- A phrase never spans two events, but may be part of a longer word. So "arc" occurs in "search", though not in "Arc". If new logs word an event differently, `predict` counts it as 0, with no warning.
- A phrase that's listed twice is refused.
- A weight is written in digits alone, so `05` is 5, and `+5` and `5.0` are refused. An ordinary space or a tab has to come right after it. A fault's second line is refused even if both weights are the same. An empty weights file is allowed, and one that isn't UTF-8 is refused as a whole, with no line number.

### Which logs are read
- Training reads every file in and below a folder, except under names that begin with a dot. A file that has several names there, by symbolic or hard links, is one log.
- A symbolic link is judged by where it ends, even if it leaves its folder on the way. One that ends at a folder, at nothing or outside its own folder is refused, the last with `access is denied`. So a link can't lead from the logs folder out to the `--score-on` folder, or back.
- Logs are read in byte order of their paths, with symbolic links last, and one that has several names goes by the first. Copies are warned of in that order, and it decides which training log is the first with those bytes.
- If any log in either folder is malformed, has no fault or has two different faults, each such log is named once and nothing is trained. What's wrong with the `--score-on` folder comes first.

### The tree and its score
- Training is refused if fewer logs than the minimum leaf size are left after holding back. None are left if the `--score-on` folder is the logs folder, or contains it.
- The random draw is from all the logs, not from each fault in turn. The score's percentages are rounded down.
- A split that gains nothing isn't made. So a fault that only shows in two phrases together, with no sign in either alone, isn't found.
- A threshold is a whole number, and the lowest that divides the training logs that way. So if they have counts of 2 and 9, the rule is `<= 2`, and a new log with 3 goes to the high side.
- A leaf's mix lists the most logs times weight first, and then goes by name. Names are always compared in byte order. Only the mix shows that there was a tie for the likely fault.
- A weight does nothing if all its fault's logs are held back, and there's no warning.
- Gains are compared exactly for up to 2^26 training logs (67 million), whatever their weights. Beyond that the program may stop on an overflow, but won't choose a wrong split.

### Saving and predicting
- `--save` refuses the phrases file, the weights file and anything inside the two folders. It replaces any other file, even a log. A tree of 128 levels or more can be printed, but not saved. If a save fails, the tree isn't printed either.
- The warnings come as soon as the tree is grown, so they're given even if saving or printing it then fails.
- `predict` ignores a log's `fault:` lines, even if they're blank or disagree, so it takes two logs in one file for one trip. It carries on past a bad log, names it at the end and exits with 1.
