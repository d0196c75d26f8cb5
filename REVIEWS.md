# Reviews

## 2027-01-07, at 86dca7c

### What was tried
- 1,500 drawn depots against a separate version in exact fractions, with overlapping phrases, ties, weights, mixed line endings, and `--score-on` beside or inside the logs folder. The splits, likely faults, overall score, number of warnings and `predict` all agreed.
- About 50 odd log lines, odd names and weights, damaged saved trees, pipes, and `--save` aimed at the inputs through links, `..` and /dev/fd.
- Logs that were cut short, copied, linked, or replaced during a run.
- Size: 100,000 logs of 200 events (10 s and 230 MB to depth 6), 50,000 faults, 100,000 phrases, events of 20 MB, a tree 12,000 levels deep, and 40,000 logs in one `predict`. Nothing panicked or took over 20 s.

### Bugs, worst first
The second and third are run in a copy of example/.

**1. A log that's saved again during a run is both trained on and scored.** This needs the `--score-on` folder to be inside the logs folder. The window is about as long as reading that folder takes, which is 0.2 s here.

    mkdir -p logs/december; echo 'axle hot' > phrases
    for n in 1 2 3 4; do printf '06:00 door\nfault: door jam\n' > logs/$n.log; done
    { yes '06:00 door' | head -200; echo 'fault: door jam'; } > one
    for n in $(seq 9999); do cp one logs/december/$n.log; done
    printf '06:00 axle hot\nfault: hot bearing\n' > logs/december/0.log
    (sleep 0.1; sed -i '' logs/december/0.log) &   # the same text, saved as an editor or rsync would
    fault-tree train logs --phrases phrases --min-leaf 1 --score-on logs/december

- Right: `Trained on 4 logs, with 10,000 held back.` and `hot bearing: 0 of 1 right`, as without the `sed`, or else a refusal. Rule 5 in NOTES.md says that a log is never both, and that the held-back logs are exactly that folder's.
- Seen: `Trained on 5 logs, with 10,000 held back.`, a split on "axle hot", and `hot bearing: 1 of 1 right (100%)`, with exit code 0 and no warning. There are only 10,004 logs.
- A new log that arrives in logs/december in that window is trained on too, and isn't scored.
- Without `--score-on`, a log that has a symbolic link to it counts twice if it's saved again in the same way. 10,000 logs gave `Trained on 8,001 logs, with 2,000 held back.`

**2. A link to a log in the same folder can stop training.**

    ln -s ../logs/trip-01.log logs/latest
    fault-tree train logs --phrases phrases.txt

- Right: the same report as without the link. NOTES.md says that a file with several names in the folder is one log, and refuses only a link that leads to a folder, to nothing or out of the folder. This one ends at a log inside it.
- Seen: `fault-tree: logs/latest: access is denied` and exit code 1, after a paragraph that says the link points outside its folder, and advises editing package.stet or using `Path.any_links`.
- The same happens after `ln -s "$PWD/logs/trip-01.log" logs/latest`, if the working folder was reached through a link. Otherwise that link works.

**3. With `--save`, a missing folder is reported as forbidden,** if its parent is missing too.

    fault-tree train logs --phrases phrases.txt --score-on 2027/january --save tree.json

- Right: `fault-tree: 2027/january: no such file or folder`, as without `--save`. No permission is at fault.
- Seen: `Limits: denied a read of "2027", which package.stet doesn't list`, and then `fault-tree: 2027/january: access is denied`. The exit code is rightly 1, and nothing is saved. A missing logs folder does the same.

### For the owner to decide
Each of these was seen, and could hurt a user, but may be what's wanted. None gives a warning.
- **`--score-on` given twice uses only the last folder.** Someone who means two months gets a score for one. The first folder isn't protected either: `--score-on january --score-on february --save january/trip-26.log` replaced that log with the tree.
- **A copy of a log is a second log.** With january's logs also copied into the logs folder, and `--min-leaf 1`, the score rises from 2 of 3 to 3 of 3, and the hot bearing seems to be caught.
- **A labelled log with no events is scored, though `predict` refuses it.** A folder whose one log is just `fault: door jam` scores 1 of 1 right (100%). The ticket says that the two must agree. This is an open question in NOTES.md.
- **A log that's cut short is still used.** example/new/trip-25.log is an iced wire, but its first two lines give door jam, and its first five give worn carbon strip. A label that's cut short, such as `fault: iced wi`, becomes a new fault.
- **A weight does nothing if all its fault's logs are held back.** `50 hot bearing` with `--score-on january` saves the same tree as no weight does. The score shows 0 of 1, but not that the fault was never trained on. Choosing a rare fault's logs for the score makes this likelier.
- **Names that look alike are different faults.** That includes a doubled or no-break space inside a name, and the two ways of encoding é. A weight then applies to only one of them.
- **A zone that follows a space is part of the event.** In `2027-01-06 06:00:00 +0600 arc`, the phrase `06` is counted once.

## 2027-01-07, a second review, at 7158668
The code is the same as in the review above, so its findings still stand and aren't repeated.

### What was tried
- 600 drawn depots against the builds from before `--score-on` (4fa8ca1) and before weights (9e8e3eb). Reports and saved trees were the same as 4fa8ca1's, byte for byte. 9e8e3eb and this build read each other's unweighted trees alike, and 9e8e3eb refused the weighted ones.
- In those depots, the counts that `predict` prints against a plain search, with up to 300 overlapping phrases of up to 70 characters, including non-ASCII and control characters. All agreed.
- 3,000 seeds on 10 logs. Each log was held back from 567 to 630 times, where 600 is fair.
- Odd numbers and paths on the command line, file names that aren't UTF-8, folders 1,500 deep, link loops, named pipes, UTF-16, NUL bytes and 20 forms of timestamp.
- 200 rounds of three runs saving to one file, with one of them killed and `predict` reading it meanwhile, and a save that hit a file size limit. The saved tree was always whole.
- A full or closed output, and 50,000 errors or warnings sent to a slow reader. None of those lines was lost.
- Slow shapes: 2,000 phrases that each begin the next, a phrase of 200,000 letters, 30,000 Chinese phrases, 10,000 faults with 2,000 different counts, and 50,000 logs of noise to depth 1,000. Nothing panicked or took over 22 s.
- Many logs saved again during a run, which found the bug below. File permissions are still untried, since this ran as root.

### Bug
**Logs are silently left out if they're saved again during a run.** The first review's bug 1 counts a log twice, and needs a link or one folder inside the other. This one loses logs, and needs neither.

    mkdir logs; echo door > phrases
    for n in $(seq 10000); do printf '06:00 door\nfault: door jam\n' > logs/$n.log; done
    sed -i '' logs/*.log &   # saves each log again, with the same text
    sleep 0.1; fault-tree train logs --phrases phrases

- Right: `Trained on 8,000 logs, with 2,000 held back.`, or else a refusal. All 10,000 logs are there throughout, with the same text, and `ls` lists them all. Rule 5 in NOTES.md says that a log is trained on or held back, "never neither". README.md warns only that a log may count twice.
- Seen: `Trained on 7,992 logs, with 1,997 held back.`, with exit code 0 and no warning. Each of 15 runs lost from 11 to 58 logs.

With `--score-on`, saving just one log in each of two separate folders is enough, and it can change the tree. In another empty folder:

    mkdir logs december; echo 'axle hot' > phrases
    for n in 1 2 3 4; do printf '06:00 door\nfault: door jam\n' > logs/$n.log; done
    printf '06:00 axle hot\nfault: hot bearing\n' | tee logs/0.log > december/0.log
    { yes '06:00 door' | head -200; echo 'fault: door jam'; } > one
    for n in $(seq 9999); do cp one december/$n.log; done
    (sleep 0.1; sed -i '' december/0.log logs/0.log) &
    fault-tree train logs --phrases phrases --min-leaf 1 --score-on december --save tree.json

- Right: `Trained on 5 logs`, a split on "axle hot", and `hot bearing: 1 of 1 right`, as without the `sed`.
- Seen, in 6 of 10 runs: `Trained on 4 logs`, a single leaf of door jam, and `hot bearing: 0 of 1 right`, with exit code 0 and no warning. So the tree can never name a hot bearing.
- This was on ext4. It went wrong in exactly the runs where `ls -i` showed that logs/0.log had taken december/0.log's old inode number.

### For the owner to decide
Each of these follows README.md or NOTES.md, but could hurt a user, and none gives a warning. The first three are run in a copy of example/, after `fault-tree train logs --phrases phrases.txt --save tree.json`.
- **`predict` takes two logs in one file for one trip,** even if it has two different `fault:` lines, which `train` would refuse. trip-01.log (worn carbon strip) followed by trip-02.log (door jam) gives iced wire. A log that's written twice into one file changes its answer for 6 of the 24 logs.
- **A change of wording in new logs gives a confident wrong answer.** new/trip-25.log is an iced wire. With `Pantograph arc`, or two spaces between the words, it's a door jam, from a leaf of `7 logs: 7 door jam`. Matching letter for letter is settled, but only `train` warns of a phrase that's never found.
- **`--save` replaces a log that's outside the two folders.** `--save new/trip-25.log` overwrote that log with the tree, and exited with 0.
- **A count just above a threshold goes with logs that are far from it.** If hot bearings have "axle hot" twice and sensor faults have it 40 times, a new log with 3 is a sensor fault. The spec's "lower threshold" may mean this, or may mean only the lower of two different divisions.
- **A tie is reported like any other answer.** A leaf with 1 door jam and 1 hot bearing gives `door jam` on `predict`'s first line, only because d comes before h. The tie shows only in the leaf's mix.
- **A note after a label makes a new fault.** `fault: ice # checked by Jo` is a different fault from `ice`. So is `fault: ice` with NUL bytes or a Ctrl-Z right after it, as a crash or an old editor may leave.
