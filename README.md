# Fault Tree Trainer

A rail depot keeps a log of every trip that ended in a fault. The crew find the cause later, and label the log with it. When the next train comes in with a fault, they'd like its log to tell them where to look first.

`fault-tree` learns that from the labelled logs. It counts some phrases in each one, and grows a small decision tree on the counts, which it prints as rules that an engineer can read. Given a new log, it names the likely fault and shows the evidence.

## What you need

You need a folder of logs, like example/logs. A log is a UTF-8 text file with a timestamp and an event on each line. To label it, add a `fault:` line anywhere.

    2026-12-03T07:19:52Z pantograph arc
    2026-12-03 07:29:26 line voltage dip
    07:37 pantograph arc
    fault: iced wire

You also need a file of the phrases that are worth counting, with one on each line.

    $ cat example/phrases.txt
    pantograph arc
    line voltage dip
    door sensor timeout
    sensor timeout
    door reopened

Phrases are counted in the events only, letter for letter and with overlaps. So `door sensor timeout` also counts towards `sensor timeout`, and `retry retry` occurs twice in `retry retry retry`.

## Train, save and predict

Build the program with `stet release -o out/fault-tree`, and run these examples from this folder.

This command grows a tree from three quarters of the logs, holds back the rest to score it, and saves it in out/tree.json.

    $ out/fault-tree train example/logs --phrases example/phrases.txt --max-depth 3 --min-leaf 3 --hold-back 25 --save out/tree.json
    Trained on 18 logs, with 6 held back.

    if "pantograph arc" <= 1:
        -> door jam (6 logs: 6 door jam)
    else ("pantograph arc" > 1):
        if "line voltage dip" <= 1:
            -> worn carbon strip (7 logs: 7 worn carbon strip)
        else ("line voltage dip" > 1):
            -> iced wire (5 logs: 5 iced wire)

    Score on the held-back logs: 6 of 6 right (100%)
        door jam: 2 of 2 right (100%)
        iced wire: 3 of 3 right (100%)
        worn carbon strip: 1 of 1 right (100%)

Each `if` tests how many times a phrase occurs in a log. Each `->` is a leaf, which gives its likely fault and the mix of training logs that reached it. The score shows how the tree did on logs that it had never seen.

To find the likely fault in new logs, give `predict` the saved tree and one or more of them.

    $ out/fault-tree predict out/tree.json example/new/trip-25.log
    example/new/trip-25.log: iced wire
        "pantograph arc" occurs 4 times (> 1)
        "line voltage dip" occurs 2 times (> 1)
        the leaf holds 5 logs: 5 iced wire

`predict` refuses a log with no events, and the other logs still get their answers. That's one that's empty, or has only blank lines and `fault:` lines. A log with any event is answered, even if none of the phrases occurs in it.

The counting, the growing of the tree, the score and the evidence are [proved](#whats-proved) for every input. Finding and parsing the files, and printing the answers, are [only tested](#whats-only-tested).

## Options and warnings

These are the options of `train`.

| Option | Meaning | Default |
|-|-|-|
| `--phrases FILE` | The phrases to count, one on each line. Equal gains go to the one listed first. | required |
| `--weights FILE` | How much each fault counts. See [Weights](#weights). | all 1 |
| `--max-depth N` | The most splits on any path | 4 |
| `--min-leaf N` | The fewest training logs in any leaf | 2 |
| `--hold-back N` | The percentage of the logs to keep for the score, from 0 to 99, rounded down to whole logs | 20 |
| `--seed N` | Chooses which logs are held back. The same folder and seed give the same choice. | 1 |
| `--score-on FOLDER` | The logs to score on, in place of a random draw. See [Choosing the logs for the score](#choosing-the-logs-for-the-score). | drawn at random |
| `--save FILE` | Where to save the tree, with its phrases and weights | not saved |

A phrase that occurs in none of the logs, held back or not, may be misspelt. So each such phrase gets a line on standard error, in the order of the phrases file. The tree is still printed and saved, with all its phrases.

    fault-tree: warning: "line voltage dpi" occurs in no log

Either command exits with 1 if a file can't be read, used or written, or there are too few logs, and with 2 for a wrong command line, which includes giving an option twice.

## Weights

A tree that counts every log alike may never name a fault that's rare but serious. To make a fault count for more, list it in a weights file. Each line is a whole number from 1 to 100, then spaces or tabs, then the fault's name, letter for letter. A fault that isn't listed weighs 1.

    $ cat example/weights.txt
    3 iced wire

Each of that fault's training logs then counts 3 times, both in choosing the splits and in choosing a leaf's likely fault. `--min-leaf`, `--hold-back`, a leaf's mix and the score still count real logs. A saved tree keeps its weights, so `predict` doesn't need the file.

A weight has a price, which is false alarms. To see it, train with and without the weights. The same logs are held back both times, so the scores can be compared. Under each fault, the score lists what its logs were taken for. Without weights, this small tree misses every iced wire:

    $ out/fault-tree train example/logs --phrases example/phrases.txt --max-depth 1 --min-leaf 6 --hold-back 25
    ...
    Score on the held-back logs: 3 of 6 right (50%)
        door jam: 2 of 2 right (100%)
        iced wire: 0 of 3 right (0%)
            3 taken for worn carbon strip
        worn carbon strip: 1 of 1 right (100%)

    $ out/fault-tree train example/logs --phrases example/phrases.txt --max-depth 1 --min-leaf 6 --hold-back 25 --weights example/weights.txt
    Trained on 18 logs, with 6 held back.

    if "pantograph arc" <= 1:
        -> door jam (6 logs: 6 door jam)
    else ("pantograph arc" > 1):
        -> iced wire (12 logs: 5 iced wire at weight 3, 7 worn carbon strip)

    Score on the held-back logs: 5 of 6 right (83%)
        door jam: 2 of 2 right (100%)
        iced wire: 3 of 3 right (100%)
        worn carbon strip: 0 of 1 right (0%)
            1 taken for iced wire

The weighted fault's own row shows what was gained: 3 more iced wires are caught. The `taken for iced wire` lines under the other faults add up to its false alarms: 1, where there were none. Look at the other rows too, since a weight can move a split and so change other mistakes. The overall score often falls when the fault is rare.

Any other line in the file, or a fault that's listed twice, is refused. The first bad line is named, and nothing is trained. A listed fault that labels none of the logs, held back or not, gets a warning after those about phrases.

    fault-tree: warning: no log has the fault "iced wier"

Trees that were saved before there were weights still give the same answers. A build from before then refuses a weighted tree, but can read one whose faults all weigh 1.

## Choosing the logs for the score

The random draw often leaves a rare fault out of the score. To choose the logs yourself, such as the latest month's, put them in a folder and name it with `--score-on`.

    $ out/fault-tree train example/logs --phrases example/phrases.txt --score-on example/january
    Trained on 24 logs, with 3 held back.
    ...
    Score on the held-back logs: 2 of 3 right (66%)
        door jam: 1 of 1 right (100%)
        hot bearing: 0 of 1 right (0%)
            1 taken for door jam
        iced wire: 1 of 1 right (100%)

That folder's logs are then the held-back logs. A fault that was never trained on, like the hot bearing here, still gets its row and counts as wrong, as it does after a random draw. Nothing is drawn, so `--seed` has no effect, and giving `--hold-back` too is a wrong command line.

The folder is read like the logs folder. If it's missing or holds no logs, or a log in it is malformed or has no fault, nothing is trained or saved. `--save` can't name a file inside it.

No log is both trained on and scored. So the folder may be inside the logs folder, as in `train logs --score-on logs/december`, and the tree is then grown from the rest. But a copy is a second log, so move the chosen logs rather than copying them, or the score will flatter the tree. Each held-back log that has exactly the same bytes as a training log gets a warning, after any others. A copy that differs at all, even in its line endings, gets none, and copies aren't looked for without `--score-on`.

    fault-tree: warning: january/trip-26.log is a copy of logs/trip-26.log

## Limits

- Nothing marks the end of a log, so one that's cut short can't be told from a short trip. It's trained on or answered from the events that are left, and that answer may be wrong.
- A copy of a log counts as another log. So a stray backup such as `trip-04.log~` counts twice, and one of the pair may be trained on and the other scored.
- A labelled log with no events is trained on or scored with every count at 0, though `predict` refuses it. For every other log, the score agrees with what `predict` says.
- The limits in package.stet don't confine what the program reads. A link only counts as a log if it ends in its own folder, and to tell where it ends, the program has to be allowed to read anywhere. So it's the program's own code that keeps logs to their folders.

### Logs that change during a run

`train` lists the logs, reads them, and then checks that each is just as it was when it was listed. If one has been saved again, moved or removed, or has a new hard link or new permissions, it names the first such log, saves nothing and exits with 1. Run it again once the folders are quiet.

    fault-tree: logs/trip-07.log: it has changed since it was read

A new log that arrives after the listing is left for the next run, and hidden files can come and go. These limits are left:
- A change after that check isn't noticed. The answer is for the logs as they were, so a training log that's moved to the `--score-on` folder while the tree is being grown has still been trained on.
- A change is told by a file's inode number, size, number of links and times. One that keeps them all is missed, which can happen within a tick of the disk's clock (a few milliseconds, or 2 seconds on FAT), or on a network disk that caches them.
- Each folder is listed twice, in case a log is on the move. One that's missing from both listings counts as arriving later. That can happen if a program saves it by removing it first.
- A log that stays half written until the check is taken for a short trip.

### Speed

100,000 logs of 200 events each, with 200 phrases, train to depth 6 in about 8 seconds and 230 MB, with or without weights. A `--score-on` folder's logs take about as much memory each as the others, and looking for copies adds about a second for each gigabyte of logs. Counting is slowest where a phrase overlaps itself all along an event, since each occurrence is read separately. Counting `aa` in 50 MB of `a` takes 2.5 seconds.

## What's proved

These rules hold for any phrases, events, labels and weights, whenever the program gives an answer. The proofs begin after the files are found and parsed, and end before an answer is turned into text or written to disk. Those outer steps are [only tested](#whats-only-tested).

### Counting
- A phrase's count is the number of places where it starts in the log's events, overlapping or not. This relies on the proofs that come with Stet's `multi_search`.

### Holding logs back
- Each file that's listed is read just once, however many names are listed with its inode number, and is either trained on or held back. If one fails to be read, nothing is trained.
- Nothing is trained unless the check for changed logs passes, on all that was listed and after the last log is read. That it notices a change is only tested.
- The random draw holds back the share that was asked for. That the draw is fair is only tested.
- With `--score-on`, nothing is drawn, at least one log is held back, and a file that's recognized as being in both folders is read just once. Recognizing it, and that the held-back logs are exactly that folder's, are only tested.
- `train` grows the tree from exactly the logs that weren't held back, with the limits and weights that it was given, and scores it on exactly the others. That's the tree that it prints and saves.

### The tree
- Each split has the greatest Gini gain of those that leave at least `--min-leaf` logs on each side. In the gain, a log counts as many times as its fault's weight. Equal gains go to the phrase listed first, and then to the lower threshold.
- The tree stops only at the depth limit, or where no such split gains anything.
- No path is longer than the depth limit, and no leaf holds fewer logs than the minimum.
- A split's two sides together hold exactly its parent's logs, and each leaf's mix is that of the training logs that reach it.
- A leaf's likely fault is the one with the most logs times weight, and of those that tie, the first by name. It's proved that the score uses that fault, but only tested that the rules and `predict` print it.
- With `--min-leaf 1`, a weight of N gives the same splits as N copies of each of that fault's training logs would, and counts for as much in each leaf. That the two trees then name the same faults is only tested.
- A tree lists each of its training logs' faults once, in order of name, with the weight that was given for it. It lists no other fault.
- A saved tree reads back as the same tree.

### The score
- There's one row for each fault among the held-back logs, with the number of its logs and how many of them the tree gets right. The rows add up to all the held-back logs, and all the right answers.
- A row lists each other fault that its logs were taken for, and how often, with the most first and then by name. Its right answers and mistakes add up to its logs.

### Warnings
- `train` warns only when it has grown a tree. It then warns once of each phrase that occurs in no log, and after that of each weighted fault that labels no log, in the order that they were listed. Held-back logs count here too.
- Last, with `--score-on` and only then, it warns once of each held-back log whose bytes have the same SHA-256 digest as a training log's, and names the first such training log. No two different files are known to share a digest. Nothing else is warned of.

### Predicting
- `predict` counts the saved tree's phrases in each log, and follows that tree. A log has exactly one route to a leaf, and each step of the evidence is true of its counts.
- It never names a fault for a log in which it found no events.

## What's checked at run time

- Each time a tree is made or read, the program checks that it names only its own phrases and faults, that every leaf holds a log, that its faults are in order of name with no repeats, and that any weights are from 1 to 100, with one for each fault. A saved tree that breaks one of these is refused.
- Indexes and arithmetic are checked where they aren't proved. It isn't proved that the program never crashes.

## What's only tested

- All the logs in a folder are found, and several names that lead to one log are recognized.
- A run whose logs are saved again, moved, removed or added to gives an undisturbed run's answer or is refused. Each of those is tried before each of a run's file operations, and saving again is also tried on a real disk.
- A link only counts as a log if it ends in its own folder.
- The phrases file, the weights file, the command line and the logs are parsed correctly, which includes telling events from timestamps, labels and blank lines.
- The printed text is right, including the order of a leaf's mix, and the score's overall line and its percentages. For 3,000 logs, with four held-back shares and a chosen folder, each with and without weights, the rules, the score, the warnings and every prediction are compared with a separate version in exact fractions.
- `predict` answers for every well-formed log that has an event, agrees with the score, and gives no warnings.
- A tree that was saved before there were weights still opens.
- `--save` never writes over an input or into the logs folder or the `--score-on` folder, even through a link.
- A crash or a full disk during a save leaves the old tree or the new one.
