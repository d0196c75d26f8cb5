# Fault Tree Trainer

`fault-tree` counts event phrases in labelled trip logs, and grows a small decision tree on the counts. It prints the tree as nested rules, scores it on logs that it held back, and can save it to find the likely fault in new logs.

Build it with `stet release -o out/fault-tree`.

## Training

    $ out/fault-tree train example/logs --phrases example/phrases.txt --max-depth 3 --min-leaf 3 --hold-back 25 --save out/tree.json
    Trained on 18 logs, with 6 held back.

    if "pantograph arc" <= 1:
        -> door jam (6 logs: 6 door jam)
    else ("pantograph arc" > 1):
        if "line voltage dip" <= 1:
            -> worn carbon strip (7 logs: 7 worn carbon strip)
        else ("line voltage dip" > 1):
            -> iced wire (5 logs: 5 iced wire)

    Score on the held-back logs: 6 of 6 right (100%)
        door jam: 2 of 2 right (100%)
        iced wire: 3 of 3 right (100%)
        worn carbon strip: 1 of 1 right (100%)

| Option | Meaning | Default |
|-|-|-|
| `--phrases FILE` | The phrases to count, one on each line. Equal gains go to the one listed first. | required |
| `--max-depth N` | The most splits on any path | 4 |
| `--min-leaf N` | The fewest training logs in any leaf | 2 |
| `--hold-back N` | The percentage of the logs to keep for the score, from 0 to 99, rounded down to whole logs | 20 |
| `--seed N` | Chooses which logs are held back. The same folder and seed give the same choice. | 1 |
| `--save FILE` | Where to save the tree, with its phrases | not saved |

A phrase that occurs in none of the logs, held back or not, may be misspelt. So each such phrase gets a line on standard error, in the order of the phrases file. The tree is still printed and saved, with all its phrases.

    fault-tree: warning: "line voltage dpi" occurs in no log

## Predicting

Give it a saved tree and one or more logs.

    $ out/fault-tree predict out/tree.json example/new/trip-25.log
    example/new/trip-25.log: iced wire
        "pantograph arc" occurs 4 times (> 1)
        "line voltage dip" occurs 2 times (> 1)
        the leaf holds 5 logs: 5 iced wire

A log with no events is refused, and the other logs still get their answers. That's one that's empty, or has only blank lines and `fault:` lines. A log with any event is answered, even if none of the phrases occurs in it.

Nothing marks the end of a log, so one that's cut short can't be told from a short trip. It's answered from the events that are left, and that answer may be wrong.

Either command exits with 1 if a file can't be read, used or written, or there are too few logs, and with 2 for a wrong command line.

## Logs

A log is a UTF-8 text file with a timestamp and an event on each line. To label it, add a `fault:` line anywhere.

    2026-12-03T07:19:52Z pantograph arc
    2026-12-03 07:29:26 line voltage dip
    07:37 pantograph arc
    fault: iced wire

Phrases are counted in the events only, letter for letter and with overlaps. So `door sensor timeout` also counts towards `sensor timeout`, and `retry retry` occurs twice in `retry retry retry`.

## What's proved

These hold for any phrases, events and labels, whenever the program gives an answer.
- A phrase's count is the number of places where it starts in the log's events, overlapping or not. This relies on the proofs that come with Stet's `multi_search`. Picking the events out of a file is only tested.
- Each split has the greatest Gini gain of all those that leave enough logs on both sides. Equal gains go to the phrase listed first, and then to the lower threshold. The tree stops only at the depth limit, or where no such split gains anything.
- A split's two sides together hold exactly its parent's logs, and each leaf's mix is that of the training logs that reach it.
- No path is longer than the depth limit, and no leaf holds fewer logs than the minimum.
- A log has exactly one route to a leaf, and each step of the evidence is true of its counts. The likely fault is the commonest in that leaf, and of those that tie, the first by name.
- A trained tree lists exactly its training logs' faults, in order of name and with no repeats.
- Dividing the logs puts each in either the training share or the held-back share, at the size asked for. That the draw is fair is only tested.
- The score has one row for each fault among the held-back logs. A row has the number of those logs, and how many of them the tree gets right. The rows add up to all the held-back logs, and all the right answers.
- `train` grows the tree from exactly the logs that weren't held back, within the limits that it was given, and scores it on exactly the others. Any tree that it saves or writes as rules is that one. It trains nothing if it fails to read a log.
- Whenever `train` grows a tree, and only then, it warns once of each phrase whose count is 0 in all the logs, held back or not, and of no other. The warnings are in the order of the phrases.
- `predict` follows the saved tree, with the counts of that tree's phrases in the log that it has just read.
- `predict` never names a fault for a log in which it found no events. Telling events from blank lines and labels is only tested.
- A tree's saved form reads back as the same tree.

The proofs begin at the phrases, events and labels that were parsed, and end at the values that are turned into text or handed over to be saved.

## What's checked at run time

- Each time a tree is made or read, that it names only its own phrases and faults, that every leaf holds a log, and that its faults are in order of name with no repeats. A saved tree that breaks one of these is refused.
- Indexes and arithmetic, where they aren't proved. It isn't proved that the program never crashes.

## What's only tested

- Finding the logs in a folder, and reading each just once even if links lead to it. A copy of a log counts as another log, so one may be trained on and the other scored.
- Parsing logs, the phrases file and the command line.
- The printed text, including the score's overall line and its percentages. For 3,000 logs and four held-back shares, the rules, the score, the warnings and every prediction are compared with a separate version in exact fractions.
- That `predict` answers for every well-formed log that has an event, and gives no warnings.
- That `--save` never writes over an input or into the logs folder, even through a link.
- That a crash or a full disk during a save leaves the old tree or the new one.

## Speed

100,000 logs of 200 events each, with 200 phrases, train to depth 6 in about 8 seconds and 230 MB. Counting is slowest where a phrase overlaps itself all along an event, since each occurrence is read separately. Counting `aa` in 50 MB of `a` takes 2.5 seconds.
