# Fault Tree Trainer

`fault-tree` counts event phrases in labelled trip logs, and grows a small decision tree on the counts. It prints the tree as nested rules, scores it on logs that it held back, and can save it to find the likely fault in new logs.

Build it with `stet release -o out/fault-tree`.

## Training

    $ out/fault-tree train example/logs --phrases example/phrases.txt --max-depth 3 --min-leaf 3 --hold-back 25 --save out/tree.json
    Trained on 18 logs, with 6 held back.

    if "pantograph arc" <= 1:
        -> door jam (6 logs: 6 door jam)
    else ("pantograph arc" > 1):
        if "line voltage dip" <= 1:
            -> worn carbon strip (7 logs: 7 worn carbon strip)
        else ("line voltage dip" > 1):
            -> iced wire (5 logs: 5 iced wire)

    Score on the held-back logs: 6 of 6 right (100%)
        door jam: 2 of 2 right (100%)
        iced wire: 3 of 3 right (100%)
        worn carbon strip: 1 of 1 right (100%)

| Option | Meaning | Default |
|-|-|-|
| `--phrases FILE` | The phrases to count, one on each line. Equal gains go to the one listed first. | required |
| `--max-depth N` | The most splits on any path | 4 |
| `--min-leaf N` | The fewest training logs in any leaf | 2 |
| `--hold-back N` | The percentage of the logs to keep for the score, from 0 to 99, rounded down to whole logs | 20 |
| `--seed N` | Chooses which logs are held back. The same folder and seed give the same choice. | 1 |
| `--save FILE` | Where to save the tree, with its phrases | not saved |

## Predicting

Give it a saved tree and one or more logs.

    $ out/fault-tree predict out/tree.json example/new/trip-25.log
    example/new/trip-25.log: iced wire
        "pantograph arc" occurs 4 times (> 1)
        "line voltage dip" occurs 2 times (> 1)
        the leaf holds 5 logs: 5 iced wire

Either command exits with 1 if a file can't be read, used or written, or there are too few logs, and with 2 for a wrong command line.

## Logs

A log is a UTF-8 text file with a timestamp and an event on each line. To label it, add a `fault:` line anywhere.

    2026-12-03T07:19:52Z pantograph arc
    2026-12-03 07:29:26 line voltage dip
    07:37 pantograph arc
    fault: iced wire

Phrases are counted in the events only, letter for letter and with overlaps. So `door sensor timeout` also counts towards `sensor timeout`, and `retry retry` occurs twice in `retry retry retry`.

## What's proved

These hold for any counts and labels.
- Each split has the greatest Gini gain of all those that leave enough logs on both sides. Equal gains go to the phrase listed first, and then to the lower threshold. The tree stops only at the depth limit, or where no such split gains anything.
- A split's two sides together hold exactly its parent's logs, and each leaf's mix is that of the training logs that reach it.
- No path is longer than the depth limit, and no leaf holds fewer logs than the minimum.
- A log has exactly one route to a leaf, and each step of the evidence is true of its counts. The likely fault is a commonest one in that leaf.
- Dividing the logs puts each in either the training share or the held-back share, at the size asked for.
- A tree's saved form reads back as the same tree.

## What's only tested

- Reading logs, and counting phrases. Counts are compared with a search at every position.
- The score, the printed text, and the commands that join the proved parts, including that held-back logs aren't trained on. The printed rules and predictions for 3,000 logs are compared with a separate version in exact fractions.
- That a crash or a full disk during a save leaves the old tree or the new one.
- That the program doesn't crash. Indexes and arithmetic are checked at run time where they aren't proved, and a saved tree is checked against its phrases and faults each time it's read.

100,000 logs of 200 events each, with 200 phrases, train to depth 6 in about 11 seconds and 220 MB.
