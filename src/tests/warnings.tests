// What `train` warns of, in what words and in what order.
import file_details
import system { any_path }
import server/scenarios { CommandResult, main_host, read_file, run_command, write_file }
import training/saved
import training/scoring { Percent }
import /src/main { with_files }
import ./drawn_logs { DrawnLogs, Few, write_log }
import ./fixtures {
  arc, autumn_rules, copy_warning, fault_warning, phrase_warning, refused, timeout, train_all,
  train_autumn, train_weighted, with_autumn, with_misspelt_weight, with_rare_fault, with_two_faults,
  write_december,
}

// Phrases that occur in no log.

test "train warns of a misspelt phrase, and still prints and saves the tree" with scenarios {
  with_two_faults("line voltage dpi\npantograph arc\n", () => {
    expect run_command("{train_all} --save tree") == CommandResult {
      stdout: """
        Trained on 4 logs, with 0 held back.

        if "pantograph arc" <= 0:
            -> door jam (2 logs: 2 door jam)
        else ("pantograph arc" > 0):
            -> iced wire (2 logs: 2 iced wire)

        No logs were held back, so there's no score.

        """,
      stderr: phrase_warning("line voltage dpi"),
    }

    expect saved.decode(read_file("tree") else "").phrases == ["line voltage dpi", "pantograph arc"]
  })
}

test "a phrase that's only in a label is warned of, and one that's just unused isn't"
    with scenarios {
  with_two_faults("pantograph arc\niced wire\n", () => {
    expect run_command("{train_all} --max-depth 0") == CommandResult {
      stdout: """
        Trained on 4 logs, with 0 held back.

        -> door jam (4 logs: 2 door jam, 2 iced wire)

        No logs were held back, so there's no score.

        """,
      stderr: phrase_warning("iced wire"),
    }
  })
}

test "the warnings name the phrases that no event has, in order, whatever is held back" (
  logs: DrawnLogs,
  percent: Percent,
  seed: u64,
  depth: Few,
) with scenarios {
  // The last two are only in a label and in a timestamp.
  with_two_faults("timeout\nrare\narc\nf0\n06", () => {
    for number, log in logs { write_log("all/{number}", log) }
    write_file("all/rare", "06:00 rarely\nfault: f0")

    var expected = ""
    if logs.all(log => log.timeouts == 0) { expected.add(phrase_warning("timeout")) }
    if logs.all(log => log.arcs == 0) { expected.add(phrase_warning("arc")) }

    options = "--min-leaf 1 --max-depth {depth} --hold-back {percent} --seed {seed}"
    outcome = run_command("train all --phrases phrases {options}")
    expect outcome.stderr == expected + phrase_warning("f0") + phrase_warning("06")
    expect outcome.exit_code == 0
  })
}

test "a warning shows the whole phrase, as the rules do" with scenarios {
  phrase =
    each("a\u{1b}[2Jb", "a\tb", "a\u{202e}b", "a\u{2028}b", "a\u{85}b", `"é\"`, "ab".repeat(600))
  with_two_faults(phrase, () => {
    stderr = run_command(train_all).stderr
    for number in [1, 2] {
      write_file("logs/{number}", "07:00 {phrase}\nfault: iced wire")
    }

    rule = run_command(train_all).stdout.lines()[2]
    expect stderr == phrase_warning(rule.trim_prefix(`if "`).trim_suffix(`" <= 0:`))
  })
}

// Weighted faults that label no log.

test "a misspelt fault is warned of, and a weight doesn't fill a leaf or win a tie" with scenarios {
  with_misspelt_weight(() => {
    expect run_command("{train_weighted} --hold-back 0 --min-leaf 2") == CommandResult {
      stdout: """
        Trained on 4 logs, with 0 held back.

        -> door jam (4 logs: 3 door jam, 1 hot bearing at weight 3)

        No logs were held back, so there's no score.

        """,
      stderr: phrase_warning("door sensor timeout") + fault_warning("hot baering"),
    }
  })
}

test "the warnings name the listed faults that no log has, in order, whatever is held back" (
  logs: DrawnLogs,
  percent: Percent,
  seed: u64,
) with scenarios {
  with_files([("phrases", "dpi"), ("weights", "9 f2\n1 F1\n1 f0\n100 f1")], () => {
    for number, log in logs { write_log("all/{number}", log) }

    absent = ["f2", "F1", "f0", "f1"].filter(name => logs.all(log => "f{log.fault}" != name))
    options = "--min-leaf 1 --hold-back {percent} --seed {seed}"
    outcome = run_command("train all --phrases phrases --weights weights {options}")
    expect outcome.stderr
      == phrase_warning("dpi") + absent.map(name => fault_warning(name)).join("")
    expect outcome.exit_code == 0
  })
}

test "a warning shows the whole fault, with no control characters" with scenarios {
  long = "ab".repeat(600)
  with_rare_fault(() => {
    write_file("weights.txt", "2 \u{1b}[2J{long}")
    expect run_command(train_weighted).stderr == fault_warning("\u{fffd}[2J{long}")
  })
}

// Chosen logs that are copies of training logs.

const hot_log = "2026-12-05 06:00 axle hot\n2026-12-05 06:01 axle hot\nfault: hot bearing\n"

test "a chosen log that's a copy of a training log is warned of, and still counts" with scenarios {
  with_autumn(() => {
    write_december("december")
    write_file("phrases.txt", "pantograph arc\naxle hot\n")
    for folder in ["autumn", "december"] { write_file("{folder}/10.log", hot_log) }
    expect run_command("{train_autumn} --min-leaf 1 --save tree.json") == CommandResult {
      stdout: """
        Trained on 7 logs, with 4 held back.

        if "pantograph arc" <= 1:
            if "axle hot" <= 0:
                -> door jam (3 logs: 3 door jam)
            else ("axle hot" > 0):
                -> hot bearing (1 log: 1 hot bearing)
        else ("pantograph arc" > 1):
            -> iced wire (3 logs: 3 iced wire)

        Score on the held-back logs: 3 of 4 right (75%)
            door jam: 1 of 1 right (100%)
            hot bearing: 1 of 1 right (100%)
            iced wire: 1 of 2 right (50%)
                1 taken for door jam

        """,
      stderr: copy_warning("december/10.log", "autumn/10.log"),
    }

    expect run_command("predict tree.json december/10.log") == CommandResult {
      stdout: """
        december/10.log: hot bearing
            "pantograph arc" occurs 0 times (<= 1)
            "axle hot" occurs 2 times (> 0)
            the leaf holds 1 log: 1 hot bearing

        """,
    }
  })
}

test "a copy is warned of when the --score-on folder is inside the logs folder" with scenarios {
  with_autumn(() => {
    write_december("autumn/december")
    write_file("phrases.txt", "pantograph arc\naxle hot\n")
    write_file("autumn/december/11.log", hot_log)
    write_file("autumn/december/week-2/10.log", "{arc}{arc}fault: iced wire\n")
    expect run_command("train autumn --phrases phrases.txt --score-on autumn/december")
      == CommandResult {
        stdout: """
          Trained on 6 logs, with 5 held back.

          if "pantograph arc" <= 1:
              -> door jam (3 logs: 3 door jam)
          else ("pantograph arc" > 1):
              -> iced wire (3 logs: 3 iced wire)

          Score on the held-back logs: 3 of 5 right (60%)
              door jam: 1 of 1 right (100%)
              hot bearing: 0 of 1 right (0%)
                  1 taken for door jam
              iced wire: 2 of 3 right (66%)
                  1 taken for door jam

          """,
        stderr: copy_warning("autumn/december/week-2/10.log", "autumn/4.log"),
      }
  })
}

// These all have the same counts and fault, and the first two have the same size.
table Spelling | text: Str {
  plain        | "07:00 arc\nfault: ice\n"
  later        | "07:01 arc\nfault: ice\n"
  crlf         | "07:00 arc\r\nfault: ice\r\n"
  marked       | "\u{feff}07:00 arc\nfault: ice\n"
  unfinished   | "07:00 arc\nfault: ice"
}

// A log in both folders has a hard link in each.
type Side = training | held_back | both
data PlacedLog { spelling: Spelling, side: Side, has_alias: Bool }
type PlacedLogs = List<PlacedLog> where it.size <= 10

test "a held-back log is warned of once if, and only if, a training log has its bytes" (
  logs: PlacedLogs,
  is_inside: Bool,
) with scenarios {
  month = if is_inside { "logs/month" } else { "month" }
  with_files([("phrases", "arc"), ("logs/own", "07:00 arc\nfault: trained")], () => {
    write_file("{month}/own", "fault: scored")
    var expected = ""
    for number, log in logs {
      name = if log.side is :training { "logs/{number}" } else { "{month}/{number}" }
      write_file(name, log.spelling.text)
      main_host().run_function(() => {
        if log.has_alias {
          file_details.make_hard_link(any_path(name), any_path("{name}-alias"))
        }

        if log.side is :both { file_details.make_hard_link(any_path(name), "logs/{number}") }
      })

      original =
        logs.find_where(other => other.side is :training and other.spelling == log.spelling)
      if log.side is not :training and original is some(first) {
        expected.add(copy_warning(name, "logs/{first}"))
      }
    }

    command = "train logs --phrases phrases --min-leaf 1"
    outcome = run_command("{command} --score-on {month}")
    expect outcome.stderr == expected and outcome.exit_code == 0
    expect run_command("{command} --hold-back 50").stderr == ""
  })
}

test "a warning shows both logs' whole names, with no control characters" with scenarios {
  long = "{"ab".repeat(100)}/".repeat(6)
  with_autumn(() => {
    write_december("december")
    for folder in ["autumn", "december"] { write_file("{folder}/{long}\u{1b}\n", "fault: ice") }
    shown = "{long}\u{fffd}\u{fffd}"
    expect run_command(train_autumn).stderr == copy_warning("december/{shown}", "autumn/{shown}")
  })
}

// When the warnings are given, and in what order.

test "phrases are warned of first, then faults and then copies, each in order" with scenarios {
  files = [
    ("phrases", "wheel slp\narc\ndpi\n"),
    ("weights.txt", "5 hot baering\n2 iced wire\n1 air leak\n"),
    ("logs/1.log", "07:00 departed\nfault: door jam\n"),
    ("logs/2.log", "07:00 door open\nfault: door jam\n"),
    ("logs/3.log", "07:00 arc\nfault: iced wire\n"),
    ("logs/4.log", "07:00 arc\n07:00 arc\nfault: iced wire\n"),
    ("december/1.log", "07:00 arc\n07:00 arc\nfault: iced wire\n"),
    ("december/2.log", "07:00 arc\n07:00 door open\nfault: door jam\n"),
    ("december/3.log", "07:00 departed\nfault: door jam\n"),
  ]
  with_files(files, () => {
    expect run_command("{train_weighted} --score-on december") == CommandResult {
      stdout: """
        Trained on 4 logs, with 3 held back.

        if "arc" <= 0:
            -> door jam (2 logs: 2 door jam)
        else ("arc" > 0):
            -> iced wire (2 logs: 2 iced wire at weight 2)

        Score on the held-back logs: 2 of 3 right (66%)
            door jam: 1 of 2 right (50%)
                1 taken for iced wire
            iced wire: 1 of 1 right (100%)

        """,
      stderr: phrase_warning("wheel slp")
        + phrase_warning("dpi")
        + fault_warning("hot baering")
        + fault_warning("air leak")
        + copy_warning("december/1.log", "logs/4.log")
        + copy_warning("december/3.log", "logs/1.log"),
    }
  })
}

test "a chosen log counts for the warnings, and its fault has a row even if it's new"
    with scenarios {
  with_autumn(() => {
    write_file("phrases.txt", "pantograph arc\ndoor sensor timeout\naxle hot\nwheel slp\n")
    write_file("december/7.log", "{timeout}fault: door jam\n")
    write_file("december/week-2/8.log", "06:00 axle hot\n06:01 axle hot\nfault: hot bearing\n")
    write_file("december/week-2/9.log", "06:00 axle hot\n{arc}{arc}fault: hot bearing\n")
    write_file("december/.notes", "not a log\n")
    stdout = autumn_rules + """
      Score on the held-back logs: 1 of 3 right (33%)
          door jam: 1 of 1 right (100%)
          hot bearing: 0 of 2 right (0%)
              1 taken for door jam
              1 taken for iced wire

      """
    copied = copy_warning("december/7.log", "autumn/1.log")
    expect run_command("{train_autumn} --seed 7")
      == CommandResult { stdout, stderr: phrase_warning("wheel slp") + copied }

    write_file("weights.txt", "5 hot bearing\n5 air leak\n")
    expect run_command("{train_autumn} --weights weights.txt") == CommandResult {
      stdout,
      stderr: phrase_warning("wheel slp") + fault_warning("air leak") + copied,
    }
  })
}

test "there are warnings only if a tree is grown, even one that can't be saved" with scenarios {
  with_two_faults("dpi\n", () => {
    expect run_command("{train_all} --save gone/tree") == CommandResult {
      exit_code: 1,
      stderr: phrase_warning("dpi") + refused("gone/tree: no such file or folder").stderr,
    }

    expect run_command("{train_all} --min-leaf 5")
      == refused("can't train on 4 logs, with 0 held back, since --min-leaf is 5")
    write_file("logs/5", "")
    expect run_command(train_all) == refused(`logs/5: there's no "fault: NAME" line`)
  })
}

test "faults are warned of only if a tree is grown, even one that can't be saved" with scenarios {
  with_misspelt_weight(() => {
    expect run_command("{train_weighted} --save gone/tree").stderr
      == phrase_warning("door sensor timeout")
        + fault_warning("hot baering")
        + refused("gone/tree: no such file or folder").stderr
    expect run_command("{train_weighted} --min-leaf 5")
      == refused("can't train on 4 logs, with 0 held back, since --min-leaf is 5")
  })
}

test "copies are warned of last, and only if a tree is grown, even one that can't be saved"
    with scenarios {
  with_autumn(() => {
    write_december("december")
    write_file("phrases.txt", "dpi")
    write_file("weights.txt", "2 ice")
    for folder in ["autumn", "december"] { write_file("{folder}/10.log", hot_log) }
    expect run_command("{train_autumn} --weights weights.txt --save gone/tree").stderr
      == phrase_warning("dpi")
        + fault_warning("ice")
        + copy_warning("december/10.log", "autumn/10.log")
        + refused("gone/tree: no such file or folder").stderr
    expect run_command("{train_autumn} --min-leaf 8")
      == refused("can't train on 7 logs, with 4 held back, since --min-leaf is 8")
  })
}
