// These tests run the real main on a simulated machine. tests/fixtures.tests has the folders that
// they start from.
import server/scenarios {
  CommandResult, read_file, remove_file, run_command, start_command, write_file,
}
import ./tests/drawn_logs { DrawnLogs, is_predicted_right, write_log }
import ./tests/fixtures {
  arc, autumn_rules, december_score, full_tree, heat, make_link, phrase_warning, refused, timeout,
  train_all, train_autumn, train_weighted, with_autumn, with_confusable_faults, with_depot,
  with_no_logs, with_rare_fault, with_two_faults, write_december,
}

pub fn with_files(files: [(Str, Str)], scene: fn()) {
  scenarios.run(
    main,
    autostart: false,
    files: files.map(((name, text)) => (name, text.bytes)),
    scene,
  )
}

test "train prints nested rules" with scenarios {
  with_depot(() => {
    expect run_command("{train_all} --min-leaf 1") == CommandResult { stdout: full_tree }
  })
}

test "either limit leaves a leaf with a mix of faults" with scenarios {
  rules_text = """
    Trained on 5 logs, with 0 held back.

    if "pantograph arc" <= 1:
        -> door jam (3 logs: 2 door jam, 1 worn strip)
    else ("pantograph arc" > 1):
        -> iced wire (2 logs: 2 iced wire)

    No logs were held back, so there's no score.

    """
  with_depot(() => {
    expect run_command("{train_all} --min-leaf 1 --max-depth 1").stdout == rules_text
    expect run_command("{train_all} --min-leaf 2").stdout == rules_text
  })
}

test "a leaf lists its commonest fault first, and control characters are replaced" with scenarios {
  with_depot(() => {
    write_file("logs/4", "fault: a\u{1b}[2J")
    expect run_command("{train_all} --max-depth 0").stdout.lines()[2]
      == "-> iced wire (5 logs: 2 iced wire, 1 a\u{fffd}[2J, 1 door jam, 1 worn strip)"
  })
}

test "held-back logs are scored, and aren't trained on" with scenarios {
  with_no_logs(() => {
    // Each log has a fault of its own, so a tree can only be right about one that it has seen.
    for number in 0..10 {
      write_file("unique/{number}", "{"06:00 pantograph arc\n".repeat(number)}fault: f{number}")
    }

    report = run_command("train unique --phrases phrases --min-leaf 1 --max-depth 9").stdout
    expect report.starts_with("Trained on 8 logs, with 2 held back.\n")
    expect report.contains("\nScore on the held-back logs: 0 of 2 right (0%)\n")
    expect report
      != run_command("train unique --phrases phrases --min-leaf 1 --max-depth 9 --seed 2").stdout
    for number in 0..10 {
      expect report.contains("-> f{number} ") != report.contains("f{number}: 0 of 1 right")
    }
  })
}

test "holding logs back is like training without them, and then predicting them" (
  logs: DrawnLogs,
  percent: Percent,
  seed: u64,
) with scenarios {
  with_no_logs(() => {
    options = "--phrases phrases --min-leaf 1 --seed {seed}"
    for number, log in logs {
      write_log("all/{number}", log)
      write_file("twins/{number}", "fault: twin {number}")
    }

    // The same places are drawn in both folders, and here the score names each one.
    draw = run_command("train twins {options} --hold-back {percent}").stdout
    var held_back = List<Size>()
    for number, log in logs {
      if draw.contains("twin {number}: 0 of 1") {
        held_back.push(number)
      } else {
        write_log("rest/{number}", log)
      }
    }

    expect held_back.size == logs.size * percent / 100
    report = run_command("train all {options} --hold-back {percent} --save scored").stdout
    expect run_command("train rest {options} --hold-back 0 --save plain").exit_code == 0
    expect read_file("scored") == read_file("plain")
    if held_back.is_empty() { return }

    right = held_back.count(number => is_predicted_right("plain", "all/{number}", logs[number]))
    expect report.contains("\nScore on the held-back logs: {right} of {held_back.size} right")
  })
}

test "the options' defaults are those in README.md" with scenarios {
  with_no_logs(() => {
    for number in 0..30 {
      write_file("unique/{number}", "{"06:00 pantograph arc\n".repeat(number)}fault: f{number}")
    }

    options = "--max-depth 4 --min-leaf 2 --hold-back 20 --seed 1"
    report = run_command("train unique --phrases phrases {options}").stdout
    expect run_command("train unique --phrases phrases")
      == CommandResult { stdout: report, stderr: phrase_warning("door sensor timeout") }
  })
}

test "train reads files whose lines end in CR alone" with scenarios {
  name = each("phrases", "logs/1")
  with_depot(() => {
    write_file(name, (read_file(name) else "").replace("\n", "\r"))
    expect run_command("{train_all} --min-leaf 1") == CommandResult { stdout: full_tree }
  })
}

test "a no-break space after a phrase or a fault is ignored" with scenarios {
  (name, word) = each(("phrases", "arc"), ("logs/1", "wire"))
  with_depot(() => {
    write_file(name, (read_file(name) else "").replace("{word}\n", "{word}\u{a0}\n"))
    expect run_command("{train_all} --min-leaf 1") == CommandResult { stdout: full_tree }
  })
}

test "two lists of phrases can be joined, each with its byte-order mark" with scenarios {
  with_depot(() => {
    write_file("phrases", "\u{feff}pantograph arc\r\n\u{feff}door sensor timeout\r\n")
    expect run_command("{train_all} --min-leaf 1") == CommandResult { stdout: full_tree }
  })
}

test "hidden files aren't logs" with scenarios {
  with_depot(() => {
    for name in [".DS_Store", ".git/HEAD", "older/.swap"] { write_file("logs/{name}", "junk") }
    expect run_command("{train_all} --min-leaf 1").stdout == full_tree
  })
}

test "every bad log is named, and nothing is trained" with scenarios {
  with_depot(() => {
    write_file("logs/1", "06:00 arc\n")
    write_file("logs/2", "fault: ice\n06:00\n")
    write_file("logs/3", [0xff])
    write_file("logs/older/5", "")
    expect run_command(train_all) == CommandResult {
      exit_code: 1,
      stderr: """
        fault-tree: logs/1: there's no "fault: NAME" line
        fault-tree: logs/2:2: there's no event after the timestamp
        fault-tree: logs/3: it isn't UTF-8 text
        fault-tree: logs/older/5: there's no "fault: NAME" line

        """,
    }
  })
}

test "missing files, bad phrases and too few logs are refused" with scenarios {
  with_depot(() => {
    expect run_command("train x --phrases phrases") == refused("x: no such file or folder")
    expect run_command("train logs --phrases x") == refused("x: no such file or folder")
    expect run_command("{train_all} --min-leaf 6")
      == refused("can't train on 5 logs, with 0 held back, since --min-leaf is 6")
    write_file("phrases", "arc\narc\n")
    expect run_command(train_all) == refused("phrases: \"arc\" is listed twice")
  })
}

test "no name from a file reaches the terminal with a control character in it" with scenarios {
  with_no_logs(() => {
    write_file("phrases", "a\u{1b}rc")
    for number in 0..8 {
      write_file(
        "odd/{number}",
        "{"06:00 a\u{1b}rc\n".repeat(number % 2)}fault: f\u{1b}{number % 2}",
      )
    }

    write_file("new\u{1b}", "06:00 a\u{1b}rc")
    report = run_command("train odd --phrases phrases --min-leaf 1 --save tree").stdout
    answer = run_command("predict tree new\u{1b}").stdout
    for text in [report, answer] {
      expect text.contains("a\u{fffd}rc") and not text.contains("\u{1b}")
    }
  })
}

test "train still uses a labelled log with no events" with scenarios {
  with_two_faults("pantograph arc\n", () => {
    write_file("logs/5", "fault: door jam\n")
    expect run_command(train_all) == CommandResult {
      stdout: """
        Trained on 5 logs, with 0 held back.

        if "pantograph arc" <= 0:
            -> door jam (3 logs: 3 door jam)
        else ("pantograph arc" > 0):
            -> iced wire (2 logs: 2 iced wire)

        No logs were held back, so there's no score.

        """,
    }
  })
}

test "the score says what each fault was taken for" with scenarios {
  with_confusable_faults(() => {
    expect run_command("train logs --phrases phrases --hold-back 50") == CommandResult {
      stdout: """
        Trained on 10 logs, with 10 held back.

        if "door sensor timeout" <= 0:
            -> air leak (4 logs: 3 air leak, 1 hot bearing)
        else ("door sensor timeout" > 0):
            if "axle temperature high" <= 0:
                -> door jam (2 logs: 2 door jam)
            else ("axle temperature high" > 0):
                -> door jam (4 logs: 3 door jam, 1 hot bearing)

        Score on the held-back logs: 6 of 10 right (60%)
            air leak: 2 of 3 right (66%)
                1 taken for door jam
            door jam: 4 of 5 right (80%)
                1 taken for air leak
            hot bearing: 0 of 2 right (0%)
                1 taken for air leak
                1 taken for door jam

        """,
    }
  })
}

test "a weight gets a rare fault named, in the rules and by the saved tree" with scenarios {
  with_rare_fault(() => {
    expect run_command("{train_weighted} --hold-back 0 --max-depth 1 --save tree")
      == CommandResult {
        stdout: """
          Trained on 10 logs, with 0 held back.

          if "axle temperature high" <= 0:
              -> air leak (5 logs: 3 air leak, 2 door jam)
          else ("axle temperature high" > 0):
              -> hot bearing (5 logs: 2 hot bearing at weight 5, 3 door jam)

          No logs were held back, so there's no score.

          """,
      }

    write_file("new.log", "07:00 departed\n{timeout}{heat}{heat}")
    expect run_command("predict tree new.log") == CommandResult {
      stdout: """
        new.log: hot bearing
            "axle temperature high" occurs 2 times (> 0)
            the leaf holds 5 logs: 2 hot bearing at weight 5, 3 door jam

        """,
    }
  })
}

test "the score shows a weight's price, in real logs" with scenarios {
  with_confusable_faults(() => {
    write_file("weights.txt", "5 hot bearing\n")
    expect run_command("{train_weighted} --hold-back 50") == CommandResult {
      stdout: """
        Trained on 10 logs, with 10 held back.

        if "axle temperature high" <= 0:
            if "door sensor timeout" <= 0:
                -> air leak (3 logs: 3 air leak)
            else ("door sensor timeout" > 0):
                -> door jam (2 logs: 2 door jam)
        else ("axle temperature high" > 0):
            -> hot bearing (5 logs: 2 hot bearing at weight 5, 3 door jam)

        Score on the held-back logs: 5 of 10 right (50%)
            air leak: 1 of 3 right (33%)
                1 taken for door jam
                1 taken for hot bearing
            door jam: 2 of 5 right (40%)
                2 taken for hot bearing
                1 taken for air leak
            hot bearing: 2 of 2 right (100%)

        """,
    }
  })
}

test "weights of 1 change nothing" with scenarios {
  with_confusable_faults(() => {
    write_file("weights.txt", each("", "1 hot bearing\n1 door jam\n1 air leak"))
    expect run_command("{train_weighted} --save weighted")
      == run_command("train logs --phrases phrases --save plain")
    expect read_file("weighted") == read_file("plain")
    expect read_file("plain") is some(contents) and not contents.contains("weights")
  })
}

test "a bad or missing weights file is refused, and nothing is trained" with scenarios {
  (line, problem) = each(
    ("101 door jam", "expected a whole number from 1 to 100, then spaces or tabs, then a fault"),
    ("7", "there's no fault after the weight"),
    ("3 hot bearing", "the fault is listed twice"),
  )
  with_rare_fault(() => {
    write_file("weights.txt", "3 hot bearing\n\n{line}\n")
    expect run_command("{train_weighted} --save tree") == refused("weights.txt:3: {problem}")
    expect run_command("{train_all} --weights x --save tree")
      == refused("x: no such file or folder")
    expect read_file("tree") is none
  })
}

test "--score-on scores the chosen logs, as predict answers for them" with scenarios {
  with_autumn(() => {
    write_december("december")
    expect run_command("{train_autumn} --save tree.json")
      == CommandResult { stdout: autumn_rules + december_score }
    expect run_command("predict tree.json december/7.log december/8.log december/9.log")
      == CommandResult {
        stdout: """
          december/7.log: door jam
              "pantograph arc" occurs 0 times (<= 1)
              the leaf holds 3 logs: 3 door jam
          december/8.log: iced wire
              "pantograph arc" occurs 4 times (> 1)
              the leaf holds 3 logs: 3 iced wire
          december/9.log: door jam
              "pantograph arc" occurs 1 time (<= 1)
              the leaf holds 3 logs: 3 door jam

          """,
      }
  })
}

test "--hold-back can't be given with --score-on, whatever its number" with scenarios {
  with_autumn(() => {
    write_december("december")
    outcome = run_command("{train_autumn} --hold-back {each(0, 20, 99)}")
    expect outcome.exit_code == 2 and outcome.stdout == ""
    expect outcome.stderr.contains("--hold-back can't be given with --score-on")
  })
}

test "chosen logs show a weight's gain as well as its price" with scenarios {
  hot = "06:00 axle hot\n"
  with_files([("phrases.txt", "axle hot\n"), ("weights.txt", "5 hot bearing\n")], () => {
    write_file("autumn/1.log", "{timeout}fault: door jam\n")
    write_file("autumn/2.log", "{timeout}{timeout}fault: door jam\n")
    write_file("autumn/3.log", "{timeout}{hot}fault: door jam\n")
    write_file("autumn/4.log", "{hot}{timeout}{timeout}fault: door jam\n")
    write_file("autumn/5.log", "{hot}fault: hot bearing\n")
    write_file("december/6.log", "{hot}{hot}fault: hot bearing\n")
    write_file("december/7.log", "{timeout.repeat(3)}fault: door jam\n")
    write_file("december/8.log", "{timeout}{hot}{timeout}fault: door jam\n")
    expect run_command("{train_autumn} --weights weights.txt") == CommandResult {
      stdout: """
        Trained on 5 logs, with 3 held back.

        if "axle hot" <= 0:
            -> door jam (2 logs: 2 door jam)
        else ("axle hot" > 0):
            -> hot bearing (3 logs: 1 hot bearing at weight 5, 2 door jam)

        Score on the held-back logs: 2 of 3 right (66%)
            door jam: 1 of 2 right (50%)
                1 taken for hot bearing
            hot bearing: 1 of 1 right (100%)

        """,
    }
  })
}

test "a chosen log with no events is scored with every count at 0" with scenarios {
  with_autumn(() => {
    write_december("december")
    write_file("december/7.log", "fault: door jam\n")
    expect run_command(train_autumn) == CommandResult { stdout: autumn_rules + december_score }
  })
}

test "the bad logs in both folders are named, and nothing is trained or saved" with scenarios {
  with_autumn(() => {
    write_december("december")
    write_file("december/9.log", arc)
    unlabelled = refused(`december/9.log: there's no "fault: NAME" line`)
    expect run_command("{train_autumn} --save tree.json") == unlabelled

    for name in ["december/week-2/10.log", "autumn/1.log"] { write_file(name, "06:00\n") }
    expect run_command("{train_autumn} --save tree.json") == CommandResult {
      exit_code: 1,
      stderr: unlabelled.stderr + """
        fault-tree: december/week-2/10.log:1: there's no event after the timestamp
        fault-tree: autumn/1.log:1: there's no event after the timestamp

        """,
    }

    expect read_file("tree.json") is none
  })
}

test "a --score-on folder that's missing or holds no logs is refused" with scenarios {
  (file, problem) = each(
    ("november/7.log", "no such file or folder"),
    ("december", "it isn't a folder"),
    ("december/.notes", "there are no logs to score on"),
  )
  with_autumn(() => {
    write_file(file, "not a log\n")
    expect run_command("{train_autumn} --save tree.json") == refused("december: {problem}")
    expect read_file("tree.json") is none
  })
}

test "chosen logs that are inside the logs folder aren't trained on" with scenarios {
  train_rest = "train autumn --phrases phrases.txt --score-on autumn/december"
  with_autumn(() => {
    write_december("autumn/december")
    expect run_command(train_rest) == CommandResult { stdout: autumn_rules + december_score }

    write_file("autumn/december/9.log", arc)
    expect run_command(train_rest)
      == refused(`autumn/december/9.log: there's no "fault: NAME" line`)
  })
}

test "nothing is left to train on if the --score-on folder has all the logs" with scenarios {
  folder = each("autumn", "autumn/december")
  with_autumn(() => {
    write_december("autumn/december")
    expect run_command("train {folder} --phrases phrases.txt --score-on autumn")
      == refused("can't train on 0 logs, with 9 held back, since --min-leaf is 2")
  })
}

test "--score-on is like training without the chosen logs, and then predicting them" (
  training: DrawnLogs,
  chosen: DrawnLogs,
  is_inside: Bool,
  seed: u64,
) with scenarios {
  with_no_logs(() => {
    write_file("weights", "3 f1")
    options = "--phrases phrases --weights weights --min-leaf 1"
    for number, log in training { write_log("all/{number}", log) }
    expect run_command("train all {options} --hold-back 0 --save plain").exit_code == 0

    folder = if is_inside { "all/month" } else { "month" }
    for number, log in chosen { write_log("{folder}/{number}", log) }
    report =
      run_command("train all {options} --score-on {folder} --seed {seed} --save scored").stdout
    expect read_file("scored") == read_file("plain")

    var answers = List<(Int, Bool)>()
    for number, log in chosen {
      answers.push((log.fault, is_predicted_right("scored", "{folder}/{number}", log)))
    }

    right = answers.count(answer => answer.1)
    expect report.contains("\nScore on the held-back logs: {right} of {chosen.size} right")
    for fault, own in answers.group_by(((fault, _)) => fault) {
      expect report.contains("\n    f{fault}: {own.count(answer => answer.1)} of {own.size} right")
    }
  })
}

// Where a link in logs/ or month/ ends. The first two are in its own folder.
type End = log | hidden_log | other_folder | similar_name | outside

// The ways for a link to get there. `door` leads to the working folder.
table Way        | start: Str {
  relative       | ".."
  roundabout     | "../elsewhere/.."
  absolute       | "/here"
  through_a_door | "/here/elsewhere/door"
}

test "a link is a log if it ends in its own folder, and is otherwise refused in one line"
    with scenarios {
  (own, other) = each(("logs", "month"), ("month", "logs"))
  (end, way, is_relayed) = (each(End.all), each(Way.all), each(false, true))
  target = match end {
    :log => "{own}/1"
    :hidden_log => "{own}/.store/1"
    :other_folder => "{other}/1"
    :similar_name => "{own}-old/1"
    :outside => "elsewhere/1"
  }

  command = "train logs --phrases phrases --min-leaf 1 --score-on month"
  with_files([("phrases", "arc"), ("elsewhere/2", "")], () => {
    for name in ["logs/1", "month/1", target] { write_file(name, "07:00 arc\nfault: {name}") }

    // A hidden log counts once it has a visible name.
    if end is :hidden_log { write_file("{own}/latest", "07:00 arc\nfault: {target}") }
    expected = if end is :log | :hidden_log {
      run_command(command)
    } else {
      refused("{own}/latest: access is denied")
    }

    remove_file("{own}/latest")
    make_link("..", "elsewhere/door")
    make_link("{way.start}/{target}", "elsewhere/relay")
    make_link("{way.start}/{if is_relayed { "elsewhere/relay" } else { target }}", "{own}/latest")
    expect run_command(command) == expected
  })
}

test "an option that's out of range exits with 2" with scenarios {
  option = each("--min-leaf 0", "--max-depth -1", "--hold-back 100")
  with_depot(() => {
    expect run_command("train logs --phrases phrases {option}").exit_code == 2
  })
}

test "--score-on can't be given twice, so neither folder's logs are saved over" with scenarios {
  with_autumn(() => {
    write_december("december")
    write_file("january/10.log", "{arc}{arc}fault: iced wire\n")
    before = read_file("december/7.log")
    outcome = run_command("{train_autumn} --score-on january --save december/7.log")
    expect outcome.exit_code == 2 and outcome.stdout == "" and outcome.stderr.contains("--score-on")
    expect read_file("december/7.log") == before
  })
}

test "no option can be given twice, even with the same value" with scenarios {
  (option, value) = each(
    ("--phrases", "phrases.txt"),
    ("--weights", "weights.txt"),
    ("--max-depth", "2"),
    ("--min-leaf", "1"),
    ("--hold-back", "0"),
    ("--seed", "1"),
    ("--score-on", "december"),
    ("--save", "tree.json"),
  )
  with_autumn(() => {
    write_december("december")
    write_file("weights.txt", "")
    others = ["--phrases phrases.txt", "--save tree.json"].filter(it => not it.starts_with(option))
    once = "train autumn {option} {value} {others.join(" ")}"
    outcome = run_command("{once} {option}{each(" ", "=")}{value}")
    expect outcome.exit_code == 2 and outcome.stdout == ""
    expect outcome.stderr.contains("{option} was given twice")
    expect read_file("tree.json") is none
    expect run_command(once).exit_code == 0
  })
}

test "a reader that goes away ends the tool with 141" with scenarios {
  with_depot(() => {
    process = start_command(train_all)
    process.close_output()
    expect process.wait_for_exit(1m) == 141
  })
}
