// Which logs are held back, by the random draw or by --score-on, and how they're scored.
import server/scenarios { CommandResult, read_file, run_command, write_file }
import training/scoring { Percent }
import ./drawn_logs { DrawnLogs, is_predicted_right, write_log }
import ./fixtures {
  arc, autumn_rules, december_score, refused, train_autumn, with_autumn, with_confusable_faults,
  with_no_logs, write_december,
}

// The random draw.

test "held-back logs are scored, and aren't trained on" with scenarios {
  with_no_logs(() => {
    // Each log has a fault of its own, so a tree can only be right about one that it has seen.
    for number in 0..10 {
      write_file("unique/{number}", "{"06:00 pantograph arc\n".repeat(number)}fault: f{number}")
    }

    report = run_command("train unique --phrases phrases --min-leaf 1 --max-depth 9").stdout
    expect report.starts_with("Trained on 8 logs, with 2 held back.\n")
    expect report.contains("\nScore on the held-back logs: 0 of 2 right (0%)\n")
    expect report
      != run_command("train unique --phrases phrases --min-leaf 1 --max-depth 9 --seed 2").stdout
    for number in 0..10 {
      expect report.contains("-> f{number} ") != report.contains("f{number}: 0 of 1 right")
    }
  })
}

test "the score says what each fault was taken for" with scenarios {
  with_confusable_faults(() => {
    expect run_command("train logs --phrases phrases --hold-back 50") == CommandResult {
      stdout: """
        Trained on 10 logs, with 10 held back.

        if "door sensor timeout" <= 0:
            -> air leak (4 logs: 3 air leak, 1 hot bearing)
        else ("door sensor timeout" > 0):
            if "axle temperature high" <= 0:
                -> door jam (2 logs: 2 door jam)
            else ("axle temperature high" > 0):
                -> door jam (4 logs: 3 door jam, 1 hot bearing)

        Score on the held-back logs: 6 of 10 right (60%)
            air leak: 2 of 3 right (66%)
                1 taken for door jam
            door jam: 4 of 5 right (80%)
                1 taken for air leak
            hot bearing: 0 of 2 right (0%)
                1 taken for air leak
                1 taken for door jam

        """,
    }
  })
}

test "holding logs back is like training without them, and then predicting them" (
  logs: DrawnLogs,
  percent: Percent,
  seed: u64,
) with scenarios {
  with_no_logs(() => {
    options = "--phrases phrases --min-leaf 1 --seed {seed}"
    for number, log in logs {
      write_log("all/{number}", log)
      write_file("twins/{number}", "fault: twin {number}")
    }

    // The same places are drawn in both folders, and here the score names each one.
    draw = run_command("train twins {options} --hold-back {percent}").stdout
    var held_back = List<Size>()
    for number, log in logs {
      if draw.contains("twin {number}: 0 of 1") {
        held_back.push(number)
      } else {
        write_log("rest/{number}", log)
      }
    }

    expect held_back.size == logs.size * percent / 100
    report = run_command("train all {options} --hold-back {percent} --save scored").stdout
    expect run_command("train rest {options} --hold-back 0 --save plain").exit_code == 0
    expect read_file("scored") == read_file("plain")
    if held_back.is_empty() { return }

    right = held_back.count(number => is_predicted_right("plain", "all/{number}", logs[number]))
    expect report.contains("\nScore on the held-back logs: {right} of {held_back.size} right")
  })
}

// Logs that are chosen with --score-on.

test "--score-on scores the chosen logs, as predict answers for them" with scenarios {
  with_autumn(() => {
    write_december("december")
    expect run_command("{train_autumn} --save tree.json")
      == CommandResult { stdout: autumn_rules + december_score }
    expect run_command("predict tree.json december/7.log december/8.log december/9.log")
      == CommandResult {
        stdout: """
          december/7.log: door jam
              "pantograph arc" occurs 0 times (<= 1)
              the leaf holds 3 logs: 3 door jam
          december/8.log: iced wire
              "pantograph arc" occurs 4 times (> 1)
              the leaf holds 3 logs: 3 iced wire
          december/9.log: door jam
              "pantograph arc" occurs 1 time (<= 1)
              the leaf holds 3 logs: 3 door jam

          """,
      }
  })
}

test "a chosen log with no events is scored with every count at 0" with scenarios {
  with_autumn(() => {
    write_december("december")
    write_file("december/7.log", "fault: door jam\n")
    expect run_command(train_autumn) == CommandResult { stdout: autumn_rules + december_score }
  })
}

test "chosen logs that are inside the logs folder aren't trained on" with scenarios {
  train_rest = "train autumn --phrases phrases.txt --score-on autumn/december"
  with_autumn(() => {
    write_december("autumn/december")
    expect run_command(train_rest) == CommandResult { stdout: autumn_rules + december_score }

    write_file("autumn/december/9.log", arc)
    expect run_command(train_rest)
      == refused(`autumn/december/9.log: there's no "fault: NAME" line`)
  })
}

test "nothing is left to train on if the --score-on folder has all the logs" with scenarios {
  folder = each("autumn", "autumn/december")
  with_autumn(() => {
    write_december("autumn/december")
    expect run_command("train {folder} --phrases phrases.txt --score-on autumn")
      == refused("can't train on 0 logs, with 9 held back, since --min-leaf is 2")
  })
}

test "a --score-on folder that's missing or holds no logs is refused" with scenarios {
  (file, problem) = each(
    ("november/7.log", "no such file or folder"),
    ("december", "it isn't a folder"),
    ("december/.notes", "there are no logs to score on"),
  )
  with_autumn(() => {
    write_file(file, "not a log\n")
    expect run_command("{train_autumn} --save tree.json") == refused("december: {problem}")
    expect read_file("tree.json") is none
  })
}

test "--score-on is like training without the chosen logs, and then predicting them" (
  training: DrawnLogs,
  chosen: DrawnLogs,
  is_inside: Bool,
  seed: u64,
) with scenarios {
  with_no_logs(() => {
    write_file("weights", "3 f1")
    options = "--phrases phrases --weights weights --min-leaf 1"
    for number, log in training { write_log("all/{number}", log) }
    expect run_command("train all {options} --hold-back 0 --save plain").exit_code == 0

    folder = if is_inside { "all/month" } else { "month" }
    for number, log in chosen { write_log("{folder}/{number}", log) }
    report =
      run_command("train all {options} --score-on {folder} --seed {seed} --save scored").stdout
    expect read_file("scored") == read_file("plain")

    var answers = List<(Int, Bool)>()
    for number, log in chosen {
      answers.push((log.fault, is_predicted_right("scored", "{folder}/{number}", log)))
    }

    right = answers.count(answer => answer.1)
    expect report.contains("\nScore on the held-back logs: {right} of {chosen.size} right")
    for fault, own in answers.group_by(((fault, _)) => fault) {
      expect report.contains("\n    f{fault}: {own.count(answer => answer.1)} of {own.size} right")
    }
  })
}
