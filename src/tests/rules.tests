// The rules that `train` prints.
import server/scenarios { CommandResult, run_command, write_file }
import /src/main { with_files }
import ./fixtures { full_tree, train_all, with_depot, with_no_logs }

test "train prints nested rules" with scenarios {
  with_depot(() => {
    expect run_command("{train_all} --min-leaf 1") == CommandResult { stdout: full_tree }
  })
}

test "either limit leaves a leaf with a mix of faults" with scenarios {
  rules_text = """
    Trained on 5 logs, with 0 held back.

    if "pantograph arc" <= 1:
        -> door jam (3 logs: 2 door jam, 1 worn strip)
    else ("pantograph arc" > 1):
        -> iced wire (2 logs: 2 iced wire)

    No logs were held back, so there's no score.

    """
  with_depot(() => {
    expect run_command("{train_all} --min-leaf 1 --max-depth 1").stdout == rules_text
    expect run_command("{train_all} --min-leaf 2").stdout == rules_text
  })
}

test "a leaf lists its commonest fault first, and control characters are replaced" with scenarios {
  with_depot(() => {
    write_file("logs/4", "fault: a\u{1b}[2J")
    expect run_command("{train_all} --max-depth 0").stdout.lines()[2]
      == "-> iced wire (5 logs: 2 iced wire, 1 a\u{fffd}[2J, 1 door jam, 1 worn strip)"
  })
}

test "no split is made if none gains anything, though two in a row would" with scenarios {
  files = [
    ("phrases", "arc\ndip\n"),
    ("logs/1.log", "07:00 departed\nfault: iced wire\n"),
    ("logs/2.log", "07:00 arc\nfault: door jam\n"),
    ("logs/3.log", "07:00 dip\nfault: door jam\n"),
    ("logs/4.log", "07:00 arc\n07:00 dip\nfault: iced wire\n"),
  ]
  with_files(files, () => {
    expect run_command("{train_all} --min-leaf 1") == CommandResult {
      stdout: """
        Trained on 4 logs, with 0 held back.

        -> door jam (4 logs: 2 door jam, 2 iced wire)

        No logs were held back, so there's no score.

        """,
    }
  })
}

test "no name from a file reaches the terminal with a control character in it" with scenarios {
  with_no_logs(() => {
    write_file("phrases", "a\u{1b}rc")
    for number in 0..8 {
      write_file(
        "odd/{number}",
        "{"06:00 a\u{1b}rc\n".repeat(number % 2)}fault: f\u{1b}{number % 2}",
      )
    }

    write_file("new\u{1b}", "06:00 a\u{1b}rc")
    report = run_command("train odd --phrases phrases --min-leaf 1 --save tree").stdout
    answer = run_command("predict tree new\u{1b}").stdout
    for text in [report, answer] {
      expect text.contains("a\u{fffd}rc") and not text.contains("\u{1b}")
    }
  })
}
