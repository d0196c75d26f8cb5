// These tests run the real main on a simulated machine. tests/fixtures.tests has the folders that
// they start from.
import server/scenarios {
  CommandResult, read_file, remove_file, run_command, start_command, write_file,
}
import ./tests/fixtures {
  arc, full_tree, make_link, phrase_warning, refused, train_all, train_autumn, with_autumn,
  with_depot, with_no_logs, with_two_faults, write_december,
}

pub fn with_files(files: [(Str, Str)], scene: fn()) {
  scenarios.run(
    main,
    autostart: false,
    files: files.map(((name, text)) => (name, text.bytes)),
    scene,
  )
}

test "train prints nested rules" with scenarios {
  with_depot(() => {
    expect run_command("{train_all} --min-leaf 1") == CommandResult { stdout: full_tree }
  })
}

test "either limit leaves a leaf with a mix of faults" with scenarios {
  rules_text = """
    Trained on 5 logs, with 0 held back.

    if "pantograph arc" <= 1:
        -> door jam (3 logs: 2 door jam, 1 worn strip)
    else ("pantograph arc" > 1):
        -> iced wire (2 logs: 2 iced wire)

    No logs were held back, so there's no score.

    """
  with_depot(() => {
    expect run_command("{train_all} --min-leaf 1 --max-depth 1").stdout == rules_text
    expect run_command("{train_all} --min-leaf 2").stdout == rules_text
  })
}

test "a leaf lists its commonest fault first, and control characters are replaced" with scenarios {
  with_depot(() => {
    write_file("logs/4", "fault: a\u{1b}[2J")
    expect run_command("{train_all} --max-depth 0").stdout.lines()[2]
      == "-> iced wire (5 logs: 2 iced wire, 1 a\u{fffd}[2J, 1 door jam, 1 worn strip)"
  })
}

test "the options' defaults are those in README.md" with scenarios {
  with_no_logs(() => {
    for number in 0..30 {
      write_file("unique/{number}", "{"06:00 pantograph arc\n".repeat(number)}fault: f{number}")
    }

    options = "--max-depth 4 --min-leaf 2 --hold-back 20 --seed 1"
    report = run_command("train unique --phrases phrases {options}").stdout
    expect run_command("train unique --phrases phrases")
      == CommandResult { stdout: report, stderr: phrase_warning("door sensor timeout") }
  })
}

test "train reads files whose lines end in CR alone" with scenarios {
  name = each("phrases", "logs/1")
  with_depot(() => {
    write_file(name, (read_file(name) else "").replace("\n", "\r"))
    expect run_command("{train_all} --min-leaf 1") == CommandResult { stdout: full_tree }
  })
}

test "a no-break space after a phrase or a fault is ignored" with scenarios {
  (name, word) = each(("phrases", "arc"), ("logs/1", "wire"))
  with_depot(() => {
    write_file(name, (read_file(name) else "").replace("{word}\n", "{word}\u{a0}\n"))
    expect run_command("{train_all} --min-leaf 1") == CommandResult { stdout: full_tree }
  })
}

test "two lists of phrases can be joined, each with its byte-order mark" with scenarios {
  with_depot(() => {
    write_file("phrases", "\u{feff}pantograph arc\r\n\u{feff}door sensor timeout\r\n")
    expect run_command("{train_all} --min-leaf 1") == CommandResult { stdout: full_tree }
  })
}

test "hidden files aren't logs" with scenarios {
  with_depot(() => {
    for name in [".DS_Store", ".git/HEAD", "older/.swap"] { write_file("logs/{name}", "junk") }
    expect run_command("{train_all} --min-leaf 1").stdout == full_tree
  })
}

test "every bad log is named, and nothing is trained" with scenarios {
  with_depot(() => {
    write_file("logs/1", "06:00 arc\n")
    write_file("logs/2", "fault: ice\n06:00\n")
    write_file("logs/3", [0xff])
    write_file("logs/older/5", "")
    expect run_command(train_all) == CommandResult {
      exit_code: 1,
      stderr: """
        fault-tree: logs/1: there's no "fault: NAME" line
        fault-tree: logs/2:2: there's no event after the timestamp
        fault-tree: logs/3: it isn't UTF-8 text
        fault-tree: logs/older/5: there's no "fault: NAME" line

        """,
    }
  })
}

test "missing files, bad phrases and too few logs are refused" with scenarios {
  with_depot(() => {
    expect run_command("train x --phrases phrases") == refused("x: no such file or folder")
    expect run_command("train logs --phrases x") == refused("x: no such file or folder")
    expect run_command("{train_all} --min-leaf 6")
      == refused("can't train on 5 logs, with 0 held back, since --min-leaf is 6")
    write_file("phrases", "arc\narc\n")
    expect run_command(train_all) == refused("phrases: \"arc\" is listed twice")
  })
}

test "no name from a file reaches the terminal with a control character in it" with scenarios {
  with_no_logs(() => {
    write_file("phrases", "a\u{1b}rc")
    for number in 0..8 {
      write_file(
        "odd/{number}",
        "{"06:00 a\u{1b}rc\n".repeat(number % 2)}fault: f\u{1b}{number % 2}",
      )
    }

    write_file("new\u{1b}", "06:00 a\u{1b}rc")
    report = run_command("train odd --phrases phrases --min-leaf 1 --save tree").stdout
    answer = run_command("predict tree new\u{1b}").stdout
    for text in [report, answer] {
      expect text.contains("a\u{fffd}rc") and not text.contains("\u{1b}")
    }
  })
}

test "train still uses a labelled log with no events" with scenarios {
  with_two_faults("pantograph arc\n", () => {
    write_file("logs/5", "fault: door jam\n")
    expect run_command(train_all) == CommandResult {
      stdout: """
        Trained on 5 logs, with 0 held back.

        if "pantograph arc" <= 0:
            -> door jam (3 logs: 3 door jam)
        else ("pantograph arc" > 0):
            -> iced wire (2 logs: 2 iced wire)

        No logs were held back, so there's no score.

        """,
    }
  })
}

test "--hold-back can't be given with --score-on, whatever its number" with scenarios {
  with_autumn(() => {
    write_december("december")
    outcome = run_command("{train_autumn} --hold-back {each(0, 20, 99)}")
    expect outcome.exit_code == 2 and outcome.stdout == ""
    expect outcome.stderr.contains("--hold-back can't be given with --score-on")
  })
}

test "the bad logs in both folders are named, and nothing is trained or saved" with scenarios {
  with_autumn(() => {
    write_december("december")
    write_file("december/9.log", arc)
    unlabelled = refused(`december/9.log: there's no "fault: NAME" line`)
    expect run_command("{train_autumn} --save tree.json") == unlabelled

    for name in ["december/week-2/10.log", "autumn/1.log"] { write_file(name, "06:00\n") }
    expect run_command("{train_autumn} --save tree.json") == CommandResult {
      exit_code: 1,
      stderr: unlabelled.stderr + """
        fault-tree: december/week-2/10.log:1: there's no event after the timestamp
        fault-tree: autumn/1.log:1: there's no event after the timestamp

        """,
    }

    expect read_file("tree.json") is none
  })
}

// Where a link in logs/ or month/ ends. The first two are in its own folder.
type End = log | hidden_log | other_folder | similar_name | outside

// The ways for a link to get there. `door` leads to the working folder.
table Way        | start: Str {
  relative       | ".."
  roundabout     | "../elsewhere/.."
  absolute       | "/here"
  through_a_door | "/here/elsewhere/door"
}

test "a link is a log if it ends in its own folder, and is otherwise refused in one line"
    with scenarios {
  (own, other) = each(("logs", "month"), ("month", "logs"))
  (end, way, is_relayed) = (each(End.all), each(Way.all), each(false, true))
  target = match end {
    :log => "{own}/1"
    :hidden_log => "{own}/.store/1"
    :other_folder => "{other}/1"
    :similar_name => "{own}-old/1"
    :outside => "elsewhere/1"
  }

  command = "train logs --phrases phrases --min-leaf 1 --score-on month"
  with_files([("phrases", "arc"), ("elsewhere/2", "")], () => {
    for name in ["logs/1", "month/1", target] { write_file(name, "07:00 arc\nfault: {name}") }

    // A hidden log counts once it has a visible name.
    if end is :hidden_log { write_file("{own}/latest", "07:00 arc\nfault: {target}") }
    expected = if end is :log | :hidden_log {
      run_command(command)
    } else {
      refused("{own}/latest: access is denied")
    }

    remove_file("{own}/latest")
    make_link("..", "elsewhere/door")
    make_link("{way.start}/{target}", "elsewhere/relay")
    make_link("{way.start}/{if is_relayed { "elsewhere/relay" } else { target }}", "{own}/latest")
    expect run_command(command) == expected
  })
}

test "an option that's out of range exits with 2" with scenarios {
  option = each("--min-leaf 0", "--max-depth -1", "--hold-back 100")
  with_depot(() => {
    expect run_command("train logs --phrases phrases {option}").exit_code == 2
  })
}

test "--score-on can't be given twice, so neither folder's logs are saved over" with scenarios {
  with_autumn(() => {
    write_december("december")
    write_file("january/10.log", "{arc}{arc}fault: iced wire\n")
    before = read_file("december/7.log")
    outcome = run_command("{train_autumn} --score-on january --save december/7.log")
    expect outcome.exit_code == 2 and outcome.stdout == "" and outcome.stderr.contains("--score-on")
    expect read_file("december/7.log") == before
  })
}

test "no option can be given twice, even with the same value" with scenarios {
  (option, value) = each(
    ("--phrases", "phrases.txt"),
    ("--weights", "weights.txt"),
    ("--max-depth", "2"),
    ("--min-leaf", "1"),
    ("--hold-back", "0"),
    ("--seed", "1"),
    ("--score-on", "december"),
    ("--save", "tree.json"),
  )
  with_autumn(() => {
    write_december("december")
    write_file("weights.txt", "")
    others = ["--phrases phrases.txt", "--save tree.json"].filter(it => not it.starts_with(option))
    once = "train autumn {option} {value} {others.join(" ")}"
    outcome = run_command("{once} {option}{each(" ", "=")}{value}")
    expect outcome.exit_code == 2 and outcome.stdout == ""
    expect outcome.stderr.contains("{option} was given twice")
    expect read_file("tree.json") is none
    expect run_command(once).exit_code == 0
  })
}

test "a reader that goes away ends the tool with 141" with scenarios {
  with_depot(() => {
    process = start_command(train_all)
    process.close_output()
    expect process.wait_for_exit(1m) == 141
  })
}
