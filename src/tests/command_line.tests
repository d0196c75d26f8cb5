// The options' defaults, wrong command lines and exit codes.
import server/scenarios { CommandResult, read_file, run_command, start_command, write_file }
import ./fixtures {
  arc, phrase_warning, train_all, train_autumn, with_autumn, with_depot, with_no_logs,
  write_december,
}

test "the options' defaults are those in README.md" with scenarios {
  with_no_logs(() => {
    for number in 0..30 {
      write_file("unique/{number}", "{"06:00 pantograph arc\n".repeat(number)}fault: f{number}")
    }

    options = "--max-depth 4 --min-leaf 2 --hold-back 20 --seed 1"
    report = run_command("train unique --phrases phrases {options}").stdout
    expect run_command("train unique --phrases phrases")
      == CommandResult { stdout: report, stderr: phrase_warning("door sensor timeout") }
  })
}

test "an option that's out of range exits with 2" with scenarios {
  option = each("--min-leaf 0", "--max-depth -1", "--hold-back 100")
  with_depot(() => {
    expect run_command("train logs --phrases phrases {option}").exit_code == 2
  })
}

test "--hold-back can't be given with --score-on, whatever its number" with scenarios {
  with_autumn(() => {
    write_december("december")
    outcome = run_command("{train_autumn} --hold-back {each(0, 20, 99)}")
    expect outcome.exit_code == 2 and outcome.stdout == ""
    expect outcome.stderr.contains("--hold-back can't be given with --score-on")
  })
}

test "--score-on can't be given twice, so neither folder's logs are saved over" with scenarios {
  with_autumn(() => {
    write_december("december")
    write_file("january/10.log", "{arc}{arc}fault: iced wire\n")
    before = read_file("december/7.log")
    outcome = run_command("{train_autumn} --score-on january --save december/7.log")
    expect outcome.exit_code == 2 and outcome.stdout == "" and outcome.stderr.contains("--score-on")
    expect read_file("december/7.log") == before
  })
}

test "no option can be given twice, even with the same value" with scenarios {
  (option, value) = each(
    ("--phrases", "phrases.txt"),
    ("--weights", "weights.txt"),
    ("--max-depth", "2"),
    ("--min-leaf", "1"),
    ("--hold-back", "0"),
    ("--seed", "1"),
    ("--score-on", "december"),
    ("--save", "tree.json"),
  )
  with_autumn(() => {
    write_december("december")
    write_file("weights.txt", "")
    others = ["--phrases phrases.txt", "--save tree.json"].filter(it => not it.starts_with(option))
    once = "train autumn {option} {value} {others.join(" ")}"
    outcome = run_command("{once} {option}{each(" ", "=")}{value}")
    expect outcome.exit_code == 2 and outcome.stdout == ""
    expect outcome.stderr.contains("{option} was given twice")
    expect read_file("tree.json") is none
    expect run_command(once).exit_code == 0
  })
}

test "a reader that goes away ends the tool with 141" with scenarios {
  with_depot(() => {
    process = start_command(train_all)
    process.close_output()
    expect process.wait_for_exit(1m) == 141
  })
}
