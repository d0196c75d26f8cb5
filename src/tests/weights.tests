// What --weights does to the tree and its score. Its warnings are in warnings.tests.
import server/scenarios { CommandResult, read_file, run_command, write_file }
import /src/main { with_files }
import ./fixtures {
  heat, refused, timeout, train_all, train_autumn, train_weighted, with_confusable_faults,
  with_rare_fault,
}

test "a weight gets a rare fault named, in the rules and by the saved tree" with scenarios {
  with_rare_fault(() => {
    expect run_command("{train_weighted} --hold-back 0 --max-depth 1 --save tree")
      == CommandResult {
        stdout: """
          Trained on 10 logs, with 0 held back.

          if "axle temperature high" <= 0:
              -> air leak (5 logs: 3 air leak, 2 door jam)
          else ("axle temperature high" > 0):
              -> hot bearing (5 logs: 2 hot bearing at weight 5, 3 door jam)

          No logs were held back, so there's no score.

          """,
      }

    write_file("new.log", "07:00 departed\n{timeout}{heat}{heat}")
    expect run_command("predict tree new.log") == CommandResult {
      stdout: """
        new.log: hot bearing
            "axle temperature high" occurs 2 times (> 0)
            the leaf holds 5 logs: 2 hot bearing at weight 5, 3 door jam

        """,
    }
  })
}

test "the score shows a weight's price, in real logs" with scenarios {
  with_confusable_faults(() => {
    write_file("weights.txt", "5 hot bearing\n")
    expect run_command("{train_weighted} --hold-back 50") == CommandResult {
      stdout: """
        Trained on 10 logs, with 10 held back.

        if "axle temperature high" <= 0:
            if "door sensor timeout" <= 0:
                -> air leak (3 logs: 3 air leak)
            else ("door sensor timeout" > 0):
                -> door jam (2 logs: 2 door jam)
        else ("axle temperature high" > 0):
            -> hot bearing (5 logs: 2 hot bearing at weight 5, 3 door jam)

        Score on the held-back logs: 5 of 10 right (50%)
            air leak: 1 of 3 right (33%)
                1 taken for door jam
                1 taken for hot bearing
            door jam: 2 of 5 right (40%)
                2 taken for hot bearing
                1 taken for air leak
            hot bearing: 2 of 2 right (100%)

        """,
    }
  })
}

test "chosen logs show a weight's gain as well as its price" with scenarios {
  hot = "06:00 axle hot\n"
  with_files([("phrases.txt", "axle hot\n"), ("weights.txt", "5 hot bearing\n")], () => {
    write_file("autumn/1.log", "{timeout}fault: door jam\n")
    write_file("autumn/2.log", "{timeout}{timeout}fault: door jam\n")
    write_file("autumn/3.log", "{timeout}{hot}fault: door jam\n")
    write_file("autumn/4.log", "{hot}{timeout}{timeout}fault: door jam\n")
    write_file("autumn/5.log", "{hot}fault: hot bearing\n")
    write_file("december/6.log", "{hot}{hot}fault: hot bearing\n")
    write_file("december/7.log", "{timeout.repeat(3)}fault: door jam\n")
    write_file("december/8.log", "{timeout}{hot}{timeout}fault: door jam\n")
    expect run_command("{train_autumn} --weights weights.txt") == CommandResult {
      stdout: """
        Trained on 5 logs, with 3 held back.

        if "axle hot" <= 0:
            -> door jam (2 logs: 2 door jam)
        else ("axle hot" > 0):
            -> hot bearing (3 logs: 1 hot bearing at weight 5, 2 door jam)

        Score on the held-back logs: 2 of 3 right (66%)
            door jam: 1 of 2 right (50%)
                1 taken for hot bearing
            hot bearing: 1 of 1 right (100%)

        """,
    }
  })
}

test "weights of 1 change nothing" with scenarios {
  with_confusable_faults(() => {
    write_file("weights.txt", each("", "1 hot bearing\n1 door jam\n1 air leak"))
    expect run_command("{train_weighted} --save weighted")
      == run_command("train logs --phrases phrases --save plain")
    expect read_file("weighted") == read_file("plain")
    expect read_file("plain") is some(contents) and not contents.contains("weights")
  })
}

test "a bad or missing weights file is refused, and nothing is trained" with scenarios {
  (line, problem) = each(
    ("101 door jam", "expected a whole number from 1 to 100, then spaces or tabs, then a fault"),
    ("7", "there's no fault after the weight"),
    ("3 hot bearing", "the fault is listed twice"),
  )
  with_rare_fault(() => {
    write_file("weights.txt", "3 hot bearing\n\n{line}\n")
    expect run_command("{train_weighted} --save tree") == refused("weights.txt:3: {problem}")
    expect run_command("{train_all} --weights x --save tree")
      == refused("x: no such file or folder")
    expect read_file("tree") is none
  })
}
