// What `predict` answers, and the logs and saved trees that it refuses.
import logs/layout { Layout }
import server/scenarios { CommandResult, read_file, run_command, write_file }
import /src/main { with_files }
import ./drawn_logs { Few }
import ./fixtures {
  heat, refused, timeout, train_all, train_weighted, with_depot, with_rare_fault, with_two_faults,
}

// `with_depot`, with its tree saved as `tree`, and a new log called `stormy`.
fn with_saved_tree(scene: fn()) {
  with_depot(() => {
    expect run_command("{train_all} --save tree").exit_code == 0
    write_file("stormy", "07:00 pantograph arc\n".repeat(4))
    scene()
  })
}

const stormy_answer = """
  stormy: iced wire
      "pantograph arc" occurs 4 times (> 1)
      the leaf holds 2 logs: 2 iced wire

  """

// Its answers.

test "predict gives each log's fault and evidence, and ignores a label" with scenarios {
  with_saved_tree(() => {
    expect run_command("predict tree stormy logs/older/5") == CommandResult {
      stdout: stormy_answer + """
        logs/older/5: door jam
            "pantograph arc" occurs 1 time (<= 1)
            the leaf holds 3 logs: 2 door jam, 1 worn strip

        """,
    }
  })
}

test "predict ignores a label that's blank or disputed" with scenarios {
  label = each("fault:\n", "fault: door jam\nfault: worn strip\n")
  with_saved_tree(() => {
    write_file("stormy", label + "07:00 pantograph arc\n".repeat(4))
    expect run_command("predict tree stormy") == CommandResult { stdout: stormy_answer }
  })
}

test "predict counts the events of a log whose lines end in CR alone" with scenarios {
  with_saved_tree(() => {
    write_file("stormy", "fault: unknown\r" + "07:00 pantograph arc\r".repeat(4))
    expect run_command("predict tree stormy") == CommandResult { stdout: stormy_answer }
  })
}

test "overlapping phrases are counted alike by train and predict" with scenarios {
  files = [
    ("phrases", "retry retry\nsensor timeout\ndoor sensor timeout\n"),
    ("logs/1.log", "07:00 retry retry\nfault: air leak\n"),
    ("logs/2.log", "07:00 retry\n07:00 retry\nfault: air leak\n"),
    ("logs/3.log", "07:00 retry retry\n07:00 door sensor timeout\nfault: door jam\n"),
    ("logs/4.log", "07:00 door sensor timeout\nfault: door jam\n"),
    ("logs/5.log", "07:00 retry retry retry\nfault: inverter trip\n"),
    ("logs/6.log", "07:00 retry retry retry retry\nfault: inverter trip\n"),
    ("bad.log", "07:00 departed\nretry retry\n"),
    ("b.log", "07:00 retry retry retry retry retry\n"),
  ]
  with_files(files, () => {
    expect run_command("{train_all} --save tree.json") == CommandResult {
      stdout: """
        Trained on 6 logs, with 0 held back.

        if "retry retry" <= 1:
            if "sensor timeout" <= 0:
                -> air leak (2 logs: 2 air leak)
            else ("sensor timeout" > 0):
                -> door jam (2 logs: 2 door jam)
        else ("retry retry" > 1):
            -> inverter trip (2 logs: 2 inverter trip)

        No logs were held back, so there's no score.

        """,
    }

    events = "07:00 door sensor timeout\n07:00 axle sensor timeout\n07:00 retry retry\n"
    write_file("a.log", "fault: air leak\n{events}fault: iced wire\n")
    expect run_command("predict tree.json a.log bad.log b.log") == CommandResult {
      ..refused(`bad.log:2: expected a timestamp and an event, or "fault: NAME"`),
      stdout: """
        a.log: door jam
            "retry retry" occurs 1 time (<= 1)
            "sensor timeout" occurs 2 times (> 0)
            the leaf holds 2 logs: 2 door jam
        b.log: inverter trip
            "retry retry" occurs 4 times (> 1)
            the leaf holds 2 logs: 2 inverter trip

        """,
    }
  })
}

test "a tree that was saved before there were weights gives the same answers" with scenarios {
  old_tree = concat([
    `{"phrases":["door sensor timeout","axle temperature high"],`,
    `"faults":["air leak","door jam","hot bearing"],`,
    `"root":{"type":"branch","split":{"phrase":0,"threshold":0},`,
    `"low":{"type":"leaf","mix":[3,0,1]},"high":{"type":"leaf","mix":[0,5,1]}}}`,
  ])
  with_files([("new.log", "07:00 departed\n{timeout}{heat}{heat}")], () => {
    write_file("old.json", old_tree)
    expect run_command("predict old.json new.log") == CommandResult {
      stdout: """
        new.log: door jam
            "door sensor timeout" occurs 1 time (> 0)
            the leaf holds 6 logs: 5 door jam, 1 hot bearing

        """,
    }
  })
}

test "a mix is in order of logs times weight and then of name, and shows the weights"
    with scenarios {
  names = `"phrases":["arc"],"faults":["a","b","c","d","e"],"weights":[1,2,1,100,7]`
  with_files([("new", "07:00 departed")], () => {
    write_file("tree", "\{{names},{`"root":{"type":"leaf","mix":[4,2,4,1,0]}`}}")
    expect run_command("predict tree new").stdout
      == "new: d\n    the leaf holds 11 logs: 1 d at weight 100, 4 a, 2 b at weight 2, 4 c\n"
  })
}

// Logs that it refuses.

test "predict goes on past a bad log, and then exits with 1" with scenarios {
  with_saved_tree(() => {
    expect run_command("predict tree x stormy")
      == CommandResult { ..refused("x: no such file or folder"), stdout: stormy_answer }
  })
}

test "predict refuses a log with no events, even if the tree is one leaf" with scenarios {
  (depth, contents) = each((4, ""), (0, "\n"))
  with_two_faults("pantograph arc\n", () => {
    expect run_command("{train_all} --max-depth {depth} --save tree").exit_code == 0
    write_file("empty.log", contents)
    expect run_command("predict tree empty.log") == refused("empty.log: the log has no events")
  })
}

test "predict answers for a log with any event, but not for one with just a label" with scenarios {
  arc_answer = """
    arc.log: iced wire
        "pantograph arc" occurs 1 time (> 0)
        the leaf holds 2 logs: 2 iced wire

    """
  quiet_answer = """
    quiet.log: door jam
        "pantograph arc" occurs 0 times (<= 0)
        the leaf holds 2 logs: 2 door jam

    """
  with_two_faults("line voltage dpi\npantograph arc\n", () => {
    expect run_command("{train_all} --save tree").exit_code == 0
    write_file("arc.log", "08:00 pantograph arc\n")
    write_file("label.log", "\n  \nfault: iced wire\n")
    write_file("quiet.log", "08:00 departed\n")
    expect run_command("predict tree quiet.log") == CommandResult { stdout: quiet_answer }
    expect run_command("predict tree arc.log label.log quiet.log") == CommandResult {
      ..refused("label.log: the log has no events"),
      stdout: arc_answer + quiet_answer,
    }
  })
}

table NewLine  | text: Str               | is_event: Bool {
  blank        | ""                      | false
  label        | "fault: door jam"       | false
  blank_label  | "fault:"                | false
  phrase_label | "fault: pantograph arc" | false
  phrase       | "07:00 pantograph arc"  | true
  no_phrase    | "07:00 departed"        | true
  like_label   | "07:00 fault: door jam" | true
}

type NewLog = List<(NewLine, Layout)> where it.size <= 4
type NewLogs = List<NewLog> where 1 <= it.size <= 5

test "predict names a fault for exactly the logs that have an event" (logs: NewLogs, depth: Few)
    with scenarios {
  with_depot(() => {
    expect run_command("{train_all} --max-depth {depth} --save tree").exit_code == 0

    var names = List<Text>(), answered = List<Text>(), refusals = ""
    for number, lines in logs {
      name = "new/{number}"
      names.push(name)
      write_file(name, lines.map(((line, layout)) => layout.line(line.text)).join(""))
      if lines.any(((line, _)) => line.is_event) {
        answered.push(name)
      } else {
        refusals.add("fault-tree: {name}: the log has no events\n")
      }
    }

    outcome = run_command("predict tree {names.join(" ")}")
    expect names.filter(name => outcome.stdout.contains("{name}: ")) == answered
    expect outcome.stderr == refusals
    expect outcome.exit_code == if answered == names { 0 } else { 1 }
  })
}

// Saved trees that it refuses.

test "predict refuses a damaged tree" with scenarios {
  with_saved_tree(() => {
    write_file("damaged", (read_file("tree") else "").replace(`"phrase":0`, `"phrase":2`))
    expect run_command("predict damaged stormy")
      == refused("damaged: this isn't a saved tree: the tree doesn't fit its phrases and faults")
  })
}

test "predict refuses a tree that splits on the phrase after its last" with scenarios {
  tree_json = concat([
    `{"phrases":["arc"],"faults":["door jam","iced wire"],`,
    `"root":{"type":"branch","split":{"phrase":1,"threshold":0},`,
    `"low":{"type":"leaf","mix":[2,0]},"high":{"type":"leaf","mix":[0,2]}}}`,
  ])
  with_files([("new.log", "07:00 arc\n")], () => {
    write_file("tree.json", tree_json)
    expect run_command("predict tree.json new.log")
      == refused("tree.json: this isn't a saved tree: the tree doesn't fit its phrases and faults")
  })
}

test "predict refuses a tree whose weights are damaged" with scenarios {
  (weights, problem) = each(
    ("[1,1]", "there has to be one weight for each fault"),
    ("[1,101,1]", `"weights[1]": must be 1 to 100`),
  )
  with_rare_fault(() => {
    expect run_command("{train_weighted} --hold-back 0 --save tree").exit_code == 0
    write_file("damaged", (read_file("tree") else "").replace("[1,1,5]", weights))
    expect run_command("predict damaged logs/01")
      == refused("damaged: this isn't a saved tree: {problem}")
  })
}

test "predict refuses a tree with a blank or repeated phrase" with scenarios {
  (phrase, problem) =
    each(("", "a phrase is blank"), ("pantograph arc", `"pantograph arc" is listed twice`))
  with_saved_tree(() => {
    write_file("damaged", (read_file("tree") else "").replace("door sensor timeout", phrase))
    expect run_command("predict damaged stormy") == refused("damaged: {problem}")
  })
}

test "predict refuses a tree whose faults would break a tie the wrong way" with scenarios {
  with_saved_tree(() => {
    write_file("tied", `{"phrases":["arc"],"faults":["z","a"],"root":{"type":"leaf","mix":[1,1]}}`)
    expect run_command("predict tied stormy") == refused(
      "tied: this isn't a saved tree: the faults have to be in order of name, with no repeats"
    )
  })
}
