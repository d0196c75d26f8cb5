// Which files `train` takes for logs, how they may be laid out, and which it refuses.
import server/scenarios { CommandResult, read_file, remove_file, run_command, write_file }
import /src/main { with_files }
import ./fixtures {
  arc, full_tree, make_link, phrase_warning, refused, train_all, train_autumn, with_autumn,
  with_depot, with_two_faults, write_december,
}

test "train reads files whose lines end in CR alone" with scenarios {
  name = each("phrases", "logs/1")
  with_depot(() => {
    write_file(name, (read_file(name) else "").replace("\n", "\r"))
    expect run_command("{train_all} --min-leaf 1") == CommandResult { stdout: full_tree }
  })
}

test "one log can mix the forms of timestamp, and no phrase is counted in them" with scenarios {
  stamps = ["2027-01-06T06:14:09Z", "2027-01-06 06:14:09.250", "06:15+01:00", "06:14"]
  logs = [
    (0, "door jam"),
    (2, "iced wire"),
    (5, "iced wire"),
    (6, "iced wire"),
    (7, "iced wire"),
    (9, "door jam"),
  ]
  with_files([("phrases", "arc\n06\n")], () => {
    for number, (arcs, fault) in logs {
      events = List.filled_by(arcs, at => "{stamps[at % stamps.size]} pantograph arc\r").join("")
      write_file("logs/{number + 1}.log", "06:14 departed\r{events}fault: {fault}\r")
    }

    expect run_command("{train_all} --max-depth 1") == CommandResult {
      stdout: """
        Trained on 6 logs, with 0 held back.

        if "arc" <= 2:
            -> door jam (2 logs: 1 door jam, 1 iced wire)
        else ("arc" > 2):
            -> iced wire (4 logs: 3 iced wire, 1 door jam)

        No logs were held back, so there's no score.

        """,
      stderr: phrase_warning("06"),
    }
  })
}

test "a no-break space after a phrase or a fault is ignored" with scenarios {
  (name, word) = each(("phrases", "arc"), ("logs/1", "wire"))
  with_depot(() => {
    write_file(name, (read_file(name) else "").replace("{word}\n", "{word}\u{a0}\n"))
    expect run_command("{train_all} --min-leaf 1") == CommandResult { stdout: full_tree }
  })
}

test "two lists of phrases can be joined, each with its byte-order mark" with scenarios {
  with_depot(() => {
    write_file("phrases", "\u{feff}pantograph arc\r\n\u{feff}door sensor timeout\r\n")
    expect run_command("{train_all} --min-leaf 1") == CommandResult { stdout: full_tree }
  })
}

test "train still uses a labelled log with no events" with scenarios {
  with_two_faults("pantograph arc\n", () => {
    write_file("logs/5", "fault: door jam\n")
    expect run_command(train_all) == CommandResult {
      stdout: """
        Trained on 5 logs, with 0 held back.

        if "pantograph arc" <= 0:
            -> door jam (3 logs: 3 door jam)
        else ("pantograph arc" > 0):
            -> iced wire (2 logs: 2 iced wire)

        No logs were held back, so there's no score.

        """,
    }
  })
}

test "hidden files aren't logs" with scenarios {
  with_depot(() => {
    for name in [".DS_Store", ".git/HEAD", "older/.swap"] { write_file("logs/{name}", "junk") }
    expect run_command("{train_all} --min-leaf 1").stdout == full_tree
  })
}

test "every bad log is named, and nothing is trained" with scenarios {
  with_depot(() => {
    write_file("logs/1", "06:00 arc\n")
    write_file("logs/2", "fault: ice\n06:00\n")
    write_file("logs/3", [0xff])
    write_file("logs/older/5", "")
    expect run_command(train_all) == CommandResult {
      exit_code: 1,
      stderr: """
        fault-tree: logs/1: there's no "fault: NAME" line
        fault-tree: logs/2:2: there's no event after the timestamp
        fault-tree: logs/3: it isn't UTF-8 text
        fault-tree: logs/older/5: there's no "fault: NAME" line

        """,
    }
  })
}

test "the bad logs in both folders are named, and nothing is trained or saved" with scenarios {
  with_autumn(() => {
    write_december("december")
    write_file("december/9.log", arc)
    unlabelled = refused(`december/9.log: there's no "fault: NAME" line`)
    expect run_command("{train_autumn} --save tree.json") == unlabelled

    for name in ["december/week-2/10.log", "autumn/1.log"] { write_file(name, "06:00\n") }
    expect run_command("{train_autumn} --save tree.json") == CommandResult {
      exit_code: 1,
      stderr: unlabelled.stderr + """
        fault-tree: december/week-2/10.log:1: there's no event after the timestamp
        fault-tree: autumn/1.log:1: there's no event after the timestamp

        """,
    }

    expect read_file("tree.json") is none
  })
}

test "a malformed log is named with its line, and the chosen folder's come first" with scenarios {
  files = [
    ("phrases", "arc\n"),
    ("logs/1.log", "07:00 arc\nfault: iced wire\nfault: door jam\n"),
    ("logs/2.log", "07:00 arc\nfault: iced wire\n"),
    ("logs/3.log", "07:00 arc\nfault:\n"),
    ("december/4.log", "\n07:00\nfault: door jam\n"),
  ]
  with_files(files, () => {
    expect run_command("train logs --phrases phrases --score-on december") == CommandResult {
      exit_code: 1,
      stderr: """
        fault-tree: december/4.log:2: there's no event after the timestamp
        fault-tree: logs/1.log:3: the log already has a different fault
        fault-tree: logs/3.log:2: there's no name after "fault:"

        """,
    }
  })
}

test "missing files, bad phrases and too few logs are refused" with scenarios {
  with_depot(() => {
    expect run_command("train x --phrases phrases") == refused("x: no such file or folder")
    expect run_command("train logs --phrases x") == refused("x: no such file or folder")
    expect run_command("{train_all} --min-leaf 6")
      == refused("can't train on 5 logs, with 0 held back, since --min-leaf is 6")
    write_file("phrases", "arc\narc\n")
    expect run_command(train_all) == refused("phrases: \"arc\" is listed twice")
  })
}

// Where a link in logs/ or month/ ends. The first two are in its own folder.
type End = log | hidden_log | other_folder | similar_name | outside

// The ways for a link to get there. `door` leads to the working folder.
table Way        | start: Str {
  relative       | ".."
  roundabout     | "../elsewhere/.."
  absolute       | "/here"
  through_a_door | "/here/elsewhere/door"
}

test "a link is a log if it ends in its own folder, and is otherwise refused in one line"
    with scenarios {
  (own, other) = each(("logs", "month"), ("month", "logs"))
  (end, way, is_relayed) = (each(End.all), each(Way.all), each(false, true))
  target = match end {
    :log => "{own}/1"
    :hidden_log => "{own}/.store/1"
    :other_folder => "{other}/1"
    :similar_name => "{own}-old/1"
    :outside => "elsewhere/1"
  }

  command = "train logs --phrases phrases --min-leaf 1 --score-on month"
  with_files([("phrases", "arc"), ("elsewhere/2", "")], () => {
    for name in ["logs/1", "month/1", target] { write_file(name, "07:00 arc\nfault: {name}") }

    // A hidden log counts once it has a visible name.
    if end is :hidden_log { write_file("{own}/latest", "07:00 arc\nfault: {target}") }
    expected = if end is :log | :hidden_log {
      run_command(command)
    } else {
      refused("{own}/latest: access is denied")
    }

    remove_file("{own}/latest")
    make_link("..", "elsewhere/door")
    make_link("{way.start}/{target}", "elsewhere/relay")
    make_link("{way.start}/{if is_relayed { "elsewhere/relay" } else { target }}", "{own}/latest")
    expect run_command(command) == expected
  })
}
