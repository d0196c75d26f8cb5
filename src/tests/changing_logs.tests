// Runs whose folders are changed by another program. test/saved_again.py tries a real disk.
import file_details
import io
import sim
import system { any_path }
import server/scenarios {
  CommandResult, main_host, read_file, remove_file, run_command, write_file,
}
import /src/main { with_files }
import ./fixtures { make_link }

table Arrangement | month: Text  | option: Str {
  drawn           | "logs/month" | "--hold-back 50"
  beside          | "month"      | "--score-on month"
  inside          | "logs/month" | "--score-on logs/month"
}

// What another program may do to the folders. Only a change to a log is a reason to refuse.
table Disturbance     | changes_a_log: Bool {
  saved_again         | true
  saved_with_old_time | true
  rewritten_in_place  | true
  names_swapped       | true
  moved_to_month      | true
  moved_from_month    | true
  linked_into_month   | true
  removed             | true
  arrived_in_logs     | false
  arrived_in_month    | false
  hidden_file_saved   | false
}

fn disturb(disturbance: Disturbance, month: Str) {
  (first, second, chosen) = (any_path("logs/1"), any_path("logs/2"), any_path("{month}/3"))
  main_host().run_function(() => match disturbance {
    :saved_again => for log in [chosen, first, second] { io.save(log, io.read(log)) }
    :saved_with_old_time => for log in [chosen, first, second] {
      file_details.copy_with_times(log, "draft")
      io.rename("draft", log)
    }
    :rewritten_in_place => for log in [chosen, first, second] {
      before = file_details.metadata(log, follow: true) else panic("the log is there")
      io.open_to_write(log).write_at(7, "g")
      file_details.set_times(log, before.modified, before.accessed)
    }
    :names_swapped => { _ = io.swap(first, chosen) }
    :moved_to_month => io.rename(second, any_path("{month}/2"))
    :moved_from_month => io.rename(chosen, "logs/3")
    :linked_into_month => file_details.make_hard_link(second, any_path("{month}/2"))
    :removed => io.remove(second)
    :arrived_in_logs => io.save("logs/5", "fault: f5")
    :arrived_in_month => io.save(any_path("{month}/5"), "fault: f5")
    :hidden_file_saved => io.save("logs/.notes", "not a log")
  })
}

// Each log has a fault of its own, so the report shows what became of each.
fn with_busy_depot(arrangement: Arrangement, scene: fn(Text)) {
  with_files([("phrases", "arc"), ("logs/1", "fault: f1"), ("logs/2", "fault: f2")], () => {
    for number in [3, 4] {
      write_file("{arrangement.month}/{number}", "fault: f{number}")
    }

    make_link("1", "logs/latest")
    scene("train logs --phrases phrases --min-leaf 1 {arrangement.option} --save tree")
  })
}

// This is more than a run makes in that depot.
const most_operations = 80

fn run_disturbed(command: Str, operation: Int, meanwhile: concurrent fn()) -> CommandResult {
  (outcome, done) =
    sim.pause_at_file_operation(operation, 1m, () => run_command(command), _ => meanwhile())
  if operation == most_operations { expect done is none }
  outcome
}

test "a disturbed run answers for the logs as they were before or after, or is refused"
    with scenarios {
  set_time_limit(120s)
  (arrangement, disturbance) = (each(Arrangement.all), each(Disturbance.all))
  operation = each(1..=most_operations)
  with_busy_depot(arrangement, command => {
    before = (run_command(command), read_file("tree"))
    expect before.0.exit_code == 0
    remove_file("tree")

    outcome = run_disturbed(command, operation, () => disturb(disturbance, arrangement.month))
    if outcome.exit_code == 1 and disturbance.changes_a_log {
      expect outcome.stdout == "" and read_file("tree") is none
      expect outcome.stderr.starts_with("fault-tree: logs/")
        or outcome.stderr.starts_with("fault-tree: month/")
    } else {
      during = (outcome, read_file("tree"))
      expect during == before or during == (run_command(command), read_file("tree"))
    }
  })
}

test "a name that's turned into a link during a run can't get an outside file read" with scenarios {
  (name, operation) = (each("logs/2", "logs/latest"), each(1..=most_operations))
  with_busy_depot(:beside, command => {
    write_file("outside", "fault: outsider")
    outcome = run_disturbed(command, operation, () => {
      main_host().run_function(() => io.remove(any_path(name)))
      make_link("../outside", name)
    })

    expect not outcome.stdout.contains("outsider")
  })
}

test "a log that reaches the --score-on folder before the last is read isn't trained on"
    with scenarios {
  arrangement = each(Arrangement.beside, Arrangement.inside)
  disturbance = each(Disturbance.moved_to_month, Disturbance.linked_into_month)
  operation = each(1..=most_operations)
  with_busy_depot(arrangement, command => {
    // Spoiling the last log shows whether it's still to be read at this point.
    write_file("logs/z", "fault: last")
    spoiled = run_disturbed(command, operation, () => write_file("logs/z", ""))
    if not spoiled.stderr.contains(`logs/z: there's no "fault: NAME" line`) { return }

    write_file("logs/z", "fault: last")
    outcome = run_disturbed(command, operation, () => disturb(disturbance, arrangement.month))
    expect outcome.exit_code == 1 or outcome.stdout.contains("(2 logs: 1 f1, 1 last)")
  })
}
