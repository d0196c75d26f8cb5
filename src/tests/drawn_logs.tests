// Small logs for tests with generated inputs. Their events are the phrases of `with_no_logs`.
import server/scenarios { run_command, write_file }

pub type Few = Int where 0 <= it <= 2
pub data DrawnLog { arcs: Few, timeouts: Few, fault: Few }
pub type DrawnLogs = List<DrawnLog> where 1 <= it.size <= 12

pub fn write_log(path: Str, log: DrawnLog) {
  events =
    "06:00 pantograph arc\n".repeat(log.arcs) + "06:01 door sensor timeout\n".repeat(log.timeouts)
  write_file(path, "{events}fault: f{log.fault}")
}

// Asks `predict` about the log that `write_log` wrote at this path.
pub fn is_predicted_right(tree_file: Str, path: Str, log: DrawnLog) -> Bool {
  // A log with no events is scored, but `predict` needs one. This one changes no count.
  if log.arcs + log.timeouts == 0 { write_file(path, "06:00 departed") }

  outcome = run_command("predict {tree_file} {path}")
  expect outcome.exit_code == 0
  outcome.stdout.starts_with("{path}: f{log.fault}\n")
}
