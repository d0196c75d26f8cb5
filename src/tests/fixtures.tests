// The files that the command's tests start from, and the messages that they expect.
//
//     with_no_logs            only a phrases file, for a test that writes its own logs
//     with_depot              five logs of three faults, for any test that just needs a tree
//     with_two_faults         four logs and the test's own phrases, for what's counted or warned of
//     with_confusable_faults  twenty logs that no tree gets all right, for a score's mistakes
//     with_rare_fault         ten logs, and a weights file that gets the rare fault named
//     with_misspelt_weight    four logs, and a weights file that lists a fault that none has
//     with_autumn             six logs to train on, for --score-on along with `write_december`
//
// A test that needs none of these starts from `with_files`, in main.tests.
import file_details
import system { any_path }
import server/scenarios { CommandResult, main_host, write_file }
import /src/main { with_files }

pub const arc = "07:00 pantograph arc\n"
pub const timeout = "07:01 door sensor timeout\n"
pub const heat = "07:02 axle temperature high\n"
const depot_phrases = "pantograph arc\ndoor sensor timeout\n"

pub fn with_no_logs(scene: fn()) { with_files([("phrases", depot_phrases)], scene) }

pub fn with_depot(scene: fn()) {
  files = [
    ("phrases", depot_phrases),
    ("logs/1", "06:00 pantograph arc\n06:01 pantograph arc\nfault: iced wire\n"),
    ("logs/2", "06:00 pantograph arc, pantograph arc, pantograph arc\nfault: iced wire\n"),
    ("logs/3", "06:00 pantograph arc\n06:05 door sensor timeout\nfault: door jam\n"),
    ("logs/4", "06:00 door sensor timeout\nfault: door jam\n"),
    ("logs/older/5", "06:00 pantograph arc\nfault: worn strip\n"),
  ]
  with_files(files, scene)
}

pub const train_all = "train logs --phrases phrases --hold-back 0"

// What `train_all` prints in `with_depot`, with --min-leaf 1.
pub const full_tree = """
  Trained on 5 logs, with 0 held back.

  if "pantograph arc" <= 1:
      if "door sensor timeout" <= 0:
          -> worn strip (1 log: 1 worn strip)
      else ("door sensor timeout" > 0):
          -> door jam (2 logs: 2 door jam)
  else ("pantograph arc" > 1):
      -> iced wire (2 logs: 2 iced wire)

  No logs were held back, so there's no score.

  """

// Two logs of each of two faults, which "pantograph arc" tells apart.
pub fn with_two_faults(phrases: Str, scene: fn()) {
  files = [
    ("phrases", phrases),
    ("logs/1", "07:00 pantograph arc\n07:01 line voltage dip\nfault: iced wire\n"),
    (
      "logs/2",
      "07:00 pantograph arc\n07:01 pantograph arc\n07:02 line voltage dip\nfault: iced wire\n",
    ),
    ("logs/3", "07:00 door sensor timeout\nfault: door jam\n"),
    ("logs/4", "07:00 door sensor timeout\n07:05 departed\nfault: door jam\n"),
  ]
  with_files(files, scene)
}

// Each run is a number of logs in a row that have the same events and fault.
fn with_runs(runs: [(Size, Text, Str)], scene: fn()) {
  with_files([("phrases", "door sensor timeout\naxle temperature high\n")], () => {
    var number = 0
    for (size, events, fault) in runs {
      for _ in 0..size {
        number += 1
        write_file("logs/{number.zero_pad(2)}", "07:00 departed\n{events}fault: {fault}\n")
      }
    }

    scene()
  })
}

pub fn with_confusable_faults(scene: fn()) {
  runs: List<(Size, Text, Str)> = [
    (4, timeout, "door jam"),
    (5, timeout + heat, "door jam"),
    (1, "", "door jam"),
    (1, "", "air leak"),
    (1, heat, "air leak"),
    (2, "", "air leak"),
    (1, timeout, "air leak"),
    (1, "", "air leak"),
    (1, heat, "hot bearing"),
    (1, timeout + heat + heat, "hot bearing"),
    (1, heat, "hot bearing"),
    (1, timeout + heat, "hot bearing"),
  ]
  with_runs(runs, scene)
}

pub fn with_rare_fault(scene: fn()) {
  runs: List<(Size, Text, Str)> = [
    (2, timeout, "door jam"),
    (3, timeout + heat, "door jam"),
    (3, "", "air leak"),
    (1, heat, "hot bearing"),
    (1, timeout + heat, "hot bearing"),
  ]
  with_runs(runs, () => {
    write_file("weights.txt", "\n 5\thot bearing \r\n1 door jam\n")
    scene()
  })
}

pub fn with_misspelt_weight(scene: fn()) {
  with_runs([(3, "", "door jam"), (1, heat + heat, "hot bearing")], () => {
    write_file("weights.txt", "3 hot bearing\n100 hot baering\n")
    scene()
  })
}

pub const train_weighted = "train logs --phrases phrases --weights weights.txt"

pub fn with_autumn(scene: fn()) {
  with_files([("phrases.txt", depot_phrases)], () => {
    write_file("autumn/1.log", "{timeout}fault: door jam\n")
    write_file("autumn/2.log", "{timeout}{timeout}fault: door jam\n")
    write_file("autumn/3.log", "{timeout}{arc}fault: door jam\n")
    write_file("autumn/4.log", "{arc}{arc}fault: iced wire\n")
    write_file("autumn/5.log", "{arc.repeat(3)}fault: iced wire\n")
    write_file("autumn/6.log", "{arc}{arc}{timeout}fault: iced wire\n")
    scene()
  })
}

// The logs to score on, which may go beside the autumn folder or inside it.
pub fn write_december(folder: Str) {
  write_file("{folder}/7.log", "{timeout.repeat(3)}fault: door jam\n")
  write_file("{folder}/8.log", "{arc.repeat(4)}fault: iced wire\n")
  write_file("{folder}/9.log", "{arc}fault: iced wire\n")
}

pub const train_autumn = "train autumn --phrases phrases.txt --score-on december"

pub const autumn_rules = """
  Trained on 6 logs, with 3 held back.

  if "pantograph arc" <= 1:
      -> door jam (3 logs: 3 door jam)
  else ("pantograph arc" > 1):
      -> iced wire (3 logs: 3 iced wire)


  """

pub const december_score = """
  Score on the held-back logs: 2 of 3 right (66%)
      door jam: 1 of 1 right (100%)
      iced wire: 1 of 2 right (50%)
          1 taken for door jam

  """

pub fn make_link(target: Str, at: Str) {
  main_host().run_function(() => file_details.make_symlink(any_path(target), any_path(at)))
}

pub fn refused(message: Str) -> CommandResult {
  CommandResult { exit_code: 1, stderr: "fault-tree: {message}\n" }
}

pub fn phrase_warning(phrase: Str) -> Text {
  "fault-tree: warning: \"{phrase}\" occurs in no log\n"
}

pub fn fault_warning(fault: Str) -> Text {
  "fault-tree: warning: no log has the fault \"{fault}\"\n"
}

pub fn copy_warning(held_back: Str, training: Str) -> Text {
  "fault-tree: warning: {held_back} is a copy of {training}\n"
}
