// The command line. Log parsing, tree training and report printing each have a folder.
import cli
import file_details
import io
import system
import logs/phrases { Counter }
import report/evidence
import report/rules
import report/scores
import report/warnings as warning_report
import training/model { Model, Weights }
import training/saved
import training/scoring { Division, Percent }
import training/splits { LeafSize }
import training/tree
import training/warnings { Warning }
import ./inputs { Refusal, refusal }
import ./labelled_logs

// Learns which events in a trip's log point to which fault.
type Command =
  | train(logs: cli.File, Train)  // grow a tree from a folder of labelled logs, and print its rules
  | predict(tree: cli.File, logs: Logs)  // give each log's likely fault, and the evidence for it

type Logs = List<cli.File> where it.size > 0

data Train {
  phrases: cli.File,       // the phrases to count, one on each line
  weights: cli.File?,      // how much each fault counts, as in "5 hot bearing" on each line
  max_depth: Size = 4,     // the most splits on any path
  min_leaf: LeafSize = 2,  // the fewest logs in any leaf
  hold_back: Percent?,     // the percentage of the logs to keep for scoring (20 by default)
  seed: u64 = 1,           // chooses which logs are held back
  score_on: cli.File?,     // a folder of labelled logs to score on, in place of --hold-back
  save: cli.File?,         // where to save the tree
} where hold_back is none or score_on is none, "--hold-back can't be given with --score-on"

const default_hold_back = 20

Command is cli.Cli
Train is cli.Cli

// No fault is named on no information.
claim before evidence.text(_, _, _) {
  last inputs.count_log(_, _, _, _) returned counted and counted.has_events
}

// Each of these is only done in the step of `train` whose claims are about it.
claim never uses divided_logs except [read_material]
claim never uses scoring.divide except [divided_logs]
claim never uses model.train except [grow]
claim never uses print_warning except [warn]
claim never uses scoring.score except [print_report]
claim never uses rules.text except [print_report]
claim never uses scores.text except [print_report]

fn print(text: Str) {
  io.with_stdout(add => add(text)) catch e { fail refusal("the output is incomplete: {e.text()}") }
}

// A missing folder is left to be reported when it's read. `is_within` would look above it.
fn is_in_folder(path: Path, folder: Path) -> Bool {
  io.stat(folder) is not none and io.is_within(path, folder)
}

// What --save mustn't write over or into. A refusal names the first that applies.
table Protected   | description: Str {
  phrases_or_logs | "the phrases file, or a file in the logs folder"
  weights         | "the weights file"
  chosen_logs     | "a file in the --score-on folder"
}

fn Protected.covers(self, target: Path, folder: Path, options: Train) -> Bool {
  match self {
    :phrases_or_logs =>
      io.is_same_file(target, options.phrases.path()) or is_in_folder(target, folder)
    :weights => options.weights is some(file) and io.is_same_file(target, file.path())
    :chosen_logs => options.score_on is some(chosen) and is_in_folder(target, chosen.path())
  }
}

fn check_destination(destination: Path, folder: Path, options: Train) {
  at_risk = {
    // A save follows a link even if its target is missing, and `is_within` doesn't.
    target = file_details.resolve_link(destination)
    Protected.all.filter(input => input.covers(target, folder, options))
  } catch e {
    fail refusal(e.unquoted())
  }

  if at_risk.first() is some(input) { fail refusal("--save can't name {input.description}") }
}

fn save(trained: Model, destination: Path) {
  contents = saved.encode(trained) catch TooDeep(_) {
    fail refusal("the tree is too deep to save, so lower --max-depth")
  }

  io.save(destination, contents) catch e { fail refusal(e.unquoted()) }
}

// Warnings don't go through `io.report`, which would cut a long name short.
fn print_warning(warning: Warning) {
  io.print_error("fault-tree: warning: {warning_report.text(warning)}")
}

fn warn(due: [Warning]) {
  claim print_warning.calls.size == due.size
  claim before print_warning(warning) { due.get(print_warning.calls.size) == warning }

  for warning in due { print_warning(warning) }
}

fn divided_logs(folder: Path, options: Train, counter: Counter) -> Division {
  // Unless the logs to score on are chosen, all that were read are divided once, as the options
  // say.
  claim before scoring.divide(logs, percent, seed) {
    not scoring.divide called
      and options.score_on is none
      and percent == (options.hold_back else 20)
      and seed == options.seed
      and any labelled_logs.read_folders(_, _, _) returned found {
        logs == found.training and found.held_back.is_empty()
      }
  }

  claim if succeeds {
    if options.score_on is none {
      any scoring.divide(_, _, _) returned drawn { result == drawn }
    } else {
      any labelled_logs.read_folders(_, _, _) returned chosen { result == chosen }
    }
  }

  logs = labelled_logs.read_folders(folder, options.score_on?.path(), counter)
  if options.score_on is not none { return logs }

  scoring.divide(logs.training, options.hold_back else default_hold_back, options.seed)
}

// All that `train` reads.
data Material { phrases: List<Text>, weights: Weights, logs: Division }

fn read_material(folder: Path, options: Train) -> Material {
  // The logs are read and divided once, as the options say.
  claim before divided_logs(_, given, _) { not divided_logs called and given == options }
  claim if succeeds {
    any divided_logs(_, _, _) returned division { result.logs == division }
  }

  // The phrases are those that were counted, in the order of their file.
  claim if succeeds {
    (any inputs.read_phrases(_) returned listed { result.phrases == listed })
      and every labelled_logs.read_folders(_, _, counter) returned _ {
        result.phrases == counter.phrases()
      }
  }

  // The weights are those of the weights file, or none if there isn't one.
  claim if succeeds {
    if options.weights is none {
      result.weights.size == 0
    } else {
      any inputs.read_weights(_) returned listed { identical(result.weights, listed) }
    }
  }

  phrases = inputs.read_phrases(options.phrases.path())
  weights: Weights = if options.weights is some(file) {
    inputs.read_weights(file.path())
  } else {
    Map()
  }

  counter = inputs.counter_for(phrases, options.phrases.path())
  Material { phrases, weights, logs: divided_logs(folder, options, counter) }
}

fn sizes_text(logs: Division) -> Text {
  "{logs.training.size.with_noun("log")}, with {logs.held_back.size.with_commas()} held back"
}

fn grow(material: Material, options: Train) -> Model {
  // The tree is grown from exactly the logs that weren't held back, within the options' limits.
  claim before model.train(phrases, logs, max_depth, min_leaf, weights) {
    not model.train called
      and phrases == material.phrases
      and logs == material.logs.training
      and max_depth == options.max_depth
      and min_leaf == options.min_leaf
      and identical(weights, material.weights)
  }

  claim succeeds == model.train returned _
  claim if succeeds {
    any model.train(_, _, _, _, _) returned grown { result == grown }
  }

  Material { phrases, weights, logs } = material
  model.train(
    phrases, logs.training, options.max_depth, options.min_leaf, weights,
  ) catch model.TooFewLogs(_) {
    fail refusal("can't train on {sizes_text(logs)}, since --min-leaf is {options.min_leaf}")
  }
}

fn print_report(trained: Model, logs: Division) {
  // The report has this tree's rules, and its score on exactly the logs that were held back.
  claim rules.text called and scores.text called
  claim before rules.text(shown) { shown == trained }
  claim before scoring.score(scored, held_back) {
    scored == trained and held_back == logs.held_back
  }

  claim before scores.text(rows) {
    any scoring.score(_, _) returned score { rows == score }
  }

  score = scoring.score(trained, logs.held_back)
  print("Trained on {sizes_text(logs)}.\n\n{rules.text(trained)}\n{scores.text(score)}")
}

fn train(folder: Path, options: Train) {
  // One tree is grown, from one reading of the files, with the options that were given.
  claim before read_material(_, given) { not read_material called and given == options }
  claim before grow(material, given) {
    not grow called
      and given == options
      and any read_material(_, _) returned found { identical(material, found) }
  }

  // Whenever a tree is grown, and only then, the warnings that are due for it are given.
  claim after grow(_, _) returned _ { warn called }
  claim before warn(due) {
    not warn called and any grow(used, _) returned _ {
      due == warnings.due(used.phrases, used.weights, used.logs, options.score_on is not none)
    }
  }

  // That's the tree that's saved and reported on.
  claim before save(kept, _) { grow returned kept }
  claim before print_report(shown, logs) {
    any grow(used, _) returned grown { shown == grown and logs == used.logs }
  }

  claim if succeeds { print_report called }

  if options.save is some(file) { check_destination(file.path(), folder, options) }

  material = read_material(folder, options)
  trained = grow(material, options)
  are_chosen = options.score_on is not none
  warn(warnings.due(material.phrases, material.weights, material.logs, are_chosen))
  if options.save is some(file) { save(trained, file.path()) }
  print_report(trained, material.logs)
}

// A log that's refused doesn't keep the others from getting their answers.
fn predict(tree_file: Path, logs: [cli.File]) {
  // Each answer is the saved tree's, for the log that was just read and the tree's own phrases.
  claim before evidence.text(_, used, route) {
    (any inputs.read_model(_) returned loaded { used == loaded })
      and last inputs.count_log(_, _, log_counter, _) returned counted
      and counted.has_events
      and log_counter.phrases() == used.phrases
      and tree.leads_to(used.root, route.steps, route.leaf)
      and tree.are_true_of(route.steps, counted.counts)
  }

  trained = inputs.read_model(tree_file)
  counter = inputs.counter_for(trained.phrases, tree_file)
  var reasons = List<Text>()
  for file in logs {
    log = inputs.read_new_log(file.path(), counter) catch e {
      reasons.append(e.reasons)
      continue
    }

    print(evidence.text(file.text(), trained, tree.follow(trained.root, log.counts)))
  }

  if not reasons.is_empty() { fail Refusal { reasons } }
}

fn run(command: Command) {
  match command {
    :train(logs, options) => train(logs.path(), options)
    :predict(tree_file, logs) => predict(tree_file.path(), logs)
  }
}

fn main() -> u8 {
  command = cli.read<Command>("fault-tree", reject_repeats: true) catch e { return cli.report(e) }
  run(command) catch e {
    for reason in e.reasons {
      _ = io.report(1, "fault-tree: {system.unquoted_line(reason)}")
    }

    return 1
  }

  0
}
