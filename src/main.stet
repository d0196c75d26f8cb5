// The command line. Log parsing, tree training and report printing each have a folder.
import cli
import io
import system
import report/evidence
import report/rules
import report/scores
import training/model { Model }
import training/saved
import training/scoring { Division, Percent }
import training/splits { LeafSize }
import training/tree
import ./inputs { Refusal, refusal }

// Learns which events in a trip's log point to which fault.
type Command =
  | train(logs: cli.File, Train)  // grow a tree from a folder of labelled logs, and print its rules
  | predict(tree: cli.File, logs: Logs)  // give each log's likely fault, and the evidence for it

type Logs = List<cli.File> where it.size > 0

data Train {
  phrases: cli.File,        // the phrases to count, one on each line
  max_depth: Size = 4,      // the most splits on any path
  min_leaf: LeafSize = 2,   // the fewest logs in any leaf
  hold_back: Percent = 20,  // the percentage of the logs to keep for scoring
  seed: u64 = 1,            // chooses which logs are held back
  save: cli.File?,          // where to save the tree
}

Command is cli.Cli
Train is cli.Cli

fn print(text: Str) {
  io.with_stdout(add => add(text)) catch e { fail refusal("the output is incomplete: {e.text()}") }
}

fn check_destination(destination: Path, folder: Path, phrases: Path) {
  is_input = (io.is_same_file(destination, phrases) or io.is_within(destination, folder)) catch e {
    fail refusal(e.unquoted())
  }

  if is_input {
    fail refusal("--save can't name the phrases file, or a file in the logs folder")
  }
}

fn save(trained: Model, destination: Path) {
  contents = saved.encode(trained) catch TooDeep(_) {
    fail refusal("the tree is too deep to save, so lower --max-depth")
  }

  io.save(destination, contents) catch e { fail refusal(e.unquoted()) }
}

fn train(folder: Path, options: Train) {
  if options.save is some(file) {
    check_destination(file.path(), folder, options.phrases.path())
  }

  phrases = inputs.read_phrases(options.phrases.path())
  logs = inputs.read_labelled_logs(folder, inputs.counter_for(phrases, options.phrases.path()))
  Division { training, held_back } = scoring.divide(logs, options.hold_back, options.seed)
  sizes = "{training.size.with_noun("log")}, with {held_back.size.with_commas()} held back"
  trained = model.train(
    phrases, training, options.max_depth, options.min_leaf,
  ) catch model.TooFewLogs(_) {
    fail refusal("can't train on {sizes}, since --min-leaf is {options.min_leaf}")
  }

  if options.save is some(file) { save(trained, file.path()) }

  score = scoring.score(trained, held_back)
  print("Trained on {sizes}.\n\n{rules.text(trained)}\n{scores.text(score)}")
}

// A log that can't be read doesn't keep the others from getting their answers.
fn predict(tree_file: Path, logs: [cli.File]) {
  trained = inputs.read_model(tree_file)
  counter = inputs.counter_for(trained.phrases, tree_file)
  var reasons = List<Text>()
  for file in logs {
    log = inputs.read_log(file.path(), counter) catch e {
      reasons.append(e.reasons)
      continue
    }

    print(evidence.text(file.text(), trained, tree.follow(trained.root, log.counts)))
  }

  if not reasons.is_empty() { fail Refusal { reasons } }
}

fn run(command: Command) {
  match command {
    :train(logs, options) => train(logs.path(), options)
    :predict(tree_file, logs) => predict(tree_file.path(), logs)
  }
}

fn main() -> u8 {
  command = cli.read<Command>("fault-tree") catch e { return cli.report(e) }
  run(command) catch e {
    for reason in e.reasons {
      _ = io.report(1, "fault-tree: {system.unquoted_line(reason)}")
    }

    return 1
  }

  0
}
