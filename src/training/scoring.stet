// Holds logs back from training, and scores a model on them.
pub module

import random
import ./model { LabelledLog, Model }

pub type Percent = Int where 0 <= it <= 99

pub data Division { training: List<LabelledLog>, held_back: List<LabelledLog> }

// The logs are shuffled first, since a folder is often in order of date or of fault.
pub fn divide(logs: [LabelledLog], percent: Percent, seed: u64) -> Division {
  claim is_permutation(result.training + result.held_back, logs)
  claim result.held_back.size == logs.size * percent / 100
  claim result.training.is_empty() == logs.is_empty()

  var training = copy logs, rng = random.new(seed)
  rng.shuffle(edit training)
  held_back = training.split_off(logs.size - logs.size * percent / 100)
  Division { training, held_back }
}

// Some logs of one fault that were all taken for the same other fault.
pub data Mistake { taken_for: Text, logs: Size }

// How the held-back logs that have one fault were judged.
pub data FaultScore { fault: Text, right: Size, total: Size, mistakes: List<Mistake> }

spec fn right_among(logs: [LabelledLog], model: Model) -> Int {
  logs.count(log => model.predicts(log.counts.value, log.fault))
}

// The most logs come first, and ties go by name.
spec fn are_in_order(mistakes: [Mistake]) -> Bool {
  every i in 1..mistakes.size {
    (earlier, later) = (mistakes[i - 1], mistakes[i])
    earlier.logs > later.logs
      or (earlier.logs == later.logs and earlier.taken_for < later.taken_for)
  }
}

// Each mistake names another fault, and the number of the logs that are taken for it.
spec fn are_mistakes_of(
  mistakes: [Mistake],
  fault: Text,
  model: Model,
  logs: [LabelledLog],
) -> Bool {
  are_in_order(mistakes) and every mistake in mistakes {
    mistake.taken_for != fault
      and mistake.logs > 0
      and mistake.logs == logs.count(log => model.predicts(log.counts.value, mistake.taken_for))
  }
}

spec fn is_row_of(row: FaultScore, model: Model, logs: [LabelledLog]) -> Bool {
  row.total == logs.count(log => log.fault == row.fault)
    and row.right == right_among(logs.filter(log => log.fault == row.fault), model)
    and are_mistakes_of(row.mistakes, row.fault, model, logs.filter(log => log.fault == row.fault))
}

fn mistakes_in(answers: [Text], fault: Text) -> List<Mistake> {
  claim every mistake in result {
    mistake.taken_for != fault
      and mistake.logs > 0
      and mistake.logs == answers.count(answer => answer == mistake.taken_for)
  }

  claim are_in_order(result)
  claim result.sum(mistake => mistake.logs) == answers.count(answer => answer != fault)

  wrong = answers.filter(answer => answer != fault)
  groups = wrong.group_by(answer => answer)
  mistakes = groups.map((taken_for, group) => Mistake { taken_for, logs: group.size })
  proof sum_by_groups(wrong, answer => answer, groups, _ => 1)
  prove mistakes.sum(mistake => mistake.logs) == wrong.size
  mistakes.sorted_by(mistake => (-mistake.logs, mistake.taken_for[..]))
}

fn score_fault(model: Model, fault: Text, logs: [LabelledLog]) -> FaultScore {
  proved require every log in logs { log.fault == fault }
  claim result.fault == fault and result.total == logs.size
  claim result.right == right_among(logs, model)
  claim are_mistakes_of(result.mistakes, fault, model, logs)
  claim result.right + result.mistakes.sum(mistake => mistake.logs) == result.total

  answers: List<Text> = logs.map(log => copy model.likeliest_fault(log.counts.value))
  prove every name: Text {
    answers.count(answer => answer == name)
      == logs.count(log => model.predicts(log.counts.value, name))
  }

  FaultScore {
    fault,
    right: answers.count(answer => answer == fault),
    total: logs.size,
    mistakes: mistakes_in(answers, fault),
  }
}

// Returns a row for each fault that the logs have, in sorted order, even one that the model never
// saw.
pub fn score(model: Model, logs: [LabelledLog]) -> List<FaultScore> {
  claim every row in result { is_row_of(row, model, logs) }
  claim every log in logs {
    any row in result { row.fault == log.fault }
  }

  claim every i in 1..result.size { result[i - 1].fault < result[i].fault }

  // The overall score neither loses a log nor counts one twice.
  claim result.sum(row => row.total) == logs.size
  claim result.sum(row => row.right) == right_among(logs, model)

  // Each log is either right or in one of its fault's mistakes.
  claim every row in result {
    row.right + row.mistakes.sum(mistake => mistake.logs) == row.total
  }

  // A share is never over 100%, and never of no logs.
  claim every row in result { row.right <= row.total and row.total > 0 }

  groups = logs.group_by(log => log.fault)
  spec entries = groups.entry_list()
  var rows = List<FaultScore>()
  for fault, group in groups {
    invariant every i, row in rows {
      row.fault == entries[i].key
        and row.total == entries[i].value.size
        and row.right == right_among(entries[i].value, model)
        and are_mistakes_of(row.mistakes, row.fault, model, entries[i].value)
        and row.right + row.mistakes.sum(mistake => mistake.logs) == row.total
    }

    rows.push(score_fault(model, fault, group))
  }

  // Adding up the rows is adding up the logs, a group at a time.
  proof sum_by_groups(logs, log => log.fault, groups, _ => 1)
  proof sum_by_groups(
    logs,
    log => log.fault,
    groups,
    log => Int(model.predicts(log.counts.value, log.fault)),
  )
  prove rows.sum(row => row.total) == entries.sum(entry => entry.value.size)
  prove rows.sum(row => row.right) == entries.sum(entry => right_among(entry.value, model))
  prove rows.sum(row => row.total) == logs.size
  prove rows.sum(row => row.right) == right_among(logs, model)
  rows.sorted_by(row => row.fault[..])
}
