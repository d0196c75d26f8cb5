// Holds logs back from training, and scores a model on them.
pub module

import random
import ./model { LabelledLog, Model }

pub type Percent = Int where 0 <= it <= 99

pub data Division { training: List<LabelledLog>, held_back: List<LabelledLog> }

// The logs are shuffled first, since a folder is often in order of date or of fault.
pub fn divide(logs: [LabelledLog], percent: Percent, seed: u64) -> Division {
  claim is_permutation(result.training + result.held_back, logs)
  claim result.held_back.size == logs.size * percent / 100
  claim result.training.is_empty() == logs.is_empty()

  var training = copy logs, rng = random.new(seed)
  rng.shuffle(edit training)
  held_back = training.split_off(logs.size - logs.size * percent / 100)
  Division { training, held_back }
}

// How the held-back logs that have one fault were judged.
pub data FaultScore { fault: Text, right: Size, total: Size }

spec fn right_among(logs: [LabelledLog], model: Model) -> Int {
  logs.count(log => model.predicts(log.counts.value, log.fault))
}

spec fn is_row_of(row: FaultScore, model: Model, logs: [LabelledLog]) -> Bool {
  row.total == logs.count(log => log.fault == row.fault)
    and row.right == right_among(logs.filter(log => log.fault == row.fault), model)
}

fn count_right(model: Model, logs: [LabelledLog]) -> Size {
  claim result == right_among(logs, model)

  var right: Size = 0
  for log in logs {
    if model.likeliest_fault(log.counts.value) == log.fault { right += 1 }
  }

  right
}

// Returns a row for each fault that the logs have, in sorted order, even one that the model never
// saw.
pub fn score(model: Model, logs: [LabelledLog]) -> List<FaultScore> {
  claim every row in result { is_row_of(row, model, logs) }
  claim every log in logs {
    any row in result { row.fault == log.fault }
  }

  claim every i in 1..result.size { result[i - 1].fault < result[i].fault }

  // The overall score neither loses a log nor counts one twice.
  claim result.sum(row => row.total) == logs.size
  claim result.sum(row => row.right) == right_among(logs, model)

  // A share is never over 100%, and never of no logs.
  claim every row in result { row.right <= row.total and row.total > 0 }

  groups = logs.group_by(log => log.fault)
  spec entries = groups.entry_list()
  var rows = List<FaultScore>()
  for fault, group in groups {
    invariant every i, row in rows {
      row.fault == entries[i].key
        and row.total == entries[i].value.size
        and row.right == right_among(entries[i].value, model)
    }

    rows.push(FaultScore { fault, right: count_right(model, group), total: group.size })
  }

  // Adding up the rows is adding up the logs, a group at a time.
  proof sum_by_groups(logs, log => log.fault, groups, _ => 1)
  proof sum_by_groups(
    logs,
    log => log.fault,
    groups,
    log => Int(model.predicts(log.counts.value, log.fault)),
  )
  prove rows.sum(row => row.total) == entries.sum(entry => entry.value.size)
  prove rows.sum(row => row.right) == entries.sum(entry => right_among(entry.value, model))
  prove rows.sum(row => row.total) == logs.size
  prove rows.sum(row => row.right) == right_among(logs, model)
  rows.sorted_by(row => row.fault[..])
}
