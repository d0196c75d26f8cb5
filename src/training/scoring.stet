// Holds logs back from training, and scores a model on them.
pub module

import random
import ./model { LabelledLog, Model }

pub type Percent = Int where 0 <= it <= 99

pub data Division { training: List<LabelledLog>, held_back: List<LabelledLog> }

// The logs are shuffled first, since a folder is often in order of date or of fault.
pub fn divide(logs: [LabelledLog], percent: Percent, seed: u64) -> Division {
  claim is_permutation(result.training + result.held_back, logs)
  claim result.held_back.size == logs.size * percent / 100
  claim result.training.is_empty() == logs.is_empty()

  var training = copy logs, rng = random.new(seed)
  rng.shuffle(edit training)
  held_back = training.split_off(logs.size - logs.size * percent / 100)
  Division { training, held_back }
}

// How the held-back logs that have one fault were judged.
pub data FaultScore { fault: Text, right: Size, total: Size }

// Returns a row for each fault that the logs have, in sorted order, even one that the model never
// saw.
pub fn score(model: Model, logs: [LabelledLog]) -> List<FaultScore> {
  var rows = List<FaultScore>()
  for fault, group in logs.group_by(log => log.fault) {
    right = group.count(log => model.likeliest_fault(log.counts.value) == fault)
    rows.push(FaultScore { fault, right, total: group.size })
  }

  rows.sorted_by(row => row.fault[..])
}
