// A labelled log as training sees it. Phrases and faults are known only by their positions.
pub module

// How many times a log counts in the Gini gain, and towards its leaf's likely fault.
pub type Weight = Int where 1 <= it <= 100

// The counts are shared, since each level of a tree has its own lists of the same examples.
// The other two fields share a word, which is measurably quicker to sort.
pub data Example { counts: Frozen<List<Size>>, fault: u32, weight: u8 } where weight >= 1

pub data Shape { phrase_count: Size, fault_count: Size }

// The number of logs that have each fault.
pub type Mix = List<Size>

pub spec fn with_fault(logs: [Example], fault: Int) -> Int { logs.count(log => log.fault == fault) }

pub spec fn is_mix_of(mix: Mix, logs: [Example], fault_count: Int) -> Bool {
  mix.size == fault_count and every fault, count in mix { count == with_fault(logs, fault) }
}

pub fn mix_of(examples: [Example], fault_count: Size) -> Mix {
  claim is_mix_of(result, examples, fault_count)
  claim result.sum() == examples.size

  var mix: Mix = List.filled(fault_count, 0)
  for example in examples { mix[example.fault] += 1 }

  mix
}

// The total weight of the logs that have each fault.
pub type WeightedMix = List<Size>

pub spec fn weight_of(logs: [Example]) -> Int { logs.sum(log => log.weight) }

pub spec fn weight_with(logs: [Example], fault: Int) -> Int {
  logs.sum(log => if log.fault == fault { log.weight } else { 0 })
}

pub spec fn is_weighted_mix_of(mix: WeightedMix, logs: [Example], fault_count: Int) -> Bool {
  mix.size == fault_count and every fault, weight in mix { weight == weight_with(logs, fault) }
}

pub fn weighted_mix_of(examples: [Example], fault_count: Size) -> WeightedMix {
  claim is_weighted_mix_of(result, examples, fault_count)
  claim result.sum() == weight_of(examples)

  var mix: WeightedMix = List.filled(fault_count, 0)
  for example in examples { mix[example.fault] += example.weight }

  mix
}
