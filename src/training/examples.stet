// A labelled log as training sees it. Phrases and faults are known only by their positions.
pub module

// The counts are shared, since each level of a tree has its own lists of the same examples.
pub data Example { counts: Frozen<List<Size>>, fault: Size }

pub data Shape { phrase_count: Size, fault_count: Size }

// The number of logs that have each fault.
pub type Mix = List<Size>

pub spec fn with_fault(logs: [Example], fault: Int) -> Int { logs.count(log => log.fault == fault) }

pub spec fn is_mix_of(mix: Mix, logs: [Example], fault_count: Int) -> Bool {
  mix.size == fault_count and every fault, count in mix { count == with_fault(logs, fault) }
}

pub fn mix_of(examples: [Example], fault_count: Size) -> Mix {
  claim is_mix_of(result, examples, fault_count)
  claim result.sum() == examples.size

  var mix: Mix = List.filled(fault_count, 0)
  for example in examples { mix[example.fault] += 1 }

  mix
}
