// A labelled log as training sees it. Phrases and faults are known only by their positions.
pub module

// The counts are shared, since each level of a tree has its own lists of the same examples.
pub data Example { counts: Frozen<List<Size>>, fault: Size }

pub data Shape { phrase_count: Size, fault_count: Size }

// The number of logs that have each fault.
pub type Mix = List<Size>

pub fn mix_of(examples: [Example], fault_count: Size) -> Mix {
  var mix: Mix = List.filled(fault_count, 0)
  for example in examples { mix[example.fault] += 1 }
  mix
}
