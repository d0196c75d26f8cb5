// Small generated logs, and a slow version of training that's written from the spec's words alone.
import big
import ./examples { Example, Shape, Weight }

// So few values make ties common.
pub type Small = Int where 0 <= it <= 3
pub type SmallLog = ([Small; 3], Small)

pub const small_shape = Shape { phrase_count: 3, fault_count: 4 }

pub fn example(counts: [Size], fault: Size, weight: Weight = 1) -> Example {
  Example { counts: Frozen.of(copy counts), fault: u32(fault), weight: u8(weight) }
}

// A weight for each fault.
pub type SmallWeights = [Weight; 4]

pub const unweighted: SmallWeights = [1, 1, 1, 1]

pub fn small_examples(logs: [SmallLog], weights: SmallWeights = unweighted) -> List<Example> {
  logs.map(((counts, fault)) => example([counts[0], counts[1], counts[2]], fault, weights[fault]))
}

fn weight(logs: [Example]) -> Int { logs.sum(log => Int(log.weight)) }

fn fault_weight(logs: [Example], fault: Int) -> Int {
  weight(logs.filter(log => log.fault == fault))
}

// Weights bring gains too close together for floats.
data Ratio { top: big.Integer, bottom: big.Integer }

fn ratio(top: Int, bottom: Int) -> Ratio {
  Ratio { top: big.Integer.from_int(top), bottom: big.Integer.from_int(bottom) }
}

fn minus(a: Ratio, b: Ratio) -> Ratio {
  Ratio { top: a.top.mul(b.bottom).sub(b.top.mul(a.bottom)), bottom: a.bottom.mul(b.bottom) }
}

fn times(a: Ratio, b: Ratio) -> Ratio {
  Ratio { top: a.top.mul(b.top), bottom: a.bottom.mul(b.bottom) }
}

fn impurity(logs: [Example]) -> Ratio {
  var total = ratio(1, 1)
  for fault in 0..4 {
    share = ratio(fault_weight(logs, fault), weight(logs))
    total = minus(total, times(share, share))
  }

  total
}

// Returns the phrase and the threshold.
pub fn best_split(logs: [Example], min_leaf: Int) -> (Size, Size)? {
  var best: (Size, Size)? = none, best_gain = ratio(0, 1)
  for phrase in 0..3 {
    for threshold in 0..=3 {
      low = logs.filter(log => log.counts[phrase] <= threshold)
      high = logs.filter(log => log.counts[phrase] > threshold)
      if low.size < min_leaf or high.size < min_leaf { continue }

      low_part = times(ratio(weight(low), weight(logs)), impurity(low))
      high_part = times(ratio(weight(high), weight(logs)), impurity(high))
      gain = minus(minus(impurity(logs), low_part), high_part)
      if minus(gain, best_gain).top.sign() > 0 {
        best = (phrase, threshold)
        best_gain = gain
      }
    }
  }

  best
}

// Writes the tree as "(phrase<=threshold low high)", with the mix for a leaf.
pub fn tree_text(logs: [Example], max_depth: Int, min_leaf: Int) -> Text {
  if max_depth > 0 and best_split(logs, min_leaf) is some((phrase, threshold)) {
    low = tree_text(logs.filter(log => log.counts[phrase] <= threshold), max_depth - 1, min_leaf)
    high = tree_text(logs.filter(log => log.counts[phrase] > threshold), max_depth - 1, min_leaf)
    return "({phrase}<={threshold} {low} {high})"
  }

  "{List.filled_by(4, fault => logs.count(log => log.fault == fault))}"
}

// Keeps the logs on the new log's side of each split, and returns the fault that weighs most.
pub fn likeliest_fault(logs: [Example], max_depth: Int, new_log: Example) -> Int {
  if max_depth > 0 and best_split(logs, 1) is some((phrase, threshold)) {
    is_low = new_log.counts[phrase] <= threshold
    side = logs.filter(log => (log.counts[phrase] <= threshold) == is_low)
    return likeliest_fault(side, max_depth - 1, new_log)
  }

  var best = 0
  for fault in 1..4 {
    if fault_weight(logs, fault) > fault_weight(logs, best) { best = fault }
  }

  best
}
