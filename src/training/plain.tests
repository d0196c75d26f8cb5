// Small generated logs, and a slow version of training that's written from the spec's words alone.
import ./examples { Example, Shape }

// So few values make ties common.
pub type Small = Int where 0 <= it <= 3
pub type SmallLog = ([Small; 3], Small)

pub const small_shape = Shape { phrase_count: 3, fault_count: 4 }

pub fn example(counts: [Size], fault: Size) -> Example {
  Example { counts: Frozen.of(copy counts), fault }
}

pub fn small_examples(logs: [SmallLog]) -> List<Example> {
  logs.map(((counts, fault)) => example([counts[0], counts[1], counts[2]], fault))
}

fn impurity(logs: [Example]) -> F64 {
  var total = 1.0
  for fault in 0..4 {
    share = F64(logs.count(log => log.fault == fault)) / F64(logs.size)
    total -= share * share
  }

  total
}

// This is far above the rounding error, and far below the gap between two gains of a few logs.
const same_gain = 1e-13

// Returns the phrase and the threshold.
pub fn best_split(logs: [Example], min_leaf: Int) -> (Size, Size)? {
  var best: (Size, Size)? = none, best_gain = 0.0
  for phrase in 0..3 {
    for threshold in 0..=3 {
      low = logs.filter(log => log.counts[phrase] <= threshold)
      high = logs.filter(log => log.counts[phrase] > threshold)
      if low.size < min_leaf or high.size < min_leaf { continue }

      remaining = F64(low.size) * impurity(low) + F64(high.size) * impurity(high)
      gain = impurity(logs) - remaining / F64(logs.size)
      if gain > best_gain + same_gain {
        best = (phrase, threshold)
        best_gain = gain
      }
    }
  }

  best
}

// Writes the tree as "(phrase<=threshold low high)", with the mix for a leaf.
pub fn tree_text(logs: [Example], max_depth: Int, min_leaf: Int) -> Text {
  if max_depth > 0 and best_split(logs, min_leaf) is some((phrase, threshold)) {
    low = tree_text(logs.filter(log => log.counts[phrase] <= threshold), max_depth - 1, min_leaf)
    high = tree_text(logs.filter(log => log.counts[phrase] > threshold), max_depth - 1, min_leaf)
    return "({phrase}<={threshold} {low} {high})"
  }

  "{List.filled_by(4, fault => logs.count(log => log.fault == fault))}"
}

// Keeps the logs on the new log's side of each split, and returns their commonest fault.
pub fn likeliest_fault(logs: [Example], max_depth: Int, new_log: Example) -> Int {
  if max_depth > 0 and best_split(logs, 1) is some((phrase, threshold)) {
    is_low = new_log.counts[phrase] <= threshold
    side = logs.filter(log => (log.counts[phrase] <= threshold) == is_low)
    return likeliest_fault(side, max_depth - 1, new_log)
  }

  var best = 0
  for fault in 1..4 {
    if logs.count(log => log.fault == fault) > logs.count(log => log.fault == best) { best = fault }
  }

  best
}
