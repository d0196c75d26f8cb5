// Why a weight of N grows the tree that N copies of a log would. There's no code here.
pub module

import ../examples { Example, Shape, weight_of, weight_with, with_fault }
import ../gini
import ../splits { Split, gain_of, high_side, holds_against, is_allowed, is_best, low_side }
import ../tree { Node, is_grown_from }

spec fn copies_of(log: Example, times: Int) -> [Example] {
  if times <= 0 { [] } else { copies_of(log, times - 1) + [Example { ..log, weight: 1 }] }
}

// Each log as many times as its weight, at a weight of 1.
pub spec fn copies(logs: [Example]) -> [Example] {
  last = logs.last() else return []
  copies(logs[..logs.size - 1]) + copies_of(last, last.weight)
}

// The trees have the same splits, and in each leaf the copies of a fault number its logs times its
// weight. That's what the likely fault is chosen by.
pub spec fn are_alike(weighted: Node, copied: Node, weights: [Int]) -> Bool {
  match weighted {
    :leaf(leaf) => copied is :leaf(other)
      and leaf.mix.size == weights.size
      and other.mix.size == weights.size
      and every fault, weight in weights { other.mix[fault] == leaf.mix[fault] * weight }
    :branch(branch) => copied is :branch(other)
      and other.split == branch.split
      and are_alike(branch.low, other.low, weights)
      and are_alike(branch.high, other.high, weights)
  }
}

pub proof fn weights_act_as_copies(
  weighted: Node,
  copied: Node,
  logs: [Example],
  weights: [Int],
  shape: Shape,
  max_depth: Int,
) {
  require weights.size == shape.fault_count,
    every log in logs { weights.get(log.fault) == Int(log.weight) }
  require is_grown_from(weighted, logs, shape, max_depth, 1)
  require is_grown_from(copied, copies(logs), shape, max_depth, 1)
  require tree.depth(weighted) <= max_depth, tree.depth(copied) <= max_depth
  claim are_alike(weighted, copied, weights)

  depth_is_not_negative(weighted)
  depth_is_not_negative(copied)
  if max_depth > 0 {
    same_choice(logs, split_at(weighted), split_at(copied), shape)
  }

  if weighted is :branch(a) {
    depth_is_not_negative(a.low)
    if copied is :branch(b) {
      sides_of_copies(logs, a.split)
      weights_act_as_copies(a.low, b.low, low_side(logs, a.split), weights, shape, max_depth - 1)
      weights_act_as_copies(a.high, b.high, high_side(logs, a.split), weights, shape, max_depth - 1)
    }
  } else {
    if copied is :branch(b) { depth_is_not_negative(b.low) }
    prove every fault, weight in weights {
      with_fault(copies(logs), fault) == with_fault(logs, fault) * weight
    } by {
      copies_weigh_alike(logs, fault)
      weight_is_logs_times_weight(logs, fault, weight)
    }
  }
}

spec fn split_at(node: Node) -> Split? {
  if node is :branch(branch) { branch.split } else { none }
}

proof fn depth_is_not_negative(node: Node) {
  claim tree.depth(node) >= 0

  if node is :branch(branch) { depth_is_not_negative(branch.low) }
}

proof fn weight_is_logs_times_weight(logs: [Example], fault: Int, weight: Int) {
  require every log in logs {
    if log.fault == fault { log.weight == weight }
  }

  claim weight_with(logs, fault) == with_fault(logs, fault) * weight

  if logs.size > 0 {
    weight_is_logs_times_weight(logs[..logs.size - 1], fault, weight)
  }
}

proof fn one_log_weighs_alike(log: Example, times: Size, fault: Int) {
  claim weight_of(copies_of(log, times)) == times and copies_of(log, times).size == times
  claim weight_with(copies_of(log, times), fault) == if log.fault == fault { times } else { 0 }
  claim with_fault(copies_of(log, times), fault) == if log.fault == fault { times } else { 0 }

  if times > 0 { one_log_weighs_alike(log, times - 1, fault) }
}

proof fn copies_weigh_alike(logs: [Example], fault: Int) {
  claim weight_of(copies(logs)) == weight_of(logs)
  claim weight_with(copies(logs), fault) == weight_with(logs, fault)
  claim with_fault(copies(logs), fault) == weight_with(logs, fault)
  claim (copies(logs).size >= 1) == (logs.size >= 1)

  if logs.last() is some(last) {
    copies_weigh_alike(logs[..logs.size - 1], fault)
    one_log_weighs_alike(last, last.weight, fault)
  }
}

proof fn same_group(logs: [Example], fault_count: Int) {
  claim gini.group(copies(logs), fault_count) == gini.group(logs, fault_count)
  claim (copies(logs).size >= 1) == (logs.size >= 1)

  copies_weigh_alike(logs, 0)
  prove every fault in 0..fault_count {
    weight_with(copies(logs), fault) == weight_with(logs, fault)
  } by {
    copies_weigh_alike(logs, fault)
  }
}

proof fn copies_stay_together(log: Example, times: Size, split: Split) {
  spec is_low = splits.count_in(log.counts.value, split.phrase) <= split.threshold
  claim low_side(copies_of(log, times), split) == if is_low { copies_of(log, times) } else { [] }
  claim high_side(copies_of(log, times), split) == if is_low { [] } else { copies_of(log, times) }

  if times > 0 { copies_stay_together(log, times - 1, split) }
}

proof fn sides_of_copies(logs: [Example], split: Split) {
  claim low_side(copies(logs), split) == copies(low_side(logs, split))
  claim high_side(copies(logs), split) == copies(high_side(logs, split))

  if logs.last() is some(last) {
    sides_of_copies(logs[..logs.size - 1], split)
    copies_stay_together(last, last.weight, split)
  }
}

proof fn same_gain(logs: [Example], split: Split, shape: Shape) {
  claim gain_of(copies(logs), split, shape) == gain_of(logs, split, shape)
  claim is_allowed(copies(logs), split, shape, 1) == is_allowed(logs, split, shape, 1)

  sides_of_copies(logs, split)
  same_group(logs, shape.fault_count)
  same_group(low_side(logs, split), shape.fault_count)
  same_group(high_side(logs, split), shape.fault_count)
}

// Each choice holds against the other, which only the same choice can.
proof fn same_choice(logs: [Example], a: Split?, b: Split?, shape: Shape) {
  require is_best(logs, a, shape, 1), is_best(copies(logs), b, shape, 1)
  claim a == b

  if a is some(split) {
    same_gain(logs, split, shape)
    prove holds_against(copies(logs), b, split, shape)
  }

  if b is some(split) {
    same_gain(logs, split, shape)
    prove holds_against(logs, a, split, shape)
  }
}
