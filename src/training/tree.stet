// Grows a decision tree, and follows a log down it.
pub module

import json { Json }
import ./examples { Example, Mix, Shape, is_mix_of, mix_of }
import ./splits { LeafSize, Split, best_split, count_in, high_side, is_best, low_side }

pub type Node = leaf(Leaf) | branch(Branch)
pub data Leaf { mix: Mix }
pub data Branch { split: Split, low: Node, high: Node }

pub Node is Json { tag = :member("type") }

// Returns whether the tree names only phrases and faults that exist, and has logs in every leaf.
// 2^56 is the largest Size. Each count in a mix is a Size already, but a damaged file could have so
// many huge ones that their total, which the reports print, would overflow.
pub fn Node.fits(self, shape: Shape) -> Bool {
  match self {
    :leaf(leaf) =>
      leaf.mix.size == shape.fault_count and 0 < leaf.mix.sum(logs => i128(logs)) <= 1 << 56
    :branch(branch) => branch.split.phrase < shape.phrase_count
      and branch.low.fits(shape)
      and branch.high.fits(shape)
  }
}

pub spec fn depth(node: Node) -> Int {
  match node {
    :leaf(_) => 0
    :branch(branch) => 1 + max(depth(branch.low), depth(branch.high))
  }
}

pub spec fn smallest_leaf(node: Node) -> Int {
  match node {
    :leaf(leaf) => leaf.mix.sum()
    :branch(branch) => min(smallest_leaf(branch.low), smallest_leaf(branch.high))
  }
}

pub spec fn logs_held(node: Node) -> Int {
  match node {
    :leaf(leaf) => leaf.mix.sum()
    :branch(branch) => logs_held(branch.low) + logs_held(branch.high)
  }
}

// Each split is the best for the logs that reach it, each leaf has the mix of those that reach it,
// and the tree stops only where it has to.
pub spec fn is_grown_from(
  node: Node,
  logs: [Example],
  shape: Shape,
  max_depth: Int,
  min_leaf: LeafSize,
) -> Bool {
  match node {
    :leaf(leaf) => is_mix_of(leaf.mix, logs, shape.fault_count)
      and (max_depth == 0 or is_best(logs, none, shape, min_leaf))
    :branch(branch) => is_best(logs, branch.split, shape, min_leaf)
      and is_grown_from(branch.low, low_side(logs, branch.split), shape, max_depth - 1, min_leaf)
      and is_grown_from(branch.high, high_side(logs, branch.split), shape, max_depth - 1, min_leaf)
  }
}

// `max_depth` is the most splits that a path may pass, so 0 gives a single leaf.
pub fn grow(examples: [Example], shape: Shape, max_depth: Size, min_leaf: LeafSize) -> Node {
  require examples.size >= min_leaf
  claim is_grown_from(result, examples, shape, max_depth, min_leaf)
  claim depth(result) <= max_depth
  claim smallest_leaf(result) >= min_leaf
  claim logs_held(result) == examples.size

  if max_depth > 0 and best_split(examples, shape, min_leaf) is some(split) {
    low = examples.filter(example => split.is_low(example.counts.value))
    high = examples.filter(example => not split.is_low(example.counts.value))
    prove low == low_side(examples, split) and high == high_side(examples, split)
    proof splits.sides_hold_the_logs(examples, split)
    return :branch(Branch {
      split,
      low: grow(low, shape, max_depth - 1, min_leaf),
      high: grow(high, shape, max_depth - 1, min_leaf),
    })
  }

  :leaf(Leaf { mix: mix_of(examples, shape.fault_count) })
}

// One piece of evidence: a split that a log met, its count of that phrase, and the side it took.
pub data Step { split: Split, count: Size, is_low: Bool }

pub data Route { steps: List<Step>, leaf: Leaf }

// The steps name each split from the root down to the leaf, and the side that was taken at it.
pub spec fn leads_to(node: Node, steps: [Step], leaf: Leaf) -> Bool {
  match node {
    :leaf(reached) => steps.size == 0 and reached == leaf
    :branch(branch) => steps.size > 0
      and steps[0].split == branch.split
      and if steps[0].is_low {
        leads_to(branch.low, steps[1..], leaf)
      } else {
        leads_to(branch.high, steps[1..], leaf)
      }
  }
}

pub spec fn are_true_of(steps: [Step], counts: [Size]) -> Bool {
  every step in steps {
    step.count == count_in(counts, step.split.phrase)
      and step.is_low == (step.count <= step.split.threshold)
  }
}

// No log has a second route, so the leaf that `follow` finds is the only one that it reaches.
pub proof fn route_is_unique(
  node: Node,
  counts: [Size],
  a: [Step],
  a_leaf: Leaf,
  b: [Step],
  b_leaf: Leaf,
) {
  require leads_to(node, a, a_leaf), are_true_of(a, counts)
  require leads_to(node, b, b_leaf), are_true_of(b, counts)
  claim a == b and a_leaf == b_leaf

  if node is :branch(branch) {
    if a[0].is_low {
      route_is_unique(branch.low, counts, a[1..], a_leaf, b[1..], b_leaf)
    } else {
      route_is_unique(branch.high, counts, a[1..], a_leaf, b[1..], b_leaf)
    }
  }
}

pub spec fn leaf_for(node: Node, counts: [Size]) -> Leaf {
  match node {
    :leaf(leaf) => leaf
    :branch(branch) => if count_in(counts, branch.split.phrase) <= branch.split.threshold {
      leaf_for(branch.low, counts)
    } else {
      leaf_for(branch.high, counts)
    }
  }
}

pub fn follow(node: Node, counts: [Size]) -> Route {
  claim result.leaf == leaf_for(node, counts)
  claim leads_to(node, result.steps, result.leaf)
  claim are_true_of(result.steps, counts)

  match node {
    :leaf(leaf) => Route { steps: [], leaf }
    :branch(branch) => {
      is_low = branch.split.is_low(counts)
      step = Step { split: branch.split, count: counts[branch.split.phrase], is_low }
      rest = if is_low { follow(branch.low, counts) } else { follow(branch.high, counts) }
      Route { steps: [step] + rest.steps, leaf: rest.leaf }
    }
  }
}
