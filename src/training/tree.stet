// Grows a decision tree, and follows a log down it.
pub module

import json { Json }
import ./examples { Example, Mix, Shape, mix_of }
import ./splits { LeafSize, Split, best_split }

pub type Node = leaf(Leaf) | branch(Branch)
pub data Leaf { mix: Mix }
pub data Branch { split: Split, low: Node, high: Node }

pub Node is Json { tag = :member("type") }

// Returns whether the tree names only phrases and faults that exist, and has logs in every leaf.
pub fn Node.fits(self, shape: Shape) -> Bool {
  match self {
    :leaf(leaf) =>
      leaf.mix.size == shape.fault_count and 0 < leaf.mix.sum(logs => i128(logs)) <= 1 << 56
    :branch(branch) => branch.split.phrase < shape.phrase_count
      and branch.low.fits(shape)
      and branch.high.fits(shape)
  }
}

// `max_depth` is the most splits that a path may pass, so 0 gives a single leaf.
pub fn grow(examples: [Example], shape: Shape, max_depth: Size, min_leaf: LeafSize) -> Node {
  require examples.size >= min_leaf

  if max_depth > 0 and best_split(examples, shape, min_leaf) is some(split) {
    low = examples.filter(example => split.is_low(example.counts.value))
    high = examples.filter(example => not split.is_low(example.counts.value))
    return :branch(Branch {
      split,
      low: grow(low, shape, max_depth - 1, min_leaf),
      high: grow(high, shape, max_depth - 1, min_leaf),
    })
  }

  :leaf(Leaf { mix: mix_of(examples, shape.fault_count) })
}

// Returns the commonest fault. A tie goes to the first.
pub fn Leaf.likeliest(self) -> Size {
  @mix.find_max_by(logs => logs) else panic("a leaf holds at least one log")
}

// One piece of evidence: a split that a log met, its count of that phrase, and the side it took.
pub data Step { split: Split, count: Size, is_low: Bool }

pub data Route { steps: List<Step>, leaf: Leaf }

pub fn follow(node: Node, counts: [Size]) -> Route {
  match node {
    :leaf(leaf) => Route { steps: [], leaf }
    :branch(branch) => {
      is_low = branch.split.is_low(counts)
      step = Step { split: branch.split, count: counts[branch.split.phrase], is_low }
      rest = if is_low { follow(branch.low, counts) } else { follow(branch.high, counts) }
      Route { steps: [step] + rest.steps, leaf: rest.leaf }
    }
  }
}
