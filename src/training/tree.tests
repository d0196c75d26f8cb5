import ./plain { SmallLog, SmallWeights, example, small_examples, small_shape, unweighted }

fn text_of(node: Node) -> Text {
  match node {
    :leaf(leaf) => "{leaf.mix}"
    :branch(Branch { split, low, high }) =>
      "({split.phrase}<={split.threshold} {text_of(low)} {text_of(high)})"
  }
}

fn grow_sample(max_depth: Size, min_leaf: LeafSize) -> Node {
  logs = [example([0, 0], 0), example([0, 1], 1), example([2, 0], 2), example([3, 1], 2)]
  grow(logs, Shape { phrase_count: 2, fault_count: 3 }, max_depth, min_leaf)
}

test "a tree stops at pure leaves, the depth limit and the smallest leaf" {
  expect text_of(grow_sample(9, 1)) == "(0<=0 (1<=0 [1, 0, 0] [0, 1, 0]) [0, 0, 2])"
  expect text_of(grow_sample(1, 1)) == "(0<=0 [1, 1, 0] [0, 0, 2])"
  expect text_of(grow_sample(0, 1)) == "[1, 1, 2]"
  expect text_of(grow_sample(9, 2)) == "(0<=0 [1, 1, 0] [0, 0, 2])"
  expect text_of(grow_sample(9, 3)) == "[1, 1, 2]"
}

test "a log's route lists its evidence from the root down" {
  expect follow(grow_sample(9, 1), [0, 7]) == Route {
    steps: [
      Step { split: Split { phrase: 0, threshold: 0 }, count: 0, is_low: true },
      Step { split: Split { phrase: 1, threshold: 0 }, count: 7, is_low: false },
    ],
    leaf: Leaf { mix: [0, 1, 0] },
  }
}

test "the tree is the one that the plain version grows" (
  logs: List<SmallLog>,
  weights: SmallWeights,
  max_depth: u8,
) {
  examples = small_examples(logs, each(unweighted, weights))
  min_leaf = each(1, 2, 3)
  if examples.size < min_leaf { return }

  expect text_of(grow(examples, small_shape, max_depth, min_leaf))
    == plain.tree_text(examples, max_depth, min_leaf)
}

test "a leaf's mix is that of the training logs that reach it" (logs: List<SmallLog>) {
  if logs.is_empty() { return }

  examples = small_examples(logs)
  root = grow(examples, small_shape, each(1, 3), 1)
  sides = examples.map(log => follow(root, log.counts.value).steps.map(step => step.is_low))
  for index, log in examples {
    var mix: Mix = [0, 0, 0, 0]
    for other, neighbor in examples {
      if sides[other] == sides[index] { mix[neighbor.fault] += 1 }
    }

    expect follow(root, log.counts.value).leaf.mix == mix
  }
}
