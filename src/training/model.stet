// A model is a tree together with the names of its phrases and faults, and the faults' weights.
// It's trained from labelled logs.
pub module

import json { Json }
import ./examples { Example, Shape, Weight }
import ./splits { LeafSize }
import ./tree { Leaf, Node, leaf_for }

// The SHA-256 digest of a log's bytes.
pub type Digest = [u8; 32]

pub data Fingerprint { name: Text, digest: Digest }

// A fingerprint is only taken when copies are to be looked for, since it takes time.
pub data LabelledLog {
  counts: Frozen<List<Size>>,
  fault: Text,
  fingerprint: Frozen<Fingerprint>? = none,
}

// The weights that the engineer gave, by the fault's name.
pub type Weights = Map<Text, Weight>

pub spec fn weight_in(weights: Weights, fault: Text) -> Weight { weights.get(fault) else 1 }

// A tie in a leaf goes to the fault that's listed first, so that has to be the first by name.
// If every fault weighs 1, the weights are left out, as in trees saved before there were any.
pub data Model { phrases: List<Text>, faults: List<Text>, weights: List<Weight>?, root: Node }
  where root.fits(Shape { phrase_count: phrases.size, fault_count: faults.size }),
    "the tree doesn't fit its phrases and faults",
    every i in 1..faults.size { faults[i - 1] < faults[i] },
    "the faults have to be in order of name, with no repeats",
    if weights is some(listed) { listed.size == faults.size } else { true },
    "there has to be one weight for each fault"

pub Model is Json {
  is_saved = true
  null_is_none = false
}

pub fn Model.weight(self, fault: Size) -> Weight {
  claim result == @weight_at(fault)

  if @weights is some(weights) { weights[fault] } else { 1 }
}

pub spec fn Model.weight_at(self, fault: Int) -> Weight {
  if @weights is some(weights) { weights.get(fault) else 1 } else { 1 }
}

// In this leaf, no fault has more logs times weight, and none that has as much comes before it by
// name.
pub spec fn Model.is_likeliest(self, fault: Str, leaf: Leaf) -> Bool {
  leaf.mix.size == @faults.size and any at, name in @faults {
    name == fault and every other, rival in @faults {
      own = leaf.mix[at] * @weight_at(at)
      theirs = leaf.mix[other] * @weight_at(other)
      theirs < own or (theirs == own and name <= rival)
    }
  }
}

// Returns each fault's logs times its weight.
pub fn Model.weighted_mix(self, leaf: Leaf) -> List<Int> {
  List.filled_by(leaf.mix.size, fault => leaf.mix[fault] * @weight(fault))
}

// The rules, the evidence and the score all take their answer from here.
pub fn Model.likeliest_in(self, leaf: Leaf) -> Str {
  require leaf.mix.size == @faults.size
  claim @is_likeliest(result, leaf)
  claim every fault: Text {
    if @is_likeliest(fault, leaf) { fault == result }
  }

  likeliest =
    @weighted_mix(leaf).find_max_by(weight => weight) else panic("a leaf holds at least one log")
  @faults[likeliest]
}

pub spec fn Model.predicts(self, counts: [Size], fault: Str) -> Bool {
  @is_likeliest(fault, leaf_for(@root, counts))
}

pub fn Model.likeliest_fault(self, counts: [Size]) -> Str {
  claim @predicts(counts, result)
  claim every fault: Text {
    if @predicts(counts, fault) { fault == result }
  }

  @likeliest_in(tree.follow(@root, counts).leaf)
}

// Even a tree that's one leaf would hold fewer logs than the minimum.
pub data TooFewLogs {}

fn faults_of(logs: [LabelledLog]) -> List<Text> {
  claim every i in 1..result.size { result[i - 1] < result[i] }
  claim every fault: Text {
    result.has(fault) == any log in logs { log.fault == fault }
  }

  Set.of(logs.map(log => log.fault)).keys().sorted()
}

fn examples_of(logs: [LabelledLog], faults: [Text], weights: Weights) -> List<Example> {
  claim result.size == logs.size
  claim every i, log in logs {
    result[i].counts == log.counts
      and faults.get(result[i].fault) == log.fault
      and result[i].weight == weight_in(weights, log.fault)
  }

  logs.map(log => Example {
    counts: log.counts,
    fault: u32(faults.find(log.fault) else panic("every log's fault is listed")),
    weight: u8(weights.get(log.fault) else 1),
  })
}

pub fn train(
  phrases: [Text],
  logs: [LabelledLog],
  max_depth: Size,
  min_leaf: LeafSize,
  weights: Weights = Map(),
) -> Model fails TooFewLogs {
  claim fails == (logs.size < min_leaf)
  claim if succeeds {
    result.phrases == phrases
      and result.faults == faults_of(logs)
      and tree.logs_held(result.root) == logs.size
  }

  claim if succeeds {
    every at, fault in result.faults { result.weight_at(at) == weight_in(weights, fault) }
  }

  claim if succeeds {
    tree.depth(result.root) <= max_depth and tree.smallest_leaf(result.root) >= min_leaf
  }

  claim if succeeds {
    tree.is_grown_from(
      result.root,
      examples_of(logs, result.faults, weights),
      Shape { phrase_count: phrases.size, fault_count: result.faults.size },
      max_depth,
      min_leaf,
    )
  }

  if logs.size < min_leaf { fail TooFewLogs {} }

  faults = faults_of(logs)
  shape = Shape { phrase_count: phrases.size, fault_count: faults.size }
  fault_weights: List<Weight> = faults.map(fault => weights.get(fault) else 1)
  Model {
    phrases,
    faults,
    weights: if fault_weights.all(weight => weight == 1) { none } else { fault_weights },
    root: tree.grow(examples_of(logs, faults, weights), shape, max_depth, min_leaf),
  }
}

test "faults are numbered in sorted order, and too few logs are refused" {
  logs = [
    LabelledLog { counts: Frozen.of([0]), fault: "ice" },
    LabelledLog { counts: Frozen.of([0]), fault: "door" },
    LabelledLog { counts: Frozen.of([0]), fault: "ice" },
  ]
  expect train(["arc"], logs, 1, 3) == Model {
    phrases: ["arc"],
    faults: ["door", "ice"],
    weights: none,
    root: :leaf(Leaf { mix: [1, 2] }),
  }

  expect train(["arc"], logs, 1, 4) fails TooFewLogs {}
}

test "a tie goes to the first fault in byte order, whatever the order of the logs" {
  (first, second) =
    each(("door", "ice"), ("Ice", "door"), ("Ice", "ice"), ("ice", "ice 2"), ("z", "é"))
  var logs = [first, second].map(fault => LabelledLog { counts: Frozen.of([0]), fault })
  if each(false, true) { logs.reverse() }

  expect train(["arc"], logs, 1, 1).likeliest_fault([0]) == first
}

test "the likeliest fault has the most logs times weight, and is the first of a tie" {
  root: Node = :leaf(Leaf { mix: [1, 1, 1] })
  unweighted = Model { phrases: [], faults: ["a", "b", "c"], weights: none, root }
  expect unweighted.likeliest_in(Leaf { mix: [1, 0, 4] }) == "c"
  expect unweighted.likeliest_in(Leaf { mix: [1, 3, 3] }) == "b"

  weighted = Model { ..unweighted, weights: [100, 3, 1] }
  expect weighted.likeliest_in(Leaf { mix: [0, 1, 2] }) == "b"
  expect weighted.likeliest_in(Leaf { mix: [0, 1, 3] }) == "b"
  expect weighted.likeliest_in(Leaf { mix: [0, 1, 4] }) == "c"
  expect weighted.likeliest_in(Leaf { mix: [1 << 56, 0, 0] }) == "a"
}
