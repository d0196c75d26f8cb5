// A tree together with the names of its phrases and faults.
pub module

import json { Json }
import ./examples { Example, Shape }
import ./splits { LeafSize }
import ./tree { Leaf, Node, leaf_for }

pub data LabelledLog { counts: Frozen<List<Size>>, fault: Text }

// Returns the positions of the phrases that occur in none of the logs, in order.
pub fn absent_phrases(phrase_count: Size, logs: [LabelledLog]) -> List<Int> {
  claim every phrase: Int {
    result.has(phrase)
      == (0 <= phrase < phrase_count and every log in logs { log.counts.value.get(phrase) == 0 })
  }

  claim every i in 1..result.size { result[i - 1] < result[i] }

  List
    .filled_by(phrase_count, phrase => phrase)
    .filter(phrase => logs.all(log => log.counts[phrase] == 0))
}

// A tie in a leaf goes to the fault that's listed first, so that has to be the first by name.
pub data Model { phrases: List<Text>, faults: List<Text>, root: Node }
  where root.fits(Shape { phrase_count: phrases.size, fault_count: faults.size }),
    "the tree doesn't fit its phrases and faults",
    every i in 1..faults.size { faults[i - 1] < faults[i] },
    "the faults have to be in order of name, with no repeats"

pub Model is Json { is_saved = true }

// No fault has more of the leaf's logs, and none that has as many comes before it by name.
pub spec fn is_likeliest(fault: Str, faults: [Text], leaf: Leaf) -> Bool {
  leaf.mix.size == faults.size and any at, name in faults {
    name == fault and every other, rival in faults {
      leaf.mix[other] < leaf.mix[at] or (leaf.mix[other] == leaf.mix[at] and name <= rival)
    }
  }
}

// The rules, the evidence and the score all take their answer from here.
pub fn Model.likeliest_in(self, leaf: Leaf) -> Str {
  require leaf.mix.size == @faults.size
  claim is_likeliest(result, @faults, leaf)
  claim every fault: Text {
    if is_likeliest(fault, @faults, leaf) { fault == result }
  }

  @faults[leaf.likeliest()]
}

pub spec fn Model.predicts(self, counts: [Size], fault: Str) -> Bool {
  is_likeliest(fault, @faults, leaf_for(@root, counts))
}

pub fn Model.likeliest_fault(self, counts: [Size]) -> Str {
  claim @predicts(counts, result)
  claim every fault: Text {
    if @predicts(counts, fault) { fault == result }
  }

  @likeliest_in(tree.follow(@root, counts).leaf)
}

// Even a tree that's one leaf would hold fewer logs than the minimum.
pub data TooFewLogs {}

fn faults_of(logs: [LabelledLog]) -> List<Text> {
  claim every i in 1..result.size { result[i - 1] < result[i] }
  claim every fault: Text {
    result.has(fault) == any log in logs { log.fault == fault }
  }

  Set.of(logs.map(log => log.fault)).keys().sorted()
}

fn examples_of(logs: [LabelledLog], faults: [Text]) -> List<Example> {
  claim result.size == logs.size
  claim every i, log in logs {
    result[i].counts == log.counts and faults.get(result[i].fault) == log.fault
  }

  logs.map(log => Example {
    counts: log.counts,
    fault: faults.find(log.fault) else panic("every log's fault is listed"),
    weight: 1,
  })
}

pub fn train(phrases: [Text], logs: [LabelledLog], max_depth: Size, min_leaf: LeafSize) -> Model
    fails TooFewLogs {
  claim fails == (logs.size < min_leaf)
  claim if succeeds {
    result.phrases == phrases
      and result.faults == faults_of(logs)
      and tree.logs_held(result.root) == logs.size
  }

  claim if succeeds {
    tree.depth(result.root) <= max_depth and tree.smallest_leaf(result.root) >= min_leaf
  }

  claim if succeeds {
    tree.is_grown_from(
      result.root,
      examples_of(logs, result.faults),
      Shape { phrase_count: phrases.size, fault_count: result.faults.size },
      max_depth,
      min_leaf,
    )
  }

  if logs.size < min_leaf { fail TooFewLogs {} }

  faults = faults_of(logs)
  shape = Shape { phrase_count: phrases.size, fault_count: faults.size }
  Model { phrases, faults, root: tree.grow(examples_of(logs, faults), shape, max_depth, min_leaf) }
}

test "faults are numbered in sorted order, and too few logs are refused" {
  logs = [
    LabelledLog { counts: Frozen.of([0]), fault: "ice" },
    LabelledLog { counts: Frozen.of([0]), fault: "door" },
    LabelledLog { counts: Frozen.of([0]), fault: "ice" },
  ]
  expect train(["arc"], logs, 1, 3)
    == Model { phrases: ["arc"], faults: ["door", "ice"], root: :leaf(Leaf { mix: [1, 2] }) }
  expect train(["arc"], logs, 1, 4) fails TooFewLogs {}
}

test "a tie goes to the first fault in byte order, whatever the order of the logs" {
  (first, second) =
    each(("door", "ice"), ("Ice", "door"), ("Ice", "ice"), ("ice", "ice 2"), ("z", "é"))
  var logs = [first, second].map(fault => LabelledLog { counts: Frozen.of([0]), fault })
  if each(false, true) { logs.reverse() }

  expect train(["arc"], logs, 1, 1).likeliest_fault([0]) == first
}
