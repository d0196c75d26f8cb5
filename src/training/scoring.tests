import ./model as models { Weights }
import ./plain { SmallLog, SmallWeights, unweighted }
import ./tree { Node }

fn log(count: Size, fault: Str) -> LabelledLog { LabelledLog { counts: Frozen.of([count]), fault } }

fn numbered(count: Size) -> List<LabelledLog> {
  List.filled_by(count, number => log(number, "ice"))
}

fn numbers(logs: [LabelledLog]) -> List<Size> { logs.map(log => log.counts[0]) }

test "the share is rounded down" {
  expect divide(numbered(9), 20, 1).held_back.size == 1
  expect divide(numbered(10), 20, 1).held_back.size == 2
  expect divide(numbered(10), 0, 1).held_back.size == 0
  expect divide(numbered(1), 99, 1).training.size == 1
}

test "every log is on exactly one side" (count: u8, percent: Percent, seed: u64) {
  Division { training, held_back } = divide(numbered(count), percent, seed)
  expect numbers(training + held_back).sorted() == numbers(numbered(count))
}

test "the seed decides which logs are held back" {
  logs = numbered(100)
  expect divide(logs, 20, 1) == divide(logs, 20, 1)
  expect numbers(divide(logs, 20, 1).held_back).sorted()
    != numbers(divide(logs, 20, 2).held_back).sorted()
}

test "every log is about as likely to be held back as any other" {
  var times = List.filled(10, 0)
  for seed in 0..1000 {
    for number in numbers(divide(numbered(10), 20, u64(seed)).held_back) { times[number] += 1 }
  }

  // The mean is 200, and this allows four standard deviations.
  expect times.all(count => 150 <= count <= 250)
}

test "each fault is scored, and one that was never trained on is always wrong" {
  trained = models.train(["arc"], [log(0, "door"), log(3, "ice")], 1, 1)
  held_back = [log(5, "ice"), log(0, "door"), log(0, "ice"), log(1, "ice"), log(0, "brake")]
  one_door = Mistake { taken_for: "door", logs: 1 }
  expect score(trained, held_back) == [
    FaultScore { fault: "brake", right: 0, total: 1, mistakes: [one_door] },
    FaultScore { fault: "door", right: 1, total: 1, mistakes: [] },
    FaultScore { fault: "ice", right: 2, total: 3, mistakes: [one_door] },
  ]
}

test "the mistake with the most logs comes first, and ties go by name" {
  expect mistakes_in(["ice", "door", "worn", "air", "worn", "door", "door"], "door") == [
    Mistake { taken_for: "worn", logs: 2 },
    Mistake { taken_for: "air", logs: 1 },
    Mistake { taken_for: "ice", logs: 1 },
  ]
}

// These are in byte order.
const fault_names: List<Text> = ["Ice", "door", "ice", "écrou"]

fn labelled(logs: [SmallLog]) -> List<LabelledLog> {
  logs.map(((counts, fault)) => LabelledLog {
    counts: Frozen.of([counts[0], counts[1], counts[2]]),
    fault: fault_names[fault],
  })
}

fn by_name(weights: SmallWeights) -> Weights {
  Map.of_pairs(List.filled_by(4, fault => (copy fault_names[fault], weights[fault])))
}

test "the score is the one that the plain version gives" (
  logs: List<SmallLog>,
  drawn: SmallWeights,
  max_depth: u8,
) {
  if logs.is_empty() { return }

  weights = each(unweighted, drawn)
  (training, held_back) = (logs[logs.size / 2..], logs[..logs.size / 2])
  examples = plain.small_examples(training, weights)
  var expected = List<FaultScore>()
  for fault, name in fault_names {
    judged = plain.small_examples(held_back).filter(log => log.fault == fault)
    answers = judged.map(log => plain.likeliest_fault(examples, max_depth, log))
    right = answers.count(answer => answer == fault)
    var mistakes = List<Mistake>()
    for size in reverse 1..=judged.size {
      for other, taken_for in fault_names {
        if other != fault and answers.count(answer => answer == other) == size {
          mistakes.push(Mistake { taken_for, logs: size })
        }
      }
    }

    if not judged.is_empty() {
      expected.push(FaultScore { fault: name, right, total: judged.size, mistakes })
    }
  }

  trained = models.train(["a", "b", "c"], labelled(training), max_depth, 1, by_name(weights))
  expect score(trained, labelled(held_back)) == expected
}

// Writes the splits and the likely faults, but not the mixes.
fn outline(model: Model, node: Node) -> Text {
  match node {
    :leaf(leaf) => model.likeliest_in(leaf)
    :branch(branch) => "({branch.split} {outline(model, branch.low)} {outline(model, branch.high)})"
  }
}

test "a weight of N gives the splits and likely faults that N copies would" (
  logs: List<SmallLog>,
  weights: SmallWeights,
  max_depth: u8,
) {
  if logs.is_empty() { return }

  copies = logs.flat_map(log => List.filled(weights[log.1], log))
  weighted = models.train(["a", "b", "c"], labelled(logs), max_depth, 1, by_name(weights))
  copied = models.train(["a", "b", "c"], labelled(copies), max_depth, 1)
  expect outline(weighted, weighted.root) == outline(copied, copied.root)
}
