import ./plain { SmallLog, SmallWeights, example, small_examples, small_shape, unweighted }

const one_phrase = Shape { phrase_count: 1, fault_count: 2 }
const two_phrases = Shape { phrase_count: 2, fault_count: 2 }

// The first log has a count of 0, the next of 1, and so on.
fn in_a_row(faults: [Size]) -> List<Example> {
  List.filled_by(faults.size, at => example([at], faults[at]))
}

test "the phrase that separates the faults is chosen" {
  logs = [example([0, 0], 0), example([1, 2], 0), example([1, 5], 1), example([1, 9], 1)]
  expect best_split(logs, two_phrases, 1) == Split { phrase: 1, threshold: 2 }
}

test "equal gains go to the first phrase, even if its threshold is higher" {
  logs = [example([7, 0], 0), example([9, 1], 1)]
  expect best_split(logs, two_phrases, 1) == Split { phrase: 0, threshold: 7 }
}

test "equal gains on one phrase go to the lower threshold" {
  expect best_split(in_a_row([0, 1, 1, 0]), one_phrase, 1) == Split { phrase: 0, threshold: 0 }
}

test "the best split that leaves enough logs on each side is chosen" {
  logs = in_a_row([0, 1, 1, 1, 1])
  expect best_split(logs, one_phrase, 1) == Split { phrase: 0, threshold: 0 }
  expect best_split(logs, one_phrase, 2) == Split { phrase: 0, threshold: 1 }
  expect best_split(logs, one_phrase, 3) is none
}

test "a weight moves the split, but the smallest leaf is still in real logs" {
  light = [example([0], 0), example([1], 1), example([2], 2)]
  heavy = [example([0], 0), example([1], 1), example([2], 2, weight: 2)]
  expect best_split(light, Shape { phrase_count: 1, fault_count: 3 }, 1)
    == Split { phrase: 0, threshold: 0 }
  expect best_split(heavy, Shape { phrase_count: 1, fault_count: 3 }, 1)
    == Split { phrase: 0, threshold: 1 }
  expect best_split([example([0], 0, weight: 9), example([1], 1, weight: 9)], one_phrase, 2) is none
}

test "there's no split when nothing is gained" {
  crossed = [example([0, 0], 0), example([0, 1], 1), example([1, 0], 1), example([1, 1], 0)]
  expect best_split(crossed, two_phrases, 1) is none
  expect best_split(in_a_row([1, 1, 1]), one_phrase, 1) is none
  expect best_split([example([2], 0), example([2], 1)], one_phrase, 1) is none
  expect best_split([], one_phrase, 1) is none
}

test "purities are told apart by one log in 2^26, or in 100 times as many" {
  half = each(1, 100) * (1 << 25)
  perfect = purity_of([half, 0], half, [0, half], half)
  nearly = purity_of([half, 1], half + 1, [0, half - 1], half - 1)
  expect perfect.exceeds(nearly) and not nearly.exceeds(perfect) and not perfect.exceeds(perfect)
}

test "small purities are ranked as their cross products are" (a: u16, b: u8, c: u16, d: u8) {
  (first, second) = (Int(b) + 1, Int(d) + 1)
  expect Purity { numerator: a, denominator: first }.exceeds(Purity {
    numerator: c,
    denominator: second,
  }) == (a * second > c * first)
}

test "the greatest remainders of 100 times 2^26 logs can be compared" {
  half = i128(100 * (1 << 25))
  denominator = half * half
  purity = Purity { numerator: 2 * half * denominator - 1, denominator }
  less = Purity { numerator: purity.numerator - 1, denominator }
  expect purity.exceeds(less) and not less.exceeds(purity) and not purity.exceeds(purity)
}

test "a million logs of the greatest weight can be split" {
  kinds = [example([0, 0], 0, 100), example([1, 1], 1, 100)]
  var logs = List.filled_by(1_000_000, at => copy kinds[at % 2])
  logs[0] = example([1, 0], 0, 100)
  expect best_split(logs, two_phrases, 1) == Split { phrase: 1, threshold: 0 }
}

test "the split is the one that the plain version finds" (
  logs: List<SmallLog>,
  weights: SmallWeights,
) {
  examples = small_examples(logs, each(unweighted, weights))
  min_leaf = each(1, 2, 3)
  found = best_split(examples, small_shape, min_leaf)
  expect found.map(split => (split.phrase, split.threshold)) == plain.best_split(examples, min_leaf)
}
