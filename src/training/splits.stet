// Finds the split with the greatest Gini gain.
pub module

import json { Json }
import ./examples { Example, Mix, Shape, mix_of }

// A log goes to the low side if the phrase occurs in it at most `threshold` times.
pub data Split { phrase: Size, threshold: Size }
pub Split is Json

pub fn Split.is_low(self, counts: [Size]) -> Bool { counts[@phrase] <= @threshold }

pub type LeafSize = Int where 1 <= it, "must be at least 1"

// For each side of a split, the sum of its squared fault counts divided by its size, added up.
// Among splits of the same logs, the greater purity is the greater Gini gain. It's an exact
// fraction because rounding would break ties at random. The products fit for up to 2^26 logs.
data Purity { numerator: i128, denominator: i128 }

fn Purity.exceeds(self, other: Purity) -> Bool {
  @numerator * other.denominator > other.numerator * @denominator
}

fn sum_of_squares(mix: Mix) -> Int { mix.sum(logs => logs * logs) }

fn purity_of(low: Mix, low_size: Int, high: Mix, high_size: Int) -> Purity {
  Purity {
    numerator: i128(sum_of_squares(low)) * high_size + i128(sum_of_squares(high)) * low_size,
    denominator: i128(low_size) * high_size,
  }
}

// What one phrase's splits need to know of a log.
data Point { count: Size, fault: Size }

data Candidate { threshold: Size, purity: Purity }

// Returns each way to divide the logs by this phrase that leaves both sides large enough, in order
// of threshold. Of the thresholds that divide them alike, only the lowest is given.
fn candidates(
  examples: [Example],
  whole: Mix,
  phrase: Size,
  min_leaf: LeafSize,
) -> List<Candidate> {
  var points =
    examples.map(example => Point { count: example.counts[phrase], fault: example.fault })
  points.sort_by_int(point => point.count)

  var found = List<Candidate>()
  var low: Mix = List.filled(whole.size, 0), high = copy whole
  for at, point in points {
    low[point.fault] += 1
    high[point.fault] -= 1
    low_size = at + 1
    high_size = points.size - low_size
    if low_size >= min_leaf and high_size >= min_leaf and point.count < points[at + 1].count {
      purity = purity_of(low, low_size, high, high_size)
      found.push(Candidate { threshold: point.count, purity })
    }
  }

  found
}

// Returns none if no split both gains something and leaves `min_leaf` logs on each side.
pub fn best_split(examples: [Example], shape: Shape, min_leaf: LeafSize) -> Split? {
  whole = mix_of(examples, shape.fault_count)
  var best: Split? = none
  var to_beat = Purity { numerator: sum_of_squares(whole), denominator: examples.size }
  for phrase in 0..shape.phrase_count {
    for candidate in candidates(examples, whole, phrase, min_leaf) {
      // A tie isn't enough, so the earlier phrase and then the lower threshold keep their place.
      if candidate.purity.exceeds(to_beat) {
        best = Split { phrase, threshold: candidate.threshold }
        to_beat = candidate.purity
      }
    }
  }

  best
}
