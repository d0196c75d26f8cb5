// Finds the split with the greatest Gini gain.
pub module

part proofs/splits

import json { Json }
import ./examples {
  Example, Shape, WeightedMix, is_weighted_mix_of, weight_of, weight_with, weighted_mix_of,
}
import ./gini { Fraction, fraction, group, is_above }

// A log goes to the low side if the phrase occurs in it at most `threshold` times.
pub data Split { phrase: Size, threshold: Size }
pub Split is Json

pub fn Split.is_low(self, counts: [Size]) -> Bool {
  claim result == (count_in(counts, @phrase) <= @threshold)

  counts[@phrase] <= @threshold
}

pub type LeafSize = Int where 1 <= it, "must be at least 1"

pub spec fn count_in(counts: [Size], phrase: Int) -> Int { counts.get(phrase) else 0 }

pub spec fn low_side(logs: [Example], split: Split) -> [Example] {
  logs.filter(log => count_in(log.counts.value, split.phrase) <= split.threshold)
}

pub spec fn high_side(logs: [Example], split: Split) -> [Example] {
  logs.filter(log => count_in(log.counts.value, split.phrase) > split.threshold)
}

pub proof fn sides_hold_the_logs(logs: [Example], split: Split) {
  claim is_permutation(low_side(logs, split) + high_side(logs, split), logs)
  claim low_side(logs, split).size + high_side(logs, split).size == logs.size
  claim weight_of(low_side(logs, split)) + weight_of(high_side(logs, split)) == weight_of(logs)
}

pub spec fn is_allowed(logs: [Example], split: Split, shape: Shape, min_leaf: LeafSize) -> Bool {
  split.phrase < shape.phrase_count
    and low_side(logs, split).size >= min_leaf
    and high_side(logs, split).size >= min_leaf
}

pub spec fn gain_of(logs: [Example], split: Split, shape: Shape) -> Fraction {
  gini.gain(
    group(logs, shape.fault_count),
    group(low_side(logs, split), shape.fault_count),
    group(high_side(logs, split), shape.fault_count),
  )
}

// `rival` has no greater gain than `chosen`, and if it has as much, it doesn't come first. If
// nothing was chosen, the rival has no gain.
pub spec fn holds_against(logs: [Example], chosen: Split?, rival: Split, shape: Shape) -> Bool {
  opaque
  rival_gain = gain_of(logs, rival, shape)
  split = chosen else return not is_above(rival_gain, fraction(0, 1))
  comes_first = rival.phrase < split.phrase
    or (rival.phrase == split.phrase and rival.threshold < split.threshold)
  if comes_first {
    is_above(gain_of(logs, split, shape), rival_gain)
  } else {
    not is_above(rival_gain, gain_of(logs, split, shape))
  }
}

pub spec fn is_worthwhile(logs: [Example], split: Split, shape: Shape, min_leaf: LeafSize) -> Bool {
  is_allowed(logs, split, shape, min_leaf) and is_above(gain_of(logs, split, shape), fraction(0, 1))
}

pub spec fn is_best(logs: [Example], chosen: Split?, shape: Shape, min_leaf: LeafSize) -> Bool {
  opaque
  (if chosen is some(split) { is_worthwhile(logs, split, shape, min_leaf) } else { true })
    and every rival: Split {
      if is_allowed(logs, rival, shape, min_leaf) { holds_against(logs, chosen, rival, shape) }
    }
}

// For each side of a split, the sum of its faults' squared weights divided by its weight, added up.
// Among splits of the same logs, the greater purity is the greater Gini gain. It's an exact
// fraction because rounding would break ties at random.
data Purity { numerator: i128, denominator: i128 }

// The whole parts are compared first, which leaves only the remainders to be multiplied. Those
// products fit for up to 2^26 logs that each count 100 times.
fn Purity.exceeds(self, other: Purity) -> Bool {
  require @denominator > 0, other.denominator > 0, @numerator >= 0, other.numerator >= 0
  claim result == is_above(exact(self), exact(other))

  proof ranked_by_parts(exact(self), exact(other))
  whole = @numerator / @denominator
  other_whole = other.numerator / other.denominator
  if whole != other_whole { return whole > other_whole }

  (@numerator % @denominator) * other.denominator
    > (other.numerator % other.denominator) * @denominator
}

fn sum_of_squares(mix: WeightedMix) -> i128 {
  claim result == squares(mix)

  mix.sum(weight => i128(weight) * weight)
}

fn purity_of(low: WeightedMix, low_weight: Int, high: WeightedMix, high_weight: Int) -> Purity {
  claim exact(result) == gini.purity(
    gini.Group { weight: low_weight, squares: squares(low) },
    gini.Group { weight: high_weight, squares: squares(high) },
  )

  Purity {
    numerator: sum_of_squares(low) * high_weight + sum_of_squares(high) * low_weight,
    denominator: i128(low_weight) * high_weight,
  }
}

// What one phrase's splits need to know of a log.
data Point { count: Size, fault: u32, weight: u8 }

fn sorted_points(examples: [Example], phrase: Size) -> List<Point> {
  claim are_points_of(result, examples, phrase)

  var points = examples.map(example => Point {
    count: example.counts[phrase],
    fault: example.fault,
    weight: example.weight,
  })

  prove points == examples.map(log => point_of(log, phrase))
  points.sort_by_int(point => point.count)
  points
}

data Candidate { split: Split, purity: Purity }

// Returns each way to divide the logs by this phrase that leaves both sides large enough, in order
// of threshold. Of the thresholds that divide them alike, only the lowest is given.
fn candidates(
  examples: [Example],
  shape: Shape,
  whole: WeightedMix,
  phrase: Size,
  min_leaf: LeafSize,
) -> List<Candidate> {
  proved require whole.sum() == weight_of(examples)
  proved require phrase < shape.phrase_count
    and is_weighted_mix_of(whole, examples, shape.fault_count)
  claim every candidate in result {
    candidate.split.phrase == phrase and is_measured(candidate, examples, shape, min_leaf)
  }

  claim every i in 0..result.size {
    every j in 0..i { result[j].split.threshold < result[i].split.threshold }
  }

  claim every rival: Split {
    if rival.phrase == phrase and is_allowed(examples, rival, shape, min_leaf) {
      is_covered(rival, result, examples, shape)
    }
  }

  points = sorted_points(examples, phrase)
  var found = List<Candidate>()
  var low: WeightedMix = List.filled(whole.size, 0), high = copy whole
  var low_weight = 0
  whole_weight = whole.sum()
  proof sweep_starts(points, examples, phrase, shape, whole, low, min_leaf)
  for at, point in points {
    // The mixes are those on each side of this point, and every threshold below it is dealt with.
    invariant are_mixes_at(low, high, points, at, shape)
    invariant low_weight == points[..at].sum(each => each.weight)
    invariant covers_up_to(found, points, at, examples, phrase, shape, min_leaf)
    invariant every candidate in found {
      at == points.size or candidate.split.threshold < points[at].count
    }

    spec low_before = low
    spec high_before = high
    spec found_before = found
    low[point.fault] += point.weight
    high[point.fault] -= point.weight
    low_weight += point.weight
    proof mixes_advance(low_before, high_before, low, high, points, at, shape)
    low_logs = at + 1
    high_logs = points.size - low_logs
    if low_logs >= min_leaf and high_logs >= min_leaf and point.count < points[at + 1].count {
      purity = purity_of(low, low_weight, high, whole_weight - low_weight)
      candidate = Candidate { split: Split { phrase, threshold: point.count }, purity }
      proof sides_at(points, at, examples, candidate.split, shape, low, high)
      found.push(candidate)
      proof cover_grows(
        found_before, candidate, points, at, examples, phrase, shape, min_leaf, low, high,
      )
    } else {
      proof cover_stays(found, points, at, examples, phrase, shape, min_leaf, low, high)
    }
  }

  found
}

// Returns none if no split both gains something and leaves `min_leaf` real logs on each side.
pub fn best_split(examples: [Example], shape: Shape, min_leaf: LeafSize) -> Split? {
  claim is_best(examples, result, shape, min_leaf)

  whole = weighted_mix_of(examples, shape.fault_count)
  var best: Split? = none
  var to_beat = Purity { numerator: sum_of_squares(whole), denominator: whole.sum() }
  for phrase in 0..shape.phrase_count {
    invariant is_leading(best, to_beat, examples, shape, min_leaf)
    invariant every rival: Split {
      if rival.phrase < phrase and is_allowed(examples, rival, shape, min_leaf) {
        holds_against(examples, best, rival, shape)
      }
    }

    found = candidates(examples, shape, whole, phrase, min_leaf)
    for at, candidate in found {
      invariant if best is some(split) {
        split.phrase < phrase
          or (split.phrase == phrase
            and (at == found.size or split.threshold < found[at].split.threshold))
      }

      invariant every i in 0..at { holds_against(examples, best, found[i].split, shape) }

      proof contest(best, to_beat, candidate, examples, shape, min_leaf)

      // A tie isn't enough, so the earlier phrase and then the lower threshold keep their place.
      if candidate.purity.exceeds(to_beat) {
        best = candidate.split
        to_beat = candidate.purity
      }
    }

    prove every rival: Split {
      if rival.phrase == phrase and is_allowed(examples, rival, shape, min_leaf) {
        holds_against(examples, best, rival, shape)
      }
    } by {
      covered_rival_loses(best, rival, found, examples, shape)
    }
  }

  best
}
