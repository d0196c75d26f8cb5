// Why one sweep over each phrase's sorted counts finds the best of all splits.
part of splits

spec fn exact(purity: Purity) -> Fraction { fraction(purity.numerator, purity.denominator) }

spec fn squares(mix: WeightedMix) -> Int {
  opaque
  mix.sum(weight => weight * weight)
}

// Two fractions are ranked by their whole parts, and then by their remainders.
proof fn ranked_by_parts(a: Fraction, b: Fraction) {
  require a.denominator > 0, b.denominator > 0, a.numerator >= 0, b.numerator >= 0

  spec a_whole = a.numerator / a.denominator
  spec b_whole = b.numerator / b.denominator
  spec a_rest = (a.numerator % a.denominator) * b.denominator
  spec b_rest = (b.numerator % b.denominator) * a.denominator
  claim is_above(a, b) == if a_whole != b_whole { a_whole > b_whole } else { a_rest > b_rest }

  spec unit = a.denominator * b.denominator
  prove a.numerator * b.denominator == a_whole * unit + a_rest
  prove b.numerator * a.denominator == b_whole * unit + b_rest
  prove 0 <= a_rest < unit and 0 <= b_rest < unit
  prove if a_whole > b_whole { a_whole * unit >= b_whole * unit + unit }
  prove if b_whole > a_whole { b_whole * unit >= a_whole * unit + unit }
}

// The sweep

spec fn point_of(log: Example, phrase: Size) -> Point {
  Point { count: log.counts.value.get(phrase) else 0, fault: log.fault, weight: log.weight }
}

spec fn weight_for(point: Point, fault: Int) -> Int {
  if point.fault == fault { point.weight } else { 0 }
}

spec fn are_points_of(points: [Point], logs: [Example], phrase: Size) -> Bool {
  is_permutation(points, logs.map(log => point_of(log, phrase))) and every i in 0..points.size {
    every j in 0..i { points[j].count <= points[i].count }
  }
}

// `low` is the mix of the first `at` points, and `high` that of the rest.
spec fn are_mixes_at(
  low: WeightedMix,
  high: WeightedMix,
  points: [Point],
  at: Int,
  shape: Shape,
) -> Bool {
  opaque
  0 <= at <= points.size
    and low.size == shape.fault_count
    and high.size == shape.fault_count
    and every fault in 0..shape.fault_count {
      low[fault] == points[..at].sum(point => weight_for(point, fault))
        and high[fault] == points[at..].sum(point => weight_for(point, fault))
    }
}

spec fn purity_for(logs: [Example], split: Split, shape: Shape) -> Fraction {
  gini.purity(
    group(low_side(logs, split), shape.fault_count),
    group(high_side(logs, split), shape.fault_count),
  )
}

spec fn is_measured(
  candidate: Candidate,
  logs: [Example],
  shape: Shape,
  min_leaf: LeafSize,
) -> Bool {
  opaque
  is_allowed(logs, candidate.split, shape, min_leaf)
    and exact(candidate.purity) == purity_for(logs, candidate.split, shape)
}

// Some candidate has the rival's gain, and doesn't come after it.
spec fn is_covered(rival: Split, found: [Candidate], logs: [Example], shape: Shape) -> Bool {
  any candidate in found {
    candidate.split.phrase == rival.phrase
      and candidate.split.threshold <= rival.threshold
      and gain_of(logs, candidate.split, shape) == gain_of(logs, rival, shape)
  }
}

spec fn covers_up_to(
  found: [Candidate],
  points: [Point],
  at: Int,
  logs: [Example],
  phrase: Size,
  shape: Shape,
  min_leaf: LeafSize,
) -> Bool {
  every rival: Split {
    if rival.phrase == phrase
        and is_passed(rival, points, at)
        and is_allowed(logs, rival, shape, min_leaf) {
      is_covered(rival, found, logs, shape)
    }
  }
}

spec fn is_passed(split: Split, points: [Point], at: Int) -> Bool {
  if points.get(at) is some(next) { split.threshold < next.count } else { true }
}

proof fn points_weigh_alike(points: [Point], logs: [Example], phrase: Size) {
  require is_permutation(points, logs.map(log => point_of(log, phrase)))
  claim points.sum(point => point.weight) == weight_of(logs)
  claim every fault: Int {
    points.sum(point => weight_for(point, fault)) == weight_with(logs, fault)
  }
}

proof fn sweep_starts(
  points: [Point],
  logs: [Example],
  phrase: Size,
  shape: Shape,
  whole: WeightedMix,
  empty: WeightedMix,
  min_leaf: LeafSize,
) {
  require are_points_of(points, logs, phrase), is_weighted_mix_of(whole, logs, shape.fault_count)
  require empty.size == whole.size, every count in empty { count == 0 }
  claim are_mixes_at(empty, whole, points, 0, shape)
  claim covers_up_to([], points, 0, logs, phrase, shape, min_leaf)

  points_weigh_alike(points, logs, phrase)
}

proof fn mixes_advance(
  low: WeightedMix,
  high: WeightedMix,
  next_low: WeightedMix,
  next_high: WeightedMix,
  points: [Point],
  at: Int,
  shape: Shape,
) {
  require are_mixes_at(low, high, points, at, shape), 0 <= at < points.size
  require next_low.size == low.size, next_high.size == high.size
  require every fault in 0..low.size {
    next_low[fault] == low[fault] + weight_for(points[at], fault)
  }

  require every fault in 0..high.size {
    next_high[fault] == high[fault] - weight_for(points[at], fault)
  }

  claim are_mixes_at(next_low, next_high, points, at + 1, shape)
}

// A threshold that falls just before point `at` has the points before it on its low side.
proof fn cut_at(points: [Point], at: Int, logs: [Example], split: Split) {
  require are_points_of(points, logs, split.phrase), 0 <= at <= points.size
  require at == 0 or points[at - 1].count <= split.threshold, is_passed(split, points, at)
  claim is_permutation(points[..at], low_side(logs, split).map(log => point_of(log, split.phrase)))
  claim is_permutation(points[at..], high_side(logs, split).map(log => point_of(log, split.phrase)))
  claim low_side(logs, split).size == at and high_side(logs, split).size == points.size - at

  spec unsorted = logs.map(log => point_of(log, split.phrase))
  prove every point in points[at..] { point.count > split.threshold }
  prove points.filter(point => point.count <= split.threshold) == points[..at] by {
    filter_join(points[..at], points[at..], point => point.count <= split.threshold)
  }

  permutation_filter(points, unsorted, point => point.count <= split.threshold)
  sides_as_points(logs, split)
}

proof fn sides_as_points(logs: [Example], split: Split) {
  spec points = logs.map(log => point_of(log, split.phrase))
  claim points.filter(point => point.count <= split.threshold)
    == low_side(logs, split).map(log => point_of(log, split.phrase))
  claim points.filter(point => point.count > split.threshold)
    == high_side(logs, split).map(log => point_of(log, split.phrase))
}

// The sweep's two mixes, just after point `at`, are those of any split that falls there.
proof fn sides_at(
  points: [Point],
  at: Int,
  logs: [Example],
  split: Split,
  shape: Shape,
  low: WeightedMix,
  high: WeightedMix,
) {
  require are_points_of(points, logs, split.phrase), 0 <= at < points.size
  require points[at].count <= split.threshold, is_passed(split, points, at + 1)
  require are_mixes_at(low, high, points, at + 1, shape)
  claim low_side(logs, split).size == at + 1 and high_side(logs, split).size == points.size - at - 1
  claim group(low_side(logs, split), shape.fault_count)
    == gini.Group { weight: points[..at + 1].sum(point => point.weight), squares: squares(low) }
  claim group(high_side(logs, split), shape.fault_count) == gini.Group {
    weight: weight_of(logs) - points[..at + 1].sum(point => point.weight),
    squares: squares(high),
  }

  cut_at(points, at + 1, logs, split)
  points_weigh_alike(points[..at + 1], low_side(logs, split), split.phrase)
  points_weigh_alike(points[at + 1..], high_side(logs, split), split.phrase)
  sides_hold_the_logs(logs, split)
}

proof fn cover_grows(
  found: [Candidate],
  candidate: Candidate,
  points: [Point],
  at: Int,
  logs: [Example],
  phrase: Size,
  shape: Shape,
  min_leaf: LeafSize,
  low: WeightedMix,
  high: WeightedMix,
) {
  require are_points_of(points, logs, phrase), 0 <= at < points.size
  require are_mixes_at(low, high, points, at + 1, shape)
  require covers_up_to(found, points, at, logs, phrase, shape, min_leaf)
  require candidate.split == Split { phrase, threshold: points[at].count }
  claim covers_up_to(found + [candidate], points, at + 1, logs, phrase, shape, min_leaf)

  prove every rival: Split {
    if rival.phrase == phrase
        and is_passed(rival, points, at + 1)
        and not is_passed(rival, points, at) {
      gain_of(logs, candidate.split, shape) == gain_of(logs, rival, shape)
    }
  } by {
    sides_at(points, at, logs, rival, shape, low, high)
    sides_at(points, at, logs, candidate.split, shape, low, high)
  }
}

proof fn cover_stays(
  found: [Candidate],
  points: [Point],
  at: Int,
  logs: [Example],
  phrase: Size,
  shape: Shape,
  min_leaf: LeafSize,
  low: WeightedMix,
  high: WeightedMix,
) {
  require are_points_of(points, logs, phrase), 0 <= at < points.size
  require covers_up_to(found, points, at, logs, phrase, shape, min_leaf)
  require at + 1 < min_leaf
    or points.size - at - 1 < min_leaf
    or points[at].count >= points[at + 1].count
  claim covers_up_to(found, points, at + 1, logs, phrase, shape, min_leaf)

  prove every rival: Split {
    if rival.phrase == phrase
        and is_passed(rival, points, at + 1)
        and not is_passed(rival, points, at) {
      not is_allowed(logs, rival, shape, min_leaf)
    }
  } by {
    cut_at(points, at + 1, logs, rival)
  }
}

// The choice among candidates

// `to_beat` is the purity of the best split so far, or of the undivided logs if there's none.
spec fn is_leading(
  best: Split?,
  to_beat: Purity,
  logs: [Example],
  shape: Shape,
  min_leaf: LeafSize,
) -> Bool {
  opaque
  split = best
    else return exact(to_beat) == fraction(group(logs, shape.fault_count).squares, weight_of(logs))
  is_worthwhile(logs, split, shape, min_leaf) and exact(to_beat) == purity_for(logs, split, shape)
}

proof fn gain_and_purity(logs: [Example], split: Split, shape: Shape, min_leaf: LeafSize) {
  require is_allowed(logs, split, shape, min_leaf)
  claim gain_of(logs, split, shape).denominator > 0
  claim is_above(gain_of(logs, split, shape), fraction(0, 1)) == is_above(
    purity_for(logs, split, shape),
    fraction(group(logs, shape.fault_count).squares, weight_of(logs)),
  )

  sides_hold_the_logs(logs, split)
  gini.gain_is_positive(
    group(logs, shape.fault_count),
    group(low_side(logs, split), shape.fault_count),
    group(high_side(logs, split), shape.fault_count),
  )
}

proof fn same_ranking(logs: [Example], a: Split, b: Split, shape: Shape, min_leaf: LeafSize) {
  require is_allowed(logs, a, shape, min_leaf), is_allowed(logs, b, shape, min_leaf)
  claim is_above(gain_of(logs, a, shape), gain_of(logs, b, shape))
    == is_above(purity_for(logs, a, shape), purity_for(logs, b, shape))

  sides_hold_the_logs(logs, a)
  sides_hold_the_logs(logs, b)
  spec faults = shape.fault_count
  gini.purity_ranks_gains(
    group(logs, faults),
    group(low_side(logs, a), faults),
    group(high_side(logs, a), faults),
    group(low_side(logs, b), faults),
    group(high_side(logs, b), faults),
  )
}

// A candidate either takes the lead, and then beats all that the leader did, or loses to the
// leader.
proof fn contest(
  best: Split?,
  to_beat: Purity,
  candidate: Candidate,
  logs: [Example],
  shape: Shape,
  min_leaf: LeafSize,
) {
  require is_leading(best, to_beat, logs, shape, min_leaf),
    is_measured(candidate, logs, shape, min_leaf)
  require if best is some(split) {
    split.phrase < candidate.split.phrase
      or (split.phrase == candidate.split.phrase and split.threshold < candidate.split.threshold)
  }

  spec wins = is_above(exact(candidate.purity), exact(to_beat))
  claim is_allowed(logs, candidate.split, shape, min_leaf)
  claim if not wins { holds_against(logs, best, candidate.split, shape) }
  claim if wins {
    is_leading(candidate.split, candidate.purity, logs, shape, min_leaf)
      and holds_against(logs, candidate.split, candidate.split, shape)
  }

  claim every rival: Split {
    if wins
        and is_allowed(logs, rival, shape, min_leaf)
        and holds_against(logs, best, rival, shape) {
      holds_against(logs, candidate.split, rival, shape)
    }
  }

  spec new_gain = gain_of(logs, candidate.split, shape)
  spec old_gain = if best is some(split) { gain_of(logs, split, shape) } else { fraction(0, 1) }
  gain_and_purity(logs, candidate.split, shape, min_leaf)
  if best is some(split) {
    gain_and_purity(logs, split, shape, min_leaf)
    same_ranking(logs, candidate.split, split, shape, min_leaf)
  }

  prove every rival: Split {
    if wins
        and is_allowed(logs, rival, shape, min_leaf)
        and holds_against(logs, best, rival, shape) {
      holds_against(logs, candidate.split, rival, shape)
    }
  } by {
    gain_and_purity(logs, rival, shape, min_leaf)
    gini.above_is_transitive(new_gain, old_gain, gain_of(logs, rival, shape))
  }
}

proof fn covered_rival_loses(
  best: Split?,
  rival: Split,
  found: [Candidate],
  logs: [Example],
  shape: Shape,
) {
  require is_covered(rival, found, logs, shape)
  require every candidate in found { holds_against(logs, best, candidate.split, shape) }
  claim holds_against(logs, best, rival, shape)
}
