// The textbook definition of Gini gain, in exact fractions. Only claims use it.
pub module

import ./examples { Example, weight_of, weight_with }

pub spec data Fraction { numerator: Int, denominator: Int }

pub spec fn fraction(numerator: Int, denominator: Int) -> Fraction {
  Fraction { numerator, denominator }
}

pub spec fn minus(a: Fraction, b: Fraction) -> Fraction {
  fraction(a.numerator * b.denominator - b.numerator * a.denominator, a.denominator * b.denominator)
}

pub spec fn times(a: Fraction, b: Fraction) -> Fraction {
  fraction(a.numerator * b.numerator, a.denominator * b.denominator)
}

// Both denominators have to be positive.
pub spec fn is_above(a: Fraction, b: Fraction) -> Bool {
  opaque
  a.numerator * b.denominator > b.numerator * a.denominator
}

// All that impurity depends on: the logs' total weight, and the sum of each fault's weight squared.
pub spec data Group { weight: Int, squares: Int }

pub spec fn group(logs: [Example], fault_count: Int) -> Group {
  Group {
    weight: weight_of(logs),
    squares: range_list(0, fault_count)
      .sum(fault => weight_with(logs, fault) * weight_with(logs, fault)),
  }
}

// One minus the sum of each fault's share squared.
pub spec fn impurity(logs: Group) -> Fraction {
  minus(fraction(1, 1), fraction(logs.squares, logs.weight * logs.weight))
}

// The parent's impurity, less each side's, in proportion to its share of the weight.
pub spec fn gain(parent: Group, low: Group, high: Group) -> Fraction {
  opaque
  low_part = times(fraction(low.weight, parent.weight), impurity(low))
  high_part = times(fraction(high.weight, parent.weight), impurity(high))
  minus(minus(impurity(parent), low_part), high_part)
}

// A quicker way to rank the splits of one parent, as the next lemmas show.
pub spec fn purity(low: Group, high: Group) -> Fraction {
  fraction(low.squares * high.weight + high.squares * low.weight, low.weight * high.weight)
}

pub spec fn divides(parent: Group, low: Group, high: Group) -> Bool {
  low.weight > 0 and high.weight > 0 and low.weight + high.weight == parent.weight
}

// The gain is (purity - parent.squares / parent.weight) / parent.weight.
proof fn gain_from_purity(parent: Group, low: Group, high: Group) {
  require divides(parent, low, high)

  spec n = parent.weight
  spec p = purity(low, high)
  claim gain(parent, low, high).denominator == n * n * n * n * p.denominator * p.denominator
  claim gain(parent, low, high).numerator
    == n * n * p.denominator * (n * p.numerator - parent.squares * p.denominator)

  spec a = low.weight
  spec b = high.weight
  spec low_part = times(fraction(a, n), impurity(low))
  spec high_part = times(fraction(b, n), impurity(high))
  spec rest = minus(impurity(parent), low_part)
  prove rest.numerator == n * n * a * (a * b + low.squares) - parent.squares * n * a * a
  expand_gain(n, a, b, parent.squares, low.squares, high.squares, rest, high_part, p)
}

proof fn expand_gain(
  n: Int,
  a: Int,
  b: Int,
  squares: Int,
  low: Int,
  high: Int,
  rest: Fraction,
  high_part: Fraction,
  p: Fraction,
) {
  require p.denominator == a * b, p.numerator == low * b + high * a
  require rest.denominator == n * n * n * a * a
  require rest.numerator == n * n * a * (a * b + low) - squares * n * a * a
  require high_part.denominator == n * b * b
  require high_part.numerator == b * (b * b - high)
  claim minus(rest, high_part).denominator == n * n * n * n * p.denominator * p.denominator
  claim minus(rest, high_part).numerator
    == n * n * p.denominator * (n * p.numerator - squares * p.denominator)

  prove minus(rest, high_part).numerator
    == n * n * (a * b) * (n * (low * b + high * a) - squares * (a * b))
}

pub proof fn gain_is_positive(parent: Group, low: Group, high: Group) {
  require divides(parent, low, high)
  claim gain(parent, low, high).denominator > 0
  claim is_above(gain(parent, low, high), fraction(0, 1))
    == is_above(purity(low, high), fraction(parent.squares, parent.weight))

  gain_from_purity(parent, low, high)
}

pub proof fn purity_ranks_gains(
  parent: Group,
  low: Group,
  high: Group,
  other_low: Group,
  other_high: Group,
) {
  require divides(parent, low, high), divides(parent, other_low, other_high)
  claim is_above(gain(parent, low, high), gain(parent, other_low, other_high))
    == is_above(purity(low, high), purity(other_low, other_high))

  gain_from_purity(parent, low, high)
  gain_from_purity(parent, other_low, other_high)
  spec n = parent.weight
  spec p = purity(low, high)
  spec q = purity(other_low, other_high)
  spec a = gain(parent, low, high)
  spec b = gain(parent, other_low, other_high)
  spec factor = n * n * n * n * n * n * n * p.denominator * q.denominator
  prove factor > 0
  prove a.numerator * b.denominator - b.numerator * a.denominator
    == factor * (p.numerator * q.denominator - q.numerator * p.denominator)
  scaling_keeps_order(p.numerator * q.denominator, q.numerator * p.denominator, factor)
}

pub proof fn above_is_transitive(a: Fraction, b: Fraction, c: Fraction) {
  require a.denominator > 0, b.denominator > 0, c.denominator > 0
  require is_above(a, b), not is_above(c, b)
  claim is_above(a, c) and not is_above(c, a)
}
