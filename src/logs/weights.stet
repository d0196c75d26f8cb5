// Reads the engineer's weights, which are a number and a fault on each line: "5 hot bearing".
pub module

import training/examples { Weight }
import training/model { Weights }
import ./lines

pub table Problem | message: Str {
  bad_weight      | "expected a whole number from 1 to 100, then spaces or tabs, then a fault"
  no_fault        | "there's no fault after the weight"
  repeated        | "the fault is listed twice"
}

pub data BadLine { number: Int, problem: Problem }

fn parse_weight(word: Str) -> Weight? { Weight.of(try word.parse_digits(10)) }

// The faults keep their order, since warnings are given in it.
pub fn parse(text: Str) -> Weights fails BadLine {
  var weights: Weights = Map()
  for index, line in lines.trimmed(text) {
    number = index + 1
    if line.is_empty() { continue }

    (word, fault) = lines.cut_word(line)
    weight = parse_weight(word) else fail BadLine { number, problem: :bad_weight }
    if fault.is_empty() { fail BadLine { number, problem: :no_fault } }
    if weights.has(fault) { fail BadLine { number, problem: :repeated } }
    weights[fault] = weight
  }

  weights
}
