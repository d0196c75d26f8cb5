// Finds what's worth knowing about the input, though a tree could still be grown from it. A new
// kind of warning needs a case of Warning, a place in `due`, and its words in report/warnings.stet.
pub module

import ./model { Digest, LabelledLog, Weights }
import ./scoring { Division }

pub type Warning = absent_phrase(Text) | absent_fault(Text) | copied_log(CopiedLog)

pub data CopiedLog { name: Text, original: Text }

// Returns the warnings in the order that they're given. `are_chosen` says that the held-back logs
// were chosen by the engineer, and not drawn at random.
pub fn due(phrases: [Text], weights: Weights, logs: Division, are_chosen: Bool) -> List<Warning> {
  claim result
    == absent_phrases(phrases.size, logs.training + logs.held_back)
        .map(at => Warning.absent_phrase(phrases[at]))
      + absent_faults(weights, logs.training + logs.held_back)
        .map(name => Warning.absent_fault(name))
      + if are_chosen {
        copied_logs(logs.training, logs.held_back).map(log => Warning.copied_log(log))
      } else {
        []
      }

  all_logs = logs.training + logs.held_back
  copies = if are_chosen { copied_logs(logs.training, logs.held_back) } else { List<CopiedLog>() }
  absent_phrases(phrases.size, all_logs).map(at => Warning.absent_phrase(phrases[at]))
    + absent_faults(weights, all_logs).map(name => Warning.absent_fault(name))
    + copies.map(log => Warning.copied_log(log))
}

// Returns the positions of the phrases that occur in none of the logs, in order.
fn absent_phrases(phrase_count: Size, logs: [LabelledLog]) -> List<Int> {
  claim every phrase: Int {
    result.has(phrase)
      == (0 <= phrase < phrase_count and every log in logs { log.counts.value.get(phrase) == 0 })
  }

  claim every i in 1..result.size { result[i - 1] < result[i] }

  List
    .filled_by(phrase_count, phrase => phrase)
    .filter(phrase => logs.all(log => log.counts[phrase] == 0))
}

// Returns the faults that have a weight but label none of the logs, in the weights' order.
fn absent_faults(weights: Weights, logs: [LabelledLog]) -> List<Text> {
  claim result == weights.keys().filter(fault => every log in logs { log.fault != fault })

  present = Set.of(logs.map(log => log.fault))
  weights.keys().filter(fault => not present.has(fault))
}

spec fn first_name_with(digest: Digest, logs: [LabelledLog]) -> Text? {
  logs.first_where(log => log.fingerprint?.digest == digest)?.fingerprint?.name
}

// Returns the held-back logs that have the same bytes as a training log, in order, each with the
// first such training log.
fn copied_logs(training: [LabelledLog], held_back: [LabelledLog]) -> List<CopiedLog> {
  claim result == held_back.filter_map(log => {
    own = try log.fingerprint
    CopiedLog { name: own.name, original: try first_name_with(own.digest, training) }
  })

  var originals = Map<Digest, Text>()
  for at, log in training {
    invariant every digest: Digest {
      originals.get(digest) == first_name_with(digest, training[..at])
    }

    if log.fingerprint is some(own) and not originals.has(own.digest) {
      originals[own.digest] = own.name
    }
  }

  held_back.filter_map(log => {
    own = try log.fingerprint
    CopiedLog { name: own.name, original: try originals.get(own.digest) }
  })
}
