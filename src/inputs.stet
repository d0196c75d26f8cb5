// Reads one file at a time, and words what's wrong with it. labelled_logs.stet reads whole folders.
import io
import json
import sha256
import logs/phrases { Counter }
import logs/trip
import logs/weights
import training/model { Fingerprint, LabelledLog, Model, Weights }
import training/saved
import ./folders { LogFile }

// Why a command can't go on, with a line for each reason.
pub data Refusal { reasons: List<Text> } where reasons.size > 0

pub fn refusal(reason: Str) -> Refusal { Refusal { reasons: [reason] } }

fn read_text(path: Path) -> Text {
  io.read_text(path) catch e { fail refusal(e.unquoted()) }
}

pub fn read_phrases(path: Path) -> List<Text> {
  claim if succeeds {
    any phrases.parse(_) returned parsed { result == parsed }
  }

  phrases.parse(read_text(path))
}

pub fn counter_for(listed: [Text], source: Path) -> Counter {
  claim if succeeds { result.phrases() == listed }

  Counter(listed) catch e { fail refusal("{source.text()}: {e.message()}") }
}

pub fn read_weights(path: Path) -> Weights {
  claim if succeeds {
    any weights.parse(_) returned parsed { identical(result, parsed) }
  }

  text = read_text(path)
  weights.parse(text) catch e {
    fail refusal("{path.text()}:{e.number}: {e.problem.message}")
  }
}

pub fn read_model(path: Path) -> Model {
  claim if succeeds {
    any saved.decode(_) returned decoded { result == decoded }
  }

  saved.decode(read_text(path)) catch json.Error(e) {
    fail refusal("{path.text()}: this isn't a saved tree: {e}")
  }
}

// Counts of 0 don't say whether a log has no events, or just none of the phrases.
pub data CountedLog { counts: List<Size>, has_events: Bool, fault: Text? }

fn count_log(text: Str, source: Path, counter: Counter, labels: trip.Labels) -> CountedLog {
  claim if succeeds {
    trip.parse(text, labels) returns parsed
      and result.fault == parsed.fault
      and result.has_events == (parsed.events.size > 0)
      and phrases.are_counts_of(result.counts, counter.phrases(), parsed.events)
  }

  log = trip.parse(text, labels) catch e {
    fail refusal("{source.text()}:{e.number}: {e.problem.message}")
  }

  CountedLog {
    counts: counter.count(log.events),
    has_events: not log.events.is_empty(),
    fault: log.fault,
  }
}

// Reads a log whose fault is to be found. Without an event, there's nothing to go on.
pub fn read_new_log(path: Path, counter: Counter) -> CountedLog {
  claim before count_log(text, _, _, _) {
    any read_text(_) returned contents { text == contents }
  }

  claim succeeds == any count_log(_, _, _, _) returned counted { counted.has_events }

  log = count_log(read_text(path), path, counter, :ignored)
  if not log.has_events { fail refusal("{path.text()}: the log has no events") }
  log
}

fn fingerprint_of(file: LogFile, text: Str) -> Fingerprint {
  Fingerprint { name: file.path.display(), digest: sha256.sha256(text) }
}

// How each labelled log of a run is read.
pub data LogReader { counter: read Counter, takes_fingerprints: Bool }

pub fn LogReader.read_log(self, file: LogFile) -> LabelledLog {
  claim before count_log(text, _, counter, _) {
    counter.phrases() == @counter.phrases()
      and any LogFile.read_text(_) returned contents { text == contents }
  }

  claim if succeeds {
    any count_log(text, _, _, _) returned counted {
      result.counts.value == counted.counts
        and counted.fault == result.fault
        and if @takes_fingerprints {
          result.fingerprint is some(own)
            and own.name == file.path.display()
            and own.digest == sha256.sha256(text)
        }
    }
  }

  text = file.read_text() catch e { fail refusal(e.unquoted()) }
  log = count_log(text, file.path, @counter, :checked)
  fault = log.fault else fail refusal("{file.path.text()}: there's no \"fault: NAME\" line")
  LabelledLog {
    counts: Frozen.of(log.counts),
    fault,
    fingerprint: if @takes_fingerprints { Frozen.of(fingerprint_of(file, text)) } else { none },
  }
}
