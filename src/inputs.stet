// Reads the files that the commands are given, and words what's wrong with them.
import io
import json
import sha256
import logs/phrases { Counter }
import logs/trip
import logs/weights
import training/model { Fingerprint, LabelledLog, Model, Weights }
import training/saved
import training/scoring { Division }
import ./folders { Entry, FileId, LogFile }

// Why a command can't go on, with a line for each reason.
pub data Refusal { reasons: List<Text> } where reasons.size > 0

pub fn refusal(reason: Str) -> Refusal { Refusal { reasons: [reason] } }

fn read_text(path: Path) -> Text {
  io.read_text(path) catch e { fail refusal(e.unquoted()) }
}

pub fn read_phrases(path: Path) -> List<Text> {
  claim if succeeds {
    any phrases.parse(_) returned parsed { result == parsed }
  }

  phrases.parse(read_text(path))
}

pub fn counter_for(listed: [Text], source: Path) -> Counter {
  claim if succeeds { result.phrases() == listed }

  Counter(listed) catch e { fail refusal("{source.text()}: {e.message()}") }
}

pub fn read_weights(path: Path) -> Weights {
  claim if succeeds {
    any weights.parse(_) returned parsed { identical(result, parsed) }
  }

  text = read_text(path)
  weights.parse(text) catch e {
    fail refusal("{path.text()}:{e.number}: {e.mistake.message}")
  }
}

pub fn read_model(path: Path) -> Model {
  claim if succeeds {
    any saved.decode(_) returned decoded { result == decoded }
  }

  saved.decode(read_text(path)) catch json.Error(e) {
    fail refusal("{path.text()}: this isn't a saved tree: {e}")
  }
}

// Counts of 0 don't say whether a log has no events, or just none of the phrases.
pub data CountedLog { counts: List<Size>, has_events: Bool, fault: Text? }

fn count_log(text: Str, source: Path, counter: Counter, labels: trip.Labels) -> CountedLog {
  claim if succeeds {
    trip.parse(text, labels) returns parsed
      and result.fault == parsed.fault
      and result.has_events == (parsed.events.size > 0)
      and phrases.are_counts_of(result.counts, counter.phrases(), parsed.events)
  }

  log = trip.parse(text, labels) catch e {
    fail refusal("{source.text()}:{e.number}: {e.mistake.message}")
  }

  CountedLog {
    counts: counter.count(log.events),
    has_events: not log.events.is_empty(),
    fault: log.fault,
  }
}

// Reads a log whose fault is to be found. Without an event, there's nothing to go on.
pub fn read_new_log(path: Path, counter: Counter) -> CountedLog {
  claim before count_log(text, _, _, _) {
    any read_text(_) returned contents { text == contents }
  }

  claim succeeds == any count_log(_, _, _, _) returned counted { counted.has_events }

  log = count_log(read_text(path), path, counter, :ignored)
  if not log.has_events { fail refusal("{path.text()}: the log has no events") }
  log
}

fn fingerprint_of(file: LogFile, text: Str) -> Fingerprint {
  Fingerprint { name: file.path.display(), digest: sha256.sha256(text) }
}

fn read_labelled_log(file: LogFile, counter: Counter, takes_fingerprint: Bool) -> LabelledLog {
  claim before count_log(text, _, _, _) {
    any LogFile.read_text(_) returned contents { text == contents }
  }

  claim if succeeds {
    any count_log(text, _, _, _) returned counted {
      result.counts.value == counted.counts
        and counted.fault == result.fault
        and if takes_fingerprint {
          result.fingerprint is some(own)
            and own.name == file.path.display()
            and own.digest == sha256.sha256(text)
        }
    }
  }

  text = file.read_text() catch e { fail refusal(e.unquoted()) }
  log = count_log(text, file.path, counter, :checked)
  fault = log.fault else fail refusal("{file.path.text()}: there's no \"fault: NAME\" line")
  LabelledLog {
    counts: Frozen.of(log.counts),
    fault,
    fingerprint: if takes_fingerprint { Frozen.of(fingerprint_of(file, text)) } else { none },
  }
}

// No read has failed, and these are their results, in order.
spec fn are_the_logs_read(logs: [LabelledLog]) -> Bool {
  read_labelled_log never failed
    and logs.size == read_labelled_log.calls.size
    and every i, call in read_labelled_log.calls { call.result == logs[i] }
}

spec fn was_read(id: FileId) -> Bool {
  (any read_labelled_log(file, _, _) returned _ { file.id() == id })
    or any read_labelled_log(file, _, _) failed { file.id() == id }
}

// Each listed name leads to a file that was read, under that name or another.
spec fn were_all_read(entries: [Entry]) -> Bool {
  every entry in entries { entry is :log(file) and was_read(file.id()) }
}

// Reads each listed log that hasn't been seen yet, under any name. A bad log is never skipped,
// since that would change the tree, but all the bad ones are reported together.
fn read_unseen_logs(
  entries: [Entry],
  counter: Counter,
  takes_fingerprints: Bool,
  edit seen: Set<FileId>,
) -> List<LabelledLog> {
  claim if succeeds { are_the_logs_read(result) }

  // No file is read if it was seen before, and each one that's found is seen from then on.
  claim before read_labelled_log(file, _, _) {
    not (old seen).has(file.id()) and not was_read(file.id())
  }

  claim every id: FileId { seen.has(id) == ((old seen).has(id) or was_read(id)) }
  claim if succeeds {
    every entry in entries { entry is :log(file) and seen.has(file.id()) }
  }

  var logs = List<LabelledLog>(), reasons = List<Text>()
  for entry in entries {
    invariant if reasons.is_empty() { are_the_logs_read(logs) }
    invariant every id: FileId { seen.has(id) == ((old seen).has(id) or was_read(id)) }

    match entry {
      :log(file) => if seen.add(file.id()) {
        logs.push(read_labelled_log(file, counter, takes_fingerprints)) catch e {
          reasons.append(e.reasons)
        }
      }
      :unusable(error) => reasons.push(error.unquoted())
    }
  }

  if not reasons.is_empty() { fail Refusal { reasons } }
  logs
}

fn check_unchanged(entries: [Entry]) {
  folders.check_unchanged(entries) catch e { fail refusal(e.unquoted()) }
}

// Reads each log in and below the folder once, however many names it has.
pub fn read_labelled_logs(folder: Path, counter: Counter) -> List<LabelledLog> {
  claim if succeeds { are_the_logs_read(result) }

  // Each file that's listed is read once, and is found unchanged after they all have been.
  claim before read_labelled_log(file, _, _) {
    not was_read(file.id()) and not check_unchanged called
  }

  claim if succeeds {
    after folders.list(_, _) returned listed {
      were_all_read(listed) and check_unchanged(listed) returned _
    }
  }

  entries = folders.list(folder, folders.glance_at(folder))
  var seen = Set<FileId>()
  logs = read_unseen_logs(entries, counter, takes_fingerprints: false, edit seen)
  check_unchanged(entries)
  logs
}

fn read_chosen_logs(
  folder: Path,
  entries: [Entry],
  counter: Counter,
  edit seen: Set<FileId>,
) -> List<LabelledLog> {
  logs = read_unseen_logs(entries, counter, takes_fingerprints: true, edit seen)
  if logs.is_empty() {
    fail refusal("{folder.text()}: there are no logs to score on")
  }

  logs
}

// Holds back the logs in `chosen`, and leaves the others in `folder` for training. The chosen ones
// are read first, so a log that's in both is only held back. What's wrong with the two folders is
// reported together.
pub fn read_division(folder: Path, chosen: Path, counter: Counter) -> Division {
  claim if succeeds { are_the_logs_read(result.held_back + result.training) }
  claim if succeeds {
    result.held_back.size > 0
      and any read_chosen_logs(_, _, _, _) returned logs { result.held_back == logs }
  }

  // Every log has a fingerprint, so no copy is overlooked.
  claim before read_labelled_log(_, _, takes_fingerprint) { takes_fingerprint }

  // Each file that's listed is read once, so none is both trained on and scored, and is found
  // unchanged after they all have been.
  claim before read_labelled_log(file, _, _) {
    not was_read(file.id()) and not check_unchanged called
  }

  claim if succeeds {
    after folders.list(_, _) returned listed {
      were_all_read(listed) and check_unchanged(listed) returned _
    }
  }

  // Both glances come first, so that a log can't slip from one folder to the other unseen. `chosen`
  // is listed last, so that a log that has just arrived there isn't found only through `folder`.
  (glance, chosen_glance) = (folders.glance_at(folder), folders.glance_at(chosen))
  entries = folders.list(folder, glance)
  chosen_entries = folders.list(chosen, chosen_glance)

  var reasons = List<Text>(), seen = Set<FileId>()
  held_back = read_chosen_logs(chosen, chosen_entries, counter, edit seen) catch e {
    reasons.append(e.reasons)
    List<LabelledLog>()
  }

  training = read_unseen_logs(entries, counter, takes_fingerprints: true, edit seen) catch e {
    fail Refusal { reasons: reasons + e.reasons }
  }

  if not reasons.is_empty() { fail Refusal { reasons } }
  check_unchanged(chosen_entries)
  check_unchanged(entries)
  Division { training, held_back }
}
