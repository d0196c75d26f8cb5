// Reads the files that the commands are given, and words what's wrong with them.
import io
import json
import logs/phrases { Counter }
import logs/trip
import logs/weights
import training/model { LabelledLog, Model, Weights }
import training/saved
import training/scoring { Division }

// Why a command can't go on, with a line for each reason.
pub data Refusal { reasons: List<Text> } where reasons.size > 0

pub fn refusal(reason: Str) -> Refusal { Refusal { reasons: [reason] } }

fn read_text(path: Path) -> Text {
  io.read_text(path) catch e { fail refusal(e.unquoted()) }
}

pub fn read_phrases(path: Path) -> List<Text> {
  claim if succeeds {
    any phrases.parse(_) returned parsed { result == parsed }
  }

  phrases.parse(read_text(path))
}

pub fn counter_for(listed: [Text], source: Path) -> Counter {
  claim if succeeds { result.phrases() == listed }

  Counter(listed) catch e { fail refusal("{source.text()}: {e.message()}") }
}

pub fn read_weights(path: Path) -> Weights {
  claim if succeeds {
    any weights.parse(_) returned parsed { identical(result, parsed) }
  }

  text = read_text(path)
  weights.parse(text) catch e {
    fail refusal("{path.text()}:{e.number}: {e.mistake.message}")
  }
}

pub fn read_model(path: Path) -> Model {
  claim if succeeds {
    any saved.decode(_) returned decoded { result == decoded }
  }

  saved.decode(read_text(path)) catch json.Error(e) {
    fail refusal("{path.text()}: this isn't a saved tree: {e}")
  }
}

// Counts of 0 don't say whether a log has no events, or just none of the phrases.
pub data CountedLog { counts: List<Size>, has_events: Bool, fault: Text? }

fn read_log(path: Path, counter: Counter, labels: trip.Labels) -> CountedLog {
  claim if succeeds {
    any read_text(_) returned contents {
      trip.parse(contents, labels) returns parsed
        and result.fault == parsed.fault
        and result.has_events == (parsed.events.size > 0)
        and phrases.are_counts_of(result.counts, counter.phrases(), parsed.events)
    }
  }

  text = read_text(path)
  log = trip.parse(text, labels) catch e {
    fail refusal("{path.text()}:{e.number}: {e.mistake.message}")
  }

  CountedLog {
    counts: counter.count(log.events),
    has_events: not log.events.is_empty(),
    fault: log.fault,
  }
}

// Reads a log whose fault is to be found. Without an event, there's nothing to go on.
pub fn read_new_log(path: Path, counter: Counter) -> CountedLog {
  claim succeeds == any read_log(_, _, _) returned counted { counted.has_events }

  log = read_log(path, counter, :ignored)
  if not log.has_events { fail refusal("{path.text()}: the log has no events") }
  log
}

fn read_labelled_log(path: Path, counter: Counter) -> LabelledLog {
  claim if succeeds {
    any read_log(_, _, _) returned counted {
      result.counts.value == counted.counts and counted.fault == result.fault
    }
  }

  log = read_log(path, counter, :checked)
  fault = log.fault else fail refusal("{path.text()}: there's no \"fault: NAME\" line")
  LabelledLog { counts: Frozen.of(log.counts), fault }
}

fn is_hidden(name: Str) -> Bool { name.split('/').any(part => part.starts_with(".")) }

// Lists what's in and below the folder, in order of name. Symbolic links come last, so that adding
// one doesn't move its log, and change which logs are held back.
fn log_entries(folder: Path) -> List<io.WalkEntry> {
  entries = io.walk(folder, below => not is_hidden(below)) catch e { fail refusal(e.unquoted()) }
  entries
    .filter(entry => entry.stat.kind is not :folder and not is_hidden(entry.name))
    .sorted_by(entry => entry.stat.kind is :link)
}

// This is the same for all the names that lead to one file.
data FileId { device: Int, inode: Int }

fn file_id(entry: io.WalkEntry) -> FileId {
  var stat = entry.stat
  if stat.kind is :link {
    target = io.stat(entry.path) catch e { fail refusal(e.unquoted()) }
    stat = target else fail refusal(io.error(entry.path, :missing).unquoted())
  }

  FileId { device: stat.device, inode: stat.inode }
}

// No read has failed, and these are their results, in order.
spec fn are_the_logs_read(logs: [LabelledLog]) -> Bool {
  read_labelled_log never failed
    and logs.size == read_labelled_log.calls.size
    and every i, call in read_labelled_log.calls { call.result == logs[i] }
}

// Reads each log in and below the folder that hasn't been seen yet, under any name. A bad log is
// never skipped, since that would change the tree, but all the bad ones are reported together.
fn read_unseen_logs(folder: Path, counter: Counter, edit seen: Set<FileId>) -> List<LabelledLog> {
  claim if succeeds { are_the_logs_read(result) }

  // No file is read if it was seen before, and each one that's found is seen from then on.
  claim before read_labelled_log(_, _) { last file_id(_) returned id and not (old seen).has(id) }
  claim every file_id(_) returned id { seen.has(id) }

  var logs = List<LabelledLog>(), reasons = List<Text>()
  for entry in log_entries(folder) {
    invariant if reasons.is_empty() { are_the_logs_read(logs) }
    invariant every file_id(_) returned id { seen.has(id) }
    invariant every id in old seen { seen.has(id) }

    {
      is_new = seen.add(file_id(entry))
      if is_new { logs.push(read_labelled_log(entry.path, counter)) }
    } catch e {
      reasons.append(e.reasons)
    }
  }

  if not reasons.is_empty() { fail Refusal { reasons } }
  logs
}

// Reads each log in and below the folder once, however many names it has.
pub fn read_labelled_logs(folder: Path, counter: Counter) -> List<LabelledLog> {
  claim if succeeds { are_the_logs_read(result) }

  var seen = Set<FileId>()
  read_unseen_logs(folder, counter, edit seen)
}

fn read_chosen_logs(folder: Path, counter: Counter, edit seen: Set<FileId>) -> List<LabelledLog> {
  logs = read_unseen_logs(folder, counter, edit seen)
  if logs.is_empty() {
    fail refusal("{folder.text()}: there are no logs to score on")
  }

  logs
}

// Holds back the logs in `chosen`, and leaves the others in `folder` for training. The chosen ones
// are read first, so a log that's in both is only held back. What's wrong with the two folders is
// reported together.
pub fn read_division(folder: Path, chosen: Path, counter: Counter) -> Division {
  claim if succeeds { are_the_logs_read(result.held_back + result.training) }
  claim if succeeds {
    result.held_back.size > 0
      and any read_chosen_logs(_, _, _) returned logs { result.held_back == logs }
  }

  // No file is read twice, so none is both trained on and scored.
  claim before read_labelled_log(_, _) {
    last file_id(_) returned id and file_id.calls.count(call => call.result == id) == 1
  }

  var reasons = List<Text>(), seen = Set<FileId>()
  held_back = read_chosen_logs(chosen, counter, edit seen) catch e {
    reasons.append(e.reasons)
    List<LabelledLog>()
  }

  training = read_unseen_logs(folder, counter, edit seen) catch e {
    fail Refusal { reasons: reasons + e.reasons }
  }

  if not reasons.is_empty() { fail Refusal { reasons } }
  Division { training, held_back }
}
