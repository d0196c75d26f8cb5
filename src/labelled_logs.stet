// Reads the labelled logs of whole folders: lists them, reads each once, and then checks that none
// has changed.
import logs/phrases { Counter }
import training/model { LabelledLog }
import training/scoring { Division }
import ./folders { Entry, FileId, Listing }
import ./inputs { LogReader, Refusal, refusal }

// No read has failed, and these are their results, in order.
spec fn are_the_logs_read(logs: [LabelledLog]) -> Bool {
  LogReader.read_log never failed
    and logs.size == LogReader.read_log.calls.size
    and every i, call in LogReader.read_log.calls { call.result == logs[i] }
}

spec fn was_read(id: FileId) -> Bool {
  (any LogReader.read_log(_, file) returned _ { file.id() == id })
    or any LogReader.read_log(_, file) failed { file.id() == id }
}

// Each listed name leads to a file that was read, under that name or another.
spec fn were_all_read(entries: [Entry]) -> Bool {
  every entry in entries { entry is :log(file) and was_read(file.id()) }
}

// Reads each listed log that hasn't been seen yet, under any name. A bad log is never skipped,
// since that would change the tree, but all the bad ones are reported together.
fn read_unseen(entries: [Entry], reader: LogReader, edit seen: Set<FileId>) -> List<LabelledLog> {
  claim if succeeds { are_the_logs_read(result) }
  claim if succeeds and (old seen).is_empty() { result.is_empty() == entries.is_empty() }

  // No file is read if it was seen before, and each one that's found is seen from then on.
  claim before LogReader.read_log(_, file) {
    not (old seen).has(file.id()) and not was_read(file.id())
  }

  claim every id: FileId { seen.has(id) == ((old seen).has(id) or was_read(id)) }
  claim if succeeds {
    every entry in entries { entry is :log(file) and seen.has(file.id()) }
  }

  var logs = List<LabelledLog>(), reasons = List<Text>()
  for at, entry in entries {
    invariant if reasons.is_empty() and (old seen).is_empty() { logs.is_empty() == (at == 0) }
    invariant if reasons.is_empty() { are_the_logs_read(logs) }
    invariant every id: FileId { seen.has(id) == ((old seen).has(id) or was_read(id)) }

    match entry {
      :log(file) => if seen.add(file.id()) {
        logs.push(reader.read_log(file)) catch e { reasons.append(e.reasons) }
      }
      :unusable(error) => reasons.push(error.unquoted())
    }
  }

  if not reasons.is_empty() { fail Refusal { reasons } }
  logs
}

// Holds back the logs in and below the chosen folder, if there is one, and leaves the others in
// `folder` for training. What's wrong with the two folders is reported together.
pub fn read_folders(folder: Path, chosen_folder: Path?, counter: Counter) -> Division {
  claim if succeeds { are_the_logs_read(result.held_back + result.training) }
  claim if succeeds { result.held_back.is_empty() == (chosen_folder is none) }

  // The held-back logs are those that were read from the chosen folder's listing.
  claim if succeeds {
    any folders.list(_, _) returned listing {
      any read_unseen(entries, _, _) returned logs {
        identical(entries, listing.chosen) and result.held_back == logs
      }
    }
  }

  // If logs are chosen, every log has a fingerprint, so no copy is overlooked.
  claim before LogReader.read_log(reader, _) {
    reader.takes_fingerprints == (chosen_folder is not none)
      and reader.counter.phrases() == counter.phrases()
  }

  // Each file that's listed is read once, so none is both trained on and scored, and is found
  // unchanged after they all have been.
  claim before LogReader.read_log(_, file) {
    not was_read(file.id()) and not Listing.check_unchanged called
  }

  claim if succeeds {
    after folders.list(_, _) returned listing {
      were_all_read(listing.chosen)
        and were_all_read(listing.logs)
        and Listing.check_unchanged(listing) returned _
    }
  }

  listing = folders.list(folder, chosen_folder)
  reader = LogReader { counter, takes_fingerprints: chosen_folder is not none }
  var reasons = List<Text>(), seen = Set<FileId>()

  // The chosen logs are read first, so that one that's in both folders is only held back.
  held_back = read_unseen(listing.chosen, reader, edit seen) catch e {
    reasons.append(e.reasons)
    List<LabelledLog>()
  }

  if chosen_folder is some(chosen) and listing.chosen.is_empty() {
    reasons.push("{chosen.text()}: there are no logs to score on")
  }

  training = read_unseen(listing.logs, reader, edit seen) catch e {
    fail Refusal { reasons: reasons + e.reasons }
  }

  if not reasons.is_empty() { fail Refusal { reasons } }
  listing.check_unchanged() catch e { fail refusal(e.unquoted()) }
  Division { training, held_back }
}
