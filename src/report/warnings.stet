// Writes a warning. training/warnings.stet finds those that are due.
pub module

import training/warnings { Warning }
import ./wording { quoted, safe }

pub fn text(warning: Warning) -> Text {
  match warning {
    :absent_phrase(phrase) => "{quoted(phrase)} occurs in no log"
    :absent_fault(fault) => "no log has the fault {quoted(fault)}"
    :copied_log(log) => "{safe(log.name)} is a copy of {safe(log.original)}"
  }
}
