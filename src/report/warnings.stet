// Writes what's worth knowing about the input, though a tree could still be grown from it.
pub module

import training/model { CopiedLog, Model }
import ./wording { phrase_name, safe }

pub fn absent_phrase(model: Model, phrase: Size) -> Text {
  "warning: {phrase_name(model, phrase)} occurs in no log"
}

pub fn absent_fault(fault: Str) -> Text { "warning: no log has the fault \"{safe(fault)}\"" }

pub fn copied_log(log: CopiedLog) -> Text {
  "warning: {safe(log.name)} is a copy of {safe(log.original)}"
}
