// Writes a log's likely fault, and the path of evidence that led to it.
pub module

import training/model { Model }
import training/tree { Route }
import ./wording { likeliest_name, mix_text, phrase_name, safe }

pub fn text(log_name: Str, model: Model, route: Route) -> Text {
  var out = "{safe(log_name)}: {likeliest_name(model, route.leaf)}\n"
  for step in route.steps {
    phrase = phrase_name(model, step.split.phrase)
    side = if step.is_low { "<=" } else { ">" }
    out.add("    {phrase} occurs {step.count.with_noun("time")} ({side} {step.split.threshold})\n")
  }

  out + "    the leaf holds {mix_text(model, route.leaf)}\n"
}
