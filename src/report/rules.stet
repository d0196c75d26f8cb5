// Writes a tree as nested rules.
pub module

import training/model { Model }
import training/tree { Node }
import ./wording { likeliest_name, mix_text, phrase_name }

fn add_rules(edit out: Text, model: Model, node: Node, indent: Str) {
  match node {
    :leaf(leaf) => out.add("{indent}-> {likeliest_name(model, leaf)} ({mix_text(model, leaf)})\n")
    :branch(branch) => {
      phrase = phrase_name(model, branch.split.phrase)
      out.add("{indent}if {phrase} <= {branch.split.threshold}:\n")
      add_rules(edit out, model, branch.low, "{indent}    ")
      out.add("{indent}else ({phrase} > {branch.split.threshold}):\n")
      add_rules(edit out, model, branch.high, "{indent}    ")
    }
  }
}

pub fn text(model: Model) -> Text {
  var out = ""
  add_rules(edit out, model, model.root, "")
  out
}
