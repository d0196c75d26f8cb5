// Wording that the reports share.
import printf
import training/model { Model }
import training/tree { Leaf }

// Names come from files, so they're kept from sending commands to the terminal.
internal fn safe(name: Str) -> Text { printf.replace_control_chars(name) }

internal fn phrase_name(model: Model, phrase: Size) -> Text { "\"{safe(model.phrases[phrase])}\"" }

internal fn likeliest_name(model: Model, leaf: Leaf) -> Text { safe(model.likeliest_in(leaf)) }

// Lists the faults that the leaf holds, commonest first, as in "9 logs: 7 iced wire, 2 worn strip".
internal fn mix_text(model: Model, leaf: Leaf) -> Text {
  var held = List.filled_by(leaf.mix.size, fault => fault).filter(fault => leaf.mix[fault] > 0)
  held.sort_by_int(fault => -leaf.mix[fault])
  shares = held.map(fault => "{leaf.mix[fault].with_commas()} {safe(model.faults[fault])}")
  "{leaf.mix.sum().with_noun("log")}: {shares.join(", ")}"
}
