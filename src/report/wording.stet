// Wording that the reports share.
import printf
import training/model { Model }
import training/tree { Leaf }

// Names come from files, so they're kept from sending commands to the terminal.
internal fn safe(name: Str) -> Text { printf.replace_control_chars(name) }

internal fn quoted(name: Str) -> Text { "\"{safe(name)}\"" }

internal fn phrase_name(model: Model, phrase: Size) -> Text { quoted(model.phrases[phrase]) }

internal fn likeliest_name(model: Model, leaf: Leaf) -> Text { safe(model.likeliest_in(leaf)) }

fn mix_part_text(model: Model, leaf: Leaf, fault: Size) -> Text {
  logs = "{leaf.mix[fault].with_commas()} {safe(model.faults[fault])}"
  weight = model.weight(fault)
  if weight == 1 { logs } else { "{logs} at weight {weight}" }
}

// Lists the faults that the leaf holds, with the most logs times weight first, as in
// "9 logs: 2 hot bearing at weight 5, 7 iced wire".
internal fn mix_text(model: Model, leaf: Leaf) -> Text {
  var held = List.filled_by(leaf.mix.size, fault => fault).filter(fault => leaf.mix[fault] > 0)
  weighted = model.weighted_mix(leaf)
  held.sort_by_int(fault => -weighted[fault])
  parts = held.map(fault => mix_part_text(model, leaf, fault))
  "{leaf.mix.sum().with_noun("log")}: {parts.join(", ")}"
}
