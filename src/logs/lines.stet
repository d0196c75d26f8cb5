// What the phrases, the weights and the logs share: where a line ends, and what's ignored around
// its parts.
import unicode

const blanks = ascii_set(" \t")
const zero_width_space = '\u{200b}'
const byte_order_mark = '\u{feff}'

// Pasted text and joined files bring padding that nobody can see.
internal fn trim(text: Str) -> Str {
  unicode.trim_where(text, c => c.is_space() or c == zero_width_space or c == byte_order_mark)
}

// Returns each line, trimmed. A line ends in LF, CR LF or CR.
internal fn trimmed(text: Str) -> List<Str> {
  var found = List<Str>()
  for run in text.lines() {
    for line in run.split('\r') { found.push(trim(line)) }
  }

  found
}

// Returns the first word, and the rest without its padding.
internal fn cut_word(text: Str) -> (Str, Str) {
  end = text.find_in(blanks) else text.size
  (text[..end], trim(text[end..]))
}
