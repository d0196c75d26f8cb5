// The ways that a file may be laid out, which mustn't change what's read from it.

pub table Padding | text: Str {
  bare            | ""
  spaces          | "  "
  tab             | "\t"
  no_break        | "\u{a0}"
  narrow          | " \u{202f} "
  wide            | "\u{3000}"
  zero_width      | "\u{200b}"
  byte_order_mark | "\u{feff}"
}

pub table Ending | text: Str {
  lf             | "\n"
  cr_lf          | "\r\n"
  cr             | "\r"
}

pub data Layout { before: Padding, after: Padding, ending: Ending }

pub fn Layout.line(self, content: Str) -> Text {
  "{@before.text}{content}{@after.text}{@ending.text}"
}
