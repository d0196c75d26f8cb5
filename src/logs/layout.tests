// The ways that a file may be laid out, which mustn't change what's read from it.

pub table Padding | text: Str {
  bare            | ""
  spaces          | "  "
  tab             | "\t"
}

pub table Ending | text: Str {
  lf             | "\n"
  cr_lf          | "\r\n"
  cr             | "\r"
}

pub data Layout { before: Padding, after: Padding, ending: Ending }

pub fn Layout.line(self, content: Str) -> Text {
  "{@before.text}{content}{@after.text}{@ending.text}"
}
