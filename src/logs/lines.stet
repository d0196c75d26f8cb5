// What the phrases file and the logs share: where a line ends, and what's ignored around it.

// Returns each line, trimmed. A line ends in LF, CR LF or CR.
internal fn trimmed(text: Str) -> List<Str> {
  var found = List<Str>()
  for run in text.trim_prefix("\u{feff}").lines() {
    for line in run.split('\r') { found.push(line.trim()) }
  }

  found
}
