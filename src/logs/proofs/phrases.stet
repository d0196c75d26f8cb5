// Why the longest phrase at each place, with its prefixes, accounts for every occurrence.
part of phrases

proof fn cutting_keeps_short_prefixes(text: [u8], end: Int, phrase: [u8]) {
  require 0 <= end <= text.size
  claim appears_at(text[..end], phrase, 0) == (appears_at(text, phrase, 0) and phrase.size <= end)
}

proof fn shorter_is_a_prefix(text: [u8], at: Int, longest: [u8], phrase: [u8]) {
  require appears_at(text, longest, at)
  claim appears_at(longest, phrase, 0)
    == (appears_at(text, phrase, at) and phrase.size <= longest.size)
}

proof fn no_places_between(from: Int, to: Int, phrase: Text, event: [u8]) {
  require 0 <= from <= to, every at in from..to { not appears_at(event, phrase.bytes, at) }
  claim places_before(to, phrase, event) == places_before(from, phrase, event)
  decreases to - from

  if from < to { no_places_between(from, to - 1, phrase, event) }
}

proof fn one_more_place(at: Int, phrase: Text, event: [u8]) {
  require 0 <= at
  claim places_before(at + 1, phrase, event)
    == places_before(at, phrase, event) + Int(appears_at(event, phrase.bytes, at))
}
