// Reads the engineer's list of phrases, and counts them in a log's events.
pub module

import extra/multi_search

pub type Problem = no_phrases | blank | repeated(Text) | too_large

pub fn Problem.message(self) -> Text {
  match self {
    :no_phrases => "no phrases are listed"
    :blank => "a phrase is blank"
    :repeated(phrase) => "\"{phrase}\" is listed twice"
    :too_large => "the phrases are too long to search for"
  }
}

// There's a phrase on each line. Their order is kept, since it breaks ties between splits.
pub fn parse(text: Str) -> List<Text> {
  var phrases = List<Text>()
  for padded in text.trim_prefix("\u{feff}").lines() {
    line = padded.trim()
    if not line.is_empty() { phrases.push(line) }
  }

  phrases
}

pub type Counter { searcher: multi_search.Searcher }

pub fn Counter.new(phrases: [Text]) -> Counter fails Problem {
  if phrases.is_empty() { fail Problem.no_phrases }

  var seen = Set<Text>()
  for phrase in phrases {
    if phrase.is_empty() { fail Problem.blank }
    if seen.has(phrase) { fail Problem.repeated(phrase) }
    seen.add(phrase)
  }

  needles = phrases.map(phrase => phrase.bytes)
  searcher =
    multi_search.compile(needles, :overlapping, ignore_case: false) else fail Problem.too_large
  Counter { searcher }
}

// Returns a count for each phrase, in the order that they were listed.
pub fn Counter.count(self, events: [Str]) -> List<Size> {
  var counts: List<Size> = List.filled(@searcher.count(), 0)
  for event in events {
    @searcher.each_end(event, (_, phrase) => counts[phrase] += 1)
  }

  counts
}
