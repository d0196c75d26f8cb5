// Reads the engineer's list of phrases, and counts them in a log's events.
pub module

part proofs/phrases

import ./lines
import ./search { Finder }

pub type Problem = no_phrases | blank | repeated(Text) | too_large

pub fn Problem.message(self) -> Text {
  match self {
    :no_phrases => "no phrases are listed"
    :blank => "a phrase is blank"
    :repeated(phrase) => "\"{phrase}\" is listed twice"
    :too_large => "the phrases are too long to search for"
  }
}

// There's a phrase on each line. Their order is kept, since it breaks ties between splits.
pub fn parse(text: Str) -> List<Text> {
  var phrases = List<Text>()
  for line in lines.trimmed(text) {
    if not line.is_empty() { phrases.push(line) }
  }

  phrases
}

// The number of places before `end` where the phrase starts, whether or not they overlap.
spec fn places_before(end: Int, phrase: Text, event: [u8]) -> Int {
  range_list(0, end).count(at => appears_at(event, phrase.bytes, at))
}

pub spec fn are_counts_of(counts: [Size], phrases: [Text], events: [Str]) -> Bool {
  counts.size == phrases.size and every i, phrase in phrases {
    counts[i] == events.sum(event => places_before(event.size, phrase, event.bytes))
  }
}

spec fn is_usable(phrases: [Text]) -> Bool {
  every i, phrase in phrases {
    phrase.size > 0 and every j in 0..i { phrases[j] != phrase }
  }
}

// `indexes` names each of the phrases that `text` starts with once, and no other.
spec fn are_prefixes_of(indexes: [Size], text: [u8], phrases: [Text]) -> Bool {
  every i, phrase in phrases {
    indexes.count(index => index == i) == Int(appears_at(text, phrase.bytes, 0))
  }
}

// The finder gives only the longest phrase at each place. The others there are its prefixes.
pub type Counter { finder: Finder, prefixes: List<List<Size>> }
  claim is_usable(@finder.phrases)
  claim @prefixes.size == @finder.phrases.size and every i, phrase in @finder.phrases {
    are_prefixes_of(@prefixes[i], phrase.bytes, @finder.phrases)
  }

pub spec fn Counter.phrases(self) -> [Text] { @finder.phrases }

fn prefixes_of(text: [u8], finder: Finder) -> List<Size> {
  proved require is_usable(finder.phrases)
  claim are_prefixes_of(result, text, finder.phrases)

  var prefixes = List<Size>(), end = text.size
  while finder.next(text[..end], 0) is some(found) and found.start == 0 {
    invariant every i, phrase in finder.phrases {
      prefixes.count(index => index == i)
        == Int(appears_at(text, phrase.bytes, 0) and phrase.size > end)
    }

    prefixes.push(found.index)
    end = found.end - 1
  }

  prove every phrase in finder.phrases {
    not (appears_at(text, phrase.bytes, 0) and phrase.size <= end)
  } by {
    cutting_keeps_short_prefixes(text, end, phrase.bytes)
  }

  prefixes
}

pub fn Counter.new(phrases: [Text]) -> Counter fails Problem {
  claim if succeeds { result.phrases() == phrases }
  claim if phrases.size > 0 and is_usable(phrases) { succeeds or fails :too_large }

  if phrases.is_empty() { fail Problem.no_phrases }

  var seen = Set<Text>()
  for at, phrase in phrases {
    invariant every text: Text { seen.has(text) == phrases[..at].has(text) }

    if phrase.is_empty() { fail Problem.blank }
    if seen.has(phrase) { fail Problem.repeated(phrase) }
    seen.add(phrase)
  }

  finder = Finder.of(phrases) else fail Problem.too_large
  Counter { prefixes: phrases.map(phrase => prefixes_of(phrase, finder)), finder }
}

fn add_one_to_each(edit counts: List<Size>, indexes: [Size]) {
  claim counts.size == old counts.size
  claim every i in 0..counts.size {
    counts[i] == (old counts)[i] + indexes.count(index => index == i)
  }

  for index in indexes { counts[index] += 1 }
}

fn Counter.add_places(self, edit counts: List<Size>, event: [u8]) {
  proved require counts.size == @phrases().size
  claim counts.size == old counts.size
  claim every i, phrase in @phrases() {
    counts[i] == (old counts)[i] + places_before(event.size, phrase, event)
  }

  var from = 0
  while @finder.next(event, from) is some(found) {
    invariant every i, phrase in @phrases() {
      counts[i] == (old counts)[i] + places_before(from, phrase, event)
    }

    prove every i, phrase in @phrases() {
      places_before(found.start + 1, phrase, event)
        == places_before(from, phrase, event) + @prefixes[found.index].count(index => index == i)
    } by {
      no_places_between(from, found.start, phrase, event)
      one_more_place(found.start, phrase, event)
      shorter_is_a_prefix(event, found.start, @phrases()[found.index].bytes, phrase.bytes)
    }

    add_one_to_each(edit counts, @prefixes[found.index])
    from = found.start + 1
  }
}

// Returns a count for each phrase, in the order that they were listed.
pub fn Counter.count(self, events: [Str]) -> List<Size> {
  claim are_counts_of(result, @phrases(), events)

  var counts: List<Size> = List.filled(@prefixes.size, 0)
  for event in events { @add_places(edit counts, event) }

  counts
}
