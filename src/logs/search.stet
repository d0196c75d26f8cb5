// Finds the next place where any of some phrases occurs, by the mode of multi_search that's proved
// to miss nothing. Its overlapping mode isn't.
import extra/multi_search { Match, Searcher }

internal spec fn has_none_in(text: [u8], phrases: [Text], from: Int, to: Int) -> Bool {
  every phrase in phrases {
    every at in from..to { not appears_at(text, phrase.bytes, at) }
  }
}

// No phrase starts between `from` and the match, and no longer one starts where it does.
internal spec fn is_next(next: Match?, text: [u8], phrases: [Text], from: Int) -> Bool {
  found = next else return has_none_in(text, phrases, from, text.size)
  from <= found.start
    and has_none_in(text, phrases, from, found.start)
    and 0 <= found.index < phrases.size
    and appears_at(text, phrases[found.index].bytes, found.start)
    and found.end == found.start + phrases[found.index].size
    and every phrase in phrases {
      if appears_at(text, phrase.bytes, found.start) { phrase.size <= phrases[found.index].size }
    }
}

internal type Finder { pub readonly phrases: List<Text>, searcher: Searcher }
  claim every text: List<u8> {
    every from in 0..=text.size {
      if @searcher.find(text, from) returns next { is_next(next, text, @phrases, from) }
    }
  }

// Returns none if a phrase is blank, or they're too long to search for.
internal fn Finder.of(phrases: [Text]) -> Finder? {
  claim if result is some(finder) { finder.phrases == phrases }

  needles = phrases.map(phrase => phrase.bytes)
  Finder { phrases, searcher: try multi_search.compile(needles, :longest, ignore_case: false) }
}

internal inline fn Finder.next(self, text: [u8], from: Int) -> Match? {
  require 0 <= from <= text.size
  claim is_next(result, text, @phrases, from)

  @searcher.find(text, from)
}
