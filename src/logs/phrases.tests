import ./layout { Layout }

test "phrases keep their order, and blank lines are skipped" {
  expect parse("\u{feff}door timeout\r\n\n  arc \n") == ["door timeout", "arc"]
}

test "a phrase keeps its capitals and inner spaces" {
  expect parse("Arc\narc\nDoor  É") == ["Arc", "arc", "Door  É"]
}

test "an empty list, a blank phrase and a repeated phrase are refused" {
  expect Counter(parse("\n")) fails Problem.no_phrases
  expect Counter(["arc", ""]) fails Problem.blank
  expect Counter(parse("arc\ndoor\narc")) fails Problem.repeated("arc")
}

test "phrases that overlap one another are all counted" {
  counter = Counter(parse("door sensor\nsensor timeout\ndoor sensor timeout\nsensor\narc"))
  expect counter.count(["door sensor timeout", "axle sensor timeout"]) == [1, 2, 1, 2, 0]
}

test "phrases that start at the same place are all counted, in any order" {
  counter = Counter(parse("door sensor\nd\ndoor sensor timeout\ndoor\ndoors\noor"))
  expect counter.count(["door sensor timeout", "door sensor time", "do"]) == [2, 3, 1, 2, 0, 2]
}

test "a phrase that overlaps itself is counted at each place" {
  expect Counter(parse("retry retry")).count(["retry retry retry retry"]) == [3]
}

test "a phrase doesn't span two events, and its capitals matter" {
  expect Counter(parse("door sensor")).count(["door", "sensor", "door ", "Door sensor"]) == [0]
}

// With so few letters, generated phrases often overlap and contain one another.
table Letter | text: Str {
  a          | "a"
  b          | "b"
  accented   | "é"
}

fn spell(letters: [Letter]) -> Text { letters.map(letter => letter.text).join("") }

test "every phrase is read, in order and as it was written" (
  entries: List<(List<Letter>, Layout)>,
) {
  text = entries.map(((word, layout)) => layout.line(spell(word))).join("")
  expect parse(text) == entries.map(((word, _)) => spell(word)).filter(word => not word.is_empty())
}

fn places(phrase: Str, event: Str) -> Int {
  var total = 0
  for start in 0..event.size {
    if event.bytes[start..].starts_with(phrase) { total += 1 }
  }

  total
}

fn expect_counts_of_places(phrases: [Text], events: [Text]) {
  counts = Counter(phrases).count(events.map(event => event[..]))
  expect counts.size == phrases.size
  for index, phrase in phrases {
    expect counts[index] == events.sum(event => places(phrase, event))
  }
}

test "a count is the number of places where the phrase starts" (
  words: List<List<Letter>>,
  events: List<List<Letter>>,
) {
  var phrases: List<Text> = ["aa"]
  for word in words {
    if not word.is_empty() { phrases.push_unique(spell(word.first_items(4))) }
  }

  expect_counts_of_places(phrases, events.map(event => spell(event)))
}

// The searcher works differently when it has more than 64 phrases, and on a long text.
test "hundreds of phrases are counted in a long event" {
  phrases: List<Text> = List.filled_by(300, n => n.to_radix(2, 1))
  expect_counts_of_places(phrases, [phrases.join("")])
}
