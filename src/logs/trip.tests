import ./layout { Ending, Layout, Padding }

test "a timestamp is left out of its event" {
  stamp = each(
    "2027-01-05T06:14:09Z",
    "2027-01-05T06:14:09.250+01:00",
    "2027-01-05T06:14:09",
    "2027-01-05T06:14Z",
    "2027-01-05T06:14-0500",
    "2027-01-05 06:14:09",
    "2027-01-05 06:14",
    "2027-06-30T23:59:60Z",
    "06:14:09",
    "06:14",
  )
  gap = each(" ", "\t", "   ")
  expect parse("{stamp}{gap}door 2 timeout\n").events == ["door 2 timeout"]
}

test "the fault may be on any line, and isn't an event" {
  expect parse("fault: iced wire\n06:14 arc") == Trip { events: ["arc"], fault: "iced wire" }
  expect parse("06:14 arc\nfault:iced wire ") == Trip { events: ["arc"], fault: "iced wire" }
  expect parse("fault: ice\nfault: ice") == Trip { events: [], fault: "ice" }
}

test "an event that mentions a fault isn't a label" {
  expect parse("06:14 fault: door") == Trip { events: ["fault: door"], fault: none }
}

test "blank lines and Windows files are read" {
  expect parse("") == Trip { events: [], fault: none }
  expect parse("\u{feff}06:14 arc\r\n \r\nfault: ice\r\n") == Trip { events: ["arc"], fault: "ice" }
}

test "a line without a real timestamp is refused" {
  line = each(
    "arc",
    "25:00 arc",
    "06:14arc",
    "06:14+x arc",
    "2027-01-05 arc",
    "2027-02-30 06:14 arc",
    "06:14:60 arc",
    "06:14ZZ arc",
  )
  expect parse("\n{line}") fails BadLine { number: 2, problem: :no_timestamp }
}

test "a missing event, a blank fault and two faults are refused" {
  padding = each(Padding.all).text
  expect parse("06:14 {padding}") fails BadLine { number: 1, problem: :no_event }
  expect parse("fault: {padding}") fails BadLine { number: 1, problem: :blank_fault }
  expect parse("fault: ice\nfault: door") fails BadLine { number: 2, problem: :second_fault }
}

table Stamp | text: Str {
  clock     | "06:14"
  dated     | "2027-01-05 06:14:09"
  zoned     | "2027-01-05T06:14:09.5+01:00"
}

// These repeat often, and some look like a label or a timestamp.
table Event | text: Str {
  arc       | "arc"
  capitals  | "Arc  É"
  label     | "fault: door"
  clock     | "07:15 arc"
  date      | "2027-01-05"
}

type Line = event(Stamp, Event) | label | blank

test "every event is read, in order and as it was written" (
  entries: List<(Line, Padding, Layout)>,
) {
  var text = "", expected = Trip { events: [], fault: none }
  for (line, padding, layout) in entries {
    content = match line {
      :event(stamp, event) => {
        expected.events.push(event.text)
        "{stamp.text} {padding.text}{event.text}"
      }
      :label => {
        expected.fault = "Iced wire"
        "fault:{padding.text}Iced wire"
      }
      :blank => ""
    }

    text.add(layout.line(content))
  }

  expect parse(text) == expected
  expect parse(text, :ignored) == Trip { ..expected, fault: none }
}

test "a bad line is numbered rightly, however the lines before it end" (endings: List<Ending>) {
  text = endings.map(ending => "06:14 arc{ending.text}").join("")
  expect parse("{text}arc") fails BadLine { number: endings.size + 1, problem: :no_timestamp }
}

test "a damaged log is read or refused, and never crashes" (position: u8, inserted: Text) {
  log = "2027-01-05T06:14:09+01:00 arc\n2027-01-05 06:15 door\nfault: ice\n"
  at = Int(position) % log.size
  damaged = "{log[..at]}{inserted}{log[at + 1..]}"
  trip = parse(damaged) catch BadLine(_) { return }
  expect trip.events.all(event => not event.is_empty() and damaged.contains(event))
}
