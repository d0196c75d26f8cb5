// Reads a trip log, which has an event on each line and, once it's labelled, a line for its fault:
//
//     2027-01-05T06:14:09Z pantograph arc
//     fault: iced wire
pub module

import time
import ./lines

// The events have no timestamps, so that a phrase such as "06" is never found in one.
pub data Trip { events: List<Str>, fault: Str? }

pub table Problem | message: Str {
  no_timestamp    | "expected a timestamp and an event, or \"fault: NAME\""
  no_event        | "there's no event after the timestamp"
  blank_fault     | "there's no name after \"fault:\""
  second_fault    | "the log already has a different fault"
}

pub data BadLine { number: Int, problem: Problem }

const zone_starts = ascii_set("Z+-")

fn is_date(word: Str) -> Bool { time.Date.parse(word) is not none }

// Accepts Z, or an offset such as +01, +0100 or +01:00.
fn is_zone(word: Str) -> Bool {
  word == "Z" or time.parse("2000-01-01T00:00:00{word}") is not none
}

// TimeOfDay has no leap seconds. They're tried last, since that makes a copy.
fn is_clock(word: Str) -> Bool {
  time.TimeOfDay.parse(word) is not none
    or (word.contains(":59:60")
      and time.TimeOfDay.parse(word.replace(":59:60", ":59:59")) is not none)
}

// The trainer only has to find where a timestamp ends, so the seconds and the zone may be left out.
fn is_time(word: Str) -> Bool {
  end = word.find_in(zone_starts) else word.size
  is_clock(word[..end]) and (end == word.size or is_zone(word[end..]))
}

// Returns what follows the line's timestamp, or none if it doesn't begin with one.
fn after_timestamp(line: Str) -> Str? {
  (first, rest) = lines.cut_word(line)
  if is_time(first) { return rest }
  if first.cut('T') is (date, some(clock)) and is_date(date) and is_time(clock) { return rest }

  (second, event) = lines.cut_word(rest)
  if is_date(first) and is_time(second) { event } else { none }
}

pub type Labels = checked | ignored

pub fn parse(text: Str, labels: Labels = :checked) -> Trip fails BadLine {
  var events = List<Str>(), fault: Str? = none
  for index, line in lines.trimmed(text) {
    number = index + 1
    if line.is_empty() { continue }

    if line.strip_prefix("fault:") is some(label) {
      if labels is :ignored { continue }

      name = lines.trim(label)
      if name.is_empty() { fail BadLine { number, problem: :blank_fault } }
      if fault is some(earlier) and earlier != name {
        fail BadLine { number, problem: :second_fault }
      }

      fault = name
    } else {
      event = after_timestamp(line) else fail BadLine { number, problem: :no_timestamp }
      if event.is_empty() { fail BadLine { number, problem: :no_event } }
      events.push(event)
    }
  }

  Trip { events, fault }
}
