// Writes how a tree did on the logs that were held back.
pub module

import training/scoring { FaultScore, Mistake }
import ./wording { safe }

// This rounds down, so that 100% means no mistakes.
fn right_text(right: Int, total: Int) -> Text {
  "{right.with_commas()} of {total.with_commas()} right ({right * 100 / total}%)"
}

pub fn text(rows: [FaultScore]) -> Text {
  if rows.is_empty() { return "No logs were held back, so there's no score.\n" }

  overall = right_text(rows.sum(row => row.right), rows.sum(row => row.total))
  var out = "Score on the held-back logs: {overall}\n"
  for row in rows {
    out.add("    {safe(row.fault)}: {right_text(row.right, row.total)}\n")
    for mistake in row.mistakes {
      out.add("        {mistake.logs.with_commas()} taken for {safe(mistake.taken_for)}\n")
    }
  }

  out
}

test "the score is given overall and for each fault" {
  rows = [
    FaultScore {
      fault: "door",
      right: 999,
      total: 1000,
      mistakes: [Mistake { taken_for: "ice", logs: 1 }],
    },
    FaultScore { fault: "ice", right: 2, total: 2, mistakes: [] },
  ]
  expect text(rows) == """
    Score on the held-back logs: 1,001 of 1,002 right (99%)
        door: 999 of 1,000 right (99%)
            1 taken for ice
        ice: 2 of 2 right (100%)

    """
}

test "a mistake's number has commas, and its name has no control characters" {
  mistakes = [Mistake { taken_for: "i\u{1b}ce", logs: 1200 }]
  expect text([FaultScore { fault: "door", right: 0, total: 1200, mistakes }]).lines()[2]
    == "        1,200 taken for i\u{fffd}ce"
}
