import ./layout { Layout }

fn entries(text: Str) -> List<Text> { parse(text).map((fault, weight) => "{fault}={weight}") }

test "weights keep their order, and blank lines are skipped" {
  expect entries("\n 5\thot bearing \r\n1 door jam\r100 \t air leak")
    == ["hot bearing=5", "door jam=1", "air leak=100"]
  expect entries(each("", "\n \n")).is_empty()
}

test "a name keeps its capitals, digits and inner spaces" {
  expect entries("2 Ice\n3 ice\n04 7 door  jam") == ["Ice=2", "ice=3", "7 door  jam=4"]
}

test "a line that doesn't begin with a weight is refused" {
  line = each(
    "0 ice",
    "101 ice",
    "-5 ice",
    "+5 ice",
    "5.0 ice",
    "1_0 ice",
    "5ice",
    "5\u{a0}ice",
    "ice 5",
    "ice",
    "٥ ice",
    "18446744073709551621 ice",
  )
  expect parse(line) fails BadLine { number: 1, problem: :bad_weight }
}

test "a weight with no fault is refused" {
  expect parse(each("5", "5 \t", "5 \u{200b}")) fails BadLine { number: 1, problem: :no_fault }
}

test "the first bad line is named, and blank lines are counted" {
  text = ["5 ice", "", "5 \u{a0}ice", "junk"].join(each("\n", "\r\n", "\r"))
  expect parse(text) fails BadLine { number: 3, problem: :repeated }
}

table Gap | text: Str {
  space   | " "
  tab     | "\t"
  mixed   | " \t \u{a0}"
}

test "every weight is read, however the file is laid out" (listed: List<(Weight, Gap, Layout)>) {
  var text = "", expected = List<Text>()
  for at, (weight, gap, layout) in listed {
    text.add(layout.line("{weight}{gap.text}fault {at}"))
    expected.push("fault {at}={weight}")
  }

  expect entries(text) == expected
}
