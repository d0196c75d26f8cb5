import ./model as models { LabelledLog }
import ./plain { SmallLog, SmallWeights }

const sample = """
  \{"phrases":["arc"],"faults":["door","ice"],"root":\{
    "type":"branch","split":\{"phrase":0,"threshold":1},
    "low":\{"type":"leaf","mix":[3,1]},"high":\{"type":"leaf","mix":[0,2]}}}
  """

test "a file in the saved format is read" {
  expect decode(sample).likeliest_fault([1]) == "door"
  expect decode(sample).likeliest_fault([2]) == "ice"
}

fn with_weights(weights: Str) -> Text { sample.replace(`"root"`, "\"weights\":{weights},\"root\"") }

test "a saved tree's weights decide its answers" {
  expect decode(with_weights("[1,3]")).likeliest_fault([1]) == "door"
  expect decode(with_weights("[1,4]")).likeliest_fault([1]) == "ice"
  expect decode(with_weights("[100,100]")).likeliest_fault([1]) == "door"
}

test "weights that are out of range or don't fit the faults are refused" {
  weights =
    each("[1,0]", "[101,1]", "[1,-1]", "[1,1.5]", "[1,null]", "[]", "[1]", "[1,1,1]", "null", "5")
  expect decode(with_weights(weights)) fails json.Error { .. }
}

test "a tree that doesn't fit its names is refused" {
  (original, damaged) = each(
    (`"phrase":0`, `"phrase":1`),
    (`"threshold":1`, `"threshold":-1`),
    ("[3,1]", "[3]"),
    ("[0,2]", "[0,2,1]"),
    ("[0,2]", "[0,0]"),
    ("[0,2]", "[{1 << 56},{1 << 56}]"),
  )
  expect decode(sample.replace(original, damaged)) fails json.Error { .. }
}

test "faults that are out of order or repeated are refused" {
  faults = each(`["z","a"]`, `["a","a"]`, `["a","Z"]`, `["é","z"]`)
  expect decode(sample.replace(`["door","ice"]`, faults)) fails json.Error { .. }
}

test "a damaged file is refused, or else can be used" (position: u8, byte: u8) {
  var contents = concat([each(copy sample, with_weights("[2,10]"))])
  contents[Int(position) % contents.size] = byte
  loaded = decode(contents) catch _ { return }
  expect loaded.faults.has(loaded.likeliest_fault(List.filled(loaded.phrases.size, each(0, 9))))
}

test "a trained model reads back the same" (
  logs: List<SmallLog>,
  names: [Text; 4],
  weights: SmallWeights,
) {
  if logs.is_empty() { return }

  labelled = logs.map(((counts, fault)) => LabelledLog {
    counts: Frozen.of([counts[0], counts[1], counts[2]]),
    fault: names[fault],
  })

  listed = Map.of_pairs(List.filled_by(each(0, 4), fault => (copy names[fault], weights[fault])))
  trained = models.train(["a", "b", "\"c\""], labelled, 9, 1, listed)
  expect decode(encode(trained)) == trained
}

// The faults alternate, so each split takes off a single log.
fn chain(depth: Size) -> Model {
  logs = List.filled_by(depth + 1, at => LabelledLog { counts: Frozen.of([at]), fault: "{at % 2}" })
  models.train(["arc"], logs, depth, 1)
}

test "a deep tree is saved only if it can be read back" {
  expect decode(encode(chain(127))) == chain(127)
  expect encode(chain(128)) fails TooDeep {}
}
