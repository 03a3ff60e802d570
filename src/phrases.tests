import ./adjustments { Number }
import ./commission { Word }
import ./samples { commission_of, conquest, minus, plus, stating }

test "a plain line's total and verdict" {
  expect line(conquest()) == "beldetün tayyibetün"
  expect total(conquest()) == "857" and verdict(conquest()) == "Exact"
  expect verdict(Commission { ..conquest(), year: 860 }) == "Not exact: 3 short"
  expect verdict(Commission { ..conquest(), year: 850 }) == "Not exact: 7 over"
  expect verdict(Commission { ..conquest(), year: none }) == "No year yet"
}

test "an adjustment is named in the total and in the verdict" {
  job = stating(Commission { ..conquest(), year: 850 }, :number(-7), "yediler gitti")
  expect total(job) == "857 - 7 = 850" and verdict(job) == "Exact, with a stated subtraction of 7"
  expect adjustment(job) == "Stated subtraction of 7: yediler gitti"
}

test "no adjustment is left out of a verdict" (amount: Number) {
  job = stating(conquest(), :number(amount))
  (side, kind) = if amount > 0 { ("over", "addition") } else { ("short", "subtraction") }
  expect verdict(job) == "Not exact: {amount.abs()} {side}, with a stated {kind} of {amount.abs()}"
  expect total(job).ends_with(" {amount.abs()} = {857 + amount}")
}

test "an unknown letter is a question mark, and so is any total that it's in" {
  job = stating(commission_of(5, ["be hemze"]), :number(3))
  expect spelling(job.values, job.places[0].word().letters) == "be 2 + hemze ?"
  expect total(job) == "? + 3 = ?"
  expect verdict(job) == "No total, since the table has no value for hemze"
}

// A name like this comes from a hand edit of commission.json.
test "a letter whose name has a space isn't shown like two letters" {
  words: List<Word> = [
    Word { reading: "lâ", letters: ["lam elif"] },
    Word { reading: "lâ", letters: ["lam", "elif"] },
  ]
  expect distinct_title(Place { words, chosen: 0 }) == `lâ ("lam elif")`
  expect distinct_title(Place { words, chosen: 1 }) == "lâ (lam elif)"
  expect adjustment(stating(conquest(), :spelled(:plus, ["lam elif"]))).ends_with(`("lam elif")`)
}

test "a spelled adjustment is stated with its letters, and counted as a number is" {
  job = stating(Commission { ..conquest(), year: 863 }, plus("elif he"), "âh")
  expect adjustment(job) == "Stated addition of 6 (elif he): âh"
  expect total(job) == "857 + 6 = 863" and verdict(job) == "Exact, with a stated addition of 6"
}

test "a spelled adjustment keeps its sign when its worth is unknown, or 0" {
  var job = stating(conquest(), minus("hemze"))
  expect adjustment(job) == "Stated subtraction of ? (hemze)" and total(job) == "857 - ? = ?"
  expect verdict(job) == "No total, since the table has no value for hemze"
  job.values["hemze"] = 0
  expect total(job) == "857 - 0 = 857" and verdict(job) == "Exact, with a stated subtraction of 0"
  expect verdict(stating(job, plus("hemze"))) == "Exact, with a stated addition of 0"
}
